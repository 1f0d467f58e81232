// Keeps every dinner moving, by having the house play each turn whose time is up.
import shared_state
import tasks
import ./hall { DinnerId, Shared }

const tick = 100ms

pub fn run() {
  while tasks.sleep(tick) is :woke {
    for id in shared_state.read(Shared, hall => hall.overdue_dinners()) {
      // A bug that one dinner runs into mustn't end the others, even while it's being called off.
      tasks.isolated(() => play_or_call_off(id)) catch why {
        Log.line("couldn't call off dinner {Int(id)}: {why}")
      }
    }
  }
}

fn play_or_call_off(id: DinnerId) {
  tasks.isolated(
    () => shared_state.change(Shared, (hall, tx) => hall.play_if_overdue(edit tx, id))
  ) catch why {
    Log.line("calling off dinner {Int(id)}: {why}")
    shared_state.change(Shared, (hall, tx) => hall.call_off(edit tx, id))
  }
}
