// Keeps every dinner moving, by having the house play each turn whose time is up.
import shared_state
import tasks
import ./hall { Shared }

const tick = 100ms

pub fn run() {
  while tasks.sleep(tick) is :woke {
    for id in shared_state.read(Shared, hall => hall.overdue_dinners()) {
      // A bug that one dinner runs into mustn't end the others.
      tasks.isolated(
        () => shared_state.change(Shared, (hall, tx) => hall.play_if_overdue(edit tx, id))
      ) catch why {
        Log.line("dinner {Int(id)} was called off: {why}")
        shared_state.change(Shared, (hall, tx) => hall.call_off(edit tx, id))
      }
    }
  }
}
