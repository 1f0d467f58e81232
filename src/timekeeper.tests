import sim
import system
import ./dinner { GuestId }
import ./hall { break_dinner, lose_guest }

fn dine_together(names: [Str]) -> List<GuestId> {
  shared_state.change(Shared, (state, tx) => {
    guests = names.map(_ => state.arrive())
    for at, guest in guests { state.join(edit tx, guest, names[at], :open) }
    for guest in guests { state.start(edit tx, guest) }
    guests
  })
}

fn dine_alone(name: Str) -> GuestId { dine_together([name])[0] }

fn told(guest: GuestId) -> Text {
  shared_state.change(Shared, (state, _) => state.take_outbox(guest)).text
}

test "a panic in the house's move calls off that dinner, and no other" with Shared = hall.new() {
  sim.allow_panics(1)
  (ann, bob) = (dine_alone("Ann"), dine_alone("Bob"))
  shared_state.change(Shared, (state, _) => break_dinner(edit state, ann))
  _ = tasks.within(25m, run)

  expect told(ann).ends_with("""
    Sorry, a fault in the server has ended this dinner.
    Say 'join NAME' to dine again, or 'quit'.

    """)
  expect told(bob).contains("Dinner is over.")
}

type BrokenLog {}

// The timekeeper logs this just before it calls a dinner off.
BrokenLog is Log {
  fn line(self, line: LogLine) {
    if "{line}".starts_with("calling off") { panic("a planted fault") }
  }

  fn record(self, _record: system.LogRecord) {}

  fn is_enabled(self, _level: system.LogLevel) -> Bool { true }
}

test "a panic while calling off a dinner doesn't stop the others"
    with Shared = hall.new(), Log = BrokenLog {} {
  sim.allow_panics(4)  // one in the move and one in calling off, at each of two ticks
  (ann, bob) = (dine_alone("Ann"), dine_alone("Bob"))
  shared_state.change(Shared, (state, _) => lose_guest(edit state, ann))
  _ = tasks.sleep(1m)
  _ = tasks.within(250ms, run)

  expect told(bob).contains(" takes a ")
}

test "a dinner that has lost a guest is called off for the others" with Shared = hall.new() {
  sim.allow_panics(1)
  guests = dine_together(["Ann", "Bob"])
  shared_state.change(Shared, (state, _) => lose_guest(edit state, guests[0]))
  _ = tasks.within(2m, run)

  expect told(guests[1]).contains("a fault in the server has ended this dinner")
}
