test "roll calls are only dropped for something that wouldn't fit" {
  excess = each(0, 1)
  filler = "a".repeat(max_outbox_size - "first\n\nsecond\nlast".size + excess)
  var outbox = Outbox()
  outbox.add_roll_call("first")
  outbox.add(filler)
  outbox.add_roll_call("second")

  is_roll_call = each(false, true)
  if is_roll_call { outbox.add_roll_call("last") } else { outbox.add("last") }
  expect not outbox.is_last
  expect outbox.text == match (excess, is_roll_call) {
    (0, _) => "first\n{filler}\nsecond\nlast\n"
    (_, false) => "{filler}\nsecond\nlast\n"
    (_, true) => "{filler}\nlast\n"
  }
}

test "the roll call that was kept can be dropped later, but not a line that looks like one" {
  var outbox = Outbox()
  outbox.add_roll_call("a".repeat(40_000))
  outbox.add_roll_call("Seated: Seated.")
  outbox.add("Seated takes a fork.")
  outbox.add("b".repeat(40_000))
  outbox.add_roll_call("c".repeat(40_000))
  expect outbox.text == "Seated takes a fork.\n{"b".repeat(40_000)}\n{"c".repeat(40_000)}\n"
  expect not outbox.is_last
}

test "nothing follows a goodbye" {
  var outbox = Outbox()
  outbox.add("a".repeat(max_outbox_size + 1))
  outbox.add_roll_call("Seated: Ann.")
  outbox.add("Dinner is served.")
  expect outbox.is_last and outbox.text == "You have fallen too far behind. Goodbye.\n"
}
