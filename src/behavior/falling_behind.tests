// What happens to someone who reads more slowly than they're sent things, or stops reading.
import random
import shared_state { Tx }
import server/scenarios { close, wait, write_bytes }
import /src/hall { empty_hall }
import /src/helpers { receive, seated, send, whole_menu, with_server }
import /src/outbox { Outbox, max_outbox_size }
import /src/talk { say }

test "other people's coming and going doesn't cost a slow reader her seat" with scenarios {
  with_server(() => {
    _ = send("ann", "join ann\n")
    for _ in 0..900 {
      _ = write_bytes("bob", "join bob\n", 10ms)
      close("bob")
    }

    _ = send("cy", "join cy\n")
    expect receive("ann").lines().last() == seated("Ann and Cy", 3).trim_end()
  })
}

fn is_seated_line(line: Str) -> Bool { line.contains("to let the house fill in.") }

// Compares what a slow reader was sent with all that she would have read had she kept up.
fn expect_caught_up(sent: Str, whole: Str) {
  expect not sent.contains("fallen too far behind")
  if whole.size <= 64 << 10 { expect sent == whole }
  expect sent.size <= 65 << 10

  // Going back from the end, the only lines to be missing are ones that a later line has outdated.
  var unmatched = sent.lines(), is_outdated = false
  for line in reverse whole.lines() {
    if unmatched.last() == line {
      _ = unmatched.pop()
    } else {
      expect is_outdated and is_seated_line(line)
    }

    if is_seated_line(line) { is_outdated = true }
  }

  expect unmatched.is_empty()
}

test "whatever others do, a slow reader misses only Seated lines that are out of date" {
  var rng = random.new(each(0..12)), tx = Tx.for_test(), slow = empty_hall(), whole = ""
  table_name = if rng.chance(0.5) { "" } else { "oak" }
  ann = slow.arrive()
  var others = List.filled_by(3, _ => slow.arrive())
  say(edit slow, ann, "join ann {table_name}")

  // The same things happen in both halls, but in this one Ann reads everything at once.
  var prompt = copy slow
  for _ in 0..6000 {
    who = rng.below(others.size)
    if rng.chance(0.1) {
      prompt.leave(edit tx, others[who])
      slow.leave(edit tx, others[who])
      others[who] = slow.arrive()
      expect prompt.arrive() == others[who]
    }

    speaker = if rng.chance(0.005) { ann } else { others[who] }
    lines: List<Text> = if speaker == ann {
      ["menu", "look", "mneu", "join"]
    } else {
      ["join p{who} {table_name}", "join {"q".repeat(16)} {table_name}", "join p{who} elm", "start"]
    }

    line = lines[rng.below(lines.size)]
    say(edit prompt, speaker, line)
    say(edit slow, speaker, line)
    whole.add(prompt.take_outbox(ann).text)
    if rng.chance(0.0005) {
      expect_caught_up(slow.take_outbox(ann).text, replace(edit whole, ""))
    }
  }

  expect_caught_up(slow.take_outbox(ann).text, whole)
}

test "a player who is far behind gets her reply, and then her dinner" with scenarios {
  with_server(() => {
    _ = send("ann", "join ann\n")
    churn = "join bob\nstart\njoin bob elm\n".repeat(100)
    for _ in 0..8 { _ = send("bob", churn) }
    expect send("ann", "menu\n").count(whole_menu) == 1

    for _ in 0..8 { _ = send("bob", churn) }
    for name in ["bob", "cy", "di", "ed"] { _ = send(name, "join {name}\n") }
    expect receive("ann").contains("{seated("Ann, Bob, Cy and Di", 1)}Dinner is served.\n")
  })
}

test "a player who stops reading is cut off after a minute, and gives up their seat"
    with scenarios {
  with_server(() => {
    _ = send("ann", "join ann\n")
    for _ in 0..4 { _ = send("bob", "join bob\njoin bob elm\n".repeat(225)) }
    wait(55s)
    expect send("cy", "join cy\n").contains("Seated: Ann and Cy.")
    wait(5s)
    expect receive("cy").starts_with("Seated: Cy.")
    expect write_bytes("ann", "", 1s).is_closed()
  })
}

test "a guest who never reads is cut off" {
  var hall = empty_hall(), tx = Tx.for_test()
  guest = hall.arrive()
  for _ in 0..100 { hall.tell(edit tx, guest, "a".repeat(1023)) }

  outbox = hall.take_outbox(guest)
  expect outbox.is_last
  expect outbox.text[max_outbox_size..] == "You have fallen too far behind. Goodbye.\n"
}

test "Seated lines are only dropped for something that wouldn't fit" {
  excess = each(0, 1)
  filler = "a".repeat(max_outbox_size - "first\n\nsecond\nlast".size + excess)
  var outbox = Outbox()
  outbox.add_seated_line("first")
  outbox.add(filler)
  outbox.add_seated_line("second")

  is_seated_line = each(false, true)
  if is_seated_line { outbox.add_seated_line("last") } else { outbox.add("last") }
  expect not outbox.is_last
  expect outbox.text == match (excess, is_seated_line) {
    (0, _) => "first\n{filler}\nsecond\nlast\n"
    (_, false) => "{filler}\nsecond\nlast\n"
    (_, true) => "{filler}\nlast\n"
  }
}

test "the Seated line that was kept can be dropped later, but not a line that looks like one" {
  var outbox = Outbox()
  outbox.add_seated_line("a".repeat(40_000))
  outbox.add_seated_line("Seated: Seated.")
  outbox.add("Seated takes a fork.")
  outbox.add("b".repeat(40_000))
  outbox.add_seated_line("c".repeat(40_000))
  expect outbox.text == "Seated takes a fork.\n{"b".repeat(40_000)}\n{"c".repeat(40_000)}\n"
  expect not outbox.is_last
}

test "nothing follows a goodbye" {
  var outbox = Outbox()
  outbox.add("a".repeat(max_outbox_size + 1))
  outbox.add_seated_line("Seated: Ann.")
  outbox.add("Dinner is served.")
  expect outbox.is_last and outbox.text == "You have fallen too far behind. Goodbye.\n"
}
