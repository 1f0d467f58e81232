// How long someone may be silent: before, during and after a dinner, and in the middle of a line.
import server/scenarios { checkpoint, close, wait }
import /src/helpers { five, receive, seat_five, send, sit_out_dinner, with_server }

// Expects nothing until this time is nearly up, and then a goodbye.
fn expect_allowance(connection: Str, time: Duration, margin: Duration = 5s) {
  wait(time - margin)
  expect receive(connection) == ""
  wait(margin)
  expect receive(connection) == "You have been silent for too long. Goodbye.\n"
}

// `sit_out_dinner` can take 10 seconds to notice that dinner is over.
const margin_after_dinner = 15s

// Leaves Ann ready and alone, so that her dinner can begin without another word from her.
fn leave_ann_ready(unfinished_line: Str = "") {
  _ = send("zed", "join zed\n")
  _ = send("ann", "join ann\nstart\n{unfinished_line}")
  close("zed")
}

test "a visitor may be silent for ten minutes, and a seated player for two hours" with scenarios {
  with_server(() => {
    _ = send("ann", "join ann\n")
    _ = send("bob", "menu\n")
    expect_allowance("bob", 10m)
    wait(1m)
    if each(false, true) {
      expect send("ann", "start\n").starts_with("Dinner is served.")
    } else {
      expect_allowance("ann", 2h - 11m)
    }
  })
}

test "a player who never moves still hears the results, and can dine again" with scenarios {
  with_server(() => {
    _ = send("ann", "join ann\nstart\n")
    began = checkpoint().at
    text = sit_out_dinner("ann")
    expect Duration.from_ms(checkpoint().at - began) <= 25m
    expect text.contains("Dinner is over.")
    expect text.ends_with("Say 'join NAME' to dine again, or 'quit'.\n")
    expect send("ann", "join ann\n").starts_with("Seated: Ann.")
  })
}

test "a player who has waited long for a party gets to play" with scenarios {
  with_server(() => {
    leave_ann_ready()
    wait(2h - 5s)
    _ = send("bob", "join bob\nstart\n")
    wait(30s)
    expect not receive("ann").contains("Goodbye.")
    expect send("ann", "look\n").contains("Round 1 of 20")
  })
}

test "earlier silence costs no seat at dinner, and leaves just ten minutes after it"
    with scenarios {
  with_server(() => {
    leave_ann_ready()
    wait(each(0s, 2h - 5s))

    // Nobody makes a move, so every turn of a party of five takes as long as it may.
    for name in five[1..each(2, 5)] { _ = send(name, "join {name}\n") }
    _ = send("Bob", "start\n")
    if each(false, true) {
      wait(5m)
      expect send("ann", "look\n").contains("Your card:")
    }

    expect not sit_out_dinner("ann").contains("Goodbye.")
    expect_allowance("ann", 10m, margin_after_dinner)
  })
}

test "after dinner, each line gives a visitor just ten more minutes" with scenarios {
  with_server(() => {
    _ = send("ann", "join ann\nstart\n")
    expect not sit_out_dinner("ann").contains("Goodbye.")
    wait(5m)
    _ = send("ann", each("menu\n", "mneu\n", "\n"))
    expect_allowance("ann", 10m)
  })
}

test "a player hears others in the middle of a line, and can finish it later" with scenarios {
  with_server(() => {
    _ = send("ann", "join ann\nlo")
    wait(55s)
    _ = send("bob", "join bob\n")
    expect receive("ann").starts_with("Seated: Ann and Bob.")
    wait(5m)
    expect send("ann", "ok\n").contains("dinner hasn't begun")
    expect receive("bob") == ""
  })
}

test "a pause in typing costs a player her turn, but not her seat" with scenarios {
  with_server(() => {
    first = seat_five(five)
    expect send(first, "lo") == ""
    wait(60s)
    expect receive(first).starts_with("{first} is lost in thought, so the house makes this move.")
    wait(5m)
    expect not receive(first).contains("Goodbye.")
    reply = send(first, "ok\n")
    expect reply.contains("On the table:") and reply.count("Your card:") == 2
  })
}

test "silence is allowed just as long wherever in a line it falls" with scenarios {
  with_server(() => {
    (line, allowed) = each(("", 10m), ("menu\n", 10m), ("join ann\n", 2h))
    _ = send("ann", line + each("", " "))
    for piece in ["st", "a", "rt\r"][..each(0..=3)] {
      wait(allowed / 2)
      _ = send("ann", piece)
    }

    // Being told something doesn't start the time again.
    wait(allowed / 2)
    _ = send("bob", "join bob\n")
    expect not receive("ann").contains("Goodbye.")
    expect_allowance("ann", allowed / 2)
  })
}

test "a dinner starts the time again, whenever a line was begun" with scenarios {
  with_server(() => {
    (before, during, after) = (each("", "j"), each("", "o"), each("", "i"))
    leave_ann_ready(before)
    wait(2h - 5s)
    _ = send("bob", "join bob\nstart\nquit\n")
    wait(5m)
    expect send("ann", during).contains("Dinner is served.")
    expect not sit_out_dinner("ann").contains("Goodbye.")

    wait(5m)
    _ = send("ann", after)
    expect_allowance("ann", if after == "" { 5m } else { 10m }, margin_after_dinner)
  })
}
