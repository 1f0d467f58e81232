// Pauses in the middle of a line, on the real main.
import server/scenarios { wait }
import ./helpers { five, receive, seat_five, send, sit_out_dinner, with_server }

// Expects Ann to be disconnected after this much more silence, or up to 15 seconds less.
fn expect_allowance(time: Duration) {
  wait(time - 15s)
  expect not receive("ann").contains("Goodbye.")
  wait(15s)
  expect receive("ann") == "You have been silent for too long. Goodbye.\n"
}

test "a pause in typing costs a player her turn, but not her seat" with scenarios {
  with_server(() => {
    first = seat_five(five)
    expect send(first, "lo") == ""
    wait(60s)
    expect receive(first).starts_with("{first} is lost in thought, so the house makes this move.")
    wait(5m)
    expect not receive(first).contains("Goodbye.")
    reply = send(first, "ok\n")
    expect reply.contains("On the table:") and reply.count("Your card:") == 2
  })
}

test "silence is allowed just as long wherever in a line it falls" with scenarios {
  with_server(() => {
    (line, allowed) = each(("", 10m), ("menu\n", 10m), ("join ann\n", 2h))
    _ = send("ann", line + each("", " "))
    for piece in ["st", "a", "rt\r"][..each(0..=3)] {
      wait(allowed / 2)
      _ = send("ann", piece)
    }

    // Being told something doesn't start the time again.
    wait(allowed / 2)
    _ = send("bob", "join bob\n")
    expect_allowance(allowed / 2)
  })
}

test "a dinner starts the time again, whenever a line was begun" with scenarios {
  with_server(() => {
    (before, during, after) = (each("", "j"), each("", "o"), each("", "i"))
    _ = send("cy", "join cy\n")
    _ = send("ann", "join ann\nstart\n{before}")
    _ = send("cy", "quit\n")
    wait(2h - 5s)
    _ = send("bob", "join bob\nstart\nquit\n")
    wait(5m)
    expect send("ann", during).contains("Dinner is served.")
    expect not sit_out_dinner("ann").contains("Goodbye.")

    wait(5m)
    _ = send("ann", after)
    expect_allowance(if after == "" { 5m } else { 10m })
  })
}
