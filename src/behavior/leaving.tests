// Leaving a party or a dinner, by quitting or by losing the connection.
import server/scenarios { close, wait, write_bytes }
import /src/helpers { enter, five, receive, seat_five, seated, send, with_server }

test "a table's name is free once its last person leaves" with scenarios {
  with_server(() => {
    _ = enter("ann", "join ann oak")
    _ = enter("bob", "join bob oak")
    close("ann")
    expect receive("bob") == seated("Bob", 4, at: "oak")
    expect send("bob", "quit\n") == "Goodbye.\n"
    expect enter("cy", "join cy oak") == seated("Cy", 4, at: "oak")
  })
}

test "the house takes over from a player whose connection drops" with scenarios {
  with_server(() => {
    first = seat_five(five)
    close(first)
    wait(2s)
    for name in five.filter(each => each != first) {
      expect receive(name)
        .starts_with("{first} has left, and the house takes over that seat.\n{first} takes")
    }
  })
}

test "a player who quits can't get their seat back" with scenarios {
  with_server(() => {
    _ = seat_five(five)
    expect send("Ann", "quit\n") == "Goodbye.\n"
    close("Ann")
    expect receive("Bob").starts_with("Ann has left")
    expect send("Ann", "join ann\n").contains("Seated: Ann. Wait for 4 more")
    expect send("Ann", "look\n").contains("dinner hasn't begun")
  })
}

test "the house takes over from a player who sends too long a line" with scenarios {
  with_server(() => {
    // If it were her turn, the house's move would follow.
    if seat_five(five) == "Ann" { _ = send("Ann", "fork\n") }
    for name in five { _ = receive(name) }

    reply = write_bytes("Ann", "{"look".pad_end(257)}\n", 1s)
    expect reply.bytes() == "That line is too long. Goodbye.\n"
    expect reply.is_closed()
    for name in five[1..] {
      expect receive(name) == "Ann has left, and the house takes over that seat.\n"
    }
  })
}

test "a line that's unfinished when its sender hangs up isn't carried out" with scenarios {
  with_server(() => {
    for name in ["ann", "bob"] { _ = enter(name, "join {name}") }
    _ = send("ann", "start\n")
    _ = send("bob", "start")
    close("bob")
    expect receive("ann") == seated("Ann", 4, ready: "Ann")
  })
}
