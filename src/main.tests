// These tests run the real main on a simulated network and clock.
import tasks
import server/scenarios { checkpoint, close, send_sigterm, wait }
import ./helpers { five, names_in, play_out_dinner, receive, seat_five, send, with_server }

test "a shutdown says goodbye, and doesn't wait for an idle player" with scenarios {
  with_server(() => {
    _ = send("ann", "menu\n")
    since = checkpoint()
    send_sigterm()
    expect receive("ann") == "The server is closing. Goodbye.\n"
    expect since.exit_codes() == [0]
    expect checkpoint().at - since.at < 1000
  })
}

test "a party gathers, and a name is free again once its owner leaves" with scenarios {
  with_server(() => {
    expect send("ann", "start\nlook\nfork\n").count("Sorry, you have no seat.") == 3
    expect send("ann", "\njoin ann\n").starts_with("Seated: Ann. Wait for 4 more")
    expect send("ann", "look\nfork\n").count("dinner hasn't begun") == 2
    expect send("ann", "wait\nfold\nfold crab\n").count("dinner hasn't begun") == 3
    expect send("bob", "join ANN\n").ends_with("Sorry, someone at this table has that name.\n")
    _ = send("bob", "join bob\n")
    expect receive("ann").starts_with("Seated: Ann and Bob.")

    close("ann")
    expect receive("bob").starts_with("Seated: Bob.")
    expect send("other", "join ann\n").contains("Seated: Bob and Ann.")
    expect receive("bob").starts_with("Seated: Bob and Ann.")
    _ = send("other", "start\n")
    expect receive("bob").ends_with("Ready: Ann.\n")
    expect send("bob", "start\n").starts_with("Dinner is served.")
    expect receive("other").count("Your card:") == 2
    expect send("bob", "start\njoin bob\n").count("your dinner has already begun") == 2
  })
}

test "a move is told to its own table, and no other" with scenarios {
  with_server(() => {
    first = seat_five(five)
    others = ["Flo", "Gus", "Hal", "Ida", "Jo"]
    _ = seat_five(others)

    expect send(first, "request spoon\n").starts_with("{first} takes a spoon.\n")
    for name in five.filter(each => each != first) {
      expect receive(name).starts_with("{first} takes a spoon.\n")
    }

    for name in others { expect receive(name) == "" }
    expect send(first, "fork\n") == "Sorry, it isn't your turn.\n"
    expect send(first, "look\n").contains("On the table: 3 forks, 1 spoon and 2 nutcrackers")
  })
}

test "even the shortest message reaches the other players at once" with scenarios {
  with_server(() => {
    names = ["A", "B", "C", "D", "E"]
    first = seat_five(names)
    order = names_in(send(first, "look\n"))
    (second, last) = (order[1], order[4])

    // The house has the next turn, so nothing follows the report.
    close(second)
    expect receive(last).starts_with("{second} has left")
    _ = send(first, "fork\n")
    expect receive(last) == "{first} takes a fork.\n"
  })
}

test "of seven who join at once, five dine and two wait" with scenarios {
  with_server(() => {
    _ = simulate(only: [], () => tasks.map_index(7, i => send("p{i}", "join p{i}\n")))
    looks = List.filled_by(7, i => send("p{i}", "look\n"))
    expect looks.count(text => text.contains("Round 1 of 20")) == 5
    expect looks.count(text => text.contains("dinner hasn't begun")) == 2
  })
}

test "when everyone grabs at once, each move is accepted or refused, in one order for all"
    with scenarios {
  with_server(() => {
    _ = seat_five(five)
    texts =
      simulate(only: [], () => tasks.map_index(5, i => send(five[i], "spoon\n") + receive(five[i])))
    told = texts.map(
      text => text.lines()
        .filter(line => line.contains(" takes a ") or line.contains(" queues for "))
        .join("\n")
    )
    expect told.all(text => text == told[0])

    accepted = told[0].lines().size
    expect accepted >= 1
    expect accepted + texts.count(text => text.contains("it isn't your turn")) == 5
    expect told[0].count(" takes a spoon") == min(accepted, 2)
  })
}

test "a silent player holds the table up for only a minute" with scenarios {
  with_server(() => {
    first = seat_five(five)
    wait(55s)
    expect receive(first) == ""
    wait(5s)
    expect receive(first)
      .starts_with("{first} is lost in thought, so the house makes this move.\n{first} takes")
  })
}

test "the house takes over from a player whose connection drops" with scenarios {
  with_server(() => {
    first = seat_five(five)
    close(first)
    wait(2s)
    for name in five.filter(each => each != first) {
      expect receive(name)
        .starts_with("{first} has left, and the house takes over that seat.\n{first} takes")
    }
  })
}

test "one player dines with the house to the end, and sits down again" with scenarios {
  with_server(() => {
    text = play_out_dinner("ann", send("ann", "join ann\nstart\n"))
    expect text.ends_with("Say 'join NAME' to dine again, or 'quit'.\n")
    expect send("ann", "join ann\n").starts_with("Seated: Ann.")
  })
}

test "a mistyped command costs no turn, and doesn't stop the clock" with scenarios {
  with_server(() => {
    first = seat_five(five)
    wait(50s)
    expect send(first, "frok\neat crab\n").count("Sorry") == 2
    expect send(first, "look\n").contains("Your turn:")
    wait(10s)
    expect receive(first).starts_with("{first} is lost in thought")
  })
}

test "a player who quits can't get their seat back" with scenarios {
  with_server(() => {
    _ = seat_five(five)
    expect send("Ann", "quit\n") == "Goodbye.\n"
    close("Ann")
    expect receive("Bob").starts_with("Ann has left")
    expect send("Ann", "join ann\n").contains("Seated: Ann. Wait for 4 more")
    expect send("Ann", "look\n").contains("dinner hasn't begun")
  })
}
