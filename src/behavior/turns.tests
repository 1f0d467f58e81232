// Taking turns: who is told of a move, in what order, and how long a turn may take.
import tasks
import server/scenarios { close, wait }
import /src/helpers { five, names_in, receive, seat_five, send, with_server }

test "a move is told to its own table, and no other" with scenarios {
  with_server(() => {
    first = seat_five(five)
    others = ["Flo", "Gus", "Hal", "Ida", "Jo"]
    _ = seat_five(others)

    expect send(first, "request spoon\n").starts_with("{first} takes a spoon.\n")
    for name in five.filter(each => each != first) {
      expect receive(name).starts_with("{first} takes a spoon.\n")
    }

    for name in others { expect receive(name) == "" }
    expect send(first, "fork\n") == "Sorry, it isn't your turn.\n"
    expect send(first, "look\n").contains("On the table: 3 forks, 1 spoon and 2 nutcrackers")
  })
}

test "even the shortest message reaches the other players at once" with scenarios {
  with_server(() => {
    names = ["A", "B", "C", "D", "E"]
    first = seat_five(names)
    order = names_in(send(first, "look\n"))
    (second, last) = (order[1], order[4])

    // The house has the next turn, so nothing follows the report.
    close(second)
    expect receive(last).starts_with("{second} has left")
    _ = send(first, "fork\n")
    expect receive(last) == "{first} takes a fork.\n"
  })
}

test "when everyone grabs at once, each move is accepted or refused, in one order for all"
    with scenarios {
  with_server(() => {
    _ = seat_five(five)
    texts =
      simulate(only: [], () => tasks.map_index(5, i => send(five[i], "spoon\n") + receive(five[i])))
    told = texts.map(
      text => text.lines()
        .filter(line => line.contains(" takes a ") or line.contains(" queues for "))
        .join("\n")
    )
    expect told.all(text => text == told[0])

    accepted = told[0].lines().size
    expect accepted >= 1
    expect accepted + texts.count(text => text.contains("it isn't your turn")) == 5
    expect told[0].count(" takes a spoon") == min(accepted, 2)
  })
}

test "a silent player holds the table up for only a minute" with scenarios {
  with_server(() => {
    first = seat_five(five)
    wait(55s)
    expect receive(first) == ""
    wait(5s)
    expect receive(first)
      .starts_with("{first} is lost in thought, so the house makes this move.\n{first} takes")
  })
}

test "a mistyped command costs no turn, and doesn't stop the clock" with scenarios {
  with_server(() => {
    first = seat_five(five)
    wait(50s)
    expect send(first, "frok\neat crab\n").count("Sorry") == 2
    expect send(first, "look\n").contains("Your turn:")
    wait(10s)
    expect receive(first).starts_with("{first} is lost in thought")
  })
}
