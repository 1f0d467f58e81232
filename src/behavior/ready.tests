// Saying `start`, and who then dines.
import tasks
import server/scenarios
import /src/helpers {
  enter, expect_dinner, expect_served, five, play_out_dinner, receive, say_again, seated, send,
  with_server,
}

test "a stranger who joins, starts and quits leaves a player waiting" with scenarios {
  with_server(() => {
    table_name = each("", "oak")
    _ = enter("ann", "join ann {table_name}")
    _ = enter("x", "join x {table_name}\nstart\nquit")
    expect not receive("ann").contains("Dinner is served.")
    expect send("ann", "look\n").contains("dinner hasn't begun")
  })
}

test "a stranger who says start twice dines alone" with scenarios {
  with_server(() => {
    _ = enter("ann", "join ann")
    _ = enter("x", "join x")
    _ = receive("ann")
    line =
      "Seated: Ann and X. Wait for 3 more, or say 'start' to let the house fill in. Ready: X.\n"
    expect send("x", "start\n") == line + say_again
    expect receive("ann") == line

    expect_dinner(send("x", "start\n"), ["X"])
    expect receive("ann") == seated("Ann", 4)
    _ = send("x", "quit\n")
    expect receive("ann") == ""
    _ = enter("bob", "join bob")
    expect receive("ann") == seated("Ann and Bob", 3)
  })
}

// Ann, Bob and Cy are at oak, and only Bob isn't ready.
fn with_two_of_three_ready(ending: fn()) {
  with_server(() => {
    for name in ["Ann", "Bob", "Cy"] { _ = enter(name, "join {name} oak") }
    _ = send("Cy", "start\n")
    for name in ["Ann", "Bob"] { _ = receive(name) }
    line = seated("Ann, Bob and Cy", 2, at: "oak", ready: "Ann and Cy")
    expect send("Ann", "start\n") == line + say_again
    for name in ["Bob", "Cy"] { expect receive(name) == line }
    ending()
  })
}

test "the last to get ready begins dinner" with scenarios {
  with_two_of_three_ready(() => expect_served("Bob", "start", ["Ann", "Bob", "Cy"]))
}

test "a second start begins a dinner of just those who are ready" with scenarios {
  with_two_of_three_ready(() => {
    expect_served("Cy", "start", ["Ann", "Cy"])
    expect receive("Bob") == seated("Bob", 4, at: "oak")
  })
}

test "someone leaving doesn't begin dinner, even if all the rest are ready" with scenarios {
  with_two_of_three_ready(() => {
    _ = send("Bob", "quit\n")
    for name in ["Ann", "Cy"] {
      expect receive(name) == seated("Ann and Cy", 3, at: "oak", ready: "Ann and Cy")
    }

    expect_served(each("Ann", "Cy"), "start", ["Ann", "Cy"])
  })
}

test "a fifth person begins dinner, whoever is ready" with scenarios {
  with_two_of_three_ready(() => {
    _ = enter("Di", "join di oak")
    for name in ["Ann", "Bob", "Cy", "Ed"] { _ = receive(name) }
    expect_served("Ed", "join ed oak", ["Ann", "Bob", "Cy", "Di", "Ed"])
  })
}

test "those who aren't ready keep their order" with scenarios {
  with_server(() => {
    for name in ["Di", "Cy", "Bob", "Ann"] { _ = enter(name, "join {name}") }
    expect_dinner(send("Di", "start\nstart\n"), ["Di"])
    for name in ["Cy", "Bob", "Ann"] {
      expect receive(name).ends_with(seated("Cy, Bob and Ann", 2))
    }
  })
}

test "four who say start at once dine together" with scenarios {
  with_server(() => {
    names: List<Text> = ["Ann", "Bob", "Cy", "Di"]
    for name in names { _ = enter(name, "join {name}") }
    texts = simulate(only: [], () => tasks.map(names, name => send(name, "start\n")))
    expect texts.count(text => text.contains(say_again)) == 3
    for at, name in names { expect_dinner(texts[at] + receive(name), names) }
  })
}

test "being ready doesn't carry over to the next dinner" with scenarios {
  with_server(() => {
    for name in five[..2] { _ = enter(name, "join {name} oak") }
    _ = send("Ann", "start\n")
    for name in five[2..] { _ = send(name, "join {name} oak\n") }
    _ = tasks.map(five, name => play_out_dinner(name, send(name, "look\n")))

    _ = send("Bob", "join bob oak\n")
    expect send("Ann", "join ann oak\n") == seated("Bob and Ann", 3, at: "oak")
    expect send("Ann", "start\n") == seated("Bob and Ann", 3, at: "oak", ready: "Ann") + say_again
  })
}
