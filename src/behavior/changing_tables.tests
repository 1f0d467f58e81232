// Changing tables, or names, before dinner.
import tasks
import server/scenarios
import /src/helpers {
  enter, expect_dinner, expect_served, receive, say_again, seated, send, with_server,
}

test "a player who mistypes a table's name can still reach her friends" with scenarios {
  with_server(() => {
    _ = enter("bob", "join bob oak")
    _ = enter("ann", "join ann okk")
    expect send("ann", "join ann oak\n") == seated("Bob and Ann", 3, at: "oak")
    expect receive("bob") == seated("Bob and Ann", 3, at: "oak")
  })
}

test "a player who changes tables is no longer ready, and her old party isn't told where she went"
    with scenarios {
  with_server(() => {
    _ = enter("bob", "join bob oak")
    _ = enter("cy", "join cy okk")
    _ = enter("ann", "join ann okk\nstart")
    _ = receive("cy")
    line = seated("Bob and Ann", 3, at: "oak")
    expect send("ann", "join ann oak\n") == line
    expect receive("bob") == line
    expect receive("cy") == seated("Cy", 4, at: "okk")
    expect send("ann", "start\n") == seated("Bob and Ann", 3, at: "oak", ready: "Ann") + say_again
  })
}

test "a player who fills a table by changing to it begins its dinner" with scenarios {
  with_server(() => {
    diners: List<Text> = ["Ann", "Bob", "Di", "Ed", "Flo"]
    for name in diners[1..] { _ = enter(name, "join {name} oak") }
    for name in ["Cy", "Ann"] { _ = enter(name, "join {name} okk") }
    _ = send("Cy", "start\n")
    for name in diners { _ = receive(name) }

    expect_served("Ann", "join ann oak", diners)
    expect send("Ann", "join ann okk\n") == "Sorry, your dinner has already begun.\n"
    expect receive("Cy") == seated("Cy", 4, at: "okk", ready: "Cy")
  })
}

test "a join that's refused changes nothing, and one for the same table goes to the back"
    with scenarios {
  with_server(() => {
    _ = enter("other", "join ann oak")
    _ = enter("ann", "join ann elm")
    _ = enter("bob", "join bob elm")
    _ = send("ann", "start\n")
    _ = receive("bob")
    for line in ["join ann oak\n", "join bob elm\n"] {
      expect send("ann", line) == "Sorry, someone at this table has that name.\n"
    }

    expect send("ann", "join ann oak!\n").starts_with("Sorry, say 'join NAME' or 'join NAME TABLE'")
    for name in ["other", "bob"] { expect receive(name) == "" }

    // She's still ready.
    if each(false, true) { return expect_dinner(send("bob", "start\n"), ["Ann", "Bob"]) }

    name = each("Anna", "Ann")
    expect send("ann", "join {name} elm\n") == seated("Bob and {name}", 3, at: "elm")
    expect receive("bob") == seated("Bob and {name}", 3, at: "elm")
  })
}

test "a player can change to the open table, and leaves nothing behind" with scenarios {
  with_server(() => {
    _ = enter("mary", "join mary ann")
    expect send("mary", "join maryann\n") == seated("Maryann", 4)
    expect enter("bob", "join bob ann") == seated("Bob", 4, at: "ann")
    expect_dinner(send("mary", "start\n"), ["Maryann"])
  })
}

test "of three who change at once to a table's last seat, one dines and two wait there"
    with scenarios {
  with_server(() => {
    for at in 0..7 {
      _ = enter("p{at}", "join p{at} {if at < 3 { "elm" } else { "oak" }}")
    }

    texts = simulate(only: [], () => tasks.map_index(3, at => send("p{at}", "join p{at} oak\n")))
    expect texts.count(text => text.contains("Dinner is served.")) == 1
    expect enter("ann", "join ann oak").contains("Wait for 2 more")
    expect enter("bob", "join bob elm") == seated("Bob", 4, at: "elm")
  })
}
