// Taking a seat, at the open table or a named one, and taking one again after dinner.
import tasks
import server/scenarios { close }
import /src/helpers {
  enter, expect_dinner, names_in, play_out_dinner, receive, seated, send, sit_out_dinner,
  with_server,
}

test "a party gathers, and a name is free again once its owner leaves" with scenarios {
  with_server(() => {
    expect send("ann", "start\nlook\nfork\n").count("Sorry, you have no seat.") == 3
    expect send("ann", "\njoin ann\n").starts_with("Seated: Ann. Wait for 4 more")
    expect send("ann", "look\nfork\n").count("dinner hasn't begun") == 2
    expect send("ann", "wait\nfold\nfold crab\n").count("dinner hasn't begun") == 3
    expect send("bob", "join ANN\n").ends_with("Sorry, someone at this table has that name.\n")
    _ = send("bob", "join bob\n")
    expect receive("ann").starts_with("Seated: Ann and Bob.")

    close("ann")
    expect receive("bob").starts_with("Seated: Bob.")
    expect send("other", "join ann\n").contains("Seated: Bob and Ann.")
    expect receive("bob").starts_with("Seated: Bob and Ann.")
    _ = send("other", "start\n")
    expect receive("bob").ends_with("Ready: Ann.\n")
    expect send("bob", "start\n").starts_with("Dinner is served.")
    expect receive("other").count("Your card:") == 2
    expect send("bob", "start\njoin bob\n").count("your dinner has already begun") == 2
  })
}

test "of seven who join at once, five dine and two wait" with scenarios {
  with_server(() => {
    _ = simulate(only: [], () => tasks.map_index(7, i => send("p{i}", "join p{i}\n")))
    looks = List.filled_by(7, i => send("p{i}", "look\n"))
    expect looks.count(text => text.contains("Round 1 of 20")) == 5
    expect looks.count(text => text.contains("dinner hasn't begun")) == 2
  })
}

test "one player dines with the house to the end, and sits down again" with scenarios {
  with_server(() => {
    text = play_out_dinner("ann", send("ann", "join ann\nstart\n"))
    expect text.ends_with("Say 'join NAME' to dine again, or 'quit'.\n")
    expect send("ann", "join ann\n").starts_with("Seated: Ann.")
  })
}

test "a stranger's start doesn't begin a named table's dinner" with scenarios {
  with_server(() => {
    expect enter("ann", "join ann oak")
      == "Seated at table oak: Ann. Wait for 4 more, or say 'start' to let the house fill in.\n"
    expect enter("zed", "join zed")
      == "Seated: Zed. Wait for 4 more, or say 'start' to let the house fill in.\n"
    expect_dinner(send("zed", "start\n"), ["Zed"])
    expect receive("ann") == ""

    expect enter("bob", "JOIN Bob OAK") == seated("Ann and Bob", 3, at: "oak")
    expect receive("ann") == seated("Ann and Bob", 3, at: "oak")
  })
}

test "two groups who arrive in turn each dine together" with scenarios {
  with_server(() => {
    for n in 1..=3 {
      expect enter("a{n}", "join a{n} oak").starts_with("Seated at table oak: A1")
      expect enter("b{n}", "join b{n} elm").starts_with("Seated at table elm: B1")
    }

    for name in ["b1", "b3"] { _ = send(name, "start\n") }
    for n in 1..=3 {
      expect not (receive("a{n}") + receive("b{n}")).contains("Dinner")
    }

    expect_dinner(send("b2", "start\n"), ["B1", "B2", "B3"])
    for name in ["b1", "b3"] { expect_dinner(receive(name), ["B1", "B2", "B3"]) }
    for n in 1..=3 { expect receive("a{n}") == "" }

    at_oak: List<Text> = ["A1", "A2", "A3", "A4", "A5"]
    expect enter("a4", "join a4 oak") == seated("A1, A2, A3 and A4", 1, at: "oak")
    expect_dinner(enter("a5", "join a5 oak"), at_oak)
    for n in 1..=4 { expect_dinner(receive("a{n}"), at_oak) }
  })
}

test "three groups who all join at once each dine together" with scenarios {
  with_server(() => {
    tables = ["oak", "elm", ""]
    texts = simulate(
      only: [],
      () => tasks.map_index(15, i => send("p{i}", "join t{i % 3}p{i / 3} {tables[i % 3]}\n")),
    )
    for i, text in texts {
      expect_dinner(text + receive("p{i}"), List.filled_by(5, n => "T{i % 3}p{n}"))
    }
  })
}

test "a friend who joins just as dinner is started is either waited for or begins a new party"
    with scenarios {
  with_server(() => {
    _ = enter("ann", "join ann oak")
    _ = receive("bob")
    lines = [("ann", "start\n"), ("bob", "join bob oak\n")]
    texts = simulate(only: [], () => tasks.map_index(2, i => send(lines[i].0, lines[i].1)))
    if texts[1] == seated("Bob", 4, at: "oak") {
      expect_dinner(texts[0], ["Ann"])
    } else {
      for text in texts { expect text.contains("Ready: Ann.\n") }
      for text in [send("bob", "start\n"), receive("ann")] { expect_dinner(text, ["Ann", "Bob"]) }
    }
  })
}

test "a name is only taken in its own party, and a join at dinner moves nobody" with scenarios {
  with_server(() => {
    _ = enter("first", "join ann oak")
    expect enter("second", "join ann oak") == "Sorry, someone at this table has that name.\n"
    expect send("second", "join ann elm\n") == seated("Ann", 4, at: "elm")

    expect enter("bob", "join bob oak") == seated("Ann and Bob", 3, at: "oak")
    expect receive("first") == seated("Ann and Bob", 3, at: "oak")
    _ = send("bob", "start\n")
    expect_dinner(send("first", "start\n"), ["Ann", "Bob"])
    expect send("first", "join amy elm\n").contains("Sorry, your dinner has already begun.\n")
    expect receive("second") == ""
  })
}

test "a name is free once its dinner begins, and the diners are invited back to it" with scenarios {
  with_server(() => {
    opening = enter("ann", "join ann oak\nstart")
    expect enter("bob", "join bob oak") == seated("Bob", 4, at: "oak")
    text = play_out_dinner("ann", opening)
    expect not text.contains("Bob")
    expect text.ends_with("\nSay 'join NAME oak' to dine again, or 'quit'.\n")
    expect receive("bob") == ""
    expect send("ann", "join ann oak\n") == seated("Bob and Ann", 3, at: "oak")
    expect receive("bob") == seated("Bob and Ann", 3, at: "oak")
  })
}

test "someone with no seat is pointed to the table where they last had one" with scenarios {
  with_server(() => {
    to_open = "Sorry, you have no seat. Say 'join NAME' first.\n"
    to_oak = "Sorry, you have no seat. Say 'join NAME oak' first.\n"
    _ = enter("ann", "join ann oak\nstart")
    _ = sit_out_dinner("ann")
    for line in ["wait", "fold", "fold crab", "fork", "look", "start"] {
      expect send("ann", "{line}\n") == to_oak
      expect enter("new {line}", line) == to_open
    }

    // A join that's refused gives no seat.
    _ = enter("bob", "join bob elm")
    expect send("ann", "join bob elm\n") == "Sorry, someone at this table has that name.\n"
    expect send("ann", "fork\n") == to_oak

    _ = send("ann", "join ann\nstart\n")
    _ = sit_out_dinner("ann")
    for line in ["fold", "fork"] { expect send("ann", "{line}\n") == to_open }
  })
}

test "an ill-formed join seats nobody, and a table's name may have 16 letters" with scenarios {
  with_server(() => {
    refusal = "Sorry, say 'join NAME' or 'join NAME TABLE', each with up to 16 of a-z and 0-9.\n"
    longest = "t".repeat(16)
    line: Text = each("join ann oak elm", "join ann oak!", "join ann {longest}t", "join", "join a!")
    expect enter("ann", line) == refusal
    expect send("ann", "start\n") == "Sorry, you have no seat. Say 'join NAME' first.\n"
    expect send("ann", "join ann {longest}\n") == seated("Ann", 4, at: longest)
    expect send("ann", "{line}\n") == refusal
  })
}

test "a table called open isn't the open table" with scenarios {
  with_server(() => {
    _ = enter("zed", "join zed")
    expect enter("ann", "join ann open") == seated("Ann", 4, at: "open")
    expect receive("zed") == ""
  })
}

test "the house's philosophers fill in, in order, but never under a player's name" with scenarios {
  with_server(() => {
    (people, diners) = each(
      ("Ann", "Ann Hypatia Kant Laozi Plato"),
      ("Kant Plato", "Arendt Hypatia Kant Laozi Plato"),
      ("Ann Bob Cy Hypatia", "Ann Bob Cy Hypatia Plato"),
    )
    for name in people.words() { _ = enter(name, "join {name}") }
    told = people.words().map(name => send(name, "start\n")).join("")
    expect names_in(told).sorted().join(" ") == diners
  })
}
