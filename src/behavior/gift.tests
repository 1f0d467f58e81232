// Giving a utensil to another diner.
import tasks
import server/scenarios { checkpoint }
import /src/helpers {
  Diners, diners_after, enter, expect_all_read, hands_in, letters, names_in, receive, rows, seated,
  send, wait_until, with_server,
}

// After this, A and D hold a fork each, B and E a spoon each, and C a nutcracker.
const opening = "fork spoon nutcracker fork spoon"

fn Diners.gift(self, utensil: Str, to: Str) -> Text { "give {utensil} {@name(to)}" }

// Makes a gift as the next move, and returns what each seat then reads.
fn Diners.give(edit self, utensil: Str, to: Str) -> List<Text> {
  giver = letters[@turns % 5]
  told = @move(@gift(utensil, to))
  expect_all_read(told, ["{giver} gives a {utensil} to {to}."])
  told
}

test "a gift moves a utensil and uses a turn, and changes no tokens or cards" with scenarios {
  with_server(() => {
    var diners = diners_after("")
    dealt = letters.map(letter => diners.cards(letter))
    diners.play(opening)
    told = diners.move("GIVE Fork {diners.name("B").upper_ascii()}")
    expect_all_read(told, ["A gives a fork to B."])
    expect hands_in(told[1])[..2] == ["nothing", "1 fork and 1 spoon"]
    expect told[1].contains("\nOn the table: 1 fork and 1 nutcracker\n")
    expect diners.tokens() == "20 20 20 20 20"
    expect letters.map(letter => diners.cards(letter)) == dealt

    prompt = told[1].cut_text("Your turn: ").1 else panic("it isn't B's turn")
    expect not prompt.contains("give")
    expect prompt.contains("eat trifle") == dealt[1].has("trifle")
  })
}

test "a diner with two forks gives just one, and may be given it back" with scenarios {
  with_server(() => {
    var diners = diners_after("{opening} fork")
    for (utensil, to) in [("spoon", "C"), ("nutcracker", "E"), ("fork", "E")] {
      _ = diners.give(utensil, to)
    }

    diners.play("nutcracker")
    expect hands_in(diners.give("fork", "B")[1])
      == ["1 fork", "1 fork", "1 spoon", "nothing", "1 fork, 1 spoon and 2 nutcrackers"]
    expect hands_in(diners.give("fork", "A")[2])[..2] == ["2 forks", "nothing"]
  })
}

test "a diner in a queue can be given another utensil, but can't give one" with scenarios {
  with_server(() => {
    var diners = diners_after("{opening} spoon nutcracker")
    scene = diners.give("nutcracker", "A")[3]
    expect hands_in(scene)[0] == "1 fork and 1 nutcracker"
    expect scene.contains("\nQueue for a spoon: A\n")

    _ = diners.give("fork", "C")
    diners.play("fork")
    for line in [diners.gift("fork", "B"), "give spoon zed"] {
      expect diners.say("A", line) == "Sorry, you're in a queue. Say 'wait' or 'fold'.\n"
    }

    expect_all_read(diners.move("wait"), ["A waits for a spoon, and pays 1 each to B and E."])
  })
}

test "the first refusal that applies is given to the giver alone, and costs no turn"
    with scenarios {
  with_server(() => {
    diners = diners_after(opening)
    advice = "Sorry, say 'give UTENSIL NAME', such as 'give fork Kant'.\n"
    two_names = "{diners.gift("fork", "B")} {diners.name("C")}"
    for line in [two_names, "give", "give fork", diners.gift("knife", "B"), "give fork b!"] {
      for letter in ["A", "B"] { expect diners.say(letter, line) == advice }
    }

    for line in [diners.gift("fork", "A"), diners.gift("spoon", "A"), "give spoon zed"] {
      expect diners.say("A", line) == "Sorry, nobody else at your dinner has that name.\n"
    }

    expect diners.say("A", diners.gift("spoon", "B")) == "Sorry, you have no spoon.\n"
    expect diners.say("B", "give spoon zed") == "Sorry, it isn't your turn.\n"
    for letter in letters { expect diners.read(letter) == "" }
    scene = diners.say("B", "look")
    expect scene.ends_with("It's A's turn.\n") and hands_in(scene)[0] == "1 fork"

    _ = receive("new")
    expect send("new", "give\n") == advice
    expect send("new", "give fork ann\n") == "Sorry, you have no seat. Say 'join NAME' first.\n"
    expect send("new", "join zed\ngive fork ann\n").contains("dinner hasn't begun")

    // A name at another dinner is no better than one that nobody has.
    _ = send("new", "start\n")
    expect diners.say("A", "give fork zed") == "Sorry, nobody else at your dinner has that name.\n"
  })
}

test "the house eats with what it's given for a player who has left" with scenarios {
  with_server(() => {
    var diners = diners_after("{opening} fork")
    _ = diners.say("A", "quit")
    for (giver, utensil) in [("B", "spoon"), ("C", "nutcracker"), ("D", "fork")] {
      expect diners.say(giver, diners.gift(utensil, "A"))
        .contains("{giver} gives a {utensil} to A.\n")
    }

    began = checkpoint().at
    expect diners.say("E", diners.gift("spoon", "A")).ends_with("E gives a spoon to A.\n")
    expect hands_in(diners.say("E", "look"))[0] == "3 forks, 2 spoons and 1 nutcracker"
    wait_until(began, 1s)
    expect diners.read("E").starts_with("A eats ")
    expect diners.say("E", "look").contains("On the table: 3 forks, 2 spoons and 2 nutcrackers\n")
  })
}

test "one of the house's philosophers can be given a utensil" with scenarios {
  with_server(() => {
    var text = send("ann", "join ann\nstart\n")
    while not text.contains("Ann gives a fork to Kant.") {
      expect not text.contains("Dinner is over.")

      // At most one of these is accepted, so she asks for a fork until she has one to give.
      text = send("ann", "give fork KANT\nfork\nwait\n")
    }

    row = rows(send("ann", "look\n")).first_where(each => each.name == "Kant")
    expect row is some(shown) and shown.hand.contains(" fork")
  })
}

test "a utensil that people are queuing for can only be given to the first of them" with scenarios {
  with_server(() => {
    var diners = diners_after("spoon spoon spoon spoon fork")
    for letter in ["B", "D", "E"] {
      expect diners.say("A", diners.gift("spoon", letter))
        == "Sorry, someone else is next in the queue for a spoon.\n"
    }

    for letter in letters { expect diners.read(letter) == "" }
    scene = diners.give("spoon", "C")[1]
    expect hands_in(scene) == ["nothing", "1 spoon", "1 spoon", "nothing", "1 fork"]
    expect scene.contains("\nQueue for a spoon: D\n")

    // C has an ordinary turn, and D now pays C in place of A.
    diners.play("fork fork")
    expect_all_read(diners.move("wait"), ["D waits for a spoon, and pays 1 each to B and C."])
    expect diners.say("E", diners.gift("spoon", "A")) == "Sorry, you have no spoon.\n"
  })
}

test "a gift can't complete a jam" with scenarios {
  with_server(() => {
    // A has the nutcrackers and B has a spoon, and each is queuing for what the other has. C has
    // the only spoon that could free them.
    var diners =
      diners_after("nutcracker spoon spoon fork fork nutcracker nutcracker fork fork fork")
    diners.play("spoon wait")
    expect diners.say("C", diners.gift("spoon", "B"))
      == "Sorry, someone else is next in the queue for a spoon.\n"
    _ = diners.give("spoon", "A")
    expect diners.tokens() == "21 19 20 20 20"
  })
}

test "a gift that races the clock and its recipient's leaving is made once, or not at all"
    with scenarios {
  with_server(() => {
    var diners = diners_after("fork spoon nutcracker fork")
    began = checkpoint().at
    diners.play("spoon")
    wait_until(began, each(59_950ms, 60s, 60_050ms, 60_100ms, 60_150ms))

    gift = diners.gift("fork", "C")
    lines: List<(Text, Text)> = [("A", "{gift}\n{gift}"), ("C", "quit"), ("D", gift)]
    told = simulate(only: [], () => tasks.map(lines, ((letter, line)) => diners.say(letter, line)))
    was_late = told[0].contains("A is lost in thought")
    expect told[0].count("Sorry, it isn't your turn.") == 1 + Int(was_late)
    expect told[2].count("Sorry, it isn't your turn.") == 1
    expect diners.read("E").count(" gives ") == Int(not was_late)
    expect hands_in(diners.say("E", "look"))[2]
      == if was_late { "1 nutcracker" } else { "1 fork and 1 nutcracker" }
  })
}

test "a gift goes by the name that a diner last joined under, even a utensil's" with scenarios {
  with_server(() => {
    _ = enter("Fork", "join ann\njoin fork")
    _ = enter("7", "join bob")
    expect send("7", "join 7\n") == seated("Fork and 7", 3)
    for name in ["Cy", "Di", "Ed"] { _ = enter(name, "join {name}") }

    order = names_in(receive("Fork"))
    giver = order.filter(name => name != "Fork")[0]
    var others_take: List<Str> = ["spoon\n", "spoon\n", "nutcracker\n", "nutcracker\n"]
    for name in order {
      _ = send(name, if name == giver { "fork\n" } else { others_take.remove(0) })
    }

    if order[0] == "Fork" { _ = send("Fork", "fork\n") }

    _ = receive(giver)
    expect send(giver, "give fork ann\n") == "Sorry, nobody else at your dinner has that name.\n"
    expect send(giver, "give fork fork\n").starts_with("{giver} gives a fork to Fork.\n")
  })
}
