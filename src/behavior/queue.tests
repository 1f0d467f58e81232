// A turn in a queue: waiting and folding.
import tasks
import server/scenarios { checkpoint, wait }
import /src/helpers { diners_after, expect_all_read, hands_in, letters, wait_until, with_server }

// After this, A and B hold the spoons, and C and then D are queuing for one.
const opening = "spoon spoon spoon spoon fork"

test "a diner in a queue has a turn, and pays only on saying wait" with scenarios {
  with_server(() => {
    var diners = diners_after("{opening} fork")
    told = diners.move("nutcracker")
    expect diners.tokens() == "20 20 20 20 20"
    expect told[2].contains("--- Round 2 of 20 ---")
    expect told[2].contains("\nYour turn: wait | fold | fold ")
    for seat in [0, 1, 3, 4] {
      expect told[seat] == "B takes a nutcracker.\nIt's C's turn.\n"
    }

    waited = diners.move("wait")
    expect_all_read(waited, ["C waits for a spoon, and pays 1 each to A and B."])
    expect waited[0].ends_with("\nIt's D's turn.\n")
    expect diners.tokens() == "21 21 18 20 20"
  })
}

test "a fold costs nothing, and those behind move up" with scenarios {
  with_server(() => {
    var diners = diners_after("")
    dealt = diners.cards("C")
    diners.play("{opening} fork nutcracker")
    told = diners.move("fold")
    expect_all_read(told, ["C folds, leaves the queue and puts everything down."])
    expect not told.any(text => text.contains("is next in the queue") or text.contains("changes"))
    expect told[3].contains("\nQueue for a spoon: D\n")

    diners.play("wait fork nutcracker fork")
    expect_all_read(diners.move("spoon"), ["C queues for a spoon, in place 2."])
    expect diners.tokens() == "21 21 20 18 20"
    expect diners.cards("C") == dealt
  })
}

test "a fold changes a card in secret, and passes on what was held" with scenarios {
  with_server(() => {
    var diners = diners_after("spoon spoon fork fork nutcracker spoon fork spoon spoon nutcracker")
    dealt = diners.cards("A")
    told = diners.move("fold {dealt[0]}")
    expect_all_read(told, [
      "A folds, leaves the queue and puts everything down.",
      "A changes a card.",
      "C is next in the queue, and gets a spoon.",
    ])

    // B goes on to read their own cards.
    for text in told { expect not text.cut_text("Your card:").0.contains(dealt[0]) }
    expect hands_in(told[1])[0] == "nothing"
    expect diners.cards("A")[1] == dealt[1]
    expect diners.tokens() == "20 20 20 20 20"

    prompt = diners.move("nutcracker")[2].cut_text("Your turn: ").1 else panic("it isn't C's turn")
    expect prompt.ends_with("request fork | request spoon | request nutcracker\n")
  })
}

test "the first refusal that applies is given to the mover alone, and costs no turn"
    with scenarios {
  with_server(() => {
    var diners = diners_after(opening)
    for line in ["wait", "fold", "fold {diners.cards("A")[0]}", "fold {diners.missing_card("A")}"] {
      expect diners.say("A", line) == "Sorry, you aren't in a queue.\n"
      for letter in ["B", "C"] {
        expect diners.say(letter, line) == "Sorry, it isn't your turn.\n"
      }
    }

    expect diners.say("C", "fork") == "Sorry, it isn't your turn.\n"
    for letter in letters { expect diners.read(letter) == "" }

    diners.play("fork nutcracker")
    for line in ["fork", "eat sorbet"] {
      expect diners.say("C", line) == "Sorry, you're in a queue. Say 'wait' or 'fold'.\n"
    }

    advice = "Sorry, say 'fold', or 'fold DISH' with the dish on one of your cards.\n"
    for line in ["fold spoon", "fold crab crab"] {
      for letter in ["A", "C"] { expect diners.say(letter, line) == advice }
    }

    missing = diners.missing_card("C")
    expect diners.say("C", "fold {missing}") == "Sorry, you have no {missing} card.\n"
    for letter in letters { expect diners.read(letter) == "" }
    expect diners.say("A", "look").ends_with("It's C's turn.\n")
  })
}

test "a jam is judged by meals alone, and those still queuing then have their turns"
    with scenarios {
  with_server(() => {
    var diners = diners_after("spoon spoon nutcracker nutcracker spoon nutcracker nutcracker spoon")
    told = diners.move("spoon")
    expect_all_read(told, [
      "D asks for a spoon.",
      "JAM! A, B, C, D and E can never eat.",
      "D is fined 5, leaves the queue and puts everything down.",
      "A is next in the queue, and gets a nutcracker.",
    ])
    expect told[4].contains("\nYour turn: wait | fold | fold ")
  })
}

test "the house waits for a silent diner, and then folds for one who has left" with scenarios {
  with_server(() => {
    var diners = diners_after("{opening} spoon")
    began = checkpoint().at
    diners.play("fork")
    wait_until(began, 19_700ms)
    expect diners.read("C") == ""
    wait_until(began, 20s)
    expect_all_read(letters.map(letter => diners.read(letter)), [
      "C is lost in thought, so the house makes this move.",
      "C waits for a spoon, and pays 1 each to A and B.",
    ])
    diners.turns += 1

    diners.play("wait fork wait nutcracker")
    left = checkpoint().at
    expect diners.say("C", "quit") == "Goodbye.\n"
    wait_until(left, 800ms)
    expect diners.read("A") == "C has left, and the house takes over that seat.\n"
    wait_until(left, 1s)
    expect diners.read("A")
      == "C folds, leaves the queue and puts everything down.\nIt's D's turn.\n"
  })
}

test "the house goes on waiting while it collects more than it pays" with scenarios {
  with_server(() => {
    diners =
      diners_after("{opening} spoon fork wait wait fork wait nutcracker wait wait nutcracker")
    _ = diners.say("A", "quit")
    wait(2s)
    expect_all_read(letters[1..].map(letter => diners.read(letter)), [
      "A has left, and the house takes over that seat.",
      "A waits for a spoon, and pays 1 to B.",
    ])
    expect diners.tokens() == "22 26 16 16 20"
  })
}

test "a diner who folds just as their time runs out either folds or pays, and never both"
    with scenarios {
  with_server(() => {
    var diners = diners_after("{opening} fork")
    began = checkpoint().at
    diners.play("nutcracker")
    wait_until(began, each(19_950ms, 20s, 20_050ms, 20_100ms, 20_150ms))

    // D is left out, since D's turn comes next.
    speakers = ["A", "B", "C", "E"]
    told = simulate(only: [], () => tasks.map(speakers, letter => diners.say(letter, "fold")))
    was_late = told[2].contains("Sorry, it isn't your turn.")
    for text in told {
      expect text.count("C waits") == Int(was_late)
      expect text.count(" folds, ") == Int(not was_late)
    }

    expect diners.tokens() == if was_late { "21 21 18 20 20" } else { "20 20 20 20 20" }
  })
}
