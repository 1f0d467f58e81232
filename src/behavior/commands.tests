// Sending lines: what counts as a command, how long a line may be, and the help.
import server/scenarios { write_bytes }
import /src/helpers { enter, five, receive, say_again, seated, send, whole_menu, with_server }

test "a visitor is welcomed, survives a typo, reads the menu and quits" with scenarios {
  with_server(() => {
    expect receive("ann").starts_with("Welcome to Philosophers at Dinner.")
    expect send("ann", "mneu\n").starts_with("Sorry, that isn't a command.")
    expect send("ann", "menu\r\n") == whole_menu

    reply = write_bytes("ann", "quit\nmenu\n", 1s)
    expect reply.bytes() == "Goodbye.\n"
    expect reply.is_closed()
  })
}

test "help gives the rules and every command" with scenarios {
  with_server(() => {
    expect enter("ann", "help") == """
      Five diners share 3 forks, 2 spoons and 2 nutcrackers.
      You have two secret dish cards, and start with 20 patience tokens.
      Whoever has the most tokens after 20 rounds wins.

      On your turn you have 60 seconds to do one of three things. You can't pass.
        request UTENSIL    Take one, or queue if none is free. 'fork' alone works too.
        eat DISH           If you hold what your card needs, earn its tokens, put
                           everything down, and draw a new card.
        give UTENSIL NAME  Hand one of yours to another diner, at no cost. If there's
                           a queue for it, only to the diner at the front.

      In a queue, you have 20 seconds to do one of these instead.
        wait             Keep your place, and pay 1 token to every other diner who
                         holds what you want.
        fold             Leave the queue and put everything down, at no cost.
        fold DISH        Fold, and swap that card for a new one. Nobody sees either.

      If your request leaves a group that no order of meals could free, that's a jam,
      even if someone could fold: you're fined 5, and you put everything down.

        join NAME        Sit at the open table. Dinner begins when five are seated.
        join NAME TABLE  Sit with friends, at a table whose name you've agreed on.
                         Anyone who knows a table's name can join it.
                         Until dinner begins, say 'join' again to change tables.
        start            Say that you're ready. If everyone else is, dinner begins,
                         with the house's philosophers in the empty seats. Say it
                         again to begin without those who aren't ready.
        look             See the table and your cards.
        menu             See every dish.
        quit             Leave. The house takes over your seat.

      """
  })
}

test "a command may have spaces around it, but no extra word, and a blank line is ignored"
    with scenarios {
  with_server(() => {
    for name in ["ann", "bob"] { _ = enter(name, "join {name}") }
    _ = receive("ann")
    for line in ["start now\n", "quit now\n", "wait 1\n", "fork fork\n"] {
      expect send("ann", line) == "Sorry, that isn't a command. Try 'help'.\n"
    }

    for line in ["\n", "  \t \n"] { expect send("ann", line) == "" }
    expect receive("bob") == ""

    line = seated("Ann and Bob", 3, ready: "Ann")
    expect send("ann", " START \r\n") == line + say_again
    expect receive("bob") == line
  })
}

test "a line may have 256 bytes, and no more" with scenarios {
  with_server(() => {
    _ = receive("ann")
    expect send("ann", "{"menu".pad_end(256)}\n").starts_with("The menu:")
    expect send("ann", "{"menu".pad_end(257)}\n") == "That line is too long. Goodbye.\n"
  })
}

test "an endless line closes the connection" with scenarios {
  with_server(() => {
    _ = receive("ann")
    reply = write_bytes("ann", "a".repeat(300), 1s)
    expect reply.bytes() == "That line is too long. Goodbye.\n"
    expect reply.is_closed()
  })
}

test "a web page can't send commands" with scenarios {
  with_server(() => {
    _ = receive("browser")
    reply = write_bytes("browser", "POST / HTTP/1.1\r\nHost: a\r\n\r\nmenu\n", 1s)
    expect reply.bytes() == ""
    expect reply.is_closed()
  })
}
