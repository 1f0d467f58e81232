import ./board { Board }

const diners: List<Text> = ["Ann", "Bob", "Cy", "Di", "Ed"]

// Ann has the spoons and Bob has the nutcrackers, for which Di and then Ann are waiting.
fn standoff() -> Board {
  var board = Board()
  for seat in [0, 0] { _ = board.request(seat, :spoon) }
  for seat in [1, 1, 3, 0] { _ = board.request(seat, :nutcracker) }
  board
}

test "a jam names its group and the diner who is fined" {
  var board = standoff()
  expect report(Report { seat: 1, outcome: board.request(1, :spoon) }, diners) == """
    Bob asks for a spoon.
    JAM! Ann, Bob and Di can never eat.
    Bob is fined 5, leaves the queue and puts everything down.
    Di is next in the queue, and gets a nutcracker.
    Ann is next in the queue, and gets a nutcracker.
    """
}

test "a wait says who was paid" {
  var board = standoff()
  expect report(Report { seat: 2, outcome: board.request(2, :nutcracker) }, diners)
    == "Cy queues for a nutcracker, in place 3."
  expect report(Report { seat: 3, outcome: board.wait(3) }, diners)
    == "Di waits for a nutcracker, and pays 1 to Bob."
}

test "a scene has the hands, the queues, the player's cards and their moves" {
  var board = standoff()
  _ = board.request(1, :fork)
  expect scene(View { seat: 1, cards: [:lobster, :sorbet], board, round: 4, to_move: 1 }, diners)
    == "\n" + """
      --- Round 4 of 20 ---
        Ann        20 tokens  holds 2 spoons
        Bob (you)  20 tokens  holds 1 fork and 2 nutcrackers
        Cy         20 tokens  holds nothing
        Di         20 tokens  holds nothing
        Ed         20 tokens  holds nothing
      On the table: 2 forks
      Queue for a nutcracker: Di, then Ann
      Your card: lobster needs 1 fork and 1 nutcracker, and earns 5
      Your card: sorbet needs 2 spoons, and earns 5
      Your turn: eat lobster | request fork | request spoon
      """
}

test "a tie is shared, and a debt comes last" {
  expect results([-2, 30, 7, 30, 9], [1, 3], diners) == """
    Dinner is over. Bob and Di share the win!
    Tokens: Bob 30, Di 30, Ed 9, Cy 7, Ann -2
    """
}

test "a lone winner wins" {
  expect results([20, 29, 20, 28, 20], [1], diners).starts_with("Dinner is over. Bob wins!\n")
}

test advice {
  :bad_request => "Sorry, say 'request fork', 'request spoon' or 'request nutcracker'."
  :bad_eat     => "Sorry, say 'eat DISH', with the dish on one of your cards."
}

test refusal {
  :not_your_turn            => "Sorry, it isn't your turn."
  :holds_every_copy(:spoon) => "Sorry, you already hold every spoon."
  :no_card(:crab)           => "Sorry, you have no crab card."
  :not_equipped(:crab)      => "Sorry, crab needs 2 forks and 1 nutcracker."
}

test "a scene offers a meal for either card, and no move on someone else's turn" {
  var board = standoff()
  _ = board.request(1, :fork)
  view = View { seat: 1, cards: [:sorbet, :lobster], board, round: 4, to_move: 1 }
  expect scene(view, diners).ends_with("\nYour turn: eat lobster | request fork | request spoon")
  expect scene(View { ..view, to_move: 2 }, diners).ends_with(", and earns 5\nIt's Cy's turn.")
}

test "a prompt in a queue has the cards in order, and a pair once" {
  view = View { seat: 0, cards: [:crab, :trifle], board: standoff(), round: 4, to_move: 0 }
  expect prompt(view) == "Your turn: wait | fold | fold crab | fold trifle"
  expect prompt(View { ..view, cards: [:sorbet, :sorbet] })
    == "Your turn: wait | fold | fold sorbet"
}
