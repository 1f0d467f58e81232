import random
import ./board { Board }
import ./game { Cards, Game }
import ./seat { Seat }

// What the house does in seat 0 with these cards, after these requests.
fn choice(cards: Cards, requests: [(Seat, Utensil)]) -> Move {
  var board = Board()
  for (seat, utensil) in requests { _ = board.request(seat, utensil) }
  choose(View { seat: 0, cards, board, round: 1, to_move: 0 })
}

test "it eats the better of two dishes" {
  expect choice([:spaghetti, :crab], [(0, :fork), (0, :fork), (0, :nutcracker)]) == :eat(:crab)
}

test "it queues for the last utensil of a dish" {
  expect choice([:sorbet, :crab], [(0, :spoon), (1, :spoon)]) == :request(:spoon)
}

test "it takes a useful utensil that's free before one that isn't" {
  expect choice([:sorbet, :spaghetti], [(1, :fork), (2, :fork), (3, :fork), (4, :fork)])
    == :request(:spoon)
}

test "it passes up what it needs to avoid a jam" {
  requests: List<(Seat, Utensil)> = [
    (0, :nutcracker),
    (0, :nutcracker),
    (1, :spoon),
    (1, :spoon),
    (1, :nutcracker),
    (2, :nutcracker),
  ]
  expect choice([:coconut, :coconut], requests) == :request(:fork)
}

test "it waits once in each queue that it joins, and then folds unless it would break even" {
  var view = View { seat: 0, cards: [:crab, :sorbet], board: Board(), round: 1, to_move: 0 }
  for seat in [1, 1] { _ = view.board.request(seat, :spoon) }
  for _ in 0..2 {
    for utensil in [Utensil.fork, :fork, :spoon] { _ = view.board.request(0, utensil) }
    expect choose(view) == :wait
    _ = view.board.wait(0)
    expect choose(view) == :fold(none)

    // Now it pays one diner, and one pays it.
    for seat in [2, 2] { _ = view.board.request(seat, :fork) }
    expect choose(view) == :wait
    for seat in [2, 0] { _ = view.board.fold(seat, changed_a_card: false) }
  }
}

test "it always has an allowed move, whatever the others play" (seed: Int) {
  var rng = random.new(seed)
  var game = Game.new(edit rng)
  while game.to_move() is some(seat) {
    view = game.view(seat)
    expect view.refusal(choose(view)) is none

    whim: Move = :request(Utensil.all[rng.below(Utensil.all.size)])
    _ = game.play(
      seat,
      if rng.chance(0.5) and view.refusal(whim) is none { whim } else { choose(view) },
    )
  }
}
