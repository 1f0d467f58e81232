import ./house

// Everyone holds spaghetti and lobster, and the next card is crab.
fn rigged() -> Game {
  Game {
    board: Board(),
    cards: [[:spaghetti, :lobster]; seat_count],
    deck: [:crab, :trifle],
    rng: random.new(1),
  }
}

fn Game.request_each(edit self, utensils: [Utensil]) {
  for utensil in utensils {
    _ = @play(@to_move() else panic("it's over"), :request(utensil))
  }
}

// Deals again all that this seat can't see, apart from the card that it would draw next.
pub fn redeal_around(edit game: Game, seat: Seat, edit rng: Rng) {
  others = all_seats.filter(other => other != seat)
  var hidden =
    game.deck.split_off(1) + others.flat_map(other => [game.cards[other][0], game.cards[other][1]])
  rng.shuffle(edit hidden)
  for other in others { game.cards[other] = [hidden.remove(0), hidden.remove(0)] }
  game.deck.append(hidden)
}

test "a deal uses each card once" (seed: Int) {
  var rng = random.new(seed)
  game = Game.new(edit rng)
  every_card = game.deck + game.cards.flat_map(hand => [hand[0], hand[1]])
  for dish in Dish.all { expect every_card.count(card => card == dish) == 3 }
}

test "every dish is as likely as another, in each hand and on top of the deck" {
  var dealt = Map<(Int, Dish), Int>()
  for seed in 0..2400 {
    var rng = random.new(seed)
    game = Game.new(edit rng)
    for place, dish in game.cards.flat_map(hand => [hand[0], hand[1]]) + [game.deck[0]] {
      dealt.increment((place, dish))
    }
  }

  // A fair deal gives each 300, give or take 16.
  expect dealt.size == 11 * Dish.all.size
  expect dealt.all((_, count) => 235 <= count <= 365)
}

test "a move needs the turn, the card and the utensils" {
  var game = rigged()
  expect game.play(1, :request(:fork)) fails :not_your_turn
  expect game.play(0, :eat(:sorbet)) fails :no_card(:sorbet)
  expect game.play(0, :eat(:lobster)) fails :not_equipped(:lobster)
}

test "nobody may queue behind themselves alone" {
  var game = rigged()
  game.request_each([:nutcracker, :fork, :fork, :fork, :spoon])
  game.request_each([:nutcracker, :nutcracker, :nutcracker, :nutcracker, :spoon])
  expect game.play(0, :request(:nutcracker)) fails :holds_every_copy(:nutcracker)
}

test "an eaten card is replaced from the top of the deck, and goes back into it" {
  var game = rigged()
  game.request_each([:fork, :fork, :spoon, :spoon, :spoon])
  game.request_each([:nutcracker, :fork, :fork, :nutcracker])
  _ = game.play(4, :wait)
  _ = game.play(0, :eat(:lobster))
  expect game.view(0).cards == [:spaghetti, :crab]
  expect game.view(1).cards == [:spaghetti, :lobster]
  expect game.deck == [:trifle, :lobster] or game.deck == [:lobster, :trifle]
}

test "a card that's given up is replaced as an eaten one is, and earns nothing" {
  var game = rigged()
  game.request_each([:spoon, :spoon, :spoon, :fork, :fork, :fork, :nutcracker])
  expect game.play(2, :fold(:crab)) fails :no_card(:crab)
  expect game.play(2, :fold(:lobster)).outcome == :folded(true, [])
  expect game.view(2).cards == [:spaghetti, :crab]
  expect game.deck == [:trifle, :lobster] or game.deck == [:lobster, :trifle]
  expect game.board.tokens == [20; 5]
}

test "diners in a queue have their turns, and pay when they wait" {
  var game = rigged()
  game.request_each([:nutcracker, :nutcracker, :nutcracker, :nutcracker, :fork, :fork, :fork])
  expect game.board.tokens == [20; 5]
  for seat in [2, 3] { _ = game.play(seat, :wait) }
  expect game.to_move() == 4
  expect game.board.tokens == [22, 22, 18, 18, 20]
  expect game.leaders() == [0, 1]
}

test "a diner in a queue can't eat, even with all that the dish needs" {
  var game = rigged()
  for seat in [0, 0, 0] { _ = game.board.request(seat, :fork) }
  for seat in [1, 1, 0] { _ = game.board.request(seat, :spoon) }
  expect game.play(0, each(:eat(:spaghetti), :eat(:sorbet), :request(:fork))) fails :in_a_queue
}

test "nobody moves after the last round" {
  var game = Game { ..rigged(), turns_taken: 99 }
  game.request_each([:fork])
  expect game.to_move() is none
  expect game.play(0, :request(:fork)) fails :not_your_turn
}

test "one token decides the game" {
  var game = rigged()
  for _ in 0..2 { _ = game.board.eat(3, :spaghetti) }
  _ = game.board.eat(1, :crab)
  expect game.board.tokens == [20, 29, 20, 28, 20]
  expect game.leaders() == [1]
}

test "watching what has been eaten doesn't tell you what a diner draws" {
  // For each distance, how often a draw was the dish that had been eaten that many meals before.
  var guesses = Map<Int, Int>(), hits = Map<Int, Int>()
  for seed in 0..100 {
    var rng = random.new(seed), eaten = List<Dish>()
    var game = Game.new(edit rng)
    while game.to_move() is some(seat) {
      next_card = game.deck[0]
      :ate(dish, _) = game.play(seat, house.choose(game.view(seat))).outcome else continue
      for at, earlier in eaten {
        guesses.increment(eaten.size - at)
        if earlier == next_card { hits.increment(eaten.size - at) }
      }

      eaten.push(dish)
    }
  }

  // A blind guess is right one time in eight.
  for distance in 1..=16 {
    tries = guesses.get(distance) else 0
    expect tries >= 100
    expect (hits.get(distance) else 0) * 4 < tries
  }
}
