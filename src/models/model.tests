// Plays whole games beside a slow, plain model of the spec. The model follows each physical
// utensil, and finds a jam by trying every order of meals. It calls none of the game's rules.
import random
import /src/game { Game, Move, View }
import /src/house
import /src/menu { Dish, Utensil }
import /src/seat { Seat, all_seats }

data Piece { kind: Utensil, holder: Seat? = none }

type Model {
  pieces: List<Piece>,
  line: List<(Seat, Utensil)> = [],  // everyone who is waiting, in order of arrival
  tokens: [Int; 5] = [20; 5],
  history: List<(Seat, Move)> = [],
}

fn Model.new() -> Model {
  Model { pieces: Utensil.all.flat_map(kind => List.filled(kind.copies, Piece { kind })) }
}

fn Model.wanted(self, seat: Seat) -> Utensil? {
  (try @line.first_where(entry => entry.0 == seat)).1
}

fn Model.count(self, holder: Seat?, kind: Utensil) -> Int {
  @pieces.count(piece => piece == Piece { kind, holder })
}

fn Model.serve(edit self) {
  for (seat, kind) in replace(edit @line, []) {
    match @pieces.find(Piece { kind }) {
      some(at) => @pieces[at].holder = seat
      none => @line.push((seat, kind))
    }
  }
}

fn Model.put_down(edit self, seat: Seat) {
  @line.retain(entry => entry.0 != seat)
  for edit piece in @pieces {
    if piece.holder == seat { piece.holder = none }
  }

  @serve()
}

fn Model.can_be_freed(self, diner: Seat) -> Bool {
  if @wanted(diner) is none { return true }
  for eater in all_seats {
    if @wanted(eater) is not none or not @pieces.any(piece => piece.holder == eater) { continue }
    var next = copy self
    next.put_down(eater)
    if next.can_be_freed(diner) { return true }
  }

  false
}

// Returns the diners who were jammed.
fn Model.play(edit self, seat: Seat, move: Move) -> List<Seat> {
  @history.push((seat, move))
  match move {
    :eat(dish) => {
      @tokens[seat] += dish.worth
      @put_down(seat)
    }
    :request(kind) => {
      @line.push((seat, kind))
      @serve()
    }
    :give(kind, to) => {
      at = @pieces.find(Piece { kind, holder: seat }) else panic("the diner doesn't hold one")
      @pieces[at].holder = to
      @line.retain(entry => to != entry.0 or kind != entry.1)
    }
    :wait => @pay_holders(seat, @wanted(seat) else panic("the diner isn't in a queue"))
    :fold(_) => @put_down(seat)
  }

  stuck = all_seats.filter(diner => not @can_be_freed(diner))
  if not stuck.is_empty() {
    @tokens[seat] -= 5
    @put_down(seat)
  }

  stuck
}

fn Model.pay_holders(edit self, seat: Seat, kind: Utensil) {
  for holder in all_seats.filter(other => other != seat and @count(other, kind) > 0) {
    @tokens[seat] -= 1
    @tokens[holder] += 1
  }
}

fn Model.moves(self, seat: Seat, cards: [Dish]) -> List<Move> {
  if @wanted(seat) is not none {
    return cards.map(dish => Move.fold(dish)) + [:fold(none), :wait]
  }

  var moves = List<Move>()
  for kind in Utensil.all {
    if @count(seat, kind) < kind.copies { moves.push(:request(kind)) }
  }

  for dish in cards {
    if Utensil.all.all(kind => @count(seat, kind) >= dish.needs(kind)) { moves.push(:eat(dish)) }
  }

  moves
}

fn Model.gifts(self, seat: Seat) -> List<Move> {
  if @wanted(seat) is not none { return [] }

  var gifts = List<Move>()
  for kind in Utensil.all.filter(each => @count(seat, each) > 0) {
    match @line.first_where(entry => entry.1 == kind) {
      some((next, _)) => gifts.push(:give(kind, next))
      none => for to in all_seats.filter(other => other != seat) { gifts.push(:give(kind, to)) }
    }
  }

  gifts
}

fn Model.house_move(self, seat: Seat, wanted: Utensil) -> Move {
  has_waited = @history.last_where(entry => entry.0 == seat) is some((_, :wait))
  paid = all_seats.count(other => other != seat and @count(other, wanted) > 0)
  paying = @line.count(entry => entry.0 != seat and @count(seat, entry.1) > 0)
  if has_waited and paid > paying { :fold(none) } else { :wait }
}

fn expect_same(game: Game, model: Model) {
  expect game.board.tokens == model.tokens
  for kind in Utensil.all {
    supply = game.board.cutlery.supply(kind)
    expect supply.spare == model.count(none, kind)
    expect supply.queue == model.line.filter(entry => entry.1 == kind).map(entry => entry.0)
    for seat in all_seats { expect supply.held[seat] == model.count(seat, kind) }
  }
}

// No gift is allowed but the model's, and the house makes none.
fn expect_same_gifts(view: View, gifts: [Move]) {
  expect house.choose(view) is not :give(_, _)
  for kind in Utensil.all {
    for to in all_seats {
      expect (view.refusal(:give(kind, to)) is none) == gifts.has(:give(kind, to))
    }
  }
}

// Plays a game at random in both, and returns how many jams it had. There are so many possible
// gifts that they crowd out the other moves, so games without them have over three times the jams.
fn compare_game(seed: Int, has_gifts: Bool = false) -> Int {
  var rng = random.new(seed), model = Model(), jams = 0
  var game = Game.new(edit rng)
  for turn in 0..100 {
    seat = turn % 5
    expect game.to_move() == seat
    expect_same(game, model)
    if model.wanted(seat) is some(kind) {
      expect house.choose(game.view(seat)) == model.house_move(seat, kind)
    }

    var moves = model.moves(seat, game.view(seat).cards)
    if has_gifts {
      expect_same_gifts(game.view(seat), model.gifts(seat))
      moves.append(model.gifts(seat))
    }

    move = rng.choice(moves) else panic("a diner has no move")
    named: List<Seat> = match game.play(seat, move).outcome {
      :jammed(_, stuck, _) => all_seats.filter(diner => stuck[diner])
      else => []
    }

    expect named == model.play(seat, move)
    if not named.is_empty() { jams += 1 }
  }

  expect game.to_move() is none
  expect_same(game, model)
  jams
}

test "random games agree with the model, through many jams" {
  var jams = 0
  for seed in 0..200 { jams += compare_game(seed) }
  expect jams > 500
}

test "random games with gifts agree with the model, in which no gift leaves anyone stuck" {
  var jams = 0
  for seed in 0..100 { jams += compare_game(seed, has_gifts: true) }
  expect jams > 100
}
