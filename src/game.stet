// One game: the turns, the secret cards, and which moves are allowed.
import random { Rng }
import ./board { Board, Outcome, answers, describes, gain, jam_after, reward }
import ./menu { Dish, Utensil }
import ./seat { Seat, all_seats, seat_count }

pub const round_count = 20
const turn_count = round_count * seat_count
const cards_per_dish = 3

pub type Cards = [Dish; 2]

pub type Game {
  pub readonly board: Board,
  turns_taken: Size = 0,
  cards: [Cards; seat_count],  // Other modules can only see these through `view`.
  deck: List<Dish>,            // The first is on top.
  rng: Rng,                    // decides where a used card goes in the deck
}

pub type MoveWith<Recipient> =
  | request(Utensil)
  | eat(Dish)
  | give(utensil: Utensil, to: Recipient)
  | wait
  | fold(given_up: Dish?)

// A player says who a gift is for by name, but the rules only know of seats.
pub type SpokenMove = MoveWith<Text>
pub type Move = MoveWith<Seat>

pub type Refusal =
  | not_your_turn
  | in_a_queue
  | not_in_a_queue
  | holds_every_copy(Utensil)
  | no_card(Dish)
  | not_equipped(Dish)
  | no_such_diner
  | no_utensil(Utensil)
  | jumps_queue(Utensil)

// What a move did, which everyone may know.
pub data Report { seat: Seat, outcome: Outcome }

// All that one diner may know.
pub data View { seat: Seat, cards: Cards, board: Board, round: Int, to_move: Seat? }

pub fn Game.new(edit rng: Rng) -> Game {
  var deck = Dish.all.flat_map(dish => List.filled(cards_per_dish, dish))
  rng.shuffle(edit deck)

  var cards: [Cards; seat_count] = [[deck[0]; 2]; seat_count]
  for edit hand in cards { hand = [deck.remove(0), deck.remove(0)] }

  Game { board: Board(), cards, deck, rng: random.new(rng.next()) }
}

// Whose turn it is, or none once the game is over.
pub fn Game.to_move(self) -> Seat? { diner_at(@turns_taken) }

fn diner_at(turn: Size) -> Seat? {
  if turn < turn_count { turn % seat_count } else { none }
}

pub fn Game.view(self, seat: Seat) -> View {
  round = @turns_taken / seat_count + 1
  View { seat, cards: @cards[seat], board: @board, round, to_move: @to_move() }
}

// The two games differ at most in their cards, and in how the deck will be shuffled.
pub spec fn same_in_public(one: Game, other: Game) -> Bool {
  one.board == other.board and one.turns_taken == other.turns_taken
}

pub spec fn same_cards(one: Game, other: Game, seat: Seat) -> Bool {
  one.cards[seat] == other.cards[seat]
}

// A view doesn't depend on the deck, or on anyone else's cards.
pub proof fn cards_are_secret(one: Game, other: Game, seat: Seat) {
  require same_in_public(one, other) and same_cards(one, other, seat)

  claim one.view(seat) == other.view(seat)
}

// The refusals that come first, and only depend on whether it's a move for someone in a queue.
pub fn View.turn_refusal(self, is_queue_move: Bool) -> Refusal? {
  if @to_move != @seat { return :not_your_turn }
  if @board.cutlery.is_queuing(@seat) == is_queue_move { return none }
  if is_queue_move { :not_in_a_queue } else { :in_a_queue }
}

pub fn View.refusal(self, move: Move) -> Refusal? {
  if @turn_refusal(is_queue_move: move is :wait | :fold(_)) is some(refusal) { return refusal }
  match move {
    :request(utensil) => {
      held = @board.cutlery.supply(utensil).held[@seat]
      if held == utensil.copies { :holds_every_copy(utensil) } else { none }
    }
    :give(utensil, to) => {
      supply = @board.cutlery.supply(utensil)
      if to == @seat { return :no_such_diner }
      if supply.held[@seat] == 0 { return :no_utensil(utensil) }
      if supply.would_jump_queue(to) { :jumps_queue(utensil) } else { none }
    }
    :eat(dish) | :fold(some(dish)) if not @cards.has(dish) => :no_card(dish)
    :eat(dish) if not @board.cutlery.is_equipped(@seat, dish) => :not_equipped(dish)
    :eat(_) | :wait | :fold(_) => none
  }
}

pub fn Game.play(edit self, seat: Seat, move: Move) -> Report fails Refusal {
  // A move is accepted exactly when it's the diner's turn, and they have what it takes.
  spec was_queuing = (old @board).cutlery.is_queuing(seat)
  claim succeeds
    == ((old self).to_move() == seat and match move {
      :request(utensil) =>
        not was_queuing and (old @board).cutlery.supply(utensil).held[seat] < utensil.copies
      :eat(dish) => not was_queuing and (old @cards)[seat].has(dish) and every utensil: Utensil {
        (old @board).cutlery.supply(utensil).held[seat] >= dish.needs(utensil)
      }
      :give(utensil, to) => {
        supply = (old @board).cutlery.supply(utensil)
        not was_queuing
          and to != seat
          and supply.held[seat] > 0
          and (supply.queue.is_empty() or supply.queue[0] == to)
      }
      :wait | :fold(none) => was_queuing
      :fold(some(dish)) => was_queuing and (old @cards)[seat].has(dish)
    })

  claim if fails { identical(self, old self) }

  // The report is of this move, and says exactly what became of the cutlery.
  claim if succeeds {
    result.seat == seat
      and is_outcome_of(move, result.outcome, old @board, seat)
      and describes(result.outcome, (old @board).cutlery, @board.cutlery, seat)
  }

  // Each move uses up one turn. That the turn then goes to the next seat is only tested.
  claim if succeeds { @turns_taken == old @turns_taken + 1 }

  // The rule for tokens: they change by the move's own meal, fine or wait, and in no other way.
  claim if succeeds {
    every other in 0..seat_count {
      @board.tokens[other] == (old @board).tokens[other] + gain(result.outcome, seat, other)
    }
  }

  // The next three follow from that rule. They don't use `gain`, so they'd catch a slip in it.
  // First, tokens only enter play by a meal, and only leave it by a fine.
  claim if succeeds {
    @board.tokens.sum() == (old @board).tokens.sum() + reward(result.outcome)
  }

  // Second, nobody loses a token but by their own wait or jam.
  claim every other in 0..seat_count {
    if @board.tokens[other] < (old @board).tokens[other] {
      succeeds and other == seat and (move is :wait or result.outcome is :jammed(_, _, _))
    }
  }

  // Third, a fold or a gift is free for everyone.
  claim if move is :fold(_) | :give(_, _) { @board.tokens == (old @board).tokens }

  // A wait is remembered until that diner's next request, which is the only way into a queue.
  claim if succeeds {
    every other in 0..seat_count {
      @board.has_waited[other]
        == if other == seat and move is :wait | :request(_) {
          move is :wait
        } else {
          (old @board).has_waited[other]
        }
    }
  }

  // A card that's eaten or given up is replaced. Nobody else's hand changes.
  claim if succeeds and move is :eat(dish) | :fold(some(dish)) {
    is_card_replaced(old self, self, seat, dish)
  } else {
    @cards == old @cards and @deck == old @deck
  }

  // So a diner who doesn't hold every copy holds fewer.
  prove every utensil: Utensil { @board.cutlery.supply(utensil).held[seat] <= utensil.copies }
  if @view(seat).refusal(move) is some(refusal) { fail refusal }
  outcome = match move {
    :request(utensil) => @board.request(seat, utensil)
    :eat(dish) => {
      @replace_card(seat, dish)
      @board.eat(seat, dish)
    }
    :give(utensil, to) => @board.give(seat, utensil, to)
    :wait => @board.wait(seat)
    :fold(given_up) => {
      if given_up is some(dish) { @replace_card(seat, dish) }
      @board.fold(seat, changed_a_card: given_up is not none)
    }
  }

  @turns_taken += 1
  Report { seat, outcome }
}

spec fn is_outcome_of(move: Move, outcome: Outcome, before: Board, seat: Seat) -> Bool {
  match move {
    :request(utensil) => not before.cutlery.is_queuing(seat)
      and answers(outcome, utensil, jam_after(before.cutlery, seat, utensil))
    :eat(dish) => outcome is :ate(eaten, _) and eaten == dish
    :give(utensil, to) =>
      outcome is :gave(given, recipient) and given == utensil and to == recipient
    :wait => outcome is :waited(_, _)
    :fold(given_up) => outcome is :folded(changed, _) and changed == (given_up is not none)
  }
}

spec fn is_card_replaced(before: Game, after: Game, seat: Seat, dish: Dish) -> Bool {
  pile = before.deck + [dish]
  had = before.cards[seat]
  is_permutation(after.deck, pile[1..])
    and after.cards[seat] == (if had[0] == dish { [pile[0], had[1]] } else { [had[0], pile[0]] })
    and every other in 0..seat_count { other == seat or after.cards[other] == before.cards[other] }
}

// The old card is shuffled back into the deck, which therefore never runs out. If it went
// underneath, anyone who had watched the meals would know who drew it.
fn Game.replace_card(edit self, seat: Seat, dish: Dish) {
  claim is_card_replaced(old self, self, seat, dish)

  at = @cards[seat].find(dish) else panic("the diner doesn't have the card")
  @deck.push(dish)
  @cards[seat][at] = @deck.remove(0)
  if not @deck.is_empty() { @deck.swap(@rng.below(@deck.size), @deck.size - 1) }
}

// Everyone who has the most tokens.
pub fn Game.leaders(self) -> List<Seat> {
  claim every seat in 0..seat_count {
    result.has(seat) == every other in 0..seat_count { @board.tokens[seat] >= @board.tokens[other] }
  }

  claim not result.is_empty()

  all_seats.filter(seat => @board.tokens[seat] == @board.tokens.max())
}
