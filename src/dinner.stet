// A game and the people at it: who has which seat, who is told what, and how long a turn may take.
part secrecy

import random { Rng }
import ./game { Game, Move, MoveWith, Refusal, SpokenMove, same_cards, same_in_public }
import ./house
import ./menu { Utensil }
import ./seat { Seat, all_seats, seat_count }
import ./wording

pub const turn_time = 60s
pub const queue_turn_time = 20s
pub const house_pause = 1s  // so that people can follow the house's moves

// Stands for one connection.
pub type GuestId = distinct Int

// A guest in a party, with the name that they joined under.
pub data Player { name: Text, guest: GuestId }

// The house plays for a diner who has no guest.
pub data Diner { name: Text, guest: GuestId? }

pub data Message { to: GuestId, text: Text }

pub type Dinner {
  game: Game,
  diners: List<Diner>,      // by seat
  deadline: MonotonicTime,  // when the house makes the next move, if nobody else has
}

// Fills the empty seats from the house, draws lots for the order, and deals.
pub fn Dinner.new(party: [Player], edit rng: Rng, now: MonotonicTime) -> Dinner {
  require party.size <= seat_count

  claim every guest: GuestId {
    result.has_guest(guest) == party.any(player => player.guest == guest)
  }

  claim if party.size == 5 { result.has_five_people() }

  var diners = party.map(player => Diner { name: player.name, guest: player.guest })
  for name in house.names {
    invariant every guest: GuestId {
      diners.any(diner => diner.guest == guest) == party.any(player => player.guest == guest)
    }

    if diners.size < seat_count and not party.any(player => player.name == name) {
      diners.push(Diner { name, guest: none })
    }
  }

  rng.shuffle(edit diners)
  var dinner = Dinner { game: Game.new(edit rng), diners, deadline: now }
  dinner.start_clock(now)
  dinner
}

pub fn Dinner.opening(self) -> List<Message> {
  @tell_each(seat => "{wording.dinner_served}\n{@scene(seat)}")
}

pub fn Dinner.look(self, guest: GuestId) -> Text { @scene(@seat_of(guest)) }

pub fn Dinner.play(
  edit self,
  guest: GuestId,
  spoken: SpokenMove,
  now: MonotonicTime,
) -> List<Message> fails Refusal {
  // A guest only ever moves for their own seat, on its turn, and may make any move that it may.
  claim if succeeds {
    (old @game).to_move() is some(seat) and (old @diners)[seat].guest == guest
  }

  claim succeeds
    == ((old self).resolve(spoken) is some(meant)
      and (old @game).view((old self).seat_of(guest)).refusal(meant) is none)

  // A refused move costs no turn, and doesn't stop the clock.
  claim if fails { identical(self, old self) }

  // Nobody comes or goes, and only this dinner's guests are told.
  claim if succeeds { identical(@diners, old @diners) and @are_for_guests(result) }

  seat = @seat_of(guest)
  if @resolve(spoken) is some(move) { return @play_seat(seat, move, now) }

  // As with any gift, being out of turn or in a queue is the first thing wrong with it.
  fail (@game.view(seat).turn_refusal(is_queue_move: false) else Refusal.no_such_diner)
}

// Returns none for a gift to a name that isn't at this dinner.
fn Dinner.resolve(self, spoken: SpokenMove) -> Move? {
  // A gift is for the seat with that name, and any other move is just as it was spoken.
  claim match spoken {
    :give(utensil, name) => if @seat_named(name) is some(to) {
      result == :give(utensil, to)
    } else {
      result is none
    }
    :request(utensil) => result == :request(utensil)
    :eat(dish) => result == :eat(dish)
    :wait => result == :wait
    :fold(given_up) => result == :fold(given_up)
  }

  match spoken {
    :give(utensil, name) => :give(utensil, try @seat_named(name))
    :request(utensil) => :request(utensil)
    :eat(dish) => :eat(dish)
    :wait => :wait
    :fold(given_up) => :fold(given_up)
  }
}

pub fn Dinner.is_overdue(self, now: MonotonicTime) -> Bool { now >= @deadline }

// Has the house move, for a seat of its own or for a guest whose time has run out.
pub fn Dinner.play_if_overdue(edit self, now: MonotonicTime) -> List<Message> {
  claim identical(@diners, old @diners) and @are_for_guests(result)
  claim if now < old @deadline { result.is_empty() and identical(self, old self) }

  // An overdue turn is handed to `play_for_house`, once, and guests are told just what it returns.
  // That it makes one move, and tells of just that move, is only tested.
  claim Dinner.play_for_house.calls.size <= 1
  claim if now >= old @deadline and (old @game).to_move() is not none {
    last Dinner.play_for_house returned told and identical(told, result)
  } else {
    result.is_empty()
  }

  if not @is_overdue(now) { return [] }
  seat = @game.to_move() else return []
  @play_for_house(seat, house.choose(@game.view(seat)), now)
}

fn Dinner.play_for_house(edit self, seat: Seat, move: Move, now: MonotonicTime) -> List<Message> {
  @play_seat(seat, move, now, lateness_notice(@diners[seat])) catch _ {
    panic("the house chose a move that isn't allowed")
  }
}

fn lateness_notice(diner: Diner) -> Text {
  if diner.guest is none { return "" }
  "{wording.lateness_of(diner.name)}\n"
}

// The seat keeps its utensils and its place in a queue, so leaving does nothing to the others.
pub fn Dinner.leave(edit self, guest: GuestId, now: MonotonicTime) -> List<Message> {
  claim identical(@game, old @game)
  claim @are_for_guests(result)
  claim every other: GuestId {
    if @has_guest(other) { (old self).has_guest(other) }
  }

  seat = @seat_of(guest)
  @diners[seat].guest = none
  if @game.to_move() == seat { @start_clock(now) }
  @tell_each(_ => wording.departure_of(@diners[seat].name))
}

pub fn Dinner.guests(self) -> List<GuestId> {
  claim every guest: GuestId { result.has(guest) == @has_guest(guest) }

  @diners.filter_map(diner => diner.guest)
}

pub spec fn Dinner.has_guest(self, guest: GuestId) -> Bool {
  @diners.any(diner => diner.guest == guest)
}

pub spec fn Dinner.has_five_people(self) -> Bool {
  @diners.size == 5 and @diners.all(diner => diner.guest is not none)
}

pub spec fn Dinner.are_for_guests(self, messages: [Message]) -> Bool {
  every message in messages { @has_guest(message.to) }
}

pub fn Dinner.has_ended(self) -> Bool { @game.to_move() is none or @guests().is_empty() }

fn Dinner.play_seat(
  edit self,
  seat: Seat,
  move: Move,
  now: MonotonicTime,
  preface: Str = "",
) -> List<Message> {
  report = preface + wording.report(@game.play(seat, move), @names())
  @start_clock(now)
  @tell_each(reader => if @what_follows(reader) is some(next) {
    "{report}\n{next}"
  } else {
    report
  })
}

fn Dinner.what_follows(self, reader: Seat) -> Text? {
  match @game.to_move() {
    none => wording.results(@game.board.tokens, @game.leaders(), @names())
    some(seat) if seat == reader => @scene(reader)
    some(seat) if @diners[seat].guest is not none => wording.turn_of(@diners[seat].name)
    some(_) => none
  }
}

fn Dinner.start_clock(edit self, now: MonotonicTime) { @deadline = now + @time_for_turn() }

fn Dinner.time_for_turn(self) -> Duration {
  seat = @game.to_move() else return house_pause
  if @diners[seat].guest is none { return house_pause }
  if @game.board.cutlery.is_queuing(seat) { queue_turn_time } else { turn_time }
}

fn Dinner.tell_each(self, text_for: fn(Seat) -> Text) -> List<Message> {
  // Each guest gets one message, which is the one for their own seat, and nobody else gets any.
  spec seats = guest_seats(@diners)
  claim result.size == seats.size
  claim every at, seat in seats {
    @diners[seat].guest == result[at].to and result[at].text == text_for(seat)
  }

  all_seats.filter_map(seat => Message { to: try @diners[seat].guest, text: text_for(seat) })
}

spec fn guest_seats(diners: [Diner]) -> [Seat] {
  all_seats.filter(seat => diners.get(seat) is some(diner) and diner.guest is not none)
}

fn Dinner.scene(self, seat: Seat) -> Text { wording.scene(@game.view(seat), @names()) }

fn Dinner.names(self) -> List<Text> { @diners.map(diner => diner.name) }

fn Dinner.seat_of(self, guest: GuestId) -> Seat {
  claim @diners[result].guest == guest

  all_seats.first_where(seat => @diners[seat].guest == guest)
    else panic("the guest isn't at this dinner")
}

fn Dinner.seat_named(self, name: Str) -> Seat? {
  claim if result is some(seat) {
    @diners[seat].name == name
  } else {
    every seat in 0..seat_count { @diners[seat].name != name }
  }

  all_seats.first_where(seat => @diners[seat].name == name)
}
