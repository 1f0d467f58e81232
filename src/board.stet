// What every player can see, which is the cutlery, the patience tokens and who has waited, and how
// each action changes them.
import ./cutlery {
  Cutlery, Handover, handovers_due, is_gift, is_given_up, is_requested, only_adds_to,
}
import ./jam { Group, is_stuck, nobody }
import ./menu { Dish, Utensil }
import ./seat { Seat, seat_count }

pub const starting_tokens = 20
pub const jam_fine = 5

pub type Board {
  pub readonly cutlery: Cutlery,
  pub readonly tokens: [Int; seat_count],   // A diner may go into debt, so waiting is never free.
  pub readonly has_waited: Group = nobody,  // since their last request
}
  // No jam is ever left standing.
  claim every group: Group {
    if is_stuck(@cutlery, group) { group == nobody }
  }

pub type Outcome =
  | took(Utensil)
  | queued(utensil: Utensil, place: Size)
  | jammed(utensil: Utensil, stuck: Group, handovers: List<Handover>)
  | ate(dish: Dish, handovers: List<Handover>)
  | gave(utensil: Utensil, to: Seat)
  | waited(utensil: Utensil, paid: Group)
  | folded(changed_a_card: Bool, handovers: List<Handover>)  // Which card is a secret.

// The outcome says exactly what the diner's move did to the cutlery.
pub spec fn describes(outcome: Outcome, before: Cutlery, after: Cutlery, seat: Seat) -> Bool {
  match outcome {
    :took(utensil) =>
      before.supply(utensil).spare > 0 and is_requested(before, after, seat, utensil)
    :queued(utensil, place) => before.supply(utensil).spare == 0
      and is_requested(before, after, seat, utensil)
      and place == after.supply(utensil).queue.size
    :gave(utensil, to) => is_gift(before, after, seat, utensil, to)
    :waited(utensil, paid) => after == before
      and before.supply(utensil).queue.has(seat)
      and are_other_holders(paid, before, seat, utensil)
    // A jam or a fold undoes the request, and then leaves the cutlery just as a meal would.
    :jammed(_, _, handovers) | :ate(_, handovers) | :folded(_, handovers) => handovers
        == handovers_due(before, seat)
      and every utensil: Utensil {
        is_given_up(before.supply(utensil), after.supply(utensil), seat)
      }
  }
}

// The outcome is about this request, and is a jam exactly when the request leaves a group stuck.
pub spec fn answers(outcome: Outcome, requested: Utensil, would_be_stuck: Group) -> Bool {
  match outcome {
    :took(utensil) | :queued(utensil, _) => utensil == requested and would_be_stuck == nobody
    :jammed(utensil, stuck, _) =>
      utensil == requested and stuck == would_be_stuck and stuck != nobody
    :ate(_, _) | :gave(_, _) | :waited(_, _) | :folded(_, _) => false
  }
}

// The tokens that a move brings into play, or takes out of it.
pub spec fn reward(outcome: Outcome) -> Int {
  match outcome {
    :took(_) | :queued(_, _) | :gave(_, _) | :waited(_, _) | :folded(_, _) => 0
    :jammed(_, _, _) => -jam_fine
    :ate(dish, _) => dish.worth
  }
}

spec fn are_other_holders(group: Group, cutlery: Cutlery, seat: Seat, utensil: Utensil) -> Bool {
  every other in 0..seat_count {
    group[other] == (other != seat and cutlery.supply(utensil).held[other] > 0)
  }
}

// What a move does to one diner's tokens.
pub spec fn gain(outcome: Outcome, mover: Seat, seat: Seat) -> Int {
  if outcome is :waited(_, paid) {
    if seat == mover { -paid.count(is_paid => is_paid) } else { Int(paid[seat]) }
  } else {
    if seat == mover { reward(outcome) } else { 0 }
  }
}

pub fn Board.new() -> Board {
  Board { cutlery: Cutlery(), tokens: [starting_tokens; seat_count] }
}

pub fn Board.request(edit self, seat: Seat, utensil: Utensil) -> Outcome {
  proved require not @cutlery.is_queuing(seat)

  claim answers(result, utensil, jam_after(old @cutlery, seat, utensil))
  claim describes(result, old @cutlery, @cutlery, seat)

  // The diner who completes a jam is one of those named. Any other request takes nothing away.
  claim if result is :jammed(_, stuck, _) {
    stuck[seat]
  } else {
    only_adds_to(old @cutlery, @cutlery, seat)
  }

  // Only that diner is fined, and only for a jam.
  claim every other in 0..seat_count {
    fine = if other == seat and result is :jammed(_, _, _) { jam_fine } else { 0 }
    @tokens[other] == (old @tokens)[other] - fine
  }

  @has_waited[seat] = false
  @cutlery.request(seat, utensil)
  spec requested = @cutlery
  prove every group: Group {
    if is_stuck(requested, group) { group[seat] or group == nobody }
  } by {
    // A group without this diner would have been stuck before the request.
    jam.outsider_requests(old @cutlery, requested, seat, group)
  }

  stuck = jam.find(@cutlery)
  if stuck == nobody {
    place = @cutlery.supply(utensil).queue.size
    return if place == 0 { :took(utensil) } else { :queued(utensil, place) }
  }

  @tokens[seat] -= jam_fine
  handovers = @cutlery.give_up_all(seat)
  proof cutlery.request_is_withdrawn(old @cutlery, requested, @cutlery, seat, utensil)
  prove every group: Group {
    if is_stuck(@cutlery, group) { group == nobody }
  } by {
    jam.diner_gives_up(requested, @cutlery, seat, group)
  }

  :jammed(utensil, stuck, handovers)
}

// Who would be stuck if the diner made this request.
pub fn jam_after(take cutlery: Cutlery, seat: Seat, utensil: Utensil) -> Group {
  proved require not cutlery.is_queuing(seat)

  cutlery.request(seat, utensil)
  jam.find(cutlery)
}

pub fn Board.eat(edit self, seat: Seat, dish: Dish) -> Outcome {
  claim result is :ate(eaten, _) and eaten == dish
  claim describes(result, old @cutlery, @cutlery, seat)
  claim every other in 0..seat_count {
    @tokens[other] == (old @tokens)[other] + if other == seat { dish.worth } else { 0 }
  }

  @tokens[seat] += dish.worth
  :ate(dish, @give_up_all(seat))
}

pub fn Board.give(edit self, seat: Seat, utensil: Utensil, to: Seat) -> Outcome {
  proved require @cutlery.supply(utensil).held[seat] > 0
  proved require not @cutlery.supply(utensil).would_jump_queue(to)

  claim result == :gave(utensil, to)
  claim describes(result, old @cutlery, @cutlery, seat)
  claim @tokens == old @tokens

  @cutlery.give(seat, utensil, to)
  prove every group: Group {
    if is_stuck(@cutlery, group) { group == nobody }
  } by {
    jam.diner_gives(old @cutlery, @cutlery, seat, utensil, to, group)
  }

  :gave(utensil, to)
}

pub fn Board.fold(edit self, seat: Seat, changed_a_card: Bool) -> Outcome {
  claim result is :folded(changed, _) and changed == changed_a_card
  claim describes(result, old @cutlery, @cutlery, seat)
  claim @tokens == old @tokens
  claim never panics

  :folded(changed_a_card, @give_up_all(seat))
}

fn Board.give_up_all(edit self, seat: Seat) -> List<Handover> {
  handovers = @cutlery.give_up_all(seat)
  prove every group: Group {
    if is_stuck(@cutlery, group) { group == nobody }
  } by {
    jam.diner_gives_up(old @cutlery, @cutlery, seat, group)
  }

  handovers
}

pub fn Board.wait(edit self, seat: Seat) -> Outcome {
  proved require @cutlery.is_queuing(seat)

  claim describes(result, old @cutlery, @cutlery, seat)
  claim @cutlery == old @cutlery
  claim every other in 0..seat_count {
    @has_waited[other] == (other == seat or (old @has_waited)[other])
  }

  // The rule has two halves. Each other holder collects one token, and nobody else collects any.
  claim result is :waited(awaited, _) and every other in 0..seat_count {
    is_holder = @cutlery.supply(awaited).held[other] > 0
    other == seat or @tokens[other] == (old @tokens)[other] + Int(is_holder)
  }

  // And the diner who waits pays exactly what they collect.
  claim @tokens.sum() == (old @tokens).sum()

  // This follows from the rule, and puts it in the terms that `Game.play` uses for every move.
  claim every other in 0..seat_count {
    @tokens[other] == (old @tokens)[other] + gain(result, seat, other)
  }

  utensil = @cutlery.awaited(seat) else panic("the diner isn't in a queue")
  var paid = nobody
  for holder, count in @cutlery.supply(utensil).held {
    if holder == seat or count == 0 { continue }
    paid[holder] = true
    @tokens[seat] -= 1
    @tokens[holder] += 1
  }

  @has_waited[seat] = true
  :waited(utensil, paid)
}
