// What every player can see, which is the cutlery and the patience tokens, and how each action
// changes them.
import ./cutlery { Cutlery, Handover, handovers_due, is_given_up, is_requested, only_adds_to }
import ./jam { Group, is_stuck, nobody }
import ./menu { Dish, Utensil }
import ./seat { Seat, seat_count }

pub const starting_tokens = 20
pub const jam_fine = 5

pub type Board {
  pub readonly cutlery: Cutlery,
  pub readonly tokens: [Int; seat_count],  // A diner may go into debt, so waiting is never free.
}
  // No jam is ever left standing.
  claim every group: Group {
    if is_stuck(@cutlery, group) { group == nobody }
  }

pub type Outcome =
  | took(Utensil)
  | queued(utensil: Utensil, place: Size)
  | jammed(utensil: Utensil, stuck: Group, handovers: List<Handover>)
  | ate(dish: Dish, handovers: List<Handover>)

// A turn that a diner spent in a queue, paying a token to each of `holders`.
pub data Wait { seat: Seat, utensil: Utensil, holders: Group }

// The outcome says exactly what the diner's move did to the cutlery.
pub spec fn describes(outcome: Outcome, before: Cutlery, after: Cutlery, seat: Seat) -> Bool {
  match outcome {
    :took(utensil) =>
      before.supply(utensil).spare > 0 and is_requested(before, after, seat, utensil)
    :queued(utensil, place) => before.supply(utensil).spare == 0
      and is_requested(before, after, seat, utensil)
      and place == after.supply(utensil).queue.size
    // A jam undoes the request, and then leaves the cutlery just as a meal would.
    :jammed(_, _, handovers) | :ate(_, handovers) => handovers == handovers_due(before, seat)
      and every utensil: Utensil {
        is_given_up(before.supply(utensil), after.supply(utensil), seat)
      }
  }
}

// The outcome is about this request, and is a jam exactly when the request leaves a group stuck.
pub spec fn answers(outcome: Outcome, requested: Utensil, would_be_stuck: Group) -> Bool {
  match outcome {
    :took(utensil) | :queued(utensil, _) => utensil == requested and would_be_stuck == nobody
    :jammed(utensil, stuck, _) =>
      utensil == requested and stuck == would_be_stuck and stuck != nobody
    :ate(_, _) => false
  }
}

// What a move earns the diner who made it.
pub spec fn reward(outcome: Outcome) -> Int {
  match outcome {
    :took(_) | :queued(_, _) => 0
    :jammed(_, _, _) => -jam_fine
    :ate(dish, _) => dish.worth
  }
}

// Those who are paid are the other diners who hold what is being waited for.
pub spec fn names_the_holders(wait: Wait, cutlery: Cutlery) -> Bool {
  every other in 0..seat_count {
    wait.holders[other] == (other != wait.seat and cutlery.supply(wait.utensil).held[other] > 0)
  }
}

// What a wait does to one diner's tokens.
pub spec fn gain(wait: Wait, seat: Seat) -> Int {
  if seat == wait.seat {
    -wait.holders.count(is_holder => is_holder)
  } else {
    Int(wait.holders[seat])
  }
}

pub fn Board.new() -> Board {
  Board { cutlery: Cutlery(), tokens: [starting_tokens; seat_count] }
}

pub fn Board.request(edit self, seat: Seat, utensil: Utensil) -> Outcome {
  proved require not @cutlery.is_waiting(seat)

  claim answers(result, utensil, jam_after(old @cutlery, seat, utensil))
  claim describes(result, old @cutlery, @cutlery, seat)

  // The diner who completes a jam is one of those named. Any other request takes nothing away.
  claim if result is :jammed(_, stuck, _) {
    stuck[seat]
  } else {
    only_adds_to(old @cutlery, @cutlery, seat)
  }

  // Only that diner is fined, and only for a jam.
  claim every other in 0..seat_count {
    fine = if other == seat and result is :jammed(_, _, _) { jam_fine } else { 0 }
    @tokens[other] == (old @tokens)[other] - fine
  }

  @cutlery.request(seat, utensil)
  spec requested = @cutlery
  prove every group: Group {
    if is_stuck(requested, group) { group[seat] or group == nobody }
  } by {
    // A group without this diner would have been stuck before the request.
    jam.outsider_requests(old @cutlery, requested, seat, group)
  }

  stuck = jam.find(@cutlery)
  if stuck == nobody {
    place = @cutlery.supply(utensil).queue.size
    return if place == 0 { :took(utensil) } else { :queued(utensil, place) }
  }

  @tokens[seat] -= jam_fine
  handovers = @cutlery.give_up_all(seat)
  proof cutlery.request_is_withdrawn(old @cutlery, requested, @cutlery, seat, utensil)
  prove every group: Group {
    if is_stuck(@cutlery, group) { group == nobody }
  } by {
    jam.diner_gives_up(requested, @cutlery, seat, group)
  }

  :jammed(utensil, stuck, handovers)
}

// Who would be stuck if the diner made this request.
pub fn jam_after(take cutlery: Cutlery, seat: Seat, utensil: Utensil) -> Group {
  proved require not cutlery.is_waiting(seat)

  cutlery.request(seat, utensil)
  jam.find(cutlery)
}

pub fn Board.eat(edit self, seat: Seat, dish: Dish) -> Outcome {
  claim result is :ate(eaten, _) and eaten == dish
  claim describes(result, old @cutlery, @cutlery, seat)
  claim every other in 0..seat_count {
    @tokens[other] == (old @tokens)[other] + if other == seat { dish.worth } else { 0 }
  }

  @tokens[seat] += dish.worth
  handovers = @cutlery.give_up_all(seat)
  prove every group: Group {
    if is_stuck(@cutlery, group) { group == nobody }
  } by {
    jam.diner_gives_up(old @cutlery, @cutlery, seat, group)
  }

  :ate(dish, handovers)
}

pub fn Board.wait(edit self, seat: Seat, utensil: Utensil) -> Wait {
  claim result.seat == seat and result.utensil == utensil and names_the_holders(result, @cutlery)
  claim every other in 0..seat_count {
    @tokens[other] == (old @tokens)[other] + gain(result, other)
  }

  // Each other holder collects one token, and the waiting diner pays exactly what they collect.
  claim every other in 0..seat_count {
    is_holder = @cutlery.supply(utensil).held[other] > 0
    other == seat or @tokens[other] == (old @tokens)[other] + Int(is_holder)
  }

  claim @tokens.sum() == (old @tokens).sum()
  claim @cutlery == old @cutlery

  var holders = nobody
  for holder, count in @cutlery.supply(utensil).held {
    if holder == seat or count == 0 { continue }
    holders[holder] = true
    @tokens[seat] -= 1
    @tokens[holder] += 1
  }

  Wait { seat, utensil, holders }
}
