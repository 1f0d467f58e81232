// All of a table's utensils. Everything here is in plain sight of every player.
part cutlery_lemmas

import ./menu { Dish, Utensil }
import ./seat { Seat, seat_count }
import ./supply { Supply }

pub type Cutlery { forks: Supply, spoons: Supply, nutcrackers: Supply }
  claim @forks.copies == Utensil.fork.copies
  claim @spoons.copies == Utensil.spoon.copies
  claim @nutcrackers.copies == Utensil.nutcracker.copies
  // Nobody is in two queues.
  claim every seat in 0..seat_count {
    Int(@forks.queue.has(seat)) + Int(@spoons.queue.has(seat)) + Int(@nutcrackers.queue.has(seat))
      <= 1
  }

// A utensil that went to the front of its queue.
pub data Handover { utensil: Utensil, to: Seat }

pub fn Cutlery.new() -> Cutlery {
  Cutlery {
    forks: Supply(Utensil.fork.copies),
    spoons: Supply(Utensil.spoon.copies),
    nutcrackers: Supply(Utensil.nutcracker.copies),
  }
}

pub fn Cutlery.supply(self, utensil: Utensil) -> read Supply {
  match utensil {
    :fork => @forks
    :spoon => @spoons
    :nutcracker => @nutcrackers
  }
}

// The utensil that this diner is queuing for.
pub fn Cutlery.awaited(self, seat: Seat) -> Utensil? {
  claim if result is some(utensil) {
    @supply(utensil).queue.has(seat)
  } else {
    every utensil: Utensil { not @supply(utensil).queue.has(seat) }
  }

  Utensil.all.first_where(utensil => @supply(utensil).queue.has(seat))
}

pub fn Cutlery.is_queuing(self, seat: Seat) -> Bool { @awaited(seat) is not none }

// How many more of this utensil the diner needs to eat the dish.
pub fn Cutlery.missing(self, seat: Seat, dish: Dish, utensil: Utensil) -> Size {
  max(dish.needs(utensil) - @supply(utensil).held[seat], 0)
}

pub fn Cutlery.is_equipped(self, seat: Seat, dish: Dish) -> Bool {
  claim result == every utensil: Utensil { @supply(utensil).held[seat] >= dish.needs(utensil) }

  Utensil.all.all(utensil => @missing(seat, dish, utensil) == 0)
}

pub fn Cutlery.request(edit self, seat: Seat, utensil: Utensil) {
  proved require not @is_queuing(seat)

  claim only_adds_to(old self, self, seat)
  claim is_requested(old self, self, seat, utensil)

  match utensil {
    :fork => @forks.request(seat)
    :spoon => @spoons.request(seat)
    :nutcracker => @nutcrackers.request(seat)
  }
}

pub fn Cutlery.give(edit self, seat: Seat, utensil: Utensil, to: Seat) {
  proved require @supply(utensil).held[seat] > 0 and not @supply(utensil).would_jump_queue(to)

  claim is_gift(old self, self, seat, utensil, to)

  match utensil {
    :fork => @forks.give(seat, to)
    :spoon => @spoons.give(seat, to)
    :nutcracker => @nutcrackers.give(seat, to)
  }
}

// The diner leaves any queue that they're in, and puts down everything that they hold.
pub fn Cutlery.give_up_all(edit self, seat: Seat) -> List<Handover> {
  claim not @is_queuing(seat)
  claim every utensil: Utensil {
    is_given_up((old self).supply(utensil), @supply(utensil), seat)
  }

  claim result == handovers_due(old self, seat)

  forks = give_up(edit @forks, :fork, seat)
  spoons = give_up(edit @spoons, :spoon, seat)
  nutcrackers = give_up(edit @nutcrackers, :nutcracker, seat)
  forks + spoons + nutcrackers
}

fn give_up(edit supply: Supply, utensil: Utensil, seat: Seat) -> List<Handover> {
  claim is_given_up(old supply, supply, seat)
  claim result == next_in_line(old supply, seat).map(to => Handover { utensil, to })

  supply.leave_queue(seat)
  supply.release(seat).map(to => Handover { utensil, to })
}

// The diner has what they asked for, or else the last place in its queue. Nothing else has changed.
pub spec fn is_requested(before: Cutlery, after: Cutlery, seat: Seat, utensil: Utensil) -> Bool {
  was = before.supply(utensil)
  now = after.supply(utensil)
  now.queue == (if was.spare > 0 { was.queue } else { was.queue + [seat] })
    and every other in 0..seat_count {
      now.held[other] == was.held[other] + Int(other == seat and was.spare > 0)
    }
    and every kind: Utensil { kind == utensil or after.supply(kind) == before.supply(kind) }
}

// One copy has gone from the diner's hand to the recipient's. If there was a queue for it, the
// recipient was at its front and has left it. Nothing else has changed.
pub spec fn is_gift(
  before: Cutlery,
  after: Cutlery,
  seat: Seat,
  utensil: Utensil,
  to: Seat,
) -> Bool {
  was = before.supply(utensil)
  now = after.supply(utensil)
  (if was.queue.is_empty() { now.queue.is_empty() } else { was.queue == [to] + now.queue })
    and now.spare == was.spare
    and every other in 0..seat_count {
      now.held[other] == was.held[other] - Int(other == seat) + Int(other == to)
    }
    and every kind: Utensil { kind == utensil or after.supply(kind) == before.supply(kind) }
}

// The diner loses no utensil, and nobody else's hand or wait changes.
pub spec fn only_adds_to(before: Cutlery, after: Cutlery, seat: Seat) -> Bool {
  every utensil: Utensil {
    every other in 0..seat_count {
      was = before.supply(utensil)
      now = after.supply(utensil)
      if other == seat {
        now.held[seat] >= was.held[seat]
      } else {
        now.held[other] == was.held[other] and now.queue.has(other) == was.queue.has(other)
      }
    }
  }
}

// The diner has no copy and no place in the queue. Those at its front have left it with one copy
// each, and the rest keep their order. The diner's other copies are on the table.
pub spec fn is_given_up(before: Supply, after: Supply, seat: Seat) -> Bool {
  next_in_line(before, seat) + after.queue == others_in_line(before, seat)
    and after.held[seat] == 0
    and not after.queue.has(seat)
    and after.copies == before.copies
    and after.spare == before.spare + before.held[seat] - next_in_line(before, seat).size
    and every other in 0..seat_count {
      served = Int(before.queue.has(other)) - Int(after.queue.has(other))
      other == seat or (served >= 0 and after.held[other] == before.held[other] + served)
    }
}

// Every copy that changes hands when the diner puts everything down.
pub spec fn handovers_due(cutlery: Cutlery, seat: Seat) -> [Handover] {
  next_in_line(cutlery.forks, seat).map(to => Handover { utensil: :fork, to })
    + next_in_line(cutlery.spoons, seat).map(to => Handover { utensil: :spoon, to })
    + next_in_line(cutlery.nutcrackers, seat).map(to => Handover { utensil: :nutcracker, to })
}

// Who is owed the diner's copies: the first in the queue, as far as the copies go.
spec fn next_in_line(supply: Supply, seat: Seat) -> [Seat] {
  line = others_in_line(supply, seat)
  line[..min(supply.held[seat], line.size)]
}

spec fn others_in_line(supply: Supply, seat: Seat) -> [Seat] {
  if supply.queue.find(seat) is some(at) { supply.queue.without(at) } else { supply.queue }
}
