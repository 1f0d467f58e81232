// All of a table's utensils. Everything here is in plain sight of every player.
import ./menu { Dish, Utensil }
import ./seat { Seat, seat_count }
import ./supply { Supply }

pub type Cutlery { forks: Supply, spoons: Supply, nutcrackers: Supply }
  claim @forks.copies == Utensil.fork.copies
  claim @spoons.copies == Utensil.spoon.copies
  claim @nutcrackers.copies == Utensil.nutcracker.copies
  // Nobody is in two queues.
  claim every seat in 0..seat_count {
    Int(@forks.queue.has(seat)) + Int(@spoons.queue.has(seat)) + Int(@nutcrackers.queue.has(seat))
      <= 1
  }

// A utensil that went to the front of its queue.
pub data Handover { utensil: Utensil, to: Seat }

pub fn Cutlery.new() -> Cutlery {
  Cutlery {
    forks: Supply(Utensil.fork.copies),
    spoons: Supply(Utensil.spoon.copies),
    nutcrackers: Supply(Utensil.nutcracker.copies),
  }
}

pub fn Cutlery.supply(self, utensil: Utensil) -> read Supply {
  match utensil {
    :fork => @forks
    :spoon => @spoons
    :nutcracker => @nutcrackers
  }
}

// The utensil that this diner is queuing for.
pub fn Cutlery.awaited(self, seat: Seat) -> Utensil? {
  claim if result is some(utensil) {
    @supply(utensil).queue.has(seat)
  } else {
    every utensil: Utensil { not @supply(utensil).queue.has(seat) }
  }

  Utensil.all.first_where(utensil => @supply(utensil).queue.has(seat))
}

pub fn Cutlery.is_waiting(self, seat: Seat) -> Bool { @awaited(seat) is not none }

// How many more of this utensil the diner needs to eat the dish.
pub fn Cutlery.missing(self, seat: Seat, dish: Dish, utensil: Utensil) -> Size {
  max(dish.needs(utensil) - @supply(utensil).held[seat], 0)
}

pub fn Cutlery.is_equipped(self, seat: Seat, dish: Dish) -> Bool {
  claim result == every utensil: Utensil { @supply(utensil).held[seat] >= dish.needs(utensil) }

  Utensil.all.all(utensil => @missing(seat, dish, utensil) == 0)
}

pub fn Cutlery.request(edit self, seat: Seat, utensil: Utensil) {
  require not @is_waiting(seat)

  match utensil {
    :fork => @forks.request(seat)
    :spoon => @spoons.request(seat)
    :nutcracker => @nutcrackers.request(seat)
  }
}

// The diner leaves any queue that they're in, and puts down everything that they hold.
pub fn Cutlery.give_up_all(edit self, seat: Seat) -> List<Handover> {
  claim not @is_waiting(seat)
  claim every utensil: Utensil { @supply(utensil).held[seat] == 0 }

  forks = give_up(edit @forks, :fork, seat)
  spoons = give_up(edit @spoons, :spoon, seat)
  nutcrackers = give_up(edit @nutcrackers, :nutcracker, seat)
  forks + spoons + nutcrackers
}

fn give_up(edit supply: Supply, utensil: Utensil, seat: Seat) -> List<Handover> {
  supply.leave_queue(seat)
  supply.release(seat).map(to => Handover { utensil, to })
}
