// Proves that `jam.find` is right about what can really happen to the cutlery: it names a diner
// exactly when no order of finishing meals frees them. The server never calls these functions.
import ./cutlery { Cutlery }
import ./jam { Group, is_stuck }
import ./menu { Utensil }
import ./seat { Seat, seat_count }

pub type Action = request(Utensil) | give(utensil: Utensil, to: Seat) | finish

// Whatever the diners outside the queues go on to do, in any order, a named diner stays in a queue.
pub fn named_diner_is_never_freed(
  take cutlery: Cutlery,
  diner: Seat,
  future: [(Seat, Action)],
) -> Bool {
  require jam.find(cutlery)[diner]

  claim result

  spec named = jam.find(cutlery)
  for (seat, action) in future {
    invariant is_stuck(cutlery, named)

    if cutlery.is_queuing(seat) { continue }
    spec before = cutlery
    match action {
      :request(utensil) => {
        cutlery.request(seat, utensil)

        // The named diners are all in queues, so this one is outside their group.
        proof jam.outsider_requests(before, cutlery, seat, named)
      }
      :give(utensil, to) => {
        supply = cutlery.supply(utensil)
        if supply.held[seat] == 0 or supply.would_jump_queue(to) { continue }
        cutlery.give(seat, utensil, to)
      }
      :finish => {
        _ = cutlery.give_up_all(seat)
        proof jam.diner_gives_up(before, cutlery, seat, named)
      }
    }
  }

  cutlery.is_queuing(diner)
}

// If the diners outside the queues keep finishing their meals, anyone who isn't named is served.
pub fn unnamed_diner_can_be_freed(take cutlery: Cutlery, diner: Seat) -> Bool {
  require not jam.find(cutlery)[diner]

  claim result
  claim terminates

  loop {
    invariant every group: Group {
      if is_stuck(cutlery, group) { not group[diner] }
    }

    decreases outstanding(cutlery, :fork)
      + outstanding(cutlery, :spoon)
      + outstanding(cutlery, :nutcracker)

    seat = free_holder(cutlery) else break
    spec before = cutlery
    _ = cutlery.give_up_all(seat)
    prove every group: Group {
      if is_stuck(cutlery, group) { is_stuck(before, group) }
    } by {
      jam.diner_gives_up(before, cutlery, seat, group)
    }
  }

  // Every holder is now in a queue, so all who still wait are stuck.
  spec waiting: Group = [
    cutlery.is_queuing(0),
    cutlery.is_queuing(1),
    cutlery.is_queuing(2),
    cutlery.is_queuing(3),
    cutlery.is_queuing(4),
  ]
  prove is_stuck(cutlery, waiting)
  not cutlery.is_queuing(diner)
}

// The copies that are held or asked for.
spec fn outstanding(cutlery: Cutlery, utensil: Utensil) -> Int {
  supply = cutlery.supply(utensil)
  supply.copies - supply.spare + supply.queue.size
}

fn free_holder(cutlery: Cutlery) -> Seat? {
  for seat in 0..seat_count {
    is_holder = Utensil.all.any(utensil => cutlery.supply(utensil).held[seat] > 0)
    if is_holder and not cutlery.is_queuing(seat) { return seat }
  }

  none
}
