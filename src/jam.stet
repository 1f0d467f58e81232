// Finds the diners who can never eat.
//
// A ring of diners who wait for each other isn't enough, since someone outside the ring may hold
// another copy of what they want.
import ./cutlery { Cutlery }
import ./menu { Utensil }
import ./seat { Seat, seat_count }

// Whether each seat is a member.
pub type Group = [Bool; seat_count]

pub const nobody: Group = [false; seat_count]

// Each member is queuing for a utensil whose every copy is in a member's hand.
pub spec fn is_stuck(cutlery: Cutlery, group: Group) -> Bool {
  every seat in 0..seat_count {
    if group[seat] {
      any utensil: Utensil {
        cutlery.supply(utensil).queue.has(seat) and holds_every_copy(cutlery, group, utensil)
      }
    }
  }
}

spec fn holds_every_copy(cutlery: Cutlery, group: Group, utensil: Utensil) -> Bool {
  supply = cutlery.supply(utensil)
  supply.spare == 0 and every seat in 0..seat_count { group[seat] or supply.held[seat] == 0 }
}

// Starts with everyone, and lets diners finish one at a time until no more can.
pub fn find(cutlery: Cutlery) -> Group {
  claim is_stuck(cutlery, result)
  claim every group: Group {
    if is_stuck(cutlery, group) {
      every seat in 0..seat_count {
        if group[seat] { result[seat] }
      }
    }
  }

  claim terminates

  var unfinished: Group = [true; seat_count]
  loop {
    invariant every group: Group {
      if is_stuck(cutlery, group) {
        every seat in 0..seat_count {
          if group[seat] { unfinished[seat] }
        }
      }
    }

    decreases unfinished.count(is_member => is_member)

    next = next_to_finish(cutlery, unfinished) else return unfinished
    unfinished[next] = false
  }
}

fn next_to_finish(cutlery: Cutlery, unfinished: Group) -> Seat? {
  for seat in 0..seat_count {
    if unfinished[seat] and can_finish(cutlery, unfinished, seat) { return seat }
  }

  none
}

// One released copy frees a whole queue, since each diner in it finishes and passes the copy on.
fn can_finish(cutlery: Cutlery, unfinished: Group, seat: Seat) -> Bool {
  awaited = cutlery.awaited(seat) else return true
  any holder in 0..seat_count {
    not unfinished[holder] and cutlery.supply(awaited).held[holder] > 0
  }
}
