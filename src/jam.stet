// Finds the diners who can never eat.
//
// A ring of diners who wait for each other isn't enough, since someone outside the ring may hold
// another copy of what they want.
import ./cutlery { Cutlery, is_gift, is_given_up, only_adds_to }
import ./menu { Utensil }
import ./seat { Seat, seat_count }
import ./supply { Supply }

// Whether each seat is a member.
pub type Group = [Bool; seat_count]

pub const nobody: Group = [false; seat_count]

// Each member is queuing for a utensil whose every copy is in a member's hand.
pub spec fn is_stuck(cutlery: Cutlery, group: Group) -> Bool {
  every seat in 0..seat_count {
    if group[seat] {
      waits_on(cutlery.supply(:fork), seat, group)
        or waits_on(cutlery.supply(:spoon), seat, group)
        or waits_on(cutlery.supply(:nutcracker), seat, group)
    }
  }
}

spec fn waits_on(supply: Supply, seat: Seat, group: Group) -> Bool {
  supply.queue.has(seat)
    and supply.spare == 0
    and every holder in 0..seat_count { group[holder] or supply.held[holder] == 0 }
}

// Starts with everyone, and lets diners finish one at a time until no more can.
pub fn find(cutlery: Cutlery) -> Group {
  claim is_stuck(cutlery, result)
  claim every group: Group {
    if is_stuck(cutlery, group) {
      every seat in 0..seat_count {
        if group[seat] { result[seat] }
      }
    }
  }

  claim terminates

  var unfinished: Group = [true; seat_count]
  loop {
    // No member of a stuck group is ever counted as finished.
    invariant every group: Group {
      if is_stuck(cutlery, group) {
        every seat in 0..seat_count {
          if group[seat] { unfinished[seat] }
        }
      }
    }

    decreases unfinished.count(is_member => is_member)

    next = next_to_finish(cutlery, unfinished) else return unfinished
    unfinished[next] = false
  }
}

fn next_to_finish(cutlery: Cutlery, unfinished: Group) -> Seat? {
  for seat in 0..seat_count {
    if unfinished[seat] and can_finish(cutlery, unfinished, seat) { return seat }
  }

  none
}

// One released copy frees a whole queue, since each diner in it finishes and passes the copy on.
fn can_finish(cutlery: Cutlery, unfinished: Group, seat: Seat) -> Bool {
  awaited = cutlery.awaited(seat) else return true
  any holder in 0..seat_count {
    not unfinished[holder] and cutlery.supply(awaited).held[holder] > 0
  }
}

// A request makes no difference to a group that the diner isn't in.
pub proof fn outsider_requests(before: Cutlery, after: Cutlery, seat: Seat, group: Group) {
  require only_adds_to(before, after, seat)

  claim if not group[seat] { is_stuck(after, group) == is_stuck(before, group) }
}

// A gift gets no group stuck, and frees none that the giver isn't in. If anyone was waiting for the
// utensil, its new holder has just left that queue, and so can finish.
pub proof fn diner_gives(
  before: Cutlery,
  after: Cutlery,
  seat: Seat,
  utensil: Utensil,
  to: Seat,
  group: Group,
) {
  require before.supply(utensil).held[seat] > 0 and is_gift(before, after, seat, utensil, to)

  claim if is_stuck(after, group) { is_stuck(before, group) }
  claim if is_stuck(before, group) and not group[seat] { is_stuck(after, group) }

  spec was = before.supply(utensil)
  spec now = after.supply(utensil)
  prove every other in 0..seat_count {
    now.queue.has(other) == (was.queue.has(other) and other != to)
  }

  prove was.queue.is_empty() or (was.queue.has(to) and not after.is_queuing(to))
}

// Giving up utensils gets no group stuck, and frees none that the diner isn't in.
pub proof fn diner_gives_up(before: Cutlery, after: Cutlery, seat: Seat, group: Group) {
  require every utensil: Utensil {
    is_given_up(before.supply(utensil), after.supply(utensil), seat)
  }

  claim is_stuck(after, group) == (is_stuck(before, group) and not group[seat])

  if not group[seat] {
    one_supply_given_up(before.supply(:fork), after.supply(:fork), seat, group)
    one_supply_given_up(before.supply(:spoon), after.supply(:spoon), seat, group)
    one_supply_given_up(before.supply(:nutcracker), after.supply(:nutcracker), seat, group)
  }
}

// What an outsider puts down ends no wait on the group, and starts none unless a member is served.
proof fn one_supply_given_up(before: Supply, after: Supply, seat: Seat, group: Group) {
  require is_given_up(before, after, seat) and not group[seat]

  claim every member in 0..seat_count {
    if group[member] and waits_on(before, member, group) { waits_on(after, member, group) }
  }

  claim every member in 0..seat_count {
    if waits_on(after, member, group) and not waits_on(before, member, group) {
      any served in 0..seat_count {
        group[served] and before.queue.has(served) and not after.queue.has(served)
      }
    }
  }
}
