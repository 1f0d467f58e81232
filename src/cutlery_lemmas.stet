// What follows from the terms in which the cutlery's claims are written.
part of cutlery

// Nobody is handed a copy while someone who has queued for longer is left waiting.
pub proof fn nobody_is_overtaken(
  before: Supply,
  after: Supply,
  seat: Seat,
  earlier: Size,
  later: Size,
) {
  require is_given_up(before, after, seat)
  require earlier < later < before.queue.size

  spec latecomer = before.queue[later]
  claim if after.held[latecomer] > before.held[latecomer] {
    not after.queue.has(before.queue[earlier])
  }
}

// A handover is listed exactly when that diner's hand has gained that utensil.
pub proof fn no_handover_goes_untold(
  before: Cutlery,
  after: Cutlery,
  seat: Seat,
  handover: Handover,
) {
  require every utensil: Utensil {
    is_given_up(before.supply(utensil), after.supply(utensil), seat)
  }

  spec had = before.supply(handover.utensil).held[handover.to]
  spec has = after.supply(handover.utensil).held[handover.to]
  claim handovers_due(before, seat).has(handover) == (has > had)

  next_in_line_gain(
    before.supply(handover.utensil),
    after.supply(handover.utensil),
    seat,
    handover.to,
  )
}

proof fn next_in_line_gain(before: Supply, after: Supply, seat: Seat, other: Seat) {
  require is_given_up(before, after, seat)

  claim next_in_line(before, seat).has(other) == (after.held[other] > before.held[other])
}

// To join a queue and then give everything up is the same as never having joined it.
pub proof fn request_is_withdrawn(
  before: Cutlery,
  queued: Cutlery,
  after: Cutlery,
  seat: Seat,
  requested: Utensil,
) {
  require not before.is_queuing(seat) and before.supply(requested).spare == 0
  require is_requested(before, queued, seat, requested)
  require every utensil: Utensil {
    is_given_up(queued.supply(utensil), after.supply(utensil), seat)
  }

  claim every utensil: Utensil {
    is_given_up(before.supply(utensil), after.supply(utensil), seat)
  }

  claim handovers_due(queued, seat) == handovers_due(before, seat)

  place_is_withdrawn(
    before.supply(requested),
    queued.supply(requested),
    after.supply(requested),
    seat,
  )
}

proof fn place_is_withdrawn(before: Supply, queued: Supply, after: Supply, seat: Seat) {
  require not before.queue.has(seat) and queued.queue == before.queue + [seat]
  require queued.held == before.held and queued.spare == before.spare
  require queued.copies == before.copies
  require is_given_up(queued, after, seat)

  claim is_given_up(before, after, seat)
  claim next_in_line(queued, seat) == next_in_line(before, seat)
}
