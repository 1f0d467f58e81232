test "a request takes a spare copy, or else joins the queue" {
  var cutlery = Cutlery()
  for seat in [3, 3, 1] { cutlery.request(seat, :nutcracker) }
  expect cutlery.supply(:nutcracker).held == [0, 0, 0, 2, 0]
  expect cutlery.awaited(1) == :nutcracker
  expect not cutlery.is_queuing(3)
  expect cutlery.supply(:fork).spare == 3
}

test "a queue is served in order of arrival, and not of seats" {
  var cutlery = Cutlery()
  for seat in [0, 0, 4, 2, 1] { cutlery.request(seat, :nutcracker) }
  expect cutlery.give_up_all(0).map(handover => handover.to) == [4, 2]
  expect cutlery.supply(:nutcracker).queue == [1]

  // Whoever has just put it down goes to the back.
  cutlery.request(0, :nutcracker)
  expect cutlery.give_up_all(2) == [Handover { utensil: :nutcracker, to: 1 }]
}

test "giving up leaves the middle of a queue, and returns what nobody waits for" {
  var cutlery = Cutlery()
  cutlery.request(2, :spoon)
  for seat in [0, 0, 4, 2, 1] { cutlery.request(seat, :nutcracker) }
  expect cutlery.give_up_all(2) == []
  expect cutlery.supply(:nutcracker).queue == [4, 1]
  expect cutlery.supply(:spoon).spare == 2
}

test "a dish needs every copy on its card, and extras do no harm" {
  var cutlery = Cutlery()
  cutlery.request(0, :fork)
  cutlery.request(0, :spoon)
  expect not cutlery.is_equipped(0, :spaghetti)
  cutlery.request(0, :fork)
  expect cutlery.is_equipped(0, :spaghetti)
}

test "a handover of each kind of utensil is listed" {
  var cutlery = Cutlery()
  for seat in [0, 1, 1, 2] { cutlery.request(seat, :fork) }
  for seat in [0, 1, 3] { cutlery.request(seat, :spoon) }
  for seat in [0, 1, 4] { cutlery.request(seat, :nutcracker) }
  expect cutlery.give_up_all(0).map(handover => (handover.utensil, handover.to))
    == [(:fork, 2), (:spoon, 3), (:nutcracker, 4)]
}

test "a gift moves one copy, and its recipient goes on queuing for another utensil" {
  var cutlery = Cutlery()
  for seat in [0, 0] { cutlery.request(seat, :fork) }
  for seat in [1, 1, 2, 3] { cutlery.request(seat, :spoon) }
  cutlery.give(0, :fork, 2)
  expect cutlery.supply(:fork).held == [1, 0, 1, 0, 0]
  expect cutlery.supply(:fork).spare == 1
  expect cutlery.supply(:spoon).queue == [2, 3]
}

test "a gift may serve the front of a queue, and nobody else" {
  var cutlery = Cutlery()
  for seat in [0, 0, 4, 2, 1] { cutlery.request(seat, :nutcracker) }
  for seat in 0..seat_count {
    expect cutlery.supply(:nutcracker).would_jump_queue(seat) == (seat != 4)
  }

  cutlery.give(0, :nutcracker, 4)
  expect cutlery.supply(:nutcracker).held == [1, 0, 0, 0, 1]
  expect cutlery.supply(:nutcracker).queue == [2, 1]
}
