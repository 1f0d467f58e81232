test "a waiting diner pays each other holder once, however many copies they have" {
  var board = Board()
  for seat in [0, 0, 2] { expect board.request(seat, :fork) == :took(:fork) }
  expect board.request(2, :fork) == :queued(:fork, 1)
  expect board.wait(2) == :waited(:fork, [true, false, false, false, false])
  expect board.tokens == [21, 20, 19, 20, 20]
}

test "a diner with no tokens left goes into debt" {
  var board = Board()
  for seat in [0, 1, 2] { _ = board.request(seat, :nutcracker) }
  for _ in 0..11 { _ = board.wait(2) }
  expect board.tokens == [31, 31, -2, 20, 20]
}

test "a meal earns its worth, and releases even what the dish didn't need" {
  var board = Board()
  for seat in [0, 0] { _ = board.request(seat, :fork) }
  for seat in [0, 1, 2] { _ = board.request(seat, :nutcracker) }
  expect board.eat(0, :spaghetti) == :ate(:spaghetti, [Handover { utensil: :nutcracker, to: 2 }])
  expect board.tokens == [20 + Dish.spaghetti.worth, 20, 20, 20, 20]
  expect board.cutlery.supply(:fork).spare == 3
}

test "the diner who completes a jam is fined and gives up everything" {
  var board = Board()
  for seat in [0, 0] { _ = board.request(seat, :spoon) }
  for seat in [1, 1, 3, 0] { _ = board.request(seat, :nutcracker) }

  :jammed(:spoon, stuck, handovers) = board.request(1, :spoon) else panic("no jam")
  expect stuck == [true, true, false, true, false]
  expect handovers.map(handover => handover.to) == [3, 0]
  expect board.tokens == [20, 15, 20, 20, 20]
  expect not board.cutlery.is_queuing(1)
}
