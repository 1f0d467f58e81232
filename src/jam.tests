import ./seat { all_seats }

fn after(requests: [(Seat, Utensil)]) -> Cutlery {
  var cutlery = Cutlery()
  for (seat, utensil) in requests {
    if cutlery.is_queuing(seat) { panic("a diner in a queue can't make a request") }
    cutlery.request(seat, utensil)
  }

  cutlery
}

fn named(cutlery: Cutlery) -> List<Seat> { all_seats.filter(seat => find(cutlery)[seat]) }

// Seat 0 has the spoons and seat 1 has a nutcracker, and each waits for what the other has.
fn ring(other_nutcracker: Seat) -> Cutlery {
  after([
    (0, :spoon),
    (0, :spoon),
    (1, :nutcracker),
    (other_nutcracker, :nutcracker),
    (0, :nutcracker),
    (1, :spoon),
  ])
}

expect named(Cutlery()) == []

test "a ring that holds every copy is a jam" { expect named(ring(1)) == [0, 1] }

test "a ring isn't a jam while a diner outside it can release a copy" {
  var cutlery = ring(2)
  expect named(cutlery) == []
  cutlery.request(2, :spoon)
  expect named(cutlery) == [0, 1, 2]
}

test "a ring isn't a jam if a chain of meals would free it" {
  var cutlery = ring(2)
  for seat in [4, 4, 4, 2] { cutlery.request(seat, :fork) }
  expect named(cutlery) == []
}

test "a diner with empty hands who queues behind a jam is stuck too" {
  var cutlery = ring(1)
  cutlery.request(4, :spoon)
  expect named(cutlery) == [0, 1, 4]
}

test "a diner in a queue that can still move isn't named" {
  var cutlery = ring(1)
  for seat in [2, 2, 2, 3] { cutlery.request(seat, :fork) }
  expect named(cutlery) == [0, 1]
}
