test "nothing is kept once everyone has left" {
  var hall = Hall {}, tx = Tx.for_test()
  guests = List.filled_by(7, _ => hall.arrive())
  for at, guest in guests { hall.join(edit tx, guest, "P{at}") }
  expect (hall.dinners.size(), hall.party.size) == (1, 2)

  for guest in guests { hall.leave(edit tx, guest) }
  expect hall.dinners.is_empty() and hall.guests.is_empty() and hall.party.is_empty()
}

test "a guest who never reads is cut off" {
  var hall = Hall {}, tx = Tx.for_test()
  guest = hall.arrive()
  for _ in 0..100 { hall.tell(edit tx, guest, "a".repeat(1023)) }

  outbox = hall.take_outbox(guest)
  expect outbox.is_last
  expect outbox.text[max_outbox_size..] == "You have fallen too far behind. Goodbye.\n"
}

test "a dinner that's called off sends its guests back to the foyer" {
  var hall = Hall {}, tx = Tx.for_test()
  guest = hall.arrive()
  hall.join(edit tx, guest, "Ann")
  hall.start(edit tx, guest)
  id = hall.dinners.keys()[0]

  hall.call_off(edit tx, id)
  hall.play_if_overdue(edit tx, id)
  expect hall.take_outbox(guest).text.contains("a fault in the server")
  expect hall.dinners.is_empty() and not hall.is_seated(guest)
}
