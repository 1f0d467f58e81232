import clock { FakeRandom }
import ./helpers { names_in }
import ./outbox { max_outbox_size }

pub fn empty_hall() -> Hall { Hall {} }

pub fn dinner_id_of(hall: Hall, guest: GuestId) -> DinnerId? {
  if hall.guests.at(guest).place is :dining(id) { id } else { none }
}

pub fn dinner_of(hall: Hall, guest: GuestId) -> read Dinner? {
  hall.dinners.get(try dinner_id_of(hall, guest))
}

// A copy of the hall, in which the cards that this guest can't see have been dealt again.
pub fn twin_of(hall: Hall, guest: GuestId, edit rng: random.Rng) -> Hall {
  :dining(id) = hall.guests.at(guest).place else panic("the guest isn't dining")
  var twin = copy hall
  dinner.redeal_around(edit twin.dinners.at_to_edit(id), guest, edit rng)
  twin
}

pub fn break_dinner(edit hall: Hall, guest: GuestId) {
  :dining(id) = hall.guests.at(guest).place else panic("the guest isn't dining")
  dinner.break_up(edit hall.dinners.at_to_edit(id))
}

// After this, telling the guest anything panics.
pub fn lose_guest(edit hall: Hall, guest: GuestId) { hall.guests.remove(guest) }

test "nothing is kept once everyone has left" {
  var hall = Hall {}, tx = Tx.for_test()
  venue: Venue = each(:open, :named("oak"))
  guests = List.filled_by(7, _ => hall.arrive())
  for at, guest in guests { hall.join(edit tx, guest, "P{at}", venue) }
  expect (hall.dinners.size(), hall.parties.at(venue).size) == (1, 2)

  for guest in guests { hall.leave(edit tx, guest) }
  expect hall.dinners.is_empty() and hall.guests.is_empty() and hall.parties.is_empty()
}

test "a message of any size wakes its guest" with Shared = new() {
  size = each(each(0..100), max_outbox_size, max_outbox_size + 1)
  guest = shared_state.change(Shared, (hall, _) => hall.arrive())
  start = Clock.monotonic()
  _ = tasks.all(
    () => output_for(guest)
      .wait_until(1m, () => shared_state.read(Shared, hall => hall.has_output(guest))),
    () => {
      _ = tasks.sleep(1s)
      shared_state.change(Shared, (hall, tx) => hall.tell(edit tx, guest, "a".repeat(size)))
    },
  )

  expect Clock.monotonic() - start < 2s
}

test "a dinner that's called off sends its guests back to the foyer" {
  var hall = Hall {}, tx = Tx.for_test()
  guest = hall.arrive()
  hall.join(edit tx, guest, "Ann", :open)
  hall.start(edit tx, guest)
  id = hall.dinners.keys()[0]

  hall.call_off(edit tx, id)
  hall.play_if_overdue(edit tx, id)
  hall.call_off(edit tx, id)
  expect hall.take_outbox(guest).text.count("a fault in the server") == 1
  expect hall.dinners.is_empty() and not hall.is_seated(guest)
}

test "a dinner that's called off invites its guests back to the table that it was at" {
  var hall = Hall {}, tx = Tx.for_test()
  (ann, bob) = (hall.arrive(), hall.arrive())
  invitations: List<(Venue, Text)> = [
    (:named("oak"), "join NAME oak"),
    (:open, "join NAME"),
    (:named("elm"), "join NAME elm"),
  ]
  for (venue, words) in invitations {
    hall.join(edit tx, ann, "Ann", venue)
    hall.start(edit tx, ann)
    hall.join(edit tx, bob, "Bob", :named("oak"))
    _ = hall.take_outbox(bob)

    hall.call_off(edit tx, hall.dinners.keys()[0])
    expect hall.take_outbox(ann).text.ends_with("\nSay '{words}' to dine again, or 'quit'.\n")
    expect hall.is_seated(bob) and not hall.has_output(bob)
  }
}

test "however a dinner is broken, calling it off frees all of its guests, and nobody else" {
  var hall = Hall {}, tx = Tx.for_test()
  guests = List.filled_by(8, _ => hall.arrive())
  for at, guest in guests {
    hall.join(edit tx, guest, "P{at}", :open)
    if at is 2 | 5 {
      for member in guests[at - 2..=at] { hall.start(edit tx, member) }
    }
  }

  :dining(id) = hall.guests.at(guests[0]).place else panic("the guest isn't dining")
  if each(false, true) {
    // The dinner forgets a guest who is still there.
    _ = hall.dinners.at_to_edit(id).leave(guests[1], Clock.monotonic())
  }

  if each(false, true) { break_dinner(edit hall, guests[0]) }
  if each(false, true) { lose_guest(edit hall, guests[each(0..3)]) }

  hall.call_off(edit tx, id)
  expect hall.dinners.size() == 1 and not hall.dinners.has(id)
  for at, guest in guests {
    if not hall.guests.has(guest) { continue }
    expect hall.is_seated(guest) == (at >= 3)
    expect hall.take_outbox(guest).text.contains("a fault in the server") == (at < 3)
  }
}

// What Ann first sees of a dinner with the house.
fn Hall.dine_alone(edit self) -> Text {
  var tx = Tx.for_test()
  guest = @arrive()
  @join(edit tx, guest, "Ann", :open)
  @start(edit tx, guest)
  @take_outbox(guest).text
}

fn expect_variety(openings: [Text]) {
  hands = openings.map(text => text.lines().filter(line => line.contains("Your card:")).join(""))
  seatings = openings.map(text => names_in(text))
  expect Set.of(hands).size > openings.size / 2
  expect Set.of(seatings).size > openings.size / 2
}

test "each dinner has a deal and seats of its own" with Random = FakeRandom {} {
  var hall = Hall {}
  expect_variety(List.filled_by(20, _ => hall.dine_alone()))

  // No two are dealt alike, as some would be if there were few seeds to try.
  for _ in 0..300 { _ = hall.dine_alone() }
  dinners = hall.dinners.keys().map(id => hall.dinners.at(id))
  expect Set.of(dinners.map(each => dinner.deal_of(each))).size == dinners.size
}

test "a server's first dinner can't be foretold from its clock or its ids" {
  var openings = List<Text>()
  for seed in 1..=20 {
    var hall = Hall {}
    with Random = FakeRandom { seed: u64(seed) } { openings.push(hall.dine_alone()) }
  }

  expect_variety(openings)
}

test "a guest has one seat, at the table of their last join" (joins: List<(u8, u8)>) {
  var hall = Hall {}, tx = Tx.for_test(), asked = Map<GuestId, Venue>()
  venues: List<Venue> = [:open, :named("oak"), :named("elm")]

  // They are too few to begin a dinner, and each has a name of their own, so no join is refused.
  guests = List.filled_by(4, _ => hall.arrive())
  for (who, choice) in joins {
    hall.join(edit tx, guests[who % 4], "P{who % 4}", venues[choice % 3])
    asked[guests[who % 4]] = venues[choice % 3]
    for guest, wanted in asked {
      for venue in venues {
        seats = hall.parties.get(venue)?.count(player => player.guest == guest) else 0
        expect seats == if venue == wanted { 1 } else { 0 }
      }
    }
  }
}
