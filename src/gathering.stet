// The terms of the hall's claims about the parties that gather before dinner.
part of hall

// A guest who is gathering is in their own table's party once, and nobody is in any other.
spec fn has_one_seat_each(parties: Parties, guests: Guests) -> Bool {
  every venue: Venue {
    every guest: GuestId {
      seats_of(guest, party_at(parties, venue))
        == if is_in_party(guests, guest, venue) { 1 } else { 0 }
    }
  }
}

spec fn seats_of(guest: GuestId, party: [Player]) -> Int {
  party.count(player => player.guest == guest)
}

// Anyone who has just been put into a dinner is ready, or is one of five people there.
pub spec fn nobody_is_rushed(before: Hall, after: Hall) -> Bool {
  every guest: GuestId {
    if after.guests.get(guest) is some(now) and now.place is :dining(id) {
      before.guests.get(guest)?.place == now.place
        or now.is_ready
        or (after.dinners.get(id) is some(dinner) and dinner.has_five_people())
    }
  }
}

pub spec fn gets_ready(guest: GuestId, before: Hall, after: Hall) -> Bool {
  after.guests.get(guest)?.is_ready == true and before.guests.get(guest)?.is_ready != true
}

// A guest who was in a party has either begun dinner, or is still in one and hasn't been shown out.
pub spec fn keeps_seat(guest: GuestId, before: Hall, after: Hall) -> Bool {
  was = before.guests.get(guest) else return true
  if was.place is not :gathering { return true }
  now = after.guests.get(guest) else return false
  now.place is :dining(_) or (now.place is :gathering and now.outbox.is_last == was.outbox.is_last)
}

// Every guest is where they were or in the foyer, and is as ready as they were.
spec fn only_sends_to_foyer(before: Guests, after: Guests) -> Bool {
  every guest: GuestId {
    if after.get(guest) is some(now) {
      before.get(guest) is some(was)
        and (now.place is :foyer or now.place == was.place)
        and now.is_ready == was.is_ready
    }
  }
}
