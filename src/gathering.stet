// The terms of the hall's claims about a party: taking a seat, keeping it and getting ready.
part of hall

spec fn party_at(parties: Parties, venue: Venue) -> [Player] { parties.get(venue) else [] }

spec fn is_in_party(guests: Guests, guest: GuestId, venue: Venue) -> Bool {
  guests.get(guest) is some(row) and row.place is :gathering and row.venue == venue
}

// A guest who is gathering is in their own table's party once, and nobody is in any other.
spec fn has_one_seat_each(parties: Parties, guests: Guests) -> Bool {
  every venue: Venue {
    every guest: GuestId {
      seats_of(guest, party_at(parties, venue))
        == if is_in_party(guests, guest, venue) { 1 } else { 0 }
    }
  }
}

spec fn seats_of(guest: GuestId, party: [Player]) -> Int {
  party.count(player => player.guest == guest)
}

// The guest isn't at dinner, and nobody else at that table has the name.
pub spec fn may_join(guest: GuestId, name: Str, venue: Venue, hall: Hall) -> Bool {
  if hall.guests.get(guest) is some(row) and row.place is :dining(_) { return false }
  every player in party_at(hall.parties, venue) { player.guest == guest or player.name != name }
}

// The guest is now in this table's party, and isn't ready. Nobody else has changed, and nor has any
// party but this one and the one that the guest left.
spec fn has_sat_down(guest: GuestId, venue: Venue, before: Hall, after: Hall) -> Bool {
  is_in_party(after.guests, guest, venue)
    and after.guests.get(guest)?.is_ready == false
    and identical(after.dinners, before.dinners)
    and every other: GuestId {
      other == guest or identical(after.guests.get(other), before.guests.get(other))
    }
    and every other: Venue {
      other == venue
        or is_in_party(before.guests, guest, other)
        or identical(after.parties.get(other), before.parties.get(other))
    }
}

// Anyone who has just been put into a dinner is ready, or is one of five people there.
pub spec fn nobody_is_rushed(before: Hall, after: Hall) -> Bool {
  every guest: GuestId {
    if after.guests.get(guest) is some(now) and now.place is :dining(id) {
      before.guests.get(guest)?.place == now.place
        or now.is_ready
        or (after.dinners.get(id) is some(dinner) and dinner.has_five_people())
    }
  }
}

pub spec fn gets_ready(guest: GuestId, before: Hall, after: Hall) -> Bool {
  after.guests.get(guest)?.is_ready == true and before.guests.get(guest)?.is_ready != true
}

// A guest who was in a party has either begun dinner, or is still in one and hasn't been shown out.
pub spec fn keeps_seat(guest: GuestId, before: Hall, after: Hall) -> Bool {
  was = before.guests.get(guest) else return true
  if was.place is not :gathering { return true }
  now = after.guests.get(guest) else return false
  now.place is :dining(_) or (now.place is :gathering and now.outbox.is_last == was.outbox.is_last)
}
