// The terms of the hall's claims that tables are kept apart, and of what each change leaves alone.
part of hall

// A party only has people who asked for its table, and are still gathering there.
spec fn parties_are_apart(parties: Parties, guests: Guests) -> Bool {
  every venue: Venue {
    if parties.get(venue) is some(party) {
      every player in party { is_in_party(guests, player.guest, venue) }
    }
  }
}

// A dinner has nobody who is somewhere else, or who has yet to arrive.
spec fn dinners_are_apart(dinners: Table<DinnerId, Dinner>, guests: Guests, last_id: Int) -> Bool {
  every id: DinnerId {
    if dinners.get(id) is some(dinner) {
      every guest: GuestId {
        if dinner.has_guest(guest) { Int(guest) <= last_id and is_nowhere_else(guests, guest, id) }
      }
    }
  }
}

// Any two guests at one dinner asked for the same table.
spec fn diners_asked_alike(guests: Guests) -> Bool {
  every one: GuestId {
    every other: GuestId {
      if guests.get(one) is some(mine) and guests.get(other) is some(theirs) {
        if mine.place is :dining(_) and mine.place == theirs.place { mine.venue == theirs.venue }
      }
    }
  }
}

// So the next guest or dinner can't be mistaken for one that's already here.
spec fn no_id_is_above(last_id: Int, guests: Guests) -> Bool {
  every guest: GuestId {
    if guests.get(guest) is some(row) {
      Int(guest) <= last_id and if row.place is :dining(id) { Int(id) <= last_id }
    }
  }
}

// The guest hasn't just appeared, and is at the same table if they had a seat.
spec fn keeps_table(guest: GuestId, before: Guests, after: Guests) -> Bool {
  now = after.get(guest) else return true
  before.get(guest) is some(was) and (was.place is :foyer or now.venue == was.venue)
}

spec fn nobody_changes_table(before: Guests, after: Guests) -> Bool {
  every guest: GuestId { keeps_table(guest, before, after) }
}

spec fn only_changes_party(venue: Venue, before: Parties, after: Parties) -> Bool {
  every other: Venue {
    other == venue or identical(after.get(other), before.get(other))
  }
}

// The guest is at this dinner, or has gone.
spec fn is_nowhere_else(guests: Guests, guest: GuestId, id: DinnerId) -> Bool {
  if guests.get(guest) is some(row) { row.place is :dining(at) and at == id } else { true }
}

// The guest's place and outbox are as they were, and so is their party or their dinner.
pub spec fn is_undisturbed(guest: GuestId, before: Hall, after: Hall) -> Bool {
  row = before.guests.get(guest) else return true
  identical(after.guests.get(guest), before.guests.get(guest)) and match row.place {
    :foyer => true
    :gathering => identical(after.parties.get(row.venue), before.parties.get(row.venue))
    :dining(id) => identical(after.dinners.get(id), before.dinners.get(id))
  }
}

// Nobody is disturbed but the party at this table.
pub spec fn only_disturbs_party(venue: Venue, before: Hall, after: Hall) -> Bool {
  nobody_changes_table(before.guests, after.guests) and every guest: GuestId {
    is_in_party(before.guests, guest, venue) or is_undisturbed(guest, before, after)
  }
}

// Nobody is disturbed but those at this dinner.
pub spec fn only_disturbs_dinner(id: DinnerId, before: Hall, after: Hall) -> Bool {
  nobody_changes_table(before.guests, after.guests) and every guest: GuestId {
    is_nowhere_else(before.guests, guest, id) or is_undisturbed(guest, before, after)
  }
}

// Nobody is disturbed but the guest who acted, and those in their own party or at their own dinner.
pub spec fn only_disturbs_company(actor: GuestId, before: Hall, after: Hall) -> Bool {
  row = before.guests.get(actor) else return false
  match row.place {
    :foyer => every guest: GuestId { guest == actor or is_undisturbed(guest, before, after) }
    :gathering => only_disturbs_party(row.venue, before, after)
    :dining(id) => only_disturbs_dinner(id, before, after)
  }
}

// Nothing has changed but the outboxes of these guests.
pub spec fn only_tells(audience: [GuestId], before: Hall, after: Hall) -> Bool {
  identical(after.parties, before.parties)
    and identical(after.dinners, before.dinners)
    and after.last_id == before.last_id
    and every guest: GuestId {
      if audience.has(guest) and before.guests.get(guest) is some(was) {
        after.guests.get(guest) is some(now)
          and now.place == was.place
          and now.venue == was.venue
          and now.is_ready == was.is_ready
      } else {
        identical(after.guests.get(guest), before.guests.get(guest))
      }
    }
}

// The newcomers are now in that place, still at their own table, and nobody else has changed.
spec fn only_places(newcomers: [GuestId], place: Place, before: Guests, after: Guests) -> Bool {
  every guest: GuestId {
    if newcomers.has(guest) {
      before.get(guest) is some(was)
        and after.get(guest) is some(now)
        and now.place == place
        and now.venue == was.venue
        and now.is_ready == was.is_ready
    } else {
      identical(after.get(guest), before.get(guest))
    }
  }
}

// Every guest is where they were or in the foyer, and is as ready as they were.
spec fn only_sends_to_foyer(before: Guests, after: Guests) -> Bool {
  every guest: GuestId {
    if after.get(guest) is some(now) {
      before.get(guest) is some(was)
        and (now.place is :foyer or now.place == was.place)
        and now.is_ready == was.is_ready
    }
  }
}
