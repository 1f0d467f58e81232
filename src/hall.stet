// The state that all connections share: the guests, the gathering parties, and the dinners.
part separation, gathering

import random
import shared_state { SharedState, Table, Tx, Visitor }
import tasks
import ./dinner { Dinner, GuestId, Message, Player }
import ./game { SpokenMove }
import ./outbox { Outbox }
import ./seat { seat_count }
import ./venue { Venue }
import ./wording

const output_added = tasks.Notify.new()

pub shared port Shared = SharedState<Hall>

pub type DinnerId = distinct Int

type Place = foyer | gathering | dining(DinnerId)

data Guest {
  place: Place = :foyer,
  venue: Venue = :open,    // where they last sat down
  is_ready: Bool = false,  // whether they've said `start` since then
  placed_at: MonotonicTime,
  outbox: Outbox = Outbox(),
}

fn Guest.set_place(edit self, place: Place) {
  @place = place
  @placed_at = Clock.monotonic()
}

type Guests = Table<GuestId, Guest>

fn place_all(edit guests: Guests, newcomers: [GuestId], place: Place) {
  claim only_places(newcomers, place, old guests, guests)

  for at, guest in newcomers {
    invariant only_places(newcomers[..at], place, old guests, guests)

    guests.at_to_edit(guest).set_place(place)
  }
}

fn is_ready(guests: Guests, player: Player) -> Bool {
  guests.get(player.guest) is some(row) and row.is_ready
}

type Parties = Table<Venue, List<Player>>

fn unseat(edit parties: Parties, guest: GuestId, venue: Venue) {
  claim only_changes_party(venue, old parties, parties)
  claim party_at(parties, venue)
    == party_at(old parties, venue).filter(player => player.guest != guest)

  parties.at_to_edit(venue).retain(player => player.guest != guest)
  if parties.at(venue).is_empty() { parties.remove(venue) }
}

fn add_to_party(edit parties: Parties, player: Player, venue: Venue) {
  claim only_changes_party(venue, old parties, parties)
  claim party_at(parties, venue) == party_at(old parties, venue) + [player]

  parties.get_or_insert(venue, []).push(player)
}

pub type Hall {
  guests: Guests = Table(),
  dinners: Table<DinnerId, Dinner> = Table(),
  parties: Parties = Table(),  // who is gathering at each table
  last_id: Int = 0,
}
  claim parties_are_apart(@parties, @guests)
  claim dinners_are_apart(@dinners, @guests, @last_id)
  claim diners_asked_alike(@guests)
  claim no_id_is_above(@last_id, @guests)
  claim has_one_seat_each(@parties, @guests)
  claim every pub method { nobody_is_rushed(old self, self) }
  claim every pub method except [start] {
    every anyone: GuestId { not gets_ready(anyone, old self, self) }
  }

fn Hall.visit_tables(edit self, edit visitor: Visitor) {
  @guests.visit(edit visitor)
  @dinners.visit(edit visitor)
  @parties.visit(edit visitor)
}

pub fn new() -> SharedState<Hall> { shared_state.new(Hall {}, Hall.visit_tables) }

pub fn Hall.arrive(edit self) -> GuestId {
  @last_id += 1
  @guests.put(GuestId(@last_id), Guest { placed_at: Clock.monotonic() })
  GuestId(@last_id)
}

pub fn Hall.leave(edit self, edit tx: Tx, guest: GuestId) {
  claim only_disturbs_company(guest, old self, self)
  claim every other: GuestId { other == guest or keeps_seat(other, old self, self) }

  place = @guests.at(guest).place
  venue = copy @guests.at(guest).venue
  @guests.remove(guest)
  match place {
    :foyer => {}
    :gathering => {
      unseat(edit @parties, guest, venue)
      @announce_party(edit tx, venue)
    }
    :dining(id) => {
      messages = @dinners.at_to_edit(id).leave(guest, Clock.monotonic())
      prove every other: GuestId {
        other == guest or identical(@guests.get(other), (old @guests).get(other))
      }

      @follow_up(edit tx, id, messages)
    }
  }
}

pub fn Hall.show_out(edit self, edit tx: Tx, guest: GuestId) {
  claim only_tells([guest], old self, self)

  @tell(edit tx, guest, wording.goodbye)
  @guests.at_to_edit(guest).outbox.close()
}

pub fn Hall.is_seated(self, guest: GuestId) -> Bool { @guests.at(guest).place is not :foyer }

// When the guest came to where they are now: the foyer, a party or a dinner.
pub fn Hall.placed_at(self, guest: GuestId) -> MonotonicTime { @guests.at(guest).placed_at }

pub fn Hall.join(edit self, edit tx: Tx, guest: GuestId, name: Str, venue: Venue) {
  // Nobody else is disturbed but the party that the guest leaves, and the one at this table.
  claim (old @guests).get(guest) is some(was) and every other: GuestId {
    other == guest
      or is_in_party(old @guests, other, venue)
      or (was.place is :gathering and is_in_party(old @guests, other, was.venue))
      or is_undisturbed(other, old self, self)
  }

  claim every other: GuestId { other == guest or keeps_table(other, old @guests, @guests) }
  claim every other: GuestId { other == guest or keeps_seat(other, old self, self) }

  // A guest is either seated at the table that they ask for, or refused, which changes nothing.
  claim if may_join(guest, name, venue, old self) {
    @guests.get(guest) is some(row)
      and row.place is not :foyer
      and row.venue == venue
      and not row.is_ready
  } else {
    only_tells([guest], old self, self)
  }

  place = @guests.at(guest).place
  if place is :dining(_) { return @tell_place(edit tx, guest) }
  if @parties.get(venue) is some(party)
      and party.any(player => player.name == name and player.guest != guest) {
    return @tell(edit tx, guest, wording.name_taken)
  }

  last_venue = copy @guests.at(guest).venue
  @sit_down(guest, name, venue)
  if place is :gathering and last_venue != venue { @announce_party(edit tx, last_venue) }
  is_full = @parties.at(venue).size == seat_count
  if is_full { @serve(edit tx, venue) } else { @announce_party(edit tx, venue) }
}

// Gives up any seat that the guest has, and takes the next one at this table.
fn Hall.sit_down(edit self, guest: GuestId, name: Str, venue: Venue) {
  proved require @guests.get(guest) is some(row) and row.place is not :dining(_)

  claim has_sat_down(guest, venue, old self, self)

  edit row = @guests.at_to_edit(guest)
  if row.place is :gathering { unseat(edit @parties, guest, row.venue) }

  // The guest is now in no party, and everyone else is where they were.
  prove every other: Venue {
    every player in party_at(@parties, other) {
      player.guest != guest and is_in_party(old @guests, player.guest, other)
    }
  }

  row.set_place(:gathering)
  row.venue = venue
  row.is_ready = false
  prove is_in_party(@guests, guest, venue)
  prove parties_are_apart(@parties, @guests)
  add_to_party(edit @parties, Player { name, guest }, venue)
}

pub fn Hall.start(edit self, edit tx: Tx, guest: GuestId) {
  claim only_disturbs_company(guest, old self, self)
  claim every other: GuestId { other == guest or keeps_seat(other, old self, self) }
  claim every other: GuestId { other == guest or not gets_ready(other, old self, self) }

  if @guests.at(guest).place is not :gathering { return @tell_place(edit tx, guest) }

  venue = @guests.at(guest).venue
  was_ready = replace(edit @guests.at_to_edit(guest).is_ready, true)
  if was_ready or @parties.at(venue).all(player => is_ready(@guests, player)) {
    return @serve(edit tx, venue)
  }

  @announce_party(edit tx, venue)
  @tell(edit tx, guest, wording.start_again)
}

// Begins dinner for the whole party if it's full, and otherwise for those in it who are ready.
fn Hall.serve(edit self, edit tx: Tx, venue: Venue) {
  claim only_disturbs_party(venue, old self, self)
  claim nobody_is_rushed(old self, self)
  claim every guest: GuestId { keeps_seat(guest, old self, self) }
  claim every guest: GuestId { not gets_ready(guest, old self, self) }

  party = @parties.at(venue)
  is_full = party.size == seat_count
  diners = party.filter(player => is_full or is_ready(@guests, player))
  others = party.filter(player => not (is_full or is_ready(@guests, player)))

  var rng = random.new(Random.bytes(8).load_le64(0))
  dinner = Dinner.new(diners, edit rng, Clock.monotonic())

  // Each of the party is now at the dinner or among the others, and nobody else is in either.
  prove every guest: GuestId {
    dinner.has_guest(guest)
      == (is_in_party(@guests, guest, venue) and (is_full or @guests.get(guest)?.is_ready == true))
  }

  prove every guest: GuestId {
    seats_of(guest, others) == if dinner.has_guest(guest) { 0 } else { seats_of(guest, party) }
  }

  prove if is_full { dinner.has_five_people() }
  if others.is_empty() { @parties.remove(venue) } else { @parties.put(venue, others) }
  @last_id += 1
  id = DinnerId(@last_id)
  place_all(edit @guests, dinner.guests(), :dining(id))
  prove has_one_seat_each(@parties, @guests)
  @deliver(edit tx, dinner.opening())
  @dinners.put(id, dinner)
  @announce_party(edit tx, venue)
}

pub fn Hall.look(edit self, edit tx: Tx, guest: GuestId) {
  claim only_tells([guest], old self, self)

  :dining(id) = @guests.at(guest).place else return @tell_place(edit tx, guest)
  @tell(edit tx, guest, @dinners.at(id).look(guest))
}

pub fn Hall.play(edit self, edit tx: Tx, guest: GuestId, move: SpokenMove) {
  claim only_disturbs_company(guest, old self, self)

  :dining(id) = @guests.at(guest).place else return @tell_place(edit tx, guest)
  messages = @dinners.at_to_edit(id).play(guest, move, Clock.monotonic()) catch refusal {
    return @tell(edit tx, guest, wording.refusal(refusal))
  }

  @follow_up(edit tx, id, messages)
}

pub fn Hall.overdue_dinners(self) -> List<DinnerId> {
  now = Clock.monotonic()
  @dinners.keys_where((_, dinner) => dinner.is_overdue(now))
}

// The dinner may have moved on, or ended, since it was found to be overdue.
pub fn Hall.play_if_overdue(edit self, edit tx: Tx, id: DinnerId) {
  claim only_disturbs_dinner(id, old self, self)

  if not @dinners.has(id) { return }
  messages = @dinners.at_to_edit(id).play_if_overdue(Clock.monotonic())
  @follow_up(edit tx, id, messages)
}

// A bug may have left the dinner in any state, so this doesn't ask it who its guests are.
pub fn Hall.call_off(edit self, edit tx: Tx, id: DinnerId) {
  claim only_disturbs_dinner(id, old self, self)

  guests = @guests.keys_where((_, guest) => guest.place == :dining(id))
  for guest in guests {
    invariant only_tells(guests, old self, self)

    @tell(edit tx, guest, wording.dinner_called_off)
  }

  @clear_away(edit tx, id, guests)
}

// Delivers what a change to a dinner has to say, and clears the dinner away if that was its end.
fn Hall.follow_up(edit self, edit tx: Tx, id: DinnerId, messages: [Message]) {
  proved require @dinners.get(id) is some(dinner) and dinner.are_for_guests(messages)

  claim only_disturbs_dinner(id, old self, self)
  claim only_sends_to_foyer(old @guests, @guests)

  @deliver(edit tx, messages)
  if @dinners.at(id).has_ended() { @clear_away(edit tx, id, @dinners.at(id).guests()) }
}

fn Hall.clear_away(edit self, edit tx: Tx, id: DinnerId, guests: [GuestId]) {
  proved require every guest in guests { is_nowhere_else(@guests, guest, id) }

  claim only_disturbs_dinner(id, old self, self)
  claim only_sends_to_foyer(old @guests, @guests)

  @dinners.remove(id)
  place_all(edit @guests, guests, :foyer)
  for guest in guests {
    @tell(edit tx, guest, wording.invitation(@guests.at(guest).venue))
  }
}

fn Hall.announce_party(edit self, edit tx: Tx, venue: Venue) {
  claim only_tells(party_at(@parties, venue).map(player => player.guest), old self, self)
  claim every guest: GuestId { keeps_seat(guest, old self, self) }

  party = @parties.get(venue) else return
  ready = party.filter(player => is_ready(@guests, player))
  text =
    wording.seated_line(venue, party.map(player => player.name), ready.map(player => player.name))
  for player in party {
    @guests.at_to_edit(player.guest).outbox.add_seated_line(text)
    tx.wake_all(output_for(player.guest))
  }
}

// Answers a command that makes no sense where the guest is.
fn Hall.tell_place(edit self, edit tx: Tx, guest: GuestId) {
  text = match @guests.at(guest).place {
    :foyer => wording.no_seat(@guests.at(guest).venue)
    :gathering => wording.dinner_not_begun
    :dining(_) => wording.dinner_already_begun
  }

  @tell(edit tx, guest, text)
}

fn Hall.deliver(edit self, edit tx: Tx, messages: [Message]) {
  claim only_tells(messages.map(message => message.to), old self, self)

  for message in messages { @tell(edit tx, message.to, message.text) }
}

// Replies go through the outbox too, so that a guest reads everything in the order it happened.
pub fn Hall.tell(edit self, edit tx: Tx, guest: GuestId, text: Str) {
  claim only_tells([guest], old self, self)

  @guests.at_to_edit(guest).outbox.add(text)
  tx.wake_all(output_for(guest))
}

pub fn output_for(guest: GuestId) -> tasks.Notify { output_added.derive(Int(guest)) }

pub fn Hall.has_output(self, guest: GuestId) -> Bool { @guests.at(guest).outbox.text != "" }

pub fn Hall.take_outbox(edit self, guest: GuestId) -> Outbox {
  replace(edit @guests.at_to_edit(guest).outbox, Outbox())
}
