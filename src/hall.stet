// The state that all connections share: the guests, the gathering parties, and the dinners.
import random
import shared_state { SharedState, Table, Tx, Visitor }
import tasks
import ./dinner { Diner, Dinner, GuestId, Message }
import ./game { Move }
import ./seat { seat_count }
import ./venue { Venue }
import ./wording

pub const max_outbox_size = 64 << 10  // A guest who falls further behind is disconnected.
const output_added = tasks.Notify.new()

pub shared port Shared = SharedState<Hall>

pub type DinnerId = distinct Int

// What a guest has yet to be sent. If `is_last` is set, their connection ends after that.
pub data Outbox { text: Text = "", is_last: Bool = false }

type Place = foyer | gathering | dining(DinnerId)

data Guest {
  place: Place = :foyer,
  venue: Venue = :open,  // where they last sat down
  moved_at: MonotonicTime,
  outbox: Outbox = Outbox {},
}

fn Guest.move_to(edit self, place: Place) {
  @place = place
  @moved_at = Clock.monotonic()
}

pub type Hall {
  guests: Table<GuestId, Guest> = Table(),
  dinners: Table<DinnerId, Dinner> = Table(),
  parties: Table<Venue, List<Diner>> = Table(),  // who is waiting for dinner at each table
  last_id: Int = 0,
}

fn Hall.visit_tables(edit self, edit visitor: Visitor) {
  @guests.visit(edit visitor)
  @dinners.visit(edit visitor)
  @parties.visit(edit visitor)
}

pub fn new() -> SharedState<Hall> { shared_state.new(Hall {}, Hall.visit_tables) }

pub fn Hall.arrive(edit self) -> GuestId {
  @last_id += 1
  @guests.put(GuestId(@last_id), Guest { moved_at: Clock.monotonic() })
  GuestId(@last_id)
}

pub fn Hall.leave(edit self, edit tx: Tx, guest: GuestId) {
  place = @guests.at(guest).place
  venue = copy @guests.at(guest).venue
  @guests.remove(guest)
  match place {
    :foyer => {}
    :gathering => {
      @parties.at_to_edit(venue).retain(diner => diner.guest != guest)
      @announce_party(edit tx, venue)
      if @parties.at(venue).is_empty() { @parties.remove(venue) }
    }
    :dining(id) => @change_dinner(edit tx, id, dinner => dinner.leave(guest, Clock.monotonic()))
  }
}

pub fn Hall.show_out(edit self, edit tx: Tx, guest: GuestId) {
  @tell(edit tx, guest, "Goodbye.")
  @guests.at_to_edit(guest).outbox.is_last = true
}

pub fn Hall.is_seated(self, guest: GuestId) -> Bool { @guests.at(guest).place is not :foyer }

// When the guest came to where they are now: the foyer, a party or a dinner.
pub fn Hall.moved_at(self, guest: GuestId) -> MonotonicTime { @guests.at(guest).moved_at }

pub fn Hall.join(edit self, edit tx: Tx, guest: GuestId, name: Str, venue: Venue) {
  if @guests.at(guest).place is not :foyer { return @tell_place(edit tx, guest) }
  if @parties.get(venue) is some(party) and party.any(diner => diner.name == name) {
    return @tell(edit tx, guest, "Sorry, someone at this table has that name.")
  }

  @guests.at_to_edit(guest).move_to(:gathering)
  @guests.at_to_edit(guest).venue = venue
  @parties.get_or_insert(venue, []).push(Diner { name, guest })
  is_full = @parties.at(venue).size == seat_count
  if is_full { @start(edit tx, guest) } else { @announce_party(edit tx, venue) }
}

pub fn Hall.start(edit self, edit tx: Tx, guest: GuestId) {
  if @guests.at(guest).place is not :gathering { return @tell_place(edit tx, guest) }

  venue = @guests.at(guest).venue
  var rng = random.new(Random.bytes(8).load_le64(0))
  dinner = Dinner.new(@parties.at(venue), edit rng, Clock.monotonic())
  @parties.remove(venue)
  @last_id += 1
  id = DinnerId(@last_id)
  for seated in dinner.guests() { @guests.at_to_edit(seated).move_to(:dining(id)) }
  @deliver(edit tx, dinner.opening())
  @dinners.put(id, dinner)
}

pub fn Hall.look(edit self, edit tx: Tx, guest: GuestId) {
  :dining(id) = @guests.at(guest).place else return @tell_place(edit tx, guest)
  @tell(edit tx, guest, @dinners.at(id).look(guest))
}

pub fn Hall.play(edit self, edit tx: Tx, guest: GuestId, move: Move) {
  :dining(id) = @guests.at(guest).place else return @tell_place(edit tx, guest)
  @change_dinner(edit tx, id, dinner => dinner.play(guest, move, Clock.monotonic())) catch refusal {
    @tell(edit tx, guest, wording.refusal(refusal))
  }
}

pub fn Hall.overdue_dinners(self) -> List<DinnerId> {
  now = Clock.monotonic()
  @dinners.keys_where((_, dinner) => dinner.is_overdue(now))
}

// The dinner may have moved on, or ended, since it was found to be overdue.
pub fn Hall.play_if_overdue(edit self, edit tx: Tx, id: DinnerId) {
  if not @dinners.has(id) { return }
  @change_dinner(edit tx, id, dinner => dinner.play_if_overdue(Clock.monotonic()))
}

// A bug may have left the dinner in any state, so this doesn't ask it who its guests are.
pub fn Hall.call_off(edit self, edit tx: Tx, id: DinnerId) {
  guests = @guests.keys_where((_, guest) => guest.place == :dining(id))
  for guest in guests {
    @tell(edit tx, guest, "Sorry, a fault in the server has ended this dinner.")
  }

  @clear_away(edit tx, id, guests)
}

// Delivers what the change has to say, and clears the dinner away if that was its end.
fn Hall.change_dinner<E>(
  edit self,
  edit tx: Tx,
  id: DinnerId,
  change: fn(edit Dinner) -> List<Message> fails E,
) {
  messages = change(edit @dinners.at_to_edit(id))
  @deliver(edit tx, messages)
  if @dinners.at(id).has_ended() { @clear_away(edit tx, id, @dinners.at(id).guests()) }
}

fn Hall.clear_away(edit self, edit tx: Tx, id: DinnerId, guests: [GuestId]) {
  for guest in guests {
    @guests.at_to_edit(guest).move_to(:foyer)
    @tell(edit tx, guest, wording.invitation(@guests.at(guest).venue))
  }

  @dinners.remove(id)
}

fn Hall.announce_party(edit self, edit tx: Tx, venue: Venue) {
  party = @parties.at(venue)
  text = wording.party(venue, party.map(diner => diner.name))
  for guest in party.filter_map(diner => diner.guest) { @tell(edit tx, guest, text) }
}

// Answers a command that makes no sense where the guest is.
fn Hall.tell_place(edit self, edit tx: Tx, guest: GuestId) {
  text = match @guests.at(guest).place {
    :foyer => "Sorry, you have no seat. Say 'join NAME' first."
    :gathering => "Sorry, you're seated, but dinner hasn't begun. Wait for others, or say 'start'."
    :dining(_) => "Sorry, your dinner has already begun."
  }

  @tell(edit tx, guest, text)
}

fn Hall.deliver(edit self, edit tx: Tx, messages: [Message]) {
  for message in messages { @tell(edit tx, message.to, message.text) }
}

// Replies go through the outbox too, so that a guest reads everything in the order it happened.
pub fn Hall.tell(edit self, edit tx: Tx, guest: GuestId, text: Str) {
  edit outbox = @guests.at_to_edit(guest).outbox
  if outbox.is_last { return }
  outbox.is_last = outbox.text.size + text.size > max_outbox_size
  outbox.text.add(if outbox.is_last { "You have fallen too far behind. Goodbye." } else { text })
  outbox.text.push('\n')
  tx.wake_all(output_for(guest))
}

pub fn output_for(guest: GuestId) -> tasks.Notify { output_added.derive(Int(guest)) }

pub fn Hall.has_output(self, guest: GuestId) -> Bool { @guests.at(guest).outbox.text != "" }

pub fn Hall.take_outbox(edit self, guest: GuestId) -> Outbox {
  replace(edit @guests.at_to_edit(guest).outbox, Outbox {})
}
