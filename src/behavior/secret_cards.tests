// Plays dinners in two worlds, which differ only in the cards that one reader can't see. This takes
// up where the proofs in secrecy.stet stop: commands, refusals' words, delivery and the clock.
import random { Rng }
import shared_state { Tx }
import tasks
import /src/dinner { GuestId, first_card, guest_to_move, turn_time }
import /src/hall { Hall, dinner_of, empty_hall, twin_of }
import /src/menu { Dish, Utensil }
import /src/talk { say }

type Event = says(GuestId, Text) | leaves(GuestId) | clock_ticks

fn Hall.undergo(edit self, event: Event) {
  var tx = Tx.for_test()
  match event {
    :says(guest, line) => say(edit self, guest, line)
    :leaves(guest) => @leave(edit tx, guest)
    :clock_ticks => for id in @overdue_dinners() { @play_if_overdue(edit tx, id) }
  }
}

fn any_line(edit rng: Rng) -> Text {
  lines: List<Text> = match rng.below(12) {
    0 => ["look", "look", "menu", "help", "start", "join zed", "join zed oak", "mneu"]
    1 | 2 => Utensil.all.map(utensil => "request {utensil.name}")
    3 => ["wait", "fold"]
    4 | 5 => Dish.all.map(dish => "fold {dish.name}")
    6 => ["p0", "p1", "p2", "plato", "zed"].flat_map(name => {
      Utensil.all.map(utensil => "give {utensil.name} {name}")
    })
    else => Dish.all.map(dish => "eat {dish.name}")
  }

  rng.choice(lines) else panic("there are no lines")
}

// Whether the event is someone else's move that their cards have a say in.
fn depends_on_cards(event: Event, reader: GuestId, to_move: GuestId?) -> Bool {
  match event {
    :says(guest, line) => guest != reader
      and guest == to_move
      and (line.starts_with("eat ") or line.starts_with("fold "))
    :leaves(_) => false
    :clock_ticks => to_move != reader
  }
}

// Someone else who gives up a card gives up one that they have in the twin.
fn counterpart(event: Event, twin: Hall, reader: GuestId) -> Event {
  :says(guest, line) = event else return event
  if guest == reader or not line.starts_with("fold ") { return event }
  dinner = dinner_of(twin, guest) else panic("the guest isn't dining")
  :says(guest, "fold {first_card(dinner, guest).name}")
}

// Returns all that the reader was told in both worlds.
fn compare_worlds(seed: Int, party_size: Size) -> Text {
  var rng = random.new(seed), hall = empty_hall(), compared = ""
  var party = List.filled_by(party_size, _ => hall.arrive())
  for at, guest in party { hall.undergo(:says(guest, "join p{at}")) }
  reader = party[0]
  for guest in party { hall.undergo(:says(guest, "start")) }

  while dinner_of(hall, reader) is some(dinner) {
    to_move = guest_to_move(dinner)
    for guest in party { _ = hall.take_outbox(guest) }
    var twin = twin_of(hall, reader, edit rng)

    event: Event = if party.size > 1 and rng.chance(0.003) {
      :leaves(party.remove(1))
    } else if rng.chance(if to_move is none { 0.7 } else { 0.05 }) {
      _ = tasks.sleep(rng.choice([500ms, 1s, 30s, turn_time]) else 0s)
      :clock_ticks
    } else {
      speaker = if rng.chance(0.7) { to_move } else { rng.choice(party) }
      :says(speaker else reader, any_line(edit rng))
    }

    expect hall.overdue_dinners() == twin.overdue_dinners()
    hall.undergo(event)
    twin.undergo(counterpart(event, twin, reader))

    told = hall.take_outbox(reader).text
    twin_told = twin.take_outbox(reader).text

    // With other cards, a diner may be refused a dish, or the house may choose another move.
    if depends_on_cards(event, reader, to_move) and move_in(told) != move_in(twin_told) { continue }
    expect told == twin_told
    compared.add(told)
  }

  compared
}

// The dish or utensil of the move that was reported, or "fold", if there was one.
fn move_in(told: Str) -> Text {
  line = told.lines().first_where(each => not each.contains("lost in thought")) else return ""
  if line.contains(" folds, ") { return "fold" }
  named = Dish.all.map(dish => dish.name) + Utensil.all.map(utensil => utensil.name)
  named.first_where(name => line.contains(name)) else ""
}

test "nothing that a guest reads depends on the deck or on anyone else's cards" {
  var compared = ""
  for seed in 0..15 { compared.add(compare_worlds(seed, 1 + seed % 5)) }

  // The comparison has to have met every kind of message.
  for words in [
    " takes a ",
    " queues for a ",
    " eats ",
    "JAM!",
    " gets a ",
    "P0 gives a ",
    "P1 gives a ",
    " and pays ",
    " folds, ",
    "P0 changes a card.",
    "P1 changes a card.",
    "'s turn.",
    "Your turn:",
    "lost in thought",
    "has left",
    "Dinner is over.",
    "isn't your turn",
    "you're in a queue",
    "you aren't in a queue",
    "you already hold every",
    "you have no crab card",
    "Sorry, crab needs",
    "nobody else at your dinner",
    "you have no fork.",
    "someone else is next",
  ] {
    expect compared.contains(words)
  }
}
