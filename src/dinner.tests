import ./menu { Dish, Utensil }

// Each guest's id is the position of their name.
fn dinner_for(names: [Str], seed: Int, now: MonotonicTime) -> Dinner {
  var rng = random.new(seed)
  party = List.filled_by(names.size, at => Player { name: names[at], guest: GuestId(at) })
  Dinner.new(party, edit rng, now)
}

fn full_table(now: MonotonicTime) -> Dinner { dinner_for(["Ann", "Bob", "Cy", "Di", "Ed"], 1, now) }

fn Dinner.guest_at(self, seat: Seat) -> GuestId { @diners[seat].guest else panic("it's the house") }

pub fn redeal_around(edit dinner: Dinner, guest: GuestId, edit rng: Rng) {
  game.redeal_around(edit dinner.game, dinner.seat_of(guest), edit rng)
}

pub fn deal_of(dinner: Dinner) -> Text { "{all_seats.map(seat => dinner.game.view(seat).cards)}" }

pub fn first_card(dinner: Dinner, guest: GuestId) -> Dish {
  dinner.game.view(dinner.seat_of(guest)).cards[0]
}

pub fn guest_to_move(dinner: Dinner) -> GuestId? { dinner.diners[try dinner.game.to_move()].guest }

// Leaves the dinner as a bug might, so that the next move panics.
pub fn break_up(edit dinner: Dinner) {
  _ = dinner.diners.remove(
    dinner.diners.find_where(diner => diner.guest is none) else panic("the house has no seat")
  )
}

test "the house fills the table, and doesn't use a guest's name" {
  dinner = dinner_for(["Plato"], 1, Clock.monotonic())
  expect dinner.names().sorted() == ["Arendt", "Hypatia", "Kant", "Laozi", "Plato"]
  expect dinner.guests() == [GuestId(0)]
}

test "every diner is as likely to have one seat as another, whoever joined first" {
  party = ["Ann", "Bob", "Cy", "Di", "Ed"][..each(1, 2, 5)]
  var seated = Map<(Int, Text), Int>()
  for seed in 0..1000 {
    for seat, name in dinner_for(party, seed, Clock.monotonic()).names() {
      seated.increment((seat, name))
    }
  }

  // A fair lot gives each 200, give or take 13.
  expect seated.size == 25
  expect seated.all((_, count) => 150 <= count <= 250)
}

test "a guest has a minute to move, which a refused move doesn't extend" {
  start = Clock.monotonic()
  var dinner = full_table(start)
  expect dinner.play(dinner.guest_at(0), :eat(:crab), start + 30s) fails _
  expect dinner.play_if_overdue(start + 59s) == []
  expect dinner.play_if_overdue(start + 60s)[0].text.contains("is lost in thought")
  expect dinner.game.to_move() == 1
  expect dinner.play_if_overdue(start + 119s) == []
}

// It's the turn of seat 2, which is queuing for a spoon ahead of seat 3.
fn table_with_queue(now: MonotonicTime) -> Dinner {
  var dinner = full_table(now)
  for turn, utensil in [Utensil.spoon, :spoon, :spoon, :spoon, :fork, :fork, :nutcracker] {
    _ = dinner.play(dinner.guest_at(turn % 5), :request(utensil), now)
  }

  dinner
}

test "a turn in a queue lasts 20 seconds, which a refused move doesn't extend" {
  start = Clock.monotonic()
  var dinner = table_with_queue(start)
  expect dinner.play(dinner.guest_at(2), :request(:fork), start + 10s) fails :in_a_queue

  // The third of these turns isn't in a queue.
  for due in [20s, 40s, 100s] {
    expect dinner.play_if_overdue(start + due - 1ms) == []
    expect dinner.play_if_overdue(start + due)[0].text.contains("is lost in thought")
  }
}

test "the house takes a second over a turn in a queue too" {
  start = Clock.monotonic()
  var dinner = table_with_queue(start)
  for seat in [2, 3] { _ = dinner.leave(dinner.guest_at(seat), start) }
  for (seat, due) in [(2, 1s), (3, 2s)] {
    expect dinner.play_if_overdue(start + due - 1ms) == []
    expect dinner.play_if_overdue(start + due)[0].text.starts_with("{dinner.names()[seat]} waits")
  }
}

test "the house soon moves for a guest who leaves, and nobody else's time changes" {
  start = Clock.monotonic()
  var dinner = full_table(start)
  expect dinner.leave(dinner.guest_at(3), start + 5s).size == 4
  expect dinner.deadline == start + 60s

  _ = dinner.leave(dinner.guest_at(0), start + 5s)
  expect dinner.play_if_overdue(start + 6s).map(message => message.to) == dinner.guests()
  expect dinner.game.to_move() == 1
}

test "a guest only ever reads of their own cards, and of dishes as they're eaten" (
  seed: Int,
  size: u8,
) {
  names = ["Ann", "Bob", "Cy", "Di", "Ed"]
  var dinner = dinner_for(names[..1 + Int(size) % 5], seed, Clock.monotonic())
  var messages = dinner.opening()
  loop {
    for guest in dinner.guests() {
      messages.push(Message { to: guest, text: dinner.look(guest) })
    }

    for message in messages {
      seat =
        all_seats.first_where(each => dinner.diners[each].guest == message.to) else panic("no seat")
      cards = dinner.game.view(seat).cards
      for dish in Dish.all.filter(each => not cards.has(each)) {
        expect message.text.count(dish.name) == message.text.count(" eats {dish.name}")
      }
    }

    if dinner.has_ended() { break }
    messages = dinner.play_if_overdue(dinner.deadline)
  }
}

test "the house takes a second over each move, and isn't said to be late" {
  start = Clock.monotonic()
  var dinner = full_table(start)
  for seat in [0, 1] { _ = dinner.leave(dinner.guest_at(seat), start) }
  for second in 1..=2 {
    expect dinner.play_if_overdue(start + 1s * second - 1ms) == []
    told = dinner.play_if_overdue(start + 1s * second)
    expect told[0].text.starts_with("{dinner.diners[second - 1].name} takes a ")
  }
}

test "a dinner goes on until its last person leaves" {
  now = Clock.monotonic()
  var dinner = full_table(now)
  for guest in dinner.guests() {
    expect not dinner.has_ended()
    _ = dinner.leave(guest, now)
  }

  expect dinner.has_ended()
}

test "the winners who are announced have the most tokens, through ties and near misses" {
  var margins = Set<Int>()
  for seed in 0..60 {
    var dinner = dinner_for(["Ann"], seed, Clock.monotonic()), told = List<Message>()
    while not dinner.has_ended() { told = dinner.play_if_overdue(dinner.deadline) }

    verdict = told[0].text.lines().first_where(line => line.starts_with("Dinner is over."))
      else panic("no verdict")
    scores = dinner.game.board.tokens.sorted()
    for seat, name in dinner.names() {
      expect verdict.contains(name) == (dinner.game.board.tokens[seat] == scores[4])
    }

    margins.add(scores[4] - scores[3])
  }

  expect margins.has(0) and margins.has(1)
}
