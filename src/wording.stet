// All that players read. Each public text is one or more lines, without the last line's ending.
import unicode
import ./board { jam_fine, starting_tokens }
import ./command { Mistake, max_name_size }
import ./cutlery { Handover }
import ./game { Move, Refusal, Report, View, round_count }
import ./jam { Group }
import ./menu { Dish, Utensil }
import ./seat { Seat, all_seats, seat_count }
import ./venue { Venue }

pub const welcome = "Welcome to Philosophers at Dinner. Say 'join NAME' to sit down, or 'help'."

// Each of these is the last line of a connection.
pub const goodbye = "Goodbye."
pub const server_full = "The server is full. Goodbye."
pub const server_closing = "The server is closing. Goodbye."
pub const silent_too_long = "You have been silent for too long. Goodbye."
pub const line_too_long = "That line is too long. Goodbye."
pub const too_far_behind = "You have fallen too far behind. Goodbye."

pub fn advice(mistake: Mistake) -> Text {
  match mistake {
    :bad_join =>
      "Sorry, say 'join NAME' or 'join NAME TABLE', each with up to {max_name_size} of a-z and 0-9."
    :bad_request => "Sorry, say 'request fork', 'request spoon' or 'request nutcracker'."
    :bad_eat => "Sorry, say 'eat DISH', with the dish on one of your cards."
    :bad_give => "Sorry, say 'give UTENSIL NAME', such as 'give fork Kant'."
    :bad_fold => "Sorry, say 'fold', or 'fold DISH' with the dish on one of your cards."
    :unknown_command => "Sorry, that isn't a command. Try 'help'."
  }
}

pub fn help(turn_time: Duration, queue_turn_time: Duration) -> Text {
  """
    Five diners share {utensils(utensil => utensil.copies)}.
    You have two secret dish cards, and start with {starting_tokens} patience tokens.
    Whoever has the most tokens after {round_count} rounds wins.

    On your turn you have {turn_time.seconds()} seconds to do one of three things. You can't pass.
      request UTENSIL    Take one, or queue if none is free. 'fork' alone works too.
      eat DISH           If you hold what your card needs, earn its tokens, put
                         everything down, and draw a new card.
      give UTENSIL NAME  Hand one of yours to another diner, at no cost. If there's
                         a queue for it, only to the diner at the front.

    In a queue, you have {queue_turn_time.seconds()} seconds to do one of these instead.
      wait             Keep your place, and pay 1 token to every other diner who
                       holds what you want.
      fold             Leave the queue and put everything down, at no cost.
      fold DISH        Fold, and swap that card for a new one. Nobody sees either.

    If your request leaves a group that no order of meals could free, that's a jam,
    even if someone could fold: you're fined {jam_fine}, and you put everything down.

      join NAME        Sit at the open table. Dinner begins when five are seated.
      join NAME TABLE  Sit with friends, at a table whose name you've agreed on.
                       Anyone who knows a table's name can join it.
                       Until dinner begins, say 'join' again to change tables.
      start            Say that you're ready. If everyone else is, dinner begins,
                       with the house's philosophers in the empty seats. Say it
                       again to begin without those who aren't ready.
      look             See the table and your cards.
      menu             See every dish.
      quit             Leave. The house takes over your seat.
    """
}

pub fn seated_line(venue: Venue, names: [Text], ready: [Text]) -> Text {
  heading: Text = match venue {
    :open => "Seated"
    :named(table_name) => "Seated at table {table_name}"
  }

  readiness: Text = if ready.is_empty() { "" } else { " Ready: {listed(ready)}." }
  "{heading}: {listed(names)}. Wait for {seat_count - names.size} more, or say 'start' to let the house fill in.{readiness}"
}

pub const start_again = "Say 'start' again to begin without those who aren't ready."
pub const name_taken = "Sorry, someone at this table has that name."

pub const dinner_not_begun =
  "Sorry, you're seated, but dinner hasn't begun. Wait for others, or say 'start'."

pub const dinner_already_begun = "Sorry, your dinner has already begun."
pub const dinner_called_off = "Sorry, a fault in the server has ended this dinner."

pub fn invitation(venue: Venue) -> Text { "Say '{join_command(venue)}' to dine again, or 'quit'." }

pub fn no_seat(last_venue: Venue) -> Text {
  "Sorry, you have no seat. Say '{join_command(last_venue)}' first."
}

fn join_command(venue: Venue) -> Text {
  match venue {
    :open => "join NAME"
    :named(table_name) => "join NAME {table_name}"
  }
}

pub fn whole_menu() -> Text {
  "The menu:\n" + Dish.all.map(dish => "  {card(dish)}").join("\n")
}

pub const dinner_served = "Dinner is served."

// Here and below, `names` has a name for each seat.
pub fn report(move: Report, names: [Text]) -> Text {
  name = names[move.seat]
  lines: List<Text> = match move.outcome {
    :took(utensil) => ["{name} takes a {utensil.name}."]
    :queued(utensil, place) => ["{name} queues for a {utensil.name}, in place {place}."]
    :ate(dish, handovers) => {
      with_handovers(
        "{name} eats {dish.name}, earns {dish.worth} and puts everything down.",
        handovers,
        names,
      )
    }
    :jammed(utensil, stuck, handovers) => {
      verdict = """
        {name} asks for a {utensil.name}.
        JAM! {members(stuck, names)} can never eat.
        {name} is fined {jam_fine}, leaves the queue and puts everything down.
        """
      with_handovers(verdict, handovers, names)
    }
    :gave(utensil, to) => ["{name} gives a {utensil.name} to {names[to]}."]
    :waited(utensil, paid) => {
      amount = if paid.count(is_paid => is_paid) > 1 { "1 each" } else { "1" }
      ["{name} waits for a {utensil.name}, and pays {amount} to {members(paid, names)}."]
    }
    :folded(changed_a_card, handovers) => {
      var cause = "{name} folds, leaves the queue and puts everything down."
      if changed_a_card { cause.add("\n{name} changes a card.") }
      with_handovers(cause, handovers, names)
    }
  }

  lines.join("\n")
}

fn with_handovers(take cause: Text, handovers: [Handover], names: [Text]) -> List<Text> {
  var lines: List<Text> = [cause]
  for handover in handovers {
    lines.push("{names[handover.to]} is next in the queue, and gets a {handover.utensil.name}.")
  }

  lines
}

pub fn scene(view: View, names: [Text]) -> Text {
  cutlery = view.board.cutlery
  rows = all_seats.map(seat => diner_row(view, seat, names[seat]))
  var lines: List<Text> = [
    "",
    "--- Round {view.round} of {round_count} ---",
    unicode.format_table(rows, [:left, :right, :left]).trim_end(),
    "On the table: {utensils(utensil => cutlery.supply(utensil).spare)}",
  ]
  for utensil in Utensil.all {
    queue = cutlery.supply(utensil).queue.map(seat => names[seat])
    if not queue.is_empty() {
      lines.push("Queue for a {utensil.name}: {queue.join(", then ")}")
    }
  }

  for dish in view.cards { lines.push("Your card: {card(dish)}") }
  if view.to_move is some(seat) {
    lines.push(if seat == view.seat { prompt(view) } else { turn_of(names[seat]) })
  }

  lines.join("\n")
}

fn diner_row(view: View, seat: Seat, name: Str) -> List<Text> {
  [
    if seat == view.seat { "  {name} (you)" } else { "  {name}" },
    view.board.tokens[seat].with_noun("token", "tokens"),
    "holds {utensils(utensil => view.board.cutlery.supply(utensil).held[seat])}",
  ]
}

// Gifts are left out, since they would make it too long.
fn prompt(view: View) -> Text {
  var moves = List<Move>()
  for dish in view.cards { moves.push_unique(:eat(dish)) }
  for utensil in Utensil.all { moves.push(:request(utensil)) }
  moves.append([:wait, :fold(none)])
  for dish in view.cards { moves.push_unique(:fold(dish)) }
  moves.retain(move => view.refusal(move) is none)
  "Your turn: {moves.map(command_for).join(" | ")}"
}

fn command_for(move: Move) -> Text {
  match move {
    :eat(dish) => "eat {dish.name}"
    :request(utensil) => "request {utensil.name}"
    :give(utensil, _) => "give {utensil.name} NAME"
    :wait => "wait"
    :fold(none) => "fold"
    :fold(some(dish)) => "fold {dish.name}"
  }
}

pub fn turn_of(name: Str) -> Text { "It's {name}'s turn." }

pub fn lateness_of(name: Str) -> Text { "{name} is lost in thought, so the house makes this move." }

pub fn departure_of(name: Str) -> Text { "{name} has left, and the house takes over that seat." }

pub fn refusal(reason: Refusal) -> Text {
  match reason {
    :not_your_turn => "Sorry, it isn't your turn."
    :in_a_queue => "Sorry, you're in a queue. Say 'wait' or 'fold'."
    :not_in_a_queue => "Sorry, you aren't in a queue."
    :holds_every_copy(utensil) => "Sorry, you already hold every {utensil.name}."
    :no_card(dish) => "Sorry, you have no {dish.name} card."
    :not_equipped(dish) => "Sorry, {dish.name} needs {utensils(utensil => dish.needs(utensil))}."
    :no_such_diner => "Sorry, nobody else at your dinner has that name."
    :no_utensil(utensil) => "Sorry, you have no {utensil.name}."
    :jumps_queue(utensil) => "Sorry, someone else is next in the queue for a {utensil.name}."
  }
}

pub fn results(tokens: [Int], winners: [Seat], names: [Text]) -> Text {
  scores = all_seats.sorted_by(seat => -tokens[seat]).map(seat => "{names[seat]} {tokens[seat]}")
  verb = if winners.size == 1 { "wins" } else { "share the win" }
  """
    Dinner is over. {listed(winners.map(seat => names[seat]))} {verb}!
    Tokens: {scores.join(", ")}
    """
}

fn members(group: Group, names: [Text]) -> Text {
  listed(all_seats.filter(seat => group[seat]).map(seat => names[seat]))
}

fn card(dish: Dish) -> Text {
  "{dish.name} needs {utensils(utensil => dish.needs(utensil))}, and earns {dish.worth}"
}

fn utensils(count_of: fn(Utensil) -> Int) -> Text {
  present = Utensil.all.filter(utensil => count_of(utensil) > 0)
  if present.is_empty() { return "nothing" }
  listed(present.map(utensil => count_of(utensil).with_noun(utensil.name, "{utensil.name}s")))
}

fn listed(items: [Text]) -> Text {
  if items.size < 2 { return items.join("") }
  "{items[..items.size - 1].join(", ")} and {items[items.size - 1]}"
}

expect card(:spaghetti) == "spaghetti needs 2 forks, and earns 4"
expect card(:paella) == "paella needs 1 fork, 1 spoon and 1 nutcracker, and earns 9"
