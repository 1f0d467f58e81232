// What the tests share: talking to the real main on a simulated network and clock, the lines that
// are often expected, and playing a dinner of five move by move.
import server/scenarios { checkpoint, wait, write_bytes }
import ./house
import ./main
import ./menu { Dish }

pub fn with_server(scenario: fn()) {
  scenarios.run(main.main, settings: ["--listen", "127.0.0.1:8090"], scenario)
}

// Sends text on the named connection, which stays open, and returns what arrives promptly.
pub fn send(connection: Str, text: Str) -> Text {
  write_bytes(connection, text, 200ms).bytes().utf8_lossy()
}

pub fn receive(connection: Str) -> Text { send(connection, "") }

// Connects, and returns the answer to a first line.
pub fn enter(connection: Str, line: Str) -> Text {
  expect receive(connection).starts_with("Welcome")
  send(connection, "{line}\n")
}

// Lets time pass until this long after a checkpoint's time.
pub fn wait_until(start_ms: Int, time: Duration) {
  wait(time - Duration.from_ms(checkpoint().at - start_ms))
}

pub const five: List<Str> = ["Ann", "Bob", "Cy", "Di", "Ed"]

// Seats five people, on connections with their names, and returns the one who moves first.
pub fn seat_five(names: [Str]) -> Text {
  var texts = names.map(name => send(name, "join {name}\n"))
  for at, name in names { texts[at].add(receive(name)) }
  names[texts.find_where(text => text.contains("Your turn:")) else panic("nobody has the turn")]
}

// Makes the first move on offer at each turn, until dinner is over. `opening` is what the player
// has read so far. Returns that and all that follows.
pub fn play_out_dinner(connection: Str, opening: Str) -> Text {
  var latest: Text = opening, whole: Text = opening
  while not latest.contains("Dinner is over.") {
    expect not latest.contains("Sorry") and not latest.contains("lost in thought")
    latest = match latest.cut_text("Your turn: ").1 {
      some(moves) => send(connection, "{moves.cut('|').0.trim()}\n")
      none => receive(connection)
    }

    whole.add(latest)
  }

  whole
}

// Says nothing until dinner is over or the server hangs up, and returns all that was read.
pub fn sit_out_dinner(connection: Str) -> Text {
  var text = ""
  while not text.contains("to dine again") and not text.contains("Goodbye.") {
    wait(10s)
    text.add(receive(connection))
  }

  text
}

// A "Seated" line. The open table is "".
pub fn seated(names: Str, missing: Int, at: Str = "", ready: Str = "") -> Text {
  var line = "Seated"
  if at != "" { line.add(" at table {at}") }
  line.add(": {names}. Wait for {missing} more, or say 'start' to let the house fill in.")
  if ready != "" { line.add(" Ready: {ready}.") }
  "{line}\n"
}

pub const say_again = "Say 'start' again to begin without those who aren't ready.\n"

pub const whole_menu = """
  The menu:
    spaghetti needs 2 forks, and earns 4
    trifle needs 1 fork and 1 spoon, and earns 4
    sorbet needs 2 spoons, and earns 5
    lobster needs 1 fork and 1 nutcracker, and earns 5
    coconut needs 1 spoon and 1 nutcracker, and earns 5
    fondue needs 2 forks and 1 spoon, and earns 8
    crab needs 2 forks and 1 nutcracker, and earns 9
    paella needs 1 fork, 1 spoon and 1 nutcracker, and earns 9

  """

// One diner in a scene, such as "  Bob (you)  20 tokens  holds 1 fork".
pub data Row { name: Text, tokens: Int, hand: Text }

pub fn rows(scene: Str) -> List<Row> {
  scene.lines().filter_map(line => {
    (diner, held) = line.cut_text(" holds ")
    hand = try held
    [name, tokens, _] = diner.words().filter(word => word != "(you)") else panic("it isn't a row")
    Row { name, tokens: tokens.to_int() else panic("the tokens aren't a number"), hand }
  })
}

pub fn names_in(scene: Str) -> List<Text> { rows(scene).map(row => row.name) }

pub fn hands_in(scene: Str) -> List<Text> { rows(scene).map(row => row.hand) }

// Expects the opening of a dinner for just these people, with the house in the other seats.
pub fn expect_dinner(text: Str, people: [Text]) {
  expect text.count("Dinner is served.") == 1
  diners = names_in(text)
  expect diners.size == 5
  expect diners.filter(name => not house.names.any(each => each == name)).sorted() == people
}

// Once the speaker has said the line, the next thing that each diner reads is their dinner's
// opening.
pub fn expect_served(speaker: Str, line: Str, diners: [Text]) {
  reply = send(speaker, "{line}\n")
  for name in diners {
    text = if name == speaker { reply } else { receive(name) }
    expect text.starts_with("Dinner is served.\n") and not text.contains("Seated")
    expect_dinner(text, diners)
  }
}

pub fn expect_all_read(told: [Text], lines: [Str]) {
  for text in told { expect text.starts_with("{lines.join("\n")}\n") }
}

pub const letters: List<Str> = ["A", "B", "C", "D", "E"]

// Five people, by seat. In all that they read, their names are replaced by A to E.
pub type Diners { names: List<Text>, pub turns: Int = 0 }

// A fresh dinner, after these moves.
pub fn diners_after(moves: Str) -> Diners {
  first = seat_five(["P1", "P2", "P3", "P4", "P5"])
  var diners = Diners { names: names_in(send(first, "look\n")) }
  diners.play(moves)
  diners
}

pub fn Diners.name(self, letter: Str) -> Text {
  @names[letters.find(letter) else panic("no such seat")]
}

fn Diners.lettered(self, take text: Text) -> Text {
  for seat, name in @names { text = text.replace(name, letters[seat]) }
  text
}

pub fn Diners.say(self, letter: Str, line: Str) -> Text {
  @lettered(send(@name(letter), "{line}\n"))
}

pub fn Diners.read(self, letter: Str) -> Text { @lettered(receive(@name(letter))) }

// Makes the next move, and returns what each seat then reads.
pub fn Diners.move(edit self, line: Str) -> List<Text> {
  mover = letters[@turns % 5]
  reply = @say(mover, line)
  expect reply.starts_with("{mover} ")
  @turns += 1
  letters.map(letter => if letter == mover { reply } else { @read(letter) })
}

pub fn Diners.play(edit self, moves: Str) {
  for move in moves.words() { _ = @move(move) }
}

pub fn Diners.tokens(self) -> Text { rows(@say("E", "look")).map(row => "{row.tokens}").join(" ") }

pub fn Diners.cards(self, letter: Str) -> List<Text> {
  scene = @say(letter, "look")
  scene.lines().filter_map(line => "{(try line.strip_prefix("Your card: ")).cut(' ').0}")
}

pub fn Diners.missing_card(self, letter: Str) -> Text {
  cards = @cards(letter)
  Dish.all.filter(dish => not cards.has(dish.name))[0].name
}
