// Helpers for tests in which five people play a dinner line by line, on the real main.
import server/scenarios { checkpoint, wait }
import ./main { receive, seat_five, send }
import ./menu { Dish }

pub const letters: List<Str> = ["A", "B", "C", "D", "E"]

// Five people, by seat. In all that they read, their names are replaced by A to E.
pub type Party { names: List<Text>, pub turns: Int = 0 }

// A fresh dinner, after these moves.
pub fn party_after(moves: Str) -> Party {
  first = seat_five(["P1", "P2", "P3", "P4", "P5"])
  var party = Party { names: column(send(first, "look\n"), 0) }
  party.play(moves)
  party
}

// One word from each diner's row of a scene.
pub fn column(scene: Str, at: Int) -> List<Text> {
  rows = scene.lines().filter(line => line.contains(" holds "))
  rows.map(row => "{row.replace("(you)", "").words().list()[at]}")
}

pub fn Party.name(self, letter: Str) -> Text {
  @names[letters.find(letter) else panic("no such seat")]
}

fn Party.lettered(self, take text: Text) -> Text {
  for seat, name in @names { text = text.replace(name, letters[seat]) }
  text
}

pub fn Party.say(self, letter: Str, line: Str) -> Text {
  @lettered(send(@name(letter), "{line}\n"))
}

pub fn Party.read(self, letter: Str) -> Text { @lettered(receive(@name(letter))) }

// Makes the next move, and returns what each seat then reads.
pub fn Party.move(edit self, line: Str) -> List<Text> {
  mover = letters[@turns % 5]
  reply = @say(mover, line)
  expect reply.starts_with("{mover} ")
  @turns += 1
  letters.map(letter => if letter == mover { reply } else { @read(letter) })
}

pub fn Party.play(edit self, moves: Str) {
  for move in moves.words() { _ = @move(move) }
}

pub fn Party.tokens(self) -> Text { column(@say("E", "look"), 1).join(" ") }

pub fn Party.cards(self, letter: Str) -> List<Text> {
  scene = @say(letter, "look")
  scene.lines().filter_map(line => "{(try line.strip_prefix("Your card: ")).cut(' ').0}")
}

pub fn Party.missing_card(self, letter: Str) -> Text {
  cards = @cards(letter)
  Dish.all.filter(dish => not cards.has(dish.name))[0].name
}

pub fn expect_all_read(told: [Text], lines: [Str]) {
  for text in told { expect text.starts_with("{lines.join("\n")}\n") }
}

// Lets time pass until this long after a checkpoint's time.
pub fn wait_until(start_ms: Int, time: Duration) {
  wait(time - Duration.from_ms(checkpoint().at - start_ms))
}
