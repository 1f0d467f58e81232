// Plays 120 whole games at once on the built server, over real sockets. Half are at named tables.
import exec
import net
import settings
import streams
import tasks
import unix

const player_count = 600
const named_table_count = 60

fn main() {
  program = Env.get("PROGRAM") else panic("PROGRAM isn't set")
  port = settings.port("PORT") else panic("PORT isn't set")
  command = exec.any_program(program, ["--listen", "127.0.0.1:{port}"])
  :started(server) = exec.start(command, exec.Start { output: :pipe, error: :inherit })
    else panic("the server didn't start")
  if Exec.stream(server, :output)?.next() is none { panic("the server didn't start") }

  // This visitor asks for megabytes and reads nothing, which mustn't hold anyone up.
  heckler = net.connect("127.0.0.1", port)
  heckler.add("help\n".repeat(10_000).bytes)

  var readers = Map<Text, Int>()
  for scores in tasks.map_index(
    player_count,
    max_tasks: player_count,
    number => dine(port, number),
  ) {
    readers.increment(scores)
  }

  if not readers.all((_, count) => count == 5) { panic("a table's players got different scores") }

  // On Windows, :term is a kill.
  stopped = exec.stop(server, :term, 10s)
  if stopped is not :exited(0) and Process.system() is not :windows {
    panic("the server didn't stop cleanly")
  }
}

fn name_of(number: Int) -> Text { "P{number.zero_pad(15)}" }

// Each group of friends arrives mixed in with the others. The open table is "".
fn table_of(number: Int) -> Text {
  if number % 2 == 0 { "" } else { "t{(number / 2 % named_table_count).zero_pad(15)}" }
}

fn check_company(number: Int, scores: Str) {
  for other in 0..player_count {
    if scores.contains(name_of(other)) and table_of(other) != table_of(number) {
      panic("a player dined with someone who asked for another table")
    }
  }
}

// Plays one game, with the longest names and lines allowed, and returns the final scores.
fn dine(port: net.Port, number: Int) -> Text {
  client = net.connect("127.0.0.1", port)
  say(client, "join {name_of(number)} {table_of(number)}")

  var lines = streams.LineReader.new(1000), scene = List<Text>()
  while client.next_line(edit lines) {
    line = lines.line().utf8_lossy()
    if line.starts_with("Sorry") { panic("a move that was offered was refused") }
    if line.starts_with("Tokens: ") {
      check_company(number, line)
      return line
    }

    if line.starts_with("--- Round") { scene.clear() } else { scene.push(line) }
    if line.strip_prefix("Your turn: ") is some(offer) {
      var moves = offer.split('|').map(move => "{move}")
      if gift_in(scene) is some(gift) { moves.push(gift) }
      say(client, moves[Random.below(moves.size)])
    }
  }

  panic("the server hung up during dinner")
}

// A gift that the scene allows, though its prompt doesn't offer it.
fn gift_in(scene: [Text]) -> Text? {
  has_fork = scene.any(line => line.contains("(you)") and line.contains(" fork"))
  is_blocked =
    scene.any(line => line.starts_with("Queue for a fork") or line.starts_with("Your turn: wait"))
  if is_blocked or not has_fork { return none }
  row = try scene.first_where(line => not line.contains("(you)"))
  "give fork {row.trim().cut(' ').0}"
}

fn say(client: net.Conn, line: Str) { client.add("{line.pad_end(256)}\n".bytes) }
