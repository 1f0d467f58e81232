// On the built server, a player waits and reads 125 KB a second while others come and go.
import exec
import net
import settings
import streams
import tasks

const repeats = 25_000

fn main() {
  program = Env.get("PROGRAM") else panic("PROGRAM isn't set")
  port = settings.port("PORT") else panic("PORT isn't set")
  command = exec.any_program(program, ["--listen", "127.0.0.1:{port}"])
  :started(server) = exec.start(command, exec.Start { output: :pipe, error: :inherit })
    else panic("the server didn't start")
  if Exec.stream(server, :output)?.next() is none { panic("the server didn't start") }

  ann = sit_down(port, "Ann")
  (_, _cy) = tasks.all(
    () => read_slowly(ann),
    () => {
      for visit in 0..repeats {
        if visit == repeats / 2 { ann.add("menu\n".bytes) }
        bob = net.connect("127.0.0.1", port)
        bob.add("join bob\n".bytes)
        read_lines(bob, 2)
        Net.reset_on_close(bob)  // so that the machine doesn't run out of ports
      }

      move_about(sit_down(port, "Di"))
      sit_down(port, "Cy")
    },
  )

  ann.add("quit\n".bytes)
  if ann.next() != "Goodbye.\n".bytes { panic("a line came after the party as it stands") }
  _ = exec.stop(server, :term, 10s)
}

fn sit_down(port: net.Port, name: Str) -> net.Conn {
  client = net.connect("127.0.0.1", port)
  client.add("join {name}\n".bytes)
  read_lines(client, 2)
  client
}

fn move_about(client: net.Conn) {
  for _ in 0..repeats {
    client.add("join di\nstart\njoin di elm\n".bytes)
    read_lines(client, 4)
  }
}

fn read_lines(client: net.Conn, count: Int) {
  var seen = 0
  while seen < count {
    bytes = client.next() else panic("the server hung up on the crowd")
    seen += bytes.count(byte => byte == '\n')
  }
}

fn read_slowly(ann: net.Conn) {
  var lines = streams.LineReader.new(1000), unpaused = 0, menus = 0
  while ann.next_line(edit lines) {
    line = lines.line()
    if line == "The menu:" { menus += 1 }
    if line.starts_with("Seated: Ann and Cy. Wait for 3 more") {
      if menus != 1 { panic("Ann didn't read the menu just once") }
      return
    }

    unpaused += line.size + 1
    if unpaused >= 12_500 {
      unpaused = 0
      _ = tasks.sleep(100ms)
    }
  }

  panic("Ann lost her seat")
}
