// Handles one connection: it reads each line, parses it, and sends the reply.
import net
import tasks
import server/listener
import ./command
import ./wording

const max_line_size = 256

pub const options: listener.Options = listener.Options {
  idle_timeout: 10m,  // long enough to read the rules
  read_timeout: 1m,
  shutdown_timeout: 4s,
  files_per_connection: 0,
  limits: tasks.Limits { cpu: :per_slice(10s), memory: 1 << 20 },
}

pub fn handle_connection(edit connection: listener.Connection) {
  connection.send("{wording.welcome}\n")
  loop {
    connection.mark_idle()
    match command.parse(connection.read_line(max_line_size)) {
      some(:menu) => connection.send("{wording.whole_menu()}\n")
      some(:quit) => return connection.send("Goodbye.\n")
      none => connection.send("Sorry, that isn't a command.\n")
    }
  }
}

pub fn send_goodbye(socket: net.Conn, reason: listener.EndReason) {
  why = match reason {
    :full => "The server is full."
    :draining => "The server is closing."
    :idle => "You have been silent for too long."
    :too_long => "That line is too long."
    :stopped(_) | :closed | :aborted => return
  }

  _ = Net.write(socket, "{why} Goodbye.\n")
}
