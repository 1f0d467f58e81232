// Handles one connection: it reads each line, parses it, and sends the reply.
import net
import shared_state { Tx }
import tasks
import server/listener
import ./command
import ./dinner { GuestId, queue_turn_time, turn_time }
import ./hall { Hall, Shared, output_for }
import ./outbox { max_outbox_size }
import ./wording

const max_line_size = 256

// longer than the slowest dinner, in which a guest may leave every move to the house
const seated_idle_timeout = 2h

pub const options: listener.Options = listener.Options {
  idle_timeout: 10m,  // long enough to read the rules
  shutdown_timeout: 4s,
  files_per_connection: 0,
  memory_per_connection: 2 * max_outbox_size,  // One is being sent while the next fills.
  limits: tasks.Limits { cpu: :per_slice(10s), memory: 1 << 20 },
}

// However the connection ends, even in a panic, the guest's seat is given up.
unique type Visit { guest: GuestId } cleanup leave(guest)

fn leave(guest: GuestId) {
  shared_state.change(Shared, (hall, tx) => hall.leave(edit tx, guest))
}

pub fn handle_connection(edit connection: listener.Connection) {
  guest = shared_state.change(Shared, (hall, _) => hall.arrive())
  _visit = Visit { guest }
  connection.send("{wording.welcome}\n")
  var heard_at = Clock.monotonic()
  loop {
    outbox = shared_state.change(Shared, (hall, _) => hall.take_outbox(guest))
    connection.send(outbox.text)
    if outbox.is_last { return }

    line = next_line(edit connection, guest, edit heard_at) else continue
    if line.trim().is_empty() { continue }

    shared_state.change(Shared, (hall, tx) => answer(edit hall, edit tx, guest, line))
  }
}

// Returns none if there's something to send first. Fails if the guest is silent for too long,
// whether between lines or in the middle of one.
fn next_line(
  edit connection: listener.Connection,
  guest: GuestId,
  edit heard_at: MonotonicTime,
) -> List<u8>? {
  (is_seated, placed_at) =
    shared_state.read(Shared, hall => (hall.is_seated(guest), hall.placed_at(guest)))
  allowed = if is_seated { seated_idle_timeout } else { options.idle_timeout }
  connection.mark_idle()

  // The listener counts from the last byte that it read. But a guest may have had nothing to say
  // in their last place, so until they're heard from again, their time counts from leaving it.
  if placed_at > heard_at {
    connection.idle_timeout = forever
    time_left = placed_at + allowed - Clock.monotonic()
    match connection.wait_for_more_input_or(output_for(guest), time_left, () => has_output(guest)) {
      :input => heard_at = Clock.monotonic()
      :condition_met => return none
      :timed_out => fail listener.EndReason.idle
    }
  }

  connection.idle_timeout = allowed
  connection.read_line_or(max_line_size, output_for(guest), () => has_output(guest))
}

fn has_output(guest: GuestId) -> Bool { shared_state.read(Shared, hall => hall.has_output(guest)) }

fn answer(edit hall: Hall, edit tx: Tx, guest: GuestId, line: [u8]) {
  // People type these lines by hand, so a mistake doesn't cost them their connection.
  parsed = command.parse(line) catch mistake {
    return hall.tell(edit tx, guest, wording.advice(mistake))
  }

  match parsed {
    :join(name, venue) => hall.join(edit tx, guest, name, venue)
    :start => hall.start(edit tx, guest)
    :play(move) => hall.play(edit tx, guest, move)
    :look => hall.look(edit tx, guest)
    :menu => hall.tell(edit tx, guest, wording.whole_menu())
    :help => hall.tell(edit tx, guest, wording.help(turn_time, queue_turn_time))
    :quit => hall.show_out(edit tx, guest)
  }
}

pub fn send_goodbye(socket: net.Conn, reason: listener.EndReason) {
  goodbye = match reason {
    :full => wording.server_full
    :draining => wording.server_closing
    :idle => wording.silent_too_long
    :too_long => wording.line_too_long
    :stopped(_) | :closed | :aborted => return
  }

  _ = Net.write(socket, "{goodbye}\n")
}
