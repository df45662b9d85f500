// Handles one connection: it passes each line to the room, and sends what the room has for it.
import net
import shared_state
import tasks
import server/listener
import ./command
import ./game { Refusal }
import ./room { ClientId, Denial, Problem, Shared }

const max_line_size = 1024
const time_to_join = 30m

pub const options: listener.Options = listener.Options {
  idle_timeout: time_to_join,
  read_timeout: 10m,
  shutdown_timeout: 4s,
  files_per_connection: 0,
  memory_per_connection: 128 << 10,
  limits: tasks.Limits { cpu: :per_slice(10s), memory: 4 << 20 },
}

// However the connection ends, even in a panic, its Client is dropped, and that runs the cleanup.
unique type Client { id: ClientId } cleanup disconnect(id)

fn disconnect(id: ClientId) {
  // A player whom a shutdown cuts off hasn't left the game, so that mustn't settle a vote.
  if listener.is_stopping() { return }
  shared_state.change(Shared, (state, tx) => state.disconnect(edit tx, id))
}

pub fn handle_connection(edit connection: listener.Connection) {
  client = Client { id: shared_state.change(Shared, (state, tx) => state.connect(edit tx)) }
  var is_line_too_long = false
  loop {
    output = shared_state.change(Shared, (state, _) => state.take_output(client.id))
    connection.send(output.text)
    if output.is_last { return }

    // A player may only watch for a long while. TCP keepalive drops one who has vanished.
    has_seat = shared_state.read(Shared, state => state.has_seat(client.id))
    connection.idle_timeout = if has_seat { forever } else { time_to_join }

    // In a full server, an idle stranger makes way, so that a player can rejoin.
    connection.evict_when_full = if has_seat { :never } else { :any_idle }
    connection.mark_idle()
    line = connection.read_line_or(
      max_line_size,
      room.output_for(client.id),
      () => shared_state.read(Shared, state => state.has_output(client.id)),
    ) catch :too_long {
      // The line is dropped a piece at a time, so that news still goes out until it ends.
      connection.skip(max_line_size)
      is_line_too_long = true
      continue
    }

    typed = line else continue
    if is_line_too_long {
      advise(client.id, :mistake(:too_long))
      is_line_too_long = false
    } else if not typed.trim().is_empty() {
      handle_line(client.id, typed)
    }
  }
}

// People type these lines by hand, so a mistake doesn't cost them their connection.
fn handle_line(id: ClientId, line: [u8]) {
  parsed = command.parse(line) catch mistake { return advise(id, :mistake(mistake)) }
  shared_state.change(Shared, (state, tx) => {
    // A line can arrive just as its connection is dismissed, and a `rejoin` would then take a seat
    // that it can't keep.
    if not state.is_closing(id) { state.obey(edit tx, id, parsed) }
  }) catch e {
    match e {
      Denial(denial) => advise(id, :denial(denial))
      Refusal(refusal) => advise(id, :refusal(refusal))
    }
  }
}

fn advise(id: ClientId, problem: Problem) {
  shared_state.change(Shared, (state, tx) => state.advise(edit tx, id, problem))
}

// The listener calls this whenever a connection ends, unless handle_connection returned normally.
pub fn send_goodbye(socket: net.Conn, reason: listener.EndReason) {
  match reason {
    :full => _ = Net.write(socket, "! The server is full.\n")
    :draining => _ = Net.write(socket, "! The server is shutting down.\n")
    :idle => _ = Net.write(socket, "! You were silent for too long.\n")
    :too_long | :stopped(_) | :closed | :aborted => {}
  }
}
