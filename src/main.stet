// A Language Made of Weather: a server for one game, which players reach with a plain line client.
import cli
import net
import tasks
import server/listener
import ./deck
import ./room { Shared }
import ./talk

// Hosts one game of A Language Made of Weather.
data Options is cli.Cli {
  listen: net.Address,  // where players connect
  seed: u64?,           // deals the same messages and wind each time
}

fn main() {
  Options { listen: address, seed } = cli.read<Options>("weather")
  with Shared = room.new(deck.deal(seed else Random.bytes(8).load_le64(0))) {
    has_listened = listener.serve(
      address.host,
      address.port,
      talk.options,
      port => Console.line("listening on {address.line_with_port(port)}"),
      connection => talk.handle_connection(edit connection),
      talk.send_goodbye,
    )
    if not has_listened { tasks.quit(1) }
  }
}
