// A Language Made of Weather: a server for one game, which players reach with a plain line client.
import cli
import net
import tasks
import server/listener
import ./room { Shared }
import ./talk

// Hosts one game of A Language Made of Weather.
data Options is cli.Cli {
  listen: net.Address,  // where players connect
}

fn main() {
  Options { listen: address } = cli.read<Options>("weather")
  with Shared = room.new() {
    has_listened = listener.serve(
      address.host,
      address.port,
      talk.options,
      port => Console.line("listening on {address.line_with_port(port)}"),
      connection => talk.handle_connection(edit connection),
      talk.send_goodbye,
    )
    if not has_listened { tasks.quit(1) }
  }
}
