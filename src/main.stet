// A Language Made of Weather: a server for one game, which players reach with a plain line client.
import cli
import net
import shared_state
import tasks
import server/listener
import ./deck
import ./room { Shared }
import ./talk
import ./wording

// How long players have to receive the dictionary before the server exits.
const time_for_goodbyes = 3s

type Patience = Duration where it >= 1s, "has to be at least 1s"

// Hosts one game of A Language Made of Weather.
data Options is cli.Cli {
  listen: net.Address,      // where players connect
  patience: Patience = 3m,  // how long a turn or a vote may take
  seed: u64?,               // deals the same messages and wind each time
}

fn main() {
  Options { listen: address, patience, seed } = cli.read<Options>("weather")
  with Shared = room.new(deck.deal(seed else Random.bytes(8).load_le64(0))) {
    has_listened = tasks.cancel_when(
      () => listener.serve(
        address.host,
        address.port,
        talk.options,
        port => Console.line("listening on {address.line_with_port(port)}"),
        connection => talk.handle_connection(edit connection),
        talk.send_goodbye,
      ),
      () => oversee_game(patience),
    )
    if not has_listened { tasks.quit(1) }

    // A game that's stopped by a signal gets its dictionary too.
    if shared_state.read(Shared, state => state.finished_rounds()) is some(rounds) {
      Console.print(wording.ending(rounds))
    }
  }
}

// Keeps the game from waiting on anyone for longer than `patience`. Returns once it's over.
fn oversee_game(patience: Duration) {
  while not shared_state.read(Shared, state => state.is_over()) {
    awaited = shared_state.read(Shared, state => state.awaited())
    _ = room.game_changed.wait_until(patience, () => {
      shared_state.read(Shared, state => state.awaited()) != awaited
    })

    if tasks.is_canceled() { return }

    // Time doesn't run out for players whom a shutdown has cut off.
    if listener.is_stopping() { continue }
    shared_state.change(Shared, (state, tx) => state.give_up_on(edit tx, awaited))
  }

  _ = tasks.sleep(time_for_goodbyes)
}
