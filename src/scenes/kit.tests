// What the scenes share. A scene runs the real main on a simulated network and clock.
import server/scenarios { checkpoint, close, send_sigterm, start, wait, write_bytes }
import ../deck { Card }
import ../message { Message }
import ../players { Player, on_side }
import ../samples { perfect_sky, read_message }
import ../weather { Sky, Slot, Weather }

// Sends text on the named connection, which stays open, and returns what arrives within a second.
pub fn send(connection: Str, text: Str) -> Text {
  write_bytes(connection, text, 1s).bytes().utf8_lossy()
}

// Like `send`, but it hardly moves the clock, and says if the connection was closed.
pub fn send_briefly(connection: Str, text: Str) -> Text {
  reply = write_bytes(connection, text, 50ms)
  "{reply.bytes().utf8_lossy()}{if reply.is_closed() { "(closed)" } else { "" }}"
}

pub fn receive(connection: Str) -> Text { send(connection, "") }

// Ada sends the text, and then Bram does.
pub fn both_send(text: Str) {
  for name in ["ada", "bram"] { _ = send(name, text) }
}

// A cast lists its players in the order that they join. Each uses a connection of their own name.
pub const trio: List<Player> = [:cirrus, :ada, :bram]
pub const quartet: List<Player> = [:cirrus, :ada, :nimbus, :bram]

// Drops whatever the cast has yet to read.
pub fn catch_up(cast: [Player] = trio) {
  for player in cast { _ = receive(player.name) }
}

// Seats the cast and starts a game. Returns what each was told at the start.
pub fn begin(cast: [Player]) -> Map<Text, Text> {
  for player in cast { _ = send(player.name, "join {player.side}\n") }
  catch_up(cast)
  Map.of(cast, player => {
    ("{player.name}", send(player.name, if player == cast[0] { "start\n" } else { "" }))
  })
}

pub fn rejoin_line(told_at_start: Str) -> Text {
  "{told_at_start.lines()[0].cut_text("with: ").1 else panic("no key was given")}\n"
}

pub const rejoin_advice = "! The game has already started. If you had a seat, type rejoin KEY.\n"

// What seed 7 deals in a game of twelve rounds.
pub fn card(round: Int) -> Card { deck.deal(7).cards[round - 1] }

// How the clouds say a message.
pub type Language =
  | suns
  | perfect
  | perfect_except(Slot, Weather)
  | going_round(from: Int)
  | action_pair(comes_first: Bool)

fn Language.sky_for(self, said: Message) -> Sky {
  match self {
    :suns => [:sun, :sun, :sun, :sun]
    :perfect => perfect_sky(said)
    :perfect_except(slot, sign) => {
      var sky = perfect_sky(said)
      sky[slot] = sign
      sky
    }
    :going_round(from) => {
      signs = List.filled_by(4, slot => Weather.all[(from + slot) % 6])
      [signs[0], signs[1], signs[2], signs[3]]
    }
    :action_pair(comes_first) => {
      (first, then) = match said.action {
        :gather => (Weather.rain, Weather.fog)
        :hide => (Weather.fog, Weather.rain)
        :guard => (Weather.hail, Weather.hail)
      }

      if comes_first { [first, then, :sun, :sun] } else { [:sun, :sun, first, then] }
    }
  }
}

// The cast's clouds take turns to add the signs, beginning with Cirrus.
pub fn brew(signs: [Weather], cast: [Player] = trio) {
  clouds = on_side(cast, :clouds)
  for turn, sign in signs {
    _ = send_briefly(clouds[turn % clouds.size].name, "{sign}\n")
  }
}

// The clouds make this round's sky. Returns the line that votes for its message.
pub fn make_sky(language: Language = :perfect, cast: [Player] = trio) -> Text {
  view = send_briefly("cirrus", "look\n")
  line =
    view.lines().last_where(line => line.starts_with("Tell the village: ")) else panic("no message")
  said = read_message(line.trim_prefix("Tell the village: ").trim_suffix("."))
  brew(language.sky_for(said), cast)
  "vote {said.text()}\n"
}

// The villagers always vote for the right message.
pub fn play_rounds(count: Int, language: Language = :perfect, cast: [Player] = trio) {
  for _ in 0..count {
    vote = make_sky(language, cast)
    for villager in on_side(cast, :villagers) { _ = send_briefly(villager.name, vote) }
  }
}

// Returns what the server prints as it exits, after a game that `play` has to finish.
pub fn printed_ending(exits_within: Duration = 4s, play: fn()) -> Text {
  since = checkpoint()
  play()
  wait(exits_within)
  expect since.exit_codes() == [0]
  since.output()
}

// Stops the server by a signal, and returns what it prints.
pub fn shut_down() -> Text { printed_ending(exits_within: 0s, () => send_sigterm()) }

// Hangs the cast up, and starts the server afresh.
pub fn restart(cast: [Player]) {
  for player in cast { close(player.name) }
  start([])
}

// For each round that an ending lists, its message and how many parts got through.
pub fn listed_rounds(ending: Str) -> List<Str> {
  ending.lines().filter(line => line.ends_with("/3")).filter_map(line => line.cut_text("]  ").1)
}
