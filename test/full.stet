// Fills the server with idle strangers, and checks that a player can still rejoin. A simulated
// server is never full, so this needs real sockets. Free ports begin at PORT.
import net
import settings
import tasks
import ./client { join }

// The listener only counts a connection as idle after five seconds.
const time_to_go_idle = 7s

// A stranger can fall silent before, within or after a first line, or within a later one.
const last_words: List<Text> = ["", "jo", "join\n", "join\njo"]

// Each stranger sends `text`, and then falls silent.
fn rejoin_among_strangers(port: net.Port, text: Str) {
  server = client.start_server(port)
  var cirrus = join(port, "clouds"), ada = join(port, "villagers"), bram = join(port, "villagers")
  cirrus.type_line("start")
  _ = ada.read_until("come back with: ")
  rejoin_line = ada.read_until("\n")

  _crowd = List.filled_by(256, _ => {
    stranger = client.connect(port)
    stranger.socket.add(text.bytes)
    stranger
  })

  _ = tasks.sleep(time_to_go_idle)
  var again = client.connect(port)
  if again.read_until("\n") == "! The server is full." { panic("strangers kept a player out") }
  again.type_line(rejoin_line)

  // The players were idle for longest, but none of them was dropped to make room.
  if bram.read_until("Ada is back.").contains("has left") { panic("a player was dropped") }
  cirrus.type_line("say hello")
  _ = cirrus.read_until("<Cirrus> hello")
  _ = take server  // This kills it.
}

fn main() {
  port = settings.port("PORT") else panic("PORT isn't set")
  _ = tasks.map_index(last_words.size, at => {
    rejoin_among_strangers(net.Port(Int(port) + at), last_words[at])
  })
}
