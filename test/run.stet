// Plays a whole game of eight on real sockets, beside a crowd with no seats, and checks that the
// server prints the dictionary and exits. A free port is in PORT.
import exec
import settings
import ./client { Player, join }

const signs: List<Text> = ["rain", "fog", "thunder"]

const words: List<Text> = [
  "gather", "hide", "guard", "sheep", "apples", "lanterns", "river", "hill", "market",
]

fn play_round(edit clouds: [Player], edit villagers: [Player]) {
  _ = clouds[0].read_until("Tell the village: ")
  secret = clouds[0].read_until(".")
  parts = secret.words().filter_map(word => words.find(word))
  for slot, sign in parts.map(part => signs[part % 3]) + ["sun"] {
    _ = clouds[slot].read_until("Your turn")
    clouds[slot].type_line("say {"z".repeat(1020)}")
    clouds[slot].type_line(sign)
  }

  for edit villager in villagers {
    if villager.read_until("What does it mean?").contains("zzz") {
      panic("a villager heard a cloud")
    }

    villager.type_line("vote {secret}")
  }
}

fn main() {
  port = settings.port("PORT") else panic("PORT isn't set")
  server = client.start_server(port)
  var crowd = List.filled_by(100, _ => client.connect(port))
  var clouds = List.filled_by(4, _ => join(port, "clouds"))
  var villagers = List.filled_by(4, _ => join(port, "villagers"))
  clouds[0].type_line("start")
  for _ in 0..12 { play_round(edit clouds, edit villagers) }

  dictionary = villagers[0].read_until("The game is over").cut_text("== The dictionary").1
    else panic("the players weren't sent a dictionary")
  if dictionary.count(" place = ") != 9 { panic("the language wasn't found") }
  for edit stranger in crowd {
    if stranger.read_until("The game is over").contains("Round") {
      panic("a stranger saw the game")
    }
  }

  output = Exec.stream(server, :output) else panic("the server has no output")
  var printed = ""
  while output.next() is some(bytes) { printed.add(bytes.utf8_lossy()) }
  if not printed.contains(dictionary.trim()) { panic("the dictionary wasn't printed") }
  if exec.wait_for_end(server) is not :exited(0) { panic("the server didn't exit cleanly") }
}
