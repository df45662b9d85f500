// Plays the shortest and the longest game of eight on real sockets, beside a crowd with no seats,
// and checks that the server prints the dictionary and exits. Free ports begin at PORT.
import exec
import net
import settings
import ./client { Player, join }

const signs: List<Text> = ["rain", "fog", "thunder"]

const words: List<Text> = [
  "gather", "hide", "guard", "sheep", "apples", "lanterns", "river", "hill", "market",
]

fn play_round(edit clouds: [Player], edit villagers: [Player]) {
  _ = clouds[0].read_until("Tell the village: ")
  secret = clouds[0].read_until(".")
  parts = secret.words().filter_map(word => words.find(word))
  for slot, sign in parts.map(part => signs[part % 3]) + ["sun"] {
    _ = clouds[slot].read_until("Your turn")
    clouds[slot].type_line("say {"z".repeat(1020)}")
    clouds[slot].type_line(sign)
  }

  for edit villager in villagers {
    if villager.read_until("What does it mean?").contains("zzz") {
      panic("a villager heard a cloud")
    }

    villager.type_line("vote {secret}")
  }
}

fn play_game(port: net.Port, rounds: Int) {
  server = client.start_server(port)
  var crowd = List.filled_by(100, _ => client.connect(port))
  var clouds = List.filled_by(4, _ => join(port, "clouds"))
  var villagers = List.filled_by(4, _ => join(port, "villagers"))
  clouds[0].type_line("start")
  for round in 1..=rounds {
    for edit villager in villagers {
      _ = villager.read_until("== Round {round} of")
      if round <= rounds - 12 { villager.type_line("more") }
      if round > 2 {
        villager.type_line("dictionary from 2")
        _ = villager.read_until("Counted from round 2 to round {round - 1}.")
      }
    }

    play_round(edit clouds, edit villagers)
  }

  dictionary = villagers[0].read_until("The game is over").cut_text("== The dictionary").1
    else panic("the players weren't sent a dictionary")
  if dictionary.count(" place = ") != 9 { panic("the language wasn't found") }
  for edit stranger in crowd {
    if stranger.read_until("The game is over").contains("Round") {
      panic("a stranger saw the game")
    }
  }

  output = Exec.stream(server, :output) else panic("the server has no output")
  var printed = ""
  while output.next() is some(bytes) { printed.add(bytes.utf8_lossy()) }
  if not printed.contains(dictionary.trim()) { panic("the dictionary wasn't printed") }
  if exec.wait_for_end(server) is not :exited(0) { panic("the server didn't exit cleanly") }
}

fn main() {
  port = settings.port("PORT") else panic("PORT isn't set")
  play_game(port, rounds: 12)
  play_game(net.Port(Int(port) + 1), rounds: 24)
}
