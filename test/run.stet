// Plays a whole game of eight on real sockets, beside a crowd with no seats, and checks that the
// server prints the dictionary and exits. The program's path is in PROGRAM, and a free port in
// PORT.
import exec
import net
import settings

const signs: List<Text> = ["rain", "fog", "thunder"]

const words: List<Text> = [
  "gather", "hide", "guard", "sheep", "apples", "lanterns", "river", "hill", "market",
]

// `unread` has arrived, but hasn't been waited for yet.
type Player { socket: net.Conn, unread: Text = "" }

fn Player.type_line(self, line: Str) { @socket.add("{line}\n".bytes) }

// Returns what comes before `wanted`, and skips past both.
fn Player.read_until(edit self, wanted: Str) -> Text {
  loop {
    heard = copy @unread
    if heard.cut_text(wanted) is (before, some(after)) {
      @unread = after
      return before
    }

    @unread.add((@socket.next() else panic("the connection ended too soon")).utf8_lossy())
  }
}

fn join(port: net.Port, side: Str) -> Player {
  var player = Player { socket: net.connect("127.0.0.1", port) }
  player.type_line("join {side}")
  _ = player.read_until("You are")
  player
}

fn play_round(edit clouds: [Player], edit villagers: [Player]) {
  _ = clouds[0].read_until("Tell the village: ")
  secret = clouds[0].read_until(".")
  parts = secret.words().filter_map(word => words.find(word))
  for slot, sign in parts.map(part => signs[part % 3]) + ["sun"] {
    _ = clouds[slot].read_until("Your turn")
    clouds[slot].type_line("say {"z".repeat(1020)}")
    clouds[slot].type_line(sign)
  }

  for edit villager in villagers {
    if villager.read_until("What does it mean?").contains("zzz") {
      panic("a villager heard a cloud")
    }

    villager.type_line("vote {secret}")
  }
}

fn main() {
  program = Env.get("PROGRAM") else panic("PROGRAM isn't set")
  port = settings.port("PORT") else panic("PORT isn't set")
  command = exec.any_program(program, ["--listen", "127.0.0.1:{port}"])
  :started(server) = exec.start(command, exec.Start { output: :pipe, error: :inherit })
    else panic("the server didn't start")
  output = Exec.stream(server, :output) else panic("the server has no output")
  if output.next() is none { panic("the server didn't start") }

  var crowd = List.filled_by(100, _ => Player { socket: net.connect("127.0.0.1", port) })
  var clouds = List.filled_by(4, _ => join(port, "clouds"))
  var villagers = List.filled_by(4, _ => join(port, "villagers"))
  clouds[0].type_line("start")
  for _ in 0..12 { play_round(edit clouds, edit villagers) }

  dictionary = villagers[0].read_until("The game is over").cut_text("== The dictionary").1
    else panic("the players weren't sent a dictionary")
  if dictionary.count(" place = ") != 9 { panic("the language wasn't found") }
  for edit stranger in crowd {
    if stranger.read_until("The game is over").contains("Round") {
      panic("a stranger saw the game")
    }
  }

  var printed = ""
  while output.next() is some(bytes) { printed.add(bytes.utf8_lossy()) }
  if not printed.contains(dictionary.trim()) { panic("the dictionary wasn't printed") }
  if exec.wait_for_end(server) is not :exited(0) { panic("the server didn't exit cleanly") }
}
