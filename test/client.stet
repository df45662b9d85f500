// Starts the built server for a script, and plays a line client. The program's path is in PROGRAM.
import exec
import net

// Returns once it's listening. It gets few file descriptors, so under 256 connections fill it.
pub fn start_server(port: net.Port) -> exec.Child {
  program = Env.get("PROGRAM") else panic("PROGRAM isn't set")
  script = `ulimit -n 256 && exec "$0" --listen "$1"`
  command = exec.any_program("sh", ["-c", script, "{program}", "127.0.0.1:{port}"])
  :started(server) = exec.start(command, exec.Start { output: :pipe, error: :inherit })
    else panic("the server didn't start")
  output = Exec.stream(server, :output) else panic("the server has no output")
  if output.next() is none { panic("the server didn't start") }
  server
}

// `unread` has arrived, but hasn't been waited for yet.
pub type Player { pub socket: net.Conn, unread: Text = "" }

pub fn Player.type_line(self, line: Str) { @socket.add("{line}\n".bytes) }

// Returns what comes before `wanted`, and skips past both.
pub fn Player.read_until(edit self, wanted: Str) -> Text {
  loop {
    heard = copy @unread
    if heard.cut_text(wanted) is (before, some(after)) {
      @unread = after
      return before
    }

    @unread.add((@socket.next() else panic("the connection ended too soon")).utf8_lossy())
  }
}

pub fn connect(port: net.Port) -> Player { Player { socket: net.connect("127.0.0.1", port) } }

pub fn join(port: net.Port, side: Str) -> Player {
  var player = connect(port)
  player.type_line("join {side}")
  _ = player.read_until("You are")
  player
}
