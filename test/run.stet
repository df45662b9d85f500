// Runs the built server on real sockets. The program's path is in PROGRAM, and a free port in PORT.
import exec
import net
import settings

fn main() {
  program = Env.get("PROGRAM") else panic("PROGRAM isn't set")
  port = settings.port("PORT") else panic("PORT isn't set")
  command = exec.any_program(program, ["--listen", "127.0.0.1:{port}"])
  :started(server) = exec.start(command, exec.Start { output: :pipe, error: :inherit })
    else panic("the server didn't start")
  if Exec.stream(server, :output)?.next() is none { panic("the server didn't start") }

  client = net.connect("127.0.0.1", port)
  client.add("join\n".bytes)
  _ = read_until(client, "You are Cirrus")

  if exec.stop(server, :term, 10s) is not :exited(0) { panic("the server didn't stop cleanly") }
}

// Returns all that arrives until `wanted` has.
fn read_until(client: net.Conn, wanted: Str) -> Text {
  var heard = ""
  while not heard.contains(wanted) {
    heard.add((client.next() else panic("the connection ended too soon")).utf8_lossy())
  }

  heard
}
