// These tests run the real main on a simulated network and clock.
import tasks
import server/scenarios { checkpoint, close, send_sigterm, write_bytes }
import ./wording

fn with_server(scenario: fn()) {
  scenarios.run(main, settings: ["--listen", "127.0.0.1:8090"], scenario)
}

// Sends text on the named connection, which stays open, and returns what arrives within a second.
fn send(connection: Str, text: Str) -> Text {
  write_bytes(connection, text, 1s).bytes().utf8_lossy()
}

fn receive(connection: Str) -> Text { send(connection, "") }

test "players take seats, change sides and leave" with scenarios {
  with_server(() => {
    expect receive("a") == "{wording.welcome}\n"
    expect send("a", "join\r\n")
      == "You are Cirrus, one of the clouds.\nClouds: Cirrus. Villagers: nobody.\n"
    expect send("b", "join clouds\n").contains("You are Nimbus")
    expect send("b", "join villagers\n").contains("You are Ada")
    close("b")
    expect receive("a").lines() == [
      "Clouds: Cirrus, Nimbus. Villagers: nobody.",
      "Clouds: Cirrus. Villagers: Ada.",
      "Clouds: Cirrus. Villagers: nobody.",
    ]
    expect write_bytes("a", "quit\n", 1s).is_closed()
  })
}

test "a mistyped, empty or endless line doesn't close the connection" with scenarios {
  with_server(() => {
    _ = receive("a")
    expect send("a", "jion\n") == "! That isn't a command. Type help for the list.\n"
    expect send("a", " \n") == ""
    expect send("a", "{"x".repeat(5000)}\n") == "! That line is too long.\n"
    expect send("a", "join\n").starts_with("You are Cirrus")
  })
}

test "of ten who join at once, eight get seats, each with a name of its own" with scenarios {
  with_server(() => {
    replies = simulate(only: [], () => tasks.map_index(10, i => send("client-{i}", "join\n")))
    names = replies.flat_map(reply => {
      reply.lines().filter(line => line.starts_with("You are")).map(line => "{line}")
    })

    expect names.size == 8 and Set.of(names).size == 8
    expect replies.count(reply => reply.contains("There's no room")) == 2
  })
}

test "a shutdown doesn't wait for an idle player" with scenarios {
  with_server(() => {
    _ = send("a", "join\n")
    since = checkpoint()
    send_sigterm()
    expect since.exit_codes() == [0]
    expect receive("a") == "! The server is shutting down.\n"
  })
}
