// Lines that are mistyped, long or slow, and clients that fall silent or stop reading.
import server/scenarios { wait, write_bytes }
import ../main { with_server }
import ./kit { begin, brew, quartet, receive, send }

test "a mistyped, empty or endless line doesn't close the connection" with scenarios {
  with_server(() => {
    _ = receive("a")
    expect send("a", "jion\n") == "! That isn't a command. Type help for the list.\n"
    expect send("a", " \n") == ""
    expect send("a", "{"x".repeat(5000)}\n") == "! That line is too long.\n"
    expect send("a", "join\n").starts_with("You are Cirrus")
  })
}

test "a villager who's partway through too long a line still sees the sky" with scenarios {
  with_server(() => {
    _ = begin(quartet)
    _ = send("ada", "say {"x".repeat(2000)}")
    brew([:rain, :fog, :sun, :sun], quartet)
    expect receive("ada").contains("What does it mean?")
  })
}

test "news arrives wherever a line pauses, and the line still gets its one answer" with scenarios {
  size = each(7, 1023, 1024, 1025, 1031, 2048, 2049, 70_000)
  line = "history".pad_start(size) + each("\n", "\r\n")
  pause_at = each(1, size / 2, size - 1, line.size - 1)
  answer = if size <= 1024 { "No round has been finished." } else { "! That line is too long." }
  with_server(() => {
    _ = begin(quartet)
    expect send("ada", line[..pause_at]) == ""
    _ = send("bram", "say hello\n")
    expect receive("ada") == "<Bram> hello\n"
    expect send("ada", "{line[pause_at..]}say hi\n") == "{answer}\n<Ada> hi\n"
  })
}

test "a player who stops reading is dropped, and the others play on" with scenarios {
  with_server(() => {
    _ = begin(quartet)
    for _ in 0..10 { _ = send("ada", "say {"x".repeat(1000)}\n".repeat(20)) }
    expect receive("bram").ends_with("! You fell too far behind.\n")
    expect send("ada", "say hi\n") == "Bram has left.\n<Ada> hi\n"
  })
}

test "a silent player keeps their seat, but a silent stranger is dropped" with scenarios {
  with_server(() => {
    _ = send("player", "join\n")
    _ = receive("stranger")
    wait(31m)
    expect receive("stranger") == "! You were silent for too long.\n"
    expect not write_bytes("player", "", 1s).is_closed()
  })
}
