// Keys, and taking a seat back.
import codec
import tasks
import server/scenarios { close, write_bytes }
import ../main { with_server }
import ../wording
import ./kit { begin, card, quartet, receive, rejoin_advice, rejoin_line, restart, send, trio }

const key_advice = "! Type rejoin KEY, with the key that you were given at the start.\n"
const say_advice = "! Type say WORDS to talk to your own side.\n"

test "each player is given one key, which is for their own seat" with scenarios {
  with_server(() => {
    for name, told in begin(quartet) {
      expect told.count("rejoin") == 1
      expect send("new-{name}", rejoin_line(told)).lower_ascii().contains("\n{name} is back.\n")
    }
  })
}

test "a key is 32 hex digits, and the same deal never gives the same one" with scenarios {
  with_server(() => {
    var keys = Set<Text>()
    for _ in 0..2 {
      for _, told in begin(quartet) { keys.add(rejoin_line(told).trim().trim_prefix("rejoin ")) }
      restart(quartet)
    }

    expect keys.size == 8 and keys.all(key => codec.from_hex(key)?.size == 16)
  })
}

test "a player who drops out comes back with their key, unseen by the other side" with scenarios {
  with_server(() => {
    told = begin(quartet)
    close("cirrus")
    expect receive("nimbus").starts_with("Cirrus has left.\n")
    expect send("nimbus", "fog\n").contains("Your turn")

    back = send("again", rejoin_line(told["cirrus"]))
    expect back.contains("Cirrus is back.") and back.contains(card(1).message.text())
    expect back.contains("[ fog ")
    _ = send("nimbus", "fog\n")
    expect send("again", "rain\n").contains("[ fog      | fog      | rain ")
    expect receive("ada") == ""
  })
}

test "a key takes over from a stale connection, but a wrong key gets nothing" with scenarios {
  with_server(() => {
    told = begin(quartet)
    expect send("ada", rejoin_line(told["cirrus"])) == "! You already have a seat.\n"
    guess = write_bytes("thief", "rejoin {"0".repeat(32)}\nlook\n", 1s)
    expect guess.bytes() == "{wording.welcome}\n! That key doesn't belong to a seat.\n"
    expect guess.is_closed()

    expect send("again", rejoin_line(told["cirrus"])).contains("Your turn")
    expect write_bytes("cirrus", "", 1s).is_closed()
    expect receive("nimbus") == "Cirrus is back.\n"
    expect send("again", "rain\n").contains("Nimbus is next.")
  })
}

test "of several who use one key at once, one keeps the seat" with scenarios {
  with_server(() => {
    line = rejoin_line(begin(quartet)["ada"])
    _ = simulate(only: [], () => tasks.map_index(3, i => send("copy-{i}", line)))
    _ = send("bram", "say hello\n")
    expect ["ada", "copy-0", "copy-1", "copy-2"].count(name => receive(name).contains("hello")) == 1
  })
}

test "a connection that has just lost its seat can't take it back as it closes" with scenarios {
  with_server(() => {
    line = rejoin_line(begin(quartet)["ada"])
    _ = receive("again")
    _ = simulate(only: [], () => tasks.map(["again", "ada"], name => send(name, line)))
    _ = send("bram", "say hello\n")
    expect receive("again") == "<Bram> hello\n"
  })
}

test "a player who lost their connection is led back to their seat" with scenarios {
  with_server(() => {
    _ = receive("visitor")
    expect send("visitor", "look\n") == "! You don't have a seat. Type join.\n"

    told = begin(trio)
    close("cirrus")
    _ = receive("cirrus")
    expect send("cirrus", "look\nrain\njoin\nstart\n") == rejoin_advice.repeat(4)
    expect send("cirrus", "rejoin\nrejoin a b\n") == key_advice.repeat(2)
    expect send("cirrus", rejoin_line(told["cirrus"])).starts_with("Cirrus is back.\n")
    expect send("cirrus", "say\n") == say_advice
    expect send("cirrus", "join\nstart\n") == "! The game has already started.\n".repeat(2)
    expect receive("ada") == "" and receive("bram") == ""
  })
}

test "a bare rejoin or say gets its advice, with or without a seat or a game" with scenarios {
  with_server(() => {
    if each(true, false) { _ = begin(trio) } else { _ = send("ada", "join\n") }
    for name in ["ada", "visitor"] {
      _ = receive(name)
      expect send(name, "rejoin\n SAY  \nrejoin a b\n") == key_advice + say_advice + key_advice
    }
  })
}
