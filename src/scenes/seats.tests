// Taking seats, and starting a game.
import tasks
import server/scenarios { close, write_bytes }
import ../main { with_server }
import ../wording
import ./kit { begin, brew, quartet, receive, rejoin_advice, send }

test "players take seats, change sides and leave" with scenarios {
  with_server(() => {
    expect receive("a") == "{wording.welcome}\n"
    expect send("a", "join\r\n").lines() == [
      "You are Cirrus, one of the clouds. When everyone is here, anyone may type start.",
      "Clouds: Cirrus. Villagers: nobody.",
    ]
    expect send("b", "join clouds\n").contains("You are Nimbus")
    expect send("b", "join villagers\n").contains("You are Ada")
    close("b")
    expect receive("a").lines() == [
      "Clouds: Cirrus, Nimbus. Villagers: nobody.",
      "Clouds: Cirrus. Villagers: Ada.",
      "Clouds: Cirrus. Villagers: nobody.",
    ]
    expect write_bytes("a", "quit\n", 1s).is_closed()
  })
}

test "a plain join goes to the smaller side, or else to the clouds" with scenarios {
  with_server(() => {
    for player in quartet {
      expect send(player.name, "join\n").contains("You are {player.title},")
    }
  })
}

test "of ten who join at once, eight get seats, each with a name of its own" with scenarios {
  with_server(() => {
    replies = simulate(only: [], () => tasks.map_index(10, i => send("client-{i}", "join\n")))
    names = replies.flat_map(reply => {
      reply.lines().filter(line => line.starts_with("You are")).map(line => "{line}")
    })

    expect names.size == 8 and Set.of(names).size == 8
    expect replies.count(reply => reply.contains("There's no room")) == 2
  })
}

test "an eighth cloud is refused, and keeps the seat that she has" with scenarios {
  no_room = "! There's no room there. A game has at most eight players, and seven on a side.\n"
  clouds = List.filled_by(7, at => "cloud-{at}")
  with_server(() => {
    for name in clouds { _ = send(name, "join clouds\n") }
    expect send("ada", "join clouds\n") == "{wording.welcome}\n{no_room}"
    expect send("ada", "join\n").starts_with("You are Ada,")

    for name in clouds { _ = receive(name) }
    expect send("ada", "join clouds\n") == no_room
    for name in clouds { expect receive(name) == "" }
    expect send("ada", "start\n").contains("== Round 1 of 12")
  })
}

test "a game can't start short of players, or be joined once it has" with scenarios {
  with_server(() => {
    expect send("cirrus", "start\n").ends_with("! You don't have a seat. Type join.\n")
    expect send("cirrus", "join\nstart\n").contains("! A game needs three to eight players")
    expect send("cirrus", "rain\n").starts_with("! The game hasn't started.")
    _ = begin(quartet)
    expect send("cirrus", "join villagers\n") == "! The game has already started.\n"
    expect send("late", "join\n").ends_with(rejoin_advice)
    brew([:rain, :fog, :sun, :sun], quartet)
    expect receive("late") == ""
  })
}
