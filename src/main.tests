// How the server starts and stops. The other scenes are in scenes/, by subject.
import server/scenarios {
  CommandResult, checkpoint, close, run_command, send_sigterm, wait, write_bytes,
}
import ./message { Thing }
import ./scenes/kit {
  begin, brew, card, listed_rounds, play_rounds, printed_ending, quartet, receive, restart, send,
  send_briefly, shut_down,
}
import ./wording

pub fn settings(seed: Int?, patience: Duration?) -> List<Text> {
  var flags: List<Text> = ["--listen", "127.0.0.1:8090"]
  if seed is some(number) { flags += ["--seed", "{number}"] }
  if patience is some(time) { flags += ["--patience", "{time}"] }
  flags
}

pub fn with_server(seed: Int? = 7, patience: Duration? = none, scene: fn()) {
  scenarios.run(main, settings: settings(seed, patience), scene)
}

type Villager = ada | bram
type Play = whole_sky | votes(Villager, Thing) | leaves(Villager) | pauses
type Plays = List<Play> where it.size <= 12

test "a bad or missing flag stops the server before it listens" with scenarios {
  scenarios.run(main, autostart: false, () => {
    expect run_command(settings(seed: 7, patience: 500ms).join(" "))
      == CommandResult { exit_code: 2, stderr: "error: --patience: has to be at least 1s\n" }
    expect run_command("--seed 7")
      == CommandResult { exit_code: 2, stderr: "error: --listen is needed\n" }
  })
}

test "without a seed, games don't all begin with the same message" with scenarios {
  with_server(seed: none, () => {
    var messages = Set<Text>()
    for _ in 0..6 {
      messages.add(
        begin(quartet)["cirrus"].cut_text("Tell the village: ").1 else panic("no message")
      )
      restart(quartet)
    }

    expect messages.size > 1
  })
}

test "the server ends by printing the dictionary that the players were sent" with scenarios {
  with_server(() => {
    var sent = ""
    printed = printed_ending(exits_within: 3s, () => {
      _ = begin(quartet)
      play_rounds(12, cast: quartet)
      last = write_bytes("cirrus", "", 1s)
      expect last.is_closed()
      expect receive("late").ends_with("{wording.farewell}\n")
      sent = last.bytes().utf8_lossy()
    })

    expect sent.ends_with("{printed}{wording.farewell}\n")
    expect printed.contains("Tests understood: 6 of 6. Parts understood: 18 of 18.")
    expect printed.count(" = ") == 9
    listed = listed_rounds(printed)
    for round in 1..=12 {
      expect listed[round - 1].starts_with(card(round).message.text())
    }

    numbers =
      List.filled_by(12, at => at + 1).filter(round => card(round).message.action == :gather)
    n = numbers.size
    expect printed.contains("""
      rain in first place = GATHER
          in {n} of {n} skies with that sign, and {n} of {n} messages with "gather"
          rounds {numbers.map(round => "{round}").join(", ")}; understood in {n}
      """)
  })
}

test "a shutdown doesn't wait for an idle player" with scenarios {
  with_server(() => {
    _ = send("a", "join\n")
    _ = shut_down()
    expect receive("a") == "! The server is shutting down.\n"
  })
}

test "a shutdown during a game prints the dictionary so far" with scenarios {
  with_server(() => {
    _ = begin(quartet)
    play_rounds(6, cast: quartet)
    printed = shut_down()
    expect printed.contains("The game ended before its first test.")
    expect printed.contains("fog in first place = HIDE, perhaps")
  })
}

test "a shutdown during a vote doesn't settle it" with scenarios {
  with_server(() => {
    _ = begin(quartet)
    brew([:rain, :fog, :sun, :sun], quartet)
    _ = send("ada", "vote hide sheep hill\n")
    expect shut_down().contains("No round has been finished.")
  })
}

// A half-typed line keeps its connection open well into the shutdown, so time can run out there.
test "whenever the server is stopped, it counts just the rounds that were seen to end" (
  plays: Plays,
  still_typing: Villager?,
) with scenarios {
  with_server(seed: none, patience: 3s, () => {
    _ = begin(quartet)
    close("nimbus")
    since = checkpoint()
    var seen = ""
    for play in [Play.whole_sky] + plays {
      match play {
        :whole_sky => seen += send_briefly("cirrus", "rain\n".repeat(4))
        :votes(villager, thing) => _ = send_briefly(villager.name, "vote hide {thing} hill\n")
        :leaves(villager) => _ = send_briefly(villager.name, "quit\n")
        :pauses => wait(2s)
      }
    }

    if still_typing is some(villager) { _ = send_briefly(villager.name, "say Wai") }
    if since.exit_codes().is_empty() { send_sigterm() }  // A deserted game ends by itself.
    seen += receive("cirrus")
    expect since.exit_codes() == [0]
    expect listed_rounds(since.output()).size == seen.count("The village chose")
  })
}
