// Time running out on a turn, a vote, or a side that's gone or silent.
import server/scenarios { checkpoint, close, wait }
import ../main { with_server }
import ../wording
import ./kit {
  begin, brew, card, catch_up, listed_rounds, make_sky, play_rounds, printed_ending, quartet,
  receive, rejoin_line, send, send_briefly, trio,
}

fn let_time_run_out(times: Int, patience: Duration = 3m) {
  for _ in 0..times { wait(patience + 1s) }
}

// Lets time run out once more, and checks that all are told of the silence and get the ending,
// which the server prints as it exits. Returns that ending.
fn await_silent_ending(side: Str) -> Text {
  printed = printed_ending(exits_within: 0s, () => let_time_run_out(1))
  for player in trio {
    expect receive(player.name)
      == "The {side} have fallen silent, so the game ends here.\n{printed}{wording.farewell}\n"
  }

  printed
}

test "each turn and each vote gets three minutes, which talk doesn't extend" with scenarios {
  with_server(() => {
    _ = begin(quartet)
    wait(170s)
    expect send("cirrus", "rain\n").contains("Nimbus is next.")
    wait(170s)
    expect send("nimbus", "say hmm\n").ends_with("<Nimbus> hmm\n")
    wait(15s)
    expect receive("cirrus").contains("Nimbus has drifted off")
    expect receive("ada") == ""

    brew([:fog, :fog, :fog], quartet)
    _ = send("ada", "vote hide sheep hill\n")
    wait(170s)
    close("nimbus")
    expect receive("ada") == ""
    wait(15s)
    expect receive("ada").starts_with("Time is up")
  })
}

test "a tied vote ends on time, though the village empties and fills again" with scenarios {
  with_server(() => {
    told = begin(quartet)
    brew([:rain, :fog, :sun, :sun], quartet)
    _ = send("ada", "vote hide sheep hill\n")
    _ = send("bram", "vote hide apples hill\n")
    wait(170s)
    for name in ["ada", "bram"] { close(name) }
    _ = send("again", rejoin_line(told["ada"]))
    wait(15s)
    expect receive("again").starts_with("Time is up")
  })
}

test "the game ends three minutes after the last cloud has gone" with scenarios {
  with_server(() => {
    _ = begin(quartet)
    since = checkpoint()
    close("nimbus")
    wait(170s)
    close("cirrus")
    wait(170s)
    expect receive("ada") == ""
    wait(20s)
    expect receive("ada").starts_with("The clouds have all gone")
    expect since.exit_codes() == [0]
    expect since.output().contains("Came up too seldom to tell: gather")
  })
}

test "silent clouds end the game the tenth time, however much the villagers talk" with scenarios {
  with_server(() => {
    _ = begin(trio)
    for _ in 0..9 {
      let_time_run_out(1)
      for heard in [send("ada", "say Hello?\n"), receive("bram")] {
        expect heard == "<Ada> Hello?\n"
      }
    }

    expect receive("cirrus").count("Cirrus has drifted off") == 9
    expect await_silent_ending("clouds").contains("No round has been finished.")
  })
}

test "a cloud's talk or rejoining restarts the count, but nothing else that's typed does"
    with scenarios {
  with_server(() => {
    told = begin(trio)
    let_time_run_out(9)
    if each(true, false) {
      _ = send("cirrus", "say thinking\n")
    } else {
      close("cirrus")
      _ = send("cirrus", rejoin_line(told["cirrus"]))
    }

    let_time_run_out(3)
    _ = send("cirrus", "look\nhistory\ndictionary\nhelp\nsay\nmore\n{rejoin_line(told["cirrus"])}")
    _ = send("stranger", "rejoin 00\n")
    let_time_run_out(6)
    expect receive("ada") == "" and receive("bram") == ""
    _ = receive("cirrus")
    _ = await_silent_ending("clouds")
  })
}

test "one cloud of seven who answers keeps a game going to its last test" with scenarios {
  with_server(patience: 2s, () => {
    for at in 0..7 { _ = send_briefly("cloud-{at}", "join clouds\n") }
    _ = send_briefly("ada", "join villagers\nstart\n")
    printed = printed_ending(exits_within: 8s, () => {
      for round in 1..=12 {
        for slot in 0..4 {
          if (round, slot) != (1, 0) { wait(13s) }
          _ = send_briefly("cloud-0", "sun\n")
        }

        _ = send_briefly("ada", "vote {card(round).message.text()}\n")
      }
    })

    expect printed.contains("Tests understood: 6 of 6.")
  })
}

test "silent villagers get ten times of their own, whatever the clouds used up" with scenarios {
  with_server(() => {
    _ = begin(trio)
    play_rounds(1)
    _ = send("cirrus", "sun\n".repeat(3))
    let_time_run_out(9)
    _ = send("cirrus", "sun\n")
    catch_up()

    let_time_run_out(9)
    for name in ["ada", "bram"] {
      expect receive(name) == "{wording.report(:no_votes_yet, :ada)}\n".repeat(9)
    }

    expect receive("cirrus") == ""
    expect listed_rounds(await_silent_ending("villagers")).size == 1
  })
}

test "a vote that's cast after nine silences stands" with scenarios {
  with_server(() => {
    _ = begin(trio)
    _ = make_sky()
    let_time_run_out(9)
    _ = send("ada", "vote hide sheep hill\n")
    catch_up()
    let_time_run_out(1)
    for player in trio {
      heard = receive(player.name)
      expect heard.starts_with("Time is up, so the leading vote stands.\n")
        == (player.side == :villagers)
      expect heard.contains(
        "The village chose: hide the sheep at the hill. Nothing got through.\n\n== Round 2 of 12"
      )
    }
  })
}

test "a cloud who hangs up after nine silences gets a whole wait, and a visitor sees none of it"
    with scenarios {
  // Ten waits of three minutes outlast the half hour for which a visitor may be silent.
  (patience, last_words) = each(
    (1m, "\nThe game is over. Fair weather to you.\n"),
    (3m, "! You were silent for too long.\n"),
  )
  with_server(patience: patience, () => {
    _ = begin(trio)
    welcome = receive("visitor")
    expect welcome == "{wording.welcome}\n"
    expect welcome.ends_with("Type join, join clouds or join villagers. Type help for the rules.\n")

    let_time_run_out(9, patience)
    wait(patience / 2)
    expect receive("cirrus").count("Cirrus has drifted off") == 9
    close("cirrus")
    wait(patience - 2s)
    expect receive("ada") == ""
    printed = printed_ending(() => wait(2s))
    for name in ["ada", "bram"] {
      expect receive(name)
        == "The clouds have all gone, so the game ends here.\n{printed}{wording.farewell}\n"
    }

    expect receive("visitor") == last_words
  })
}
