// These tests run the real main on a simulated network and clock.
import server/scenarios { checkpoint, close, kill, send_sigterm, start, wait, write_bytes }
import ./deck
import ./message { Thing }
import ./scenes/kit {
  begin, both_send, brew, card, listed_rounds, play_rounds, printed_ending, quartet, receive,
  rejoin_advice, rejoin_line, restart, send, send_briefly, shut_down,
}
import ./weather { Weather }
import ./wording

pub fn settings(seed: Int?, patience: Duration?) -> List<Text> {
  var flags: List<Text> = ["--listen", "127.0.0.1:8090"]
  if seed is some(number) { flags += ["--seed", "{number}"] }
  if patience is some(time) { flags += ["--patience", "{time}"] }
  flags
}

pub fn with_server(seed: Int? = 7, patience: Duration? = none, scene: fn()) {
  scenarios.run(main, settings: settings(seed, patience), scene)
}

type Villager = ada | bram
type Play = whole_sky | votes(Villager, Thing) | leaves(Villager) | pauses
type Plays = List<Play> where it.size <= 12

// These seeds deal the same first round, and then different messages under the same wind.
const twin_seeds: [Int; 2] = [103, 138]

type Outsider = ada | bram | stranger

table Probe      | line: Str {
  look           | "look"
  history        | "history"
  more           | "more"
  enough         | "enough"
  ready          | "ready"
  unready        | "unready"
  dictionary     | "dictionary"
  from_finished  | "dictionary from 1"
  from_in_play   | "dictionary from 2"
  help           | "help"
  talk           | "say Any ideas?"
  right_in_one   | "vote gather the lanterns at the river"
  right_in_other | "vote guard the apples at the hill"
  half_a_vote    | "vote gather"
  sign           | "hail"
  join           | "join clouds"
  start          | "start"
  wrong_key      | "rejoin 00"
  quit           | "quit"
}

type Step = types(Outsider, Probe) | hangs_up(Outsider) | uses_adas_key(Outsider) | time_passes
type Steps = List<Step> where it.size <= 5

// Returns what has arrived on each outsider's connection.
fn hear_outsiders() -> List<Text> {
  Outsider.all.map(outsider => send_briefly(outsider.name, ""))
}

// Plays round 2 of one twin, with steps under an empty, a half-made and a finished sky. In the
// second twin, the clouds also make another sign where the wind hits, and as much noise as they
// can. Returns all that outsiders are sent, but for their random keys, until the round is revealed.
fn watch_twin(twin: Int, stages: [[Step]]) -> List<Text> {
  for name in quartet.map(player => player.name) + ["stranger"] {
    _ = send_briefly(name, "")  // Only an open connection can be closed.
    close(name)
  }

  start(settings(seed: twin_seeds[twin], patience: 30s))
  told = begin(quartet)
  var heard = ["ada", "bram"].map(name => told[name].replace(rejoin_line(told[name]), ""))
  brew([:rain, :fog, :sun, :sun], quartet)
  for name in ["ada", "bram"] { heard.push(send(name, "vote hide sheep hill\n")) }
  heard.append(hear_outsiders())

  signs: List<List<Text>> = [
    [],
    ["snow", "fog", if twin == 0 { "hail" } else { "thunder" }],
    ["sun"],
  ]
  noise = "say It's apples!\nvote hide sheep hill\nmore\nready\nlook\nhistory\ndictionary\nstart\njoin villagers\nsheep\n"
  for stage, steps in stages {
    for sign in signs[stage] {
      _ = send_briefly("cirrus", "")
      cloud = if send_briefly("cirrus", "look\n").contains("Your turn") {
        "cirrus"
      } else {
        "nimbus"
      }

      _ = send_briefly(cloud, "{sign}\n")
      heard.append(hear_outsiders())
    }

    for step in steps {
      earlier = heard.size
      if twin == 1 { close("nimbus") }
      _ = send_briefly("nimbus", if twin == 1 { rejoin_line(told["nimbus"]) + noise } else { "" })
      match step {
        :types(outsider, probe) => heard.push(send_briefly(outsider.name, "{probe.line}\n"))
        :hangs_up(outsider) => close(outsider.name)
        :uses_adas_key(outsider) =>
          heard.push(send_briefly(outsider.name, rejoin_line(told["ada"])))
        :time_passes => wait(31s)
      }

      heard.append(hear_outsiders())
      if send_briefly("cirrus", "").contains("== Round 3") {
        latest = heard.split_off(earlier)
        return heard + latest.map(text => "{text.cut_text("[ snow     | fog      | (").0}")
      }
    }
  }

  heard
}

test "a shutdown doesn't wait for an idle player" with scenarios {
  with_server(() => {
    _ = send("a", "join\n")
    _ = shut_down()
    expect receive("a") == "! The server is shutting down.\n"
  })
}

test "talk reaches the speaker's side, and nobody else" with scenarios {
  with_server(() => {
    expect send("cirrus", "join\nsay psst\n").contains("! The game hasn't started.")
    _ = begin(quartet)
    _ = receive("stranger")
    expect send("cirrus", "say Fog is sheep\n") == "<Cirrus> Fog is sheep\n"
    expect send("ada", "say Any ideas?\n") == "<Ada> Any ideas?\n"
    expect receive("nimbus") == "<Cirrus> Fog is sheep\n"
    expect receive("bram") == "<Ada> Any ideas?\n"
    expect receive("cirrus") == ""
    expect send("stranger", "say hi\nlook\nhistory\n") == rejoin_advice.repeat(3)
  })
}

test "look and history show the message to villagers only after their vote" with scenarios {
  with_server(() => {
    secret = card(1).message.text()
    _ = begin(quartet)
    brew([:rain, :fog, :sun, :sun], quartet)
    expect send("cirrus", "look\n").contains(secret)
    asked = send("ada", "look\nhistory\n")
    expect asked.contains("What does it mean?") and not asked.contains(secret)
    expect asked.ends_with("No round has been finished.\n")

    both_send("vote {secret}\n")
    expect send("bram", "history\n")
      == " 1 [ rain     | fog      | sun      | sun      ]  {secret.pad_end(33)}  3/3\n"
  })
}

test "neither look, history nor rejoining shows a villager the smeared sign" with scenarios {
  with_server(() => {
    told = begin(quartet)
    calm_rounds =
      deck.deal(7).cards.find_where(dealt => dealt.gust is not none) else panic("no wind")
    play_rounds(calm_rounds, cast: quartet)
    _ = receive("ada")

    gust = card(calm_rounds + 1).gust
    brew([0, 1, 2, 3].map(slot => if gust == slot { Weather.hail } else { Weather.snow }), quartet)
    heard = send("ada", "look\nhistory\n") + send("again", rejoin_line(told["ada"]))
    expect heard.count("~~~~") == 3 and heard.count("snow") == 9 and not heard.contains("hail")

    _ = send("bram", "vote hide sheep hill\n")
    expect send("again", "vote hide sheep hill\n").contains("(hail)")
  })
}

test "the server ends by printing the dictionary that the players were sent" with scenarios {
  with_server(() => {
    var sent = ""
    printed = printed_ending(exits_within: 3s, () => {
      _ = begin(quartet)
      play_rounds(12, cast: quartet)
      last = write_bytes("cirrus", "", 1s)
      expect last.is_closed()
      expect receive("late").ends_with("{wording.farewell}\n")
      sent = last.bytes().utf8_lossy()
    })

    expect sent.ends_with("{printed}{wording.farewell}\n")
    expect printed.contains("Tests understood: 6 of 6. Parts understood: 18 of 18.")
    expect printed.count(" = ") == 9
    listed = listed_rounds(printed)
    for round in 1..=12 {
      expect listed[round - 1].starts_with(card(round).message.text())
    }

    numbers =
      List.filled_by(12, at => at + 1).filter(round => card(round).message.action == :gather)
    n = numbers.size
    expect printed.contains("""
      rain in first place = GATHER
          in {n} of {n} skies with that sign, and {n} of {n} messages with "gather"
          rounds {numbers.map(round => "{round}").join(", ")}; understood in {n}
      """)
  })
}

test "a game that's cut short prints the dictionary so far" with scenarios {
  with_server(() => {
    _ = begin(quartet)
    play_rounds(6, cast: quartet)
    printed = shut_down()
    expect printed.contains("The game ended before its first test.")
    expect printed.contains("fog in first place = HIDE, perhaps")
  })
}

test "a shutdown during a vote doesn't settle it" with scenarios {
  with_server(() => {
    _ = begin(quartet)
    brew([:rain, :fog, :sun, :sun], quartet)
    _ = send("ada", "vote hide sheep hill\n")
    expect shut_down().contains("No round has been finished.")
  })
}

// A half-typed line keeps its connection open well into the shutdown, so time can run out there.
test "whenever the server is stopped, it counts just the rounds that were seen to end" (
  plays: Plays,
  still_typing: Villager?,
) with scenarios {
  with_server(seed: none, patience: 3s, () => {
    _ = begin(quartet)
    close("nimbus")
    since = checkpoint()
    var seen = ""
    for play in [Play.whole_sky] + plays {
      match play {
        :whole_sky => seen += send_briefly("cirrus", "rain\n".repeat(4))
        :votes(villager, thing) => _ = send_briefly(villager.name, "vote hide {thing} hill\n")
        :leaves(villager) => _ = send_briefly(villager.name, "quit\n")
        :pauses => wait(2s)
      }
    }

    if still_typing is some(villager) { _ = send_briefly(villager.name, "say Wai") }
    if since.exit_codes().is_empty() { send_sigterm() }  // A deserted game ends by itself.
    seen += receive("cirrus")
    expect since.exit_codes() == [0]
    expect listed_rounds(since.output()).size == seen.count("The village chose")
  })
}

test "without a seed, games don't all begin with the same message" with scenarios {
  with_server(seed: none, () => {
    var messages = Set<Text>()
    for _ in 0..6 {
      messages.add(
        begin(quartet)["cirrus"].cut_text("Tell the village: ").1 else panic("no message")
      )
      restart(quartet)
    }

    expect messages.size > 1
  })
}

test "a villager gets the same bytes whatever else the clouds get up to" with scenarios {
  with_server(() => {
    _ = begin(quartet)
    brew([:rain, :fog, :sun, :hail], quartet)
    quiet = send("ada", "look\n")

    kill()
    restart(quartet)
    told = begin(quartet)
    _ = send("cirrus", "say It's sheep!\nrain\nrain\nvote hide sheep hill\nstart\njoin villagers\n")
    _ = send("cirrus", "sheep\nlook\nhistory\nhelp\nquit\n")
    _ = send("nimbus", "fog\n")
    wait(4m)
    _ = send("again", rejoin_line(told["cirrus"]))
    _ = send("nimbus", "sun\n")
    _ = send("again", "hail\nsay It's sheep!\nquit\n")
    expect quiet.contains("hail") and send("ada", "look\n") == quiet
  })
}

test "the twin seeds differ in just the secret" {
  (one, other) = (deck.deal(twin_seeds[0]).cards, deck.deal(twin_seeds[1]).cards)
  expect one[0] == other[0] and one[1].gust == 2 and other[1].gust == 2
  expect one[1].message.parts_shared_with(other[1].message) == 0
  expect Probe.right_in_one.line == "vote {one[1].message.text()}"
  expect Probe.right_in_other.line == "vote {other[1].message.text()}"
}

test "outsiders get the same bytes whatever the secrets are" (
  empty: Steps,
  half_made: Steps,
  finished: Steps,
) with scenarios {
  with_server(() => {
    expect watch_twin(0, [empty, half_made, finished])
      == watch_twin(1, [empty, half_made, finished])
  })
}

test "no command gives a secret away, under any sky" with scenarios {
  outsider = each(Outsider.ada, :stranger)
  steps = Probe.all.map(probe => Step.types(outsider, probe))
    + [Step.hangs_up(outsider), :uses_adas_key(outsider), :time_passes]
  with_server(() => {
    heard = watch_twin(0, [steps, steps, steps])
    expect heard.any(
      text => text.contains("Ada is back.")
        and text.contains("[ snow     | fog      | ~~~~     | sun      ]")
    )
    expect watch_twin(1, [steps, steps, steps]) == heard
  })
}
