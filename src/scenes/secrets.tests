// What one side, or someone with no seat, mustn't learn.
import server/scenarios { close, kill, start, wait }
import ../deck
import ../main { settings, with_server }
import ../weather { Weather }
import ./kit {
  begin, both_send, brew, card, play_rounds, quartet, receive, rejoin_advice, rejoin_line, restart,
  send, send_briefly,
}

// These seeds deal the same first round, and then different messages under the same wind.
const paired_seeds: [Int; 2] = [103, 138]

type Outsider = ada | bram | stranger

table Probe      | line: Str {
  look           | "look"
  history        | "history"
  more           | "more"
  enough         | "enough"
  ready          | "ready"
  unready        | "unready"
  dictionary     | "dictionary"
  from_finished  | "dictionary from 1"
  from_in_play   | "dictionary from 2"
  help           | "help"
  talk           | "say Any ideas?"
  right_in_one   | "vote gather the lanterns at the river"
  right_in_other | "vote guard the apples at the hill"
  half_a_vote    | "vote gather"
  sign           | "hail"
  join           | "join clouds"
  start          | "start"
  wrong_key      | "rejoin 00"
  quit           | "quit"
}

type Step = types(Outsider, Probe) | hangs_up(Outsider) | uses_adas_key(Outsider) | time_passes
type Steps = List<Step> where it.size <= 5

// Returns what has arrived on each outsider's connection.
fn hear_outsiders() -> List<Text> {
  Outsider.all.map(outsider => send_briefly(outsider.name, ""))
}

// Plays round 2 of one paired seed, with steps under an empty, a half-made and a finished sky. With
// the second, the clouds also make another sign where the wind hits, and as much noise as they can.
// Returns all that outsiders are sent, but for their random keys, until the round is revealed.
fn watch_game(which: Int, stages: [[Step]]) -> List<Text> {
  for name in quartet.map(player => player.name) + ["stranger"] {
    _ = send_briefly(name, "")  // Only an open connection can be closed.
    close(name)
  }

  start(settings(seed: paired_seeds[which], patience: 30s))
  told = begin(quartet)
  var heard = ["ada", "bram"].map(name => told[name].replace(rejoin_line(told[name]), ""))
  brew([:rain, :fog, :sun, :sun], quartet)
  for name in ["ada", "bram"] { heard.push(send(name, "vote hide sheep hill\n")) }
  heard.append(hear_outsiders())

  signs: List<List<Text>> = [
    [],
    ["snow", "fog", if which == 0 { "hail" } else { "thunder" }],
    ["sun"],
  ]
  noise = "say It's apples!\nvote hide sheep hill\nmore\nready\nlook\nhistory\ndictionary\nstart\njoin villagers\nsheep\n"
  for stage, steps in stages {
    for sign in signs[stage] {
      _ = send_briefly("cirrus", "")
      cloud = if send_briefly("cirrus", "look\n").contains("Your turn") {
        "cirrus"
      } else {
        "nimbus"
      }

      _ = send_briefly(cloud, "{sign}\n")
      heard.append(hear_outsiders())
    }

    for step in steps {
      earlier = heard.size
      if which == 1 { close("nimbus") }
      _ = send_briefly("nimbus", if which == 1 { rejoin_line(told["nimbus"]) + noise } else { "" })
      match step {
        :types(outsider, probe) => heard.push(send_briefly(outsider.name, "{probe.line}\n"))
        :hangs_up(outsider) => close(outsider.name)
        :uses_adas_key(outsider) =>
          heard.push(send_briefly(outsider.name, rejoin_line(told["ada"])))
        :time_passes => wait(31s)
      }

      heard.append(hear_outsiders())
      if send_briefly("cirrus", "").contains("== Round 3") {
        latest = heard.split_off(earlier)
        return heard + latest.map(text => "{text.cut_text("[ snow     | fog      | (").0}")
      }
    }
  }

  heard
}

test "talk reaches the speaker's side, and nobody else" with scenarios {
  with_server(() => {
    expect send("cirrus", "join\nsay psst\n").contains("! The game hasn't started.")
    _ = begin(quartet)
    _ = receive("stranger")
    expect send("cirrus", "say Fog is sheep\n") == "<Cirrus> Fog is sheep\n"
    expect send("ada", "say Any ideas?\n") == "<Ada> Any ideas?\n"
    expect receive("nimbus") == "<Cirrus> Fog is sheep\n"
    expect receive("bram") == "<Ada> Any ideas?\n"
    expect receive("cirrus") == ""
    expect send("stranger", "say hi\nlook\nhistory\n") == rejoin_advice.repeat(3)
  })
}

test "look and history show the message to villagers only after their vote" with scenarios {
  with_server(() => {
    secret = card(1).message.text()
    _ = begin(quartet)
    brew([:rain, :fog, :sun, :sun], quartet)
    expect send("cirrus", "look\n").contains(secret)
    asked = send("ada", "look\nhistory\n")
    expect asked.contains("What does it mean?") and not asked.contains(secret)
    expect asked.ends_with("No round has been finished.\n")

    both_send("vote {secret}\n")
    expect send("bram", "history\n")
      == " 1 [ rain     | fog      | sun      | sun      ]  {secret.pad_end(33)}  3/3\n"
  })
}

test "neither look, history nor rejoining shows a villager the smeared sign" with scenarios {
  with_server(() => {
    told = begin(quartet)
    calm_rounds =
      deck.deal(7).cards.find_where(dealt => dealt.gust is not none) else panic("no wind")
    play_rounds(calm_rounds, cast: quartet)
    _ = receive("ada")

    gust = card(calm_rounds + 1).gust
    brew([0, 1, 2, 3].map(slot => if gust == slot { Weather.hail } else { Weather.snow }), quartet)
    heard = send("ada", "look\nhistory\n") + send("again", rejoin_line(told["ada"]))
    expect heard.count("~~~~") == 3 and heard.count("snow") == 9 and not heard.contains("hail")

    _ = send("bram", "vote hide sheep hill\n")
    expect send("again", "vote hide sheep hill\n").contains("(hail)")
  })
}

test "a villager gets the same bytes whatever else the clouds get up to" with scenarios {
  with_server(() => {
    _ = begin(quartet)
    brew([:rain, :fog, :sun, :hail], quartet)
    quiet = send("ada", "look\n")

    kill()
    restart(quartet)
    told = begin(quartet)
    _ = send("cirrus", "say It's sheep!\nrain\nrain\nvote hide sheep hill\nstart\njoin villagers\n")
    _ = send("cirrus", "sheep\nlook\nhistory\nhelp\nquit\n")
    _ = send("nimbus", "fog\n")
    wait(4m)
    _ = send("again", rejoin_line(told["cirrus"]))
    _ = send("nimbus", "sun\n")
    _ = send("again", "hail\nsay It's sheep!\nquit\n")
    expect quiet.contains("hail") and send("ada", "look\n") == quiet
  })
}

test "the paired seeds differ in just the secret" {
  (one, other) = (deck.deal(paired_seeds[0]).cards, deck.deal(paired_seeds[1]).cards)
  expect one[0] == other[0] and one[1].gust == 2 and other[1].gust == 2
  expect one[1].message.parts_shared_with(other[1].message) == 0
  expect Probe.right_in_one.line == "vote {one[1].message.text()}"
  expect Probe.right_in_other.line == "vote {other[1].message.text()}"
}

test "outsiders get the same bytes whatever the secrets are" (
  empty: Steps,
  half_made: Steps,
  finished: Steps,
) with scenarios {
  with_server(() => {
    expect watch_game(0, [empty, half_made, finished])
      == watch_game(1, [empty, half_made, finished])
  })
}

test "no command gives a secret away, under any sky" with scenarios {
  outsider = each(Outsider.ada, :stranger)
  steps = Probe.all.map(probe => Step.types(outsider, probe))
    + [Step.hangs_up(outsider), :uses_adas_key(outsider), :time_passes]
  with_server(() => {
    heard = watch_game(0, [steps, steps, steps])
    expect heard.any(
      text => text.contains("Ada is back.")
        and text.contains("[ snow     | fog      | ~~~~     | sun      ]")
    )
    expect watch_game(1, [steps, steps, steps]) == heard
  })
}
