// Making a sky, and voting on it.
import tasks
import server/scenarios { wait }
import ../main { with_server }
import ./kit { begin, brew, card, make_sky, quartet, receive, send, trio }

test "a round is played from the message to the verdict" with scenarios {
  with_server(() => {
    secret = card(1).message.text()
    told = begin(quartet)
    expect told["cirrus"].contains("Tell the village: {secret}.")
    expect told["cirrus"].contains("Your turn") and told["nimbus"].contains("Cirrus is next.")
    expect told["ada"].ends_with(
      "== Round 1 of 12: practice ==\nThe clouds are gathering. Watch the sky.\n"
    )

    brew([:rain, :fog, :sun], quartet)
    expect receive("ada") == ""
    _ = send("nimbus", "hail\n")
    expect receive("ada").lines() == [
      "[ rain     | fog      | sun      | hail     ]  What does it mean?",
      "Type: vote gather/hide/guard sheep/apples/lanterns river/hill/market",
    ]

    expect send("ada", "vote {secret}\n") == "Ada votes: {secret}.\n"
    expect send("bram", "vote {secret}\n").contains("Understood!")
    expect receive("cirrus").contains("The village chose: {secret}.")
  })
}

test "the first round goes as README.md shows" with scenarios {
  with_server(() => {
    prompt = "Your turn: rain, fog, thunder, snow, sun, hail?"
    var heard = copy begin(trio)["cirrus"]
    for sign in ["thunder", "sun", "sun", "rain"] { heard += send("cirrus", "{sign}\n") }
    expect heard.lines()[2..] == [
      "== Round 1 of 12: practice ==",
      "Tell the village: guard the lanterns at the market.",
      "[ .        | .        | .        | .        ]  {prompt}",
      "[ thunder  | .        | .        | .        ]  {prompt}",
      "[ thunder  | sun      | .        | .        ]  {prompt}",
      "[ thunder  | sun      | sun      | .        ]  {prompt}",
      "[ thunder  | sun      | sun      | rain     ]  The villagers look up, and begin to argue.",
    ]

    _ = send("ada", "vote guard lanterns river\n")
    expect send("bram", "vote guard lanterns river\n").starts_with("""
      [ thunder  | sun      | sun      | rain     ]  What does it mean?
      Type: vote gather/hide/guard sheep/apples/lanterns river/hill/market
      Ada votes: guard the lanterns at the river.
      Bram votes: guard the lanterns at the river.
      [ thunder  | sun      | sun      | rain     ]  meant: guard the lanterns at the market.
      The village chose: guard the lanterns at the river. So close: two parts got through.

      == Round 2 of 12
      """)
  })
}

test "clouds who all type at once still go in turn" with scenarios {
  with_server(() => {
    _ = begin(quartet)
    replies = simulate(only: [], () => tasks.map(["cirrus", "nimbus"], name => {
      send(name, if name == "cirrus" { "rain\nrain\n" } else { "fog\nfog\n" })
    }))

    expect replies[0].contains("[ rain ")
    expect not replies[0].contains("[ fog ") and not replies[0].contains("rain     | rain")
    expect not replies[0].contains("fog      | fog")
  })
}

test "villagers who vote at once end the round once" with scenarios {
  with_server(() => {
    _ = begin(quartet)
    brew([:rain, :fog, :sun, :sun], quartet)
    _ = simulate(
      only: [],
      () => tasks.map(["ada", "bram"], name => send(name, "vote hide sheep hill\n")),
    )
    heard = receive("cirrus")
    expect heard.count("The village chose") == 1 and heard.count("== Round") == 1
  })
}

test "in a tie, a repeated vote keeps its age, but one that's changed back doesn't" with scenarios {
  (has_changed, first_voter, chosen) = each((false, "Ada", "sheep"), (true, "Bram", "apples"))
  actions: List<Text> = if has_changed { ["guard", "hide"] } else { ["hide"] }
  with_server(() => {
    _ = begin(trio)
    _ = make_sky()
    _ = send("ada", "vote hide sheep hill\n")
    _ = send("bram", "vote hide apples hill\n")
    for action in actions {
      expect send("ada", "vote {action} sheep hill\n").ends_with("""
        Ada votes: {action} the sheep at the hill.
        The vote is tied. Talk it over, and someone vote again.

        """)
    }

    view = send("ada", "look\n")
    expect view.lines().first_where(line => line.contains(" votes: "))
      == "{first_voter} votes: hide the {chosen} at the hill."
    wait(3m)
    expect receive("ada").contains("The village chose: hide the {chosen} at the hill.")
  })
}
