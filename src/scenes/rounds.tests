// Making a sky, and voting on it.
import tasks
import server/scenarios
import ../main { with_server }
import ./kit { begin, brew, card, quartet, receive, send }

test "a round is played from the message to the verdict" with scenarios {
  with_server(() => {
    secret = card(1).message.text()
    told = begin(quartet)
    expect told["cirrus"].contains("Tell the village: {secret}.")
    expect told["cirrus"].contains("Your turn") and told["nimbus"].contains("Cirrus is next.")
    expect told["ada"].ends_with(
      "== Round 1 of 12: practice ==\nThe clouds are gathering. Watch the sky.\n"
    )

    brew([:rain, :fog, :sun], quartet)
    expect receive("ada") == ""
    _ = send("nimbus", "hail\n")
    expect receive("ada").lines() == [
      "[ rain     | fog      | sun      | hail     ]  What does it mean?",
      "Type: vote gather/hide/guard sheep/apples/lanterns river/hill/market",
    ]

    expect send("ada", "vote {secret}\n") == "Ada votes: {secret}.\n"
    expect send("bram", "vote {secret}\n").contains("Understood!")
    expect receive("cirrus").contains("The village chose: {secret}.")
  })
}

test "clouds who all type at once still go in turn" with scenarios {
  with_server(() => {
    _ = begin(quartet)
    replies = simulate(only: [], () => tasks.map(["cirrus", "nimbus"], name => {
      send(name, if name == "cirrus" { "rain\nrain\n" } else { "fog\nfog\n" })
    }))

    expect replies[0].contains("[ rain ")
    expect not replies[0].contains("[ fog ") and not replies[0].contains("rain     | rain")
    expect not replies[0].contains("fog      | fog")
  })
}

test "villagers who vote at once end the round once" with scenarios {
  with_server(() => {
    _ = begin(quartet)
    brew([:rain, :fog, :sun, :sun], quartet)
    _ = simulate(
      only: [],
      () => tasks.map(["ada", "bram"], name => send(name, "vote hide sheep hill\n")),
    )
    heard = receive("cirrus")
    expect heard.count("The village chose") == 1 and heard.count("== Round") == 1
  })
}
