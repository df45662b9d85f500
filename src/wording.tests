test "an entry gives each of its counts in its own place" {
  link = Link {
    sign: :pair(:rain, :fog),
    meaning: :thing(:sheep),
    support: [1, 4, 7, 9],
    with_sign: 5,
    with_meaning: 6,
    understood: 3,
  }

  expect glossary([link]).lines() == [
    "rain then fog = SHEEP, perhaps",
    `    in 4 of 5 skies with that sign, and 4 of 6 messages with "sheep"`,
    "    rounds 1, 4, 7, 9; understood in 3",
    "No sign has settled for: gather, hide, guard, apples, lanterns, river, hill, market.",
  ]
}

test "villagers aren't shown the sign that was smeared" {
  expect report(:sky_shown([:rain, none, :sun, :thunder]), :ada).lines()[..2] == [
    "A gust tears through, and smears one sign.",
    "[ rain     | ~~~~     | sun      | thunder  ]  What does it mean?",
  ]
}
