import ./command
import ./deck { deal_practice }
import ./message { Message }
import ./samples { meaning_words, perfect_sky, read_message, whole_game }

const secret: Message = Message { action: :hide, thing: :sheep, place: :hill }

fn round_of(number: Int, guessed: Str) -> Round {
  Round {
    number,
    is_test: number > 6,
    message: secret,
    sky: [:rain, :fog, :sun, :hail],
    gust: 1,
    guess: read_message(guessed),
  }
}

test "an entry gives each of its counts in its own place" {
  link = Link {
    sign: :pair(:rain, :fog),
    meaning: :thing(:sheep),
    support: [1, 4, 7, 9],
    with_sign: 5,
    with_meaning: 6,
    understood: 3,
  }

  unsettled = message.all_meanings().filter(meaning => meaning != link.meaning)
  expect glossary(Dictionary { first: 1, last: 12, links: [link], unsettled, seldom: [] }).lines()
    == [
      "rain then fog = SHEEP, perhaps",
      `    in 4 of 5 skies with that sign, and 4 of 6 messages with "sheep"`,
      "    rounds 1, 4, 7, 9; understood in 3",
      "No sign has settled for: gather, hide, guard, apples, lanterns, river, hill, market.",
    ]
}

test "villagers aren't shown the sign that was smeared" {
  expect report(:sky_shown([:rain, none, :sun, :thunder]), :ada).lines()[..2] == [
    "A gust tears through, and smears one sign.",
    "[ rain     | ~~~~     | sun      | thunder  ]  What does it mean?",
  ]
}

test "just the last six rounds are announced as tests" {
  (practice, total) = each((6, 12), (12, 18), (18, 24))
  number = each(1..=total)
  kind = if number <= practice { "practice" } else { "test, a message that you've never had" }
  expect report(:round_began(number, total), each(Player.cirrus, :ada)).lines()[1]
    == "== Round {number} of {total}: {kind} =="
}

test "no command that help lists is called unknown when it's typed alone" {
  rows = help.lines().filter(line => line.starts_with("  "))
  usages = rows.flat_map(row => row.trim().cut_text("  ").0.split(',').list())
  names = usages.filter_map(usage => usage.words().first())
  expect names.has("join") and names.has("hail") and names.has("quit")
  for name in names {
    _ = command.parse(name) catch mistake { expect (name, mistake) != (name, :unknown) }
  }
}

test sign_name {
  :anywhere(:hail)   => "hail"
  :at(0, :fog)       => "fog in first place"
  :at(1, :fog)       => "fog in second place"
  :at(2, :fog)       => "fog in third place"
  :at(3, :fog)       => "fog in last place"
  :pair(:sun, :snow) => "sun then snow"
}

test "a round's outcome and its history say how many parts got through" {
  (guessed, parts, verdict) = each(
    ("guard the apples at the river", 0, "Nothing got through."),
    ("hide the apples at the river", 1, "One part got through."),
    ("guard the sheep at the river", 1, "One part got through."),
    ("guard the apples at the hill", 1, "One part got through."),
    ("hide the sheep at the market", 2, "So close: two parts got through."),
    ("hide the sheep at the hill", 3, "Understood! The village bells ring."),
  )
  round = round_of(7, guessed)
  sky = "[ rain     | (fog)    | sun      | hail     ]"
  expect outcome(round)
    == "{sky}  meant: hide the sheep at the hill.\nThe village chose: {guessed}. {verdict}"
  expect history([round]) == " 7 {sky}  hide the sheep at the hill         {parts}/3"
}

test "the score counts the tests that were played, and only whole messages as understood" {
  practice = List.filled_by(6, at => round_of(at + 1, "hide sheep hill"))
  rounds = practice + [
    round_of(7, "guard apples river"),
    round_of(8, "hide sheep market"),
    round_of(9, "hide sheep hill"),
    round_of(10, "gather sheep river"),
    round_of(11, "guard sheep hill"),
    round_of(12, "hide sheep hill"),
  ]

  (played, line) = each(
    (0, "The game ended before its first test."),
    (6, "The game ended before its first test."),
    (7, "Tests understood: 0 of 1. Parts understood: 0 of 3."),
    (8, "Tests understood: 0 of 2. Parts understood: 2 of 6."),
    (10, "Tests understood: 1 of 4. Parts understood: 6 of 12."),
    (12, "Tests understood: 2 of 6. Parts understood: 11 of 18."),
  )
  expect ending(rounds[..played]).lines().has(line)
}

test "the ending's dictionary says which rounds it counted, just when it leaves one out" {
  (played, line) = each(
    (0, "Came up too seldom to tell"),
    (12, "rain = HIDE, perhaps\n    in 12 of 12 skies"),
    (13, "Counted from round 2 to round 13.\nrain = HIDE, perhaps\n    in 12 of 12 skies"),
    (24, "Counted from round 13 to round 24.\nrain = HIDE, perhaps\n    in 12 of 12 skies"),
  )
  expect ending(List.filled_by(played, at => round_of(at + 1, "hide sheep hill")))
    .contains(".\n\n== The dictionary that you seem to have invented ==\n{line}")
}

type PracticeRounds = Int where 3 <= it <= 18

fn rounds_with(name: Str, rounds: [Round]) -> List<Int> {
  rounds.filter(round => round.message.text().contains(name)).map(round => round.number)
}

test "whichever rounds are counted, a perfect language is reported for just what they show" (
  seed: Int,
  practice: PracticeRounds,
) {
  rounds = whole_game(deal_practice(seed, practice), perfect_sky)
  for from in 1..=rounds.size {
    page = dictionary_so_far(rounds, from)
    lines = page.lines()
    expect not page.contains("No sign has settled")

    // No sign is firmly given two meanings.
    firm = lines.filter(line => line.contains(" = ") and not line.ends_with(", perhaps"))
    expect Set.of(firm.map(line => "{line.cut_text(" = ").0}")).size == firm.size

    counted = rounds[from - 1..]
    seldom = meaning_words.filter(name => rounds_with(name, counted).size < 2)
    expect page.cut_text("Came up too seldom to tell: ").1.map(rest => "{rest}")
      == if seldom.is_empty() { none } else { "{seldom.join(", ")}." }

    for name in meaning_words.filter(name => not seldom.has(name)) {
      own = rounds_with(name, counted)
      twins = meaning_words.filter(other => other != name and rounds_with(other, counted) == own)
      at = lines.find_where(line => line.contains(" = {name.upper_ascii()}")) else panic("no link")
      expect lines[at].ends_with(", perhaps") == (own.size < 3 or not twins.is_empty())
      expect lines[at + 3..].first_items(1)
          .filter(line => line.starts_with(" "))
          .map(line => "{line}")
        == twins.map(twin => "    always came with \"{twin}\", so the sign may mean either")
    }
  }
}
