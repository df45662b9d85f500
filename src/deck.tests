import codec
import sha256

fn deal_sets(seed: i128, sets: Int) -> Deck {
  if sets == 1 { deal(seed) } else { deal_sets(seed, sets - 1).with_another_set() }
}

pub fn deal_practice(seed: i128, rounds: Size) -> Deck {
  whole = deal_sets(seed, rounds.ceil_div(6))
  if rounds % 6 == 0 { whole } else { whole.cut_short(rounds) }
}

fn digest_of(cards: [Card]) -> Text {
  dealt = cards.map(card => "{card.message.text()} {card.gust else -1}").join("\n")
  codec.hex(sha256.sha256(dealt)[..8])
}

// Each digest was taken before the dealer was next changed.
test "with whole sets, a seed deals the messages and wind that it always has" {
  (sets, digest) = each((1, "3599a589f081bd7e"), (2, "17a29b95415af24c"), (3, "be3120ee1783e825"))
  cards = List.filled_by(200, seed => deal_sets(seed, sets)).flat_map(deck => deck.cards)
  expect digest_of(cards) == digest
}

test "with part of a set, a seed deals the messages and wind that it always has" {
  cards = [3, 4, 5, 7, 8, 9, 10, 11, 13, 14, 15, 16, 17].flat_map(rounds => {
    List.filled_by(100, seed => deal_practice(seed, rounds)).flat_map(deck => deck.cards)
  })

  expect digest_of(cards) == "ca3a4a684e4419ce"
}

test "each set shows each part twice, and no two parts together twice" (seed: i128) {
  sets = each(1..=3)
  for set in deal_sets(seed, sets).cards[..6 * sets].chunks(6) {
    practice = set.map(card => card.message)
    for at, message in practice {
      expect practice.count(other => other.action == message.action) == 2
      expect practice.count(other => other.thing == message.thing) == 2
      expect practice.count(other => other.place == message.place) == 2
      expect practice[..at].all(other => other.parts_shared_with(message) <= 1)
    }
  }
}

test "no message comes up twice" (seed: i128) {
  (sets, total) = each((1, 12), (2, 18), (3, 24))
  cards = deal_sets(seed, sets).cards
  expect cards.size == total and Set.of(cards.map(card => card.message)).size == total
}

test "another set leaves the earlier practice as it was" (seed: i128) {
  sets = each(1, 2)
  expect deal_sets(seed, sets + 1).cards[..6 * sets] == deal_sets(seed, sets).cards[..6 * sets]
}

test "practice can be cut short from its third round on" (seed: i128) {
  sets = each(1..=3)
  deck = deal_sets(seed, sets)
  for played in 0..=deck.cards.size {
    expect deck.can_cut_short(played) == (3 <= played < 6 * sets)
  }
}

test "wherever practice is cut short, six new messages of known parts follow" (seed: i128) {
  whole = deal_sets(seed, each(1..=3))
  for played in 0..whole.practice_rounds() {
    if not whole.can_cut_short(played) { continue }
    cards = whole.cut_short(played).cards
    expect cards.size == played + 6 and cards[..played] == whole.cards[..played]
    expect Set.of(cards.map(card => card.message)).size == cards.size
    for dealt in cards[played..] {
      expect cards[..played].any(card => card.message.action == dealt.message.action)
      expect cards[..played].any(card => card.message.thing == dealt.message.thing)
      expect cards[..played].any(card => card.message.place == dealt.message.place)
    }
  }
}

test "however practice ends, each test could be any of four messages or more" (seed: i128) {
  whole = deal_sets(seed, each(1..=3))
  var decks: List<Deck> = [whole]
  for played in 0..whole.practice_rounds() {
    if whole.can_cut_short(played) { decks.push(whole.cut_short(played)) }
  }

  for deck in decks {
    for at in deck.practice_rounds()..deck.cards.size {
      shown = deck.cards[..at].map(card => card.message)
      combinations = Set.of(shown.map(message => message.action)).size
        * Set.of(shown.map(message => message.thing)).size
        * Set.of(shown.map(message => message.place)).size
      expect combinations - shown.size >= 4
    }
  }
}

// Otherwise `draw_set` would never return.
test "whichever sets came first, there's another that shares no message with them" {
  var rng = random.new(1)
  sets = Set.of(List.filled_by(1000, _ => {
    practice_messages(edit rng).map(message => message.text()).sorted()
  })).keys()

  expect sets.size == 36

  for first in sets {
    seconds = sets.filter(set => not set.any(message => first.has(message)))
    expect seconds.size == 6
    for second in seconds {
      expect seconds.count(set => not set.any(message => second.has(message))) == 3
    }
  }
}

test "after three rounds or more, guessing the freshest message wins about one test in four at most" {
  practice = each(3, 4, 5, 6, 8, 12, 17, 18)
  var wins = [0; 6]
  for seed in 0..400 {
    cards = deal_practice(seed, practice).cards
    for at, dealt in cards[practice..] {
      earlier = cards[..practice + at].map(card => card.message)
      unseen = all_messages().filter(message => not earlier.has(message))
      guess = unseen.min_by(message => earlier.sum(other => other.parts_shared_with(message)))
      if guess == dealt.message { wins[at] += 1 }
    }
  }

  expect wins.all(count => count < 125)  // That's 100, and three standard deviations.
}

test "the wind blows in about a third of the rounds, at any slot" {
  sets = each(1..=3)
  gusts = List
    .filled_by(100, seed => deal_sets(seed, sets))
    .flat_map(deck => deck.cards.last_items(12).filter_map(card => card.gust))
  expect 350 <= gusts.size <= 450
  expect Set.of(gusts).size == sky_size
}

test "few games have one action in most of their tests" {
  sets = each(1..=3)
  lopsided = List.filled_by(200, seed => deal_sets(seed, sets)).count(deck => {
    tests = deck.cards.last_items(6)
    Action.all.any(action => tests.count(card => card.message.action == action) >= 4)
  })

  expect lopsided < 15  // Even draws would give about 40.
}
