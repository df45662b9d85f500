import codec
import sha256

// The digest was taken when every game had one set of practice.
test "with one set, a seed deals the messages and wind that it always has" {
  cards = List.filled_by(200, seed => deal(seed)).flat_map(deck => deck.cards)
  dealt = cards.map(card => "{card.message.text()} {card.gust else -1}").join("\n")
  expect codec.hex(sha256.sha256(dealt)[..8]) == "3599a589f081bd7e"
}

test "practice shows each part twice, and no two parts together twice" (seed: i128) {
  practice = deal(seed).cards[..practice_rounds].map(card => card.message)
  for at, message in practice {
    expect practice.count(other => other.action == message.action) == 2
    expect practice.count(other => other.thing == message.thing) == 2
    expect practice.count(other => other.place == message.place) == 2
    expect practice[..at].all(other => other.parts_shared_with(message) <= 1)
  }
}

test "no message comes up twice" (seed: i128) {
  expect Set.of(deal(seed).cards.map(card => card.message)).size == 12
}

test "the wind blows in about a third of the rounds, at any slot" {
  gusts = List
    .filled_by(100, seed => deal(seed))
    .flat_map(deck => deck.cards.filter_map(card => card.gust))
  expect 350 <= gusts.size <= 450
  expect Set.of(gusts).size == sky_size
}

test "few games have one action in most of their tests" {
  lopsided = List.filled_by(200, seed => deal(seed)).count(deck => {
    tests = deck.cards[practice_rounds..]
    Action.all.any(action => tests.count(card => card.message.action == action) >= 4)
  })

  expect lopsided < 15  // Even draws would give about 40.
}
