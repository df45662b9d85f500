// All of a game's luck: each round's message and wind. It depends on just the seed and the number
// of practice rounds.
import random { Rng }
import ./message { Action, Message, Place, Thing, all_messages }
import ./weather { Slot, sky_size }

const set_size = 6
const max_sets = 3
const test_rounds = 6

// Three rounds show at least seven parts, which leave four messages or more for every test. With
// fewer, the last tests could be guessed without their skies.
pub const min_practice_rounds = 3

pub data Card { message: Message, gust: Slot? }

// One to three sets of practice, of which the last may be cut short, and then the tests. `rng` is
// what another set, or earlier tests, would be drawn from.
pub type Deck { pub readonly cards: List<Card>, rng: Rng }
  claim 9 <= @cards.size <= 24  // So no test comes before round 4.
  claim @cards.all_distinct(card => card.message)
  claim every at in @cards.size - 6..@cards.size { is_fair_test(@cards[at].message, @cards[..at]) }

pub fn Deck.practice_rounds(self) -> Int { @cards.size - test_rounds }

pub fn Deck.can_add_set(self) -> Bool {
  @practice_rounds() % set_size == 0 and @practice_rounds() < max_sets * set_size
}

// A game's tests are its last rounds, however many it has.
pub fn is_test_round(number: Int, total: Int) -> Bool { number > total - test_rounds }

// A test message is a new combination of parts that have already appeared.
pub spec fn is_fair_test(message: Message, earlier: [Card]) -> Bool {
  (every card in earlier { card.message != message })
    and (any card in earlier { card.message.action == message.action })
    and (any card in earlier { card.message.thing == message.thing })
    and (any card in earlier { card.message.place == message.place })
}

pub fn deal(seed: i128) -> Deck {
  claim result.cards.size == 12

  deal_after([], random.new(seed))
}

// The tests are dealt again, since the new set may use their messages.
pub fn Deck.with_another_set(self) -> Deck {
  require @can_add_set()
  claim result.cards.size == @cards.size + 6
  claim result.cards[..@cards.size - 6] == @cards[..@cards.size - 6]

  deal_after(@cards[..@practice_rounds()], @rng)
}

pub fn Deck.can_cut_short(self, played: Size) -> Bool {
  claim result == (3 <= played < @cards.size - 6)

  min_practice_rounds <= played < @practice_rounds()
}

// The tests are dealt again, since they may use parts that only the skipped rounds would have
// shown.
pub fn Deck.cut_short(self, played: Size) -> Deck {
  require @can_cut_short(played)
  claim result.cards.size == played + 6 and result.cards[..played] == @cards[..played]

  deal_tests(@cards[..played], @rng)
}

// Follows the earlier practice with one set, and then the tests.
fn deal_after(earlier: [Card], take rng: Rng) -> Deck {
  proved require earlier.size is 0 | 6 | 12, earlier.all_distinct(card => card.message)
  claim result.cards.size == earlier.size + 12 and result.cards[..earlier.size] == earlier

  var cards = copy earlier
  set = draw_set(edit rng, earlier)
  for message in set { cards.push(Card { message, gust: draw_gust(edit rng) }) }

  deal_tests(cards, rng)
}

fn deal_tests(practice: [Card], take rng: Rng) -> Deck {
  proved require 3 <= practice.size <= 18, practice.all_distinct(card => card.message)
  claim result.cards.size == practice.size + 6 and result.cards[..practice.size] == practice

  var cards = copy practice
  for _ in 0..test_rounds {
    message = draw_test(edit rng, cards)
    cards.push(Card { message, gust: draw_gust(edit rng) })
  }

  Deck { cards, rng }
}

// `practice_messages` can give 36 sets. Six of them share no message with a first set, and three
// of those share none with a second either, so a few tries find one.
fn draw_set(edit rng: Rng, earlier: [Card]) -> List<Message> {
  claim result.size == set_size and result.all_distinct(message => message)
  claim every card in earlier { not result.has(card.message) }

  loop {
    messages = practice_messages(edit rng)
    if earlier.all(card => not messages.has(card.message)) { return messages }
  }
}

// Each part comes up twice, with different partners each time, so that players can tell which part
// of a sky goes with which part of a message.
fn practice_messages(edit rng: Rng) -> List<Message> {
  claim result.size == set_size and result.all_distinct(message => message)

  var actions = copy Action.all, things = copy Thing.all, places = copy Place.all
  rng.shuffle(edit actions)
  rng.shuffle(edit things)
  rng.shuffle(edit places)

  var messages = [(0, 0, 0), (1, 1, 1), (2, 2, 2), (0, 1, 2), (1, 2, 0), (2, 0, 1)].map(
    ((a, t, p)) => Message { action: actions[a], thing: things[t], place: places[p] }
  )
  rng.shuffle(edit messages)
  messages
}

// Takes the freshest of a few at random. That keeps one part from filling all the tests, and leaves
// villagers at most one chance in four of guessing a test without looking at the sky. For that, the
// few are never more than a quarter of the messages that are left.
fn draw_test(edit rng: Rng, earlier: [Card]) -> Message {
  claim is_fair_test(result, earlier)

  candidates = possible_tests(earlier)
  few = rng.sample(candidates, min(4, candidates.size / 4))
  few.min_by(message => earlier.sum(card => card.message.parts_shared_with(message)))
    else panic("practice leaves four messages or more for each test")
}

fn possible_tests(earlier: [Card]) -> List<Message> {
  all_messages().filter(message => {
    earlier.all(card => card.message != message)
      and earlier.any(card => card.message.action == message.action)
      and earlier.any(card => card.message.thing == message.thing)
      and earlier.any(card => card.message.place == message.place)
  })
}

fn draw_gust(edit rng: Rng) -> Slot? {
  if rng.below(3) == 0 { rng.below(sky_size) } else { none }
}
