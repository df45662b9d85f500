// All of a game's luck, which is drawn before it starts: each round's message and wind.
import random { Rng }
import ./message { Action, Message, Place, Thing, all_messages }
import ./weather { Slot, sky_size }

const practice_rounds = 6
pub const test_rounds = 6
const total_rounds = practice_rounds + test_rounds

pub data Card { message: Message, gust: Slot? }

pub type Deck { pub readonly cards: List<Card> }
  claim @cards.size == total_rounds
  claim every at in practice_rounds..total_rounds { is_fair_test(@cards[at].message, @cards[..at]) }

// A game's tests are its last rounds, however many it has.
pub fn is_test_round(number: Int, total: Int) -> Bool { number > total - test_rounds }

// A test message is a new combination of parts that have already appeared.
pub spec fn is_fair_test(message: Message, earlier: [Card]) -> Bool {
  (every card in earlier { card.message != message })
    and (any card in earlier { card.message.action == message.action })
    and (any card in earlier { card.message.thing == message.thing })
    and (any card in earlier { card.message.place == message.place })
}

pub fn deal(seed: i128) -> Deck {
  var rng = random.new(seed)
  var cards =
    practice_messages(edit rng).map(message => Card { message, gust: draw_gust(edit rng) })
  while cards.size < total_rounds {
    message = draw_test(edit rng, cards)
    cards.push(Card { message, gust: draw_gust(edit rng) })
  }

  Deck { cards }
}

// Each part comes up twice, with different partners each time, so that players can tell which part
// of a sky goes with which part of a message.
fn practice_messages(edit rng: Rng) -> List<Message> {
  claim result.size == practice_rounds

  var actions = copy Action.all, things = copy Thing.all, places = copy Place.all
  rng.shuffle(edit actions)
  rng.shuffle(edit things)
  rng.shuffle(edit places)

  var messages = [(0, 0, 0), (1, 1, 1), (2, 2, 2), (0, 1, 2), (1, 2, 0), (2, 0, 1)].map(
    ((a, t, p)) => Message { action: actions[a], thing: things[t], place: places[p] }
  )
  rng.shuffle(edit messages)
  messages
}

// Takes the freshest of a few at random. That keeps one part from filling all the tests, and leaves
// villagers at most one chance in four of guessing a test without looking at the sky.
fn draw_test(edit rng: Rng, earlier: [Card]) -> Message {
  claim is_fair_test(result, earlier)

  candidates = all_messages().filter(message => {
    earlier.all(card => card.message != message)
      and earlier.any(card => card.message.action == message.action)
      and earlier.any(card => card.message.thing == message.thing)
      and earlier.any(card => card.message.place == message.place)
  })

  few = rng.sample(candidates, 4)
  few.min_by(message => earlier.sum(card => card.message.parts_shared_with(message)))
    else panic("practice shows every part, and leaves 21 combinations")
}

fn draw_gust(edit rng: Rng) -> Slot? {
  if rng.below(3) == 0 { rng.below(sky_size) } else { none }
}
