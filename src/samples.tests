// Sample messages, skies and games, for the tests of several modules.
import ./deck { Deck }
import ./message { Message }
import ./round { Round }
import ./weather { Sky, Weather }

// The nine meanings, in the dictionary's order.
pub const meaning_words: List<Text> = [
  "gather", "hide", "guard", "sheep", "apples", "lanterns", "river", "hill", "market",
]

pub fn read_message(words: Str) -> Message {
  message.from_words(words.words().list()) else panic("not a message")
}

// In the perfect language, the first three signs stand for the action, the thing and the place.
pub fn perfect_sky(said: Message) -> Sky {
  [Weather.all[Int(said.action)], Weather.all[Int(said.thing)], Weather.all[Int(said.place)], :sun]
}

// A whole game, in which the clouds say each message by `speak` and the villagers are always right.
pub fn whole_game(dealt: Deck, speak: fn(Message) -> Sky) -> List<Round> {
  List.filled_by(dealt.cards.size, at => {
    card = dealt.cards[at]
    Round {
      number: at + 1,
      is_test: at >= dealt.practice_rounds(),
      message: card.message,
      sky: speak(card.message),
      gust: card.gust,
      guess: card.message,
    }
  })
}
