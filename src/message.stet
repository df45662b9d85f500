// What the clouds have to say: an action, a thing and a place.

pub type Action = gather | hide | guard
pub type Thing = sheep | apples | lanterns
pub type Place = river | hill | market

pub data Message { action: Action, thing: Thing, place: Place }

// One part of a message, which is what a sign can come to mean.
pub type Meaning = action(Action) | thing(Thing) | place(Place)

pub fn all_meanings() -> List<Meaning> {
  claim every meaning: Meaning { result.has(meaning) }
  claim every at, meaning in result { not result[..at].has(meaning) }

  Action.all.map(action => Meaning.action(action))
    + Thing.all.map(thing => Meaning.thing(thing))
    + Place.all.map(place => Meaning.place(place))
}

pub fn all_messages() -> List<Message> {
  claim every message: Message { result.has(message) }
  claim result.all_distinct(message => message)

  Action.all.flat_map(action => {
    Thing.all.flat_map(thing => Place.all.map(place => Message { action, thing, place }))
  })
}

pub fn Message.text(self) -> Text { "{@action} the {@thing} at the {@place}" }

pub fn Message.has(self, meaning: Meaning) -> Bool {
  match meaning {
    :action(action) => @action == action
    :thing(thing) => @thing == thing
    :place(place) => @place == place
  }
}

pub fn Message.parts_shared_with(self, other: Message) -> Int {
  [@action == other.action, @thing == other.thing, @place == other.place].count(same => same)
}

// Reads one action, one thing and one place, in any order, so long as there's no other word but
// "the" and "at".
pub fn from_words(words: [Str]) -> Message? {
  parts = words.filter(word => word != "the" and word != "at")
  [action] = parts.filter_map(word => Action.from_name(word)) else return none
  [thing] = parts.filter_map(word => Thing.from_name(word)) else return none
  [place] = parts.filter_map(word => Place.from_name(word)) else return none
  if parts.size == 3 { Message { action, thing, place } } else { none }
}

expect Set.of(all_messages()).size == 27
expect from_words(["hill", "hide", "sheep"])?.text() == "hide the sheep at the hill"
expect from_words(["hide", "sheep"]) is none
expect from_words(["hide", "guard", "sheep"]) is none
expect from_words(["hide", "sheep", "hill", "now"]) is none

test "a message can be typed as it's shown" (message: Message) {
  text = message.text()
  expect from_words(text.words().list()) == message
}
