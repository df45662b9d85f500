// Reads what a player types.
import ./game { Move }
import ./message
import ./players { Side }
import ./weather { Weather }

pub type Command =
  | join(wish: Side?)
  | rejoin(key: Text)
  | start
  | move(Move)
  | look
  | history
  | dictionary(from: Int?)
  | help
  | quit

pub table Mistake | advice: Str {
  too_long        | "That line is too long."
  unprintable     | "That line has characters that can't be shown."
  bad_vote        | "A vote is one action, one thing and one place, as in: vote hide sheep hill"
  many_signs      | "Add one sign at a time."
  bad_round       | "Type dictionary, or dictionary from N, where N is a finished round's number."
  bad_rejoin      | "Type rejoin KEY, with the key that you were given at the start."
  nothing_said    | "Type say WORDS to talk to your own side."
  unknown         | "That isn't a command. Type help for the list."
}

pub fn parse(line: [u8]) -> Command fails Mistake {
  text = line.utf8() else fail Mistake.unprintable
  if text.chars.any(char => char.is_unsafe_to_print()) { fail Mistake.unprintable }

  lower = text.lower_ascii()
  words = lower.words().list()
  match words {
    ["join"] => :join(none)
    ["join", "clouds" | "cloud"] => :join(:clouds)
    ["join", "villagers" | "villager" | "village"] => :join(:villagers)
    ["rejoin", key] => :rejoin(key)
    ["rejoin", ..] => fail Mistake.bad_rejoin
    ["start"] => :start
    ["vote", ..] => :move(:vote(message.from_words(words[1..]) else fail Mistake.bad_vote))
    [word, ..] if Weather.from_name(word) is some(sign) => {
      if words.size > 1 { fail Mistake.many_signs }
      :move(:add(sign))
    }
    ["say"] => fail Mistake.nothing_said
    ["say", _, ..] => :move(:say(text.trim()["say".size..].trim()))
    ["more"] => :move(:more)
    ["enough"] => :move(:enough)
    ["ready"] => :move(:ready)
    ["unready"] => :move(:unready)
    ["look"] => :look
    ["history"] => :history
    ["dictionary"] => :dictionary(none)
    ["dictionary", "from", digits] if digits.parse_digits(10) is some(number) => :dictionary(number)
    ["dictionary", ..] => fail Mistake.bad_round
    ["help"] => :help
    ["quit"] => :quit
    else => fail Mistake.unknown
  }
}

expect parse("  JOIN   Clouds ") == :join(:clouds)
expect parse("join") == :join(none)
expect parse("Fog") == :move(:add(:fog))
expect parse("fog rain") fails :many_signs
expect parse("vote hide the sheep at the hill") == parse("vote hill sheep hide")
expect parse("vote") fails :bad_vote
expect parse(" Say  Rain is HIDE, né? ") == :move(:say("Rain is HIDE, né?"))
expect parse("say hi\rAda votes") fails :unprintable
expect parse(" More ") == :move(:more)
expect parse("enough") == :move(:enough)
expect parse("more rain") fails :unknown
expect parse(" Ready ") == :move(:ready)
expect parse("unready") == :move(:unready)
expect parse("ready now") fails :unknown
expect parse("dictionary") == :dictionary(none)
expect parse("Dictionary  FROM 12") == :dictionary(12)
expect parse("dictionary 4") fails :bad_round
expect parse("dictionary from -1") fails :bad_round
expect parse("dictionary from 4 to 6") fails :bad_round
expect parse("join sheep") fails :unknown
expect parse("join\u{1b}[2J") fails :unprintable
expect parse([0xff]) fails :unprintable
