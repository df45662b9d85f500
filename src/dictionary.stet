// Works out the language that the group seems to have invented, from the rounds that it played.
import ./message { Meaning, Message, all_meanings }
import ./round { Round }
import ./weather { Sky, Slot, Weather, sky_size }

// The ways that a group might use weather as a word.
pub type Sign = anywhere(Weather) | at(Slot, Weather) | pair(first: Weather, then: Weather)

pub data Link {
  sign: Sign,
  meaning: Meaning,
  support: List<Int>,  // the numbers of the rounds that had both the sign and the meaning
  with_sign: Int,      // how many rounds had the sign
  with_meaning: Int,   // how many rounds had the meaning
  understood: Int,     // in how many supporting rounds the village chose the meaning
}

// Links each meaning to the sign that fits it best, if any fits well enough.
pub fn compile(rounds: [Round]) -> List<Link> {
  claim every link in result { is_exact(link, rounds) }
  claim every link in result { is_well_supported(link) }

  all_meanings().filter_map(meaning => best_link(meaning, rounds))
}

fn best_link(meaning: Meaning, rounds: [Round]) -> Link? {
  claim if result is some(link) { is_exact(link, rounds) and is_well_supported(link) }

  var best: Link? = none
  for sign in all_signs() {
    link = count(sign, meaning, rounds)
    if not link.is_convincing() { continue }
    if best is some(rival) and not link.fits_better_than(rival) { continue }
    best = link
  }

  best
}

// The simplest come first, so that they win a tie.
fn all_signs() -> List<Sign> {
  var signs = Weather.all.map(weather => Sign.anywhere(weather))
  for slot in 0..sky_size {
    for weather in Weather.all { signs.push(:at(slot, weather)) }
  }

  for first in Weather.all {
    for then in Weather.all { signs.push(:pair(first, then)) }
  }

  signs
}

fn Sign.is_in(self, sky: Sky) -> Bool {
  claim never panics
  claim result == shows(sky, self)

  match self {
    :anywhere(weather) => sky.has(weather)
    :at(slot, weather) => sky[slot] == weather
    :pair(first, then) => [(sky[0], sky[1]), (sky[1], sky[2]), (sky[2], sky[3])].has((first, then))
  }
}

fn count(sign: Sign, meaning: Meaning, rounds: [Round]) -> Link {
  claim result.sign == sign and result.meaning == meaning and is_exact(result, rounds)
  claim result.support.size <= result.with_sign and result.support.size <= result.with_meaning

  supporting = rounds.filter(round => sign.is_in(round.sky) and round.message.has(meaning))
  Link {
    sign,
    meaning,
    support: supporting.map(round => round.number),
    with_sign: rounds.count(round => sign.is_in(round.sky)),
    with_meaning: rounds.count(round => round.message.has(meaning)),
    understood: supporting.count(round => round.guess.has(meaning)),
  }
}

// How many rounds had the sign, the meaning or both. A link fits by the share of those that had
// both.
fn Link.occasions(self) -> Int { @with_sign + @with_meaning - @support.size }

fn Link.is_convincing(self) -> Bool { @support.size >= 2 and 3 * @support.size >= 2 * @occasions() }

fn Link.fits_better_than(self, rival: Link) -> Bool {
  @support.size * rival.occasions() > rival.support.size * @occasions()
}

// With so many signs to try, random skies give about two links a game. Few of those are firm.
pub fn Link.is_firm(self) -> Bool { @support.size >= 3 and 4 * @support.size >= 3 * @occasions() }

// What it is for a link's counts to be exact, without any of the code that counts.
pub spec fn is_exact(link: Link, rounds: [Round]) -> Bool {
  supporting =
    rounds.filter(round => shows(round.sky, link.sign) and means(round.message, link.meaning))
  link.support == supporting.map(round => round.number)
    and link.with_sign == rounds.count(round => shows(round.sky, link.sign))
    and link.with_meaning == rounds.count(round => means(round.message, link.meaning))
    and link.understood == supporting.count(round => means(round.guess, link.meaning))
}

// No link rests on one round, or on less than two thirds of its sign's or its meaning's rounds.
pub spec fn is_well_supported(link: Link) -> Bool {
  support = link.support.size
  support >= 2 and 3 * support >= 2 * link.with_sign and 3 * support >= 2 * link.with_meaning
}

spec fn shows(sky: Sky, sign: Sign) -> Bool {
  match sign {
    :anywhere(weather) => any slot in 0..sky_size { sky[slot] == weather }
    :at(slot, weather) => sky[slot] == weather
    :pair(first, then) => any slot in 0..sky_size - 1 {
      sky[slot] == first and sky[slot + 1] == then
    }
  }
}

spec fn means(message: Message, meaning: Meaning) -> Bool {
  meaning == :action(message.action)
    or meaning == :thing(message.thing)
    or meaning == :place(message.place)
}
