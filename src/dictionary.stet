// Works out the language that the group seems to have invented, from the rounds that it played.
import ./message { Meaning, Message, all_meanings }
import ./round { Round }
import ./weather { Sky, Slot, Weather, sky_size }

// Counting no more than these keeps early fumbling from burying the language that a group ends
// with.
const recent_rounds = 12

// No link rests on fewer rounds than these.
const min_support = 2

// The ways that a group might use weather as a word.
pub type Sign = anywhere(Weather) | at(Slot, Weather) | pair(first: Weather, then: Weather)

pub data Link {
  sign: Sign,
  meaning: Meaning,
  support: List<Int>,     // the numbers of the rounds that had both the sign and the meaning
  with_sign: Int,         // how many rounds had the sign
  with_meaning: Int,      // how many rounds had the meaning
  understood: Int,        // in how many supporting rounds the village chose the meaning
  twin: Meaning? = none,  // another meaning that came up in exactly the same rounds
}

pub data Dictionary {
  first: Int,  // the number of the first round that was counted
  last: Int,   // and of the last
  links: List<Link>,
  unsettled: List<Meaning>,  // came up often enough for a link, but no sign fits
  seldom: List<Meaning>,     // came up too seldom for any sign to fit
}

// Counts a game's finished rounds from the one numbered `from`, or else its recent ones.
pub fn look_up(finished: [Round], from: Int?) -> Dictionary {
  require if from is some(number) { 1 <= number <= finished.size }
  claim result.last == finished.size
  claim if from is some(number) {
    result.first == number
  } else {
    result.last - result.first + 1 == min(12, finished.size)
  }

  // The links are those of just the rounds that it says it counted.
  claim result.links == compile(finished[result.first - 1..result.last])
  claim every link in result.links { is_exact(link, finished[result.first - 1..result.last]) }
  claim every link in result.links {
    link.is_firm() == is_firm_spec(link, finished[result.first - 1..result.last])
  }

  claim every link in result.links { names_twin(link, finished[result.first - 1..result.last]) }

  // Each meaning with no link is listed as one or the other.
  claim every meaning: Meaning {
    times = finished[result.first - 1..result.last].count(round => means(round.message, meaning))
    is_linked = any link in result.links { link.meaning == meaning }
    result.seldom.has(meaning) == (times < 2)
      and result.unsettled.has(meaning) == (times >= 2 and not is_linked)
  }

  first = from else max(1, finished.size - recent_rounds + 1)
  counted = finished[first - 1..]
  links = compile(counted)
  unlinked = all_meanings().filter(meaning => not links.any(link => link.meaning == meaning))
  Dictionary {
    first,
    last: finished.size,
    links,
    unsettled: unlinked.filter(meaning => appearances(meaning, counted) >= min_support),
    seldom: all_meanings().filter(meaning => appearances(meaning, counted) < min_support),
  }
}

fn appearances(meaning: Meaning, rounds: [Round]) -> Int {
  claim result == rounds.count(round => means(round.message, meaning))

  rounds.count(round => round.message.has(meaning))
}

// Links each meaning to the sign that fits it best, if any fits well enough.
fn compile(rounds: [Round]) -> List<Link> {
  claim every link in result { is_exact(link, rounds) }
  claim every link in result { link.is_firm() == is_firm_spec(link, rounds) }
  claim every link in result { names_twin(link, rounds) }

  // A meaning that any sign fits well enough has a link, to its best sign, and no meaning has two.
  claim every meaning: Meaning {
    every sign: Sign {
      if meets_minimum_spec(sign, meaning, rounds) {
        any link in result { link.meaning == meaning }
      }
    }
  }

  claim every link in result { is_best(link.sign, link.meaning, rounds) }
  claim every at, link in result {
    every earlier in result[..at] { earlier.meaning != link.meaning }
  }

  all_meanings().filter_map(meaning => best_link(meaning, rounds))
}

fn best_link(meaning: Meaning, rounds: [Round]) -> Link? {
  claim if result is some(link) { is_exact(link, rounds) }
  claim if result is some(link) { link.is_firm() == is_firm_spec(link, rounds) }
  claim if result is some(link) { names_twin(link, rounds) }
  claim if result is some(link) {
    link.meaning == meaning and is_best(link.sign, meaning, rounds)
  } else {
    every sign: Sign { not meets_minimum_spec(sign, meaning, rounds) }
  }

  var best: Link? = none
  for tried, sign in all_signs() {
    invariant if best is some(found) {
      found.meaning == meaning
        and is_exact(found, rounds)
        and meets_minimum_spec(found.sign, meaning, rounds)
        and rank(found.sign) < tried
    }

    invariant if best is some(found) { has_share(found, rounds) }
    invariant every rival: Sign {
      if rank(rival) < tried and meets_minimum_spec(rival, meaning, rounds) {
        best is some(found) and is_preferred(found.sign, rival, meaning, rounds)
      }
    }

    link = count(sign, meaning, rounds)
    if not link.meets_minimum() { continue }
    prove rank(sign) == tried and meets_minimum_spec(sign, meaning, rounds)
    prove every other: Sign {
      if rank(other) == tried { other == sign }
    }

    prove if best is some(rival) {
      if link.fits_better_than(rival) {
        is_preferred(sign, rival.sign, meaning, rounds)
      } else {
        is_preferred(rival.sign, sign, meaning, rounds)
      }
    }

    if best is some(rival) and not link.fits_better_than(rival) { continue }
    prove every other: Sign {
      if rank(other) < tried and meets_minimum_spec(other, meaning, rounds) {
        is_preferred(sign, other, meaning, rounds)
      }
    } by {
      if best is some(beaten) {
        preference_carries_over(sign, beaten.sign, other, meaning, rounds)
      }
    }

    best = link
  }

  Link { ..try best, twin: twin_of(meaning, rounds) }
}

// A meaning that has come up twice has one twin at most, since no message comes up twice.
fn twin_of(meaning: Meaning, rounds: [Round]) -> Meaning? {
  all_meanings().first_where(other => {
    other != meaning and rounds.all(round => round.message.has(other) == round.message.has(meaning))
  })
}

// The simplest come first, so that they win a tie.
fn all_signs() -> List<Sign> {
  claim result.size == 66
  claim every at, sign in result { rank(sign) == at }

  var signs = Weather.all.map(weather => Sign.anywhere(weather))
  for slot in 0..sky_size {
    for weather in Weather.all { signs.push(:at(slot, weather)) }
  }

  for first in Weather.all {
    for then in Weather.all { signs.push(:pair(first, then)) }
  }

  signs
}

fn Sign.is_in(self, sky: Sky) -> Bool {
  claim never panics
  claim result == shows(sky, self)

  match self {
    :anywhere(weather) => sky.has(weather)
    :at(slot, weather) => sky[slot] == weather
    :pair(first, then) => [(sky[0], sky[1]), (sky[1], sky[2]), (sky[2], sky[3])].has((first, then))
  }
}

fn count(sign: Sign, meaning: Meaning, rounds: [Round]) -> Link {
  claim result.sign == sign and result.meaning == meaning and is_exact(result, rounds)
  claim result.support.size <= result.with_sign and result.support.size <= result.with_meaning
  claim has_share(result, rounds)

  supporting = rounds.filter(round => sign.is_in(round.sky) and round.message.has(meaning))
  Link {
    sign,
    meaning,
    support: supporting.map(round => round.number),
    with_sign: rounds.count(round => sign.is_in(round.sky)),
    with_meaning: appearances(meaning, rounds),
    understood: supporting.count(round => round.guess.has(meaning)),
  }
}

// How many rounds had the sign, the meaning or both. A link fits by the share of those that had
// both.
fn Link.occasions(self) -> Int { @with_sign + @with_meaning - @support.size }

fn Link.fits_better_than(self, rival: Link) -> Bool {
  @support.size * rival.occasions() > rival.support.size * @occasions()
}

// The lower of two bars, which a link has to meet to be listed at all: two rounds, and a share of
// two thirds. With so many signs to try, random skies meet it about twice in twelve rounds.
fn Link.meets_minimum(self) -> Bool {
  @support.size >= min_support and 3 * @support.size >= 2 * @occasions()
}

// The higher bar, which a link has to meet to lose its "perhaps": three rounds, a share of five
// sixths, and no twin. Random skies still meet it in about one game of ten.
pub fn Link.is_firm(self) -> Bool {
  @support.size >= 3 and 6 * @support.size >= 5 * @occasions() and @twin is none
}

// The rest is the spec. It calls none of the code above, so that one slip can't change both.

pub spec fn is_exact(link: Link, rounds: [Round]) -> Bool {
  supporting =
    rounds.filter(round => shows(round.sky, link.sign) and means(round.message, link.meaning))
  link.support == supporting.map(round => round.number)
    and link.with_sign == rounds.count(round => shows(round.sky, link.sign))
    and link.with_meaning == rounds.count(round => means(round.message, link.meaning))
    and link.understood == supporting.count(round => means(round.guess, link.meaning))
}

// At least two rounds had both, and they're two thirds of those that had either.
pub spec fn meets_minimum_spec(sign: Sign, meaning: Meaning, rounds: [Round]) -> Bool {
  both = with_both(sign, meaning, rounds)
  both >= 2 and 3 * both >= 2 * with_either(sign, meaning, rounds)
}

// At least three rounds had both, they're five sixths of those that had either, and the rounds tell
// the meaning from every other.
pub spec fn is_firm_spec(link: Link, rounds: [Round]) -> Bool {
  both = with_both(link.sign, link.meaning, rounds)
  both >= 3
    and 6 * both >= 5 * with_either(link.sign, link.meaning, rounds)
    and every other: Meaning { not are_twins(link.meaning, other, rounds) }
}

pub spec fn names_twin(link: Link, rounds: [Round]) -> Bool {
  if link.twin is some(twin) { return are_twins(link.meaning, twin, rounds) }
  every other: Meaning { not are_twins(link.meaning, other, rounds) }
}

// Two meanings came up in exactly the same rounds.
pub spec fn are_twins(one: Meaning, other: Meaning, rounds: [Round]) -> Bool {
  one != other
    and every round in rounds { means(round.message, one) == means(round.message, other) }
}

// The sign fits the meaning well enough, and none that does is preferred to it.
pub spec fn is_best(sign: Sign, meaning: Meaning, rounds: [Round]) -> Bool {
  meets_minimum_spec(sign, meaning, rounds) and every rival: Sign {
    if meets_minimum_spec(rival, meaning, rounds) { is_preferred(sign, rival, meaning, rounds) }
  }
}

// The sign has a larger share than its rival, or has the same share and is at least as simple.
spec fn is_preferred(sign: Sign, rival: Sign, meaning: Meaning, rounds: [Round]) -> Bool {
  ours = with_both(sign, meaning, rounds) * with_either(rival, meaning, rounds)
  theirs = with_both(rival, meaning, rounds) * with_either(sign, meaning, rounds)
  ours > theirs or (ours == theirs and rank(sign) <= rank(rival))
}

spec fn has_share(link: Link, rounds: [Round]) -> Bool {
  both = link.support.size
  both == with_both(link.sign, link.meaning, rounds)
    and link.with_sign + link.with_meaning - both == with_either(link.sign, link.meaning, rounds)
}

spec fn with_both(sign: Sign, meaning: Meaning, rounds: [Round]) -> Int {
  rounds.count(round => shows(round.sky, sign) and means(round.message, meaning))
}

spec fn with_either(sign: Sign, meaning: Meaning, rounds: [Round]) -> Int {
  rounds.count(round => shows(round.sky, sign) or means(round.message, meaning))
}

// Orders the signs from the simplest: 6 that may be anywhere, 24 in a given place, and 36 pairs.
spec fn rank(sign: Sign) -> Int {
  match sign {
    :anywhere(weather) => Int(weather)
    :at(slot, weather) => 6 + 6 * slot + Int(weather)
    :pair(first, then) => 30 + 6 * Int(first) + Int(then)
  }
}

spec fn shows(sky: Sky, sign: Sign) -> Bool {
  match sign {
    :anywhere(weather) => any slot in 0..sky_size { sky[slot] == weather }
    :at(slot, weather) => sky[slot] == weather
    :pair(first, then) => any slot in 0..sky_size - 1 {
      sky[slot] == first and sky[slot + 1] == then
    }
  }
}

spec fn means(message: Message, meaning: Meaning) -> Bool {
  meaning == :action(message.action)
    or meaning == :thing(message.thing)
    or meaning == :place(message.place)
}

proof fn preference_carries_over(
  first: Sign,
  second: Sign,
  third: Sign,
  meaning: Meaning,
  rounds: [Round],
) {
  require with_either(first, meaning, rounds) > 0
  require with_either(second, meaning, rounds) > 0
  require with_either(third, meaning, rounds) > 0
  require is_preferred(first, second, meaning, rounds), is_preferred(second, third, meaning, rounds)
  claim is_preferred(first, third, meaning, rounds)
}
