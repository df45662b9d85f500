import random
import ./deck { deal }
import ./samples { perfect_sky, read_message, whole_game }

fn round_of(number: Int, sky: Sky, words: Str, guess: Str = "guard lanterns market") -> Round {
  Round {
    number,
    is_test: false,
    sky,
    gust: 0,
    message: read_message(words),
    guess: read_message(guess),
  }
}

test "a language of three signs in order is found whole" (seed: Int) {
  links = compile(whole_game(deal(seed), perfect_sky))
  expect links.map(link => link.meaning) == all_meanings()
  for at, link in links {
    expect link.sign == :at(at / 3, Weather.all[at % 3])
    expect link.occasions() == link.support.size and link.understood == link.support.size
  }
}

test "a sign that moves about is found, with its exceptions counted, smeared or not" {
  rounds = [
    round_of(1, [:fog, :sun, :sun, :sun], "hide sheep hill", guess: "hide apples river"),
    round_of(2, [:rain, :fog, :rain, :fog], "hide apples river"),
    round_of(3, [:snow, :snow, :fog, :snow], "guard sheep market"),
    round_of(4, [:hail, :hail, :hail, :fog], "hide lanterns market"),
  ]
  expect compile(rounds) == [
    Link {
      sign: :anywhere(:fog),
      meaning: :action(:hide),
      support: [1, 2, 4],
      with_sign: 4,
      with_meaning: 3,
      understood: 1,
    },
  ]
}

test "a pair is told from its reverse" {
  rounds = [
    round_of(1, [:rain, :fog, :sun, :sun], "hide sheep hill"),
    round_of(2, [:sun, :sun, :rain, :fog], "hide apples river"),
    round_of(3, [:fog, :rain, :sun, :sun], "guard lanterns market"),
  ]
  expect compile(rounds).map(link => (link.sign, link.support)) == [(:pair(:rain, :fog), [1, 2])]
}

test "one round is no evidence, and nor is a sky that never changes" {
  expect compile([]).is_empty()
  expect compile([round_of(1, [:fog, :fog, :fog, :fog], "hide sheep hill")]).is_empty()
  expect compile(whole_game(deal(1), _ => [:rain, :fog, :sun, :sun])).is_empty()
}

test "clouds who babble get few firm links" {
  var rng = random.new(1), links = 0
  for seed in 0..400 {
    rounds = whole_game(deal(seed), _ => {
      signs = List.filled_by(4, _ => Weather.all[rng.below(6)])
      [signs[0], signs[1], signs[2], signs[3]]
    })

    links += compile(rounds).count(link => link.is_firm())
  }

  expect links < 60  // That's one in ten games, and three standard deviations.
}

// The link for "hide", after one round for each of the skies that meant it and of those that
// didn't.
fn link_for_hide(hiding: [Sky], others: [Sky]) -> Link? {
  var rounds = List<Round>()
  for at, sky in hiding {
    words = if at % 2 == 0 { "hide sheep hill" } else { "hide apples river" }
    rounds.push(round_of(rounds.size + 1, sky, words))
  }

  for sky in others {
    rounds.push(round_of(rounds.size + 1, sky, "guard sheep hill"))
  }

  compile(rounds).first_where(link => link.meaning == :action(:hide))
}

test "the simpler sign wins a tie, but not against a better share" {
  hiding: List<Sky> = [[:hail, :sun, :sun, :sun], [:hail, :sun, :sun, :sun]]
  expect link_for_hide(hiding, [[:sun, :sun, :sun, :sun]])?.sign == :anywhere(:hail)
  expect link_for_hide(hiding, [[:sun, :sun, :sun, :hail]])?.sign == :at(0, :hail)
  expect link_for_hide(hiding, [[:sun, :sun, :sun, :hail], [:hail, :fog, :sun, :sun]])?.sign
    == :pair(:hail, :sun)
}

type Standing = unlinked | perhaps | firm

// Fog fills every sky, of which `hits` meant "hide" and `misses` didn't.
fn standing(hits: Size, misses: Size) -> Standing {
  fog: Sky = [:fog, :fog, :fog, :fog]
  link = link_for_hide(List.filled(hits, fog), List.filled(misses, fog)) else return :unlinked
  if link.is_firm() { :firm } else { :perhaps }
}

test standing {
  1, 0  => :unlinked
  2, 0  => :perhaps
  3, 0  => :firm
  7, 4  => :unlinked
  8, 4  => :perhaps
  8, 3  => :perhaps
  9, 3  => :perhaps
  4, 1  => :perhaps
  5, 1  => :firm
  9, 2  => :perhaps
  10, 2 => :firm
}

test "meanings that always came together have no twin once either comes up alone" {
  fog: Sky = [:fog, :fog, :fog, :fog]
  together = [
    round_of(1, fog, "hide sheep hill"),
    round_of(2, fog, "hide sheep river"),
    round_of(3, fog, "hide sheep market"),
  ]
  expect compile(together).map(link => link.twin) == [:thing(:sheep), :action(:hide)]

  apart = round_of(4, fog, each("hide apples hill", "guard sheep hill"))
  expect compile(together + [apart]).map(link => link.twin) == [none, none]
}
