// What players read. No text here ends with a newline.
import ./deck { is_test_round }
import ./dictionary { Dictionary, Link, Sign }
import ./message { Action, Meaning, Place, Thing }
import ./news { News }
import ./players { Player, Side, on_side }
import ./round { Round }
import ./weather { SeenSky, Weather, sky_size }

pub const welcome = """
  A LANGUAGE MADE OF WEATHER
  The clouds know something that the village needs to hear, and have only weather to say it with.
  Type join, join clouds or join villagers. Type help for the rules.
  """

pub const help = """
  Each round, the clouds are given a message: an action, a thing and a place. They take turns adding
  signs to a sky of four. The wind may smear one, and then the villagers vote on what it meant.
  No sign means anything until you make it. Six practice rounds are followed by six tests, each a
  new combination of parts that you've met. If more than half of the connected villagers are asking
  for more as a set of practice ends, another set of six rounds follows, up to three sets in all.
  If every connected villager is ready as a round ends, the rest of the set is skipped, but no test
  comes before round 4.
  If time runs out ten times in a row on the side that's awaited, the game ends. A sign, a new round,
  or that side's say or rejoin starts the count again.
  The dictionary marks a link "perhaps" if it rests on fewer than three rounds, holds less than five
  times in six, or has a meaning that always came with another. Chance can still make a link.

    join [clouds|villagers]   take a seat, or change sides before the game
    start                     begin, once three to eight have seats
    rain, fog, thunder,       clouds: add that sign, on your turn
      snow, sun, hail
    vote ACTION THING PLACE   villagers: guess, as in vote hide sheep hill
    more                      villagers: ask for another set of practice, in the first or second
    enough                    villagers: take that back
    ready                     villagers: ask to skip the rest of practice, and go on to the tests
    unready                   villagers: take that back
    say WORDS                 talk to your own side
    look                      show this round again
    history                   show every sky so far, and what it meant
    dictionary                show the language so far, from the last twelve finished rounds
    dictionary from N         the same, from round N through the last finished round
    rejoin KEY                take your seat back, with the key that you were given at the start
    help, quit
  """

pub const farewell = "\nThe game is over. Fair weather to you."

pub const goodbye = "Goodbye."
pub const wrong_key = "! That key doesn't belong to a seat."
pub const seat_taken = "! Your seat was taken back from another connection."
const no_rounds_yet = "No round has been finished."

pub fn seated(player: Player) -> Text {
  "You are {player.title}, one of the {player.side}. When everyone is here, anyone may type start."
}

pub fn key_notice(key: Str) -> Text { "If you lose your connection, come back with: rejoin {key}" }

pub fn lobby(seated: [Player]) -> Text {
  "Clouds: {names(on_side(seated, :clouds))}. Villagers: {names(on_side(seated, :villagers))}."
}

fn names(players: [Player]) -> Text {
  if players.is_empty() { "nobody" } else { players.map(player => player.title).join(", ") }
}

// Words a piece of news for one reader. It's given nothing of the game but that news.
pub fn report(news: News, reader: Player) -> Text {
  match news {
    :round_began(number, total) => round_heading(number, total, reader.side)
    :message_dealt(message) => "Tell the village: {message.text()}."
    :turn(cloud, signs) => "{partial_sky(signs)}  {turn_prompt(cloud, reader)}"
    :sky_shown(seen) => sky_report(seen, reader.side)
    :voted(vote) => "{vote.voter.title} votes: {vote.message.text()}."
    :tied => "The vote is tied. Talk it over, and someone vote again."
    :said(speaker, words) => "<{speaker.title}> {words}"
    :left(player) => "{player.title} has left."
    :returned(player) => "{player.title} is back."
    :too_slow(cloud) => "{cloud.title} has drifted off, so the turn moves on."
    :no_votes_yet => "The clouds are waiting. Type: vote {choices()}"
    :vote_timed_out => "Time is up, so the leading vote stands."
    :asked(player) => "{player.title} asks for more practice."
    :stopped_asking(player) => "{player.title} has had enough practice."
    :asking(villagers) => "Asking for more practice: {names(villagers)}."
    :last_chance_to_ask =>
      "This is the set's last round. To ask for another set of practice, type more."
    :set_added => "The village wants more practice, so another set has been added."
    :became_ready(player) => "{player.title} is ready for the tests."
    :too_early_for_tests => "Practice lasts at least three rounds."
    :became_unready(player) => "{player.title} isn't ready for the tests."
    :ready(villagers) => "Ready for the tests: {names(villagers)}."
    :practice_cut_short => "The village is ready, so practice has been cut short."
    :deserted(side) => "The {side} have all gone, so the game ends here."
    :fell_silent(side) => "The {side} have fallen silent, so the game ends here."
    :round_ended(round) => outcome(round)
    :game_over(rounds) => ending(rounds)
  }
}

fn round_heading(number: Int, total: Int, side: Side) -> Text {
  kind = if is_test_round(number, total) {
    "test, a message that you've never had"
  } else {
    "practice"
  }

  heading = "\n== Round {number} of {total}: {kind} =="
  if side is :clouds { heading } else { "{heading}\nThe clouds are gathering. Watch the sky." }
}

fn turn_prompt(cloud: Player, reader: Player) -> Text {
  if cloud != reader { return "{cloud.title} is next." }
  "Your turn: {Weather.all.map(sign => sign.name).join(", ")}?"
}

fn sky_report(seen: SeenSky, side: Side) -> Text {
  wind = if seen.has(none) { "A gust tears through, and smears one sign.\n" } else { "" }
  sky = framed(seen.map(sign => sign?.name else "~~~~"))
  match side {
    :clouds => "{wind}{sky}  The villagers look up, and begin to argue."
    :villagers => "{wind}{sky}  What does it mean?\nType: vote {choices()}"
  }
}

fn choices() -> Text {
  actions = Action.all.map(action => action.name).join("/")
  things = Thing.all.map(thing => thing.name).join("/")
  places = Place.all.map(place => place.name).join("/")
  "{actions} {things} {places}"
}

fn partial_sky(signs: [Weather]) -> Text {
  framed(List.filled_by(sky_size, slot => signs.get(slot)?.name else "."))
}

// The sky as the clouds made it, with the sign that was smeared in parentheses.
fn revealed_sky(round: Round) -> Text {
  framed(List.filled_by(sky_size, slot => {
    if round.gust == slot { "({round.sky[slot]})" } else { "{round.sky[slot]}" }
  }))
}

// Slots have one width, so that skies line up under each other.
fn framed(slots: [Text]) -> Text { "[ {slots.map(slot => slot.pad_end(9)).join("| ")}]" }

fn outcome(round: Round) -> Text {
  verdict = match round.parts_understood() {
    0 => "Nothing got through."
    1 => "One part got through."
    2 => "So close: two parts got through."
    else => "Understood! The village bells ring."
  }

  """
    {revealed_sky(round)}  meant: {round.message.text()}.
    The village chose: {round.guess.text()}. {verdict}
    """
}

pub fn history(rounds: [Round]) -> Text {
  if rounds.is_empty() { return no_rounds_yet }
  lines = rounds.map(round => {
    number = "{round.number}".pad_start(2)
    meant = round.message.text().pad_end(33)
    "{number} {revealed_sky(round)}  {meant}  {round.parts_understood()}/3"
  })

  lines.join("\n")
}

pub fn ending(rounds: [Round]) -> Text {
  """

    == The sky clears ==
    {history(rounds)}
    {score(rounds)}
    {dictionary_page(dictionary.look_up(rounds, none))}
    """
}

pub fn dictionary_so_far(rounds: [Round], from: Int?) -> Text {
  if rounds.is_empty() { no_rounds_yet } else { dictionary_page(dictionary.look_up(rounds, from)) }
}

fn dictionary_page(found: Dictionary) -> Text {
  span = if found.first > 1 {
    "Counted from round {found.first} to round {found.last}.\n"
  } else {
    ""
  }

  "\n== The dictionary that you seem to have invented ==\n{span}{glossary(found)}"
}

fn glossary(found: Dictionary) -> Text {
  var lines = found.links.map(link => entry(link))
  if not found.unsettled.is_empty() {
    lines.push("No sign has settled for: {word_list(found.unsettled)}.")
  }

  if not found.seldom.is_empty() {
    lines.push("Came up too seldom to tell: {word_list(found.seldom)}.")
  }

  lines.join("\n")
}

fn word_list(meanings: [Meaning]) -> Text { meanings.map(meaning => word(meaning)).join(", ") }

fn entry(link: Link) -> Text {
  sign = sign_name(link.sign)
  meaning = word(link.meaning)
  count = link.support.size
  numbers = link.support.map(number => "{number}").join(", ")
  doubt = if link.twin is some(twin) {
    "\n    always came with \"{word(twin)}\", so the sign may mean either"
  } else {
    ""
  }

  """
    {sign} = {meaning.upper_ascii()}{if link.is_firm() { "" } else { ", perhaps" }}
        in {count} of {link.with_sign} skies with that sign, and {count} of {link.with_meaning} messages with "{meaning}"
        rounds {numbers}; understood in {link.understood}{doubt}
    """
}

fn sign_name(sign: Sign) -> Text {
  match sign {
    :anywhere(weather) => "{weather}"
    :at(slot, weather) => "{weather} in {["first", "second", "third", "last"][slot]} place"
    :pair(first, then) => "{first} then {then}"
  }
}

fn word(meaning: Meaning) -> Text {
  match meaning {
    :action(action) => "{action}"
    :thing(thing) => "{thing}"
    :place(place) => "{place}"
  }
}

fn score(rounds: [Round]) -> Text {
  tests = rounds.filter(round => round.is_test)
  if tests.is_empty() { return "The game ended before its first test." }
  whole = tests.count(round => round.parts_understood() == 3)
  parts = tests.sum(round => round.parts_understood())
  "Tests understood: {whole} of {tests.size}. Parts understood: {parts} of {3 * tests.size}."
}
