// The rules of play. A game takes events, and answers with what each side is to be told.
part game_rules, game_secrets

import ./ballot { Ballot, Vote, has_clear_winner, leads, with_vote }
import ./deck { Card, Deck, is_test_round, min_practice_rounds }
import ./message { Message }
import ./news { Bulletin, News, to_everyone, to_side }
import ./players { Player, Side, max_players, min_players, on_side }
import ./round { Round }
import ./weather { SeenSky, Sky, Weather, sky_size, smear }
import ./wishes { Wish, Wishes }

// The game ends when time runs out on a side this many times in a row.
const max_timeouts = 10

pub type Move = add(Weather) | vote(Message) | say(Text) | more | enough | ready | unready

pub type Event = moved(Player, Move) | left(Player) | returned(Player) | time_up

// What the game is waiting for. The clock for `:time_up` starts again whenever this changes.
pub type Awaited =
  | sign(round: Int, slot: Int, cloud: Player?)
  | verdict(round: Int, is_deserted: Bool)
  | nothing

pub table Refusal  | advice: Str {
  wrong_numbers    | "A game needs three to eight players, with at least one on each side."
  not_a_cloud      | "Only clouds make weather. To guess, type vote ACTION THING PLACE."
  not_your_turn    | "It isn't your turn."
  not_a_villager   | "Only villagers vote."
  no_sky_yet       | "There's no sky to vote on yet."
  not_yours_to_ask | "Only villagers decide whether there's more practice."
  in_last_set      | "This is the third set of practice, and a game has three at most."
  in_tests         | "The tests have begun, so practice is over."
  game_is_over     | "The game is over."
}

type Ending = played_out | deserted(Side) | fell_silent(Side)

type Phase = brewing(signs: List<Weather>) | voting(sky: Sky, ballot: Ballot) | over(Ending)

pub type Game {
  deck: Deck,
  // These list only the players who are connected. It's the first cloud's turn.
  clouds: List<Player>,
  villagers: List<Player>,
  // The wishes that stand in this set, including those of villagers who have since left.
  wishes: Wishes = Wishes.new(),
  pub readonly rounds: List<Round> = [],
  phase: Phase = :brewing([]),
  // How many times in a row time has run out on the awaited side, without ending the game.
  timeouts: Int = 0,
}
  // The rounds follow the deck, so what's proved of its tests holds for the ones that are played.
  claim @rounds.size <= @deck.cards.size and (@phase is :over(_) or @rounds.size < @deck.cards.size)
  claim every at, round in @rounds {
    round.number == at + 1 and round.message == @deck.cards[at].message
  }
  claim every at, round in @rounds { round.gust == @deck.cards[at].gust }
  claim every at, round in @rounds { round.is_test == (at >= @deck.cards.size - 6) }
  claim @deck.cards.size <= @rounds.size + 12  // Sets are added one at a time.
  // A set is whole for as long as practice lasts.
  claim if @rounds.size < @deck.cards.size - 6 { @deck.cards.size is 12 | 18 | 24 }
  claim every cloud in @clouds { cloud.side == :clouds }
  claim every villager in @villagers { villager.side == :villagers }
  claim @villagers.all_distinct(villager => villager)
  claim if @phase is :brewing(signs) { signs.size < sky_size }
  claim 0 <= @timeouts < 10

pub fn start(players: [Player], take deck: Deck) -> (Game, Bulletin) fails Refusal {
  require deck.cards.size == 12
  proved require players.all_distinct(player => player)
  claim succeeds
    == (3 <= players.size <= 8
      and (any player in players { player.side == :clouds })
      and (any player in players { player.side == :villagers }))
  claim if succeeds { result.1.villagers == [:round_began(1, 12)] }
  claim if succeeds {
    every news in result.1.clouds { may_hear(:clouds, news, result.0) }
  }

  // It begins with an empty sky, with nobody asking or ready, and with everyone there.
  claim if succeeds {
    result.0.rounds.is_empty()
      and result.0.phase is :brewing([])
      and result.0.wishes == Wishes.new()
      and result.0.timeouts == 0
  }

  claim if succeeds {
    result.0.clouds == players.filter(player => player.side == :clouds)
      and result.0.villagers == players.filter(player => player.side == :villagers)
  }

  clouds = on_side(players, :clouds)
  villagers = on_side(players, :villagers)
  if not (min_players <= players.size <= max_players) or clouds.is_empty() or villagers.is_empty() {
    fail Refusal.wrong_numbers
  }

  game = Game { deck, clouds, villagers }
  opening = game.announce_round()
  (game, opening)
}

pub fn Game.is_over(self) -> Bool { @phase is :over(_) }

pub fn Game.awaited(self) -> Awaited {
  match @phase {
    :brewing(signs) => :sign(@rounds.size, signs.size, @clouds.first())
    :voting(_, ballot) => :verdict(@rounds.size, @villagers.is_empty() and ballot.votes.is_empty())
    :over(_) => :nothing
  }
}

// The claims are grouped by subject. Each group first says exactly what happens, in the terms of
// game_rules.stet and game_secrets.stet, and then names any harm that must never come of it.
pub fn Game.apply(edit self, event: Event) -> Bulletin fails Refusal {
  // --- Who may do what ---

  claim succeeds == is_allowed(old self, event)
  claim if (old self).is_over() { fails Refusal(:game_is_over) }
  claim if fails { identical(self, old self) }

  // --- Who has the turn, and whose votes are waited for ---

  claim if succeeds { @clouds == turns_after(old self, event) }
  claim if succeeds {
    every player: Player {
      @villagers.has(player) == is_voter_after(old self, event, player)
    }
  }

  // --- How a round ends ---

  // A round ends just when its vote is settled or timed out, and records what happened in it. Until
  // then, the sky and the ballot hold just what the players put there.
  claim if succeeds {
    if closes_vote(old self, event, @villagers) {
      records_round(old self, event, self)
    } else {
      continues_round(old self, event, self)
    }
  }

  // Only the clock can end a round before a villager who's there has had their say.
  claim if @rounds != old @rounds and event is not :time_up {
    every villager in @villagers {
      any vote in votes_after(old self, event) { vote.voter == villager }
    }
  }

  // Once a vote has been cast, nothing that anyone does buys the round more time.
  claim if (old @phase) is :voting(_, ballot) and not ballot.votes.is_empty() {
    @rounds != old @rounds or @awaited() == (old self).awaited()
  }

  // --- Silence ---

  // By this count, `continues_round` ends a game just when time runs out a tenth time in a row.
  claim if succeeds { @timeouts == timeouts_after(old self, event, self) }

  // Nothing that a player does ends a game early, and no vote that was cast is thrown away.
  claim if succeeds and @is_over() and @rounds == old @rounds {
    event is :time_up and votes_after(old self, event).is_empty()
  }

  // --- Practice ---

  claim if succeeds {
    every player: Player {
      @wishes.of(player) == wish_after(old self, event, self, player)
    }
  }

  // A set is added or cut short just when that's due, and nothing else changes the deck.
  claim changes_deck_if_due(old self, self)
  claim if is_cut_due(old self, self) { identical(@deck, (old @deck).cut_short(@rounds.size)) }

  // Nobody who's there loses practice without agreeing to, or loses the round in play.
  claim if @deck.cards.size < (old @deck).cards.size {
    @rounds.size > (old @rounds).size
      and not @villagers.is_empty()
      and every villager in @villagers { (old @wishes).of(villager) == :ready }
  }

  // Once a test has been dealt to the clouds, nobody can turn it into practice or get another.
  claim if (old @rounds).size >= (old @deck).cards.size - 6 { identical(@deck, old @deck) }

  // --- What each side is told ---

  // These two give the exact news of talk, votes, leaving and rejoining, and of a round's end, a
  // change to practice or an ending.
  claim if succeeds { result.clouds == cloud_news(old self, event, self) }
  claim if succeeds and not is_by(event, :clouds) {
    result.villagers == village_news(old self, event, self)
  }

  // Whatever a cloud does, the villagers get nothing, or else the finished sky after the wind.
  claim if succeeds and is_by(event, :clouds) {
    if (old @phase) is :brewing(_) and @phase is :voting(sky, _) {
      result.villagers == [:sky_shown(smear(sky, @card().gust))]
    } else {
      result.villagers.is_empty() and look_alike_to_villagers(old self, self)
    }
  }

  // Whatever a villager does, the clouds get nothing until the round ends.
  claim if succeeds and is_by(event, :villagers) and @rounds == old @rounds {
    result.clouds.is_empty() and not @is_over()
  }

  // Nothing that's told to a side is the other's secret.
  claim if succeeds {
    every news in result.villagers { may_hear(:villagers, news, self) }
  }

  claim if succeeds {
    every news in result.clouds { may_hear(:clouds, news, self) }
  }

  // A wish can't be noticed by what it does to the clock.
  claim if event is :moved(_, :more | :enough | :ready | :unready) {
    @awaited() == (old self).awaited()
  }

  if @is_over() { fail Refusal.game_is_over }
  match event {
    :moved(player, :add(sign)) => @add_sign(player, sign)
    :moved(player, :vote(message)) => @vote(Vote { voter: player, message })
    :moved(player, :say(words)) => @say(player, words)
    :moved(player, :more) => @make_wish(player, :more)
    :moved(player, :enough) => @take_back(player, :more)
    :moved(player, :ready) => @make_wish(player, :ready)
    :moved(player, :unready) => @take_back(player, :ready)
    :left(player) => @remove_player(player)
    :returned(player) => @restore_player(player)
    :time_up => @stop_waiting()
  }
}

// What a side knows of the round that's being played.
pub fn Game.view(self, side: Side) -> List<News> {
  claim every news in result { may_hear(side, news, self) }

  // Until the sky is finished, asking tells a villager nothing of what the clouds are doing.
  claim if side is :villagers and @phase is :brewing(_) {
    result == round_opening(:villagers, self) + wish_lists(self)
  }

  // During a vote, it shows them the sky after the wind, and their own side's votes.
  claim if side is :villagers and @phase is :voting(sky, ballot) {
    result
      == round_opening(:villagers, self)
        + [News.sky_shown(smear(sky, @card().gust))]
        + ballot.votes.map(vote => News.voted(vote))
        + wish_lists(self)
  }

  // Once the game is over, it doesn't matter why.
  claim if @is_over() { result == [:game_over(@rounds)] }

  match @phase {
    :brewing(_) => @announce_round().then(@list_wishes()).for_side(side)
    :voting(sky, ballot) => {
      @announce_round()
        .then(to_everyone(:sky_shown(smear(sky, @card().gust))))
        .then(Bulletin { villagers: ballot.votes.map(vote => News.voted(vote)) })
        .then(@list_wishes())
        .for_side(side)
    }
    :over(_) => [:game_over(@rounds)]
  }
}

fn Game.card(self) -> Card { @deck.cards[@rounds.size] }

fn Game.announce_round(self) -> Bulletin {
  to_everyone(:round_began(@rounds.size + 1, @deck.cards.size))
    .then(Bulletin { clouds: [:message_dealt(@card().message)] })
    .then(Bulletin { villagers: if @is_last_chance_to_ask() { [:last_chance_to_ask] } else { [] } })
    .then(@announce_turn())
}

fn Game.announce_turn(self) -> Bulletin {
  if @phase is :brewing(signs) and @clouds.first() is some(cloud) {
    Bulletin { clouds: [:turn(cloud, signs)] }
  } else {
    Bulletin {}
  }
}

fn Game.pass_turn(edit self) { @clouds.push(@clouds.remove(0)) }

// A side that's only waiting can't keep the game going for one that's away.
fn Game.hear_from(edit self, side: Side) {
  if (side, @phase) is (:clouds, :brewing(_)) | (:villagers, :voting(_, _)) { @timeouts = 0 }
}

fn Game.say(edit self, player: Player, words: Str) -> Bulletin {
  @hear_from(player.side)
  to_side(player.side, :said(player, words))
}

// Only the player's own side is told, or a cloud could signal by coming and going.
fn Game.remove_player(edit self, player: Player) -> Bulletin {
  notice = to_side(player.side, :left(player))
  match player.side {
    :clouds => {
      had_turn = @clouds.first() == player
      @clouds.retain(cloud => cloud != player)
      if had_turn { notice.then(@announce_turn()) } else { notice }
    }
    :villagers => {
      @villagers.retain(villager => villager != player)
      notice.then(@close_vote_if_settled())
    }
  }
}

fn Game.restore_player(edit self, player: Player) -> Bulletin {
  match player.side {
    :clouds => _ = @clouds.push_unique(player)
    :villagers => _ = @villagers.push_unique(player)
  }

  @hear_from(player.side)
  to_side(player.side, :returned(player))
}

// The server never makes a sign or a vote for anyone, since it would end up in the dictionary.
fn Game.stop_waiting(edit self) -> Bulletin {
  require not @is_over()
  claim result.villagers == village_news(old self, :time_up, self)
  claim result.clouds == cloud_news(old self, :time_up, self)

  is_last_timeout = @timeouts + 1 == max_timeouts
  match @phase {
    :brewing(_) => {
      cloud = @clouds.first() else return @end_early(:deserted(:clouds))
      if is_last_timeout { return @end_early(:fell_silent(:clouds)) }
      @timeouts += 1
      @pass_turn()
      to_side(:clouds, :too_slow(cloud)).then(@announce_turn())
    }
    :voting(sky, ballot) => {
      if ballot.leader() is some(guess) {
        to_side(:villagers, :vote_timed_out).then(@end_round(sky, guess))
      } else if @villagers.is_empty() {
        @end_early(:deserted(:villagers))
      } else if is_last_timeout {
        @end_early(:fell_silent(:villagers))
      } else {
        @timeouts += 1
        to_side(:villagers, :no_votes_yet)
      }
    }
    :over(_) => Bulletin {}
  }
}

fn Game.add_sign(edit self, player: Player, sign: Weather) -> Bulletin fails Refusal {
  if player.side != :clouds { fail Refusal.not_a_cloud }
  :brewing(earlier) = @phase else fail Refusal.not_your_turn
  if @clouds.first() != player { fail Refusal.not_your_turn }

  var signs = copy earlier
  signs.push(sign)
  @timeouts = 0
  @pass_turn()
  if signs.size < sky_size {
    @phase = :brewing(signs)
    return @announce_turn()
  }

  sky: Sky = [signs[0], signs[1], signs[2], signs[3]]
  @phase = :voting(sky, Ballot.new())
  to_everyone(:sky_shown(smear(sky, @card().gust)))
}

fn Game.vote(edit self, vote: Vote) -> Bulletin fails Refusal {
  if vote.voter.side != :villagers { fail Refusal.not_a_villager }
  :voting(sky, earlier) = @phase else fail Refusal.no_sky_yet

  var ballot = copy earlier
  ballot.cast(vote)
  @phase = :voting(sky, ballot)
  Bulletin { villagers: [:voted(vote)] }.then(@close_vote_if_settled())
}

// A tie keeps the vote open, so that the villagers have to talk it over.
fn Game.close_vote_if_settled(edit self) -> Bulletin {
  :voting(sky, ballot) = @phase else return Bulletin {}
  guess = ballot.leader() else return Bulletin {}
  if not @villagers.all(villager => ballot.has_voted(villager)) { return Bulletin {} }
  if ballot.is_tied() { Bulletin { villagers: [:tied] } } else { @end_round(sky, guess) }
}

// This replaces any wish that the villager had.
fn Game.make_wish(edit self, player: Player, wish: Wish) -> Bulletin fails Refusal {
  @check_may_wish(player, wish)
  @wishes.set(player, wish)
  match wish {
    :more => to_side(:villagers, :asked(player))
    :ready if @rounds.size + 1 >= min_practice_rounds => to_side(:villagers, :became_ready(player))
    :ready => Bulletin { villagers: [:became_ready(player), :too_early_for_tests] }
  }
}

fn Game.take_back(edit self, player: Player, wish: Wish) -> Bulletin fails Refusal {
  @check_may_wish(player, wish)
  if @wishes.of(player) == wish { @wishes.set(player, none) }
  match wish {
    :more => to_side(:villagers, :stopped_asking(player))
    :ready => to_side(:villagers, :became_unready(player))
  }
}

fn Game.check_may_wish(self, player: Player, wish: Wish) fails Refusal {
  if player.side != :villagers { fail Refusal.not_yours_to_ask }
  if @rounds.size >= @deck.practice_rounds() { fail Refusal.in_tests }
  if wish is :more and not @deck.can_add_set() { fail Refusal.in_last_set }
}

// The villagers whose wish counts, since they're connected.
fn Game.wishing(self, wish: Wish) -> List<Player> {
  @villagers.filter(villager => @wishes.of(villager) == wish)
}

fn Game.list_wishes(self) -> Bulletin {
  claim result.clouds.is_empty() and result.villagers == wish_lists(self)

  (asking, ready) = (@wishing(:more), @wishing(:ready))
  var lists = List<News>()
  if not asking.is_empty() { lists.push(:asking(asking)) }
  if not ready.is_empty() { lists.push(:ready(ready)) }
  Bulletin { villagers: lists }
}

fn Game.is_last_chance_to_ask(self) -> Bool {
  claim @phase is :over(_) or result == is_deciding_round(self)

  @rounds.size + 1 == @deck.practice_rounds() and @deck.can_add_set()
}

fn Game.is_village_asking(self) -> Bool { 2 * @wishing(:more).size > @villagers.size }

fn Game.is_village_ready(self) -> Bool {
  not @villagers.is_empty() and @villagers.all(villager => @wishes.of(villager) == :ready)
}

// Between rounds, adds a set or skips the rest of this one, if the village wants that and may.
fn Game.settle_practice(edit self) -> Bulletin {
  played = @rounds.size
  var decision = Bulletin {}
  if @is_village_ready() and @deck.can_cut_short(played) {
    @deck = @deck.cut_short(played)
    decision = to_everyone(:practice_cut_short)
  }

  // Whether it's whole or was just cut short, a set ends here, and no wish outlasts it.
  if played == @deck.practice_rounds() {
    if @is_village_asking() and @deck.can_add_set() {
      @deck = @deck.with_another_set()
      prove every at in 0..played { @deck.cards[at] == (old @deck).cards[at] }
      decision = to_everyone(:set_added)
    }

    @wishes = Wishes.new()
  }

  decision
}

fn Game.end_round(edit self, sky: Sky, guess: Message) -> Bulletin {
  require @phase is :voting(_, _)
  spec played = (old @rounds).size
  claim @rounds.size == played + 1 and @rounds[..played] == old @rounds
  claim @rounds[played].sky == sky and @rounds[played].guess == guess
  claim @rounds[played].message == (old @deck).cards[played].message
  claim @rounds[played].gust == (old @deck).cards[played].gust
  claim @timeouts == 0
  claim if @rounds.size == @deck.cards.size {
    @phase is :over(:played_out)
  } else {
    @phase is :brewing([])
  }

  claim @wishes == if has_set_ended(old self, self) { Wishes.new() } else { old @wishes }
  claim changes_deck_if_due(old self, self)
  claim if is_cut_due(old self, self) { identical(@deck, (old @deck).cut_short(@rounds.size)) }
  claim result.villagers == round_end_news(:villagers, old self, self)
  claim result.clouds == round_end_news(:clouds, old self, self)

  round = @record_round(sky, guess)
  decision = @settle_practice()
  next = if @phase is :over(ending) { @announce_ending(ending) } else { @announce_round() }
  to_everyone(:round_ended(round)).then(decision).then(next)
}

// Adds the round in play to the finished ones, which puts the next in play, if there is one.
fn Game.record_round(edit self, sky: Sky, guess: Message) -> Round {
  Card { message, gust } = @card()
  number = @rounds.size + 1
  is_test = is_test_round(number, @deck.cards.size)
  round = Round { number, is_test, message, sky, gust, guess }
  @rounds.push(round)
  @timeouts = 0
  @phase = if @rounds.size < @deck.cards.size { :brewing([]) } else { :over(:played_out) }
  round
}

fn Game.end_early(edit self, ending: Ending) -> Bulletin {
  @phase = :over(ending)
  @announce_ending(ending)
}

fn Game.announce_ending(self, ending: Ending) -> Bulletin {
  reason = match ending {
    :played_out => Bulletin {}
    :deserted(side) => to_everyone(:deserted(side))
    :fell_silent(side) => to_everyone(:fell_silent(side))
  }

  reason.then(to_everyone(:game_over(@rounds)))
}
