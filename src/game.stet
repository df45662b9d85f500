// The rules of play. A game takes events, and answers with what each side is to be told.
import ./ballot { Ballot, Vote }
import ./deck { Card, Deck, total_rounds }
import ./message { Message }
import ./news { Bulletin, News, to_everyone, to_side }
import ./players { Player, Side, max_players, min_players, on_side }
import ./round { Round }
import ./weather { Sky, Weather, sky_size, smear }

pub type Move = add(Weather) | vote(Message) | say(Text)

pub type Event = moved(Player, Move) | left(Player) | returned(Player) | time_up

// What the game is waiting for. The clock for `:time_up` starts again whenever this changes.
pub type Awaited =
  | sign(round: Int, slot: Int, cloud: Player?)
  | verdict(round: Int, has_villagers: Bool)
  | nothing

pub table Refusal | advice: Str {
  wrong_numbers   | "A game needs three to eight players, with at least one on each side."
  not_a_cloud     | "Only clouds make weather. To guess, type vote ACTION THING PLACE."
  not_your_turn   | "It isn't your turn."
  not_a_villager  | "Only villagers vote."
  no_sky_yet      | "There's no sky to vote on yet."
  game_is_over    | "The game is over."
}

type Phase = brewing(signs: List<Weather>) | voting(sky: Sky, ballot: Ballot) | over

pub type Game {
  deck: Deck,
  // These list only the players who are connected. It's the first cloud's turn.
  clouds: List<Player>,
  villagers: List<Player>,
  pub readonly rounds: List<Round> = [],
  phase: Phase = :brewing([]),
}

pub fn start(players: [Player], take deck: Deck) -> (Game, Bulletin) fails Refusal {
  clouds = on_side(players, :clouds)
  villagers = on_side(players, :villagers)
  if not (min_players <= players.size <= max_players) or clouds.is_empty() or villagers.is_empty() {
    fail Refusal.wrong_numbers
  }

  game = Game { deck, clouds, villagers }
  opening = game.announce_round()
  (game, opening)
}

pub fn Game.is_over(self) -> Bool { @phase is :over }

pub fn Game.awaited(self) -> Awaited {
  match @phase {
    :brewing(signs) => :sign(@rounds.size, signs.size, @clouds.first())
    :voting(_, _) => :verdict(@rounds.size, not @villagers.is_empty())
    :over => :nothing
  }
}

pub fn Game.apply(edit self, event: Event) -> Bulletin fails Refusal {
  if @is_over() { fail Refusal.game_is_over }
  match event {
    :moved(player, :add(sign)) => @add_sign(player, sign)
    :moved(player, :vote(message)) => @vote(Vote { voter: player, message })
    :moved(player, :say(words)) => to_side(player.side, :said(player, words))
    :left(player) => @remove_player(player)
    :returned(player) => @restore_player(player)
    :time_up => @stop_waiting()
  }
}

// What a side knows of the round that's being played.
pub fn Game.view(self, side: Side) -> List<News> {
  match @phase {
    :brewing(_) => @announce_round().for_side(side)
    :voting(sky, ballot) => {
      @announce_round()
        .then(to_everyone(:sky_shown(smear(sky, @card().gust))))
        .then(Bulletin { villagers: ballot.votes.map(vote => News.voted(vote)) })
        .for_side(side)
    }
    :over => [:game_over(@rounds)]
  }
}

fn Game.card(self) -> Card { @deck.cards[@rounds.size] }

fn Game.announce_round(self) -> Bulletin {
  to_everyone(:round_began(@rounds.size + 1))
    .then(Bulletin { clouds: [:message_dealt(@card().message)] })
    .then(@announce_turn())
}

fn Game.announce_turn(self) -> Bulletin {
  if @phase is :brewing(signs) and @clouds.first() is some(cloud) {
    Bulletin { clouds: [:turn(cloud, signs)] }
  } else {
    Bulletin {}
  }
}

fn Game.pass_turn(edit self) { @clouds.push(@clouds.remove(0)) }

// Only the player's own side is told, or a cloud could signal by coming and going.
fn Game.remove_player(edit self, player: Player) -> Bulletin {
  notice = to_side(player.side, :left(player))
  match player.side {
    :clouds => {
      had_turn = @clouds.first() == player
      @clouds.retain(cloud => cloud != player)
      if had_turn { notice.then(@announce_turn()) } else { notice }
    }
    :villagers => {
      @villagers.retain(villager => villager != player)
      notice.then(@close_vote_if_settled())
    }
  }
}

fn Game.restore_player(edit self, player: Player) -> Bulletin {
  match player.side {
    :clouds => _ = @clouds.push_unique(player)
    :villagers => _ = @villagers.push_unique(player)
  }

  to_side(player.side, :returned(player))
}

// The server never makes a sign or a vote for anyone, since it would end up in the dictionary.
fn Game.stop_waiting(edit self) -> Bulletin {
  match @phase {
    :brewing(_) => {
      cloud = @clouds.first() else return to_everyone(:deserted(:clouds)).then(@finish())
      @pass_turn()
      to_side(:clouds, :too_slow(cloud)).then(@announce_turn())
    }
    :voting(sky, ballot) => {
      if ballot.leader() is some(guess) {
        to_side(:villagers, :vote_timed_out).then(@end_round(sky, guess))
      } else if @villagers.is_empty() {
        to_everyone(:deserted(:villagers)).then(@finish())
      } else {
        to_side(:villagers, :no_votes_yet)
      }
    }
    :over => Bulletin {}
  }
}

fn Game.add_sign(edit self, player: Player, sign: Weather) -> Bulletin fails Refusal {
  if player.side != :clouds { fail Refusal.not_a_cloud }
  :brewing(earlier) = @phase else fail Refusal.not_your_turn
  if @clouds.first() != player { fail Refusal.not_your_turn }

  var signs = copy earlier
  signs.push(sign)
  @pass_turn()
  if signs.size < sky_size {
    @phase = :brewing(signs)
    return @announce_turn()
  }

  sky: Sky = [signs[0], signs[1], signs[2], signs[3]]
  @phase = :voting(sky, Ballot.new())
  to_everyone(:sky_shown(smear(sky, @card().gust)))
}

fn Game.vote(edit self, vote: Vote) -> Bulletin fails Refusal {
  if vote.voter.side != :villagers { fail Refusal.not_a_villager }
  :voting(sky, earlier) = @phase else fail Refusal.no_sky_yet

  var ballot = copy earlier
  ballot.cast(vote)
  @phase = :voting(sky, ballot)
  Bulletin { villagers: [:voted(vote)] }.then(@close_vote_if_settled())
}

// A tie keeps the vote open, so that the villagers have to talk it over.
fn Game.close_vote_if_settled(edit self) -> Bulletin {
  :voting(sky, ballot) = @phase else return Bulletin {}
  guess = ballot.leader() else return Bulletin {}
  if not @villagers.all(villager => ballot.has_voted(villager)) { return Bulletin {} }
  if ballot.is_tied() { Bulletin { villagers: [:tied] } } else { @end_round(sky, guess) }
}

fn Game.end_round(edit self, sky: Sky, guess: Message) -> Bulletin {
  Card { message, gust } = @card()
  round = Round { number: @rounds.size + 1, message, sky, gust, guess }
  @rounds.push(round)
  if @rounds.size == total_rounds { return to_everyone(:round_ended(round)).then(@finish()) }
  @phase = :brewing([])
  to_everyone(:round_ended(round)).then(@announce_round())
}

fn Game.finish(edit self) -> Bulletin {
  @phase = :over
  to_everyone(:game_over(@rounds))
}
