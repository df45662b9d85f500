// What each side may know.
part of game

pub spec fn is_by(event: Event, side: Side) -> Bool {
  match event {
    :moved(player, _) | :left(player) | :returned(player) => player.side == side
    :time_up => false
  }
}

// Who may be told what, as the game now stands.
pub spec fn may_hear(side: Side, news: News, game: Game) -> Bool {
  match news {
    :message_dealt(dealt) =>
      side is :clouds and game.deck.cards.get(game.rounds.size)?.message == dealt
    :turn(cloud, shown) => side is :clouds
      and game.clouds.first() == cloud
      and game.phase is :brewing(signs)
      and shown == signs
    :too_slow(_) => side is :clouds
    :voted(_) | :tied | :no_votes_yet | :vote_timed_out => side is :villagers
    :said(player, _) | :left(player) | :returned(player) => player.side == side
    :round_began(number) => number == game.rounds.size + 1
    :sky_shown(seen) => is_overhead(seen, game)
    :round_ended(round) => game.rounds.has(round)
    :deserted(:clouds) => game.phase is :over and game.clouds.is_empty()
    :deserted(:villagers) => game.phase is :over and game.villagers.is_empty()
    :game_over(rounds) => game.phase is :over and rounds == game.rounds
  }
}

// This is the finished sky that's being voted on, less the sign that the wind hit.
spec fn is_overhead(seen: SeenSky, game: Game) -> Bool {
  :voting(sky, _) = game.phase else return false
  gust = game.deck.cards[game.rounds.size].gust
  every slot in 0..sky_size {
    if gust == slot { seen[slot] is none } else { seen[slot] == sky[slot] }
  }
}

// The sky that the villagers can see, if they're voting on one.
pub spec fn Game.sky_overhead(self) -> SeenSky? {
  :voting(sky, _) = @phase else return none
  smear(sky, @deck.cards[@rounds.size].gust)
}

// The villagers can't tell these two games apart. They may differ in every message and gust still
// to come, in a sky that's being made, in a smeared sign, and in which clouds are there.
pub spec fn look_alike(one: Game, other: Game) -> Bool {
  one.rounds == other.rounds
    and one.villagers == other.villagers
    and match (one.phase, other.phase) {
      (:brewing(_), :brewing(_)) | (:over, :over) => true
      (:voting(sky, ballot), :voting(other_sky, other_ballot)) => {
        gust = one.deck.cards[one.rounds.size].gust
        ballot.votes == other_ballot.votes
          and gust == other.deck.cards[other.rounds.size].gust
          and every slot in 0..sky_size { gust == slot or sky[slot] == other_sky[slot] }
      }
      else => false
    }
}

// The two ways that games which looked alike are meant to come apart: a round has ended in both,
// and revealed different secrets, or one has ended because its clouds have all gone.
pub spec fn have_parted(one: Game, other: Game) -> Bool {
  one.rounds.size == other.rounds.size
    and (one.rounds != other.rounds
      or (one.phase is :over and one.clouds.is_empty() and other.phase is :brewing(_))
      or (other.phase is :over and other.clouds.is_empty() and one.phase is :brewing(_)))
}

pub proof fn view_keeps_secrets(one: Game, other: Game) {
  require look_alike(one, other)
  claim one.view(:villagers) == other.view(:villagers)
}

type Answer = told(List<News>) | refused(Refusal)

fn Game.answer(edit self, event: Event) -> Answer {
  :told((@apply(event) catch refusal { return :refused(refusal) }).villagers)
}

// A villager's move or the clock gets the same news or the same refusal in games that look alike,
// and leaves them looking alike. Nothing calls this: it's here to be proved.
pub fn event_keeps_secrets(edit one: Game, edit other: Game, event: Event) -> ProofOnly<Bool>
    fails nothing {
  proved require look_alike(one, other), not is_by(event, :clouds)
  claim result

  first = one.answer(event)
  second = other.answer(event)
  proof_only(have_parted(one, other) or (first == second and look_alike(one, other)))
}
