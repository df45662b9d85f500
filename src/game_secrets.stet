// What each side may know.
part of game

pub spec fn is_by(event: Event, side: Side) -> Bool {
  match event {
    :moved(player, _) | :left(player) | :returned(player) => player.side == side
    :time_up => false
  }
}

// Who may be told what, as the game now stands.
pub spec fn may_hear(side: Side, news: News, game: Game) -> Bool {
  match news {
    :message_dealt(dealt) =>
      side is :clouds and game.deck.cards.get(game.rounds.size)?.message == dealt
    :turn(cloud, shown) => side is :clouds
      and game.clouds.first() == cloud
      and game.phase is :brewing(signs)
      and shown == signs
    :too_slow(_) => side is :clouds
    :voted(_) | :tied | :no_votes_yet | :vote_timed_out => side is :villagers
    :said(player, _) | :left(player) | :returned(player) => player.side == side
    :round_began(number) => number == game.rounds.size + 1
    :sky_shown(seen) => is_overhead(seen, game)
    :round_ended(round) => game.rounds.has(round)
    :deserted(:clouds) => game.phase is :over and game.clouds.is_empty()
    :deserted(:villagers) => game.phase is :over and game.villagers.is_empty()
    :game_over(rounds) => game.phase is :over and rounds == game.rounds
  }
}

// This is the finished sky that's being voted on, less the sign that the wind hit.
spec fn is_overhead(seen: SeenSky, game: Game) -> Bool {
  :voting(sky, _) = game.phase else return false
  gust = game.deck.cards[game.rounds.size].gust
  every slot in 0..sky_size {
    if gust == slot { seen[slot] is none } else { seen[slot] == sky[slot] }
  }
}
