// What each side may know.
part of game

pub spec fn is_by(event: Event, side: Side) -> Bool {
  match event {
    :moved(player, _) | :left(player) | :returned(player) => player.side == side
    :time_up => false
  }
}

// Who may be told what, as the game now stands.
pub spec fn may_hear(side: Side, news: News, game: Game) -> Bool {
  match news {
    :message_dealt(dealt) =>
      side is :clouds and game.deck.cards.get(game.rounds.size)?.message == dealt
    :turn(cloud, shown) => side is :clouds
      and game.clouds.first() == cloud
      and game.phase is :brewing(signs)
      and shown == signs
    :too_slow(_) => side is :clouds
    :voted(_) | :tied | :no_votes_yet | :vote_timed_out => side is :villagers
    :asked(_) | :stopped_asking(_) | :asking(_) | :last_chance_to_ask => side is :villagers
    :became_ready(_) | :too_early_for_tests | :became_unready(_) | :ready(_) => side is :villagers
    :practice_cut_short => game.rounds.size + 6 == game.deck.cards.size
    :set_added => game.rounds.size + 12 == game.deck.cards.size
    :said(player, _) | :left(player) | :returned(player) => player.side == side
    :round_began(number, total) => number == game.rounds.size + 1 and total == game.deck.cards.size
    :sky_shown(seen) => is_overhead(seen, game)
    :round_ended(round) => game.rounds.has(round)
    :deserted(:clouds) => ending_of(game) == :deserted(:clouds) and game.clouds.is_empty()
    :deserted(:villagers) => ending_of(game) == :deserted(:villagers) and game.villagers.is_empty()
    :fell_silent(silent) => ending_of(game) == :fell_silent(silent)
    :game_over(rounds) => game.phase is :over(_) and rounds == game.rounds
  }
}

// This is the finished sky that's being voted on, less the sign that the wind hit.
spec fn is_overhead(seen: SeenSky, game: Game) -> Bool {
  :voting(sky, _) = game.phase else return false
  gust = game.deck.cards[game.rounds.size].gust
  every slot in 0..sky_size {
    if gust == slot { seen[slot] is none } else { seen[slot] == sky[slot] }
  }
}

// All that the villagers are told of a move of their own, or of the clock.
spec fn village_news(before: Game, event: Event, after: Game) -> [News] {
  has_ended = after.rounds.size > before.rounds.size
  votes = votes_after(before, event)
  sequel: [News] = if has_ended {
    round_end_news(:villagers, before, after)
  } else if not votes.is_empty() and have_all_voted(after.villagers, votes) {
    [:tied]
  } else {
    []
  }

  match event {
    :moved(_, :add(_)) => []
    :moved(voter, :vote(message)) => [News.voted(Vote { voter, message })] + sequel
    :moved(player, :say(words)) => [:said(player, words)]
    :moved(player, :more) => [:asked(player)]
    :moved(player, :enough) => [:stopped_asking(player)]
    :moved(player, :ready) if before.rounds.size is 0 | 1 => [
      :became_ready(player),
      :too_early_for_tests,
    ]
    :moved(player, :ready) => [:became_ready(player)]
    :moved(player, :unready) => [:became_unready(player)]
    :left(player) => [News.left(player)] + sequel
    :returned(player) => [:returned(player)]
    :time_up if has_ended => [News.vote_timed_out] + sequel
    :time_up if after.phase is :over(_) => early_end_news(before)
    :time_up => if before.phase is :voting(_, _) { [:no_votes_yet] } else { [] }
  }
}

// All that the clouds are told of an event.
spec fn cloud_news(before: Game, event: Event, after: Game) -> [News] {
  if after.rounds.size > before.rounds.size { return round_end_news(:clouds, before, after) }
  if is_by(event, :villagers) { return [] }
  match event {
    :moved(_, :add(_)) if after.sky_overhead() is some(seen) => [:sky_shown(seen)]
    :moved(_, :add(_)) => turn_news(after)
    :moved(player, :say(words)) => [:said(player, words)]
    :moved(_, :vote(_) | :more | :enough | :ready | :unready) => []
    :left(player) if before.clouds.first() == player => [News.left(player)] + turn_news(after)
    :left(player) => [:left(player)]
    :returned(player) => [:returned(player)]
    :time_up if after.phase is :over(_) => early_end_news(before)
    :time_up if before.phase is :brewing(_) and before.clouds.first() is some(cloud) =>
      [News.too_slow(cloud)] + turn_news(after)
    :time_up => []
  }
}

spec fn early_end_news(game: Game) -> [News] {
  side = awaited_side(game)
  reason: News = if is_deserted(game, :time_up) { :deserted(side) } else { :fell_silent(side) }
  [reason, :game_over(game.rounds)]
}

spec fn round_end_news(side: Side, before: Game, after: Game) -> [News] {
  decision: [News] = if is_set_due(before, after) {
    [:set_added]
  } else if is_cut_due(before, after) {
    [:practice_cut_short]
  } else {
    []
  }

  next: [News] = if after.phase is :over(_) {
    [:game_over(after.rounds)]
  } else {
    round_opening(side, after)
  }

  [News.round_ended(after.rounds[before.rounds.size])] + decision + next
}

spec fn round_opening(side: Side, game: Game) -> [News] {
  heading = News.round_began(game.rounds.size + 1, game.deck.cards.size)
  if side is :villagers {
    return if is_deciding_round(game) { [heading, :last_chance_to_ask] } else { [heading] }
  }

  [heading, :message_dealt(game.deck.cards[game.rounds.size].message)] + turn_news(game)
}

spec fn turn_news(game: Game) -> [News] {
  if game.phase is :brewing(signs) and game.clouds.first() is some(cloud) {
    [:turn(cloud, signs)]
  } else {
    []
  }
}

spec fn wish_lists(game: Game) -> [News] {
  asking = game.villagers.filter(villager => game.wishes.of(villager) == :more)
  ready = game.villagers.filter(villager => game.wishes.of(villager) == :ready)
  first: [News] = if asking.is_empty() { [] } else { [:asking(asking)] }
  second: [News] = if ready.is_empty() { [] } else { [:ready(ready)] }
  first + second
}

// The sky that the villagers can see, if they're voting on one.
pub spec fn Game.sky_overhead(self) -> SeenSky? {
  :voting(sky, _) = @phase else return none
  smear(sky, @deck.cards[@rounds.size].gust)
}

// The villagers can't tell these two games apart. They may differ in every message and gust still
// to come, in a sky that's being made, in a smeared sign, in which clouds are there, and in how
// long those have been silent.
pub spec fn look_alike_to_villagers(one: Game, other: Game) -> Bool {
  one.rounds == other.rounds
    and one.deck.cards.size == other.deck.cards.size
    and one.villagers == other.villagers
    and one.wishes == other.wishes
    and match (one.phase, other.phase) {
      (:brewing(_), :brewing(_)) | (:over(_), :over(_)) => true
      (:voting(sky, ballot), :voting(other_sky, other_ballot)) => {
        gust = one.deck.cards[one.rounds.size].gust
        ballot.votes == other_ballot.votes
          and one.timeouts == other.timeouts
          and gust == other.deck.cards[other.rounds.size].gust
          and every slot in 0..sky_size { gust == slot or sky[slot] == other_sky[slot] }
      }
      else => false
    }
}

// The ways that games which looked alike to the villagers are meant to come apart: a round has
// ended in both and revealed different secrets, or just one has ended because its clouds are gone,
// or just one because they're silent.
pub spec fn have_parted(one: Game, other: Game) -> Bool {
  one.rounds.size == other.rounds.size
    and (one.rounds != other.rounds
      or (ending_of(one) == :deserted(:clouds)) != (ending_of(other) == :deserted(:clouds))
      or (ending_of(one) == :fell_silent(:clouds)) != (ending_of(other) == :fell_silent(:clouds)))
}

pub type Outcome = played(next: Game, told: Bulletin) | refused(Refusal)

// What `apply` and `view` would give. These are for claims, to which they're none if the call
// doesn't return.
pub fn Game.outcome(self, event: Event) -> Outcome? {
  var next = copy self
  told = next.apply(event) catch refusal { return :refused(refusal) }
  :played(next, told)
}

pub fn Game.known_view(self, side: Side) -> List<News>? { @view(side) }

pub proof fn view_keeps_secrets(one: Game, other: Game) {
  require look_alike_to_villagers(one, other)
  claim if one.known_view(:villagers) is some(first)
      and other.known_view(:villagers) is some(second) {
    first == second
  }
}

// Nothing that's hidden can restart a vote's clock.
pub proof fn vote_clock_keeps_secrets(one: Game, other: Game) {
  require look_alike_to_villagers(one, other), one.phase is :voting(_, _)
  claim one.awaited() == other.awaited()
}

// A villager's move or the clock gets the same news or the same refusal in games that look alike,
// and leaves them looking alike.
pub proof fn event_keeps_secrets(one: Game, other: Game, event: Event) {
  require look_alike_to_villagers(one, other), not is_by(event, :clouds)
  claim if one.outcome(event) is some(first) and other.outcome(event) is some(second) {
    match (first, second) {
      (:refused(refusal), :refused(other_refusal)) => refusal == other_refusal
      (:played(next, told), :played(other_next, other_told)) => {
        have_parted(next, other_next)
          or (told.villagers == other_told.villagers and look_alike_to_villagers(next, other_next))
      }
      else => false
    }
  } by {
    cases event
  }

  if one.outcome(event) is some(:played(next, _))
      and other.outcome(event) is some(:played(other_next, _)) {
    prove next.villagers == other_next.villagers
    prove votes_after(one, event) == votes_after(other, event)
    prove next.rounds.size == other_next.rounds.size
    prove is_set_due(one, next) == is_set_due(other, other_next)
    if next.rounds == other_next.rounds {
      prove is_cut_due(one, next) == is_cut_due(other, other_next)
      prove next.deck.cards.size == other_next.deck.cards.size
      prove next.wishes == other_next.wishes
      prove if next.rounds.size > one.rounds.size {
        round_end_news(:villagers, one, next) == round_end_news(:villagers, other, other_next)
      }

      prove have_parted(next, other_next)
        or (next.phase is :over(_)) == (other_next.phase is :over(_))
      prove have_parted(next, other_next)
        or village_news(one, event, next) == village_news(other, event, other_next)
    }
  }
}

// The clouds can't tell these two games apart. They may differ in who is asking or ready, and in
// how many times in a row time has run out.
spec fn look_alike_to_clouds(one: Game, other: Game) -> Bool {
  identical(one.deck, other.deck)
    and one.clouds == other.clouds
    and one.villagers == other.villagers
    and one.rounds == other.rounds
    and identical(one.phase, other.phase)
}

pub proof fn view_keeps_village_secrets(one: Game, other: Game) {
  require look_alike_to_clouds(one, other)
  claim if one.known_view(:clouds) is some(first) and other.known_view(:clouds) is some(second) {
    first == second
  }
}

// Whoever is asking or ready, and however long the village has been silent, an event gets the same
// refusal or tells the clouds the same news, until a set is added or cut short, or silence ends one
// of the games.
pub proof fn event_keeps_village_secrets(one: Game, other: Game, event: Event) {
  require look_alike_to_clouds(one, other)
  claim if one.outcome(event) is some(first) and other.outcome(event) is some(second) {
    match (first, second) {
      (:refused(refusal), :refused(other_refusal)) => refusal == other_refusal
      (:played(next, told), :played(other_next, other_told)) => {
        is_set_due(one, next)
          or is_set_due(other, other_next)
          or is_cut_due(one, next) != is_cut_due(other, other_next)
          or falls_silent(one, event) != falls_silent(other, event)
          or (told.clouds == other_told.clouds and look_alike_to_clouds(next, other_next))
      }
      else => false
    }
  } by {
    cases event
  }

  if one.outcome(event) is some(:played(next, _))
      and other.outcome(event) is some(:played(other_next, _))
      and falls_silent(one, event) == falls_silent(other, event) {
    prove next.villagers == other_next.villagers
    prove votes_after(one, event) == votes_after(other, event)
    prove next.rounds.size == other_next.rounds.size
    prove next.clouds == other_next.clouds
    played = one.rounds.size
    if next.rounds.size > played {
      prove next.rounds[played].guess == other_next.rounds[played].guess
      prove next.rounds[played].message == one.deck.cards[played].message
      prove next.rounds[played] == other_next.rounds[played]
    }

    prove next.rounds == other_next.rounds
    if not is_set_due(one, next)
        and not is_set_due(other, other_next)
        and is_cut_due(one, next) == is_cut_due(other, other_next) {
      prove identical(next.deck, other_next.deck)
      prove identical(next.phase, other_next.phase)
    }
  }
}
