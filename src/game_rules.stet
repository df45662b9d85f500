// How an event may change a game, in the words of the claims on `Game.apply`.
part of game

spec fn is_allowed(game: Game, event: Event) -> Bool {
  match event {
    :moved(player, :add(_)) => game.phase is :brewing(_) and game.clouds.first() == player
    :moved(player, :vote(_)) => game.phase is :voting(_, _) and player.side == :villagers
    :moved(player, :more | :enough) => player.side == :villagers and is_open_to_requests(game)
    :moved(player, :ready | :unready) => player.side == :villagers and is_practicing(game)
    :moved(_, :say(_)) | :left(_) | :returned(_) | :time_up => game.phase is not :over(_)
  }
}

spec fn closes_vote(before: Game, event: Event, voters: [Player]) -> Bool {
  votes = votes_after(before, event)
  is_settled = has_clear_winner(votes) and have_all_voted(voters, votes)
  match event {
    :time_up => not votes.is_empty()
    :moved(_, :vote(_)) => is_settled
    :left(player) => player.side == :villagers and is_settled
    :moved(_, :add(_) | :say(_) | :more | :enough | :ready | :unready) | :returned(_) => false
  }
}

spec fn have_all_voted(voters: [Player], votes: [Vote]) -> Bool {
  every voter in voters {
    any vote in votes { vote.voter == voter }
  }
}

// One round is added, with the card that was in play, the sky that was made and the ballot's
// leader. The next starts afresh.
spec fn records_round(before: Game, event: Event, after: Game) -> Bool {
  played = before.rounds.size
  after.rounds.size == played + 1
    and after.rounds[..played] == before.rounds
    and after.rounds[played].message == before.deck.cards[played].message
    and after.rounds[played].gust == before.deck.cards[played].gust
    and before.phase is :voting(sky, _)
    and after.rounds[played].sky == sky
    and leads(after.rounds[played].guess, votes_after(before, event))
    and if played + 1 == after.deck.cards.size {
      ending_of(after) == :played_out
    } else {
      after.phase is :brewing([])
    }
}

spec fn continues_round(before: Game, event: Event, after: Game) -> Bool {
  signs = signs_after(before, event)
  after.rounds == before.rounds
    and if is_deserted(before, event) {
      ending_of(after) == :deserted(awaited_side(before))
    } else if falls_silent(before, event) {
      ending_of(after) == :fell_silent(awaited_side(before))
    } else if signs.size < sky_size {
      after.phase is :brewing(made) and made == signs
    } else {
      after.phase is :voting(sky, ballot)
        and sky == signs
        and ballot.votes == votes_after(before, event)
    }
}

spec fn ending_of(game: Game) -> Ending? {
  if game.phase is :over(ending) { ending } else { none }
}

// Time has run out for a side that has nobody there.
spec fn is_deserted(before: Game, event: Event) -> Bool {
  awaited = if before.phase is :brewing(_) { before.clouds } else { before.villagers }
  event is :time_up and awaited.is_empty()
}

spec fn awaited_side(game: Game) -> Side {
  if game.phase is :brewing(_) { :clouds } else { :villagers }
}

// Time has run out for the tenth time in a row, on a side that's there and has cast no vote.
spec fn falls_silent(before: Game, event: Event) -> Bool {
  event is :time_up
    and before.timeouts + 1 == 10
    and not is_deserted(before, event)
    and votes_after(before, event).is_empty()
}

spec fn timeouts_after(before: Game, event: Event, after: Game) -> Int {
  if after.rounds.size > before.rounds.size { return 0 }
  match event {
    :time_up if after.phase is not :over(_) => before.timeouts + 1
    :moved(_, :add(_)) => 0
    :moved(player, :say(_)) | :returned(player) if player.side == awaited_side(before) => 0
    else => before.timeouts
  }
}

spec fn signs_after(before: Game, event: Event) -> [Weather] {
  match before.phase {
    :brewing(signs) => if event is :moved(_, :add(sign)) { signs + [sign] } else { signs }
    :voting(sky, _) => sky
    :over(_) => []
  }
}

spec fn votes_after(before: Game, event: Event) -> [Vote] {
  :voting(_, ballot) = before.phase else return []
  :moved(voter, :vote(message)) = event else return ballot.votes
  with_vote(ballot.votes, Vote { voter, message })
}

// A cloud goes last on adding a sign, running out of time or coming back. But when silence ends the
// game, there's no next turn, so the order stays as it was.
spec fn turns_after(before: Game, event: Event) -> [Player] {
  clouds = before.clouds
  if falls_silent(before, event) { return clouds }
  match event {
    :moved(_, :add(_)) | :time_up if before.phase is :brewing(_) and not clouds.is_empty() =>
      clouds[1..] + [clouds[0]]
    :left(player) if player.side == :clouds => clouds.filter(cloud => cloud != player)
    :returned(player) if player.side == :clouds and not clouds.has(player) => clouds + [player]
    else => clouds
  }
}

spec fn is_voter_after(before: Game, event: Event, player: Player) -> Bool {
  if event == :returned(player) { return player.side == :villagers }
  before.villagers.has(player) and event != :left(player)
}

spec fn is_practicing(game: Game) -> Bool {
  game.phase is not :over(_) and game.rounds.size < game.deck.cards.size - 6
}

// The round in play is practice, and in the first or second set.
spec fn is_open_to_requests(game: Game) -> Bool { is_practicing(game) and game.rounds.size < 12 }

spec fn is_deciding_round(game: Game) -> Bool {
  is_open_to_requests(game) and game.rounds.size + 1 is 6 | 12
}

// The first or second set has just ended, and those who are there and asking outnumber those who
// are there and aren't.
spec fn is_set_due(before: Game, after: Game) -> Bool {
  asking = after.villagers.count(villager => before.wishes.of(villager) == :more)
  is_deciding_round(before)
    and after.rounds.size > before.rounds.size
    and asking > after.villagers.size - asking
}

// A practice round has just ended, which was the third or later, and wasn't its set's last. Someone
// is in the village, and all who are there are ready.
spec fn is_cut_due(before: Game, after: Game) -> Bool {
  played = before.rounds.size + 1
  is_practicing(before)
    and after.rounds.size == played
    and played >= 3
    and played is not 6 | 12 | 18
    and not after.villagers.is_empty()
    and (every villager in after.villagers { before.wishes.of(villager) == :ready })
}

spec fn has_set_ended(before: Game, after: Game) -> Bool {
  is_cut_due(before, after)
    or (is_practicing(before)
      and after.rounds.size > before.rounds.size
      and after.rounds.size is 6 | 12 | 18)
}

spec fn changes_deck_if_due(before: Game, after: Game) -> Bool {
  if is_set_due(before, after) {
    after.deck.cards.size == before.deck.cards.size + 6
  } else if is_cut_due(before, after) {
    after.deck.cards.size == after.rounds.size + 6
  } else {
    identical(after.deck, before.deck)
  }
}

// A wish outlasts its villager's leaving, but not its set.
spec fn wish_after(before: Game, event: Event, after: Game, player: Player) -> Wish? {
  if has_set_ended(before, after) { return none }
  wish = before.wishes.of(player)
  :moved(mover, move) = event else return wish
  if mover != player { return wish }
  match move {
    :more => Wish.more
    :ready => Wish.ready
    :enough if wish == :more => none
    :unready if wish == :ready => none
    else => wish
  }
}

// However long the group practices, it never has a message twice, and it ends with six tests.
pub proof fn practice_spoils_nothing(game: Game) {
  claim game.rounds.all_distinct(round => round.message)
  claim every round in game.rounds { not round.is_test or round.number >= 4 }
  claim if game.rounds.size == game.deck.cards.size {
    6 < game.rounds.size <= 24
      and every at, round in game.rounds { round.is_test == (game.rounds.size - at <= 6) }
  }
}

// Whoever is connected, a round in which nobody does anything can't last for ever. Nothing calls
// this: it's here to be proved.
pub fn no_wait_is_endless(edit game: Game) fails nothing {
  claim game.is_over() or game.rounds.size > (old game).rounds.size

  for done in 0..10 {
    invariant game.is_over() or game.rounds.size > (old game).rounds.size or game.timeouts >= done

    _ = game.apply(:time_up) catch _ {}
  }
}
