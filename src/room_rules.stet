// What each command does to the seats and the outboxes, in the words of the claims on Room.
part of room

type Reply = obeyed | denied(Denial) | refused(Refusal)

spec fn Room.is_in_play(self) -> Bool { @stage is :playing(_) and not @is_over() }

spec fn Room.reply_due(self, client: ClientId, command: Command) -> Reply? {
  opaque
  seat = @player_at(client)
  match command {
    :join(_) | :start => :denied(if seat is none { :shut_out } else { :already_started })
    :help | :quit => :obeyed
    :rejoin(_) => if seat is none { :obeyed } else { :denied(:has_seat) }
    :look | :history => if seat is none { :denied(:shut_out) } else { :obeyed }
    :dictionary(from) => {
      if seat is none { return :denied(:shut_out) }
      :playing(current) = @stage else return :denied(:not_started)
      number = from else return :obeyed
      if 1 <= number <= current.rounds.size { :obeyed } else { :denied(:no_such_round) }
    }
    :move(move) => {
      player = seat else return :denied(:shut_out)
      :playing(current) = @stage else return :denied(:not_started)
      outcome = current.outcome(:moved(player, move)) else return none
      if outcome is :refused(refusal) { :refused(refusal) } else { :obeyed }
    }
  }
}

spec fn is_obeyed(client: ClientId, command: Command, before: Room, after: Room) -> Bool {
  opaque
  :playing(was) = before.stage else return false
  seat = before.player_at(client)
  queued = before.queued(client)
  after.passes == before.passes and match command {
    :join(_) | :start => false
    :rejoin(key) => is_rejoined(client, key, before, after)
    :move(move) => seat is some(player) and is_played(:moved(player, move), before, after)
    :look => seat is some(player)
      and was.known_view(player.side) is some(view)
      and only_answers(client, queued.with_news(view, player), before, after)
    :history => known_history(was.rounds) is some(history)
      and only_answers(client, queued.with_line(history), before, after)
    :dictionary(from) => known_dictionary(was.rounds, from) is some(page)
      and only_answers(client, queued.with_line(page), before, after)
    :help => only_answers(client, queued.with_line(wording.help), before, after)
    :quit => only_answers(client, queued.closed(wording.goodbye), before, after)
  }
}

// To a proof, these are none if the wording doesn't return.
fn known_history(rounds: [Round]) -> Text? { wording.history(rounds) }

fn known_dictionary(rounds: [Round], from: Int?) -> Text? {
  wording.dictionary_so_far(rounds, from)
}

spec fn only_answers(client: ClientId, due: Queued, before: Room, after: Room) -> Bool {
  after.queued(client) == due
    and reaches_only(client, before, after)
    and identical(after.stage, before.stage)
    and identical(after.seats, before.seats)
}

// The game has taken the event, and its news has been passed on as it is.
spec fn is_played(event: Event, before: Room, after: Room) -> Bool {
  :playing(was) = before.stage else return false
  :playing(now) = after.stage else return false
  some(:played(next, told)) = was.outcome(event) else return false
  identical(now, next)
    and identical(after.seats, before.seats)
    and every id: ClientId { is_published(told, id, before, after) }
}

// The key's holder moves to this client, and is shown their side's view. Only that side hears of
// it.
spec fn is_rejoined(client: ClientId, key: Str, before: Room, after: Room) -> Bool {
  holder = before.key_holder(key)
    else return only_answers(client, before.queued(client).closed(wording.wrong_key), before, after)
  :playing(was) = before.stage else return false
  :playing(now) = after.stage else return false
  some(:played(next, _)) = was.outcome(:returned(holder)) else return false
  identical(now, next) and every id: ClientId {
    queued = before.queued(id)
    seat = before.player_at(id)
    if id == client {
      now.known_view(holder.side) is some(view)
        and after.player_at(id) == holder
        and after.queued(id)
          == queued.with_news([:returned(holder)], holder).with_news(view, holder)
    } else if seat == holder {
      after.player_at(id) is none and after.queued(id) == queued.closed(wording.seat_taken)
    } else if seat is some(reader) and reader.side == holder.side {
      after.player_at(id) == seat
        and after.queued(id) == queued.with_news([:returned(holder)], reader)
    } else {
      after.player_at(id) == seat and after.queued(id) == queued
    }
  }
}

spec fn welcomed() -> Queued {
  Queued { text: wording.welcome.bytes + "\n".bytes, is_last: false }
}

spec fn is_started(client: ClientId, before: Room, after: Room) -> Bool {
  queued = before.queued(client)
  player = before.player_at(client) else return after.queued(client) == queued
  player.side == :clouds or any pass in after.passes {
    pass.player == player
      and after.queued(client)
        == queued.with_line(wording.key_notice(pass.key)).with_news([:round_began(1, 12)], player)
  }
}

spec fn Room.key_holder(self, key: Str) -> Player? {
  @passes.first_where(pass => pass.key == key)?.player
}

spec fn Room.queued(self, client: ClientId) -> Queued {
  @outboxes.get(client)?.queued() else Queued { text: [], is_last: true }
}

spec fn Room.queued_after(self, client: ClientId, bulletin: Bulletin) -> Queued {
  player = @player_at(client) else return @queued(client)
  @queued(client).with_news(bulletin.for_side(player.side), player)
}

spec fn is_published(bulletin: Bulletin, client: ClientId, before: Room, after: Room) -> Bool {
  due = before.queued_after(client, bulletin)
  after.queued(client) == due
    or (after.is_over() and after.queued(client) == due.closed(wording.farewell))
}

spec fn reaches_only(client: ClientId, before: Room, after: Room) -> Bool {
  every other: ClientId {
    other == client or after.queued(other) == before.queued(other)
  }
}

spec fn is_bid_farewell_at_most(before: Queued, after: Queued) -> Bool {
  after == before or after == before.closed(wording.farewell)
}
