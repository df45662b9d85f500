// Proves that a villager, or someone with no seat, is sent nothing that depends on a secret. Each
// `keeps_secrets` function takes one step in two rooms that differ in their secrets, and compares
// what the watcher gets. Nothing calls them: they're here to be proved.
part of room

spec fn Room.side_at(self, client: ClientId) -> Side? { @player_at(client)?.side }

// The side of the sender's seat, or of the seat that they're taking back.
spec fn Room.side_behind(self, client: ClientId, command: Command) -> Side? {
  if @side_at(client) is some(side) { return side }
  :rejoin(key) = command else return none
  @key_holder(key)?.side
}

// What one side has done in a game left the other's seats and outboxes alone, with two exceptions.
// The villagers are sent a sky that's just been finished, and the clouds hear that a round has
// ended.
spec fn stays_on_side(side: Side, before: Room, after: Room) -> Bool {
  :playing(was) = before.stage else return true
  :playing(now) = after.stage else return false
  every seat in before.seats {
    if seat.player.side != side {
      outbox = before.queued(seat.client)
      after.seats.has(seat) and match side {
        :clouds => if was.sky_overhead() is none and now.sky_overhead() is some(seen) {
          after.queued(seat.client) == outbox.with_news([:sky_shown(seen)], seat.player)
        } else {
          after.queued(seat.client) == outbox and look_alike_to_villagers(was, now)
        }
        :villagers => now.rounds != was.rounds or after.queued(seat.client) == outbox
      }
    }
  }
}

// Two rooms whose games differ only in what's hidden from the villagers.
spec fn rooms_look_alike_to_villagers(one: Room, other: Room) -> Bool {
  one.stage is :playing(first)
    and other.stage is :playing(second)
    and look_alike_to_villagers(first, second)
    and one.passes == other.passes
}

// The client isn't a cloud, and has the same seat, if any, and the same outbox in both rooms.
// That everyone gets the farewell is only tested, so here it's added wherever it's missing.
spec fn is_treated_alike(client: ClientId, one: Room, other: Room) -> Bool {
  one.side_at(client) != :clouds
    and one.player_at(client) == other.player_at(client)
    and if one.is_over() {
      one.queued(client).closed(wording.farewell) == other.queued(client).closed(wording.farewell)
    } else {
      one.queued(client) == other.queued(client)
    }
}

spec fn has_learned_nothing(watcher: ClientId, one: Room, other: Room) -> Bool {
  opaque
  (one.stage is :playing(first) and other.stage is :playing(second) and have_parted(first, second))
    or (rooms_look_alike_to_villagers(one, other) and is_treated_alike(watcher, one, other))
}

fn Room.reply(edit self, edit tx: Tx, client: ClientId, command: Command) -> Reply {
  proved require @is_in_play()
  claim (old self).reply_due(client, command) is some(due) and due == result
  claim if result is :obeyed { is_obeyed(client, command, old self, self) }

  @obey(edit tx, client, command) catch e {
    return match e {
      Denial(denial) => :denied(denial)
      Refusal(refusal) => :refused(refusal)
    }
  }

  :obeyed
}

// A refused command's draft is dropped, so only the refusal itself is compared.
pub fn command_keeps_secrets(
  edit one: Room,
  edit other: Room,
  edit tx: Tx,
  sender: ClientId,
  command: Command,
  watcher: ClientId,
) -> ProofOnly<Bool> fails nothing {
  proved require rooms_look_alike_to_villagers(one, other), not one.is_over()
  proved require is_treated_alike(sender, one, other), is_treated_alike(watcher, one, other)
  proved require one.side_behind(sender, command) != :clouds
  claim result

  reply = one.reply(edit tx, sender, command)
  other_reply = other.reply(edit tx, sender, command)
  proof replies_agree(old one, old other, sender, command)
  proof if reply is :obeyed {
    effects_agree(old one, old other, sender, command, watcher, one, other)
  }

  proof_only(
    reply == other_reply and (reply is not :obeyed or has_learned_nothing(watcher, one, other))
  )
}

pub fn clock_keeps_secrets(
  edit one: Room,
  edit other: Room,
  edit tx: Tx,
  watcher: ClientId,
) -> ProofOnly<Bool> fails nothing {
  proved require rooms_look_alike_to_villagers(one, other),
    not one.is_over(),
    is_treated_alike(watcher, one, other)
  claim result

  proof if one.stage is :playing(first) and other.stage is :playing(second) {
    game.event_keeps_secrets(first, second, :time_up)
  }

  one.give_up_on(edit tx, one.awaited())
  other.give_up_on(edit tx, other.awaited())
  proof_only(has_learned_nothing(watcher, one, other))
}

pub fn leaving_keeps_secrets(
  edit one: Room,
  edit other: Room,
  edit tx: Tx,
  leaver: ClientId,
  watcher: ClientId,
) -> ProofOnly<Bool> fails nothing {
  proved require rooms_look_alike_to_villagers(one, other), not one.is_over()
  proved require leaver != watcher,
    is_treated_alike(leaver, one, other),
    is_treated_alike(watcher, one, other)
  claim result

  proof if one.stage is :playing(first)
      and other.stage is :playing(second)
      and one.player_at(leaver) is some(player) {
    game.event_keeps_secrets(first, second, :left(player))
  }

  one.disconnect(edit tx, leaver)
  other.disconnect(edit tx, leaver)
  proof_only(has_learned_nothing(watcher, one, other))
}

proof fn replies_agree(one: Room, other: Room, sender: ClientId, command: Command) {
  require rooms_look_alike_to_villagers(one, other), is_treated_alike(sender, one, other)
  claim if one.reply_due(sender, command) is some(reply)
      and other.reply_due(sender, command) is some(other_reply) {
    reply == other_reply
  }

  if one.stage is :playing(first)
      and other.stage is :playing(second)
      and command is :move(move)
      and one.player_at(sender) is some(player) {
    game.event_keeps_secrets(first, second, :moved(player, move))
  }
}

proof fn effects_agree(
  one: Room,
  other: Room,
  sender: ClientId,
  command: Command,
  watcher: ClientId,
  one_after: Room,
  other_after: Room,
) {
  require rooms_look_alike_to_villagers(one, other), not one.is_over()
  require is_treated_alike(sender, one, other), is_treated_alike(watcher, one, other)
  require one.side_behind(sender, command) != :clouds,
    command is not :rejoin(_) or one.player_at(sender) is none
  require is_obeyed(sender, command, one, one_after), is_obeyed(sender, command, other, other_after)
  claim has_learned_nothing(watcher, one_after, other_after)

  if one.stage is :playing(first) and other.stage is :playing(second) {
    if command is :move(move) and one.player_at(sender) is some(player) {
      prove other.player_at(sender) == player
      prove second.outcome(:moved(player, move)) is not none
      game.event_keeps_secrets(first, second, :moved(player, move))
      prove has_learned_nothing(watcher, one_after, other_after)
    }

    // `look` sends just the view, which is the same in both games.
    if command is :look { game.view_keeps_secrets(first, second) }

    if command is :rejoin(key) {
      if one.key_holder(key) is some(player)
          and one_after.stage is :playing(next)
          and other_after.stage is :playing(other_next) {
        game.event_keeps_secrets(first, second, :returned(player))
        if look_alike_to_villagers(next, other_next) { game.view_keeps_secrets(next, other_next) }
      }
    }
  }
}
