// What each connection may be sent.
part of room

spec fn Room.queued(self, client: ClientId) -> Queued {
  @outboxes.get(client)?.queued() else Queued { text: [], is_last: true }
}

spec fn Room.queued_after(self, client: ClientId, bulletin: Bulletin) -> Queued {
  player = @player_at(client) else return @queued(client)
  @queued(client).with_news(bulletin.for_side(player.side), player)
}

spec fn reaches_only(client: ClientId, before: Room, after: Room) -> Bool {
  every other: ClientId {
    other == client or after.queued(other) == before.queued(other)
  }
}

spec fn is_bid_farewell_at_most(before: Queued, after: Queued) -> Bool {
  after == before or after == before.closed(wording.farewell)
}

spec fn Room.side_at(self, client: ClientId) -> Side? { @player_at(client)?.side }

// The side of the sender's seat, or of the seat that they're taking back.
spec fn Room.side_behind(self, client: ClientId, command: Command) -> Side? {
  if @side_at(client) is some(side) { return side }
  :rejoin(key) = command else return none
  @key_holder(key)?.side
}

spec fn Room.key_holder(self, key: Str) -> Player? {
  @passes.first_where(pass => pass.key == key)?.player
}

// What one side has done in a game left the other's seats and outboxes alone, with two exceptions.
// The villagers are sent a sky that's just been finished, and the clouds hear that a round has
// ended.
spec fn stays_on_side(side: Side, before: Room, after: Room) -> Bool {
  :playing(was) = before.stage else return true
  :playing(now) = after.stage else return false
  every seat in before.seats {
    if seat.player.side != side {
      outbox = before.queued(seat.client)
      after.seats.has(seat) and match side {
        :clouds => if was.sky_overhead() is none and now.sky_overhead() is some(seen) {
          after.queued(seat.client) == outbox.with_news([:sky_shown(seen)], seat.player)
        } else {
          after.queued(seat.client) == outbox and look_alike(was, now)
        }
        :villagers => now.rounds != was.rounds or after.queued(seat.client) == outbox
      }
    }
  }
}
