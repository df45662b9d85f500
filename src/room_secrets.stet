// What each connection may be sent.
part of room

spec fn Room.outbox(self, client: ClientId) -> Outbox? { @outboxes.get(client) }

spec fn Room.outbox_after(self, client: ClientId, bulletin: Bulletin) -> Outbox? {
  player = @player_at(client) else return @outbox(client)
  @outbox(client)?.with_news(bulletin.for_side(player.side), player)
}

spec fn reaches_only(client: ClientId, before: Room, after: Room) -> Bool {
  every other: ClientId {
    other == client or after.outbox(other) == before.outbox(other)
  }
}

spec fn is_bid_farewell_at_most(before: Outbox?, after: Outbox?) -> Bool {
  after == before or after == before?.closed(wording.farewell)
}
