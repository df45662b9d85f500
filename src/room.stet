// The state that all connections share: who sits where, and what each has yet to be sent. A change
// runs on a draft, so a command that's refused leaves the room as it was.
part room_rules, room_secrets

import codec
import sha256
import shared_state { SharedState, Table, Tx, Visitor }
import tasks
import ./command { Command, Mistake }
import ./deck { Deck }
import ./game { Awaited, Event, Game, Refusal, have_parted, is_by, look_alike_to_villagers }
import ./news { Bulletin, News }
import ./outbox { Outbox, Queued }
import ./players { Player, Side }
import ./round { Round }
import ./wording

const output_added = tasks.Notify.new()
pub const game_changed = tasks.Notify.new()

pub shared port Shared = SharedState<Room>

pub type ClientId = distinct Int

data Seat { player: Player, client: ClientId }

// A secret that lets a player take their seat back.
data Pass { player: Player, key: Text }

type Stage = lobby(Deck) | playing(Game)

pub type Room {
  outboxes: Table<ClientId, Outbox> = Table(),
  clients_so_far: Int = 0,
  seats: List<Seat> = [],
  passes: List<Pass> = [],
  stage: Stage,
}
  // No connection has two seats, and no player has two connections.
  claim every at, seat in @seats {
    every other in @seats[..at] { other.client != seat.client and other.player != seat.player }
  }

// To a player, `dictionary from 99` and `dictionary from two` are the same slip, so they get the
// same advice. The first is a Denial only because the parser can't know which rounds are finished.
pub table Denial  | advice: Str {
  no_room         | "There's no room there. A game has at most eight players, and seven on a side."
  no_seat         | "You don't have a seat. Type join."
  has_seat        | "You already have a seat."
  not_started     | "The game hasn't started. When everyone is here, type start."
  already_started | "The game has already started."
  shut_out        | "The game has already started. If you had a seat, type rejoin KEY."
  no_such_round   | Mistake.bad_round.advice
}

// Why a line wasn't obeyed.
pub type Problem = mistake(Mistake) | denial(Denial) | refusal(Refusal)

fn Problem.advice(self) -> Str {
  match self {
    :mistake(mistake) => mistake.advice
    :denial(denial) => denial.advice
    :refusal(refusal) => refusal.advice
  }
}

fn Room.visit_tables(edit self, edit visitor: Visitor) { @outboxes.visit(edit visitor) }

pub fn new(take deck: Deck) -> SharedState<Room> {
  shared_state.new(Room { stage: :lobby(deck) }, Room.visit_tables)
}

pub fn Room.is_over(self) -> Bool { @stage is :playing(current) and current.is_over() }

pub fn Room.awaited(self) -> Awaited {
  if @stage is :playing(current) { current.awaited() } else { :nothing }
}

// Does nothing if what was awaited has come in the meantime.
pub fn Room.give_up_on(edit self, edit tx: Tx, awaited: Awaited) {
  claim if (old self).is_in_play() and (old self).awaited() == awaited {
    is_played(:time_up, old self, self)
  } else {
    identical(self, old self)
  }

  if awaited is :nothing or @awaited() != awaited { return }
  @play(edit tx, :time_up) catch _ { panic("a game in play never refuses the clock") }
}

pub fn Room.has_seat(self, client: ClientId) -> Bool { @player_at(client) is not none }

// Returns none if the game hasn't started.
pub fn Room.finished_rounds(self) -> List<Round>? {
  if @stage is :playing(current) { current.rounds } else { none }
}

pub fn Room.connect(edit self, edit tx: Tx) -> ClientId {
  // Whatever the game holds, a newcomer gets the next id and just the welcome.
  claim @clients_so_far == old @clients_so_far + 1 and result == ClientId(@clients_so_far)
  claim @queued(result) == if @is_over() { welcomed().closed(wording.farewell) } else { welcomed() }

  // Nobody hears of a new connection.
  claim reaches_only(result, old self, self)
  claim identical(@stage, old @stage) and identical(@seats, old @seats)

  @clients_so_far += 1
  client = ClientId(@clients_so_far)
  @outboxes.put(client, Outbox { text: "{wording.welcome}\n" })
  if @is_over() { @dismiss(edit tx, client, wording.farewell) }
  client
}

pub fn Room.disconnect(edit self, edit tx: Tx, client: ClientId) {
  claim if (old self).player_at(client) is some(leaver) {
    stays_on_side(leaver.side, old self, self)
  }

  claim every id: ClientId {
    @player_at(id) == if id == client { none } else { (old self).player_at(id) }
  }

  claim if (old @stage) is :playing(was) and not was.is_over() {
    @stage is :playing(now)
      and if (old self).player_at(client) is some(leaver) {
        was.outcome(:left(leaver)) is some(:played(next, told))
          and identical(now, next)
          and every id: ClientId { id == client or is_published(told, id, old self, self) }
      } else {
        identical(now, was) and reaches_only(client, old self, self)
      }
  }

  @outboxes.remove(client)
  player = @player_at(client) else return
  @seats.retain(seat => seat.client != client)
  prove every id: ClientId {
    @player_at(id) == if id == client { none } else { (old self).player_at(id) }
  }

  if @stage is :lobby(_) {
    @announce_lobby(edit tx)
  } else if not @is_over() {
    @play(edit tx, :left(player)) catch _ { panic("a game in play never refuses a leaver") }
  }
}

pub fn Room.obey(edit self, edit tx: Tx, client: ClientId, command: Command)
    fails Denial | Refusal {
  // Whatever is typed, the other side gets only a finished sky or the end of a round.
  claim if succeeds and (old self).side_behind(client, command) is some(side) {
    stays_on_side(side, old self, self)
  }

  // Nobody is told to join once it's too late, or turned away without hearing of `rejoin`.
  claim if fails Denial(:no_seat) { (old @stage) is :lobby(_) }
  claim if fails Denial(:already_started) { (old self).has_seat(client) }

  // During a game, each command is refused or carried out just as room_rules.stet says.
  claim if (old self).is_in_play() {
    (old self).reply_due(client, command) is some(reply) and match reply {
      :obeyed => succeeds
      :denied(denial) => fails Denial(given) and given == denial
      :refused(refusal) => fails Refusal(given) and given == refusal
    }
  }

  claim if succeeds and (old self).is_in_play() { is_obeyed(client, command, old self, self) }

  match command {
    :join(wish) => @join(edit tx, client, wish)
    :rejoin(key) => @rejoin(edit tx, client, key)
    :start => @start(edit tx, client)
    :move(move) => @play(edit tx, :moved(@require_seat(client), move))
    :look => @show_round(edit tx, client)
    :history => {
      _ = @require_seat(client)
      @tell(edit tx, client, wording.history(@game().rounds))
    }
    :dictionary(from) => @show_dictionary(edit tx, client, from)
    :help => @tell(edit tx, client, wording.help)
    :quit => @dismiss(edit tx, client, wording.goodbye)
  }
}

fn Room.player_at(self, client: ClientId) -> Player? {
  claim every seat in @seats { seat.client != client or result == seat.player }
  claim if result is some(player) { @seats.has(Seat { player, client }) }

  @seats.first_where(seat => seat.client == client)?.player
}

fn Room.require_seat(self, client: ClientId) -> Player fails Denial {
  @player_at(client) else fail if @stage is :lobby(_) { Denial.no_seat } else { Denial.shut_out }
}

fn Room.game(self) -> read Game fails Denial {
  :playing(current) = @stage else fail Denial.not_started
  current
}

fn Room.seated(self) -> List<Player> { @seats.map(seat => seat.player) }

fn Room.join(edit self, edit tx: Tx, client: ClientId, wish: Side?) fails Denial {
  if @stage is :playing(_) {
    // Someone with no seat may have lost their connection, so they're told of `rejoin`.
    fail if @has_seat(client) { Denial.already_started } else { Denial.shut_out }
  }

  @seats.retain(seat => seat.client != client)
  player = players.free_seat(@seated(), wish) else fail Denial.no_room
  @seats.push(Seat { player, client })
  @tell(edit tx, client, wording.seated(player))
  @announce_lobby(edit tx)
}

fn Room.announce_lobby(edit self, edit tx: Tx) {
  text = wording.lobby(@seated())
  for seat in copy @seats { @tell(edit tx, seat.client, text) }
}

fn Room.start(edit self, edit tx: Tx, client: ClientId) fails Denial | Refusal {
  // The start tells a villager just a key and that round 1 has begun, and a visitor nothing.
  claim if succeeds {
    every id: ClientId { is_started(id, old self, self) }
  }

  _ = @require_seat(client)
  :lobby(deck) = @stage else fail Denial.already_started
  (started, opening) = game.start(@seated(), deck)
  @stage = :playing(started)
  for done, seat in copy @seats {
    invariant @passes.size == old @passes.size + done
    invariant every at, told in @seats[..done] {
      pass = @passes[old @passes.size + at]
      pass.player == told.player
        and @queued(told.client)
          == (old self).queued(told.client).with_line(wording.key_notice(pass.key))
    }

    invariant every id: ClientId {
      (any told in @seats[..done] { told.client == id }) or @queued(id) == (old self).queued(id)
    }

    key = codec.hex(Random.bytes(16))
    @tell(edit tx, seat.client, wording.key_notice(key))
    @passes.push(Pass { player: seat.player, key })
  }

  @publish(edit tx, opening)
}

fn Room.rejoin(edit self, edit tx: Tx, client: ClientId, key: Str) fails Denial | Refusal {
  // A key gives the seat that it was issued for, and a wrong one gives none.
  claim if succeeds { @player_at(client) == (old self).key_holder(key) }
  claim if succeeds and (old self).key_holder(key) is some(holder) {
    stays_on_side(holder.side, old self, self)
  }

  claim if (old self).has_seat(client) {
    fails Denial(:has_seat)
  } else if (old self).is_in_play() {
    succeeds
  }

  claim if succeeds { is_rejoined(client, key, old self, self) }

  if @has_seat(client) { fail Denial.has_seat }
  player = @passes.first_where(pass => sha256.constant_time_eq(pass.key, key))?.player
    else return @dismiss(edit tx, client, wording.wrong_key)

  // The old connection may be dead without the server knowing it yet.
  if @seats.first_where(seat => seat.player == player)?.client is some(stale) {
    @dismiss(edit tx, stale, wording.seat_taken)
    @seats.retain(seat => seat.player != player)
  }

  @seats.push(Seat { player, client })
  prove every id: ClientId {
    was = (old self).player_at(id)
    @player_at(id) == if id == client { player } else if was == player { none } else { was }
  }

  prove every id: ClientId {
    before = (old self).queued(id)
    @queued(id)
      == if (old self).player_at(id) == player { before.closed(wording.seat_taken) } else { before }
  }

  spec seated = self
  @play(edit tx, :returned(player))
  prove every id: ClientId {
    @queued(id)
      == if seated.player_at(id) is some(reader) and reader.side == player.side {
        seated.queued(id).with_news([:returned(player)], reader)
      } else {
        seated.queued(id)
      }
  }

  @show_round(edit tx, client)
}

fn Room.play(edit self, edit tx: Tx, event: Event) fails Denial | Refusal {
  claim if succeeds and is_by(event, :clouds) { stays_on_side(:clouds, old self, self) }
  claim if succeeds and is_by(event, :villagers) { stays_on_side(:villagers, old self, self) }

  claim if succeeds { is_played(event, old self, self) }
  claim if (old @stage) is :playing(was) {
    if was.outcome(event) is some(:refused(refusal)) {
      fails Refusal(given) and given == refusal
    } else {
      succeeds
    }
  }

  :playing(current) = edit @stage else fail Denial.not_started
  bulletin = current.apply(event)
  prove every seat in @seats { @player_at(seat.client) == seat.player }
  @publish(edit tx, bulletin)
}

fn Room.show_round(edit self, edit tx: Tx, client: ClientId) fails Denial {
  player = @require_seat(client)
  @report(edit tx, Seat { player, client }, @game().view(player.side))
}

fn Room.show_dictionary(edit self, edit tx: Tx, client: ClientId, from: Int?) fails Denial {
  _ = @require_seat(client)
  rounds = @game().rounds
  if from is some(number) and not (1 <= number <= rounds.size) { fail Denial.no_such_round }
  @tell(edit tx, client, wording.dictionary_so_far(rounds, from))
}

// This is the only way that one player's move reaches another.
fn Room.publish(edit self, edit tx: Tx, bulletin: Bulletin) {
  // Each player gets all of their own side's news and no other, and someone with no seat gets none.
  claim every id: ClientId { is_published(bulletin, id, old self, self) }

  @deliver(edit tx, bulletin)
  if @is_over() { @dismiss_everyone(edit tx) }
  tx.wake_all(game_changed)
}

fn Room.deliver(edit self, edit tx: Tx, bulletin: Bulletin) {
  claim every client: ClientId { @queued(client) == (old self).queued_after(client, bulletin) }

  for done, seat in copy @seats {
    invariant every told in @seats[..done] {
      @queued(told.client) == (old self).queued_after(told.client, bulletin)
    }

    invariant every client: ClientId {
      (any told in @seats[..done] { told.client == client })
        or @queued(client) == (old self).queued(client)
    }

    @report(edit tx, seat, bulletin.for_side(seat.player.side))
  }
}

fn Room.dismiss_everyone(edit self, edit tx: Tx) {
  claim every client: ClientId {
    is_bid_farewell_at_most((old self).queued(client), @queued(client))
  }

  for client in @outboxes.keys() { @dismiss(edit tx, client, wording.farewell) }
}

fn Room.report(edit self, edit tx: Tx, seat: Seat, news: [News]) {
  claim @queued(seat.client) == (old self).queued(seat.client).with_news(news, seat.player)
  claim reaches_only(seat.client, old self, self)

  if news.is_empty() { return }
  @outboxes.at_to_edit(seat.client).add_news(news, seat.player)
  tx.wake_all(output_for(seat.client))
}

// Other modules can add nothing else to an outbox, so they can't word a refusal that names a
// secret.
pub fn Room.advise(edit self, edit tx: Tx, client: ClientId, problem: Problem) {
  claim only_answers(
    client,
    (old self).queued(client).with_line("! {problem.advice()}"),
    old self,
    self,
  )

  @tell(edit tx, client, "! {problem.advice()}")
}

fn Room.tell(edit self, edit tx: Tx, client: ClientId, text: Str) {
  claim @queued(client) == (old self).queued(client).with_line(text)
  claim reaches_only(client, old self, self)

  @outboxes.at_to_edit(client).add_line(text)
  tx.wake_all(output_for(client))
}

fn Room.dismiss(edit self, edit tx: Tx, client: ClientId, last_words: Str) {
  claim @queued(client) == (old self).queued(client).closed(last_words)
  claim reaches_only(client, old self, self)

  @outboxes.at_to_edit(client).close(last_words)
  tx.wake_all(output_for(client))
}

pub fn output_for(client: ClientId) -> tasks.Notify { output_added.derive(Int(client)) }

pub fn Room.has_output(self, client: ClientId) -> Bool { @outboxes.at(client).text != "" }

pub fn Room.is_closing(self, client: ClientId) -> Bool { @outboxes.at(client).is_last }

pub fn Room.take_output(edit self, client: ClientId) -> Outbox {
  claim result.queued() == (old self).queued(client)
  claim only_answers(client, Queued { text: [], is_last: result.is_last }, old self, self)

  edit outbox = @outboxes.at_to_edit(client)
  Outbox { text: replace(edit outbox.text, ""), is_last: outbox.is_last }
}
