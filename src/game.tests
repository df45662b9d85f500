import ./deck { deal }

const sheep: Message = Message { action: :hide, thing: :sheep, place: :hill }
const apples: Message = Message { ..sheep, thing: :apples }

fn new_game(players: [Player] = [:cirrus, :nimbus, :ada, :bram], seed: Int = 1) -> Game {
  start(players, deal(seed)).0
}

// Has whoever's turn it is add each sign, and returns what the last one caused.
fn Game.brew(edit self, signs: [Weather] = [:rain, :fog, :sun, :sun]) -> Bulletin {
  var told = Bulletin {}
  for sign in signs { told = @apply(:moved(@clouds[0], :add(sign))) }
  told
}

fn Game.let_time_run_out(edit self, times: Int) -> Bulletin {
  var told = Bulletin {}
  for _ in 0..times { told = @apply(:time_up) }
  told
}

fn Game.play_rounds(edit self, count: Int) -> Bulletin {
  var told = Bulletin {}
  for _ in 0..count {
    _ = @brew()
    for villager in copy @villagers { told = @apply(:moved(villager, :vote(sheep))) }
  }

  told
}

fn Game.move_all(edit self, villagers: [Player], move: Move) {
  for villager in villagers { _ = @apply(:moved(villager, move)) }
}

test "a game needs three to eight players, on both sides" {
  expect new_game([:cirrus, :ada]) fails :wrong_numbers
  expect new_game([:cirrus, :nimbus, :virga]) fails :wrong_numbers
  expect new_game([:ada, :bram, :cleo]) fails :wrong_numbers
  expect new_game(Player.all[..9]) fails :wrong_numbers
  expect not new_game(Player.all[..8]).is_over()
}

test "only the clouds are told the message" {
  (game, told) = start([:cirrus, :ada, :bram], deal(1))
  expect told.clouds
    == [:round_began(1, 12), :message_dealt(game.card().message), :turn(:cirrus, [])]
  expect told.villagers == [:round_began(1, 12)]
}

test "clouds take turns, and the order carries on into the next round" {
  var game = new_game([:cirrus, :nimbus, :virga, :ada])
  expect game.apply(:moved(:nimbus, :add(:fog))) fails :not_your_turn
  expect game.apply(:moved(:ada, :add(:fog))) fails :not_a_cloud
  expect game.apply(:moved(:cirrus, :add(:fog))) == Bulletin { clouds: [:turn(:nimbus, [:fog])] }
  _ = game.brew([:rain, :rain, :rain])
  expect game.apply(:moved(:nimbus, :add(:fog))) fails :not_your_turn
  expect game.apply(:moved(:ada, :vote(sheep))).clouds.last() == :turn(:nimbus, [])
}

test "the villagers see the sky after the wind" (seed: Int) {
  var game = new_game(seed: seed)
  seen = smear([:rain, :fog, :sun, :sun], deal(seed).cards[0].gust)
  expect game.brew().villagers == [:sky_shown(seen)]
}

test "a vote closes when all have voted and one message leads" {
  var game = new_game()
  expect game.apply(:moved(:ada, :vote(sheep))) fails :no_sky_yet
  _ = game.brew()
  expect game.apply(:moved(:cirrus, :vote(sheep))) fails :not_a_villager
  expect game.apply(:moved(:ada, :vote(sheep)))
    == Bulletin { villagers: [:voted(Vote { voter: :ada, message: sheep })] }
  expect game.apply(:moved(:bram, :vote(apples))).villagers.last() == :tied
  expect game.apply(:moved(:ada, :vote(apples))).villagers.last() == :round_began(2, 12)
  expect game.rounds.map(round => round.guess) == [apples]
}

test "the game is over after the twelfth round" {
  var game = new_game([:cirrus, :nimbus, :ada]), told = Bulletin {}
  for _ in 0..12 {
    _ = game.brew()
    told = game.apply(:moved(:ada, :vote(sheep)))
  }

  expect told.villagers.last() == :game_over(game.rounds)
  expect game.rounds.map(round => round.message) == deal(1).cards.map(card => card.message)
  expect game.rounds.all(round => round.is_test == (round.number > 6))
  expect game.apply(:moved(:cirrus, :add(:fog))) fails :game_is_over
}

test "talk stays on its own side" {
  var game = new_game()
  expect game.apply(:moved(:nimbus, :say("hi"))) == Bulletin { clouds: [:said(:nimbus, "hi")] }
  expect game.apply(:moved(:ada, :say("hi"))) == Bulletin { villagers: [:said(:ada, "hi")] }
}

test "each side's view has just what it was told" {
  var game = new_game()
  secret = News.message_dealt(game.card().message)
  _ = game.brew([:hail])
  expect game.view(:clouds) == [:round_began(1, 12), secret, :turn(:nimbus, [:hail])]
  expect game.view(:villagers) == [:round_began(1, 12)]

  sky = game.brew([:fog, :fog, :fog]).villagers[0]
  vote = game.apply(:moved(:ada, :vote(sheep))).villagers[0]
  expect game.view(:clouds) == [:round_began(1, 12), secret, sky]
  expect game.view(:villagers) == [:round_began(1, 12), sky, vote]
}

test "a cloud who leaves loses the turn, and comes back last in line" {
  var game = new_game()
  expect game.apply(:left(:cirrus)) == Bulletin { clouds: [:left(:cirrus), :turn(:nimbus, [])] }
  expect game.apply(:returned(:cirrus)) == Bulletin { clouds: [:returned(:cirrus)] }
  expect game.apply(:moved(:cirrus, :add(:fog))) fails :not_your_turn
  expect game.apply(:moved(:nimbus, :add(:fog))).clouds == [:turn(:cirrus, [:fog])]
}

test "a vote doesn't wait for a villager who has left" {
  var game = new_game()
  _ = game.brew()
  _ = game.apply(:moved(:ada, :vote(sheep)))
  expect game.apply(:left(:bram)).villagers.last() == :round_began(2, 12)
}

test "a vote stands when its voter leaves" {
  var game = new_game()
  _ = game.brew()
  _ = game.apply(:moved(:ada, :vote(sheep)))
  _ = game.apply(:left(:ada))
  expect game.apply(:moved(:bram, :vote(apples))).villagers.last() == :tied
  _ = game.apply(:left(:bram))
  _ = game.apply(:time_up)
  expect game.rounds.map(round => round.guess) == [sheep] and not game.is_over()
}

test "an empty village makes no guess" {
  var game = new_game([:cirrus, :nimbus, :ada])
  _ = game.brew()
  _ = game.apply(:left(:ada))
  expect game.rounds.is_empty()
}

test "when time is up, a tie goes to the oldest vote, and no votes are made up" {
  var game = new_game()
  _ = game.brew()
  expect game.apply(:time_up) == Bulletin { villagers: [:no_votes_yet] }
  _ = game.apply(:moved(:bram, :vote(apples)))
  _ = game.apply(:moved(:ada, :vote(sheep)))
  _ = game.apply(:time_up)
  expect game.rounds.map(round => round.guess) == [apples]
}

test "when time is up, the most votes win, though someone hasn't voted" {
  var game = new_game([:cirrus, :ada, :bram, :cleo, :dov])
  _ = game.brew()
  _ = game.apply(:moved(:ada, :vote(sheep)))
  for voter in [Player.bram, :cleo] { _ = game.apply(:moved(voter, :vote(apples))) }
  expect game.rounds.is_empty()
  _ = game.apply(:time_up)
  expect game.rounds.map(round => round.guess) == [apples]
}

test "a game ends if the village stays empty" {
  var game = new_game([:cirrus, :nimbus, :ada])
  _ = game.brew()
  _ = game.apply(:left(:ada))
  expect game.apply(:time_up).clouds == [:deserted(:villagers), :game_over([])]
}

test "during a vote, just a villager's talk or return restarts the count of silences" {
  (event, restarts) = each(
    (Event.moved(:ada, :say("hmm")), true),
    (Event.returned(:ada), true),
    (Event.moved(:cirrus, :say("hmm")), false),
    (Event.returned(:cirrus), false),
    (Event.moved(:ada, :more), false),
    (Event.moved(:ada, :ready), false),
    (Event.left(:ada), false),
  )
  var game = new_game()
  _ = game.brew()
  _ = game.let_time_run_out(9)
  _ = game.apply(event)
  expect game.let_time_run_out(if restarts { 10 } else { 1 })
    == to_everyone(:fell_silent(:villagers)).then(to_everyone(:game_over([])))
}

test "a vote that's cast after nine silences stands, and the next round counts afresh" {
  var game = new_game()
  _ = game.brew()
  _ = game.let_time_run_out(9)
  _ = game.apply(:moved(:ada, :vote(sheep)))
  expect game.apply(:time_up).villagers.last() == :round_began(2, 12)
  expect game.let_time_run_out(10).villagers == [:fell_silent(:clouds), :game_over(game.rounds)]
}

test "a side that leaves after nine silences is said to have gone" {
  side = each(Side.all)
  var game = new_game()
  if side is :villagers { _ = game.brew() }
  _ = game.let_time_run_out(9)
  for player in on_side(game.clouds + game.villagers, side) { _ = game.apply(:left(player)) }
  expect game.apply(:time_up) == to_everyone(:deserted(side)).then(to_everyone(:game_over([])))
}

test "another set takes more than half of the villagers" {
  (size, needed) = each((1, 1), (2, 2), (3, 2), (4, 3), (5, 3), (6, 4))
  asking = each(0..=size)
  villagers = on_side(Player.all, :villagers)
  var game = new_game([Player.cirrus, :nimbus] + villagers[..size])
  game.move_all(villagers[..asking], :more)
  told = game.play_rounds(6)
  sequel: List<News> = if asking >= needed {
    [:set_added, :round_began(7, 18)]
  } else {
    [:round_began(7, 12)]
  }

  expect told.villagers[2..] == sequel and told.clouds[1..1 + sequel.size] == sequel
  expect game.view(:villagers) == sequel.last_items(1)
}

test "with no villager connected as a set ends, the tests follow" {
  var game = new_game()
  game.move_all([:ada, :bram], :more)
  _ = game.play_rounds(5)
  _ = game.brew()
  _ = game.apply(:moved(:ada, :vote(sheep)))
  _ = game.apply(:moved(:bram, :vote(apples)))
  for villager in [Player.ada, :bram] { _ = game.apply(:left(villager)) }
  expect game.apply(:time_up).clouds[1] == :round_began(7, 12)
}

test "in each round, just those who may ask can, and they're reminded as a set ends" {
  practice = each(6, 12, 18)
  var game = new_game(), told = Bulletin {}
  for number in 1..=practice + 6 {
    expect told.villagers.has(:last_chance_to_ask) == (number is 6 | 12 and number <= practice)
    expect not told.clouds.has(:last_chance_to_ask)
    for move in [Move.more, :enough] {
      expect game.apply(:moved(:cirrus, move)) fails :not_yours_to_ask
      if number > practice {
        expect game.apply(:moved(:ada, move)) fails :in_tests
      } else if number > 12 {
        expect game.apply(:moved(:ada, move)) fails :in_last_set
      } else {
        expect game.apply(:moved(:ada, move)).clouds.is_empty()
      }
    }

    if number <= practice - 6 { game.move_all([:ada, :bram], :more) }
    told = game.play_rounds(1)
  }

  expect game.is_over() and game.rounds.all(round => round.is_test == (round.number > practice))
}

test "cutting practice short takes every villager" {
  size = each(1..=6)
  ready = each(0..=size)
  villagers = on_side(Player.all, :villagers)
  var game = new_game([Player.cirrus, :nimbus] + villagers[..size])
  _ = game.play_rounds(3)
  game.move_all(villagers[..ready], :ready)
  told = game.play_rounds(1)
  sequel: List<News> = if ready == size {
    [:practice_cut_short, :round_began(5, 10)]
  } else {
    [:round_began(5, 12)]
  }

  expect told.villagers[2..] == sequel and told.clouds[1..1 + sequel.size] == sequel
}

test "a village that's ready from the start practices for three rounds" {
  var game = new_game(seed: each(0, 1))  // Seed 0's first two messages would leave six tests.
  game.move_all([:ada, :bram], :ready)
  for number in 2..=3 {
    expect game.play_rounds(1).clouds[1] == :round_began(number, 12)
  }

  expect game.play_rounds(1).clouds[1..3] == [:practice_cut_short, :round_began(4, 9)]
  _ = game.play_rounds(6)
  expect game.is_over()
}

test "six tests follow the round in which all are ready, and a set's last round skips nothing" {
  practice = each(3..=18)
  var game = new_game()
  for number in 1..practice {
    if number is 6 | 12 { game.move_all([:ada, :bram], :more) }
    _ = game.play_rounds(1)
  }

  game.move_all([:ada, :bram], :ready)
  expect game.play_rounds(1).clouds.has(:practice_cut_short) == (practice is not 6 | 12 | 18)
  for number in practice + 1..=practice + 6 {
    expect game.view(:villagers) == [:round_began(number, practice + 6)]
    for move in [Move.more, :enough, :ready, :unready] {
      expect game.apply(:moved(:ada, move)) fails :in_tests
    }

    _ = game.play_rounds(1)
  }

  expect game.is_over() and game.rounds.all(round => round.is_test == (round.number > practice))
}

test "readiness is counted when time ends a round, and an absent villager's request is dropped" {
  var game = new_game()
  _ = game.play_rounds(3)
  game.move_all([:bram], :more)
  game.move_all([:ada], :ready)
  _ = game.brew()
  _ = game.apply(:moved(:ada, :vote(sheep)))
  _ = game.apply(:moved(:bram, :vote(apples)))
  _ = game.apply(:left(:bram))
  expect game.apply(:time_up).clouds[1] == :practice_cut_short
  _ = game.apply(:returned(:bram))
  expect game.view(:villagers) == [:round_began(5, 10)]
}

test "an absent villager's readiness isn't shown, and doesn't outlast its set" {
  var game = new_game()
  game.move_all([:bram], :ready)
  _ = game.apply(:left(:bram))
  expect game.view(:villagers) == [:round_began(1, 12)]
  game.move_all([:ada], :more)
  _ = game.play_rounds(6)
  _ = game.apply(:returned(:bram))
  game.move_all([:ada], :ready)
  _ = game.play_rounds(1)
  expect game.view(:villagers) == [:round_began(8, 18), :ready([:ada])]
}

test "enough and unready each take back just their own word, and a refused more takes back none" {
  var game = new_game()
  game.move_all([:ada], :more)
  game.move_all([:bram], :ready)
  _ = game.apply(:moved(:ada, :unready))
  _ = game.apply(:moved(:bram, :enough))
  expect game.view(:villagers)[1..] == [:asking([:ada]), :ready([:bram])]

  for _ in 0..2 {
    game.move_all([:ada, :bram], :more)
    _ = game.play_rounds(6)
  }

  game.move_all([:bram], :ready)
  expect game.apply(:moved(:bram, :more)) fails :in_last_set
  expect game.view(:villagers)[1..] == [:ready([:bram])]
}

type Step = any_event(Event) | next_sign(Weather) | whole_round

fn Game.events_for(self, step: Step) -> List<Event> {
  match step {
    :any_event(event) => [event]
    :next_sign(sign) => @clouds.map(cloud => Event.moved(cloud, :add(sign)))
    :whole_round => {
      (@clouds + @clouds).map(cloud => Event.moved(cloud, :add(:hail)))
        + @villagers.map(villager => Event.moved(villager, :vote(sheep)))
    }
  }
}

test "whatever happens, the sky that's shown is the last four signs that were accepted" (
  seed: Int,
  steps: List<Step>,
) {
  var game = new_game(seed: seed), signs = List<Weather>()
  for step in steps {
    for event in game.events_for(step) {
      told = game.apply(event) catch _ { continue }
      if event is :moved(_, :add(sign)) { signs.push(sign) }
      for news in told.villagers {
        if news is :sky_shown(seen) {
          expect signs.size == 4 and seen.count(slot => slot is none) <= 1
          for slot, shown in seen { expect shown is none or shown == signs[slot] }
        }

        if news is :round_ended(round) {
          expect round.sky[..] == signs
          signs.clear()
        }
      }
    }
  }
}

// How many times in a row time runs out before a step.
type Lull = Int where 0 <= it <= 9

test "whatever happens, a game ends the tenth time in a row that its awaited side is silent" (
  seed: Int,
  has_sky: Bool,
  steps: List<(Lull, Step)>,
) {
  var game = new_game(seed: seed), missed = 0
  if has_sky { _ = game.brew() }
  for (lull, step) in steps + [(9, :any_event(:time_up))] {
    for event in List.filled(lull, Event.time_up) + game.events_for(step) {
      (awaited, other, present) = if game.phase is :brewing(_) {
        (Side.clouds, Side.villagers, game.clouds.size)
      } else {
        (Side.villagers, Side.clouds, game.villagers.size)
      }

      played = game.rounds.size
      told = game.apply(event) catch _ { continue }
      if game.rounds.size > played {
        missed = 0
        continue
      }

      match event {
        :time_up => missed += 1
        :moved(_, :add(_)) => missed = 0
        :moved(player, :say(_)) | :returned(player) if player.side == awaited => missed = 0
        else => {}
      }

      expect game.is_over() == (event is :time_up and (missed == 10 or present == 0))
      if event is :time_up { expect told.for_side(other).is_empty() == not game.is_over() }
    }
  }
}
