// Everything that a game can tell a side.
import ./ballot { Vote }
import ./message { Message }
import ./players { Player, Side }
import ./round { Round }
import ./weather { SeenSky, Weather }

pub type News =
  | round_began(number: Int, total: Int)
  | message_dealt(Message)
  | turn(cloud: Player, signs_so_far: List<Weather>)
  | sky_shown(SeenSky)
  | voted(Vote)
  | tied
  | said(speaker: Player, words: Text)
  | left(Player)
  | returned(Player)
  | too_slow(cloud: Player)
  | no_votes_yet
  | vote_timed_out
  | asked(Player)
  | stopped_asking(Player)
  | asking(List<Player>)
  | last_chance_to_ask
  | set_added
  | became_ready(Player)
  | too_early_for_tests
  | became_unready(Player)
  | ready(List<Player>)
  | practice_cut_short
  | deserted(Side)
  | fell_silent(Side)
  | round_ended(Round)
  | game_over(List<Round>)

// What each side is told about one event.
pub data Bulletin { clouds: List<News> = [], villagers: List<News> = [] }

pub fn to_everyone(news: News) -> Bulletin { Bulletin { clouds: [news], villagers: [news] } }

pub fn to_side(side: Side, news: News) -> Bulletin {
  match side {
    :clouds => Bulletin { clouds: [news] }
    :villagers => Bulletin { villagers: [news] }
  }
}

pub fn Bulletin.for_side(self, side: Side) -> [News] {
  match side {
    :clouds => @clouds
    :villagers => @villagers
  }
}

pub fn Bulletin.then(self, next: Bulletin) -> Bulletin {
  Bulletin { clouds: @clouds + next.clouds, villagers: @villagers + next.villagers }
}
