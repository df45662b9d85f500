// What the villagers want of practice.
import ./players { Player }

// A request for another set, or readiness to skip the rest of this one.
pub type Wish = more | ready

const player_count = Player.all.size

// There's room for one wish each, so nobody is both asking and ready.
pub type Wishes { by_player: [Wish?; player_count] }

pub fn Wishes.new() -> Wishes {
  claim every player: Player { result.of(player) is none }

  Wishes { by_player: [none; player_count] }
}

pub fn Wishes.of(self, player: Player) -> Wish? { @by_player[Int(player)] }

pub fn Wishes.set(edit self, player: Player, wish: Wish?) { @by_player[Int(player)] = wish }
