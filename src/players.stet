// Who plays, and how they divide into sides.

pub const min_players = 3
pub const max_players = 8

pub type Side = clouds | villagers

// The server hands out the names, since one that a player chose would be a word that crosses sides.
// Each side has seven, so a full game always has someone on the other.
pub table Player | side: Side | title: Str {
  cirrus         | :clouds    | "Cirrus"
  nimbus         | :clouds    | "Nimbus"
  stratus        | :clouds    | "Stratus"
  cumulus        | :clouds    | "Cumulus"
  virga          | :clouds    | "Virga"
  pileus         | :clouds    | "Pileus"
  arcus          | :clouds    | "Arcus"
  ada            | :villagers | "Ada"
  bram           | :villagers | "Bram"
  cleo           | :villagers | "Cleo"
  dov            | :villagers | "Dov"
  esme           | :villagers | "Esme"
  finn           | :villagers | "Finn"
  greta          | :villagers | "Greta"
}

pub fn on_side(players: [Player], side: Side) -> List<Player> {
  players.filter(player => player.side == side)
}

// Finds a name for a newcomer, who goes to the smaller side unless they wish for one. Returns none
// if there's no room.
pub fn free_seat(seated: [Player], wish: Side?) -> Player? {
  claim if result is some(player) {
    seated.size < 8 and not seated.has(player) and (wish is none or wish == player.side)
  }

  if seated.size >= max_players { return none }
  has_fewer_villagers = on_side(seated, :villagers).size < on_side(seated, :clouds).size
  side: Side = wish else if has_fewer_villagers { :villagers } else { :clouds }
  Player.all.first_where(player => player.side == side and not seated.has(player))
}

expect free_seat([], none) == :cirrus
expect free_seat([:cirrus], none) == :ada
expect free_seat([:nimbus], :clouds) == :cirrus
expect free_seat(on_side(Player.all, :clouds), :clouds) is none
expect free_seat(on_side(Player.all, :clouds), :villagers) == :ada
expect free_seat(on_side(Player.all, :clouds) + [Player.ada], :villagers) is none
