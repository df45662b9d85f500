// What players read. No text here ends with a newline.
import ./players { Player, Side, on_side }

pub const welcome = """
  A LANGUAGE MADE OF WEATHER
  The clouds know something that the village needs to hear, and have only weather to say it with.
  Type join, join clouds or join villagers. Type help for the rules.
  """

pub const help = """
  Commands
    join [clouds|villagers]   take a seat, or change sides before the game
    help, quit
  """

pub fn seated(player: Player) -> Text { "You are {player.title}, one of the {player.side}." }

pub fn lobby(seated: [Player]) -> Text {
  "Clouds: {names(on_side(seated, :clouds))}. Villagers: {names(on_side(seated, :villagers))}."
}

fn names(players: [Player]) -> Text {
  if players.is_empty() { "nobody" } else { players.map(player => player.title).join(", ") }
}
