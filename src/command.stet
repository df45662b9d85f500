// Reads what a player types.
import ./players { Side }

pub type Command = join(wish: Side?) | help | quit

pub table Mistake | advice: Str {
  unprintable     | "That line has characters that can't be shown."
  unknown         | "That isn't a command. Type help for the list."
}

pub fn parse(line: [u8]) -> Command fails Mistake {
  text = line.utf8() else fail Mistake.unprintable
  if text.chars.any(char => char.is_unsafe_to_print()) { fail Mistake.unprintable }

  lower = text.lower_ascii()
  match lower.words().list() {
    ["join"] => :join(none)
    ["join", "clouds" | "cloud"] => :join(:clouds)
    ["join", "villagers" | "villager" | "village"] => :join(:villagers)
    ["help"] => :help
    ["quit"] => :quit
    else => fail Mistake.unknown
  }
}

expect parse("  JOIN   Clouds ") == :join(:clouds)
expect parse("join") == :join(none)
expect parse("join sheep") fails :unknown
expect parse("join\u{1b}[2J") fails :unprintable
expect parse([0xff]) fails :unprintable
