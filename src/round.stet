import ./message { Message }
import ./weather { Sky, Slot }

// A round that's over, so that nothing in it is secret any more. Numbers start at 1.
pub data Round {
  number: Int,
  is_test: Bool,
  message: Message,
  sky: Sky,
  gust: Slot?,
  guess: Message,
}

pub fn Round.parts_understood(self) -> Int { @guess.parts_shared_with(@message) }
