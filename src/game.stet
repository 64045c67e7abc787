// A game's settings.
import ./computer { SampleCount }
import ./players { Players }

pub type RoundCount = Int where it >= 1, "has to be at least 1"

// How many deals a computer player imagines before each card.
pub table Level | samples: SampleCount {
  easy          | 2
  normal        | 20
  hard          | 400
}

pub data Game { players: Players, level: Level, round_count: RoundCount, seed: u64 }
