import cli
import ./game { Game, Level, RoundCount }

// Tricks Before the Gong: a card game in which tricks wait in a pot until a gong sounds.
data Options {
  rounds: RoundCount = 4,  // how many rounds to play
  level: Level = :normal,  // how well the computer plays
  seed: u64?,              // deal the same cards as an earlier game
}

Options is cli.Cli { level as "--level" }

// A fresh seed is short enough to type in again.
const fresh_seed_count = 1_000_000_000

fn main() -> u8 {
  options = cli.read<Options>("gong") catch e { return cli.report(e) }
  Game {
    players: [:ketut, :sari, :wayan, :dewi],
    level: options.level,
    round_count: options.rounds,
    seed: options.seed else u64(Random.below(fresh_seed_count)),
  }.play()

  0
}
