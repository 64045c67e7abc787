import cli
import io
import ./game { Game, Level, RoundCount }
import ./human
import ./keeping { Keeper }

// Tricks Before the Gong: a card game in which tricks wait in a pot until a gong sounds.
data Options {
  rounds: RoundCount = 4,  // how many rounds to play
  level: Level = :normal,  // how well the computer plays
  seed: u64?,              // deal the same cards as an earlier game
  watch: Bool,             // let a computer player take your seat
}

Options is cli.Cli { level as "--level" }

// A fresh seed is short enough to type in again.
const fresh_seed_count = 1_000_000_000

fn farewell(keeper: Keeper) -> Text {
  name = keeper.saved_in() else return "You leave the game unfinished. Goodbye!"
  "Your game is saved in {name}. Goodbye!"
}

fn main() -> u8 {
  // The game that's played is the one that the options ask for.
  claim before Game.play(chosen) {
    any cli.read<Options>(_, _, _, _, _) returned options {
      chosen.level == options.level
        and chosen.round_count == options.rounds
        and (options.seed is none or options.seed == chosen.seed)
        and every seat, player in chosen.players {
          (player is :you) == (seat == 0 and not options.watch)
        }
    }
  }

  options = cli.read<Options>("gong") catch e { return cli.report(e) }
  chosen = Game {
    players: game.seating(if options.watch { :ketut } else { :you }),
    level: options.level,
    round_count: options.rounds,
    seed: options.seed else u64(Random.below(fresh_seed_count)),
  }

  var keeper = Keeper.new(chosen)
  chosen.play(edit keeper) catch e {
    match e {
      human.Quit(_) => Console.print(farewell(keeper))
      io.Error(reason) => return io.report(1, "gong: {reason}")
    }
  }

  0
}
