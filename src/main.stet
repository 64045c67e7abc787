import cli
import io
import ./cards { Card }
import ./game { Game, Level, RoundCount }
import ./human
import ./keeping { Keeper }
import ./players
import ./playing
import ./records

// Tricks Before the Gong: a card game in which tricks wait in a pot until a gong sounds.
data Options {
  rounds: RoundCount?,  // how many rounds to play (4 by default)
  level: Level?,        // how well the computer plays (normal by default)
  seed: u64?,           // deal the same cards as an earlier game
  watch: Bool,          // let a computer player take your seat
  resume: cli.File?,    // go on with a saved game
}
  where resume is none or (rounds is none and level is none and seed is none and not watch),
    "--resume can't be given with --seed, --level, --rounds or --watch"

Options is cli.Cli { level as "--level" }

// A fresh seed is short enough to type in again.
const fresh_seed_count = 1_000_000_000

// No file is changed but by saving the game.
claim never uses files except [files.read, keeping.GameFile.create, keeping.GameFile.replace]
claim never uses keeping.GameFile.create except [Keeper.save_as]
claim never uses keeping.GameFile.replace except [Keeper.save_as, Keeper.update]

fn farewell(quit: human.Quit) -> Text {
  name = quit.saved_in else return "You leave the game unfinished. Goodbye!"
  "Your game is saved in {name}. Goodbye!"
}

fn main() -> u8 {
  // The game that's played is the one that the options ask for.
  claim before playing.play_game(chosen, resumed) {
    any cli.read<Options>(_, _, _, _, _) returned options {
      is_asked_for = if options.resume is some(file) {
        last keeping.open(file.text()) returned (saved, _)
          and chosen == saved.game
          and resumed == saved.history
      } else {
        chosen.level == (options.level else :normal)
          and chosen.round_count == (options.rounds else 4)
          and (options.seed is none or options.seed == chosen.seed)
          and resumed is none
      }

      is_asked_for and every seat, player in chosen.players {
        (player is :you) == (seat == 0 and not options.watch)
      }
    }
  }

  options = cli.read<Options>("gong") catch e { return cli.report(e) }
  file = options.resume else {
    chosen = Game {
      players: players.seating(if options.watch { :ketut } else { :you }),
      level: options.level else :normal,
      round_count: options.rounds else 4,
      seed: options.seed else u64(Random.below(fresh_seed_count)),
    }

    return play(chosen, none, Keeper.new())
  }

  (saved, keeper) = keeping.open(file.text()) catch e {
    return match e {
      records.BadLine(bad) => io.report(1, "gong: {file}: line {bad.number}: {bad.problem.message}")
      io.Error(reason) => io.report(1, "gong: {reason}")
    }
  }

  play(saved.game, saved.history, keeper)
}

// Returns the exit code.
fn play(chosen: Game, resumed: List<Card>?, take keeper: Keeper) -> u8 {
  proved require (resumed else []).size <= 48 * chosen.round_count

  playing.play_game(chosen, resumed, keeper) catch e {
    match e {
      human.Quit(quit) => Console.print(farewell(quit))
      io.Error(reason) => return io.report(1, "gong: {reason}")
    }
  }

  0
}
