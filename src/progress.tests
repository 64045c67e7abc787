import random
import /test/matches { random_card }

type HistorySize = Int where 0 <= it < 2 * 48

// An easy game in which this many cards have been played, with yours picked at random.
fn played_through(first: Player, seed: u64, size: HistorySize) -> Progress {
  game = Game { players: players.seating(first), level: :easy, round_count: 2, seed }
  var progress = Progress.after(game, []), rng = random.new(seed)
  for _ in 0..size {
    pick = if progress.player() is :you {
      Pick.known(random_card(progress.round, edit rng))
    } else {
      Pick.computers_choice
    }

    _ = progress.play(pick)
    if progress.round.board.is_over() { progress.finish_round() }
  }

  progress
}

fn next_number(take rng: Rng) -> Int { rng.below(1_000_000_000) }

// Whether the next card would be played in the same position, with the same random numbers.
fn goes_on_alike(a: Progress, b: Progress) -> Bool {
  (a.game, a.history, a.totals) == (b.game, b.history, b.totals)
    and a.round == b.round
    and next_number(a.rng) == next_number(b.rng)
}

test "a game's history leads to the same game again" (seed: u64, size: HistorySize) {
  progress = played_through(:you, seed, size)
  expect progress.history.size == size
  expect goes_on_alike(Progress.after(progress.game, progress.history), progress)
}

test "taking back gives the game that had got no further" {
  var progress = played_through(:you, 7, 48 + 10)
  kept = each(0, 3, 10)
  progress.take_back(kept)
  expect goes_on_alike(progress, played_through(:you, 7, 48 + kept))
}

test "a change of level moves no card, and changing it back leaves no trace" {
  before = played_through(:you, 7, each(10, 48, 58))
  var progress = copy before
  progress.set_level(:normal)
  expect progress.game.level == :normal and next_number(progress.rng) != next_number(before.rng)
  expect progress.round == before.round and progress.totals == before.totals

  progress.set_level(:easy)
  expect goes_on_alike(progress, before)
}

test "a watched game doesn't remember its finished rounds" {
  progress = played_through(:ketut, 7, 48 + 10)
  expect progress.history.size == 10 and progress.totals.sum() == 12
}
