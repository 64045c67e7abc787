// Checks that hard players collect more than normal ones. Two of each play a deal, and then swap
// hands, so that its luck cancels out. This is a script because it's too slow for a plain test.
import io
import random
import /src/computer
import /src/game { Level }
import /src/rounds { Round }

const deal_count = 100

// Equal players would collect 1,200, with a standard deviation of about 25.
const least_total = 1250

fn main() -> u8 {
  var dealer = random.new(1), rng = random.new(2), total = 0
  for number in 0..deal_count {
    dealt = Round.deal(number % 4, edit dealer)
    for side in 0..2 {
      var round = copy dealt
      while not round.board.is_over() {
        level = if round.board.turn() % 2 == side { Level.hard } else { Level.normal }
        _ = round.play(computer.choose_card(round.view(), level.samples, edit rng))
      }

      total += round.board.tally.scores[side] + round.board.tally.scores[side + 2]
    }
  }

  if total < least_total {
    return io.report(1, "hard players collected only {total} tricks")
  }

  0
}
