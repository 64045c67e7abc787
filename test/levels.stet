// Checks that hard players collect more than normal ones. Two of each play the same deals from both
// pairs of seats, so that luck cancels out. It's a script because it's too slow for a plain test.
import io
import /src/game { Level }
import ./matches { Strategy }

const deal_count = 100

// Equal players would collect 1,200, with a standard deviation of about 25.
const least_total = 1250

fn main() -> u8 {
  hard = Strategy.imagines(Level.hard.samples)
  normal = Strategy.imagines(Level.normal.samples)
  first = matches.play([hard, normal, hard, normal], deal_count)
  second = matches.play([normal, hard, normal, hard], deal_count)

  total = first[0] + first[2] + second[1] + second[3]
  if total < least_total {
    return io.report(1, "hard players collected only {total} tricks")
  }

  0
}
