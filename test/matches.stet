// Plays computer players against each other, for the tests and the script that compare how well
// they do.
import random { Rng }
import /src/cards { Card }
import /src/computer { SampleCount }
import /src/rounds { Round }
import /src/scoring { Scores }

pub type Strategy = imagines(SampleCount) | at_random

pub fn random_card(round: Round, edit rng: Rng) -> Card {
  rng.choice(round.legal_cards()) else panic("a player is stuck")
}

fn Strategy.choose_card(self, round: Round, edit rng: Rng) -> Card {
  match self {
    :imagines(samples) => computer.choose_card(round.view(), samples, edit rng)
    :at_random => random_card(round, edit rng)
  }
}

// What each seat collects in this many rounds. Every match has the same deals.
pub fn play(seats: [Strategy; 4], round_count: Size) -> Scores {
  var dealer = random.new(1), rng = random.new(2), totals: Scores = [0; 4]
  for number in 0..round_count {
    var round = Round.deal(number % 4, edit dealer)
    while not round.board.is_over() {
      _ = round.play(seats[round.board.turn()].choose_card(round, edit rng))
    }

    for seat, score in round.board.tally.scores { totals[seat] += score }
  }

  totals
}
