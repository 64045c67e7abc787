// Runs a game, and prints it as it goes.
import io
import random { Rng }
import ./computer { SampleCount }
import ./display { Players, Scores }
import ./human
import ./rounds { Round }
import ./tricks { seat_count }

pub type RoundCount = Int where it >= 1, "has to be at least 1"

// How many deals a computer player imagines before each card.
pub table Level | samples: SampleCount {
  easy          | 2
  normal        | 20
  hard          | 400
}

pub data Game { players: Players, level: Level, round_count: RoundCount, seed: u64 }

pub fn Game.play(self) {
  Console.print("Tricks Before the Gong (seed {@seed})")
  if @players.has(:you) { human.welcome() }

  // The dealer has its own generator, so that a seed gives the same deals however they're played.
  var dealer = random.stream(@seed, 0), rng = random.stream(@seed, 1)
  var totals: Scores = [0; seat_count], input = io.stdin()
  for index in 0..@round_count {
    Console.print("\n=== Round {index + 1} of {@round_count} ===")
    scores = @play_round(Round.deal(index % seat_count, edit dealer), edit input, edit rng)
    for seat, score in scores { totals[seat] += score }

    Console.print("\nThis round: {display.scores_line(@players, scores)}")
    Console.print("In all:     {display.scores_line(@players, totals)}")
  }

  Console.print("\n{display.verdict(@players, totals)}")
}

fn Game.play_round(self, take round: Round, edit input: io.Reader, edit rng: Rng) -> Scores {
  claim if succeeds { result.sum() == 12 }

  while not round.board.is_over() {
    view = round.view()
    if view.board.trick.cards.is_empty() {
      Console.print(display.trick_heading(@players, view.board))
    }

    player = @players[view.board.turn()]
    card = if player is :you {
      human.choose_card(@players, view, edit input)
    } else {
      computer.choose_card(view, @level.samples, edit rng)
    }

    Console.print(display.play_line(player, card, view.board))
    if round.play(card) is some(finished) {
      Console.print(display.outcome_line(@players, finished, round.board.tally.pot))
    }
  }

  round.board.tally.scores
}
