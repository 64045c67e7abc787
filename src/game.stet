// Runs a game, and prints it as it goes.
import io
import random { Rng }
import ./boards
import ./cards { Card }
import ./computer { SampleCount }
import ./display { Players, Scores }
import ./human
import ./rounds { Round }
import ./tricks { seat_count }

pub type RoundCount = Int where it >= 1, "has to be at least 1"

// How many deals a computer player imagines before each card.
pub table Level | samples: SampleCount {
  easy          | 2
  normal        | 20
  hard          | 400
}

pub data Game { players: Players, level: Level, round_count: RoundCount, seed: u64 }

pub fn Game.play(self) {
  // The deals depend on the seed alone: the dealer starts from it, and does nothing but deal.
  claim before Round.deal(_, dealer) {
    if Round.deal called {
      last Round.deal(_, left) returned _ and dealer == left
    } else {
      dealer == random.stream(@seed, 0)
    }
  }

  // Each round that's played is a new deal, whose opening lead has moved on one seat.
  claim before Game.play_round(_, round, _, _) {
    last Round.deal(_, _) returned dealt
      and round == dealt
      and Round.deal.calls.size == Game.play_round.calls.size + 1
      and round.board.turn() == Game.play_round.calls.size % 4
  }

  // The game is judged on what each player collected in its rounds, so no trick is lost there.
  claim before display.verdict(_, totals) {
    totals.sum() == 12 * @round_count and every seat in 0..seat_count {
      totals[seat] == Game.play_round.calls.sum(call => (call.result else [0; 4])[seat])
    }
  }

  Console.print("Tricks Before the Gong (seed {@seed})")
  if @players.has(:you) { human.welcome() }

  // The dealer has its own generator, so that a seed gives the same deals however they're played.
  var dealer = random.stream(@seed, 0), rng = random.stream(@seed, 1)
  var totals: Scores = [0; seat_count], input = io.stdin()
  for index in 0..@round_count {
    invariant Round.deal.calls.size == index and Game.play_round.calls.size == index

    Console.print("\n=== Round {index + 1} of {@round_count} ===")
    scores = @play_round(Round.deal(index % seat_count, edit dealer), edit input, edit rng)
    for seat, score in scores { totals[seat] += score }

    Console.print("\nThis round: {display.scores_line(@players, scores)}")
    Console.print("In all:     {display.scores_line(@players, totals)}")
  }

  Console.print("\n{display.verdict(@players, totals)}")
}

fn Game.play_round(self, take round: Round, edit input: io.Reader, edit rng: Rng) -> Scores {
  proved require not round.board.is_over()
  claim if succeeds { result.sum() == 12 }
  claim if succeeds {
    last Game.play_card(_, after, _) returned _ and result == after.board.tally.scores
  }

  // No card is played without being announced.
  claim never uses Round.play except [Game.play_card, computer.forecasts]

  // The card that's played is the one that its player has just chosen, in this very position.
  claim before Game.play_card(_, now, card) {
    if @players[now.board.turn()] is :you {
      last human.choose_card(_, view, _) returned chosen and view == now.view() and chosen == card
    } else {
      last computer.choose_card(view, _, _) returned chosen
        and view == now.view()
        and chosen == card
    }
  }

  // A computer player imagines as many deals as its level says.
  claim before computer.choose_card(_, samples, _) { samples == @level.samples }

  // You're only asked to choose from your own hand, and no computer player is given it.
  claim before human.choose_card(_, view, _) { @players[view.board.turn()] is :you }
  claim before computer.choose_card(view, _, _) { @players[view.board.turn()] is not :you }

  while not round.board.is_over() {
    view = round.view()
    if view.board.trick.cards.is_empty() {
      Console.print(display.trick_heading(@players, view.board))
    }

    player = @players[view.board.turn()]
    card = if player is :you {
      human.choose_card(@players, view, edit input)
    } else {
      computer.choose_card(view, @level.samples, edit rng)
    }

    @play_card(edit round, card)
  }

  round.board.tally.scores
}

fn Game.play_card(self, edit round: Round, card: Card) {
  proved require round.board.trick.allows(round.hand(), card)

  // The card is announced under its player's name.
  claim Console.print(
    display.play_line(@players[old round.board.turn()], card, old round.board)
  ) called

  // That card is played, and a finished trick is announced just as it was scored.
  claim last Round.play(_, _) returned outcome
    and boards.is_played(old round.board, round.board, card, outcome)
    and Console.print.calls.size == (if outcome is none { 1 } else { 2 })
    and if outcome is some(finished) {
      Console.print(display.outcome_line(@players, finished, round.board.tally.pot)) called
    }

  Console.print(display.play_line(@players[round.board.turn()], card, round.board))
  if round.play(card) is some(finished) {
    Console.print(display.outcome_line(@players, finished, round.board.tally.pot))
  }
}
