// Runs a game, and prints it as it goes.
import io
import random { Rng }
import ./boards
import ./cards { Card }
import ./computer { SampleCount }
import ./dealing { Dealer, computers_rng, deal_of }
import ./display
import ./human
import ./keeping { Keeper }
import ./players { Players }
import ./rounds { Round }
import ./scoring { Scores, tricks_per_round }
import ./tricks { seat_count }

pub type RoundCount = Int where it >= 1, "has to be at least 1"

// How many deals a computer player imagines before each card.
pub table Level | samples: SampleCount {
  easy          | 2
  normal        | 20
  hard          | 400
}

pub data Game { players: Players, level: Level, round_count: RoundCount, seed: u64 }

const cards_per_round = seat_count * tricks_per_round

// `resumed` is the cards of a saved game. They're played first, and only where they lead is shown.
pub fn Game.play(self, resumed: List<Card>?, edit keeper: Keeper) {
  proved require keeper.is_new(self)

  // Each round that's played is the seed's next deal, whose opening lead has moved on one seat.
  claim before Game.play_round(_, round) {
    round == deal_of(@seed, Game.play_round.calls.size)
      and round.board.turn() == Game.play_round.calls.size % 4
  }

  // Each round starts at the level that the one before it ended at.
  claim before Game.play_round(game) {
    if Game.play_round called {
      last Game.play_round(left) returned _ and game == left
    } else {
      game == self
    }
  }

  // Each round is given its own share of the resumed cards, and the random numbers that the one
  // before it left.
  claim before Game.play_round(_, _, played, _, _, numbers) {
    saved = resumed else []
    first = min(48 * Game.play_round.calls.size, saved.size)
    played == saved[first..min(first + 48, saved.size)]
      and if Game.play_round called {
        last Game.play_round(_, _, _, _, _, left) returned _ and numbers == left
      } else {
        numbers == random.stream(@seed, 1)
      }
  }

  // The game is judged on what each player collected in its rounds, so no trick is lost there.
  claim before display.verdict(_, totals) {
    totals.sum() == 12 * @round_count and every seat in 0..seat_count {
      totals[seat] == Game.play_round.calls.sum(call => (call.result else [0; 4])[seat])
    }
  }

  Console.print("Tricks Before the Gong (seed {@seed})")
  if @players.has(:you) and resumed is none { human.welcome() }

  history = resumed else []
  finished_count = history.size / cards_per_round

  var current = self  // A round may change its level.
  var dealer = Dealer.new(@seed), rng = computers_rng(@seed)
  var totals: Scores = [0; seat_count], input = io.stdin()
  for index in 0..@round_count {
    invariant Game.play_round.calls.size == index
      and dealer.seed == @seed
      and dealer.dealt_count == index
    invariant current == Game { ..self, level: current.level } and keeper.finished.game == current
    invariant if @players.has(:you) {
      keeper.finished.history.size == 48 * index
        and rng == current.numbers_after(keeper.finished.history)
    }

    is_shown = index >= finished_count
    if is_shown {
      Console.print("\n=== Round {index + 1} of {@round_count} ===")
    }

    dealt = dealer.deal()
    played = if index <= finished_count {
      history[index * cards_per_round..].first_items(cards_per_round)
    } else {
      []
    }

    scores = current.play_round(dealt, played, edit keeper, edit input, edit rng)
    for seat, score in scores { totals[seat] += score }

    if is_shown {
      Console.print("\nThis round: {display.scores_line(@players, scores)}")
    }

    if index + 1 >= finished_count {
      Console.print("In all:     {display.scores_line(@players, totals)}")
    }
  }

  if finished_count < @round_count { _ = keeper.update([]) }
  Console.print("\n{display.verdict(@players, totals)}")
}

// The hands and the board, once these cards have been played straight through from the deal. The
// level has no part in it.
spec fn straight(dealt: Round, history: [Card]) -> Round {
  card = history.last() else return dealt
  after_card(straight(dealt, history[..history.size - 1]), card)
}

// One step of that. Only claims call it.
fn after_card(take round: Round, card: Card) -> Round {
  if round.board.trick.allows(round.hand(), card) { _ = round.play(card) }
  round
}

// The computer players' random numbers by then. One thinks once before each of its cards.
spec fn Game.numbers(self, dealt: Round, rng_at_deal: Rng, history: [Card]) -> Rng {
  if history.is_empty() { return rng_at_deal }
  earlier = history[..history.size - 1]
  @after_thinking(straight(dealt, earlier), @numbers(dealt, rng_at_deal, earlier)).1
}

// The same, once these whole rounds have been played from the start of the game.
spec fn Game.numbers_after(self, finished: [Card]) -> Rng {
  if finished.size < 48 { return random.stream(@seed, 1) }
  earlier = finished[..finished.size - 48]
  @numbers(deal_of(@seed, earlier.size / 48), @numbers_after(earlier), finished[earlier.size..])
}

// The card that a computer player picks, if it's their turn, and the random numbers that are left.
// Only claims call it.
fn Game.after_thinking(self, round: Round, take rng: Rng) -> (Card?, Rng) {
  if round.board.is_over() or @players[round.board.turn()] is :you { return (none, rng) }
  card = computer.choose_card(round.view(), @level.samples, edit rng)
  (card, rng)
}

// Whether this is the level that your latest turn left, or if you've had none, the one at the
// start.
spec fn is_latest_level(level: Level, at_start: Level) -> Bool {
  if human.choose_move called {
    last human.choose_move(_, _, keeper) returned _ and level == keeper.level()
  } else {
    level == at_start
  }
}

fn Game.play_round(
  edit self,
  dealt: Round,
  resumed: [Card],
  edit keeper: Keeper,
  edit input: io.Reader,
  edit rng: Rng,
) -> Scores {
  proved require dealt.board.plays.is_empty() and keeper.finished.game == self
  proved require if @players.has(:you) {
    finished = keeper.finished.history
    finished.size % 48 == 0
      and dealt == deal_of(@seed, finished.size / 48)
      and rng == @numbers_after(finished)
  }

  claim if succeeds {
    self == Game { ..old self, level: @level } and keeper.finished.game == self
  }

  claim if succeeds { result.sum() == 12 }
  claim if succeeds {
    (last Game.play_card(_, after, _) returned _ and result == after.board.tally.scores)
      or (last Game.replay returned after and result == after.board.tally.scores)
  }

  // No new card is played without being announced.
  claim never uses Round.play except [Game.play_card, Game.replay, computer.forecasts]

  // The card that's played is the one that its player has just chosen, in this very position. A
  // computer player imagined as many deals as the level says.
  claim before Game.play_card(game, now, card) {
    if game.players[now.board.turn()] is :you {
      last human.choose_move(_, view) returned :play(chosen)
        and view == now.view()
        and chosen == card
    } else {
      last computer.choose_card(view, samples, _) returned chosen
        and view == now.view()
        and samples == game.level.samples
        and chosen == card
    }
  }

  // The level only changes at your turns, and each card is played at the latest one.
  claim before human.choose_move(_, _, given) { is_latest_level(given.level(), old @level) }
  claim before Game.play_card(game) {
    game == Game { ..old self, level: game.level } and is_latest_level(game.level, old @level)
  }

  claim if succeeds { is_latest_level(@level, old @level) }

  // You're only asked to choose from your own hand, and no computer player is given it.
  claim before human.choose_move(_, view) { (old @players)[view.board.turn()] is :you }
  claim before computer.choose_card(view, _, _) { (old @players)[view.board.turn()] is not :you }

  // Whatever was resumed or taken back, and whatever the level has been, the position is just what
  // the cards on the board would have led to if they'd been played straight through.
  claim before human.choose_move(_, view) {
    view == straight(dealt, view.board.played_cards()).view()
  }

  claim before Game.play_card(_, now) { now == straight(dealt, now.board.played_cards()) }

  // A computer player picks the card that it would have if the whole game had been played straight
  // through at the present level.
  claim before Game.play_card(game, now, card) {
    at_deal = if game.players.has(:you) {
      game.numbers_after(old keeper.finished.history)
    } else {
      old rng
    }

    numbers = game.numbers(dealt, at_deal, now.board.played_cards())
    game.players[now.board.turn()] is :you or game.after_thinking(now, numbers).0 == card
  }

  // The round ends as it would have, and the next one starts from there too.
  claim if succeeds and @players.has(:you) {
    last Keeper.finish_round(_, history) returned _
      and keeper.finished.history == (old keeper).finished.history + history
      and result == straight(dealt, history).board.tally.scores
  }

  claim if succeeds and @players.has(:you) {
    finished = keeper.finished.history
    finished.size == (old keeper).finished.history.size + 48 and rng == @numbers_after(finished)
  }

  // Apart from quiet rethinking, the only cards that are replayed are the resumed ones, and those
  // that you didn't take back.
  claim before Game.replay(_, _, history, _, is_quiet) {
    is_quiet
      or if human.choose_move called {
        last human.choose_move(_, view) returned :take_back(kept)
          and history == view.board.played_cards()[..kept]
      } else {
        history == resumed
      }
  }

  // Before each of your turns, the keeper is given the cards that have led to it.
  claim before human.choose_move(_, view) {
    last Keeper.update(_, current) returned _ and current == view.board.played_cards()
  }

  var rng_at_deal = rng
  var round = @replay(dealt, resumed, edit rng)
  while not round.board.is_over() {
    invariant round == straight(dealt, round.board.played_cards())
    invariant rng == @numbers(dealt, rng_at_deal, round.board.played_cards())
    invariant self == Game { ..old self, level: @level } and is_latest_level(@level, old @level)
    invariant keeper.finished.game == self
      and keeper.finished.history == (old keeper).finished.history
    invariant rng_at_deal
      == if @players.has(:you) { @numbers_after(keeper.finished.history) } else { old rng }
    invariant (last Game.play_card(_, after, _) returned _ and round == after)
      or (last Game.replay returned after and round == after)

    view = round.view()
    if view.board.trick.cards.is_empty() {
      Console.print(display.trick_heading(@players, view.board))
    }

    player = @players[view.board.turn()]
    card = if player is :you {
      history = view.board.history()
      _ = keeper.update(history)
      move = human.choose_move(@players, view, edit keeper, edit input)

      // A file has just one level, and a resumed game thinks through all of its cards at that one.
      // So this game does too, or the two would go on with different random numbers.
      if keeper.level() != @level {
        @level = keeper.level()
        rng_at_deal = @rethink(keeper.finished.history)
        rng = rng_at_deal
        _ = @replay(dealt, history, edit rng, is_quiet: true)
      }

      match move {
        :play(chosen) => chosen
        :take_back(kept) => {
          Console.print("You take back {history[kept]}.")
          rng = rng_at_deal
          round = @replay(dealt, history[..kept], edit rng)
          continue
        }
      }
    } else {
      computer.choose_card(view, @level.samples, edit rng)
    }

    spec earlier = round.board.played_cards()
    @play_card(edit round, card)

    // That was one more step of playing straight through.
    prove round.board.played_cards() == earlier + [card]
    prove round.board.played_cards()[..earlier.size] == earlier
    prove round == straight(dealt, earlier + [card])
    prove rng == @numbers(dealt, rng_at_deal, earlier + [card])
  }

  // A watched game can't be saved, and may be far too long to remember.
  if @players.has(:you) { keeper.finish_round(round.board.history()) }
  round.board.tally.scores
}

// The computer players' random numbers, once they've thought through these whole rounds again.
fn Game.rethink(self, finished: [Card]) -> Rng {
  proved require finished.size % 48 == 0
  claim result == @numbers_after(finished)

  var dealer = Dealer.new(@seed), rng = computers_rng(@seed)
  for index in 0..finished.size / cards_per_round {
    invariant dealer.seed == @seed
      and dealer.dealt_count == index
      and rng == @numbers_after(finished[..48 * index])

    dealt = dealer.deal()
    history = finished[index * cards_per_round..][..cards_per_round]
    _ = @replay(dealt, history, edit rng, is_quiet: true)
  }

  rng
}

// Plays these cards from the deal. Unless it's quiet, it shows a trick that they leave unfinished.
fn Game.replay(
  self,
  take round: Round,
  history: [Card],
  edit rng: Rng,
  is_quiet: Bool = false,
) -> Round {
  claim result == straight(old round, history) and rng == @numbers(old round, old rng, history)
  claim result.board.played_cards() == (old round).board.played_cards() + history
  claim if is_quiet { Console.print never called }

  shown_from = if is_quiet { history.size } else { history.size - history.size % seat_count }
  for at, card in history {
    invariant round == straight(old round, history[..at])
    invariant rng == @numbers(old round, old rng, history[..at])
    invariant round.board.played_cards() == (old round).board.played_cards() + history[..at]

    if not round.board.trick.allows(round.hand(), card) { panic("a history has only legal cards") }

    // A computer player thinks again, though its card is known. That uses up the random numbers
    // that it used the first time, so its later choices are the same too.
    player = @players[round.board.turn()]
    if player is not :you {
      _ = computer.choose_card(round.view(), @level.samples, edit rng)
    }

    if at == shown_from { Console.print(display.trick_heading(@players, round.board)) }
    if at >= shown_from { Console.print(display.play_line(player, card, round.board)) }
    _ = round.play(card)
  }

  round
}

fn Game.play_card(self, edit round: Round, card: Card) {
  proved require round.board.trick.allows(round.hand(), card)

  // The card is announced under its player's name.
  claim Console.print(
    display.play_line(@players[old round.board.turn()], card, old round.board)
  ) called

  // That card is played, and a finished trick is announced just as it was scored.
  claim last Round.play(_, _) returned outcome
    and boards.is_played(old round.board, round.board, card, outcome)
    and Console.print.calls.size == (if outcome is none { 1 } else { 2 })
    and if outcome is some(finished) {
      Console.print(display.outcome_line(@players, finished, round.board.tally.pot)) called
    }

  Console.print(display.play_line(@players[round.board.turn()], card, round.board))
  if round.play(card) is some(finished) {
    Console.print(display.outcome_line(@players, finished, round.board.tally.pot))
  }
}
