// Runs a game, and prints it as it goes.
import io
import ./boards
import ./cards { Card }
import ./computer
import ./display
import ./game { Game }
import ./human { Choice }
import ./keeping { Keeper }
import ./progress { Pick, Progress }
import ./straight_play

// `resumed` is the cards of a saved game. They're played first, and only where they lead is shown.
pub fn play_game(game: Game, resumed: List<Card>?, take keeper: Keeper) {
  proved require (resumed else []).size <= 48 * game.round_count

  // A card is only ever chosen at a turn, or while a turn is thought through again.
  claim never uses human.choose_move except [take_your_turn]
  claim never uses computer.choose_card except [Progress.play]

  // Each round starts where the one before it ended, and the first where the resumed cards lead.
  claim before play_round(progress) { is_latest(progress, game, resumed else []) }

  // The game is judged on the totals of all its rounds.
  claim before announce_verdict(progress) {
    is_latest(progress, game, resumed else [])
      and progress.finished_count == game.round_count
      and progress.totals.sum() == 12 * game.round_count
  }

  Console.print("Tricks Before the Gong (seed {game.seed})")
  if game.players.has(:you) and resumed is none { human.welcome() }

  var progress = Progress.after(game, resumed else []), input = io.stdin()
  if progress.finished_count > 0 { print_totals(progress) }
  while not progress.is_over() {
    invariant is_latest(progress, game, resumed else [])
    invariant progress.game.round_count == game.round_count
    invariant progress.finished_count <= game.round_count

    play_round(edit progress, edit keeper, edit input)
    if progress.is_over() { _ = keeper.update(progress.game, progress.history) }
  }

  announce_verdict(progress)
}

// Whether this is what the latest round left, or before any, where the resumed cards lead.
spec fn is_latest(progress: Progress, game: Game, resumed: [Card]) -> Bool {
  if play_round called {
    last play_round(left) returned _ and progress == left
  } else {
    progress.game == game and progress.cards() == resumed
  }
}

fn print_totals(progress: Progress) {
  Console.print("In all:     {display.scores_line(progress.game.players, progress.totals)}")
}

fn announce_verdict(progress: Progress) {
  claim before display.verdict(_, totals) { totals == progress.totals }

  Console.print("\n{display.verdict(progress.game.players, progress.totals)}")
}

// Plays the rest of the present round.
fn play_round(edit progress: Progress, edit keeper: Keeper, edit input: io.Reader) {
  // Each turn starts where the one before it ended, and the round is scored as the last one left
  // it.
  claim before play_turn(now) { follows_latest_turn(now, old progress) }
  claim before score_round(now) { follows_latest_turn(now, old progress) }
  claim if succeeds { last score_round(left) returned _ and progress == left }
  claim if succeeds { progress.finished_count == (old progress).finished_count + 1 }
  claim progress.game.round_count == (old progress).game.round_count

  Console.print("\n=== Round {progress.finished_count + 1} of {progress.game.round_count} ===")
  print_trick_so_far(progress)
  while not progress.round.board.is_over() {
    invariant follows_latest_turn(progress, old progress)
    invariant progress.finished == (old progress).finished
    invariant progress.game.round_count == (old progress).game.round_count

    play_turn(edit progress, edit keeper, edit input)
  }

  score_round(edit progress)
}

spec fn follows_latest_turn(now: Progress, at_start: Progress) -> Bool {
  if play_turn called { last play_turn(left) returned _ and now == left } else { now == at_start }
}

fn score_round(edit progress: Progress) {
  proved require progress.round.board.is_over()
  claim progress.game == (old progress).game and progress.finished == (old progress).cards()
  claim progress.round.board.plays.is_empty()

  scores = display.scores_line(progress.game.players, progress.round.board.tally.scores)
  Console.print("\nThis round: {scores}")
  progress.finish_round()
  print_totals(progress)
}

// Shows the cards that are on the table, once a game has been resumed or taken back.
fn print_trick_so_far(progress: Progress) {
  for line in display.trick_so_far(progress.game.players, progress.round.board) {
    Console.print(line)
  }
}

fn play_turn(edit progress: Progress, edit keeper: Keeper, edit input: io.Reader) {
  proved require not progress.round.board.is_over()
  spec was = old progress

  // No new card is played without being announced.
  claim never uses Progress.play except [play_card, Progress.take_back, Progress.set_level]

  // Your turn does just what you chose.
  claim before take_your_turn(now) { now == was }
  claim if succeeds and was.player() is :you {
    last take_your_turn(left) returned _ and progress == left
  }

  // A computer player's turn leaves the level alone, and adds the card that it would have chosen if
  // the whole game had been played straight through at that level.
  claim if was.player() is not :you {
    progress.game == was.game
      and straight_play.computers_card(was.game, was.finished, was.round.board.played_cards())
        is some(card)
      and progress.cards() == was.cards() + [card]
  }

  // No turn changes a finished round, or any setting but the level.
  claim progress.finished == was.finished
  claim progress.game == Game { ..was.game, level: progress.game.level }

  if progress.round.board.trick.cards.is_empty() {
    Console.print(display.trick_heading(progress.game.players, progress.round.board))
  }

  if progress.player() is :you {
    take_your_turn(edit progress, edit keeper, edit input)
  } else {
    play_card(edit progress, :computers_choice)
  }
}

fn take_your_turn(edit progress: Progress, edit keeper: Keeper, edit input: io.Reader) {
  proved require progress.player() is :you and not progress.round.board.is_over()
  spec was = old progress

  // You choose from your own hand, once the keeper has been given the game as it stands.
  claim before human.choose_move(game, history, view) {
    (game, history, view) == (was.game, was.history, was.round.view())
      and last Keeper.update(_, kept_game, kept_history) returned _
      and (kept_game, kept_history) == (game, history)
  }

  claim progress.finished == was.finished
  claim if succeeds {
    last human.choose_move returned choice and is_carried_out(choice, was, progress)
  }

  view = progress.round.view()
  _ = keeper.update(progress.game, progress.history)
  choice = human.choose_move(progress.game, progress.history, view, edit keeper, edit input)
  progress.set_level(choice.level)
  match choice.move {
    :play(card) => play_card(edit progress, :known(card))
    :take_back(kept) => {
      Console.print("You take back {view.board.plays[kept].card}.")
      progress.take_back(kept)
      print_trick_so_far(progress)
    }
  }
}

// Whether the game has the level that you chose, and just the cards that your move leaves.
spec fn is_carried_out(choice: Choice, before: Progress, after: Progress) -> Bool {
  after.game == Game { ..before.game, level: choice.level } and match choice.move {
    :play(card) => after.cards() == before.cards() + [card]
    :take_back(kept) =>
      after.round.board.played_cards() == before.round.board.played_cards().first_items(kept)
  }
}

fn play_card(edit progress: Progress, pick: Pick) {
  proved require progress.allows(pick)
  spec players = (old progress).game.players
  spec board = (old progress).round.board

  // The card that's played is announced under its player's name, and a finished trick just as it
  // was scored.
  claim last Progress.play(_, _) returned (card, outcome)
    and boards.is_played(board, progress.round.board, card, outcome)
    and Console.print(display.play_line(players[board.turn()], card, board)) called
    and Console.print.calls.size == (if outcome is none { 1 } else { 2 })
    and if outcome is some(finished) {
      Console.print(display.outcome_line(players, finished, progress.round.board.tally.pot)) called
    }

  player = progress.player()
  board_before = progress.round.board
  (card, outcome) = progress.play(pick)
  Console.print(display.play_line(player, card, board_before))
  if outcome is some(finished) {
    pot = progress.round.board.tally.pot
    Console.print(display.outcome_line(progress.game.players, finished, pot))
  }
}
