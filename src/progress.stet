// A game as far as it has been played. Nothing here reads or prints.
//
// However a game is resumed, taken back or changed in level, it has to go on as if its cards had
// been played straight through. Progress claims just that, so each of its methods has to prove it.
import random { Rng }
import ./boards { FinishedTrick }
import ./cards { Card }
import ./computer
import ./dealing { Dealer, computers_rng, deal_of }
import ./game { Game, Level }
import ./players { Player }
import ./rounds { Round }
import ./scoring { Scores }
import ./straight_play
import ./tricks { seat_count }

pub type Progress {
  pub readonly game: Game,
  pub readonly finished_count: Size = 0,
  pub readonly totals: Scores = [0; seat_count],  // What was collected in the finished rounds.
  pub readonly round: Round,

  // Every card so far. A watched game can't be saved, and may be far too long to remember, so it
  // only has this round's.
  pub readonly history: List<Card> = [],

  // The cards of the finished rounds, even in a watched game.
  pub readonly finished: ProofOnly<List<Card>> = proof_only([]),

  dealer: Dealer,
  dealt: Round,  // The round before its first card.
  rng: Rng,      // The computer players' random numbers.
  rng_at_deal: Rng,
}
  claim @finished.size == 48 * @finished_count
  claim @history == if @game.players.has(:you) { @cards() } else { @round.board.played_cards() }

  // Each round is the seed's next deal, whose opening lead has moved on one seat.
  claim @dealer.seed == @game.seed and @dealer.dealt_count == @finished_count + 1
  claim @dealt == deal_of(@game.seed, @finished_count)
  claim @dealt.board.plays.is_empty() and @dealt.board.turn() == @finished_count % 4

  // The hands and the board are just what the round's cards would have led to.
  claim @round == straight_play.round_after(@dealt, @round.board.played_cards())

  // The random numbers are those that the whole game would have left, at the present level.
  claim @rng_at_deal == straight_play.numbers_at_deal(@game, @finished)
  claim @rng == straight_play.numbers(@game, @dealt, @rng_at_deal, @round.board.played_cards())

  // The totals are what each player collected in the finished rounds, so no trick is lost there.
  claim @totals.sum() == 12 * @finished_count
  claim every seat in 0..seat_count {
    @totals[seat] == straight_play.collected(@game.seed, @finished, seat)
  }

pub spec fn Progress.cards(self) -> [Card] { @finished + @round.board.played_cards() }

// The game once these cards have been played, which have to be legal. A round that they complete is
// finished.
pub fn Progress.after(game: Game, history: [Card]) -> Progress uses nothing {
  claim result.game == game and result.cards() == history
  claim result.finished_count == history.size / 48 and not result.round.board.is_over()

  var dealer = Dealer.new(game.seed)
  dealt = dealer.deal()
  rng = computers_rng(game.seed)
  var progress = Progress { game, round: dealt, dealer, dealt, rng, rng_at_deal: rng }
  for at, card in history {
    invariant progress.game == game and progress.cards() == history[..at]
    invariant not progress.round.board.is_over()

    progress.replay(card)
    if progress.round.board.is_over() { progress.finish_round() }
  }

  progress
}

pub fn Progress.is_over(self) -> Bool { @finished_count >= @game.round_count }

// Whose turn it is.
pub fn Progress.player(self) -> Player { @game.players[@round.board.turn()] }

// Your card is known once you've typed it, and so is anyone's that's being played again.
pub type Pick = known(Card) | computers_choice

pub spec fn Progress.allows(self, pick: Pick) -> Bool {
  match pick {
    :known(card) => @round.board.trick.allows(@round.hand(), card)
    :computers_choice => @player() is not :you and not @round.board.is_over()
  }
}

pub fn Progress.play(edit self, pick: Pick) -> (Card, FinishedTrick?) uses nothing {
  proved require @allows(pick)

  // Just that card is played, by the rules.
  claim boards.is_played(old @round.board, @round.board, result.0, result.1)
  claim @game == old @game and @finished == old @finished
  claim @cards() == (old self).cards() + [result.0]
  claim if pick is :known(card) { result.0 == card }

  // A computer player is given only its own view, and imagines as many deals as the level says.
  claim before computer.choose_card(view, samples, _) {
    (old self).player() is not :you
      and view == (old @round).view()
      and samples == (old @game).level.samples
  }

  // The card that it chooses is played, and it's the one that it would have chosen if the whole
  // game had been played straight through at the present level.
  claim if pick is :computers_choice {
    last computer.choose_card returned chosen and chosen == result.0
  }

  claim if pick is :computers_choice {
    straight_play.computers_card(@game, @finished, (old @round).board.played_cards()) == result.0
  }

  // A computer player thinks even if its card is known. That uses up the random numbers that it
  // used the first time, so its later choices are the same too.
  thought = if @player() is :you {
    none
  } else {
    some(computer.choose_card(@round.view(), @game.level.samples, edit @rng))
  }

  card = match pick {
    :known(known) => known
    :computers_choice => thought else panic("it's a computer player's turn")
  }

  spec earlier = @round.board.played_cards()
  @history.push(card)
  outcome = @round.play(card)

  // That was one more step of playing straight through.
  prove @round.board.played_cards() == earlier + [card]
  prove @round.board.played_cards()[..earlier.size] == earlier
  (card, outcome)
}

fn Progress.replay(edit self, card: Card) {
  claim @game == old @game and @finished == old @finished
  claim @cards() == (old self).cards() + [card]

  if not @round.board.trick.allows(@round.hand(), card) { panic("a history has only legal cards") }
  _ = @play(:known(card))
}

// Adds the round's scores to the totals, and deals the next, even if the game is over.
pub fn Progress.finish_round(edit self) {
  proved require @round.board.is_over()
  claim @game == old @game and @cards() == (old self).cards()
  claim @finished_count == old @finished_count + 1 and @round.board.plays.is_empty()
  claim every seat in 0..seat_count {
    @totals[seat] == (old @totals)[seat] + (old @round).board.tally.scores[seat]
  }

  for seat, score in @round.board.tally.scores { @totals[seat] += score }
  @finished_count += 1
  @finished = proof_only(@finished + @round.board.played_cards())
  if not @game.players.has(:you) { @history.clear() }

  @dealt = @dealer.deal()
  @round = @dealt
  @rng_at_deal = @rng
}

// Goes back to when just `kept` of the round's cards had been played.
pub fn Progress.take_back(edit self, kept: Size) uses nothing {
  proved require kept <= @round.board.plays.size
  claim @game == old @game and @finished == old @finished
  claim @round.board.played_cards() == (old @round).board.played_cards()[..kept]

  played = @round.board.history()
  @history.truncate(@history.size - played.size)
  @round = @dealt
  @rng = @rng_at_deal
  for card in played[..kept] { @replay(card) }
}

// A file has just one level, and a resumed game thinks through all of its cards at that one. So a
// game whose level is changed does too, or the two would go on with different random numbers.
pub fn Progress.set_level(edit self, level: Level) uses nothing {
  proved require @game.players.has(:you) and not @round.board.is_over()
  claim @game == Game { ..old @game, level }

  // No hand, card or score changes.
  claim @round == old @round and @finished == old @finished and @totals == old @totals

  if level == @game.level { return }
  self = Progress.after(Game { ..@game, level }, @history)
}
