// What a game's cards lead to when they're played straight through, at one level. These are terms
// for the claims in progress.stet, and none of them runs.
import random { Rng }
import ./cards { Card }
import ./computer
import ./dealing { deal_of }
import ./game { Game }
import ./rounds { Round }
import ./tricks { Seat }

// The hands and the board, once these cards have been played from the deal. The level has no part
// in it.
pub spec fn round_after(dealt: Round, played: [Card]) -> Round {
  card = played.last() else return dealt
  after_card(round_after(dealt, played[..played.size - 1]), card)
}

// The computer players' random numbers by then. One thinks once before each of its cards.
pub spec fn numbers(game: Game, dealt: Round, rng_at_deal: Rng, played: [Card]) -> Rng {
  if played.is_empty() { return rng_at_deal }
  earlier = played[..played.size - 1]
  after_thinking(game, round_after(dealt, earlier), numbers(game, dealt, rng_at_deal, earlier)).1
}

// The same, once these whole rounds have been played from the start of the game.
pub spec fn numbers_at_deal(game: Game, finished: [Card]) -> Rng {
  if finished.size < 48 { return random.stream(game.seed, 1) }
  earlier = finished[..finished.size - 48]
  dealt = deal_of(game.seed, earlier.size / 48)
  numbers(game, dealt, numbers_at_deal(game, earlier), finished[earlier.size..])
}

// The card that a computer player picks after these whole rounds, and these cards of the next.
pub spec fn computers_card(game: Game, finished: [Card], played: [Card]) -> Card? {
  dealt = deal_of(game.seed, finished.size / 48)
  rng = numbers(game, dealt, numbers_at_deal(game, finished), played)
  after_thinking(game, round_after(dealt, played), rng).0
}

// How many tricks this seat collects in these whole rounds.
pub spec fn collected(seed: u64, finished: [Card], seat: Seat) -> Int {
  if finished.size < 48 { return 0 }
  earlier = finished[..finished.size - 48]
  latest = round_after(deal_of(seed, earlier.size / 48), finished[earlier.size..])
  collected(seed, earlier, seat) + latest.board.tally.scores[seat]
}

spec fn after_card(before: Round, card: Card) -> Round {
  var round = before
  if round.board.trick.allows(round.hand(), card) { _ = round.play(card) }
  round
}

// The card that a computer player picks, if it's their turn, and the random numbers that are left.
// Only claims call it, but it can't be a spec function. One of those would have to prove that
// `choose_card` always returns, which is only tested, while a claim may assume that of this one.
fn after_thinking(game: Game, round: Round, take rng: Rng) -> (Card?, Rng) {
  if round.board.is_over() or game.players[round.board.turn()] is :you { return (none, rng) }
  card = computer.choose_card(round.view(), game.level.samples, edit rng)
  (card, rng)
}
