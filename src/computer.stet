// The computer player. It imagines many deals of the cards that it can't see, tries each legal card
// in each of them, and plays the round out to see which card ends up paying best.
import random { Rng }
import ./boards { Board }
import ./cards { Card }
import ./rounds { Round, View }
import ./sampling { Sampler }
import ./tricks

pub type SampleCount = Int where it >= 1

// How many more tricks a player can expect to be paid this round, if they play this card.
pub data Forecast { card: Card, tricks: F64 }

pub fn choose_card(view: View, samples: SampleCount, edit rng: Rng) -> Card uses nothing {
  require not view.board.is_over()
  claim view.board.trick.allows(view.hand, result)

  // No card has a better forecast than the one that's chosen.
  claim any forecasts(seen, imagined, _) returned found {
    seen == view and imagined == samples and any chosen in found {
      chosen.card == result and every other in found { not (other.tricks > chosen.tricks) }
    }
  }

  best = forecasts(view, samples, edit rng).max_by(forecast => forecast.tricks)
  best?.card else panic("a player has a legal card until the round is over")
}

pub fn forecasts(view: View, samples: SampleCount, edit rng: Rng) -> List<Forecast> uses nothing {
  claim every forecast in result { view.board.trick.allows(view.hand, forecast.card) }

  // Every legal card is weighed, in as many deals as were asked for.
  claim result.map(forecast => forecast.card) == view.legal_cards()
  claim Sampler.sample.calls.size == samples

  // Every card is tried in the same deals, so that a lucky deal favors none of them.
  sampler = Sampler.new(view)
  imagined = List.filled_by(samples, _ => sampler.sample(edit rng))

  view.legal_cards().map(card => {
    var total = 0
    for round in imagined { total += tricks_gained(round, card, edit rng) }
    Forecast { card, tricks: F64(total) / F64(samples) }
  })
}

// Plays this card and then the rest of the round, and returns what its player is paid.
fn tricks_gained(take round: Round, card: Card, edit rng: Rng) -> Int {
  proved require round.board.trick.allows(round.hand(), card)

  seat = round.board.turn()
  score_before = round.board.tally.scores[seat]
  _ = round.play(card)
  while not round.board.is_over() {
    _ = round.play(quick_card(round.board, round.legal_cards(), edit rng))
  }

  round.board.tally.scores[seat] - score_before
}

// How everyone plays in an imagined round. Some cards are random, so that a forecast doesn't rest
// on the others keeping to one plan.
fn quick_card(board: Board, legal: [Card], edit rng: Rng) -> Card {
  require not legal.is_empty()
  claim legal.has(result)

  if rng.below(4) == 0 { return legal[rng.below(legal.size)] }
  legal.max_by(card => appeal(board, card)) else panic("there's a legal card")
}

// A rule of thumb: spend a high card on a gong, stall a gong that's lost, and otherwise play low.
fn appeal(board: Board, card: Card) -> Int {
  trick = board.trick
  may_win = trick.cards.is_empty() or tricks.beats(card, trick.cards[trick.best_position()])
  sounds_gong = board.tally.coming_gong(card.drum() else board.tempo) is not none

  if not sounds_gong {
    -card.rank
  } else if may_win {
    card.rank
  } else {
    -cards.top_rank - card.rank
  }
}
