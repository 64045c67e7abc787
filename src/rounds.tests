import ./helpers { random_round }

test "a deal shares out the whole deck" (seed: Int) {
  var rng = random.new(seed)
  round = Round.deal(0, edit rng)
  for hand in round.hands { expect hand.size == 12 }
  for card in cards.deck() { expect round.hands.count(hand => hand.has(card)) == 1 }
}

test "a whole round plays every card once, and pays every trick" (seed: Int) {
  var rng = random.new(seed)
  board = random_round(48, edit rng).board
  expect board.is_over() and board.tally.scores.sum() == 12
  for card in cards.deck() { expect board.plays.count(play => play.card == card) == 1 }
}

test "nobody plays a suit after failing to follow it" (seed: Int) {
  var rng = random.new(seed)
  plays = random_round(48, edit rng).board.plays
  for at, play in plays {
    if play.card.suit == play.led { continue }
    expect not plays[at..].any(later => later.seat == play.seat and later.card.suit == play.led)
  }
}

test "each card is dealt to each seat about as often" {
  var rng = random.new(1), dealt = Map<(Card, Int), Int>()
  for _ in 0..2000 {
    for seat, hand in Round.deal(0, edit rng).hands {
      for card in hand { dealt.increment((card, seat)) }
    }
  }

  expect dealt.size == 48 * 4
  for _, count in dealt { expect 420 < count < 580 }  // That's four standard deviations.
}
