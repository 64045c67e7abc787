// What each trick of a round pays at a steady tempo.
fn payouts_at(tempo: Tempo) -> List<Int> {
  var tally = Tally.new(), payouts = List<Int>()
  while not tally.is_over() { payouts.push(tally.settle(0, tempo)?.tricks else 0) }
  payouts
}

test "tricks wait in the pot until one lands on a gong" {
  expect payouts_at(1) == [0, 0, 0, 2, 0, 0, 0, 3, 0, 0, 0, 7]
  expect payouts_at(each(2, 3)) == [0, 1, 0, 2, 0, 2, 0, 3, 0, 1, 0, 3]
}

test "a gong pays whoever lands on it, and not those who filled the pot" {
  var tally = Tally.new()
  for winner in 0..3 { expect tally.settle(winner, 1) is none }
  expect tally.settle(3, 1) == Payout { gong: :small, tricks: 2 }
  expect tally.scores == [0, 0, 0, 2] and tally.pot == 2
}

test "a round ends on the great gong, with all 12 tricks paid" (taken: [(Seat, Tempo); 12]) {
  var tally = Tally.new(), last: Payout? = none
  for (winner, tempo) in taken { last = tally.settle(winner, tempo) }
  expect last?.gong == :great
  expect tally.pot == 0 and tally.scores.sum() == 12
}
