// The beats that tricks at one tempo land on, once round the cycle.
fn landings(tempo: Tempo) -> List<Int> {
  var beats = List<Int>(), beat: Beat = 16
  loop {
    beat = advance(beat, tempo)
    beats.push(beat)
    if beat == 16 { return beats }
  }
}

test "every tempo lands on every gong" {
  expect landings(1) == [1, 2, 3, 4, 5, 6, 7, 8, 9, 10, 11, 12, 13, 14, 15, 16]
  expect landings(2) == [2, 4, 6, 8, 10, 12, 14, 16]
  expect landings(3) == [3, 4, 7, 8, 11, 12, 15, 16]
}

test "speeding up just before a gong still stops on it" {
  expect advance(3, each(1, 2, 3)) == 4
  expect advance(14, 3) == 16
}

test "a small gong pays half, rounded up, and the great gong pays everything" {
  expect Gong.small.payout(4) == 2
  expect Gong.small.payout(5) == 3
  expect Gong.great.payout(5) == 5
}
