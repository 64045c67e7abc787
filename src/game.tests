test "the levels imagine 2, 20 and 400 deals" {
  expect Level.all.map(level => (level.name, Int(level.samples)))
    == [("easy", 2), ("normal", 20), ("hard", 400)]
}

// What seat 0 collects at this level in 100 rounds, against three easy players.
fn collected_at(level: Level) -> Int {
  var dealer = random.new(1), rng = random.new(2), total = 0
  for number in 0..100 {
    var round = Round.deal(number % 4, edit dealer)
    while not round.board.is_over() {
      samples = if round.board.turn() == 0 { level.samples } else { Level.easy.samples }
      _ = round.play(computer.choose_card(round.view(), samples, edit rng))
    }

    total += round.board.tally.scores[0]
  }

  total
}

test "a normal player collects more than an easy one does from the same deals" {
  expect collected_at(:normal) > collected_at(:easy) + 50
}
