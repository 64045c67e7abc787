import /test/matches { Strategy }

test "the levels imagine 2, 20 and 400 deals" {
  expect Level.all.map(level => (level.name, Int(level.samples)))
    == [("easy", 2), ("normal", 20), ("hard", 400)]
}

// What seat 0 collects at this level in 100 rounds, against three easy players.
fn collected_at(level: Level) -> Int {
  easy = Strategy.imagines(Level.easy.samples)
  matches.play([:imagines(level.samples), easy, easy, easy], 100)[0]
}

test "a normal player collects more than an easy one does from the same deals" {
  expect collected_at(:normal) > collected_at(:easy) + 50
}
