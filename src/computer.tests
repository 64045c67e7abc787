import ./helpers { PlayCount, board_after, card_named, cards_named, random_round }
import /test/matches

test "it finds a legal card in any position" (seed: Int, play_count: PlayCount) {
  var rng = random.new(seed)
  round = random_round(play_count, edit rng)
  expect round.legal_cards().has(choose_card(round.view(), 1, edit rng))
}

// Ten tricks that use all of the deck but S1, S2, S4 to S8 and S12. They leave seat 0 to lead from
// the gong on beat 4, at tempo 3, with one trick in the pot.
const ten_tricks = """
  B12 B1 B3 B2  B11 B4 B5 B6  B10 B7 B8 B9
  G12 G1 G3 G2  G11 G4 G5 G6  G10 G7 G8 G9
  R12 R1 R3 R2  R11 R4 R5 R6  R10 R7 R8 R9
  S11 S3 S9 S10
  """

test "it lets a trick go, to keep its high card for the great gong" {
  var rng = random.new(1)
  hands = [cards_named("S1"), cards_named("S2"), cards_named("S8"), cards_named("S12 S4")]

  // Seat 3 is the last to play to the eleventh trick.
  view = Round.from_hands(board_after("{ten_tricks} S5 S6 S7"), hands).view()
  expect forecasts(view, 10, edit rng) == [
    Forecast { card: card_named("S12"), tricks: 0.0 },
    Forecast { card: card_named("S4"), tricks: 3.0 },
  ]
  expect choose_card(view, 10, edit rng) == card_named("S4")
}

test "it takes far more than its share from players who choose at random" {
  total = matches.play([:imagines(10), :at_random, :at_random, :at_random], 60)[0]
  expect total > 270  // An even share is 180.
}

// The card that the rule of thumb likes best.
fn preferred(played: Str, legal: Str) -> Text {
  board = board_after(played)
  "{cards_named(legal).max_by(card => appeal(board, card)) else panic("no card")}"
}

test "the rule of thumb spends a high card on a gong, and otherwise plays low" {
  expect preferred("", "S4 S8 S12") == "S4"
  expect preferred("S5", "S4 S8 S12") == "S4"

  // The second trick lands on a small gong.
  expect preferred("G9 G8 G7 G6", "S4 S8 S12") == "S12"
  expect preferred("G9 G8 G7 G6  S5", "S1 S4 S12") == "S12"
}

test "the rule of thumb stalls a gong that it can't win, or else gives up its lowest card" {
  expect preferred("G9 G8 G7 G6  S12", "S1 S4 S11") == "S1"
  expect preferred("G9 G8 G7 G6  S12", "S4 S11") == "S4"
  expect preferred("G9 G8 G7 G6  S5", "R4 R12") == "R4"

  // From beat 1, the 3 would bring the gong on for the player of the 12.
  expect preferred("G9 G8 G7 G1  S12", "S3 S4") == "S4"
}

test "an imagined player mostly keeps to the rule of thumb, but may play any legal card" {
  var rng = random.new(1), chosen = Map<Card, Int>()
  legal = cards_named("S4 S8 S12")
  for _ in 0..1200 {
    chosen.increment(quick_card(board_after("G9 G8 G7 G6"), legal, edit rng))
  }

  expect chosen.size == 3
  expect 900 < (chosen.get(card_named("S12")) else 0) < 1100
}
