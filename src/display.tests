import ./helpers { board_after, card_named, cards_named }

const seated: Players = [:you, :sari, :wayan, :dewi]

fn outcome_of(earlier: Str, last: Str) -> Text {
  var board = board_after(earlier)
  finished = board.play(card_named(last)) else panic("the trick isn't finished")
  outcome_line(seated, finished, board.tally.pot).trim()
}

test "the cycle keeps its shape as the beat moves" {
  expect cycle_line(1) == "[.]. . o . . . o . . . o . . . O "
  expect cycle_line(8) == " . . . o . . .[o]. . . o . . . O "
  expect cycle_line(16) == " . . . o . . . o . . . o . . .[O]"
}

test "a trick's heading has the scores, the beat, the tempo and the pot" {
  expect trick_heading(seated, board_after("G8 G9 G7 G3  S12 S8 S7 S6")).lines() == [
    "",
    "Trick 3 of 12   (You 0, Sari 1, Wayan 0, Dewi 0)",
    "  . . .[o]. . . o . . . o . . . O   tempo 3, pot 1",
  ]
}

test "a hand is grouped by suit, with its drums marked" {
  expect hand_line(cards_named("B3 B4 S1 S12")) == "Your hand: B3* B4 | S1* S12"
}

test "the stakes follow the latest drum" {
  expect stakes_line(board_after("G9 G8 G7 G6  S9"))
    == "At tempo 2, this trick sounds a small gong, for 1 trick."
  expect stakes_line(board_after("G9 G8 G7 G6  S9 S1"))
    == "At tempo 1, this trick stops 1 beat short of a gong."
}

test "a drum says what it does to the tempo" {
  board = board_after("")
  expect play_line(:you, card_named("S4"), board) == "  You play S4."
  expect play_line(:sari, card_named("S3"), board)
    == "  Sari plays S3. Tak-tak! The tempo quickens to 3."
  expect play_line(:sari, card_named("S2"), board).ends_with("holds the tempo at 2.")
  expect play_line(:sari, card_named("S1"), board).ends_with("slows to 1.")
}

test "a trick's outcome says where the pot went" {
  expect outcome_of("G9 G8 G7", "G6") == "You win with G9. No gong, so the pot grows to 1."
  expect outcome_of("G9 G8 G7 G1  R9 R8 R7 R2  S4 S12 S5", "S6")
    == "Sari wins with S12. (gong) Sari collects 2 tricks, leaving 1 in the pot."
}

test "a hint gives each card's forecast, best first" {
  forecasts = [
    Forecast { card: card_named("S2"), tricks: 0.0 },
    Forecast { card: card_named("S12"), tricks: 10.04 },
    Forecast { card: card_named("S4"), tricks: 2.56 },
  ]
  expect hint_lines(forecasts).lines()[1..] == ["  S12  10.0", "  S4   2.6", "  S2*  0.0"]
}

test "the most tricks win, and a tie is shared" {
  expect verdict(seated, [1, 2, 9, 0]) == "Wayan wins the game with 9 tricks."
  expect verdict(seated, [5, 2, 0, 5]) == "You and Dewi share the game, with 5 tricks each."
  expect verdict(seated, [3, 3, 3, 3])
    == "You and Sari and Wayan and Dewi share the game, with 3 tricks each."
}

test "the unseen cards are listed by suit, with the suits that the others have run out of" {
  board = board_after("""
    B12 B1 B2 B3  B11 B4 B5 B6  B10 B7 B8 G1  B9 G2 G3 G4  G12 G5 G6 G7
    G11 G8 G9 R1  R12 R2 R3 R4  R11 R5 R6 R7  S12 S1 S2 S4  S11 S5 S6 S7
    """)
  hands = [
    cards_named("S9 S10"),
    cards_named("G10 R8"),
    cards_named("R9 S3"),
    cards_named("R10 S8"),
  ]
  expect unseen_lines(seated, rounds.Round.from_hands(board, hands).view()) == """
    The others hold:
      G10
      R8 R9 R10
      S3* S8
    Sari has no Bonang.
    Wayan has no Bonang.
    Dewi has no Bonang or Gambang.
    """
}
