import ./helpers { board_after, card_named, cards_named }

const players: Players = [:you, :sari, :wayan, :dewi]

fn outcome_of(earlier: Str, last: Str) -> Text {
  var board = board_after(earlier)
  finished = board.play(card_named(last)) else panic("the trick isn't finished")
  outcome_line(players, finished, board.tally.pot).trim()
}

test "the cycle keeps its shape as the beat moves" {
  expect cycle_line(1) == "[.]. . o . . . o . . . o . . . O "
  expect cycle_line(8) == " . . . o . . .[o]. . . o . . . O "
  expect cycle_line(16) == " . . . o . . . o . . . o . . .[O]"
}

test "a trick's heading has the scores, the beat, the tempo and the pot" {
  expect trick_heading(players, board_after("G8 G9 G7 G3  S12 S8 S7 S6")).lines() == [
    "",
    "Trick 3 of 12   (You 0, Sari 1, Wayan 0, Dewi 0)",
    "  . . .[o]. . . o . . . o . . . O   tempo 3, pot 1",
  ]
}

test "a hand is grouped by suit, with its drums marked" {
  expect hand_line(cards_named("B3 B4 S1 S12")) == "Your hand: B3* B4 | S1* S12"
}

test "the stakes follow the latest drum" {
  expect stakes_line(board_after("G9 G8 G7 G6  S9"))
    == "At tempo 2, this trick sounds a small gong, for 1 trick."
  expect stakes_line(board_after("G9 G8 G7 G6  S9 S1"))
    == "At tempo 1, this trick stops 1 beat short of a gong."
}

test "a drum says what it does to the tempo" {
  board = board_after("")
  expect play_line(:you, card_named("S4"), board) == "  You play S4."
  expect play_line(:sari, card_named("S3"), board)
    == "  Sari plays S3. Tak-tak! The tempo quickens to 3."
  expect play_line(:sari, card_named("S2"), board).ends_with("holds the tempo at 2.")
  expect play_line(:sari, card_named("S1"), board).ends_with("slows to 1.")
}

test "a trick's outcome says where the pot went" {
  expect outcome_of("G9 G8 G7", "G6") == "You win with G9. No gong, so the pot grows to 1."
  expect outcome_of("G9 G8 G7 G1  R9 R8 R7 R2  S4 S12 S5", "S6")
    == "Sari wins with S12. (gong) Sari collects 2 tricks, leaving 1 in the pot."
}

test "the most tricks win, and a tie is shared" {
  expect verdict(players, [1, 2, 9, 0]) == "Wayan wins the game with 9 tricks."
  expect verdict(players, [5, 2, 0, 5]) == "You and Dewi share the game, with 5 tricks each."
}
