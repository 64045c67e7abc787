import ./helpers { board_after, card_named, cards_named }

test "the fourth card ends a trick, and its winner leads the next" {
  var board = board_after("G4 G9 G7")
  expect board.turn() == 3
  expect board.play(card_named("G5"))
    == FinishedTrick { winner: 1, card: card_named("G9"), payout: none }
  expect board.turn() == 1 and board.tally.beat == 2 and board.tally.pot == 1
}

test "the last drum in a trick sets its tempo, even out of suit" {
  expect board_after("G3 G9 G7 G5").tally.beat == 3
  expect board_after("G3 G9 S1 G5").tally.beat == 1
}

test "a tempo lasts until the next drum" {
  expect board_after("G9 G1 G7 G5  S9 S8 S7 S6").tally.beat == 2
}

test "a slow drum can keep a high card from its gong" {
  expect board_after("G9 G8 G7 G5  S12 S8 S7 S6").tally.scores == [1, 0, 0, 0]
  expect board_after("G9 G8 G7 G5  S12 S8 S7 S1").tally.scores == [0, 0, 0, 0]
}

test "failing to follow shows that one suit to be empty, for that one player" {
  board = board_after("G4 G9 G7 G5  S9 S8 R7 S6  B4")
  seat = each(0..4)
  suit = each(Suit.all)
  expect board.has_shown_empty(seat, suit) == (seat == 3 and suit == :saron)
}

test "hands shrink as a trick goes round" {
  board = board_after("G4 G5 G7 G9  S9 S8")
  expect List.filled_by(4, seat => board.hand_size(seat)) == [10, 11, 11, 10]
}

test "a card is unseen unless it's been played or is in your hand" {
  unseen = board_after("B1 B2").unseen_cards(cards_named("B3 B5"))
  expect unseen.size == 44 and unseen[..2] == cards_named("B4 B6")
}
