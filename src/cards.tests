test "the deck has each of 48 cards once" (card: Card) {
  expect deck().size == 48
  expect deck().count(other => other == card) == 1
}

test "a card reads back as it's written, in either case" (card: Card) {
  expect Card.parse("{card}") == card
  expect Card.parse("{card}".lower_ascii()) == card
}

test "other text isn't a card" {
  expect Card.parse(each("", "S", "7", "S0", "S13", "S-1", "X7", "S7 S8", "é")) is none
}

test "only the 1, 2 and 3 of each suit are drums" (card: Card) {
  if card.rank <= 3 { expect card.drum() == card.rank } else { expect card.drum() is none }
}
