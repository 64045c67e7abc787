import ./helpers { card_named, cards_named }

fn trick_of(leader: Seat, names: Str) -> Trick { Trick { leader, cards: cards_named(names) } }

test "the leader may play anything" {
  hand = cards_named("B1 G5 S12")
  expect trick_of(0, "").legal_cards(hand) == hand
}

test "a player follows the first card's suit, and a drum is no exception" {
  expect trick_of(0, "G9 S4").legal_cards(cards_named("B1 G2 G5 S12")) == cards_named("G2 G5")
}

test "a player who can't follow may play anything that they hold" {
  hand = cards_named("B1 S12")
  expect trick_of(0, "G9").legal_cards(hand) == hand
  expect not trick_of(0, "G9").allows(hand, card_named("G5"))
}

test "the highest card of the suit that was led wins" {
  expect trick_of(0, "G4 G9 G7 G1").winner() == 1
  expect trick_of(3, "G4 G9 G10 G1").winner() == 1
  expect trick_of(2, "G1 S12 B12 R12").winner() == 2
}
