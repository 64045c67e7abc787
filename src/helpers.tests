import ./boards { Board }
import ./cards { Card }

pub fn card_named(name: Str) -> Card { Card.parse(name) else panic("a test misspelled a card") }

// Reads a list such as "S7 B12".
pub fn cards_named(names: Str) -> List<Card> { names.words().map(name => card_named(name)) }

// The board once these cards have been played, with seat 0 leading.
pub fn board_after(names: Str) -> Board {
  var board = Board.new(0)
  for card in cards_named(names) { _ = board.play(card) }
  board
}
