import ./cards { Card }

pub fn card_named(name: Str) -> Card { Card.parse(name) else panic("a test misspelled a card") }

// Reads a list such as "S7 B12".
pub fn cards_named(names: Str) -> List<Card> { names.words().map(name => card_named(name)) }
