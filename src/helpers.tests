import random { Rng }
import ./boards { Board }
import ./cards { Card }
import ./rounds { Round }
import /test/matches { random_card }

// How many cards have been played in a round that isn't over.
pub type PlayCount = Int where 0 <= it < 48

pub fn card_named(name: Str) -> Card { Card.parse(name) else panic("a test misspelled a card") }

// Reads a list such as "S7 B12".
pub fn cards_named(names: Str) -> List<Card> { names.words().map(name => card_named(name)) }

// The board once these cards have been played, with seat 0 leading.
pub fn board_after(names: Str) -> Board {
  var board = Board.new(0)
  for card in cards_named(names) { _ = board.play(card) }
  board
}

// A round in which this many cards have been played at random.
pub fn random_round(play_count: Int, edit rng: Rng) -> Round {
  var round = Round.deal(rng.below(4), edit rng)
  for _ in 0..play_count { _ = round.play(random_card(round, edit rng)) }
  round
}
