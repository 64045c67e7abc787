// One trick: who plays next, what they may play, and who wins.
import ./cards { Card, Suit }

pub const seat_count = 4

pub type Seat = Int where 0 <= it < seat_count

// The cards are in the order that they were played, starting with the leader's.
pub data Trick { leader: Seat, cards: List<Card> = [] }

// Who plays the card at this position in the trick.
pub fn Trick.seat_at(self, position: Size) -> Seat { (@leader + position) % seat_count }

pub fn Trick.led_suit(self) -> Suit? { @cards.first()?.suit }

pub fn Trick.allows(self, hand: [Card], card: Card) -> Bool {
  // A player may play any card that they hold, unless it fails to follow suit when another could.
  claim result
    == (hand.has(card)
      and (@cards.is_empty() or every held in hand {
        if held.suit == @cards[0].suit { card.suit == held.suit }
      }))

  if not hand.has(card) { return false }
  led = @led_suit() else return true
  card.suit == led or not hand.any(held => held.suit == led)
}

pub fn Trick.legal_cards(self, hand: [Card]) -> List<Card> {
  claim every card: Card { result.has(card) == @allows(hand, card) }

  // Nobody is stuck with cards that they can't play.
  claim result.is_empty() == hand.is_empty()

  if @led_suit() is some(led) and hand.any(card => card.suit == led) {
    return hand.filter(card => card.suit == led)
  }

  copy hand
}

// The position of the card that's winning so far.
pub fn Trick.best_position(self) -> Size {
  require not @cards.is_empty()
  claim result < @cards.size and @cards[result].suit == @cards[0].suit
  claim every card in @cards {
    if card.suit == @cards[0].suit { card.rank <= @cards[result].rank }
  }

  var best: Size = 0
  for position, card in @cards {
    if beats(card, @cards[best]) { best = position }
  }

  best
}

pub fn Trick.winner(self) -> Seat {
  require not @cards.is_empty()

  // The winner is as many seats after the leader as the best card is after the first.
  claim (result - @leader - @best_position()) % 4 == 0

  @seat_at(@best_position())
}

// There are no trumps, so only a higher card of the same suit takes the lead.
pub fn beats(card: Card, best: Card) -> Bool { card.suit == best.suit and card.rank > best.rank }
