// All of a round that every player can see. It has nobody's hand in it.
import ./cards { Card, Suit, Tempo }
import ./scoring { Payout, Tally, tricks_per_round }
import ./tricks { Seat, Trick, seat_count }

const opening_tempo = 2

// A card that was played, and the suit that its trick was led with.
pub data Play { seat: Seat, card: Card, led: Suit }

pub data FinishedTrick { winner: Seat, card: Card, payout: Payout? }

pub type Board {
  pub readonly trick: Trick,
  pub readonly tempo: Tempo = opening_tempo,
  pub readonly tally: Tally = Tally.new(),
  pub readonly plays: List<Play> = [],
}
  claim @trick.cards.size < seat_count
  claim if @tally.is_over() { @trick.cards.is_empty() }
  claim @plays.size == seat_count * @tally.tricks_played + @trick.cards.size

pub fn Board.new(leader: Seat) -> Board { Board { trick: Trick { leader } } }

pub fn Board.is_over(self) -> Bool { @tally.is_over() }

pub fn Board.turn(self) -> Seat { @trick.seat_at(@trick.cards.size) }

pub fn Board.hand_size(self, seat: Seat) -> Int {
  position = (seat - @trick.leader).floor_mod(seat_count)
  tricks_per_round - @tally.tricks_played - Int(position < @trick.cards.size)
}

// Whether this player has ever failed to follow this suit.
pub fn Board.has_shown_empty(self, seat: Seat, suit: Suit) -> Bool {
  @plays.any(play => play.seat == seat and play.led == suit and play.card.suit != suit)
}

pub spec fn Board.played_cards(self) -> [Card] { @plays.map(play => play.card) }

// The cards that the holder of this hand knows to be in the other hands.
pub fn Board.unseen_cards(self, hand: [Card]) -> List<Card> {
  claim every card: Card {
    result.count_of(card) == Int(hand.count_of(card) + @played_cards().count_of(card) == 0)
  }

  cards.deck().filter(card => not hand.has(card) and not @plays.any(play => play.card == card))
}

// Lays down a card for the player whose turn it is. Only a Round can tell whether that's legal.
pub fn Board.play(edit self, card: Card) -> FinishedTrick? {
  require not @is_over()
  claim @tempo == if card.rank <= 3 { card.rank } else { old @tempo }
  claim @plays
    == old @plays + [Play { seat: old @turn(), card, led: old @trick.led_suit() else card.suit }]
  claim every seat: Seat {
    @hand_size(seat) == (old self).hand_size(seat) - Int(seat == old @turn())
  }

  // The fourth card settles the trick, once, and its winner leads. No other card moves the beat,
  // the pot or a score.
  claim (result is not none) == (old @trick.cards.size == 3)
  claim if result is some(finished) {
    finished.winner == Trick { ..old @trick, cards: old @trick.cards + [card] }.winner()
      and scoring.is_settled(old @tally, @tally, finished.winner, @tempo)
      and @trick == Trick { leader: finished.winner }
  } else {
    @tally == old @tally and @trick == Trick { ..old @trick, cards: old @trick.cards + [card] }
  }

  @plays.push(Play { seat: @turn(), card, led: @trick.led_suit() else card.suit })
  @trick.cards.push(card)
  if card.drum() is some(tempo) { @tempo = tempo }
  if @trick.cards.size < seat_count { return none }

  winner = @trick.winner()
  best_card = @trick.cards[@trick.best_position()]
  @trick = Trick { leader: winner }
  FinishedTrick { winner, card: best_card, payout: @tally.settle(winner, @tempo) }
}
