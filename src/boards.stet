// All of a round that every player can see. It has nobody's hand in it.
import ./cards { Card, Suit, Tempo }
import ./scoring { Payout, Tally, tricks_per_round }
import ./tricks { Seat, Trick, seat_count }

const opening_tempo = 2

// A card that was played, and the suit that its trick was led with.
pub data Play { seat: Seat, card: Card, led: Suit }

pub data FinishedTrick { winner: Seat, card: Card, payout: Payout? }

pub type Board {
  pub readonly trick: Trick,
  pub readonly tempo: Tempo = opening_tempo,
  pub readonly tally: Tally = Tally.new(),
  pub readonly plays: List<Play> = [],
}
  claim @trick.cards.size < seat_count
  claim if @tally.is_over() { @trick.cards.is_empty() }
  claim @plays.size == seat_count * @tally.tricks_played + @trick.cards.size

  // The trick on the table is the latest plays, which went round the seats from its leader.
  claim every position, card in @trick.cards {
    play = @plays[seat_count * @tally.tricks_played + position]
    play.card == card
      and play.seat == (@trick.leader + position) % 4
      and play.led == @trick.cards[0].suit
  }

pub fn Board.new(leader: Seat) -> Board {
  // A round sets out from the great gong at tempo 2, with nothing played, paid or in the pot.
  claim result.tally.beat == 16 and result.tempo == 2
  claim result.plays.is_empty() and result.tally.pot == 0 and result.tally.scores == [0, 0, 0, 0]

  Board { trick: Trick { leader } }
}

pub fn Board.is_over(self) -> Bool { @tally.is_over() }

pub fn Board.turn(self) -> Seat { @trick.seat_at(@trick.cards.size) }

pub fn Board.hand_size(self, seat: Seat) -> Int {
  position = (seat - @trick.leader).floor_mod(seat_count)
  tricks_per_round - @tally.tricks_played - Int(position < @trick.cards.size)
}

// Whether this player has ever failed to follow this suit.
pub fn Board.has_shown_empty(self, seat: Seat, suit: Suit) -> Bool {
  @plays.any(play => play.seat == seat and play.led == suit and play.card.suit != suit)
}

pub spec fn Board.played_cards(self) -> [Card] { @plays.map(play => play.card) }

// The cards that have been played, in order.
pub fn Board.history(self) -> List<Card> { @plays.map(play => play.card) }

// Where this player's latest card is among the plays.
pub fn Board.last_play_by(self, seat: Seat) -> Size? {
  @plays.find_last_where(play => play.seat == seat)
}

// The cards that the holder of this hand knows to be in the other hands.
pub fn Board.unseen_cards(self, hand: [Card]) -> List<Card> {
  claim every card: Card {
    result.count_of(card) == Int(hand.count_of(card) + @played_cards().count_of(card) == 0)
  }

  cards.deck().filter(card => not hand.has(card) and not @plays.any(play => play.card == card))
}

// Whether `after` is what becomes of `before` when this card is played, and `outcome` reports it.
pub spec fn is_played(before: Board, after: Board, card: Card, outcome: FinishedTrick?) -> Bool {
  trick = before.trick
  seat = (trick.leader + trick.cards.size) % 4
  led = (trick.cards + [card])[0].suit
  after.plays == before.plays + [Play { seat, card, led }]
    and after.tempo == (if card.rank <= 3 { card.rank } else { before.tempo })
    and if outcome is some(finished) {
      // The fourth card settles the trick, once, and its winner leads.
      trick.cards.size == 3
        and is_won(after.plays[after.plays.size - 4..], finished)
        and scoring.is_settled(before.tally, after.tally, finished.winner, after.tempo)
        and scoring.is_reported(before.tally, after.tally, finished.winner, finished.payout)
        and after.trick == Trick { leader: finished.winner }
    } else {
      // No other card moves the beat, the pot or a score.
      trick.cards.size < 3
        and after.tally == before.tally
        and after.trick.leader == trick.leader
        and after.trick.cards == trick.cards + [card]
    }
}

// The winner played the card that's named, and it's the highest of the suit that was led.
spec fn is_won(plays: [Play], finished: FinishedTrick) -> Bool {
  plays.any(play => play.seat == finished.winner and play.card == finished.card)
    and finished.card.suit == plays[0].card.suit
    and every play in plays {
      if play.card.suit == finished.card.suit { play.card.rank <= finished.card.rank }
    }
}

// Lays down a card for the player whose turn it is. Only a Round can tell whether that's legal.
pub fn Board.play(edit self, card: Card) -> FinishedTrick? {
  require not @is_over()
  claim is_played(old self, self, card, result)
  claim every seat: Seat {
    @hand_size(seat) == (old self).hand_size(seat) - Int(seat == old @turn())
  }

  claim if result is some(finished) {
    finished.winner == Trick { ..old @trick, cards: old @trick.cards + [card] }.winner()
  }

  @plays.push(Play { seat: @turn(), card, led: @trick.led_suit() else card.suit })
  @trick.cards.push(card)
  if card.drum() is some(tempo) { @tempo = tempo }
  if @trick.cards.size < seat_count { return none }

  winner = @trick.winner()
  best_card = @trick.cards[@trick.best_position()]
  @trick = Trick { leader: winner }
  FinishedTrick { winner, card: best_card, payout: @tally.settle(winner, @tempo) }
}
