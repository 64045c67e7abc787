// A round: the board and all four hands. The real round is one of these, and so is each that a
// computer player imagines, so the same rules bind both.
import random { Rng }
import ./boards { Board, FinishedTrick }
import ./cards { Card }
import ./scoring { tricks_per_round }
import ./tricks { Seat, seat_count }

pub type Hands = [List<Card>; seat_count]

// The player holds as many cards as they should, and none of a suit that they've shown to be empty.
pub spec fn hand_fits(board: Board, seat: Seat, hand: [Card]) -> Bool {
  hand.size == board.hand_size(seat)
    and every card in hand { not board.has_shown_empty(seat, card.suit) }
}

pub spec fn hands_fit(board: Board, hands: Hands) -> Bool {
  every seat in 0..seat_count { hand_fits(board, seat, hands[seat]) }
}

pub spec fn times_held(hands: Hands, card: Card) -> Int {
  hands[0].count_of(card)
    + hands[1].count_of(card)
    + hands[2].count_of(card)
    + hands[3].count_of(card)
}

// Every card has been played or is in a hand, and none is in two places.
pub spec fn has_each_card_once(board: Board, hands: Hands) -> Bool {
  every card: Card {
    board.played_cards().count_of(card) + times_held(hands, card) == 1
  }
}

// For all that the player whose turn it is can tell from their hand, these could be the real hands.
pub spec fn is_possible_deal(board: Board, hand: [Card], hands: Hands) -> Bool {
  hands[board.turn()] == hand and hands_fit(board, hands) and has_each_card_once(board, hands)
}

// All that the player whose turn it is may know.
pub type View { pub readonly board: Board, pub readonly hand: List<Card> }
  claim hand_fits(@board, @board.turn(), @hand)
  claim every card: Card {
    @board.played_cards().count_of(card) + @hand.count_of(card) <= 1
  }

  // Some deal fits all of this, though a view doesn't say which is the real one.
  claim any hands: Hands { is_possible_deal(@board, @hand, hands) }

pub fn View.legal_cards(self) -> List<Card> { @board.trick.legal_cards(@hand) }

// The unseen cards are the rest of the deck, so there are just enough to fill the other hands.
pub fn View.unseen_cards(self) -> List<Card> {
  claim every card: Card {
    @board.played_cards().count_of(card) + @hand.count_of(card) + result.count_of(card) == 1
  }

  claim @board.plays.size + @hand.size + result.size == 48

  unseen = @board.unseen_cards(@hand)
  prove is_permutation(@board.played_cards() + @hand + unseen, cards.deck())
  unseen
}

pub type Round { pub readonly board: Board, pub readonly hands: Hands }
  claim hands_fit(@board, @hands)
  claim has_each_card_once(@board, @hands)

pub fn Round.deal(leader: Seat, edit rng: Rng) -> Round uses nothing {
  claim result.board == Board.new(leader)

  var deck = cards.deck()
  rng.shuffle(edit deck)
  Round {
    board: Board.new(leader),
    hands: [share(deck, 0), share(deck, 1), share(deck, 2), share(deck, 3)],
  }
}

fn share(deck: [Card], seat: Seat) -> List<Card> {
  first = seat * tricks_per_round
  deck[first..first + tricks_per_round].sorted_by(card => (Int(card.suit), card.rank))
}

// The round in which the players hold these cards, as a computer player imagines that they might.
pub fn Round.from_hands(take board: Board, take hands: Hands) -> Round {
  proved require hands_fit(board, hands) and has_each_card_once(board, hands)

  Round { board, hands }
}

// The hand of the player whose turn it is.
pub fn Round.hand(self) -> [Card] { @hands[@board.turn()] }

pub fn Round.view(self) -> View {
  claim result.board == @board and result.hand == @hands[@board.turn()]

  // The deal that fits is the real one.
  prove is_possible_deal(@board, @hand(), @hands)
  View { board: @board, hand: @hand() }
}

// However the other cards are shared out, a player sees just the same.
pub proof fn view_hides_other_hands(a: Round, b: Round) {
  require a.board == b.board, a.hands[a.board.turn()] == b.hands[b.board.turn()]
  claim identical(a.view(), b.view())
}

pub fn Round.legal_cards(self) -> List<Card> { @board.trick.legal_cards(@hand()) }

pub fn Round.play(edit self, card: Card) -> FinishedTrick? {
  // Every caller has to prove that the card is held, and follows suit if it can.
  proved require @board.trick.allows(@hand(), card)

  // The card sets the tempo, wins and pays as the rules say, and the result reports just that.
  claim boards.is_played(old @board, @board, card, result)

  // That very card leaves its player's hand, and no other card moves.
  claim every seat: Seat {
    if seat == old @board.turn() {
      is_permutation(@hands[seat] + [card], (old @hands)[seat])
    } else {
      @hands[seat] == (old @hands)[seat]
    }
  }

  edit hand = @hands[@board.turn()]
  _ = hand.remove(hand.find(card) else panic("a legal card is in its player's hand"))
  @board.play(card)
}
