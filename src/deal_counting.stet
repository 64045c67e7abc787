// How many ways there are to share out the unseen cards, and why there's always at least one.
// These are terms and lemmas for the sampler's claims, and none of them runs.
import ./boards { Board }
import ./cards { Card }
import ./rounds { Hands, View }
import ./tricks { Seat, seat_count }

// How many cards each player is still to be dealt.
pub type Room = [Size; seat_count]

// The room before any unseen card has been dealt.
pub spec fn is_starting_room(board: Board, room: Room) -> Bool {
  every seat in 0..seat_count {
    room[seat] == if seat == board.turn() { 0 } else { board.hand_size(seat) }
  }
}

// Whether this player may be dealt the next card, which is the last that there's room for.
pub spec fn can_take(board: Board, unseen: [Card], room: Room, seat: Seat) -> Bool {
  room[seat] > 0
    and room.sum() <= unseen.size
    and not board.has_shown_empty(seat, unseen[room.sum() - 1].suit)
}

pub spec fn one_less(room: Room, seat: Seat) -> Room {
  var rest = room
  rest[seat] = max(room[seat] - 1, 0)
  rest
}

// How many ways there are to finish a deal.
pub spec fn ways(board: Board, unseen: [Card], room: Room) -> Int {
  decreases (room.sum(), seat_count + 1)
  claim result >= 0

  if room.sum() == 0 { 1 } else { ways_before(board, unseen, room, seat_count) }
}

// How many of those give the next card to a seat below `end`.
pub spec fn ways_before(board: Board, unseen: [Card], room: Room, end: Int) -> Int {
  decreases (room.sum(), max(end, 0))
  claim result >= 0

  seat = Seat.of(end - 1) else return 0
  earlier = ways_before(board, unseen, room, seat)
  if not can_take(board, unseen, room, seat) { return earlier }
  earlier + ways(board, unseen, one_less(room, seat))
}

spec fn count_held(hand: [Card], among: [Card]) -> Int { among.count(card => hand.has(card)) }

// A deal that fits can be followed card by card, so it's one of the ways.
proof fn follow_deal(board: Board, unseen: [Card], hands: Hands, room: Room) {
  require rounds.hands_fit(board, hands), room.sum() <= unseen.size
  require every card in unseen { rounds.times_held(hands, card) == 1 }
  require every seat in 0..seat_count {
    room[seat] == count_held(hands[seat], unseen[..room.sum()])
  }

  decreases room.sum()
  claim ways(board, unseen, room) >= 1

  if room.sum() == 0 { return }

  // Just one player holds the next card in this deal, and the rest of it fits once they have it.
  next = unseen[room.sum() - 1]
  taker = Seat.of(hands.find_where(hand => hand.has(next)) else 0) else 0
  prove every seat in 0..seat_count { hands[seat].has(next) == (seat == taker) }
  follow_deal(board, unseen, hands, one_less(room, taker))
}

// The other hands of a possible deal share out exactly the unseen cards, so it can be followed.
proof fn possible_deal_is_a_way(view: View, hands: Hands, room: Room) {
  require rounds.is_possible_deal(view.board, view.hand, hands), is_starting_room(view.board, room)
  claim ways(view.board, view.unseen_cards(), room) >= 1

  unseen = view.unseen_cards()
  prove room.sum() == unseen.size
  prove every seat in 0..seat_count { room[seat] == count_held(hands[seat], unseen) } by {
    if seat == view.board.turn() {
      prove every card in unseen { not hands[seat].has(card) }
    } else {
      prove is_permutation(unseen.filter(card => hands[seat].has(card)), hands[seat])
    }
  }

  prove unseen[..room.sum()] == unseen
  follow_deal(view.board, unseen, hands, room)
}

pub proof fn there_is_a_way(view: View, room: Room) {
  require is_starting_room(view.board, room)
  claim ways(view.board, view.unseen_cards(), room) >= 1

  prove every hands: Hands {
    if rounds.is_possible_deal(view.board, view.hand, hands) {
      ways(view.board, view.unseen_cards(), room) >= 1
    }
  } by {
    possible_deal_is_a_way(view, hands, room)
  }
}
