// Imagines the hands that a player can't see.
//
// Dealing at random around the empty suits can reach a dead end, and favors some deals over others.
// So this counts the deals that fit, draws a number below that count, and builds the deal with that
// number. Each is then equally likely, and nothing is ever tried twice.
import random { Rng }
import ./cards { Card }
import ./deal_counting { Room, can_take, one_less, ways, ways_before }
import ./rounds { Hands, Round, View }
import ./tricks { Seat, seat_count }

pub type Sampler {
  pub readonly view: View,
  unseen: List<Card>,
  deal_counts: Map<Room, Int> = Map(),  // The largest is 36! / 12!^3, which is under 2^52.
}
  claim @unseen == @view.unseen_cards()

  // Each count is right, and every room that a counted one leads to has been counted too.
  claim every room, count in @deal_counts {
    count == ways(@view.board, @unseen, room) and every seat in 0..seat_count {
      if can_take(@view.board, @unseen, room, seat) { @deal_counts.has(one_less(room, seat)) }
    }
  }

// Whether all the counting has been done, as it has once `new` returns.
pub spec fn Sampler.is_ready(self) -> Bool { @deal_counts.has(room_at_start(@view)) }

pub fn Sampler.new(view: View) -> Sampler {
  claim result.view == view and result.is_ready()

  var sampler = Sampler { view, unseen: view.unseen_cards() }
  sampler.count_deals(room_at_start(view))
  sampler
}

pub fn Sampler.sample(self, edit rng: Rng) -> Round {
  proved require @is_ready()
  claim result.view() == @view

  // There's always a deal to draw, and dealing it never reaches a dead end.
  claim never panics
  claim terminates

  // Nobody is given a suit that they've failed to follow.
  claim every play in @view.board.plays {
    play.card.suit == play.led or every card in result.hands[play.seat] { card.suit != play.led }
  }

  proof deal_counting.there_is_a_way(@view, room_at_start(@view))
  number = rng.below(@deal_count(room_at_start(@view)))
  Round.from_hands(@view.board, @numbered_deal(number))
}

fn room_at_start(view: View) -> Room {
  claim deal_counting.is_starting_room(view.board, result)

  var room: Room = [0; seat_count]
  for seat in 0..seat_count {
    if seat != view.board.turn() { room[seat] = view.board.hand_size(seat) }
  }

  room
}

// Cards are dealt from the end of `unseen`, so the room that's left tells which is next.
fn Sampler.next_card(self, room: Room) -> Card { @unseen[room.sum() - 1] }

// The room that's left if this player takes the next card, or none if they can't.
fn Sampler.room_after(self, room: Room, seat: Seat) -> Room? {
  proved require room.sum() <= @unseen.size
  claim result
    == if can_take(@view.board, @unseen, room, seat) { some(one_less(room, seat)) } else { none }

  if room[seat] == 0 or @view.board.has_shown_empty(seat, @next_card(room).suit) { return none }

  var rest = room
  rest[seat] -= 1
  rest
}

// Fills in `deal_counts` for this room, and for each that it can lead to.
fn Sampler.count_deals(edit self, room: Room) {
  proved require room.sum() <= @unseen.size
  claim @view == old @view and @deal_counts.has(room)
  claim every counted, _ in old @deal_counts { @deal_counts.has(counted) }

  if @deal_counts.has(room) { return }

  var count = if room.sum() == 0 { 1 } else { 0 }
  for seat in 0..seat_count {
    invariant @view == old @view and @unseen == old @unseen
    invariant every counted, _ in old @deal_counts { @deal_counts.has(counted) }
    invariant count == Int(room.sum() == 0) + ways_before(@view.board, @unseen, room, seat)
    invariant every earlier in 0..seat {
      if can_take(@view.board, @unseen, room, earlier) { @deal_counts.has(one_less(room, earlier)) }
    }

    rest = @room_after(room, seat) else continue
    @count_deals(rest)
    count += @deal_count(rest)
  }

  @deal_counts[room] = count
}

// How many ways there are to finish the deal.
fn Sampler.deal_count(self, room: Room) -> Int {
  @deal_counts.get(room) else panic("every room that a deal can reach has been counted")
}

// Deals are numbered from 0, in order of who takes the first card, then the second, and so on.
fn Sampler.numbered_deal(self, number: Int) -> Hands {
  proved require @is_ready() and 0 <= number < ways(@view.board, @unseen, room_at_start(@view))
  claim rounds.hands_fit(@view.board, result) and result[@view.board.turn()] == @view.hand
  claim rounds.has_each_card_once(@view.board, result)

  var hands: Hands = [[], [], [], []], room = room_at_start(@view), to_skip = number
  hands[@view.board.turn()] = @view.hand
  prove room.sum() == @unseen.size
  while room.sum() > 0 {
    invariant every seat in 0..seat_count {
      hands[seat].size + room[seat] == @view.board.hand_size(seat)
        and every card in hands[seat] { not @view.board.has_shown_empty(seat, card.suit) }
    }

    invariant room.sum() <= @unseen.size
    invariant @deal_counts.has(room) and 0 <= to_skip < ways(@view.board, @unseen, room)
    invariant every card: Card {
      rounds.times_held(hands, card)
        == @view.hand.count_of(card) + @unseen[room.sum()..].count_of(card)
    }

    taker = @next_taker(room, edit to_skip)
    hands[taker].push(@next_card(room))
    room[taker] -= 1
  }

  hands
}

// Who takes the next card. The deals that give it to an earlier seat are taken off `to_skip`.
fn Sampler.next_taker(self, room: Room, edit to_skip: Int) -> Seat {
  proved require 0 < room.sum() <= @unseen.size
  proved require @deal_counts.has(room) and 0 <= to_skip < ways(@view.board, @unseen, room)
  claim 0 <= to_skip < ways(@view.board, @unseen, one_less(room, result))
  claim room[result] > 0 and not @view.board.has_shown_empty(result, @unseen[room.sum() - 1].suit)

  for seat in 0..seat_count {
    invariant 0 <= to_skip
      and to_skip == old to_skip - ways_before(@view.board, @unseen, room, seat)

    rest = @room_after(room, seat) else continue
    count = @deal_count(rest)
    if to_skip < count { return seat }
    to_skip -= count
  }

  panic("a deal's number is below the count of deals")
}
