// A game's deals, in order. They depend on its seed alone, however they're played.
import random { Rng }
import ./rounds { Round }
import ./tricks { Seat, seat_count }

// A seed has two streams of random numbers, so that no choice of a card can change a later deal.
fn dealers_rng(seed: u64) -> Rng { random.stream(seed, 0) }

pub fn computers_rng(seed: u64) -> Rng { random.stream(seed, 1) }

pub type Dealer { pub readonly seed: u64, pub readonly dealt_count: Size = 0, rng: Rng }
  claim @rng == dealer_after(@seed, @dealt_count)

pub fn Dealer.new(seed: u64) -> Dealer { Dealer { seed, rng: dealers_rng(seed) } }

pub fn Dealer.deal(edit self) -> Round {
  // It's the seed's next deal, whose opening lead has moved on one seat.
  claim result == deal_of(@seed, old @dealt_count) and result.board.turn() == old @dealt_count % 4
  claim result.board.plays.is_empty()
  claim @seed == old @seed and @dealt_count == old @dealt_count + 1

  dealt = Round.deal(@dealt_count % seat_count, edit @rng)
  @dealt_count += 1
  dealt
}

// Rounds are numbered from 0.
pub spec fn deal_of(seed: u64, index: Int) -> Round {
  after_deal(index.floor_mod(4), dealer_after(seed, index)).0
}

// The dealer's random numbers once it has dealt this many rounds, and done nothing else.
spec fn dealer_after(seed: u64, count: Int) -> Rng {
  decreases max(count, 0)

  if count <= 0 { return random.stream(seed, 0) }
  after_deal((count - 1) % 4, dealer_after(seed, count - 1)).1
}

spec fn after_deal(leader: Seat, before: Rng) -> (Round, Rng) {
  var dealer = before
  dealt = Round.deal(leader, edit dealer)
  (dealt, dealer)
}
