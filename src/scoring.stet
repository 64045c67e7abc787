// Where a round's tricks go: into the pot, and out of it when a gong sounds.
import ./cards { Tempo }
import ./cycle { Beat, Gong }
import ./tricks { Seat, seat_count }

pub const tricks_per_round = 12

pub type TrickCount = Int where 0 <= it <= tricks_per_round

// How many tricks each seat has collected.
pub type Scores = [Size; seat_count]

pub data Payout { gong: Gong, tricks: Size }

pub type Tally {
  pub readonly beat: Beat = cycle.cycle_beats,
  pub readonly tricks_played: TrickCount = 0,
  pub readonly pot: Size = 0,
  pub readonly scores: Scores = [0; seat_count],
}
  // No trick is lost or paid twice.
  claim @pot + @scores.sum() == @tricks_played

  // The last trick clears the pot.
  claim if @tricks_played == tricks_per_round { @pot == 0 }

  // Nothing but the great gong clears it, so a small gong always pays just a part.
  claim if @pot == 0 { @beat == 16 or @tricks_played == tricks_per_round }

pub fn Tally.new() -> Tally { Tally {} }

pub fn Tally.is_over(self) -> Bool { @tricks_played == tricks_per_round }

pub fn Tally.is_last_trick(self) -> Bool { @tricks_played == tricks_per_round - 1 }

// The gong that the next trick will sound. A piece always ends on the great gong, so the last
// trick sounds it on any beat.
pub fn Tally.coming_gong(self, tempo: Tempo) -> Gong? {
  if @is_last_trick() { return :great }
  cycle.gong_at(cycle.advance(@beat, tempo))
}

// Whether `after` is what becomes of `before` when `winner` takes a trick at this tempo.
pub spec fn is_settled(before: Tally, after: Tally, winner: Seat, tempo: Tempo) -> Bool {
  pot = before.pot + 1
  paid = after.scores[winner] - before.scores[winner]
  is_right_amount = if after.tricks_played == 12 or after.beat == 16 {
    paid == pot
  } else if after.beat is 4 | 8 | 12 {
    pot <= 2 * paid <= pot + 1
  } else {
    paid == 0
  }

  after.tricks_played == before.tricks_played + 1
    and after.beat == cycle.advance(before.beat, tempo)
    and is_right_amount
    and every seat in 0..seat_count { seat == winner or after.scores[seat] == before.scores[seat] }
}

// Whether this payout names the gong that sounded, and what the winner's score really gained.
pub spec fn is_reported(before: Tally, after: Tally, winner: Seat, payout: Payout?) -> Bool {
  is_great = after.tricks_played == 12 or after.beat == 16
  (payout?.gong == :great) == is_great
    and (payout?.gong == :small) == (not is_great and after.beat is 4 | 8 | 12)
    and (payout?.tricks else 0) == after.scores[winner] - before.scores[winner]
}

// Puts a trick in the pot, moves the beat on, and pays the winner if a gong sounds.
pub fn Tally.settle(edit self, winner: Seat, tempo: Tempo) -> Payout? {
  require not @is_over()
  claim is_settled(old self, self, winner, tempo)
  claim is_reported(old self, self, winner, result)

  sounded = @coming_gong(tempo)
  @beat = cycle.advance(@beat, tempo)
  @tricks_played += 1
  @pot += 1

  gong = try sounded
  paid = gong.payout(@pot)
  @pot -= paid
  @scores[winner] += paid
  Payout { gong, tricks: paid }
}
