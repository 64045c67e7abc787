// The cycle of beats, where its gongs are, and what they pay.
import ./cards { Tempo }

pub const cycle_beats = 16
const gong_spacing = 4

// As in gamelan, the great gong is the cycle's last beat, and a round sets out from it.
pub type Beat = Int where 1 <= it <= cycle_beats

pub type Gong = small | great

pub fn gong_at(beat: Beat) -> Gong? {
  claim (result == :small) == (beat is 4 | 8 | 12)
  claim (result == :great) == (beat == 16)

  if beat == cycle_beats { :great } else if beat % gong_spacing == 0 { :small } else { none }
}

pub fn beats_to_gong(beat: Beat) -> Int { gong_spacing - beat % gong_spacing }

// The beat that's this many steps further round the cycle.
pub spec fn beat_after(beat: Beat, steps: Int) -> Beat {
  (beat + steps - 1).floor_mod(cycle_beats) + 1
}

// How many steps it takes to get from one beat to another.
pub spec fn steps_between(from: Beat, to: Beat) -> Int { (to - from).floor_mod(cycle_beats) }

pub spec fn skips_no_gong(from: Beat, to: Beat) -> Bool {
  every steps in 1..steps_between(from, to) { gong_at(beat_after(from, steps)) is none }
}

// Where a trick lands.
pub fn advance(beat: Beat, tempo: Tempo) -> Beat {
  claim skips_no_gong(beat, result)

  // The music always moves on, and only a gong stops it short of the tempo.
  claim 1 <= steps_between(beat, result) <= tempo
  claim steps_between(beat, result) == tempo or gong_at(result) is not none

  beat % cycle_beats + min(tempo, beats_to_gong(beat))
}

// How many of the pot's tricks this gong pays.
pub fn Gong.payout(self, pot: Size) -> Size {
  claim if self is :great { result == pot } else { pot <= 2 * result <= pot + 1 }

  // A gong never pays tricks that aren't there, and never pays nothing when some are.
  claim result <= pot and (result == 0) == (pot == 0)

  match self {
    :small => pot.ceil_div(2)
    :great => pot
  }
}
