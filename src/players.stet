// Who can sit at the table.
import ./tricks { seat_count }

pub table Player | title: Str {
  you            | "You"
  ketut          | "Ketut"
  sari           | "Sari"
  wayan          | "Wayan"
  dewi           | "Dewi"
}

pub type Players = [Player; seat_count]

// The same three computer players join whoever has the first seat.
pub fn seating(first: Player) -> Players { [first, :sari, :wayan, :dewi] }
