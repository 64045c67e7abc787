// The deck: four suits, named after gamelan instruments, with ranks from 1 to 12.

pub const top_rank = 12
pub const fastest_tempo = 3

pub table Suit | letter: Str | title: Str {
  bonang       | "B"         | "Bonang"
  gambang      | "G"         | "Gambang"
  rebab        | "R"         | "Rebab"
  saron        | "S"         | "Saron"
}

pub type Rank = Int where 1 <= it <= top_rank

// How many beats a trick advances.
pub type Tempo = Int where 1 <= it <= fastest_tempo

pub data Card { suit: Suit, rank: Rank }

pub Card is Shown {
  fn text(self) -> Text { "{@suit.letter}{@rank}" }
}

// The lowest cards are drums, which set the tempo to their rank.
pub fn Card.drum(self) -> Tempo? { Tempo.of(@rank) }

// Reads a card such as "S7" or "s7".
pub fn Card.parse(text: Str) -> Card? {
  deck().first_where(card => text.equals_no_case_ascii("{card}"))
}

// Every card, by suit and then by rank.
pub fn deck() -> List<Card> {
  claim result.size == 48
  claim every card: Card { result.count_of(card) == 1 }

  List.filled_by(Suit.all.size * top_rank, at => {
    Card { suit: Suit.all[at / top_rank], rank: at % top_rank + 1 }
  })
}
