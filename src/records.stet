// The text of a saved game: four lines of heading, and then every card played, a trick to a line.
import ./cards { Card }
import ./game { Game }
import ./tricks { seat_count }

const title = "Tricks Before the Gong"

// The seed gives the deals, so the cards are all that it takes to play a game again.
pub data Record { game: Game, history: List<Card> = [] }

pub fn Record.write(self) -> Text {
  var text = "{title}\nseed {@game.seed}\nlevel {@game.level.name}\nrounds {@game.round_count}\n"
  for trick in @history.chunks(seat_count) { text.add("{trick.map(card => "{card}").join(" ")}\n") }

  text
}
