// The text of a saved game: four lines of heading, and then every card played, a trick to a line.
import ./cards { Card }
import ./dealing { Dealer }
import ./game { Game, Level, RoundCount }
import ./players
import ./rounds { Round }
import ./tricks { seat_count }

const title = "Tricks Before the Gong"

// The seed gives the deals, so the cards are all that it takes to play a game again.
pub data Record { game: Game, history: List<Card> = [] }

pub fn Record.write(self) -> Text {
  var text = "{title}\nseed {@game.seed}\nlevel {@game.level.name}\nrounds {@game.round_count}\n"
  for trick in @history.chunks(seat_count) { text.add("{trick.map(card => "{card}").join(" ")}\n") }

  text
}

pub table Problem | message: LogLine {
  title           | "expected the title, Tricks Before the Gong"
  seed            | "expected seed and a number"
  level           | "expected level and easy, normal or hard"
  rounds          | "expected rounds and a number that's at least 1"
  not_a_trick     | "expected four cards, such as S4 S7 S12 S2"
  not_held        | "a player doesn't hold their card"
  not_followed    | "a player has to follow suit"
  game_over       | "the last round is already over"
}

// Lines are numbered from 1.
pub data BadLine { number: Int, problem: Problem }

const heading_size = 4

// Reads a saved game, and plays its cards to check them. Fails with its first bad line.
pub fn Record.read(text: Str) -> Record {
  // Every card that's accepted has been played in a round, which takes only legal ones.
  claim if succeeds { result.history.size == Round.play.calls.size }
  claim if succeeds { result.history.size <= 48 * result.game.round_count }

  lines = text.trim_prefix("\u{feff}").lines()  // Some editors begin with a byte-order mark.
  game = read_heading(lines)
  var record = Record { game }, dealer = Dealer.new(game.seed)
  var round = dealer.deal()
  for at in heading_size..lines.size {
    invariant record.history.size == 48 * (dealer.dealt_count - 1) + round.board.plays.size
    invariant record.history.size == Round.play.calls.size
    invariant record.game == game and dealer.dealt_count <= game.round_count

    number = at + 1
    if round.board.is_over() {
      if dealer.dealt_count == game.round_count { fail BadLine { number, problem: :game_over } }
      round = dealer.deal()
    }

    trick = read_trick(lines[at], number == lines.size)
      else fail BadLine { number, problem: :not_a_trick }
    for card in trick {
      invariant record.history.size == 48 * (dealer.dealt_count - 1) + round.board.plays.size
      invariant record.history.size == Round.play.calls.size and record.game == game

      if not round.board.trick.allows(round.hand(), card) {
        fail BadLine {
          number,
          problem: if round.hand().has(card) { :not_followed } else { :not_held },
        }
      }

      _ = round.play(card)
      record.history.push(card)
    }
  }

  record
}

fn read_heading(lines: [Str]) -> Game {
  if lines.first() != title { fail BadLine { number: 1, problem: :title } }
  seed = read_seed(lines.get(1)) else fail BadLine { number: 2, problem: :seed }
  level = read_level(lines.get(2)) else fail BadLine { number: 3, problem: :level }
  round_count = read_rounds(lines.get(3)) else fail BadLine { number: 4, problem: :rounds }
  Game { players: players.seating(:you), level, round_count, seed }
}

fn read_seed(line: Str?) -> u64? { line?.strip_prefix("seed ")?.to_u64() }

fn read_level(line: Str?) -> Level? { Level.from_name(try line?.strip_prefix("level ")) }

fn read_rounds(line: Str?) -> RoundCount? {
  RoundCount.of(try line?.strip_prefix("rounds ")?.parse_digits(10))
}

fn read_trick(line: Str, may_be_short: Bool) -> List<Card>? {
  var trick = List<Card>()
  for word in line.split(' ') {
    card = try Card.parse(word)
    if word != "{card}" or trick.size == seat_count { return none }
    trick.push(card)
  }

  if trick.size == seat_count or may_be_short { trick } else { none }
}
