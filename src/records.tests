import random
import ./helpers { cards_named }
import ./transcripts
import /test/matches { random_card }

const heading = "Tricks Before the Gong\nseed 7\nlevel normal\nrounds 4\n"

type HistorySize = Int where 0 <= it <= 5 * 48

// A game of five rounds, in which this many cards have been played at random.
fn random_record(seed: u64, level: Level, history_size: HistorySize) -> Record {
  var record = Record { game: Game { players: players.seating(:you), level, round_count: 5, seed } }
  var dealer = random.stream(seed, 0), rng = random.new(seed)
  for leader in [0, 1, 2, 3, 0] {
    var round = Round.deal(leader, edit dealer)
    while record.history.size < history_size and not round.board.is_over() {
      card = random_card(round, edit rng)
      _ = round.play(card)
      record.history.push(card)
    }
  }

  record
}

test "any legal play reads back as it was written" (
  seed: u64,
  level: Level,
  history_size: HistorySize,
) {
  record = random_record(seed, level, history_size)
  expect Record.read(record.write()) == record
}

test "an editor's line endings and byte-order mark don't matter" {
  saved = transcripts.my_game
  text = each(saved, saved.replace("\n", "\r\n"), "{saved.trim()}", "\u{feff}{saved}")
  expect Record.read(text).history == cards_named("B12 B2 B9 B3  S4 S7 S12 S2  G3 G2")
  expect Record.read(text).write() == saved
}

fn refusal(text: Str) -> BadLine? {
  _ = Record.read(text) catch bad { return bad }
  none
}

test "a heading is refused at its first line that's wrong or missing" {
  (right, wrong, number) = each(
    ("Gong", "Gong!", 1),
    ("seed 7", "seed -7", 2),
    ("seed 7", "seed 18446744073709551616", 2),
    ("seed 7\n", "", 2),
    ("normal", "Normal", 3),
    ("normal", "normal ", 3),
    ("rounds 4", "rounds 0", 4),
    ("rounds 4", "rounds +4", 4),
    ("rounds 4\n", "", 4),
    ("rounds 4", "rounds 9223372036854775808", 4),
    (heading, "", 1),
  )
  expect refusal(heading.replace(right, wrong))?.number == number
}

test "a line that isn't a trick is refused, and only the last may be short" {
  line = each(
    "",
    "S4 S7 S12 S2 G3",
    "S4 S13",
    "s4",
    "S1*",
    "S4  S7",
    " S4",
    "S4 ",
    "S4,S7",
    "S4 S7\nS12 S2",
  )
  expect refusal("{heading}B12 B2 B9 B3\n{line}\n") == BadLine { number: 6, problem: :not_a_trick }
}

test "a card that breaks the rules is refused, before any later mistake" {
  (line, problem) = each(
    ("S7 S4 S12 S2", Problem.not_held),
    ("B12 B10 B4 B5", Problem.not_held),
    ("S4 S7 R3 S2", Problem.not_followed),
  )
  expect refusal("{heading}B12 B2 B9 B3\n{line}\nnonsense\n") == BadLine { number: 6, problem }
}

test "nothing may follow the last round" (seed: u64) {
  text = random_record(seed, :easy, 49).write()
  expect refusal(text.replace("rounds 5", "rounds 2")) is none
  expect refusal(text.replace("rounds 5", "rounds 1"))
    == BadLine { number: 17, problem: :game_over }
}

test "a damaged file is refused no earlier than the damage, or is read just as it stands" (
  seed: u64,
  at: u8,
  damage: List<u8>,
) {
  removed = each(0, 1, 4)
  whole = random_record(seed, :easy, 96).write()
  text = concat([whole[..at], damage, whole[Int(at) + removed..]]).utf8_lossy()
  record = Record.read(text) catch bad {
    expect bad.number > whole[..at].count("\n")
    return
  }

  expect record.write().lines()[4..] == text.lines()[4..]
}
