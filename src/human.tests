import ./helpers { card_named, random_round }
import ./rounds { Hands, Round }

test "case, spaces and a drum's star don't matter" {
  expect parse_command(each("S2", " s2\t", "S2*")) == :play(card_named("S2"))
  expect parse_command(each("quit", "Q", " QUIT ")) == :quit
}

test "a file's name is the rest of the line, trimmed, with its case kept" {
  expect parse_command(each("save My  É.txt*", " SAVE\tMy  É.txt* ")) == :save("My  É.txt*")
  expect parse_command(each("save", " Save ")) == :save("")
  expect parse_command(each("saved", "save.txt", "undo 2")) is none
}

test "level takes just one level's name, in any case and with any spaces" {
  expect parse_command(each("level hard", "  LEVEL   Hard ", "level\thard\r")) == :set_level(:hard)
  expect parse_command(each("level", " Level\t")) == :show_level
  expect parse_command(each("level expert", "level hard now", "level easy hard", "level hard*"))
    == :set_level(none)
  expect parse_command(each("levels", "levelhard", "hard")) is none
}

test "bytes that aren't text aren't a command" (start: List<u8>) {
  expect parse_command(start + [0xff]) is none
}

// The ways that the other players could hold their last cards, when they have one each.
fn last_deals(real: Round) -> List<Hands> {
  seats = [1, 2, 3].map(offset => (real.board.turn() + offset) % 4)
  orders = [[0, 1, 2], [0, 2, 1], [1, 0, 2], [1, 2, 0], [2, 0, 1], [2, 1, 0]]
  deals = orders.map(order => {
    var hands = real.hands
    for at, seat in seats { hands[seat] = real.hands[seats[order[at]]] }
    hands
  })

  deals.filter(hands => seats.all(seat => {
    not real.board.has_shown_empty(seat, hands[seat][0].suit)
  }))
}

// What the last player in the eleventh trick collects on average, from this card on. Nobody has a
// choice after it, so the answer is exact.
fn exact_forecast(real: Round, card: Card) -> F64 {
  you = real.board.turn()
  deals = last_deals(real)
  var collected = 0
  for hands in deals {
    var round = Round.from_hands(real.board, hands), next = card
    loop {
      if round.play(next) is some(finished) and finished.winner == you {
        collected += finished.payout?.tricks else 0
      }

      next = round.hand().first() else break
    }
  }

  F64(collected) / F64(deals.size)
}

test "near the end of a round, a hint's numbers are close to the exact ones" {
  var rng = random.new(1), uncertain_count = 0
  for _ in 0..100 {
    real = random_round(43, edit rng)
    rows = hint(real.view()).lines()[1..].map(line => line.words().list())
    expect rows.size == real.legal_cards().size
    for row in rows {
      exact = exact_forecast(real, card_named(row[0].trim_suffix("*")))
      shown = row[1].to_float() else panic("a hint has no number")
      expect (shown - exact).abs() < 0.25
      if exact != exact.round() { uncertain_count += 1 }
    }
  }

  expect uncertain_count >= 10  // These depend on the deal, so a few samples wouldn't do.
}
