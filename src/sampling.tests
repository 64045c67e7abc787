import ./helpers { PlayCount, random_round }

type LatePlayCount = Int where 39 <= it < 48

fn in_order(hands: Hands) -> List<List<Card>> {
  hands.map(hand => hand.sorted_by(card => (Int(card.suit), card.rank)))
}

// Whether these could be the real round's hands. It reads the tricks four plays at a time, and
// doesn't ask the board which suits are empty.
fn is_possible(real: Round, hands: Hands) -> Bool {
  for seat in 0..4 {
    if hands[seat].size != real.hands[seat].size { return false }
  }

  for at, play in real.board.plays {
    led = real.board.plays[at - at % 4].card.suit
    if play.card.suit != led and hands[play.seat].any(card => card.suit == led) { return false }
  }

  true
}

// Tries each hidden card in each of the three hidden hands.
fn possible_deals(real: Round) -> Set<List<List<Card>>> {
  viewer = real.board.turn()
  hidden = [1, 2, 3].flat_map(offset => real.hands[(viewer + offset) % 4])
  var deals = Set<List<List<Card>>>()
  for choices in 0..3.pow(hidden.size) {
    var hands: Hands = [[], [], [], []]
    hands[viewer] = real.hands[viewer]
    for at, card in hidden { hands[(viewer + 1 + choices / 3.pow(at) % 3) % 4].push(card) }
    if is_possible(real, hands) { deals.add(in_order(hands)) }
  }

  deals
}

test "each possible deal has exactly one number" (seed: Int, play_count: LatePlayCount) {
  var rng = random.new(seed)
  real = random_round(play_count, edit rng)
  expected = possible_deals(real)
  expect expected.has(in_order(real.hands))

  sampler = Sampler.new(real.view())
  var numbered = Set<List<List<Card>>>()
  expect sampler.deal_count(room_at_start(real.view())) == expected.size
  for number in 0..expected.size { numbered.add(in_order(sampler.numbered_deal(number))) }
  expect numbered == expected
}

test "a sample is possible, and has each unplayed card once" (seed: Int, play_count: PlayCount) {
  var rng = random.new(seed)
  real = random_round(play_count, edit rng)
  sampler = Sampler.new(real.view())
  imagined = sampler.sample(edit rng)

  expect is_possible(real, imagined.hands)
  for card in real.hands.flat_map(hand => hand) {
    expect imagined.hands.count(hand => hand.has(card)) == 1
  }
}

test "the count is exact at its largest, before any card is played" {
  var rng = random.new(1)
  view = random_round(0, edit rng).view()
  sampler = Sampler.new(view)
  expect sampler.deal_count(room_at_start(view)) == 3_384_731_762_521_200
}

test "samples are spread evenly over the possible deals" {
  var rng = random.new(3)
  real = random_round(40, edit rng)
  deal_count = possible_deals(real).size
  expect deal_count > 5

  sampler = Sampler.new(real.view())
  var draws = Map<List<List<Card>>, Int>()
  for _ in 0..400 * deal_count { draws.increment(in_order(sampler.sample(edit rng).hands)) }
  expect draws.size == deal_count
  for _, count in draws { expect 320 < count < 480 }  // That's four standard deviations.
}

test "when there are too many deals to list, each hidden card still goes to each hand as often" {
  var rng = random.new(1), draws = Map<(Card, Int), Int>()
  sampler = Sampler.new(random_round(0, edit rng).view())
  for _ in 0..1800 {
    for seat, hand in sampler.sample(edit rng).hands {
      if seat == sampler.view.board.turn() { continue }
      for card in hand { draws.increment((card, seat)) }
    }
  }

  expect draws.size == 36 * 3
  for _, count in draws { expect 520 < count < 680 }  // That's four standard deviations.
}
