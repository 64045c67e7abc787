// A referee who knows only the written rules and what a game printed. It calls none of the game's
// code.

data Played { player: Text, suit: u8, rank: Int }

fn number(word: Str) -> Int {
  word.trim_chars(ascii_set(".,")).to_int() else panic("not a number")
}

fn plays_in(text: Str) -> List<Played> {
  text.lines().filter_map(line => {
    [player, "play" | "plays", card, ..] = line.words().list() else return none
    some(Played { player, suit: card[0], rank: number(card[1..]) })
  })
}

// What the trick's lines say was collected, and by whom.
fn collections_in(text: Str) -> List<(Text, Int)> {
  words = text.words().list()
  var found = List<(Text, Int)>()
  for at, word in words {
    if word is "collect" | "collects" { found.push((words[at - 1], number(words[at + 1]))) }
  }

  found
}

fn listed(names: [Str], scores: Map<Text, Int>) -> Text {
  names.map(name => "{name} {scores.get(name) else 0}").join(", ")
}

// The hands that a game dealt, round by round, as they came to light in play.
pub fn deals_in(output: Str, names: [Str]) -> List<List<Set<(u8, Int)>>> {
  output.split_text("=== Round ").list()[1..].map(round => {
    names.map(name => {
      Set.of(
        plays_in(round).filter(play => play.player == name).map(play => (play.suit, play.rank))
      )
    })
  })
}

fn check_cards(plays: [Played]) {
  expect plays.size == 48 and Set.of(plays.map(play => (play.suit, play.rank))).size == 48
  for at, play in plays {
    led = plays[at - at % 4].suit
    if play.suit == led { continue }
    expect not plays[at..].any(later => later.player == play.player and later.suit == led)
  }
}

// Returns the round's scores.
fn check_round(text: Str, names: [Str], first_leader: Int) -> Map<Text, Int> {
  check_cards(plays_in(text))

  var scores = Map<Text, Int>(), leader = first_leader, tempo = 2, beats = 0, pot = 0
  for index, trick in text.split_text("\nTrick ").list()[1..] {
    expect trick.starts_with("{index + 1} of 12   ({listed(names, scores)})")
    expect trick.contains("tempo {tempo}, pot {pot}\n")

    plays = plays_in(trick)
    var best = 0
    for at, play in plays {
      expect play.player == names[(leader + at) % 4]
      if play.suit == plays[0].suit and play.rank > plays[best].rank { best = at }
      if play.rank <= 3 { tempo = play.rank }
    }

    for _ in 0..tempo {
      beats += 1
      if beats % 4 == 0 { break }
    }

    pot += 1
    is_great = beats % 16 == 0 or index == 11
    paid = if is_great { pot } else if beats % 4 == 0 { pot - pot / 2 } else { 0 }
    expect trick.contains("((( GONG )))") == is_great
    if paid == 0 {
      expect collections_in(trick).is_empty()
    } else {
      expect collections_in(trick) == [(plays[best].player, paid)]
    }

    pot -= paid
    scores.get_or_insert(plays[best].player, 0) += paid
    leader = (leader + best) % 4
  }

  scores
}

pub fn check_game(output: Str, names: [Str], round_count: Int) {
  rounds = output.split_text("=== Round ").list()
  expect rounds.size == round_count + 1

  var totals = Map<Text, Int>()
  for index, round in rounds[1..] {
    scores = check_round(round, names, index % 4)
    for name, score in scores { totals.get_or_insert(name, 0) += score }
    expect round.contains("This round: {listed(names, scores)}\n")
    expect round.contains("In all:     {listed(names, totals)}\n")
  }

  expect totals.values().sum() == 12 * round_count
  verdict = output.lines().last() else panic("the game printed nothing")
  for name in names {
    expect verdict.contains(name) == (totals.get(name) == totals.values().max())
  }
}
