// A referee who knows only the written rules and what a game printed. It calls none of the game's
// code.

const suits: List<Str> = ["Bonang", "Gambang", "Rebab", "Saron"]

data Played { player: Text, suit: u8, rank: Int }

fn Played.card(self) -> Text { "{Char(@suit)}{@rank}" }

// What a game printed and what was typed, and how far the referee has read each.
data Transcript { lines: List<Text>, at: Size = 0, typed: List<Text>, typed_at: Size = 0 }

fn Transcript.next_typed(edit self) -> Text {
  @typed_at += 1
  @typed[@typed_at - 1]
}

fn Transcript.next_is(edit self, line: Str) {
  expect @lines.get(@at) == line
  @at += 1
}

// Where a round has got to. The beats are counted from its start, and don't wrap round.
data Music { tricks_played: Int = 0, beats: Int = 0, tempo: Int = 2, pot: Int = 0 }

// Where the trick that's being played lands, at the present tempo.
fn Music.landing(self) -> Int {
  for step in 1..@tempo {
    if (@beats + step) % 4 == 0 { return @beats + step }
  }

  @beats + @tempo
}

fn Music.sounds_great_gong(self) -> Bool { @landing() % 16 == 0 or @tricks_played == 11 }

fn Music.prize(self) -> Int {
  pot = @pot + 1
  if @sounds_great_gong() { pot } else if @landing() % 4 == 0 { pot - pot / 2 } else { 0 }
}

fn Music.drawing(self) -> Text {
  plain = " . . . o . . . o . . . o . . . O "
  mark = 2 * ((@beats + 15) % 16) + 1
  "{plain[..mark - 1]}[{plain[mark..mark + 1]}]{plain[mark + 2..]}"
}

fn does(player: Str, verb: Str) -> Text {
  "{player} {verb}{if player == "You" { "" } else { "s" }}"
}

fn counted(count: Int, noun: Str) -> Text { "{count} {noun}{if count == 1 { "" } else { "s" }}" }

fn number(word: Str) -> Int {
  word.trim_chars(ascii_set(".,")).to_int() else panic("not a number")
}

fn plays_in(text: Str) -> List<Played> {
  text.lines().filter_map(line => {
    [player, "play" | "plays", card, ..] = line.words().list() else return none
    some(Played { player, suit: card[0], rank: number(card[1..]) })
  })
}

// Every card that a game announced, in order.
pub fn cards_in(output: Str) -> List<Text> { plays_in(output).map(play => play.card()) }

fn listed(names: [Str], scores: Map<Text, Int>) -> Text {
  names.map(name => "{name} {scores.get(name) else 0}").join(", ")
}

// The hands that a game dealt, round by round, as they came to light in play.
pub fn deals_in(output: Str, names: [Str]) -> List<List<Set<(u8, Int)>>> {
  output.split_text("=== Round ").list()[1..].map(round => {
    names.map(name => {
      Set.of(
        plays_in(round).filter(play => play.player == name).map(play => (play.suit, play.rank))
      )
    })
  })
}

fn check_cards(plays: [Played]) {
  expect plays.size == 48 and Set.of(plays.map(play => (play.suit, play.rank))).size == 48
  for at, play in plays {
    led = plays[at - at % 4].suit
    if play.suit == led { continue }
    expect not plays[at..].any(later => later.player == play.player and later.suit == led)
  }
}

fn play_line(play: Played, tempo: Int) -> Text {
  drum = if play.rank > 3 {
    ""
  } else if play.rank > tempo {
    " Tak-tak! The tempo quickens to {play.rank}."
  } else if play.rank < tempo {
    " Dhung... The tempo slows to {play.rank}."
  } else {
    " The drum holds the tempo at {play.rank}."
  }

  "  {does(play.player, "play")} {play.card()}.{drum}"
}

fn winner_line(best: Played, music: Music) -> Text {
  collects = "{does(best.player, "collect")} {counted(music.prize(), "trick")}"
  left = music.pot + 1 - music.prize()
  payment = if music.sounds_great_gong() {
    "((( GONG ))) {collects}, the whole pot."
  } else if music.prize() > 0 {
    "(gong) {collects}, leaving {left} in the pot."
  } else {
    "No gong, so the pot grows to {left}."
  }

  "  {does(best.player, "win")} with {best.card()}. {payment}"
}

fn stakes_line(music: Music) -> Text {
  start = if music.tricks_played == 11 {
    "The last trick"
  } else {
    "At tempo {music.tempo}, this trick"
  }

  prize = counted(music.prize(), "trick")
  if music.sounds_great_gong() { return "{start} sounds the GREAT GONG, for {prize}." }
  if music.prize() > 0 { return "{start} sounds a small gong, for {prize}." }
  "{start} stops {counted(4 - music.landing() % 4, "beat")} short of a gong."
}

// One text for each suit that these cards have, lowest first, with the drums starred.
fn by_suit(cards: [Played]) -> List<Text> {
  groups = suits.map(suit => {
    ranked = cards.filter(play => play.suit == suit[0]).sorted_by(play => play.rank)
    ranked.map(play => play.card() + if play.rank <= 3 { "*" } else { "" }).join(" ")
  })

  groups.filter(group => group != "")
}

// Checks the reply to `unseen`, when `now` of the round's cards have been played.
fn check_unseen(edit transcript: Transcript, plays: [Played], now: Size, names: [Str]) {
  hidden = plays[now..].filter(play => play.player != "You")
  if hidden.is_empty() { return transcript.next_is("The others have no cards left.") }

  transcript.next_is("The others hold:")
  for group in by_suit(hidden) { transcript.next_is("  {group}") }
  for name in names[1..] {
    var missed = Set<u8>()
    for at, play in plays[..now] {
      led = plays[at - at % 4].suit
      if play.player == name and play.suit != led { missed.add(led) }
    }

    empty = suits.filter(suit => missed.has(suit[0]))
    if not empty.is_empty() { transcript.next_is("{name} has no {empty.join(" or ")}.") }
  }
}

// Checks all that you're told before `plays[now]`, and that it's the first legal card you typed.
// Your hand is the cards that you go on to play.
fn check_your_turn(
  edit transcript: Transcript,
  plays: [Played],
  now: Size,
  names: [Str],
  music: Music,
) {
  hand = plays[now..].filter(play => play.player == "You")
  transcript.next_is("Your hand: {by_suit(hand).join(" | ")}")
  transcript.next_is(stakes_line(music))

  led = suits.first_where(suit => suit[0] == plays[now - now % 4].suit) else panic("no such suit")
  following = hand.filter(play => play.suit == led[0])
  (prompt, legal) = if now % 4 == 0 {
    ("Lead any card.", hand)
  } else if following.is_empty() {
    ("You have no {led}, so play any card.", hand)
  } else {
    ("Follow {led}: {by_suit(following)[0]}", following)
  }

  loop {
    transcript.next_is("Your turn. {prompt}")
    typed = transcript.next_typed()
    if legal.any(play => play.card() == typed) {
      expect plays[now].card() == typed
      return
    }

    if typed == "unseen" {
      check_unseen(edit transcript, plays, now, names)
    } else if hand.any(play => play.card() == typed) {
      transcript.next_is("You must follow suit when you can.")
    } else {
      transcript.next_is("You don't hold {typed}.")
    }
  }
}

// Checks the lines of a round in which these cards were played, and returns its scores.
fn check_round(
  edit transcript: Transcript,
  plays: [Played],
  names: [Str],
  first_leader: Int,
) -> Map<Text, Int> {
  check_cards(plays)

  var scores = Map<Text, Int>(), leader = first_leader, music = Music {}
  for index in 0..12 {
    transcript.next_is("")
    transcript.next_is("Trick {index + 1} of 12   ({listed(names, scores)})")
    transcript.next_is(" {music.drawing()}  tempo {music.tempo}, pot {music.pot}")

    trick = plays[4 * index..4 * index + 4]
    var best = 0
    for at, play in trick {
      expect play.player == names[(leader + at) % 4]
      if play.player == "You" {
        check_your_turn(edit transcript, plays, 4 * index + at, names, music)
      }

      transcript.next_is(play_line(play, music.tempo))
      if play.suit == trick[0].suit and play.rank > trick[best].rank { best = at }
      if play.rank <= 3 { music.tempo = play.rank }
    }

    transcript.next_is(winner_line(trick[best], music))
    scores.get_or_insert(trick[best].player, 0) += music.prize()
    leader = (leader + best) % 4
    music = Music {
      tricks_played: index + 1,
      beats: music.landing(),
      tempo: music.tempo,
      pot: music.pot + 1 - music.prize(),
    }
  }

  scores
}

fn verdict(names: [Str], totals: Map<Text, Int>) -> Text {
  most = totals.values().max() else panic("nobody won a trick")
  winners = names.filter(name => totals.get(name) == most)
  if winners.size == 1 {
    return "{does(winners[0], "win")} the game with {most} tricks."
  }

  "{winners.join(" and ")} share the game, with {most} tricks each."
}

// Checks every line from the first round's heading on. Each line of the input is a card or
// `unseen`.
pub fn check_game(output: Str, names: [Str], round_count: Int, input: Str = "") {
  plays = plays_in(output)
  expect plays.size == 48 * round_count

  lines = output.lines().map(line => "{line}")
  start = lines.find_where(line => line.starts_with("===")) else panic("no round was played")
  typed = input.lines().map(line => "{line}")
  var transcript = Transcript { lines, at: start, typed }, totals = Map<Text, Int>()
  for index in 0..round_count {
    transcript.next_is("=== Round {index + 1} of {round_count} ===")
    scores = check_round(edit transcript, plays[48 * index..48 * index + 48], names, index % 4)
    for name, score in scores { totals.get_or_insert(name, 0) += score }
    transcript.next_is("")
    transcript.next_is("This round: {listed(names, scores)}")
    transcript.next_is("In all:     {listed(names, totals)}")
    transcript.next_is("")
  }

  expect totals.values().sum() == 12 * round_count
  transcript.next_is(verdict(names, totals))
  expect transcript.at == transcript.lines.size
}
