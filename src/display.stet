// The lines that describe a game.
import ./boards { Board, FinishedTrick }
import ./cards { Card, Suit }
import ./computer { Forecast }
import ./cycle { Beat }
import ./players { Player, Players }
import ./rounds { View }
import ./scoring { Scores, tricks_per_round }
import ./tricks { Seat, seat_count }

// Returns "You play" or "Sari plays".
fn does(player: Player, verb: Str) -> Text {
  if player is :you { "You {verb}" } else { "{player.title} {verb}s" }
}

fn trick_count(count: Int) -> Text { count.with_noun("trick", "tricks") }

pub fn scores_line(players: Players, scores: Scores) -> Text {
  List.filled_by(seat_count, seat => "{players[seat].title} {scores[seat]}").join(", ")
}

// Draws the cycle, with brackets around the beat that the music has reached.
fn cycle_line(current: Beat) -> Text {
  var line = ""
  for beat in 1..=cycle.cycle_beats {
    line.add(if beat == current { "[" } else if beat == current + 1 { "]" } else { " " })
    line.add(match cycle.gong_at(beat) {
      none => "."
      some(:small) => "o"
      some(:great) => "O"
    })
  }

  line + if current == cycle.cycle_beats { "]" } else { " " }
}

pub fn trick_heading(players: Players, board: Board) -> Text {
  tally = board.tally
  """

    Trick {tally.tricks_played + 1} of {tricks_per_round}   ({scores_line(players, tally.scores)})
     {cycle_line(tally.beat)}  tempo {board.tempo}, pot {tally.pot}
    """
}

// Drums are marked with a star.
fn card_list(shown: [Card]) -> Text {
  shown.map(card => if card.drum() is none { "{card}" } else { "{card}*" }).join(" ")
}

fn cards_by_suit(shown: [Card]) -> List<Text> {
  groups = Suit.all.map(suit => card_list(shown.filter(card => card.suit == suit)))
  groups.filter(group => not group.is_empty())
}

pub fn hand_line(hand: [Card]) -> Text { "Your hand: {cards_by_suit(hand).join(" | ")}" }

// What a player with a perfect memory would know about the other hands.
pub fn unseen_lines(players: Players, view: View) -> Text {
  unseen = view.unseen_cards()
  if unseen.is_empty() { return "The others have no cards left." }

  var lines = "The others hold:"
  for group in cards_by_suit(unseen) { lines.add("\n  {group}") }
  for seat, player in players {
    empty_suits = Suit.all.filter(suit => view.board.has_shown_empty(seat, suit))
    if seat == view.board.turn() or empty_suits.is_empty() { continue }
    lines.add("\n{player.title} has no {empty_suits.map(suit => suit.title).join(" or ")}.")
  }

  lines
}

pub fn hint_lines(forecasts: [Forecast]) -> Text {
  var lines = "Tricks that you can expect to collect in the rest of this round:"
  for forecast in forecasts.sorted_by(forecast => -forecast.tricks) {
    lines.add("\n  {card_list([forecast.card]).pad_end(4)} {forecast.tricks.to_fixed(1)}")
  }

  lines
}

// What winning this trick is worth, unless another drum is played.
pub fn stakes_line(board: Board) -> Text {
  tally = board.tally
  start = if tally.is_last_trick() {
    "The last trick"
  } else {
    "At tempo {board.tempo}, this trick"
  }

  gong = tally.coming_gong(board.tempo) else {
    shortfall = cycle.beats_to_gong(tally.beat) - board.tempo
    return "{start} stops {shortfall.with_noun("beat", "beats")} short of a gong."
  }

  prize = trick_count(gong.payout(tally.pot + 1))
  match gong {
    :small => "{start} sounds a small gong, for {prize}."
    :great => "{start} sounds the GREAT GONG, for {prize}."
  }
}

pub fn prompt_line(view: View) -> Text {
  led = view.board.trick.led_suit() else return "Your turn. Lead any card."
  if not view.hand.any(card => card.suit == led) {
    return "Your turn. You have no {led.title}, so play any card."
  }

  "Your turn. Follow {led.title}: {card_list(view.legal_cards())}"
}

pub fn play_line(player: Player, card: Card, board_before: Board) -> Text {
  played = "  {does(player, "play")} {card}"
  tempo = card.drum() else return "{played}."
  if tempo > board_before.tempo { return "{played}. Tak-tak! The tempo quickens to {tempo}." }
  if tempo < board_before.tempo { return "{played}. Dhung... The tempo slows to {tempo}." }
  "{played}. The drum holds the tempo at {tempo}."
}

// The lines of an unfinished trick, as they were printed when its cards were played.
pub fn trick_so_far(players: Players, board: Board) -> List<Text> {
  if board.trick.cards.is_empty() { return [] }

  shown_from = board.plays.size - board.trick.cards.size
  var lines = List<Text>(), earlier = Board.new(board.plays[0].seat)
  for at, play in board.plays {
    if at == shown_from { lines.push(trick_heading(players, earlier)) }
    if at >= shown_from {
      lines.push(play_line(players[play.seat], play.card, earlier))
    }

    _ = earlier.play(play.card)
  }

  lines
}

pub fn outcome_line(players: Players, finished: FinishedTrick, pot_after: Size) -> Text {
  winner = players[finished.winner]
  won = "  {does(winner, "win")} with {finished.card}."
  payout = finished.payout else return "{won} No gong, so the pot grows to {pot_after}."

  collected = "{does(winner, "collect")} {trick_count(payout.tricks)}"
  match payout.gong {
    :small => "{won} (gong) {collected}, leaving {pot_after} in the pot."
    :great => "{won} ((( GONG ))) {collected}, the whole pot."
  }
}

fn winning_seats(totals: Scores) -> List<Seat> {
  // You win, once, unless somebody collected more.
  claim every seat: Seat {
    result.count_of(seat) == Int(every total in totals { total <= totals[seat] })
  }

  best = totals.max() else panic("there are four scores")
  var seats = List<Seat>()
  for seat, total in totals {
    if total == best { seats.push(seat) }
  }

  seats
}

pub fn verdict(players: Players, totals: Scores) -> Text {
  seats = winning_seats(totals)
  winners = seats.map(seat => players[seat])
  best = totals[seats[0]]
  if winners is [winner] {
    return "{does(winner, "win")} the game with {trick_count(best)}."
  }

  "{winners.map(winner => winner.title).join(" and ")} share the game, with {trick_count(best)} each."
}
