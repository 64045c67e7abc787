// Asks the person at the terminal for a move.
import io
import random
import ./cards { Card }
import ./computer
import ./display
import ./game { Game, Level }
import ./keeping { Keeper }
import ./rounds { View }

// `saved_in` is the game's file, if the update on leaving was written there.
pub data Quit { saved_in: Text? }

// To take back a card is to go back to when just `kept` of the round's cards had been played.
pub type Move = play(Card) | take_back(kept: Size)

// Changing the level isn't a move, so a turn ends with a move and the level to go on at.
pub data Choice { move: Move, level: Level }

type Command =
  | play(Card)
  | hint
  | unseen
  | undo
  | save(name: Text)
  | show_level
  | set_level(Level?)  // This is none if the words after `level` don't name one.
  | rules
  | help
  | quit

const hint_samples = 1000

const help = """
  Type a card, such as S7, to play it. Or type:
    hint    to see what each of your cards is likely to be worth
    unseen  to list the cards still out, and who has run out of a suit
    undo    to take back your last card
    save    and a file name, to keep the game for later
    level   and easy, normal or hard, to change how well the others play
    rules, help or quit
  """

const rules = """
  Collect the most tricks to win. A round has 12.

  Tricks  There are four suits, ranked 1 to 12, and no trumps. Follow suit if
          you can. The highest card of the suit that was led wins, and its
          player leads next. But the trick itself goes into the pot.
  Gongs   Each trick moves the music on by the tempo, round 16 beats:
            . . . o . . . o . . . o . . . O
          Win a trick that lands on a small gong (o) to collect half the pot,
          rounded up. The great gong (O) pays it all. The music always stops
          at a gong, and the last trick sounds the great gong on any beat.
  Drums   A 1, 2 or 3 is a drum (*), and sets the tempo to its number, even
          out of suit. That counts at once, and lasts until the next drum.

  Save your high cards for the gongs, and use drums to spoil the others' timing.
  """

pub fn welcome() { Console.print("\n{rules}\n\n{help}") }

fn parse_command(line: [u8]) -> Command? {
  text = (try line.utf8()).trim()
  word = text.lower_ascii()
  if word.words().first() == "save" { return :save(text["save".size..].trim()) }
  if word.words().first() == "level" {
    name = word["level".size..].trim()
    return if name.is_empty() { :show_level } else { :set_level(Level.from_name(name)) }
  }

  match word {
    "hint" => :hint
    "unseen" => :unseen
    "undo" => :undo
    "rules" => :rules
    "help" | "?" | "" => :help
    "quit" | "q" => :quit
    else => :play(try Card.parse(word.trim_suffix("*")))  // A drum may be typed as it's shown.
  }
}

// A hint has a generator of its own, so that asking for one can't change how the others play.
fn hint(view: View) -> Text {
  var rng = random.new(0)
  display.hint_lines(computer.forecasts(view, hint_samples, edit rng))
}

fn set_level(edit game: Game, level: Level) {
  game.level = level
  Console.print("The level is now {level.name}.")
}

// Whether the game has the level that was set last, if any was, and is otherwise as it was.
spec fn has_only_level_set(now: Game, at_start: Game) -> Bool {
  if set_level called {
    last set_level(_, level) returned _ and now == Game { ..at_start, level }
  } else {
    now == at_start
  }
}

// `at_start` is the game as this turn begins, and `history` is all its cards so far. Fails with
// Quit if the player leaves, or their input ends.
pub fn choose_move(
  at_start: Game,
  history: [Card],
  view: View,
  edit keeper: Keeper,
  edit input: io.Reader,
) -> Choice {
  claim if succeeds and result.move is :play(card) { view.board.trick.allows(view.hand, card) }

  // The card is the one that was typed last.
  claim if succeeds and result.move is :play(card) {
    last parse_command(_) returned some(:play(typed)) and typed == card
  }

  // A card is only taken back if you ask, and it's the last that you played.
  claim if succeeds and result.move is :take_back(kept) {
    last parse_command(_) returned some(:undo)
      and kept < view.board.plays.size
      and view.board.plays[kept].seat == view.board.turn()
      and every at in kept + 1..view.board.plays.size {
        view.board.plays[at].seat != view.board.turn()
      }
  }

  // The level is only set to one that you've just typed, and each that you type is set.
  claim before set_level(_, level) {
    last parse_command(_) returned some(:set_level(some(typed))) and typed == level
  }

  claim after parse_command(_) returned some(:set_level(some(typed))) {
    set_level(level: typed) called
  }

  // Nothing that you type here changes the game that goes on, or that's kept, but for its level.
  claim if succeeds {
    has_only_level_set(Game { ..at_start, level: result.level }, at_start)
  }

  claim before Keeper.save_as(_, _, kept, cards) {
    has_only_level_set(kept, at_start) and cards == history
  }

  claim before Keeper.update(_, kept, cards) {
    has_only_level_set(kept, at_start) and cards == history
  }

  // The game's file is updated before you're asked again.
  claim before io.Reader.read_line(_, _) {
    after set_level(_, _) returned _ { Keeper.update returned _ }
  }

  // Nothing is refused that the rules allow.
  claim before Console.print(_) {
    not (last parse_command(_) returned some(:play(typed))
      and view.board.trick.allows(view.hand, typed))
  }

  // You only leave the game by asking to, or when your input ends.
  claim if fails Quit(_) {
    last io.Reader.read_line(_, _) returned none or last parse_command(_) returned some(:quit)
  }

  // However you leave, the game's file is updated after the last wait for you, and the game is
  // called saved just as that update says.
  claim if fails Quit(_) {
    after io.Reader.read_line(_, _) returned _ { Keeper.update returned _ }
  }

  claim if fails Quit(quit) {
    last Keeper.update(_, kept) returned saved_in
      and has_only_level_set(kept, at_start)
      and saved_in == quit.saved_in
  }

  var game = at_start
  Console.print(display.hand_line(view.hand))
  Console.print(display.stakes_line(view.board))
  loop {
    invariant has_only_level_set(game, at_start)

    Console.print(display.prompt_line(view))
    line = input.read_line() else break
    command = parse_command(line) else {
      Console.print("That isn't a card or a command. Type help for a list.")
      continue
    }

    match command {
      :play(card) if view.board.trick.allows(view.hand, card) => {
        return Choice { move: :play(card), level: game.level }
      }
      :play(card) if view.hand.has(card) => Console.print("You must follow suit when you can.")
      :play(card) => Console.print("You don't hold {card}.")
      :hint => Console.print(hint(view))
      :unseen => Console.print(display.unseen_lines(game.players, view))
      :undo => {
        if view.board.last_play_by(view.board.turn()) is some(at) {
          return Choice { move: :take_back(at), level: game.level }
        }

        Console.print("Nothing to take back in this round.")
      }
      :save(name) => keeper.save_as(name, game, history)
      :show_level => Console.print("The level is {game.level.name}.")
      :set_level(none) => Console.print("Type level and easy, normal or hard.")
      :set_level(some(level)) => {
        set_level(edit game, level)
        _ = keeper.update(game, history)
      }
      :rules => Console.print(rules)
      :help => Console.print(help)
      :quit => break
    }
  }

  fail Quit { saved_in: keeper.update(game, history) }
}
