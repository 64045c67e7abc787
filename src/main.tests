// These tests run the real main on a simulated machine.
import random
import sim
import server/scenarios {
  CommandResult, HostProcess, read_file, run_command, start_command, write_file,
}
import ./referee
import ./sessions {
  changed_line, computers, every_card, expect_resumed, heading, latest_trick, offered, output_for,
  reply_to, set_free_bytes, start_resumed, with_game, with_you, yours_in,
}
import ./transcripts

test "four computer players keep to the rules" (seed: u64) with scenarios {
  with_game(() => {
    run = run_command("--watch --level easy --rounds 2 --seed {seed}")
    expect run.exit_code == 0 and run.stderr == ""
    expect run.stdout.starts_with("Tricks Before the Gong (seed {seed})\n\n=== Round 1")
    referee.check_game(run.stdout, computers, 2)
  })
}

test "a game has four rounds, and the opening lead goes all the way round" with scenarios {
  with_game(() => {
    referee.check_game(run_command("--watch --level easy --seed 1").stdout, computers, 4)
    referee.check_game(run_command("--watch --level easy --seed 1 --rounds 6").stdout, computers, 6)
  })
}

test "a wrong option is refused before any card is dealt" with scenarios {
  arguments = each("--rounds 0", "--level expert", "--seed x")
  with_game(() => {
    run = run_command(arguments)
    expect run.exit_code == 2 and run.stdout == ""
  })
}

test "a person who tries every card can only play legal ones" (seed: u64) with scenarios {
  with_game(() => {
    run = run_command("--level easy --rounds 2 --seed {seed}", input: every_card(24))
    expect run.exit_code == 0 and run.stderr == ""
    referee.check_game(run.stdout, with_you, 2, every_card(24))
  })
}

test "a person who asks what's unseen is told just what the play has shown" (seed: u64)
    with scenarios {
  input = every_card(12).lines().reversed().map(card => "unseen\n{card}\n").join("")
  with_game(() => {
    run = run_command("--level easy --rounds 1 --seed {seed}", input: input)
    expect run.exit_code == 0 and run.stderr == ""
    referee.check_game(run.stdout, with_you, 1, input)
  })
}

test "a seed gives the same deals however they're played" (seed: u64) with scenarios {
  with_game(() => {
    options = "--level easy --rounds 2 --seed {seed}"
    watched = run_command("--watch {options}").stdout
    low_first = run_command(options, input: every_card(24)).stdout
    high_first = run_command(options, input: every_card(24).lines().reversed().join("\n")).stdout
    expect low_first != high_first

    deals = referee.deals_in(watched, computers)
    expect deals.size == 2 and deals[0] != deals[1]
    expect referee.deals_in(low_first, with_you) == deals
    expect referee.deals_in(high_first, with_you) == deals
  })
}

test "a game with no seed prints a fresh one, which deals other cards" with scenarios {
  with_game(() => {
    first = run_command("--watch --level easy --rounds 1").stdout
    second = run_command("--watch --level easy --rounds 1").stdout
    expect first.lines()[0] != second.lines()[0]
    expect referee.deals_in(first, computers) != referee.deals_in(second, computers)
  })
}

fn watched_at(level: Str) -> Text { run_command("--watch --rounds 1 --seed 1 {level}").stdout }

test "each level plays the same deal its own way, and normal is the default" with scenarios {
  with_game(() => {
    games = ["easy", "normal", "hard"].map(level => watched_at("--level {level}"))
    expect Set.of(games).size == 3
    expect watched_at("") == games[1]
    for game in games {
      referee.check_game(game, computers, 1)
      expect referee.deals_in(game, computers) == referee.deals_in(games[0], computers)
    }
  })
}

test "a refused line says why, and the player is asked again" with scenarios {
  with_game(() => {
    expect output_for("b1\n").contains("You don't hold B1.\nYour turn. Lead any card.\n")
    expect output_for("b13\n").contains("That isn't a card or a command. Type help for a list.\n")
    expect output_for("b12\ns4\nb7\n")
      .contains("You must follow suit when you can.\nYour turn. Follow Gambang: G8 G10 G12\n")
  })
}

test "the rules and the commands are shown again on request" with scenarios {
  with_game(() => {
    expect output_for("rules\n").count("Collect the most tricks") == 2
    for line in ["help\n", "?\n", "\n"] { expect output_for(line).count("Type a card") == 2 }
  })
}

test "a hint lists the legal cards, best first" with scenarios {
  with_game(() => {
    (_, some(hint)) =
      output_for("b12\ns4\nhint\n").cut_text("rest of this round:\n") else panic("no hint")
    rows = hint.lines().filter(line => line.starts_with("  ")).map(line => line.words().list())
    expect rows.map(row => row[0]).sorted() == ["G10", "G12", "G8"]
    expect rows.map(row => row[1]).reversed().is_sorted()
  })
}

test "asking for help changes nothing that's played" with scenarios {
  with_game(() => {
    helped = output_for("hint\nunseen\n" + every_card(12)).cut_text("  You play").1
    expect helped is not none and helped == output_for(every_card(12)).cut_text("  You play").1
  })
}

test "undo shows your last card's trick again, as it was, back to the round's start"
    with scenarios {
  with_game(() => {
    expect output_for("b12\ns4\ng8\nundo\nUNDO\nundo\nundo\n").cut_text("You take back G8.\n").1
      == """

        Trick 3 of 12   (You 0, Sari 0, Wayan 1, Dewi 0)
          . . .[o]. . . o . . . o . . . O   tempo 2, pot 1
          Wayan plays G3. Tak-tak! The tempo quickens to 3.
          Dewi plays G2. Dhung... The tempo slows to 2.
        Your hand: B7 B11 | G8 G10 G12 | R1* R8 R9 R12 | S1*
        At tempo 2, this trick stops 2 beats short of a gong.
        Your turn. Follow Gambang: G8 G10 G12
        You take back S4.

        Trick 2 of 12   (You 0, Sari 0, Wayan 0, Dewi 0)
          . .[.]o . . . o . . . o . . . O   tempo 3, pot 1
        Your hand: B7 B11 | G8 G10 G12 | R1* R8 R9 R12 | S1* S4
        At tempo 3, this trick sounds a small gong, for 1 trick.
        Your turn. Lead any card.
        You take back B12.

        Trick 1 of 12   (You 0, Sari 0, Wayan 0, Dewi 0)
          . . . o . . . o . . . o . . .[O]  tempo 2, pot 0
        Your hand: B7 B11 B12 | G8 G10 G12 | R1* R8 R9 R12 | S1* S4
        At tempo 2, this trick stops 2 beats short of a gong.
        Your turn. Lead any card.
        Nothing to take back in this round.
        Your turn. Lead any card.
        You leave the game unfinished. Goodbye!

        """
  })
}

test "a card that's taken back leaves no trace on hints, or on the rest of the game"
    with scenarios {
  rest = "hint\nunseen\n" + every_card(11)
  with_game(() => {
    straight = output_for("b12\n" + rest).cut_text("Trick 2 of").1
    (_, some(again)) = output_for("b12\nr1\nundo\n" + rest).cut_text("You take back R1.")
      else panic("nothing was taken back")
    expect straight is not none and again.cut_text("Trick 2 of").1 == straight
  })
}

test "of two games that ask for one name at once, just one gets it" with scenarios {
  with_game(
    () => scenarios.check_concurrent(
      "--seed 1 --level easy",
      "--seed 2 --level easy",
      first_input: "save a\n",
      second_input: "save a\n",
    )
  )
}

test "a resumed game goes on from its trick, and its cards can still be taken back" with scenarios {
  with_game(() => {
    write_file("My Game.txt", transcripts.my_game)
    expect_resumed("My Game.txt", "undo\nundo\nundo\nB12\nS4\n", transcripts.my_game_resumed)
    expect read_file("My Game.txt") == transcripts.my_game
  })
}

test "a file may set up a position that the computer wouldn't have played to" with scenarios {
  with_game(() => {
    write_file("puzzle.txt", transcripts.puzzle)
    expect_resumed("puzzle.txt", "unseen\nundo\nunseen\nquit\n", transcripts.puzzle_resumed)
  })
}

test "a game is resumed at a computer's turn, in a later round, and once it's over" with scenarios {
  second_round = "B11\nundo\nB9\nB11\nG8\nS1\nR2\nG9\nG12\nR7\nR8\nS6\nS10\nS12\n"
  with_game(() => {
    write_file("two.txt", transcripts.two_rounds)
    expect_resumed("two.txt", "B10\nundo\nquit\n", transcripts.first_round_ended)
    expect_resumed("two.txt", second_round, transcripts.second_round)

    set_free_bytes(0)  // A finished game isn't written again.
    expect_resumed("two.txt", "", transcripts.finished)
  })
}

test "a bad file is named with its first bad line, and left alone" with scenarios {
  text = "Tricks Before the Gong\nseed 7\nlevel normal\nrounds 4\nB12 B2 B9 B3\nS4 S7 R3 S2\n"
  with_game(() => {
    write_file("bad.txt", text)
    expect run_command("--resume bad.txt") == CommandResult {
      exit_code: 1,
      stderr: "gong: bad.txt: line 6: a player has to follow suit\n",
    }

    expect read_file("bad.txt") == text

    write_file("bad.txt", concat([heading, "B12 B2 B9 B3\nS4 ", [u8(0xff)]]))
    expect run_command("--resume bad.txt").stderr.contains("line 6")
  })
}

test "a file that can't be read is named" with scenarios {
  name = each("missing.txt", "folder")
  with_game(() => {
    write_file("folder/a", heading)
    run = run_command("--resume {name}")
    expect run.exit_code == 1 and run.stdout == "" and run.stderr.contains(name)
  })
}

test "a resumed game takes no other option, even at its default" with scenarios {
  option = each("--level normal", "--rounds 4", "--seed 7", "--watch")
  with_game(() => {
    write_file("new.txt", "Tricks Before the Gong\nseed 7\nlevel normal\nrounds 4\n")
    run = run_command("--resume new.txt {option}")
    expect run.exit_code == 2 and run.stdout == ""
  })
}

test "however a game is resumed and taken back, it's the game that's played straight through" (
  seed: u64,
) with scenarios {
  changes_level = each(false, true)
  options = "--level easy --rounds 2 --seed {seed}"
  with_game(() => {
    var rng = random.new(seed), kept = List<Text>(), running = start_command(options)
    var level = "easy", typed = List<Text>()  // What plays each kept card straight through.
    _ = reply_to(running, "save a")
    var shown = latest_trick(running.stdout()).cut_text("Saved to").0 + ""
    while kept.size < 24 {
      match rng.below(6) {
        0 => {
          running.signal(:kill)
          _ = running.wait_for_exit(1s)
          running = start_command("--resume a")
          scenarios.wait(1s)
          expect latest_trick(running.stdout()) == shown
        }
        1 if kept.size % 12 == 0 => expect reply_to(running, "undo").starts_with("Nothing to")
        1 => {
          card = kept.pop() else panic("a card was played in this round")
          _ = typed.pop()
          reply = reply_to(running, "undo")
          shown = latest_trick(reply)
          expect reply == "You take back {card}.\n\nTrick {shown}"
          expect shown == latest_trick(run_command(options, input: typed.join("\n")).stdout)
        }
        2 if changes_level => {
          level = if level == "easy" { "normal" } else { "easy" }
          expect reply_to(running, "level {level}").starts_with("The level is now {level}.\n")
        }
        else => {
          card = rng.choice(offered(shown)) else panic("no card was offered")
          kept.push(card)
          typed.push(if changes_level { "level {level}\n{card}" } else { card })
          _ = reply_to(running, card)
          shown = latest_trick(running.stdout())
        }
      }
    }

    straight = run_command(options, input: "save b\n{typed.join("\n")}").stdout
    expect running.exit_code() == 0 and read_file("a") == read_file("b")
    expect shown.cut_text("  You play").1 == latest_trick(straight).cut_text("  You play").1
  })
}

test "a game goes on in the same way from wherever its file stops" with scenarios {
  options = "--level easy --rounds 3 --seed 5"
  with_game(() => {
    whole = run_command(options, input: "save whole\n" + every_card(36)).stdout
    played = referee.cards_in(whole)
    yours = yours_in(whole)
    straight = run_command(options, input: yours.join("\n")).stdout
    for count in 0..played.size {
      tricks = played[..count].chunks(4).map(trick => trick.join(" ") + "\n").join("")
      write_file("a", "Tricks Before the Gong\nseed 5\nlevel easy\nrounds 3\n{tricks}")
      current = played[count - count % 4..count]
      yours_played = count / 4 + Int(current.has("{yours[count / 4]}"))
      resumed = run_command("--resume a", input: yours[yours_played..].join("\n")).stdout

      expect read_file("a") == read_file("whole")
      totals = straight.lines().filter(line => line.starts_with("In all:")).first_items(count / 48)
      opening = ["Tricks Before the Gong (seed 5)"] + totals.last_items(1)
      expect resumed.starts_with(
        "{opening.join("\n")}\n\n=== Round {count / 48 + 1} of 3 ===\n\nTrick {count % 48 / 4 + 1} of"
      )
      expect referee.cards_in(resumed) == played[count - count % 4..]
      expect resumed.lines().last_items(4) == straight.lines().last_items(4)
    }
  })
}

test "level alone names the level, whether it came from the options or a file" with scenarios {
  (options, level) = each(("", "normal"), ("--level hard", "hard"), ("--resume a", "easy"))
  with_game(() => {
    write_file("a", heading.replace("normal", "easy"))
    expect run_command(options, input: " Level \n").stdout
      .contains("Lead any card.\nThe level is {level}.\nYour turn. Lead any card.\n")
  })
}

test "changing the level before your first card gives the game that --level would have"
    with scenarios {
  (from, to) = each(("normal", "easy"), ("easy", "normal"), ("easy", "easy"))
  with_game(() => {
    changed =
      run_command("--seed 7 --rounds 2 --level {from}", input: "level {to}\n" + every_card(24))
    started = run_command("--seed 7 --rounds 2 --level {to}", input: every_card(24))
    reply = "The level is now {to}.\nYour turn. Lead any card.\n"
    expect changed.stdout.count(reply) == 1 and changed.stdout.replace(reply, "") == started.stdout
  })
}

test "a game whose level was changed goes on just as it does when it's resumed" with scenarios {
  trick_count = each(2, 12, 15)
  with_game(() => {
    options = "--seed 7 --rounds 3 --level easy"
    start = yours_in(run_command(options, input: every_card(36)).stdout)[..trick_count].join("\n")
    _ = run_command(options, input: "save a\n{start}\nlevel normal\n")
    _ = run_command("--resume a", input: every_card(36))
    _ = run_command(options, input: "save b\n{start}\nlevel normal\n{every_card(36)}")
    expect read_file("a")?.lines().size == 4 + 36 and read_file("a") == read_file("b")
  })
}

test "level sets the level, names it, or says what to type" with scenarios {
  input = "level\nlevel expert\nlevel hard now\nlevel\n  LEVEL   Hard \nlevel hard\nlevel\nB12\nS4\nquit\n"
  with_game(() => {
    expect run_command("--seed 7", input: input)
      == CommandResult { stdout: transcripts.level_changed }
  })
}

test "changing the level isn't a move, and undo leaves it as it is" with scenarios {
  input = "level\nlevel easy\nundo\nB12\nundo\nlevel\nB12\nS4\n"
  with_game(() => {
    expect run_command("--seed 7 --level hard --rounds 1", input: input)
      == CommandResult { stdout: transcripts.level_and_undo }
  })
}

test "a new level is saved at once, and the game resumes at it" with scenarios {
  with_game(() => {
    expect run_command("--seed 7", input: "save game.txt\nlevel hard\nquit\n")
      == CommandResult { stdout: transcripts.level_saved }
    expect read_file("game.txt") == "Tricks Before the Gong\nseed 7\nlevel hard\nrounds 4\n"
    expect_resumed("game.txt", "level\nB12\nS4\nquit\n", transcripts.level_resumed)
  })
}

test "changing the level in the middle of a trick moves no card" with scenarios {
  input = "B12\nS4\nunseen\nlevel easy\nunseen\nhelp\nquit\n"
  with_game(() => {
    expect run_command("--seed 7", input: input)
      == CommandResult { stdout: transcripts.level_midway }
  })
}

test "changing the level at the last trick changes no score" with scenarios {
  with_game(() => {
    write_file("last.txt", transcripts.last_trick)
    expect_resumed("last.txt", "level\nlevel normal\nS3\n", transcripts.last_trick_resumed)
    expect read_file("last.txt")
      == transcripts.last_trick.replace("easy", "normal").replace("\nB9\n", "\nB9 S3 R12 R11\n")
  })
}

// What was printed, without each reply to a change of level and the prompt that follows it.
fn without_level_changes(output: Str) -> Text {
  parts = output.split_text("The level is now ").list()
  parts[0] + parts[1..].map(part => part.lines()[2..].map(line => "{line}\n").join("")).join("")
}

test "a game whose level keeps changing keeps to the rules, and to its deals" (seed: u64)
    with scenarios {
  options = "--level easy --rounds 2 --seed {seed}"
  input = ("level normal\n" + every_card(1) + "level easy\n" + every_card(1)).repeat(12)
  with_game(() => {
    changed = without_level_changes(run_command(options, input: input).stdout)
    unchanged = run_command(options, input: every_card(24)).stdout
    referee.check_game(changed, with_you, 2, every_card(24))
    expect referee.deals_in(changed, with_you) == referee.deals_in(unchanged, with_you)
  })
}

test "a level at which no card is played leaves no trace" with scenarios {
  options = "--level easy --rounds 2 --seed 7"
  with_game(() => {
    straight = run_command(options, input: "save a\n" + every_card(24)).stdout
    var input = "save b\n"
    for at, card in yours_in(straight) {
      // A round's last card can't be taken back.
      detour = if at % 12 == 11 { "" } else { "{card}\nundo\n" }
      input.add("level normal\n{detour}level easy\n{card}\n")
    }

    _ = run_command(options, input: input)
    expect read_file("a") is not none and read_file("b") == read_file("a")
  })
}

test "of two runs on one file, the one that's behind leaves the other's cards alone"
    with scenarios {
  with_game(() => {
    write_file("game.txt", transcripts.my_game)
    ahead = start_resumed()
    behind = start_resumed()
    _ = reply_to(ahead, "G12")
    _ = reply_to(ahead, "R12")
    played = read_file("game.txt")
    expect played?.contains("G3 G2 G12 G1\nR12") == true

    expect reply_to(behind, "level easy")
      .starts_with("The level is now easy.\n{changed_line}Your turn.")
    expect reply_to(behind, "quit").ends_with("You leave the game unfinished. Goodbye!\n")
    expect reply_to(ahead, "quit") == "Your game is saved in game.txt. Goodbye!\n"
    expect read_file("game.txt") == played
  })
}

test "notes that are put under a game's name stay, and a new name rescues the game" with scenarios {
  with_game(() => {
    write_file("game.txt", transcripts.my_game)
    running = start_resumed()
    write_file("game.txt", "Buy rice.\n")
    expect reply_to(running, "G12").contains("tempo 1, pot 2\n{changed_line}Your hand: ")
    expect reply_to(running, "save game.txt") == "{changed_line}Your turn. Lead any card.\n"
    expect reply_to(running, "save new.txt") == "Saved to new.txt.\nYour turn. Lead any card.\n"
    expect not reply_to(running, "undo").contains("Couldn't")
    expect read_file("game.txt") == "Buy rice.\n" and read_file("new.txt") == transcripts.my_game
  })
}

// What may happen to a file that two runs have resumed.
type Event =
  | typed(by_second: Bool, Act, is_disk_full: Bool)
  | replaced(Text)
  | added_to(Char)
  | restored(for_second: Bool)  // It's put back as that run last had it.
  | deleted

type Act = card | undo | level | save
type Events = List<Event> where it.size <= 9  // So the round can't end.

// A run on the shared file. Its twin is typed the same lines on a machine of its own, where nothing
// gets in its way, and so shows what the run has to print and write.
type Sharer { running: HostProcess, twin: HostProcess, machine: scenarios.TestHost, last_had: Text }

fn Sharer.start(machine_name: Str) -> Sharer {
  machine = scenarios.host(machine_name)
  machine.write_file("game.txt", transcripts.my_game)
  twin = machine.start_command("--resume game.txt")
  Sharer { running: start_resumed(), twin, machine, last_had: transcripts.my_game }
}

fn Sharer.line_for(self, act: Act) -> Text {
  match act {
    :card => offered(latest_trick(@twin.stdout()))[0]
    :undo => "undo"
    :level => if @game().contains("easy") { "level normal" } else { "level easy" }
    :save => "save game.txt"
  }
}

// The game as it stands.
fn Sharer.game(self) -> Text {
  @machine.read_file("game.txt") else panic("a twin has no file")
}

// Types a line, and checks what's printed and what's left in the file.
fn Sharer.check(edit self, line: Str, is_disk_full: Bool) {
  before = read_file("game.txt")
  set_free_bytes(if is_disk_full { 0 } else { 1_000_000 })
  reply = reply_to(@running, line)
  set_free_bytes(1_000_000)
  undisturbed = reply_to(@twin, line)

  is_its_own = before is none or before == @last_had
  if undisturbed.starts_with("Nothing to take back") {
    expect reply == undisturbed and read_file("game.txt") == before
  } else if is_its_own and not is_disk_full {
    expect reply == undisturbed and read_file("game.txt") == @game()
    @last_had = @game()
  } else {
    failure = if is_its_own { "Couldn't save to game.txt.\n" } else { changed_line + "" }
    expect read_file("game.txt") == before and reply.count(failure) == 1
    expect reply.replace(failure, "") == undisturbed
      .replace("Saved to game.txt.\n", "")
      .replace("Your game is saved in game.txt.", "You leave the game unfinished.")
  }
}

test "whatever else uses its file, a game replaces just what it last read or wrote there" (
  events: Events,
  is_full_on_leaving: Bool,
) with scenarios {
  with_game(() => {
    write_file("game.txt", transcripts.my_game)
    var runs = [Sharer.start("first"), Sharer.start("second")]
    for event in events {
      match event {
        :typed(by_second, act, is_disk_full) => {
          edit run = runs[Int(by_second)]
          run.check(run.line_for(act), is_disk_full)
        }
        :replaced(text) => write_file("game.txt", text)
        :added_to(end) => write_file("game.txt", "{read_file("game.txt") else ""}{end}")
        :restored(for_second) => write_file("game.txt", runs[Int(for_second)].last_had)
        :deleted => scenarios.remove_file("game.txt")
      }
    }

    for edit run in runs { run.check("quit", is_full_on_leaving) }
  })
}

test "of two runs that update one file at once, neither loses what it saved" with scenarios {
  operation = each(1..=120)
  with_game(() => {
    write_file("game.txt", transcripts.my_game)
    (playing, leveling) = sim.pause_at_file_operation(
      operation,
      5s,
      () => run_command("--resume game.txt", input: "G12\n"),
      _ => run_command("--resume game.txt", input: "level easy\n"),
    )

    if operation == 120 { expect leveling is none }  // So no operation was left out.

    text = read_file("game.txt") else panic("the save is gone")
    expect text.contains("G12") or text.contains("easy")
    if not playing.stdout.contains(changed_line) { expect text.contains("G12") }
    if leveling?.stdout.contains(changed_line) == false { expect text.contains("easy") }
  })
}

test "a folder that's put under a game's name is a change too" with scenarios {
  with_game(() => {
    write_file("game.txt", transcripts.my_game)
    running = start_resumed()
    scenarios.remove_file("game.txt")
    write_file("game.txt/notes", "Buy rice.\n")
    expect reply_to(running, "G12").contains(changed_line)
    expect read_file("game.txt/notes") == "Buy rice.\n"
  })
}

test "nothing that a game does to its own file counts as a change" with scenarios {
  input = "save game.txt\nG12\nlevel easy\nlevel normal\nundo\nsave game.txt\nG8\n"
  with_game(() => {
    write_file("game.txt", transcripts.my_game)
    expect_resumed("game.txt", input, transcripts.same_name)
  })
}

test "a handwritten file is replaced, though the game would have written it another way"
    with scenarios {
  start = each("", "\u{feff}")
  text = "Tricks Before the Gong\r\nseed 7\r\nlevel normal\r\nrounds 4\r\nB12 B2"
  with_game(() => {
    write_file("hand.txt", start + text)
    expect_resumed("hand.txt", "S4\nsave hand.txt\nquit\n", transcripts.handwritten)
    expect read_file("hand.txt") == transcripts.my_game
  })
}
