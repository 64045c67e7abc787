// These tests run the real main on a simulated machine.
import server/scenarios { CommandResult, read_file, run_command, write_file }
import ./referee
import ./sessions {
  computers, every_card, expect_resumed, heading, output_for, with_game, with_you, yours_in,
}
import ./transcripts

test "four computer players keep to the rules" (seed: u64) with scenarios {
  with_game(() => {
    run = run_command("--watch --level easy --rounds 2 --seed {seed}")
    expect run.exit_code == 0 and run.stderr == ""
    expect run.stdout.starts_with("Tricks Before the Gong (seed {seed})\n\n=== Round 1")
    referee.check_game(run.stdout, computers, 2)
  })
}

test "a game has four rounds, and the opening lead goes all the way round" with scenarios {
  with_game(() => {
    referee.check_game(run_command("--watch --level easy --seed 1").stdout, computers, 4)
    referee.check_game(run_command("--watch --level easy --seed 1 --rounds 6").stdout, computers, 6)
  })
}

test "a wrong option is refused before any card is dealt" with scenarios {
  arguments = each("--rounds 0", "--level expert", "--seed x")
  with_game(() => {
    run = run_command(arguments)
    expect run.exit_code == 2 and run.stdout == ""
  })
}

test "a person who tries every card can only play legal ones" (seed: u64) with scenarios {
  with_game(() => {
    run = run_command("--level easy --rounds 2 --seed {seed}", input: every_card(24))
    expect run.exit_code == 0 and run.stderr == ""
    referee.check_game(run.stdout, with_you, 2, every_card(24))
  })
}

test "a person who asks what's unseen is told just what the play has shown" (seed: u64)
    with scenarios {
  input = every_card(12).lines().reversed().map(card => "unseen\n{card}\n").join("")
  with_game(() => {
    run = run_command("--level easy --rounds 1 --seed {seed}", input: input)
    expect run.exit_code == 0 and run.stderr == ""
    referee.check_game(run.stdout, with_you, 1, input)
  })
}

test "a seed gives the same deals however they're played" (seed: u64) with scenarios {
  with_game(() => {
    options = "--level easy --rounds 2 --seed {seed}"
    watched = run_command("--watch {options}").stdout
    low_first = run_command(options, input: every_card(24)).stdout
    high_first = run_command(options, input: every_card(24).lines().reversed().join("\n")).stdout
    expect low_first != high_first

    deals = referee.deals_in(watched, computers)
    expect deals.size == 2 and deals[0] != deals[1]
    expect referee.deals_in(low_first, with_you) == deals
    expect referee.deals_in(high_first, with_you) == deals
  })
}

test "a game with no seed prints a fresh one, which deals other cards" with scenarios {
  with_game(() => {
    first = run_command("--watch --level easy --rounds 1").stdout
    second = run_command("--watch --level easy --rounds 1").stdout
    expect first.lines()[0] != second.lines()[0]
    expect referee.deals_in(first, computers) != referee.deals_in(second, computers)
  })
}

fn watched_at(level: Str) -> Text { run_command("--watch --rounds 1 --seed 1 {level}").stdout }

test "each level plays the same deal its own way, and normal is the default" with scenarios {
  with_game(() => {
    games = ["easy", "normal", "hard"].map(level => watched_at("--level {level}"))
    expect Set.of(games).size == 3
    expect watched_at("") == games[1]
    for game in games {
      referee.check_game(game, computers, 1)
      expect referee.deals_in(game, computers) == referee.deals_in(games[0], computers)
    }
  })
}

test "a refused line says why, and the player is asked again" with scenarios {
  with_game(() => {
    expect output_for("b1\n").contains("You don't hold B1.\nYour turn. Lead any card.\n")
    expect output_for("b13\n").contains("That isn't a card or a command. Type help for a list.\n")
    expect output_for("b12\ns4\nb7\n")
      .contains("You must follow suit when you can.\nYour turn. Follow Gambang: G8 G10 G12\n")
  })
}

test "the rules and the commands are shown again on request" with scenarios {
  with_game(() => {
    expect output_for("rules\n").count("Collect the most tricks") == 2
    for line in ["help\n", "?\n", "\n"] { expect output_for(line).count("Type a card") == 2 }
  })
}

test "a hint lists the legal cards, best first" with scenarios {
  with_game(() => {
    (_, some(hint)) =
      output_for("b12\ns4\nhint\n").cut_text("rest of this round:\n") else panic("no hint")
    rows = hint.lines().filter(line => line.starts_with("  ")).map(line => line.words().list())
    expect rows.map(row => row[0]).sorted() == ["G10", "G12", "G8"]
    expect rows.map(row => row[1]).reversed().is_sorted()
  })
}

test "asking for help changes nothing that's played" with scenarios {
  with_game(() => {
    helped = output_for("hint\nunseen\n" + every_card(12)).cut_text("  You play").1
    expect helped is not none and helped == output_for(every_card(12)).cut_text("  You play").1
  })
}

test "undo shows your last card's trick again, as it was, back to the round's start"
    with scenarios {
  with_game(() => {
    expect output_for("b12\ns4\ng8\nundo\nUNDO\nundo\nundo\n").cut_text("You take back G8.\n").1
      == """

        Trick 3 of 12   (You 0, Sari 0, Wayan 1, Dewi 0)
          . . .[o]. . . o . . . o . . . O   tempo 2, pot 1
          Wayan plays G3. Tak-tak! The tempo quickens to 3.
          Dewi plays G2. Dhung... The tempo slows to 2.
        Your hand: B7 B11 | G8 G10 G12 | R1* R8 R9 R12 | S1*
        At tempo 2, this trick stops 2 beats short of a gong.
        Your turn. Follow Gambang: G8 G10 G12
        You take back S4.

        Trick 2 of 12   (You 0, Sari 0, Wayan 0, Dewi 0)
          . .[.]o . . . o . . . o . . . O   tempo 3, pot 1
        Your hand: B7 B11 | G8 G10 G12 | R1* R8 R9 R12 | S1* S4
        At tempo 3, this trick sounds a small gong, for 1 trick.
        Your turn. Lead any card.
        You take back B12.

        Trick 1 of 12   (You 0, Sari 0, Wayan 0, Dewi 0)
          . . . o . . . o . . . o . . .[O]  tempo 2, pot 0
        Your hand: B7 B11 B12 | G8 G10 G12 | R1* R8 R9 R12 | S1* S4
        At tempo 2, this trick stops 2 beats short of a gong.
        Your turn. Lead any card.
        Nothing to take back in this round.
        Your turn. Lead any card.
        You leave the game unfinished. Goodbye!

        """
  })
}

test "a card that's taken back leaves no trace on hints, or on the rest of the game"
    with scenarios {
  rest = "hint\nunseen\n" + every_card(11)
  with_game(() => {
    straight = output_for("b12\n" + rest).cut_text("Trick 2 of").1
    (_, some(again)) = output_for("b12\nr1\nundo\n" + rest).cut_text("You take back R1.")
      else panic("nothing was taken back")
    expect straight is not none and again.cut_text("Trick 2 of").1 == straight
  })
}

test "level alone names the level, whether it came from the options or a file" with scenarios {
  (options, level) = each(("", "normal"), ("--level hard", "hard"), ("--resume a", "easy"))
  with_game(() => {
    write_file("a", heading.replace("normal", "easy"))
    expect run_command(options, input: " Level \n").stdout
      .contains("Lead any card.\nThe level is {level}.\nYour turn. Lead any card.\n")
  })
}

test "changing the level before your first card gives the game that --level would have"
    with scenarios {
  (from, to) = each(("normal", "easy"), ("easy", "normal"), ("easy", "easy"))
  with_game(() => {
    changed =
      run_command("--seed 7 --rounds 2 --level {from}", input: "level {to}\n" + every_card(24))
    started = run_command("--seed 7 --rounds 2 --level {to}", input: every_card(24))
    reply = "The level is now {to}.\nYour turn. Lead any card.\n"
    expect changed.stdout.count(reply) == 1 and changed.stdout.replace(reply, "") == started.stdout
  })
}

test "a game whose level was changed goes on just as it does when it's resumed" with scenarios {
  trick_count = each(2, 12, 15)
  with_game(() => {
    options = "--seed 7 --rounds 3 --level easy"
    start = yours_in(run_command(options, input: every_card(36)).stdout)[..trick_count].join("\n")
    _ = run_command(options, input: "save a\n{start}\nlevel normal\n")
    _ = run_command("--resume a", input: every_card(36))
    _ = run_command(options, input: "save b\n{start}\nlevel normal\n{every_card(36)}")
    expect read_file("a")?.lines().size == 4 + 36 and read_file("a") == read_file("b")
  })
}

test "level sets the level, names it, or says what to type" with scenarios {
  input = "level\nlevel expert\nlevel hard now\nlevel\n  LEVEL   Hard \nlevel hard\nlevel\nB12\nS4\nquit\n"
  with_game(() => {
    expect run_command("--seed 7", input: input)
      == CommandResult { stdout: transcripts.level_changed }
  })
}

test "changing the level isn't a move, and undo leaves it as it is" with scenarios {
  input = "level\nlevel easy\nundo\nB12\nundo\nlevel\nB12\nS4\n"
  with_game(() => {
    expect run_command("--seed 7 --level hard --rounds 1", input: input)
      == CommandResult { stdout: transcripts.level_and_undo }
  })
}

test "a new level is saved at once, and the game resumes at it" with scenarios {
  with_game(() => {
    expect run_command("--seed 7", input: "save game.txt\nlevel hard\nquit\n")
      == CommandResult { stdout: transcripts.level_saved }
    expect read_file("game.txt") == "Tricks Before the Gong\nseed 7\nlevel hard\nrounds 4\n"
    expect_resumed("game.txt", "level\nB12\nS4\nquit\n", transcripts.level_resumed)
  })
}

test "changing the level in the middle of a trick moves no card" with scenarios {
  input = "B12\nS4\nunseen\nlevel easy\nunseen\nhelp\nquit\n"
  with_game(() => {
    expect run_command("--seed 7", input: input)
      == CommandResult { stdout: transcripts.level_midway }
  })
}

test "changing the level at the last trick changes no score" with scenarios {
  with_game(() => {
    write_file("last.txt", transcripts.last_trick)
    expect_resumed("last.txt", "level\nlevel normal\nS3\n", transcripts.last_trick_resumed)
    expect read_file("last.txt")
      == transcripts.last_trick.replace("easy", "normal").replace("\nB9\n", "\nB9 S3 R12 R11\n")
  })
}

// What was printed, without each reply to a change of level and the prompt that follows it.
fn without_level_changes(output: Str) -> Text {
  parts = output.split_text("The level is now ").list()
  parts[0] + parts[1..].map(part => part.lines()[2..].map(line => "{line}\n").join("")).join("")
}

test "a game whose level keeps changing keeps to the rules, and to its deals" (seed: u64)
    with scenarios {
  options = "--level easy --rounds 2 --seed {seed}"
  input = ("level normal\n" + every_card(1) + "level easy\n" + every_card(1)).repeat(12)
  with_game(() => {
    changed = without_level_changes(run_command(options, input: input).stdout)
    unchanged = run_command(options, input: every_card(24)).stdout
    referee.check_game(changed, with_you, 2, every_card(24))
    expect referee.deals_in(changed, with_you) == referee.deals_in(unchanged, with_you)
  })
}

test "a level at which no card is played leaves no trace" with scenarios {
  options = "--level easy --rounds 2 --seed 7"
  with_game(() => {
    straight = run_command(options, input: "save a\n" + every_card(24)).stdout
    var input = "save b\n"
    for at, card in yours_in(straight) {
      // A round's last card can't be taken back.
      detour = if at % 12 == 11 { "" } else { "{card}\nundo\n" }
      input.add("level normal\n{detour}level easy\n{card}\n")
    }

    _ = run_command(options, input: input)
    expect read_file("a") is not none and read_file("b") == read_file("a")
  })
}
