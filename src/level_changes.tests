// The `level` command, and how a game goes on after it.
import server/scenarios { CommandResult, read_file, run_command, write_file }
import ./referee
import ./sessions { every_card, expect_resumed, heading_of, with_game, with_you, yours_in }
import ./transcripts

test "level alone names the level, whether it came from the options or a file" with scenarios {
  (options, level) = each(("", "normal"), ("--level hard", "hard"), ("--resume a", "easy"))
  with_game(() => {
    write_file("a", heading_of(level: "easy"))
    expect run_command(options, input: " Level \n").stdout
      .contains("Lead any card.\nThe level is {level}.\nYour turn. Lead any card.\n")
  })
}

test "level sets the level, names it, or says what to type" with scenarios {
  input = "level\nlevel expert\nlevel hard now\nlevel\n  LEVEL   Hard \nlevel hard\nlevel\nB12\nS4\nquit\n"
  with_game(() => {
    expect run_command("--seed 7", input: input)
      == CommandResult { stdout: transcripts.level_changed }
  })
}

test "changing the level before your first card gives the game that --level would have"
    with scenarios {
  (from, to) = each(("normal", "easy"), ("easy", "normal"), ("easy", "easy"))
  with_game(() => {
    changed =
      run_command("--seed 7 --rounds 2 --level {from}", input: "level {to}\n" + every_card(24))
    started = run_command("--seed 7 --rounds 2 --level {to}", input: every_card(24))
    reply = "The level is now {to}.\nYour turn. Lead any card.\n"
    expect changed.stdout.count(reply) == 1 and changed.stdout.replace(reply, "") == started.stdout
  })
}

test "a game whose level was changed goes on just as it does when it's resumed" with scenarios {
  trick_count = each(2, 12, 15)
  with_game(() => {
    options = "--seed 7 --rounds 3 --level easy"
    start = yours_in(run_command(options, input: every_card(36)).stdout)[..trick_count].join("\n")
    _ = run_command(options, input: "save a\n{start}\nlevel normal\n")
    _ = run_command("--resume a", input: every_card(36))
    _ = run_command(options, input: "save b\n{start}\nlevel normal\n{every_card(36)}")
    expect read_file("a")?.lines().size == 4 + 36 and read_file("a") == read_file("b")
  })
}

test "changing the level isn't a move, and undo leaves it as it is" with scenarios {
  input = "level\nlevel easy\nundo\nB12\nundo\nlevel\nB12\nS4\n"
  with_game(() => {
    expect run_command("--seed 7 --level hard --rounds 1", input: input)
      == CommandResult { stdout: transcripts.level_and_undo }
  })
}

test "a new level is saved at once, and the game resumes at it" with scenarios {
  with_game(() => {
    expect run_command("--seed 7", input: "save game.txt\nlevel hard\nquit\n")
      == CommandResult { stdout: transcripts.level_saved }
    expect read_file("game.txt") == heading_of(level: "hard", rounds: 4)
    expect_resumed("game.txt", "level\nB12\nS4\nquit\n", transcripts.level_resumed)
  })
}

test "changing the level in the middle of a trick moves no card" with scenarios {
  input = "B12\nS4\nunseen\nlevel easy\nunseen\nhelp\nquit\n"
  with_game(() => {
    expect run_command("--seed 7", input: input)
      == CommandResult { stdout: transcripts.level_midway }
  })
}

test "changing the level at the last trick changes no score" with scenarios {
  with_game(() => {
    write_file("last.txt", transcripts.last_trick)
    expect_resumed("last.txt", "level\nlevel normal\nS3\n", transcripts.last_trick_resumed)
    expect read_file("last.txt")
      == transcripts.last_trick.replace("easy", "normal").replace("\nB9\n", "\nB9 S3 R12 R11\n")
  })
}

test "a level that's changed in a later round holds through undo and resuming" with scenarios {
  input = "level hard\nS10\nS6\nundo\nlevel normal\nS6\nR8\n"
  with_game(() => {
    write_file("long.txt", transcripts.three_rounds)
    expect_resumed("long.txt", input, transcripts.three_rounds_leveled)
    expect_resumed("long.txt", "level\nundo\nR8\nB9\nquit\n", transcripts.three_rounds_resumed)
  })
}

// What was printed, without each reply to a change of level and the prompt that follows it.
fn without_level_changes(output: Str) -> Text {
  parts = output.split_text("The level is now ").list()
  parts[0] + parts[1..].map(part => part.lines()[2..].map(line => "{line}\n").join("")).join("")
}

test "a game whose level keeps changing keeps to the rules, and to its deals" (seed: u64)
    with scenarios {
  options = "--level easy --rounds 2 --seed {seed}"
  input = ("level normal\n" + every_card(1) + "level easy\n" + every_card(1)).repeat(12)
  with_game(() => {
    changed = without_level_changes(run_command(options, input: input).stdout)
    unchanged = run_command(options, input: every_card(24)).stdout
    referee.check_game(changed, with_you, 2, every_card(24))
    expect referee.deals_in(changed, with_you) == referee.deals_in(unchanged, with_you)
  })
}

test "a level at which no card is played leaves no trace" with scenarios {
  options = "--level easy --rounds 2 --seed 7"
  with_game(() => {
    straight = run_command(options, input: "save a\n" + every_card(24)).stdout
    var input = "save b\n"
    for at, card in yours_in(straight) {
      // A round's last card can't be taken back.
      detour = if at % 12 == 11 { "" } else { "{card}\nundo\n" }
      input.add("level normal\n{detour}level easy\n{card}\n")
    }

    _ = run_command(options, input: input)
    expect read_file("a") is not none and read_file("b") == read_file("a")
  })
}
