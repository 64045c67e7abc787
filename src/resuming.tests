// Going on with a saved game, and refusing a file that isn't one.
import random
import server/scenarios { CommandResult, read_file, run_command, start_command, write_file }
import ./referee
import ./sessions {
  every_card, expect_resumed, heading, heading_of, latest_trick, offered, reply_to, set_disk_full,
  trick_lines, with_game, yours_in,
}
import ./transcripts

test "a resumed game goes on from its trick, and its cards can still be taken back" with scenarios {
  with_game(() => {
    write_file("My Game.txt", transcripts.my_game)
    expect_resumed("My Game.txt", "undo\nundo\nundo\nB12\nS4\n", transcripts.my_game_resumed)
    expect read_file("My Game.txt") == transcripts.my_game
  })
}

test "a file may set up a position that the computer wouldn't have played to" with scenarios {
  with_game(() => {
    write_file("puzzle.txt", transcripts.puzzle)
    expect_resumed("puzzle.txt", "unseen\nundo\nunseen\nquit\n", transcripts.puzzle_resumed)
  })
}

test "a game is resumed at a computer's turn, in a later round, and once it's over" with scenarios {
  second_round = "B11\nundo\nB9\nB11\nG8\nS1\nR2\nG9\nG12\nR7\nR8\nS6\nS10\nS12\n"
  with_game(() => {
    write_file("two.txt", transcripts.two_rounds)
    expect_resumed("two.txt", "B10\nundo\nquit\n", transcripts.first_round_ended)
    expect_resumed("two.txt", second_round, transcripts.second_round)

    set_disk_full(true)  // A finished game isn't written again.
    expect_resumed("two.txt", "", transcripts.finished)
  })
}

test "a game goes on in the same way from wherever its file stops" with scenarios {
  options = "--level easy --rounds 3 --seed 5"
  with_game(() => {
    whole = run_command(options, input: "save whole\n" + every_card(36)).stdout
    played = referee.cards_in(whole)
    yours = yours_in(whole)
    straight = run_command(options, input: yours.join("\n")).stdout
    for count in 0..played.size {
      write_file("a", heading_of(5, "easy", 3) + trick_lines(played[..count]))
      current = played[count - count % 4..count]
      yours_played = count / 4 + Int(current.has("{yours[count / 4]}"))
      resumed = run_command("--resume a", input: yours[yours_played..].join("\n")).stdout

      expect read_file("a") == read_file("whole")
      totals = straight.lines().filter(line => line.starts_with("In all:")).first_items(count / 48)
      opening = ["Tricks Before the Gong (seed 5)"] + totals.last_items(1)
      expect resumed.starts_with(
        "{opening.join("\n")}\n\n=== Round {count / 48 + 1} of 3 ===\n\nTrick {count % 48 / 4 + 1} of"
      )
      expect referee.cards_in(resumed) == played[count - count % 4..]
      expect resumed.lines().last_items(4) == straight.lines().last_items(4)
    }
  })
}

test "however a game is resumed and taken back, it's the game that's played straight through" (
  seed: u64,
) with scenarios {
  changes_level = each(false, true)
  options = "--level easy --rounds 2 --seed {seed}"
  with_game(() => {
    var rng = random.new(seed), kept = List<Text>(), running = start_command(options)
    var level = "easy", typed = List<Text>()  // What plays each kept card straight through.
    _ = reply_to(running, "save a")
    var shown = latest_trick(running.stdout()).cut_text("Saved to").0 + ""
    while kept.size < 24 {
      match rng.below(6) {
        0 => {
          running.signal(:kill)
          _ = running.wait_for_exit(1s)
          running = start_command("--resume a")
          scenarios.wait(1s)
          expect latest_trick(running.stdout()) == shown
        }
        1 if kept.size % 12 == 0 => expect reply_to(running, "undo").starts_with("Nothing to")
        1 => {
          card = kept.pop() else panic("a card was played in this round")
          _ = typed.pop()
          reply = reply_to(running, "undo")
          shown = latest_trick(reply)
          expect reply == "You take back {card}.\n\nTrick {shown}"
          expect shown == latest_trick(run_command(options, input: typed.join("\n")).stdout)
        }
        2 if changes_level => {
          level = if level == "easy" { "normal" } else { "easy" }
          expect reply_to(running, "level {level}").starts_with("The level is now {level}.\n")
        }
        else => {
          card = rng.choice(offered(shown)) else panic("no card was offered")
          kept.push(card)
          typed.push(if changes_level { "level {level}\n{card}" } else { card })
          _ = reply_to(running, card)
          shown = latest_trick(running.stdout())
        }
      }
    }

    straight = run_command(options, input: "save b\n{typed.join("\n")}").stdout
    expect running.exit_code() == 0 and read_file("a") == read_file("b")
    expect shown.cut_text("  You play").1 == latest_trick(straight).cut_text("  You play").1
  })
}

test "a bad file is named with its first bad line, and left alone" with scenarios {
  text = heading_of(rounds: 4) + "B12 B2 B9 B3\nS4 S7 R3 S2\n"
  with_game(() => {
    write_file("bad.txt", text)
    expect run_command("--resume bad.txt") == CommandResult {
      exit_code: 1,
      stderr: "gong: bad.txt: line 6: a player has to follow suit\n",
    }

    expect read_file("bad.txt") == text

    write_file("bad.txt", concat([heading, "B12 B2 B9 B3\nS4 ", [u8(0xff)]]))
    expect run_command("--resume bad.txt").stderr.contains("line 6")
  })
}

test "a short trick, a missing line or a round too many is refused, and left alone" with scenarios {
  (text, number) = each(
    (heading_of(rounds: 4) + "B12 B2\nB9 B3\n", 5),
    (heading_of(rounds: 4).replace("level normal\n", ""), 3),
    (transcripts.three_rounds.replace("rounds 3", "rounds 1"), 17),
  )
  with_game(() => {
    write_file("bad.txt", text)
    run = run_command("--resume bad.txt")
    expect run.exit_code == 1 and run.stdout == "" and run.stderr.contains("line {number}:")
    expect read_file("bad.txt") == text
  })
}

test "a file that can't be read is named" with scenarios {
  name = each("missing.txt", "folder")
  with_game(() => {
    write_file("folder/a", heading)
    run = run_command("--resume {name}")
    expect run.exit_code == 1 and run.stdout == "" and run.stderr.contains(name)
  })
}

test "a resumed game takes no other option, even at its default" with scenarios {
  option = each("--level normal", "--rounds 4", "--seed 7", "--watch")
  with_game(() => {
    write_file("new.txt", heading_of(rounds: 4))
    run = run_command("--resume new.txt {option}")
    expect run.exit_code == 2 and run.stdout == ""
  })
}
