// What `save` writes, and which names it takes.
import server/scenarios {
  CommandResult, main_host, read_file, run_command, start_command, write_file,
}
import ./referee
import ./sessions {
  every_card, heading, heading_of, output_for, reply_to, saved_farewell, trick_lines, with_game,
}
import ./transcripts

test "a game is saved under a free name, and kept up to date there" with scenarios {
  input = "undo\nsave\nsave notes.txt\nsave no/such/folder.txt\nB12\nSAVE  My Game.txt \nS4\nquit\n"
  with_game(() => {
    write_file("notes.txt", "Buy rice.\n")
    expect run_command("--seed 7", input: input) == CommandResult { stdout: transcripts.saving }
    expect read_file("My Game.txt") == transcripts.my_game
    expect read_file("notes.txt") == "Buy rice.\n"
  })
}

test "a card that's taken back leaves the file too" with scenarios {
  with_game(() => {
    _ = output_for("save a\nb12\ns4\nundo\n")
    expect read_file("a") == heading + "B12 B2 B9 B3\n"
  })
}

test "a later save moves the updates, and the earlier name is then taken" with scenarios {
  with_game(() => {
    output = output_for("save a\nsave a\nsave b\nb12\nsave a\nsave no/c\ns4\n")
    expect output.count("Saved to a.\n") == 2 and output.contains("a already exists.")
    expect output.ends_with(saved_farewell("b"))
    expect read_file("a") == heading
    expect read_file("b") == heading + "B12 B2 B9 B3\nS4 S7 S12 S2\nG3 G2\n"
  })
}

test "a finished game's file has every card that was announced" (seed: u64) with scenarios {
  with_game(() => {
    run = run_command("--level easy --rounds 2 --seed {seed}", input: "save a\n" + every_card(24))
    played = referee.cards_in(run.stdout)
    expect played.size == 2 * 48
    expect read_file("a") == heading_of(seed, "easy", 2) + trick_lines(played)
  })
}

fn file_names() -> List<Text> { main_host().edit_disk(disk => disk.files.keys()).sorted() }

test "a name with an arrow key, a tab or a delete in it is refused" with scenarios {
  input = "save gme\u{1b}[D\u{1b}[Da.txt\nsave my\tgame\nsave game\u{7f}\nsave \u{1b}[A\nquit\n"
  with_game(() => {
    expect run_command("--seed 7", input: input)
      == CommandResult { stdout: transcripts.control_keys }
    expect file_names().is_empty()
  })
}

test "a refused name leaves the game kept where it was" with scenarios {
  input = "save game.txt\nB12\nsave other\u{1b}[D.txt\nS4\nquit\n"
  with_game(() => {
    expect run_command("--seed 7", input: input)
      == CommandResult { stdout: transcripts.control_key_midway }
    expect file_names() == ["game.txt"] and read_file("game.txt") == transcripts.my_game
  })
}

test "a tilde, quotes and accents in a name are taken as they're typed" with scenarios {
  input = "save ~/game.txt\nsave \"my game\"\nsave  gông.txt \nB12\nquit\n"
  with_game(() => {
    expect run_command("--seed 7", input: input) == CommandResult { stdout: transcripts.odd_names }
    expect file_names() == ["\"my game\"", "gông.txt"]
  })
}

test "an old save with a control key in its name still resumes, and is updated" with scenarios {
  name = "gme\u{1b}[Da.txt"
  with_game(() => {
    write_file(name, heading)
    run = run_command("--resume '{name}'", input: "save {name}\nB12\n")
    expect run.stdout.contains("That name has a control key in it.")
    expect run.stdout.ends_with(saved_farewell(name))
    expect read_file(name) == heading + "B12 B2 B9 B3\n"
  })
}

test "a name is refused just if it has a control character, wherever that is" with scenarios {
  (start, end) = each(("", "b"), ("a", "b"), ("a", ""))
  with_game(() => {
    running = start_command("--rounds 1 --seed 7")
    for code in 0..=255 {
      key = Char(u8(code))
      if key is '\n' | '/' { continue }  // These end the line, and name a folder.

      is_dropped = key is ' ' | '\t' | '\r' | '\u{c}' and (start == "" or end == "")
      name = if is_dropped { "{start}{end}" } else { "{start}{key}{end}" }
      reply = reply_to(running, "save {start}{key}{end}")
      if (code <= 31 or code == 127) and not is_dropped {
        expect reply
          == "That name has a control key in it. Type it again.\nYour turn. Lead any card.\n"
      } else {
        expect reply == "Saved to {name}.\nYour turn. Lead any card.\n"
        expect read_file(name) == heading
        scenarios.remove_file(name)
      }

      expect file_names().is_empty()
    }
  })
}
