// What a game prints and leaves in its file when the disk is full, fails or loses power.
import server/scenarios { main_host, read_file, run_command, write_file }
import ./sessions {
  changed_line, heading, heading_of, reply_to, saved_farewell, set_disk_full, start_resumed,
  start_with_full_disk, unsaved_farewell, with_game, with_saved_game,
}
import ./transcripts

test "a failed write is reported, and the game isn't called saved until one succeeds"
    with scenarios {
  line = each("b12", "save a")
  is_mended = each(false, true)
  with_game(() => {
    running = start_with_full_disk()
    expect reply_to(running, line).contains("Couldn't save to a.\nYour ")
    expect read_file("a") == heading

    if is_mended {
      set_disk_full(false)
      expect not reply_to(running, "s4").contains("Couldn't")
      expect reply_to(running, "quit") == saved_farewell("a")
    } else {
      expect reply_to(running, "quit") == "Couldn't save to a.\n{unsaved_farewell}"
    }
  })
}

test "a level that can't be saved is still set, and the failure is reported" with scenarios {
  is_mended = each(false, true)
  prompt = "Your turn. Lead any card.\n"
  with_game(() => {
    running = start_with_full_disk()
    expect reply_to(running, "level easy")
      == "The level is now easy.\nCouldn't save to a.\n{prompt}"
    expect reply_to(running, "level") == "The level is easy.\n{prompt}"
    expect reply_to(running, "level expert") == "Type level and easy, normal or hard.\n{prompt}"
    expect read_file("a") == heading

    if is_mended {
      set_disk_full(false)
      expect reply_to(running, "level easy") == "The level is now easy.\n{prompt}"
      expect read_file("a") == heading_of(level: "easy")
      expect reply_to(running, "quit") == saved_farewell("a")
    } else {
      expect reply_to(running, "quit") == "Couldn't save to a.\n{unsaved_farewell}"
    }
  })
}

test "whatever interrupts a write, the file is a whole save, and others are untouched"
    with scenarios {
  saves = ["", "B12 B2 B9 B3\n"].map(tricks => heading + tricks)
  with_game(() => {
    for name in ["a.tmp", ".a", "a~"] { write_file(name, "Buy rice.\n") }
    run = simulate(() => run_command("--rounds 1 --seed 7", input: "save a\nb12\n"))
    scenarios.power_loss()

    if read_file("a") is some(text) { expect saves.has(text) }
    if run.stdout.contains("Saved to a.") { expect read_file("a") is not none }
    if run.stdout.contains("Your game is saved") { expect read_file("a") == saves[1] }
    for name in ["a.tmp", ".a", "a~"] { expect read_file(name) == "Buy rice.\n" }
  })
}

// Makes one call on the disk fail, once this many more have worked.
fn fail_disk_call_after(count: Int?) {
  main_host().edit_disk(disk => {
    disk.failing_calls = if count is some(n) { [n] } else { [] }
  })
}

test "wherever its own updates fail, a game doesn't take that for someone else's change"
    with scenarios {
  count = each(0..=40)
  later_count = each(0, count)
  with_saved_game(() => {
    running = start_resumed()
    fail_disk_call_after(count)
    reply = reply_to(running, "G12")
    if count == 40 { expect not reply.contains("Couldn't") }  // So no call was left out.

    fail_disk_call_after(later_count)
    _ = reply_to(running, "level easy")
    fail_disk_call_after(none)
    expect reply_to(running, "save game.txt").starts_with("Saved to game.txt.\n")
    expect not running.stdout().contains("something else")
    expect read_file("game.txt")
      == transcripts.my_game.replace("normal", "easy").replace("G2\n", "G2 G12 G1\n")
  })
}

test "what a full disk kept a game from writing isn't its own when another run writes it"
    with scenarios {
  with_saved_game(() => {
    running = start_resumed()
    set_disk_full(true)
    expect reply_to(running, "G12").contains("Couldn't save to game.txt.\n")

    set_disk_full(false)
    _ = run_command("--resume game.txt", input: "G12\n")
    expect reply_to(running, "undo").contains(changed_line)
    expect read_file("game.txt")?.ends_with("G3 G2 G12 G1\n") == true
  })
}
