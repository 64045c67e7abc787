// What happens to a game and its file at `quit`, or at the end of the input.
import server/scenarios { HostProcess, read_file, write_file }
import ./sessions {
  changed_line, heading_of, output_for, reply_to, saved_farewell, set_disk_full, start_resumed,
  start_with_full_disk, unsaved_farewell, with_game, with_saved_game,
}
import ./transcripts

test "quitting, or the end of the input, ends the game at once" with scenarios {
  input = each("", "quit\nb7\n")
  with_game(() => {
    expect output_for(input).ends_with("Lead any card.\n{unsaved_farewell}")
    expect not output_for(input).contains("You play")
  })
}

// Leaves a running game, by `quit` or by the end of its input, and returns what it prints.
fn farewell_of(running: HostProcess, types_quit: Bool) -> Text {
  before = running.stdout().size
  if types_quit { running.type_text("quit\n") } else { running.close_input() }
  expect running.wait_for_exit(1s) == 0
  running.stdout()[before..]
}

test "leaving writes a file that's been deleted again" with scenarios {
  types_quit = each(true, false)
  with_saved_game(() => {
    running = start_resumed()
    scenarios.remove_file("game.txt")
    expect farewell_of(running, types_quit) == saved_farewell("game.txt")
    expect read_file("game.txt") == transcripts.my_game
  })
}

test "leaving reports a file that's been changed, and doesn't call the game saved" with scenarios {
  types_quit = each(true, false)
  with_saved_game(() => {
    running = start_resumed()
    write_file("game.txt", "Buy rice.\n")
    expect farewell_of(running, types_quit) == "{changed_line}{unsaved_farewell}"
    expect read_file("game.txt") == "Buy rice.\n"
  })
}

test "leaving saves what an earlier update couldn't" with scenarios {
  types_quit = each(true, false)
  with_game(() => {
    running = start_with_full_disk()
    expect reply_to(running, "b12").contains("Couldn't save to a.\n")
    expect reply_to(running, "level easy").contains("Couldn't save to a.\n")

    set_disk_full(false)
    expect farewell_of(running, types_quit) == saved_farewell("a")
    expect read_file("a") == heading_of(level: "easy") + "B12 B2 B9 B3\n"
  })
}
