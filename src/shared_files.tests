// What a game does when another run, or another program, uses its file.
import sim
import server/scenarios { HostProcess, read_file, run_command, write_file }
import ./sessions {
  changed_line, expect_resumed, heading_of, latest_trick, offered, reply_to, saved_farewell,
  set_disk_full, start_resumed, unsaved_farewell, with_game, with_saved_game,
}
import ./transcripts

test "of two games that ask for one name at once, just one gets it" with scenarios {
  with_game(
    () => scenarios.check_concurrent(
      "--seed 1 --level easy",
      "--seed 2 --level easy",
      first_input: "save a\n",
      second_input: "save a\n",
    )
  )
}

test "of two runs on one file, the one that's behind leaves the other's cards alone"
    with scenarios {
  with_saved_game(() => {
    ahead = start_resumed()
    behind = start_resumed()
    _ = reply_to(ahead, "G12")
    _ = reply_to(ahead, "R12")
    played = read_file("game.txt")
    expect played?.contains("G3 G2 G12 G1\nR12") == true

    expect reply_to(behind, "level easy")
      .starts_with("The level is now easy.\n{changed_line}Your turn.")
    expect reply_to(behind, "quit").ends_with(unsaved_farewell)
    expect reply_to(ahead, "quit") == saved_farewell("game.txt")
    expect read_file("game.txt") == played
  })
}

test "of two runs that update one file at once, neither loses what it saved" with scenarios {
  operation = each(1..=120)
  with_saved_game(() => {
    (playing, leveling) = sim.pause_at_file_operation(
      operation,
      5s,
      () => run_command("--resume game.txt", input: "G12\n"),
      _ => run_command("--resume game.txt", input: "level easy\n"),
    )

    if operation == 120 { expect leveling is none }  // So no operation was left out.

    text = read_file("game.txt") else panic("the save is gone")
    expect text.contains("G12") or text.contains("easy")
    if not playing.stdout.contains(changed_line) { expect text.contains("G12") }
    if leveling?.stdout.contains(changed_line) == false { expect text.contains("easy") }
  })
}

test "notes that are put under a game's name stay, and a new name rescues the game" with scenarios {
  with_saved_game(() => {
    running = start_resumed()
    write_file("game.txt", "Buy rice.\n")
    expect reply_to(running, "G12").contains("tempo 1, pot 2\n{changed_line}Your hand: ")
    expect reply_to(running, "save game.txt") == "{changed_line}Your turn. Lead any card.\n"
    expect reply_to(running, "save new.txt") == "Saved to new.txt.\nYour turn. Lead any card.\n"
    expect not reply_to(running, "undo").contains("Couldn't")
    expect read_file("game.txt") == "Buy rice.\n" and read_file("new.txt") == transcripts.my_game
  })
}

test "a folder that's put under a game's name is a change too" with scenarios {
  with_saved_game(() => {
    running = start_resumed()
    scenarios.remove_file("game.txt")
    write_file("game.txt/notes", "Buy rice.\n")
    expect reply_to(running, "G12").contains(changed_line)
    expect read_file("game.txt/notes") == "Buy rice.\n"
  })
}

test "nothing that a game does to its own file counts as a change" with scenarios {
  input = "save game.txt\nG12\nlevel easy\nlevel normal\nundo\nsave game.txt\nG8\n"
  with_saved_game(() => { expect_resumed("game.txt", input, transcripts.same_name) })
}

test "a handwritten file is replaced, though the game would have written it another way"
    with scenarios {
  start = each("", "\u{feff}")
  text = heading_of(rounds: 4).replace("\n", "\r\n") + "B12 B2"
  with_game(() => {
    write_file("hand.txt", start + text)
    expect_resumed("hand.txt", "S4\nsave hand.txt\nquit\n", transcripts.handwritten)
    expect read_file("hand.txt") == transcripts.my_game
  })
}

// What may happen to a file that two runs have resumed.
type Event =
  | typed(by_second: Bool, Act, is_disk_full: Bool)
  | replaced(Text)
  | added_to(Char)
  | restored(for_second: Bool)  // It's put back as that run last had it.
  | deleted

type Act = card | undo | level | save
type Events = List<Event> where it.size <= 9  // So the round can't end.

// A run on the shared file. Its twin is typed the same lines on a machine of its own, where nothing
// gets in its way, and so shows what the run has to print and write.
type Sharer { running: HostProcess, twin: HostProcess, machine: scenarios.TestHost, last_had: Text }

fn Sharer.start(machine_name: Str) -> Sharer {
  machine = scenarios.host(machine_name)
  machine.write_file("game.txt", transcripts.my_game)
  twin = machine.start_command("--resume game.txt")
  Sharer { running: start_resumed(), twin, machine, last_had: transcripts.my_game }
}

fn Sharer.line_for(self, act: Act) -> Text {
  match act {
    :card => offered(latest_trick(@twin.stdout()))[0]
    :undo => "undo"
    :level => if @game().contains("easy") { "level normal" } else { "level easy" }
    :save => "save game.txt"
  }
}

// The game as it stands.
fn Sharer.game(self) -> Text {
  @machine.read_file("game.txt") else panic("a twin has no file")
}

// Types a line, and checks what's printed and what's left in the file.
fn Sharer.check(edit self, line: Str, is_disk_full: Bool) {
  before = read_file("game.txt")
  set_disk_full(is_disk_full)
  reply = reply_to(@running, line)
  set_disk_full(false)
  undisturbed = reply_to(@twin, line)

  is_its_own = before is none or before == @last_had
  if undisturbed.starts_with("Nothing to take back") {
    expect reply == undisturbed and read_file("game.txt") == before
  } else if is_its_own and not is_disk_full {
    expect reply == undisturbed and read_file("game.txt") == @game()
    @last_had = @game()
  } else {
    failure = if is_its_own { "Couldn't save to game.txt.\n" } else { changed_line + "" }
    expect read_file("game.txt") == before and reply.count(failure) == 1
    expect reply.replace(failure, "") == undisturbed
      .replace("Saved to game.txt.\n", "")
      .replace(saved_farewell("game.txt"), unsaved_farewell)
  }
}

test "whatever else uses its file, a game replaces just what it last read or wrote there" (
  events: Events,
  is_full_on_leaving: Bool,
) with scenarios {
  with_saved_game(() => {
    var runs = [Sharer.start("first"), Sharer.start("second")]
    for event in events {
      match event {
        :typed(by_second, act, is_disk_full) => {
          edit run = runs[Int(by_second)]
          run.check(run.line_for(act), is_disk_full)
        }
        :replaced(text) => write_file("game.txt", text)
        :added_to(end) => write_file("game.txt", "{read_file("game.txt") else ""}{end}")
        :restored(for_second) => write_file("game.txt", runs[Int(for_second)].last_had)
        :deleted => scenarios.remove_file("game.txt")
      }
    }

    for edit run in runs { run.check("quit", is_full_on_leaving) }
  })
}
