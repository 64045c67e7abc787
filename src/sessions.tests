// Helpers for the tests that run the real main on a simulated machine.
import server/scenarios {
  CommandResult, HostProcess, main_host, run_command, start_command, write_file,
}
import ./cards { Card }
import ./main
import ./transcripts

pub const computers: List<Str> = ["Ketut", "Sari", "Wayan", "Dewi"]
pub const with_you: List<Str> = ["You", "Sari", "Wayan", "Dewi"]

pub fn with_game(scene: fn()) { scenarios.run(main.main, autostart: false, scene) }

// The same, on a machine that has `transcripts.my_game` in game.txt.
pub fn with_saved_game(scene: fn()) {
  with_game(() => {
    write_file("game.txt", transcripts.my_game)
    scene()
  })
}

// The first lines of a saved game.
pub fn heading_of(seed: u64 = 7, level: Str = "normal", rounds: Int = 1) -> Text {
  "Tricks Before the Gong\nseed {seed}\nlevel {level}\nrounds {rounds}\n"
}

// The heading of the games that `output_for` and `start_with_full_disk` play.
pub const heading: Text = heading_of()

// The rest of a saved game, in which these cards have been played.
pub fn trick_lines(played: [Text]) -> Text {
  played.chunks(4).map(trick => trick.join(" ") + "\n").join("")
}

pub fn saved_farewell(name: Str) -> Text { "Your game is saved in {name}. Goodbye!\n" }

pub const unsaved_farewell = "You leave the game unfinished. Goodbye!\n"
pub const changed_line = "Couldn't save to game.txt: something else has changed it.\n"

// Typing the whole deck once for each trick is sure to finish a game, with many refusals on the
// way.
pub fn every_card(trick_count: Size) -> Text {
  cards.deck().map(card => "{card}\n").join("").repeat(trick_count)
}

// Seed 7 deals you B7 B11 B12 G8 G10 G12 R1 R8 R9 R12 S1 S4.
pub fn output_for(input: Str) -> Text {
  run = run_command("--rounds 1 --seed 7", input: input)
  expect run.exit_code == 0 and run.stderr == ""
  run.stdout
}

pub fn expect_resumed(name: Str, input: Str, stdout: Str) {
  expect run_command("--resume '{name}'", input: input) == CommandResult { stdout }
}

// Resumes game.txt, and waits for the first prompt.
pub fn start_resumed() -> HostProcess {
  running = start_command("--resume game.txt")
  scenarios.wait(1s)
  running
}

// Types a line into a running game, and returns what it prints in reply.
pub fn reply_to(running: HostProcess, line: Str) -> Text {
  scenarios.wait(1s)
  before = running.stdout().size
  running.type_text("{line}\n")
  scenarios.wait(1s)
  running.stdout()[before..]
}

pub fn set_disk_full(is_full: Bool) {
  main_host().edit_disk(disk => {
    disk.free_bytes = if is_full { 0 } else { 1_000_000 }
  })
}

// Starts a game and saves it as `a`, and then fills the disk.
pub fn start_with_full_disk() -> HostProcess {
  running = start_command("--rounds 1 --seed 7")
  expect reply_to(running, "save a").starts_with("Saved to a.\n")
  set_disk_full(true)
  running
}

// What was printed from the latest trick's heading on, up to the prompt.
pub fn latest_trick(output: Str) -> Text {
  trick = output.split_text("\nTrick ").last() else panic("nothing was printed")
  trick.trim_suffix(unsaved_farewell)
}

// The cards that you're offered at the latest prompt.
pub fn offered(trick: Str) -> List<Text> {
  list = trick.cut_text("Follow ").1 else trick.cut_text("Your hand: ").1 else panic("no prompt")
  list.lines()[0]
    .words()
    .filter_map(word => Card.parse(word.trim_suffix("*")).map(card => "{card}"))
}

// The cards that you played.
pub fn yours_in(output: Str) -> List<Text> {
  output.lines()
    .filter_map(line => line.strip_prefix("  You play ").map(rest => "{rest.cut('.').0}"))
}
