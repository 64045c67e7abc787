// Keeps a game in the file that its player has named.
import file_changes { Snapshot }
import io
import system
import ./cards { Card }
import ./game { Game, Level }
import ./records { Record }

pub type Keeper {
  pub readonly finished: Record,  // The rounds that are over.
  name: Text? = none,             // What the game is kept under.
  is_written: Bool = false,       // Whether the latest write to that file succeeded.
}

pub fn Keeper.new(game: Game) -> Keeper { Keeper { finished: Record { game } } }

// Whether this is the keeper of this game, and no round of it has been played yet.
pub spec fn Keeper.is_new(self, game: Game) -> Bool {
  @finished.game == game and @finished.history.is_empty()
}

// Returns the game that's saved under this name, and a keeper that goes on keeping it there.
pub fn open(name: Str) -> (Record, Keeper) {
  saved = Record.read(io.read(path_of(name)).utf8_lossy())
  (saved, Keeper { finished: Record { game: saved.game }, name, is_written: true })
}

pub fn Keeper.finish_round(edit self, history: [Card]) {
  claim @finished.history == (old self).finished.history + history

  @finished.history.extend(history)
}

pub fn Keeper.level(self) -> Level { @finished.game.level }

pub fn Keeper.set_level(edit self, level: Level) { @finished.game.level = level }

// The file that has the game as it stands, if any does.
pub fn Keeper.saved_in(self) -> Text? {
  if @is_written { @name } else { none }
}

// A player may save anywhere that they can write.
fn path_of(name: Str) -> Path { system.any_path(name) }

// Returns what to tell the player. Here and below, `current` is the cards of an unfinished round.
pub fn Keeper.save_as(edit self, name: Str, current: [Card]) -> Text {
  if name.is_empty() { return "Type save and a file name." }

  @write(name, current) catch e {
    return if e.reason is :exists {
      "{name} already exists. Choose another name."
    } else {
      "Couldn't save to {name}."
    }
  }

  "Saved to {name}."
}

// Brings the game's file up to date, if it has one.
pub fn Keeper.update(edit self, current: [Card]) {
  name = @name else return
  @write(name, current) catch _ { Console.print("Couldn't save to {name}.") }
}

fn Keeper.write(edit self, name: Str, current: [Card]) {
  // Both of these calls write a file whole or not at all, and only in place of what they're told to
  // expect. `io.save` replaces anything, and writes a name such as /dev/fd/3 in place.
  claim never uses files except [files.read, Snapshot.replace_if_unchanged, io.save_new]

  // The only file that's ever replaced is the one that the game is kept in.
  claim before io.save(path) { old @name == name and path.bytes == path_of(name).bytes }
  claim before io.save_new(path) { path.bytes == path_of(name).bytes }

  // A name only becomes the game's, and the game is only called saved, once it's been written
  // there.
  claim if succeeds {
    @name == name and @is_written and (io.save returned _ or io.save_new returned _)
  }

  claim if fails {
    @name == old @name and @is_written == (old @is_written and @name != name)
  }

  text = Record { ..@finished, history: @finished.history + current }.write()
  path = path_of(name)
  if @name == name {
    @is_written = false
    io.save(path, text)
  } else {
    // Look first, since a name can be taken in a folder that can't be written.
    if io.exists(path) { fail io.error(path, :exists) }
    io.save_new(path, text)
    @name = name
  }

  @is_written = true
}
