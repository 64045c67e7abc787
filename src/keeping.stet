// Keeps a game in the file that its player has named, and tells them how that went.
import file_changes { Snapshot }
import io
import system
import ./cards { Card }
import ./game { Game }
import ./records { Record }

pub type Keeper { file: GameFile? = none }

pub fn Keeper.new() -> Keeper {
  claim result.file is none

  Keeper {}
}

// Returns the game that's saved under this name, and a keeper that goes on keeping it there.
pub fn open(name: Str) -> (Record, Keeper) {
  claim if succeeds {
    last io.read(_, _) returned found and result.1.file == GameFile { name, own_contents: [found] }
  }

  contents = io.read(path_of(name))
  saved = Record.read(contents.utf8_lossy())
  (saved, Keeper { file: GameFile { name, own_contents: [contents] } })
}

pub fn Keeper.save_as(edit self, name: Str, game: Game, history: [Card]) {
  // The only file that's ever replaced is the one that the game is kept in. What's written is the
  // game as it stands.
  claim before GameFile.replace(file, contents) {
    file == old @file and file.name == name and contents == file_contents(game, history)
  }

  claim before GameFile.create(new_name, contents) {
    new_name == name and contents == file_contents(game, history)
  }

  // A name only becomes the game's once it's been written to, and one that's refused changes
  // nothing.
  claim if GameFile.create returned _ {
    last GameFile.create returned created and @file == created
  } else if GameFile.replace called {
    is_left_by_replacing(@file, old @file, file_contents(game, history))
  } else {
    @file == old @file
  }

  if name.is_empty() { return Console.print("Type save and a file name.") }
  if name.bytes.any(byte => byte is 0..=31 | 127) {
    return Console.print("That name has a control key in it. Type it again.")
  }

  contents = file_contents(game, history)
  {
    if edit @file is some(file) and file.name == name {
      file.replace(contents)
    } else {
      @file = GameFile.create(name, contents)
    }
  } catch e {
    if e.reason is :exists {
      return Console.print("{name} already exists. Choose another name.")
    }

    return Console.print(failure_line(name, e))
  }

  Console.print("Saved to {name}.")
}

// Brings the game's file up to date, if it has one. Returns its name if it now holds the game.
pub fn Keeper.update(edit self, game: Game, history: [Card]) -> Text? {
  claim before GameFile.replace(file, contents) {
    file == old @file and contents == file_contents(game, history)
  }

  claim GameFile.create never called
  claim if old @file is none {
    @file is none
  } else {
    GameFile.replace called and is_left_by_replacing(@file, old @file, file_contents(game, history))
  }

  // The game is called saved just if this call has written it, and under that name.
  claim (result is not none) == (GameFile.replace returned _)
  claim result is none or result == @file?.name

  edit file = @file else return none
  file.replace(file_contents(game, history)) catch e {
    Console.print(failure_line(file.name, e))
    return none
  }

  file.name
}

// Whether it's still the same file, with nothing new as this run's own but what was being written.
// If that was written, nothing else is.
spec fn is_left_by_replacing(after: GameFile?, before: GameFile?, written: [u8]) -> Bool {
  after is some(now)
    and before is some(was)
    and now.name == was.name
    and (every own in now.own_contents { was.own_contents.has(own) or own == written })
    and (not GameFile.replace returned _ or now.own_contents == [written])
}

fn failure_line(name: Str, error: io.Error) -> Text {
  if error.reason is :changed | :is_folder {
    "Couldn't save to {name}: something else has changed it."
  } else {
    "Couldn't save to {name}."
  }
}

fn file_contents(game: Game, history: [Card]) -> List<u8> {
  Record { game, history }.write().into_bytes()
}

// The file that a game is kept in.
type GameFile {
  name: Text,

  // What this run last read or wrote there, and then any failed writes that may have landed anyway.
  own_contents: List<List<u8>>,
}

// A player may save anywhere that they can write.
fn path_of(name: Str) -> Path { system.any_path(name) }

// Takes a free name. Fails with :exists if anything has it.
fn GameFile.create(name: Str, contents: [u8]) -> GameFile {
  // No new name has a control character, which the player couldn't see or type again.
  proved require every byte in name.bytes { byte >= 32 and byte != 127 }

  // `io.save_new` writes a file whole or not at all, and replaces nothing.
  claim never uses files except [files.read, io.save_new]
  claim before io.save_new(path, data) { path.bytes == path_of(name).bytes and data == contents }
  claim if succeeds {
    io.save_new returned _ and result.name == name and result.own_contents == [contents]
  }

  // Look first, since a name can be taken in a folder that can't be written.
  path = path_of(name)
  if io.exists(path) { fail io.error(path, :exists) }
  io.save_new(path, contents)
  GameFile { name, own_contents: [contents] }
}

fn GameFile.replace(edit self, contents: [u8]) {
  // This call writes a file whole or not at all, and only in place of what it's told to expect.
  // `io.save` replaces anything, and writes a name such as /dev/fd/3 in place.
  claim never uses files except [files.read, Snapshot.replace_if_unchanged]

  // The file is only replaced while it's missing, or holds what this run put or found there.
  claim before Snapshot.replace_if_unchanged(expected, path, data) {
    path.bytes == path_of(old @name).bytes
      and data == contents
      and if expected.bytes is some(found) { (old @own_contents).has(found) }
  }

  // Nothing becomes this run's own but what it was writing, and a write that succeeds leaves only
  // that.
  claim @name == old @name
  claim every own in @own_contents { (old @own_contents).has(own) or own == contents }
  claim if succeeds {
    Snapshot.replace_if_unchanged returned _ and @own_contents == [contents]
  }

  replace_own(path_of(@name), @own_contents, contents) catch e {
    // A failing or stalled disk may report an error when the new file is already in place.
    if e.reason is :other | :busy { @own_contents.push_unique(contents) }
    fail e
  }

  @own_contents = [contents]
}

// Fails with :changed unless the file has one of these contents, or has been deleted.
fn replace_own(path: Path, own_contents: [List<u8>], text: [u8]) {
  for contents in own_contents {
    expected = Snapshot { bytes: contents }
    expected.replace_if_unchanged(path, text) catch io.Error { reason: :changed, .. } { continue }
    return
  }

  // Look first, since a descriptor's link names a missing file once its own has been replaced.
  if io.stat(path) is not none { fail io.error(path, :changed) }
  Snapshot { bytes: none }.replace_if_unchanged(path, text)
}
