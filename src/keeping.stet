// Keeps a game in the file that its player has named.
import file_changes { Snapshot }
import io
import system
import ./cards { Card }
import ./game { Game, Level }
import ./records { Record }

pub type Keeper {
  pub readonly finished: Record,  // The rounds that are over.
  name: Text? = none,             // What the game is kept under.
  is_written: Bool = false,       // Whether the latest write to that file succeeded.

  // What this run last read or wrote there, and then any failed writes that may have landed anyway.
  own_contents: List<List<u8>> = [],
}

pub fn Keeper.new(game: Game) -> Keeper { Keeper { finished: Record { game } } }

// Whether this is the keeper of this game, and no round of it has been played yet.
pub spec fn Keeper.is_new(self, game: Game) -> Bool {
  @finished.game == game and @finished.history.is_empty()
}

// Returns the game that's saved under this name, and a keeper that goes on keeping it there.
pub fn open(name: Str) -> (Record, Keeper) {
  claim if succeeds {
    last io.read(_, _) returned found and result.1.own_contents == [found]
  }

  contents = io.read(path_of(name))
  saved = Record.read(contents.utf8_lossy())
  (saved, Keeper { finished: Record { game: saved.game }, name, own_contents: [contents] })
}

pub fn Keeper.finish_round(edit self, history: [Card]) {
  claim @finished.history == (old self).finished.history + history

  @finished.history.extend(history)
}

pub fn Keeper.level(self) -> Level { @finished.game.level }

pub fn Keeper.set_level(edit self, level: Level) { @finished.game.level = level }

// The game's file, if the latest write to it succeeded. Update it first, since it may have changed.
pub fn Keeper.saved_in(self) -> Text? {
  if @is_written { @name } else { none }
}

// A player may save anywhere that they can write.
fn path_of(name: Str) -> Path { system.any_path(name) }

// Returns what to tell the player. Here and below, `current` is the cards of an unfinished round.
pub fn Keeper.save_as(edit self, name: Str, current: [Card]) -> Text {
  // A name isn't taken before it's written to, and one that's refused changes nothing.
  claim before Keeper.write(keeper, written_name, written) {
    keeper == old self and written_name == name and written == current
  }

  claim Keeper.write called or self == old self

  if name.is_empty() { return "Type save and a file name." }
  if name.bytes.any(byte => byte is 0..=31 | 127) {
    return "That name has a control key in it. Type it again."
  }

  @write(name, current) catch e {
    if e.reason is :exists { return "{name} already exists. Choose another name." }
    return failure_line(name, e)
  }

  "Saved to {name}."
}

// Brings the game's file up to date, if it has one.
pub fn Keeper.update(edit self, current: [Card]) {
  // The game is then called saved just if this call has written it, and under that name.
  claim (@saved_in() is not none) == (Keeper.write returned _)
  claim before Keeper.write(keeper, name, written) {
    keeper == old self and name == old @name and written == current
  }

  claim @name == old @name and (@name is none or Keeper.write called)

  name = @name else return
  @write(name, current) catch e { Console.print(failure_line(name, e)) }
}

fn failure_line(name: Str, error: io.Error) -> Text {
  if error.reason is :changed | :is_folder {
    "Couldn't save to {name}: something else has changed it."
  } else {
    "Couldn't save to {name}."
  }
}

fn Keeper.file_contents(self, current: [Card]) -> List<u8> {
  Record { ..@finished, history: @finished.history + current }.write().into_bytes()
}

fn Keeper.write(edit self, name: Str, current: [Card]) {
  // No new name has a control character, which the player couldn't see or type again.
  proved require @name == name or every byte in name.bytes { byte >= 32 and byte != 127 }

  // Both of these calls write a file whole or not at all, and only in place of what they're told to
  // expect. `io.save` replaces anything, and writes a name such as /dev/fd/3 in place.
  claim never uses files except [files.read, Snapshot.replace_if_unchanged, io.save_new]

  // The only file that's ever replaced is the one that the game is kept in, and only while it's
  // missing or holds what this run put or found there.
  claim before Snapshot.replace_if_unchanged(expected, path) {
    old @name == name
      and path.bytes == path_of(name).bytes
      and if expected.bytes is some(contents) { (old @own_contents).has(contents) }
  }

  claim before io.save_new(path) { path.bytes == path_of(name).bytes }

  // What's written is the game as it stands.
  claim before Snapshot.replace_if_unchanged(_, _, data) {
    data == (old self).file_contents(current)
  }

  claim before io.save_new(_, data) { data == (old self).file_contents(current) }

  // A name only becomes the game's, and the game is only called saved, once it's been written
  // there.
  claim if succeeds {
    @name == name
      and @is_written
      and (Snapshot.replace_if_unchanged returned _ or io.save_new returned _)
  }

  claim if fails {
    @name == old @name and @is_written == (old @is_written and @name != name)
  }

  // Nothing becomes this run's own but the game that it was writing, and a write that succeeds
  // leaves only that.
  claim if succeeds { @own_contents == [(old self).file_contents(current)] }
  claim every contents in @own_contents {
    (old @own_contents).has(contents) or contents == (old self).file_contents(current)
  }

  text = @file_contents(current)
  path = path_of(name)
  if @name == name {
    @is_written = false
    replace_own(path, @own_contents, text) catch e {
      // A failing or stalled disk may report an error when the new file is already in place.
      if e.reason is :other | :busy { @own_contents.push_unique(text) }
      fail e
    }
  } else {
    // Look first, since a name can be taken in a folder that can't be written.
    if io.exists(path) { fail io.error(path, :exists) }
    io.save_new(path, text)
    @name = name
  }

  @own_contents = [text]
  @is_written = true
}

// Fails with :changed unless the file has one of these contents, or has been deleted.
fn replace_own(path: Path, own_contents: [List<u8>], text: [u8]) {
  for contents in own_contents {
    expected = Snapshot { bytes: contents }
    expected.replace_if_unchanged(path, text) catch io.Error { reason: :changed, .. } { continue }
    return
  }

  // Look first, since a descriptor's link names a missing file once its own has been replaced.
  if io.stat(path) is not none { fail io.error(path, :changed) }
  Snapshot { bytes: none }.replace_if_unchanged(path, text)
}
