// The saved game's file.
import bytes
import crc
import file_changes { Snapshot }
import io
import settings
import ./game { Game }

// The file is a checksum and then the game, so that damage is noticed before it's played with.
const checksum_size = 4

pub data Unreadable {}

// The file isn't the one that this run last read or wrote.
pub data ChangedOutside {}

pub ChangedOutside is Shown {
  fn text(self) -> LogLine { "the saved game was changed from outside" }
}

// What this run knows of the file.
pub type SaveFile {
  // The bytes that it last read or wrote, and the game in them.
  contents: List<u8>? = none,
  pub readonly game: Game? = none,
  // The bytes of a write that failed, which may have reached the file all the same.
  attempt: List<u8>? = none,
}

spec fn SaveFile.is_ours(self, held: [u8]) -> Bool {
  (@contents is some(contents) and contents == held)
    or (@attempt is some(attempt) and attempt == held)
}

fn encode(game: Game) -> List<u8> {
  body = bytes.encode(game)
  concat([crc.crc32(0, body).be_bytes(), body])
}

fn decode(saved: [u8]) -> Game? {
  checksum = try saved.be32(0)
  body = saved[checksum_size..]
  if crc.crc32(0, body) != checksum { return none }
  bytes.try_decode<Game>(body)
}

// Returns the folder for the saved game, unless the player names another.
pub fn usual_folder() -> Path {
  settings.path("XDG_DATA_HOME/salt-caravan")
    else settings.path("HOME/.local/share/salt-caravan")
    else fail settings.invalid("HOME", "it isn't set")
}

// Keeps other runs out for as long as the result is held, or each would save over the other's game.
pub fn claim_folder(folder: Path) -> io.Lock {
  io.make_folders(folder)
  io.lock("{folder}/", 0s)
}

// The result's game is none if no game has been saved.
pub fn load(folder: Path) -> SaveFile {
  claim never uses files except [files.read]
  claim if succeeds and result.game is none { io.read failed io.Error { reason: :missing, .. } }
  claim if succeeds {
    every held: List<u8> {
      if result.is_ours(held) {
        any io.read(_, _) returned read { read == held }
      }
    }
  }

  contents = io.read("{folder}/game.save") catch io.Error { reason: :missing, .. } {
    return SaveFile {}
  }

  game = decode(contents) else fail Unreadable {}
  SaveFile { contents, game }
}

// This spares reading what's plainly not ours, which could be huge, or a pipe that never ends.
fn SaveFile.could_be(self, stat: io.Stat) -> Bool {
  stat.kind is :file and (@contents?.size == stat.size or @attempt?.size == stat.size)
}

// Sees to it that the file holds this game, unless something else is in its place.
pub fn SaveFile.save(edit self, folder: Path, game: Game) {
  // It replaces only nothing, or our own bytes, and no others come to count as ours.
  claim never uses files except [files.read, Snapshot.replace_if_unchanged]
  claim before Snapshot.replace_if_unchanged(replaced, _, _, _) {
    if replaced.bytes is some(held) { (old self).is_ours(held) }
  }

  claim every held: List<u8> {
    if @is_ours(held) and not (old self).is_ours(held) {
      any Snapshot.replace_if_unchanged(_, _, written, _) returned _ { written == held }
        or any Snapshot.replace_if_unchanged(_, _, written, _) failed { written == held }
    }
  }

  path: Path = "{folder}/game.save"
  if io.stat(path) is some(stat) and not @could_be(stat) { fail ChangedOutside {} }

  found = file_changes.snapshot(path)
  if found.bytes is not none {
    // A write that failed may not outlast a power cut, so its game doesn't count as saved.
    if found.bytes == @attempt { (@contents, @game) = (found.bytes, none) }
    if found.bytes != @contents { fail ChangedOutside {} }
    if @game == some(game) { return }
  }

  contents = encode(game)
  @attempt = contents
  found.replace_if_unchanged(path, contents) catch io.Error { reason: :changed, .. } {
    fail ChangedOutside {}
  }

  self = SaveFile { contents, game }
}
