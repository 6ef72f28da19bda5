// The saved game's file.
import bytes
import crc
import io
import settings
import ./game { Game }

// The file is a checksum and then the game, so that damage is noticed before it's played with.
const checksum_size = 4

pub data Unreadable {}

fn encode(game: Game) -> List<u8> {
  body = bytes.encode(game)
  concat([crc.crc32(0, body).be_bytes(), body])
}

fn decode(saved: [u8]) -> Game? {
  checksum = try saved.be32(0)
  body = saved[checksum_size..]
  if crc.crc32(0, body) != checksum { return none }
  bytes.try_decode<Game>(body)
}

// Returns the folder for the saved game, unless the player names another.
pub fn usual_folder() -> Path {
  settings.path("XDG_DATA_HOME/salt-caravan")
    else settings.path("HOME/.local/share/salt-caravan")
    else fail settings.invalid("HOME", "it isn't set")
}

// Keeps other runs out for as long as the result is held, or each would save over the other's game.
pub fn claim_folder(folder: Path) -> io.Lock {
  io.make_folders(folder)
  io.lock("{folder}/", 0s)
}

// Returns none if no game has been saved.
pub fn load(folder: Path) -> Game? {
  claim never uses files except [files.read]
  claim if succeeds and result is none { io.read failed io.Error { reason: :missing, .. } }

  saved = io.read("{folder}/game.save") catch io.Error { reason: :missing, .. } { return none }
  decode(saved) else fail Unreadable {}
}

pub fn save(folder: Path, game: Game) { io.save("{folder}/game.save", encode(game)) }
