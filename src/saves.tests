import gzip
import sim
import system { FakeDisk }
import ./helpers/games { game_with_everything, new_game }

with Fs, Disk, FileInfo, FileControl = FakeDisk.new()

// The version before hired caravans wrote this: seed 2, with one branch, four days out on a road.
const old_save: [u8] = embed "golden/before_caravans.save.gz"

// The version before the journal told of stuck caravans wrote these two. In the first, the player
// is in Gao, beside a caravan for Kano that has waited four days with 1,000. In the second, they're
// in Timbuktu, ten months after fitting out six camels and 21,000 in every town.
const one_waiting_save: [u8] = embed "golden/one_waiting.save.gz"
const twelve_caravans_save: [u8] = embed "golden/twelve_caravans.save.gz"

fn open_old(compressed: [u8]) -> Game {
  saved = gzip.decompress(compressed) catch _ { panic("it was compressed by gzip") }
  decode(saved) else panic("an old save has to open")
}

// Returns the game as it is after quitting and coming back.
pub fn reopened(game: Game) -> Game { decode(encode(game)) else panic("it was just saved") }

pub fn old_game() -> Game { open_old(old_save) }

pub fn old_game_with_one_waiting() -> Game { open_old(one_waiting_save) }

pub fn old_game_with_twelve() -> Game { open_old(twelve_caravans_save) }

test "a game that's saved on the road goes on just as it would have" {
  var game = Game.new(2, purse: 100_000)
  game.found_branch()
  game.put_away(:salt, 3)
  route = game.route(game.here().roads()[0])
  game.provision(route)
  game.depart(route)
  for _ in 0..4 { game.pass_day() }

  var loaded = decode(encode(game)) else panic("it was just saved")
  for _ in 0..40 {
    expect loaded == game
    game.pass_day()
    loaded.pass_day()
  }
}

test "a game with a caravan on the road, one held and takings waiting goes on as it would have" {
  var game = game_with_everything(), loaded = decode(encode(game)) else panic("it was just saved")
  for _ in 0..40 {
    expect loaded == game
    game.pass_day()
    loaded.pass_day()
  }
}

test "an older save opens with no hired caravans" {
  expect old_game().world.masters.is_empty() and old_game().branches.size == 1
}

test "an older save with a waiting caravan opens with its journal as it was" {
  expect old_game_with_one_waiting().journal.entries.map(entry => entry.text) == [
    "Your uncle has left you four camels, a load of salt and his debts.",
    "You fit out a caravan to work the road to Kano.",
  ]
}

test "a damaged or shortened file is refused" (position: u16, flipped_bit: u8) {
  var saved = encode(new_game)
  at = position % saved.size
  expect decode(saved[..at]) is none
  saved[at] ^= 1 << (flipped_bit % 8)
  expect decode(saved) is none
}

test "a crash or a power cut during a save leaves the old game or the new one" {
  var later = new_game
  later.pass_day()
  io.make_folders("saves")
  var saved = load("saves")
  saved.save("saves", new_game)

  simulate(() => sim.with_crashes(() => {
    var file = copy saved
    file.save("saves", later) catch _ {}  // It may fail, but must leave a game behind.
  }))

  Disk.restart(Sim.below(9))
  found = load("saves").game
  expect found == some(new_game) or found == some(later)
}

test "a write of our own that failed isn't taken for a change from outside" {
  var game = new_game
  io.make_folders("saves")
  var file = load("saves")
  if each(true, false) { file.save("saves", game) }

  // Each of two saves fails at any one of its steps, or at none.
  for _ in 0..2 {
    game.pass_day()
    Fs.failing_changes = [each(0..=most_changes)]
    file.save("saves", game) catch io.Error(_) {}
  }

  Fs.failing_changes = []
  last = each(game, new_game)
  file.save("saves", last)
  expect load("saves").game == some(last)
}

// A save makes fewer changes to the disk than this.
const most_changes = 10

fn load_and_save(game: Game) {
  var file = load("saves")
  file.save("saves", game)
}

test "a save that's unchanged isn't written again, so it needs no room" {
  io.make_folders("saves")
  load_and_save(new_game)
  expect 0 < Fs.changes_tried < most_changes

  changes = Fs.changes_tried
  load_and_save(new_game)
  expect Fs.changes_tried == changes
}

test "a folder in the save's place is a change from outside" {
  io.make_folders("saves")
  var file = load("saves")
  io.make_folders("saves/game.save")
  expect file.save("saves", new_game) fails ChangedOutside {}
}
