import sim
import system { FakeDisk }
import ./game { new_game }

with Fs, Disk, FileInfo, FileControl = FakeDisk.new()

test "a game that's saved on the road goes on just as it would have" {
  var game = Game.new(2, purse: 100_000)
  game.found_branch()
  game.put_away(:salt, 3)
  route = game.route(game.here().roads()[0])
  game.provision(route)
  game.depart(route)
  for _ in 0..4 { game.pass_day() }

  var loaded = decode(encode(game)) else panic("it was just saved")
  for _ in 0..40 {
    expect loaded == game
    game.pass_day()
    loaded.pass_day()
  }
}

test "a damaged or shortened file is refused" (position: u16, flipped_bit: u8) {
  var saved = encode(new_game)
  at = position % saved.size
  expect decode(saved[..at]) is none
  saved[at] ^= 1 << (flipped_bit % 8)
  expect decode(saved) is none
}

test "a crash or a power cut during a save leaves the old game or the new one" {
  var later = new_game
  later.pass_day()
  io.make_folders("saves")
  save("saves", new_game)

  simulate(() => sim.with_crashes(() => {
    save("saves", later) catch _ {}  // It may fail, but must leave a game behind.
  }))

  Disk.restart(Sim.below(9))
  found = load("saves")
  expect found == some(new_game) or found == some(later)
}
