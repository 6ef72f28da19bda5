import crc
import ./atlas { Town }
import ./caravan { Caravan }
import ./game { raid_master }
import ./helpers/games {
  caravan_with, change_distant_towns, game_with_master, give, hire_everywhere, latest_word,
  new_game, set_caravan, stock_every_town,
}
import ./helpers/player { Player, down, escape, left, right }
import ./masters
import ./saves { old_game }
import ./wares

test "the game starts in Taoudenni, with camels and salt" {
  var player = Player()
  screen = player.press("")
  for text in ["Taoudenni", "1 Nov 1352", "4 camels", "17 salt", "m market", "Ghat"] {
    expect screen.contains(text)
  }
}

test "a terminal that's too small takes no key but q" {
  var player = Player()
  player.session.resize((79, 24))
  expect player.press("wq").contains("at least 80 by 24")
  expect player.count(:water) == 0 and player.session.has_quit()
}

test "after the end, n starts a different game" {
  var player = Player()
  expect player.press("t\ry ").contains("Your last camel is dead")
  expect player.press("n").contains("4 camels") and player.app.game != new_game
}

test "resting passes a day, and starting again asks first" {
  var player = Player()
  expect player.press("rrNn").contains("3 Nov 1352")
  expect player.press("Ny").contains("1 Nov 1352, ")
}

test "whatever is pressed, the screen shows the purse and nothing panics" (choices: List<u8>) {
  var player = Player()
  _ = player.press(if choices.size % 2 == 0 { "" } else { "tgp" })
  for choice in choices.first_items(60) {
    events = player.live_events()
    player.session.send_event(events[choice % events.size])
    player.session.advance(day_on_screen)
    expect player.press("").contains("cowries")
  }
}

test "the news lists every town, with the age of its prices" {
  var player = Player()
  screen = player.press("n")
  expect screen.count("d old") == 11 and screen.count("today's") == 1
  report = new_game.report(:kano) else panic("a year has passed")
  row = screen.lines().first_where(line => line.starts_with("│ Kano")) else panic("no row for Kano")
  expect row.contains(" {new_game.day() - report.day}d old")
  expect row.contains(" {report.economy.market.stall(:grain).bid(:grain)} ")
}

test "no screen shows how distant towns and rivals really stand" {
  var player = Player()
  set_caravan(edit player.app.game, Caravan.new(1_000_000, 4))
  for stop in 0..6 {
    var honest = Player(player.app.game), twin = Player(player.app.game)
    change_distant_towns(edit twin.app.game)
    for keys in ["", "n", "v", "t", "m", right, right, right, right, "c", "h", "k", "l", "j"] {
      expect twin.frame(keys).runs() == honest.frame(keys).runs()
    }

    _ = player.press("t" + down.repeat(stop % 3) + "p\r ")
    expect player.app.game.here() != honest.app.game.here()
  }
}

test "a rival who leaves the player's town is seen to go" {
  var player = Player()
  for _ in 0..60 {
    if player.press("v").contains(" today, with ") { break }
    _ = player.press("vr")
  }

  expect player.press("").contains("left Taoudenni for ")
  expect rival_markers(player.app.game)
    .any(marker => marker.point == player.app.game.here().point())
}

test "every panel fits on the smallest screen, in every town" {
  var player = Player(Game.new(1, purse: 2_000_000))
  _ = player.press("gma")
  tour = [
    Town.timbuktu,
    :walata,
    :ouadane,
    :sijilmasa,
    :tuat,
    :ghadames,
    :ghat,
    :bilma,
    :agadez,
    :kano,
    :gao,
  ]
  for next in tour {
    for key in "tmnvlhkj?".chars { expect not player.press("{key}").contains("…") }
    road = player.app.game.here().roads().find_where(each => each.to == next)
    screen = player.press("hbt" + down.repeat(road else panic("there's no such road")) + "p\r ")
    expect player.app.game.town() == next and not screen.contains("…")
    if player.app.game.has_won() { _ = player.press("\r") }
  }
}

fn Player.expect_whole_status(edit self, keys: Str) {
  screen = @press(keys)
  caravan = @app.game.caravan()
  camels = caravan.count(:camels)
  expect not screen.contains("…")
  expect screen.contains(" {caravan.purse.with_commas()} cowries")
  expect screen.contains(" {camels.with_commas()} camel")
  expect screen.contains(" water {@count(:water) / camels}d  fodder {@count(:fodder) / camels}d")
  expect screen.contains(" room {caravan.room()}kg")
  for ware in wares.goods {
    expect @count(ware) == 0 or screen.contains(" {@count(ware)} {ware.name}")
  }
}

test "the status bar shows all of a mixed load on the smallest screen" {
  var player = Player()
  set_caravan(edit player.app.game, caravan_with(7000, 16, [10, 10, 10, 10, 192, 192]))
  player.expect_whole_status("")
  expect player.press("").lines()[2].contains("water 12d  fodder 12d  room 1190kg")

  // The extra row is taken only when it's needed.
  player.session.resize((88, 24))
  player.expect_whole_status("")
  expect player.press("").lines()[1].contains("10 cloth    water 12d")
}

test "any load fits the smallest screen, with each panel and on the road" (
  purse: u32,
  herd: u8,
  amounts: [u16; 6],
) {
  var player = Player()
  set_caravan(edit player.app.game, caravan_with(purse, Int(herd) + 2, amounts.map(n => Int(n))))
  for key in "mnvlhkj?t".chars { player.expect_whole_status("{key}") }

  // The longest name makes the longest first row.
  player.expect_whole_status(down.repeat(3) + "\ry")
  expect player.press("").contains("To Sijilmasa, 14d")
}

test "the fullest screen fits: a huge caravan, twelve stores and a failed save" {
  var player = Player()
  set_caravan(edit player.app.game, caravan_with(999_999_999, 1000, [
    1000, 1000, 1000, 1000, 9000, 9000,
  ]))
  stock_every_town(edit player.app.game, 100)
  player.app.save_failure = "\"{"a-long-folder/".repeat(5)}game.save\": the disk is full"
  for key in "mtnvlhkj??".chars {
    player.expect_whole_status("{key}")
    expect player.press("").contains("the disk is full")
  }

  player.expect_whole_status("?{right}")
  expect player.press("").contains("all that he has handed over.")
}

test "q quits from a town, a dialog, the road and the end" {
  var player = Player()
  _ = player.press(each("", "N", "t\r", "tgp\r", "t\ry ") + "q")
  expect player.session.has_quit()
}

// Trades along forty roads, and returns a checksum of the markets, news, map and journal at each
// stop.
fn checksum_of_tour(start: Game) -> u32 {
  var player = Player(start), checksum: u32 = 0
  _ = player.press(" g")
  for stop in 0..40 {
    for keys in ["ma", "n", "v", "j", escape] {
      // The last two rows list the keys.
      for line in player.press(keys).lines()[..22] { checksum = crc.crc32(checksum, line) }
    }

    give(edit player.app.game, 10_000)
    _ = player.press("lpt" + down.repeat(stop % 3) + "pmcrt\r ")
    expect player.app.game.day() >= start.day() + 6 * (stop + 1)
  }

  checksum
}

// The checksums were recorded with the version before hired caravans.
test "with no hired caravan, the same keys give the same game as they did before there were any" {
  expect checksum_of_tour(new_game) == 2836187082
  expect checksum_of_tour(old_game()) == 1486597562
}

test "until word can come, the panel has him leaving, and no screen differs if he was raided" {
  var player = Player(game_with_master())
  _ = player.press("r")
  word = latest_word(player.app.game)
  cargo = word.cargo else panic("something pays")
  var twin = Player(player.app.game)
  raid_master(edit twin.app.game)
  for date in 3..14 {
    _ = player.press("r")
    _ = twin.press("r")
    for keys in ["", "n", "v", "t", "m", right, right, right, right, "h", "l", "j", "k"] {
      is_same = twin.frame(keys).runs() == player.frame(keys).runs()
      expect is_same or date >= 12
    }

    expect player.line_for("Gao-Timbuktu")
      == "Gao-Timbuktu 5 {date - 2}d leaving Gao {cargo.count} {cargo.ware.name} {word.purse.with_commas()}"
    _ = player.press(escape)
    _ = twin.press(escape)
  }

  expect twin.app.game.world.masters != player.app.game.world.masters
}

test "twelve large caravans can all be read on the fullest screen" {
  var player = Player()
  stock_every_town(edit player.app.game, 100)
  hire_everywhere(edit player.app.game, camels: 1000, float: 4_000_000_000)
  set_caravan(edit player.app.game, caravan_with(999_999_999, 1000, [
    1000, 1000, 1000, 1000, 9000, 9000,
  ]))
  player.app.save_failure = "\"{"a-long-folder/".repeat(5)}game.save\": the disk is full"
  player.expect_whole_status("ko")
  for master in copy player.app.game.world.masters {
    expect player.line_for("{master.home.title}-{master.away.title}").ends_with(" 4,000,000,000")
  }

  for text in ["float of 4,000,000,000.", "to hold it.", "will stay", "b take back", "close"] {
    expect player.press("").contains(text)
  }

  // The eleven that are left fit above the choices for a new one.
  player.expect_whole_status("b")
  expect player.press("").contains("c C more")
}

test "the map moves a caravan along its road by the latest word, and not by where it is" {
  var player = Player(game_with_master())
  expect player.press("").count("&") == 1
  expect caravan_points(player.app.game) == [Town.gao.point()]
  for days_out in [0, 1, 2, 3, 4, 5, 5, 5, 5, 5, 5, 5] {
    expect player.press("r").count("&") == 1
    expect caravan_points(player.app.game) == [map.along(masters.gao_to_timbuktu, days_out)]
  }
}

test "with twelve caravans at work, each is on the map, and no screen shows how they stand" {
  var player = Player()
  stock_every_town(edit player.app.game, 0)
  hire_everywhere(edit player.app.game, camels: 8, float: 30_000)
  set_caravan(edit player.app.game, Caravan.new(1_000_000, 4))
  for stop in 0..8 {
    _ = player.press("t" + down.repeat(stop % 3) + "p\r ")
    var honest = Player(player.app.game), twin = Player(player.app.game)
    change_distant_towns(edit twin.app.game)
    expect honest.press("").count("&") == 12
    for keys in ["", "n", "v", "t", "m", "h", "j", "k", "o"] {
      expect twin.frame(keys).runs() == honest.frame(keys).runs()
      expect not honest.press("").contains("…")
    }
  }

  expect player.app.game.day() > game.first_day + 40
}

test "the help has a second page, on hired caravans" {
  var player = Player()
  expect player.press("?").contains("& is a caravan")
  screen = player.press(right)
  for text in ["press k", "wage", "your steward", "o holds", "b takes back", "& on the map"] {
    expect screen.contains(text)
  }

  expect screen.contains("your journal says") and screen.contains("stuck once you hear of it")
  expect player.press(left).contains("For a first journey")
}
