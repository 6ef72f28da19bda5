// What the player is shown of distant towns, rivals and caravans, on this panel or any other.
import ./caravan { Caravan }
import ./game { world_of }
import ./helpers/games {
  change_distant_towns, game_with_master, hire_everywhere, latest_word, new_game, set_caravan,
  stock_every_town,
}
import ./helpers/player { Player, down, escape, right }

// Takes a quarter of the first master's goods, as raiders would.
fn raid_master(edit game: Game) {
  edit caravan = world_of(edit game).masters[0].merchant.caravan
  for ware in wares.goods { caravan.lose(ware, caravan.count(ware) / 4) }
}

test "the news lists every town, with the age of its prices" {
  var player = Player()
  screen = player.press("n")
  expect screen.count("d old") == 11 and screen.count("today's") == 1
  report = new_game.report(:kano) else panic("a year has passed")
  row = screen.lines().first_where(line => line.starts_with("│ Kano")) else panic("no row for Kano")
  expect row.contains(" {new_game.day() - report.day}d old")
  expect row.contains(" {report.economy.market.stall(:grain).bid(:grain)} ")
}

test "the news has a low price in cyan, and a high one in green" {
  var player = Player()
  _ = player.press("n")
  expect player.style_of("Taoudenni", "214") == styles.bargain
  expect player.style_of("Timbuktu", "883") == styles.plain
  expect player.style_of("Walata", "913") == styles.good
}

test "a rival is shown as last heard of, or as they are if they're in town" {
  var player = Player()
  expect player.press("v").contains("Idris left Timbuktu for Gao 17 days ago, with no cargo.")
  expect player.press("r").contains("Hadiza is here, with 15 camels.")
}

test "no screen shows how distant towns and rivals really stand" {
  var player = Player()
  set_caravan(edit player.app.game, Caravan.new(1_000_000, 4))
  for stop in 0..6 {
    var honest = Player(player.app.game), twin = Player(player.app.game)
    change_distant_towns(edit twin.app.game)
    for keys in ["", "n", "v", "t", "m", right, right, right, right, "c", "h", "k", "l", "j"] {
      expect twin.frame(keys).runs() == honest.frame(keys).runs()
    }

    _ = player.press("t" + down.repeat(stop % 3) + "p\r ")
    expect player.app.game.here() != honest.app.game.here()
  }
}

test "until word can come, the panel has him leaving, and no screen differs if he was raided" {
  var player = Player(game_with_master())
  _ = player.press("r")
  word = latest_word(player.app.game)
  cargo = word.cargo else panic("something pays")
  var twin = Player(player.app.game)
  raid_master(edit twin.app.game)
  for date in 3..14 {
    _ = player.press("r")
    _ = twin.press("r")
    for keys in ["", "n", "v", "t", "m", right, right, right, right, "h", "l", "j", "k"] {
      is_same = twin.frame(keys).runs() == player.frame(keys).runs()
      expect is_same or date >= 12
    }

    expect player.line_for("Gao-Timbuktu")
      == "Gao-Timbuktu 5 {date - 2}d leaving Gao {cargo.count} {cargo.ware.name} {word.purse.with_commas()}"
    _ = player.press(escape)
    _ = twin.press(escape)
  }

  expect twin.app.game.world.masters != player.app.game.world.masters
}

test "with twelve caravans at work, each is on the map, and no screen shows how they stand" {
  var player = Player()
  stock_every_town(edit player.app.game, 0)
  hire_everywhere(edit player.app.game, camels: 8, float: 30_000)
  set_caravan(edit player.app.game, Caravan.new(1_000_000, 4))
  for stop in 0..8 {
    _ = player.press("t" + down.repeat(stop % 3) + "p\r ")
    var honest = Player(player.app.game), twin = Player(player.app.game)
    change_distant_towns(edit twin.app.game)
    expect honest.press("").count("&") == 12
    for keys in ["", "n", "v", "t", "m", "h", "j", "k", "o"] {
      expect twin.frame(keys).runs() == honest.frame(keys).runs()
      expect not honest.press("").contains("…")
    }
  }

  expect player.app.game.day() > game.first_day + 40
}
