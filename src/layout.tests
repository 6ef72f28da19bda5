// Everything fits on the smallest screen.
import ./atlas { Town }
import ./game { Game }
import ./helpers/games { caravan_with, hire_everywhere, set_caravan, stock_every_town }
import ./helpers/player { Player, down, right }
import ./wares

fn Player.expect_whole_status(edit self, keys: Str) {
  screen = @press(keys)
  caravan = @app.game.caravan()
  camels = caravan.count(:camels)
  expect not screen.contains("…")
  expect screen.contains(" {caravan.purse.with_commas()} cowries")
  expect screen.contains(" {camels.with_commas()} camel")
  expect screen.contains(" water {@count(:water) / camels}d  fodder {@count(:fodder) / camels}d")
  expect screen.contains(" room {caravan.room()}kg")
  for ware in wares.goods {
    expect @count(ware) == 0 or screen.contains(" {@count(ware)} {ware.name}")
  }
}

// The status bar takes an extra row, every town has a store, and a failed save takes two rows.
fn player_with_fullest_screen() -> Player {
  var player = Player()
  load = [1000, 1000, 1000, 1000, 9000, 9000]
  set_caravan(edit player.app.game, caravan_with(999_999_999, 1000, load))
  stock_every_town(edit player.app.game, 100)
  player.app.save_failure = "\"{"a-long-folder/".repeat(5)}game.save\": the disk is full"
  player
}

test "a terminal that's too small takes no key but q" {
  var player = Player()
  player.session.resize((79, 24))
  expect player.press("wq").contains("at least 80 by 24")
  expect player.count(:water) == 0 and player.session.has_quit()
}

test "every panel fits on the smallest screen, in every town" {
  var player = Player(Game.new(1, purse: 2_000_000))
  _ = player.press("gma")
  tour = [
    Town.timbuktu,
    :walata,
    :ouadane,
    :sijilmasa,
    :tuat,
    :ghadames,
    :ghat,
    :bilma,
    :agadez,
    :kano,
    :gao,
  ]
  for next in tour {
    for key in "tmnvlhkj?".chars { expect not player.press("{key}").contains("…") }
    road = player.app.game.here().roads().find_where(each => each.to == next)
    screen = player.press("hbt" + down.repeat(road else panic("there's no such road")) + "p\r ")
    expect player.app.game.town() == next and not screen.contains("…")
    if player.app.game.has_won() { _ = player.press("\r") }
  }
}

test "the status bar shows all of a mixed load on the smallest screen" {
  var player = Player()
  set_caravan(edit player.app.game, caravan_with(7000, 16, [10, 10, 10, 10, 192, 192]))
  player.expect_whole_status("")
  expect player.press("").lines()[2].contains("water 12d  fodder 12d  room 1190kg")

  // The extra row is taken only when it's needed.
  player.session.resize((88, 24))
  player.expect_whole_status("")
  expect player.press("").lines()[1].contains("10 cloth    water 12d")
}

test "any load fits the smallest screen, with each panel and on the road" (
  purse: u32,
  herd: u8,
  amounts: [u16; 6],
) {
  var player = Player()
  set_caravan(edit player.app.game, caravan_with(purse, Int(herd) + 2, amounts.map(n => Int(n))))
  for key in "mnvlhkj?t".chars { player.expect_whole_status("{key}") }

  // The longest name makes the longest first row.
  player.expect_whole_status(down.repeat(3) + "\ry")
  expect player.press("").contains("To Sijilmasa, 14d")
}

test "the fullest screen fits: a huge caravan, twelve stores and a failed save" {
  var player = player_with_fullest_screen()
  for key in "mtnvlhkj??".chars {
    player.expect_whole_status("{key}")
    expect player.press("").contains("the disk is full")
  }

  player.expect_whole_status("?{right}")
  expect player.press("").contains("all that he has handed over.")
}

test "twelve large caravans can all be read on the fullest screen" {
  var player = player_with_fullest_screen()
  hire_everywhere(edit player.app.game, camels: 1000, float: 4_000_000_000)
  player.expect_whole_status("ko")
  for master in copy player.app.game.world.masters {
    expect player.line_for("{master.home.title}-{master.away.title}").ends_with(" 4,000,000,000")
  }

  for text in ["float of 4,000,000,000.", "to hold it.", "will stay", "b take back", "close"] {
    expect player.press("").contains(text)
  }

  // The eleven that are left fit above the choices for a new one.
  player.expect_whole_status("b")
  expect player.press("").contains("c C more")
}
