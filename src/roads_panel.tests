// The roads, provisioning, the warning about supplies, and setting out.
import ./helpers/games { caravan_with, set_caravan }
import ./helpers/player { Player, down, right }
import ./view { day_on_screen }

test "the warning follows the supplies, the guide and the road" {
  var player = Player()
  expect player.press("t").contains("WON'T last: 0 days, and Timbuktu is 9 away at best.")
  expect player.press("wf".repeat(8)).contains("WON'T last: 8 days")
  expect player.press("wf").contains("may not last: 9 days, and Timbuktu is 9 to 14 away.")
  expect player.press("gp").contains("will last: 11 days, and Timbuktu is 11 away at worst.")
  expect player.press("g").contains("may not last: 11 days")
  expect player.press(down.repeat(3)).contains("WON'T last: 11 days, and Sijilmasa is 14 away")
}

test "the word that there's enough doesn't stay under the warning for a longer road" {
  var player = Player()
  (panel, next_road) = each(("t", down), ("m", right))
  expect player.press("g{panel}pp").contains("You have enough already.")
  screen = player.press(next_road.repeat(3))
  expect screen.contains("Supplies WON'T last") and not screen.contains("You have enough")
}

test "with no camels, provisioning doesn't say that there's enough" {
  var player = Player()
  screen = player.press("ma" + down.repeat(6) + "ap")
  expect player.count(:camels) == 0 and screen.contains("You need a camel")
  expect player.press("t\r").contains("You need a camel") and player.app.question is none
}

test "provisioning that stops partway says what it spent, and why it stopped" {
  var player = Player()
  screen = player.press("t" + down.repeat(3) + "p")
  expect player.app.game.caravan().purse == 7000 - 3669
  expect screen.contains("for 3,669. Your camels couldn't carry the load.")

  // There's no room for more, so this one is just refused.
  expect player.press("p").lines().has(" Your camels couldn't carry the load.")
}

test "a provisioned caravan leaves at once, and the days go by" {
  var player = Player()
  expect player.press("tgp\r").contains("To Timbuktu, 9d")
  player.session.advance(day_on_screen)
  expect player.press("mwb").contains("2 Nov") and player.count(:water) == 40
  expect player.press(" ").contains("You reach Timbuktu")
}

test "nobody leaves short of supplies without a warning and a yes" {
  var player = Player()
  screen = player.press("t" + "wf".repeat(each(0, 8, 9, 13)) + "\r\r")
  expect screen.contains("Leave anyway?") and player.app.game.town() == :taoudenni
  expect not player.press("n").contains("Leave anyway?") and player.app.game.town() == :taoudenni
  expect player.press("\ry").contains("To Timbuktu")
}

test "a journey goes as the warning on the screen said" (
  days_waited: u8,
  road: u8,
  has_guide: Bool,
  water: u8,
  fodder: u8,
  panel_is_market: Bool,
) {
  var player = Player()
  _ = player.press("r".repeat(days_waited) + if has_guide { "g" } else { "" })
  _ = player.press("t" + down.repeat(road % 5))

  // The supplies are near the edges of the three warnings, which are 4 units a day apart.
  least = 4 * player.app.route().road.days - 2
  load = [0, 0, 0, 0, least + water % 32, least + fodder % 32]
  set_caravan(edit player.app.game, caravan_with(7000, 4, load))
  warning = player.press(if panel_is_market { "m" } else { "" })
  _ = player.press(if panel_is_market { "t" } else { "" })

  left_on = player.app.game.day()
  was_asked = player.press("\r").contains("Leave anyway?")
  _ = player.press(if was_asked { "y " } else { " " })
  has_lost_camels = player.count(:camels) < 4

  expect was_asked != warning.contains("Supplies will last")
  if warning.contains("Supplies will last") {
    expect not has_lost_camels and player.app.game.town() is not none
  } else if warning.contains("Supplies WON'T last") {
    expect has_lost_camels
  } else {
    days_shown = warning.cut_text("Supplies may not last: ").1?.cut(' ').0.to_int()
    expect days_shown is some(days) and has_lost_camels == (player.app.game.day() - left_on > days)
  }
}

test "a town's price is green only if it's more than the cost here" {
  var player = Player()
  _ = player.press("t")
  expect player.style_of("Tuat", "819") == styles.good
  _ = player.press(down)  // The chosen row is highlighted.
  expect player.style_of("Timbuktu", "555") == styles.faint
}
