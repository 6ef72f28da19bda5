import ./game { Game }
import ./helpers/games { new_game }
import ./helpers/player { Player, Situation, down, escape, left, right }

// Presses these keys in the market, provisions, and returns whether Enter then leaves at once.
fn Situation.is_ready_after(self, keys: Str) -> Bool {
  var player = @player(:market)
  _ = player.press("{keys}pt\r")
  player.app.game.town() is none
}

test "the market buys and sells by the lot" {
  var player = Player()
  expect player.press("mb").contains("Bought 1 slab of salt")
  expect player.press("xs").contains("Sold 5 slabs of salt") and player.count(:salt) == 13
  expect player.press("{down}s").contains("You have none.")
  expect not player.press(escape).contains("Town has")
}

test "the quote for selling everything is what's paid" {
  var player = Player()
  total = new_game.market().stall(:salt).proceeds(:salt, 17)
  expect player.press("m").contains("would fetch {total.with_commas()},")
  _ = player.press("a")
  expect player.app.game.caravan().purse == new_game.caravan().purse + total
}

test "w and f buy a day's water and fodder" {
  var player = Player()
  expect player.press("wwf").contains("water 2d  fodder 1d")
  expect (player.count(:water), player.count(:fodder)) == (8, 4)
}

test "the market shows the next town's old price, and not today's" {
  var player = Player()
  report = new_game.world.player.news.about(:walata) else panic("a year has passed")
  screen = player.press("m{right}")
  expect report.day <= new_game.day() - 10
  expect screen.contains("Walata, {new_game.day() - report.day}d ago")
  expect screen.contains(
    "paid {report.economy.market.stall(:salt).bid(:salt).with_commas().pad_start(6)}"
  )
}

test "filling up leaves room and cowries for the road" {
  var player = Player()
  expect player.press("gmc").contains("Bought 2 slabs")
  expect player.press("c").contains("can't buy any")
  expect player.press("p").contains("Supplies will last")
  expect player.app.game.caravan().purse >= player.app.route().fee()
}

test "filling up on water, fodder or camels is refused" {
  var player = Player()
  _ = player.press("lbbbbbmxx" + down.repeat(each(4..7)))
  before = copy player.app.game
  expect player.press("c").contains("Only trade goods") and player.app.game == before
  expect player.press("p").contains("Supplies will last")
}

test "filling up on what's sold out says so" {
  var player = Player(Game.new(1, purse: 2_000_000))
  _ = player.press("ma" + down.repeat(3) + "xxbb")
  expect player.press("c").contains("The town has no more to sell.")
}

test "whoever could leave safely before filling up still can afterward" (situation: Situation) {
  expect situation.is_ready_after("c") or not situation.is_ready_after("")
}

test "the next town's price is green, with the gain, only if it's more than the cost here" {
  var player = Player()
  _ = player.press("m")
  expect player.line_for("│ Salt").ends_with("(+644) paid 883")
  expect player.style_of("Salt", "883")?.color == styles.good.color  // Its row is highlighted.
  grain = player.line_for("│ Grain")
  expect grain.contains(" 584 ") and grain.ends_with(" 0 paid 555")
  expect player.style_of("Grain", "555") == styles.faint

  expect player.press(left).contains("Tuat, 14d ago")
  expect player.line_for("│ Salt").contains("(+682)")
  expect player.line_for("│ Grain").contains("(+235)")
}

test "water is traded by the day, and x comes round to a lot of one" {
  var player = Player()
  expect player.press("m" + down.repeat(4))
    .contains("Traded by the day: each camel uses a skin a day on the road.")
  expect player.answer("xb") == "Bought 20 skins of water for 560."
  expect player.answer("xxb") == "Bought 4 skins of water for 112."
}
