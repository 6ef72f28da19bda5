// Long games whose checksums were recorded with earlier versions.
import crc
import random
import ./atlas { Town }
import ./game { Game }
import ./helpers/games { game_with_twelve, give, new_game, roam }
import ./helpers/player { Player, down, escape }
import ./news { News }
import ./rivals
import ./saves { old_game, old_game_with_twelve }
import ./wares { Ware }
import ./calendar

// Trades along forty roads, and returns a checksum of the markets, news, map and journal at each
// stop.
fn checksum_of_tour(start: Game) -> u32 {
  var player = Player(start), checksum: u32 = 0
  _ = player.press(" g")
  for stop in 0..40 {
    for keys in ["ma", "n", "v", "j", escape] {
      // The last two rows list the keys.
      for line in player.press(keys).lines()[..22] { checksum = crc.crc32(checksum, line) }
    }

    give(edit player.app.game, 10_000)
    _ = player.press("lpt" + down.repeat(stop % 3) + "pmcrt\r ")
    expect player.app.game.day() >= start.day() + 6 * (stop + 1)
  }

  checksum
}

// Roams for a year, and returns a checksum of each day's markets, talk, takings and merchants.
fn checksum_of_year(start: Game) -> u32 {
  var game = copy start, rng = random.new(1), checksum: u32 = 0
  for _ in 0..calendar.days_per_year {
    roam(edit game, edit rng)
    for place in game.world.places {
      stocks = Ware.all.map(ware => place.economy.market.stall(ware).stock)
      checksum = crc.crc32(checksum, "{stocks} {place.steward.takings} {dates_of(place.news)}")
    }

    traders = [game.world.player]
      + game.world.rivals.map(rival => rival.merchant)
      + game.world.masters.map(master => master.merchant)
    for trader in traders {
      load = Ware.all.map(ware => trader.caravan.count(ware))
      town = trader.town()?.title else "the road"
      checksum = crc.crc32(checksum, "{town} {trader.caravan.purse} {load} {dates_of(trader.news)}")
    }
  }

  checksum
}

fn dates_of(heard: News) -> List<Int> {
  Town.all.map(town => heard.about(town)?.day else -1)
    + Town.all.map(home => heard.master_word(home)?.day else -1)
    + rivals.Name.all.map(name => heard.rival_departure(name)?.day else -1)
}

// The checksums were recorded with the version before hired caravans.
test "with no hired caravan, the same keys give the same game as they did before there were any" {
  expect checksum_of_tour(new_game) == 2836187082
  expect checksum_of_tour(old_game()) == 1486597562
}

// The checksums were recorded with the version before the journal told of stuck caravans.
test "twelve caravans, and the world around them, go as they did before the journal told of them" {
  expect checksum_of_year(game_with_twelve(1)) == 1243739512
  expect checksum_of_year(old_game_with_twelve()) == 393924518
}
