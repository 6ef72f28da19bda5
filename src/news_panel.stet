// What the player has heard of distant prices, and of the rivals.
import extra/term_ui as ui
import extra/tui
import ./atlas { Town }
import ./calendar
import ./game { Game }
import ./rivals { Rival }
import ./styles
import ./wares

const price_width = 6

pub fn prices(game: Game) {
  styles.panel("News: what each town was paying", () => {
    ui.row(gap: 1, () => {
      ui.label("Town", style: styles.heading, width: :fixed(10))
      ui.label("News is", style: styles.heading, align: :right, width: :fixed(9))
      for ware in wares.goods {
        ui.label(ware.title, style: styles.heading, align: :right, width: :fixed(price_width))
      }
    })

    for town in Town.all { ui.row(gap: 1, () => town_row(game, town)) }
  })
}

fn town_row(game: Game, town: Town) {
  ui.label(town.title, width: :fixed(10))
  report = game.report(town) else return ui.label("unheard", align: :right, width: :fixed(9))
  age = if town == game.here() { "today's" } else { "{game.day() - report.day}d old" }
  ui.label(age, style: styles.faint, align: :right, width: :fixed(9))

  for ware in wares.goods {
    price = report.economy.market.stall(ware).bid(ware)
    ui.label(
      price.with_commas(),
      style: price_style(price, ware),
      align: :right,
      width: :fixed(price_width),
    )
  }

  if report.economy.fortune is some(fortune) {
    ui.label(" {fortune.headline()}", style: styles.caution)
  }
}

// Picks out the places to sell and the places to buy.
fn price_style(price: Int, ware: wares.Ware) -> tui.Style {
  if 2 * price >= 3 * ware.fair_price { return styles.good }
  if 3 * price <= 2 * ware.fair_price { styles.bargain } else { styles.plain }
}

pub fn rival_list(game: Game) {
  styles.panel("Word of your rivals", () => {
    for rival in game.world.rivals { ui.label("{rival.name.title} {whereabouts(game, rival)}.") }
  })
}

fn whereabouts(game: Game, rival: Rival) -> Text {
  if rival.merchant.town() == some(game.here()) {
    return "is here, with {wares.Ware.camels.describe(rival.merchant.caravan.count(:camels))}"
  }

  seen = game.world.player.news.rival_departure(rival.name) else return "hasn't been heard of"
  load = if seen.cargo is some(cargo) { cargo.ware.describe(cargo.count) } else { "no cargo" }
  "left {seen.road.from.title} for {seen.road.to.title} {calendar.ago(seen.day, game.day())}, with {load}"
}
