// What the screen shows, and the keys that open each panel.
import extra/term_ui as ui
import extra/tui { Style }
import ./app { App, Panel }
import ./calendar
import ./game { Game }
import ./map
import ./market_panel
import ./roads_panel
import ./styles
import ./wares { Ware }

// With less room than this, a price or a warning could be cut off.
const min_columns = 80
const min_rows = 24

// The rows above and below the map when no panel is open.
const rows_around_map = 4

const bar = Style { color: :numbered(230), background: :numbered(94) }

// This runs again after every key or timer, so change the state only inside a handler.
pub fn show(edit app: App) {
  ui.with_size((columns, rows) => {
    if columns < min_columns or rows < min_rows {
      ui.text("Please make the terminal at least {min_columns} by {min_rows}, or press q to quit.")
    } else {
      screen(edit app, rows)
    }
  })

  if ui.is_pressed(:char('q')) { ui.quit() }
}

fn screen(edit app: App, rows: Size) {
  status(app.game)
  scene = map.Scene {
    player: app.game.here().point(),
    road: if app.panel is :market | :roads { app.route().road } else { none },
  }

  ui.canvas((edit frame) => map.draw(edit frame, scene, rows - rows_around_map))
  match app.panel {
    :closed => {}
    :market => market_panel.show(edit app)
    :roads => roads_panel.show(edit app)
  }

  notice(app)
  town_keys(edit app)
  ui.key_help()
}

fn status(game: Game) {
  caravan = game.caravan()
  ui.column(padding: (1, 0), style: bar, () => {
    ui.row(gap: 3, () => {
      ui.label(game.here().title, style: Style { ..bar, bold: true })
      ui.label("{calendar.date(game.day())}, {calendar.season(game.day()).title}", style: bar)
      ui.spacer()
      ui.label("{caravan.purse.with_commas()} cowries", style: Style { ..bar, bold: true })
    })

    ui.row(gap: 2, () => {
      ui.label(Ware.camels.describe(caravan.count(:camels)), style: bar)
      for ware in wares.goods {
        if caravan.count(ware) > 0 { ui.label("{caravan.count(ware)} {ware.name}", style: bar) }
      }

      ui.spacer()
      ui.label(
        "water {days_of(game, :water)}d  fodder {days_of(game, :fodder)}d  room {caravan.room()}kg",
        style: bar,
      )
    })
  })
}

fn days_of(game: Game, supply: Ware) -> Int {
  camels = game.caravan().count(:camels)
  if camels == 0 { 0 } else { game.caravan().count(supply) / camels }
}

fn notice(app: App) {
  shown = app.notice else return ui.label("")
  ui.label(" {shown.text}", style: if shown.is_refusal { styles.danger } else { styles.good })
}

// These work whichever panel is open, but there's only room to list them when none is.
fn town_keys(edit app: App) {
  if is_town_key(app, 'm', "market") { toggle(edit app, :market) }
  if is_town_key(app, 't', "travel") { toggle(edit app, :roads) }
  if is_town_key(app, 'g', "guide") { app.toggle_guide() }
  if is_town_key(app, 'w', "water") { app.buy_a_day_of(:water) }
  if is_town_key(app, 'f', "fodder") { app.buy_a_day_of(:fodder) }
  if is_town_key(app, 'q', "quit") { ui.quit() }
  if app.panel is not :closed and ui.is_pressed(:escape, help: "close") { app.open(:closed) }
}

fn is_town_key(app: App, key: Char, help: Str) -> Bool {
  ui.is_pressed(:char(key), help: if app.panel is :closed { help } else { "" })
}

fn toggle(edit app: App, panel: Panel) {
  app.open(if app.panel == panel { :closed } else { panel })
}
