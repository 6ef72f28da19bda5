// The market of the town that the player is in.
import extra/term_ui as ui
import ./app { App }
import ./caravan
import ./roads_panel
import ./styles { number_cell, number_column }
import ./wares { Ware }

const local_columns = [
  ui.TableColumn { title: "Ware", width: :fixed(7) },
  number_column("Kg", 2),
  number_column("Town has", 8),
  number_column("Needs", 6),
  number_column("Buy at", 7),
  number_column("Sell at", 7),
  number_column("Yours", 6),
]

pub fn show(edit app: App) {
  town = app.game.here()
  fortune = app.game.world.place(town).economy.fortune
  heading = distant_heading(app)
  title = if fortune is some(spell) {
    "{town.title} market: {spell.headline()}"
  } else {
    "{town.title} market"
  }

  columns =
    local_columns[..] + [ui.TableColumn { title: heading[..], width: :fixed(24), align: :right }]
  styles.panel(title, () => {
    row = ui.table_list(
      "wares",
      columns,
      Ware.all.size,
      Int(app.ware),
      height: :fixed(Ware.all.size + 1),
      cell: (row, column) => cell(app, Ware.all[row], column),
    )
    app.ware = Ware.all[row]
    ui.label(quote(app), style: styles.faint)
    roads_panel.warning(app.route(), app.game.caravan())
  })

  if ui.is_pressed(:char('b'), help: "buy {app.lot()}") { app.buy_lot() }
  if ui.is_pressed(:char('s'), help: "sell {app.lot()}") { app.sell_lot() }
  if ui.is_pressed(:char('x'), help: "lot") { app.next_lot() }
  if ui.is_pressed(:char('a'), help: "sell all") { app.sell_all() }
  if ui.is_pressed(:char('c'), help: "fill up") { app.fill_up() }
  if ui.is_pressed(:char('p'), help: "provision") { app.provision() }
  if ui.is_pressed(:left) { app.turn_to_road(-1) }
  if ui.is_pressed(:right) { app.turn_to_road(1) }
}

fn distant_heading(app: App) -> Text {
  town = app.route().road.to
  report = app.game.report(town) else return "← {town.title}, unheard →"
  "← {town.title}, {app.game.day() - report.day}d ago →"
}

// Shows what the next town was paying, and for a good, how that compares with the cost here.
fn distant_cell(app: App, ware: Ware) {
  report = app.game.report(app.route().road.to) else return ui.label("")
  there = report.economy.market
  paid = "paid {there.stall(ware).bid(ware).with_commas().pad_start(6)}"
  if wares.goods.has(ware) and app.game.market().margin(ware, there) is some(margin) {
    ui.label("(+{margin.with_commas()}) {paid}", style: styles.good, align: :right)
  } else {
    ui.label(paid, style: styles.faint, align: :right)
  }
}

fn cell(app: App, ware: Ware, column: Size) {
  stall = app.game.market().stall(ware)
  match column {
    0 => ui.label(ware.title)
    1 => if ware is :camels { ui.label("") } else { number_cell(ware.kilos, styles.faint) }
    2 => number_cell(
      stall.stock,
      if stall.stock * 2 < stall.need { styles.caution } else { styles.plain },
    )
    3 => number_cell(stall.need)
    4 => if stall.ask(ware) is some(price) {
      number_cell(price)
    } else {
      ui.label("none", align: :right)
    }
    5 => number_cell(stall.bid(ware))
    6 => number_cell(app.game.caravan().count(ware))
    else => distant_cell(app, ware)
  }
}

// Says what the price will do before the player finds out by selling.
fn quote(app: App) -> Text {
  if app.ware is :camels {
    return "A camel carries {caravan.kilos_per_camel} kg, including its own water and fodder."
  }

  if wares.supplies.has(app.ware) {
    return "Traded by the day: each camel uses a {app.ware.unit} a day on the road."
  }

  count = app.game.caravan().count(app.ware)
  if count == 0 {
    return "Each {app.ware.unit} that you buy raises the price of the next."
  }

  total = app.game.market().stall(app.ware).proceeds(app.ware, count)
  "Your {app.ware.describe(count)} would fetch {total.with_commas()}, or {(total / count).with_commas()} each."
}
