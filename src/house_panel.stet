// The player's trading house, and its storeroom in this town.
import extra/term_ui as ui
import ./app { App }
import ./calendar
import ./game { Game }
import ./house { Branch }
import ./styles { number_cell, number_column }
import ./wares

const columns = [
  ui.TableColumn { title: "Ware", width: :fixed(7) },
  number_column("In store", 9),
  number_column("Loaded", 9),
]

pub fn show(edit app: App) {
  rank = house.rank(app.game.branches.size, app.game.debt.owed > 0)
  styles.panel("Your house: you are {rank}", () => {
    ui.text(progress(app.game))
    if app.game.branch_here() is some(branch) {
      storeroom(edit app, branch)
    } else {
      offer(edit app)
    }
  })
}

fn progress(game: Game) -> Text {
  aim = "A great house has {house.branches_to_win} branches and no debt."
  if game.branches.is_empty() { return "{aim} You have none." }

  listed = game.branches.map(branch => {
    stored = wares.goods
      .filter(ware => branch.store.of(ware) > 0)
      .map(ware => "{branch.store.of(ware)} {ware.name}")
    if stored.is_empty() {
      "{branch.town.title}"
    } else {
      "{branch.town.title} ({stored.join(", ")})"
    }
  })

  "{aim} Yours are in {listed.join(", ")}."
}

fn offer(edit app: App) {
  price = house.price(app.game.branches.size).with_commas()
  ui.text(
    "A branch in {app.game.here().title} would cost {price}. It has a storeroom, where goods can wait for a better price, and its lodgings earn {house.daily_rent} a day, which you collect when you call."
  )
  if ui.is_pressed(:char('b'), help: "build it") { app.found_branch() }
}

fn storeroom(edit app: App, branch: Branch) {
  app.store_row = ui.table_list(
    "store",
    columns,
    wares.goods.size,
    app.store_row,
    height: :fixed(wares.goods.size + 1),
    cell: (row, column) => {
      ware = wares.goods[row]
      match column {
        0 => ui.label(ware.title)
        1 => number_cell(branch.store.of(ware))
        else => number_cell(app.game.caravan().count(ware))
      }
    },
  )

  ware = wares.goods[app.store_row]
  if ui.is_pressed(:char('s'), help: "store {app.lot()}") { app.store(ware, app.lot()) }
  if ui.is_pressed(:char('b'), help: "bring out {app.lot()}") { app.bring_out(ware, app.lot()) }
  if ui.is_pressed(:char('x'), help: "lot") { app.next_lot() }
}

pub fn triumph(edit app: App) {
  ui.dialog("triumph", "A great house", width: :fixed(60), children: () => {
    years = (app.game.day() - game.first_day) / calendar.days_per_year
    months = (app.game.day() - game.first_day) / calendar.days_per_month % 12
    ui.text(
      "From four camels and a debt, in {years.with_noun("year", "years")} and {months.with_noun("month", "months")}, you've built a house whose name is known from Sijilmasa to Kano. The roads are still open."
    )
    if ui.is_pressed(:enter, help: "trade on") or ui.is_pressed(:escape) { app.game.celebrate() }

    ui.key_help()
  })
}
