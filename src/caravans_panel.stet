// The player's hired caravans: word of each, and fitting out, holding and taking back.
import extra/term_ui as ui
import ./app { App }
import ./calendar
import ./game { Game }
import ./journey { Route }
import ./masters { Master }
import ./news { Word }
import ./styles { number_cell, number_column }
import ./wares { Ware }

const columns = [
  ui.TableColumn { title: "Road", width: :fixed(19) },
  number_column("Camels", 6),
  number_column("Age", 5),
  ui.TableColumn { title: "Doing", width: :fixed(7) },
  ui.TableColumn { title: "Where", width: :fixed(9) },
  number_column("Cargo", 10),
  number_column("Purse", 13),
]

pub fn show(edit app: App) {
  styles.panel("Your caravans", () => {
    if app.game.world.masters.is_empty() {
      ui.label("You have none. Each branch may hire a master to work one road.")
    } else {
      list(edit app)
    }

    if app.game.master_index(app.game.here()) is some(at) {
      account(app.game, app.game.world.masters[at])
    } else if app.game.branch_here() is not none {
      outfit(edit app)
    } else {
      ui.label("You have no branch in {app.game.here().title} to fit one out.", style: styles.faint)
    }
  })

  if ui.is_pressed(:enter, help: "fit out") { app.fit_out() }
  order = if app.game.is_holding_here() { "lift the hold" } else { "hold this branch's" }
  if ui.is_pressed(:char('o'), help: order) { app.toggle_hold() }
  if app.game.world.masters.is_empty() { return }
  if ui.is_pressed(:char('b'), help: "take back (↑ ↓ choose)") { app.take_back() }
}

fn list(edit app: App) {
  hired = app.game.world.masters
  app.caravan_row = ui.table_list(
    "caravans",
    columns,
    hired.size,
    app.caravan_row,
    height: :fixed(hired.size + 1),
    cell: (row, column) => cell(app.game, hired[row], column),
  )
}

// His road and his camels never change. All else is as the player last saw or heard it.
fn cell(game: Game, master: Master, column: Size) {
  if column == 0 { return ui.label("{master.home.title}-{master.away.title}") }
  if column == 1 { return number_cell(master.merchant.caravan.count(:camels)) }

  word = game.word_of(master) else return ui.label("")
  match column {
    2 => ui.label(age(game, word), style: styles.faint, align: :right)
    3 => ui.label(
      word.activity.name,
      style: if word.activity is :waiting { styles.caution } else { styles.plain },
    )
    4 => ui.label(word.road.from.title)
    5 => ui.label(
      if word.cargo is some(cargo) { "{cargo.count} {cargo.ware.name}" } else { "none" },
      align: :right,
    )
    else => number_cell(word.purse)
  }
}

fn age(game: Game, word: Word) -> Text {
  if word.day == game.day() { "today" } else { "{game.day() - word.day}d" }
}

// Only the steward has these figures, so they're shown only at the caravan's own branch.
fn account(game: Game, master: Master) {
  steward = game.steward_here()
  ui.label(
    "This branch's was fitted out on {calendar.date(master.fitted_out)}, with a float of {master.float.with_commas()}."
  )
  order = if steward.is_holding { " Your steward has orders to hold it." } else { "" }
  ui.label("It has handed over {steward.handed_over.with_commas()}.{order}")
}

fn outfit(edit app: App) {
  route = Route { ..app.route(), has_guide: true }
  ui.label(
    "Fit out {Ware.camels.describe(app.hired_camels)} and a float of {app.float.with_commas()} for {route.road.to.title}, {route.road.days}-{route.longest()} days.",
    style: styles.heading,
  )
  ui.label(
    "← → road   c C more or fewer camels   + - float   x by {app.lot()} at a time",
    style: styles.faint,
  )

  if ui.is_pressed(:left) { app.turn_to_road(-1) }
  if ui.is_pressed(:right) { app.turn_to_road(1) }
  if ui.is_pressed(:char('c')) { app.change_hired_camels(1) }
  if ui.is_pressed(:char('C')) { app.change_hired_camels(-1) }
  if ui.is_pressed(:char('+')) { app.change_float(1) }
  if ui.is_pressed(:char('-')) { app.change_float(-1) }
  if ui.is_pressed(:char('x')) { app.next_lot() }
}
