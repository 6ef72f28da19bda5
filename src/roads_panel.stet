// Choosing a road, and the warning about supplies.
import extra/term_ui as ui
import extra/tui { Style }
import ./app { App }
import ./atlas { Road }
import ./caravan { Caravan }
import ./game { Game }
import ./journey { Route }
import ./lender_panel
import ./questions
import ./styles { number_cell, number_column }
import ./wares

const columns = [
  ui.TableColumn { title: "To", width: :fixed(10) },
  number_column("Days", 6),
  ui.TableColumn { title: " Road", width: :fixed(7) },
  number_column("Guide", 6),
  number_column("News is", 10),
  number_column("Salt", 6),
  number_column("Grain", 6),
  number_column("Dates", 6),
  number_column("Cloth", 6),
]

pub fn show(edit app: App) {
  roads = app.game.here().roads()
  styles.panel("Roads from {app.game.here().title}, and what each town was paying", () => {
    app.road_index = ui.table_list(
      "roads",
      columns,
      roads.size,
      app.road_index,
      height: :fixed(roads.size + 1),
      cell: (row, column) => cell(app.game, roads[row], column),
    )
    ui.label(guide_line(app.route()))
    warning(app.route(), app.game.caravan())
  })

  if ui.is_pressed(:char('g'), help: "guide") { app.toggle_guide() }
  if ui.is_pressed(:char('p'), help: "provision") { app.provision() }
  if ui.is_pressed(:enter, help: "set out") { app.set_out() }
}

pub fn confirm_departure(edit app: App) {
  ui.dialog("leave", "Leave anyway?", width: :fixed(76), children: () => {
    if app.shortfall_on_road() is some(shortfall) { lender_panel.warning(shortfall) }
    warning(app.route(), app.game.caravan())
    if app.route().outlook(app.game.caravan()) is not :enough {
      ui.text(
        "Each day without water or fodder kills a quarter of your camels, and what they carried is left in the sand."
      )
    }

    if questions.is_agreed(edit app, yes: "leave", no: "stay") { app.depart() }
  })
}

fn cell(game: Game, road: Road, column: Size) {
  report = game.report(road.to)
  match column {
    0 => ui.label(road.to.title)
    1 => ui.label("{road.days}-{game.route(road).longest()}", align: :right)
    2 => ui.label(" {road.danger.name}")
    3 => number_cell(
      Route { road, has_guide: true }.fee(),
      if game.has_guide { styles.plain } else { styles.faint },
    )
    4 => ui.label(
      if report is some(heard) { "{game.day() - heard.day}d old" } else { "unheard" },
      align: :right,
    )
    else => {
      heard = report else return ui.label("")
      ware = wares.goods[column - 5]
      there = heard.economy.market
      is_dearer = game.market().margin(ware, there) is not none
      number_cell(there.stall(ware).bid(ware), if is_dearer { styles.good } else { styles.faint })
    }
  }
}

fn guide_line(route: Route) -> Text {
  if route.has_guide {
    "Your guide takes {route.fee().with_commas()} as you leave, knows the way and dodges most raids."
  } else {
    "You have no guide. You may lose the track, and raiders will find you sooner."
  }
}

pub fn warning_text(route: Route, caravan: Caravan) -> Text {
  lasts = journey.supply_days(caravan).with_noun("day", "days")
  town = route.road.to.title
  match route.outlook(caravan) {
    :enough => "Supplies will last: {lasts}, and {town} is {route.longest()} away at worst."
    :tight =>
      "Supplies may not last: {lasts}, and {town} is {route.road.days} to {route.longest()} away."
    :short => "Supplies WON'T last: {lasts}, and {town} is {route.road.days} away at best."
  }
}

table warning_style(outlook: journey.Outlook) -> Style {
  :enough => styles.good
  :tight  => styles.caution
  :short  => styles.danger
}

pub fn warning(route: Route, caravan: Caravan) {
  ui.label(warning_text(route, caravan), style: warning_style(route.outlook(caravan)))
}
