// The rows at the top of the screen: the place, the date, the money and the load.
import extra/term_ui as ui
import extra/tui { Style }
import ./calendar
import ./caravan { Caravan }
import ./debt
import ./game { Game }
import ./wares { Ware }

const bar = Style { color: :numbered(230), background: :numbered(94) }
const bold = Style { ..bar, bold: true }

const margin = 1
const gap = 2

data Field { text: Text, style: Style = bar }

pub fn show(game: Game, columns: Size) {
  ui.column(padding: (margin, 0), style: bar, () => {
    line(place_and_date(game), money(game), columns)
    line(load(game.caravan()), reserves(game.caravan()), columns)
  })
}

// Takes a second row if the two sides don't fit on one, so that no number is cut off.
fn line(left: [Field], right: [Field], columns: Size) {
  if width(left) + width(right) + 2 * margin <= columns { return row(left, right) }
  row(left, [])
  row([], right)
}

// This includes the gap between these fields and the spacer.
fn width(fields: [Field]) -> Int { fields.sum(field => tui.display_width(field.text) + gap) }

fn row(left: [Field], right: [Field]) {
  ui.row(gap: gap, () => {
    for field in left { ui.label(field.text, style: field.style) }
    ui.spacer()
    for field in right { ui.label(field.text, style: field.style) }
  })
}

fn place_and_date(game: Game) -> List<Field> {
  place: Text = match game.world.player.position {
    :in_town(town) => town.title
    :on_road(trip) => "To {trip.route.road.to.title}, {trip.route.road.days - trip.covered}d"
  }

  date = "{calendar.date(game.day())}, {calendar.season(game.day()).title}"
  [Field { text: place, style: bold }, Field { text: date }]
}

fn money(game: Game) -> List<Field> {
  purse = Field { text: "{game.caravan().purse.with_commas()} cowries", style: bold }
  if game.debt.owed == 0 { return [purse] }

  style = Style { ..bar, reverse: game.debt.owed >= debt.warning_level }
  [Field { text: "owe {game.debt.owed.with_commas()}", style }, purse]
}

fn load(caravan: Caravan) -> List<Field> {
  var fields: List<Field> = [Field { text: Ware.camels.describe(caravan.count(:camels)) }]
  for ware in wares.goods {
    if caravan.count(ware) > 0 {
      fields.push(Field { text: "{caravan.count(ware)} {ware.name}" })
    }
  }

  fields
}

fn reserves(caravan: Caravan) -> List<Field> {
  [
    Field { text: "water {days_of(caravan, :water)}d" },
    Field { text: "fodder {days_of(caravan, :fodder)}d" },
    Field { text: "room {caravan.room()}kg" },
  ]
}

fn days_of(caravan: Caravan, supply: Ware) -> Int {
  camels = caravan.count(:camels)
  if camels == 0 { 0 } else { caravan.count(supply) / camels }
}
