// Draws the Sahara, stretched to the size of the terminal.
import random
import extra/tui { Frame, Style }
import ./atlas { Point, Road, Town }
import ./terrain

// The edges of the map, in tenths of a degree.
const west = -180
const east = 175
const north = 335
const south = 110

// These are among the terminal's 256 numbered colors.
const river_ink: u8 = 32
const road_ink: u8 = 95
const town_ink: u8 = 16
const player_ink: u8 = 124
const branch_ink: u8 = 28
const rival_ink: u8 = 25
const caravan_ink: u8 = 90

// What the map shows besides the land. `road` is one to highlight.
pub data Scene {
  player: Point,
  road: Road? = none,
  rivals: List<Marker> = [],
  caravans: List<Point> = [],
  branches: List<Town> = [],
}

pub data Marker { initial: Text, point: Point }

// The whole map's size in cells. `top` is its first visible row, since a panel may cover part.
data Sheet { columns: Int, rows: Int, top: Int = 0 }

fn Sheet.cell(self, point: Point) -> (Int, Int) {
  column = (point.east - west) * @columns / (east - west)
  row = (north - point.north) * @rows / (north - south)
  (column, row - @top)
}

// Returns the point in the middle of a cell.
fn Sheet.point(self, column: Int, row: Int) -> Point {
  Point {
    east: west + (2 * column + 1) * (east - west) / (2 * @columns),
    north: north - (2 * (row + @top) + 1) * (north - south) / (2 * @rows),
  }
}

// Returns the point that's this many days along a road.
pub fn along(road: Road, days: Int) -> Point {
  Point {
    east: road.from.east + (road.to.east - road.from.east) * days / road.days,
    north: road.from.north + (road.to.north - road.from.north) * days / road.days,
  }
}

// Writes over the land, and keeps its color behind the text.
fn Sheet.write(self, edit frame: Frame, cell: (Int, Int), text: Str, ink: u8, bold: Bool = false) {
  (left, row) = cell
  for offset, char in text.char_list() {
    paper = terrain.at(@point(left + offset, row)).paper
    style = Style { color: :numbered(ink), background: :numbered(paper), bold }
    frame.put(left + offset, row, "{char}", style)
  }
}

fn Sheet.line(self, edit frame: Frame, from: Point, to: Point, mark: Str, ink: u8) {
  (from_column, from_row) = @cell(from)
  (to_column, to_row) = @cell(to)
  steps = max(max((to_column - from_column).abs(), (to_row - from_row).abs()), 1)
  for step in 0..=steps {
    column = from_column + rounded((to_column - from_column) * step, steps)
    row = from_row + rounded((to_row - from_row) * step, steps)
    @write(edit frame, (column, row), mark, ink)
  }
}

fn rounded(dividend: Int, divisor: Int) -> Int { (2 * dividend + divisor).floor_div(2 * divisor) }

fn Sheet.draw_land(self, edit frame: Frame) {
  for row in 0..frame.rows {
    // Seeding by the row keeps each dune in its place from one frame to the next.
    var rng = random.new(row + @top)
    for column in 0..frame.columns {
      land = terrain.at(@point(column, row))
      mark = rng.below(1000) % land.marks.size
      style = Style { color: :numbered(land.ink), background: :numbered(land.paper) }
      frame.put(column, row, land.marks[mark..mark + 1], style)
    }
  }

  for bend in 1..terrain.niger_river.size {
    @line(edit frame, terrain.niger_river[bend - 1], terrain.niger_river[bend], "≈", river_ink)
  }
}

// Returns where a town's name starts, from its mark, to keep it clear of roads and other names.
table label_offset(town: Town) -> (Int, Int) {
  :walata or :ouadane or :sijilmasa or :taoudenni => (-1 - town.title.size, 0)
  :timbuktu       => (-6, 1)
  :tuat           => (0, -1)
  :agadez or :gao => (2, 1)
  else            => (2, 0)
}

fn Sheet.draw_town(self, edit frame: Frame, town: Town) {
  (column, row) = @cell(town.point())
  (across, down) = label_offset(town)
  @write(edit frame, (column, row), "●", town_ink)
  @write(edit frame, (column + across, row + down), town.title, town_ink, bold: true)
}

fn badge(edit frame: Frame, cell: (Int, Int), mark: Str, paper: u8) {
  (column, row) = cell
  frame.put(column, row, mark, Style {
    color: :numbered(231),
    background: :numbered(paper),
    bold: true,
  })
}

// Returns whether a town, its name or a merchant's badge is in this cell.
fn Sheet.is_marked(self, cell: (Int, Int), scene: Scene) -> Bool {
  if cell == @cell(scene.player) or scene.rivals.any(rival => cell == @cell(rival.point)) {
    return true
  }

  Town.all.any(town => {
    (column, row) = @cell(town.point())
    (across, down) = label_offset(town)
    cell == (column, row)
      or (cell.1 == row + down and 0 <= cell.0 - column - across < town.title.size)
  })
}

// The cells around a point, nearest first.
const steps_aside: [(Int, Int); 15] = [
  (0, 0),
  (1, 0),
  (-1, 0),
  (2, 0),
  (-2, 0),
  (0, -1),
  (0, 1),
  (1, -1),
  (-1, -1),
  (1, 1),
  (-1, 1),
  (2, -1),
  (-2, -1),
  (2, 1),
  (-2, 1),
]

// Each caravan takes the nearest free cell, so that it neither hides nor is hidden by anything.
fn Sheet.draw_caravans(self, edit frame: Frame, scene: Scene) {
  var taken = List<(Int, Int)>()
  for point in scene.caravans {
    (column, row) = @cell(point)
    nearby = steps_aside.map(((across, down)) => (column + across, row + down))
    free = nearby.first_where(
      cell => 0 <= cell.1 + @top < @rows and not taken.has(cell) and not @is_marked(cell, scene)
    )
    cell = free else (column, row)
    taken.push(cell)
    badge(edit frame, cell, "&", caravan_ink)
  }
}

// Centers the view on the road or the player, but never so that the player is out of sight.
fn top_row(sheet: Sheet, scene: Scene, visible_rows: Int) -> Int {
  player = sheet.cell(scene.player).1
  goal = if scene.road is some(road) { sheet.cell(road.to.point()).1 } else { player }
  centered = (player + goal + 1 - visible_rows) / 2
  centered.clamp(player - visible_rows + 1, player).clamp(0, sheet.rows - visible_rows)
}

// Draws as much of a map `full_rows` high as fits in the frame.
pub fn draw(edit frame: Frame, scene: Scene, full_rows: Int) {
  if frame.columns == 0 or frame.rows == 0 { return }

  var sheet = Sheet { columns: frame.columns, rows: max(full_rows, frame.rows) }
  sheet.top = top_row(sheet, scene, frame.rows)

  sheet.draw_land(edit frame)
  for road in atlas.roads {
    sheet.line(edit frame, road.from.point(), road.to.point(), "·", road_ink)
  }

  if scene.road is some(road) {
    sheet.line(edit frame, road.from.point(), road.to.point(), "•", player_ink)
  }

  for rival in scene.rivals {
    badge(edit frame, sheet.cell(rival.point), rival.initial, rival_ink)
  }

  for town in Town.all { sheet.draw_town(edit frame, town) }
  for town in scene.branches { badge(edit frame, sheet.cell(town.point()), "⌂", branch_ink) }
  sheet.draw_caravans(edit frame, scene)
  badge(edit frame, sheet.cell(scene.player), "@", player_ink)
}
