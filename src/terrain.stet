// What the land looks like. It's scenery, and has no effect on the game.
import ./atlas { Point, Town }

pub table Terrain | marks: Str    | ink: u8 | paper: u8 {
  sea             | "~        "   | 74      | 31
  plain           | " "           | 180     | 223
  dunes           | "~~  "        | 178     | 222
  mountains       | "^^^ "        | 94      | 180
  grassland       | ",\"        " | 101     | 187
}

// An oval, with its half width and half height.
data Region { terrain: Terrain, east: Int, north: Int, width: Int, height: Int }

const regions = [
  Region { terrain: :sea, east: 145, north: 132, width: 10, height: 9 },  // Lake Chad
  Region { terrain: :sea, east: 150, north: 345, width: 48, height: 22 },  // the Gulf of Sirte
  Region { terrain: :mountains, east: -72, north: 315, width: 20, height: 11 },  // the High Atlas
  // the Saharan Atlas
  Region { terrain: :mountains, east: -10, north: 333, width: 50, height: 10 },
  Region { terrain: :mountains, east: 56, north: 232, width: 23, height: 17 },   // Hoggar
  Region { terrain: :mountains, east: 84, north: 192, width: 12, height: 14 },   // Aïr
  Region { terrain: :mountains, east: 20, north: 196, width: 12, height: 11 },   // Ifoghas
  Region { terrain: :mountains, east: 172, north: 215, width: 20, height: 20 },  // Tibesti
  Region { terrain: :dunes, east: -32, north: 258, width: 34, height: 20 },      // Erg Chech
  Region { terrain: :dunes, east: -75, north: 205, width: 34, height: 17 },      // El Djouf
  Region { terrain: :dunes, east: 45, north: 306, width: 42, height: 15 },       // the Great Ergs
  Region { terrain: :dunes, east: 112, north: 178, width: 24, height: 16 },      // Ténéré
  Region { terrain: :dunes, east: 136, north: 256, width: 24, height: 15 },      // Murzuq
]

pub const niger_river = [
  Point { east: -85, north: 112 },
  Point { east: -48, north: 142 },
  Point { east: -30, north: 166 },
  Point { east: -8, north: 168 },
  Point { east: 5, north: 158 },
  Point { east: 38, north: 112 },
]

// The grassland of the Sahel lies south of this.
const desert_edge = 152

fn Region.covers(self, point: Point) -> Bool {
  across = (point.east - @east) * @height
  up = (point.north - @north) * @width
  across * across + up * up <= (@width * @height).pow(2)
}

// Returns how far east the Atlantic reaches.
fn coast(north: Int) -> Int {
  if north < 210 { -164 } else { -164 + (north - 210) * 2 / 3 }
}

pub fn at(point: Point) -> Terrain {
  if point.east < coast(point.north) { return :sea }
  if regions.first_where(region => region.covers(point)) is some(found) { return found.terrain }
  if point.north < desert_edge { :grassland } else { :plain }
}

expect Town.all.all(town => at(town.point()) is not :sea)
