// The towns of the Sahara, and the roads between them.

// A place on the map, in tenths of a degree.
pub data Point { east: Int, north: Int }

pub table Town | title: Str  | east: Int | north: Int {
  taoudenni    | "Taoudenni" | -40       | 227
  timbuktu     | "Timbuktu"  | -30       | 168
  walata       | "Walata"    | -75       | 173
  ouadane      | "Ouadane"   | -116      | 209
  sijilmasa    | "Sijilmasa" | -43       | 313
  tuat         | "Tuat"      | 3         | 275
  ghadames     | "Ghadames"  | 95        | 301
  ghat         | "Ghat"      | 102       | 250
  bilma        | "Bilma"     | 129       | 190
  agadez       | "Agadez"    | 80        | 170
  kano         | "Kano"      | 85        | 120
  gao          | "Gao"       | 5         | 158
}

pub fn Town.point(self) -> Point { Point { east: @east, north: @north } }

pub type Danger = calm | wild | harsh
pub type RoadDays = Int where 1 <= it <= 20

// A road in one direction. `days` is how long it takes when nothing goes wrong.
pub data Road { from: Town, to: Town, days: RoadDays, danger: Danger }

// Each of these can be traveled both ways.
pub const roads = [
  Road { from: :taoudenni, to: :timbuktu, days: 9, danger: :wild },
  Road { from: :taoudenni, to: :walata, days: 10, danger: :wild },
  Road { from: :taoudenni, to: :ouadane, days: 11, danger: :wild },
  Road { from: :taoudenni, to: :sijilmasa, days: 14, danger: :harsh },
  Road { from: :taoudenni, to: :tuat, days: 10, danger: :wild },
  Road { from: :timbuktu, to: :walata, days: 5, danger: :calm },
  Road { from: :timbuktu, to: :gao, days: 5, danger: :calm },
  Road { from: :walata, to: :ouadane, days: 8, danger: :calm },
  Road { from: :ouadane, to: :sijilmasa, days: 16, danger: :wild },
  Road { from: :sijilmasa, to: :tuat, days: 8, danger: :calm },
  Road { from: :tuat, to: :ghadames, days: 11, danger: :calm },
  Road { from: :tuat, to: :ghat, days: 12, danger: :wild },
  Road { from: :tuat, to: :gao, days: 15, danger: :harsh },
  Road { from: :ghadames, to: :ghat, days: 7, danger: :calm },
  Road { from: :ghat, to: :bilma, days: 10, danger: :wild },
  Road { from: :ghat, to: :agadez, days: 12, danger: :harsh },
  Road { from: :bilma, to: :agadez, days: 8, danger: :harsh },
  Road { from: :agadez, to: :kano, days: 7, danger: :calm },
  Road { from: :agadez, to: :gao, days: 10, danger: :wild },
  Road { from: :kano, to: :gao, days: 12, danger: :calm },
]

pub fn Road.reversed(self) -> Road { Road { ..self, from: @to, to: @from } }

// Returns the roads that lead out of this town.
pub fn Town.roads(self) -> List<Road> {
  claim every road in result { road.from == self and is_no_shortcut(road) }

  prove every road in roads { is_no_shortcut(road) and is_no_shortcut(road.reversed()) } by {
    prove every at in 0..roads.size {
      is_no_shortcut(roads[at]) and is_no_shortcut(roads[at].reversed())
    } by {
      road_is_no_shortcut(at)
    }
  }

  roads.filter(road => road.from == self)
    + roads.filter(road => road.to == self).map(road => road.reversed())
}

// The days that the quickest way between each two towns takes. Only claims and tests use these.
const distances = find_distances()

fn find_distances() -> [[Int; 12]; 12] {
  var days = [[roads.sum(road => road.days); 12]; 12]
  for at, edit row in days {
    row[at] = 0
    for _ in Town.all {
      for road in roads {
        row[Int(road.to)] = min(row[Int(road.to)], row[Int(road.from)] + road.days)
        row[Int(road.from)] = min(row[Int(road.from)], row[Int(road.to)] + road.days)
      }
    }
  }

  days
}

pub fn distance(from: Town, to: Town) -> Int {
  claim if from == to { result == 0 } else { result > 0 }

  distances[Int(from)][Int(to)]
}

// Nobody gets anywhere by this road sooner than the roads on the map allow.
pub spec fn is_no_shortcut(road: Road) -> Bool {
  every town: Town {
    distance(town, road.to) <= distance(town, road.from) + road.days
  }
}

proof fn road_is_no_shortcut(at: Int) {
  require 0 <= at < roads.size

  claim is_no_shortcut(roads[at]) and is_no_shortcut(roads[at].reversed()) by { cases at }
}
