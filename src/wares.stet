// What can be bought and sold.
import bytes { Bytes }

// Money is counted in cowrie shells.
pub type Cowries = Int where it >= 0
pub type Count = Int where it >= 0

// A ware is worth its `fair_price`, before the brokers' fee, in a town that has just what it needs.
// A camel uses one skin of water and one bundle of fodder for each day on the road.
pub table Ware | title: Str | unit: Str | kilos: Int | fair_price: Int {
  salt         | "Salt"     | "slab"    | 30         | 600
  grain        | "Grain"    | "sack"    | 30         | 400
  dates        | "Dates"    | "basket"  | 25         | 400
  cloth        | "Cloth"    | "bale"    | 20         | 800
  water        | "Water"    | "skin"    | 3          | 18
  fodder       | "Fodder"   | "bundle"  | 2          | 22
  camels       | "Camels"   | "camel"   | 0          | 6000
}

// The wares that are carried for profit.
pub const goods: [Ware; 4] = [:salt, :grain, :dates, :cloth]

// The wares that are used up on the road.
pub const supplies: [Ware; 2] = [:water, :fodder]

// Returns words such as "3 slabs of salt".
pub fn Ware.describe(self, count: Int) -> Text {
  amount = count.with_noun(@unit, "{@unit}s")
  if self is :camels { amount } else { "{amount} of {@name}" }
}

expect Ware.salt.describe(1) == "1 slab of salt"
expect Ware.camels.describe(3) == "3 camels"

// How much there is of each ware.
pub type Tally { counts: [Count; 7] = [0; 7] }

pub Tally is Bytes

pub fn Tally.new() -> Tally { Tally {} }

pub fn Tally.of(self, ware: Ware) -> Count { @counts[Int(ware)] }

pub fn Tally.set(edit self, ware: Ware, count: Count) { @counts[Int(ware)] = count }
