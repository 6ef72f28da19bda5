// What each town makes and uses, day by day.
import random { Rng }
import ./atlas { Town }
import ./calendar { Day, days_per_month }
import ./market { Market, Stall }
import ./wares { Count, Ware }

// A town is content with a stock that would last this long.
const months_of_need = 2

// Each day, one unit in this many spoils or goes off with a peddler, which keeps a glut in bounds.
const waste_odds = 90

// An untroubled town has a turn of fortune about once in this many days.
const fortune_odds = 150

// The units of each ware, in Ware's order, that come in during an average month. Small amounts are
// brought by peddlers.
table monthly_output(town: Town) -> [Int; 7] {
  :taoudenni => [360, 35, 22, 10, 1500, 1100, 27]
  :timbuktu  => [90, 260, 45, 60, 4000, 3200, 35]
  :walata    => [55, 130, 32, 24, 2400, 2600, 42]
  :ouadane   => [90, 34, 160, 18, 2200, 2000, 38]
  :sijilmasa => [45, 140, 110, 150, 3400, 2600, 31]
  :tuat      => [40, 50, 290, 32, 3000, 2200, 33]
  :ghadames  => [36, 46, 120, 120, 2800, 2000, 33]
  :ghat      => [30, 38, 130, 28, 2200, 1800, 40]
  :bilma     => [280, 38, 120, 13, 2400, 1400, 28]
  :agadez    => [55, 55, 36, 30, 2400, 2800, 44]
  :kano      => [85, 290, 44, 150, 3800, 4000, 29]
  :gao       => [70, 230, 38, 32, 4000, 3400, 34]
}

// The units of each ware that the town's people would like to use in a month.
table monthly_appetite(town: Town) -> [Int; 7] {
  :taoudenni => [50, 90, 50, 20, 1500, 1500, 20]
  :timbuktu  => [170, 80, 80, 70, 1500, 1500, 20]
  :walata    => [100, 60, 60, 45, 1500, 1500, 20]
  :ouadane   => [40, 80, 40, 35, 1500, 1500, 20]
  :sijilmasa => [70, 90, 70, 45, 1500, 1500, 20]
  :tuat      => [55, 100, 55, 55, 1500, 1500, 20]
  :ghadames  => [60, 80, 60, 35, 1500, 1500, 20]
  :ghat      => [50, 75, 40, 50, 1500, 1500, 20]
  :bilma     => [45, 85, 40, 25, 1500, 1500, 20]
  :agadez    => [80, 80, 65, 55, 1500, 1500, 20]
  :kano      => [160, 80, 85, 45, 1500, 1500, 20]
  :gao       => [120, 65, 70, 60, 1500, 1500, 20]
}

// Returns this month's output as a percentage of the average.
fn seasonal_percent(town: Town, ware: Ware, day: Day) -> Int {
  month = calendar.month(day)
  match ware {
    // The north reaps wheat in spring, and the south reaps millet after the rains.
    :grain if town.north > 240 => if 4 <= month <= 6 { 220 } else { 60 }
    :grain => if 10 <= month <= 12 { 220 } else { 60 }
    :dates => if 8 <= month <= 10 { 220 } else { 60 }
    :salt | :water => if calendar.season(day) is :hot { 60 } else { 120 }
    :fodder => if calendar.season(day) is :wet { 160 } else { 70 }
    :cloth | :camels => 100
  }
}

pub table Turn | output_percent: Int | appetite_percent: Int {
  dearth       | 15                  | 100
  plenty       | 220                 | 100
  demand       | 100                 | 220
}

// A spell of good or bad luck with one ware.
pub data Fortune { turn: Turn, ware: Ware, last_day: Day }

pub fn Fortune.headline(self) -> Str { headline(@turn, @ware) }

table headline(turn: Turn, ware: Ware) -> Str {
  :dearth | :salt  => "salt pits flooded"
  :dearth | :grain => "locusts in the grain"
  :dearth | :dates => "blight on the palms"
  :dearth | _      => "looms stand idle"
  :plenty | :salt  => "a rich new salt seam"
  :plenty | :grain => "a fine grain crop"
  :plenty | :dates => "a heavy date crop"
  :plenty | _      => "looms day and night"
  :demand | :salt  => "herders want salt"
  :demand | :grain => "an army wants grain"
  :demand | :dates => "pilgrims want dates"
  :demand | _      => "a wedding wants cloth"
}

pub data Economy { market: Market, fortune: Fortune? = none }

// Every stall starts with just what the town needs.
pub fn Economy.new(town: Town) -> Economy {
  var market = Market { stalls: [Stall { stock: 0, need: 1 }; 7] }
  for ware in Ware.all {
    need = monthly_appetite(town)[Int(ware)] * months_of_need
    market.stall(ware) = Stall { stock: need, need }
  }

  Economy { market }
}

// Returns whether the town makes more of this than it uses.
pub fn is_export(town: Town, ware: Ware) -> Bool {
  monthly_output(town)[Int(ware)] > monthly_appetite(town)[Int(ware)]
}

// Rounds up or down by chance, so that fractions add up over the days.
fn divide(dividend: Int, divisor: Int, edit rng: Rng) -> Int {
  (dividend + rng.below(divisor)) / divisor
}

fn draw_fortune(town: Town, day: Day, edit rng: Rng) -> Fortune? {
  if rng.below(fortune_odds) > 0 { return none }

  ware = wares.goods[rng.below(wares.goods.size)]
  turn: Turn = if not is_export(town, ware) {
    :demand
  } else if rng.below(2) == 0 {
    :dearth
  } else {
    :plenty
  }

  Fortune { turn, ware, last_day: day + rng.between(40, 80) }
}

// People eat their fill when there's just enough, more in a glut, and less as the stock runs down.
fn daily_use(stall: Stall, edit rng: Rng) -> Count {
  eaten = divide(
    2 * stall.need * stall.stock,
    (stall.stock + stall.need) * months_of_need * days_per_month,
    edit rng,
  )
  wasted = divide(stall.stock, waste_odds, edit rng)
  min(eaten + wasted, stall.stock)
}

pub fn Economy.pass_day(edit self, town: Town, day: Day, edit rng: Rng) {
  if @fortune is some(fortune) and day > fortune.last_day { @fortune = none }
  if @fortune is none { @fortune = draw_fortune(town, day, edit rng) }

  for ware in Ware.all {
    var output = monthly_output(town)[Int(ware)] * seasonal_percent(town, ware, day)
    var appetite = monthly_appetite(town)[Int(ware)]
    if @fortune is some(fortune) and fortune.ware == ware {
      output = output * fortune.turn.output_percent / 100
      appetite = appetite * fortune.turn.appetite_percent / 100
    }

    edit stall = @market.stall(ware)
    stall.need = appetite * months_of_need
    stall.stock -= daily_use(stall, edit rng)
    stall.stock += divide(output, 100 * days_per_month, edit rng)
  }
}
