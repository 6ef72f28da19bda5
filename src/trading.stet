// How rivals and hired masters trade: they load by what they've heard, sell it all, and rest.
import ./atlas { Town }
import ./calendar { Day }
import ./caravan { Caravan, Trade, has_only_bought, has_only_sold, is_fair_exchange }
import ./market { Market }
import ./news { Cargo, News, Departure }
import ./rivals
import ./wares { Ware }

// They leave a town this many days after they reach it, if they can.
pub const days_of_rest = 2

// Returns the stalls that a merchant expects to find in a town: as they were last reported, plus
// any cargo that's known to have been on its way there since.
fn expected_market(heard: News, town: Town) -> Market? {
  report = try heard.about(town)
  var market = report.economy.market
  for name in rivals.Name.all {
    allow_for(heard.rival_departure(name), town, report.day, edit market)
  }

  for home in Town.all {
    allow_for(heard.master_word(home)?.departure(), town, report.day, edit market)
  }

  market
}

fn allow_for(departure: Departure?, town: Town, reported: Day, edit market: Market) {
  seen = departure else return
  if seen.road.to == town and seen.due() > reported and seen.cargo is some(cargo) {
    market.stall(cargo.ware).stock += cargo.count
  }
}

// Returns the good whose next unit earns the most for its weight, if any earns anything.
fn best_buy(here: Market, there: Market) -> Ware? {
  var best: Ware? = none, best_gain = 0
  for ware in wares.goods {
    margin = here.margin(ware, there) else continue
    gain = margin * 100 / ware.kilos
    if gain > best_gain { (best, best_gain) = (ware, gain) }
  }

  best
}

// None of these is a sale, or is of a camel.
pub spec fn buys_only_a_load(trades: [Trade]) -> Bool {
  every trade in trades { trade is :buy(ware) and ware is not :camels }
}

pub data Loading { purchases: List<Trade> = [], expected_proceeds: Int = 0 }

// Buys goods for as long as the next unit should sell for more in `town`, by what's been heard.
pub fn load_goods(edit caravan: Caravan, edit here: Market, heard: News, town: Town) -> Loading {
  claim is_fair_exchange(old caravan, old here, caravan, here)
  claim has_only_bought(old caravan, old here, caravan, here)
  claim buys_only_a_load(result.purchases)
  claim every ware in [Ware.water, :fodder, :camels] {
    caravan.count(ware) == (old caravan).count(ware)
  }

  var loading = Loading {}

  // Nobody takes cargo to a town that they've heard nothing of.
  var there = expected_market(heard, town) else return loading
  while best_buy(here, there) is some(ware) {
    invariant has_only_bought(old caravan, old here, caravan, here)

    caravan.trade(edit here, :buy(ware)) catch _ { break }
    loading.purchases.push(:buy(ware))
    loading.expected_proceeds += there.stall(ware).bid(ware)
    there.stall(ware).stock += 1
  }

  loading
}

// Returns the good that there's most of in the load.
pub fn main_cargo(caravan: Caravan) -> Cargo? {
  ware = try wares.goods.max_by(good => caravan.count(good))
  if caravan.count(ware) == 0 { none } else { Cargo { ware, count: caravan.count(ware) } }
}

pub fn sell_goods(edit caravan: Caravan, edit market: Market) {
  claim is_fair_exchange(old caravan, old market, caravan, market)
  claim has_only_sold(old caravan, old market, caravan, market)
  claim every ware in [Ware.water, :fodder, :camels] {
    caravan.count(ware) == (old caravan).count(ware)
  }

  var sales = List<Trade>()
  for ware in wares.goods {
    invariant every sale in sales {
      sale is :sell(good) and good is :salt | :grain | :dates | :cloth
    }

    sales.grow_by(caravan.count(ware), :sell(ware))
  }

  caravan.trade_all(edit market, sales)
}
