// The rival merchants, and how they decide where to go.
import random { Rng }
import ./atlas { Town, is_no_shortcut }
import ./calendar { Day }
import ./caravan { Caravan, Trade, is_fair_exchange }
import ./journey { Route }
import ./market { Market, payment }
import ./merchant { Merchant, guide_fee }
import ./news { Cargo, News, Departure }
import ./trading { buys_only_a_load, days_of_rest, load_goods, main_cargo, sell_goods }
import ./wares { Count, Ware }

// `herd` is how many camels they like to keep.
pub table Name | title: Str | home: Town | herd: Count {
  musa         | "Musa"     | :taoudenni | 15
  zaynab       | "Zaynab"   | :sijilmasa | 17
  idris        | "Idris"    | :bilma     | 14
  fatima       | "Fatima"   | :ghadames  | 13
  bakary       | "Bakary"   | :timbuktu  | 16
  yusuf        | "Yusuf"    | :tuat      | 12
  hadiza       | "Hadiza"   | :kano      | 15
}

const starting_purse = 60_000

// Cowries for each camel. A rival buys another with this much, and sells one with too little to
// feed the herd on a long road and load it.
const comfortable_purse = 5000
const desperate_purse = 2000

// They stay in town until `ready`.
pub data Rival { name: Name, merchant: Merchant, ready: Day = 0 }

pub fn Rival.new(name: Name) -> Rival {
  caravan = Caravan.new(starting_purse, name.herd)
  Rival { name, merchant: Merchant { caravan, position: :in_town(name.home) } }
}

// What to buy here, and where to take it.
pub data Plan { route: Route, purchases: List<Trade>, expected_profit: Int }

// What's carried and what's to be bought make enough for the worst of luck on this route.
spec fn buys_enough(start: Caravan, purchases: [Trade], route: Route) -> Bool {
  needed = route.longest() * start.count(:camels)
  start.count(:water) + purchases.count(trade => trade == :buy(:water)) >= needed
    and start.count(:fodder) + purchases.count(trade => trade == :buy(:fodder)) >= needed
}

// Tries a trip out on copies of the caravan and the market. It returns none if the rival couldn't
// set out with enough supplies.
fn plan_trip(start: Caravan, market: Market, heard: News, route: Route) -> Plan? {
  claim if result is some(trip) {
    trip.route == route
      and buys_enough(start, trip.purchases, route)
      and buys_only_a_load(trip.purchases)
  }

  var caravan = copy start, here = copy market, purchases = List<Trade>()
  _ = journey.set_out(edit caravan, route) catch _ { return none }
  route.provision(edit caravan, edit here) catch _ { return none }
  prove every ware in wares.supplies {
    caravan.count(ware) >= route.longest() * start.count(:camels)
  }

  for ware in wares.supplies {
    purchases.grow_by(caravan.count(ware) - start.count(ware), :buy(ware))
  }

  loading = load_goods(edit caravan, edit here, heard, route.road.to)
  purchases.extend(loading.purchases)
  Plan {
    route,
    purchases,
    expected_profit: caravan.purse + loading.expected_proceeds - start.purse,
  }
}

// Chooses the trip that promises most for each day, give or take a hunch. This sees only the market
// at hand and what the merchant has heard, and can change neither.
pub fn plan(trader: Merchant, town: Town, market: Market, edit rng: Rng) -> Plan? {
  claim if result is some(chosen) {
    chosen.route.road.from == town
      and is_no_shortcut(chosen.route.road)
      and buys_enough(trader.caravan, chosen.purchases, chosen.route)
      and buys_only_a_load(chosen.purchases)
  }

  var best: Plan? = none, best_score = Int.min_value()
  for road in town.roads() {
    trip = plan_trip(trader.caravan, market, trader.news, Route { road, has_guide: true })
      else plan_trip(trader.caravan, market, trader.news, Route { road, has_guide: false })
      else continue
    score = trip.expected_profit * rng.between(75, 125) / road.days
    if score > best_score { (best, best_score) = (trip, score) }
  }

  best
}

// Sells all of the goods on the day of arrival, and returns the bulk of them.
pub fn Rival.sell_up(edit self, edit market: Market, day: Day) -> Cargo? {
  claim is_fair_exchange(old @merchant.caravan, old market, @merchant.caravan, market)
  claim @merchant.caravan.purse == old @merchant.caravan.purse + payment(old market, market)
  claim every ware in [Ware.water, :fodder, :camels] {
    @merchant.caravan.count(ware) == (old @merchant.caravan).count(ware)
  }

  cargo = main_cargo(@merchant.caravan)
  sell_goods(edit @merchant.caravan, edit market)
  @ready = day + days_of_rest
  cargo
}

fn Rival.herd_trades(self) -> List<Trade> {
  caravan = @merchant.caravan
  camels = caravan.count(:camels)
  if caravan.purse >= comfortable_purse * camels and camels < @name.herd { return [:buy(:camels)] }

  if caravan.purse < desperate_purse * camels and camels > 1 { return [:sell(:camels)] }
  []
}

// Loads up and leaves, if the rival has rested and can afford to.
pub fn Rival.try_to_leave(
  edit self,
  town: Town,
  edit market: Market,
  day: Day,
  edit rng: Rng,
) -> Departure? {
  claim is_fair_exchange(old @merchant.caravan, old market, @merchant.caravan, market)
  claim @merchant.caravan.purse
    == old @merchant.caravan.purse
      + payment(old market, market)
      - guide_fee(old @merchant, @merchant)
  claim @merchant.news == old @merchant.news
  claim if result is some(seen) {
    seen.day == day
      and seen.road.from == town
      and is_no_shortcut(seen.road)
      and @merchant.position is :on_road(trip)
      and trip.route.road == seen.road
      and trip.covered == 0
  } else {
    @merchant.position == old @merchant.position
  }

  if day < @ready { return none }

  @merchant.caravan.trade_all(edit market, @herd_trades())
  chosen = try plan(@merchant, town, market, edit rng)
  @merchant.caravan.trade_all(edit market, chosen.purchases)
  @merchant.depart(chosen.route) catch _ { panic("the plan left enough for the guide") }
  Departure { day, road: chosen.route.road, cargo: main_cargo(@merchant.caravan) }
}
