// Crossing the desert: guides, supplies, hazards, and the warning before departure. The player, the
// rivals and the hired masters all travel through this module.
import bytes { Bytes }
import random { Rng }
import ./atlas { Danger, Road }
import ./calendar { Season }
import ./caravan { Caravan, Refusal, can_trade, has_only_bought, is_fair_exchange }
import ./market { Market }
import ./wares { Count, Cowries, Ware }

// `delay` is the most days that hazards can add to a guided journey. The odds are per thousand
// days.
data Hazards { delay: Int, storm_odds: Int, raid_odds: Int, guide_wage: Int }

table hazards(danger: Danger) -> Hazards {
  :calm  => Hazards { delay: 1, storm_odds: 30, raid_odds: 8, guide_wage: 60 }
  :wild  => Hazards { delay: 2, storm_odds: 50, raid_odds: 20, guide_wage: 90 }
  :harsh => Hazards { delay: 3, storm_odds: 70, raid_odds: 30, guide_wage: 120 }
}

// Without a guide a caravan can also stray, so it needs this many more days in reserve.
const unguided_delay = 3
const stray_odds = 100

// Raiders take one in this many of each trade good.
const raid_share = 4

pub data Route { road: Road, has_guide: Bool }

pub fn Route.fee(self) -> Cowries {
  if @has_guide { @road.days * hazards(@road.danger).guide_wage } else { 0 }
}

// Returns how many days the journey takes with the worst of luck.
pub fn Route.longest(self) -> Count {
  @road.days + hazards(@road.danger).delay + if @has_guide { 0 } else { unguided_delay }
}

// Returns how many days the water and fodder will last. It's 0 for a caravan with no camels.
pub fn supply_days(caravan: Caravan) -> Count {
  camels = caravan.count(:camels)
  if camels == 0 { 0 } else { min(caravan.count(:water), caravan.count(:fodder)) / camels }
}

// The warning before departure. `tight` supplies last only if delays don't outrun them.
pub type Outlook = enough | tight | short

pub fn Route.outlook(self, caravan: Caravan) -> Outlook {
  days = supply_days(caravan)
  if days >= @longest() { :enough } else if days >= @road.days { :tight } else { :short }
}

// Buys water and fodder a day's worth at a time, so that neither crowds out the other, until
// there's enough for the worst of luck. If it fails partway, the caravan keeps what it has bought.
pub fn Route.provision(self, edit caravan: Caravan, edit market: Market) {
  claim is_fair_exchange(old caravan, old market, caravan, market)
  claim has_only_bought(old caravan, old market, caravan, market)
  claim if succeeds { @outlook(caravan) is :enough }
  claim caravan.count(:camels) == (old caravan).count(:camels)

  // It gives up only at a skin or a bundle that's needed and can't be bought.
  claim if fails and caravan.count(:camels) > 0 {
    any ware in wares.supplies {
      caravan.count(ware) < @longest() * caravan.count(:camels)
        and not can_trade(caravan, market, :buy(ware))
    }
  }

  camels = caravan.count(:camels)
  if camels == 0 { fail Refusal.no_camels }
  for days in 0..@longest() {
    invariant is_fair_exchange(old caravan, old market, caravan, market)
    invariant has_only_bought(old caravan, old market, caravan, market)
    invariant caravan.count(:camels) == camels

    // There's enough for the days so far.
    invariant caravan.count(:water) >= days * camels and caravan.count(:fodder) >= days * camels

    top_up(edit caravan, edit market, :water, (days + 1) * camels)
    top_up(edit caravan, edit market, :fodder, (days + 1) * camels)
  }
}

fn top_up(edit caravan: Caravan, edit market: Market, ware: Ware, wanted: Count) {
  while caravan.count(ware) < wanted {
    invariant is_fair_exchange(old caravan, old market, caravan, market)
    invariant has_only_bought(old caravan, old market, caravan, market)

    caravan.trade(edit market, :buy(ware))
  }
}

// What the desert does on one day.
pub type Luck = fair | sandstorm | astray | raiders

pub fn Route.draw_luck(self, season: Season, edit rng: Rng) -> Luck {
  odds = hazards(@road.danger)
  storm = if season is :hot { 2 * odds.storm_odds } else { odds.storm_odds }
  raid = if @has_guide { odds.raid_odds / 3 } else { odds.raid_odds }
  stray = if @has_guide { 0 } else { stray_odds }

  roll = rng.below(1000)
  if roll < storm { return :sandstorm }
  if roll < storm + raid { return :raiders }
  if roll < storm + raid + stray { :astray } else { :fair }
}

// `covered` counts the days of progress, and `delayed` the days that were lost.
pub type Journey {
  pub readonly route: Route,
  pub readonly covered: Count = 0,
  pub readonly delayed: Count = 0,
}

pub Journey is Bytes

// What happened on one day. `luck` is fair if the hazard that was drawn had no effect.
pub data Stage { luck: Luck, camels_lost: Count }

// Pays the guide, if there is one.
pub fn set_out(edit caravan: Caravan, route: Route) -> Journey {
  if caravan.count(:camels) == 0 { fail Refusal.no_camels }
  caravan.pay(route.fee())
  Journey { route }
}

pub fn Journey.days_out(self) -> Count { @covered + @delayed }

pub fn Journey.has_arrived(self) -> Bool { @covered >= @route.road.days }

// Returns how many camels died for want of water or fodder.
fn feed(edit caravan: Caravan) -> Count {
  camels = caravan.count(:camels)
  is_short = caravan.count(:water) < camels or caravan.count(:fodder) < camels
  caravan.lose(:water, min(camels, caravan.count(:water)))
  caravan.lose(:fodder, min(camels, caravan.count(:fodder)))
  if not is_short { return 0 }

  dead = (camels + 3) / 4
  caravan.lose_camels(dead)
  dead
}

// Raiders leave the camels and their supplies, or no warning could promise that those will last.
fn plunder(edit caravan: Caravan) {
  caravan.lose(:salt, caravan.count(:salt) / raid_share)
  caravan.lose(:grain, caravan.count(:grain) / raid_share)
  caravan.lose(:dates, caravan.count(:dates) / raid_share)
  caravan.lose(:cloth, caravan.count(:cloth) / raid_share)
}

// Each camel has had a skin of water and a bundle of fodder. If there weren't enough of either, a
// quarter of them have died, rounded up.
pub spec fn has_been_fed(was: Caravan, now: Caravan) -> Bool {
  camels = was.count(:camels)
  if was.count(:water) < camels or was.count(:fodder) < camels {
    return now.count(:camels) == camels - camels.ceil_div(4)
  }

  now.count(:camels) == camels
    and now.count(:water) == was.count(:water) - camels
    and now.count(:fodder) == was.count(:fodder) - camels
}

// A day has been either covered or lost, and delays haven't passed the worst that was foretold.
pub spec fn is_a_day_on(was: Journey, now: Journey) -> Bool {
  if now.route != was.route { return false }
  if now.delayed == was.delayed { return now.covered == was.covered + 1 }

  now.covered == was.covered
    and now.delayed == was.delayed + 1
    and now.route.road.days + now.delayed <= now.route.longest()
}

pub fn Journey.pass_day(edit self, edit caravan: Caravan, luck: Luck) -> Stage {
  claim has_been_fed(old caravan, caravan) and is_a_day_on(old self, self)
  claim result.camels_lost == (old caravan).count(:camels) - caravan.count(:camels)
  claim caravan.purse == old caravan.purse

  camels_lost = feed(edit caravan)
  if luck is :sandstorm | :astray {
    if @route.road.days + @delayed < @route.longest() {
      @delayed += 1
      return Stage { luck, camels_lost }
    }
  }

  @covered += 1
  if luck is not :raiders { return Stage { luck: :fair, camels_lost } }
  plunder(edit caravan)
  Stage { luck, camels_lost }
}
