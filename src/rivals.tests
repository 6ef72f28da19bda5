import ./atlas { Road }
import ./economy { Economy }
import ./market { Stall }
import ./news { Report, Word }

fn mine() -> Market {
  var market = Economy.new(:taoudenni).market
  market.stall(:salt).stock = 600
  market
}

// Returns Musa, who has heard that one town is out of salt and that the rest have plenty.
fn musa_hearing_of(wanting: Town) -> Rival {
  var musa = Rival.new(:musa)
  for town in Town.all {
    var economy = Economy.new(town)
    economy.market.stall(:salt).stock = if town == wanting { 0 } else { 300 }
    musa.merchant.news.record_report(town, Report { day: 0, economy })
  }

  musa
}

fn plan_of(rival: Rival) -> Plan? {
  var rng = random.new(1)
  plan(rival.merchant, :taoudenni, mine(), edit rng)
}

test "a rival takes salt to wherever they've heard that it's wanted" {
  town = each(Town.timbuktu, :walata, :tuat)
  chosen = plan_of(musa_hearing_of(town)) else panic("he can afford it")
  expect chosen.route.road.to == town and chosen.purchases.has(:buy(:salt))
}

test "a rival stays away from a town that another is about to flood" {
  var musa = musa_hearing_of(:walata)
  road = Road { from: :ouadane, to: :walata, days: 8, danger: :calm }
  musa.merchant.news.record_rival_departure(:idris, Departure {
    day: 0,
    road,
    cargo: Cargo { ware: :salt, count: 500 },
  })

  expect plan_of(musa)?.route.road.to != :walata
}

test "a rival stays away from a town that a hired master is about to flood" {
  var musa = musa_hearing_of(:walata)
  road = Road { from: :ouadane, to: :walata, days: 8, danger: :calm }
  cargo = Cargo { ware: :salt, count: 500 }
  musa.merchant.news.record_master_word(:ouadane, Word {
    day: 0,
    road,
    activity: :leaving,
    cargo,
    purse: 0,
  })

  expect plan_of(musa)?.route.road.to != :walata
}

test "a rival pays the posted price for each unit, and the guide's fee" {
  var musa = musa_hearing_of(:timbuktu), market = mine(), rng = random.new(1)
  seen = musa.try_to_leave(:taoudenni, edit market, 0, edit rng) else panic("he can afford it")
  var bill = Route { road: seen.road, has_guide: true }.fee()
  for ware in Ware.all {
    bought = musa.merchant.caravan.count(ware) - Rival.new(:musa).merchant.caravan.count(ware)
    stall = mine().stall(ware)
    expect market.stall(ware).stock == stall.stock - bought
    for taken in 0..bought {
      bill += Stall { ..stall, stock: stall.stock - taken }.ask(ware) else panic("it was in stock")
    }
  }

  expect seen.cargo?.ware == :salt and musa.merchant.caravan.purse == starting_purse - bill
}

test "a rival is paid the falling price for a big sale" {
  var musa = Rival.new(:musa), market = mine()
  musa.merchant.caravan.add(:grain, 40)
  expect musa.sell_up(edit market, 0) == Cargo { ware: :grain, count: 40 }
  expect musa.merchant.caravan.purse == starting_purse + mine().stall(:grain).proceeds(:grain, 40)
}

test "a rival waits when the wells are dry" {
  var musa = Rival.new(:musa), market = mine(), rng = random.new(1)
  market.stall(:water).stock = 20
  expect musa.try_to_leave(:taoudenni, edit market, 0, edit rng) is none
  expect musa == Rival.new(:musa)
}

test "a rival who can't afford to feed the herd sells camels, and gets away" {
  var musa = musa_hearing_of(:timbuktu), market = mine(), rng = random.new(1)
  musa.merchant.caravan.pay(starting_purse - 5000)
  expect musa.try_to_leave(:taoudenni, edit market, 0, edit rng) is not none
  expect musa.merchant.caravan.count(:camels) < Name.musa.herd
}

test "a rival who can't afford a guide takes supplies for the longer journey" {
  var musa = musa_hearing_of(:timbuktu), market = mine(), rng = random.new(1)
  musa.merchant.caravan = Caravan.new(800, 1)
  expect musa.try_to_leave(:taoudenni, edit market, 0, edit rng)?.road.to == :timbuktu
  expect musa.merchant.position is :on_road(trip) and not trip.route.has_guide
  expect (musa.merchant.caravan.count(:water), musa.merchant.caravan.count(:fodder)) == (14, 14)
}

test "however poor the rival or dry the wells, they leave only with enough for the worst days" (
  purse: u16,
  herd: u8,
  carried: [u8; 2],
  stocks: [u8; 2],
  wanting: Town,
) {
  var musa = musa_hearing_of(wanting), market = mine(), rng = random.new(1)
  musa.merchant.caravan = Caravan.new(300 + purse % 6000, 1 + herd % 4)
  for at, ware in wares.supplies {
    musa.merchant.caravan.add(ware, carried[at] % 20)
    market.stall(ware).stock = 255 - stocks[at]
  }

  _ = musa.try_to_leave(:taoudenni, edit market, 0, edit rng)
  if musa.merchant.position is :on_road(trip) {
    needed = trip.route.longest() * musa.merchant.caravan.count(:camels)
    expect needed > 0 and wares.supplies.all(ware => musa.merchant.caravan.count(ware) >= needed)
  }
}
