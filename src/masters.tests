import ./economy { Economy }
import ./market { Stall }
import ./news { Cargo, Report }
import ./wares { Ware }

pub const gao_to_timbuktu = Road { from: :gao, to: :timbuktu, days: 5, danger: :calm }

// Returns a market whose only good is this much grain.
pub fn grain_market(stock: Int, need: Int) -> Market {
  var market = Economy.new(:gao).market
  for ware in wares.goods { market.stall(ware).stock = 0 }
  market.stall(:grain) = Stall { stock, need }
  market.stall(:water) = Stall { stock: 4000, need: 3000 }
  market.stall(:fodder) = Stall { stock: 3400, need: 3000 }
  market
}

const gao = grain_market(300, 130)

// Returns a master who was fitted out in Gao on day 0, having heard of Timbuktu's stock of grain.
pub fn master_with(purse: Cowries, grain_heard_of: Int = 100) -> Master {
  var heard = News.new()
  heard.record_report(:timbuktu, Report {
    day: 0,
    economy: Economy { market: grain_market(grain_heard_of, 160) },
  })

  Master.new(gao_to_timbuktu, Caravan.new(purse, 5), heard, 0)
}

fn Master.count(self, ware: Ware) -> Int { @merchant.caravan.count(ware) }

// Returns a master with a float of 20,000, who has just reached a town.
fn master_in(town: Town, purse: Cowries, grain: Int = 0) -> Master {
  var master = master_with(20_000)
  master.merchant.caravan = Caravan.new(purse, 5)
  master.merchant.caravan.add(:grain, grain)
  master.merchant.position = :in_town(town)
  master
}

fn holding_steward() -> Steward {
  var keeper = Steward.new()
  keeper.toggle_hold()
  keeper
}

test "a master pays his fees, buys supplies, and loads by what he's heard" {
  (heard_of, grain, purse) = each((100, 28, 11_743), (290, 16, 14_615), (330, 0, 18_290))
  var master = master_with(20_000, heard_of), market = gao
  expect master.spend_day_in(:gao, edit market, Steward.new(), 0) is none

  cargo = if grain > 0 { some(Cargo { ware: :grain, count: grain }) } else { none }
  expect master.spend_day_in(:gao, edit market, Steward.new(), 1)
    == Word { day: 1, road: gao_to_timbuktu, activity: :leaving, cargo, purse, first_ready: 1 }
  expect master.merchant.position is :on_road(trip) and trip.route.has_guide
  expect Ware.all.map(ware => master.count(ware)) == [0, grain, 0, 0, 30, 30, 5]
  expect master.merchant.caravan.purse == purse and market.stall(:grain).stock == 300 - grain
}

test "a master who has heard nothing of the other end leaves with only supplies" {
  var master = master_with(20_000), market = gao
  master.merchant.news = News.new()
  expect master.spend_day_in(:gao, edit market, Steward.new(), 1)?.purse == 18_290
}

test "away from home, he sells everything, keeps the money, and leaves two days later" {
  var master = master_in(:timbuktu, 11_743, grain: 28), market = grain_market(140, 160)

  // This is the steward of another branch, whose order isn't for him.
  var keeper = holding_steward()
  expect market.stall(:grain).bid(:grain) == 414
  master.arrive(:timbuktu, edit market, edit keeper, 7)
  expect master.merchant.caravan.purse == 22_666 and market.stall(:grain).bid(:grain) == 367
  expect master.count(:grain) == 0 and keeper == holding_steward()

  for day in 7..9 {
    expect master.spend_day_in(:timbuktu, edit market, keeper, day) is none
  }

  word = master.spend_day_in(:timbuktu, edit market, keeper, 9) else panic("he has rested")
  expect word.activity == :leaving and word.road == gao_to_timbuktu.reversed()
}

test "he leaves with just the fees and the supplies, and with a cowrie less he waits" {
  var master = master_with(1710), market = gao
  expect master.spend_day_in(:gao, edit market, Steward.new(), 1)?.activity == :leaving
  expect Ware.all.map(ware => master.count(ware)) == [0, 0, 0, 0, 30, 30, 5]
  expect master.merchant.caravan.purse == 0

  var poorer = master_with(each(1709, 600, 599, 299, 0)), untouched = gao
  before = copy poorer
  expect poorer.spend_day_in(:gao, edit untouched, Steward.new(), 1)?.activity == :waiting
  expect poorer == before and untouched == gao
}

test "he waits while the town is short of a supply, and leaves on the day that it isn't" {
  var master = master_with(20_000), market = gao
  ware = each(wares.supplies)
  market.stall(ware).stock = 29
  before = copy market
  expect master.spend_day_in(:gao, edit market, Steward.new(), 1)?.activity == :waiting
  expect master == master_with(20_000) and market == before

  market.stall(ware).stock = 30
  expect master.spend_day_in(:gao, edit market, Steward.new(), 2)?.activity == :leaving
}

test "at home, he hands over what he has above his float once he's sold" {
  (purse, left) = each((26_500, 6500), (20_001, 1), (20_000, 0), (18_000, 0))
  var master = master_in(:gao, purse - gao.stall(:grain).proceeds(:grain, 10), grain: 10)
  var market = gao, keeper = Steward.new()
  master.arrive(:gao, edit market, edit keeper, 14)
  expect master.merchant.caravan.purse == purse - left
  expect (keeper.takings, keeper.handed_over) == (left, left)
}

test "a held master stays, and leaves the day after that's lifted, once he has rested" {
  var master = master_in(:gao, 20_000), market = gao, keeper = holding_steward()
  master.arrive(:gao, edit market, edit keeper, 14)
  (lifted, leaves) = each((14, 16), (15, 16), (21, 22))
  for day in 14..=lifted {
    expect master.spend_day_in(:gao, edit market, keeper, day)?.activity == :held
  }

  keeper.toggle_hold()
  expect master.word(:gao, keeper, lifted).activity == :resting and market == gao
  for day in lifted + 1..leaves {
    expect master.spend_day_in(:gao, edit market, keeper, day) is none
  }

  expect master.spend_day_in(:gao, edit market, keeper, leaves)?.activity == :leaving
}

test "a master allows for another's cargo, unless his news of the town is from after it was due" {
  (left_on, grain) = each((0, 28), (1, 16))
  var master = master_with(20_000), market = gao
  master.merchant.news.record_report(:timbuktu, Report {
    day: 5,
    economy: Economy { market: grain_market(100, 160) },
  })

  master.merchant.news.record_master_word(:walata, Word {
    day: left_on,
    road: Road { ..gao_to_timbuktu, from: :walata },
    activity: :leaving,
    cargo: Cargo { ware: :grain, count: 190 },
    purse: 0,
  })

  expect master.spend_day_in(:gao, edit market, Steward.new(), 6)?.cargo?.count == grain
}

test "word tells one stay from the next, in the same town and with the same purse" {
  var master = master_with(1000), market = gao, keeper = Steward.new()
  first = master.spend_day_in(:gao, edit market, keeper, 1) else panic("he waits")
  _ = master.spend_day_in(:gao, edit market, holding_steward(), 2)
  after_hold = master.spend_day_in(:gao, edit market, keeper, 3) else panic("he waits")
  expect not first.is_of_later_stay(first) and not after_hold.is_of_later_stay(first)

  master.arrive(:gao, edit market, edit keeper, 20)
  next = master.spend_day_in(:gao, edit market, keeper, 22) else panic("he waits")
  expect next.is_of_later_stay(after_hold) and not first.is_of_later_stay(next)
}

test "word from an older save is of a later stay if his town or his purse has changed" {
  first = Word { day: 1, road: gao_to_timbuktu, activity: :waiting, cargo: none, purse: 1000 }
  expect not Word { ..first, day: 20 }.is_of_later_stay(first)

  next = each(
    Word { ..first, day: 20, purse: 999 },
    Word { ..first, day: 20, road: gao_to_timbuktu.reversed() },
  )
  expect next.is_of_later_stay(first) and not first.is_of_later_stay(next)
}
