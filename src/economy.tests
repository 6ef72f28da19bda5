// Returns the town's bid for a ware on each day of ten years in which nobody trades there.
fn bids(town: Town, ware: Ware) -> List<Int> {
  var economy = Economy.new(town), rng = random.new(1), prices = List<Int>()
  for day in 0..3600 {
    economy.pass_day(town, day, edit rng)
    prices.push(economy.market.stall(ware).bid(ware))
  }

  prices
}

fn average(prices: [Int]) -> Int { prices.sum() / prices.size }

fn average_in_month(prices: [Int], month: Int) -> Int {
  var chosen = List<Int>()
  for day, price in prices {
    if calendar.month(day) == month { chosen.push(price) }
  }

  average(chosen)
}

test "salt is cheap at the mine and dear on the river, and grain the other way" {
  expect 4 * average(bids(:taoudenni, :salt)) < average(bids(:timbuktu, :salt))
  expect 3 * average(bids(:timbuktu, :grain)) < average(bids(:taoudenni, :grain))
}

test "a crop is cheapest just after its local harvest" {
  south = bids(:kano, :grain)
  north = bids(:sijilmasa, :grain)
  dates = bids(:tuat, :dates)
  expect average_in_month(south, 1) * 4 / 3 < average_in_month(south, 9)
  expect average_in_month(north, 7) * 4 / 3 < average_in_month(north, 3)
  expect average_in_month(dates, 11) * 4 / 3 < average_in_month(dates, 7)
}

test "a town recovers from being flooded or bought out" {
  var economy = Economy.new(:walata), rng = random.new(2)
  economy.market.stall(:salt).stock = 2000
  economy.market.stall(:water).stock = 0
  for day in 0..360 { economy.pass_day(:walata, day, edit rng) }
  expect economy.market.stall(:salt).stock < 100 and economy.market.stall(:water).stock > 1500
}

test "a wedding raises the price of cloth until it's over" {
  var economy = Economy.new(:gao), rng = random.new(3)
  usual = economy.market.stall(:cloth)
  economy.fortune = Fortune { turn: :demand, ware: :cloth, last_day: 0 }
  economy.pass_day(:gao, 0, edit rng)
  expect economy.market.stall(:cloth).bid(:cloth) > usual.bid(:cloth) * 3 / 2
  economy.pass_day(:gao, 1, edit rng)
  expect economy.fortune is none and economy.market.stall(:cloth).need == usual.need
}
