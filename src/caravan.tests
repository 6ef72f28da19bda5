fn market_with(stock: Count) -> Market { Market { stalls: [Stall { stock, need: 100 }; 7] } }

test "a purchase moves a slab and its price, and a sale moves them back" {
  var caravan = Caravan.new(1000, 1), market = market_with(101)
  caravan.trade(edit market, :buy(:salt))
  expect (caravan.purse, caravan.count(:salt), market.stall(:salt).stock) == (369, 1, 100)
  caravan.trade(edit market, :sell(:salt))
  expect (caravan.purse, caravan.count(:salt), market.stall(:salt).stock) == (938, 0, 101)
}

test "each refusal has its reason" {
  var rich = Caravan.new(100_000, 1), poor = Caravan.new(10, 1)
  var market = market_with(100), empty = market_with(0)
  expect rich.trade(edit empty, :buy(:salt)) fails :sold_out
  expect poor.trade(edit market, :buy(:salt)) fails :too_poor
  expect poor.trade(edit market, :sell(:salt)) fails :none_to_sell
  expect rich.trade_up_to(edit market, :buy(:salt), 50) == 6
  expect rich.trade_up_to(edit market, :buy(:salt), 50) fails :overloaded
  expect rich.trade(edit market, :sell(:camels)) fails :overloaded
}

test "every ware takes up its weight" {
  ware = each(Ware.all)
  var caravan = Caravan.new(0, 2)
  caravan.add(ware, 3)
  expect caravan.room() == if ware is :camels { 1000 } else { 400 - 3 * ware.kilos }
}

test "buying any amount and selling it back loses money" (ware: Ware, stock: u8, amount: u8) {
  var caravan = Caravan.new(10_000_000, 50), market = market_with(Int(stock) + 1)
  bought = caravan.trade_up_to(edit market, :buy(ware), Int(amount) + 1)
  expect caravan.trade_up_to(edit market, :sell(ware), bought) == bought
  expect caravan.purse < 10_000_000 and market == market_with(Int(stock) + 1)
}
