// Prices, which follow from what a town has and what it needs.
import ./wares { Count, Cowries, Ware }

// The town's brokers take this share of every deal.
const fee_percent = 5

pub type Need = Int where it >= 1

// A town's supply of one ware. `need` is the stock that its people would be content with.
pub data Stall { stock: Count, need: Need }

// Returns what one more unit is worth to a town that has `stock` already. It's three times the fair
// price if there's none, the fair price if there's just enough, and a third of it in a fourfold
// glut.
pub fn worth(ware: Ware, stock: Count, need: Need) -> Cowries {
  claim if stock == 0 { result == 3 * ware.fair_price }
  claim if stock == need { result == ware.fair_price }

  3 * ware.fair_price * need / (need + 2 * stock)
}

// The fee is rounded down, plus one cowrie, so nothing is ever free.
fn fee(value: Cowries) -> Cowries { value * fee_percent / 100 + 1 }

// Returns what the town pays for the next unit.
pub fn Stall.bid(self, ware: Ware) -> Cowries {
  claim result == 0 or 100 * result < 95 * worth(ware, @stock, @need)
  claim 100 * (result + 1) >= 95 * worth(ware, @stock, @need)

  value = worth(ware, @stock, @need)
  max(value - fee(value), 0)
}

// Returns what the town charges for the next unit, or none if it has run out. A unit is valued the
// same on its way out as on its way in, so one that's sold straight back loses just the fees.
pub fn Stall.ask(self, ware: Ware) -> Cowries? {
  claim (result is none) == (@stock == 0)
  claim if result is some(price) {
    100 * (price - 1) <= 105 * worth(ware, @stock - 1, @need) < 100 * price
  }

  if @stock == 0 { return none }
  value = worth(ware, @stock - 1, @need)
  value + fee(value)
}

// Returns what the town pays for `count` units, each of which lowers the price of the next.
pub fn Stall.proceeds(self, ware: Ware, count: Count) -> Cowries {
  var total = 0
  for sold in 0..count {
    total += Stall { stock: @stock + sold, need: @need }.bid(ware)
  }

  total
}

// A town that has more of a ware, or needs less, never pays or charges more for it.
pub proof fn plenty_is_cheaper(ware: Ware, scarce: Stall, plentiful: Stall) {
  require scarce.stock <= plentiful.stock, scarce.need >= plentiful.need

  claim plentiful.bid(ware) <= scarce.bid(ware)
  claim if scarce.ask(ware) is some(dear) { plentiful.ask(ware) is some(cheap) and cheap <= dear }

  worth_falls(ware, scarce, plentiful, 1)
  if scarce.stock > 0 {
    worth_falls(
      ware,
      Stall { ..scarce, stock: scarce.stock - 1 },
      Stall { ..plentiful, stock: plentiful.stock - 1 },
      1,
    )
  }
}

// Selling a town as much as it has, plus half of what it needs, takes at least half off its price.
pub proof fn big_sale_halves_the_price(ware: Ware, before: Stall, after: Stall) {
  require after.need == before.need,
    2 * (after.stock - before.stock) >= 2 * before.stock + before.need

  claim 2 * after.bid(ware) <= before.bid(ware)

  worth_falls(ware, before, after, 2)
}

// A ware is worth `times` less where it's that many times more plentiful.
proof fn worth_falls(ware: Ware, a: Stall, b: Stall, times: Int) {
  require times >= 1
  require times * b.need * (a.need + 2 * a.stock) <= a.need * (b.need + 2 * b.stock)

  claim times * worth(ware, b.stock, b.need) <= worth(ware, a.stock, a.need)

  compare_quotients(
    3 * ware.fair_price,
    a.need,
    a.need + 2 * a.stock,
    b.need,
    b.need + 2 * b.stock,
    times,
  )
}

proof fn compare_quotients(scale: Int, a: Int, a_divisor: Int, b: Int, b_divisor: Int, times: Int) {
  require scale >= 0, a >= 0, b >= 0, a_divisor > 0, b_divisor > 0, times >= 1
  require times * b * a_divisor <= a * b_divisor

  claim times * (scale * b / b_divisor) <= scale * a / a_divisor

  spec quotient = scale * b / b_divisor
  prove quotient * b_divisor <= scale * b
}

pub data Market { stalls: [Stall; 7] }

pub fn Market.stall(self, ware: Ware) -> edit Stall { @stalls[Int(ware)] }

// Returns how much more the market `there` pays for a unit than it costs here. It's none if that's
// no more, or if there's none to buy.
pub fn Market.margin(self, ware: Ware, there: Market) -> Cowries? {
  cost = try @stall(ware).ask(ware)
  price = there.stall(ware).bid(ware)
  if price > cost { price - cost } else { none }
}

// These return what a town pays to fill a stall from empty, and what it charges to empty it, a unit
// at a time at the posted prices.
spec fn Stall.bids(self, ware: Ware) -> Int {
  decreases @stock

  if @stock == 0 { return 0 }
  fewer = Stall { ..self, stock: @stock - 1 }
  fewer.bids(ware) + fewer.bid(ware)
}

spec fn Stall.asks(self, ware: Ware) -> Int {
  decreases @stock

  if @stock == 0 { return 0 }
  Stall { ..self, stock: @stock - 1 }.asks(ware) + (@ask(ware) else 0)
}

spec fn stall_payment(was: Market, now: Market, ware: Ware) -> Int {
  (before, after) = (was.stall(ware), now.stall(ware))
  if after.stock >= before.stock {
    after.bids(ware) - before.bids(ware)
  } else {
    after.asks(ware) - before.asks(ware)
  }
}

// Returns what a town pays for the units that it has gained, less what it charges for those that it
// has lost.
pub spec fn payment(was: Market, now: Market) -> Int {
  stall_payment(was, now, :salt)
    + stall_payment(was, now, :grain)
    + stall_payment(was, now, :dates)
    + stall_payment(was, now, :cloth)
    + stall_payment(was, now, :water)
    + stall_payment(was, now, :fodder)
    + stall_payment(was, now, :camels)
}
