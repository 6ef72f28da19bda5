// A merchant's purse, camels and load. The player, every rival and every hired master have one
// each, so they all trade by the same rules.
import bytes { Bytes }
import ./market { Market, Stall, payment, worth }
import ./wares { Count, Cowries, Tally, Ware }

pub const kilos_per_camel = 200

pub type Caravan { pub readonly purse: Cowries, pub readonly load: Tally }
  // The camels never carry more than they can.
  claim weight(@load) <= @load.of(:camels) * kilos_per_camel

pub Caravan is Bytes

pub table Refusal | message: Str {
  sold_out        | "The town has no more to sell."
  too_poor        | "You haven't the cowries."
  overloaded      | "Your camels couldn't carry the load."
  none_to_sell    | "You have none."
  none_in_store   | "There's none in the store."
  no_camels       | "You need a camel to cross the desert."
  no_branch       | "You have no branch here."
  has_caravan     | "This branch has a caravan already."
  no_herd         | "A caravan needs at least one camel."
  last_camel      | "You must keep at least one camel."
  bad_float       | "A float has to be in whole thousands, and at least 1,000."
  no_caravan      | "No caravan of yours has its branch here."
  not_here        | "That caravan isn't in this town."
}

spec fn weight(load: Tally) -> Int {
  Ware.salt.kilos * load.of(:salt)
    + Ware.grain.kilos * load.of(:grain)
    + Ware.dates.kilos * load.of(:dates)
    + Ware.cloth.kilos * load.of(:cloth)
    + Ware.water.kilos * load.of(:water)
    + Ware.fodder.kilos * load.of(:fodder)
}

pub spec fn has_room(caravan: Caravan, kilos: Int) -> Bool {
  weight(caravan.load) + kilos <= caravan.load.of(:camels) * kilos_per_camel
}

// Returns how much more the camels could carry, which is negative if they're overloaded.
fn spare_kilos(load: Tally) -> Int {
  claim result == load.of(:camels) * kilos_per_camel - weight(load)

  load.of(:camels) * kilos_per_camel - Ware.all.sum(ware => ware.kilos * load.of(ware))
}

pub fn Caravan.new(purse: Cowries, camels: Count) -> Caravan {
  var load = Tally.new()
  load.set(:camels, camels)
  Caravan { purse, load }
}

pub fn Caravan.count(self, ware: Ware) -> Count { @load.of(ware) }

pub fn Caravan.room(self) -> Count { spare_kilos(@load) }

pub fn Caravan.earn(edit self, amount: Cowries) { @purse += amount }

pub fn Caravan.pay(edit self, amount: Cowries) {
  // Nobody spends cowries that they don't have.
  claim fails == (amount > old @purse)
  claim @purse == if fails { old @purse } else { old @purse - amount }

  if amount > @purse { fail Refusal.too_poor }
  @purse -= amount
}

// Loads or unloads a ware, unless the camels couldn't carry what's left.
pub fn Caravan.add(edit self, ware: Ware, change: Int) {
  spec needed = change * if ware is :camels { -kilos_per_camel } else { ware.kilos }
  claim succeeds == ((old self).count(ware) + change >= 0 and has_room(old self, needed))

  if @count(ware) + change < 0 { fail Refusal.none_to_sell }

  var load = @load
  load.set(ware, @count(ware) + change)
  if spare_kilos(load) < 0 { fail Refusal.overloaded }
  @load = load
}

// Takes away goods or supplies.
pub fn Caravan.lose(edit self, ware: Ware, count: Count) {
  require ware is not :camels, count <= @count(ware)

  @load.set(ware, @count(ware) - count)
}

// Whatever the remaining camels can't carry is left in the sand, starting with what's worth least
// for its weight, and ending with the supplies.
pub fn Caravan.lose_camels(edit self, count: Count) {
  require count <= @count(:camels)

  var left = Caravan.new(@purse, @count(:camels) - count)
  for ware in [Ware.water, :fodder, :cloth, :salt, :dates, :grain] {
    kept = min(@count(ware), left.room() / ware.kilos)
    left.add(ware, kept) catch _ { panic("there's room for what's kept") }
  }

  self = left
}

// The two parts have just the cowries, camels and wares that the whole has.
pub spec fn is_sum(whole: Caravan, one: Caravan, other: Caravan) -> Bool {
  whole.purse == one.purse + other.purse
    and every ware: Ware { whole.count(ware) == one.count(ware) + other.count(ware) }
}

// Takes out some unloaded camels and some cowries, to make another caravan.
pub fn Caravan.split_off(edit self, camels: Count, purse: Cowries) -> Caravan {
  claim succeeds
    == (1 <= camels < (old self).count(:camels)
      and has_room(old self, camels * kilos_per_camel)
      and purse <= old @purse)
  claim if fails { self == old self }
  claim if succeeds {
    result.purse == purse and result.count(:camels) == camels and is_sum(old self, self, result)
  }

  if camels == 0 { fail Refusal.no_herd }
  if camels >= @count(:camels) { fail Refusal.last_camel }

  var kept = copy self
  kept.add(:camels, -camels)
  kept.pay(purse)
  self = kept
  Caravan.new(purse, camels)
}

pub fn Caravan.join(edit self, other: Caravan) {
  claim is_sum(self, old self, other)

  var load = @load
  for ware in Ware.all { load.set(ware, @count(ware) + other.count(ware)) }
  self = Caravan { purse: @purse + other.purse, load }
}

// One unit is bought or sold.
pub type Trade = buy(Ware) | sell(Ware)

pub fn Caravan.trade(edit self, edit market: Market, trade: Trade) {
  claim if fails { self == old self and market == old market }

  // A purchase costs the asking price, and a sale earns the bid.
  claim if succeeds {
    match trade {
      :buy(ware) =>
        (old market).stall(ware).ask(ware) is some(price) and @purse == old @purse - price
      :sell(ware) => @purse == old @purse + (old market).stall(ware).bid(ware)
    }
  }

  claim succeeds == can_trade(old self, old market, trade)
  claim if succeeds { has_traded(old self, self, trade, 1) }
  claim is_fair_exchange(old self, old market, self, market)
  claim match trade {
    :buy(_) => has_only_bought(old self, old market, self, market)
    :sell(_) => has_only_sold(old self, old market, self, market)
  }

  match trade {
    :buy(ware) => {
      price = market.stall(ware).ask(ware) else fail Refusal.sold_out
      if price > @purse { fail Refusal.too_poor }
      @add(ware, 1)
      @purse -= price
      market.stall(ware).stock -= 1
    }
    :sell(ware) => {
      @add(ware, -1)
      @purse += market.stall(ware).bid(ware)
      market.stall(ware).stock += 1
    }
  }
}

// Returns what a town's whole stock of a ware is worth to it, one unit after another.
spec fn stock_worth(ware: Ware, stock: Int, need: Int) -> Int {
  if stock <= 0 or need <= 0 { return 0 }
  stock_worth(ware, stock - 1, need) + 3 * ware.fair_price * need / (need + 2 * (stock - 1))
}

spec fn stall_worth(market: Market, ware: Ware) -> Int {
  stock_worth(ware, market.stall(ware).stock, market.stall(ware).need)
}

pub spec fn market_worth(market: Market) -> Int {
  stall_worth(market, :salt)
    + stall_worth(market, :grain)
    + stall_worth(market, :dates)
    + stall_worth(market, :cloth)
    + stall_worth(market, :water)
    + stall_worth(market, :fodder)
    + stall_worth(market, :camels)
}

// Wares only change hands, and the purse gains no more than the town's stock gains in worth.
pub spec fn is_fair_exchange(
  was: Caravan,
  market_was: Market,
  now: Caravan,
  market: Market,
) -> Bool {
  now.purse - was.purse <= market_worth(market) - market_worth(market_was) and every ware: Ware {
    market.stall(ware).need == market_was.stall(ware).need
      and now.count(ware) + market.stall(ware).stock
        == was.count(ware) + market_was.stall(ware).stock
  }
}

// The caravan has paid the posted price for each unit that the town has lost, and sold it nothing.
pub spec fn has_only_bought(
  was: Caravan,
  market_was: Market,
  now: Caravan,
  market: Market,
) -> Bool {
  now.purse == was.purse + payment(market_was, market) and every ware: Ware {
    market.stall(ware).need == market_was.stall(ware).need
      and market.stall(ware).stock <= market_was.stall(ware).stock
  }
}

// The same, the other way.
pub spec fn has_only_sold(was: Caravan, market_was: Market, now: Caravan, market: Market) -> Bool {
  now.purse == was.purse + payment(market_was, market) and every ware: Ware {
    market.stall(ware).need == market_was.stall(ware).need
      and market.stall(ware).stock >= market_was.stall(ware).stock
  }
}

// Makes each of these trades that's allowed, in order.
pub fn Caravan.trade_all(edit self, edit market: Market, trades: [Trade]) {
  // **No profit on the spot.** Whoever ends up with the load that they began with is no richer.
  claim if @load == old @load { @purse <= old @purse }
  claim is_fair_exchange(old self, old market, self, market)
  claim every ware: Ware {
    if not trades.has(:buy(ware)) and not trades.has(:sell(ware)) {
      @count(ware) == (old self).count(ware)
    }
  }

  spec is_buying = every trade in trades { trade is :buy(_) }
  spec is_selling = every trade in trades { trade is :sell(_) }
  claim if is_buying { has_only_bought(old self, old market, self, market) }
  claim if is_selling { has_only_sold(old self, old market, self, market) }

  for trade in trades {
    invariant is_fair_exchange(old self, old market, self, market)

    // Prices add up only while no ware goes both ways, so it has to be all purchases,
    invariant if is_buying { has_only_bought(old self, old market, self, market) }

    // or all sales.
    invariant if is_selling { has_only_sold(old self, old market, self, market) }

    @trade(edit market, trade) catch _ {}
  }
}

// A purchase needs the stock, the money and the room. A sale needs something to sell, and not a
// camel that the load can't do without.
pub spec fn can_trade(caravan: Caravan, market: Market, trade: Trade) -> Bool {
  match trade {
    :buy(ware) => market.stall(ware).ask(ware) is some(price)
      and price <= caravan.purse
      and has_room(caravan, ware.kilos)
    :sell(ware) =>
      caravan.count(ware) > 0 and (ware is not :camels or has_room(caravan, kilos_per_camel))
  }
}

// The load has changed by this many of the trade, and in no other way.
pub spec fn has_traded(was: Caravan, now: Caravan, trade: Trade, times: Int) -> Bool {
  every ware: Ware {
    now.count(ware) - was.count(ware)
      == if trade == :buy(ware) { times } else if trade == :sell(ware) { -times } else { 0 }
  }
}

// Repeats a trade up to `limit` times, and returns how often it went through. It fails only if it
// couldn't be made even once.
pub fn Caravan.trade_up_to(edit self, edit market: Market, trade: Trade, limit: Count) -> Count {
  claim is_fair_exchange(old self, old market, self, market)
  claim fails == (limit > 0 and not can_trade(old self, old market, trade))
  claim if fails { self == old self and market == old market }

  // It stops short only when one more would be refused.
  claim if succeeds {
    has_traded(old self, self, trade, result)
      and (result == limit or (result < limit and not can_trade(self, market, trade)))
  }

  for done in 0..limit {
    invariant if done == 0 {
      self == old self and market == old market
    } else {
      can_trade(old self, old market, trade)
    }

    @trade(edit market, trade) catch refusal {
      if done == 0 { fail refusal }
      return done
    }
  }

  limit
}
