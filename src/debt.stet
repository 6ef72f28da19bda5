// What the player owes the moneylenders, who have an agent in every town.
import bytes { Bytes }
import ./caravan { Caravan }
import ./wares { Count, Cowries }

pub const starting_debt = 20_000
pub const credit_limit = 30_000

// The lenders write when the debt reaches the first of these, and call it in at the second.
pub const warning_level = 35_000
pub const foreclosure_level = 40_000

// Each day adds one part in this many, rounded up, which is about 4% a month.
const interest_divisor = 750

pub type Debt { pub readonly owed: Cowries = starting_debt }

pub Debt is Bytes

pub fn Debt.new() -> Debt { Debt {} }

// Borrows as much of `wanted` as the lenders allow, and returns that amount.
pub fn Debt.borrow(edit self, edit caravan: Caravan, wanted: Cowries) -> Cowries {
  claim caravan.purse == old caravan.purse + result and @owed == old @owed + result
  claim result == 0 or @owed <= credit_limit
  claim result == wanted or (result < wanted and @owed >= credit_limit)

  amount = min(wanted, max(credit_limit - @owed, 0))
  caravan.earn(amount)
  @owed += amount
  amount
}

// Pays as much of `offered` as is owed and is in the purse, and returns that amount.
pub fn Debt.repay(edit self, edit caravan: Caravan, offered: Cowries) -> Cowries {
  claim caravan.purse == old caravan.purse - result and @owed == old @owed - result
  claim result == offered or (result < offered and (@owed == 0 or caravan.purse == 0))

  amount = min(offered, min(@owed, caravan.purse))
  caravan.pay(amount) catch _ { panic("it's no more than the purse holds") }
  @owed -= amount
  amount
}

pub fn Debt.pass_day(edit self) { @owed += @owed.ceil_div(interest_divisor) }

pub fn Debt.is_called_in(self) -> Bool { @owed >= foreclosure_level }

// Returns the sum that the lenders will call in within this many days, or 0 if they won't.
pub spec fn sum_called(owed: Int, days: Int) -> Int {
  claim if owed == 0 { result == 0 }

  // A debt grows by at least a cowrie a day.
  claim if owed > 0 and days >= max(foreclosure_level - owed, 1) { result > 0 }

  if days <= 0 { return 0 }
  tomorrow = owed + owed.ceil_div(interest_divisor)
  if tomorrow >= foreclosure_level { tomorrow } else { sum_called(tomorrow, days - 1) }
}

// The lenders will call in `sum` after this many days.
pub data Call { sum: Cowries, days: Count }

// Returns the call that will come within this many days, including the last, if the debt is left
// alone. The moneylender's panel and the warnings both go by this.
fn Debt.call_within(self, days: Count) -> Call? {
  claim if result is some(call) {
    call.sum == sum_called(@owed, days)
      and call.sum >= foreclosure_level
      and sum_called(@owed, call.days) == call.sum
      and sum_called(@owed, call.days - 1) == 0
  } else {
    sum_called(@owed, days) == 0
  }

  if @owed == 0 { return none }

  var future = copy self
  for passed in 0..days {
    // The same call is coming, and is only nearer.
    invariant every day: Int {
      sum_called(@owed, day) == sum_called(future.owed, day - passed)
    }

    future.pass_day()
    if future.is_called_in() { return Call { sum: future.owed, days: passed + 1 } }
  }

  none
}

// Returns what will come of leaving the debt alone, or none if there is no debt.
pub fn Debt.coming_call(self) -> Call? {
  claim (result is none) == (@owed == 0)
  claim if result is some(call) {
    call.sum >= foreclosure_level
      and sum_called(@owed, call.days) == call.sum
      and sum_called(@owed, call.days - 1) == 0
  }

  // At a cowrie a day or more, any debt is called in by then.
  @call_within(days: foreclosure_level)
}

// A call that `purse` won't cover.
pub data Shortfall { call: Call, purse: Cowries }

// Returns none if this purse is safe from the lenders for that many days, including the last.
pub fn Debt.shortfall(self, purse: Cowries, days: Count) -> Shortfall? {
  claim (result is none) == (purse >= sum_called(@owed, days))

  call = try @call_within(days)
  if purse < call.sum { Shortfall { call, purse } } else { none }
}
