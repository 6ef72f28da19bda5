// What the player owes the moneylenders, who have an agent in every town.
import bytes { Bytes }
import ./caravan { Caravan }
import ./wares { Count, Cowries }

pub const starting_debt = 20_000
pub const credit_limit = 30_000

// The lenders write when the debt reaches the first of these, and call it in at the second.
pub const warning_level = 35_000
pub const foreclosure_level = 40_000

// Each day adds one part in this many, rounded up, which is about 4% a month.
const interest_divisor = 750

pub type Debt { pub readonly owed: Cowries = starting_debt }

pub Debt is Bytes

pub fn Debt.new() -> Debt { Debt {} }

// Borrows as much of `wanted` as the lenders allow, and returns that amount.
pub fn Debt.borrow(edit self, edit caravan: Caravan, wanted: Cowries) -> Cowries {
  claim caravan.purse == old caravan.purse + result and @owed == old @owed + result
  claim result == 0 or @owed <= credit_limit
  claim result == wanted or (result < wanted and @owed >= credit_limit)

  amount = min(wanted, max(credit_limit - @owed, 0))
  caravan.earn(amount)
  @owed += amount
  amount
}

// Pays as much of `offered` as is owed and is in the purse, and returns that amount.
pub fn Debt.repay(edit self, edit caravan: Caravan, offered: Cowries) -> Cowries {
  claim caravan.purse == old caravan.purse - result and @owed == old @owed - result
  claim result == offered or (result < offered and (@owed == 0 or caravan.purse == 0))

  amount = min(offered, min(@owed, caravan.purse))
  caravan.pay(amount) catch _ { panic("it's no more than the purse holds") }
  @owed -= amount
  amount
}

pub fn Debt.pass_day(edit self) { @owed += @owed.ceil_div(interest_divisor) }

pub fn Debt.is_called_in(self) -> Bool { @owed >= foreclosure_level }

// The lenders will call in `sum` after this many days.
pub data Call { sum: Cowries, days: Count }

// Returns what will come of leaving the debt alone, or none if there is no debt.
pub fn Debt.coming_call(self) -> Call? {
  claim (result is none) == (@owed == 0)
  claim if result is some(call) and @owed < foreclosure_level {
    call.sum >= foreclosure_level
      and sum_called(@owed, call.days) == call.sum
      and sum_called(@owed, call.days - 1) == 0
  }

  if @owed == 0 { return none }

  var future = copy self, days = 0
  while not future.is_called_in() {
    invariant if future.owed < foreclosure_level {
      every day: Int {
        sum_called(@owed, day) == sum_called(future.owed, day - days)
      }
    } else {
      @owed >= foreclosure_level
        or (sum_called(@owed, days) == future.owed and sum_called(@owed, days - 1) == 0)
    }

    future.pass_day()
    days += 1
  }

  Call { sum: future.owed, days }
}

// Returns the sum that the lenders will call in within this many days, or 0 if they won't.
pub spec fn sum_called(owed: Int, days: Int) -> Int {
  claim if owed == 0 { result == 0 }

  if days <= 0 { return 0 }
  tomorrow = owed + owed.ceil_div(interest_divisor)
  if tomorrow >= foreclosure_level { tomorrow } else { sum_called(tomorrow, days - 1) }
}

// The lenders will call in `sum` after this many days, and `purse` won't cover it.
pub data Shortfall { sum: Cowries, days: Count, purse: Cowries }

// Returns none if this purse is safe from the lenders for that many days, including the last.
pub fn Debt.shortfall(self, purse: Cowries, days: Count) -> Shortfall? {
  claim (result is none) == (purse >= sum_called(@owed, days))

  var future = copy self
  for passed in 0..days {
    // The same call is coming, and is only nearer.
    invariant sum_called(future.owed, days - passed) == sum_called(@owed, days)

    future.pass_day()
    if not future.is_called_in() { continue }
    if purse >= future.owed { return none }
    return Shortfall { sum: future.owed, days: passed + 1, purse }
  }

  none
}
