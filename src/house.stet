// A branch of the player's trading house: a storeroom, and lodgings that earn rent.
import bytes { Bytes }
import ./atlas { Town }
import ./calendar { Day }
import ./caravan { Caravan, Refusal, has_room }
import ./wares { Count, Cowries, Tally, Ware }

pub const daily_rent = 60

// Each branch costs this much more than the one before.
const price_step = 30_000

// This many branches and no debt make a great house, which is the aim of the game.
pub const branches_to_win = 5

// `rent_day` is when the rent was last collected.
pub type Branch { pub readonly town: Town, pub readonly store: Tally, rent_day: Day }

pub Branch is Bytes

pub fn price(branches_owned: Count) -> Cowries { price_step * (branches_owned + 1) }

pub fn Branch.new(town: Town, today: Day) -> Branch {
  Branch { town, store: Tally.new(), rent_day: today }
}

pub fn Branch.rent_due(self, today: Day) -> Cowries { (today - @rent_day) * daily_rent }

pub fn Branch.collect_rent(edit self, edit caravan: Caravan, today: Day) -> Cowries {
  rent = @rent_due(today)
  caravan.earn(rent)
  @rent_day = today
  rent
}

pub fn rent_line(rent: Cowries) -> Text { "Your steward hands you {rent.with_commas()} in rent." }

// Moves goods into the store, or out of it if `count` is negative.
pub fn Branch.put_away(edit self, edit caravan: Caravan, ware: Ware, count: Int) {
  claim if succeeds { @store.of(ware) == (old @store).of(ware) + count }

  // A move goes through if the goods are there, and the camels can carry what comes out.
  claim if ware is not :camels {
    succeeds
      == (-(old @store).of(ware) <= count <= (old caravan).count(ware)
        and has_room(old caravan, -count * ware.kilos))
  }

  // Nothing is gained or lost in the move.
  claim caravan.purse == old caravan.purse
  claim every each: Ware {
    caravan.count(each) + @store.of(each) == (old caravan).count(each) + (old @store).of(each)
  }

  if @store.of(ware) + count < 0 { fail Refusal.none_in_store }
  caravan.add(ware, -count)
  @store.set(ware, @store.of(ware) + count)
}

pub fn rank(branches_owned: Count, is_in_debt: Bool) -> Str {
  match branches_owned {
    0 => if is_in_debt { "a debtor" } else { "a free trader" }
    1..=2 => "a householder"
    _ if branches_owned < branches_to_win or is_in_debt => "a merchant of note"
    else => "the head of a great house"
  }
}

expect rank(0, true) == "a debtor" and rank(5, true) == "a merchant of note"
expect rank(5, false) == "the head of a great house"

test "the store takes only what's carried, and gives back only what it holds and what fits" {
  var branch = Branch.new(:gao, 0), caravan = Caravan.new(0, 1)
  caravan.add(:salt, 6)
  expect branch.put_away(edit caravan, :salt, 7) fails :none_to_sell
  branch.put_away(edit caravan, :salt, 6)
  expect branch.put_away(edit caravan, :salt, -7) fails :none_in_store
  caravan.add(:cloth, 9)
  expect branch.put_away(edit caravan, :salt, -1) fails :overloaded
  expect branch.store.of(:salt) == 6 and caravan.count(:salt) == 0
}
