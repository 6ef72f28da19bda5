// The steward of a branch, who keeps a hired caravan's takings and passes on the player's order.
import bytes { Bytes }
import ./caravan { Caravan }
import ./wares { Cowries }

// `takings` are waiting to be collected. `handed_over` is all that the present caravan has left.
pub type Steward {
  pub readonly takings: Cowries = 0,
  pub readonly handed_over: Cowries = 0,
  pub readonly is_holding: Bool = false,
}

pub Steward is Bytes

pub fn Steward.new() -> Steward { Steward {} }

pub fn Steward.toggle_hold(edit self) { @is_holding = not @is_holding }

// A new caravan starts with no hold, and nothing handed over.
pub fn Steward.start_afresh(edit self) { self = Steward { takings: @takings } }

// Takes whatever a master's purse has above his float.
pub fn Steward.receive(edit self, edit caravan: Caravan, float: Cowries) {
  claim caravan.purse == min(old caravan.purse, float) and caravan.load == old caravan.load
  claim caravan.purse + @takings == old caravan.purse + old @takings
  claim @handed_over - old @handed_over == @takings - old @takings

  surplus = max(caravan.purse - float, 0)
  caravan.pay(surplus) catch _ { panic("it's no more than the purse holds") }
  @takings += surplus
  @handed_over += surplus
}

// Gives the player the takings, and returns how much they were.
pub fn Steward.pay_out(edit self, edit caravan: Caravan) -> Cowries {
  claim result == old @takings and @takings == 0
  claim caravan.purse == old caravan.purse + result and caravan.load == old caravan.load

  caravan.earn(@takings)
  replace(edit @takings, 0)
}
