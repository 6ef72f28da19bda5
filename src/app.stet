// The state of the interface, and what the player can do to it.
import random
import ./caravan { Refusal, Trade }
import ./debt { Shortfall, sum_called }
import ./game { Game }
import ./house
import ./journey { Route }
import ./layout
import ./masters { float_step }
import ./wares { Count, Cowries, Ware }

// What's open below the map.
pub type Panel =
  | closed
  | market
  | roads
  | news
  | rivals
  | lender
  | house
  | caravans
  | journal
  | help
  | caravan_help

// What the player has to say yes to before it's done.
pub type Question = leave_unready | rest_unready | start_again

// A key trades, stores or fits out this many at once.
const lots = [1, 5, 25]

// The answer to the last key, or to the end of a journey.
pub data Notice { text: Text, is_refusal: Bool = false }

pub data App {
  game: Game,
  panel: Panel = :closed,
  ware: Ware = :salt,
  lot_index: Size = 0,
  store_row: Size = 0,
  caravan_row: Size = 0,
  // What the player means to give the next hired caravan.
  hired_camels: Count = 1,
  float: Cowries = float_step,
  // Which of this town's roads is chosen, to take, to compare prices or to fit out for.
  road_index: Size = 0,
  notice: Notice? = none,
  question: Question? = none,
  // Why the game couldn't be saved, for as long as it can't.
  save_failure: Text? = none,
  // This is asked on top of any other question, which is still there after a no.
  is_asking_to_quit: Bool = false,
}

pub fn App.open(edit self, panel: Panel) { @panel = panel }

fn App.refuse(edit self, refusal: Refusal) { @refuse_with(refusal.message) }

fn App.refuse_with(edit self, text: Str) { @notice = Notice { text, is_refusal: true } }

pub fn App.lot(self) -> Count { lots[@lot_index] }

pub fn App.next_lot(edit self) { @lot_index = (@lot_index + 1) % lots.size }

// Water and fodder go by the day, which is one unit for each camel.
fn App.units_per_lot(self, ware: Ware) -> Count {
  if wares.supplies.has(ware) { max(@game.caravan().count(:camels), 1) } else { 1 }
}

fn App.trade(edit self, trade: Trade, limit: Count) {
  purse = @game.caravan().purse
  count = @game.trade(trade, limit) catch refusal { return @refuse(refusal) }
  amount = (@game.caravan().purse - purse).abs().with_commas()
  @notice = Notice {
    text: match trade {
      :buy(ware) => "Bought {ware.describe(count)} for {amount}."
      :sell(ware) => "Sold {ware.describe(count)} for {amount}."
    },
  }
}

pub fn App.buy_lot(edit self) { @trade(:buy(@ware), @lot() * @units_per_lot(@ware)) }

pub fn App.sell_lot(edit self) { @trade(:sell(@ware), @lot() * @units_per_lot(@ware)) }

pub fn App.sell_all(edit self) {
  count = @game.caravan().count(@ware)
  if count == 0 { @refuse(:none_to_sell) } else { @trade(:sell(@ware), count) }
}

// Buys one day's water or fodder.
pub fn App.buy_a_day_of(edit self, ware: Ware) { @trade(:buy(ware), @units_per_lot(ware)) }

pub fn App.route(self) -> Route { @game.route(@game.here().roads()[@road_index]) }

pub fn App.turn_to_road(edit self, step: Int) {
  @road_index = (@road_index + step).floor_mod(@game.here().roads().size)
}

pub fn App.toggle_guide(edit self) {
  @game.toggle_guide()
  @notice = Notice {
    text: if @game.has_guide {
      "You hire a guide, to be paid for each journey as you leave."
    } else {
      "You dismiss your guide."
    },
  }
}

pub fn App.provision(edit self) {
  purse = @game.caravan().purse
  @game.provision(@route()) catch refusal {
    // What was bought before the refusal is kept, and has been paid for.
    spent = purse - @game.caravan().purse
    if spent == 0 { return @refuse(refusal) }
    return @refuse_with("Bought only some, for {spent.with_commas()}. {refusal.message}")
  }

  cost = purse - @game.caravan().purse
  @notice = Notice {
    text: if cost == 0 {
      "You have enough already."
    } else {
      "Bought water and fodder for {cost.with_commas()}."
    },
  }
}

// Fills the camels with a good, but leaves enough for the supplies and the guide.
pub fn App.fill_up(edit self) {
  if not wares.goods.has(@ware) {
    return @refuse_with("Only trade goods fill the camels. Buy these with b.")
  }

  if @game.market().stall(@ware).stock == 0 { return @refuse(:sold_out) }

  count = @game.most_to_spare(@ware, @route())
  if count > 0 { return @trade(:buy(@ware), count) }
  town = @route().road.to.title
  @refuse_with("You can't buy any and still afford and carry supplies for {town}.")
}

// Neither of these counts a master's purse, or rent and takings that are still to be collected.
pub fn App.shortfall_on_road(self) -> Shortfall? {
  @game.debt.shortfall(@game.caravan().purse - @route().fee(), @route().longest())
}

pub fn App.shortfall_at_rest(self) -> Shortfall? { @game.debt.shortfall(@game.caravan().purse, 1) }

// Leaves at once only if the supplies are sure to last, and the lenders can't end the journey.
pub fn App.set_out(edit self) {
  spec route = (old self).route()
  spec start = (old @game).caravan()
  spec can_leave = start.count(:camels) > 0 and route.fee() <= start.purse
  spec can_pay = start.purse - route.fee() >= sum_called((old @game).debt.owed, route.longest())
  claim if can_leave and route.outlook(start) is :enough and can_pay {
    @game.world.player.position is :on_road(trip) and trip.route == route
  } else {
    identical(@game, old @game) and (@question == some(:leave_unready) or not can_leave)
  }

  var trial = copy @game.caravan()
  _ = journey.set_out(edit trial, @route()) catch refusal { return @refuse(refusal) }
  is_ready = @route().outlook(trial) is :enough and @shortfall_on_road() is none
  if is_ready { @depart() } else { @question = :leave_unready }
}

pub fn App.depart(edit self) {
  @question = none
  @game.depart(@route()) catch refusal { return @refuse(refusal) }
  @open(:closed)
  @road_index = 0
}

// Rests at once only if the lenders can't end the game tomorrow.
pub fn App.rest(edit self) {
  claim if (old @game).is_solvent_for(1) {
    @game.day() == (old @game).day() + 1 and @game.fate is not some(:ruined)
  } else {
    identical(@game, old @game) and @question == some(:rest_unready)
  }

  if @shortfall_at_rest() is none { @rest_anyway() } else { @question = :rest_unready }
}

pub fn App.rest_anyway(edit self) {
  @question = none
  @pass_day()
}

// Returns how many of the journal's latest lines are on the screen in a town.
fn App.journal_rows(self, has_answer: Bool) -> Size {
  match @panel {
    :closed => layout.journal_rows_in_town(has_answer)
    :journal => @game.journal.entries.size
    else => 0
  }
}

// The answer gives the rent for a rest. If the day ends a rest or a journey, it also says when some
// of the lines that those brought are out of sight.
pub fn App.pass_day(edit self) {
  began = @game.last_day_in_town()
  var sentences = List<Text>()
  if @game.pass_day() is some(rent) { sentences.push(house.rent_line(rent)) }

  is_playing_in_town = @game.town() is not none and @game.fate is none
  rows = @journal_rows(has_answer: not sentences.is_empty())
  if is_playing_in_town and not @game.journal.fits_since(began, rows) {
    sentences.push("More in the journal: press j.")
  }

  if not sentences.is_empty() { @notice = Notice { text: sentences.join(" ") } }
}

pub fn App.finish_journey(edit self) {
  while @game.town() is none and @game.fate is none { @pass_day() }
}

// The new game's seed follows from the old one, which keeps the interface free of ports.
pub fn App.start_again(edit self) {
  var rng = random.stream(@game.world.seed, -1)
  self = App { game: Game.new(rng.below(Int.max_value())) }
}

pub fn App.borrow(edit self, wanted: Cowries) {
  amount = @game.borrow(wanted)
  if amount == 0 { return @refuse_with("They won't lend you any more.") }
  @notice = Notice { text: "Borrowed {amount.with_commas()}." }
}

pub fn App.repay(edit self, offered: Cowries) {
  if @game.debt.owed == 0 { return }
  amount = @game.repay(offered)
  if amount == 0 {
    @refuse(:too_poor)
  } else {
    @notice = Notice { text: "Paid {amount.with_commas()}." }
  }
}

pub fn App.found_branch(edit self) {
  // allow(slow-guard): there's at most one branch in each of the twelve towns.
  @game.found_branch() catch refusal { return @refuse(refusal) }
  @notice = Notice { text: "Your house now has a branch in {@game.here().title}." }
}

pub fn App.store(edit self, ware: Ware, limit: Count) { @move_goods(ware, 1, limit) }

pub fn App.bring_out(edit self, ware: Ware, limit: Count) { @move_goods(ware, -1, limit) }

// Like a trade, this is refused only if not even one unit can be moved.
fn App.move_goods(edit self, ware: Ware, step: Int, limit: Count) {
  for moved in 0..limit {
    @game.put_away(ware, step) catch refusal {
      if moved == 0 { @refuse(refusal) }
      return
    }
  }
}

// These move by the lot, in the direction of `step`.
pub fn App.change_hired_camels(edit self, step: Int) {
  @hired_camels = max(@hired_camels + step * @lot(), 0)
}

pub fn App.change_float(edit self, step: Int) {
  @float = max(@float + step * @lot() * float_step, 0)
}

pub fn App.fit_out(edit self) {
  road = @route().road
  @game.fit_out(road, @hired_camels, @float) catch refusal { return @refuse(refusal) }
  @caravan_row = @game.master_index(road.from) else panic("it was just fitted out")
  @notice = Notice {
    text: "Fitted out {Ware.camels.describe(@hired_camels)} for {road.to.title}, with a float of {@float.with_commas()}.",
  }
}

pub fn App.toggle_hold(edit self) {
  @game.toggle_hold() catch refusal { return @refuse(refusal) }
  home = @game.here().title
  @notice = Notice {
    text: if @game.is_holding_here() {
      "The caravan from {home} will stay once it's home."
    } else {
      "The caravan from {home} is free to go."
    },
  }
}

pub fn App.take_back(edit self) {
  taken = @game.take_back(@caravan_row) catch refusal { return @refuse(refusal) }
  @notice = Notice {
    text: "Took back {Ware.camels.describe(taken.count(:camels))}, any load, and a purse of {taken.purse.with_commas()}.",
  }
}
