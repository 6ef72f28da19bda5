// One player's game: the world, and what they can do in it.
import bytes { Bytes }
import ./atlas { Road, Town, distance, is_no_shortcut }
import ./calendar { Day }
import ./caravan { Caravan, Refusal, Trade, can_trade, has_traded, is_sum, market_worth }
import ./debt { Debt, sum_called }
import ./house { Branch }
import ./journal { Journal }
import ./journey { Route, supply_days }
import ./market { Market }
import ./masters { Master }
import ./merchant { Merchant, has_spent_a_day }
import ./news { News, Report, Word }
import ./steward { Steward }
import ./wares { Count, Cowries, Ware }
import ./world { World, adds_only_the_truth, have_all_kept_on }

// The world runs for a year first, so that prices have settled and the news is as old as usual.
pub const first_day = calendar.days_per_year

const starting_purse = 7000
const starting_camels = 4
const starting_salt = 17

// A rival's sale is worth a mention for this long.
const days_of_note = 15

// How a game is lost.
pub type Fate = perished | ruined

pub type Game {
  pub readonly world: World,
  // A guide is paid for each journey, and stays on until dismissed.
  pub readonly has_guide: Bool = false,
  pub readonly debt: Debt = Debt.new(),
  pub readonly branches: List<Branch> = [],
  pub readonly has_celebrated: Bool = false,
  pub readonly journal: Journal = Journal.new(),
  pub readonly fate: Fate? = none,
}
  // **No profit on the spot.** Nothing that the player can do gains anything until a day passes.
  claim every pub method except [pass_day] { gains_nothing(old self, self) }
  // A new game's news is on time, and nothing changes that.
  claim every pub method {
    if (old @world).is_news_on_time() { @world.is_news_on_time() }
  }
  // Masters always have the supplies that they need, so no day costs one a camel.
  claim every pub method {
    if (old @world).are_masters_provided() { @world.are_masters_provided() }
  }
  // A report begins as the truth about its town and its day, and is only ever copied.
  claim every pub method { adds_only_the_truth(old @world, @world) }

pub Game is Bytes { is_saved = true }

// Returns what the player, their masters and their stewards have, less the debt.
spec fn Game.cash(self) -> Int {
  @caravan().purse
    + @world.masters.sum(master => master.merchant.caravan.purse)
    + @world.places.sum(place => place.steward.takings)
    - @debt.owed
}

// Returns how much of a ware is on the camels, hired or not, and in the stores.
spec fn Game.owned(self, ware: Ware) -> Int {
  @caravan().count(ware)
    + @branches.sum(branch => branch.store.of(ware))
    + @world.masters.sum(master => master.merchant.caravan.count(ware))
}

// No cowrie, camel or ware has been made or lost.
spec fn owns_the_same(was: Game, now: Game) -> Bool {
  now.cash() == was.cash()
    and now.debt.owed == was.debt.owed
    and every ware: Ware { now.owned(ware) == was.owned(ware) }
}

// It's the same day, wares have only changed hands with the town, and the player's cash has gained
// no more than the town's stock has gained in worth.
spec fn gains_nothing(was: Game, now: Game) -> Bool {
  if now.day() != was.day() { return false }
  town = was.town()
    else return now.town() is none
      and now.cash() <= was.cash()
      and every ware: Ware { now.owned(ware) == was.owned(ware) }

  before = was.world.place(town).economy.market
  after = now.world.place(town).economy.market
  (now.town() == some(town) or now.town() is none)
    and now.cash() - was.cash() <= market_worth(after) - market_worth(before)
    and every ware: Ware {
      after.stall(ware).need == before.stall(ware).need
        and now.owned(ware) + after.stall(ware).stock == was.owned(ware) + before.stall(ware).stock
    }
}

// One more action in a town adds to a series that gains nothing, so no series gains anything.
pub proof fn no_series_gains(first: Game, second: Game, third: Game) {
  require gains_nothing(first, second), second.town() is not none, gains_nothing(second, third)

  claim gains_nothing(first, third)
}

// A player who ends such a series owning the wares that they began with is no richer.
pub proof fn no_profit_on_the_spot(was: Game, now: Game) {
  require gains_nothing(was, now), every ware: Ware { now.owned(ware) == was.owned(ware) }

  claim now.cash() <= was.cash()
}

pub fn Game.new(seed: Int, purse: Cowries = starting_purse) -> Game {
  claim result.world.is_news_on_time() and result.world.masters.is_empty()
  claim never uses News.record_report except [World.pass_day]

  var caravan = Caravan.new(purse, starting_camels)
  caravan.add(:salt, starting_salt) catch _ { panic("the first load fits") }

  var world = World.new(seed, Merchant { caravan, position: :in_town(:taoudenni) })
  for _ in 0..first_day { _ = world.pass_day() }

  var game = Game { world }
  game.write("Your uncle has left you four camels, a load of salt and his debts.")
  game
}

fn Game.write(edit self, text: Str) { @journal.write(@world.day, text) }

pub fn Game.day(self) -> Day { @world.day }

pub fn Game.caravan(self) -> Caravan { @world.player.caravan }

// Returns none on the road.
pub fn Game.town(self) -> Town? { @world.player.town() }

// Returns the day that the player set out, or today if they're in a town.
pub fn Game.last_day_in_town(self) -> Day {
  if @world.player.position is :on_road(trip) { @day() - trip.days_out() } else { @day() }
}

// This is for what can only be done in a town.
pub fn Game.here(self) -> Town { @town() else panic("the player is on the road") }

pub fn Game.market(self) -> Market { @world.place(@here()).economy.market }

// Returns the latest that the player knows of a town, which is today's if they're standing in it.
pub fn Game.report(self, town: Town) -> Report? {
  if @town() == some(town) {
    return Report { day: @day(), economy: @world.place(town).economy }
  }

  @world.player.news.about(town)
}

// Returns the latest that the player knows of a master, which is how he stands if he's in their
// town.
pub fn Game.word_of(self, master: Master) -> Word? {
  claim if @world.is_news_on_time() and @town() is some(here) and result is some(word) {
    word.day + distance(word.road.from, here) <= @day()
  }

  if @town() is some(town) and master.merchant.town() == some(town) {
    return master.word(town, @steward_here(), @day())
  }

  @world.player.news.master_word(master.home)
}

// Returns how many of the trades went through.
pub fn Game.trade(edit self, trade: Trade, limit: Count) -> Count {
  claim fails == (limit > 0 and not can_trade((old self).caravan(), (old self).market(), trade))
  claim if succeeds {
    has_traded((old self).caravan(), @caravan(), trade, result)
      and (result == limit or (result < limit and not can_trade(@caravan(), @market(), trade)))
  }

  town = @here()
  @world.player.caravan.trade_up_to(edit @world.places[Int(town)].economy.market, trade, limit)
}

pub fn Game.toggle_guide(edit self) { @has_guide = not @has_guide }

pub fn Game.route(self, road: Road) -> Route { Route { road, has_guide: @has_guide } }

pub fn Game.provision(edit self, route: Route) {
  claim if succeeds { route.outlook(@caravan()) is :enough }

  town = @here()
  route.provision(edit @world.player.caravan, edit @world.places[Int(town)].economy.market)
}

// Returns how much of a good can be bought, while leaving the room and the cowries for this route.
pub fn Game.most_to_spare(self, ware: Ware, route: Route) -> Count {
  var caravan = copy @caravan(), market = copy @market()
  {
    caravan.pay(route.fee())
    route.provision(edit caravan, edit market)
    caravan.trade_up_to(edit market, :buy(ware), market.stall(ware).stock)
  } catch _ {
    0
  }
}

pub fn Game.depart(edit self, route: Route) {
  proved require is_no_shortcut(route.road)

  @world.player.depart(route)
  @world.take_leave_of_masters(route.road.from)
  @write("You leave {route.road.from.title} for {route.road.to.title}.")
}

// The purse covers whatever the lenders will call in within this many days.
pub spec fn Game.is_solvent_for(self, days: Int) -> Bool {
  @caravan().purse >= sum_called(@debt.owed, days)
}

// Travels for a day, or rests for one in a town. The journal tells of everything but the rent for a
// day's rest, which would crowd out the news there, and so is returned.
pub fn Game.pass_day(edit self) -> ignorable Cowries? {
  require @fate is none

  claim @day() == (old self).day() + 1 and has_spent_a_day(old @world.player, @world.player)
  claim have_all_kept_on((old @world).masters, @world.masters)
  claim if @fate is some(:perished) { @caravan().count(:camels) == 0 }
  claim every days: Int {
    if days >= 1 and (old self).is_solvent_for(days) {
      @fate is some(:perished) or (@fate is none and @is_solvent_for(days - 1))
    }
  }

  // The rest of the day leaves rivals and masters alone, and all takings but those that are
  // collected.
  claim World.pass_day.calls.size == 1
  claim before World.pass_day(morning) { identical(morning, old @world) }
  claim every World.pass_day(night) returned _ {
    identical(@world.rivals, night.rivals)
      and identical(@world.masters, night.masters)
      and every town: Town {
        @town() == some(town) or @world.place(town).steward == night.place(town).steward
      }
  }

  before = @caravan()
  var rent_for_rest: Cowries? = none
  if @world.pass_day() is some(stage) {
    @journal.write_stage(@day(), stage, before, @caravan())
    if @town() is not none {
      @note_arrival()
      if @collect_rent() is some(rent) { @write(house.rent_line(rent)) }
    } else if @caravan().count(:camels) == 0 {
      @fate = :perished
      return none
    }
  } else {
    rent_for_rest = @collect_rent()
  }

  @collect_takings()
  @note_stuck_caravans()
  @charge_interest()
  rent_for_rest
}

// Returns none unless the player is at one of their branches.
fn Game.collect_rent(edit self) -> Cowries? {
  at = try @branch_index()
  @branches[at].collect_rent(edit @world.player.caravan, @world.day)
}

fn Game.collect_takings(edit self) {
  claim owns_the_same(old self, self)

  town = @town() else return
  takings = @world.places[Int(town)].steward.pay_out(edit @world.player.caravan)
  if takings > 0 {
    @write("Your steward hands you {takings.with_commas()} in takings.")
  }
}

// This goes by what the player has seen or heard, so it can't outrun a traveler.
fn Game.note_stuck_caravans(edit self) {
  claim identical(self, Game { ..old self, journal: @journal })

  for master in @world.masters {
    word = @word_of(master) else continue
    @journal.write_if_stuck(@day(), master.home, word)
  }
}

fn Game.charge_interest(edit self) {
  was_warned = @debt.owed >= debt.warning_level
  @debt.pass_day()
  if not was_warned and @debt.owed >= debt.warning_level {
    @journal.write(
      @world.day,
      "The lenders are losing patience, and will soon call in your debt.",
      is_bad: true,
    )
  }

  if not @debt.is_called_in() { return }
  @journal.write(
    @world.day,
    "The lenders call in your debt of {@debt.owed.with_commas()}.",
    is_bad: true,
  )
  if @caravan().purse >= @debt.owed { _ = @repay(@debt.owed) } else { @fate = :ruined }
}

// These return how much changed hands.
pub fn Game.borrow(edit self, wanted: Cowries) -> Cowries {
  @debt.borrow(edit @world.player.caravan, wanted)
}

pub fn Game.repay(edit self, offered: Cowries) -> Cowries {
  paid = @debt.repay(edit @world.player.caravan, offered)
  if paid > 0 and @debt.owed == 0 { @write("You are free of debt.") }
  paid
}

fn Game.note_arrival(edit self) {
  place = @world.place(@here())
  talk = if place.economy.fortune is some(fortune) {
    ". The talk is: {fortune.headline()}"
  } else {
    ""
  }

  @write("You reach {@here().title}{talk}.")

  if place.last_sale is some(sale) and @day() - sale.day <= days_of_note {
    cargo = sale.cargo.ware.describe(sale.cargo.count)
    @write("{sale.seller.title} got here first, and sold {cargo} {calendar.ago(sale.day, @day())}.")
  }
}

// Returns none on the road, and in a town where the player has no branch.
fn Game.branch_index(self) -> Size? { @branches.find_where(branch => @town() == some(branch.town)) }

pub fn Game.branch_here(self) -> Branch? { @branches[try @branch_index()] }

pub fn Game.found_branch(edit self) {
  require @branch_here() is none

  @world.player.caravan.pay(house.price(@branches.size))
  @branches.push(Branch.new(@here(), @day()))
  @write("You open a branch of your house in {@here().title}.")
}

// Moves goods into this town's storeroom, or out of it if `count` is negative.
pub fn Game.put_away(edit self, ware: Ware, count: Int) {
  at = @branch_index() else panic("there's no branch here")
  @branches[at].put_away(edit @world.player.caravan, ware, count)
}

// Returns the position in the world's list of the caravan that works for the branch in `home`.
pub fn Game.master_index(self, home: Town) -> Size? {
  @world.masters.find_where(master => master.home == home)
}

// Hires a master for this town's branch, and gives him some of the player's camels and cowries.
pub fn Game.fit_out(edit self, road: Road, camels: Count, float: Cowries) {
  require @here().roads().has(road)

  claim owns_the_same(old self, self)
  claim if fails { identical(self, old self) } else { @caravan().count(:camels) >= 1 }

  opened = @branch_index() else fail Refusal.no_branch
  if @master_index(road.from) is not none { fail Refusal.has_caravan }
  if float == 0 or float % masters.float_step != 0 { fail Refusal.bad_float }

  hired = @world.player.caravan.split_off(camels, float)
  earlier = @branches[..opened].count(branch => @master_index(branch.town) is not none)
  @world.masters.insert(earlier, Master.new(road, hired, @world.player.news, @day()))
  @world.place(road.from).steward.start_afresh()
  @write("You fit out a caravan to work the road to {road.to.title}.")
}

pub fn Game.steward_here(self) -> Steward { @world.place(@here()).steward }

// An order lapses with the caravan that it was for.
pub fn Game.is_holding_here(self) -> Bool {
  @master_index(@here()) is not none and @steward_here().is_holding
}

// Tells this town's steward to hold the branch's caravan, or lifts that order.
pub fn Game.toggle_hold(edit self) {
  town = @here()
  if @master_index(town) is none { fail Refusal.no_caravan }
  @world.place(town).steward.toggle_hold()
}

// Returns the caravan that has joined the player's.
pub fn Game.take_back(edit self, at: Size) -> Caravan {
  claim owns_the_same(old self, self)
  claim succeeds == ((old @world).masters[at].merchant.town() == (old self).town())
  claim if fails {
    identical(self, old self)
  } else {
    is_sum(@caravan(), (old self).caravan(), result)
  }

  if @world.masters[at].merchant.town() != some(@here()) { fail Refusal.not_here }

  master = @world.masters.remove(at)
  @world.player.caravan.join(master.merchant.caravan)
  @write("You take back your caravan from {master.home.title}.")
  master.merchant.caravan
}

pub fn Game.has_won(self) -> Bool { @branches.size >= house.branches_to_win and @debt.owed == 0 }

pub fn Game.celebrate(edit self) { @has_celebrated = true }

// Makes a whole journey by the game's own steps, and returns whether it went as the warnings said.
// The prover shows that it always does, in any game and so with any luck.
pub fn is_warning_honest(edit game: Game, route: Route) -> Bool {
  require game.fate is none, game.town() == some(route.road.from)
  proved require is_no_shortcut(route.road)

  claim result

  start = copy game.caravan()
  camels = start.count(:camels)
  game.depart(route) catch _ { return camels == 0 or start.purse < route.fee() }

  is_solvent = game.debt.shortfall(game.caravan().purse, route.longest()) is none
  var days = 0
  while game.town() is none and game.fate is none {
    invariant match game.world.player.position {
      :on_road(trip) => trip.route == route
        and days == trip.days_out()
        and trip.covered < route.road.days
        and route.road.days + trip.delayed <= route.longest()
      :in_town(town) => town == route.road.to and route.road.days <= days <= route.longest()
    }

    invariant if days > supply_days(start) {
      game.caravan().count(:camels) < camels
    } else {
      game.caravan().count(:camels) == camels
        and game.caravan().count(:water) == start.count(:water) - days * camels
        and game.caravan().count(:fodder) == start.count(:fodder) - days * camels
    }

    invariant if game.fate is some(:perished) { game.caravan().count(:camels) == 0 }
    invariant if is_solvent {
      game.fate is some(:perished)
        or (game.fate is none and game.is_solvent_for(route.longest() - days))
    }

    game.pass_day()
    days += 1
  }

  // The lenders may end a journey early, whatever the supplies, but not without a warning.
  is_ruined = game.fate is some(:ruined)
  has_arrived = game.town() == some(route.road.to) and days >= route.road.days
  has_run_short = game.caravan().count(:camels) != camels
  is_as_foretold = match route.outlook(start) {
    :enough => not has_run_short and (has_arrived or is_ruined)
    :tight => has_run_short == (days > supply_days(start))
    :short => has_run_short or (is_ruined and not has_arrived)
  }

  is_as_foretold and days <= route.longest() and not (is_solvent and is_ruined)
}
