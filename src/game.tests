import random { Rng }
import ./helpers/games {
  finish_journey, game_with_twelve, give, has_written, leave_by_chance, meddle, new_game, route_to,
}
import ./rivals

// Only this module may change a Game's fields, so other tests go through these.
pub fn world_of(game: Game) -> edit World { game.world }

pub fn guided_game_in(start: World) -> Game { Game { world: start, has_guide: true } }

pub fn add_branch(edit game: Game, branch: Branch) { game.branches.push(branch) }

pub fn set_debt(edit game: Game, owed: Cowries) { game.debt = debt.debt_of(owed) }

// Returns how many days the lenders take to call in the debt. The rest of the world stands still,
// since a small debt takes nearly ten years.
pub fn wait_for_lenders(edit game: Game) -> Count {
  var days = 0
  while game.debt.owed > 0 and game.fate is none {
    game.charge_interest()
    days += 1
  }

  days
}

pub fn write_line(edit game: Game, text: Str) { game.write(text) }

pub fn tell_of_stuck_caravans(edit game: Game) { game.note_stuck_caravans() }

pub fn tell_if_stuck(edit game: Game, home: Town, word: Word) {
  game.journal.write_if_stuck(game.day(), home, word)
}

// Makes one trip, as a sensible player might: it sells up, borrows if it's short, sells the camels
// that it still can't feed and load, spends what it can spare on a camel, the debt or a branch, and
// then plans as a rival would.
fn Game.play_a_trip(edit self, herd: Int, edit rng: Rng) {
  for ware in wares.goods { _ = @trade(:sell(ware), @caravan().count(ware)) }

  reserve = 3000 * @caravan().count(:camels)
  if @caravan().count(:camels) < herd and @caravan().purse > reserve + 8000 {
    _ = @trade(:buy(:camels), 1)
  }

  _ = @borrow(max(reserve - @caravan().purse, 0))
  while @caravan().purse < 2000 * @caravan().count(:camels) and @caravan().count(:camels) > 1 {
    _ = @trade(:sell(:camels), 1)
  }

  _ = @repay(max(@caravan().purse - reserve - 8000, 0))
  if @branch_here() is none and @caravan().purse > house.price(@branches.size) + reserve {
    @found_branch()
  }

  plan = rivals.plan(@world.player, @here(), @market(), edit rng) else return @pass_day()
  for purchase in plan.purchases { _ = @trade(purchase, 1) }
  @depart(plan.route)
  finish_journey(edit self)
}

// Passes a day, checks where every cowrie went, and returns the takings that reached the player.
fn Game.pass_audited_day(edit self) -> Int {
  morning = copy self
  @pass_day()
  handed_over = world.audit(morning.world, @world)
  var rent = 0, collected = 0
  for branch in morning.branches {
    due = morning.world.place(branch.town).steward.takings + handed_over[Int(branch.town)]
    is_here = @town() == branch.town
    expect @world.place(branch.town).steward.takings == if is_here { 0 } else { due }
    if is_here { (rent, collected) = (branch.rent_due(@day()), due) }
  }

  expect @caravan().purse == morning.caravan().purse + rent + collected
  collected
}

test "in any new game, the first load can be taken safely to Timbuktu" {
  var game = Game.new(each(0..20))
  game.has_guide = true
  route = route_to(game, :timbuktu)
  game.provision(route)
  game.depart(route)
  finish_journey(edit game)
  expect game.town() == :timbuktu and game.caravan().count(:camels) == 4
  expect 9 <= game.day() - first_day <= 11 and has_written(game, "You reach Timbuktu")
}

test "setting out with nothing is the end of the caravan" {
  var game = copy new_game
  game.depart(route_to(game, :timbuktu))
  finish_journey(edit game)
  expect game.fate == :perished and game.day() == first_day + 4
  expect has_written(game, "1 camel dies") and has_written(game, "You lose")
}

test "the warning is honest from the first town, with any supplies" {
  var game = copy new_game
  route = game.route(game.here().roads()[each(0..5)])
  _ = game.trade(:sell(:salt), 17)
  days = each(0, route.road.days, route.longest())
  for ware in wares.supplies { expect game.trade(:buy(ware), 4 * days) == 4 * days }
  expect is_warning_honest(edit game, route) and game.day() > first_day
}

test "the journal says when a rival got there first" {
  var game = copy new_game
  cargo = news.Cargo { ware: :salt, count: 70 }
  game.world.place(:taoudenni).last_sale = world.Sale { seller: :musa, cargo, day: first_day - 3 }
  game.note_arrival()
  expect has_written(game, "Musa got here first, and sold 70 slabs of salt 3 days ago.")
}

test "rent builds up while the player is away, and is paid once" {
  var game = copy new_game
  give(edit game, house.price(0) + 20_000)
  game.found_branch()
  for town in [Town.timbuktu, :taoudenni] {
    game.provision(route_to(game, town))
    game.depart(route_to(game, town))
    purse = game.caravan().purse
    finish_journey(edit game)
    days_paid = if town is :taoudenni { game.day() - first_day } else { 0 }
    expect game.caravan().purse == purse + days_paid * house.daily_rent
  }

  purse = game.caravan().purse
  game.pass_day()
  expect game.caravan().purse == purse + house.daily_rent
}

test "steady trading makes a great house, in more than one year and fewer than four" {
  var game = Game.new(each(1..=6)), rng = random.new(1)
  herd = each(8, 24)
  while not game.has_won() {
    expect game.fate is none and game.day() < first_day + 4 * calendar.days_per_year
    game.play_a_trip(herd, edit rng)
  }

  expect game.day() > first_day + calendar.days_per_year
}

test "over whole days, a purse changes only by trades, fees, and takings that reach the player" {
  seed = each(1..=4)
  var game = game_with_twelve(seed), rng = random.new(seed), collected = 0
  for _ in 0..2 * calendar.days_per_year {
    // A rival who's poor sells camels, or goes without a guide, and buys camels again later.
    edit trader = game.world.rivals[rng.below(rivals.Name.all.size)].merchant
    if trader.town() is not none and rng.below(10) == 0 {
      trader.caravan = Caravan.new(rng.below(3000), rng.between(1, 3))
    }

    _ = meddle(edit game, edit rng)
    leave_by_chance(edit game, edit rng)
    collected += game.pass_audited_day()
  }

  expect collected > 0
}
