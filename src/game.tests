import crc
import random { Rng }
import ./helpers/games {
  await_master, bring_master_nearly_home, bring_player_nearly_to_gao, finish_journey, first_master,
  game_in_gao, game_with_master, game_with_twelve, give, has_written, latest_word, leave_by_chance,
  leave_for, meddle, move_to, new_game, roam, route_to, set_caravan,
}
import ./masters { gao_to_timbuktu }
import ./rivals
import ./saves { old_game_with_twelve }

// Only this module may change a Game's fields, so other tests go through these.
pub fn world_of(game: Game) -> edit World { game.world }

pub fn guided_game_in(start: World) -> Game { Game { world: start, has_guide: true } }

pub fn add_branch(edit game: Game, branch: Branch) { game.branches.push(branch) }

pub fn set_debt(edit game: Game, owed: Cowries) { game.debt = debt.debt_of(owed) }

// Returns how many days the lenders take to call in the debt. The rest of the world stands still,
// since a small debt takes nearly ten years.
pub fn wait_for_lenders(edit game: Game) -> Count {
  var days = 0
  while game.debt.owed > 0 and game.fate is none {
    game.charge_interest()
    days += 1
  }

  days
}

pub fn write_line(edit game: Game, text: Str) { game.write(text) }

pub fn tell_of_stuck_caravans(edit game: Game) { game.note_stuck_caravans() }

pub fn tell_if_stuck(edit game: Game, home: Town, word: Word) {
  game.journal.write_if_stuck(game.day(), home, word)
}

test "in any new game, the first load can be taken safely to Timbuktu" {
  var game = Game.new(each(0..20))
  game.has_guide = true
  route = route_to(game, :timbuktu)
  game.provision(route)
  game.depart(route)
  finish_journey(edit game)
  expect game.town() == :timbuktu and game.caravan().count(:camels) == 4
  expect 9 <= game.day() - first_day <= 11 and has_written(game, "You reach Timbuktu")
}

test "setting out with nothing is the end of the caravan" {
  var game = copy new_game
  game.depart(route_to(game, :timbuktu))
  finish_journey(edit game)
  expect game.fate == :perished and game.day() == first_day + 4
  expect has_written(game, "1 camel dies") and has_written(game, "You lose")
}

test "the warning is honest from the first town, with any supplies" {
  var game = copy new_game
  route = game.route(game.here().roads()[each(0..5)])
  _ = game.trade(:sell(:salt), 17)
  days = each(0, route.road.days, route.longest())
  for ware in wares.supplies { expect game.trade(:buy(ware), 4 * days) == 4 * days }
  expect is_warning_honest(edit game, route) and game.day() > first_day
}

test "the journal says when a rival got there first" {
  var game = copy new_game
  cargo = news.Cargo { ware: :salt, count: 70 }
  game.world.place(:taoudenni).last_sale = world.Sale { seller: :musa, cargo, day: first_day - 3 }
  game.note_arrival()
  expect has_written(game, "Musa got here first, and sold 70 slabs of salt 3 days ago.")
}

test "rent builds up while the player is away, and is paid once" {
  var game = copy new_game
  give(edit game, house.price(0) + 20_000)
  game.found_branch()
  for town in [Town.timbuktu, :taoudenni] {
    game.provision(route_to(game, town))
    game.depart(route_to(game, town))
    purse = game.caravan().purse
    finish_journey(edit game)
    days_paid = if town is :taoudenni { game.day() - first_day } else { 0 }
    expect game.caravan().purse == purse + days_paid * house.daily_rent
  }

  purse = game.caravan().purse
  game.pass_day()
  expect game.caravan().purse == purse + house.daily_rent
}

// Makes one trip, as a sensible player might: it sells up, borrows if it's short, sells the camels
// that it still can't feed and load, spends what it can spare on a camel, the debt or a branch, and
// then plans as a rival would.
fn Game.play_a_trip(edit self, herd: Int, edit rng: Rng) {
  for ware in wares.goods { _ = @trade(:sell(ware), @caravan().count(ware)) }

  reserve = 3000 * @caravan().count(:camels)
  if @caravan().count(:camels) < herd and @caravan().purse > reserve + 8000 {
    _ = @trade(:buy(:camels), 1)
  }

  _ = @borrow(max(reserve - @caravan().purse, 0))
  while @caravan().purse < 2000 * @caravan().count(:camels) and @caravan().count(:camels) > 1 {
    _ = @trade(:sell(:camels), 1)
  }

  _ = @repay(max(@caravan().purse - reserve - 8000, 0))
  if @branch_here() is none and @caravan().purse > house.price(@branches.size) + reserve {
    @found_branch()
  }

  plan = rivals.plan(@world.player, @here(), @market(), edit rng) else return @pass_day()
  for purchase in plan.purchases { _ = @trade(purchase, 1) }
  @depart(plan.route)
  finish_journey(edit self)
}

test "steady trading makes a great house, in more than one year and fewer than four" {
  var game = Game.new(each(1..=6)), rng = random.new(1)
  herd = each(8, 24)
  while not game.has_won() {
    expect game.fate is none and game.day() < first_day + 4 * calendar.days_per_year
    game.play_a_trip(herd, edit rng)
  }

  expect game.day() > first_day + calendar.days_per_year
}

test "fitting out moves camels and cowries, and taking back that day restores them" {
  var game = game_with_master()
  kept = game.caravan()
  expect (kept.count(:camels), kept.count(:salt), kept.purse) == (11, 70, 30_000)
  expect first_master(game).merchant.caravan == Caravan.new(20_000, 5)
  expect first_master(game).merchant.news == game.world.player.news
  _ = game.take_back(0)
  expect game.caravan() == game_in_gao().caravan() and game.world.masters.is_empty()
}

test "a refusal to fit out says why, and changes nothing" {
  (camels, float, reason) = each(
    (6, 20_000, Refusal.overloaded),
    (5, 51_000, Refusal.too_poor),
    (0, 20_000, Refusal.no_herd),
    (17, 20_000, Refusal.last_camel),
    (5, 0, Refusal.bad_float),
    (5, 1500, Refusal.bad_float),
  )
  var game = game_in_gao()
  expect game.refusal_of(gao_to_timbuktu, camels, float) == reason
}

fn Game.refusal_of(self, road: Road, camels: Count, float: Cowries) -> Refusal? {
  var trial = copy self
  trial.fit_out(road, camels, float) catch refusal {
    expect trial == self
    return refusal
  }

  none
}

test "a caravan needs a branch that has none, and can't take the last camel" {
  expect game_with_master().refusal_of(gao_to_timbuktu, 1, 1000) == :has_caravan

  var game = game_in_gao()
  set_caravan(edit game, Caravan.new(50_000, 16))
  expect game.refusal_of(gao_to_timbuktu, 16, 1000) == :last_camel
  expect game.refusal_of(gao_to_timbuktu, 15, 50_000) is none
  move_to(edit game, :timbuktu)
  expect game.refusal_of(gao_to_timbuktu.reversed(), 1, 1000) == :no_branch
}

test "a master leaves the next day, and can be taken back only where he and the player both are" {
  var game = game_with_master()
  game.pass_day()
  expect first_master(game).merchant.town() is none and game.take_back(0) fails :not_here
  await_master(edit game, :timbuktu)
  expect game.take_back(0) fails :not_here

  move_to(edit game, :timbuktu)
  (own, hired) = (game.caravan(), first_master(game).merchant.caravan)
  expect game.take_back(0) == hired and game.caravan().count(:camels) == 16
  expect game.caravan().purse == own.purse + hired.purse
  expect Ware.all.all(ware => game.caravan().count(ware) == own.count(ware) + hired.count(ware))
}

test "masters are kept in the order of their branches, whichever was fitted out first" {
  var game = game_in_gao()
  set_caravan(edit game, Caravan.new(50_000, 16))
  for town in [Town.kano, :walata] { add_branch(edit game, Branch.new(town, game.day())) }
  for town in each(
    [Town.walata, :kano, :gao],
    [Town.kano, :walata, :gao],
    [Town.gao, :walata, :kano],
  ) {
    move_to(edit game, town)
    game.fit_out(town.roads()[0], 1, 1000)
  }

  expect game.world.masters.map(master => master.home) == [:gao, :kano, :walata]
}

test "takings wait with the steward, and are collected once, with the rent" {
  var game = game_with_master()
  (purse, takings) = each((26_500, 6500), (18_000, 0))
  game.toggle_hold()
  bring_master_nearly_home(edit game, purse)
  move_to(edit game, :timbuktu)
  for _ in 0..29 { game.pass_day() }
  expect game.caravan().purse == 30_000
    and first_master(game).merchant.caravan.purse == purse - takings

  bring_player_nearly_to_gao(edit game, 30_000)
  game.pass_day()
  expect game.town() == :gao and game.caravan().purse == 30_000 + 1800 + takings
  expect has_written(game, "1,800 in rent") and game.steward_here().handed_over == takings
  expect has_written(game, "6,500 in takings") == (takings > 0) and not has_written(game, " 0 in")

  game.pass_day()
  expect game.caravan().purse == 30_000 + 1860 + takings
}

test "a player who's resting at the branch gets the takings on the day that he comes home" {
  var game = game_with_master()
  bring_master_nearly_home(edit game, 26_500)
  game.pass_day()
  expect game.caravan().purse == 30_000 + 60 + 6500 and has_written(game, "6,500 in takings")
}

test "takings outlast the caravan that left them" {
  var game = game_with_master()
  bring_master_nearly_home(edit game, 26_500)
  move_to(edit game, :timbuktu)
  await_master(edit game, :timbuktu)
  _ = game.take_back(0)
  move_to(edit game, :gao)
  game.pass_day()
  expect has_written(game, "6,500 in takings")
}

test "a hold changes nothing until he's home, and he leaves the day after it's lifted" {
  var free = game_with_master()
  free.pass_day()
  var held = copy free
  held.toggle_hold()
  while first_master(free).merchant.town() != :gao {
    expect first_master(held) == first_master(free)
    free.pass_day()
    held.pass_day()
    expect held.caravan() == free.caravan()
  }

  for _ in 0..7 { held.pass_day() }
  expect first_master(held).merchant.town() == :gao
  expect first_master(held).merchant.caravan == first_master(free).merchant.caravan
  held.toggle_hold()
  held.pass_day()
  expect first_master(held).merchant.town() is none
}

test "a hold is ordered only at the caravan's branch, and isn't passed on to the next caravan" {
  var game = game_with_master()
  bring_master_nearly_home(edit game, 26_500)
  await_master(edit game, :gao)
  await_master(edit game, :timbuktu)
  game.toggle_hold()
  expect game.steward_here().is_holding and game.steward_here().handed_over == 6500

  move_to(edit game, :timbuktu)
  expect game.toggle_hold() fails :no_caravan
  _ = game.take_back(0)
  move_to(edit game, :gao)
  expect game.toggle_hold() fails :no_caravan
  game.fit_out(gao_to_timbuktu, 2, 5000)
  expect game.steward_here() == Steward.new()
}

test "word of his leaving the other end takes the road's days to come, and his rest isn't news" {
  var game = game_with_master()
  game.pass_day()
  first = latest_word(game)
  expect (first.day, first.road, first.activity) == (first_day + 1, gao_to_timbuktu, :leaving)

  await_master(edit game, :timbuktu)
  leaves = game.day() + 2
  while game.day() < leaves + 5 {
    expect latest_word(game) == first
    game.pass_day()
  }

  expect game.world.place(:timbuktu).news.word(:gao)?.day == leaves
}

test "word of each day that he waits or is held spreads from that town" {
  var game = game_in_gao()
  (camels, activity) = each((5, news.Activity.waiting), (1, news.Activity.held))
  game.fit_out(gao_to_timbuktu, camels, 1000)
  if activity is :held { game.toggle_hold() }
  move_to(edit game, :timbuktu)
  for _ in 0..60 {
    game.pass_day()
    expect game.world.place(:gao).news.word(:gao)?.day == game.day()
  }

  word = latest_word(game)
  expect word.activity == activity and first_day + 20 < word.day <= game.day() - 5
}

test "a master brings his news to town, and hears the talk there" {
  var game = game_with_master()
  for _ in 0..30 {
    game.world.travelers.clear()
    for edit rival in game.world.rivals { rival.merchant.position = :in_town(:bilma) }
    game.pass_day()
    if first_master(game).merchant.town() == :timbuktu { break }
  }

  expect game.world.place(:timbuktu).news.about(:gao)?.day == first_day + 1
  expect first_master(game).merchant.news.about(:timbuktu)?.day == game.day() - 1
}

test "the player remembers how a master stood in the town that they left" {
  var game = game_with_master()
  await_master(edit game, :timbuktu)
  move_to(edit game, :timbuktu)
  seen = latest_word(game)
  expect (seen.activity, seen.purse) == (:resting, first_master(game).merchant.caravan.purse)
  leave_for(edit game, :walata)
  while game.town() is none {
    expect latest_word(game) == seen
    game.pass_day()
  }
}

test "word of a caravan that was taken back is never taken for word of the next" {
  var game = game_with_master()
  game.toggle_hold()
  game.pass_day()
  _ = game.take_back(0)
  game.fit_out(route_to(game, :kano).road, 2, 5000)
  leave_for(edit game, :timbuktu)
  for _ in 0..40 {
    expect latest_word(game).activity != :held
    expect not [latest_word(game).road.from, latest_word(game).road.to].has(:timbuktu)
    game.pass_day()
  }
}

// Takes a quarter of the first master's goods, as raiders would.
pub fn raid_master(edit game: Game) {
  edit caravan = game.world.masters[0].merchant.caravan
  for ware in wares.goods { caravan.lose(ware, caravan.count(ware) / 4) }
}

// Roams for a year, and returns a checksum of each day's markets, talk, takings and merchants.
fn checksum_of_year(start: Game) -> u32 {
  var game = copy start, rng = random.new(1), checksum: u32 = 0
  for _ in 0..calendar.days_per_year {
    roam(edit game, edit rng)
    for place in game.world.places {
      stocks = Ware.all.map(ware => place.economy.market.stall(ware).stock)
      checksum = crc.crc32(checksum, "{stocks} {place.steward.takings} {dates_of(place.news)}")
    }

    traders = [game.world.player]
      + game.world.rivals.map(rival => rival.merchant)
      + game.world.masters.map(master => master.merchant)
    for trader in traders {
      load = Ware.all.map(ware => trader.caravan.count(ware))
      town = trader.town()?.title else "the road"
      checksum = crc.crc32(checksum, "{town} {trader.caravan.purse} {load} {dates_of(trader.news)}")
    }
  }

  checksum
}

fn dates_of(heard: News) -> List<Int> {
  Town.all.map(town => heard.about(town)?.day else -1)
    + Town.all.map(home => heard.word(home)?.day else -1)
    + rivals.Name.all.map(name => heard.sighting(name)?.day else -1)
}

// The checksums were recorded with the version before the journal told of stuck caravans.
test "twelve caravans, and the world around them, go as they did before the journal told of them" {
  expect checksum_of_year(game_with_twelve(1)) == 1243739512
  expect checksum_of_year(old_game_with_twelve()) == 393924518
}

// Gives the player word of this many penniless masters, so that tomorrow brings a line for each.
pub fn hear_of_waits(edit game: Game, count: Size) {
  for home in Town.all.first_items(count) {
    game.world.masters.push(
      Master.new(home.roads()[0], Caravan.new(0, 1), News.new(), game.day() - 1)
    )
    game.world.take_leave_of_masters(home)
  }
}

// Passes a day, checks where every cowrie went, and returns the takings that reached the player.
fn Game.pass_audited_day(edit self) -> Int {
  morning = copy self
  @pass_day()
  handed_over = world.audit(morning.world, @world)
  var rent = 0, collected = 0
  for branch in morning.branches {
    due = morning.world.place(branch.town).steward.takings + handed_over[Int(branch.town)]
    is_here = @town() == branch.town
    expect @world.place(branch.town).steward.takings == if is_here { 0 } else { due }
    if is_here { (rent, collected) = (branch.rent_due(@day()), due) }
  }

  expect @caravan().purse == morning.caravan().purse + rent + collected
  collected
}

test "over whole days, a purse changes only by trades, fees, and takings that reach the player" {
  seed = each(1..=4)
  var game = game_with_twelve(seed), rng = random.new(seed), collected = 0
  for _ in 0..2 * calendar.days_per_year {
    // A rival who's poor sells camels, or goes without a guide, and buys camels again later.
    edit trader = game.world.rivals[rng.below(rivals.Name.all.size)].merchant
    if trader.town() is not none and rng.below(10) == 0 {
      trader.caravan = Caravan.new(rng.below(3000), rng.between(1, 3))
    }

    _ = meddle(edit game, edit rng)
    leave_by_chance(edit game, edit rng)
    collected += game.pass_audited_day()
  }

  expect collected > 0
}
