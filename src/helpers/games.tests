// Games for tests to start from, and ways to arrange, play and read them.
import random { Rng }
import ../atlas { Town }
import ../calendar
import ../caravan { Caravan }
import ../game { Game, add_branch, set_debt, world_of }
import ../house { Branch }
import ../journey { Route }
import ../masters { Master, gao_to_timbuktu }
import ../merchant { Merchant }
import ../news { Word }
import ../wares { Count, Cowries, Ware }
import ../world

// ---- Games to start from

pub const new_game = Game.new(1)

// Returns a game in which the player has just opened a branch in Gao, and has 16 camels, 70 salt,
// 50,000 cowries and no debt.
pub fn game_in_gao() -> Game {
  var game = copy new_game, caravan = Caravan.new(50_000, 16)
  caravan.add(:salt, 70)
  move_to(edit game, :gao)
  set_caravan(edit game, caravan)
  set_debt(edit game, 0)
  add_branch(edit game, Branch.new(:gao, game.day()))
  game
}

// The same, with five camels and 20,000 fitted out for Timbuktu.
pub fn game_with_master() -> Game {
  var game = game_in_gao()
  game.fit_out(gao_to_timbuktu, 5, 20_000) catch _ { panic("the player can spare them") }
  game
}

// The player is in Gao on 24 October, and has just fitted out a caravan that can't pay its fees.
pub fn game_with_poor_master() -> Game {
  var game = game_in_gao()
  while calendar.short_date(game.day()) != "24 Oct" { game.pass_day() }
  game.fit_out(route_to(game, :kano).road, 5, 1000)
  game
}

pub const stuck_in_gao = "Your Gao caravan is stuck in Gao with 1,000."

// The player is in Kano, whose caravan is held. Gao's is on the road, and has left takings.
pub fn game_with_everything() -> Game {
  var game = game_with_master()
  bring_master_nearly_home(edit game, 26_500)
  move_to(edit game, :kano)
  add_branch(edit game, Branch.new(:kano, game.day()))
  set_caravan(edit game, Caravan.new(30_000, 11))
  game.fit_out(route_to(game, :agadez).road, 3, 9000)
  game.toggle_hold()
  for _ in 0..4 { game.pass_day() }
  expect first_master(game).merchant.town() is none
    and game.world.place(:gao).steward.takings == 6500
  game
}

// Returns a game with a caravan from every town, on floats that will leave many of them stuck.
pub fn game_with_twelve(seed: Int) -> Game {
  var game = Game.new(seed)
  stock_every_town(edit game, 0)
  hire_everywhere(edit game, camels: 6, float: 21_000)
  set_caravan(edit game, Caravan.new(1_000_000, 4))
  _ = game.repay(game.debt.owed)
  game.celebrate()
  game
}

// ---- Arranging a game, in ways that no player could

// A debt of this much will be called in tomorrow, at 40,024.
pub const due_tomorrow = 39_970

// Returns a caravan with as much as fits of these amounts, which are in Ware's order.
pub fn caravan_with(purse: Int, camels: Int, amounts: [Int]) -> Caravan {
  var caravan = Caravan.new(purse, camels)
  for at, amount in amounts {
    ware = Ware.all[at]
    caravan.add(ware, min(amount, caravan.room() / ware.kilos))
  }

  caravan
}

pub fn set_caravan(edit game: Game, caravan: Caravan) {
  world_of(edit game).player.caravan = caravan
}

pub fn give(edit game: Game, amount: Cowries) { world_of(edit game).player.caravan.earn(amount) }

// Puts the player in a town at once.
pub fn move_to(edit game: Game, town: Town) { world_of(edit game).player.position = :in_town(town) }

// Gives the player a branch in every town, with this much of each good in its store.
pub fn stock_every_town(edit game: Game, count: Count) {
  for town in Town.all {
    var branch = Branch.new(town, game.day()), carrier = Caravan.new(0, count)
    for ware in wares.goods {
      carrier.add(ware, count)
      branch.put_away(edit carrier, ware, count)
    }

    add_branch(edit game, branch)
  }
}

// Fits out a caravan at every branch, and has the player see each of them.
pub fn hire_everywhere(edit game: Game, camels: Count, float: Cowries) {
  Merchant { caravan, position, .. } = copy game.world.player
  for town in game.branches.map(branch => branch.town) {
    move_to(edit game, town)
    set_caravan(edit game, Caravan.new(float, camels + 1))
    road = town.roads().max_by(each => each.to.title.size) else panic("there are roads")
    game.fit_out(road, camels, float)
    world_of(edit game).take_leave_of_masters(town)
  }

  (world_of(edit game).player.caravan, world_of(edit game).player.position) = (caravan, position)
}

// Leaves this much with the steward of the player's town.
pub fn leave_takings(edit game: Game, takings: Cowries) {
  var giver = Caravan.new(takings, 1)
  world_of(edit game).place(game.here()).steward.receive(edit giver, 0)
}

// Puts a merchant on the road, sure to reach Gao tomorrow with this purse, five camels and no
// goods.
fn put_a_day_from_gao(edit trader: Merchant, purse: Cowries) {
  route = Route { road: gao_to_timbuktu.reversed(), has_guide: true }
  (trader.caravan, trader.position) = (Caravan.new(purse + route.fee(), 5), :in_town(:timbuktu))
  for ware in wares.supplies { trader.caravan.add(ware, 30) }
  trader.depart(route)

  // A storm uses up the only day that they could lose.
  :on_road(begun) = trader.position else panic("they have left")
  var trip = begun
  for luck in [journey.Luck.sandstorm, :fair, :fair, :fair, :fair] {
    _ = trip.pass_day(edit trader.caravan, luck)
  }

  trader.position = :on_road(trip)
}

pub fn bring_master_nearly_home(edit game: Game, purse: Cowries) {
  put_a_day_from_gao(edit world_of(edit game).masters[0].merchant, purse)
}

pub fn bring_player_nearly_to_gao(edit game: Game, purse: Cowries) {
  put_a_day_from_gao(edit world_of(edit game).player, purse)
}

pub fn change_distant_towns(edit game: Game) {
  world_of(edit game) = world.changed_beyond(game.here(), game.world)
}

// ---- Playing

pub fn route_to(game: Game, town: Town) -> Route {
  road = game.here().roads().first_where(each => each.to == town) else panic("there's no such road")
  game.route(road)
}

// Sells any salt to make room, buys supplies and sets out.
pub fn leave_for(edit game: Game, town: Town) {
  _ = game.trade(:sell(:salt), game.caravan().count(:salt))
  game.provision(route_to(game, town))
  game.depart(route_to(game, town))
}

pub fn finish_journey(edit game: Game) {
  while game.town() is none and game.fate is none { game.pass_day() }
}

// Sends the player down any road, if they're in a town.
pub fn wander(edit game: Game, edit rng: Rng) {
  town = game.town() else return
  road = rng.choice(town.roads()) else panic("there are roads")
  leave_for(edit game, road.to)
}

// They do that on one day in four, unless the town can't supply them.
pub fn leave_by_chance(edit game: Game, edit rng: Rng) {
  if game.town() is not none and rng.below(4) == 0 {
    wander(edit game, edit rng) catch :sold_out {}
  }
}

// Passes a day, on which the player may set out.
pub fn roam(edit game: Game, edit rng: Rng) {
  leave_by_chance(edit game, edit rng)
  game.pass_day()
}

// Passes days until the first master is in this town.
pub fn await_master(edit game: Game, town: Town) {
  for _ in 0..30 {
    game.pass_day()
    if first_master(game).merchant.town() == town { return }
  }

  panic("he didn't get there")
}

// Now and then changes the hold on this town's caravan, or replaces it. Returns any new master.
pub fn meddle(edit game: Game, edit rng: Rng) -> Master? {
  at = try game.master_index(try game.town())
  if rng.below(3) == 0 { game.toggle_hold() }
  if rng.below(4) > 0 or game.world.masters[at].merchant.town() != game.town() { return none }
  _ = game.take_back(at)
  set_caravan(edit game, Caravan.new(1_000_000, 10))
  game.fit_out(try rng.choice(game.here().roads()), 6, 1000 * rng.between(1, 12))
  game.world.masters[at]
}

// ---- Reading a game

pub fn has_written(game: Game, text: Str) -> Bool {
  game.journal.entries.any(entry => entry.text.contains(text))
}

pub fn first_master(game: Game) -> Master { game.world.masters[0] }

pub fn latest_word(game: Game) -> Word {
  game.word_of(first_master(game)) else panic("he's been seen")
}
