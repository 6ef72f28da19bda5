// Fitting out, taking back, takings, holds and word, in a whole game. masters.tests has a master's
// own work, and caravans_panel.tests has the keys.
import ./atlas { Road, Town }
import ./caravan { Caravan, Refusal }
import ./game { Game, add_branch, first_day, world_of }
import ./helpers/games {
  await_master, bring_master_nearly_home, bring_player_nearly_to_gao, first_master, game_in_gao,
  game_with_master, has_written, latest_word, leave_for, move_to, route_to, set_caravan,
}
import ./house { Branch }
import ./masters { gao_to_timbuktu }
import ./news
import ./steward { Steward }
import ./wares { Count, Cowries, Ware }

fn Game.refusal_of(self, road: Road, camels: Count, float: Cowries) -> Refusal? {
  var trial = copy self
  trial.fit_out(road, camels, float) catch refusal {
    expect trial == self
    return refusal
  }

  none
}

test "fitting out moves camels and cowries, and taking back that day restores them" {
  var game = game_with_master()
  kept = game.caravan()
  expect (kept.count(:camels), kept.count(:salt), kept.purse) == (11, 70, 30_000)
  expect first_master(game).merchant.caravan == Caravan.new(20_000, 5)
  expect first_master(game).merchant.news == game.world.player.news
  _ = game.take_back(0)
  expect game.caravan() == game_in_gao().caravan() and game.world.masters.is_empty()
}

test "a refusal to fit out says why, and changes nothing" {
  (camels, float, reason) = each(
    (6, 20_000, Refusal.overloaded),
    (5, 51_000, Refusal.too_poor),
    (0, 20_000, Refusal.no_herd),
    (17, 20_000, Refusal.last_camel),
    (5, 0, Refusal.bad_float),
    (5, 1500, Refusal.bad_float),
  )
  var game = game_in_gao()
  expect game.refusal_of(gao_to_timbuktu, camels, float) == reason
}

test "a caravan needs a branch that has none, and can't take the last camel" {
  expect game_with_master().refusal_of(gao_to_timbuktu, 1, 1000) == :has_caravan

  var game = game_in_gao()
  set_caravan(edit game, Caravan.new(50_000, 16))
  expect game.refusal_of(gao_to_timbuktu, 16, 1000) == :last_camel
  expect game.refusal_of(gao_to_timbuktu, 15, 50_000) is none
  move_to(edit game, :timbuktu)
  expect game.refusal_of(gao_to_timbuktu.reversed(), 1, 1000) == :no_branch
}

test "a master leaves the next day, and can be taken back only where he and the player both are" {
  var game = game_with_master()
  game.pass_day()
  expect first_master(game).merchant.town() is none and game.take_back(0) fails :not_here
  await_master(edit game, :timbuktu)
  expect game.take_back(0) fails :not_here

  move_to(edit game, :timbuktu)
  (own, hired) = (game.caravan(), first_master(game).merchant.caravan)
  expect game.take_back(0) == hired and game.caravan().count(:camels) == 16
  expect game.caravan().purse == own.purse + hired.purse
  expect Ware.all.all(ware => game.caravan().count(ware) == own.count(ware) + hired.count(ware))
}

test "masters are kept in the order of their branches, whichever was fitted out first" {
  var game = game_in_gao()
  set_caravan(edit game, Caravan.new(50_000, 16))
  for town in [Town.kano, :walata] { add_branch(edit game, Branch.new(town, game.day())) }
  for town in each(
    [Town.walata, :kano, :gao],
    [Town.kano, :walata, :gao],
    [Town.gao, :walata, :kano],
  ) {
    move_to(edit game, town)
    game.fit_out(town.roads()[0], 1, 1000)
  }

  expect game.world.masters.map(master => master.home) == [:gao, :kano, :walata]
}

test "takings wait with the steward, and are collected once, with the rent" {
  var game = game_with_master()
  (purse, takings) = each((26_500, 6500), (18_000, 0))
  game.toggle_hold()
  bring_master_nearly_home(edit game, purse)
  move_to(edit game, :timbuktu)
  for _ in 0..29 { game.pass_day() }
  expect game.caravan().purse == 30_000
    and first_master(game).merchant.caravan.purse == purse - takings

  bring_player_nearly_to_gao(edit game, 30_000)
  game.pass_day()
  expect game.town() == :gao and game.caravan().purse == 30_000 + 1800 + takings
  expect has_written(game, "1,800 in rent") and game.steward_here().handed_over == takings
  expect has_written(game, "6,500 in takings") == (takings > 0) and not has_written(game, " 0 in")

  game.pass_day()
  expect game.caravan().purse == 30_000 + 1860 + takings
}

test "a player who's resting at the branch gets the takings on the day that he comes home" {
  var game = game_with_master()
  bring_master_nearly_home(edit game, 26_500)
  game.pass_day()
  expect game.caravan().purse == 30_000 + 60 + 6500 and has_written(game, "6,500 in takings")
}

test "takings outlast the caravan that left them" {
  var game = game_with_master()
  bring_master_nearly_home(edit game, 26_500)
  move_to(edit game, :timbuktu)
  await_master(edit game, :timbuktu)
  _ = game.take_back(0)
  move_to(edit game, :gao)
  game.pass_day()
  expect has_written(game, "6,500 in takings")
}

test "a hold changes nothing until he's home, and he leaves the day after it's lifted" {
  var free = game_with_master()
  free.pass_day()
  var held = copy free
  held.toggle_hold()
  while first_master(free).merchant.town() != :gao {
    expect first_master(held) == first_master(free)
    free.pass_day()
    held.pass_day()
    expect held.caravan() == free.caravan()
  }

  for _ in 0..7 { held.pass_day() }
  expect first_master(held).merchant.town() == :gao
  expect first_master(held).merchant.caravan == first_master(free).merchant.caravan
  held.toggle_hold()
  held.pass_day()
  expect first_master(held).merchant.town() is none
}

test "a hold is ordered only at the caravan's branch, and isn't passed on to the next caravan" {
  var game = game_with_master()
  bring_master_nearly_home(edit game, 26_500)
  await_master(edit game, :gao)
  await_master(edit game, :timbuktu)
  game.toggle_hold()
  expect game.steward_here().is_holding and game.steward_here().handed_over == 6500

  move_to(edit game, :timbuktu)
  expect game.toggle_hold() fails :no_caravan
  _ = game.take_back(0)
  move_to(edit game, :gao)
  expect game.toggle_hold() fails :no_caravan
  game.fit_out(gao_to_timbuktu, 2, 5000)
  expect game.steward_here() == Steward.new()
}

test "word of his leaving the other end takes the road's days to come, and his rest isn't news" {
  var game = game_with_master()
  game.pass_day()
  first = latest_word(game)
  expect (first.day, first.road, first.activity) == (first_day + 1, gao_to_timbuktu, :leaving)

  await_master(edit game, :timbuktu)
  leaves = game.day() + 2
  while game.day() < leaves + 5 {
    expect latest_word(game) == first
    game.pass_day()
  }

  expect game.world.place(:timbuktu).news.master_word(:gao)?.day == leaves
}

test "word of each day that he waits or is held spreads from that town" {
  var game = game_in_gao()
  (camels, activity) = each((5, news.Activity.waiting), (1, news.Activity.held))
  game.fit_out(gao_to_timbuktu, camels, 1000)
  if activity is :held { game.toggle_hold() }
  move_to(edit game, :timbuktu)
  for _ in 0..60 {
    game.pass_day()
    expect game.world.place(:gao).news.master_word(:gao)?.day == game.day()
  }

  word = latest_word(game)
  expect word.activity == activity and first_day + 20 < word.day <= game.day() - 5
}

test "a master brings his news to town, and hears the talk there" {
  var game = game_with_master()
  for _ in 0..30 {
    world_of(edit game).travelers.clear()
    for edit rival in world_of(edit game).rivals { rival.merchant.position = :in_town(:bilma) }
    game.pass_day()
    if first_master(game).merchant.town() == :timbuktu { break }
  }

  expect game.world.place(:timbuktu).news.about(:gao)?.day == first_day + 1
  expect first_master(game).merchant.news.about(:timbuktu)?.day == game.day() - 1
}

test "the player remembers how a master stood in the town that they left" {
  var game = game_with_master()
  await_master(edit game, :timbuktu)
  move_to(edit game, :timbuktu)
  seen = latest_word(game)
  expect (seen.activity, seen.purse) == (:resting, first_master(game).merchant.caravan.purse)
  leave_for(edit game, :walata)
  while game.town() is none {
    expect latest_word(game) == seen
    game.pass_day()
  }
}

test "word of a caravan that was taken back is never taken for word of the next" {
  var game = game_with_master()
  game.toggle_hold()
  game.pass_day()
  _ = game.take_back(0)
  game.fit_out(route_to(game, :kano).road, 2, 5000)
  leave_for(edit game, :timbuktu)
  for _ in 0..40 {
    expect latest_word(game).activity != :held
    expect not [latest_word(game).road.from, latest_word(game).road.to].has(:timbuktu)
    game.pass_day()
  }
}
