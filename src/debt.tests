import ./game { first_day, set_debt, world_of }
import ./helpers/games {
  await_master, bring_master_nearly_home, game_with_master, give, has_written, move_to, new_game,
}

pub fn debt_of(owed: Cowries) -> Debt { Debt { owed } }

test "loans stop at the limit, and repayments at the purse or the debt" {
  var debt = Debt.new(), caravan = Caravan.new(0, 1)
  expect debt.borrow(edit caravan, 50_000) == 10_000
  debt.pass_day()
  expect debt.owed == 30_040 and debt.borrow(edit caravan, 1) == 0
  expect debt.repay(edit caravan, 50_000) == 10_000
  caravan.earn(25_000)
  expect debt.repay(edit caravan, 50_000) == 20_040
  debt.pass_day()
  expect debt.owed == 0 and debt.coming_call() is none
}

test "a debt that's left alone ruins the player on the day that was foretold" {
  var game = copy new_game
  grace = game.debt.coming_call()?.days else panic("there's a debt")
  while game.fate is none { game.pass_day() }
  expect game.fate == :ruined and game.day() == first_day + grace
  expect has_written(game, "losing patience")
}

test "a player who can pay isn't ruined" {
  var game = copy new_game
  give(edit game, 40_000)
  for _ in 0..600 { game.pass_day() }
  expect game.fate is none and game.debt.owed == 0 and 6900 < game.caravan().purse <= 7000
}

test "neither a master's purse nor uncollected takings can pay the lenders" {
  var game = game_with_master()
  bring_master_nearly_home(edit game, 500_000)
  move_to(edit game, :timbuktu)
  await_master(edit game, :timbuktu)
  world_of(edit game).masters[0].merchant.caravan.earn(100_000)
  set_debt(edit game, 39_999)
  game.pass_day()
  expect game.fate == :ruined
}
