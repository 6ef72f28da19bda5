import ./helpers/player { Player, down, escape }

test "a branch is built for its price, and then has a storeroom" {
  var player = Player()
  expect player.press("hb").contains("You haven't the cowries.")
  player.app.game = Game.new(1, purse: house.price(0) + 7000)
  expect player.press("b").contains("you are a householder")
  expect player.press("xxs").contains("Taoudenni (17 salt)") and player.count(:salt) == 0
  expect player.press("xb").contains("Taoudenni (16 salt)") and player.count(:salt) == 1
  expect player.press("{down}b").contains("none in the store")
    and player.app.game.caravan().purse == 7000
}

test "five branches and no debt make a great house, and the game goes on" {
  var player = Player(Game.new(1, purse: 2_000_000))
  _ = player.press("gmahb")  // The salt is sold to make room for the longest road's supplies.
  for _ in 1..house.branches_to_win {
    roads = player.app.game.here().roads()
    next =
      roads.find_where(road => not player.app.game.branches.any(branch => branch.town == road.to))
    _ = player.press("t" + down.repeat(next else panic("there's a town with no branch")) + "p\r hb")
  }

  expect not player.press("").contains("From four camels")
  expect player.press("la").contains("From four camels")
  expect not player.press("\r").contains("From four camels")
    and player.press(escape).count("⌂") == 4
}

test "a new player's house is a debtor's" {
  var player = Player()
  expect player.press("h").contains("Your house: you are a debtor")
}
