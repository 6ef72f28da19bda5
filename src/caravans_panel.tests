import ./helpers/games { bring_master_nearly_home, game_in_gao, game_with_master, give, move_to }
import ./helpers/player { Player, down, left, right, up }

// In Gao, the panel opens on the road to Timbuktu, one camel and 1,000. These keys open it, and
// raise those to five camels and 20,000.
const choose_outfit = "k" + "c".repeat(4) + "+".repeat(19)

test "the keys in k choose the road, and change the camels and the float by the lot" {
  var player = Player(game_in_gao())
  for (keys, words) in [
    ("k", "1 camel and a float of 1,000 for Timbuktu"),
    (right, "1 camel and a float of 1,000 for Tuat"),
    (left, "1 camel and a float of 1,000 for Timbuktu"),
    ("C", "0 camels and a float of 1,000"),
    ("x", "x by 5 at a time"),
    ("c", "5 camels and a float of 1,000"),
    ("-", "5 camels and a float of 0"),
    ("++++", "5 camels and a float of 20,000"),
    ("xx", "x by 1 at a time"),
  ] {
    expect player.press(keys).contains(words)
  }
}

test "k lists its keys, and fits out the caravan that's chosen" {
  var player = Player(game_in_gao())
  expect player.press("").contains("k caravans") and player.press("").contains("q quit")
  screen = player.press(choose_outfit)
  for text in ["Your caravans", "← → road", "c C more", "+ - float", "fit out", "o hold"] {
    expect screen.contains(text)
  }

  expect screen.contains("Fit out 5 camels and a float of 20,000 for Timbuktu, 5-6 days.")
  after = player.press("\r")
  expect player.app.game == game_with_master() and after.contains("with a float of 20,000.")
  expect after.contains("fitted out on 1 Nov 1352") and after.contains("b take back")
  expect player.line_for("Gao-Timbuktu") == "Gao-Timbuktu 5 today resting Gao none 20,000"
  expect player.press("\r").contains("has a caravan already")
  expect player.press("b").contains("a purse of 20,000.")
  expect player.app.game.caravan() == game_in_gao().caravan()
}

test "a refusal to fit out is on the screen, and changes nothing" {
  (keys, reason) = each(
    ("c", "couldn't carry the load"),
    ("+".repeat(31), "haven't the cowries"),
    ("c".repeat(11), "keep at least one camel"),
    ("C".repeat(9), "needs at least one camel"),
    ("-".repeat(29), "at least 1,000"),
  )
  var player = Player(game_in_gao())
  expect player.press("{choose_outfit}{keys}\r").contains(reason)
  expect player.app.game == game_in_gao()
}

test "k says so if there's no branch here" {
  var player = Player()
  expect player.press("k").contains("You have no branch in Taoudenni to fit one out.")
}

test "lifting a hold and taking a caravan back each have their answer" {
  var player = Player(game_in_gao())
  expect player.answer("k{left}cccc\r") == "Fitted out 5 camels for Kano, with a float of 1,000."
  expect player.answer("oo") == "The caravan from Gao is free to go."
  expect player.answer("b") == "Took back 5 camels, any load, and a purse of 1,000."
  expect player.app.game.journal.entries.last()?.text == "You take back your caravan from Gao."
}

test "a town with no branch can't fit out or hold, and can take back a caravan that's there" {
  var player = Player(game_with_master())
  move_to(edit player.app.game, :timbuktu)
  expect player.press("kb").contains("isn't in this town")
  player.rest_until_master_reaches(:timbuktu)

  before = copy player.app.game
  expect player.press("\r").contains("You have no branch here.")
  expect player.press("o").contains("No caravan of yours has its branch here.")
  expect player.app.game == before and not player.press("").contains("handed over")
  expect player.press("b").contains("16 camels") and player.press("").contains("You have none.")
}

test "with two caravans in town, b takes the one that's chosen, and o holds this branch's" {
  var player = Player(game_with_master())
  move_to(edit player.app.game, :timbuktu)
  player.rest_until_master_reaches(:timbuktu)
  give(edit player.app.game, 100_000)
  expect player.press("mahbk{right}c+\r").contains("2 camels for Gao, with a float of 2,000.")

  (keys, remaining) = each(("", "Gao-Timbuktu"), (up, "Timbuktu-Gao"))
  expect player.press("{keys}o").contains("The caravan from Timbuktu will stay")
  screen = player.press("b")
  expect screen.contains(remaining) and player.app.game.world.masters.size == 1
}

test "the panel says that a master who can't pay is waiting" {
  var player = Player(game_in_gao())
  _ = player.press(choose_outfit + "-".repeat(19) + "\rrr")
  expect player.line_for("Gao-Timbuktu") == "Gao-Timbuktu 5 today waiting Gao none 1,000"
  expect player.press("b").contains("16 camels")
}

test "o holds this branch's caravan and lets it go, and the panel gives its takings" {
  var player = Player(game_with_master())
  bring_master_nearly_home(edit player.app.game, 26_500)
  expect player.press("ko").contains("will stay once it's home")
  screen = player.press("r".repeat(8))
  expect screen.contains("It has handed over 6,500. Your steward has orders to hold it.")
  expect player.line_for("Gao-Timbuktu") == "Gao-Timbuktu 5 today held Gao none 20,000"
  expect screen.contains("o lift") and not player.press("o").contains("orders to hold")
  _ = player.press("r")
  expect player.line_for("Gao-Timbuktu").contains("today leaving Gao")
  expect player.press("j").contains("6,500 in takings")
}

test "whatever is pressed in the caravans' panel, the house keeps its sixteen camels" (
  choices: List<u8>,
) {
  var player = Player(game_in_gao())
  keys = ["\r", "b", "o", "c", "C", "+", "-", "x", up, down, left, right, "r", "rrrrrr"]
  _ = player.press(choose_outfit)
  for choice in choices.first_items(40) {
    expect not player.press(keys[choice % keys.size]).contains("…")
    hired = player.app.game.world.masters.sum(master => master.merchant.caravan.count(:camels))
    expect player.count(:camels) >= 11 and player.count(:camels) + hired == 16
  }
}
