import ./atlas { Town }
import ./helpers/games { game_with_master, new_game }
import ./helpers/player { Player, escape, left, right }
import ./masters

test "the game starts in Taoudenni, with camels and salt" {
  var player = Player()
  screen = player.press("")
  for text in ["Taoudenni", "1 Nov 1352", "4 camels", "17 salt", "m market", "Ghat"] {
    expect screen.contains(text)
  }
}

// README.md gives this as its example.
test "a first journey, key by key" {
  var player = Player()
  expect player.press("t")
    .contains("You have no guide. You may lose the track, and raiders will find you sooner.")
  expect player.answer("g") == "You hire a guide, to be paid for each journey as you leave."
  expect player.answer("p") == "Bought water and fodder for 2,802."
  screen = player.press("\r ")
  expect screen.contains("Timbuktu  10 Nov 1352") and screen.contains("owe 20,243  3,388 cowries")
  expect player.answer("ma") == "Sold 17 slabs of salt for 14,025."
  expect player.press("").contains(" 17,413 cowries")
  expect player.answer("g") == "You dismiss your guide."
}

test "Esc closes the question about starting again, and leaves the panel below it open" {
  var player = Player()
  expect player.press("tN").contains("Start again?")
  screen = player.press(escape)
  expect not screen.contains("Start again?") and screen.contains("Roads from Taoudenni")
  expect player.app.game == new_game
}

test "after the end, n starts a different game" {
  var player = Player()
  expect player.press("t\ry ").contains("Your last camel is dead")
  expect player.press("n").contains("4 camels") and player.app.game != new_game
}

test "resting passes a day, and starting again asks first" {
  var player = Player()
  expect player.press("rrNn").contains("3 Nov 1352")
  expect player.press("Ny").contains("1 Nov 1352, ")
}

test "whatever is pressed, the screen shows the purse and nothing panics" (choices: List<u8>) {
  var player = Player()
  _ = player.press(if choices.size % 2 == 0 { "" } else { "tgp" })
  for choice in choices.first_items(60) {
    events = player.live_events()
    player.session.send_event(events[choice % events.size])
    player.session.advance(day_on_screen)
    expect player.press("").contains("cowries")
  }
}

test "a rival who leaves the player's town is seen to go" {
  var player = Player()
  for _ in 0..60 {
    if player.press("v").contains(" today, with ") { break }
    _ = player.press("vr")
  }

  expect player.press("").contains("left Taoudenni for ")
  expect rival_markers(player.app.game)
    .any(marker => marker.point == player.app.game.here().point())
}

test "q quits from a town, a dialog, the road and the end" {
  var player = Player()
  _ = player.press(each("", "N", "t\r", "tgp\r", "t\ry ") + "q")
  expect player.session.has_quit()
}

test "the map moves a caravan along its road by the latest word, and not by where it is" {
  var player = Player(game_with_master())
  expect player.press("").count("&") == 1
  expect caravan_points(player.app.game) == [Town.gao.point()]
  for days_out in [0, 1, 2, 3, 4, 5, 5, 5, 5, 5, 5, 5] {
    expect player.press("r").count("&") == 1
    expect caravan_points(player.app.game) == [map.along(masters.gao_to_timbuktu, days_out)]
  }
}

test "the help has a second page, on hired caravans" {
  var player = Player()
  expect player.press("?").contains("& is a caravan")
  screen = player.press(right)
  for text in ["press k", "wage", "your steward", "o holds", "b takes back", "& on the map"] {
    expect screen.contains(text)
  }

  expect screen.contains("your journal says") and screen.contains("stuck once you hear of it")
  expect player.press(left).contains("For a first journey")
}
