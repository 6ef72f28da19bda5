// The moneylender's panel, the sum that's called in, and the warning before a rest or a journey.
import ./app { Panel }
import ./caravan { Caravan }
import ./game { set_debt, wait_for_lenders }
import ./helpers/games {
  bring_master_nearly_home, caravan_with, due_tomorrow, game_in_gao, game_with_master, give,
  move_to, set_caravan, stock_every_town,
}
import ./helpers/player { Player, escape, lines_dated, player_owing }

const called_in = "The lenders call in your debt of 40,024."

// This is the first caravan, once its owner has borrowed up to 30,000.
const borrower = caravan_with(17_000, 4, [17])

type Owed = Int where 1 <= it < debt.foreclosure_level

// Returns the rows of the dialog with this title, without the panel below it.
fn dialog_text(screen: Str, title: Str) -> Text {
  rest = screen.cut_text(title).1 else panic("there's no such dialog")
  rest.cut_text("╰").0
}

// A player whose debt is within about three weeks of being called in, with any supplies.
data Debtor {
  debt_margin: u16,
  purse: u16,
  is_nearly_covered: Bool,
  has_guide: Bool,
  has_branches: Bool,
  road: u8,
  supplies: u8,
}

fn Debtor.player(self, panel: Panel) -> Player {
  var player = Player()
  set_debt(edit player.app.game, 39_999 - @debt_margin % 1200)
  if @has_guide { player.app.game.toggle_guide() }
  if @has_branches { stock_every_town(edit player.app.game, 1) }
  player.app.turn_to_road(@road)
  player.app.open(panel)

  // A day's interest is 54, so the sum that's called in is from 40,000 to 40,053.
  spare = if @is_nearly_covered { 39_990 + @purse % 70 } else { Int(@purse) }
  supplies = 80 - Int(@supplies) % 81
  load = [0, 0, 0, 0, supplies, supplies]
  set_caravan(edit player.app.game, caravan_with(player.app.route().fee() + spare, 4, load))
  player
}

test "the moneylender lends up to the limit, and takes repayments" {
  var player = Player()
  expect player.press("lb").contains("owe 22,000  9,000 cowries")
  expect player.press("bbbbb").contains("won't lend you any more")
  expect player.press("p").contains("owe 28,000  15,000 cowries")
  expect player.press("a").contains("owe 13,000  0 cowries")
}

test "a player who has paid all that they have can't pay more, or a guide" {
  var player = Player()
  expect player.answer("la") == "Paid 7,000."
  expect player.press("").contains("You owe 13,000. In 830 days that will be 40,038")
  expect player.answer("p") == "You haven't the cowries."
  expect player.answer("gt\r") == "You haven't the cowries."
  expect player.app.question is none and player.app.game.town() == :taoudenni
}

test "with no debt, paying has no answer and changes nothing" {
  var player = Player(game_in_gao())
  expect player.press("l").contains("You owe nothing.")
  expect player.answer("p") is none and player.app.game == game_in_gao()
}

test "the moneylender gives the very sum that will be called in" {
  var player = Player()
  for (keys, words) in [
    ("l", "You owe 20,000. In 514 days that will be 40,035, and they'll call it in,"),
    ("b", "You owe 22,000. In 444 days that will be 40,051,"),
    ("bbbb", "You owe 30,000. In 214 days that will be 40,024,"),
  ] {
    expect player.press(keys).contains(words)
  }

  expect player.press("r".repeat(213)).contains("You owe 39,970. In 1 day that will be 40,024,")
  set_debt(edit player.app.game, 39_946)
  expect player.press("").contains("You owe 39,946. In 1 day that will be 40,000,")
}

test "a debt that's left alone is called in just when, and for just what, the moneylender said" (
  owed: Owed,
) {
  var player = Player()
  set_debt(edit player.app.game, owed)
  give(edit player.app.game, 50_000)
  purse = player.app.game.caravan().purse
  quote = player.press("l")

  days = wait_for_lenders(edit player.app.game)
  taken = purse - player.app.game.caravan().purse
  expect quote.contains("In {days.with_noun("day", "days")} that will be {taken.with_commas()},")
}

test "the journal gives the sum that's called in, whether or not it can be paid" {
  var rich = player_owing(due_tomorrow, Caravan.new(50_000, 4))
  var poor = player_owing(due_tomorrow, Caravan.new(17_000, 4))
  expect lines_dated(rich.press("r"), "2 Nov") == [called_in, "You are free of debt."]
  expect rich.app.game.caravan().purse == 9976
  expect lines_dated(poor.press("ry"), "2 Nov") == [called_in] and poor.app.game.fate == :ruined
}

test "leaving asks first if the lenders would ruin the player, though supplies will last" {
  var player = player_owing(30_000, borrower)
  player.skip_days(210)
  screen = player.press("tp\r")
  expect screen.contains("Leave anyway?") and not screen.contains("of your camels")
  expect screen.contains("The lenders will call in 40,024 in 4 days, and you'd have only 11,439.")
  expect dialog_text(screen, "Leave anyway?").contains("Supplies will last")
  expect player.press("y ").contains("5 Jun 1353") and player.app.game.fate == :ruined
}

test "a player who stays can pay some of the debt, and then leaves at once" {
  var player = player_owing(30_000, borrower)
  player.skip_days(210)
  expect player.press("tp").contains("11,439 cowries")
  before = copy player.app.game
  expect player.press("\r").contains("Leave anyway?")
  _ = player.press(each("n", escape))
  expect player.app.game == before and player.app.panel is :roads
  expect player.press("lpt\r").contains("To Timbuktu")
}

test "the lenders count on the road's last day at worst, and not after it" {
  (guide, safe_rests, rests, words) = each(
    ("", 199, 200, "in 14 days, and you'd have only 11,078."),
    ("g", 200, 203, "in 11 days, and you'd have only 11,656."),
  )
  var early = player_owing(30_000, borrower), late = early.twin()
  early.skip_days(safe_rests)
  late.skip_days(rests)
  expect early.press("{guide}tp\r").contains("To Timbuktu")
  expect late.press("{guide}tp\r").contains("The lenders will call in 40,024 {words}")
}

test "resting asks first on the day before ruin" {
  var player = player_owing(30_000, borrower)
  expect not player.press("r".repeat(213)).contains("anyway?")
  screen = player.press("r")
  expect screen.contains("Rest anyway?")
  expect screen.contains("The lenders will call in 40,024 in 1 day, and you'd have only 17,000.")
  after = player.press(each("n", escape))
  expect after.contains("4 Jun 1353") and not after.contains("Rest anyway?")
  expect player.press("ry").contains("The lenders take your camels")
}

test "a purse that just covers the guide and the lenders needs no question" {
  var player = player_owing(39_808, caravan_with(40_834, 4, [0, 0, 0, 0, 44, 44]))
  var poorer = player_owing(39_808, caravan_with(40_833, 4, [0, 0, 0, 0, 44, 44]))
  expect player.press("gt\r ").contains("You reach Timbuktu")
  expect player.app.game.debt.owed == 0 and player.app.game.caravan().purse == 0
  expect poorer.press("gt\r").contains("call in 40,024 in 4 days, and you'd have only 40,023.")
}

test "one question gives both dangers, and one yes answers it" {
  var player = player_owing(39_808, caravan_with(40_833, 4, [0, 0, 0, 0, 0, 44]))
  screen = player.press("gt\r")
  for words in ["The lenders will call in", "Supplies WON'T last", "a quarter of your camels"] {
    expect screen.contains(words)
  }

  expect player.press("y").contains("To Timbuktu")
}

test "the lenders' warning counts neither a master's purse nor takings that are waiting" {
  var player = Player(game_with_master())
  bring_master_nearly_home(edit player.app.game, 500_000)
  move_to(edit player.app.game, :timbuktu)
  player.rest_until_master_reaches(:timbuktu)
  set_debt(edit player.app.game, 39_999)
  expect player.press(each("r", "t\r")).contains("in 1 day, and you'd have only 30,000.")
}

test "no key leads to ruin, except a yes to a warning about the lenders" (
  debtor: Debtor,
  panel: Panel,
) {
  var first = debtor.player(panel)
  _ = first.press("")
  for key in first.live_events() {
    var player = debtor.player(panel)
    player.session.send_event(key)
    is_warned = player.press("").contains("The lenders will call in")
    _ = player.press(if is_warned { "n " } else { "y " })
    expect player.app.game.fate != :ruined
  }
}

test "the lenders' warning says what waiting out the worst days, with no rent, would bring" (
  debtor: Debtor,
  is_resting: Bool,
) {
  var player = debtor.player(:roads)
  var waiter = Debtor { ..debtor, has_branches: false }.player(:roads)
  route = player.app.route()
  (days, fee) = if is_resting { (1, 0) } else { (route.longest(), route.fee()) }
  purse = player.app.game.caravan().purse - fee
  edit future = waiter.app.game
  set_caravan(edit future, Caravan.new(purse, 4))
  while future.fate is none and future.day() < game.first_day + days { future.pass_day() }

  is_ready = is_resting or route.outlook(player.app.game.caravan()) is :enough
  screen = player.press(if is_resting { "r" } else { "\r" })
  if future.fate is none {
    expect not screen.contains("The lenders will call in")
    expect screen.contains("anyway?") != is_ready
  } else {
    wait = (future.day() - game.first_day).with_noun("day", "days")
    expect screen.contains(
      "call in {future.debt.owed.with_commas()} in {wait}, and you'd have only {purse.with_commas()}."
    )
  }
}
