// The answer to a key: how long it stays, its figures, a day's rent, and "More in the journal".
import extra/tui
import ./app { Notice, Panel }
import ./atlas { Town }
import ./calendar
import ./caravan { Caravan }
import ./debt
import ./game { Game, set_debt, world_of }
import ./helpers/games {
  caravan_with, due_tomorrow, game_in_gao, game_with_poor_master, give, leave_takings, set_caravan,
  stuck_in_gao,
}
import ./helpers/player { Player, Situation, down, lines_dated, player_owing }
import ./house
import ./masters { Master }
import ./news { News }
import ./saves { old_game_with_twelve, reopened }
import ./view { day_on_screen }

const rent_answer = "Your steward hands you 60 in rent."
const more_answer = "More in the journal: press j."

// Gives the player word of this many penniless masters, so that tomorrow brings a line for each.
fn hear_of_waits(edit game: Game, count: Size) {
  for home in Town.all.first_items(count) {
    world_of(edit game).masters
      .push(Master.new(home.roads()[0], Caravan.new(0, 1), News.new(), game.day() - 1))
    world_of(edit game).take_leave_of_masters(home)
  }
}

// What the next day has in store for the purse. `takings` are waiting only if there's a branch.
data Dues { has_branch: Bool, takings: u16, is_debt_due: Bool, is_rich: Bool }

fn Dues.arrange(self, edit game: Game) {
  if @is_rich { give(edit game, debt.foreclosure_level) }
  if @is_debt_due { set_debt(edit game, due_tomorrow) }
  if not @has_branch { return }
  give(edit game, house.price(0))
  game.found_branch()
  leave_takings(edit game, @takings)
}

// `days_watched` pass before any Space, and then the player may quit and come back.
type Outing = rest(Panel) | journey(road: u8, days_watched: u8, is_reopened: Bool, is_hurried: Bool)

// Returns how many cowries today's lines in the journal say that the player gained.
fn gain_in_journal(game: Game) -> Int {
  game.journal.entries.filter(entry => entry.day == game.day()).sum(entry => {
    figure =
      entry.text.replace(",", "").replace(".", "").words().filter_map(word => word.to_int()).sum()
    if entry.text.starts_with("Your steward hands you") { return figure }
    if entry.text.starts_with("The lenders call in") and game.fate is none { -figure } else { 0 }
  })
}

fn Player.expect_figures_for(edit self, key: tui.Event) {
  earlier_screen = @press("")
  purse = @app.game.caravan().purse
  @session.send_event(key)
  said = @answer("") else ""
  amount = (@app.game.caravan().purse - purse - gain_in_journal(@app.game)).abs().with_commas()

  // A branch's price and a guide's fee are given beforehand.
  expect amount == "0"
    or said.contains(" {amount}.")
    or said.contains(" {amount} in rent.")
    or earlier_screen.contains("would cost {amount}.")
    or earlier_screen.contains("Your guide takes {amount} ")
  expect not @press("").contains("…")
}

test "a notice stays while time passes, and goes at the next key, whichever that is" {
  var first = Player()
  first.app.open(each(Panel.all))
  first.app.notice = Notice { text: "An old answer." }
  first.session.advance(10s)
  expect first.press("").contains("An old answer.")

  // A Session also offers the mouse, which main turns off.
  for key in first.live_events().filter(event => event is :key(_, _)) {
    var player = first.twin()
    player.session.send_event(key)
    expect not player.press("").contains("An old answer.")
  }
}

test "no key in a town takes or gives cowries without saying how many" (
  situation: Situation,
  dues: Dues,
  panel: Panel,
) {
  var first = situation.player(panel)
  dues.arrange(edit first.app.game)
  _ = first.press("")
  for key in first.live_events() {
    var player = first.twin()
    player.expect_figures_for(key)
    if player.app.question is some(:rest_unready | :leave_unready) {
      player.expect_figures_for(:key(:char('y'), :plain))
    }
  }
}

test "a rest at a branch is answered with the rent, which stays out of the journal" {
  var player = Player(game_in_gao())
  expect player.answer("r") == rent_answer
  expect player.app.game.journal == game_in_gao().journal
}

test "the rent is told on a rest that needed a yes, whether it saves the player or not" {
  (purse, is_ruined) = each((39_964, false), (39_963, true))
  var player = player_owing(due_tomorrow, Caravan.new(purse, 4), game_in_gao())
  expect player.answer("r") is none and player.answer("y") == rent_answer
  expect (player.app.game.fate == :ruined) == is_ruined
}

test "a journey whose raid has scrolled away points to the journal, with or without Space" {
  var player = Player(Game.new(140))
  _ = player.press("tgp\r" + each(" ", ""))
  player.wait_out_journey()
  expect player.answer("") == more_answer and player.press("").contains("Timbuktu  12 Nov")
  expect player.app.game.journal.entries.count(entry => entry.day > game.first_day) == 6
  expect lines_dated(player.press("j"), "6 Nov").has("You lose 4 salt.")
  expect player.answer("") is none
}

test "a journey's three lines fit under the map, and four don't" {
  var three = Player(Game.new(2)), four = Player(Game.new(18))
  expect three.answer("tgp\r ") is none and four.answer("tgp\r ") == more_answer
  for text in ["A sandstorm", "You reach Timbuktu", "Zaynab got here first"] {
    expect three.press("").contains(text)
  }
}

test "a rest that brings ten lines points to the journal, after the rent" {
  var player = Player(old_game_with_twelve())
  expect player.answer("r") == "{rent_answer} {more_answer}"
}

test "a rest points to the journal only if a panel hides a line that it brought" {
  var player = Player(game_with_poor_master())
  (keys, is_hidden) = each(("", false), ("j", false), ("k", true))
  expect player.answer("{keys}r") == rent_answer + if is_hidden { " {more_answer}" } else { "" }
  expect player.press("").contains(stuck_in_gao) != is_hidden

  written = copy player.app.game.journal
  player.app.open(:caravans)
  for _ in 0..12 { expect player.answer("r") == rent_answer }
  expect player.app.game.journal == written
}

test "an open journal has room for twelve lines of one rest, and not for thirteen" {
  (takings, is_hidden) = each((0, false), (500, true))
  var player = Player(game_in_gao())
  leave_takings(edit player.app.game, takings)
  hear_of_waits(edit player.app.game, 12)
  expect player.answer("jr") == rent_answer + if is_hidden { " {more_answer}" } else { "" }
  expect lines_dated(player.press(""), "2 Nov").count(line => line.contains("stuck")) == 12
}

test "the answer points to the journal just when a line of the rest or journey is out of sight" (
  days_waited: u8,
  dues: Dues,
  waits: u8,
  outing: Outing,
) {
  var player = Player()
  player.skip_days(days_waited % 32)
  set_caravan(edit player.app.game, caravan_with(7000, 4, [8, 0, 0, 0, 80, 80]))
  dues.arrange(edit player.app.game)

  // With takings and the lenders, nine make the twelve lines that the journal keeps.
  hear_of_waits(edit player.app.game, waits % 10)
  var twin = copy player.app.game
  match outing {
    :rest(panel) => {
      player.app.open(panel)
      if player.press("r").contains("Rest anyway?") { _ = player.press("y") }
    }
    :journey(road, days_watched, is_reopened, is_hurried) => {
      _ = player.press("t{down.repeat(road % 5)}\ry")
      twin = copy player.app.game
      for _ in 0..days_watched % 9 {
        player.session.advance(day_on_screen)
        _ = player.press("")
      }

      if is_reopened { player = Player(reopened(player.app.game)) }
      if is_hurried { _ = player.press(" ") } else { player.wait_out_journey() }
    }
  }

  screen = player.press("")
  var is_any_hidden = false
  while twin.day() < player.app.game.day() {
    twin.pass_day()
    shown = lines_dated(screen, calendar.short_date(twin.day()))
    if twin.journal.entries.any(entry => entry.day == twin.day() and not shown.has(entry.text)) {
      is_any_hidden = true
    }
  }

  expect twin == player.app.game
  expect screen.contains(more_answer) == (is_any_hidden and twin.fate is none)
}
