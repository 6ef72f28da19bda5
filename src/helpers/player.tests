// Plays the game by its keys, on a screen of 80 by 24 that needs no terminal.
import extra/term_ui as ui
import extra/tui
import ../app { App, Panel }
import ../atlas { Town }
import ../caravan { Caravan }
import ../game { Game, set_debt }
import ../view { day_on_screen }
import ../wares { Cowries, Ware }
import ./games { caravan_with, first_master, new_game, set_caravan }

pub const up = "\x1b[A"
pub const down = "\x1b[B"
pub const right = "\x1b[C"
pub const left = "\x1b[D"
pub const escape = "\x1b"

pub data Player { app: App, session: ui.Session }

pub fn Player.new(start: Game = new_game) -> Player {
  Player { app: App { game: start }, session: ui.Session.new((80, 24)) }
}

pub fn player_owing(owed: Cowries, caravan: Caravan, start: Game = new_game) -> Player {
  var player = Player(start)
  set_debt(edit player.app.game, owed)
  set_caravan(edit player.app.game, caravan)
  player
}

// Returns a player who's at the same point, on a screen of their own.
pub fn Player.twin(self) -> Player { Player { ..Player(), app: @app } }

// Types the keys, and returns the screen with its colors.
pub fn Player.frame(edit self, keys: Str) -> tui.Frame {
  @session.send_keys(keys, uses_alt: false)
  edit state = @app
  @session.render((edit provider) => with ui.View = edit provider {
    view.show(edit state, (edit _app) => {})
  })
}

pub fn Player.press(edit self, keys: Str) -> Text { @frame(keys).text() }

// Presses the keys, and returns whether just this text is then on the screen in this style.
pub fn Player.shows(edit self, keys: Str, text: Str, style: tui.Style) -> Bool {
  @frame(keys).runs().any(row => row.any(run => run.text == text and run.style == style))
}

// Presses the keys, and returns the answer, which has to have a row of the screen to itself.
pub fn Player.answer(edit self, keys: Str) -> Text? {
  screen = @press(keys)
  said = try @app.notice
  expect screen.lines().has(" {said.text}")
  said.text
}

// Lets days go by in a town, without drawing each of them.
pub fn Player.skip_days(edit self, days: Int) {
  for _ in 0..days { @app.game.pass_day() }
}

pub fn Player.rest_until_master_reaches(edit self, town: Town) {
  while first_master(@app.game).merchant.town() != town { _ = @press("r") }
}

// Lets the days go by, with no key, until the journey is over.
pub fn Player.wait_out_journey(edit self) {
  _ = @press("")
  while @app.game.town() is none and @app.game.fate is none {
    @session.advance(day_on_screen)
    _ = @press("")
  }
}

// Returns the keys and clicks that the screen is listening for, other than q.
pub fn Player.live_events(self) -> List<tui.Event> {
  @session.active_events().filter(event => event is not :key(:char('q'), _))
}

pub fn Player.count(self, ware: Ware) -> Int { @app.game.caravan().count(ware) }

// Returns the screen's first line that has this text, with one space between its words.
pub fn Player.line_for(edit self, text: Str) -> Text {
  line = @press("").lines().first_where(each => each.contains(text)) else panic("it has no line")
  line.replace("│", "").words().list().join(" ")
}

// Returns the style of a price, in the panel's row that begins with this name.
pub fn Player.style_of(edit self, name: Str, price: Str) -> tui.Style? {
  rows = @frame("").runs()
  row = try rows.first_where(runs => runs.map(run => run.text).join("").starts_with("│ {name}"))
  row.first_where(run => run.text.words().has(price))?.style
}

// Returns the journal's lines that are on the screen under this date.
pub fn lines_dated(screen: Str, date: Str) -> List<Text> {
  screen.replace("│", "").lines().filter_map(row => "{try row.trim().strip_prefix("{date}  ")}")
}

// A player in the first town, who has chosen a road, a ware and a lot.
pub data Situation {
  purse: u16,
  herd: u8,
  load: [u8; 6],
  has_guide: Bool,
  road: u8,
  ware: Ware,
  lot: u8,
}

pub fn Situation.player(self, panel: Panel) -> Player {
  var player = Player()
  set_caravan(edit player.app.game, caravan_with(@purse, @herd % 12, @load.map(n => Int(n) % 16)))
  if @has_guide { player.app.game.toggle_guide() }
  for _ in 0..@lot % 3 { player.app.next_lot() }
  player.app.turn_to_road(@road)
  player.app.ware = @ware
  player.app.open(panel)
  player
}
