// What the screen shows, and the keys that open each panel.
import extra/term_ui as ui
import ./app { App, Panel }
import ./atlas { Point }
import ./caravans_panel
import ./game { Game }
import ./help_panel
import ./house_panel
import ./journal_panel
import ./layout { min_columns, min_rows }
import ./lender_panel
import ./map
import ./market_panel
import ./news_panel
import ./questions
import ./rivals
import ./roads_panel
import ./status_bar
import ./styles

pub const day_on_screen = 300ms

// This runs again after every key or timer, so change the state only inside a handler. `save`
// tries to save the game, and sets or clears its `save_failure`.
pub fn show(edit app: App, save: fn(edit App)) {
  claim never uses ui.quit except [save_and_quit, confirm_quit]

  // Every day that passes is followed by a look for lines that are out of sight.
  claim never uses Game.pass_day except [App.pass_day]

  ui.with_size((columns, rows) => {
    if columns < min_columns or rows < min_rows {
      ui.text("Please make the terminal at least {min_columns} by {min_rows}, or press q to quit.")
    } else {
      screen(edit app, columns, rows)
    }

    if app.is_asking_to_quit { confirm_quit(edit app) }
  })

  ui.intercept_keys(event => {
    // A notice answers one key, and may not be true after the next.
    app.notice = none

    // q works everywhere, even in a dialog.
    is_quit = event is :key(:char('q'), :plain)
    if is_quit { save_and_quit(edit app, save) }
    is_quit
  })
}

fn save_and_quit(edit app: App, save: fn(edit App)) {
  save(edit app)
  if app.save_failure is none { ui.quit() } else { app.is_asking_to_quit = true }
}

// This only puts q in the list of keys, since `show` takes the key itself.
fn offer_quit(help: Str = "quit") { _ = ui.is_pressed(:char('q'), help: help) }

// This stays open if a later save works, or its answer could go to the dialog below it.
fn confirm_quit(edit app: App) {
  ui.dialog("quit", "Quit without saving?", width: :fixed(76), children: () => {
    if app.save_failure is some(reason) {
      ui.text("Not saved: {reason}", style: styles.danger)
      ui.text("Your play since the last good save would be lost.")
    } else {
      ui.text("The game has now been saved, so nothing would be lost.", style: styles.good)
    }

    match questions.reply(yes: "quit", no: "play on") {
      some(:yes) => ui.quit()
      some(:no) => app.is_asking_to_quit = false
      none => {}
    }

    offer_quit("try again")
    ui.key_help()
  })
}

fn screen(edit app: App, columns: Size, rows: Size) {
  status_bar.show(app.game, columns)
  if app.save_failure is some(reason) { ui.text(" Not saved: {reason}", style: styles.danger) }
  ui.canvas((edit frame) => map.draw(edit frame, scene(app), rows - layout.rows_around_map))
  if app.game.fate is some(fate) {
    journal_panel.latest(app.game, layout.journal_rows_at_end)
    if app.notice is not none { notice(app) }
    the_end(edit app, fate)
  } else if app.game.town() is none {
    on_the_road(edit app)
  } else {
    in_town(edit app)
  }
}

fn scene(app: App) -> map.Scene {
  (player, road) = match app.game.world.player.position {
    :in_town(town) =>
      (town.point(), if app.panel is :market | :roads { some(app.route().road) } else { none })
    :on_road(trip) => (map.along(trip.route.road, trip.covered), some(trip.route.road))
  }

  map.Scene {
    player,
    road,
    rivals: rival_markers(app.game),
    caravans: caravan_points(app.game),
    branches: app.game.branches.map(branch => branch.town),
  }
}

// Puts each rival where the news says that they should be by now, and not where they really are.
fn rival_markers(game: Game) -> List<map.Marker> {
  rivals.Name.all.filter_map(name => {
    seen = try game.world.player.news.rival_departure(name)
    if game.day() >= seen.due() { return none }
    map.Marker { initial: name.title[..1], point: map.along(seen.road, game.day() - seen.day) }
  })
}

// The same for each hired caravan, except that it stays by a town that it was in or should have
// reached.
fn caravan_points(game: Game) -> List<Point> {
  game.world.masters.filter_map(master => {
    word = try game.word_of(master)
    seen = word.departure() else return word.road.from.point()
    map.along(seen.road, min(game.day(), seen.due()) - seen.day)
  })
}

fn on_the_road(edit app: App) {
  journal_panel.latest(app.game, layout.journal_rows_on_road)
  if ui.is_pressed(:char(' '), help: "hurry on") { app.finish_journey() }
  offer_quit()
  ui.key_help()
  if not app.is_asking_to_quit and ui.every("travel", day_on_screen) { app.pass_day() }
}

fn in_town(edit app: App) {
  match app.panel {
    :closed => journal_panel.latest(app.game, layout.journal_rows_in_town(app.notice is not none))
    :market => market_panel.show(edit app)
    :roads => roads_panel.show(edit app)
    :news => news_panel.prices(app.game)
    :rivals => news_panel.rival_list(app.game)
    :lender => lender_panel.show(edit app)
    :house => house_panel.show(edit app)
    :caravans => caravans_panel.show(edit app)
    :help => help_panel.show(edit app)
    :caravan_help => help_panel.caravans(edit app)
    :journal => journal_panel.show(app.game)
  }

  // A handler above may have just started a journey.
  if app.game.town() is none { return }

  notice(app)
  town_keys(edit app)
  key_rows = if app.panel is :closed { layout.key_rows_in_town } else { layout.key_rows }
  ui.column(height: :fixed(key_rows), () => ui.key_help())
  match app.question {
    some(:leave_unready) => roads_panel.confirm_departure(edit app)
    some(:rest_unready) => lender_panel.confirm_rest(edit app)
    some(:start_again) => confirm_new_game(edit app)
    none => if app.game.has_won() and not app.game.has_celebrated { house_panel.triumph(edit app) }
  }
}

table epitaph(fate: game.Fate) -> Str {
  :perished => "Your last camel is dead, and the sand soon covers your tracks."
  :ruined   => "The lenders take your camels, and all else that you own."
}

fn the_end(edit app: App, fate: game.Fate) {
  ui.dialog("end", "The end", () => {
    ui.text(epitaph(fate))
    if ui.is_pressed(:char('n'), help: "new game") { app.start_again() }
    offer_quit()
    ui.key_help()
  })
}

fn confirm_new_game(edit app: App) {
  ui.dialog("again", "Start again?", () => {
    ui.text("This game will be gone for good.")
    if questions.is_agreed(edit app, yes: "start again", no: "play on") { app.start_again() }
  })
}

fn notice(app: App) {
  if app.notice is none and app.panel is :closed { return }
  shown = app.notice else return ui.label("")
  ui.label(" {shown.text}", style: if shown.is_refusal { styles.danger } else { styles.good })
}

// These work whichever panel is open, but there's only room to list them when none is.
fn town_keys(edit app: App) {
  if is_town_key(app, 'm', "market") { toggle(edit app, :market) }
  if is_town_key(app, 't', "travel") { toggle(edit app, :roads) }
  if is_town_key(app, 'g', "guide") { app.toggle_guide() }
  if is_town_key(app, 'w', "water") { app.buy_a_day_of(:water) }
  if is_town_key(app, 'f', "fodder") { app.buy_a_day_of(:fodder) }
  if is_town_key(app, 'n', "news") { toggle(edit app, :news) }
  if is_town_key(app, 'l', "moneylender") { toggle(edit app, :lender) }
  if is_town_key(app, 'h', "house") { toggle(edit app, :house) }
  if is_town_key(app, 'k', "caravans") { toggle(edit app, :caravans) }
  if is_town_key(app, 'v', "rivals") { toggle(edit app, :rivals) }
  if is_town_key(app, 'r', "rest a day") { app.rest() }
  if is_town_key(app, 'j', "journal") { toggle(edit app, :journal) }
  if is_town_key(app, '?', "help") { toggle(edit app, :help) }
  if is_town_key(app, 'N', "new game") { app.question = :start_again }
  if app.panel is :closed { offer_quit() }
  if app.panel is not :closed and ui.is_pressed(:escape, help: "close") { app.open(:closed) }
}

fn is_town_key(app: App, key: Char, help: Str) -> Bool {
  ui.is_pressed(:char(key), help: if app.panel is :closed { help } else { "" })
}

fn toggle(edit app: App, panel: Panel) {
  app.open(if app.panel == panel { :closed } else { panel })
}
