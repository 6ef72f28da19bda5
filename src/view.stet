// What the screen shows, and what each key does.
import extra/term_ui as ui
import ./app { App }
import ./map

// This runs again after every key or timer, so change the state only inside a handler.
pub fn show(edit app: App) {
  ui.canvas(
    (edit frame) => map.draw(edit frame, map.Scene { player: app.town.point() }, frame.rows)
  )
  if ui.is_pressed(:char('q'), help: "quit") { ui.quit() }
  ui.key_help()
}
