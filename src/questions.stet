// The keys that answer a question in a dialog. `yes` and `no` are their words in the list of keys.
import extra/term_ui as ui
import ./app { App }

pub type Reply = yes | no

pub fn reply(yes: Str, no: Str) -> Reply? {
  if ui.is_pressed(:char('y'), help: yes) { return :yes }
  if ui.is_pressed(:char('n'), help: no) or ui.is_pressed(:escape) { :no } else { none }
}

// Ends the dialog for `app.question` with its keys, and returns whether the player has just said
// yes. A no closes it.
pub fn is_agreed(edit app: App, yes: Str, no: Str) -> Bool {
  said = reply(yes, no)
  if said is some(:no) { app.question = none }
  ui.key_help()
  said is some(:yes)
}
