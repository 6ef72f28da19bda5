// caravan [--dir FOLDER] [--seed N]
//
// Plays Saharan Salt Caravan on the terminal. The game is saved as it goes, and resumed next time.
import cli
import io
import screen_io { ScreenIo }
import terminal
import extra/term_ui as ui
import ./app { App }
import ./game { Game }
import ./saves { SaveFile }
import ./view

// Lead camel caravans across the Sahara, and build a trading house.
data Options {
  dir: cli.File?,  // keep the saved game in this folder
  seed: Int?,      // if there's no saved game, start the one with this number
}

Options is cli.Cli { dir as "--dir FOLDER", seed as "--seed N" }

// How long the program has to finish after a signal such as SIGTERM.
const time_to_stop = 5s

const save_interval = 1s

// Nothing is saved unless the folder is ours and its game, if it had one, has been read. So a save
// that can't be read is never written over.
claim before SaveFile.save(_, _, _) { saves.claim_folder returned _ and saves.load returned _ }
claim never uses files except [saves.claim_folder, saves.load, SaveFile.save]

type Failure { message: LogLine }

type State { app: App, file: SaveFile }

fn load(folder: Path) -> SaveFile {
  saves.load(folder) catch e {
    fail Failure {
      message: match e {
        io.Error(problem) => "can't read the saved game: {problem}"
        saves.Unreadable(_) => "game.save in {folder} is damaged. Move it away to start again."
      },
    }
  }
}

// Play goes on after a failure, and the save is tried again.
fn try_to_save(folder: Path, edit app: App, edit file: SaveFile) {
  app.save_failure = none
  file.save(folder, app.game) catch e { app.save_failure = "{e}" }
}

// This leaves the disk alone while there's nothing new to save.
fn autosave(folder: Path, edit state: State) {
  if not ui.every("save", save_interval) { return }
  if state.file.game != some(state.app.game) or state.app.save_failure is not none {
    try_to_save(folder, edit state.app, edit state.file)
  }
}

// Takes over the terminal, runs the view until it ends, and then puts the terminal back.
fn run_on_screen(folder: Path, edit state: State) -> ui.Ending {
  // Esc closes a panel, and mustn't be joined to the key that follows it.
  options = ui.Options { uses_alt: false, uses_mouse: false }
  (ending, received) = terminal.full_screen(time_to_stop, screen => with ScreenIo = screen.io() {
    ui.run(edit state, options, (edit draft, edit provider) => with ui.View = edit provider {
      view.show(edit draft.app, (edit app) => try_to_save(folder, edit app, edit draft.file))
      autosave(folder, edit draft)
    })
  }) catch e {
    fail Failure { message: "can't use the terminal: {e}" }
  }

  // If a signal stopped the program, it exits by that signal once main has returned.
  if received is some(signal) { Signals.exit_with_signal(signal) }
  ending
}

fn play(options: Options) -> ui.Ending {
  folder = (options.dir?.path() else saves.usual_folder()) catch e {
    fail Failure { message: "there's nowhere to save the game: {e}" }
  }

  _lock = saves.claim_folder(folder) catch e {
    if e.reason is :busy {
      fail Failure { message: "this game is already open in another terminal" }
    }

    fail Failure { message: "there's nowhere to save the game: {e}" }
  }

  file = load(folder)
  start = file.game else Game.new(options.seed else Random.below(1 << 62))
  var state = State {
    app: App { game: start, panel: if file.game is none { :help } else { :closed } },
    file,
  }

  ending = run_on_screen(folder, edit state)
  state.file.save(folder, state.app.game) catch e {
    fail Failure { message: "can't save the game: {e}" }
  }

  ending
}

pub fn main() -> u8 {
  options = cli.read<Options>("caravan") catch e { return cli.report(e) }
  ending = play(options) catch failure { return io.report(1, "caravan: {failure.message}") }
  match ending {
    :quit => 0
    :interrupted => 130  // as a shell reports Ctrl-C
  }
}
