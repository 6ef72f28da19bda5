// Plays the built program, PROGRAM, on a terminal of its own: one journey, a second copy that's
// kept out meanwhile, and then a run that resumes the saved game.
import exec
import net
import settings
import tasks
import extra/tui

fn start() -> exec.Child {
  program = settings.program("PROGRAM") else panic("PROGRAM isn't set")
  options = exec.Start {
    input: :terminal,
    output: :terminal,
    error: :terminal,
    settings: [exec.EnvVar { name: "XDG_DATA_HOME", value: "data" }],
    rows: 24,
    columns: 80,
    input_permit: exec.any_input(),
  }

  :started(child) = exec.start(program, options) else panic("it didn't start")
  child
}

// Plays the program's output on `screen`, which is a terminal emulator, until that shows `text`.
fn wait_for(terminal: net.Conn, edit screen: tui.Pane, text: Str) {
  while not screen.frame(0).text().contains(text) {
    output = tasks.limit_waits(10s, () => terminal.next()) catch _ { none }
    _ = screen.push(output else panic("it didn't show {text}, but {screen.frame(0).text()}"))
  }
}

// Runs the program. Each step types some keys and waits for some text, and then `meanwhile` runs.
fn play<E>(steps: [(Str, Str)], last_keys: Str, exit_code: Int, meanwhile: fn() fails E) {
  child = start()
  terminal = Exec.stream(child, :input) else panic("it has no terminal")
  var screen = tui.Pane.new(80, 24, 0)
  for (keys, text) in steps {
    if not keys.is_empty() { terminal.add(keys.bytes) }
    wait_for(terminal, edit screen, text)
  }

  meanwhile()
  if not last_keys.is_empty() { terminal.add(last_keys.bytes) }

  // Read to the end, since it can't end while the terminal's buffer is full.
  while tasks.limit_waits(10s, () => terminal.next()) is not none {}
  if not (exec.wait_for_end(child) is :exited(code) and code == exit_code) {
    panic("it didn't exit with {exit_code}")
  }
}

fn main() {
  journey = [
    ("", "Taoudenni"),
    ("t", "WON'T last"),
    ("gp", "Supplies will last"),
    ("\r", "You reach Timbuktu"),
    ("ma", "slabs of salt for"),
  ]

  play(journey, "q", 0, () => play([("", "already open")], "", 1, () => {}))
  play([("", "You reach Timbuktu"), ("ma", "You have none")], "q", 0, () => {})
}
