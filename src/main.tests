// These tests run the real main on a fake terminal. Time is simulated, so waiting takes no time.
import sockets { FakeSignals }
import system { FakeDisk, FakeEnv, FakeLog, FakeStdin, FakeStdout }
import unix { FakeTerminal }

with Env = FakeEnv { vars: Map(), arguments: ["--dir", "saves", "--seed", "1"] },
  Fs, Disk, FileInfo, FileControl = FakeDisk.new(),
  Log = FakeLog.new(),
  Signals = FakeSignals.new(),
  Stdin = FakeStdin { input: [], stays_open: true },
  Stdout, Console = FakeStdout.new(),
  Terminal = FakeTerminal.new()

fn saved_water() -> Int? { saves.load("saves").game?.caravan().count(:water) }

test "q saves and quits, and the next run carries on" {
  // If the q were lost, the program would rightly keep running.
  run_as_written()
  Stdin.after(100ms, "wq")
  expect main() == 0 and Terminal.mode is :normal
  expect Stdout.out.contains("Taoudenni") and saved_water() == 4

  Stdin.after(100ms, "wq")
  expect main() == 0 and saved_water() == 8
}

test "Ctrl-C isn't a success, but it saves" {
  run_as_written()
  Stdin.after(100ms, "w\x03")
  expect main() == 130 and saved_water() == 4
}

test "after SIGTERM, the game is saved and the terminal is put back" {
  run_as_written()  // If the signal were lost, the program would rightly keep running.
  Stdin.after(100ms, "w")
  Signals.after(200ms, :term)
  _ = main()
  expect Terminal.mode is :normal and Signals.exit_signal == :term and saved_water() == 4
}

test "a save that can't be read is left alone" {
  run_as_written()
  io.make_folders("saves")
  io.save("saves/game.save", "shopping list")
  expect main() == 1 and Fs.files["saves/game.save"] == "shopping list"
  expect Log.lines.any(line => line.contains("is damaged"))
}

test "a save that can't be opened isn't taken for no save" {
  run_as_written()
  io.make_folders("saves")
  io.save("saves/game.save", "a game")
  Fs.denied.push("saves/game.save")
  expect main() == 1 and Fs.files["saves/game.save"] == "a game"
  expect Log.lines.any(line => line.contains("can't read the saved game"))
}

test "a full disk is reported during play and at the end" {
  run_as_written()
  io.make_folders("saves")
  Fs.free_bytes = 0
  Stdin.after(1500ms, "qy")
  expect main() == 1 and Stdout.out.contains("Not saved")
  expect Log.lines.any(line => line.contains("can't save the game"))
}

test "it says so if there's no terminal" {
  Terminal.attached = false
  expect main() == 1 and Log.lines.any(line => line.contains("can't use the terminal"))
}
