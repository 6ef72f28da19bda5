// These tests run main as a simulated process, which can be killed, and of which there can be two.
import io
import extra/tui
import server/scenarios { HostProcess, becomes_true, read_file_bytes, start_command, wait }
import ./main

fn start_game() -> HostProcess { start_command("--dir saves --seed 1", has_terminal: true) }

fn screen(process: HostProcess) -> Text {
  var pane = tui.Pane.new(80, 24, 0)
  _ = pane.push(process.terminal_output().bytes)
  pane.frame(0).text()
}

fn press(process: HostProcess, keys: Str, expected: Str) {
  process.type_text(keys)
  expect becomes_true(1s, () => screen(process).contains(expected))
}

// Returns the screen sooner than `press` would look at it, and before a day can pass on the road.
fn glance_after(process: HostProcess, keys: Str) -> Text {
  process.type_text(keys)
  wait(100ms)
  screen(process)
}

fn expect_on_resuming(expected: Str) {
  resumed = start_game()
  press(resumed, "", expected)
  resumed.type_text("q")
  expect resumed.wait_for_exit(1s) == 0
}

test "--help lists the options, and a seed has to be a number" with scenarios {
  scenarios.run(main.main, autostart: false, () => {
    help = scenarios.run_command("--help")
    expect help.exit_code == 0
    expect help.stdout.contains("--dir FOLDER") and help.stdout.contains("--seed N")
    expect scenarios.run_command("--seed x") == scenarios.CommandResult {
      exit_code: 2,
      stderr: "caravan: --seed has to be an integer (see --help)\n",
    }
  })
}

test "a change outlasts a kill a second later, even under a dialog" with scenarios {
  scenarios.run(main.main, autostart: false, () => {
    first = start_game()
    press(first, "", "water 0d")
    wait(each(100ms, 1100ms))
    press(first, "www" + each("", "N", "t\r"), "water 3d")
    wait(1100ms)
    first.signal(:kill)
    _ = first.wait_for_exit(1s)
    expect_on_resuming("water 3d")
  })
}

test "a second copy is kept out, and the first one's game is kept" with scenarios {
  scenarios.run(main.main, autostart: false, () => {
    first = start_game()
    press(first, "ww", "water 2d")
    second = start_game()
    second.type_text("wwwww")
    expect second.wait_for_exit(1s) == 1
    press(first, "w", "water 3d")
    first.type_text("q")
    expect first.wait_for_exit(1s) == 0
    expect_on_resuming("water 3d")
  })
}

test "once a full disk has room again, the game is saved and the complaint goes" with scenarios {
  scenarios.run(main.main, autostart: false, () => {
    first = start_game()
    press(first, "w", "water 1d")
    wait(1100ms)
    scenarios.set_disk_fault(:full)
    press(first, "w", "water 2d")
    wait(1100ms)
    expect screen(first).contains("Not saved")

    scenarios.set_disk_fault(:ok)
    wait(1100ms)
    expect not screen(first).contains("Not saved")
    first.signal(:kill)
    _ = first.wait_for_exit(1s)
    expect_on_resuming("water 2d")
  })
}

// Starts a game, and waits until it's been saved with a day's water.
fn start_saved_game() -> HostProcess {
  player = start_game()
  press(player, "w", "water 1d")
  wait(1100ms)
  player
}

fn start_on_failing_disk(fault: scenarios.DiskFault = :full) -> HostProcess {
  player = start_saved_game()
  scenarios.set_disk_fault(fault)
  player
}

const quit_question = "Quit without saving?"

test "q asks on a full disk, and saves once there's room again" with scenarios {
  scenarios.run(main.main, autostart: false, () => {
    player = start_on_failing_disk()
    press(player, "wq", quit_question)
    expect screen(player).contains("the disk is full")
    press(player, "nw", "water 3d")
    expect not screen(player).contains(quit_question)

    scenarios.set_disk_fault(:ok)
    player.type_text("q")
    expect player.wait_for_exit(1s) == 0
    expect_on_resuming("water 3d")
  })
}

test "a yes quits without saving, and the last good save still loads" with scenarios {
  scenarios.run(main.main, autostart: false, () => {
    player = start_on_failing_disk()
    press(player, "wq", quit_question)
    player.type_text("y")
    expect player.wait_for_exit(1s) == 1
    expect player.terminal_output().contains("can't save the game")
    scenarios.set_disk_fault(:ok)
    expect_on_resuming("water 1d")
  })
}

test "on the road, no day passes while the question is open" with scenarios {
  scenarios.run(main.main, autostart: false, () => {
    player = start_on_failing_disk()
    press(player, "tgp\rq", quit_question)
    player.type_text(" ")
    wait(10s)
    expect screen(player).contains("To Timbuktu, 9d  1 Nov 1352")
    press(player, "n", "2 Nov 1352")
    press(player, "q", quit_question)
    player.type_text("y")
    expect player.wait_for_exit(1s) == 1
  })
}

test "wherever the player is, q loses nothing while the disk fails" with scenarios {
  scenarios.run(main.main, autostart: false, () => {
    (keys, place) = each(
      ("", "For a first journey"),
      ("m", "Town has"),
      ("N", "Start again?"),
      ("t\r", "Leave anyway?"),
      ("lbbbbb" + "r".repeat(214), "Rest anyway?"),
      ("tp\r", "To Timbuktu"),
      ("t\ry ", "Your last camel is dead"),
    )
    player = start_on_failing_disk(each(:full, :error))
    before = glance_after(player, "w{keys}")
    status = before.lines()[..2].join("\n")
    expect before.contains(place) and glance_after(player, "q").contains(quit_question)
    after = glance_after(player, each("n", "\x1b"))
    expect after.contains(place) and after.starts_with(status) and not after.contains(quit_question)

    press(player, "qq", quit_question)
    expect player.wait_for_exit(3s) is none
    scenarios.set_disk_fault(:ok)
    player.type_text("q")
    expect player.wait_for_exit(1s) == 0
    expect glance_after(start_game(), "").starts_with(status)
  })
}

test "q asks on a terminal that's too small to play on" with scenarios {
  scenarios.run(main.main, autostart: false, () => {
    player = start_on_failing_disk()
    press(player, "w", "water 2d")
    (columns, rows) = each((79, 24), (40, 10), (1, 1))
    player.resize(columns, rows)
    wait(100ms)
    press(player, "q", if columns > 1 { quit_question } else { "" })
    expect player.wait_for_exit(3s) is none
    player.type_text("ny")
    expect player.wait_for_exit(3s) is none
    player.type_text("qy")
    expect player.wait_for_exit(1s) == 1
  })
}

test "Ctrl-C and signals stop without asking, even during the question" with scenarios {
  scenarios.run(main.main, autostart: false, () => {
    player = start_on_failing_disk()
    (keys, words) = each(("w", "water 2d"), ("wq", quit_question))
    press(player, keys, words)
    if each(true, false) { player.type_text("\x03") } else { player.signal(each(:term, :hup)) }
    expect player.wait_for_exit(1s) is some(code) and code != 0
    scenarios.set_disk_fault(:ok)
    expect_on_resuming("water 1d")
  })
}

test "a save that works during the question is reported, and a yes then loses nothing"
    with scenarios {
  scenarios.run(main.main, autostart: false, () => {
    player = start_on_failing_disk()
    press(player, "wNq", quit_question)
    scenarios.set_disk_fault(:ok)
    wait(1100ms)
    expect screen(player).contains("has now been saved")
    player.type_text("y")
    expect player.wait_for_exit(1s) == 0
    expect_on_resuming("water 2d")
  })
}

const save_path = "saves/game.save"
const complaint = "Not saved: the saved game was changed from outside"

fn another_games_save() -> List<u8> {
  other = start_command("--dir other --seed 2", has_terminal: true)
  press(other, "fff", "fodder 3d")
  other.type_text("q")
  expect other.wait_for_exit(1s) == 0
  read_file_bytes("other/game.save") else panic("it was just saved")
}

test "a file that's put in the save's place is left alone" with scenarios {
  scenarios.run(main.main, autostart: false, () => {
    stranger = each(copy "shopping list".bytes, another_games_save())
    player = start_saved_game()
    scenarios.write_file(save_path, stranger)
    player.type_text("r")
    wait(1100ms)
    expect screen(player).contains(complaint)
    player.type_text(each("qy", "\x03"))
    expect player.wait_for_exit(1s) == 1 and read_file_bytes(save_path) == stranger
  })
}

test "once that file is moved away, the game is saved and the complaint goes" with scenarios {
  scenarios.run(main.main, autostart: false, () => {
    player = start_saved_game()
    scenarios.write_file(save_path, "shopping list")

    // q checks the file though nothing has changed, and the complaint lasts as long as its cause.
    (keys, water) = each(("w", "water 2d"), ("qn", "water 1d"))
    player.type_text(keys)
    wait(3s)
    expect screen(player).contains(complaint)

    scenarios.remove_file(save_path)
    wait(1100ms)
    expect not screen(player).contains("Not saved")
    player.signal(:kill)
    _ = player.wait_for_exit(1s)
    expect_on_resuming(water)
  })
}

test "quitting writes a deleted save again, though nothing has changed" with scenarios {
  scenarios.run(main.main, autostart: false, () => {
    player = start_saved_game()
    scenarios.remove_file(save_path)
    (key, exit_code) = each(("q", 0), ("\x03", 130))
    player.type_text(key)
    expect player.wait_for_exit(1s) == exit_code
    expect_on_resuming("water 1d")
  })
}

test "after the folder is removed, a second copy's game there is left alone" with scenarios {
  scenarios.run(main.main, autostart: false, () => {
    first = start_saved_game()
    scenarios.main_host().run_function(() => io.remove_tree("saves") catch e { panic("{e}") })
    second = start_game()
    press(second, "fff", "fodder 3d")
    wait(1100ms)

    // Both play on at once.
    first.type_text("w")
    second.type_text("f")
    wait(1100ms)
    expect screen(first).contains(complaint) and not screen(second).contains("Not saved")
    second.type_text("q")
    expect second.wait_for_exit(1s) == 0
    first.type_text("qy")
    expect first.wait_for_exit(1s) == 1
    expect_on_resuming("water 0d  fodder 4d")
  })
}

test "a removed folder is a failed save" with scenarios {
  scenarios.run(main.main, autostart: false, () => {
    player = start_saved_game()
    scenarios.main_host().run_function(() => io.remove_tree("saves") catch e { panic("{e}") })
    press(player, each("q", "wq"), quit_question)
    expect screen(player).contains("no such file or folder")
    player.type_text("y")
    expect player.wait_for_exit(1s) == 1
  })
}

// What someone else may put in the save's place. `damaged` has the size of a real save.
type Stranger = note | empty | older_save | damaged | lengthened
type Step = rest | pause | quit_and_stay | put(Stranger) | delete

test "whatever happens to the file, nobody else's is lost, and nor is play without a yes" (
  steps: List<Step>,
) with scenarios {
  scenarios.run(main.main, autostart: false, () => {
    player = start_saved_game()
    older = read_file_bytes(save_path) else panic("it has been saved")
    _ = glance_after(player, "w")
    wait(1100ms)
    saved = read_file_bytes(save_path) else panic("it has been saved")

    var stranger: List<u8>? = none
    for step in steps.first_items(12) {
      match step {
        :rest => player.type_text("r")
        :pause => wait(1s)
        :quit_and_stay => if stranger is not none {
          expect glance_after(player, "q").contains(quit_question)
          player.type_text("n")
        }
        :put(kind) => {
          contents = match kind {
            :note => copy "shopping list".bytes
            :empty => List<u8>()
            :older_save => older
            :damaged => concat([[saved[0] ^ 1], saved[1..]])
            :lengthened => concat([saved, "\n"])
          }

          scenarios.write_file(save_path, contents)
          stranger = contents
        }
        :delete => {
          scenarios.remove_file(save_path)
          stranger = none
        }
      }

      wait(130ms)
      expect stranger is none or read_file_bytes(save_path) == stranger
    }

    status = screen(player).lines()[..2].join("\n")
    player.type_text("q")
    if stranger is none {
      expect player.wait_for_exit(1s) == 0
      expect_on_resuming(status)
    } else {
      expect player.wait_for_exit(1s) is none and screen(player).contains(complaint)
      player.type_text("y")
      expect player.wait_for_exit(1s) == 1 and read_file_bytes(save_path) == stranger
    }
  })
}

test "a signal in the middle of a save doesn't make the file look like someone else's"
    with scenarios {
  scenarios.run(main.main, autostart: false, () => {
    player = start_on_failing_disk(:slow(100ms))
    player.type_text("w")
    wait(800ms + 50ms * each(0..20))
    player.signal(:term)
    expect player.wait_for_exit(5s) is not none
    expect not player.terminal_output().contains("can't save the game")
    scenarios.set_disk_fault(:ok)
    expect_on_resuming("water 2d")
  })
}
