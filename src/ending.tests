// What each way out does to a run, and that a further one costs nothing.
import server/scenarios { becomes_true, set_disk_fault, write_file }
import ./main
import ./runs {
  WayOut, folder, last_words, leave, make_folder_read_only, press, printed_title, saved_as, screen,
  started,
}

type Tenths = Int where 0 <= it <= 30

test "q puts the terminal back, and prints the sheet" with scenarios {
  scenarios.run(main.main, autostart: false, () => {
    run = started("")
    leave(run, :q, after: " ")
    expect run.wait_for_exit(2s) == 0
    expect last_words(run).contains("A nameless hero, level 1 Wrecker")
  })
}

test "Ctrl-C isn't a success, but the last change is saved" with scenarios {
  scenarios.run(main.main, autostart: false, () => {
    run = started("wren.json")
    leave(run, :ctrl_c, after: " ")
    expect run.wait_for_exit(2s) == 130
    expect printed_title() == "A nameless hero, level 1 Wrecker"
  })
}

test "after SIGTERM, the terminal is put back and the last change is saved" with scenarios {
  scenarios.run(main.main, autostart: false, () => {
    run = started("wren.json")
    press(run, " ", "[x] Wrecker")
    leave(run, :sigterm)
    expect run.wait_for_exit(2s) == 143 and last_words(run) == ""
    expect printed_title() == "A nameless hero, level 1 Wrecker"
  })
}

test "a signal to stop keeps the hero, and still ends the run" with scenarios {
  way = each(WayOut.sighup, :sigint, :sigquit, :sigterm)
  scenarios.run(main.main, autostart: false, () => {
    run = started("")
    press(run, " nWren\r", "Wren, level 1 Wrecker")
    leave(run, way)
    expect run.wait_for_exit(2s) == way.exit_code and last_words(run) == saved_as("wren.json")
    expect printed_title() == "Wren, level 1 Wrecker"
  })
}

test "a second Ctrl-C doesn't cut a slow save short" with scenarios {
  scenarios.run(main.main, autostart: false, () => {
    run = started("")
    set_disk_fault(:slow(1s))
    leave(run, :ctrl_c, after: " nWren\r")
    scenarios.wait(500ms)
    leave(run, :sigint)
    expect run.wait_for_exit(10s) == 130 and last_words(run) == saved_as("wren.json")
    expect printed_title() == "Wren, level 1 Wrecker"
  })
}

test "a second way out doesn't cut short the last save to a given file" with scenarios {
  // Once a terminal has been put back, its Ctrl-C is a SIGINT.
  (first, second) =
    each((WayOut.ctrl_c, WayOut.sigint), (:q, :sigint), (:q, :sigterm), (:q, :sighup))
  scenarios.run(main.main, autostart: false, () => {
    write_file("wren.json", `{"rulebook":"Lantern Coast","name":"Wren","levels":[["Wrecker"]]}`)
    run = started("wren.json")
    set_disk_fault(:slow(500ms))
    run.type_text("l")
    scenarios.wait(100ms)
    leave(run, first)
    scenarios.wait(200ms)
    leave(run, second)
    exit_code = run.wait_for_exit(5s)
    expect printed_title() == "Wren, level 2 Wrecker" and folder() == ["wren.json"]
    expect exit_code == first.exit_code
  })
}

test "however slow the disk, no further way out costs me the save or the report that it failed" (
  has_file: Bool,
  can_save: Bool,
  sync_time: Tenths,
  first: WayOut,
  further: List<(Tenths, WayOut)>,
) with scenarios {
  scenarios.run(main.main, autostart: false, () => {
    run = started(if has_file { "wren.json" } else { "" })
    if not can_save { make_folder_read_only() }

    set_disk_fault(:slow(100ms * sync_time), optional: true)
    run.type_text(" nWren\r")
    scenarios.wait(300ms)  // A given file is being saved by now.
    run.type_text("l")
    expect becomes_true(20s, () => screen(run).contains("Wren, level 2 Wrecker"))

    leave(run, first)
    for (pause, way) in further.first_items(5) {
      scenarios.wait(20ms * pause)
      leave(run, way)
    }

    expect run.wait_for_exit(30s) is not none
    words = last_words(run)
    if can_save {
      expect printed_title() == "Wren, level 2 Wrecker" and folder() == ["wren.json"]
      expect words.contains(saved_as("wren.json")) == not has_file
    } else {
      expect words.contains("Wren, level 2 Wrecker") and words.contains("can't save the hero")
    }
  })
}
