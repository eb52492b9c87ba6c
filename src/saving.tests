// Runs that are given a file, which they keep up to date and check when they end.
import server/scenarios {
  HostProcess, becomes_true, read_file, run_command, set_disk_fault, start_command, write_file,
}
import ./keys { ctrl_z, down, end, home, right }
import ./main
import ./runs {
  WayOut, folder, kit_json, last_words, leave, make_folder_read_only, press, printed_title,
  remove_file, screen, sheet_in, started, wren_json,
}

// Each of these changes one thing about Wren: the keys, and the sheet's title afterward.
const single_changes: List<(Text, Text)> = [
  ("n\x15Kit\r", "Kit, level 2 Wrecker"),
  ("n\x15\r", "A nameless hero, level 2 Wrecker"),
  ("l", "Wren, level 3 Wrecker"),
  ("xy", "Wren, level 1 Wrecker"),
  ("{down} ", "Wren, level 2 Smuggler"),
  ("-", "Wren, level 2"),
]

// Ctrl-C, Ctrl-Z and the keys that open a dialog, alone and together.
const next_keys: List<Text> = [
  WayOut.ctrl_c.key,
  ctrl_z,
  "?",
  "?{WayOut.ctrl_c.key}",
  "?{ctrl_z}",
  "n",
  "n{ctrl_z}",
  "\t\r{ctrl_z}",
]

const changed_file = "hero: can't save the hero, whose choices are on the sheet above: something else has changed the file\n"

// Takes Wrecker, names the hero Wren, adds two levels, and waits a second.
fn with_wren_built(arguments: Str) -> HostProcess {
  run = started(arguments)
  press(run, " nWren\rll", "Wren, level 3 Wrecker")
  scenarios.wait(1s)
  run
}

type Event = add_level | remove_level | remove_file | replace_file

test "a hero is saved as it changes, and carries on after a kill" with scenarios {
  scenarios.run(main.main, autostart: false, () => {
    first = started("wren.json")
    press(first, " nWren\rl", "Wren, level 2 Wrecker")
    scenarios.wait(1s)
    first.signal(:kill)
    expect printed_title() == "Wren, level 2 Wrecker"
    press(started("wren.json"), "l", "Wren, level 3 Wrecker")
  })
}

test "any one change is saved within a quarter of a second, and so is its undo" with scenarios {
  (keys, title) = single_changes[each(0..single_changes.size)]
  scenarios.run(main.main, autostart: false, () => {
    write_file("wren.json", wren_json)
    run = started("wren.json")
    run.type_text(keys)
    scenarios.wait(300ms)  // This allows for the time that the disk takes.
    expect printed_title() == title

    run.type_text("u")
    scenarios.wait(300ms)
    expect printed_title() == "Wren, level 2 Wrecker"
  })
}

test "any one change is saved within a quarter of a second, whatever is pressed next"
    with scenarios {
  (keys, title) = single_changes[each(0..single_changes.size)]
  next = next_keys[each(0..next_keys.size)]
  scenarios.run(main.main, autostart: false, () => {
    write_file("wren.json", wren_json)
    started("wren.json").type_text("{keys}{next}")
    scenarios.wait(300ms)
    expect printed_title() == title
  })
}

test "the last change is saved before Ctrl-Z suspends the program" with scenarios {
  scenarios.run(main.main, autostart: false, () => {
    run = started("wren.json")
    run.type_text(" {ctrl_z}")
    scenarios.wait(300ms)
    expect printed_title() == "A nameless hero, level 1 Wrecker"
  })
}

test "any one change is saved on the way out" with scenarios {
  (keys, title) = single_changes[each(0..single_changes.size)]
  scenarios.run(main.main, autostart: false, () => {
    write_file("wren.json", wren_json)
    run = started("wren.json")
    leave(run, :q, after: keys)
    expect run.wait_for_exit(2s) == 0 and printed_title() == title
  })
}

test "sales and entries are the same when the hero is opened again" with scenarios {
  scenarios.run(main.main, autostart: false, () => {
    write_file(
      "wren.json",
      """
        \{"rulebook": "Lantern Coast", "name": "Wren", "levels": [
          ["Wrecker", "Might", "Might", "Gutting Knife", "Oilskin Coat", "Sharkskin Jack"]]}
        """,
    )
    first = started("wren.json")
    press(first, "lt1000000\rThe \"Gull\" wreck\r{down} e7\rSling\r", "-7 coins")
    bottom = screen(first)
    press(first, home, `The "Gull" wreck +1,000,000 coins`)
    top = screen(first)
    leave(first, :q)
    expect first.wait_for_exit(2s) == 0

    printed = run_command("wren.json --print").stdout
    expect first.terminal_output().replace("\r", "").ends_with(printed)
    expect printed.contains("Coins                  32  1000014    1000046")
    expect printed.count("Sling") == 1 and printed.contains(`Expense "Sling": -7 coins`)

    second = started("wren.json")
    press(second, right.repeat(4), top)
    press(second, end, bottom)
  })
}

test "a hero that's only looked at isn't written again" with scenarios {
  scenarios.run(main.main, autostart: false, () => {
    write_file("wren.json", wren_json)
    run = started("wren.json")
    press(run, "{right}\t\r\r{right}", "Skills: 6 skill points left")
    scenarios.wait(1s)
    leave(run, :q)
    expect run.wait_for_exit(2s) == 0 and read_file("wren.json") == wren_json
  })
}

test "naming a hero that was given a file makes no second one" with scenarios {
  scenarios.run(main.main, autostart: false, () => {
    run = started("party.json")
    leave(run, :q, after: "nWren\r")
    expect run.wait_for_exit(2s) == 0 and folder() == ["party.json"]
    expect last_words(run) == sheet_in("party.json")
  })
}

test "a save that fails is shown, and tried again" with scenarios {
  scenarios.run(main.main, autostart: false, () => {
    run = started("wren.json")
    set_disk_fault(:full)
    press(run, " {right}", "Not saved")
    set_disk_fault(:ok)
    expect becomes_true(2s, () => not screen(run).contains("Not saved"))
    expect printed_title() == "A nameless hero, level 1 Wrecker"
  })
}

test "a file that's edited during a run is left alone, and the sheet is printed" with scenarios {
  scenarios.run(main.main, autostart: false, () => {
    write_file("wren.json", wren_json)
    run = started("wren.json")
    edited = wren_json.replace("Wren", "Kit")
    write_file("wren.json", edited)
    press(run, "l", "Not saved: something else has changed the file")
    leave(run, :ctrl_c)
    expect run.wait_for_exit(2s) == 1 and read_file("wren.json") == edited
    expect last_words(run).contains("Wren, level 3 Wrecker")
  })
}

test "of two runs that change one file at once, one is saved and the other is told" with scenarios {
  scenarios.run(main.main, autostart: false, () => {
    (first, second) = (started("wren.json"), started("wren.json"))
    leave(first, :q, after: " ")
    leave(second, :q, after: "{down} ")
    codes = (first.wait_for_exit(5s), second.wait_for_exit(5s))
    (background, loser) = if codes.0 == 0 { ("Wrecker", second) } else { ("Smuggler", first) }
    expect codes == (0, 1) or codes == (1, 0)
    expect printed_title() == "A nameless hero, level 1 {background}"
    expect (loser.terminal_output() + loser.stderr()).contains(
      "something else has changed the file"
    )
  })
}

test "after a kill, a power cut or a disk error, the file has the old hero or the new"
    with scenarios {
  scenarios.run(main.main, autostart: false, () => {
    write_file("wren.json", wren_json)
    var exit_code: Int? = none
    simulate(() => {
      run = start_command("wren.json", has_terminal: true)
      _ = becomes_true(2s, () => screen(run).contains("Where do you come from?"))
      leave(run, :q, after: "l")
      exit_code = run.wait_for_exit(60s)
    })

    title = printed_title()
    expect title == "Wren, level 3 Wrecker" or (title == "Wren, level 2 Wrecker" and exit_code != 0)
  })
}

test "a file that's removed after the last change is written again" with scenarios {
  way = each(WayOut.ctrl_c, :q)
  scenarios.run(main.main, autostart: false, () => {
    run = with_wren_built("wren.json")
    remove_file("wren.json")
    leave(run, way)
    expect run.wait_for_exit(2s) == way.exit_code and printed_title() == "Wren, level 3 Wrecker"
    expect last_words(run) == if way is :q { sheet_in("wren.json") } else { "" }
  })
}

test "a file that's replaced after the last change is left alone, and the save fails"
    with scenarios {
  way = each(WayOut.ctrl_c, :q)
  scenarios.run(main.main, autostart: false, () => {
    run = with_wren_built("wren.json")
    printed = sheet_in("wren.json")
    write_file("wren.json", kit_json)
    leave(run, way)
    expect run.wait_for_exit(2s) == 1 and read_file("wren.json") == kit_json
    expect last_words(run) == printed + changed_file and folder() == ["wren.json"]
  })
}

test "a hero that's already in its file needs nothing more of the disk" with scenarios {
  scenarios.run(main.main, autostart: false, () => {
    run = with_wren_built("wren.json")
    make_folder_read_only()
    leave(run, :q)
    expect run.wait_for_exit(2s) == 0 and last_words(run) == sheet_in("wren.json")
  })
}

test "a run that only turned the pages doesn't mind what became of its file" with scenarios {
  is_removed = each(false, true)
  scenarios.run(main.main, autostart: false, () => {
    write_file("wren.json", wren_json)
    printed = sheet_in("wren.json")
    run = started("wren.json")
    press(run, "{right}{right}", "Skills: 6 skill points left")
    if is_removed { remove_file("wren.json") } else { write_file("wren.json", kit_json) }
    leave(run, :q)
    expect run.wait_for_exit(2s) == 0 and last_words(run) == printed
    expect if is_removed { folder().is_empty() } else { read_file("wren.json") == kit_json }
  })
}

test "whatever becomes of the file, and whenever, it ends with my hero or I'm told that it doesn't" (
  events: List<Event>,
  way: WayOut,
) with scenarios {
  scenarios.run(main.main, autostart: false, () => {
    write_file("wren.json", wren_json)
    run = started("wren.json")
    var level = 2, has_changed = false, is_replaced = false
    for event in events.first_items(6) {
      match event {
        :add_level => {
          (level, has_changed) = (level + 1, true)
          run.type_text("l")
        }
        :remove_level => if level > 1 {
          (level, has_changed) = (level - 1, true)
          run.type_text("xy")
        }
        :remove_file => {
          is_replaced = false
          remove_file("wren.json")
        }
        :replace_file => {
          is_replaced = true
          write_file("wren.json", kit_json)
        }
      }

      scenarios.wait(300ms)
    }

    before = read_file("wren.json")
    leave(run, way)
    is_lost = has_changed and is_replaced
    expect run.wait_for_exit(2s) == if is_lost and way.signal is none { 1 } else { way.exit_code }

    (title, words) = ("Wren, level {level} Wrecker", last_words(run))
    expect words.contains(title) == (is_lost or way is :q)
    expect if is_lost { words.ends_with(changed_file) } else { not words.contains("save") }
    if has_changed and not is_replaced {
      expect printed_title() == title
    } else {
      expect read_file("wren.json") == before
    }
  })
}
