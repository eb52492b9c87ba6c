// These tests run the real main on a simulated machine, where waiting takes no time.
import extra/tui
import server/scenarios {
  HostProcess, becomes_true, read_file, run_command, set_disk_fault, start_command, write_file,
}

const right = "\x1b[C"
const down = "\x1b[B"
const home = "\x1b[H"
const end = "\x1b[F"

fn screen(run: HostProcess) -> Text {
  var pane = tui.Pane.new(80, 24, 0)
  _ = pane.push(run.terminal_output().bytes)
  pane.frame(0).text()
}

// Types the keys, and waits for the screen to show the text.
fn press(run: HostProcess, keys: Str, expected: Str) {
  run.type_text(keys)
  expect becomes_true(2s, () => screen(run).contains(expected))
}

fn started(arguments: Str) -> HostProcess {
  run = start_command(arguments, has_terminal: true)
  press(run, "", "Where do you come from?")
  run
}

fn printed_title() -> Text {
  run_command("wren.json --print").stdout.lines().get(1) else "nothing"
}

test "q puts the terminal back, and prints the sheet" with scenarios {
  scenarios.run(main, autostart: false, () => {
    run = started("")
    run.type_text(" q")
    expect run.wait_for_exit(2s) == 0
    after_screen = run.terminal_output().cut_text("\x1b[?1049l").1 else "still full-screen"
    expect after_screen.contains("A nameless hero, level 1 Wrecker")
  })
}

test "a hero is saved as it changes, and carries on after a kill" with scenarios {
  scenarios.run(main, autostart: false, () => {
    first = started("wren.json")
    press(first, " nWren\rl", "Wren, level 2 Wrecker")
    scenarios.wait(1s)
    first.signal(:kill)
    expect printed_title() == "Wren, level 2 Wrecker"
    press(started("wren.json"), "l", "Wren, level 3 Wrecker")
  })
}

const wren = `{"rulebook": "Lantern Coast", "name": "Wren", "levels": [["Wrecker"], []]}`

// Each of these changes one thing about Wren: the keys, and the sheet's title afterward.
const single_changes: List<(Text, Text)> = [
  ("n\x15Kit\r", "Kit, level 2 Wrecker"),
  ("n\x15\r", "A nameless hero, level 2 Wrecker"),
  ("l", "Wren, level 3 Wrecker"),
  ("xy", "Wren, level 1 Wrecker"),
  ("{down} ", "Wren, level 2 Smuggler"),
  ("-", "Wren, level 2"),
]

test "any one change is saved within a quarter of a second, and so is its undo" with scenarios {
  (keys, title) = single_changes[each(0..single_changes.size)]
  scenarios.run(main, autostart: false, () => {
    write_file("wren.json", wren)
    run = started("wren.json")
    run.type_text(keys)
    scenarios.wait(300ms)  // This allows for the time that the disk takes.
    expect printed_title() == title

    run.type_text("u")
    scenarios.wait(300ms)
    expect printed_title() == "Wren, level 2 Wrecker"
  })
}

test "any one change is saved on the way out" with scenarios {
  (keys, title) = single_changes[each(0..single_changes.size)]
  scenarios.run(main, autostart: false, () => {
    write_file("wren.json", wren)
    run = started("wren.json")
    run.type_text("{keys}q")
    expect run.wait_for_exit(2s) == 0 and printed_title() == title
  })
}

// Ctrl-C, Ctrl-Z and the keys that open a dialog, alone and together.
const next_keys: List<Text> = ["\x03", "\x1a", "?", "?\x03", "?\x1a", "n", "n\x1a", "\t\r\x1a"]

test "any one change is saved within a quarter of a second, whatever is pressed next"
    with scenarios {
  (keys, title) = single_changes[each(0..single_changes.size)]
  next = next_keys[each(0..next_keys.size)]
  scenarios.run(main, autostart: false, () => {
    write_file("wren.json", wren)
    started("wren.json").type_text("{keys}{next}")
    scenarios.wait(300ms)
    expect printed_title() == title
  })
}

test "sales and entries are the same when the hero is opened again" with scenarios {
  scenarios.run(main, autostart: false, () => {
    write_file(
      "wren.json",
      """
        \{"rulebook": "Lantern Coast", "name": "Wren", "levels": [
          ["Wrecker", "Might", "Might", "Gutting Knife", "Oilskin Coat", "Sharkskin Jack"]]}
        """,
    )
    first = started("wren.json")
    press(first, "lt1000000\rThe \"Gull\" wreck\r{down} e7\rSling\r", "-7 coins")
    bottom = screen(first)
    press(first, home, `The "Gull" wreck +1,000,000 coins`)
    top = screen(first)
    first.type_text("q")
    expect first.wait_for_exit(2s) == 0

    printed = run_command("wren.json --print").stdout
    expect first.terminal_output().replace("\r", "").ends_with(printed)
    expect printed.contains("Coins                  32  1000014    1000046")
    expect printed.count("Sling") == 1 and printed.contains(`Expense "Sling": -7 coins`)

    second = started("wren.json")
    press(second, right.repeat(4), top)
    press(second, end, bottom)
  })
}

test "a hero that's only looked at isn't written again" with scenarios {
  scenarios.run(main, autostart: false, () => {
    write_file("wren.json", wren)
    run = started("wren.json")
    press(run, "{right}\t\r\r{right}", "Skills: 6 skill points left")
    scenarios.wait(1s)
    run.type_text("q")
    expect run.wait_for_exit(2s) == 0 and read_file("wren.json") == wren
  })
}

test "after a kill, a power cut or a disk error, the file has the old hero or the new"
    with scenarios {
  scenarios.run(main, autostart: false, () => {
    write_file("wren.json", wren)
    var exit_code: Int? = none
    simulate(() => {
      run = start_command("wren.json", has_terminal: true)
      _ = becomes_true(2s, () => screen(run).contains("Where do you come from?"))
      run.type_text("lq")
      exit_code = run.wait_for_exit(60s)
    })

    title = printed_title()
    expect title == "Wren, level 3 Wrecker" or (title == "Wren, level 2 Wrecker" and exit_code != 0)
  })
}

test "Ctrl-C isn't a success, but the last change is saved" with scenarios {
  scenarios.run(main, autostart: false, () => {
    run = started("wren.json")
    run.type_text(" \x03")
    expect run.wait_for_exit(2s) == 130
    expect printed_title() == "A nameless hero, level 1 Wrecker"
  })
}

test "the last change is saved before Ctrl-Z suspends the program" with scenarios {
  scenarios.run(main, autostart: false, () => {
    run = started("wren.json")
    run.type_text(" \x1a")
    scenarios.wait(300ms)
    expect printed_title() == "A nameless hero, level 1 Wrecker"
  })
}

test "after SIGTERM, the terminal is put back and the last change is saved" with scenarios {
  scenarios.run(main, autostart: false, () => {
    run = started("wren.json")
    press(run, " ", "[x] Wrecker")
    run.signal(:term)
    expect run.wait_for_exit(2s) == 143 and run.terminal_output().contains("\x1b[?1049l")
    expect printed_title() == "A nameless hero, level 1 Wrecker"
  })
}

test "of two runs that change one file at once, one is saved and the other is told" with scenarios {
  scenarios.run(main, autostart: false, () => {
    (first, second) = (started("wren.json"), started("wren.json"))
    first.type_text(" q")
    second.type_text("{down} q")
    codes = (first.wait_for_exit(5s), second.wait_for_exit(5s))
    (background, loser) = if codes.0 == 0 { ("Wrecker", second) } else { ("Smuggler", first) }
    expect codes == (0, 1) or codes == (1, 0)
    expect printed_title() == "A nameless hero, level 1 {background}"
    expect (loser.terminal_output() + loser.stderr()).contains(
      "something else has changed the file"
    )
  })
}

test "a save that fails is shown, and tried again" with scenarios {
  scenarios.run(main, autostart: false, () => {
    run = started("wren.json")
    set_disk_fault(:full)
    press(run, " {right}", "Not saved")
    set_disk_fault(:ok)
    expect becomes_true(2s, () => not screen(run).contains("Not saved"))
    expect printed_title() == "A nameless hero, level 1 Wrecker"
  })
}

test "a file that isn't a hero is left alone" with scenarios {
  scenarios.run(main, autostart: false, () => {
    write_file("wren.json", "shopping list")
    result = run_command("wren.json")
    expect result.exit_code == 1 and result.stderr.contains("can't open the hero")
    expect read_file("wren.json") == "shopping list"
  })
}

test "a file that's edited during a run is left alone, and the sheet is printed" with scenarios {
  scenarios.run(main, autostart: false, () => {
    write_file("wren.json", wren)
    run = started("wren.json")
    edited = wren.replace("Wren", "Kit")
    write_file("wren.json", edited)
    press(run, "l", "Not saved: something else has changed the file")
    run.type_text("\x03")
    expect run.wait_for_exit(2s) == 1 and read_file("wren.json") == edited
    after_screen = run.terminal_output().cut_text("\x1b[?1049l").1 else "still full-screen"
    expect after_screen.contains("Wren, level 3 Wrecker")
  })
}

test "a file that can't be read isn't taken for a new hero" with scenarios {
  scenarios.run(main, autostart: false, () => {
    write_file("heroes/wren.json", wren)
    result = run_command("heroes")
    expect result.exit_code == 1 and result.stderr.contains("can't open the hero")
  })
}

test "another rulebook can be given" with scenarios {
  scenarios.run(main, autostart: false, () => {
    write_file(
      "dust.json",
      """
        \{"title": "Dust", "bonus_kinds": [], "ability_prices": [1], "skill_prices": [],
         "levels": [\{"grants": \{"ability": 1}, "max_rank": 1}],
         "abilities": [\{"name": "Grit", "about": "Going on."}],
         "derived": [], "skills": [], "backgrounds": [], "talents": [], "gear": []}
        """,
    )
    run = start_command("--rules dust.json", has_terminal: true)
    press(run, "", "Dust")
    press(run, "+{right}++", "Grit has no more ranks.")

    write_file("dust.json", "\{}")
    result = run_command("--rules dust.json")
    expect result.exit_code == 1 and result.stderr.contains("the rulebook isn't valid")
  })
}

const lantern_coast: [u8] = embed "lantern_coast.json"

// A thorough run damages these two files, to look for a panic.
test "a copy of the built-in rulebook gives the same sheet" with scenarios {
  scenarios.run(main, autostart: false, () => {
    write_file("mine.json", lantern_coast)
    write_file(
      "wren.json",
      """
        \{"rulebook": "Lantern Coast", "name": "Wren",
         "levels": [["Harbor Heir", "Might", "Heart", "Parley", "Oilskin Coat", "Boat Hook"],
                    ["Might", "Brawler"], ["Salvage Rights", "Sharkskin Jack"], ["Breaker"]],
         "treasure": [\{"level": 2, "coins": 10, "note": "Wreck"}],
         "sales": [\{"level": 3, "item": "Oilskin Coat"}, \{"level": 4, "item": "Sling"}],
         "expenses": [\{"level": 1, "coins": 6, "note": "Inn"}]}
        """,
    )
    result = run_command("wren.json --print --rules mine.json")
    expect result.exit_code == 0 and result.stdout.contains("Wren, level 4 Harbor Heir")
    expect result == run_command("wren.json --print")
  })
}

test "it says so if there's no terminal, or nothing to print" with scenarios {
  scenarios.run(main, autostart: false, () => {
    result = run_command("")
    expect result.exit_code == 1 and result.stderr.contains("can't use the terminal")
    expect run_command("wren.json --print").exit_code == 1
    expect run_command("--print").exit_code == 2
  })
}
