// These tests run the real main on a simulated machine.
import server/scenarios {
  HostProcess, becomes_true, read_file, run_command, set_disk_fault, start_command, write_file,
}
import ./helpers { lantern_coast }
import ./keys { ctrl_z, down, end, home, right }
import ./runs {
  WayOut, folder, kit_json, last_words, leave, make_folder_read_only, press, printed_title,
  remove_file, saved_as, screen, sheet_in, started, wren_json,
}

test "q puts the terminal back, and prints the sheet" with scenarios {
  scenarios.run(main, autostart: false, () => {
    run = started("")
    leave(run, :q, after: " ")
    expect run.wait_for_exit(2s) == 0
    expect last_words(run).contains("A nameless hero, level 1 Wrecker")
  })
}

test "a hero is saved as it changes, and carries on after a kill" with scenarios {
  scenarios.run(main, autostart: false, () => {
    first = started("wren.json")
    press(first, " nWren\rl", "Wren, level 2 Wrecker")
    scenarios.wait(1s)
    first.signal(:kill)
    expect printed_title() == "Wren, level 2 Wrecker"
    press(started("wren.json"), "l", "Wren, level 3 Wrecker")
  })
}

// Each of these changes one thing about Wren: the keys, and the sheet's title afterward.
const single_changes: List<(Text, Text)> = [
  ("n\x15Kit\r", "Kit, level 2 Wrecker"),
  ("n\x15\r", "A nameless hero, level 2 Wrecker"),
  ("l", "Wren, level 3 Wrecker"),
  ("xy", "Wren, level 1 Wrecker"),
  ("{down} ", "Wren, level 2 Smuggler"),
  ("-", "Wren, level 2"),
]

test "any one change is saved within a quarter of a second, and so is its undo" with scenarios {
  (keys, title) = single_changes[each(0..single_changes.size)]
  scenarios.run(main, autostart: false, () => {
    write_file("wren.json", wren_json)
    run = started("wren.json")
    run.type_text(keys)
    scenarios.wait(300ms)  // This allows for the time that the disk takes.
    expect printed_title() == title

    run.type_text("u")
    scenarios.wait(300ms)
    expect printed_title() == "Wren, level 2 Wrecker"
  })
}

test "any one change is saved on the way out" with scenarios {
  (keys, title) = single_changes[each(0..single_changes.size)]
  scenarios.run(main, autostart: false, () => {
    write_file("wren.json", wren_json)
    run = started("wren.json")
    leave(run, :q, after: keys)
    expect run.wait_for_exit(2s) == 0 and printed_title() == title
  })
}

// Ctrl-C, Ctrl-Z and the keys that open a dialog, alone and together.
const next_keys: List<Text> = [
  WayOut.ctrl_c.key,
  ctrl_z,
  "?",
  "?{WayOut.ctrl_c.key}",
  "?{ctrl_z}",
  "n",
  "n{ctrl_z}",
  "\t\r{ctrl_z}",
]

test "any one change is saved within a quarter of a second, whatever is pressed next"
    with scenarios {
  (keys, title) = single_changes[each(0..single_changes.size)]
  next = next_keys[each(0..next_keys.size)]
  scenarios.run(main, autostart: false, () => {
    write_file("wren.json", wren_json)
    started("wren.json").type_text("{keys}{next}")
    scenarios.wait(300ms)
    expect printed_title() == title
  })
}

test "sales and entries are the same when the hero is opened again" with scenarios {
  scenarios.run(main, autostart: false, () => {
    write_file(
      "wren.json",
      """
        \{"rulebook": "Lantern Coast", "name": "Wren", "levels": [
          ["Wrecker", "Might", "Might", "Gutting Knife", "Oilskin Coat", "Sharkskin Jack"]]}
        """,
    )
    first = started("wren.json")
    press(first, "lt1000000\rThe \"Gull\" wreck\r{down} e7\rSling\r", "-7 coins")
    bottom = screen(first)
    press(first, home, `The "Gull" wreck +1,000,000 coins`)
    top = screen(first)
    leave(first, :q)
    expect first.wait_for_exit(2s) == 0

    printed = run_command("wren.json --print").stdout
    expect first.terminal_output().replace("\r", "").ends_with(printed)
    expect printed.contains("Coins                  32  1000014    1000046")
    expect printed.count("Sling") == 1 and printed.contains(`Expense "Sling": -7 coins`)

    second = started("wren.json")
    press(second, right.repeat(4), top)
    press(second, end, bottom)
  })
}

test "a hero that's only looked at isn't written again" with scenarios {
  scenarios.run(main, autostart: false, () => {
    write_file("wren.json", wren_json)
    run = started("wren.json")
    press(run, "{right}\t\r\r{right}", "Skills: 6 skill points left")
    scenarios.wait(1s)
    leave(run, :q)
    expect run.wait_for_exit(2s) == 0 and read_file("wren.json") == wren_json
  })
}

test "after a kill, a power cut or a disk error, the file has the old hero or the new"
    with scenarios {
  scenarios.run(main, autostart: false, () => {
    write_file("wren.json", wren_json)
    var exit_code: Int? = none
    simulate(() => {
      run = start_command("wren.json", has_terminal: true)
      _ = becomes_true(2s, () => screen(run).contains("Where do you come from?"))
      leave(run, :q, after: "l")
      exit_code = run.wait_for_exit(60s)
    })

    title = printed_title()
    expect title == "Wren, level 3 Wrecker" or (title == "Wren, level 2 Wrecker" and exit_code != 0)
  })
}

test "Ctrl-C isn't a success, but the last change is saved" with scenarios {
  scenarios.run(main, autostart: false, () => {
    run = started("wren.json")
    leave(run, :ctrl_c, after: " ")
    expect run.wait_for_exit(2s) == 130
    expect printed_title() == "A nameless hero, level 1 Wrecker"
  })
}

test "the last change is saved before Ctrl-Z suspends the program" with scenarios {
  scenarios.run(main, autostart: false, () => {
    run = started("wren.json")
    run.type_text(" {ctrl_z}")
    scenarios.wait(300ms)
    expect printed_title() == "A nameless hero, level 1 Wrecker"
  })
}

test "after SIGTERM, the terminal is put back and the last change is saved" with scenarios {
  scenarios.run(main, autostart: false, () => {
    run = started("wren.json")
    press(run, " ", "[x] Wrecker")
    leave(run, :sigterm)
    expect run.wait_for_exit(2s) == 143 and last_words(run) == ""
    expect printed_title() == "A nameless hero, level 1 Wrecker"
  })
}

test "of two runs that change one file at once, one is saved and the other is told" with scenarios {
  scenarios.run(main, autostart: false, () => {
    (first, second) = (started("wren.json"), started("wren.json"))
    leave(first, :q, after: " ")
    leave(second, :q, after: "{down} ")
    codes = (first.wait_for_exit(5s), second.wait_for_exit(5s))
    (background, loser) = if codes.0 == 0 { ("Wrecker", second) } else { ("Smuggler", first) }
    expect codes == (0, 1) or codes == (1, 0)
    expect printed_title() == "A nameless hero, level 1 {background}"
    expect (loser.terminal_output() + loser.stderr()).contains(
      "something else has changed the file"
    )
  })
}

test "a save that fails is shown, and tried again" with scenarios {
  scenarios.run(main, autostart: false, () => {
    run = started("wren.json")
    set_disk_fault(:full)
    press(run, " {right}", "Not saved")
    set_disk_fault(:ok)
    expect becomes_true(2s, () => not screen(run).contains("Not saved"))
    expect printed_title() == "A nameless hero, level 1 Wrecker"
  })
}

test "a file that isn't a hero is left alone" with scenarios {
  scenarios.run(main, autostart: false, () => {
    write_file("wren.json", "shopping list")
    result = run_command("wren.json")
    expect result.exit_code == 1 and result.stderr.contains("can't open the hero")
    expect read_file("wren.json") == "shopping list"
  })
}

test "a file that's edited during a run is left alone, and the sheet is printed" with scenarios {
  scenarios.run(main, autostart: false, () => {
    write_file("wren.json", wren_json)
    run = started("wren.json")
    edited = wren_json.replace("Wren", "Kit")
    write_file("wren.json", edited)
    press(run, "l", "Not saved: something else has changed the file")
    leave(run, :ctrl_c)
    expect run.wait_for_exit(2s) == 1 and read_file("wren.json") == edited
    expect last_words(run).contains("Wren, level 3 Wrecker")
  })
}

test "a file that can't be read isn't taken for a new hero" with scenarios {
  scenarios.run(main, autostart: false, () => {
    write_file("heroes/wren.json", wren_json)
    result = run_command("heroes")
    expect result.exit_code == 1 and result.stderr.contains("can't open the hero")
  })
}

test "another rulebook can be given" with scenarios {
  scenarios.run(main, autostart: false, () => {
    write_file(
      "dust.json",
      """
        \{"title": "Dust", "bonus_kinds": [], "ability_prices": [1], "skill_prices": [],
         "levels": [\{"grants": \{"ability": 1}, "max_rank": 1}],
         "abilities": [\{"name": "Grit", "about": "Going on."}],
         "derived": [], "skills": [], "backgrounds": [], "talents": [], "gear": []}
        """,
    )
    run = start_command("--rules dust.json", has_terminal: true)
    press(run, "", "Dust")
    press(run, "+{right}++", "Grit has no more ranks.")

    write_file("dust.json", "\{}")
    result = run_command("--rules dust.json")
    expect result.exit_code == 1 and result.stderr.contains("the rulebook isn't valid")
  })
}

// A thorough run damages these two files, to look for a panic.
test "a copy of the built-in rulebook gives the same sheet" with scenarios {
  scenarios.run(main, autostart: false, () => {
    write_file("mine.json", lantern_coast)
    write_file(
      "wren.json",
      """
        \{"rulebook": "Lantern Coast", "name": "Wren",
         "levels": [["Harbor Heir", "Might", "Heart", "Parley", "Oilskin Coat", "Boat Hook"],
                    ["Might", "Brawler"], ["Salvage Rights", "Sharkskin Jack"], ["Breaker"]],
         "treasure": [\{"level": 2, "coins": 10, "note": "Wreck"}],
         "sales": [\{"level": 3, "item": "Oilskin Coat"}, \{"level": 4, "item": "Sling"}],
         "expenses": [\{"level": 1, "coins": 6, "note": "Inn"}]}
        """,
    )
    result = run_command("wren.json --print --rules mine.json")
    expect result.exit_code == 0 and result.stdout.contains("Wren, level 4 Harbor Heir")
    expect result == run_command("wren.json --print")
  })
}

test "it says so if there's no terminal, or nothing to print" with scenarios {
  scenarios.run(main, autostart: false, () => {
    result = run_command("")
    expect result.exit_code == 1 and result.stderr.contains("can't use the terminal")
    expect run_command("wren.json --print").exit_code == 1
    expect run_command("--print").exit_code == 2
  })
}

// These are runs that are given no file.

fn finished(keys: Str) -> HostProcess {
  run = started("")
  leave(run, :q, after: keys)
  expect run.wait_for_exit(2s) == 0
  run
}

// Takes Wrecker, two ranks of Might, a Gutting Knife, an Oilskin Coat and a Sharkskin Jack.
const build_wren = " {right}++{right}{right} {down.repeat(4)} {down} nWren\r"

test "q prints the sheet, and then says where the hero is" with scenarios {
  scenarios.run(main, autostart: false, () => {
    run = finished(build_wren)
    printed = sheet_in("wren.json")
    expect last_words(run) == printed + saved_as("wren.json") and folder() == ["wren.json"]
    expect printed.contains("Wren, level 1 Wrecker")
    expect printed.contains("Wrecker, Might +2, Gutting Knife, Oilskin Coat,")
    expect printed.contains("Coins                  25        5         30")
  })
}

test "Ctrl-C keeps eight levels with a sale and entries, and prints no sheet" with scenarios {
  scenarios.run(main, autostart: false, () => {
    run = started("")
    leave(run, :ctrl_c, after: "{build_wren}llllllt10\rWreck\rl{down}{down} e4\rInn\r")
    expect run.wait_for_exit(2s) == 130 and last_words(run) == saved_as("wren.json")

    again = started("wren.json")
    press(again, right.repeat(9), "Wreck            +10 coins")
    press(again, right, "[x] Sharkskin Jack")
    press(again, end, "Inn              -4 coins")
    printed = sheet_in("wren.json")
    expect printed.contains("Guard               11 ")
    expect printed.contains("Coins                  29      234        263")
  })
}

test "a signal to stop keeps the hero, and still ends the run" with scenarios {
  way = each(WayOut.sighup, :sigint, :sigquit, :sigterm)
  scenarios.run(main, autostart: false, () => {
    run = started("")
    press(run, " nWren\r", "Wren, level 1 Wrecker")
    leave(run, way)
    expect run.wait_for_exit(2s) == way.exit_code and last_words(run) == saved_as("wren.json")
    expect printed_title() == "Wren, level 1 Wrecker"
  })
}

test "a second Ctrl-C doesn't cut a slow save short" with scenarios {
  scenarios.run(main, autostart: false, () => {
    run = started("")
    set_disk_fault(:slow(1s))
    leave(run, :ctrl_c, after: " nWren\r")
    scenarios.wait(500ms)
    leave(run, :sigint)
    expect run.wait_for_exit(10s) == 130 and last_words(run) == saved_as("wren.json")
    expect printed_title() == "Wren, level 1 Wrecker"
  })
}

test "the file is in the current folder, and has the name as it was typed" with scenarios {
  (name, file) = each(
    ("Old Tom O'Shea, Jr.", "old-tom-o-shea-jr.json"),
    ("../Élodie 2", "élodie-2.json"),
    ("???", "hero.json"),
    ("{"a".repeat(39)} b", "{"a".repeat(39)}.json"),
  )
  scenarios.run(main, autostart: false, () => {
    expect last_words(finished("n{name}\r")).ends_with(saved_as(file)) and folder() == [file]
    expect sheet_in(file).contains("\n{name}, level 1\n")
  })
}

test "any one change is enough to be kept, and a nameless hero stays nameless" with scenarios {
  (keys, line) = each(
    ("{down} ", "A nameless hero, level 1 Smuggler"),
    ("l", "A nameless hero, level 2"),
    ("{right.repeat(3)}t10\rWreck\r", `Treasure "Wreck": +10 coins`),
  )
  scenarios.run(main, autostart: false, () => {
    expect last_words(finished(keys)) == sheet_in("hero.json") + saved_as("hero.json")
    expect sheet_in("hero.json").contains(line) and folder() == ["hero.json"]
  })
}

test "a hero that's as it began isn't saved, and nothing is said" with scenarios {
  keys = each("", "{down} u", "lxy", "nWren\rn\x15\r")
  scenarios.run(main, autostart: false, () => {
    words = last_words(finished(keys))
    expect words.contains("A nameless hero, level 1\n") and not words.lower_ascii().contains("save")

    run = started("")
    leave(run, :ctrl_c, after: keys)
    expect run.wait_for_exit(2s) == 130 and last_words(run) == "" and folder().is_empty()
  })
}

test "only the name at the end makes a file" with scenarios {
  scenarios.run(main, autostart: false, () => {
    run = started("")
    press(run, "nWren\r", "Wren, level 1")
    scenarios.wait(1s)
    leave(run, :q, after: "n\x15Kit\r")
    expect run.wait_for_exit(2s) == 0 and folder() == ["kit.json"]
  })
}

test "naming a hero that was given a file makes no second one" with scenarios {
  scenarios.run(main, autostart: false, () => {
    run = started("party.json")
    leave(run, :q, after: "nWren\r")
    expect run.wait_for_exit(2s) == 0 and folder() == ["party.json"]
    expect last_words(run) == sheet_in("party.json")
  })
}

test "in a folder that can't be written, the sheet is printed and then the reason" with scenarios {
  way = each(WayOut.ctrl_c, :q, :sigterm)
  scenarios.run(main, autostart: false, () => {
    make_folder_read_only()
    run = started("")
    press(run, " ", "[x] Wrecker")
    leave(run, way)
    expect run.wait_for_exit(2s) == 1 and folder().is_empty()

    (printed, reason) = last_words(run).cut_text("hero: can't save the hero")
    expect printed.count("A nameless hero, level 1 Wrecker") == 1
      and (try reason).contains("denied")
    expect not last_words(run).contains("Saved as")
  })
}

test "an earlier hero of the same name is left alone" with scenarios {
  scenarios.run(main, autostart: false, () => {
    write_file("wren.json", wren_json)
    run = finished("{down} nWREN!\r")
    expect last_words(run) == sheet_in("wren-2.json") + saved_as("wren-2.json")
    expect read_file("wren.json") == wren_json
  })
}

test "runs that end at once with the same name each get a file of their own" with scenarios {
  scenarios.run(main, autostart: false, () => {
    runs = [started(""), started(""), started("")]
    set_disk_fault(:slow(100ms))
    for index, run in runs { leave(run, :q, after: "{down.repeat(index)} ") }
    for run in runs { expect run.wait_for_exit(10s) == 0 }

    files = folder()
    expect files == ["hero-2.json", "hero-3.json", "hero.json"]
    for file in files {
      expect runs.count(run => last_words(run) == sheet_in(file) + saved_as(file)) == 1
    }
  })
}

test "after a kill, a power cut or a disk error, what the run said of saving is true"
    with scenarios {
  scenarios.run(main, autostart: false, () => {
    write_file("wren.json", wren_json)
    var exit_code: Int? = none, words = "", has_started = false
    simulate(() => {
      run = start_command("", has_terminal: true)
      has_started = becomes_true(2s, () => screen(run).contains("Where do you come from?"))
      leave(run, :q, after: "{down} nWren\r")
      exit_code = run.wait_for_exit(60s)
      words = last_words(run)
    })

    expect read_file("wren.json") == wren_json

    // One of the faults breaks standard error, so a run that succeeds may have no way to say so.
    if exit_code == 0 {
      expect sheet_in("wren-2.json").contains("Wren, level 1 Smuggler")
    }

    if words.contains("Saved as") {
      expect words == sheet_in("wren-2.json") + saved_as("wren-2.json")
    }

    // A run that couldn't take over the terminal never had a hero.
    if exit_code == 1 and has_started {
      expect words.contains("Wren, level 1 Smuggler") and words.contains("can't save the hero")
    }
  })
}

test "--help says what quitting does" with scenarios {
  scenarios.run(main, autostart: false, () => {
    expect run_command("--help").stdout.contains("With no FILE, quitting saves")
  })
}

// The rest are about how a run ends.

const changed_file = "hero: can't save the hero, whose choices are on the sheet above: something else has changed the file\n"

// Takes Wrecker, names the hero Wren, adds two levels, and waits a second.
fn with_wren_built(arguments: Str) -> HostProcess {
  run = started(arguments)
  press(run, " nWren\rll", "Wren, level 3 Wrecker")
  scenarios.wait(1s)
  run
}

test "a file that's removed after the last change is written again" with scenarios {
  way = each(WayOut.ctrl_c, :q)
  scenarios.run(main, autostart: false, () => {
    run = with_wren_built("wren.json")
    remove_file("wren.json")
    leave(run, way)
    expect run.wait_for_exit(2s) == way.exit_code and printed_title() == "Wren, level 3 Wrecker"
    expect last_words(run) == if way is :q { sheet_in("wren.json") } else { "" }
  })
}

test "a file that's replaced after the last change is left alone, and the save fails"
    with scenarios {
  way = each(WayOut.ctrl_c, :q)
  scenarios.run(main, autostart: false, () => {
    run = with_wren_built("wren.json")
    printed = sheet_in("wren.json")
    write_file("wren.json", kit_json)
    leave(run, way)
    expect run.wait_for_exit(2s) == 1 and read_file("wren.json") == kit_json
    expect last_words(run) == printed + changed_file and folder() == ["wren.json"]
  })
}

test "a hero that's already in its file needs nothing more of the disk" with scenarios {
  scenarios.run(main, autostart: false, () => {
    run = with_wren_built("wren.json")
    make_folder_read_only()
    leave(run, :q)
    expect run.wait_for_exit(2s) == 0 and last_words(run) == sheet_in("wren.json")
  })
}

test "a run that only turned the pages doesn't mind what became of its file" with scenarios {
  is_removed = each(false, true)
  scenarios.run(main, autostart: false, () => {
    write_file("wren.json", wren_json)
    printed = sheet_in("wren.json")
    run = started("wren.json")
    press(run, "{right}{right}", "Skills: 6 skill points left")
    if is_removed { remove_file("wren.json") } else { write_file("wren.json", kit_json) }
    leave(run, :q)
    expect run.wait_for_exit(2s) == 0 and last_words(run) == printed
    expect if is_removed { folder().is_empty() } else { read_file("wren.json") == kit_json }
  })
}

type Event = add_level | remove_level | remove_file | replace_file

test "whatever becomes of the file, and whenever, it ends with my hero or I'm told that it doesn't" (
  events: List<Event>,
  way: WayOut,
) with scenarios {
  scenarios.run(main, autostart: false, () => {
    write_file("wren.json", wren_json)
    run = started("wren.json")
    var level = 2, has_changed = false, is_replaced = false
    for event in events.first_items(6) {
      match event {
        :add_level => {
          (level, has_changed) = (level + 1, true)
          run.type_text("l")
        }
        :remove_level => if level > 1 {
          (level, has_changed) = (level - 1, true)
          run.type_text("xy")
        }
        :remove_file => {
          is_replaced = false
          remove_file("wren.json")
        }
        :replace_file => {
          is_replaced = true
          write_file("wren.json", kit_json)
        }
      }

      scenarios.wait(300ms)
    }

    before = read_file("wren.json")
    leave(run, way)
    is_lost = has_changed and is_replaced
    expect run.wait_for_exit(2s) == if is_lost and way.signal is none { 1 } else { way.exit_code }

    (title, words) = ("Wren, level {level} Wrecker", last_words(run))
    expect words.contains(title) == (is_lost or way is :q)
    expect if is_lost { words.ends_with(changed_file) } else { not words.contains("save") }
    if has_changed and not is_replaced {
      expect printed_title() == title
    } else {
      expect read_file("wren.json") == before
    }
  })
}

// A copy of Lantern Coast, under the same title, with a dearer and better Oilskin Coat.
fn write_my_rules() {
  (head, rest) = lantern_coast.utf8_lossy().cut_text(`"name": "Oilskin Coat"`)
  (coat, tail) = (rest else panic("there's a coat")).cut_text("]}")
  mine = coat.replace(`"price": 6`, `"price": 20`).replace(`"amount": 1`, `"amount": 3`)
  write_file("mine.json", "{head}\"name\": \"Oilskin Coat\"{mine}]}{tail else ""}")
}

const buy_coat = "nWren\r{right.repeat(3)}{down.repeat(4)} "

test "the last line asks for the same --rules, if any were given" with scenarios {
  scenarios.run(main, autostart: false, () => {
    write_my_rules()
    run = started("--rules mine.json")
    leave(run, :q, after: buy_coat)
    expect run.wait_for_exit(2s) == 0

    printed = sheet_in("wren.json --rules mine.json")
    expect printed.contains("Guard               13 ")
    expect printed.contains("Coins                  20       10         30")
    expect last_words(run)
      == printed + "Saved as wren.json. Give that file and the same --rules to carry on.\n"
  })
}

test "doing just what the last line says gives the hero that I left" with scenarios {
  (options, way) = (each("", "--rules mine.json"), each(WayOut.all))
  scenarios.run(main, autostart: false, () => {
    write_my_rules()
    run = started(options)
    press(run, buy_coat, "[x] Oilskin Coat")
    left = screen(run)
    leave(run, way)
    expect run.wait_for_exit(2s) == way.exit_code

    line = last_words(run).cut_text("Saved as ").1 else panic("it names a file")
    file = line.cut_text(". ").0
    again = started(if line.contains("the same --rules") { "{file} {options}" } else { file })
    press(again, "{right.repeat(3)}{down.repeat(4)}", left)
  })
}

test "a second way out doesn't cut short the last save to a given file" with scenarios {
  // Once a terminal has been put back, its Ctrl-C is a SIGINT.
  (first, second) =
    each((WayOut.ctrl_c, WayOut.sigint), (:q, :sigint), (:q, :sigterm), (:q, :sighup))
  scenarios.run(main, autostart: false, () => {
    write_file("wren.json", `{"rulebook":"Lantern Coast","name":"Wren","levels":[["Wrecker"]]}`)
    run = started("wren.json")
    set_disk_fault(:slow(500ms))
    run.type_text("l")
    scenarios.wait(100ms)
    leave(run, first)
    scenarios.wait(200ms)
    leave(run, second)
    exit_code = run.wait_for_exit(5s)
    expect printed_title() == "Wren, level 2 Wrecker" and folder() == ["wren.json"]
    expect exit_code == first.exit_code
  })
}

type Tenths = Int where 0 <= it <= 30

test "however slow the disk, no further way out costs me the save or the report that it failed" (
  has_file: Bool,
  can_save: Bool,
  sync_time: Tenths,
  first: WayOut,
  further: List<(Tenths, WayOut)>,
) with scenarios {
  scenarios.run(main, autostart: false, () => {
    run = started(if has_file { "wren.json" } else { "" })
    if not can_save { make_folder_read_only() }

    set_disk_fault(:slow(100ms * sync_time), optional: true)
    run.type_text(" nWren\r")
    scenarios.wait(300ms)  // A given file is being saved by now.
    run.type_text("l")
    expect becomes_true(20s, () => screen(run).contains("Wren, level 2 Wrecker"))

    leave(run, first)
    for (pause, way) in further.first_items(5) {
      scenarios.wait(20ms * pause)
      leave(run, way)
    }

    expect run.wait_for_exit(30s) is not none
    words = last_words(run)
    if can_save {
      expect printed_title() == "Wren, level 2 Wrecker" and folder() == ["wren.json"]
      expect words.contains(saved_as("wren.json")) == not has_file
    } else {
      expect words.contains("Wren, level 2 Wrecker") and words.contains("can't save the hero")
    }
  })
}
