// Runs that are given no file, and so make one when they end.
import server/scenarios {
  HostProcess, becomes_true, read_file, set_disk_fault, start_command, write_file,
}
import ./helpers { edited_rules }
import ./keys { down, end, right }
import ./main
import ./runs {
  WayOut, folder, last_words, leave, make_folder_read_only, press, saved_as, screen, sheet_in,
  started, wren_json,
}

// Takes Wrecker, two ranks of Might, a Gutting Knife, an Oilskin Coat and a Sharkskin Jack.
const build_wren = " {right}++{right}{right} {down.repeat(4)} {down} nWren\r"

const buy_coat = "nWren\r{right.repeat(3)}{down.repeat(4)} "

fn finished(keys: Str) -> HostProcess {
  run = started("")
  leave(run, :q, after: keys)
  expect run.wait_for_exit(2s) == 0
  run
}

// A copy of Lantern Coast, under the same title, with a dearer and better Oilskin Coat.
fn write_my_rules() {
  dearer = (`the odd blade.", "price": 6`, `the odd blade.", "price": 20`)
  better = (`"kind": "armor", "amount": 1`, `"kind": "armor", "amount": 3`)
  write_file("mine.json", edited_rules([dearer, better]))
}

test "q prints the sheet, and then says where the hero is" with scenarios {
  scenarios.run(main.main, autostart: false, () => {
    run = finished(build_wren)
    printed = sheet_in("wren.json")
    expect last_words(run) == printed + saved_as("wren.json") and folder() == ["wren.json"]
    expect printed.contains("Wren, level 1 Wrecker")
    expect printed.contains("Wrecker, Might +2, Gutting Knife, Oilskin Coat,")
    expect printed.contains("Coins                  25        5         30")
  })
}

test "Ctrl-C keeps eight levels with a sale and entries, and prints no sheet" with scenarios {
  scenarios.run(main.main, autostart: false, () => {
    run = started("")
    leave(run, :ctrl_c, after: "{build_wren}llllllt10\rWreck\rl{down}{down} e4\rInn\r")
    expect run.wait_for_exit(2s) == 130 and last_words(run) == saved_as("wren.json")

    again = started("wren.json")
    press(again, right.repeat(9), "Wreck            +10 coins")
    press(again, right, "[x] Sharkskin Jack")
    press(again, end, "Inn              -4 coins")
    printed = sheet_in("wren.json")
    expect printed.contains("Guard               11 ")
    expect printed.contains("Coins                  29      234        263")
  })
}

test "any one change is enough to be kept, and a nameless hero stays nameless" with scenarios {
  (keys, line) = each(
    ("{down} ", "A nameless hero, level 1 Smuggler"),
    ("l", "A nameless hero, level 2"),
    ("{right.repeat(3)}t10\rWreck\r", `Treasure "Wreck": +10 coins`),
  )
  scenarios.run(main.main, autostart: false, () => {
    expect last_words(finished(keys)) == sheet_in("hero.json") + saved_as("hero.json")
    expect sheet_in("hero.json").contains(line) and folder() == ["hero.json"]
  })
}

test "a hero that's as it began isn't saved, and nothing is said" with scenarios {
  keys = each("", "{down} u", "lxy", "nWren\rn\x15\r")
  scenarios.run(main.main, autostart: false, () => {
    words = last_words(finished(keys))
    expect words.contains("A nameless hero, level 1\n") and not words.lower_ascii().contains("save")

    run = started("")
    leave(run, :ctrl_c, after: keys)
    expect run.wait_for_exit(2s) == 130 and last_words(run) == "" and folder().is_empty()
  })
}

test "the file is in the current folder, and has the name as it was typed" with scenarios {
  (name, file) = each(
    ("Old Tom O'Shea, Jr.", "old-tom-o-shea-jr.json"),
    ("../Élodie 2", "élodie-2.json"),
    ("???", "hero.json"),
    ("{"a".repeat(39)} b", "{"a".repeat(39)}.json"),
  )
  scenarios.run(main.main, autostart: false, () => {
    expect last_words(finished("n{name}\r")).ends_with(saved_as(file)) and folder() == [file]
    expect sheet_in(file).contains("\n{name}, level 1\n")
  })
}

test "only the name at the end makes a file" with scenarios {
  scenarios.run(main.main, autostart: false, () => {
    run = started("")
    press(run, "nWren\r", "Wren, level 1")
    scenarios.wait(1s)
    leave(run, :q, after: "n\x15Kit\r")
    expect run.wait_for_exit(2s) == 0 and folder() == ["kit.json"]
  })
}

test "an earlier hero of the same name is left alone" with scenarios {
  scenarios.run(main.main, autostart: false, () => {
    write_file("wren.json", wren_json)
    run = finished("{down} nWREN!\r")
    expect last_words(run) == sheet_in("wren-2.json") + saved_as("wren-2.json")
    expect read_file("wren.json") == wren_json
  })
}

test "runs that end at once with the same name each get a file of their own" with scenarios {
  scenarios.run(main.main, autostart: false, () => {
    runs = [started(""), started(""), started("")]
    set_disk_fault(:slow(100ms))
    for index, run in runs { leave(run, :q, after: "{down.repeat(index)} ") }
    for run in runs { expect run.wait_for_exit(10s) == 0 }

    files = folder()
    expect files == ["hero-2.json", "hero-3.json", "hero.json"]
    for file in files {
      expect runs.count(run => last_words(run) == sheet_in(file) + saved_as(file)) == 1
    }
  })
}

test "the last line asks for the same --rules, if any were given" with scenarios {
  scenarios.run(main.main, autostart: false, () => {
    write_my_rules()
    run = started("--rules mine.json")
    leave(run, :q, after: buy_coat)
    expect run.wait_for_exit(2s) == 0

    printed = sheet_in("wren.json --rules mine.json")
    expect printed.contains("Guard               13 ")
    expect printed.contains("Coins                  20       10         30")
    expect last_words(run)
      == printed + "Saved as wren.json. Give that file and the same --rules to carry on.\n"
  })
}

test "doing just what the last line says gives the hero that I left" with scenarios {
  (options, way) = (each("", "--rules mine.json"), each(WayOut.all))
  scenarios.run(main.main, autostart: false, () => {
    write_my_rules()
    run = started(options)
    press(run, buy_coat, "[x] Oilskin Coat")
    left = screen(run)
    leave(run, way)
    expect run.wait_for_exit(2s) == way.exit_code

    line = last_words(run).cut_text("Saved as ").1 else panic("it names a file")
    file = line.cut_text(". ").0
    again = started(if line.contains("the same --rules") { "{file} {options}" } else { file })
    press(again, "{right.repeat(3)}{down.repeat(4)}", left)
  })
}

test "in a folder that can't be written, the sheet is printed and then the reason" with scenarios {
  way = each(WayOut.ctrl_c, :q, :sigterm)
  scenarios.run(main.main, autostart: false, () => {
    make_folder_read_only()
    run = started("")
    press(run, " ", "[x] Wrecker")
    leave(run, way)
    expect run.wait_for_exit(2s) == 1 and folder().is_empty()

    (printed, reason) = last_words(run).cut_text("hero: can't save the hero")
    expect printed.count("A nameless hero, level 1 Wrecker") == 1
      and (try reason).contains("denied")
    expect not last_words(run).contains("Saved as")
  })
}

test "after a kill, a power cut or a disk error, what the run said of saving is true"
    with scenarios {
  scenarios.run(main.main, autostart: false, () => {
    write_file("wren.json", wren_json)
    var exit_code: Int? = none, words = "", has_started = false
    simulate(() => {
      run = start_command("", has_terminal: true)
      has_started = becomes_true(2s, () => screen(run).contains("Where do you come from?"))
      leave(run, :q, after: "{down} nWren\r")
      exit_code = run.wait_for_exit(60s)
      words = last_words(run)
    })

    expect read_file("wren.json") == wren_json

    // One of the faults breaks standard error, so a run that succeeds may have no way to say so.
    if exit_code == 0 {
      expect sheet_in("wren-2.json").contains("Wren, level 1 Smuggler")
    }

    if words.contains("Saved as") {
      expect words == sheet_in("wren-2.json") + saved_as("wren-2.json")
    }

    // A run that couldn't take over the terminal never had a hero.
    if exit_code == 1 and has_started {
      expect words.contains("Wren, level 1 Smuggler") and words.contains("can't save the hero")
    }
  })
}
