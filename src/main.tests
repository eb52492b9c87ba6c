// The command line, and the files that it names.
import server/scenarios { CommandResult, read_file, run_command, start_command, write_file }
import ./helpers { lantern_coast }
import ./keys { right }
import ./runs { folder, press, wren_json }

test "--help says what quitting does" with scenarios {
  scenarios.run(main, autostart: false, () => {
    expect run_command("--help").stdout.contains("With no FILE, quitting saves")
  })
}

test "it says so if there's no terminal, or nothing to print" with scenarios {
  scenarios.run(main, autostart: false, () => {
    result = run_command("")
    expect result.exit_code == 1 and result.stderr.contains("can't use the terminal")
    expect run_command("wren.json --print").exit_code == 1
    expect run_command("--print").exit_code == 2
  })
}

test "--print says which file is missing, and prints and makes nothing" with scenarios {
  (arguments, message) = each(
    ("none.json --print", "hero: there's no hero in that file yet\n"),
    (
      "wren.json --print --rules none.json",
      "hero: can't read the rulebook: \"none.json\": no such file or folder\n",
    ),
  )
  scenarios.run(main, autostart: false, () => {
    write_file("wren.json", wren_json)
    expect run_command(arguments) == CommandResult { exit_code: 1, stderr: message }
    expect folder() == ["wren.json"]
  })
}

test "a file that isn't a hero is left alone" with scenarios {
  scenarios.run(main, autostart: false, () => {
    write_file("wren.json", "shopping list")
    result = run_command("wren.json")
    expect result.exit_code == 1 and result.stderr.contains("can't open the hero")
    expect read_file("wren.json") == "shopping list"
  })
}

test "a file that can't be read isn't taken for a new hero" with scenarios {
  scenarios.run(main, autostart: false, () => {
    write_file("heroes/wren.json", wren_json)
    result = run_command("heroes")
    expect result.exit_code == 1 and result.stderr.contains("can't open the hero")
  })
}

test "another rulebook can be given" with scenarios {
  scenarios.run(main, autostart: false, () => {
    write_file(
      "dust.json",
      """
        \{"title": "Dust", "bonus_kinds": [], "ability_prices": [1], "skill_prices": [],
         "levels": [\{"grants": \{"ability": 1}, "max_rank": 1}],
         "abilities": [\{"name": "Grit", "about": "Going on."}],
         "derived": [], "skills": [], "backgrounds": [], "talents": [], "gear": []}
        """,
    )
    run = start_command("--rules dust.json", has_terminal: true)
    press(run, "", "Dust")
    press(run, "+{right}++", "Grit has no more ranks.")

    write_file("dust.json", "\{}")
    result = run_command("--rules dust.json")
    expect result.exit_code == 1 and result.stderr.contains("the rulebook isn't valid")
  })
}

// A thorough run damages these two files, to look for a panic.
test "a copy of the built-in rulebook gives the same sheet" with scenarios {
  scenarios.run(main, autostart: false, () => {
    write_file("mine.json", lantern_coast)
    write_file(
      "wren.json",
      """
        \{"rulebook": "Lantern Coast", "name": "Wren",
         "levels": [["Harbor Heir", "Might", "Heart", "Parley", "Oilskin Coat", "Boat Hook"],
                    ["Might", "Brawler"], ["Salvage Rights", "Sharkskin Jack"], ["Breaker"]],
         "treasure": [\{"level": 2, "coins": 10, "note": "Wreck"}],
         "sales": [\{"level": 3, "item": "Oilskin Coat"}, \{"level": 4, "item": "Sling"}],
         "expenses": [\{"level": 1, "coins": 6, "note": "Inn"}]}
        """,
    )
    result = run_command("wren.json --print --rules mine.json")
    expect result.exit_code == 0 and result.stdout.contains("Wren, level 4 Harbor Heir")
    expect result == run_command("wren.json --print")
  })
}
