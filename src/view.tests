// The frame around the pages, and the keys that work on all of them.
import random
import ./helpers { equipped, hero_with }
import ./keys { down, left, page_down, right }
import ./player { Player }
import ./rulebook_file

const some_keys = [
  down,
  down,
  down,
  page_down,
  right,
  left,
  "+",
  "+",
  "-",
  " ",
  "\t",
  "\r",
  "l",
  "x",
  "y",
  "m",
  "n",
  "u",
  "?",
  "[",
  "]",
  "t",
  "e",
  "7\rInn\r",
]

// The title of the page's panel, after these keys.
fn Player.title_after(edit self, keys: Str) -> Text {
  @press(keys).lines()[2].trim_prefix("╭ ").cut_text(" ─").0
}

test "a hero is built page by page, and ends on the sheet" {
  var player = Player([""])
  expect player.press(" ").contains("[x] Wrecker")
  expect player.press("{right}+++-").contains("Abilities: 6 ability points left")
  expect player.press("{right}\r").contains("Skills: 5 skill points left")
  expect player.press("{right}{down} ").contains("[x] Boat Hook")
  expect player.press(right).contains("Strike               5   Might 3 + Boat Hook 2 (weapon)")
}

test "each new level adds a page, up to the rulebook's last" {
  var player = Player(["Wrecker"])
  expect player.press("l").contains("Level 2, Abilities: 9 ability points left")
  last = player.press("lllllll")
  expect last.contains("L2  L3  L4  L5  L6  L7  L8  Sheet")
  expect last.contains("Lantern Coast ends at level 8.")
}

test "tabs that don't all fit scroll, to keep the current one in view" {
  var book = rulebook_file.built_in()
  book.levels = List.filled(30, book.levels[0])
  var player = Player([""], book)
  tabs = player.press("l".repeat(29)).lines()[1]
  expect tabs.contains("L30") and not tabs.contains("Background")
  expect player.press(right).lines()[1].trim().ends_with("L30  Sheet")
  expect player.press(left.repeat(33)).lines()[1].trim().starts_with("Background")
}

test "each key that takes or drops does so for a tick and for a rank" {
  (keys, ticks, ranks) =
    each(("+", 1, 2), ("=", 1, 2), (" ", 0, 2), ("\r", 0, 2), ("-", 0, 0), ("\x7f", 0, 0))
  var player = Player(["Wrecker, Might"])
  _ = player.press("{keys}{right}{keys}")
  expect player.app.hero
    == hero_with(player.app.book, ["Wrecker,".repeat(ticks) + "Might,".repeat(ranks)])
}

test "brackets go from section to section, and the title names each" {
  var player = Player([equipped, "+4 Tip, -1 Toll, -1 Toll"])
  stops: List<(Text, Text)> = [
    ("Treasure: 22 coins", `Treasure "Tip"`),
    ("Sales: 22 coins", "Sale of Gutting Knife"),
    ("Abilities: 7 ability points", "Might"),
    ("Skills: 8 skill points", "Climbing"),
    ("Talents: 1 talent point", "Sea Legs"),
    ("Gear: 22 coins", "Gutting Knife"),
    ("Expenses: 22 coins", `Expense "Toll"`),
  ]
  _ = player.press("{right.repeat(4)}[")
  for (title, first) in stops {
    expect player.title_after("") == "Level 2, {title} left"
      and player.app.selected()?.name() == first
    _ = player.press("]")
  }

  _ = player.press(down)
  for (title, first) in reverse stops[..6] {
    expect player.title_after("[") == "Level 2, {title} left"
      and player.app.selected()?.name() == first
  }
}

test "brackets work on the Gear page, from the numbers too, and do nothing on the sheet" {
  var player = Player(["-1 Toll"])
  expect player.title_after("{right.repeat(3)}\t]") == "Gear, Expenses: 29 coins left"
  expect player.session.focused_name() == "choices"
  expect player.title_after("[") == "Gear: 29 coins left"
  sheet_page = player.press(right)
  expect player.press("[]") == sheet_page
}

test "a mark shows in the header, on its page's tab and on its row" {
  var player = Player(["Wrecker, Might, Boat Hook"])
  changed = player.press("{down} ")
  expect changed.contains("! 1 marked") and changed.contains("Gear!")
  gear = player.press("{right}{right}{right}{down}")
  expect gear.contains("[x] Boat Hook        ! needs Might 2, had 1 ")
  expect gear.contains("Doesn't count: it needs Might 2, had 1.")
  expect not player.press("{left}{left}+").contains("!")
}

test "m visits each mark in turn" {
  var player = Player(["Smuggler, Boat Hook", "", "Brawler"])
  expect player.press("m").contains("Six feet of ash")
  expect player.press("m").contains("dockside taverns")
  expect player.press("\tm-").contains("! 1 marked")
  expect player.press("m-m").contains("Nothing is marked.")
}

test "a refusal is shown until the next key" {
  var player = Player([""])
  expect player.press("{right}++++").contains("Might stops at rank 3 at this level.")
  expect player.press(down).contains("q quit")
}

test "the hints suit what has the focus" {
  var player = Player([""])
  expect player.press("\t").contains("Enter show its parts")
  expect player.press(right.repeat(4)).contains("↑↓ scroll")
}

test "undo takes back each change, and returns to where it was made" {
  var player = Player(["Wrecker"])
  _ = player.press("l+xy{right}")
  expect player.press("u").contains("Level 2, Abilities: 8 ability points left")
  expect player.press("uu").contains("Where do you come from?") and player.app.hero.level == 1
  expect player.press("u").contains("There's nothing to undo.")
  expect player.press("{down}{down} {right}u").contains("You copied maps")
}

test "any keys, on a screen of any size, can be undone" (seed: u64, columns: u8, rows: u8) {
  var player = Player(["Wrecker, Might, Boat Hook", "Brawler"]), rng = random.new(seed)
  start = player.app.hero
  player.session.resize((1 + Int(columns) / 2, 1 + Int(rows) / 8))
  for _ in 0..40 { _ = player.press(some_keys[rng.below(some_keys.size)]) }

  while player.app.notice != :info("There's nothing to undo.") { player.app.undo() }
  expect player.app.hero == start
}
