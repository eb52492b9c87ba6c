// Sales, treasure and expenses, as they're played on the screen.
import ./helpers { equipped, hero_with, house_rules }
import ./keys { down, left, right, up }
import ./player { Player }
import ./review { standing_at }
import ./sheet { sheet }

fn Player.score(self, name: Str) -> Int {
  standing_at(@app.book, @app.verdicts, @app.hero.level).score(name)
}

fn Player.sales(self) -> List<Text> {
  @app.rows().filter(pick => pick.action is :sale(_)).map(pick => pick.name())
}

// The lines under this heading of the sheet.
fn Player.sheet_part(self, heading: Str) -> Text {
  parts = sheet(@app.book, @app.hero).split_text("\n\n")
  parts.first_where(part => part.starts_with(heading))?.cut('\n').1 else ""
}

test "selling earns half the price, changes no earlier page, and can be undone" {
  var player = Player([equipped])
  expect player.press("l").contains("│ Sales ")
  expect player.sales()
    == ["Sale of Gutting Knife", "Sale of Oilskin Coat", "Sale of Sharkskin Jack"]
  screen = player.press("{down} {up} ")
  expect screen.contains("[x] Gutting Knife    +1 coin ")
  expect screen.contains("[x] Oilskin Coat     +3 coins ")
  expect (player.coins(), player.score("Guard"), player.score("Strike")) == ("25 + 24 = 49", 12, 3)
  expect player.sheet_part("GEAR") == "  Sharkskin Jack     +2 Guard (armor)"

  first = player.press(left)
  expect first.contains("Gear: 5 coins left") and first.contains("Strike           4")
  _ = player.press("uu")
  expect player.coins() == "25 + 20 = 45"
}

test "a sold item can be bought again, and sold again" {
  var player = Player([equipped, ""])
  _ = player.press_on(2, "Sale of Sharkskin Jack", " ")
  expect (player.score("Guard"), player.coins()) == (11, "25 + 28 = 53")
  expect player.press("+").contains("Sale of Sharkskin Jack is already taken.")
  _ = player.press_on(2, "Sharkskin Jack", " l")
  _ = player.press_on(3, "Sale of Sharkskin Jack", " ")
  expect (player.score("Guard"), player.coins()) == (11, "41 + 40 = 81")
  _ = player.press("uu")
  expect (player.score("Guard"), player.coins()) == (12, "41 + 12 = 53")

  _ = player.press("l")
  _ = player.press_on(3, "Sale of Sharkskin Jack", " ")
  _ = player.press_on(2, "Sale of Sharkskin Jack", " ")
  expect player.marks() == [(2, "Sharkskin Jack")] and player.coins() == "25 + 48 = 73"
  expect player.press("m").contains("A repeat doesn't count")
}

test "a second sale of one item at one level is marked as a repeat, and earns nothing" {
  var player = Player(["Wrecker, Sling", "Sale of Sling, Sale of Sling"])
  twice = player.press("m")
  expect twice.contains("[x] Sling            ! already sold ")
  expect twice.contains("A repeat doesn't count: it is already taken. ")
  expect twice.contains("Sales: 43 coins left")

  once = player.press("-")
  expect once.contains("[x] Sling            +1 coin ") and player.marks().is_empty()
  expect once.contains("Sales: 43 coins left")
}

test "a sale marks the choices at its level that needed the item, and a later sale of it" {
  var player = Player([equipped, "Brawler", "Whalebone Belt", "Breaker", ""])
  _ = player.press_on(5, "Sale of Whalebone Belt", " ")
  expect player.marks().is_empty()
  expect (player.score("Might"), player.score("Strike"), player.coins()) == (3, 7, "65 + 75 = 140")

  _ = player.press_on(4, "Sale of Whalebone Belt", " ")
  expect player.marks() == [(4, "Breaker"), (5, "Sale of Whalebone Belt")]
  expect player.press("m").contains("[x] Breaker          ! needs Might 4, had 3")
  expect player.press("m").contains("[x] Whalebone Belt   ! not owned")
  expect (player.score("Strike"), player.coins()) == (5, "65 + 75 = 140")

  // Without its tick, that row has nothing to offer.
  _ = player.press(" ")
  expect not player.sales().has("Sale of Whalebone Belt")
}

test "a sale is marked with its purchase, and counts again with it" {
  var player = Player([equipped, "Sale of Sharkskin Jack"])
  _ = player.press("{down} {right}--")
  expect player.marks() == [(1, "Sharkskin Jack"), (2, "Sale of Sharkskin Jack")]
  expect player.coins() == "9 + 36 = 45"
  expect player.press("+")
    .contains("Legal again: Sharkskin Jack (level 1), Sale of Sharkskin Jack (level 2).")
  expect player.marks().is_empty() and player.coins() == "25 + 28 = 53"
}

test "an item that grants points can't be sold, and a sold one meets no need" {
  var player = Player([equipped, ""], house_rules())
  _ = player.press_on(2, "Sale of Gutting Knife", " ")
  expect player.sales() == ["Sale of Gutting Knife", "Sale of Sharkskin Jack"]
  expect player.press_on(2, "Sling", " ").contains("Sling needs Gutting Knife.")
  _ = player.press_on(1, "Sling", " ")
  expect player.marks().is_empty() and player.coins() == "28 + 23 = 51"
}

test "treasure pays for expenses, which are marked without it" {
  var player = Player([equipped])
  expect player.press("{right.repeat(3)}e6\rInn\r").contains("expense costs 6 coins, with 5 left.")
  _ = player.press("\x1b")
  screen = player.press("t10\rWreck\re6\rInn\re6\rInn\r")
  expect screen.count("Inn              -6 coins") == 2 and player.app.rows().size == 16 + 3
  expect player.coins() == "37 + 3 = 40"
  expect player.press_on(1, "Felt Boots", "+").contains("Felt Boots costs 7 coins, with 3 left.")

  expect player.press_on(1, `Treasure "Wreck"`, "-").contains("! 2 marked")
  expect player.coins() == "25 + 5 = 30"
  expect player.press("mm").count("Inn              ! costs 6, have 5") == 2
}

test "entries are listed in the order made, and a new one is selected" {
  var player = Player([equipped, ""])
  _ = player.press("{right.repeat(4)}\te2\rZ\rt9\rY\re1\rA\re3\rGone\r-t1\rB\re1\rM\r")
  expect player.app.rows().filter(pick => pick.is_entry()).map(pick => pick.name())
    == [`Treasure "Y"`, `Treasure "B"`, `Expense "Z"`, `Expense "A"`, `Expense "M"`]
  expect player.app.selected()?.name() == `Expense "M"`
}

test "only the keys that drop do anything to an entry" {
  (keys, rest) = each(("+= \r", "+10 Wreck"), ("-", ""), ("\x7f", ""))
  var player = Player(["+10 Wreck"])
  _ = player.press("{right.repeat(3)}{keys}")
  expect player.app.hero == hero_with(player.app.book, [rest])
}

test "Space on an entry says how to remove it" {
  var player = Player(["Wrecker"])
  screen = player.press("{right.repeat(3)}t10\rWreck\r ")
  expect screen.lines().last()?.trim() == "This is already recorded. Press - to remove it."
  expect screen.contains("40 coins left")
}

test "a marked sale and a marked expense show wherever other marks do" {
  var player = Player([equipped, "", "", "", "Sale of Sharkskin Jack", ""])
  _ = player.press_on(6, "Might", "e138\rBoat\r")
  expect player.coins() == "163 + 0 = 163"
  expect player.press_on(1, "Sharkskin Jack", "-")
    .contains("Now marked: Sale of Sharkskin Jack (level 5).")
  screen = player.press_on(1, "Hagstone", "+")
  expect screen.contains(`Now marked: Expense "Boat" (level 6).`)
  expect screen.contains("! 2 marked") and screen.contains("L4  L5! L6! Sheet")
  expect player.press("m").contains("Doesn't count: it sells an item that isn't owned.")
  expect player.press("m").contains("Doesn't count: it costs 138 coins, with 132 left.")

  warnings = player.sheet_part("NOT READY")
  expect warnings.contains("Level 5: Sale of Sharkskin Jack doesn't count.")
  expect warnings.contains(`Level 6: Expense "Boat" doesn't count.`)
  expect player.sheet_part("CHOICES")
    == "  Level 1  Wrecker, Might +2, Gutting Knife, Oilskin Coat, Hagstone"
  expect player.coins() == "23 + 132 = 155"
}

test "sales and entries go with their level, and undo brings them back" {
  var player = Player([equipped, "+1000000 Wreck, Sale of Gutting Knife, -7 Sling"])
  start = player.app.hero
  expect player.press("x").contains("You'll lose 3 choices")
  _ = player.press("y")
  expect player.coins() == "25 + 5 = 30"
  _ = player.press("u")
  expect player.app.hero == start and player.coins() == "32 + 1000014 = 1000046"
}
