// Help, the hero's name, removing a level, and typing treasure or an expense.
import ./helpers { equipped, hero_with }
import ./keys { right }
import ./pick { Entry }
import ./player { Player }
import ./rulebook_file

test "help opens and closes" {
  var player = Player([""])
  help = player.press("?")
  expect help.contains("Only the largest bonus") and help.contains("Esc close")
  expect help.contains("[ ]     Go to the previous") and help.contains("t e     Record treasure")
  expect help.contains("q       Quit, print the sheet and save the hero. With no file")
  expect help.contains("given, it goes in this folder, named after the hero")
  expect not player.press("?").contains("Only the largest bonus")
}

test "the hero is named in a dialog, where other keys are only letters" {
  var player = Player(["Wrecker"])
  expect player.press("n quill Måne \r").contains("quill Måne, level 1 Wrecker")
  expect player.press("n\x15\r").contains("A nameless hero")
}

test "Esc leaves the name as it was, and forgets what was typed" {
  book = rulebook_file.built_in()
  var hero = hero_with(book, ["Wrecker"])
  hero.name = "Wren"
  var player = Player.with_hero(book, hero)
  expect player.press("nKit").contains("WrenKit")
  expect player.press("\x1b").lines()[0].contains("Wren, level 1 Wrecker")
  expect player.press("u").contains("There's nothing to undo.")
  expect not player.press("n").contains("Kit") and player.app.typed_name == "Wren"
}

test "a level is removed only after y, and the first never is" {
  var player = Player(["Wrecker"])
  expect player.press("l+x").contains("1 choice made on its page")
  expect player.press("n").contains("level 2 Wrecker")
  expect player.press("xy").contains("Gear: 30 coins left") and player.app.hero.picks.size == 1
  expect player.press("x").contains("Level 1 can't be removed.")
}

test "the other pages say where entries are recorded" {
  var player = Player([equipped])
  expect player.press("{right.repeat(each(0, 1, 2, 4))}t")
    .contains("Record treasure on the Gear page")
  expect player.app.dialog is none
}

test "coins that aren't whole or are out of range are refused, whichever field is accepted" {
  typed = each("0", "2.5", "1000001", "", "-3", "ten", "2,5", "1 0", "99999999999999999999")
  var player = Player([equipped, ""])
  screen = player.press("{right.repeat(4)}{each("t", "e")}{typed}{each("\r", "\tInn\r")}")
  expect screen.contains("The coins must be a whole number from 1 to 1,000,000.")
  expect player.session.focused_name() == "Coins" and player.coins() == "25 + 20 = 45"
}

test "coins at either limit are accepted" {
  (typed, coins) = each(("1", 1), (" 1000000 ", 1_000_000), ("1,000,000", 1_000_000))
  var player = Player([""])
  _ = player.press("{right.repeat(3)}t{typed}\r quill, lux \r")
  expect player.app.selected()?.action == :treasure(Entry { coins, note: "quill, lux", serial: 0 })
}

test "a note that's blank or can't be printed is refused" {
  var player = Player([equipped])
  _ = player.press("{right.repeat(3)}{each("t", "e")}1\r")
  player.app.typed_note = each("", "  ", "\u{a0}", "\u{200b}", "a\nb", "a\u{202e}b")
  expect player.press("\r").contains("The note must be one line of printable text")
  expect player.coins() == "25 + 5 = 30"
}

test "a refusal writes a price and what's left alike, with commas" {
  var player = Player(["Wrecker, +994 Wreck"])
  expect player.press("{right.repeat(3)}e5000\rBoat\r")
    .contains("That expense costs 5,000 coins, with 1,024 left.")
}
