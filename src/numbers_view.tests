// The numbers beside a page, and the dialog that opens one.
import ./helpers { equipped }
import ./keys { down, page_down, right, up }
import ./player { Player }

// This hero spends every skill point, so by level 8 they have 22 parts.
const scholar: List<Text> = [
  "Wrecker, Might, Climbing, Climbing, Sailing, Sailing, Sneaking, Sneaking, Oilskin Coat",
  "Parley, Parley, Sharkskin Jack",
  "Tide Lore, Tide Lore",
  "Climbing, Sailing",
  "Sneaking, Parley",
  "Tide Lore, Climbing",
  "Sailing",
  "Sneaking, Parley",
]

// Opens a number on the page of a level after the first.
fn opened(level: Level, row: Size, height: Int) -> Player {
  var player = Player(scholar.map(names => names[..]))
  player.session.resize((80, height))
  _ = player.press("{right.repeat(level + 2)}\t{down.repeat(row)}\r")
  player
}

// The rows of the open dialog, on a screen 80 wide, in three groups: above, in and below its parts.
fn dialog_rows(screen: Str) -> List<List<Text>> {
  var groups: List<List<Text>> = [[]]
  for line in screen.lines() {
    var row = ""
    chars = line.char_list()
    if chars.get(10) != '│' or chars.get(69) != '│' { continue }
    for char in chars[11..69] {
      if char != '┃' { row.push_char(char) }
    }

    if row.contains("──") { groups.push([]) } else { groups[groups.size - 1].push(row.trim()) }
  }

  groups
}

test "the numbers beside a page are those at the end of its level" {
  var player = Player(["Wrecker, Might, Oilskin Coat", "Might, Sharkskin Jack"])
  (numbers, moves) = each(
    (
      "Ability points 7 Skill points 6 Talent points 0 Coins 24 Might 2 Grace 0 Wits 0 Heart 0 Health 10 Guard 11 Strike 2",
      0,
    ),
    (
      "Ability points 7 Skill points 8 Talent points 1 Coins 23 Might 3 Grace 0 Wits 0 Heart 0 Health 13 Guard 12 Strike 3",
      4,
    ),
  )
  rows = player.press(right.repeat(moves)).lines().filter_map(line => line.cut_text("││").1)
  words = rows.flat_map(row => row.words().filter(word => word != "│" and word != "┃"))
  expect words.join(" ").starts_with(numbers)
}

test "a number opens to show its parts, as they are at the page's level" {
  var player = Player(["Wrecker, Oilskin Coat", "Sharkskin Jack"])
  first = player.press("\t{down.repeat(9)}\r")
  expect first.contains("Guard at level 1") and first.contains("+1  Oilskin Coat (armor)")
  expect first.contains("= 11  Guard")

  second = player.press("\r{right.repeat(4)}\r")
  expect second.contains("(+1) Oilskin Coat (armor) doesn't stack")
  expect second.contains("+2  Sharkskin Jack (armor)") and second.contains("= 12  Guard")
}

test "points open to show what was earned and spent" {
  var player = Player(["Harbor Heir, Sling"])
  screen = player.press("\t\r{down.repeat(3)}")
  expect screen.contains("3 spent + 47 left = 50 earned")
  expect screen.contains("+20  Harbor Heir, level 1") and screen.contains("-3  Sling, level 1")
}

test "the coins open to show each sale and entry, lined up however large they are" {
  var player = Player([equipped, "+1000000 Wreck, Sale of Gutting Knife, -7 Sling"])
  screen = player.press("{right.repeat(4)}\t\r{down.repeat(3)}")
  expect screen.contains(`│  +1000000  Treasure "Wreck", level 2`)
  expect screen.contains("│        +1  Sale of Gutting Knife, level 2")
  expect screen.contains(`│        -7  Expense "Sling", level 2`)
}

test "every number is the sum of the parts that it shows, and shows all of them" {
  level = each(3, 8)
  var player = opened(level, 0, height: 60)
  (book, verdicts) = (copy player.app.book, copy player.app.verdicts)
  standing = standing_at(book, verdicts, level)
  numbers = Currency.all.map(currency => (copy currency.title, standing.ledger(currency)))
    + book.stats.map(stat => (copy stat.name[..], standing.number(stat)))
  for (name, number) in numbers {
    groups = dialog_rows(player.press(""))
    rows = groups[1].filter(row => row != "Nothing adds to it yet.")
    expect rows.size == number.parts.size
    for at, part in number.parts { expect rows[at].contains(part.source) }

    // The amount of a part that doesn't count is in brackets.
    amounts = rows.filter_map(row => row.cut(' ').0.to_int())
    expect amounts.sum() == number.total and groups[2][0] == "= {number.total}  {name}"
    expect not groups[2][1].contains("PgDn")
    _ = player.press(down)
  }
}

test "parts that don't fit can be paged through, with the total in view" {
  var tall = opened(8, 1, height: 60), player = opened(8, 1, height: 24)
  all = dialog_rows(tall.press(""))[1]
  top = dialog_rows(player.press(""))
  bottom = dialog_rows(player.press(page_down))
  expect all.size == 22 and top[1].size + bottom[1].size >= all.size
  expect top[1] == all.first_items(top[1].size) and bottom[1] == all.last_items(bottom[1].size)
  for groups in [top, bottom] {
    expect groups[0] == ["23 spent + 0 left = 23 earned"]
    expect groups[2] == ["= 0  Skill points", "PgUp PgDn more parts  ↑↓ other numbers  Esc close"]
  }

  // A list starts at its top when the player comes back to it.
  expect player.press(up).contains("Ability points at level 8")
  expect dialog_rows(player.press(down)) == top
}
