import random
import ./helpers { edited_book, equipped, hero_with, house_rules }
import ./hero { Hero }
import ./keys { down, left, page_down, right, up }
import ./pick { Entry, Pick, Sale }
import ./player { Player }
import ./review { is_met, offer, review }
import ./rulebook { Choice, Currency, Rulebook }
import ./rulebook_file
import ./samples { all_rows, random_book, random_hero }

test "a hero is built page by page, and ends on the sheet" {
  var player = Player([""])
  expect player.press(" ").contains("[x] Wrecker")
  expect player.press("{right}+++-").contains("Abilities: 6 ability points left")
  expect player.press("{right}\r").contains("Skills: 5 skill points left")
  expect player.press("{right}{down} ").contains("[x] Boat Hook")
  expect player.press(right).contains("Strike               5   Might 3 + Boat Hook 2 (weapon)")
}

test "every background's row fits at 80 columns" {
  var player = Player([""])
  screen = player.press("")
  expect screen.contains("[ ] Foundling    +1 Nerve, +1 Tide Lore, +1 ability ")
  expect screen.contains("[ ] Chart Clerk      +1 Wits, +2 skill points ")
  expect not screen.contains("…")
}

test "a refusal is shown until the next key" {
  var player = Player([""])
  expect player.press("{right}++++").contains("Might stops at rank 3 at this level.")
  expect player.press(down).contains("q quit")
}

test "a mark shows in the header, on its page's tab and on its row" {
  var player = Player(["Wrecker, Might, Boat Hook"])
  changed = player.press("{down} ")
  expect changed.contains("! 1 marked") and changed.contains("Gear!")
  gear = player.press("{right}{right}{right}{down}")
  expect gear.contains("[x] Boat Hook        ! needs Might 2, had 1 ")
  expect gear.contains("Doesn't count: it needs Might 2, had 1.")
  expect not player.press("{left}{left}+").contains("!")
}

test "the details of a marked rank don't disown the ranks that count" {
  var player = Player(["Wrecker", "Might, Might, Might, Grace, Grace, Grace, Heart, Heart"])
  screen = player.press("m")
  expect screen.contains("+2 Heart ● ") and screen.contains("A rank doesn't count: it costs 1")
}

// The row of Brawler, under this name, for a hero who no longer qualifies for it.
fn marked_row(name: Str) -> Text {
  var player = Player(["", name], edited_book([("Brawler", name)]))
  player.press("m").lines().first_where(line => line.contains("[x]")) else "no row"
}

test "a mark for a score gives what the hero had at its turn, and not at the end of the level" {
  var player = Player(["Might", "", "Whalebone Belt, Brawler"])
  screen = player.press("m")
  expect screen.contains("! needs Might 2, had 1") and screen.contains("│ Might            2")
}

test "a long name doesn't push the mark off its row" {
  expect marked_row("Favored of the Drowned King's Lantern Bearers")
    .contains("! needs Might 2, had 0")
}

test "a marked row shows its mark and the start of its name, however wide that is" {
  letter = each("W", "灯")
  name = letter.repeat(1 + 4 * each(0..13))
  shown = marked_row(name)
  expect shown.contains("! needs Might 2, had 0")
  expect shown.contains("[x] {letter.repeat(min(name.char_count(), 7))}")
}

test "a page's points, ranks and limits are those of its own level" {
  var player = Player(["Wrecker, Might", "Might", "", "Might"])
  screen = player.press(right)
  expect screen.contains("Abilities: 7 ability points left") and screen.contains("+1 Might ● ")
  expect screen.contains("Rank 1, of at most 3 at this level")
  expect player.press(right.repeat(3)).contains("Level 2, Abilities: 7 ability points left")
  expect player.press(right.repeat(2)).contains("Rank 3, of at most 4 at this level")
}

test "the numbers beside a page are those at the end of its level" {
  var player = Player(["Wrecker, Might, Oilskin Coat", "Might, Sharkskin Jack"])
  (numbers, moves) = each(
    (
      "Ability points 7 Skill points 6 Talent points 0 Coins 24 Might 2 Grace 0 Wits 0 Heart 0 Health 10 Guard 11 Strike 2",
      0,
    ),
    (
      "Ability points 7 Skill points 8 Talent points 1 Coins 23 Might 3 Grace 0 Wits 0 Heart 0 Health 13 Guard 12 Strike 3",
      4,
    ),
  )
  rows = player.press(right.repeat(moves)).lines().filter_map(line => line.cut_text("││").1)
  words = rows.flat_map(row => row.words().filter(word => word != "│" and word != "┃"))
  expect words.join(" ").starts_with(numbers)
}

test "a need isn't ticked by gear that's lower on the page, but is from the next level" {
  var player = Player(["Might", "", "Whalebone Belt, Brawler", ""])
  expect player.press("m").contains("Needs  ✗ Might 2")
  expect player.press("{right}{down.repeat(14)}").contains("Needs  ✓ Might 2")
}

// The screen with this pick selected, below the header and the tabs. Nothing on it is cut off.
fn page_with(book: Rulebook, hero: Hero, pick: Pick) -> Text {
  var player = Player.with_hero(book, hero, (100, 30))
  player.select(pick).lines()[2..].join("\n")
}

fn cut_back(take hero: Hero, level: Level) -> Hero {
  while hero.level > level { hero.remove_level() }
  hero
}

test "a page looks the same whatever the hero gains at later levels" (seed: u64) {
  var rng = random.new(seed)
  book = random_book(edit rng)
  hero = random_hero(edit rng, book)
  offered = all_rows(book, hero).filter(pick => pick.level < hero.level)
  for _ in 0..4 {
    pick = offered[rng.below(offered.size)]
    expect page_with(book, hero, pick) == page_with(book, cut_back(hero, pick.level), pick)
  }
}

test "a choice's needs are ticked by what's above it, and nothing else" (seed: u64) {
  var rng = random.new(seed)
  book = random_book(edit rng)
  hero = random_hero(edit rng, book)
  for pick in all_rows(book, hero) {
    :choice(choice) = pick.action else continue
    if choice.needs.is_empty() { continue }
    var earlier = cut_back(hero, pick.level)
    for other in hero.picks {
      if pick.comes_before(other) { earlier.drop_pick(other) }
    }

    verdicts = review(book, earlier)
    standing = standing_at(book, verdicts, pick.level)
    ticks = choice.needs.map(need => {
      "{if is_met(need, standing) { "✓" } else { "✗" }} {wording.need(need)}"
    })

    expect page_with(book, hero, pick).contains("Needs  {ticks.join("  ")}  ")
  }
}

fn expect_row(line: Str, app: App, pick: Pick) {
  is_marked = marked(app.verdicts).has(pick)
  expect line.contains(" ! ") == is_marked
  match pick.action {
    :choice(choice) => expect_choice_row(line, app, pick, choice)
    :sale(Sale { item }) => {
      expect line.contains("{if app.hero.picks.has(pick) { "[x]" } else { "[ ]" }} {item.name}")
      expect is_marked or line.contains(" +{item.prices[0] / 2} coin")
    }
    :treasure(entry) => expect line.contains(entry.note) and line.contains(" +{entry.coins} coin")
    :expense(entry) => {
      expect line.contains(entry.note)
      expect line.contains(if is_marked { " costs {entry.coins}," } else { " -{entry.coins} coin" })
    }
  }
}

fn expect_choice_row(line: Str, app: App, pick: Pick, choice: Choice) {
  Choice { name, section, .. } = choice
  held = app.hero.picks.count(other => other == pick)
  is_marked = marked(app.verdicts).has(pick)
  expect line.contains(name)
  if held > 0 {
    expect line.contains(if section.has_ranks { "+{held} {name}" } else { "[x] {name}" })
  }

  if is_marked or section is :background or (held > 0 and not section.has_ranks) { return }

  match offer(app.book, app.verdicts, pick) {
    :paid(price) =>
      expect line.replace(", adds nothing", "").contains(" {section.currency.quantity(price)} ")
    :marked(:cannot_afford(_, price, most)) => expect line.contains(" costs {price}, have {most} ")
    :marked(:unmet(need, _)) => expect line.contains(" needs {wording.need(need)} ")
    :marked(:above_max_rank(most)) => expect line.contains(" rank limit {most} ")
    :marked(:not_owned) => panic("only a sale needs an item")
    :marked(:no_more_ranks) =>
      expect line.contains(if section.has_ranks { "top rank" } else { "already yours" })
  }
}

fn is_heading(line: Str) -> Bool {
  ["Treasure", "Sales", "Abilities", "Skills", "Talents", "Gear", "Expenses"].any(
    title => line.starts_with("│ {title} ")
  )
}

test "every page shows its marks, and each row its price or what's in its way" (seed: u64) {
  var rng = random.new(seed)
  book = random_book(edit rng)
  hero = random_hero(edit rng, book)
  var player = Player.with_hero(book, hero, (100, 60))
  marks = marked(player.app.verdicts)
  for index, page in pages(hero.level) {
    screen = player.press(if index == 0 { "" } else { right })
    lines = screen.lines()
    rows = player.app.rows()
    expect lines[0].contains("! {marks.size} marked") == not marks.is_empty()
    expect lines[1].contains("{short_title(page)}!") == rows.any(pick => marks.has(pick))
    shown = lines[3..].map(line => line.cut_text("││").0).filter(line => not is_heading(line))
    for at, pick in rows { expect_row(shown[at], player.app, pick) }
  }
}

test "each key that takes or drops does so for a tick and for a rank" {
  (keys, ticks, ranks) =
    each(("+", 1, 2), ("=", 1, 2), (" ", 0, 2), ("\r", 0, 2), ("-", 0, 0), ("\x7f", 0, 0))
  var player = Player(["Wrecker, Might"])
  _ = player.press("{keys}{right}{keys}")
  expect player.app.hero
    == hero_with(player.app.book, ["Wrecker,".repeat(ticks) + "Might,".repeat(ranks)])
}

test "a refusal writes a price and what's left alike, with commas" {
  var player = Player(["Wrecker, +994 Wreck"])
  expect player.press("{right.repeat(3)}e5000\rBoat\r")
    .contains("That expense costs 5,000 coins, with 1,024 left.")
}

test "treasure pays for expenses, which are marked without it" {
  var player = Player([equipped])
  expect player.press("{right.repeat(3)}e6\rInn\r").contains("expense costs 6 coins, with 5 left.")
  _ = player.press("\x1b")
  screen = player.press("t10\rWreck\re6\rInn\re6\rInn\r")
  expect screen.count("Inn              -6 coins") == 2 and player.app.rows().size == 16 + 3
  expect player.coins() == "37 + 3 = 40"
  expect player.press_on(1, "Felt Boots", "+").contains("Felt Boots costs 7 coins, with 3 left.")

  expect player.press_on(1, `Treasure "Wreck"`, "-").contains("! 2 marked")
  expect player.coins() == "25 + 5 = 30"
  expect player.press("mm").count("Inn              ! costs 6, have 5") == 2
}

test "coins that aren't whole or are out of range are refused, whichever field is accepted" {
  typed = each("0", "2.5", "1000001", "", "-3", "ten", "2,5", "1 0", "99999999999999999999")
  var player = Player([equipped, ""])
  screen = player.press("{right.repeat(4)}{each("t", "e")}{typed}{each("\r", "\tInn\r")}")
  expect screen.contains("The coins must be a whole number from 1 to 1,000,000.")
  expect player.session.focused_name() == "Coins" and player.coins() == "25 + 20 = 45"
}

test "coins at either limit are accepted" {
  (typed, coins) = each(("1", 1), (" 1000000 ", 1_000_000), ("1,000,000", 1_000_000))
  var player = Player([""])
  _ = player.press("{right.repeat(3)}t{typed}\r quill, lux \r")
  expect player.app.selected()?.action == :treasure(Entry { coins, note: "quill, lux", serial: 0 })
}

test "a note that's blank or can't be printed is refused" {
  var player = Player([equipped])
  _ = player.press("{right.repeat(3)}{each("t", "e")}1\r")
  player.app.typed_note = each("", "  ", "\u{a0}", "\u{200b}", "a\nb", "a\u{202e}b")
  expect player.press("\r").contains("The note must be one line of printable text")
  expect player.coins() == "25 + 5 = 30"
}

test "entries are listed in the order made, and a new one is selected" {
  var player = Player([equipped, ""])
  _ = player.press("{right.repeat(4)}\te2\rZ\rt9\rY\re1\rA\re3\rGone\r-t1\rB\re1\rM\r")
  expect player.app.rows().filter(pick => pick.is_entry()).map(pick => pick.name())
    == [`Treasure "Y"`, `Treasure "B"`, `Expense "Z"`, `Expense "A"`, `Expense "M"`]
  expect player.app.selected()?.name() == `Expense "M"`
}

test "the other pages say where entries are recorded" {
  var player = Player([equipped])
  expect player.press("{right.repeat(each(0, 1, 2, 4))}t")
    .contains("Record treasure on the Gear page")
  expect player.app.dialog is none
}

fn Player.score(self, name: Str) -> Int {
  standing_at(@app.book, @app.verdicts, @app.hero.level).score(name)
}

fn Player.sales(self) -> List<Text> {
  @app.rows().filter(pick => pick.action is :sale(_)).map(pick => pick.name())
}

// The lines under this heading of the sheet.
fn Player.sheet_part(self, heading: Str) -> Text {
  parts = sheet(@app.book, @app.hero).split_text("\n\n")
  parts.first_where(part => part.starts_with(heading))?.cut('\n').1 else ""
}

test "selling earns half the price, changes no earlier page, and can be undone" {
  var player = Player([equipped])
  expect player.press("l").contains("│ Sales ")
  expect player.sales()
    == ["Sale of Gutting Knife", "Sale of Oilskin Coat", "Sale of Sharkskin Jack"]
  screen = player.press("{down} {up} ")
  expect screen.contains("[x] Gutting Knife    +1 coin ")
  expect screen.contains("[x] Oilskin Coat     +3 coins ")
  expect (player.coins(), player.score("Guard"), player.score("Strike")) == ("25 + 24 = 49", 12, 3)
  expect player.sheet_part("GEAR") == "  Sharkskin Jack     +2 Guard (armor)"

  first = player.press(left)
  expect first.contains("Gear: 5 coins left") and first.contains("Strike           4")
  _ = player.press("uu")
  expect player.coins() == "25 + 20 = 45"
}

test "a sold item can be bought again, and sold again" {
  var player = Player([equipped, ""])
  _ = player.press_on(2, "Sale of Sharkskin Jack", " ")
  expect (player.score("Guard"), player.coins()) == (11, "25 + 28 = 53")
  expect player.press("+").contains("Sale of Sharkskin Jack is already taken.")
  _ = player.press_on(2, "Sharkskin Jack", " l")
  _ = player.press_on(3, "Sale of Sharkskin Jack", " ")
  expect (player.score("Guard"), player.coins()) == (11, "41 + 40 = 81")
  _ = player.press("uu")
  expect (player.score("Guard"), player.coins()) == (12, "41 + 12 = 53")

  _ = player.press("l")
  _ = player.press_on(3, "Sale of Sharkskin Jack", " ")
  _ = player.press_on(2, "Sale of Sharkskin Jack", " ")
  expect player.marks() == [(2, "Sharkskin Jack")] and player.coins() == "25 + 48 = 73"
  expect player.press("m").contains("A repeat doesn't count")
}

test "a sale marks the choices at its level that needed the item, and a later sale of it" {
  var player = Player([equipped, "Brawler", "Whalebone Belt", "Breaker", ""])
  _ = player.press_on(5, "Sale of Whalebone Belt", " ")
  expect player.marks().is_empty()
  expect (player.score("Might"), player.score("Strike"), player.coins()) == (3, 7, "65 + 75 = 140")

  _ = player.press_on(4, "Sale of Whalebone Belt", " ")
  expect player.marks() == [(4, "Breaker"), (5, "Sale of Whalebone Belt")]
  expect player.press("m").contains("[x] Breaker          ! needs Might 4, had 3")
  expect player.press("m").contains("[x] Whalebone Belt   ! not owned")
  expect (player.score("Strike"), player.coins()) == (5, "65 + 75 = 140")

  // Without its tick, that row has nothing to offer.
  _ = player.press(" ")
  expect not player.sales().has("Sale of Whalebone Belt")
}

test "a marked sale and a marked expense show wherever other marks do" {
  var player = Player([equipped, "", "", "", "Sale of Sharkskin Jack", ""])
  _ = player.press_on(6, "Might", "e138\rBoat\r")
  expect player.coins() == "163 + 0 = 163"
  expect player.press_on(1, "Sharkskin Jack", "-")
    .contains("Now marked: Sale of Sharkskin Jack (level 5).")
  screen = player.press_on(1, "Hagstone", "+")
  expect screen.contains(`Now marked: Expense "Boat" (level 6).`)
  expect screen.contains("! 2 marked") and screen.contains("L4  L5! L6! Sheet")
  expect player.press("m").contains("Doesn't count: it sells an item that isn't owned.")
  expect player.press("m").contains("Doesn't count: it costs 138 coins, with 132 left.")

  warnings = player.sheet_part("NOT READY")
  expect warnings.contains("Level 5: Sale of Sharkskin Jack doesn't count.")
  expect warnings.contains(`Level 6: Expense "Boat" doesn't count.`)
  expect player.sheet_part("CHOICES")
    == "  Level 1  Wrecker, Might +2, Gutting Knife, Oilskin Coat, Hagstone"
  expect player.coins() == "23 + 132 = 155"
}

test "a sale is marked with its purchase, and counts again with it" {
  var player = Player([equipped, "Sale of Sharkskin Jack"])
  _ = player.press("{down} {right}--")
  expect player.marks() == [(1, "Sharkskin Jack"), (2, "Sale of Sharkskin Jack")]
  expect player.coins() == "9 + 36 = 45"
  expect player.press("+")
    .contains("Legal again: Sharkskin Jack (level 1), Sale of Sharkskin Jack (level 2).")
  expect player.marks().is_empty() and player.coins() == "25 + 28 = 53"
}

test "an item that grants points can't be sold, and a sold one meets no need" {
  var player = Player([equipped, ""], house_rules())
  _ = player.press_on(2, "Sale of Gutting Knife", " ")
  expect player.sales() == ["Sale of Gutting Knife", "Sale of Sharkskin Jack"]
  expect player.press_on(2, "Sling", " ").contains("Sling needs Gutting Knife.")
  _ = player.press_on(1, "Sling", " ")
  expect player.marks().is_empty() and player.coins() == "28 + 23 = 51"
}

test "sales and entries go with their level, and undo brings them back" {
  var player = Player([equipped, "+1000000 Wreck, Sale of Gutting Knife, -7 Sling"])
  start = player.app.hero
  expect player.press("x").contains("You'll lose 3 choices")
  _ = player.press("y")
  expect player.coins() == "25 + 5 = 30"
  _ = player.press("u")
  expect player.app.hero == start and player.coins() == "32 + 1000014 = 1000046"
}

// The names on the rows that say "adds nothing", on a level's page or level 1's Gear page.
fn Player.redundant(edit self, level: Level) -> List<Text> {
  @session.resize((80, 70))
  screen = @turn_to(level)
  shown = screen.lines()[3..].filter(line => not is_heading(line))
  var names = List<Text>()
  for at, pick in @app.rows() {
    if shown[at].contains("adds nothing") { names.push(pick.name()) }
  }

  names
}

test "an owned item and its sale say so if it adds nothing, until it's sold or counts again" {
  var player = Player([equipped, ""])
  expect player.redundant(1) == ["Oilskin Coat"]
  expect player.press("").contains("[x] Oilskin Coat     yours, adds nothing")
  expect player.redundant(2) == ["Sale of Oilskin Coat", "Oilskin Coat"]
  expect player.press("").contains("[ ] Oilskin Coat     +3 coins, adds nothing")
  _ = player.press_on(2, "Sale of Sharkskin Jack", " ")
  expect player.redundant(2).is_empty() and player.redundant(1) == ["Oilskin Coat"]

  // The coat is sold, and buying another would add nothing.
  _ = player.press("u")
  _ = player.press_on(2, "Sale of Oilskin Coat", " ")
  expect player.redundant(2) == ["Oilskin Coat"]
}

test "an item on offer adds nothing only if each of its bonuses is matched" {
  // The hook's Strike beats the knife's, but its Climbing is less than the rope's.
  var player = Player(["Wrecker, Might, Boat Hook"])
  expect player.redundant(1) == ["Gutting Knife"]
  expect player.press("").contains("[ ] Gutting Knife    3 coins, adds nothing")

  var climber = Player(["Wrecker, Might, Rope and Grapnel"])
  expect climber.redundant(1).is_empty()

  // There are no coins left for a coat.
  var poor = Player(["Wrecker, Sharkskin Jack, Hagstone"])
  expect poor.redundant(1).is_empty()
}

test "an item that grants points never says that it adds nothing" {
  var player = Player([each(equipped, "Wrecker, Sharkskin Jack"), ""], house_rules())
  expect player.redundant(1).is_empty() and player.redundant(2).is_empty()
}

test "for any rulebook, just the rows that add nothing say so" (seed: u64) {
  var rng = random.new(seed)
  book = random_book(edit rng)
  hero = random_hero(edit rng, book)
  var player = Player.with_hero(book, hero)
  verdicts = review(book, hero)
  for level in 1..=hero.level {
    found = player.redundant(level)
    standing = standing_at(book, verdicts, level)
    var expected = List<Text>()
    for pick in player.app.rows() {
      :choice(item) | :sale(Sale { item }) = pick.action else continue
      grants = Currency.all.any(currency => item.grants.of(currency) > 0)
      if item.section is not :gear or item.bonuses.is_empty() or grants { continue }
      held = standing.holdings()
      says_it = if held.has(item) {
        parts = book.stats.flat_map(stat => standing.number(stat).parts)
        not parts.any(part => part.counts and part.source == item.name)
      } else {
        bonuses = held.flat_map(choice => choice.bonuses)
        pick.action is :choice(_)
          and offer(book, verdicts, pick) is :paid(_)
          and item.bonuses.all(new => bonuses.any(had => {
            (had.to, had.kind) == (new.to, new.kind) and had.amount >= new.amount
          }))
      }

      if says_it { expected.push(pick.name()) }
    }

    expect found == expected
  }
}

test "only the keys that drop do anything to an entry" {
  (keys, rest) = each(("+= \r", "+10 Wreck"), ("-", ""), ("\x7f", ""))
  var player = Player(["+10 Wreck"])
  _ = player.press("{right.repeat(3)}{keys}")
  expect player.app.hero == hero_with(player.app.book, [rest])
}

test "a long note doesn't push the coins off its row" {
  var player = Player([equipped, "+1000000 {each("W", "灯").repeat(60)}"])
  expect player.press(right.repeat(4)).lines()[4].contains(" +1,000,000 coins")
}

test "a number opens to show its parts, as they are at the page's level" {
  var player = Player(["Wrecker, Oilskin Coat", "Sharkskin Jack"])
  first = player.press("\t{down.repeat(9)}\r")
  expect first.contains("Guard at level 1") and first.contains("+1  Oilskin Coat (armor)")
  expect first.contains("= 11  Guard")

  second = player.press("\r{right.repeat(4)}\r")
  expect second.contains("(+1) Oilskin Coat (armor) doesn't stack")
  expect second.contains("+2  Sharkskin Jack (armor)") and second.contains("= 12  Guard")
}

test "points open to show what was earned and spent" {
  var player = Player(["Harbor Heir, Sling"])
  screen = player.press("\t\r{down.repeat(3)}")
  expect screen.contains("3 spent + 47 left = 50 earned")
  expect screen.contains("+20  Harbor Heir, level 1") and screen.contains("-3  Sling, level 1")
}

test "the coins open to show each sale and entry, lined up however large they are" {
  var player = Player([equipped, "+1000000 Wreck, Sale of Gutting Knife, -7 Sling"])
  screen = player.press("{right.repeat(4)}\t\r{down.repeat(3)}")
  expect screen.contains(`│  +1000000  Treasure "Wreck", level 2`)
  expect screen.contains("│        +1  Sale of Gutting Knife, level 2")
  expect screen.contains(`│        -7  Expense "Sling", level 2`)
}

// The rows of the open dialog, on a screen 80 wide, in three groups: above, in and below its parts.
fn dialog_rows(screen: Str) -> List<List<Text>> {
  var groups: List<List<Text>> = [[]]
  for line in screen.lines() {
    var row = ""
    chars = line.char_list()
    if chars.get(10) != '│' or chars.get(69) != '│' { continue }
    for char in chars[11..69] {
      if char != '┃' { row.push_char(char) }
    }

    if row.contains("──") { groups.push([]) } else { groups[groups.size - 1].push(row.trim()) }
  }

  groups
}

// This hero spends every skill point, so by level 8 they have 22 parts.
const scholar: List<Text> = [
  "Wrecker, Might, Climbing, Climbing, Sailing, Sailing, Sneaking, Sneaking, Oilskin Coat",
  "Parley, Parley, Sharkskin Jack",
  "Tide Lore, Tide Lore",
  "Climbing, Sailing",
  "Sneaking, Parley",
  "Tide Lore, Climbing",
  "Sailing",
  "Sneaking, Parley",
]

// Opens a number on the page of a level after the first.
fn opened(level: Level, row: Size, height: Int) -> Player {
  var player = Player(scholar.map(names => names[..]))
  player.session.resize((80, height))
  _ = player.press("{right.repeat(level + 2)}\t{down.repeat(row)}\r")
  player
}

test "every number is the sum of the parts that it shows, and shows all of them" {
  level = each(3, 8)
  var player = opened(level, 0, height: 60)
  (book, verdicts) = (copy player.app.book, copy player.app.verdicts)
  standing = standing_at(book, verdicts, level)
  numbers = Currency.all.map(currency => (copy currency.title, standing.ledger(currency)))
    + book.stats.map(stat => (copy stat.name[..], standing.number(stat)))
  for (name, number) in numbers {
    groups = dialog_rows(player.press(""))
    rows = groups[1].filter(row => row != "Nothing adds to it yet.")
    expect rows.size == number.parts.size
    for at, part in number.parts { expect rows[at].contains(part.source) }

    // The amount of a part that doesn't count is in brackets.
    amounts = rows.filter_map(row => row.cut(' ').0.to_int())
    expect amounts.sum() == number.total and groups[2][0] == "= {number.total}  {name}"
    expect not groups[2][1].contains("PgDn")
    _ = player.press(down)
  }
}

test "parts that don't fit can be paged through, with the total in view" {
  var tall = opened(8, 1, height: 60), player = opened(8, 1, height: 24)
  all = dialog_rows(tall.press(""))[1]
  top = dialog_rows(player.press(""))
  bottom = dialog_rows(player.press(page_down))
  expect all.size == 22 and top[1].size + bottom[1].size >= all.size
  expect top[1] == all.first_items(top[1].size) and bottom[1] == all.last_items(bottom[1].size)
  for groups in [top, bottom] {
    expect groups[0] == ["23 spent + 0 left = 23 earned"]
    expect groups[2] == ["= 0  Skill points", "PgUp PgDn more parts  ↑↓ other numbers  Esc close"]
  }

  // A list starts at its top when the player comes back to it.
  expect player.press(up).contains("Ability points at level 8")
  expect dialog_rows(player.press(down)) == top
}

test "each new level adds a page, up to the rulebook's last" {
  var player = Player(["Wrecker"])
  expect player.press("l").contains("Level 2, Abilities: 9 ability points left")
  last = player.press("lllllll")
  expect last.contains("L2  L3  L4  L5  L6  L7  L8  Sheet")
  expect last.contains("Lantern Coast ends at level 8.")
}

test "a later level's page has a heading above each section" {
  var player = Player(["Wrecker"])
  lines = player.press("l").lines()
  expect lines[3].starts_with("│ Abilities ") and lines[4].contains("Might")
  expect lines[8].starts_with("│ Skills ") and lines[9].contains("Climbing")
}

// The title of the page's panel, after these keys.
fn Player.title_after(edit self, keys: Str) -> Text {
  @press(keys).lines()[2].trim_prefix("╭ ").cut_text(" ─").0
}

test "brackets go from section to section, and the title names each" {
  var player = Player([equipped, "+4 Tip, -1 Toll, -1 Toll"])
  stops: List<(Text, Text)> = [
    ("Treasure: 22 coins", `Treasure "Tip"`),
    ("Sales: 22 coins", "Sale of Gutting Knife"),
    ("Abilities: 7 ability points", "Might"),
    ("Skills: 8 skill points", "Climbing"),
    ("Talents: 1 talent point", "Sea Legs"),
    ("Gear: 22 coins", "Gutting Knife"),
    ("Expenses: 22 coins", `Expense "Toll"`),
  ]
  _ = player.press("{right.repeat(4)}[")
  for (title, first) in stops {
    expect player.title_after("") == "Level 2, {title} left"
      and player.app.selected()?.name() == first
    _ = player.press("]")
  }

  _ = player.press(down)
  for (title, first) in reverse stops[..6] {
    expect player.title_after("[") == "Level 2, {title} left"
      and player.app.selected()?.name() == first
  }
}

test "brackets work on the Gear page, from the numbers too, and do nothing on the sheet" {
  var player = Player(["-1 Toll"])
  expect player.title_after("{right.repeat(3)}\t]") == "Gear, Expenses: 29 coins left"
  expect player.session.focused_name() == "choices"
  expect player.title_after("[") == "Gear: 29 coins left"
  sheet_page = player.press(right)
  expect player.press("[]") == sheet_page
}

test "a level is removed only after y, and the first never is" {
  var player = Player(["Wrecker"])
  expect player.press("l+x").contains("1 choice made on its page")
  expect player.press("n").contains("level 2 Wrecker")
  expect player.press("xy").contains("Gear: 30 coins left") and player.app.hero.picks.size == 1
  expect player.press("x").contains("Level 1 can't be removed.")
}

test "m visits each mark in turn" {
  var player = Player(["Smuggler, Boat Hook", "", "Brawler"])
  expect player.press("m").contains("Six feet of ash")
  expect player.press("m").contains("dockside taverns")
  expect player.press("\tm-").contains("! 1 marked")
  expect player.press("m-m").contains("Nothing is marked.")
}

test "the hero is named in a dialog, where other keys are only letters" {
  var player = Player(["Wrecker"])
  expect player.press("n quill Måne \r").contains("quill Måne, level 1 Wrecker")
  expect player.press("n\x15\r").contains("A nameless hero")
}

test "undo takes back each change, and returns to where it was made" {
  var player = Player(["Wrecker"])
  _ = player.press("l+xy{right}")
  expect player.press("u").contains("Level 2, Abilities: 8 ability points left")
  expect player.press("uu").contains("Where do you come from?") and player.app.hero.level == 1
  expect player.press("u").contains("There's nothing to undo.")
  expect player.press("{down}{down} {right}u").contains("You copied maps")
}

test "help opens and closes" {
  var player = Player([""])
  help = player.press("?")
  expect help.contains("Only the largest bonus") and help.contains("Esc close")
  expect help.contains("[ ]     Go to the previous") and help.contains("t e     Record treasure")
  expect help.contains("q       Quit, print the sheet and save the hero. With no file")
  expect help.contains("given, it goes in this folder, named after the hero")
  expect not player.press("?").contains("Only the largest bonus")
}

const some_keys = [
  down,
  down,
  down,
  page_down,
  right,
  left,
  "+",
  "+",
  "-",
  " ",
  "\t",
  "\r",
  "l",
  "x",
  "y",
  "m",
  "n",
  "u",
  "?",
  "[",
  "]",
  "t",
  "e",
  "7\rInn\r",
]

test "any keys, on a screen of any size, can be undone" (seed: u64, columns: u8, rows: u8) {
  var player = Player(["Wrecker, Might, Boat Hook", "Brawler"]), rng = random.new(seed)
  start = player.app.hero
  player.session.resize((1 + Int(columns) / 2, 1 + Int(rows) / 8))
  for _ in 0..40 { _ = player.press(some_keys[rng.below(some_keys.size)]) }

  while player.app.notice != :info("There's nothing to undo.") { player.app.undo() }
  expect player.app.hero == start
}

test "the hints suit what has the focus" {
  var player = Player([""])
  expect player.press("\t").contains("Enter show its parts")
  expect player.press(right.repeat(4)).contains("↑↓ scroll")
}

// Lantern Coast with 5,000 coins at level 1, and this item first in its gear.
fn book_with_item(name: Str) -> Rulebook {
  item = "\{\"name\": \"{name}\", \"about\": \"Heavy.\", \"price\": 150},"
  edited_book([(`"coin": 30`, `"coin": 5000`), (`"gear": [`, "\"gear\": [{item}")])
}

test "a long name is cut, and its price and what its sale earns aren't" {
  name = each(
    "Masterwork Crossbow of the Drowned Admirals",
    "Enchanted Masterwork Crossbow of the Drowned Admiral",
  )
  var player = Player([""], book_with_item(name))
  gear = player.press(right.repeat(3)).lines()
  expect gear[3].starts_with("│ [ ] {name[..36]}… 150 coins┃")
  expect gear[4].starts_with("│ [ ] Gutting Knife    3 coins ")
  expect player.press(" l").lines()[4].contains("[ ] {name[..36]}… +75 coins┃")
}

// A rulebook whose ability, skill, talent and item all have this price, and names that start alike.
fn priced_book(name: Str, price: Int, purse: Int, bonus_count: Size) -> Rulebook {
  level = """
    \{"max_rank": 2,
     "grants": \{"ability": {purse}, "skill": {purse}, "talent": {purse}, "coin": {purse}}}
    """
  bonuses = List.filled(bonus_count, `{"to": "Guard", "kind": "armor", "amount": 1}`).join(", ")
  feature = "\"about\": \"A thing.\", \"price\": {price}, \"bonuses\": [{bonuses}]"
  source = """
    \{"title": "Priced", "bonus_kinds": ["armor"], "levels": [{level}, {level}],
     "ability_prices": [{price}, {price}], "skill_prices": [{price}, {price}],
     "abilities": [\{"name": "{name}A", "about": "A thing."}],
     "derived": [\{"name": "Guard", "about": "A thing."}],
     "skills": [\{"name": "{name}S", "about": "A thing."}], "backgrounds": [],
     "talents": [\{"name": "{name}T", {feature}}], "gear": [\{"name": "{name}G", {feature}}]}
    """
  rulebook_file.parse(source) catch e { panic("it's invalid: {e.reason}") }
}

// Selects the row, and expects all of its price, after its name or as much of it as there's room
// for.
fn Player.expect_price(edit self, pick: Pick) {
  (name, price): (Text, Text) = match (pick.action, offer(@app.book, @app.verdicts, pick)) {
    (:sale(Sale { item }), _) => (item.name, "+{Currency.coin.quantity(item.prices[0] / 2)}")
    _ if pick.has_tick() and @app.hero.picks.has(pick) => return
    (_, :paid(amount)) => (pick.name(), pick.currency().quantity(amount))
    (_, :marked(:cannot_afford(_, amount, most))) => (pick.name(), "costs {amount}, have {most}")
    else => return
  }

  rows = @select(pick).lines()[3..].map(line => line.cut_text("││").0.replace("┃", ""))
  expect rows.any(row => {
    (start, some(rest)) = row.cut_text(" {price}") else return false
    shown = start.words().first_where(word => word.starts_with("N")) else return false
    if shown.strip_suffix("…") is some(kept) {
      // Only the padding, the scroll bar's column and half a wide letter may be left over.
      name.starts_with(kept) and kept != name and rest.replace(", adds nothing", "").size <= 3
    } else {
      shown == name and not rest.contains("…")
    }
  })
}

const letters: List<Text> = ["W", "灯", "e\u{301}", "🗡"]

test "at 80 by 24 or larger, every price is whole, whatever the name and the amount" (seed: u64) {
  var rng = random.new(seed), name = "N"
  for _ in 0..rng.below(60) { name.add(letters[rng.below(letters.size)]) }
  price = 10.pow(rng.below(7)) - rng.below(2)
  purse = if rng.below(3) == 0 { price * 9 / 10 } else { 1_000_000 }
  book = priced_book(name, price, purse, bonus_count: rng.below(2) * rng.below(100))
  first_level: Text = if purse >= price and rng.below(2) == 0 { "{name}A, {name}G" } else { "" }
  hero = hero_with(book, [first_level, ""])
  size = (80 + rng.below(2) * rng.below(30), 24 + rng.below(2) * rng.below(10))
  var player = Player.with_hero(book, hero, size)
  for pick in all_rows(book, hero) { player.expect_price(pick) }
}
