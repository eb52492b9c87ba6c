import random
import ./helpers { hero_with, equipped }
import ./rulebook_file
import ./samples { random_book, random_hero }

fn sheet_of(levels: [Str]) -> Text {
  book = rulebook_file.built_in()
  var hero = hero_with(book, levels)
  hero.name = "Wren"
  sheet(book, hero)
}

test "a whole sheet" {
  first = "Wrecker, Might, Grace, Grace, Climbing, Climbing, Boat Hook, Oilskin Coat"
  expect sheet_of([first, "Wits, Armor Drill, Sharkskin Jack"]) == """
    ==========================================================================
    Wren, level 2 Wrecker
    Lantern Coast
    ==========================================================================

    ABILITIES
      Might                2   Ranks 1 + Wrecker 1 (upbringing)
      Grace                2   Ranks 2
      Wits                 1   Ranks 1
      Heart                0

    IN DANGER
      Health              12   Base 6 + From levels 4 + Might 2 + Heart 0
      Guard               15   Base 10 + Grace 2 + Armor Drill 1 (training) +
                               Sharkskin Jack 2 (armor)
                               Oilskin Coat 1 (armor) doesn't stack
      Strike               4   Might 2 + Boat Hook 2 (weapon)
      Aim                  2   Grace 2
      Nerve                2   From levels 2 + Heart 0

    SKILLS
      Climbing             6   Might 2 + Ranks 2 + Wrecker 1 (training) +
                               Boat Hook 1 (tool)
      Sailing              2   Grace 2
      Sneaking             2   Grace 2
      Tide Lore            1   Wits 1
      Mending              1   Wits 1
      Parley               0   Heart 0
      Lampcraft            0   Heart 0

    TALENTS
      Armor Drill        +1 Guard (training)

    GEAR
      Boat Hook          +2 Strike (weapon), +1 Climbing (tool)
      Oilskin Coat       +1 Guard (armor)
      Sharkskin Jack     +2 Guard (armor)

    POINTS                spent  +  left  =  earned
      Ability points          4        5          9
      Skill points            2        6          8
      Talent points           1        0          1
      Coins                  32       13         45

    CHOICES BY LEVEL
      Level 1  Wrecker, Might +1, Grace +2, Climbing +2, Boat Hook,
               Oilskin Coat
      Level 2  Wits +1, Armor Drill, Sharkskin Jack
    """
}

test "a marked choice is listed as a warning, and nowhere else" {
  text = sheet_of(["Smuggler, Might", "Brawler"])
  expect text.contains(
    "NOT READY TO PLAY\n  ! Level 2: Brawler doesn't count. It needs Might 2, had 1.\n"
  )
  expect text.count("Brawler") == 1
}

test "a warning about one rank doesn't disown the ranks that count" {
  text = sheet_of(["Wrecker", "Might, Might, Might, Grace, Grace, Grace, Heart, Heart"])
  expect text.contains("Level 2  Might +3, Grace +3, Heart +1")
  expect text.contains("  ! Level 2: A rank of Heart doesn't count. It costs 1 ability point")
}

test "a warning about a talent that was taken twice doesn't disown the first" {
  expect sheet_of(["Wrecker", "Sea Legs", "Sea Legs"])
    .contains("  ! Level 3: A repeat of Sea Legs doesn't count. It is already taken.")
}

test "a warning writes a price and what's left alike, with commas" {
  expect in_one_line(sheet_of(["Wrecker, +994 Wreck, -5000 Boat"]))
    .contains("It costs 5,000 coins, with 1,024 left.")
}

test "each entry that counts has a line under its level, and one that's marked has a warning" {
  text = sheet_of(["Wrecker, -1 Toll, Sling, +10 Wreck, -1 Toll", "-99 Boat, -7 Sling"])
  expect in_one_line(text)
    .contains(`! Level 2: Expense "Boat" doesn't count. It costs 99 coins, with 50 left.`)
  expect text.cut_text("CHOICES BY LEVEL\n").1 == """
      Level 1  Treasure "Wreck": +10 coins
               Wrecker, Sling
               Expense "Toll": -1 coin
               Expense "Toll": -1 coin
      Level 2  Expense "Sling": -7 coins
    """
}

test "a warning about an expense doesn't disown another with the same note" {
  text = sheet_of(["{equipped}, -3 Inn, -3 Inn"])
  expect text.contains(`! Level 1: One Expense "Inn" doesn't count.`)
  expect text.count(`Expense "Inn": -3 coins`) == 1
}

test "Gear has only what's still owned, and each sale has a line under its level" {
  text = sheet_of([equipped, "Sale of Oilskin Coat, Sale of Gutting Knife, Gutting Knife, +2 Tip"])
  expect text.contains("""
    GEAR
      Sharkskin Jack     +2 Guard (armor)
      Gutting Knife      +1 Strike (weapon)

    """)
  expect text.ends_with("""
      Level 2  Treasure "Tip": +2 coins
               Sale of Gutting Knife: +1 coin
               Sale of Oilskin Coat: +3 coins
               Gutting Knife
    """)
}

test "a long note is wrapped to the width of the sheet" {
  text = sheet_of([equipped, "+1 {"very ".repeat(30)}long"])
  expect text.count("very") == 30 and text.lines().all(line => line.size <= page_width)
}

test "a hero without a background isn't ready" {
  expect sheet_of([""]).contains("NOT READY TO PLAY\n  ! No background has been chosen.\n")
}

test "a rulebook without backgrounds doesn't ask for one" {
  var book = rulebook_file.built_in()
  book.choices.retain(choice => choice.section is not :background)
  expect not sheet(book, Hero.new()).contains("NOT READY")
}

fn without_warnings(text: Str) -> Text {
  text.split_text("\n\n").filter(block => not block.starts_with("NOT READY")).join("\n\n")
}

// The words of the text, with one space before and after each.
fn in_one_line(text: Str) -> Text { " {text.words().list().join(" ")} " }

test "for any rulebook, a marked pick adds a warning to the sheet, and nothing else" (seed: u64) {
  var rng = random.new(seed)
  book = random_book(edit rng)
  hero = random_hero(edit rng, book)
  marks = review(book, hero).filter(verdict => not verdict.counts()).map(verdict => verdict.pick)
  var legal = copy hero
  for pick in marks { legal.drop_pick(pick) }

  text = sheet(book, hero)
  expect without_warnings(text) == without_warnings(sheet(book, legal))
  expect not sheet(book, legal).contains("doesn't count")
  for pick in marks {
    openings: List<Text> = if pick.has_ranks() {
      ["A rank of "]
    } else {
      ["", if pick.is_entry() { "One " } else { "A repeat of " }]
    }

    warnings =
      openings.map(opening => "  ! Level {pick.level}: {opening}{pick.name()} doesn't count.")
    expect warnings.sum(warning => Int(text.count(warning)))
      == marks.count(other => other.level == pick.level and other.name() == pick.name())
  }
}

test "for any rulebook, the sheet never says that a choice doesn't count if it does" (seed: u64) {
  var rng = random.new(seed)
  book = random_book(edit rng)
  hero = random_hero(edit rng, book)
  text = in_one_line(sheet(book, hero))
  for Verdict { pick, outcome } in review(book, hero) {
    if outcome is :paid(_) {
      expect not text.contains("Level {pick.level}: {pick.name()} doesn't count")
    }
  }
}

test "for any rulebook, the sheet has the last level's numbers, with all their parts" (seed: u64) {
  var rng = random.new(seed)
  book = random_book(edit rng)
  hero = random_hero(edit rng, book)
  verdicts = review(book, hero)
  standing = Standing { book, level: hero.level, history: verdicts }
  text = in_one_line(sheet(book, hero))
  for stat in book.stats {
    number = standing.number(stat)
    working = number.parts.filter(part => part.counts).map(term).join(" + ")
    rest = number.parts.filter(part => not part.counts).map(part => " {term(part)} doesn't stack")
    expect text.contains(in_one_line("{stat.name} {number.total} {working}{rest.join("")}"))
  }

  for currency in Currency.all {
    (spent, earned) = (standing.spent(currency), standing.earned(currency))
    expect text.contains(" {currency.title} {spent} {earned - spent} {earned} ")
  }
}
