import ./helpers { hero_with }
import ./rulebook_file

fn sheet_of(levels: [Str]) -> Text {
  book = rulebook_file.built_in()
  var hero = hero_with(book, levels)
  hero.name = "Wren"
  sheet(book, hero)
}

test "a whole sheet" {
  first = "Wrecker, Might, Grace, Grace, Climbing, Climbing, Boat Hook, Oilskin Coat"
  expect sheet_of([first, "Wits, Armor Drill, Sharkskin Jack"]) == """
    ==========================================================================
    Wren, level 2 Wrecker
    Lantern Coast
    ==========================================================================

    ABILITIES
      Might                2   Ranks 1 + Wrecker 1 (upbringing)
      Grace                2   Ranks 2
      Wits                 1   Ranks 1
      Heart                0

    IN DANGER
      Health              12   Base 6 + Level 4 + Might 2 + Heart 0
      Guard               15   Base 10 + Grace 2 + Armor Drill 1 (training) +
                               Sharkskin Jack 2 (armor)
                               Oilskin Coat 1 (armor) doesn't stack
      Strike               4   Might 2 + Boat Hook 2 (weapon)
      Aim                  2   Grace 2
      Nerve                2   Level 2 + Heart 0

    SKILLS
      Climbing             6   Might 2 + Ranks 2 + Wrecker 1 (training) +
                               Boat Hook 1 (tool)
      Sailing              2   Grace 2
      Sneaking             2   Grace 2
      Tide Lore            1   Wits 1
      Mending              1   Wits 1
      Parley               0   Heart 0
      Lampcraft            0   Heart 0

    TALENTS
      Armor Drill        +1 Guard (training)

    GEAR
      Boat Hook          +2 Strike (weapon), +1 Climbing (tool)
      Oilskin Coat       +1 Guard (armor)
      Sharkskin Jack     +2 Guard (armor)

    POINTS                spent  +  left  =  earned
      Ability points          4        5          9
      Skill points            2        6          8
      Talent points           1        0          1
      Coins                  32       13         45

    CHOICES BY LEVEL
      Level 1  Wrecker, Might +1, Grace +2, Climbing +2, Boat Hook,
               Oilskin Coat
      Level 2  Wits +1, Armor Drill, Sharkskin Jack
    """
}

test "a marked choice is listed as a warning, and nowhere else" {
  text = sheet_of(["Smuggler, Might", "Brawler"])
  expect text.contains("NOT READY TO PLAY\n  ! Level 2: Brawler doesn't count. It needs Might 2.\n")
  expect text.count("Brawler") == 1
}

test "a hero without a background isn't ready" {
  expect sheet_of([""]).contains("NOT READY TO PLAY\n  ! No background has been chosen.\n")
}

test "a rulebook without backgrounds doesn't ask for one" {
  var book = rulebook_file.built_in()
  book.choices.retain(choice => choice.section is not :background)
  expect not sheet(book, Hero.new()).contains("NOT READY")
}
