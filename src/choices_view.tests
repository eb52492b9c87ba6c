// What a page's rows and details say.
import random
import ./app { marked }
import ./helpers { edited_book, equipped, hero_with, house_rules }
import ./hero { Hero }
import ./keys { down, right }
import ./page { pages }
import ./player { Player }
import ./review { review }
import ./rulebook { Currency, Level, Rulebook }
import ./samples { all_rows, random_book, random_hero }

fn is_heading(line: Str) -> Bool {
  ["Treasure", "Sales", "Abilities", "Skills", "Talents", "Gear", "Expenses"].any(
    title => line.starts_with("│ {title} ")
  )
}

fn expect_row(line: Str, app: App, pick: Pick) {
  is_marked = marked(app.verdicts).has(pick)
  expect line.contains(" ! ") == is_marked
  match pick.action {
    :choice(choice) => expect_choice_row(line, app, pick, choice)
    :sale(Sale { item }) => {
      expect line.contains("{if app.hero.picks.has(pick) { "[x]" } else { "[ ]" }} {item.name}")
      expect is_marked or line.contains(" +{item.prices[0] / 2} coin")
    }
    :treasure(entry) => expect line.contains(entry.note) and line.contains(" +{entry.coins} coin")
    :expense(entry) => {
      expect line.contains(entry.note)
      expect line.contains(if is_marked { " costs {entry.coins}," } else { " -{entry.coins} coin" })
    }
  }
}

fn expect_choice_row(line: Str, app: App, pick: Pick, choice: Choice) {
  Choice { name, section, .. } = choice
  held = app.hero.picks.count(other => other == pick)
  is_marked = marked(app.verdicts).has(pick)
  expect line.contains(name)
  if held > 0 {
    expect line.contains(if section.has_ranks { "+{held} {name}" } else { "[x] {name}" })
  }

  if is_marked or section is :background or (held > 0 and not section.has_ranks) { return }

  match offer(app.book, app.verdicts, pick) {
    :paid(price) =>
      expect line.replace(", adds nothing", "").contains(" {section.currency.quantity(price)} ")
    :marked(:cannot_afford(_, price, most)) => expect line.contains(" costs {price}, have {most} ")
    :marked(:unmet(need, _)) => expect line.contains(" needs {wording.need(need)} ")
    :marked(:above_max_rank(most)) => expect line.contains(" rank limit {most} ")
    :marked(:not_owned | :already_sold) => panic("only a sale needs an item")
    :marked(:top_rank | :already_taken) =>
      expect line.contains(if section.has_ranks { "top rank" } else { "already yours" })
  }
}

// The screen with this pick selected, below the header and the tabs. Nothing on it is cut off.
fn page_with(book: Rulebook, hero: Hero, pick: Pick) -> Text {
  var player = Player.with_hero(book, hero, (100, 30))
  player.select(pick).lines()[2..].join("\n")
}

fn cut_back(take hero: Hero, level: Level) -> Hero {
  while hero.level > level { hero.remove_level() }
  hero
}

// The names on the rows that say "adds nothing", on a level's page or level 1's Gear page.
fn Player.redundant(edit self, level: Level) -> List<Text> {
  @session.resize((80, 70))
  screen = @turn_to(level)
  shown = screen.lines()[3..].filter(line => not is_heading(line))
  var names = List<Text>()
  for at, pick in @app.rows() {
    if shown[at].contains("adds nothing") { names.push(pick.name()) }
  }

  names
}

test "a later level's page has a heading above each section" {
  var player = Player(["Wrecker"])
  lines = player.press("l").lines()
  expect lines[3].starts_with("│ Abilities ") and lines[4].contains("Might")
  expect lines[8].starts_with("│ Skills ") and lines[9].contains("Climbing")
}

test "a page's points, ranks and limits are those of its own level" {
  var player = Player(["Wrecker, Might", "Might", "", "Might"])
  screen = player.press(right)
  expect screen.contains("Abilities: 7 ability points left") and screen.contains("+1 Might ● ")
  expect screen.contains("Rank 1, of at most 3 at this level")
  expect player.press(right.repeat(3)).contains("Level 2, Abilities: 7 ability points left")
  expect player.press(right.repeat(2)).contains("Rank 3, of at most 4 at this level")
}

test "up to five ranks have a pip each, and more are counted" {
  book = edited_book([
    (`"ability_prices": [1, 1, 2, 3, 4]`, `"ability_prices": [1, 1, 1, 1, 1, 1, 1]`),
    (`"coin": 30}, "max_rank": 3`, `"coin": 30}, "max_rank": 7`),
  ])
  var player = Player([""], book)
  expect player.press("{right}+++++").contains("+5 Might ●●●●● ")
  expect player.press("+").contains("+6 Might ●×6 ")
}

test "every page shows its marks, and each row its price or what's in its way" (seed: u64) {
  var rng = random.new(seed)
  book = random_book(edit rng)
  hero = random_hero(edit rng, book)
  var player = Player.with_hero(book, hero, (100, 60))
  marks = marked(player.app.verdicts)
  for index, page in pages(hero.level) {
    screen = player.press(if index == 0 { "" } else { right })
    lines = screen.lines()
    rows = player.app.rows()
    expect lines[0].contains("! {marks.size} marked") == not marks.is_empty()
    tab: Text = if page is :later_level(level) { "L{level}" } else { page.title() }
    expect lines[1].contains("{tab}!") == rows.any(pick => marks.has(pick))
    shown = lines[3..].map(line => line.cut_text("││").0).filter(line => not is_heading(line))
    for at, pick in rows { expect_row(shown[at], player.app, pick) }
  }
}

test "the details of a marked rank don't disown the ranks that count" {
  var player = Player(["Wrecker", "Might, Might, Might, Grace, Grace, Grace, Heart, Heart"])
  screen = player.press("m")
  expect screen.contains("+2 Heart ● ") and screen.contains("A rank doesn't count: it costs 1")
}

test "a mark for a score gives what the hero had at its turn, and not at the end of the level" {
  var player = Player(["Might", "", "Whalebone Belt, Brawler"])
  screen = player.press("m")
  expect screen.contains("! needs Might 2, had 1") and screen.contains("│ Might            2")
}

test "a need isn't ticked by gear that's lower on the page, but is from the next level" {
  var player = Player(["Might", "", "Whalebone Belt, Brawler", ""])
  expect player.press("m").contains("Needs  ✗ Might 2")
  expect player.press("{right}{down.repeat(14)}").contains("Needs  ✓ Might 2")
}

test "a choice's needs are ticked by what's above it, and nothing else" (seed: u64) {
  var rng = random.new(seed)
  book = random_book(edit rng)
  hero = random_hero(edit rng, book)
  for pick in all_rows(book, hero) {
    :choice(choice) = pick.action else continue
    if choice.needs.is_empty() { continue }
    var earlier = cut_back(hero, pick.level)
    for other in hero.picks {
      if pick.comes_before(other) { earlier.drop_pick(other) }
    }

    verdicts = review(book, earlier)
    standing = standing_at(book, verdicts, pick.level)
    ticks = choice.needs.map(need => {
      "{if is_met(need, standing) { "✓" } else { "✗" }} {wording.need(need)}"
    })

    expect page_with(book, hero, pick).contains("Needs  {ticks.join("  ")}  ")
  }
}

test "a page looks the same whatever the hero gains at later levels" (seed: u64) {
  var rng = random.new(seed)
  book = random_book(edit rng)
  hero = random_hero(edit rng, book)
  offered = all_rows(book, hero).filter(pick => pick.level < hero.level)
  for _ in 0..4 {
    pick = offered[rng.below(offered.size)]
    expect page_with(book, hero, pick) == page_with(book, cut_back(hero, pick.level), pick)
  }
}

test "an owned item and its sale say so if it adds nothing, until it's sold or counts again" {
  var player = Player([equipped, ""])
  expect player.redundant(1) == ["Oilskin Coat"]
  expect player.press("").contains("[x] Oilskin Coat     yours, adds nothing")
  expect player.redundant(2) == ["Sale of Oilskin Coat", "Oilskin Coat"]
  expect player.press("").contains("[ ] Oilskin Coat     +3 coins, adds nothing")
  _ = player.press_on(2, "Sale of Sharkskin Jack", " ")
  expect player.redundant(2).is_empty() and player.redundant(1) == ["Oilskin Coat"]

  // The coat is sold, and buying another would add nothing.
  _ = player.press("u")
  _ = player.press_on(2, "Sale of Oilskin Coat", " ")
  expect player.redundant(2) == ["Oilskin Coat"]
}

test "an item on offer adds nothing only if each of its bonuses is matched" {
  // The hook's Strike beats the knife's, but its Climbing is less than the rope's.
  var player = Player(["Wrecker, Might, Boat Hook"])
  expect player.redundant(1) == ["Gutting Knife"]
  expect player.press("").contains("[ ] Gutting Knife    3 coins, adds nothing")

  var climber = Player(["Wrecker, Might, Rope and Grapnel"])
  expect climber.redundant(1).is_empty()

  // There are no coins left for a coat.
  var poor = Player(["Wrecker, Sharkskin Jack, Hagstone"])
  expect poor.redundant(1).is_empty()
}

test "an item that grants points never says that it adds nothing" {
  var player = Player([each(equipped, "Wrecker, Sharkskin Jack"), ""], house_rules())
  expect player.redundant(1).is_empty() and player.redundant(2).is_empty()
}

test "for any rulebook, just the rows that add nothing say so" (seed: u64) {
  var rng = random.new(seed)
  book = random_book(edit rng)
  hero = random_hero(edit rng, book)
  var player = Player.with_hero(book, hero)
  verdicts = review(book, hero)
  for level in 1..=hero.level {
    found = player.redundant(level)
    standing = standing_at(book, verdicts, level)
    var expected = List<Text>()
    for pick in player.app.rows() {
      :choice(item) | :sale(Sale { item }) = pick.action else continue
      grants = Currency.all.any(currency => item.grants.of(currency) > 0)
      if item.section is not :gear or item.bonuses.is_empty() or grants { continue }
      held = standing.holdings()
      says_it = if held.has(item) {
        parts = book.stats.flat_map(stat => standing.number(stat).parts)
        not parts.any(part => part.counts and part.source == item.name)
      } else {
        bonuses = held.flat_map(choice => choice.bonuses)
        pick.action is :choice(_)
          and offer(book, verdicts, pick) is :paid(_)
          and item.bonuses.all(new => bonuses.any(had => {
            (had.to, had.kind) == (new.to, new.kind) and had.amount >= new.amount
          }))
      }

      if says_it { expected.push(pick.name()) }
    }

    expect found == expected
  }
}
