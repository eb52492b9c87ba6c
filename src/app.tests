import random
import ./helpers { hero_with, equipped }
import ./rulebook_file
import ./samples { all_rows, random_book, random_hero }
import ./sheet { sheet }

fn app_with(levels: [Str]) -> App {
  book = rulebook_file.built_in()
  App.new(book, hero_with(book, levels))
}

fn App.select(edit self, page: Page, name: Str) {
  @page = page
  @row = @rows().find_where(pick => pick.name() == name) else panic("no {name}")
}

fn App.select_pick(edit self, pick: Pick) {
  @page = page_of(pick) else panic("it has no page")
  @row = @rows().find(pick) else panic("it has no row")
}

test "the pages run from the background to the sheet, with one for each later level" {
  var app = app_with(["", ""]), titles = List<Text>()
  app.turn_page(-1)
  for _ in 0..7 {
    titles.push(app.page.title())
    app.turn_page(1)
  }

  expect titles == ["Background", "Abilities", "Skills", "Gear", "Level 2", "Sheet", "Sheet"]
}

test "a choice that isn't legal is refused, with the reason" {
  var app = app_with(["Smuggler"])
  app.select(:first_level(:gear), "Boat Hook")
  app.take_selected()
  expect app.notice == :warning("Boat Hook needs Might 2.") and app.hero.picks.size == 1
}

test "changing the background marks later picks, and changing it back restores them" {
  var app = app_with(["Wrecker, Might, Boat Hook", "Brawler"])
  start = app.verdicts
  app.select(:first_level(:background), "Smuggler")
  app.toggle_selected()
  expect app.notice == :warning("Now marked: Boat Hook (level 1), Brawler (level 2).")

  app.select(:first_level(:background), "Wrecker")
  app.toggle_selected()
  expect app.notice == :info("Legal again: Boat Hook (level 1), Brawler (level 2).")
  expect app.verdicts == start
}

test "a marked pick can be dropped, but only on its own page" {
  var app = app_with(["", "Brawler", ""])
  app.select(:later_level(3), "Brawler")
  app.drop_selected()
  expect app.notice == :warning("Brawler wasn't taken on this page.")

  app.select(:later_level(2), "Brawler")
  app.toggle_selected()
  expect app.hero.picks.is_empty()
}

test "dropping a marked rank doesn't say that it's legal again" {
  var app = app_with(["Wrecker", "Might, Might, Might, Grace, Grace, Grace, Heart, Heart"])
  expect marked(app.verdicts).size == 1
  app.select(:later_level(2), "Heart")
  app.drop_selected()
  expect marked(app.verdicts).is_empty() and app.notice == :quiet
}

test "whatever is taken or dropped, a new pick counts and the sheet warns of every mark" (
  seed: u64,
) {
  var app = app_with(["Wrecker, Might, Might", "Brawler", "Armor Drill", "Might, Breaker"])
  var rng = random.new(seed)
  for _ in 0..40 {
    page = try rng.choice(pages(app.hero.level)[1..7])
    pick = try rng.choice(page.rows(app.book, app.verdicts))
    app.select(page, pick.name())
    before = app.hero
    if rng.below(3) == 0 { app.drop_selected() } else { app.take_selected() }
    if app.hero.picks.size > before.picks.size { expect not marked(app.verdicts).has(pick) }
    expect app.hero.picks.filter(other => other != pick)
      == before.picks.filter(other => other != pick)
  }

  expect sheet(app.book, app.hero).count("\n  ! Level") == marked(app.verdicts).size
}

test "for any rulebook, a new pick takes nothing from its own level, and can be given back" (
  seed: u64,
) {
  var rng = random.new(seed)
  book = random_book(edit rng)
  var app = App.new(book, random_hero(edit rng, book))
  for _ in 0..20 {
    offered = all_rows(book, app.hero).filter(pick => not pick.is_background())
    pick = offered[rng.below(offered.size)]
    app.select_pick(pick)
    before = app.verdicts
    app.take_selected()
    if app.verdicts == before { continue }

    // If it makes a marked pick legal again, that one may use up the points of another.
    was = marked(before).filter(other => other.level == pick.level)
    now = marked(app.verdicts).filter(other => other.level == pick.level)
    if difference(was, now).is_empty() and now != was {
      // Only a sale may cost its level anything, starting with a choice that needed the item.
      first = try app.verdicts.first_where(verdict => {
        not verdict.counts() and difference(now, was).has(verdict.pick)
      })

      expect pick.action is :sale(_) and first.outcome is :marked(:unmet(:has(_) | :score(_, _), _))
    }

    if rng.below(2) == 0 {
      app.drop_selected()
      expect app.verdicts == before
    }
  }
}

fn ranks_that_count(verdicts: [Verdict], pick: Pick) -> Size {
  verdicts.count(verdict => verdict.pick == pick and verdict.counts())
}

test "for any rulebook, a notice names just the picks that were lost, or else won back" (
  seed: u64,
) {
  var rng = random.new(seed)
  book = random_book(edit rng)
  var app = App.new(book, random_hero(edit rng, book))
  for _ in 0..20 {
    offered = all_rows(book, app.hero)
    is_drop = rng.below(2) == 0
    pick = rng.choice(if is_drop { app.hero.picks } else { offered }) else continue
    app.select_pick(pick)
    app.notice = :quiet
    before = app.verdicts
    if is_drop { app.drop_selected() } else { app.take_selected() }
    if app.verdicts == before { continue }

    var lost = List<Pick>(), won = List<Pick>()
    for other in offered {
      if other == pick or not app.hero.picks.has(other) { continue }
      gain = ranks_that_count(app.verdicts, other) - ranks_that_count(before, other)
      if gain < 0 { lost.push(other) }
      if gain > 0 and not marked(app.verdicts).has(other) { won.push(other) }
    }

    if not lost.is_empty() {
      expect app.notice == :warning("Now marked: {listed(lost)}.")
    } else if not won.is_empty() {
      expect app.notice == :info("Legal again: {listed(won)}.")
    } else {
      expect app.notice == :quiet
    }
  }
}

test "of two equal entries, the one on the selected row is removed" {
  var app = app_with(["{equipped}, -3 Inn, -1 Toll, -3 Inn"])
  app.select(:first_level(:gear), `Expense "Inn"`)
  app.drop_selected()
  expect app.rows().last_items(2).map(pick => pick.name()) == [`Expense "Toll"`, `Expense "Inn"`]
  expect app.notice == :info(`Legal again: Expense "Inn" (level 1).`)
}

test "a name that can't be printed is refused, and the old one is kept" {
  var app = app_with([""])
  app.typed_name = "Wren"
  app.accept_name()
  app.typed_name = "Wr\x1b[2Jen"
  app.accept_name()
  expect app.hero.name == "Wren"
  expect app.notice == :warning("A name can only have printable characters.")
}
