// The state of the wizard, and what the player can do to it.
import unicode
import ./guarantees { later_levels_change_nothing, offers_are_honored }
import ./hero { Hero, agree_up_to, times }
import ./page { Page, page_of, pages, section_starts }
import ./pick { Coins, Entry, EntryKind, Pick, Verdict }
import ./review { offer, review, standing_at }
import ./rulebook { Level, Line, Rulebook }
import ./wording

// What came of the last key.
pub type Notice = quiet | info(Text) | warning(Text)

pub type Dialog = parts | remove_level | name | entry(EntryKind) | help

// The hero before a change, and where the player was.
data Snapshot { hero: Hero, page: Page, row: Size }

pub type App {
  pub readonly book: Frozen<Rulebook>,
  pub readonly hero: Hero,
  pub readonly verdicts: List<Verdict>,
  pub readonly page: Page = :first_level(:background),
  pub row: Size = 0,
  pub number_row: Size = 0,
  pub dialog: Dialog? = none,
  pub typed_name: Text = "",
  pub typed_coins: Text = "",
  pub typed_note: Text = "",
  pub notice: Notice = :quiet,
  history: List<Frozen<Snapshot>> = [],  // The App is copied for each key, so these are shared.
}
  // The verdicts are never stale.
  claim review(@book, @hero) returns _
  claim @verdicts == review(@book, @hero)

pub fn App.new(take book: Rulebook, take hero: Hero) -> App {
  App { verdicts: review(book, hero), book: Frozen.of(book), hero }
}

// Whether every level below `changed` has the same verdicts, numbers and points in both.
spec fn same_below(before: App, after: App, changed: Int) -> Bool {
  every level: Level {
    if level < changed {
      identical(
        standing_at(before.book, before.verdicts, level),
        standing_at(after.book, after.verdicts, level),
      )
    }
  }
}

fn App.set_hero(edit self, take hero: Hero) {
  claim identical(@hero, old hero)
  claim every level: Level {
    if agree_up_to(old @hero.picks, @hero.picks, level) {
      identical(standing_at(@book, old @verdicts, level), standing_at(@book, @verdicts, level))
    }
  }

  spec before = @hero
  (@verdicts, @hero) = (review(@book, hero), hero)
  prove every level: Level {
    if agree_up_to(before.picks, @hero.picks, level) {
      identical(standing_at(@book, old @verdicts, level), standing_at(@book, @verdicts, level))
    }
  } by {
    if agree_up_to(before.picks, @hero.picks, level) {
      later_levels_change_nothing(@book, before, @hero, level)
    }
  }
}

pub fn App.rows(self) -> List<Pick> { @page.rows(@book, @verdicts) }

pub fn App.selected(self) -> Pick? { @rows().get(@row) }

pub fn App.turn_page(edit self, step: Int) {
  all = pages(@hero.level)
  current = all.find(@page) else panic("the page is one of the hero's")
  if all.get(current + step) is some(page) { (@page, @row) = (page, 0) }
}

// Selects the first row of the section that's this many after the current one, if there is one.
pub fn App.turn_section(edit self, step: Int) {
  starts = section_starts(@rows())
  current = starts.find_last_where(start => start <= @row) else return
  if starts.get(current + step) is some(start) { @row = start }
}

// Takes the selected choice, or its next rank.
pub fn App.take_selected(edit self) {
  claim if (old @page).level() is some(level) { same_below(old self, self, level) }

  // It's taken exactly when it's offered, and then it counts, at the price that was offered.
  claim if (old self).selected() is some(pick) and not pick.is_entry() {
    match offer(@book, old @verdicts, pick) {
      :marked(_) => @hero == old @hero
      :paid(price) => @hero.picks.has(pick)
        and (pick.is_background()
          or (@hero.picks.size == old @hero.picks.size + 1
            and @verdicts.has(Verdict { pick, outcome: :paid(price) })))
    }
  }

  claim if (old self).selected() is some(pick) and pick.is_entry() { @hero == old @hero }
  claim every other in old @hero.picks {
    times(@hero.picks, other) >= times(old @hero.picks, other)
      or (other.is_background() and old @page == :first_level(:background))
  }

  pick = @selected() else return
  if pick.is_entry() {
    @notice = :info("This is already recorded. Press - to remove it.")
    return
  }

  if offer(@book, @verdicts, pick) is :marked(problem) {
    @notice = :warning("{pick.name()} {wording.problem(problem)}.")
    return
  }

  spec before = @hero
  @change(hero => hero.add_pick(pick))
  proof {
    if not pick.is_background() { offers_are_honored(@book, before, @hero, pick) }
  }
}

pub fn App.drop_selected(edit self) {
  claim if (old @page).level() is some(level) { same_below(old self, self, level) }
  claim every other in old @hero.picks {
    times(@hero.picks, other)
      == times(old @hero.picks, other) - if (old self).selected() == other { 1 } else { 0 }
  }

  pick = @selected() else return
  if not @hero.picks.has(pick) {
    @notice = :warning("{pick.name()} wasn't taken on this page.")
    return
  }

  @change(hero => hero.drop_pick(pick))
}

// Drops the selected pick if it's ticked, and otherwise takes it.
pub fn App.toggle_selected(edit self) {
  claim if (old @page).level() is some(level) { same_below(old self, self, level) }

  // A ticked choice is dropped, and nothing else is lost but a background that's replaced.
  claim every other in old @hero.picks {
    if (old self).selected() == other and other.has_tick() {
      times(@hero.picks, other) == times(old @hero.picks, other) - 1
    } else {
      times(@hero.picks, other) >= times(old @hero.picks, other)
        or (other.is_background() and old @page == :first_level(:background))
    }
  }

  pick = @selected() else return
  if @hero.picks.has(pick) and pick.has_tick() { @drop_selected() } else { @take_selected() }
}

pub fn App.ask_for_entry(edit self, kind: EntryKind) {
  if @page.has_entries() {
    (@typed_coins, @typed_note, @dialog) = ("", "", :entry(kind))
  } else {
    @notice = :warning("Record {kind.noun} on the Gear page, or on a later level's.")
  }
}

// Returns the coins that were typed, or says why they're refused.
pub fn App.accept_coins(edit self) -> Coins? {
  coins = parse_coins(unicode.trim(@typed_coins))
  if coins is none {
    @notice = :warning("The coins must be a whole number from 1 to 1,000,000.")
  }

  coins
}

// Commas have to be where the program would print them, so that "2,5" isn't read as 25.
fn parse_coins(typed: Str) -> Coins? {
  number = try typed.replace(",", "").parse_digits(10)
  if typed.has(',') and typed != number.with_commas() { return none }
  Coins.of(number)
}

// Returns none if the note isn't one printable line.
fn App.typed_entry(self, level: Level, kind: EntryKind, coins: Coins) -> Pick? {
  note = try Line.of(copy unicode.trim(@typed_note))
  Pick { level, action: kind.action(Entry { coins, note, serial: @hero.next_serial() }) }
}

// Records what was typed, and selects its row. If it's refused, the dialog stays open.
pub fn App.accept_entry(edit self, kind: EntryKind, coins: Coins) {
  claim if (old @page).level() is some(level) { same_below(old self, self, level) }
  claim every other in old @hero.picks {
    times(@hero.picks, other) >= times(old @hero.picks, other)
  }

  // It's recorded exactly when it has a note and is offered, and then it counts.
  claim if (old @page).level() is some(level)
      and (old self).typed_entry(level, kind, coins) is some(pick) {
    match offer(@book, old @verdicts, pick) {
      :marked(_) => @hero == old @hero
      :paid(price) => @hero.picks.size == old @hero.picks.size + 1
        and @verdicts.has(Verdict { pick, outcome: :paid(price) })
    }
  } else {
    @hero == old @hero
  }

  level = @page.level() else panic("entries are only asked for on a level's page")
  pick = @typed_entry(level, kind, coins) else {
    @notice = :warning("The note must be one line of printable text, and can't be blank.")
    return
  }

  if offer(@book, @verdicts, pick) is :marked(problem) {
    @notice = :warning("That expense {wording.problem(problem)}.")
    return
  }

  spec before = @hero
  @change(hero => hero.add_pick(pick))
  proof offers_are_honored(@book, before, @hero, pick)
  @dialog = none
  @row = @rows().find(pick) else panic("an entry has a row")
}

pub fn App.add_level(edit self) {
  claim same_below(old self, self, old @hero.level + 1)
  claim @hero.level == old @hero.level + if old @hero.level == @book.levels.size { 0 } else { 1 }
  claim @hero.picks == old @hero.picks and @hero.name == old @hero.name

  if @hero.level == @book.levels.size {
    @notice = :warning("{@book.title} ends at level {@hero.level}.")
    return
  }

  @change(hero => hero.add_level())
  (@page, @row) = (:later_level(@hero.level), 0)
}

// The level's picks go with it, so the player is asked first.
pub fn App.ask_to_remove_level(edit self) {
  if @hero.level == 1 {
    @notice = :warning("Level 1 can't be removed.")
  } else {
    @dialog = :remove_level
  }
}

pub fn App.remove_level(edit self) {
  require @hero.level > 1
  claim same_below(old self, self, old @hero.level)
  claim @hero.level == old @hero.level - 1 and @hero.name == old @hero.name
  claim @hero.picks == (old @hero.picks).filter(pick => pick.level < old @hero.level)

  removed = Page.later_level(@hero.level)
  @change(hero => hero.remove_level())
  if @page == removed {
    (@page, @row) =
      (if @hero.level == 1 { :first_level(:gear) } else { :later_level(@hero.level) }, 0)
  }
}

// Selects the next marked pick, going round to the first after the last.
pub fn App.go_to_next_mark(edit self) {
  marks = marked(@verdicts)
  first = marks.first() else {
    @notice = :info("Nothing is marked.")
    return
  }

  current = @selected()
  next = marks.first_where(mark => current is some(pick) and pick.comes_before(mark)) else first
  @page = page_of(next) else panic("every pick was made on a page")
  @row = @rows().find(next) else panic("a pick's page offers it")
}

pub fn App.ask_for_name(edit self) {
  @typed_name = @hero.name else ""
  @dialog = :name
}

// A blank name leaves the hero nameless.
pub fn App.accept_name(edit self) {
  claim @hero.picks == old @hero.picks and @hero.level == old @hero.level

  typed = copy unicode.trim(@typed_name)
  name = Line.of(typed)
  if name is none and not typed.is_empty() {
    @notice = :warning("A name can only have printable characters.")
    return
  }

  @dialog = none
  if name != @hero.name { @change(hero => hero.name = name) }
}

pub fn App.undo(edit self) {
  last = @history.pop() else {
    @notice = :info("There's nothing to undo.")
    return
  }

  @set_hero(last.hero)
  (@page, @row) = (last.page, last.row)
  @notice = :info("Undone.")
}

// Makes a change to the hero, and says what it did to the other picks.
fn App.change(edit self, apply: fn(edit Hero)) {
  before = marked(@verdicts)
  held = copy @hero.picks
  @history.push(Frozen.of(Snapshot { hero: @hero, page: @page, row: @row }))
  var changed = @hero
  apply(edit changed)
  @set_hero(changed)
  after = marked(@verdicts)

  lost = difference(after, before)

  // A mark also goes when its pick is given back, which wins nothing.
  regained = difference(before, after)
    .filter(pick => not after.has(pick) and copies(@hero.picks, pick) == copies(held, pick))
  if not lost.is_empty() {
    @notice = :warning("Now marked: {listed(lost)}.")
  } else if not regained.is_empty() {
    @notice = :info("Legal again: {listed(regained)}.")
  }
}

pub fn marked(verdicts: [Verdict]) -> List<Pick> {
  verdicts.filter(verdict => not verdict.counts()).map(verdict => verdict.pick)
}

fn copies(picks: [Pick], pick: Pick) -> Size { picks.count(other => other == pick) }

// The picks that `more` has more times than `fewer` does, each listed once.
fn difference(more: [Pick], fewer: [Pick]) -> List<Pick> {
  var extra = more.filter(pick => copies(more, pick) > copies(fewer, pick))
  extra.dedup()
  extra
}

fn listed(picks: [Pick]) -> Text {
  picks.map(pick => "{pick.name()} (level {pick.level})").join(", ")
}
