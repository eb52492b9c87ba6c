// The state of the wizard, and what the player can do to it.
import ./hero { Hero }
import ./page { Page, pages }
import ./pick { Pick, Verdict }
import ./review { offer, review }
import ./rulebook { Rulebook }
import ./wording

// What came of the last key.
pub type Notice = quiet | info(Text) | warning(Text)

pub type Dialog = parts

pub type App {
  pub readonly book: Frozen<Rulebook>,
  pub readonly hero: Hero,
  pub readonly page: Page = :first_level(:background),
  pub row: Size = 0,
  pub number_row: Size = 0,
  pub dialog: Dialog? = none,
  pub notice: Notice = :quiet,
}

pub fn App.new(take book: Rulebook, take hero: Hero) -> App { App { book: Frozen.of(book), hero } }

// These are worked out afresh each time, so they're never stale.
pub fn App.verdicts(self) -> List<Verdict> { review(@book, @hero) }

pub fn App.selected(self) -> Pick? { @page.rows(@book).get(@row) }

pub fn App.turn_page(edit self, step: Int) {
  all = pages(@hero.level)
  current = all.find(@page) else panic("the page is one of the hero's")
  if all.get(current + step) is some(page) { (@page, @row) = (page, 0) }
}

// Takes the selected choice, or its next rank.
pub fn App.take_selected(edit self) {
  pick = @selected() else return
  if offer(@book, @verdicts(), pick) is :marked(problem) {
    @notice = :warning("{pick.choice.name} {wording.problem(problem, pick.choice)}.")
    return
  }

  @change(hero => hero.add_pick(pick))
}

pub fn App.drop_selected(edit self) {
  pick = @selected() else return
  if not @hero.picks.has(pick) {
    @notice = :warning("{pick.choice.name} wasn't taken on this page.")
    return
  }

  @change(hero => hero.drop_pick(pick))
}

// Drops a choice without ranks if it's held, and otherwise takes it.
pub fn App.toggle_selected(edit self) {
  pick = @selected() else return
  if @hero.picks.has(pick) and not pick.choice.section.has_ranks {
    @drop_selected()
  } else {
    @take_selected()
  }
}

// Makes a change to the hero, and says what it did to the other picks.
fn App.change(edit self, apply: fn(edit Hero)) {
  before = marked(@verdicts())
  apply(edit @hero)
  after = marked(@verdicts())

  lost = difference(after, before)
  regained = difference(before, after).filter(pick => @hero.picks.has(pick) and not after.has(pick))
  if not lost.is_empty() {
    @notice = :warning("Now marked: {listed(lost)}.")
  } else if not regained.is_empty() {
    @notice = :info("Legal again: {listed(regained)}.")
  }
}

pub fn marked(verdicts: [Verdict]) -> List<Pick> {
  verdicts.filter(verdict => not verdict.counts()).map(verdict => verdict.pick)
}

// The picks that `more` has more times than `fewer` does, each listed once.
fn difference(more: [Pick], fewer: [Pick]) -> List<Pick> {
  var extra =
    more.filter(pick => more.count(other => other == pick) > fewer.count(other => other == pick))
  extra.dedup()
  extra
}

fn listed(picks: [Pick]) -> Text {
  picks.map(pick => "{pick.choice.name} (level {pick.level})").join(", ")
}
