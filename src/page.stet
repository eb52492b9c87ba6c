// The wizard's pages. Level 1 has one for each of its sections, and each later level has one.
import ./pick { Pick, Sale, Verdict }
import ./review { standing_at }
import ./rulebook { Level, Rulebook, Section }

const first_level_sections = [Section.background, Section.ability, Section.skill, Section.gear]

pub type Page = first_level(Section) | later_level(Level) | sheet

pub fn pages(hero_level: Level) -> List<Page> {
  var all = first_level_sections.map(section => Page.first_level(section))
  for level in 2..=hero_level { all.push(:later_level(level)) }
  all.push(:sheet)
  all
}

// Returns none if no page offers this pick.
pub fn page_of(pick: Pick) -> Page? {
  match pick.action {
    :choice(choice) => page_with(choice.section, pick.level)
    :sale(_) => if pick.level == 1 { none } else { :later_level(pick.level) }
    :treasure(_) | :expense(_) => page_with(:gear, pick.level)
  }
}

fn page_with(section: Section, level: Level) -> Page? {
  if level == 1 {
    if first_level_sections.has(section) { :first_level(section) } else { none }
  } else {
    if section is :background { none } else { :later_level(level) }
  }
}

pub fn Page.level(self) -> Level? {
  match self {
    :first_level(_) => 1
    :later_level(level) => level
    :sheet => none
  }
}

pub fn Page.has_entries(self) -> Bool { self is :first_level(:gear) | :later_level(_) }

pub fn Page.title(self) -> Text {
  match self {
    :first_level(section) => section.title
    :later_level(level) => "Level {level}"
    :sheet => "Sheet"
  }
}

// The picks that this page offers or holds, one for each row, in the order in which they're judged.
pub fn Page.rows(self, book: Rulebook, verdicts: [Verdict]) -> List<Pick> {
  level = @level() else return []
  made = verdicts.filter(verdict => verdict.pick.level == level).map(verdict => verdict.pick)
  all = made.filter(pick => pick.action is :treasure(_))
    + sales(book, verdicts, level, made)
    + book.choices.map(choice => Pick { level, action: :choice(choice) })
    + made.filter(pick => pick.action is :expense(_))
  all.filter(pick => page_of(pick) == self)
}

// The first row of each section.
pub fn section_starts(rows: [Pick]) -> List<Size> {
  var starts = List<Size>()
  for index, pick in rows {
    if index == 0 or rows[index - 1].section_title() != pick.section_title() { starts.push(index) }
  }

  starts
}

// A sale that was made keeps its row, even if its item is no longer there to sell.
fn sales(book: Rulebook, verdicts: [Verdict], level: Level, made: [Pick]) -> List<Pick> {
  if level == 1 { return [] }
  var rows = made.filter(pick => pick.action is :sale(_))
  for item in standing_at(book, verdicts, level - 1).holdings() {
    if item.can_be_sold() { rows.push(Pick { level, action: :sale(Sale { item }) }) }
  }

  rows.sort_with((a, b) => a.comes_before(b))
  rows.dedup()
  rows
}
