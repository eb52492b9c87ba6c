// The printable sheet, as plain text.
import unicode
import ./hero { Hero }
import ./number { Part }
import ./pick { Verdict }
import ./review { review, standing_at }
import ./rulebook { Currency, Rulebook, Section, StatGroup }
import ./standing { Standing }
import ./wording

const page_width = 74
const label_width = 18

type Sheet { lines: List<Text> = [] }

pub fn sheet(book: Rulebook, hero: Hero) -> Text {
  verdicts = review(book, hero)
  standing = standing_at(book, verdicts, hero.level)
  counted = verdicts.filter(verdict => verdict.counts())

  var page = Sheet {}
  page.lines.push("=".repeat(page_width))
  page.paragraph("", "{wording.name(hero)}, {wording.career(hero)}")
  page.paragraph("", book.title)
  page.lines.push("=".repeat(page_width))
  page.warnings(book, hero, verdicts)
  for group in StatGroup.all { page.stats(standing, group) }
  for section in [Section.talent, Section.gear] { page.features(standing, section) }
  page.points(standing)
  page.choices_by_level(counted)
  page.lines.join("\n")
}

fn Sheet.heading(edit self, title: Str) { @lines.extend(["", unicode.upper(title)]) }

// Fills a column to the right of `start`, breaking lines only between the pieces.
fn Sheet.flow(edit self, start: Str, pieces: [Text], separator: Str) {
  var line: Text = start
  for index, piece in pieces {
    word = if index + 1 < pieces.size { "{piece}{separator}" } else { piece }
    if index > 0 and unicode.display_width("{line} {word}") > page_width {
      @lines.push(replace(edit line, " ".repeat(unicode.display_width(start))))
    } else if index > 0 {
      line.add(" ")
    }

    line.add(word)
  }

  @lines.push(line.trim_end())
}

fn Sheet.paragraph(edit self, start: Str, text: Str) {
  @flow(start, text.words().map(word => copy word), "")
}

fn labeled(label: Str) -> Text { "  {unicode.pad_end(label, label_width)} " }

// These come first, so that nobody at the table misses them.
fn Sheet.warnings(edit self, book: Rulebook, hero: Hero, verdicts: [Verdict]) {
  lacks_background =
    hero.background() is none and book.choices.any(choice => choice.section is :background)
  if not lacks_background and verdicts.all(verdict => verdict.counts()) { return }
  @heading("Not ready to play")
  if lacks_background { @paragraph("  ! ", "No background has been chosen.") }

  // Entries can share a note, and a warning about one mustn't disown another that counts.
  entries = verdicts.filter(verdict => verdict.counts() and verdict.pick.is_entry())
  paid = Set.of(entries.map(verdict => (verdict.pick.level, verdict.pick.name())))
  for Verdict { pick, outcome } in verdicts {
    if outcome is :marked(problem) {
      wording.Mark { part, reason } = wording.mark(problem, pick)
      var prefix = part.map(words => "{words} of ") else ""
      if paid.has((pick.level, pick.name())) { prefix = "One " }
      @paragraph("  ! ", "Level {pick.level}: {prefix}{pick.name()} doesn't count. It {reason}.")
    }
  }
}

fn Sheet.stats(edit self, standing: Standing, group: StatGroup) {
  @heading(group.title)
  for stat in standing.book.stats {
    if stat.group != group { continue }
    number = standing.number(stat)
    start = labeled(stat.name) + "{number.total}".pad_start(3) + "   "
    @flow(start, number.parts.filter(part => part.counts).map(term), " +")
    for part in number.parts {
      if not part.counts {
        @paragraph(" ".repeat(unicode.display_width(start)), "{term(part)} doesn't stack")
      }
    }
  }
}

fn term(part: Part) -> Text {
  kind = part.kind else return "{part.source} {part.amount}"
  "{part.source} {part.amount} ({kind})"
}

fn Sheet.features(edit self, standing: Standing, section: Section) {
  held = standing.holdings().filter(choice => choice.section == section)
  if not held.is_empty() { @heading(section.title) }
  for choice in held { @flow(labeled(choice.name), wording.effects(choice), ",") }
}

fn Sheet.points(edit self, standing: Standing) {
  @lines.extend(["", "{"POINTS".pad_end(label_width + 3)} spent  +  left  =  earned"])
  for currency in Currency.all {
    spent = "{standing.spent(currency)}".pad_start(6)
    left = "{standing.left(currency)}".pad_start(8)
    earned = "{standing.earned(currency)}".pad_start(10)
    @lines.push("{labeled(currency.title)}{spent} {left} {earned}")
  }
}

fn Sheet.choices_by_level(edit self, counted: [Verdict]) {
  if not counted.is_empty() { @heading("Choices by level") }
  for level in counted.chunks_by(verdict => verdict.pick.level) {
    var start = "  Level {level[0].pick.level}  "
    for run in level.chunks_by(verdict => verdict.pick.action is :choice(_)) {
      if run[0].pick.action is :choice(_) {
        @flow(replace(edit start, " ".repeat(start.size)), choice_names(run), ",")
        continue
      }

      // A note can hold commas, so each sale and entry has a line of its own.
      for verdict in run {
        coins = wording.coins(Int(verdict.grant(:coin)) - verdict.cost(:coin))
        @paragraph(replace(edit start, " ".repeat(start.size)), "{verdict.pick.name()}: {coins}")
      }
    }
  }
}

fn choice_names(counted: [Verdict]) -> List<Text> {
  counted.chunks_by(verdict => verdict.pick).map(ranks => {
    pick = ranks[0].pick
    if pick.has_ranks() { "{pick.name()} +{ranks.size}" } else { pick.name() }
  })
}
