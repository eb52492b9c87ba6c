// The list of a page's choices, and the details of the one that's selected.
import unicode
import extra/term_ui as ui
import extra/tui { Run, Style }
import ./app { App }
import ./pick { Pick, Problem, Verdict }
import ./review { is_met, offer, standing_at, standing_before }
import ./rulebook { Choice, Rulebook }
import ./styles
import ./wording

// The room that a row gives to its box and its name, so that the words after them line up.
const start_width = 20

pub fn show(edit app: App, verdicts: [Verdict]) {
  rows = app.page.rows(app.book)
  ui.panel(title(app, verdicts), width: :fill, padding: (1, 0), () => {
    app.row = ui.list("choices", rows.size, app.row, index => {
      pick = rows[index]
      starts_section = index == 0 or rows[index - 1].choice.section != pick.choice.section
      if starts_section and app.page is :later_level(_) {
        ui.label(pick.choice.section.title, style: styles.accent)
      }

      ui.with_size(height: :fixed(1), (columns, _) => {
        ui.styled_text(row(app.book, verdicts, pick, columns), wraps: false)
      })
    })

    ui.separator()
    if app.selected() is some(pick) { details(app.book, verdicts, pick) }

    if ui.is_pressed(:enter) or ui.is_pressed(:char(' ')) { app.toggle_selected() }
    if ui.is_pressed(:char('+')) or ui.is_pressed(:char('=')) { app.take_selected() }
    if ui.is_pressed(:char('-')) or ui.is_pressed(:backspace) { app.drop_selected() }
  })
}

fn title(app: App, verdicts: [Verdict]) -> Text {
  pick = app.selected() else return app.page.title()
  if pick.choice.section is :background { return "Where do you come from?" }
  currency = pick.choice.section.currency
  left = standing_at(app.book, verdicts, pick.level).left(currency)
  "{app.page.title()}: {currency.quantity(left)} left"
}

// Why this pick, or one of its ranks, is marked.
fn mark_on(verdicts: [Verdict], pick: Pick) -> Problem? {
  for verdict in verdicts {
    if verdict.outcome is :marked(problem) and verdict.pick == pick { return problem }
  }

  none
}

fn row(book: Rulebook, verdicts: [Verdict], pick: Pick, columns: Int) -> List<Run> {
  choice = pick.choice
  taken = verdicts.count(verdict => verdict.pick == pick)
  rank = standing_before(book, verdicts, pick).rank(choice.name)
  box: Text = if choice.section.has_ranks {
    if taken > 0 { "+{taken}" } else { "" }
  } else {
    if taken > 0 { "[x]" } else { "[ ]" }
  }

  name: Text = if choice.section.has_ranks { "{choice.name} {pips(rank)}" } else { choice.name }
  label = "{box.pad_start(3)} {name}"
  (status, style) = status_of(book, verdicts, pick, columns - 1 - unicode.display_width(label))

  // The padding gives way to a long status, and a long name gives way to a mark.
  room = columns - 1 - unicode.display_width(status)
  var start = unicode.pad_end(label, room.clamp(0, start_width))
  if mark_on(verdicts, pick) is not none { start = unicode.truncate(start, max(room, start_width)) }

  [
    Run { text: "{start} ", style },
    Run { text: status, style: if style == styles.bad { style } else { styles.muted } },
  ]
}

// A few words on the pick's price or on what stands in its way, and the style of its row.
fn status_of(book: Rulebook, verdicts: [Verdict], pick: Pick, room: Int) -> (Text, Style) {
  choice = pick.choice
  if mark_on(verdicts, pick) is some(problem) {
    return ("! {brief(problem, choice)}{wording.had(problem)}", styles.bad)
  }

  is_taken = verdicts.any(verdict => verdict.pick == pick)
  if choice.section is :background or (is_taken and not choice.section.has_ranks) {
    return (gifts(choice, room), if is_taken { styles.good } else { styles.plain })
  }

  match offer(book, verdicts, pick) {
    :paid(price) =>
      (choice.section.currency.quantity(price), if is_taken { styles.good } else { styles.plain })
    :marked(problem) => (brief(problem, choice), if is_taken { styles.good } else { styles.muted })
  }
}

// What the choice gives, in fewer words if there's no room for them all.
fn gifts(choice: Choice, room: Int) -> Text {
  listed = wording.effects(choice, shows_kinds: false).join(", ")
  if unicode.display_width(listed) <= room { return listed }
  wording.effects(choice, shows_kinds: false, shows_units: false).join(", ")
}

fn pips(rank: Size) -> Text {
  if rank <= 5 { "●".repeat(rank) } else { "●×{rank}" }
}

fn brief(problem: Problem, choice: Choice) -> Text {
  match problem {
    :no_more_ranks => if choice.section.has_ranks { "top rank" } else { "already yours" }
    :above_max_rank(most) => "rank limit {most}"
    :unmet(need, _) => "needs {wording.need(need)}"
    :cannot_afford(_, price, left) => "costs {price}, have {left}"
  }
}

fn details(book: Rulebook, verdicts: [Verdict], pick: Pick) {
  choice = pick.choice
  standing = standing_before(book, verdicts, pick)
  ui.label(choice.about, style: Style { italic: true })
  if choice.section.has_ranks {
    most = min(book.levels[pick.level - 1].max_rank, choice.prices.size)
    ui.label("Rank {standing.rank(choice.name)}, of at most {most} at this level")
  } else {
    ui.text(wording.effects(choice).join(", "))
  }

  var needs = List<Run>()
  for need in choice.needs {
    (sign, style) = if is_met(need, standing) { ("✓", styles.good) } else { ("✗", styles.bad) }
    needs.push(Run { text: "{sign} {wording.need(need)}  ", style })
  }

  if not needs.is_empty() { ui.styled_text([Run { text: "Needs  " }] + needs) }
  if mark_on(verdicts, pick) is some(problem) {
    opening = wording.marked_part(problem, choice).map(part => "{part} doesn't") else "Doesn't"
    ui.text(
      "{opening} count: it {wording.problem(problem, choice)}{wording.had(problem)}.",
      style: styles.bad,
    )
  }
}
