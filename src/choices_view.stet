// The list of a page's choices, and the details of the one that's selected.
import unicode
import extra/term_ui as ui
import extra/tui { Run, Style }
import ./app { App }
import ./page { section_starts }
import ./pick { Pick, Problem, Sale, Verdict }
import ./review { is_met, offer, standing_at, standing_before }
import ./rulebook { Choice }
import ./standing { Standing }
import ./styles
import ./wording

// The room that a row gives to its box and its name, so that the words after them line up.
const start_width = 20

pub fn show(edit app: App) {
  rows = app.rows()
  starts = section_starts(rows)
  has_headings = app.page is :later_level(_) or starts.size > 1
  ui.panel(title(app), width: :fill, padding: (1, 0), () => ui.with_size((_, height) => {
    app.row = ui.list("choices", rows.size, app.row, index => {
      pick = rows[index]
      if has_headings and starts.has(index) { ui.label(pick.section_title(), style: styles.accent) }
      ui.with_size(height: :fixed(1), (columns, _) => {
        ui.styled_text(row(app, pick, columns), wraps: false)
      })
    })

    ui.separator()

    // Long details leave room for the separator, the selected row and its heading.
    ui.column(height: :at_most(max(height - 3, 0)), () => {
      if app.selected() is some(pick) { details(app, pick) }
    })

    if ui.is_pressed(:enter) or ui.is_pressed(:char(' ')) { app.toggle_selected() }
    if ui.is_pressed(:char('+')) or ui.is_pressed(:char('=')) { app.take_selected() }
    if ui.is_pressed(:char('-')) or ui.is_pressed(:backspace) { app.drop_selected() }
  }))
}

fn title(app: App) -> Text {
  pick = app.selected() else return app.page.title()
  if pick.is_background() { return "Where do you come from?" }
  currency = pick.currency()
  left = standing_at(app.book, app.verdicts, pick.level).left(currency)
  (page, section) = (app.page.title(), pick.section_title())
  place = if page == section { page } else { "{page}, {section}" }
  "{place}: {currency.quantity(left)} left"
}

// Why this pick, or one of its ranks, is marked.
fn mark_on(verdicts: [Verdict], pick: Pick) -> Problem? {
  for verdict in verdicts {
    if verdict.outcome is :marked(problem) and verdict.pick == pick { return problem }
  }

  none
}

// A row's box and name, and any pips that follow them.
fn label_of(app: App, pick: Pick) -> (Text, Text) {
  taken = app.verdicts.count(verdict => verdict.pick == pick)
  tick: Str = if taken > 0 { "[x]" } else { "[ ]" }
  match pick.action {
    :choice(choice) if choice.section.has_ranks => {
      box: Text = if taken > 0 { "+{taken}" } else { "" }
      rank = standing_before(app.book, app.verdicts, pick).rank(choice.name)
      ("{box.pad_start(3)} {choice.name}", " {pips(rank)}")
    }
    :choice(choice) => ("{tick} {choice.name}", "")
    :sale(Sale { item }) => ("{tick} {item.name}", "")
    :treasure(entry) | :expense(entry) => ("    {entry.note}", "")
  }
}

fn row(app: App, pick: Pick, columns: Int) -> List<Run> {
  (label, rank) = label_of(app, pick)
  is_redundant = adds_nothing(app, pick)
  beside_label = columns - 1 - unicode.display_width(label + rank)
  Status { words, style, is_vital } = status_of(app, pick, beside_label, is_redundant)
  status = if is_redundant { "{words}, adds nothing" } else { words }

  // The padding gives way to a long status, and a long name to one that mustn't be missed.
  room = columns - 1 - unicode.display_width(status)
  var start = label + rank
  if is_vital or is_redundant {
    start = unicode.truncate(label, max(room, start_width) - unicode.display_width(rank)) + rank
  }

  [
    Run { text: "{unicode.pad_end(start, room.clamp(0, start_width))} ", style },
    Run { text: status, style: if style == styles.bad { style } else { styles.muted } },
  ]
}

// This is said of an item that's owned at the end of the level, or can be bought on this row.
fn adds_nothing(app: App, pick: Pick) -> Bool {
  :choice(item) | :sale(Sale { item }) = pick.action else return false
  standing = standing_at(app.book, app.verdicts, pick.level)
  if not standing.makes_redundant(item) { return false }
  standing.rank(item.name) > 0
    or (pick.action is :choice(_) and offer(app.book, app.verdicts, pick) is :paid(_))
}

// A few words on a pick's price or on what stands in its way, and the style of its row. The words
// are vital if they're a mark or have an amount to pay or earn.
data Status { words: Text, style: Style, is_vital: Bool = false }

fn status_of(app: App, pick: Pick, room: Int, is_redundant: Bool) -> Status {
  if mark_on(app.verdicts, pick) is some(problem) {
    return Status {
      words: "! {brief(problem)}{wording.had(problem)}",
      style: styles.bad,
      is_vital: true,
    }
  }

  is_taken = app.verdicts.any(verdict => verdict.pick == pick)
  style = if is_taken { styles.good } else { styles.plain }
  match pick.action {
    :choice(_) if is_taken and is_redundant => Status { words: "yours", style }
    :choice(choice) if pick.is_background() or (is_taken and not pick.has_ranks()) => Status {
      words: gifts(choice, room),
      style,
    }
    :choice(_) => match offer(app.book, app.verdicts, pick) {
      :paid(price) => Status { words: pick.currency().quantity(price), style, is_vital: true }
      :marked(problem) => Status {
        words: brief(problem),
        style: if is_taken { style } else { styles.muted },
        is_vital: problem is :cannot_afford(_, _, _),
      }
    }
    :sale(sale) => Status { words: wording.coins(sale.coins()), style, is_vital: true }
    :treasure(entry) => Status { words: wording.coins(entry.coins), style, is_vital: true }
    :expense(entry) => Status { words: wording.coins(0 - entry.coins), style, is_vital: true }
  }
}

// What the choice gives, in fewer words if there's no room for them all.
fn gifts(choice: Choice, room: Int) -> Text {
  listed = wording.effects(choice, shows_kinds: false).join(", ")
  if unicode.display_width(listed) <= room { return listed }
  wording.effects(choice, shows_kinds: false, shows_units: false).join(", ")
}

fn pips(rank: Size) -> Text {
  if rank <= 5 { "●".repeat(rank) } else { "●×{rank}" }
}

fn brief(problem: Problem) -> Text {
  match problem {
    :top_rank => "top rank"
    :already_taken => "already yours"
    :already_sold => "already sold"
    :above_max_rank(most) => "rank limit {most}"
    :unmet(need, _) => "needs {wording.need(need)}"
    :cannot_afford(_, price, left) => "costs {price}, have {left}"
    :not_owned => "not owned"
  }
}

fn details(app: App, pick: Pick) {
  match pick.action {
    :choice(choice) => choice_details(standing_before(app.book, app.verdicts, pick), choice)
    :sale(Sale { item }) => {
      ui.label("Sells for half of its price of {item.prices[0]}.", style: Style { italic: true })
      ui.text(wording.effects(item).join(", "))
    }
    :treasure(entry) | :expense(entry) => {
      ui.label(entry.note, style: Style { italic: true })
      ui.label("Press - to remove it.", style: styles.muted)
    }
  }

  if mark_on(app.verdicts, pick) is some(problem) {
    wording.Mark { part, reason } = wording.mark(problem, pick)
    opening = part.map(words => "{words} doesn't") else "Doesn't"
    ui.text("{opening} count: it {reason}.", style: styles.bad)
  }
}

fn choice_details(standing: Standing, choice: Choice) {
  ui.label(choice.about, style: Style { italic: true })
  if choice.section.has_ranks {
    most = min(standing.book.levels[standing.level - 1].max_rank, choice.prices.size)
    ui.label("Rank {standing.rank(choice.name)}, of at most {most} at this level")
  } else {
    ui.text(wording.effects(choice).join(", "))
  }

  var needs = List<Run>()
  for need in choice.needs {
    (sign, style) = if is_met(need, standing) { ("✓", styles.good) } else { ("✗", styles.bad) }
    needs.push(Run { text: "{sign} {wording.need(need)}  ", style })
  }

  if not needs.is_empty() { ui.styled_text([Run { text: "Needs  " }] + needs) }
}
