// The list of a page's choices, and the details of the one that's selected.
import unicode
import extra/term_ui as ui
import extra/tui { Run, Style }
import ./app { App }
import ./page { section_starts }
import ./pick { Pick, Problem, Sale, Verdict }
import ./review { is_met, offer, standing_at, standing_before }
import ./rulebook { Choice }
import ./standing { Standing }
import ./styles
import ./wording

// A label is padded to this width, so that the remarks line up, unless its remark needs the
// padding. It's never cut to less.
const label_width = 20

pub fn show(edit app: App) {
  rows = app.rows()
  starts = section_starts(rows)
  has_headings = app.page is :later_level(_) or starts.size > 1
  ui.panel(title(app), width: :fill, padding: (1, 0), () => ui.with_size((_, height) => {
    app.row = ui.list("choices", rows.size, app.row, index => {
      pick = rows[index]
      if has_headings and starts.has(index) { ui.label(pick.section_title(), style: styles.accent) }
      ui.with_size(height: :fixed(1), (columns, _) => {
        ui.styled_text(row(app, pick, columns), wraps: false)
      })
    })

    ui.separator()

    // Long details leave room for the separator, the selected row and its heading.
    ui.column(height: :at_most(max(height - 3, 0)), () => {
      if app.selected() is some(pick) { details(app, pick) }
    })

    if ui.is_pressed(:enter) or ui.is_pressed(:char(' ')) { app.toggle_selected() }
    if ui.is_pressed(:char('+')) or ui.is_pressed(:char('=')) { app.take_selected() }
    if ui.is_pressed(:char('-')) or ui.is_pressed(:backspace) { app.drop_selected() }
  }))
}

fn title(app: App) -> Text {
  pick = app.selected() else return app.page.title()
  if pick.is_background() { return "Where do you come from?" }
  currency = pick.currency()
  left = standing_at(app.book, app.verdicts, pick.level).left(currency)
  (page, section) = (app.page.title(), pick.section_title())
  place = if page == section { page } else { "{page}, {section}" }
  "{place}: {currency.quantity(left)} left"
}

// Why this pick, or one of its ranks, is marked.
fn mark_on(verdicts: [Verdict], pick: Pick) -> Problem? {
  for verdict in verdicts {
    if verdict.outcome is :marked(problem) and verdict.pick == pick { return problem }
  }

  none
}

// The start of a row. Its box and name may be cut, but not the pips that follow them.
data Label { name: Text, pips: Text = "" }

// The words after a label. Each case says what gives way if there's no room for both.
type Remark =
  | vital(Text)            // The name is cut, since a mark or an amount mustn't be missed.
  | minor(Text)            // These words are cut.
  | gifts(Frozen<Choice>)  // The list of what the choice gives loses its units, and is then cut.

fn row(app: App, pick: Pick, columns: Int) -> List<Run> {
  (usual, style) = remark_on(app, pick)
  remark = if adds_nothing(app, pick) { with_adds_nothing(usual) } else { usual }
  (start, words) = fit(label_of(app, pick), remark, columns)
  padded_width = room_beside(words, columns).clamp(0, label_width)
  [
    Run { text: "{unicode.pad_end(start, padded_width)} ", style },
    Run { text: words, style: if style == styles.bad { style } else { styles.muted } },
  ]
}

// The columns that are left for one half of a row, after the other half and a space.
fn room_beside(half: Str, columns: Int) -> Int { columns - 1 - unicode.display_width(half) }

// Returns the two halves of a row. What's still too long is cut off as it's drawn.
fn fit(label: Label, remark: Remark, columns: Int) -> (Text, Text) {
  whole = label.name + label.pips
  match remark {
    :vital(words) => (label.cut_to(max(room_beside(words, columns), label_width)), words)
    :minor(words) => (whole, words)
    :gifts(choice) => (whole, gifts(choice, room_beside(whole, columns)))
  }
}

fn Label.cut_to(self, width: Int) -> Text {
  unicode.truncate(@name, width - unicode.display_width(@pips)) + @pips
}

// What the choice gives, in fewer words if they don't all fit in this width.
fn gifts(choice: Choice, width: Int) -> Text {
  listed = wording.effects(choice, shows_kinds: false).join(", ")
  if unicode.display_width(listed) <= width { return listed }
  wording.effects(choice, shows_kinds: false, shows_units: false).join(", ")
}

fn label_of(app: App, pick: Pick) -> Label {
  taken = app.verdicts.count(verdict => verdict.pick == pick)
  tick: Str = if taken > 0 { "[x]" } else { "[ ]" }
  match pick.action {
    :choice(choice) if choice.section.has_ranks => {
      box: Text = if taken > 0 { "+{taken}" } else { "" }
      rank = standing_before(app.book, app.verdicts, pick).rank(choice.name)
      Label { name: "{box.pad_start(3)} {choice.name}", pips: " {pips(rank)}" }
    }
    :choice(item) | :sale(Sale { item }) => Label { name: "{tick} {item.name}" }
    :treasure(entry) | :expense(entry) => Label { name: "    {entry.note}" }
  }
}

fn pips(rank: Size) -> Text {
  if rank <= 5 { "●".repeat(rank) } else { "●×{rank}" }
}

// A few words on a pick's price, its gifts or what stands in its way, and the style of its row.
fn remark_on(app: App, pick: Pick) -> (Remark, Style) {
  if mark_on(app.verdicts, pick) is some(problem) {
    return (:vital("! {brief(problem)}{wording.had(problem)}"), styles.bad)
  }

  is_taken = app.verdicts.any(verdict => verdict.pick == pick)
  style = if is_taken { styles.good } else { styles.plain }
  match pick.action {
    :choice(choice) if pick.is_background() or (is_taken and not pick.has_ranks()) =>
      (:gifts(choice), style)
    :choice(_) => match offer(app.book, app.verdicts, pick) {
      :paid(price) => (:vital(pick.currency().quantity(price)), style)
      :marked(problem) => (refusal(problem), if is_taken { style } else { styles.muted })
    }
    :sale(sale) => (:vital(wording.coins(sale.coins())), style)
    :treasure(entry) => (:vital(wording.coins(entry.coins)), style)
    :expense(entry) => (:vital(wording.coins(0 - entry.coins)), style)
  }
}

// Why a choice can't be taken. That's only vital if it gives a price.
fn refusal(problem: Problem) -> Remark {
  if problem is :cannot_afford(_, _, _) { :vital(brief(problem)) } else { :minor(brief(problem)) }
}

// This is said of an item that's owned at the end of the level, or can be bought on this row.
fn adds_nothing(app: App, pick: Pick) -> Bool {
  :choice(item) | :sale(Sale { item }) = pick.action else return false
  standing = standing_at(app.book, app.verdicts, pick.level)
  if not standing.makes_redundant(item) { return false }
  standing.rank(item.name) > 0
    or (pick.action is :choice(_) and offer(app.book, app.verdicts, pick) is :paid(_))
}

// An item's gifts aren't listed if none of them counts.
fn with_adds_nothing(remark: Remark) -> Remark {
  match remark {
    :vital(words) | :minor(words) => :vital("{words}, adds nothing")
    :gifts(_) => :vital("yours, adds nothing")
  }
}

fn brief(problem: Problem) -> Text {
  match problem {
    :top_rank => "top rank"
    :already_taken => "already yours"
    :already_sold => "already sold"
    :above_max_rank(most) => "rank limit {most}"
    :unmet(need, _) => "needs {wording.need(need)}"
    :cannot_afford(_, price, left) => "costs {price}, have {left}"
    :not_owned => "not owned"
  }
}

fn details(app: App, pick: Pick) {
  match pick.action {
    :choice(choice) => choice_details(standing_before(app.book, app.verdicts, pick), choice)
    :sale(Sale { item }) => {
      ui.label("Sells for half of its price of {item.prices[0]}.", style: Style { italic: true })
      ui.text(wording.effects(item).join(", "))
    }
    :treasure(entry) | :expense(entry) => {
      ui.label(entry.note, style: Style { italic: true })
      ui.label("Press - to remove it.", style: styles.muted)
    }
  }

  if mark_on(app.verdicts, pick) is some(problem) {
    wording.Mark { part, reason } = wording.mark(problem, pick)
    opening = part.map(words => "{words} doesn't") else "Doesn't"
    ui.text("{opening} count: it {reason}.", style: styles.bad)
  }
}

fn choice_details(standing: Standing, choice: Choice) {
  ui.label(choice.about, style: Style { italic: true })
  if choice.section.has_ranks {
    most = min(standing.book.levels[standing.level - 1].max_rank, choice.prices.size)
    ui.label("Rank {standing.rank(choice.name)}, of at most {most} at this level")
  } else {
    ui.text(wording.effects(choice).join(", "))
  }

  var needs = List<Run>()
  for need in choice.needs {
    (sign, style) = if is_met(need, standing) { ("✓", styles.good) } else { ("✗", styles.bad) }
    needs.push(Run { text: "{sign} {wording.need(need)}  ", style })
  }

  if not needs.is_empty() { ui.styled_text([Run { text: "Needs  " }] + needs) }
}
