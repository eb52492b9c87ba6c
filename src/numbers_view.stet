// The hero's numbers at the level of the current page, and the dialog that opens one.
import unicode
import extra/term_ui as ui
import extra/tui { Style }
import ./app { App }
import ./number { Number, Part }
import ./review { standing_at }
import ./rulebook { Currency, Level }
import ./standing { Standing }
import ./styles
import ./wording

// A row of the panel. The points come first, and then the stats.
data Figure { name: Text, about: Text, number: Number, style: Style }

fn figure_count(standing: Standing) -> Size { Currency.all.size + standing.book.stats.size }

fn figure(standing: Standing, row: Size) -> Figure {
  if Currency.all.get(row) is some(currency) {
    about = "{standing.spent(currency)} spent + {standing.left(currency)} left = {standing.earned(currency)} earned"
    return Figure {
      name: currency.title,
      about,
      number: standing.ledger(currency),
      style: styles.points,
    }
  }

  stat = standing.book.stats[row - Currency.all.size]
  style = match stat.group {
    :ability => styles.strong
    :derived => styles.accent
    :skill => styles.plain
  }

  Figure { name: stat.name, about: stat.about, number: standing.number(stat), style }
}

pub fn show(edit app: App, level: Level) {
  standing = standing_at(app.book, app.verdicts, level)
  ui.panel("At level {standing.level}", width: :fixed(24), padding: (1, 0), () => {
    app.number_row = ui.list("numbers", figure_count(standing), app.number_row, row => {
      shown = figure(standing, row)
      ui.row(gap: 1, style: shown.style, () => {
        ui.label(shown.name, width: :fill)
        ui.label("{shown.number.total} ")
      })
    })

    if ui.is_pressed(:enter) or ui.is_pressed(:char(' ')) { app.dialog = :parts }
  })
}

pub fn parts_dialog(edit app: App, level: Level) {
  standing = standing_at(app.book, app.verdicts, level)
  opened = figure(standing, app.number_row)
  parts = opened.number.parts
  width = max(parts.map(part => wording.signed(part.amount).size).max() else 0, 6)
  ui.dialog("parts", "{opened.name} at level {standing.level}", width: :fixed(60), () => {
    ui.column(padding: (1, 0), () => {
      ui.text(opened.about, style: Style { italic: true })
      ui.separator()

      // Only the parts scroll, so that the total and the keys stay in view. Each number has a list
      // of its own, which starts at the top.
      list = "parts of {opened.name}"
      ui.scroll_list(
        list,
        parts.size,
        takes_focus: false,
        height: :fit,
        at => part_row(parts[at], width),
      )
      if parts.is_empty() { ui.label("Nothing adds to it yet.", style: styles.muted) }
      ui.separator()
      ui.label(
        "{unicode.pad_start("= {opened.number.total}", width)}  {opened.name}",
        style: styles.strong,
      )
      (first, end) = ui.visible_items(list)
      scrolling: Str = if end - first < parts.size { "PgUp PgDn more parts  " } else { "" }
      ui.label("{scrolling}↑↓ other numbers  Esc close", style: styles.muted, align: :right)
    })

    if ui.is_pressed(:up) and app.number_row > 0 { app.number_row -= 1 }
    if ui.is_pressed(:down) and app.number_row + 1 < figure_count(standing) { app.number_row += 1 }
    if ui.is_pressed(:escape) or ui.is_pressed(:enter) or ui.is_pressed(:char(' ')) {
      app.dialog = none
    }
  })
}

fn part_row(part: Part, width: Int) {
  amount = wording.signed(part.amount)
  source = if part.kind is some(kind) { "{part.source} ({kind})" } else { part.source }
  if part.counts {
    ui.text("{amount.pad_start(width)}  {source}")
  } else {
    ui.text("{"({amount})".pad_start(width + 1)} {source} doesn't stack", style: styles.muted)
  }
}
