// The frame around every page, and the keys that work on all of them.
import extra/term_ui as ui
import extra/tui { Run, Style }
import ./app { App, marked }
import ./choices_view
import ./dialogs
import ./numbers_view
import ./page { Page, page_of, pages }
import ./pick { EntryKind }
import ./rulebook { Level }
import ./sheet { sheet }
import ./styles
import ./wording

// This runs several times for each key, so the state only changes inside a handler.
pub fn show(edit app: App) {
  ui.intercept_keys(_ => {
    app.notice = :quiet
    false
  })

  header(app)
  page_tabs(app)
  if app.page.level() is some(level) { level_page(edit app, level) } else { sheet_page(app) }
  status_line(app)

  if ui.is_pressed(:left) { app.turn_page(-1) }
  if ui.is_pressed(:right) { app.turn_page(1) }
  for (key, step) in [('[', -1), (']', 1)] {
    if ui.is_pressed(:char(key)) {
      app.turn_section(step)
      ui.focus("choices")
    }
  }

  if ui.is_pressed(:char('l')) { app.add_level() }
  if ui.is_pressed(:char('x')) { app.ask_to_remove_level() }
  if ui.is_pressed(:char('m')) {
    app.go_to_next_mark()
    ui.focus("choices")
  }

  for (key, kind) in [('t', EntryKind.treasure), ('e', EntryKind.expense)] {
    if ui.is_pressed(:char(key)) {
      app.ask_for_entry(kind)
      ui.focus("choices")
    }
  }

  if ui.is_pressed(:char('n')) { app.ask_for_name() }
  if ui.is_pressed(:char('u')) { app.undo() }
  if ui.is_pressed(:char('?')) { app.dialog = :help }
  if ui.is_pressed(:char('q')) { ui.quit() }
  match app.dialog {
    some(:remove_level) => dialogs.remove_level(edit app)
    some(:name) => dialogs.name(edit app)
    some(:entry(kind)) => dialogs.entry(edit app, kind)
    some(:help) => dialogs.help(edit app)
    some(:parts) | none => {}  // The page draws a number's parts.
  }
}

fn header(app: App) {
  ui.row(gap: 2, padding: (1, 0), () => {
    ui.label(
      "{wording.name(app.hero)}, {wording.career(app.hero)}",
      style: styles.strong,
      width: :fill,
    )
    marks = marked(app.verdicts).size
    if marks > 0 { ui.label("! {marks} marked (m)", style: styles.bad) }
    ui.label(app.book.title, style: styles.accent)
  })
}

fn page_tabs(app: App) {
  marked_pages = marked(app.verdicts).filter_map(page_of)
  var runs = List<Run>(), width = 0, current_end = 0
  for page in pages(app.hero.level) {
    has_mark = marked_pages.has(page)
    text = " {short_title(page)}{if has_mark { "!" } else { " " }}"
    style = if has_mark { styles.bad } else { styles.plain }
    runs.push(Run { text, style: Style { ..style, reverse: page == app.page } })
    width += text.size
    if page == app.page { current_end = width }
  }

  // If the tabs don't all fit, they scroll to keep the current one in view.
  ui.with_size(height: :fixed(1), (columns, _) => {
    ui.styled_text(runs, wraps: false, first_column: max(current_end + 1 - columns, 0))
  })
}

fn short_title(page: Page) -> Text {
  if page is :later_level(level) { "L{level}" } else { page.title() }
}

fn level_page(edit app: App, level: Level) {
  ui.row(height: :fill, () => {
    choices_view.show(edit app)
    numbers_view.show(edit app, level)
  })

  if app.dialog is some(:parts) { numbers_view.parts_dialog(edit app, level) }
}

fn sheet_page(app: App) {
  text = sheet(app.book, app.hero)
  lines = text.lines()
  ui.panel("Your sheet, which is printed when you quit", height: :fill, padding: (1, 0), () => {
    ui.scroll_list("sheet", lines.size, index => ui.label(lines[index]))
  })
}

fn status_line(app: App) {
  ui.column(padding: (1, 0), () => match app.notice {
    :quiet => ui.label(key_hints(app), style: styles.muted)
    :info(text) => ui.label(text, style: styles.good)
    :warning(text) => ui.label(text, style: styles.bad)
  })
}

fn key_hints(app: App) -> Text {
  if app.page is :sheet {
    return "←→ page  ↑↓ scroll  l level up  n name  ? help  q quit"
  }

  if ui.has_focus("numbers") {
    return "←→ page  Enter show its parts  Tab choices  ? help  q quit"
  }

  "←→ page  + take  - drop  Tab numbers  l level up  n name  ? help  q quit"
}
