// The dialogs that can be opened from any page.
import extra/term_ui as ui
import ./app { App }
import ./pick { EntryKind }
import ./styles

const keys: List<(Text, Text)> = [
  ("← →", "Turn the page"),
  ("↑ ↓", "Move"),
  ("[ ]", "Go to the previous or next section of the page"),
  ("+ -", "Take or drop a choice, or one rank"),
  ("Space", "Tick or untick a choice or a sale, or take a rank"),
  ("t e", "Record treasure or an expense, which - removes"),
  ("Tab", "Go to the numbers, where Enter opens one"),
  ("l x", "Add a level, or remove the last"),
  ("m", "Go to the next marked choice"),
  ("n", "Name the hero"),
  ("u", "Undo"),
  ("q", "Quit, print the sheet and save the hero. With no file"),
  ("", "given, it goes in this folder, named after the hero"),
]

const rules = [
  "A choice can only rely on those above it and on earlier pages.",
  "One marked ! gives nothing and costs nothing until it's legal.",
  "Only the largest bonus of each kind counts.",
  "Points that you don't spend carry over to the next level.",
]

pub fn help(edit app: App) {
  ui.dialog("help", "Help", width: :fixed(68), () => {
    for (key, action) in keys {
      ui.row(() => {
        ui.label(key, style: styles.accent, width: :fixed(8))
        ui.label(action)
      })
    }

    ui.separator()
    for rule in rules { ui.text(rule) }
    ui.label("Esc close", style: styles.muted, align: :right)
    if ui.is_pressed(:escape) or ui.is_pressed(:enter) or ui.is_pressed(:char('?')) {
      app.dialog = none
    }
  })
}

pub fn name(edit app: App) {
  ui.dialog("name", "What's your hero called?", () => {
    if ui.text_input("typed name", edit app.typed_name) { app.accept_name() }
    ui.label("Enter accept  Esc cancel", style: styles.muted, align: :right)
    if ui.is_pressed(:escape) { app.dialog = none }
  })
}

pub fn entry(edit app: App, kind: EntryKind) {
  ui.dialog("entry", "Record {kind.noun}", () => {
    if field("Coins", edit app.typed_coins) and app.accept_coins() is not none { ui.focus("Note") }
    if field("Note", edit app.typed_note) {
      if app.accept_coins() is some(coins) {
        app.accept_entry(kind, coins)
      } else {
        ui.focus("Coins")
      }
    }

    ui.label("Enter accept  Tab other field  Esc cancel", style: styles.muted, align: :right)
    if ui.is_pressed(:escape) { app.dialog = none }
  })
}

// Returns true when Enter is pressed in the field.
fn field(title: Str, edit typed: Text) -> Bool {
  var is_entered = false
  ui.row(() => {
    ui.label(title, style: styles.accent, width: :fixed(7))
    is_entered = ui.text_input(title, edit typed)
  })

  is_entered
}

pub fn remove_level(edit app: App) {
  level = app.hero.level
  ui.dialog("remove", "Remove level {level}?", () => {
    count = app.hero.picks.count(pick => pick.level == level)
    ui.text("You'll lose {count.with_noun("choice", "choices")} made on its page.")
    ui.label("y remove  n keep", style: styles.muted, align: :right)
    if ui.is_pressed(:char('n')) or ui.is_pressed(:escape) { app.dialog = none }
    if ui.is_pressed(:char('y')) {
      app.dialog = none
      app.remove_level()
    }
  })
}
