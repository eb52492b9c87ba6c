// What the screen shows, and what each key does.
import extra/term_ui as ui
import ./rulebook { Rulebook }

pub fn show(book: Rulebook) {
  ui.panel(book.title, height: :fill, () => {
    for choice in book.choices {
      if choice.section is :background { ui.label("{choice.name}: {choice.about}") }
    }
  })

  if ui.is_pressed(:char('q'), help: "quit") { ui.quit() }
  ui.key_help()
}
