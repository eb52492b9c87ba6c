// When a hero is saved: as it changes if it was given a file, and once more when the run ends.
import extra/term_ui as ui
import ./app { App }
import ./hero { Hero }
import ./hero_file { HeroFile }
import ./rulebook { Rulebook }
import ./sheet { sheet }
import ./styles
import ./view

const save_interval = 250ms

pub type Wizard = without_file(App) | with_file(Autosaver)

// An app, and the file that follows its hero. `problem` is why the latest save failed, if it did.
pub type Autosaver { app: App, file: HeroFile, problem: Text? = none }

// What came of the save at the end of a run.
pub type LastSave = nothing_to_say | saved_as(name: Text) | failed(reason: Text)

pub fn Wizard.new(take book: Rulebook, take file: HeroFile?) -> Wizard {
  given = file else return :without_file(App.new(book, Hero.new()))
  :with_file(Autosaver { app: App.new(book, given.hero), file: given })
}

// Runs the view until it quits or is interrupted.
pub fn Wizard.run(edit self) -> ui.Ending {
  match edit self {
    :without_file(app) => ui.run(edit app, (edit draft, edit provider) => {
      with ui.View = edit provider { view.show(edit draft) }
    })
    :with_file(saver) => ui.run(edit saver, (edit draft, edit provider) => {
      with ui.View = edit provider { draft.show() }
    })
  }
}

pub fn Wizard.save_last(edit self) -> LastSave {
  match edit self {
    :without_file(app) => save_in_new_file(app)
    :with_file(saver) => saver.save_last()
  }
}

pub fn Wizard.sheet(self) -> Text {
  match self {
    :without_file(app) | :with_file(Autosaver { app, .. }) => sheet(app.book, app.hero)
  }
}

// A save that fails is tried again, and its reason stays on the screen until one works.
fn Autosaver.show(edit self) {
  // No timer runs while Ctrl-Z has the program suspended.
  ui.intercept_keys(event => {
    if event is :key(:char('z'), :ctrl) and @has_unsaved_changes() { @save() }
    false
  })

  view.show(edit @app)
  if @has_unsaved_changes() and ui.every("save", save_interval) { @save() }
  if @problem is some(reason) { ui.label(" Not saved: {reason}", style: styles.bad) }
}

fn Autosaver.has_unsaved_changes(self) -> Bool { @file.is_behind(@app.hero) }

fn Autosaver.save(edit self) {
  claim HeroFile.save called

  @problem = none
  @file.save(@app.book, @app.hero) catch e { @problem = e.reason }
}

fn Autosaver.save_last(edit self) -> LastSave {
  // It's only skipped if there's no need for it.
  claim HeroFile.save called or HeroFile.needs_last_save returned false

  if @file.needs_last_save(@app.hero) { @save() }
  if @problem is some(reason) { :failed(reason) } else { :nothing_to_say }
}

fn save_in_new_file(app: App) -> LastSave {
  // A hero that has changed at all is either saved, or has a reason why not.
  claim if app.hero != Hero.new() { result is :saved_as(_) | :failed(_) }
  claim if result is :saved_as(name) { hero_file.save_new(app.book, app.hero) returned name }
  claim if app.hero == Hero.new() { hero_file.save_new never called }

  if app.hero == Hero.new() { return :nothing_to_say }
  name = hero_file.save_new(app.book, app.hero) catch e { return :failed(e.reason) }
  :saved_as(name)
}
