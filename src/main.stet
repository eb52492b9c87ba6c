// hero [FILE] [--rules RULEBOOK] [--print]
//
// Builds a hero for a tabletop game, a page at a time, and at the end saves it and prints the
// sheet.
import cli
import io
import screen_io { ScreenIo }
import sockets
import system { Stdout }
import tasks
import terminal
import unix
import extra/term_ui as ui
import ./app { App }
import ./hero { Hero }
import ./hero_file { HeroFile }
import ./rulebook { Rulebook }
import ./rulebook_file
import ./sheet { sheet }
import ./stopping { Held }
import ./styles
import ./view

// Nothing writes a file without going through the checks in `save`, unless its name is free.
claim never uses files except [files.read, HeroFile.save, io.save_new]

// Builds a hero for a tabletop game, and prints the character sheet. With no FILE, quitting saves
// the hero in the current folder, in a new file named after them.
data Options {
  file: cli.File?,   // keep the hero in FILE, and carry on from it if it's there
  rules: cli.File?,  // use this rulebook in place of Lantern Coast
  print: Bool,       // only print the sheet of the hero in FILE
} where not print or file is not none, "--print needs a FILE"

Options is cli.Cli { file as "FILE", rules as "--rules RULEBOOK" }

// How long a run has to save after SIGTERM, SIGHUP or SIGQUIT, in case its disk has hung.
const time_to_save = 1m

// How long the terminal has to take the last output, after a signal such as SIGTERM.
const time_to_print = 5s
const save_interval = 250ms

type Failure { message: Text }
type State { app: App, file: HeroFile?, has_own_rules: Bool, save_problem: Text? = none }

// How the screen was left.
data Outcome {
  ending: ui.Ending,
  signal: unix.SignalKind?,  // A signal to stop, even if it came when the run was already ending.
  was_stopped: Bool,         // That signal is what ended the run.
  held: List<u8>,            // What has yet to be printed, after a signal, to put the screen back.
  saved_as: Text?,           // The name of the file that was made, if one was.
}

fn report(problem: Str) -> u8 { io.report(1, "hero: {system.unquoted_line(problem)}") }

fn read_rulebook(path: Path?) -> Rulebook {
  named = path else return rulebook_file.built_in()
  source = io.read(named) catch e { fail Failure { message: "can't read the rulebook: {e}" } }
  rulebook_file.parse(source) catch e {
    fail Failure { message: "the rulebook isn't valid: {e.reason}" }
  }
}

fn open_hero(path: Path, book: Rulebook) -> HeroFile? {
  HeroFile.open(path, book) catch e { fail Failure { message: "can't open the hero: {e.reason}" } }
}

fn State.has_unsaved_changes(self) -> Bool { @file is some(file) and file.is_behind(@app.hero) }

fn State.save(edit self) {
  claim if old @file is not none { HeroFile.save called }

  edit file = @file else return
  @save_problem = none
  file.save(@app.book, @app.hero) catch e { @save_problem = e.reason }
}

fn State.save_last(edit self) {
  // It's only skipped if there's no need for it.
  claim if old @file is not none {
    HeroFile.save called or HeroFile.needs_last_save returned false
  }

  if @file is some(file) and file.needs_last_save(@app.hero) { @save() }
}

// Returns the name of the file that was made, if one was.
fn State.save_in_new_file(edit self) -> Text? {
  // A hero that has changed at all is either saved, or has a reason why not.
  claim if @app.hero != Hero.new() { result is not none or @save_problem is not none }
  claim if result is some(name) { hero_file.save_new(@app.book, @app.hero) returned name }
  claim if @app.hero == Hero.new() { hero_file.save_new never called }

  if @app.hero == Hero.new() { return none }
  hero_file.save_new(@app.book, @app.hero) catch e {
    @save_problem = e.reason
    none
  }
}

// A save that fails is tried again, and its reason stays on the screen until one works.
fn show(edit state: State) {
  // No timer runs while Ctrl-Z has the program suspended.
  ui.intercept_keys(event => {
    if event is :key(:char('z'), :ctrl) and state.has_unsaved_changes() { state.save() }
    false
  })

  view.show(edit state.app)
  if state.has_unsaved_changes() and ui.every("save", save_interval) { state.save() }
  if state.save_problem is some(reason) { ui.label(" Not saved: {reason}", style: styles.bad) }
}

fn run_view(edit state: State, screen: terminal.Screen) -> ui.Ending {
  with ScreenIo = screen.io(), ScreenIo = stopping.CancelableScreen {} {
    ui.run(edit state, (edit draft, edit provider) => with ui.View = edit provider {
      show(edit draft)
    })
  }
}

// Takes over the terminal, runs the view until it ends, saves, and then gives the terminal back.
fn run_on_screen(edit state: State, has_file: Bool) -> Outcome {
  claim if has_file { hero_file.save_new never called }
  claim if succeeds and result.saved_as is some(name) { hero_file.save_new returned name }

  heeded = stopping.heeded_signals()
  var saved_as: Text? = none, stopped_by: unix.SignalKind? = none, signal: unix.SignalKind? = none
  with Held = stopping.HeldOutput {},
      Stdout = stopping.HoldingStdout {},
      Signals = stopping.WithoutSigint {} {
    (ending, strongest) = terminal.full_screen(
      time_to_save,
      screen => sockets.receive_signals(heeded, signals => {
        (view_ending, first) = tasks.race(() => run_view(edit state, screen), () => signals.next())
        tasks.uncanceled(forever, () => {
          // A signal may cancel the wait for itself.
          stopped_by = first else signals.next(wait: 0s)
          if has_file { state.save_last() } else { saved_as = state.save_in_new_file() }

          // A frozen terminal is waited for until a signal comes.
          signal = stopped_by else tasks.race(stopping.wait_for_terminal, () => signals.next()).1
          if signal is not none { Held.start() }
        })

        view_ending
      }),
    ) catch e {
      fail Failure { message: "can't use the terminal: {e}" }
    }

    // A terminal that's closed can end the view before its signal has come.
    was_stopped = stopped_by is not none or (ending is :interrupted and strongest is some(:hup))
    Outcome { ending, was_stopped, signal: signal else strongest, held: Held.bytes(), saved_as }
  }
}

// Unlike `io.print_error`, the log gives up on a frozen terminal once a signal has come.
fn say_saved_as(name: Text, has_own_rules: Bool) {
  also: Str = if has_own_rules { " and the same --rules" } else { "" }
  Log.line(system.unquoted_line("Saved as {name}. Give that file{also} to carry on."))
}

// Prints what's due once the screen has been left, and returns the exit code.
fn State.sign_off(self, outcome: Outcome) -> u8 {
  claim before say_saved_as(name, _) { outcome.saved_as == name }

  is_sheet_due = outcome.ending is :quit or @save_problem is not none
  text: Text = if is_sheet_due { "{sheet(@app.book, @app.hero)}\n" } else { "" }
  var is_frozen = false
  if outcome.signal is some(signal) {
    is_frozen = not stopping.print_within(time_to_print, concat([outcome.held, text]))

    // If a signal stopped the program, it exits by that signal once main has returned, unless that
    // would hide that a hero with no file was lost.
    is_lost = @file is none and @save_problem is not none
    if (outcome.was_stopped or is_frozen) and not is_lost { Signals.exit_with_signal(signal) }
  } else {
    Stdout.write(text)
  }

  can_say = not (is_frozen and Terminal.is_terminal(:error))
  if @save_problem is some(reason) {
    if can_say {
      _ = report("can't save the hero, whose choices are on the sheet above: {reason}")
    }

    return 1
  }

  if can_say and outcome.saved_as is some(name) { say_saved_as(name, @has_own_rules) }
  match outcome.ending {
    :quit => 0
    :interrupted => 130  // as a shell reports Ctrl-C
  }
}

fn run_wizard(book: Rulebook, path: Path?, has_own_rules: Bool) -> u8 {
  claim if path is not none { hero_file.save_new never called }

  // The player is only told of a new file once it's been made.
  claim before say_saved_as(name, _) { hero_file.save_new returned name }

  var file: HeroFile? = none
  if path is some(named) { file = open_hero(named, book) else HeroFile.new(named) }
  var state = State { app: App.new(book, file?.hero else Hero.new()), file, has_own_rules }

  // No signal has its usual effect from here on, even between two of these steps.
  sockets.ignore_signals(stopping.signals, () => {
    outcome = run_on_screen(edit state, has_file: path is not none)

    // Now a signal may end the program, but only if printing is held up.
    sockets.until_signal(stopping.signals, time_to_print, () => state.sign_off(outcome)).0
  })
}

fn run(options: Options) -> u8 {
  book = read_rulebook(options.rules?.path())
  if options.print and options.file is some(file) {
    saved = open_hero(file.path(), book)
      else fail Failure { message: "there's no hero in that file yet" }
    Console.print(sheet(book, saved.hero))
    return 0
  }

  run_wizard(book, options.file?.path(), has_own_rules: options.rules is not none)
}

fn main() -> u8 {
  options = cli.read<Options>("hero") catch e { return cli.report(e) }
  run(options) catch failure { report(failure.message) }
}
