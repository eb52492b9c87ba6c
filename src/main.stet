// hero [FILE] [--rules RULEBOOK] [--print]
//
// Builds a hero for a tabletop game, a page at a time, and at the end saves it and prints the
// sheet.
import cli
import io
import screen_io { ScreenIo }
import sockets
import system { Stdout }
import tasks
import terminal
import unix
import extra/term_ui as ui
import ./hero_file { HeroFile }
import ./rulebook { Rulebook }
import ./rulebook_file
import ./saving { LastSave, Wizard }
import ./sheet { sheet }
import ./stopping { Held }

// Nothing writes a file without going through the checks in `save`, unless its name is free.
claim never uses files except [files.read, HeroFile.save, io.save_new]

// Builds a hero for a tabletop game, and prints the character sheet. With no FILE, quitting saves
// the hero in the current folder, in a new file named after them.
data Options {
  file: cli.File?,   // keep the hero in FILE, and carry on from it if it's there
  rules: cli.File?,  // use this rulebook in place of Lantern Coast
  print: Bool,       // only print the sheet of the hero in FILE
} where not print or file is not none, "--print needs a FILE"

Options is cli.Cli { file as "FILE", rules as "--rules RULEBOOK" }

// How long a run has to save after SIGTERM, SIGHUP or SIGQUIT, in case its disk has hung.
const time_to_save = 1m

// How long the terminal has to take the last output, after a signal such as SIGTERM.
const time_to_print = 5s

type Failure { message: Text }

// How the screen was left.
data Outcome {
  ending: ui.Ending,
  signal: unix.SignalKind?,  // A signal to stop, even if it came when the run was already ending.
  was_stopped: Bool,         // That signal is what ended the run.
  held: List<u8>,            // What has yet to be printed, after a signal, to put the screen back.
  last_save: LastSave,
}

fn report(problem: Str) -> u8 { io.report(1, "hero: {system.unquoted_line(problem)}") }

fn read_rulebook(path: Path?) -> Rulebook {
  named = path else return rulebook_file.built_in()
  source = io.read(named) catch e { fail Failure { message: "can't read the rulebook: {e}" } }
  rulebook_file.parse(source) catch e {
    fail Failure { message: "the rulebook isn't valid: {e.reason}" }
  }
}

fn open_hero(path: Path, book: Rulebook) -> HeroFile? {
  HeroFile.open(path, book) catch e { fail Failure { message: "can't open the hero: {e.reason}" } }
}

fn run_view(edit wizard: Wizard, screen: terminal.Screen) -> ui.Ending {
  with ScreenIo = screen.io(), ScreenIo = stopping.CancelableScreen {} { wizard.run() }
}

// Takes over the terminal, runs the view until it ends, saves, and then gives the terminal back.
fn run_on_screen(edit wizard: Wizard) -> Outcome {
  claim if old wizard is :with_file(_) { hero_file.save_new never called }
  claim if succeeds and result.last_save is :saved_as(name) { hero_file.save_new returned name }

  heeded = stopping.heeded_signals()
  var last_save: LastSave = :nothing_to_say
  var stopped_by: unix.SignalKind? = none, signal: unix.SignalKind? = none
  with Held = stopping.HeldOutput {},
      Stdout = stopping.HoldingStdout {},
      Signals = stopping.WithoutSigint {} {
    (ending, strongest) = terminal.full_screen(
      time_to_save,
      screen => sockets.receive_signals(heeded, signals => {
        (view_ending, first) = tasks.race(() => run_view(edit wizard, screen), () => signals.next())
        tasks.uncanceled(forever, () => {
          // A signal may cancel the wait for itself.
          stopped_by = first else signals.next(wait: 0s)
          last_save = wizard.save_last()

          // A frozen terminal is waited for until a signal comes.
          signal = stopped_by else tasks.race(stopping.wait_for_terminal, () => signals.next()).1
          if signal is not none { Held.start() }
        })

        view_ending
      }),
    ) catch e {
      fail Failure { message: "can't use the terminal: {e}" }
    }

    // A terminal that's closed can end the view before its signal has come.
    was_stopped = stopped_by is not none or (ending is :interrupted and strongest is some(:hup))
    Outcome { ending, was_stopped, signal: signal else strongest, held: Held.bytes(), last_save }
  }
}

// Unlike `io.print_error`, the log gives up on a frozen terminal once a signal has come.
fn say_saved_as(name: Text, has_own_rules: Bool) {
  also: Str = if has_own_rules { " and the same --rules" } else { "" }
  Log.line(system.unquoted_line("Saved as {name}. Give that file{also} to carry on."))
}

// Prints what's due once the screen has been left, and returns the exit code.
fn sign_off(wizard: Wizard, outcome: Outcome, has_own_rules: Bool) -> u8 {
  claim before say_saved_as(name, _) { outcome.last_save == :saved_as(name) }

  is_sheet_due = outcome.ending is :quit or outcome.last_save is :failed(_)
  text: Text = if is_sheet_due { "{wizard.sheet()}\n" } else { "" }
  var is_frozen = false
  if outcome.signal is some(signal) {
    is_frozen = not stopping.print_within(time_to_print, concat([outcome.held, text]))

    // If a signal stopped the program, it exits by that signal once main has returned, unless that
    // would hide that a hero with no file was lost.
    is_lost = wizard is :without_file(_) and outcome.last_save is :failed(_)
    if (outcome.was_stopped or is_frozen) and not is_lost { Signals.exit_with_signal(signal) }
  } else {
    Stdout.write(text)
  }

  can_say = not (is_frozen and Terminal.is_terminal(:error))
  if outcome.last_save is :failed(reason) {
    if can_say {
      _ = report("can't save the hero, whose choices are on the sheet above: {reason}")
    }

    return 1
  }

  if can_say and outcome.last_save is :saved_as(name) { say_saved_as(name, has_own_rules) }
  match outcome.ending {
    :quit => 0
    :interrupted => 130  // as a shell reports Ctrl-C
  }
}

fn run_wizard(book: Rulebook, path: Path?, has_own_rules: Bool) -> u8 {
  claim if path is not none { hero_file.save_new never called }

  // The player is only told of a new file once it's been made.
  claim before say_saved_as(name, _) { hero_file.save_new returned name }

  var file: HeroFile? = none
  if path is some(named) { file = open_hero(named, book) else HeroFile.new(named) }
  var wizard = Wizard.new(book, file)

  // No signal has its usual effect from here on, even between two of these steps.
  sockets.ignore_signals(stopping.signals, () => {
    outcome = run_on_screen(edit wizard)

    // Now a signal may end the program, but only if printing is held up.
    sockets.until_signal(
      stopping.signals,
      time_to_print,
      () => sign_off(wizard, outcome, has_own_rules),
    ).0
  })
}

fn run(options: Options) -> u8 {
  book = read_rulebook(options.rules?.path())
  if options.print and options.file is some(file) {
    saved = open_hero(file.path(), book)
      else fail Failure { message: "there's no hero in that file yet" }
    Console.print(sheet(book, saved.hero))
    return 0
  }

  run_wizard(book, options.file?.path(), has_own_rules: options.rules is not none)
}

fn main() -> u8 {
  options = cli.read<Options>("hero") catch e { return cli.report(e) }
  run(options) catch failure { report(failure.message) }
}
