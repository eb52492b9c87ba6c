// Runs the wizard on the full screen, and ends the run without losing the hero.
//
// These are the steps, with what a signal to stop does during each:
// 1. Play, until q or Ctrl-C, which is only a key here. A signal stops the view.
// 2. Save. A signal waits in the queue.
// 3. Wait until the terminal takes output. Any signal so far, or a new one, ends the wait.
// 4. Put the screen back. If a signal has come, that output is kept for the next step, since the
//    terminal may be frozen. A new signal interrupts nothing.
// 5. Print the sheet, say how the save went, and exit. If a signal has come, the terminal has
//    `time_to_print` to take the output. A new signal only ends the program if printing is held up.
//
// Four layers catch the signals:
// - `ignore_signals`, around all the steps, drops those that no other layer takes. So none has its
//   usual effect, even between two steps.
// - `full_screen`, around 1 to 4, takes all but SIGINT. It cancels the view, and ends the program
//   if it's still in those steps after `time_to_save`.
// - `receive_signals`, around 1 to 3, has the queue from which those steps learn of a signal.
// - `until_signal`, around 5, ends the program if it's still there after `time_to_print`.
import io
import screen_io { ScreenIo }
import sockets { SignalQueue }
import system { Stdout }
import tasks
import terminal
import unix { SignalKind }
import extra/term_ui as ui
import ./hero_file
import ./saving { LastSave, Wizard }
import ./stopping { Backlog }

// This is long, because it's only there in case the disk has hung.
const time_to_save = 1m
const time_to_print = 5s

// How the player left.
data Departure {
  ending: ui.Ending,
  signal: SignalKind?,  // A signal to stop, even if it came when the run was already ending.
  was_stopped: Bool,    // That signal is what ended the run.
}

// What the steps on the full screen leave for the last one.
data Aftermath {
  departure: Departure,
  last_save: LastSave,
  backlog: List<u8>,  // What has yet to be printed, after a signal, to put the screen back.
}

// Returns the exit code, and fails if there's no terminal to take over.
pub fn run_to_the_end(take wizard: Wizard, has_own_rules: Bool) -> u8 {
  sockets.ignore_signals(stopping.signals, () => {
    aftermath = play_and_save(edit wizard)
    sockets.until_signal(stopping.signals, time_to_print, () => {
      sign_off(wizard, aftermath, has_own_rules)
    }).0
  })
}

// Steps 1 to 4.
fn play_and_save(edit wizard: Wizard) -> Aftermath {
  claim if old wizard is :with_file(_) { hero_file.save_new never called }
  claim if succeeds and result.last_save is :saved_as(name) { hero_file.save_new returned name }

  heeded = stopping.heeded_signals()
  var last_save: LastSave = :nothing_to_say  // `full_screen` can't return a value that has a Text.
  with Backlog = stopping.Buffer {},
      Stdout = stopping.DivertedStdout {},
      Signals = stopping.WithoutSigint {} {
    (departure, signal) = terminal.full_screen(time_to_save, screen => {
      sockets.receive_signals(heeded, queue => {
        played = play(edit wizard, screen, queue)
        tasks.uncanceled(forever, () => {
          last_save = wizard.save_last()
          wait_to_leave_screen(played, queue)
        })
      })
    })

    Aftermath { departure: departure.joined_by(signal), last_save, backlog: Backlog.bytes() }
  }
}

// Step 1.
fn play(edit wizard: Wizard, screen: terminal.Screen, queue: SignalQueue) -> Departure {
  (ending, received) = tasks.race(
    () => with ScreenIo = screen.io(), ScreenIo = stopping.CancelableScreen {} { wizard.run() },
    () => queue.next(),
  )

  // A signal may cancel the wait for itself.
  signal = received else tasks.uncanceled(forever, () => queue.next(wait: 0s))
  Departure { ending, signal, was_stopped: signal is not none }
}

// Step 3. It returns the departure with the signal that ended the wait, if one did.
fn wait_to_leave_screen(departure: Departure, queue: SignalQueue) -> Departure {
  signal = departure.signal else tasks.race(stopping.wait_for_terminal, () => queue.next()).1
  if signal is not none { Backlog.open() }
  Departure { ..departure, signal }
}

// Adds the signal that `full_screen` caught, which may have come too late for the queue.
fn Departure.joined_by(self, signal: SignalKind?) -> Departure {
  // A terminal that's closed can end the view before its signal has come.
  was_closed = @ending is :interrupted and signal is some(:hup)
  Departure {
    ending: @ending,
    signal: @signal else signal,
    was_stopped: @was_stopped or was_closed,
  }
}

// Step 5. It returns the exit code, which a signal may take the place of.
fn sign_off(wizard: Wizard, aftermath: Aftermath, has_own_rules: Bool) -> u8 {
  claim before say_saved_as(name, _) { aftermath.last_save == :saved_as(name) }

  sheet: Text = if aftermath.is_sheet_due() { "{wizard.sheet()}\n" } else { "" }
  is_frozen = not aftermath.print(sheet)

  // This takes effect once main has returned, and limits how long the last line can be held up.
  if aftermath.fatal_signal(wizard, is_frozen) is some(signal) { Signals.exit_with_signal(signal) }
  if not (is_frozen and Terminal.is_terminal(:error)) {
    match aftermath.last_save {
      :nothing_to_say => {}
      :saved_as(name) => say_saved_as(name, has_own_rules)
      :failed(reason) => say_not_saved(reason)
    }
  }

  aftermath.exit_code()
}

fn Aftermath.is_sheet_due(self) -> Bool { @departure.ending is :quit or @last_save is :failed(_) }

// The signal that the program ends by, if any. It mustn't hide that a hero with no file was lost.
fn Aftermath.fatal_signal(self, wizard: Wizard, is_frozen: Bool) -> SignalKind? {
  is_lost = wizard is :without_file(_) and @last_save is :failed(_)
  if (@departure.was_stopped or is_frozen) and not is_lost { @departure.signal } else { none }
}

fn Aftermath.exit_code(self) -> u8 {
  if @last_save is :failed(_) { return 1 }
  match @departure.ending {
    :quit => 0
    :interrupted => 130  // as a shell reports Ctrl-C
  }
}

// Returns false if it gave up on a frozen terminal, which it only does after a signal.
fn Aftermath.print(self, text: Str) -> Bool {
  if @departure.signal is not none {
    return stopping.print_within(time_to_print, concat([@backlog, text]))
  }

  Stdout.write(text)
  true
}

// Unlike `io.print_error`, the log gives up on a frozen terminal once a signal has come.
fn say_saved_as(name: Text, has_own_rules: Bool) {
  also: Str = if has_own_rules { " and the same --rules" } else { "" }
  Log.line(system.unquoted_line("Saved as {name}. Give that file{also} to carry on."))
}

fn say_not_saved(reason: Str) {
  _ = report("can't save the hero, whose choices are on the sheet above: {reason}")
}

// Says why the run has failed, and returns the exit code for that.
pub fn report(problem: Str) -> u8 { io.report(1, "hero: {system.unquoted_line(problem)}") }
