// The parts that ending.stet uses so that no signal, and no frozen terminal, cuts a save short.
import screen_io { ScreenIo }
import sockets
import system { Stdout }
import tasks
import unix { SignalKind }

pub const signals: List<SignalKind> = [:int, :term, :hup, :quit]

// Leaves out any that the program was started to ignore, which a queue would still catch.
pub fn heeded_signals() -> List<SignalKind> {
  :held(level, caught) = Signals.catch(signals, true, 0) else return signals
  _ = Signals.release(level, false)
  caught
}

// If `terminal.full_screen` catches SIGINT, one that follows any other signal ends the program at
// once. The others are left to it, since it has to see them to end a run that's suspended.
pub data WithoutSigint {}

pub WithoutSigint is Signals {
  forward open_queue, release, received, exit_with_signal

  fn catch(self, these: [SignalKind], mutes: Bool, ms: Int) -> Signals.catch {
    Signals.catch(these.filter(signal => signal != :int), mutes, ms)
  }
}

// A screen that can always be canceled, even if the terminal has stopped taking output.
pub data CancelableScreen {}

pub CancelableScreen is ScreenIo {
  forward size, palette, is_full_screen, hold, release, read, wait_for_resize

  // The usual one waits for the rest of a frame once it has begun.
  fn draw(self, text: Str) -> ScreenIo.draw {
    if Stdout.write_unbuffered(text, 0) is :canceled | :timed_out { :canceled } else { :done }
  }

  // This would block. It only turns off the mouse and the like, as leaving the screen does anyway.
  fn write(self, _text: Str) {}

  fn suspend(self) -> ScreenIo.suspend {
    if wait_for_terminal() { ScreenIo.suspend() } else { :canceled }
  }
}

// Waits until the terminal takes output, and returns false if it's canceled first.
pub fn wait_for_terminal() -> Bool {
  write_all("\x1b[0m")  // This only resets the style.
}

// Prints as much of the text as the terminal takes in time, and says whether that was all of it. No
// signal cancels it.
pub fn print_within(limit: Duration, text: [u8]) -> Bool {
  tasks.uncanceled(limit, () => write_all(text))
}

// A write that fails counts as done, since there's nothing more to wait for.
fn write_all(text: [u8]) -> Bool {
  Stdout.write_unbuffered(text, 0) is not :torn(_) | :canceled | :timed_out
}

// `terminal.full_screen` ends with a write that blocks. This sends that to the `Backlog` instead,
// if that has been opened, so that it can be printed with a time limit.
pub data DivertedStdout {}

pub DivertedStdout is Stdout {
  forward flush, write_unbuffered

  fn write(self, data: [u8]) {
    if not Backlog.add_if_open(data) { Stdout.write(data) }
  }
}

// The output that has yet to be printed. It can't be a field of `DivertedStdout`, since a value
// that's shared can't wait, as `write_unbuffered` does.
pub shared port Backlog = Buffer { open, add_if_open, bytes }

pub data Buffer { is_open: Bool = false, contents: List<u8> = [] }

pub fn Buffer.open(edit self) { @is_open = true }

pub fn Buffer.add_if_open(edit self, data: [u8]) -> Bool {
  if @is_open { @contents.extend(data) }
  @is_open
}

pub fn Buffer.bytes(self) -> List<u8> { @contents }
