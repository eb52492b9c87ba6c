// What lets a run on the full screen finish saving, however it's asked to stop.
import sockets
import unix { SignalKind }

pub const signals: List<SignalKind> = [:int, :term, :hup, :quit]

// Leaves out any that the program was started to ignore, which a queue would still catch.
pub fn heeded_signals() -> List<SignalKind> {
  :held(level, caught) = Signals.catch(signals, true, 0) else return signals
  _ = Signals.release(level, false)
  caught
}

// If `terminal.full_screen` catches SIGINT, one that follows any other signal ends the program at
// once. The others are left to it, since it has to see them to end a run that's suspended.
pub data WithoutSigint {}

pub WithoutSigint is Signals {
  forward open_queue, release, received, exit_with_signal

  fn catch(self, these: [SignalKind], mutes: Bool, ms: Int) -> Signals.catch {
    Signals.catch(these.filter(signal => signal != :int), mutes, ms)
  }
}
