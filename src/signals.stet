// The signals that stop a build.
import io
import sockets
import unix { SignalKind }

const stop_signals: List<SignalKind> = [:int, :term, :hup]

// A signal only cancels the work at some later wait. This can tell at once.
pub type Listener { level: Int }

// Whether a signal was sent at any time before this call.
pub fn Listener.has_heard(self) -> Bool { Signals.received(@level, 0) is not :quiet }

// Cancels `work` at a signal, and gives it `grace` to finish. The program then ends by that signal.
pub fn until_stopped(grace: Duration, work: fn(Listener) -> u8) -> u8 {
  (exit_code, received) = sockets.until_signal(stop_signals, grace, () => listen(grace, work))
  if received is some(signal) { Signals.exit_with_signal(signal) }
  exit_code
}

// A queue from sockets.receive_signals would also hear the signals that were ignored at startup.
fn listen(grace: Duration, work: fn(Listener) -> u8) -> u8 {
  :held(level, _) = Signals.catch(stop_signals, false, grace.ms())
    else return io.report(2, "rebuild: signals can't be caught")
  exit_code = work(Listener { level })
  _ = Signals.release(level, false)
  exit_code
}
