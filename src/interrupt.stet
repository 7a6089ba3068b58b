// Lets a signal stop long work, with no temporary folder left behind.
import io
import sockets
import tasks
import unix { SignalKind }

// These come from Ctrl-C, from the shell's `kill` command and from closing the terminal.
const stopping_signals: List<SignalKind> = [:int, :term, :hup]

// After this long, the signal ends the program even if the folder is still there. Work stops far
// sooner, and Stet gives a canceled task no longer than this to clean up.
const time_to_stop = 5s

// The task was canceled, as it is by one of those signals.
pub data Interrupted {}

// A signal only arrives at a wait, and a file's reads and writes aren't waits. So long work has to
// call this as it goes.
pub fn stop_if_canceled() {
  if not tasks.yield_now() { fail Interrupted {} }
}

// Runs the work in a temporary folder, which is removed even if a signal stops the work. The
// program then ends by that signal.
pub fn with_scratch<T: Owned, E>(work: fn(Path) -> T fails E) -> T {
  (done, received) = sockets.until_signal(stopping_signals, time_to_stop, () => {
    io.with_temp_folder(scratch => work(scratch)) catch failure {
      // A call on a file may be the first to notice.
      stop_if_canceled()
      fail failure
    }
  })

  // The signal may have come as the work ended.
  signal = received else return done
  Signals.exit_with_signal(signal)
  fail Interrupted {}
}
