// Lets Ctrl-C stop long work. A signal only arrives at a wait, and a file's reads and writes aren't
// waits.
import tasks

// The task was canceled, as it is by Ctrl-C.
pub data Interrupted {}

pub fn stop_if_canceled() {
  if not tasks.yield_now() { fail Interrupted {} }
}
