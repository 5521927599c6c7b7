// Stops long work once the run has been canceled, by a signal or by a failure on another core.
import io
import tasks

// A signal is noticed only at a wait, so long work has to call this often. Otherwise the run would
// be killed with its files unfinished.
pub fn stop_if_canceled() fails io.Error {
  if not tasks.yield_now() { fail canceled() }
}

// It's an io.Error so that it can end the saving of a file. The user never sees it, since the run
// ends with the signal or the failure that caused it.
pub fn canceled() -> io.Error { io.error(".", :canceled) }
