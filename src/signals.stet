// Stops a run at SIGINT, SIGTERM or SIGHUP.
import sockets
import ./log_queue

// After a signal, this is long enough to kill every group and wait for it.
const time_to_stop = 20s

// After that, this is how long the log's reader has to take the last lines.
const time_to_read_log = 5s

// Work fails with this once it sees that it has been canceled.
pub data Interrupted {}

pub Interrupted is Shown {
  fn text(self) -> LogLine { "the run was stopped" }
}

// Returns the exit code of `work`, once the log has been written. A signal cancels the work, and
// the runner then ends by that signal.
pub fn run_until_signal(work: fn() -> u8) -> u8 {
  (exit_code, received) = sockets.until_signal([:int, :term, :hup], time_to_stop, () => {
    code = work()
    log_queue.flush()
    code
  })

  if received is some(signal) {
    log_queue.flush(time_to_read_log)
    Signals.exit_with_signal(signal)
  }

  exit_code
}
