// What the end of a command means, for a check or for a notifier.
import exec
import logging
import ./commands { StartError }
import ./launcher { Failure }
import ./verdicts { Ending, Group }

// `failure` is why the launcher never turned into the check, if it didn't. `status` is then the
// launcher's own.
pub fn of_check(
  status: exec.ExitStatus,
  failure: Failure?,
  duration: Duration,
  limit: Duration,
) -> Ending {
  claim if failure is none { result == of_command(status, duration, limit) }

  // The launcher's exit code is never taken for the check's, and a shortage is never a crash.
  claim if failure is not none { result is not :exited(_) }
  claim if failure is some(:shortage(_)) { result is :interrupted }

  seen = of_command(status, duration, limit)
  match failure {
    none => seen
    some(:shortage(_)) => :interrupted
    some(:not_started(reason)) => if seen is :timed_out { seen } else { :not_started(reason) }
  }
}

pub fn of_command(status: exec.ExitStatus, duration: Duration, limit: Duration) -> Ending {
  // Only a command that ended by itself, and in time, has an exit code. One that exits with 0 when
  // it's told to stop hasn't passed.
  claim every code: Int {
    (result == :exited(code)) == (status == :exited(code) and duration <= limit)
  }

  // Only a command that ran past its limit has timed out, so that no crash is rerun as a hang.
  claim (result is :timed_out)
    == (status is :timed_out or (status is :exited(_) and duration > limit))

  match status {
    // If the runner was held up, as by a slow disk, a command may outlast its limit unnoticed.
    :exited(code) => if duration <= limit { :exited(code) } else { :timed_out }
    :killed(signal) => :killed_by_signal(signal)
    :not_runnable => :not_started("{StartError.not_a_program}")
    :failed(reason) => :not_started("{StartError.refused(reason)}")
    :timed_out => :timed_out
    :needs_terminal => :needed_terminal
    :canceled => :interrupted
    :too_large => panic("no command is stopped for the size of its output")
  }
}

// An orphan is a process that's still running, though the group was reported to have ended.
pub fn group_of(run: exec.RunResult, may_have_orphan: Bool) -> Group {
  claim (result is :still_running) == (may_have_orphan or run.stop_result == :timed_out)

  if may_have_orphan { return :still_running }
  match run.stop_result {
    some(:timed_out) => :still_running
    some(:exited(_) | :killed(_) | :gone) => :killed

    // A command that ended by itself is incomplete if it left processes behind to be killed.
    none => if run.status is :exited(_) | :killed(_) and not run.complete {
      :killed
    } else {
      :exited
    }
  }
}

// Logs a group that had to be killed. The fields say whose it was.
pub fn log_group(group: Group, fields: [(LogLine, LogLine)]) {
  match group {
    :exited => {}
    :killed => logging.warn("killed a process group", fields)
    :still_running => logging.error("a process group is still running after SIGKILL", fields)
  }
}
