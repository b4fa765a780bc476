// What the end of a command means, for a check or for a notifier.
import exec
import logging
import ./commands { StartError }
import ./verdicts { Attempt, Ending, Group }

pub fn attempt_of(run: exec.RunResult, duration: Duration, limit: Duration) -> Attempt {
  // Only a command that ended by itself, and in time, has an exit code. One that exits with 0 when
  // it's told to stop hasn't passed.
  claim every code: Int {
    (result.ending == :exited(code)) == (run.status == :exited(code) and duration <= limit)
  }

  // Only a command that ran past its limit has timed out, so that no crash is rerun as a hang.
  claim (result.ending is :timed_out)
    == (run.status is :timed_out or (run.status is :exited(_) and duration > limit))

  claim (result.group is :still_running) == (run.stop_result == :timed_out)

  ending: Ending = match run.status {
    // If the runner was held up, as by a slow disk, a command may outlast its limit unnoticed.
    :exited(code) => if duration <= limit { :exited(code) } else { :timed_out }
    :killed(signal) => :killed_by_signal(signal)
    :not_runnable => :not_started("{StartError.not_a_program}")
    :failed(reason) => :not_started("{StartError.refused(reason)}")
    :timed_out => :timed_out
    :needs_terminal => :needed_terminal
    :canceled => :interrupted
    :too_large => panic("no command is stopped for the size of its output")
  }

  Attempt { ending, group: group_of(run), duration }
}

fn group_of(run: exec.RunResult) -> Group {
  match run.stop_result {
    some(:timed_out) => :still_running
    some(:exited(_) | :killed(_) | :gone) => :killed

    // A command that ended by itself is incomplete if it left processes behind to be killed.
    none => if run.status is :exited(_) | :killed(_) and not run.complete {
      :killed
    } else {
      :exited
    }
  }
}

// Logs a group that had to be killed. The fields say whose it was.
pub fn log_group(group: Group, fields: [(LogLine, LogLine)]) {
  match group {
    :exited => {}
    :killed => logging.warn("killed a process group", fields)
    :still_running => logging.error("a process group is still running after SIGKILL", fields)
  }
}
