// How the registry's commands are started and stopped, and what their ends mean.
import exec
import ./registry { CommandLine }
import ./verdicts { Attempt, Ending, Group }

// How long a group has to clean up, between SIGTERM and SIGKILL.
pub const grace = 2s

// Starts a command with extra arguments, which no shell reads.
pub fn start(command: CommandLine, extra_arguments: [Text]) -> exec.StartResult {
  options = exec.Start {
    output: :pipe,
    error: :same_as_output,

    // A tree is a new process group that only counts as ended once every descendant is gone, even
    // one that left the group. A plain group would let a rerun start beside such a process.
    group: :tree(0s),

    // The command gets the operator's variables, but can't gain privileges, as with sudo, since it
    // might then be impossible to kill.
    inherits: false,
    overrides: exec.any_environment(),
  }

  exec.start(exec.any_program(command[0], command[1..] + extra_arguments), options)
}

pub fn attempt_of(run: exec.RunResult, duration: Duration) -> Attempt {
  // Only a command that ended by itself has an exit code. One that exits with 0 when it's told to
  // stop hasn't passed.
  claim every code: Int {
    (result.ending == :exited(code)) == (run.status == :exited(code))
  }

  claim if run.stop_result == :timed_out { result.group is :still_running }

  ending: Ending = match run.status {
    :exited(code) => :exited(code)
    :killed(signal) => :killed_by_signal(signal)
    :not_runnable => :not_started("it isn't a program")
    :failed(reason) => :not_started("{reason}")
    :timed_out => :timed_out
    :needs_terminal => :needed_terminal
    :canceled => :interrupted
    :too_large => panic("a command's output has no limit")
  }

  Attempt { ending, group: group_of(run), duration }
}

fn group_of(run: exec.RunResult) -> Group {
  match run.stop_result {
    some(:timed_out) => :still_running
    some(:exited(_) | :killed(_) | :gone) => :killed

    // A command that ended by itself is incomplete if it left processes behind to be killed.
    none => if run.status is :exited(_) | :killed(_) and not run.complete {
      :killed
    } else {
      :exited
    }
  }
}
