// How the registry's commands are started and stopped, and what their ends mean.
import exec
import logging
import system
import unix
import ./orphans { Orphans }
import ./registry { CommandLine }
import ./shortages
import ./variables { Variables }
import ./verdicts { Attempt, Ending, Group }

// How long a group has to clean up, between SIGTERM and SIGKILL.
pub const grace = 2s

// How long the processes that a check leaves behind have to finish, once it has exited. One of them
// may be a filter, such as tee, that still holds the check's last lines.
const leftover_wait = 2s

// How long a check's output is still read once its whole group has ended. Only an outsider can have
// it open by then, and that mustn't make the check time out.
pub const outsider_wait = 200ms

// No shell reads the words, so each of them stays one argument.
fn with_arguments(command: CommandLine, extra_arguments: [Text]) -> exec.Command {
  exec.any_program(command[0], command[1..] + extra_arguments)
}

// Whether it's none of Linux's errors for a lack of processes, memory or descriptors (EAGAIN,
// ENOMEM, ENFILE and EMFILE), or for a tracker that died as it started (EPIPE and ECONNRESET).
spec fn is_about_program(error_number: Int) -> Bool {
  error_number is not 11 | 12 | 23 | 24 | 32 | 104
}

// Fails if the runner is short of something that a start takes.
pub fn start_check(
  command: CommandLine,
  env: Variables,
  batch: Str,
  orphans: Orphans,
) -> exec.StartResult {
  claim before exec.start(_, options) { options.group is :tree(wait) and wait == 2s }

  // The check is given each of these variables as it is, and no others are added.
  claim before exec.start(_, options) {
    entries = env.entry_list()
    options.env.size == 0
      and options.settings.size == entries.size
      and every index, entry in entries {
        added = options.settings[index]
        added.name == entry.key and added.value == entry.value and not added.unsets_
      }
  }

  // A start that failed is only left to count as a crash if nothing had run out. Where the reason
  // could mean either, the system has said that it's the program, or else the check was seen to
  // have run.
  claim if succeeds and result is :failed(reason) {
    reason is not :too_many
      and if reason is :busy | :other {
        any FileInfo.take_cause(_) returned cause {
          if cause is some(error) {
            is_about_program(error.number)
          } else {
            Orphans.has_unseen returned true
          }
        }
      }
  }

  options = exec.Start {
    output: :pipe,
    error: :same_as_output,

    // A tree is a new process group that only counts as ended once every descendant is gone, even
    // one that left the group. A plain group would let a rerun start beside such a process. So the
    // wait for leftovers counts against the time limit, and what they print is still read.
    group: :tree(leftover_wait),

    // The command gets the operator's variables, but can't gain privileges, as with sudo, since it
    // might then be impossible to kill.
    inherits: false,
    overrides: exec.any_environment(),

    // These win over the operator's, and a PATH among them is where the program is looked up.
    settings: env.map((name, value) => exec.any_env(system.any_setting(name), value)),
  }

  FileInfo.forget_causes()
  started = exec.start(with_arguments(command, [batch]), options)
  if started is :failed(reason) {
    cause = FileInfo.take_cause(reason)

    // A tracker that its check killed at once fails in the same way as one that couldn't be loaded.
    // But then the check has become an orphan.
    if reason is :other and cause is none and orphans.has_unseen() { return started }
    if shortages.behind_failed_start(reason, cause?.number) is some(shortage) { fail shortage }
  }

  started
}

// Unlike a check, a notifier may gain privileges and leave a process behind, as sendmail does.
pub fn run_notifier(command: CommandLine, arguments: [Text], timeout: Duration) -> Attempt {
  // It's given no team's variables.
  claim before exec.run(_, options, _, _, _, _) {
    options.env.size == 0 and options.settings.size == 0
  }

  options = exec.Start { output: :discard, error: :inherit, group: :tree_until_exit }
  started = Clock.monotonic()
  run = exec.run(with_arguments(command, arguments), options, timeout) catch e { e.result }
  attempt_of(run, Clock.monotonic() - started, timeout)
}

pub fn attempt_of(run: exec.RunResult, duration: Duration, limit: Duration) -> Attempt {
  // Only a command that ended by itself, and in time, has an exit code. One that exits with 0 when
  // it's told to stop hasn't passed.
  claim every code: Int {
    (result.ending == :exited(code)) == (run.status == :exited(code) and duration <= limit)
  }

  // Only a command that ran past its limit has timed out, so that no crash is rerun as a hang.
  claim (result.ending is :timed_out)
    == (run.status is :timed_out or (run.status is :exited(_) and duration > limit))

  claim (result.group is :still_running) == (run.stop_result == :timed_out)

  ending: Ending = match run.status {
    // If the runner was held up, as by a slow disk, a command may outlast its limit unnoticed.
    :exited(code) => if duration <= limit { :exited(code) } else { :timed_out }
    :killed(signal) => :killed_by_signal(signal)
    :not_runnable => :not_started("it isn't a program")
    :failed(reason) => :not_started("{reason}")
    :timed_out => :timed_out
    :needs_terminal => :needed_terminal
    :canceled => :interrupted
    :too_large => panic("no command is stopped for the size of its output")
  }

  Attempt { ending, group: group_of(run), duration }
}

fn group_of(run: exec.RunResult) -> Group {
  match run.stop_result {
    some(:timed_out) => :still_running
    some(:exited(_) | :killed(_) | :gone) => :killed

    // A command that ended by itself is incomplete if it left processes behind to be killed.
    none => if run.status is :exited(_) | :killed(_) and not run.complete {
      :killed
    } else {
      :exited
    }
  }
}

// Logs a group that had to be killed. The fields say whose it was.
pub fn log_group(group: Group, fields: [(LogLine, LogLine)]) {
  match group {
    :exited => {}
    :killed => logging.warn("killed a process group", fields)
    :still_running => logging.error("a process group is still running after SIGKILL", fields)
  }
}
