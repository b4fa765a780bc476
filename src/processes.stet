// How the registry's commands are started and stopped, and what their ends mean.
import exec
import io
import json
import logging
import system
import unix
import ./launches { Launch }
import ./registry { CommandLine, TeamName }
import ./shortages { Shortage }
import ./verdicts { Attempt, Ending, Group }

// How long a group has to clean up, between SIGTERM and SIGKILL.
pub const grace = 2s

// How long the processes that a check leaves behind have to finish, once it has exited. One of them
// may be a filter, such as tee, that still holds the check's last lines.
const leftover_wait = 2s

// How long a check's output is still read once its whole group has ended. Only an outsider can have
// it open by then, and that mustn't make the check time out.
pub const outsider_wait = 200ms

// No shell reads the words, so each of them stays one argument.
fn with_arguments(command: CommandLine, extra_arguments: [Text]) -> exec.Command {
  exec.any_program(command[0], command[1..] + extra_arguments)
}

// The name that a launcher is started under. No argument can make the runner into one.
const launcher_name = "consumer-gate-launcher"

// A launcher only exits if it couldn't turn into its check.
const exit_not_launched: u8 = 127

const enoexec = 8
const not_a_program = "it isn't a program"

// The team's name is only there for whoever lists the processes. Nothing else of the team's is
// involved, so any failure is the runner's own.
pub fn start_launcher(team: TeamName) -> exec.Child {
  claim before exec.start(_, options) { options.group is :tree(wait) and wait == 2s }
  claim before exec.start(_, options) { options.env.size == 0 and options.settings.size == 0 }

  options = exec.Start {
    argv0: launcher_name,
    input: :pipe,
    output: :pipe,
    error: :same_as_output,

    // A tree is a new process group that only counts as ended once every descendant is gone, even
    // one that left the group. A plain group would let a rerun start beside such a process. So the
    // wait for leftovers counts against the time limit, and what they print is still read.
    group: :tree(leftover_wait),

    // The command gets the operator's variables, but can't gain privileges, as with sudo, since it
    // might then be impossible to kill.
    inherits: false,
    overrides: exec.any_environment(),
  }

  FileInfo.forget_causes()
  match take exec.start(exec.any_program("/proc/self/exe", [team]), options) {
    :started(child) => child
    :not_runnable => fail Shortage.unknown
    :failed(reason) => {
      cause = FileInfo.take_cause(reason)
      fail shortages.behind_failed_start(reason, cause?.number) else Shortage.unknown
    }
  }
}

pub fn is_launcher() -> Bool {
  Process.program_name() is :ok(name) and name == launcher_name
}

// This is the whole of a launcher's run.
pub fn run_launcher() -> u8 {
  // Its own exit can't be taken for a pass or a rejection.
  claim result > 1

  {
    launch = json.decode_strict<Launch>(io.read_stdin())
    io.write_stdout(launches.failure_report(turn_into_check(launch)))
  } catch _ {
    // The runner counts a launcher that reports nothing as a shortage.
  }

  exit_not_launched
}

// Whether it's none of Linux's errors for a lack of processes, memory or descriptors (EAGAIN,
// ENOMEM, ENFILE and EMFILE), or for a tracker that died as it started (EPIPE and ECONNRESET).
spec fn is_about_program(error_number: Int) -> Bool {
  error_number is not 11 | 12 | 23 | 24 | 32 | 104
}

// Only returns if that can't be done.
fn turn_into_check(launch: Launch) -> launches.Failure {
  // The check is given each of these variables as it is, and no others are added.
  claim before exec.replace(_, options) {
    entries = launch.env.entry_list()
    options.env.size == 0
      and options.settings.size == entries.size
      and every index, entry in entries {
        added = options.settings[index]
        added.name == entry.key and added.value == entry.value and not added.unsets_
      }
  }

  // A start that failed is only left to count as a crash if nothing had run out. Where the reason
  // could mean either, the system has said that it's the program.
  claim if succeeds and result is :not_started(_) {
    any exec.replace(_, _) returned reason {
      reason is not :too_many
        and if reason is :busy | :other {
          any FileInfo.take_cause(_) returned cause {
            cause is some(error) and is_about_program(error.number)
          }
        }
    }
  }

  command = with_arguments(launch.command, [launch.batch])
  options = exec.Start {
    input: :discard,
    inherits: false,
    overrides: exec.any_environment(),

    // These win over the operator's, and a PATH among them is where the program is looked up.
    settings: launch.env.map((name, value) => exec.any_env(system.any_setting(name), value)),
  }

  io.write_stdout(launches.ready_report)
  FileInfo.forget_causes()
  reason = exec.replace(command, options)
  number = FileInfo.take_cause(reason)?.number
  if shortages.behind_failed_start(reason, number) is some(shortage) { return :shortage(shortage) }

  is_no_program = reason is :invalid and (number is none or number == enoexec)
  :not_started(if is_no_program { not_a_program } else { "{reason}" })
}

// Unlike a check, a notifier may gain privileges and leave a process behind, as sendmail does.
pub fn run_notifier(command: CommandLine, arguments: [Text], timeout: Duration) -> Attempt {
  // It's given no team's variables.
  claim before exec.run(_, options, _, _, _, _) {
    options.env.size == 0 and options.settings.size == 0
  }

  options = exec.Start { output: :discard, error: :inherit, group: :tree_until_exit }
  started = Clock.monotonic()
  run = exec.run(with_arguments(command, arguments), options, timeout) catch e { e.result }
  attempt_of(run, Clock.monotonic() - started, timeout)
}

pub fn attempt_of(run: exec.RunResult, duration: Duration, limit: Duration) -> Attempt {
  // Only a command that ended by itself, and in time, has an exit code. One that exits with 0 when
  // it's told to stop hasn't passed.
  claim every code: Int {
    (result.ending == :exited(code)) == (run.status == :exited(code) and duration <= limit)
  }

  // Only a command that ran past its limit has timed out, so that no crash is rerun as a hang.
  claim (result.ending is :timed_out)
    == (run.status is :timed_out or (run.status is :exited(_) and duration > limit))

  claim (result.group is :still_running) == (run.stop_result == :timed_out)

  ending: Ending = match run.status {
    // If the runner was held up, as by a slow disk, a command may outlast its limit unnoticed.
    :exited(code) => if duration <= limit { :exited(code) } else { :timed_out }
    :killed(signal) => :killed_by_signal(signal)
    :not_runnable => :not_started(not_a_program)
    :failed(reason) => :not_started("{reason}")
    :timed_out => :timed_out
    :needs_terminal => :needed_terminal
    :canceled => :interrupted
    :too_large => panic("no command is stopped for the size of its output")
  }

  Attempt { ending, group: group_of(run), duration }
}

fn group_of(run: exec.RunResult) -> Group {
  match run.stop_result {
    some(:timed_out) => :still_running
    some(:exited(_) | :killed(_) | :gone) => :killed

    // A command that ended by itself is incomplete if it left processes behind to be killed.
    none => if run.status is :exited(_) | :killed(_) and not run.complete {
      :killed
    } else {
      :exited
    }
  }
}

// Logs a group that had to be killed. The fields say whose it was.
pub fn log_group(group: Group, fields: [(LogLine, LogLine)]) {
  match group {
    :exited => {}
    :killed => logging.warn("killed a process group", fields)
    :still_running => logging.error("a process group is still running after SIGKILL", fields)
  }
}
