// The runner's side of a check's start: it starts a launcher, and follows what that reports.
import exec
import unix
import ./commands
import ./launcher { Failure }
import ./registry { TeamName }
import ./shortages { Shortage }

// How long a group has to clean up, between SIGTERM and SIGKILL.
const grace = 2s

// How long the processes that a check leaves behind have to finish, once it has exited. One of them
// may be a filter, such as tee, that still holds the check's last lines.
const leftover_wait = 2s

// How long a check's output is still read once its whole group has ended. Only an outsider can have
// it open by then, and that mustn't make the check time out.
const outsider_wait = 200ms

// How a launcher's group is stopped, before or after it has turned into the check.
pub const stop_options = exec.StopOptions { grace, read_after: outsider_wait }

// The team's name is only there for whoever lists the processes. Nothing else of the team's is
// involved, so any failure is the runner's own.
pub fn start(team: TeamName) -> exec.Child {
  claim before exec.start(_, options) { options.group is :tree(wait) and wait == 2s }
  claim before exec.start(_, options) { options.env.size == 0 and options.settings.size == 0 }

  options = exec.Start {
    argv0: launcher.process_name,
    input: :pipe,
    output: :pipe,
    error: :same_as_output,

    // A tree is a new process group that only counts as ended once every descendant is gone, even
    // one that left the group. A plain group would let a rerun start beside such a process. So the
    // wait for leftovers counts against the time limit, and what they print is still read.
    group: :tree(leftover_wait),

    // The command gets the operator's variables, but can't gain privileges, as with sudo, since it
    // might then be impossible to kill.
    inherits: false,
    overrides: exec.any_environment(),
  }

  FileInfo.forget_causes()
  match take exec.start(commands.with_arguments(["/proc/self/exe"], [team]), options) {
    :started(child) => child
    :not_runnable => fail Shortage.unknown
    :failed(reason) => {
      cause = FileInfo.take_cause(reason)
      fail shortages.behind_failed_start(reason, cause?.number) else Shortage.unknown
    }
  }
}

// How far a launcher has got, judging by what it has printed.
pub type Progress = loading | ready | running | failed(Failure)

// Takes the next piece of an attempt's output, and returns the part that the check printed.
pub fn Progress.follow(edit self, piece: [u8]) -> [u8] {
  var rest = piece
  if self is :loading {
    // Anything before the report is from Stet's runtime.
    rest = rest.cut_bytes(launcher.ready_report).1 else return []
    self = :ready
  }

  if self is :ready and not rest.is_empty() {
    self = if launcher.parse_failure(rest) is some(failure) { :failed(failure) } else { :running }
  }

  if self is :running { rest } else { [] }
}

// Why an attempt that has ended never got as far as its check, unless it was stopped first.
pub fn Progress.failure(self, was_stopped: Bool) -> Failure? {
  // A launcher's own death says nothing about the team, whatever its exit code.
  claim if self is :loading and not was_stopped { result is some(:shortage(_)) }

  match self {
    :failed(failure) => failure
    :loading => if was_stopped { none } else { :shortage(:unknown) }
    :ready | :running => none
  }
}
