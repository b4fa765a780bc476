// What the runner and a launcher tell each other.
//
// A team's program can take any time to find and open, as on a network mount. Stet can't kill a
// child that's still starting, and blocks every task for a second if it tries. So the runner only
// starts a copy of itself, the launcher, which is quick. That reads a `Launch` from its input, and
// turns into the check. Any delay is then inside the attempt's group, and under its time limit.
import json { Json }
import ./registry { CommandLine }
import ./shortages { Shortage }
import ./variables { Variables }
import ./verdicts { Ending }

pub data Launch is Json { command: CommandLine, env: Variables, batch: Text }

pub type Failure = shortage(Shortage) | not_started(reason: Text)

pub Failure is Json

// How the attempt is recorded, given how its launcher was seen to end.
pub fn Failure.ending(self, seen: Ending) -> Ending {
  // The launcher's exit code is never taken for the check's, and a shortage is never a crash.
  claim result is not :exited(_)
  claim if self is :shortage(_) { result is :interrupted }

  match self {
    :shortage(_) => :interrupted
    :not_started(reason) => if seen is :timed_out { :timed_out } else { :not_started(reason) }
  }
}

// A launcher reports on the check's own output, since another pipe would take a sixth descriptor.
// It prints this first. Each report is one short write, so it's read in one piece.
pub const ready_report = "\0launching\0"

const failure_prefix = "\0can't launch\0"

// This follows if the launcher can't turn into the check.
pub fn failure_report(failure: Failure) -> Text { failure_prefix + json.encode(failure) }

// How far a launcher has got, judging by what it has printed.
pub type Progress = loading | ready | running | failed(Failure)

// Takes the next piece of an attempt's output, and returns the part that the check printed.
pub fn Progress.follow(edit self, piece: [u8]) -> [u8] {
  var rest = piece
  if self is :loading {
    // Anything before the report is from Stet's runtime.
    rest = rest.cut_bytes(ready_report).1 else return []
    self = :ready
  }

  if self is :ready and not rest.is_empty() {
    self = if parse_failure(rest) is some(failure) { :failed(failure) } else { :running }
  }

  if self is :running { rest } else { [] }
}

fn parse_failure(report: [u8]) -> Failure? {
  json.try_decode<Failure>(try (try report.strip_prefix(failure_prefix)).utf8())
}

// Why an attempt that has ended never got as far as its check, unless it was stopped first.
pub fn Progress.failure(self, was_stopped: Bool) -> Failure? {
  // A launcher's own death says nothing about the team, whatever its exit code.
  claim if self is :loading and not was_stopped { result is some(:shortage(_)) }

  match self {
    :failed(failure) => failure
    :loading => if was_stopped { none } else { :shortage(:unknown) }
    :ready | :running => none
  }
}
