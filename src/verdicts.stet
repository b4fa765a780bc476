// The rules of the gate: what an attempt's ending means, when a check is rerun, and what its
// attempts add up to.

// How one attempt's command ended.
pub type Ending =
  | exited(Int)
  | killed_by_signal(Int)
  | not_started(reason: Text)
  | timed_out
  | needed_terminal  // It was stopped when it asked for a password or other input.
  | interrupted      // The run was stopped, by a signal, a shortage or another failure.

pub Ending is Shown {
  fn text(self) -> Text {
    match self {
      :exited(code) => "exited with {code}"
      :killed_by_signal(signal) => "killed by signal {signal}"
      :not_started(reason) => "couldn't start: {reason}"
      :timed_out => "ran past its time limit"
      :needed_terminal => "asked for the terminal"
      :interrupted => "the run was stopped"
    }
  }
}

// Reads what `text` wrote. Saved verdicts have those words, so a change to them stops a resume.
pub fn Ending.parse(text: Str) -> Ending? {
  if text.strip_prefix("exited with ") is some(code) { return :exited(try code.to_int()) }
  if text.strip_prefix("couldn't start: ") is some(reason) { return :not_started(reason) }
  if text.strip_prefix("killed by signal ") is some(signal) {
    return :killed_by_signal(try signal.to_int())
  }

  plain: List<Ending> = [:timed_out, :needed_terminal, :interrupted]
  plain.first_where(ending => "{ending}" == text)
}

// What became of an attempt's process group. It's `killed` if the runner had to end any process in
// it, and `still_running` if the group wasn't seen to end even then.
pub type Group = exited | killed | still_running

pub data Attempt {
  ending: Ending,
  group: Group,
  duration: Duration,
  output_bytes: Int = 0,  // The size of its saved output.
  bytes_left_out: Int = 0,
}

pub type Outcome = passed | rejected | timed_out | crashed | interrupted

pub table Verdict | accepts_batch: Bool {
  passed          | true
  flaky           | true
  rejected        | false
  timed_out       | false
  crashed         | false
  interrupted     | false
}

pub fn Attempt.outcome(self) -> Outcome {
  claim (result is :passed) == (@ending is :exited(0))
  claim (result is :rejected) == (@ending is :exited(1))
  claim (result is :timed_out) == (@ending is :timed_out)
  claim (result is :interrupted) == (@ending is :interrupted)

  match @ending {
    :exited(0) => :passed
    :exited(1) => :rejected
    :exited(_) | :killed_by_signal(_) | :not_started(_) | :needed_terminal => :crashed
    :timed_out => :timed_out
    :interrupted => :interrupted
  }
}

// The rule for reruns. A check that rejected or hung at first is rerun, until it has had them all,
// crashes or leaves a group running.
pub spec fn earns_rerun(attempts: [Attempt], reruns: Int) -> Bool {
  1 <= attempts.size <= reruns
    and attempts[0].ending is :exited(1) | :timed_out
    and attempts[attempts.size - 1].ending is :exited(0 | 1) | :timed_out
    and attempts[attempts.size - 1].group is not :still_running
}

// Whether a check gets another attempt after these.
pub fn needs_rerun(attempts: [Attempt], reruns: Size) -> Bool {
  require attempts.size > 0
  claim result == earns_rerun(attempts, reruns)

  // A check never runs beside its earlier attempt, or more often than it's configured to.
  claim if result { attempts[attempts.size - 1].group is not :still_running }
  claim if result { attempts.size <= reruns }

  // A check that rejects gets all of its reruns, as long as they end with an answer.
  claim if attempts[0].ending is :exited(1)
      and attempts.size <= reruns
      and attempts.all(each => each.ending is :exited(0 | 1) and each.group is not :still_running) {
    result
  }

  latest = attempts[attempts.size - 1]

  // A crash may be the end of the process that tracks the group, which leaves the rest unwatched.
  if latest.group is :still_running or latest.outcome() is :crashed | :interrupted { return false }
  attempts[0].outcome() is :rejected | :timed_out and attempts.size <= reruns
}

// Whether the check ran to its end and said yes or no, in each of at least one attempt.
pub spec fn always_answered(attempts: [Attempt]) -> Bool {
  attempts.size > 0 and every attempt in attempts { attempt.ending is :exited(0 | 1) }
}

pub spec fn ever_passed(attempts: [Attempt]) -> Bool {
  any attempt in attempts { attempt.ending is :exited(0) }
}

pub spec fn ever_rejected(attempts: [Attempt]) -> Bool {
  any attempt in attempts { attempt.ending is :exited(1) }
}

pub fn verdict_of(attempts: [Attempt]) -> Verdict {
  claim (result is :passed) == (always_answered(attempts) and not ever_rejected(attempts))
  claim (result is :rejected) == (always_answered(attempts) and not ever_passed(attempts))
  claim (result is :flaky)
    == (always_answered(attempts) and ever_passed(attempts) and ever_rejected(attempts))

  // Unless the run was stopped, one crash decides the verdict, or else one timeout.
  claim if attempts.all(attempt => attempt.ending is not :interrupted) {
    crashed = any attempt in attempts { attempt.ending is not :exited(0 | 1) | :timed_out }
    hung = any attempt in attempts { attempt.ending is :timed_out }
    (result is :crashed) == crashed and (result is :timed_out) == (hung and not crashed)
  }

  if attempts.is_empty() or has_outcome(attempts, :interrupted) { return :interrupted }
  if has_outcome(attempts, :crashed) { return :crashed }
  if has_outcome(attempts, :timed_out) { return :timed_out }
  if not has_outcome(attempts, :rejected) { return :passed }
  if has_outcome(attempts, :passed) { :flaky } else { :rejected }
}

fn has_outcome(attempts: [Attempt], outcome: Outcome) -> Bool {
  attempts.any(attempt => attempt.outcome() == outcome)
}
