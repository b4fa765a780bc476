// The runner's exit codes, and the messages that go with those for a failure.
import cli
import io
import ./batches { Changed }
import ./earlier_results { LostOutput }
import ./gate { Decision }
import ./plans { Refusal }
import ./shortages { Shortage }
import ./signals { Interrupted }

const release: u8 = 0
const hold: u8 = 1
const not_started: u8 = 2
const unfinished: u8 = 3

// Calls `judge`, and says why if it reaches no decision.
pub fn of_run(
  judge: fn() -> Decision fails Refusal | LostOutput | Changed | Shortage | Interrupted | io.Error,
) -> u8 {
  decision = judge() catch e {
    return match e {
      Refusal(_) | LostOutput(_) => report_refusal("can't resume: {e}")
      else => io.report(unfinished, "consumer-gate: can't finish: {e}")
    }
  }

  if decision is :release { release } else { hold }
}

// This is for a run in which no check has started.
pub fn report_refusal(reason: LogLine) -> u8 { io.report(not_started, "consumer-gate: {reason}") }

// Among other arguments, `--help` may be a batch's name, and exiting with 0 would release it.
pub fn report_usage(problem: cli.Error) -> u8 {
  claim if result == 0 {
    any Env.args returned arguments { arguments.size == 1 }
  }

  if problem.reason is :repeated {
    return report_refusal("{problem.name} was given more than once")
  }

  exit_code = cli.report(problem)
  if Env.args().size == 1 { exit_code } else { not_started }
}
