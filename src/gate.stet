// The decision to release or hold a batch.
import ./registry { Team }
import ./results { output_name }
import ./verdicts { Attempt, Verdict, always_answered, ever_passed, verdict_of }

// A team, and the attempts of its check that have ended, oldest first.
pub data TeamRun {
  team: Team,
  attempts: List<Attempt> = [],
  carried_from: Text? = none,  // The folder of the run being resumed, if the attempts are from it.
  earlier_verdict: Verdict? = none,  // The team's verdict in that run, even if it isn't carried.

  // This is saved in place of `team.env`, which is empty in a run that was read back. It's none if
  // the team has no variables.
  env_hash: Text?,
}

pub type Decision = release | hold

pub fn TeamRun.verdict(self) -> Verdict {
  // Other claims call this method, so this ties them to what `verdict_of` claims.
  claim result == verdict_of(@attempts)

  verdict_of(@attempts)
}

pub fn TeamRun.is_carried(self) -> Bool { @carried_from is not none }

// The name and the size of each attempt's saved output.
pub fn outputs_of(team: Team, attempts: [Attempt]) -> List<(Text, Int)> {
  List.filled_by(attempts.size, at => (output_name(team.name, at + 1), attempts[at].output_bytes))
}

pub fn TeamRun.blocks_release(self) -> Bool { @team.required and not @verdict().accepts_batch }

pub fn decide(runs: [TeamRun]) -> Decision {
  claim (result is :release) == every run in runs {
    if run.team.required { run.verdict() is :passed | :flaky }
  }

  // No batch reaches a required team whose check never passed it, or ever hung or crashed on it.
  claim if result is :release {
    every run in runs {
      if run.team.required { ever_passed(run.attempts) and always_answered(run.attempts) }
    }
  }

  if runs.any(run => run.blocks_release()) { :hold } else { :release }
}
