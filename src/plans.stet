// Decides which teams run, and which keep their verdict from an earlier run.
import ./batches { Batch, Difference, Identity }
import ./gate { TeamRun }
import ./registry { Team }
import ./saved_runs { SavedRun }
import ./variables
import ./verdicts { always_answered, ever_passed }

pub type Refusal = other_batch(Difference) | still_running(team: Text)

pub Refusal is Shown {
  fn text(self) -> LogLine {
    match self {
      :other_batch(difference) => "this isn't the same batch: {difference.message}"
      :still_running(team) => "{team} has to run, but its earlier group was still_running"
    }
  }
}

// The rule for carrying a team over.
pub spec fn earns_carrying(team: Team, before: TeamRun) -> Bool {
  before.team.name == team.name
    and before.team.command == team.command
    and before.team.timeout_seconds == team.timeout_seconds
    and variables.matches(team.env, before.env_hash)
    and (before.verdict() is :passed | :flaky or not team.required)
}

// Returns today's teams in order. Those that are carried have their attempts, and the others none.
// `folder` is the earlier run's, as it was given.
pub fn plan(teams: [Team], batch: Identity, earlier: SavedRun, folder: Str) -> List<TeamRun> {
  claim if succeeds { batch == earlier.batch and batch.is_known() }
  claim if succeeds {
    result.size == teams.size and every index, run in result {
      run.team == teams[index] and is_planned_from(run, earlier.runs)
    }
  }

  claim if fails and batch == earlier.batch and batch.is_known() {
    any run in earlier.runs {
      any attempt in run.attempts { attempt.group is :still_running }
    }
  }

  if batch.difference_from(earlier.batch) is some(found) { fail Refusal.other_batch(found) }
  plan_teams(teams, earlier.runs, folder)
}

// What `plan` will return if the contents turn out to be the same. It's for refusing a resume
// before they're read, so no team may be carried on its word.
pub fn preview(teams: [Team], batch: Batch, earlier: SavedRun, folder: Str) -> List<TeamRun> {
  difference = earlier.batch.difference_in_name(batch.location, batch.id())
  if difference is some(found) { fail Refusal.other_batch(found) }
  plan_teams(teams, earlier.runs, folder)
}

fn plan_teams(teams: [Team], earlier: [TeamRun], folder: Str) -> List<TeamRun> {
  var planned = List<TeamRun>()
  for team in teams {
    before = earlier.first_where(run => run.team.name == team.name)
    planned.push(if before is some(run) { plan_team(team, run, folder) } else { TeamRun { team } })
  }

  planned
}

// Whether a team either starts afresh, or has the very attempts that earned it being carried.
pub spec fn is_planned_from(run: TeamRun, earlier: [TeamRun]) -> Bool {
  if run.is_carried() {
    any before in earlier {
      earns_carrying(run.team, before) and run.attempts == before.attempts
    }
  } else {
    run.attempts.size == 0
  }
}

fn plan_team(team: Team, before: TeamRun, folder: Str) -> TeamRun {
  proved require before.team.name == team.name
  claim if succeeds {
    result.team == team and result.earlier_verdict == before.verdict()
  }

  claim if earns_carrying(team, before) {
    succeeds and result.carried_from == folder and result.attempts == before.attempts
  } else {
    // A check never runs beside its earlier attempt.
    fails == (any attempt in before.attempts { attempt.group is :still_running })
      and if succeeds { not result.is_carried() and result.attempts.size == 0 }
  }

  // A required team is never spared a check that it hasn't passed, or that hung or crashed.
  claim if succeeds and result.is_carried() and team.required {
    ever_passed(before.attempts) and always_answered(before.attempts)
  }

  earlier_verdict = before.verdict()
  is_same_check = team.command == before.team.command
    and team.timeout_seconds == before.team.timeout_seconds
    and variables.matches(team.env, before.env_hash)
  if is_same_check and (earlier_verdict.accepts_batch or not team.required) {
    return TeamRun { team, attempts: before.attempts, carried_from: folder, earlier_verdict }
  }

  if before.attempts.any(attempt => attempt.group is :still_running) {
    fail Refusal.still_running(team.name)
  }

  TeamRun { team, earlier_verdict }
}
