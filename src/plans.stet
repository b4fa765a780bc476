// Decides which teams run, and which keep their verdict from an earlier run.
import tasks
import ./batches { Batch, Difference, Identity }
import ./gate { TeamRun }
import ./registry { Team }
import ./saved_runs { SavedRun }
import ./signals { Interrupted }
import ./variables
import ./verdicts { Attempt, Verdict, always_answered, ever_passed }

// What's to be done for one of today's teams. Its check runs unless it's carried.
pub data TeamPlan { team: Team, earlier_verdict: Verdict? = none, carried: Carried? = none }

// `from` is the earlier run's folder, as it was given.
pub data Carried { from: Text, attempts: List<Attempt> }

// The name and the size of each output that's to be copied.
pub fn TeamPlan.carried_outputs(self) -> List<(Text, Int)> {
  if @carried is some(carried) { gate.outputs_of(@team, carried.attempts) } else { [] }
}

pub type Refusal = other_batch(Difference) | still_running(team: Text)

pub Refusal is Shown {
  fn text(self) -> LogLine {
    match self {
      :other_batch(difference) => "this isn't the same batch: {difference.message}"
      :still_running(team) => "{team} has to run, but its earlier group was still_running"
    }
  }
}

// The rule for carrying a team over.
pub spec fn earns_carrying(team: Team, before: TeamRun) -> Bool {
  before.team.name == team.name
    and before.team.command == team.command
    and before.team.timeout_seconds == team.timeout_seconds
    and variables.matches(team.env, before.env_hash)
    and (before.verdict() is :passed | :flaky or not team.required)
}

// Returns today's teams in order. `folder` is the earlier run's, as it was given.
pub fn plan(teams: [Team], batch: Identity, earlier: SavedRun, folder: Str) -> List<TeamPlan> {
  claim if succeeds { batch == earlier.batch and batch.is_known() }
  claim if succeeds {
    result.size == teams.size and every index, planned in result {
      planned.team == teams[index]
        and if planned.carried is some(carried) {
          has_earned(planned.team, carried.attempts, earlier.runs)
        }
    }
  }

  claim if fails and batch == earlier.batch and batch.is_known() {
    any run in earlier.runs {
      any attempt in run.attempts { attempt.group is :still_running }
    }
  }

  if batch.difference_from(earlier.batch) is some(found) { fail Refusal.other_batch(found) }
  plan_teams(teams, earlier.runs, folder)
}

// What `plan` will return if the contents turn out to be the same. It's for refusing a resume
// before they're read, so no team may be carried on its word.
pub fn preview(teams: [Team], batch: Batch, earlier: SavedRun, folder: Str) -> List<TeamPlan> {
  difference = earlier.batch.difference_in_name(batch.location, batch.id())
  if difference is some(found) { fail Refusal.other_batch(found) }
  plan_teams(teams, earlier.runs, folder)
}

fn plan_teams(teams: [Team], earlier: [TeamRun], folder: Str) -> List<TeamPlan> {
  var planned = List<TeamPlan>()
  for team in teams {
    before = earlier.first_where(run => run.team.name == team.name)
    planned.push(if before is some(run) { plan_team(team, run, folder) } else { TeamPlan { team } })
  }

  planned
}

// Whether these are the very attempts that earned the team being carried.
pub spec fn has_earned(team: Team, attempts: [Attempt], earlier: [TeamRun]) -> Bool {
  any before in earlier { earns_carrying(team, before) and attempts == before.attempts }
}

fn plan_team(team: Team, before: TeamRun, folder: Str) -> TeamPlan {
  proved require before.team.name == team.name
  claim if succeeds {
    result.team == team and result.earlier_verdict == before.verdict()
  }

  claim if earns_carrying(team, before) {
    succeeds
      and result.carried is some(carried)
      and carried.from == folder
      and carried.attempts == before.attempts
  } else {
    // A check never runs beside its earlier attempt.
    fails == (any attempt in before.attempts { attempt.group is :still_running })
      and if succeeds { result.carried is none }
  }

  // A required team is never spared a check that it hasn't passed, or that hung or crashed.
  claim if succeeds and result.carried is not none and team.required {
    ever_passed(before.attempts) and always_answered(before.attempts)
  }

  earlier_verdict = before.verdict()
  is_same_check = team.command == before.team.command
    and team.timeout_seconds == before.team.timeout_seconds
    and variables.matches(team.env, before.env_hash)
  if is_same_check and (earlier_verdict.accepts_batch or not team.required) {
    carried = Carried { from: folder, attempts: before.attempts }
    return TeamPlan { team, earlier_verdict, carried }
  }

  if before.attempts.any(attempt => attempt.group is :still_running) {
    fail Refusal.still_running(team.name)
  }

  TeamPlan { team, earlier_verdict }
}

// Returns each team's run as it is before any check starts. This is apart from planning because
// hashes are slow, and a resume that's refused shouldn't wait for them.
pub fn begin_runs(planned: [TeamPlan]) -> List<TeamRun> {
  // A team has the attempts that it carries, and no others.
  claim if succeeds {
    result.size == planned.size and every index, run in result {
      run.team == planned[index].team
        and run.earlier_verdict == planned[index].earlier_verdict
        and if planned[index].carried is some(carried) {
          run.carried_from == carried.from and run.attempts == carried.attempts
        } else {
          not run.is_carried() and run.attempts.size == 0
        }
    }
  }

  // Each team gets the hash of its own variables.
  claim if succeeds {
    every run in result {
      any variables.hash(given) returned made { given == run.team.env and made == run.env_hash }
    }
  }

  var runs = List<TeamRun>()
  for TeamPlan { team, earlier_verdict, carried } in planned {
    runs.push(TeamRun {
      team,
      attempts: carried?.attempts else [],
      carried_from: carried?.from,
      earlier_verdict,
      env_hash: variables.hash(team.env),
    })

    // A hash takes some milliseconds, and a signal is only noticed in a wait.
    if not team.env.is_empty() and not tasks.yield_now() { fail Interrupted {} }
  }

  runs
}
