// The verdict, as it's saved in JSON and shown to people.
import json { Json }
import time
import unicode
import ./batches { BatchId, Identity }
import ./gate { Decision, TeamRun }
import ./registry { CommandLine, Owners, Team, TeamName, TimeLimit }
import ./results { output_name }
import ./variables { Variables }
import ./verdicts { Group, Outcome, Verdict }

pub data Report {
  batch: Text,
  batch_id: BatchId?,
  batch_digest: Text?,
  decision: Decision,
  blocked_by: List<Text>,
  teams: List<TeamReport>,
}

pub Report is Json {
  writes_null = true
  is_saved = true
}

pub data TeamReport {
  name: TeamName,
  owners: Owners,
  command: CommandLine,
  env_hash: Text?,
  timeout_seconds: TimeLimit,
  required: Bool,
  verdict: Verdict,
  carried_from: Text?,
  earlier_verdict: Verdict?,
  attempts: List<AttemptReport>,
}

pub TeamReport is Json { writes_null = true }

// `output` names a file in the folder of results.
pub data AttemptReport is Json {
  outcome: Outcome,
  reason: Text,
  group: Group,
  seconds: time.Seconds,
  output: Text,
  output_bytes: Int,
  bytes_left_out: Int,
}

pub fn Report.new(batch: Identity, runs: [TeamRun]) -> Report {
  claim result.batch == batch.location
    and result.batch_id == batch.id
    and result.batch_digest == batch.digest

  claim result.decision == gate.decide(runs)
  claim result.blocked_by
    == runs
      .filter(run => run.team.required and run.verdict() is not :passed | :flaky)
      .map(run => run.team.name)

  // Each team is listed in its place, with its own verdict and all of its attempts.
  claim result.teams.size == runs.size
  claim every index, run in runs {
    listed = result.teams[index]
    listed.name == run.team.name
      and listed.owners == run.team.owners
      and listed.command == run.team.command
      and listed.env_hash == run.env_hash
      and listed.timeout_seconds == run.team.timeout_seconds
      and listed.required == run.team.required
      and listed.verdict == run.verdict()
      and listed.carried_from == run.carried_from
      and listed.earlier_verdict == run.earlier_verdict
      and listed.attempts.size == run.attempts.size
  }

  claim every index, run in runs {
    every at, attempt in run.attempts {
      listed = result.teams[index].attempts[at]
      listed.outcome == attempt.outcome()
        and listed.group == attempt.group
        and listed.output == output_name(run.team.name, at + 1)
        and listed.output_bytes == attempt.output_bytes
        and listed.bytes_left_out == attempt.bytes_left_out
    }
  }

  Report {
    batch: batch.location,
    batch_id: batch.id,
    batch_digest: batch.digest,
    decision: gate.decide(runs),
    blocked_by: runs.filter(run => run.blocks_release()).map(run => run.team.name),
    teams: runs.map(run => team_report(run)),
  }
}

fn team_report(run: TeamRun) -> TeamReport {
  TeamRun { team, attempts, carried_from, earlier_verdict, env_hash } = run
  TeamReport {
    name: team.name,
    owners: team.owners,
    command: team.command,
    env_hash,
    timeout_seconds: team.timeout_seconds,
    required: team.required,
    verdict: run.verdict(),
    carried_from,
    earlier_verdict,
    attempts: List.filled_by(attempts.size, index => AttemptReport {
      outcome: attempts[index].outcome(),
      reason: "{attempts[index].ending}",
      group: attempts[index].group,
      seconds: attempts[index].duration,
      output: output_name(team.name, index + 1),
      output_bytes: attempts[index].output_bytes,
      bytes_left_out: attempts[index].bytes_left_out,
    }),
  }
}

// A team's entry is the same whatever its variables are, apart from their hash.
claim every run: TeamRun, env: Variables {
  team_report(TeamRun { ..run, team: Team { ..run.team, env } }) == team_report(run)
}

pub fn Report.to_json(self) -> Text { "{json.pretty(json.encode(self))}\n" }

// One line for each team, and then the decision.
pub fn Report.summary(self) -> Text {
  decision = match @decision {
    :release => "release"
    :hold => "hold: blocked by {@blocked_by.join(", ")}"
  }

  "{unicode.format_table(@teams.map(team => team.summary_row()), [])}{decision}\n"
}

fn TeamReport.summary_row(self) -> List<Text> {
  outcomes = @attempts.map(attempt => "{attempt.outcome}")
  mark = if @carried_from is none { "" } else { " carried" }
  [
    @name,
    if @required { "required" } else { "optional" },
    "{@verdict}",
    "({outcomes.join(", ")}){mark}",
  ]
}
