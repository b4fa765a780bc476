// Reads a run back from its verdict.json.
import json { Json }
import ./batches { BatchId, Identity }
import ./gate { TeamRun }
import ./registry { Team }
import ./report { Report, TeamReport }
import ./verdicts { Attempt, Ending }

pub data SavedRun { batch: Identity, runs: List<TeamRun> }

pub type Unusable = malformed(json.Error) | unidentified | wrong_verdict(team: Text) | inconsistent

pub Unusable is Shown {
  fn text(self) -> LogLine {
    match self {
      :malformed(problem) => "verdict.json is damaged: {problem}"
      :unidentified =>
        "verdict.json doesn't identify its batch, which takes a --batch-id or reading it in full"
      :wrong_verdict(team) =>
        "verdict.json is damaged: the verdict of {team} doesn't follow from its attempts"
      :inconsistent => "verdict.json is damaged: its parts don't agree"
    }
  }
}

// This is read first, since a verdict from before runs could be resumed lacks other fields too.
data Heading is Json { batch: Text, batch_id: BatchId?, batch_digest: Text? }

pub fn parse(source: [u8]) -> SavedRun {
  // The file says exactly what the runner would have saved for these attempts.
  claim if succeeds {
    any json.decode_strict<Report>(decoded_from, _, _) returned saved {
      decoded_from == source and saved == Report(result.batch, result.runs)
    }
  }

  claim if succeeds { result.batch.is_known() }
  claim if succeeds {
    every run in result.runs { run.attempts.size > 0 }
  }

  heading = json.decode<Heading>(source) catch e { fail Unusable.malformed(e) }
  batch = Identity { location: heading.batch, id: heading.batch_id, digest: heading.batch_digest }
  if not batch.is_known() { fail Unusable.unidentified }

  saved = json.decode_strict<Report>(source) catch e { fail Unusable.malformed(e) }
  var runs = List<TeamRun>()
  for listed in saved.teams { runs.push(run_of(listed)) }
  names = Set.of(runs.map(run => run.team.name))
  if runs.is_empty() or names.size < runs.size or saved != Report(batch, runs) {
    fail Unusable.inconsistent
  }

  SavedRun { batch, runs }
}

fn run_of(listed: TeamReport) -> TeamRun {
  TeamReport { name, owners, command, timeout_seconds, required, .. } = listed
  var run = TeamRun {
    team: Team { name, owners, command, timeout_seconds, required },
    carried_from: listed.carried_from,
    earlier_verdict: listed.earlier_verdict,
    env_hash: listed.env_hash,
  }

  for saved in listed.attempts {
    attempt = Attempt {
      ending: Ending.parse(saved.reason) else fail Unusable.inconsistent,
      group: saved.group,
      duration: saved.seconds,
      output_bytes: saved.output_bytes,
      bytes_left_out: saved.bytes_left_out,
    }

    if attempt.outcome() != saved.outcome { fail Unusable.wrong_verdict(name) }
    run.attempts.push(attempt)
  }

  if run.attempts.is_empty() or run.verdict() != listed.verdict {
    fail Unusable.wrong_verdict(name)
  }

  run
}
