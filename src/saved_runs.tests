import ./registry { CommandLine, TimeLimit }
import ./samples { ran }
import ./verdicts { Verdict }

const batch = Identity { location: "batch", digest: "file:00" }
const ads = samples.team("ads")
const bi = samples.team("bi")

fn held_run() -> Text {
  Report(batch, [ran(ads, [:exited(0)]), ran(bi, [:exited(1), :exited(2)])]).to_json()
}

test "whatever was saved is read back, unless it doesn't identify its batch" (
  given: Identity,
  command: CommandLine,
  timeout_seconds: TimeLimit,
  required: Bool,
  first: Attempt,
  reruns: List<Attempt>,
  carried_from: Text?,
  earlier_verdict: Verdict?,
  env_hash: Text?,
) {
  team = Team { ..ads, command, timeout_seconds, required }
  runs: List<TeamRun> = [
    TeamRun { team, attempts: [first] + reruns, carried_from, earlier_verdict, env_hash },
    ran(bi, [:exited(0)]),
  ]
  source = Report(given, runs).to_json()
  if given.id is none and given.digest is none {
    expect parse(source) fails Unusable.unidentified
  } else {
    expect parse(source) == SavedRun { batch: given, runs }
  }
}

test "a verdict from before runs could be resumed doesn't identify its batch" {
  expect parse("""
    \{"batch": "batch", "decision": "release", "blocked_by": [], "teams": [
      \{"name": "ads", "owners": ["ann"], "required": true, "verdict": "passed", "attempts": [
        \{"outcome": "passed", "reason": "exited with 0", "group": "exited", "seconds": 1,
         "output": "ads.1.log", "bytes_left_out": 0}]}]}
    """) fails Unusable.unidentified
}

test "a verdict from before teams had variables is read as having none" {
  source = held_run().replace(`"env_hash": null,`, "")
  expect not source.contains("env") and parse(source) == parse(held_run())
}

test "a file that's cut short, or has a wrong field, is damaged" {
  source = held_run()
  damaged = each(
    source.first_bytes(each(0, 1, 100, source.size - 3)),
    "\{}",
    source.replace(`"required"`, `"needed": 1, "required"`),
    source.replace(`"ads`, `"../ads`),
  )
  expect parse(damaged) fails Unusable.malformed(_)
}

test "a verdict has to follow from its attempts" {
  (right, wrong) = each(
    (`"verdict": "crashed"`, `"verdict": "passed"`),
    (`"outcome": "rejected"`, `"outcome": "passed"`),
    (`"crashed"`, `"passed"`),
    ("exited with 2", "exited with 0"),
  )
  expect parse(held_run().replace(right, wrong)) fails Unusable.wrong_verdict("bi")
  expect parse(Report(batch, [ran(bi, [])]).to_json()) fails Unusable.wrong_verdict("bi")
}

test "a file whose other parts disagree is damaged" {
  source = each(
    held_run().replace(`"hold"`, `"release"`),
    held_run().replace("ads.1.log", each("bi.1.log", "../ads.1.log")),
    held_run().replace("exited with 2", "went wrong"),
    Report(batch, []).to_json(),
    Report(batch, [ran(ads, [:exited(0)]), ran(ads, [:exited(1)])]).to_json(),
  )
  expect parse(source) fails Unusable.inconsistent
}
