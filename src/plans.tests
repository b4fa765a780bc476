import ./samples { ran }
import ./variables { Variables }
import ./verdicts { Ending }

const batch = Identity { location: "batch", digest: "file:00" }
const ads = samples.team("ads")

fn plan_one(team: Team, before: TeamRun) -> TeamPlan {
  plan([team], batch, SavedRun { batch, runs: [before] }, "first")[0]
}

test "a team is carried if it accepted the batch, or is optional today" {
  (endings, has_accepted): (List<Ending>, Bool) = each(
    ([:exited(0)], true),
    ([:exited(1), :exited(0)], true),
    ([:exited(1)], false),
    ([:exited(2)], false),
    ([:timed_out, :exited(0)], false),
  )
  before = ran(Team { ..ads, required: each(true, false) }, endings)
  team = Team { ..ads, owners: ["bo"], required: each(true, false) }
  afresh = TeamPlan { team, earlier_verdict: before.verdict() }
  expect plan_one(team, before)
    == if has_accepted or not team.required {
      TeamPlan { ..afresh, carried: Carried { from: "first", attempts: before.attempts } }
    } else {
      afresh
    }
}

test "a team whose command or time limit has changed runs again, even if it's optional" {
  changed = each(
    Team { ..ads, command: ["ads", ""] },
    Team { ..ads, timeout_seconds: 1m + each(1ms, -1ms) },
  )
  team = Team { ..changed, required: each(true, false) }
  expect plan_one(team, ran(ads, [:exited(0)])) == TeamPlan { team, earlier_verdict: :passed }
}

test "a team is only carried with the same variables, even if it's optional" {
  envs: List<Variables> = [Map(), Map.of_pairs([("N", "0")]), Map.of_pairs([("N", "5")])]
  (earlier, today) = (each(0..3), each(0..3))
  before = TeamRun { ..ran(ads, [:exited(0)]), env_hash: variables.hash(envs[earlier]) }
  team = Team { ..ads, env: envs[today], required: each(true, false) }
  expect (plan_one(team, before).carried is not none) == (today == earlier)
}

test "teams are matched by name, and listed as they are today" {
  [a, b, c] = ["a", "b", "c"].map(name => samples.team(name)) else panic("there are three")
  earlier = SavedRun { batch, runs: [ran(a, [:exited(0)]), ran(b, [:exited(2)], :still_running)] }
  planned = plan([c, a], batch, earlier, "first")
  expect planned.size == 2 and planned[0] == TeamPlan { team: c }
  expect planned[1].team == a and planned[1].carried is not none
}

test "a group that's still running only stops a resume if its team would run" {
  passed = ran(ads, [:exited(0)], :still_running)
  hung = ran(ads, [:timed_out], :still_running)
  expect plan_one(ads, passed).carried is not none
  expect plan_one(Team { ..ads, required: false }, hung).carried is not none
  expect plan_one(ads, hung) fails Refusal.still_running("ads")
  expect plan_one(Team { ..ads, command: ["other"] }, passed) fails Refusal.still_running("ads")

  with_variable = Team { ..ads, env: Map.of_pairs([("N", "0")]) }
  expect plan_one(with_variable, passed) fails Refusal.still_running("ads")
}

test "another batch is refused, with what differs" {
  named = Identity { location: "batch", id: "v1" }
  unread = Identity { location: "batch" }
  (earlier, today, difference): (Identity, Identity, Difference) = each(
    (batch, Identity { ..batch, location: "./batch" }, :location),
    (named, Identity { ..named, location: "other" }, :location),
    (named, Identity { ..named, id: "v2" }, :id),
    (named, batch, :id),
    (batch, named, :id),
    (batch, Identity { ..batch, digest: "file:01" }, :contents),
    (batch, unread, :unreadable),
    (unread, unread, :unreadable),
  )
  expect plan(
    [ads],
    today,
    SavedRun { batch: earlier, runs: [] },
    "first",
  ) fails Refusal.other_batch(difference)
}

test "a preview only compares what's known before the batch is read" {
  earlier = SavedRun { batch, runs: [ran(ads, [:exited(0)])] }
  unread = Batch { location: "batch", contents: :not_yet_read("batch") }
  expect preview([ads], unread, earlier, "first") == plan([ads], batch, earlier, "first")

  (other, difference): (Batch, Difference) = each(
    (Batch { ..unread, location: "./batch" }, :location),
    (Batch { ..unread, contents: :named("v1") }, :id),
  )
  expect preview([ads], other, earlier, "first") fails Refusal.other_batch(difference)
}
