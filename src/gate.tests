import ./verdicts { Ending }

fn run_of(endings: [Ending], required: Bool = true) -> TeamRun {
  TeamRun {
    team: Team { name: "ads", owners: ["ann"], command: ["check"], timeout_seconds: 1m, required },
    attempts: endings.map(ending => Attempt { ending, group: :exited, duration: 1s }),
  }
}

test "passed and flaky teams release the batch" {
  expect decide([run_of([:exited(0)]), run_of([:exited(1), :exited(0)])]) == :release
}

test "any other verdict holds the batch, but only if its team is required" {
  endings = each(
    List<Ending>(),
    [:exited(1), :exited(1)],
    [:timed_out, :exited(0)],
    [:exited(1), :exited(0), :killed_by_signal(11)],
  )
  expect decide([run_of([:exited(0)]), run_of(endings)]) == :hold
  expect decide([run_of([:exited(0)]), run_of(endings, required: false)]) == :release
}
