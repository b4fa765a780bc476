import ./samples { ran, team }
import ./verdicts { Ending }

const passed = ran(team("ads"), [:exited(0)])

test "passed and flaky teams release the batch" {
  expect decide([passed, ran(team("bi"), [:exited(1), :exited(0)])]) == :release
}

test "any other verdict holds the batch, but only if its team is required" {
  endings = each(
    List<Ending>(),
    [:exited(1), :exited(1)],
    [:timed_out, :exited(0)],
    [:exited(1), :exited(0), :killed_by_signal(11)],
  )
  expect decide([passed, ran(team("bi"), endings)]) == :hold
  expect decide([passed, ran(team("bi", required: false), endings)]) == :release
}
