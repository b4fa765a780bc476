import ./samples { attempts }

test "passes and rejections decide a verdict" {
  expect verdict_of(attempts([:exited(0)])) == :passed
  expect verdict_of(attempts([:exited(1)])) == :rejected
  expect verdict_of(attempts([:exited(1), :exited(1), :exited(1)])) == :rejected
  expect verdict_of(attempts([:exited(1), :exited(0), :exited(1)])) == :flaky
}

test "no pass makes up for a timeout or a crash" {
  expect verdict_of(attempts([:timed_out, :exited(0)])) == :timed_out
  expect verdict_of(attempts([:exited(1), :exited(0), :timed_out])) == :timed_out
  crash: Ending = each(:exited(2), :exited(139), :killed_by_signal(11), :not_started("missing"))
  expect verdict_of(attempts([:exited(1), :exited(0), crash])) == :crashed
  expect verdict_of(attempts([:timed_out, crash])) == :crashed
}

test "a check that never ran, or was cut short, hasn't passed" {
  expect verdict_of([]) == :interrupted
  expect verdict_of(attempts([:exited(1), :exited(0), :interrupted])) == :interrupted
}

test "a rejection or a hang gets all of its reruns, and no more" {
  first: Ending = each(:exited(1), :timed_out)
  expect not needs_rerun(attempts([first]), 0)
  expect needs_rerun(attempts([first]), 2)
  expect needs_rerun(attempts([first, :exited(0)]), 2)
  expect not needs_rerun(attempts([first, first, first]), 2)
}

test "a first pass, a crash or a group that's still running ends the attempts" {
  expect not needs_rerun(attempts([:exited(0)]), 5)
  expect not needs_rerun(attempts([:exited(1), each(:exited(2), :interrupted)]), 5)
  expect not needs_rerun([Attempt { ending: :timed_out, group: :still_running, duration: 1m }], 5)
}

test "an ending is read back from its words" (ending: Ending) {
  expect Ending.parse("{ending}") == ending
}
