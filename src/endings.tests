test "a launcher's failure decides the ending, unless the time limit came first" {
  missing = Failure.not_started("no such file or folder")
  expect of_check(:exited(127), missing, 1s, 1m) == :not_started("no such file or folder")
  expect of_check(each(:exited(127), :timed_out), missing, 61s, 1m) == :timed_out
  expect of_check(each(:exited(127), :timed_out), :shortage(:memory), 61s, 1m) == :interrupted
}

test "a command that couldn't be started is given the reason" {
  expect of_command(:not_runnable, 1s, 1m) == :not_started("it isn't a program")
  expect of_command(:failed(:denied), 1s, 1m) == :not_started("access is denied")
}
