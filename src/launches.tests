import ./launcher { failure_report, ready_report }

fn follow_all(pieces: [Text]) -> (Progress, Text) {
  var progress = Progress.loading, printed = ""
  for piece in pieces { printed.add(progress.follow(piece).utf8_lossy()) }
  (progress, printed)
}

test "a check's output is passed on whole, even if it has a launcher's reports in it" (
  first: Text,
  later: List<Text>,
) {
  printed = ["x{first}", ready_report, failure_report(:shortage(:memory))] + later
  preamble = each("", "a warning\n") + ready_report
  pieces = each([preamble] + printed, [preamble + printed[0]] + printed[1..])
  expect follow_all(pieces) == (:running, printed.join(""))
}

test "a failure is reported as it was, and isn't part of the output" (failure: Failure) {
  report = failure_report(failure)
  pieces: List<Text> = each([ready_report, report], [ready_report + report])
  expect follow_all(pieces) == (:failed(failure), "")
}
