// A simple model of one team's attempts and verdict. It shares no code with the program.

// What a check does in one attempt, and the outcome that this has to get.
pub table Behavior | code: Int | run_time: Duration | outcome: Str {
  pass             | 0         | 5s                 | "passed"
  slow_pass        | 0         | 50s                | "passed"
  reject           | 1         | 5s                 | "rejected"
  slow_reject      | 1         | 50s                | "rejected"
  crash            | 2         | 5s                 | "crashed"
  hang             | 0         | 1h                 | "timed_out"
}

pub data Plan { required: Bool, behaviors: [Behavior; 3] }
pub type Reruns = Int where 0 <= it <= 2

pub fn expected_outcomes(plan: Plan, reruns: Int) -> List<Text> {
  var outcomes = List<Text>()
  for behavior in plan.behaviors[..reruns + 1] {
    outcomes.push(behavior.outcome)
    if outcomes == ["passed"] or behavior is :crash { break }
  }

  outcomes
}

pub fn expected_verdict(outcomes: [Text]) -> Text {
  for failure in ["crashed", "timed_out"] {
    if outcomes.has(failure) { return failure }
  }

  if outcomes.has("passed") and outcomes.has("rejected") { "flaky" } else { outcomes[0] }
}
