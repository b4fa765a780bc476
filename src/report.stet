// The verdict, as it's shown to people.
import unicode
import ./gate { TeamRun }

// One line for each team, and then the decision.
pub fn summary(runs: [TeamRun]) -> Text {
  rows = runs.map(run => summary_row(run))
  decision = match gate.decide(runs) {
    :release => "release"
    :hold => {
      blocking = runs.filter(run => run.blocks_release()).map(run => run.team.name)
      "hold: blocked by {blocking.join(", ")}"
    }
  }

  "{unicode.format_table(rows, [])}{decision}\n"
}

fn summary_row(run: TeamRun) -> List<Text> {
  outcomes = run.attempts.map(attempt => "{attempt.outcome()}")
  need = if run.team.required { "required" } else { "optional" }
  [run.team.name, need, "{run.verdict()}", "({outcomes.join(", ")})"]
}
