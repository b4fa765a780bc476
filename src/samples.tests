// The teams and attempts that tests build their cases from.
import ./gate { TeamRun }
import ./registry { Team }
import ./verdicts { Attempt, Ending, Group }

pub fn team(name: Str, required: Bool = true, limit: Duration = 1m) -> Team {
  Team { name, owners: ["{name}@example.com"], command: [name], timeout_seconds: limit, required }
}

pub fn attempts(endings: [Ending], group: Group = :exited) -> List<Attempt> {
  endings.map(ending => Attempt { ending, group, duration: 1s })
}

pub fn ran(listed: Team, endings: [Ending], group: Group = :exited) -> TeamRun {
  TeamRun { team: listed, attempts: attempts(endings, group), env_hash: none }
}
