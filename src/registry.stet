// The registry: the JSON file that lists the consumer teams and their checks.
import json { Json }
import time
import ./variables { Variables }

// A name is part of its team's file names, and is printed as it is. Those have at most 255 bytes,
// of which the attempt's number and the rest may take 24.
pub type TeamName = Text
  where is_team_name(it), "must be lower-case letters, digits, - or _",
    it.size <= 231, "can't be longer than 231 characters"

// A program and its arguments.
pub type CommandLine = List<Text> where it.size > 0 and not it[0].is_empty(), "must name a program"

pub type Owners = List<Text> where it.size > 0, "must name at least one owner"

pub type TimeLimit = time.Seconds where it > 0s, "must be more than 0"

pub type OutputLimit = Int where it >= 1, "must be at least 1"

pub data Team is Json {
  name: TeamName,
  owners: Owners,
  command: CommandLine,
  timeout_seconds: TimeLimit,
  required: Bool = true,
  env: Variables = Map(),
}

// `notify` is run for each flaky team, to tell its owners.
pub data Registry is Json {
  reruns: Size,
  max_output_bytes: OutputLimit = 20_000_000,
  teams: List<Team>,
  notify: CommandLine? = none,
}

pub type Invalid = malformed(json.Error) | no_teams | repeated_name(Text)

pub Invalid is Shown {
  fn text(self) -> LogLine {
    match self {
      // The library leaves out the place of half a surrogate pair. Its `path` can't be shown, since
      // a variable's malformed name may have the value in it.
      :malformed(problem) if problem.logged_path() == "*" and problem.path.contains("].env") =>
        "a team's env {problem.reason}"
      :malformed(problem) => "{problem}"
      :no_teams => "no team is registered"
      :repeated_name(name) => "the team {name} is registered twice"
    }
  }
}

fn is_team_name(name: Str) -> Bool {
  not name.is_empty() and name.bytes.all(byte => byte is 'a'..='z' | '0'..='9' | '-' | '_')
}

pub spec fn has_distinct_names(teams: [Team]) -> Bool {
  every later in 0..teams.size {
    every earlier in 0..later { teams[earlier].name != teams[later].name }
  }
}

// Unknown fields are refused, so that a misspelled one can't go unnoticed.
pub fn parse(source: [u8]) -> Registry {
  claim if succeeds { result.teams.size > 0 and has_distinct_names(result.teams) }

  // One that decodes is used just as it was read, and is refused for no other reason.
  claim json.decode_strict<Registry>.calls.size == 1
  claim every json.decode_strict<Registry>(decoded_from, _, _) returned decoded {
    decoded_from == source
      and if decoded.teams.size > 0 and has_distinct_names(decoded.teams) {
        succeeds and result == decoded
      } else {
        fails
      }
  }

  registry = json.decode_strict<Registry>(source) catch e { fail Invalid.malformed(e) }

  // With no teams, every batch would be released unchecked.
  if registry.teams.is_empty() { fail Invalid.no_teams }

  for index, team in registry.teams {
    if registry.teams[..index].any(earlier => earlier.name == team.name) {
      fail Invalid.repeated_name(team.name)
    }
  }

  registry
}
