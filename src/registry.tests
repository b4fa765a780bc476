const billing =
  `{"name": "billing", "owners": ["ann"], "command": ["check", "-q"], "timeout_seconds": 1.5}`

fn with_teams(teams: [Text]) -> Text { `{"reruns": 2, "teams": [` + teams.join(", ") + "]}" }

fn problem_with(source: Str) -> Text {
  _ = parse(source) catch e { return "{e}" }
  "none"
}

// What's wrong with a registry of one team, after one part of it has been replaced.
fn problem_after(part: Str, replacement: Str) -> Text {
  problem_with(with_teams([billing]).replace(part, replacement))
}

test "a team is required unless it says otherwise" {
  search = billing.replace(`"billing"`, `"search", "required": false`)
  registry = parse(with_teams([billing, search]))
  expect registry.reruns == 2
  expect registry.teams[0]
    == Team { name: "billing", owners: ["ann"], command: ["check", "-q"], timeout_seconds: 1.5s }
  expect registry.teams.map(team => team.required) == [true, false]
}

test "there has to be a team, and no name can be used twice" {
  expect problem_with(with_teams([])) == "no team is registered"
  expect problem_with(with_teams([billing, billing.replace("billing", "ads"), billing]))
    == "the team billing is registered twice"
}

test "a name can't lead out of the output folder" {
  expect problem_after("billing", each("../billing", "a/b", "", "Billing"))
    == `"teams[0].name": must be lower-case letters, digits, - or _`
}

test "a mistake is reported with its place" {
  expect problem_after(`["check", "-q"]`, each("[]", `[""]`))
    == `"teams[0].command": must name a program`
  expect problem_after(`["ann"]`, "[]") == `"teams[0].owners": must name at least one owner`
  expect problem_after("1.5", each("0", "-1")) == `"teams[0].timeout_seconds": must be more than 0`
  expect problem_after(`"reruns": 2`, `"reruns": -1`).starts_with(`"reruns": `)
  expect problem_after(`"owners"`, `"requird": false, "owners"`).contains("requird")
}

test "the limit on an output is a whole number of at least 1, and 20,000,000 by default" {
  expect parse(with_teams([billing])).max_output_bytes == 20_000_000
  expect problem_after(`"reruns"`, `"max_output_bytes": 1, "reruns"`) == "none"

  value = each("0", "-1", "1.5", `"9"`, "true", "null", "[9]")
  expect problem_after(`"reruns"`, `"max_output_bytes": ` + value + `, "reruns"`)
    .starts_with(`"max_output_bytes": `)
}

fn with_env(env: Str) -> Text {
  with_teams([billing.replace(`"owners"`, "\"env\": {env}, \"owners\"")])
}

test "variables are read as written, in any order, and an empty env is the same as none" {
  expect parse(with_env(`{"_k9": "", "_K9": " $HOME \"a=b\"\n\u00e9 "}`)).teams[0].env
    == Map.of_pairs([("_K9", " $HOME \"a=b\"\né "), ("_k9", "")])
  expect parse(with_env(`{}`)) == parse(with_teams([billing]))
}

test "a bad env is refused, in a message that says so and has no value in it" {
  env = each(
    each("null", "8642", "[]", `"A=8642"`, `["A=8642"]`),
    `{"` + each("", "9A", "A-B", "A B", "é", `A\u0000`, `A\ud800`, "A=8642") + `": "8642"}`,
    `{"A": ` + each("8642", "true", "null", `["8642"]`, `{"8642": "8642"}`) + "}",
    `{"A": "8642` + each(`\u0000`, `\ud800`) + `"}`,
    `{"A": "8642", "B": "", "` + each("A", `\u0041`) + `": "8642"}`,
    `{"A": "8642"}, "env": {"B": "8642"}`,
  )
  problem = problem_with(with_env(env))
  expect problem.contains("env") and not problem.contains("8642")
}

test "no other mistake near a value shows it" {
  env = each(`{"A": x8642}`, `{"A": "8"8642"}`, `{"A": "8642\q"}`, `{"A=8642"}`, `{}, "A=8642": ""`)
  problem = problem_with(with_env(env))
  expect problem != "none" and not problem.contains("8642")
}
