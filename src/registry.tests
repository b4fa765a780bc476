const billing =
  `{"name": "billing", "owners": ["ann"], "command": ["check", "-q"], "timeout_seconds": 1.5}`

fn with_teams(teams: [Text]) -> Text { `{"reruns": 2, "teams": [` + teams.join(", ") + "]}" }

fn problem_with(source: Str) -> Text {
  _ = parse(source) catch e { return "{e}" }
  "none"
}

// What's wrong with a registry of one team, after one part of it has been replaced.
fn problem_after(part: Str, replacement: Str) -> Text {
  problem_with(with_teams([billing]).replace(part, replacement))
}

test "a team is required unless it says otherwise" {
  search = billing.replace(`"billing"`, `"search", "required": false`)
  registry = parse(with_teams([billing, search]))
  expect registry.reruns == 2
  expect registry.teams[0]
    == Team { name: "billing", owners: ["ann"], command: ["check", "-q"], timeout_seconds: 1.5s }
  expect registry.teams.map(team => team.required) == [true, false]
}

test "there has to be a team, and no name can be used twice" {
  expect problem_with(with_teams([])) == "no team is registered"
  expect problem_with(with_teams([billing, billing.replace("billing", "ads"), billing]))
    == "the team billing is registered twice"
}

test "a name can't lead out of the output folder" {
  expect problem_after("billing", each("../billing", "a/b", "", "Billing"))
    == `"teams[0].name": must be lower-case letters, digits, - or _`
}

test "a mistake is reported with its place" {
  expect problem_after(`["check", "-q"]`, each("[]", `[""]`))
    == `"teams[0].command": must name a program`
  expect problem_after(`["ann"]`, "[]") == `"teams[0].owners": must name at least one owner`
  expect problem_after("1.5", each("0", "-1")) == `"teams[0].timeout_seconds": must be more than 0`
  expect problem_after(`"reruns": 2`, `"reruns": -1`).starts_with(`"reruns": `)
  expect problem_after(`"owners"`, `"requird": false, "owners"`).contains("requird")
}

test "the limit on an output is a whole number of at least 1, and 20,000,000 by default" {
  expect parse(with_teams([billing])).max_output_bytes == 20_000_000
  expect problem_after(`"reruns"`, `"max_output_bytes": 1, "reruns"`) == "none"

  value = each("0", "-1", "1.5", `"9"`, "true", "null", "[9]")
  expect problem_after(`"reruns"`, `"max_output_bytes": ` + value + `, "reruns"`)
    .starts_with(`"max_output_bytes": `)
}
