// Runs that resume one another, day after day, against a model.
import exec { Script, ScriptStep }
import io
import server/scenarios { main_host, read_file, write_file }
import ../fake_launchers { install_once }
import ../main { register, run_into, saved_report, with_teams }
import ../registry { Registry, Team }
import ../samples { team }
import ./model { Plan, Reruns, expected_outcomes, expected_verdict }

with scenarios

// A team as it's registered for one run, and what its check would then do.
data Listing { has_flag: Bool, has_longer_limit: Bool, variable: Bool?, plan: Plan }
type Day = [Listing?; 3] where it.any(listing => listing is not none)
data Known { listing: Listing, outcomes: List<Text>, day: Int }

test "a chain of resumes matches a simple model" (days: [Day; 3], reruns: [Reruns; 3])
    with scenarios {
  with_teams([], () => {
    write_file("batch", "id")
    var earlier = Map<Text, Known>()
    for day, listings in days {
      var today = Map<Text, Known>(), teams = List<Team>(), to_start = 0
      for index, slot in listings {
        listing = slot else continue
        name = "t{(index + day) % 3}"
        limit = if listing.has_longer_limit { 2m } else { 1m }
        teams.push(team(name, listing.plan.required, limit))
        if listing.has_flag { teams[teams.size - 1].command.push("--strict") }
        if listing.variable is some(value) { teams[teams.size - 1].env["STRICT"] = "{value}" }

        if earlier.get(name) is some(known)
            and known.listing.has_flag == listing.has_flag
            and known.listing.has_longer_limit == listing.has_longer_limit
            and known.listing.variable == listing.variable
            and (expected_verdict(known.outcomes) is "passed" | "flaky"
              or not listing.plan.required) {
          today[name] = Known { ..known, listing }
          continue
        }

        outcomes = expected_outcomes(listing.plan, reruns[day])
        today[name] = Known { listing, outcomes, day }
        to_start += outcomes.size
        for number, behavior in listing.plan.behaviors[..outcomes.size] {
          steps: List<ScriptStep> = [:stdout("{day} {name} {number}"), :sleep(behavior.run_time)]
          install_once(name, Script { code: behavior.code, steps })
        }
      }

      register(Registry { reruns: reruns[day], teams })
      calls = Exec.calls.size
      exit_code = run_into("out", if day == 0 { "" } else { "--resume last" }).exit_code
      expect Exec.calls.size == calls + to_start
      main_host().run_function(() => io.remove_tree("last"))
      expect_results(today, earlier, day, exit_code)
      main_host().run_function(() => io.rename("out", "last"))
      earlier = today
    }
  })
}

fn expect_results(today: Map<Text, Known>, earlier: Map<Text, Known>, day: Int, exit_code: Int) {
  report = saved_report()
  expect report.teams.map(listed => "{listed.name}") == today.keys()

  var is_held = false
  for listed in report.teams {
    known = today[listed.name]
    verdict = expected_verdict(known.outcomes)
    expect "{listed.verdict}" == verdict and listed.required == known.listing.plan.required
    expect listed.attempts.map(attempt => "{attempt.outcome}") == known.outcomes
    expect listed.carried_from == if known.day == day { none } else { "last" }
    expect listed.earlier_verdict.map(before => "{before}")
      == earlier.get(listed.name).map(before => expected_verdict(before.outcomes))
    for number, attempt in listed.attempts {
      expect read_file("out/{attempt.output}") == "{known.day} {listed.name} {number}"
    }

    if listed.required and verdict != "passed" and verdict != "flaky" { is_held = true }
  }

  expect (report.decision, exit_code) == if is_held { (:hold, 1) } else { (:release, 0) }
}
