// Where a team's own variables go, and where they mustn't.
import exec { Script }
import server/scenarios { run_command, write_file }
import ../fake_launchers {
  crashes, hangs, install, install_once, launches_of, passes, rejects, starts,
}
import ../main {
  arguments, files_in, register, replace_in, run_into, saved_report, with_registry, with_teams,
}
import ../registry { Registry, Team }
import ../samples { team }
import ../variables { Name, Value }

with scenarios

fn team_with(name: Str, env: [(Name, Value)]) -> Team {
  Team { ..team(name), env: Map.of_pairs(env) }
}

// The variables that were added to the runner's, for each of a team's attempts.
fn variables_given(name: Str) -> List<List<Text>> {
  launches_of(name).map(launch => launch.env.map((variable, value) => "{variable}={value}"))
}

test "a team's variables reach each of its attempts, and no other command" with scenarios {
  teams = [
    team_with("a", [("DB_URL", "db://a"), ("MAX_NULLS", "")]),
    team("b"),
    team_with("c", [("DB_URL", "$HOME")]),
  ]
  with_registry(Registry { reruns: 1, teams, notify: ["tell"] }, () => {
    for name in ["a", "b", "c"] { install(name, passes) }
    Exec.register("tell", passes)
    for name in ["a", "b"] { install_once(name, rejects) }
    install_once("c", hangs)
    expect run_command(arguments).exit_code == 1
    for listed in teams {
      expect variables_given(listed.name)
        == List.filled(2, listed.env.map((name, value) => "{name}={value}"))
    }

    // A launcher or a notify command starts with none.
    expect starts("tell") == 2
    for index, words in Exec.calls {
      options = Exec.start_settings[index]
      if words[0] != "main" {
        expect options.env.is_empty() and options.settings.is_empty()
      }
    }
  })
}

test "no value is saved or printed, however the check ends" with scenarios {
  script = each(passes, rejects, crashes, hangs, Script { runnable: false })
  teams = [team_with("a", [("DB_URL", "db://a:hunter2"), ("PATH", "/hunter2")])]
  with_registry(Registry { reruns: 1, teams, notify: ["tell"] }, () => {
    install("a", passes)
    install_once("a", script)
    Exec.register("tell", crashes)
    run = run_command(arguments)
    expect saved_report().teams.size == 1 and not (run.stdout + run.stderr).contains("hunter2")
    expect not files_in("out").any(((_, bytes)) => bytes.contains("hunter2"))
  })
}

test "a bad env starts no check, even if its team is optional" with scenarios {
  (good, bad) = each(("MAX_NULLS", "MAX=NULLS"), (`"hunter2"`, each("0", `"hunter2\u0000"`)))
  teams = [team("a"), Team { ..team_with("b", [("MAX_NULLS", "hunter2")]), required: false }]
  with_teams(teams, () => {
    replace_in("teams.json", good, bad)
    run = run_command(arguments)
    expect run.exit_code == 2 and run.stdout == "" and starts("a") + starts("b") == 0
    expect run.stderr.contains("env") and not run.stderr.contains("hunter2")
  })
}

test "the verdict has a hash of each team's own variables, if it has any" with scenarios {
  teams = [team_with("a", [("N", "1")]), team("b"), team_with("c", [("N", "2")])]
  with_teams(teams, () => {
    for listed in teams { install(listed.name, passes) }
    expect run_command(arguments).exit_code == 0
    for index, listed in saved_report().teams {
      for at, other in teams {
        expect variables.matches(other.env, listed.env_hash) == (at == index)
      }
    }
  })
}

test "a resume reruns a team whose variables were added, changed or removed" with scenarios {
  (url, limit): ((Name, Value), (Name, Value)) = (("DB_URL", "hunter2"), ("MAX_NULLS", "5"))
  earlier = [team("a"), team_with("b", [url]), team_with("c", [url]), team_with("d", [url, limit])]
  with_teams(earlier, () => {
    write_file("batch", "id")
    for name in ["a", "b", "c", "d"] { install(name, passes) }
    expect run_into("first").exit_code == 0

    teams = [
      team_with("a", [url]),
      team_with("b", [("DB_URL", "hunter3")]),
      team("c"),
      team_with("d", [limit, url]),
    ]
    register(Registry { reruns: 0, teams })
    second = run_into("second", "--resume first")
    expect second.stdout == """
      a  required  passed  (passed)
      b  required  passed  (passed)
      c  required  passed  (passed)
      d  required  passed  (passed) carried
      release

      """
    expect variables_given("b") == [["DB_URL=hunter2"], ["DB_URL=hunter3"]]
    expect not second.stderr.contains("hunter")
    expect not files_in("second").any(((_, bytes)) => bytes.contains("hunter"))

    // A carried team's variables are still known to the next resume.
    expect run_into("third", "--resume second").stdout.count("carried") == 4
    register(Registry { reruns: 0, teams: [team("d")] })
    expect run_into("fourth", "--resume third").stdout == "d  required  passed  (passed)\nrelease\n"
  })
}
