// Telling the owners of flaky checks.
import exec { Script }
import server/scenarios { run_command }
import ../fake_launchers { hangs, install, install_once, passes, rejects }
import ../main { arguments, with_registry }
import ../registry { Registry, Team }
import ../samples { team }

with scenarios

fn with_three_teams(notify: List<Text>?, scene: fn()) {
  teams = [Team { ..team("a"), owners: ["ann", "bo"] }, team("b"), team("c", required: false)]
  with_registry(Registry { reruns: 1, teams, notify }, scene)
}

test "a flaky check is logged with its owners, and doesn't block the release" with scenarios {
  with_three_teams(notify: none, () => {
    for name in ["a", "b", "c"] { install(name, passes) }
    for name in ["a", "c"] { install_once(name, rejects) }
    run = run_command(arguments)
    expect run.exit_code == 0
    expect run.stderr.contains(`warn: a check is flaky team="a" owners="ann, bo"`)
    expect run.stderr.count("is flaky") == 2
  })
}

test "the notify command is run once for each flaky team" with scenarios {
  with_three_teams(notify: ["tell", "-q"], () => {
    for name in ["a", "b", "c"] { install(name, passes) }
    for name in ["a", "c"] { install_once(name, rejects) }
    Exec.register("tell", passes)
    run = run_command(arguments)
    expect run.exit_code == 0 and not run.stderr.contains("error")
    expect Exec.calls.filter(words => words[0] == "tell").map(words => words.join(" ")).sorted()
      == ["tell -q a out ann bo", "tell -q c out c@example.com"]
  })
}

test "a notify command gets one minute, and its output is discarded" with scenarios {
  (run_time, errors) = each((59s, 0), (61s, 1))
  with_three_teams(notify: ["tell"], () => {
    for name in ["a", "b", "c"] { install(name, passes) }
    install_once("a", rejects)
    Exec.register("tell", Script { steps: [:stdout("sending\n"), :sleep(run_time)] })
    run = run_command(arguments)
    expect run.exit_code == 0 and run.stderr.count("weren't told") == errors
    expect not (run.stdout + run.stderr).contains("sending")
  })
}

test "a notify command that fails or hangs is logged, and the batch is released" with scenarios {
  script = each(rejects, hangs, Script { runnable: false })
  with_three_teams(notify: ["tell"], () => {
    for name in ["a", "b", "c"] { install(name, passes) }
    for name in ["a", "c"] { install_once(name, rejects) }
    Exec.register("tell", script)
    started = Clock.monotonic()
    run = run_command(arguments)
    expect run.exit_code == 0 and Clock.monotonic() - started < 90s
    expect run.stderr.count("error: the owners of a flaky check weren't told") == 2
    expect run.stderr.count("killed a process group") == if script.ignores_signals { 2 } else { 0 }
  })
}
