// Starts that are slow, or that the runner has no room for.
import exec { Script, ScriptStep }
import system { FsError }
import server/scenarios { read_file, run_command, start_command }
import ../fake_launchers { failing, hangs, install, launcher_path, passes, rejects, starts }
import ../launcher
import ../main { arguments, with_registry }
import ../registry { Registry }
import ../samples { team }

with scenarios

test "a shortage at a rerun stops the run, and blames nobody" with scenarios {
  (reason, named): (FsError, Str) =
    each((:too_many, "file descriptors"), (:busy, "processes"), (:other, "memory"))
  with_registry(Registry { reruns: 1, teams: [team("a"), team("b", each(true, false))] }, () => {
    install("a", hangs)
    install("b", rejects)
    process = start_command(arguments)
    scenarios.wait(5s)
    Exec.spawn.answer_next(:failed(reason))
    expect process.wait_for_exit(10s) == 3
    expect process.stderr().contains(named) and not process.stderr().contains("crashed")
    expect process.stderr().contains(`killed a process group team="a" attempt=1`)
    expect process.stdout() == "" and read_file("out/verdict.json") is none
  })
}

test "a launcher that runs short or dies stops the run, and blames nobody" with scenarios {
  (script, named): (Script, Str) = each(
    (failing(:shortage(:processes)), "lack of processes"),
    (Script { code: each(0, 1, 102), steps: [:read_to_end, :stderr("out of memory\n")] }, "memory"),
  )
  with_registry(Registry { reruns: 1, teams: ["a", "b", "c"].map(name => team(name)) }, () => {
    install("a", hangs)
    for name in ["b", "c"] { Exec.register(launcher_path, script, [name]) }
    run = run_command(arguments)
    expect run.exit_code == 3 and run.stderr.contains(named) and starts("b") == 1
    expect run.stderr.count("outcome=") == run.stderr.count("outcome=interrupted")
    expect run.stderr.contains(`killed a process group team="a" attempt=1`)
    expect run.stdout == "" and read_file("out/verdict.json") is none
  })
}

test "the time to start counts against a team's own limit, and no other's" with scenarios {
  // The launcher is slow before its report, or after it.
  (before, after) = each((55s, 0s), (0s, 55s), (1h, 0s), (0s, 1h))
  steps: List<ScriptStep> = [
    :read_to_end,
    :sleep(before),
    :stdout(launcher.ready_report),
    :sleep(after + 10s),
  ]
  teams = [team("slow", required: false), team("quick", limit: 11s)]
  with_registry(Registry { reruns: 1, teams }, () => {
    Exec.register(launcher_path, Script { steps }, ["slow"])
    install("quick", passes)
    expect run_command(arguments).stdout == """
      slow   optional  timed_out  (timed_out, timed_out)
      quick  required  passed     (passed)
      release

      """
  })
}
