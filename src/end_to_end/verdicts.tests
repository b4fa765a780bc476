// How the checks are run and rerun, and what's decided from their attempts.
import exec { Script, ScriptStep }
import server/scenarios { read_file, run_command }
import ../fake_launchers {
  crashes, failing, hangs, install, install_once, launcher_path, launches_of, passes, rejects,
}
import ../launcher { Launch }
import ../main { arguments, saved_report, with_registry, with_teams }
import ../registry { Registry, Team }
import ../samples { team }
import ./model { Plan, Reruns, expected_outcomes, expected_verdict }

with scenarios

test "every check gets the batch's location, and they all run at once" with scenarios {
  with_teams([Team { ..team("ads"), command: ["ads", "--strict"] }, team("billing")], () => {
    for name in ["ads", "billing"] { install(name, passes) }
    started = Clock.monotonic()
    run = run_command(arguments)
    expect Clock.monotonic() - started < 11s
    expect run.exit_code == 0
    expect run.stdout
      == "ads      required  passed  (passed)\nbilling  required  passed  (passed)\nrelease\n"
    batch = "s3://lake/batch-7"
    expect launches_of("ads") == [Launch { command: ["ads", "--strict"], env: Map(), batch }]
    expect launches_of("billing") == [Launch { command: ["billing"], env: Map(), batch }]
  })
}

test "a rejection, a crash, a hang or a missing program holds the batch" with scenarios {
  with_teams(["a", "b", "c", "d", "e"].map(name => team(name)), () => {
    install("a", passes)
    install("b", rejects)
    install("c", crashes)
    install("d", hangs)
    Exec.register(launcher_path, failing(:not_started("no such file or folder")), ["e"])
    run = run_command(arguments)
    expect run.exit_code == 1
    expect run.stdout == """
      a  required  passed     (passed)
      b  required  rejected   (rejected)
      c  required  crashed    (crashed)
      d  required  timed_out  (timed_out)
      e  required  crashed    (crashed)
      hold: blocked by b, c, d, e

      """
    expect read_file("out/b.1.log") == "a column is missing\n"
    expect read_file("out/d.1.log") == "reading\n" and read_file("out/e.1.log") == ""
    expect saved_report().teams[4].attempts[0].reason == "couldn't start: no such file or folder"
  })
}

test "each team has its own time limit, and an optional one blocks nothing" with scenarios {
  with_teams([team("a", required: false, limit: 9s), team("b", limit: 11s)], () => {
    for name in ["a", "b"] { install(name, passes) }
    run = run_command(arguments)
    expect run.exit_code == 0
    expect run.stdout
      == "a  optional  timed_out  (timed_out)\nb  required  passed     (passed)\nrelease\n"
  })
}

test "reruns tell a flaky check from a real rejection" with scenarios {
  with_registry(Registry { reruns: 2, teams: [team("a"), team("b"), team("c")] }, () => {
    install("a", passes)
    install("b", rejects)
    install("c", passes)
    install_once("c", rejects)
    expect run_command(arguments).stdout == """
      a  required  passed    (passed)
      b  required  rejected  (rejected, rejected, rejected)
      c  required  flaky     (rejected, passed, passed)
      hold: blocked by b

      """
    expect read_file("out/c.1.log") == "a column is missing\n"
    expect read_file("out/c.2.log") == "fine\n"
  })
}

test "a rerun doesn't wait for another team's check" with scenarios {
  with_registry(Registry { reruns: 2, teams: [team("quick"), team("slow")] }, () => {
    install("quick", passes)
    install_once("quick", rejects)
    install("slow", Script { steps: [:sleep(50s)] })
    started = Clock.monotonic()
    expect run_command(arguments).exit_code == 0
    expect Clock.monotonic() - started < 51s
  })
}

test "each attempt's outcome is logged, and so is each group that was killed" with scenarios {
  with_registry(Registry { reruns: 2, teams: [team("ads")] }, () => {
    for script in [rejects, hangs, crashes] { install_once("ads", script) }
    expect run_command(arguments).stderr == """
      info: an attempt ended team="ads" attempt=1 outcome=rejected reason="exited with 1"
      warn: killed a process group team="ads" attempt=2
      info: an attempt ended team="ads" attempt=2 outcome=timed_out reason="ran past its time limit"
      info: an attempt ended team="ads" attempt=3 outcome=crashed reason="exited with 139"

      """
  })
}

type Plans = List<Plan> where 1 <= it.size <= 4

test "the verdict matches a simple model" (plans: Plans, reruns: Reruns) with scenarios {
  teams = List.filled_by(plans.size, index => team("t{index}", plans[index].required))
  with_registry(Registry { reruns, teams }, () => {
    for index, plan in plans {
      for number, behavior in plan.behaviors {
        steps: List<ScriptStep> = [:stdout("{index} {number}"), :sleep(behavior.run_time)]
        install_once("t{index}", Script { code: behavior.code, steps })
      }
    }

    exit_code = run_command(arguments).exit_code
    report = saved_report()
    expect report.teams.map(listed => listed.name) == teams.map(registered => registered.name)

    var is_held = false
    for index, listed in report.teams {
      outcomes = expected_outcomes(plans[index], reruns)
      verdict = expected_verdict(outcomes)
      expect listed.attempts.map(attempt => "{attempt.outcome}") == outcomes
      expect "{listed.verdict}" == verdict
      for number, attempt in listed.attempts {
        expect read_file("out/{attempt.output}") == "{index} {number}"
      }

      if plans[index].required and verdict != "passed" and verdict != "flaky" { is_held = true }
    }

    expect (report.decision, exit_code) == if is_held { (:hold, 1) } else { (:release, 0) }
  })
}

test "whatever fails, a rejected batch isn't released" with scenarios {
  with_registry(Registry { reruns: 1, teams: [team("a"), team("b")] }, () => {
    install("a", passes)
    install("b", rejects)
    simulate(() => { expect run_command(arguments).exit_code != 0 })
    if read_file("out/verdict.json") is not none {
      report = saved_report()
      expect report.decision is :hold and report.teams.map(listed => listed.name) == ["a", "b"]
      expect report.teams[1].attempts.all(attempt => attempt.outcome is not :passed)
      for listed in report.teams {
        expect listed.attempts.all(attempt => read_file("out/{attempt.output}") is not none)
      }
    }
  })
}
