// What a resume carries, and when it's refused.
import exec { Script }
import file_details
import io
import tasks
import server/scenarios {
  CommandResult, main_host, power_loss, read_file, remove_file, run_command, write_file,
}
import ../fake_launchers { crashes, hangs, install, install_once, passes, rejects, starts }
import ../main {
  expect_refusal, files_in, register, replace_in, run_into, saved_report, with_registry, with_teams,
}
import ../registry { Registry, Team }
import ../samples { team }

with scenarios

const resumes_first = "--out out --resume first batch"

fn held_teams() -> List<Team> {
  [team("a"), team("b"), team("c"), team("d", required: false)]
}

// In the folder `first`, a has passed, b is flaky, c has crashed and d has rejected. c is now
// fixed.
fn with_held_run(scene: fn()) {
  registered = Registry { reruns: 1, max_output_bytes: 9, notify: ["tell"], teams: held_teams() }
  with_registry(registered, () => {
    write_file("batch/part/orders.csv", "id,amount\n1,20\n")
    install("a", Script { steps: [:stdout("0123456789")] })
    for name in ["b", "c", "e"] { install(name, passes) }
    Exec.register("tell", passes)
    install_once("b", rejects)
    install_once("c", crashes)
    install("d", Script { code: 1, steps: [:stdout("no\n")] })
    expect run_into("first").stdout == """
      a  required  passed    (passed)
      b  required  flaky     (rejected, passed)
      c  required  crashed   (crashed)
      d  optional  rejected  (rejected, rejected)
      hold: blocked by c

      """
    scene()
  })
}

test "a resume runs only the teams that it can't carry, and tells no owner twice" with scenarios {
  with_held_run(() => {
    var teams = [team("e")] + held_teams()
    teams[1].owners = ["bo"]
    register(Registry { reruns: 2, notify: ["tell"], teams })
    expect run_into("out", "--resume first/") == CommandResult {
      stdout: """
        e  required  passed    (passed)
        a  required  passed    (passed) carried
        b  required  flaky     (rejected, passed) carried
        c  required  passed    (passed)
        d  optional  rejected  (rejected, rejected) carried
        release

        """,
      stderr: """
        info: a team was carried team="a" verdict=passed from="first/"
        info: a team was carried team="b" verdict=flaky from="first/"
        info: a team was carried team="d" verdict=rejected from="first/"
        info: an attempt ended team="e" attempt=1 outcome=passed reason="exited with 0"
        info: an attempt ended team="c" attempt=1 outcome=passed reason="exited with 0"

        """,
    }

    expect ["a", "b", "c", "d", "e", "tell"].map(name => starts(name)) == [1, 2, 2, 2, 1, 1]
    listed = saved_report().teams
    expect listed.map(each => each.carried_from) == [none, "first/", "first/", none, "first/"]
    expect listed.map(each => each.earlier_verdict) == [none, :passed, :flaky, :crashed, :rejected]
    expect listed[1].owners == ["bo"] and listed[1].attempts[0].bytes_left_out == 1
    expect read_file("out/a.1.log") == "01234\n[bytes left out: 1]\n6789"
    expect read_file("out/d.2.log") == "no\n"
  })
}

test "a resumed run can be resumed, though the first is gone" with scenarios {
  with_held_run(() => {
    expect run_into("second", "--resume first").exit_code == 0
    main_host().run_function(() => io.remove_tree("first"))
    register(Registry {
      reruns: 0,
      teams: [team("a"), team("b", limit: 61s), team("d"), Team { ..team("c"), command: ["d"] }],
    })

    install("c", rejects)
    run = run_into("third", "--resume second")
    expect run.exit_code == 1 and run.stdout == """
      a  required  passed    (passed) carried
      b  required  passed    (passed)
      d  required  rejected  (rejected)
      c  required  rejected  (rejected)
      hold: blocked by d, c

      """
    expect read_file("third/d.2.log") is none

    write_file("batch/part/orders.csv", "id,amount\n1,21\n")
    expect run_into("fourth", "--resume third") == CommandResult {
      exit_code: 2,
      stderr: "consumer-gate: can't resume: this isn't the same batch: the contents differ\n",
    }
  })
}

test "a batch that can't be read is resumed by its id, and no check need run" with scenarios {
  with_teams([team("a"), team("b")], () => {
    install("a", passes)
    install("b", hangs)
    command = "--registry teams.json s3://lake/orders"
    expect run_command("{command} --out first --batch-id v1").exit_code == 1
    refused = run_command("{command} --out second --batch-id v2 --resume first")
    expect refused.exit_code == 2
    expect refused.stderr.contains("isn't the same batch: the id differs")

    register(Registry { reruns: 0, teams: [team("a"), team("b", required: false)] })
    run = run_command("{command} --out second --batch-id v1 --resume first")
    expect run.exit_code == 0 and starts("a") + starts("b") == 2
    expect run.stdout == """
      a  required  passed     (passed) carried
      b  optional  timed_out  (timed_out) carried
      release

      """
  })
}

test "a verdict that's missing, damaged or wrong is refused" with scenarios {
  with_held_run(() => {
    replace_in("first/verdict.json", `"verdict": "crashed"`, `"verdict": "passed"`)
    expect_refusal(resumes_first, "doesn't follow from its attempts")
    replace_in("first/verdict.json", "]", "")
    expect_refusal(resumes_first, "verdict.json is damaged")
    remove_file("first/verdict.json")
    expect_refusal(resumes_first, "verdict.json")
    expect_refusal("--out out --resume nowhere batch", "nowhere")
  })
}

test "a run whose batch wasn't identified can't be resumed" with scenarios {
  with_teams([team("a")], () => {
    install("a", passes)
    expect run_command("--registry teams.json --out first s3://lake/orders").exit_code == 0
    for id in ["", "--batch-id v1"] {
      expect_refusal("--out out --resume first {id} s3://lake/orders", "doesn't identify its batch")
    }
  })
}

test "another location, id or contents is refused, and the folder can be used again"
    with scenarios {
  with_held_run(() => {
    expect_refusal("--out out --resume first ./batch", "isn't the same batch: the location")
    expect_refusal("--batch-id v1 {resumes_first}", "isn't the same batch: the id")
    write_file("batch/.more", "")
    expect_refusal(resumes_first, "isn't the same batch: the contents")
    main_host().run_function(() => file_details.make_symlink("nowhere", "batch/link"))
    expect_refusal(resumes_first, "isn't the same batch: the contents")
    main_host().run_function(() => io.remove_tree("batch"))
    expect_refusal(resumes_first, "can't find batch")
    write_file("batch/part/orders.csv", "id,amount\n1,20\n")
    expect run_into("out", "--resume first").exit_code == 0
  })
}

test "results that have a partition's name without ./ can't be resumed" with scenarios {
  with_teams([team("ads")], () => {
    install("ads", passes)
    write_file("dt=1/part.csv", "id")
    expect run_command("--registry teams.json --out first dt=1/part.csv").exit_code == 0
    expect run_command("--registry teams.json --out again --resume first dt=1/part.csv").stdout
      == "ads  required  passed  (passed) carried\nrelease\n"

    replace_in("first/verdict.json", "./dt=1", "dt=1")
    expect_refusal("--out out --resume first dt=1/part.csv", "the location differs")
  })
}

test "an output that's gone or has another size is refused, if it's to be carried" with scenarios {
  contents: Text? = each(none, "n", "no\n\n")
  with_held_run(() => {
    for path in ["first/c.1.log", "first/d.2.log"] {
      if contents is some(text) { write_file(path, text) } else { remove_file(path) }
    }

    expect_refusal(resumes_first, "d.2.log")
    write_file("first/d.2.log", "no\n")
    expect run_into("out", "--resume first").exit_code == 0
  })
}

test "a team that would run beside its earlier group is refused" with scenarios {
  with_held_run(() => {
    replace_in("first/verdict.json", `"group": "exited"`, `"group": "still_running"`)
    expect_refusal(resumes_first, "still_running")

    // The report is carried along with the team.
    register(Registry { reruns: 0, teams: [team("c", required: false)] })
    expect run_into("second", "--resume first").exit_code == 0
    register(Registry { reruns: 0, teams: [team("c")] })
    expect_refusal("--out out --resume second batch", "still_running")
  })
}

test "results can't go inside the earlier ones" with scenarios {
  out = each("first", "first/again", "./first/deep/er", "batch/../first/again")
  with_held_run(() => expect_refusal("--out {out} --resume first batch", "inside"))
}

test "two runs can resume one folder at once, but only one can use each --out" with scenarios {
  with_held_run(() => {
    earlier = files_in("first")
    outs: List<Text> = ["out", "out", "other"]
    expect tasks.map(outs, out => run_into(out, "--resume first").exit_code).sorted() == [0, 0, 2]
    for out in outs { expect read_file("{out}/d.2.log") == "no\n" }
    expect files_in("first") == earlier
  })
}

test "whatever fails, a resume's verdict has its outputs, and the earlier ones stay"
    with scenarios {
  with_held_run(() => {
    earlier = files_in("first")
    exit_code = simulate(() => run_into("out", "--resume first").exit_code)
    power_loss()

    expect files_in("first") == earlier
    if exit_code == 0 { expect saved_report().decision is :release }
    if read_file("out/verdict.json") is none { return }
    expect saved_report().teams.map(listed => "{listed.name}") == ["a", "b", "c", "d"]
    for name in ["a.1.log", "b.1.log", "b.2.log", "d.1.log", "d.2.log"] {
      expect read_file("out/{name}") == read_file("first/{name}")
    }
  })
}

test "whatever fails, nothing is carried to a batch that has changed" with scenarios {
  with_held_run(() => {
    write_file("batch/part/returns.csv", "id\n")
    calls = Exec.calls.size
    simulate(() => { expect run_into("out", "--resume first").exit_code != 0 })
    expect Exec.calls.size == calls and files_in("out").is_empty()
  })
}
