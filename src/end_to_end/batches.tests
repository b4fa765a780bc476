// Which batch the checks get, and what happens if it changes.
import exec { Script }
import file_details
import server/scenarios {
  main_host, read_file, remove_file, run_command, start_command, write_file,
}
import ../fake_launchers { install, install_once, launches_of, passes, rejects, starts }
import ../main { expect_refusal, saved_report, with_registry, with_teams }
import ../registry { Registry }
import ../samples { team }

with scenarios

test "a check is given the batch that was named, and never as an option or an assignment"
    with scenarios {
  start = each("", "./", "/data/", "s3://lake/", "@stage/", "-", "--")
  location = start + each("h", "help", "version=2", "-7", "dev/stdin", "dt=1/part", "lake/dt=1")
  with_teams([team("ads")], () => {
    install("ads", passes)
    if not location.contains(":/") { write_file(location.trim_prefix("./"), "id") }
    expect run_command("--registry teams.json --out out -- {location}").exit_code == 0
    given = saved_report().batch
    expect launches_of("ads")[0].batch == given and not given.starts_with("-")
    is_misread = location.starts_with("-") or location is "version=2" | "dt=1/part"
    expect given == if is_misread { "./{location}" } else { location }
  })
}

test "a stream of the runner's, which no check can read, is refused as a batch" with scenarios {
  location = each("-", "/dev/stdin", "/dev/fd/0", "/dev/fd/63", "/proc/self/fd/11")
  with_teams([team("ads")], () => {
    install("ads", passes)
    expect run_command("--registry teams.json --out out {location}").exit_code == 2
    expect starts("ads") == 0
  })
}

test "a misspelled batch is refused, though its check would pass it" with scenarios {
  with_teams([team("ads")], () => {
    install("ads", passes)
    write_file("batch.csv", "id,state\n1,BAD\n")
    id = each("", "--batch-id v1")
    for path in ["bacth.csv", "batch.csv/below", "s3:lake", "/lake/orders"] {
      expect_refusal("--out out {id} {path}", "can't find {path}")
    }

    // The run's own folder is no stand-in for it.
    expect_refusal("--out out {id} out", "can't find out")
  })
}

test "the verdict identifies the batch as it was before any check started" with scenarios {
  with_teams([team("ads")], () => {
    install("ads", rejects)
    write_file("batch", "abc")
    process = start_command("--registry teams.json --out out batch")
    scenarios.wait(5s)
    write_file("batch", "fixed")
    expect process.wait_for_exit(10s) == 1 and saved_report().batch_id is none
    expect saved_report().batch_digest
      == "file:ba7816bf8f01cfea414140de5dae2223b00361a396177a9cb410ff61f20015ad"
  })
}

test "a batch that changes during the run isn't released, and no owner is told" with scenarios {
  with_registry(Registry { reruns: 1, notify: ["tell"], teams: [team("a"), team("b")] }, () => {
    install("a", passes)
    Exec.register("tell", passes)
    install_once("a", rejects)
    install("b", Script { steps: [:sleep(50s)] })
    write_file("batch.csv", "id,state\n1,ok\n")
    process = start_command("--registry teams.json --out out batch.csv")
    scenarios.wait(30s)
    write_file("batch.csv", "id,state\n1,ok\n2,BAD\n")
    expect process.wait_for_exit(1m) == 3 and process.stderr().contains("the batch changed")
    expect process.stdout() == "" and read_file("out/verdict.json") is none
    expect starts("tell") == 0 and not process.stderr().contains("is flaky")
  })
}

table Part | path: Str {
  top      | "batch/a"
  hidden   | "batch/.a"
  below    | "batch/part/a"
  linked   | "store/a"
  like_out | "batch/part/out/a.1.log"
}

// What a producer may do to a batch. `jam` adds a link that leads nowhere.
type Edit = write(Part, Bool) | remove(Part) | jam
type Edits = List<Edit> where it.size <= 3

test "a batch is only released if it ends as it began, and a hold is always saved" (
  edits: Edits,
  is_good: Bool,
  has_id: Bool,
  is_out_inside: Bool,
) with scenarios {
  with_teams([team("a")], () => {
    install("a", if is_good { passes } else { rejects })
    at_first = Map.of([Part.top, :below, :linked], part => (part, true))
    for part, flag in at_first { write_file(part.path, "{flag}") }
    main_host().run_function(() => file_details.make_symlink("../store", "batch/link"))

    out = if is_out_inside { "batch/new/out" } else { "out" }
    id = if has_id { "--batch-id v1" } else { "" }
    process = start_command("--registry teams.json --out {out} {id} batch")
    var at_last = copy at_first
    for number, change in edits {
      scenarios.wait(2s)
      match change {
        :write(part, flag) => {
          write_file(part.path, "{flag}")
          at_last[part] = flag
        }
        :remove(part) => if at_last.swap_remove(part) is not none { remove_file(part.path) }
        :jam => main_host().run_function(() => file_details.make_symlink("no", "batch/{number}"))
      }
    }

    is_same = at_last == at_first and not edits.has(:jam)
    exit_code = if not is_good { 1 } else if is_same or has_id { 0 } else { 3 }
    expect process.wait_for_exit(1m) == exit_code
    expect (read_file("{out}/verdict.json") is none) == (exit_code == 3)
  })
}

test "an id stands in for the contents, and is never empty" with scenarios {
  with_teams([team("ads")], () => {
    install("ads", passes)
    write_file("batch", "abc")
    expect run_command("--registry teams.json --out out --batch-id '' batch").exit_code == 2
    expect run_command("--registry teams.json --out out --batch-id v1 batch").exit_code == 0
    expect saved_report().batch_id == "v1" and saved_report().batch_digest is none
  })
}
