// Arguments, registries and folders that can't be used.
import tasks
import server/scenarios { CommandResult, read_file, run_command, write_file }
import ../fake_launchers { install, passes, rejects, starts }
import ../main {
  arguments, expect_refusal, files_in, replace_in, saved_report, text_of, with_teams,
}
import ../samples { team }

with scenarios

test "a bad registry, folder or location starts no check" with scenarios {
  with_teams([team("ads")], () => {
    write_file("empty.json", `{"reruns": 1, "teams": []}`)
    expect run_command("--registry empty.json --out out batch") == CommandResult {
      exit_code: 2,
      stderr: "consumer-gate: can't use the registry: no team is registered\n",
    }

    write_file("zero.json", text_of("teams.json").replace("20000000", "0"))
    refused = run_command("--registry zero.json --out out batch")
    expect refused.exit_code == 2 and refused.stderr.contains("max_output_bytes")

    expect run_command("--registry missing.json --out out batch").exit_code == 2
    expect run_command("--registry teams.json --out out ''").exit_code == 2
    write_file("out/verdict.json", "from an earlier run")
    expect run_command(arguments).exit_code == 2
    expect starts("ads") == 0
  })
}

test "a batch that's named like a request for help isn't released" with scenarios {
  with_teams([team("ads")], () => {
    install("ads", rejects)
    expect run_command("--registry teams.json --out out {each("-h", "--help")}").exit_code == 2
  })
}

test "an option that's given twice is refused, however it's written" with scenarios {
  (name, value, other): (Str, Str, Str) = each(
    ("--registry", "teams.json", "lax.json"),
    ("--out", "out", "other"),
    ("--resume", "first", "second"),
    ("--batch-id", "v1", "v2"),
  )
  again = "{name}{each(" ", "=")}{each(value, other)}"
  with_teams([team("ads")], () => {
    install("ads", passes)
    write_file("lax.json", text_of("teams.json"))
    expect run_command("--registry teams.json --out first --batch-id v1 s3://lake").exit_code == 0
    once = "--out out --resume first --batch-id v1"
    for words in ["{again} {once} s3://lake", "{once} s3://lake {again}"] {
      expect_refusal(words, "{name} was given more than once")
      expect files_in("other").is_empty()
    }
  })
}

test "what follows -- is the batch, and nothing more may follow" with scenarios {
  with_teams([team("ads")], () => {
    install("ads", passes)
    write_file("--out", "id")
    expect_refusal("--out out -- --out other", "too many arguments")
    expect run_command("--registry teams.json --out out -- --out").exit_code == 0
    expect saved_report().batch == "./--out"
  })
}

test "a name that's too long for a file is refused before any check starts" with scenarios {
  with_teams([team("ads"), team("other", required: false)], () => {
    for name in ["ads", "other"] { install(name, passes) }
    replace_in("teams.json", `"name":"other"`, "\"name\":\"{"x".repeat(250)}\"")
    expect run_command(arguments).exit_code == 2
    expect starts("ads") == 0
  })
}

test "of two runs that are given one folder, only one uses it" with scenarios {
  with_teams([team("ads")], () => {
    install("ads", passes)
    expect tasks.map_index(2, _ => run_command(arguments).exit_code).sorted() == [0, 2]
    expect read_file("out/ads.1.log") == "fine\n"
  })
}
