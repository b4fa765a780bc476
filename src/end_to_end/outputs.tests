// What's saved of each attempt's output.
import exec { Script, ScriptStep }
import server/scenarios {
  power_loss, read_file, read_file_bytes, remove_file, run_command, set_disk_fault, start_command,
  write_file,
}
import ../fake_launchers { hangs, install, install_once, passes, rejects }
import ../main { arguments, saved_report, with_registry, with_teams }
import ../registry { Registry }
import ../samples { team }
import ./model { Behavior, Plan, expected_outcomes }

with scenarios

type SmallLimit = Int where 1 <= it <= 40

fn expected_output(printed: [u8], limit: Int) -> List<u8> {
  if printed.size <= limit { return copy printed }
  concat([
    printed[..limit - limit / 2],
    "\n[bytes left out: {printed.size - limit}]\n",
    printed[printed.size - limit / 2..],
  ])
}

test "an output is whole, or says how much is missing, and no outcome changes" (
  pieces: List<Text>,
  limit: SmallLimit,
  behavior: Behavior,
) with scenarios {
  with_registry(Registry { reruns: 1, max_output_bytes: limit, teams: [team("a")] }, () => {
    var steps = List<ScriptStep>()
    for piece in pieces { steps.extend([:stdout(piece), :sleep(1ms)]) }
    steps.push(:sleep(behavior.run_time))
    install("a", Script { code: behavior.code, steps })
    run = run_command(arguments)
    expect run.exit_code == if behavior.outcome == "passed" { 0 } else { 1 }

    printed = pieces.join("")
    left_out = max(printed.size - limit, 0)
    attempts = saved_report().teams[0].attempts
    expect attempts.map(attempt => "{attempt.outcome}")
      == expected_outcomes(Plan { required: true, behaviors: [behavior; 3] }, reruns: 1)
    for attempt in attempts {
      expect read_file_bytes("out/{attempt.output}") == expected_output(printed, limit)
      expect attempt.output_bytes == expected_output(printed, limit).size
      expect attempt.bytes_left_out == left_out
    }

    expect run.stderr.count("an output was cut") == if left_out > 0 { attempts.size } else { 0 }
  })
}

test "the largest limit keeps an output whole" with scenarios {
  with_registry(
    Registry { reruns: 0, max_output_bytes: Int.max_value(), teams: [team("a")] },
    () => {
      install("a", passes)
      expect run_command(arguments).exit_code == 0 and read_file("out/a.1.log") == "fine\n"
    },
  )
}

test "an output is cut even if a signal or a shortage stops the run" with scenarios {
  is_signal = each(true, false)
  with_registry(Registry { reruns: 1, max_output_bytes: 4, teams: [team("a"), team("b")] }, () => {
    install("a", hangs)
    install("b", rejects)
    process = start_command(arguments)
    scenarios.wait(5s)
    if is_signal { process.signal(:term) } else { Exec.spawn.answer_next(:failed(:too_many)) }
    expect process.wait_for_exit(10s) == if is_signal { 143 } else { 3 }
    expect read_file("out/a.1.log") == "re\n[bytes left out: 4]\ng\n"
    expect process.stderr().count(`an output was cut team="a" attempt=1 bytes_left_out=4`) == 1
  })
}

test "output that can't be kept stops the other checks, and releases nothing" with scenarios {
  with_teams([team("a"), team("b")], () => {
    install("a", passes)
    install("b", hangs)
    process = start_command(arguments)
    scenarios.wait(5s)
    set_disk_fault(:full)
    expect process.wait_for_exit(10s) == 3
    expect process.stderr().contains(`killed a process group team="b" attempt=1`)
    expect process.stdout() == "" and read_file("out/verdict.json") is none
  })
}

test "no verdict names an output that was removed or rewritten during the run" with scenarios {
  // The first attempt is still running after 5 seconds, and both have ended after 30.
  (time, output) = each((5s, "a.1.log"), (15s, "a.1.log"), (15s, "a.2.log"), (30s, "a.2.log"))
  contents: Text? = each(none, "", "read", "reading\nand more")
  teams = [team("a", required: false), team("b")]
  with_registry(Registry { reruns: 1, max_output_bytes: each(100, 6), teams }, () => {
    install("a", Script { code: 1, steps: [:stdout("reading\n"), :sleep(10s)] })
    install("b", Script { steps: [:sleep(50s)] })
    process = start_command(arguments)
    scenarios.wait(time)
    path = "out/{output}"
    if contents is some(text) { write_file(path, text) } else { remove_file(path) }
    expect process.wait_for_exit(1m) == 3
    expect process.stderr().contains(output) and read_file("out/verdict.json") is none
  })
}

test "whatever fails, a verdict that survives a power cut has all of its outputs" with scenarios {
  (limit, saved): (Int, Str) = each((100, "fine\n"), (4, "fi\n[bytes left out: 1]\ne\n"))
  with_registry(
    Registry { reruns: 1, max_output_bytes: limit, teams: [team("a"), team("b")] },
    () => {
      for name in ["a", "b"] { install(name, passes) }
      install_once("b", rejects)
      exit_code = simulate(() => run_command(arguments).exit_code)
      power_loss()

      if exit_code == 0 { expect saved_report().decision is :release }
      if read_file("out/verdict.json") is none { return }
      for listed in saved_report().teams {
        for attempt in listed.attempts {
          // A fault may end a check partway through its output, but that one doesn't pass.
          output = read_file("out/{attempt.output}")
          expect if attempt.outcome is :passed { output == saved } else { output is not none }
        }
      }
    },
  )
}
