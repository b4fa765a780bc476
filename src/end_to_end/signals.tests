// Stopping a run by a signal.
import unix { SignalKind }
import server/scenarios { read_file, start_command }
import ../fake_launchers { hangs, install, install_for_all, launcher_path, starts }
import ../main { arguments, with_registry, with_teams }
import ../registry { Registry }
import ../samples { team }

with scenarios

test "a signal kills every group, and leaves no verdict" with scenarios {
  (signal, exit_code): (SignalKind, Int) = each((:hup, 129), (:int, 130), (:term, 143))
  with_registry(Registry { reruns: 2, teams: [team("a"), team("b", required: false)] }, () => {
    for name in ["a", "b"] { install(name, hangs) }
    process = start_command(arguments)
    scenarios.wait(5s)
    process.signal(signal)
    expect process.wait_for_exit(3s) == exit_code
    for name in ["a", "b"] {
      expect process.stderr().contains("killed a process group team=\"{name}\" attempt=1")
      expect read_file("out/{name}.1.log") == "reading\n"
      expect starts(name) == 1
    }

    expect read_file("out/verdict.json") is none
  })
}

test "a signal while the checks are being started starts no more of them" with scenarios {
  with_teams(List.filled_by(60, index => team("t{index}")), () => {
    install_for_all(hangs)
    process = start_command(arguments)
    scenarios.wait(30ms)
    started = Exec.calls.count(words => words[0] == launcher_path)
    expect 0 < started < 50
    process.signal(:term)
    expect process.wait_for_exit(3s) == 143

    // One may be under way.
    expect Exec.calls.count(words => words[0] == launcher_path) <= started + 1
    expect read_file("out/verdict.json") is none
  })
}

test "after a signal, the runner waits long enough to name a group that survives" with scenarios {
  with_teams([team("a")], () => {
    install("a", hangs)
    process = start_command(arguments)
    scenarios.wait(5s)
    for _ in 0..3 { Exec.signal.answer_next(:done) }  // SIGTERM, SIGCONT and SIGKILL do nothing.
    process.signal(:term)
    expect process.wait_for_exit(13s) == 143
    expect process.stderr().contains(`still running after SIGKILL team="a" attempt=1`)
  })
}
