// These tests look at the calls that the runner makes to start and kill processes.
import exec { FakeExec, FakeStreams, Orphan, Script, Scripts }
import io
import system { FakeDisk, FakeLog }
import ./fake_launchers { hangs, install_for_all, install_once }
import ./registry { Registry }
import ./samples { ran, team }

with Exec, Scripts = FakeExec.new(),
  Net = FakeStreams.new(),
  Fs, Disk, FileInfo, FileControl = FakeDisk.new(),
  Log = FakeLog.new()

fn run_registry(registered: Registry) -> List<TeamRun> {
  planned = registered.teams.map(listed => ran(listed, []))
  run_checks(
    planned,
    registered.reruns,
    registered.max_output_bytes,
    "batch",
    Results.create("out"),
  )
}

fn run_one_team(reruns: Size) -> TeamRun {
  run_registry(Registry { reruns, teams: [team("ads")] })[0]
}

// Starting and ending a fake check take a few milliseconds.
fn took(attempt: Attempt, time: Duration) -> Bool { time <= attempt.duration < time + 50ms }

test "a hung group gets SIGTERM at its limit" {
  install_for_all(Script { ..hangs, ignores_signals: false })
  expect took(run_one_team(reruns: 0).attempts[0], 1m)
  expect Exec.signals[0] == :term
}

test "a group that ignores SIGTERM gets SIGKILL 2 seconds later, in every attempt" {
  install_for_all(hangs)
  expect run_one_team(reruns: 1).attempts.count(attempt => took(attempt, 1m + 2s)) == 2
  expect Exec.signals.filter(signal => signal != :cont) == [:term, :kill, :term, :kill]
}

test "a hung attempt's group is killed, and has ended, before its rerun starts" {
  install_for_all(hangs)
  run = run_one_team(reruns: 2)
  expect run.attempts.map(attempt => (attempt.ending, attempt.group))
    == List.filled(3, (:timed_out, :killed))
  expect Exec.spawn.calls.size == 3
  expect Exec.start_settings.all(options => options.group is :tree(_))

  // A test can't see what a spawn returned, so each attempt is marked by the request for its
  // output.
  expect Exec.stream(of: :output) called
  expect before Exec.spawn(_, _) {
    after Exec.stream(_, _) returned _ {
      Exec.signal(kind: :kill, group: true) returned :done and Exec.wait returned :killed(9)
    }
  }
}

// A fake check can't leave a process behind, so test/leftovers.sh tries the wait itself.
test "what an attempt leaves behind is given exactly 2 seconds" {
  install_for_all(Script { code: 1 })
  _ = run_one_team(reruns: 1)
  expect Exec.start_settings.count(options => options.group is :tree(wait) and wait == 2s) == 2
}

test "a pass after a hang still blocks the release" {
  install_for_all(Script {})
  install_once("ads", hangs)
  run = run_one_team(reruns: 1)
  expect run.attempts.map(attempt => attempt.outcome()) == [:timed_out, :passed]
  expect run.blocks_release()
}

test "a group that's still running 10 seconds after SIGKILL isn't rerun" {
  install_for_all(hangs)
  for _ in 0..3 { Exec.signal.answer_next(:done) }  // SIGTERM, SIGCONT and SIGKILL do nothing.
  run = run_one_team(reruns: 2)
  expect run.attempts.map(attempt => (attempt.ending, attempt.group))
    == [(:timed_out, :still_running)]
  expect took(run.attempts[0], 1m + 2s + 10s)
  expect Exec.spawn.calls.size == 1
}

test "an attempt that got SIGKILL isn't rerun if an orphan is running, or may be" {
  install_for_all(hangs)
  Exec.adopted.answer_next(:ok([7]))
  Exec.adopted.answer_next(:ok([7]))
  Exec.adopted.answer_next(each(:ok([7, 8]), :failed(:busy)))
  expect run_one_team(reruns: 5).attempts.map(attempt => attempt.group) == [:killed, :still_running]
}

test "an orphan is found even if its parent exits while the runner looks" {
  install_for_all(hangs)
  (run, _) = tasks.all(
    () => run_one_team(reruns: 1),
    () => {
      _ = tasks.sleep(1s)
      Exec.orphans.extend([Orphan { pid: 900 }, Orphan { pid: 901, is_running: true }])

      // The list was made too early to have the second, and then the first was found to have
      // exited.
      Exec.adopted.answer_next(:ok([]))
    },
  )

  expect run.attempts.map(attempt => attempt.group) == [:still_running]
}

test "an orphan counts against an attempt whose tracker was dying when it was first seen" {
  teams = [team("other", limit: 10s), team("owner", limit: 10s + each(10ms, 400ms))]
  install_for_all(hangs)
  (runs, _) = tasks.all(
    () => run_registry(Registry { reruns: 1, teams }),
    () => {
      _ = tasks.sleep(12s)
      Exec.orphans.push(Orphan { pid: 900, is_running: true })
    },
  )

  expect runs[1].attempts.map(attempt => attempt.group) == [:still_running]
}

test "an orphan only counts against an attempt that had ended when it was first seen" {
  // The owner's attempt is killed after 12 seconds. The other team's end before that, or after it.
  teams = [team("owner", limit: 10s), team("other", limit: each(1s, 3s, 8s, 11s, 1m))]
  install_for_all(hangs)
  (runs, _) = tasks.all(
    () => run_registry(Registry { reruns: 2, teams }),
    () => {
      _ = tasks.sleep(12s)
      Exec.orphans.push(Orphan { pid: 900, is_running: true })
    },
  )

  expect runs[0].attempts.map(attempt => attempt.group) == [:still_running]
  expect runs[1].attempts.map(attempt => attempt.group) == [:killed, :killed, :killed]
}

// A fake start takes a few milliseconds, so the first checks end before the last have started.
test "a time limit is enforced while other checks are still being started" {
  install_for_all(Script { steps: [:sleep(200ms)] })
  teams = List.filled_by(100, index => team("t{index}", limit: 20ms))
  runs = run_registry(Registry { reruns: 0, teams })
  expect runs.count(run => run.verdict() is :timed_out) == 100
  expect runs[0].attempts[0].group is :killed
}

test "a long tail is written in pieces, since no check is watched during a write" {
  install_for_all(Script { steps: [:stdout("x".repeat(7_000_000))] })
  registered = Registry { reruns: 0, max_output_bytes: 6_000_000, teams: [team("loud")] }
  runs = run_registry(registered)
  expect runs[0].attempts[0].bytes_left_out == 1_000_000
  expect Disk.write_at.calls.all(call => call.args.data.size <= 1 << 20)
}

test "a carried team isn't run, though it has reruns left, and its outputs are still verified" {
  install_for_all(Script {})
  rejection = Attempt { ending: :exited(1), group: :exited, duration: 1s, output_bytes: 3 }
  carried = TeamRun { ..ran(team("old"), []), attempts: [rejection], carried_from: "first" }
  planned: List<TeamRun> = [carried, ran(team("new"), [])]
  results = Results.create("out")
  results.create_output("old", 1).add("no\n")
  runs = run_checks(planned, 5, 100, "batch", results)
  expect runs[0] == carried and runs[1].verdict() is :passed and Exec.spawn.calls.size == 1

  io.remove("out/old.1.log")
  expect run_checks([carried], 5, 100, "batch", results) fails io.Error { reason: :missing, .. }
}
