// The event loop that runs every team's check at once.
import children { Children }
import exec
import json
import logging
import tasks
import ./endings
import ./gate { TeamRun }
import ./launcher { Launch }
import ./launches { Progress }
import ./orphans { Orphans }
import ./outputs { Output }
import ./registry { OutputLimit }
import ./results { Results }
import ./shortages { Shortage }
import ./signals { Interrupted }
import ./verdicts { Attempt, earns_rerun }

// An attempt that hasn't ended. The runner copies its output to the file. If the check wrote there
// itself, a script's `> /dev/stderr` would truncate it.
type Running { output: Output, started: MonotonicTime, progress: Progress = :loading }

// A team is known by its position in `runs`.
type Runner {
  batch: Str,
  reruns: Size,
  max_output_bytes: OutputLimit,
  results: read Results,
  runs: List<TeamRun>,
  orphans: Orphans,
  checks: Children<Int> = Children.new(0),
  running: Map<Int, Running> = Map(),
  due_to_start: Deque<Int>,
  unfinished_outputs: Deque<Output> = Deque(),  // Those of ended attempts that are being cut.
}
  claim every run in @runs { run.is_carried() or earned_each_rerun(run.attempts, @reruns) }
  claim @due_to_start.all(index => 0 <= index < @runs.size)

  // A team that's owed an attempt is either due to start or running, once. No other team is either.
  claim every index, run in @runs {
    @due_to_start.count(due => due == index) + (if @running.has(index) { 1 } else { 0 })
      == if is_owed_attempt(run, @reruns) { 1 } else { 0 }
  }

spec fn earned_each_rerun(attempts: [Attempt], reruns: Int) -> Bool {
  every count in 1..attempts.size { earns_rerun(attempts[..count], reruns) }
}

spec fn is_owed_attempt(run: TeamRun, reruns: Int) -> Bool {
  not run.is_carried() and (run.attempts.size == 0 or earns_rerun(run.attempts, reruns))
}

// Whether nothing has changed but the attempts of teams that aren't carried.
pub spec fn follows_plan(runs: [TeamRun], planned: [TeamRun]) -> Bool {
  runs.size == planned.size and every index in 0..runs.size {
    identical(runs[index].team, planned[index].team)
      and runs[index].carried_from == planned[index].carried_from
      and runs[index].earlier_verdict == planned[index].earlier_verdict
      and runs[index].env_hash == planned[index].env_hash
      and if planned[index].is_carried() { runs[index].attempts == planned[index].attempts }
  }
}

// Whether `Children` has reported the end of a team's attempt, and of its whole group.
spec fn group_has_ended(index: Int) -> Bool {
  any Children<Int>.next(_) returned event {
    event is some(:exited(key, run)) and key == index and run.stop_result != :timed_out
  }
}

// Whether that came after each attempt that the team has started.
spec fn every_group_has_ended(index: Int) -> Bool {
  after Runner.start_attempt(_, started) returned _ { started != index or group_has_ended(index) }
}

// Whether each exit code that isn't carried is one that `Children` reported for that team.
spec fn has_reported_codes(runs: [TeamRun]) -> Bool {
  every index, run in runs {
    every attempt in run.attempts {
      if not run.is_carried() and attempt.ending is :exited(code) { has_exited_with(index, code) }
    }
  }
}

spec fn has_exited_with(index: Int, code: Int) -> Bool {
  any Children<Int>.next(_) returned event {
    event is some(:exited(key, run)) and key == index and run.status == :exited(code)
  }
}

// Returns once every check has ended, with the teams in the plan's order. It fails if the
// task is canceled, the runner is short of what a start takes or an output can't be kept, after
// stopping the checks that are left.
pub fn run_checks(
  planned: [TeamRun],
  reruns: Size,
  max_output_bytes: OutputLimit,
  batch: Str,
  results: Results,
) -> List<TeamRun> {
  require planned.all(run => run.is_carried() or run.attempts.is_empty())
  claim if succeeds { follows_plan(result, planned) }
  claim if succeeds { has_reported_codes(result) }

  // Every team that isn't carried got a first attempt, each rerun that the rule gives it, and no
  // other.
  claim if succeeds {
    every run in result {
      run.is_carried()
        or (earned_each_rerun(run.attempts, reruns) and not is_owed_attempt(run, reruns))
    }
  }

  // No attempt starts beside an earlier one of its team.
  claim before Runner.start_attempt(_, index) { every_group_has_ended(index) }
  claim never uses exec.start except [Runner.start_attempt]

  var due_to_start = Deque<Int>()
  for index, run in planned {
    if not run.is_carried() { due_to_start.push_back(index) }
  }

  var runner = Runner {
    batch,
    reruns,
    max_output_bytes,
    results,
    runs: copy planned,
    orphans: Orphans.adopt(),
    due_to_start,
  }

  runner.run_to_end() catch e {
    tasks.uncanceled(forever, () => runner.stop_checks())
    while not runner.unfinished_outputs.is_empty() {
      // The run has already failed, and one file's trouble mustn't spoil the others.
      runner.continue_cutting() catch _ { _ = runner.unfinished_outputs.pop_front() }
    }

    fail e
  }

  for run in runner.runs {
    for (name, size) in gate.outputs_of(run.team, run.attempts) {
      results.verify_output(name, size)
    }
  }

  runner.runs
}

fn Runner.run_to_end(edit self) {
  proved require @runs.all(run => run.is_carried() or run.attempts.is_empty())
  claim if succeeds { has_reported_codes(@runs) }
  claim follows_plan(@runs, old @runs)

  while not (@due_to_start.is_empty() and @running.is_empty() and @unfinished_outputs.is_empty()) {
    invariant @due_to_start.all(index => every_group_has_ended(index))
    invariant has_reported_codes(@runs)
    invariant follows_plan(@runs, old @runs)

    // Cuts come before starts, so that no team holds the memory and the files of two attempts.
    if not @unfinished_outputs.is_empty() {
      @continue_cutting()
      @poll_checks()
    } else if @due_to_start.first() is some(index) {
      @start_attempt(index)
      @poll_checks()
    } else {
      @checks.wait()
    }

    if tasks.is_canceled() { fail Interrupted {} }
    while @checks.next() is some(event) {
      invariant @due_to_start.all(index => every_group_has_ended(index))
      invariant has_reported_codes(@runs)
      invariant follows_plan(@runs, old @runs)

      @handle(event)
    }
  }
}

// Starts and cuts take time, and time limits are only enforced, and output only read, in a wait.
fn Runner.poll_checks(edit self) { tasks.limit_waits(0s, () => @checks.wait()) }

fn Runner.continue_cutting(edit self) {
  edit output = @unfinished_outputs[0]
  output.write_next_piece()
  if output.is_finished() { _ = @unfinished_outputs.pop_front() }
}

// `Children.stop_all` would drop the events, and so the log wouldn't name the killed groups.
fn Runner.stop_checks(edit self) {
  for index in @running.keys() { @checks.stop(index) }
  while not @checks.is_empty() {
    @checks.wait()
    while @checks.next() is some(event) {
      match event {
        // What a check prints now isn't saved, since a write may be what failed. Its launcher's
        // reports are still followed, because they decide how the attempt is logged.
        :output(index, bytes) => _ = @running[index].progress.follow(bytes)

        // The run is already stopping, so a shortage changes nothing.
        :exited(index, run) => _ = @finish_attempt(index, run)
        :error(_, _) | :writable(_) => {}
      }
    }
  }
}

fn Runner.start_attempt(edit self, index: Int) {
  proved require @due_to_start.first() == index

  // One check is started. It's this team's, and its events will carry this team's index.
  claim exec.start.calls.size <= 1
  claim before Children<Int>.send(_, key, sent) {
    key == index and any json.encode<Launch>(launch) returned encoded {
      sent == encoded.bytes
        and launch.command == (old @runs)[index].team.command
        and launch.env == (old @runs)[index].team.env
        and launch.batch == old @batch
    }
  }

  claim before Children<Int>.add(_, key, _, limit, stop) {
    key == index
      and limit == (old @runs)[index].team.timeout_seconds
      and stop.signal is :term
      and stop.grace == 2s
  }

  // Once the group has ended, nothing else keeps the attempt waiting for long.
  claim before Children<Int>.add(_, _, _, _, stop) { stop.read_after is some(wait) and wait < 1s }

  TeamRun { team, attempts, .. } = @runs[index]
  output = Output(@results.create_output(team.name, attempts.size + 1), @max_output_bytes)
  launch = json.encode(Launch { command: team.command, env: team.env, batch: @batch })
  started = Clock.monotonic()
  child = launches.start(team.name) catch e {
    if tasks.is_canceled() { fail Interrupted {} }
    fail e
  }

  @due_to_start.pop_front()
  @running[index] = Running { output, started }
  if not @checks.add(index, :started(child), team.timeout_seconds, launches.stop_options) {
    panic("a team's earlier attempt has ended before its next one starts")
  }

  // A launcher that's gone can't be sent anything, and its end will be reported like any other.
  _ = @checks.send(index, launch)
  @checks.close(index)
}

fn Runner.handle(edit self, event: children.Event<Int>) {
  match event {
    :output(index, bytes) | :error(index, bytes) => {
      edit attempt = @running[index]
      attempt.output.add(attempt.progress.follow(bytes))
    }
    :writable(_) => panic("a launcher's one message is never refused for lack of room")
    :exited(index, run) => if @finish_attempt(index, run) is some(shortage) { fail shortage }
  }
}

// Returns the shortage, if one kept the check from starting. The run then has to stop.
fn Runner.finish_attempt(edit self, index: Int, run: exec.RunResult) -> Shortage? {
  claim follows_plan(@runs, old @runs)

  Running { output, started, progress } =
    @running.swap_remove(index) else panic("an attempt ends once, after it has started")
  edit team_run = @runs[index]
  duration = Clock.monotonic() - started
  failure = progress.failure(was_stopped: run.status is :timed_out | :canceled)
  may_have_orphan = @orphans.may_be_from(index, run, @checks, @running.keys())
  attempt = Attempt {
    ending: endings.of_check(run.status, failure, duration, team_run.team.timeout_seconds),
    group: endings.group_of(run, may_have_orphan),
    duration,
    output_bytes: output.saved_size(),
    bytes_left_out: output.bytes_left_out(),
  }

  team_run.attempts.push(attempt)
  if not output.is_finished() { @unfinished_outputs.push_back(output) }
  log_attempt(team_run.team.name, team_run.attempts.size, attempt)
  if verdicts.needs_rerun(team_run.attempts, @reruns) { @due_to_start.push_back(index) }
  if failure is some(:shortage(shortage)) { shortage } else { none }
}

fn log_attempt(team: Str, number: Int, attempt: Attempt) {
  which: List<(LogLine, LogLine)> = [("team", "{team}"), ("attempt", "{number}")]
  endings.log_group(attempt.group, which)
  if attempt.bytes_left_out > 0 {
    logging.log(:warn, "an output was cut", which, [("bytes_left_out", attempt.bytes_left_out)])
  }

  how: List<(LogLine, LogLine)> = [
    ("outcome", "{attempt.outcome()}"),
    ("reason", "{attempt.ending}"),
  ]
  logging.info("an attempt ended", which + how)
}
