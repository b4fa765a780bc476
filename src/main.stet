// consumer-gate --registry FILE --out FOLDER [--resume FOLDER] [--batch-id TEXT] BATCH
//
// Runs every registered team's check against a batch, and says whether to release or hold it.
import cli
import exec
import io
import sockets
import tasks
import ./batches { Batch, BatchId }
import ./digests
import ./earlier_results { EarlierResults }
import ./gate { TeamRun }
import ./launcher
import ./locations { Location }
import ./log_queue { LogQueue, QueuedLog }
import ./notices
import ./plans
import ./registry { Registry }
import ./report { Report }
import ./results { Results }
import ./runner
import ./variables
import ./verdicts { always_answered, ever_passed }

// Runs every consumer team's check against a candidate batch.
// Exits with 0 to release the batch, and with 1 to hold it.
data Options {
  registry: cli.File,  // the JSON file that lists the teams
  out: cli.File,       // a new or empty folder for the results
  // an earlier run's results for this batch, whose verdicts are kept if they can be
  resume: cli.File?,
  batch_id: BatchId?,  // names the batch's version, so that its contents needn't be read
  batch: Location,     // the batch's path or URL, which each check gets as its last argument
}

Options is cli.Cli {
  registry as "--registry FILE",
  out as "--out FOLDER",
  resume as "--resume FOLDER",
  batch_id as "--batch-id TEXT",
  batch as "BATCH"
}

// After a signal, this is long enough to kill every group and wait for it.
const time_to_stop = 20s

// After that, this is how long the log's reader has to take the last lines.
const time_to_read_log = 5s

const exit_release: u8 = 0
const exit_hold: u8 = 1
const exit_not_started: u8 = 2
const exit_unfinished: u8 = 3

fn judge_batch(
  registered: Registry,
  batch: Batch,
  earlier: EarlierResults?,
  results: Results,
) -> u8 {
  proved require batch.contents is not :not_yet_read(_)

  // The exit code only says to release a batch once that's been decided, and the verdict is saved.
  claim if succeeds and result == 0 {
    (any Report.new(_, _) returned made { made.decision is :release })
      and Results.save_verdict returned _
  }

  // No batch reaches a required team whose check never passed it, or ever hung or crashed on it.
  claim if succeeds and result == 0 {
    any runner.run_checks(_, _, _, checked, _) returned runs {
      checked == batch.location
        and runs.size == registered.teams.size
        and every index, team in registered.teams {
          if team.required {
            ever_passed(runs[index].attempts) and always_answered(runs[index].attempts)
          }
        }
    }
  }

  // Today's teams are listed in order. One is only carried from the same batch and the same check,
  // and then has the attempts that it had there.
  claim every runner.run_checks(_, _, _, _, _) returned runs {
    runs.size == registered.teams.size and every index, run in runs {
      run.team == registered.teams[index]
        and if run.is_carried() {
          earlier is some(resumed)
            and resumed.saved.batch == batch.identity()
            and batch.identity().is_known()
            and plans.is_planned_from(run, resumed.saved.runs)
        }
    }
  }

  // A resume that's refused runs no check.
  claim before runner.run_checks(_, _, _, _, _) {
    earlier is none or EarlierResults.carry_over returned _
  }

  // No team is run or carried without the hash that the next resume will compare.
  claim before runner.run_checks(given, _, _, _, _) {
    any with_env_hashes(_) returned made { made == given }
  }

  // What's saved is the report of this run.
  claim before Results.save_verdict(_, saved) {
    any runner.run_checks(_, _, _, _, _) returned runs {
      saved == Report(batch.identity(), runs).to_json()
    }
  }

  // What's released is what was checked: it's been read again since, and was found the same.
  claim before Results.save_verdict(_, _) {
    after runner.run_checks(_, _, _, _, _) returned runs {
      gate.decide(runs) is :hold
        or if batch.contents is :was_read(path, first) and first is not :unreadable {
          first is :whole(_) and any digests.read_batch(read_at, _) returned again {
            read_at == path and again == first
          }
        }
    }
  }

  // A hold doesn't wait for that.
  claim before digests.read_batch(_, _) {
    any runner.run_checks(_, _, _, _, _) returned runs { gate.decide(runs) is :release }
  }

  // Owners are sent to a verdict that's there.
  claim before notices.report_flaky_checks(_, _, _) { Results.save_verdict returned _ }

  planned = if earlier is some(resumed) {
    resumed.carry_over(registered.teams, batch.identity(), results)
  } else {
    registered.teams.map(team => TeamRun { team })
  }

  hashed = with_env_hashes(planned)
  prove hashed.size == registered.teams.size
  prove every index, run in hashed { run.team == registered.teams[index] }
  prove every run in hashed {
    if run.is_carried() {
      earlier is some(resumed) and plans.is_planned_from(run, resumed.saved.runs)
    }
  }

  runs = runner.run_checks(
    hashed, registered.reruns, registered.max_output_bytes, batch.location, results,
  )
  prove every index, run in runs {
    if run.is_carried() { run == hashed[index] }
  }

  report = Report(batch.identity(), runs)
  if report.decision is :release { batch.confirm_unchanged(results.stat) }
  results.save_verdict(report.to_json())
  notices.report_flaky_checks(report, registered.notify, results.path)
  log_queue.flush()  // The summary comes last, if both streams go to one place.
  io.write_stdout(report.summary())
  if report.decision is :release { exit_release } else { exit_hold }
}

fn with_env_hashes(planned: [TeamRun]) -> List<TeamRun> {
  // Each team gets the hash of its own variables, and nothing else changes.
  claim if succeeds {
    result.size == planned.size
      and every index, run in result { run == TeamRun { ..planned[index], env_hash: run.env_hash } }
  }

  claim if succeeds {
    every run in result {
      any variables.hash(given) returned made { given == run.team.env and made == run.env_hash }
    }
  }

  var hashed = List<TeamRun>()
  for run in planned {
    hashed.push(TeamRun { ..run, env_hash: variables.hash(run.team.env) })

    // A hash takes some milliseconds, and a signal is only noticed in a wait.
    if not run.team.env.is_empty() and not tasks.yield_now() { fail runner.Interrupted {} }
  }

  hashed
}

fn judge_until_signal(
  registered: Registry,
  batch: Batch,
  earlier: EarlierResults?,
  results: Results,
) -> u8 {
  claim if result == 0 { judge_batch returned 0 }

  // The batch is judged as it is now, and not as an earlier run found it.
  claim before judge_batch(_, judged, _, _) {
    any Batch.with_contents_read(given, _) returned found { given == batch and found == judged }
  }

  (exit_code, received) = sockets.until_signal([:int, :term, :hup], time_to_stop, () => {
    code = {
      judge_batch(registered, batch.with_contents_read(results.stat), earlier, results)
    } catch e {
      match e {
        plans.Refusal(_) | earlier_results.LostOutput(_) =>
          io.report(exit_not_started, "consumer-gate: can't resume: {e}")
        else => io.report(exit_unfinished, "consumer-gate: can't finish: {e}")
      }
    }

    log_queue.flush()
    code
  })

  if received is some(signal) {
    log_queue.flush(time_to_read_log)
    Signals.exit_with_signal(signal)
  }

  exit_code
}

// Among other arguments, `--help` may be a batch's name, and exiting with 0 would release it.
fn report_usage(problem: cli.Error) -> u8 {
  claim if result == 0 {
    any Env.args returned arguments { arguments.size == 1 }
  }

  if problem.reason is :repeated {
    return io.report(exit_not_started, "consumer-gate: {problem.name} was given more than once")
  }

  exit_code = cli.report(problem)
  if Env.args().size == 1 { exit_code } else { exit_not_started }
}

fn main() -> u8 {
  // Nothing else exits with 0, apart from a lone argument such as `--help`, which names no batch.
  claim if result == 0 {
    judge_batch returned 0 or any Env.args returned arguments { arguments.size == 1 }
  }

  // That's the only way out. `cli.read` would quit with 0 if it printed the help itself.
  claim never uses Exit.quit except [cli.read]
  claim before cli.read<Options>(_, _, _, _, prints_help) { not prints_help }

  // Only a launcher turns into another program, whose exit code then isn't the runner's.
  claim before exec.replace(_, _) { launcher.is_this_process returned true }

  // No check is given a location that it could take for an option, or a path for an assignment.
  claim before judge_batch(_, batch, _, _) { not batch.location.starts_with("-") }
  claim before judge_batch(_, batch, _, _) {
    batch.location.contains(":/") or not locations.looks_like_assignment(batch.location)
  }

  // Unless it's a URL, a batch is only judged once it was seen to be a file or a folder.
  claim before judge_until_signal(_, batch, _, _) {
    batch.location.contains(":/") or any io.stat(looked_up) returned found {
      found is some(stat)
        and stat.kind is :file | :folder
        and (batch.contents is :named(_) or batch.contents == :not_yet_read(looked_up))
    }
  }

  if launcher.is_this_process() { return launcher.run() }

  options = cli.read<Options>("consumer-gate", reject_repeats: true, prints_help: false) catch e {
    return report_usage(e)
  }

  registered = registry.parse(io.read(options.registry.path())) catch e {
    return io.report(exit_not_started, "consumer-gate: can't use the registry: {e}")
  }

  batch = Batch.find(options.batch, options.batch_id) catch e {
    return io.report(exit_not_started, "consumer-gate: can't use the batch: {e}")
  }

  earlier = options.resume.map(
    given => EarlierResults.open(given, registered.teams, batch, options.out.path())
  ) catch e {
    return io.report(exit_not_started, "consumer-gate: can't resume: {e}")
  }

  results = Results.create(options.out.path()) catch e {
    return io.report(exit_not_started, "consumer-gate: can't use the output folder: {e}")
  }

  exit_code = with LogQueue = log_queue.Lines.new() {
    with Log = QueuedLog {} {
      tasks.cancel_when(
        () => judge_until_signal(registered, batch, earlier, results),
        log_queue.write_lines,
      )
    }
  }

  prove if exit_code == 0 { judge_batch returned 0 }
  exit_code
}
