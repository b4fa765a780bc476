// consumer-gate --registry FILE --out FOLDER [--resume FOLDER] [--batch-id TEXT] BATCH
//
// Runs every registered team's check against a batch, and says whether to release or hold it.
import cli
import exec
import io
import tasks
import ./batches { Batch }
import ./earlier_results { EarlierResults }
import ./exit_codes
import ./judging
import ./launcher
import ./locations
import ./log_queue { LogQueue, QueuedLog }
import ./options { Options }
import ./registry
import ./results { Results }
import ./signals

fn main() -> u8 {
  // Nothing else exits with 0, apart from a lone argument such as `--help`, which names no batch.
  claim if result == 0 {
    judging.check_and_decide returned :release
      or any Env.args returned arguments { arguments.size == 1 }
  }

  // That's the only way out. `cli.read` would quit with 0 if it printed the help itself.
  claim never uses Exit.quit except [cli.read]
  claim before cli.read<Options>(_, _, _, _, prints_help) { not prints_help }

  // Only a launcher turns into another program, whose exit code then isn't the runner's.
  claim before exec.replace(_, _) { launcher.is_this_process returned true }

  // No check is given a location that it could take for an option, or a path for an assignment.
  claim before judging.check_and_decide(_, batch, _, _) { not batch.location.starts_with("-") }
  claim before judging.check_and_decide(_, batch, _, _) {
    batch.location.contains(":/") or not locations.looks_like_assignment(batch.location)
  }

  // Unless it's a URL, a batch is only judged once it was seen to be a file or a folder.
  claim before judging.judge(_, batch, _, _) {
    batch.location.contains(":/") or any io.stat(looked_up) returned found {
      found is some(stat)
        and stat.kind is :file | :folder
        and (batch.contents is :named(_) or batch.contents == :not_yet_read(looked_up))
    }
  }

  if launcher.is_this_process() { return launcher.run() }

  options = cli.read<Options>("consumer-gate", reject_repeats: true, prints_help: false) catch e {
    return exit_codes.report_usage(e)
  }

  registered = registry.parse(io.read(options.registry.path())) catch e {
    return exit_codes.report_refusal("can't use the registry: {e}")
  }

  batch = Batch.find(options.batch, options.batch_id) catch e {
    return exit_codes.report_refusal("can't use the batch: {e}")
  }

  earlier = options.resume.map(
    given => EarlierResults.open(given, registered.teams, batch, options.out.path())
  ) catch e {
    return exit_codes.report_refusal("can't resume: {e}")
  }

  results = Results.create(options.out.path()) catch e {
    return exit_codes.report_refusal("can't use the output folder: {e}")
  }

  with LogQueue = log_queue.Lines.new() {
    with Log = QueuedLog {} {
      tasks.cancel_when(
        () => signals.run_until_signal(
          () => exit_codes.of_run(() => judging.judge(registered, batch, earlier, results))
        ),
        log_queue.write_lines,
      )
    }
  }
}
