// The course of a run, from reading the batch to printing the summary.
import io
import ./batches { Batch }
import ./digests
import ./earlier_results { EarlierResults }
import ./gate { Decision }
import ./log_queue
import ./notices
import ./plans { TeamPlan }
import ./registry { Registry }
import ./report { Report }
import ./results { Results }
import ./runner
import ./verdicts { always_answered, ever_passed }

pub fn judge(
  registered: Registry,
  batch: Batch,
  earlier: EarlierResults?,
  results: Results,
) -> Decision {
  // The batch is judged as it is now, and not as an earlier run found it.
  claim before check_and_decide(_, judged, _, _) {
    any Batch.with_contents_read(given, _) returned found { given == batch and found == judged }
  }

  check_and_decide(registered, batch.with_contents_read(results.stat), earlier, results)
}

fn check_and_decide(
  registered: Registry,
  batch: Batch,
  earlier: EarlierResults?,
  results: Results,
) -> Decision {
  proved require batch.contents is not :not_yet_read(_)

  // It only says to release a batch once that's been decided, and the verdict is saved.
  claim if succeeds and result is :release {
    (any Report.new(_, _) returned made { made.decision is :release })
      and Results.save_verdict returned _
  }

  // No batch reaches a required team whose check never passed it, or ever hung or crashed on it.
  claim if succeeds and result is :release {
    any runner.run_checks(_, _, _, checked, _) returned runs {
      checked == batch.location
        and runs.size == registered.teams.size
        and every index, team in registered.teams {
          if team.required {
            ever_passed(runs[index].attempts) and always_answered(runs[index].attempts)
          }
        }
    }
  }

  // Today's teams are listed in order. One is only carried from the same batch and the same check,
  // and then has the attempts that it had there.
  claim every runner.run_checks(_, _, _, _, _) returned runs {
    runs.size == registered.teams.size and every index, run in runs {
      run.team == registered.teams[index]
        and if run.is_carried() {
          earlier is some(resumed)
            and resumed.saved.batch == batch.identity()
            and batch.identity().is_known()
            and plans.has_earned(run.team, run.attempts, resumed.saved.runs)
        }
    }
  }

  // A resume that's refused runs no check.
  claim before runner.run_checks(_, _, _, _, _) {
    earlier is none or EarlierResults.carry_over returned _
  }

  // No team is run or carried without the hash that the next resume will compare.
  claim before runner.run_checks(given, _, _, _, _) {
    any plans.begin_runs(_) returned made { made == given }
  }

  // What's saved is the report of this run.
  claim before Results.save_verdict(_, saved) {
    any runner.run_checks(_, _, _, _, _) returned runs {
      saved == Report(batch.identity(), runs).to_json()
    }
  }

  // What's released is what was checked: it's been read again since, and was found the same.
  claim before Results.save_verdict(_, _) {
    after runner.run_checks(_, _, _, _, _) returned runs {
      gate.decide(runs) is :hold
        or if batch.contents is :was_read(path, first) and first is not :unreadable {
          first is :whole(_) and any digests.read_batch(read_at, _) returned again {
            read_at == path and again == first
          }
        }
    }
  }

  // A hold doesn't wait for that.
  claim before digests.read_batch(_, _) {
    any runner.run_checks(_, _, _, _, _) returned runs { gate.decide(runs) is :release }
  }

  // Owners are sent to a verdict that's there.
  claim before notices.report_flaky_checks(_, _, _) { Results.save_verdict returned _ }

  planned = if earlier is some(resumed) {
    resumed.carry_over(registered.teams, batch.identity(), results)
  } else {
    registered.teams.map(team => TeamPlan { team })
  }

  begun = plans.begin_runs(planned)
  prove begun.size == registered.teams.size
  prove every index, run in begun { run.team == registered.teams[index] }
  prove every run in begun {
    if run.is_carried() {
      earlier is some(resumed) and plans.has_earned(run.team, run.attempts, resumed.saved.runs)
    }
  }

  runs = runner.run_checks(
    begun, registered.reruns, registered.max_output_bytes, batch.location, results,
  )
  prove every index, run in runs {
    if run.is_carried() { run == begun[index] }
  }

  report = Report(batch.identity(), runs)
  if report.decision is :release { batch.confirm_unchanged(results.stat) }
  results.save_verdict(report.to_json())
  notices.report_flaky_checks(report, registered.notify, results.path)
  log_queue.flush()  // The summary comes last, if both streams go to one place.
  io.write_stdout(report.summary())
  report.decision
}
