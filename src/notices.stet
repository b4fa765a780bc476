// Tells the owners of flaky checks. Nothing here changes the decision.
import exec
import logging
import tasks
import ./log_queue
import ./processes
import ./registry { CommandLine }
import ./report { Report, TeamReport }

// A notify command that hangs mustn't keep the batch waiting for long.
const time_limit = 1m

pub fn report_flaky_checks(report: Report, notify: CommandLine?, results_folder: Path) {
  // Telling a carried team's owners was the earlier run's job.
  flaky = report.teams.filter(team => team.verdict is :flaky and team.carried_from is none)
  _ = tasks.map(flaky, team => {
    logging.warn("a check is flaky", [
      ("team", "{team.name}"),
      ("owners", "{team.owners.join(", ")}"),
    ])
    if notify is some(command) { send_notice(command, team, results_folder) }
  })
}

fn send_notice(command: CommandLine, team: TeamReport, results_folder: Path) {
  // The command writes to standard error itself. It mustn't get ahead of the log, or spend its time
  // waiting for the log's reader.
  log_queue.flush()

  arguments: List<Text> = [team.name, exec.path_argument(results_folder)]
  attempt = processes.run_notifier(command, arguments + team.owners, time_limit)
  processes.log_group(attempt.group, [("team", "{team.name}"), ("command", "notify")])
  if attempt.outcome() is not :passed {
    logging.error("the owners of a flaky check weren't told", [
      ("team", "{team.name}"),
      ("reason", "{attempt.ending}"),
    ])
  }
}
