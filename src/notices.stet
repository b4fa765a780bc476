// Tells the owners of flaky checks. Nothing here changes the decision.
import exec
import logging
import tasks
import ./commands
import ./endings
import ./log_queue
import ./registry { CommandLine }
import ./report { Report, TeamReport }
import ./verdicts { Ending, Group }

// A notify command that hangs mustn't keep the batch waiting for long.
const time_limit = 1m

pub fn report_flaky_checks(report: Report, notify: CommandLine?, results_folder: Path) {
  // Telling a carried team's owners was the earlier run's job.
  flaky = report.teams.filter(team => team.verdict is :flaky and team.carried_from is none)
  _ = tasks.map(flaky, team => {
    logging.warn("a check is flaky", [
      ("team", "{team.name}"),
      ("owners", "{team.owners.join(", ")}"),
    ])
    if notify is some(command) { send_notice(command, team, results_folder) }
  })
}

fn send_notice(command: CommandLine, team: TeamReport, results_folder: Path) {
  // The command writes to standard error itself. It mustn't get ahead of the log, or spend its time
  // waiting for the log's reader.
  log_queue.flush()

  arguments: List<Text> = [team.name, exec.path_argument(results_folder)]
  (ending, group) = run_notifier(command, arguments + team.owners)
  endings.log_group(group, [("team", "{team.name}"), ("command", "notify")])
  if ending is not :exited(0) {
    logging.error("the owners of a flaky check weren't told", [
      ("team", "{team.name}"),
      ("reason", "{ending}"),
    ])
  }
}

// Unlike a check, a notifier may gain privileges and leave a process behind, as sendmail does.
fn run_notifier(command: CommandLine, arguments: [Text]) -> (Ending, Group) {
  // It's given no team's variables.
  claim before exec.run(_, options, _, _, _, _) {
    options.env.size == 0 and options.settings.size == 0
  }

  options = exec.Start { output: :discard, error: :inherit, group: :tree_until_exit }
  program = commands.with_arguments(command, arguments)
  started = Clock.monotonic()
  run = exec.run(program, options, time_limit) catch e { e.result }
  ending = endings.of_command(run.status, Clock.monotonic() - started, time_limit)
  (ending, endings.group_of(run, may_have_orphan: false))
}
