// The launcher: a copy of the runner that turns into one team's check. This is its whole program,
// with the messages that it reads and prints. src/launches.stet has the runner's side.
//
// A team's program can take any time to find and open, as on a network mount. Stet can't kill a
// child that's still starting, and blocks every task for a second if it tries. So the runner only
// starts a launcher, which is quick. Any delay is then inside the attempt's group, and under its
// time limit.
import exec
import io
import json { Json }
import system
import unix
import ./commands { StartError }
import ./registry { CommandLine }
import ./shortages { Shortage }
import ./variables { Variables }

// The name that a launcher is started under. No argument can make the runner into one.
pub const process_name = "consumer-gate-launcher"

// A launcher only exits if it couldn't turn into its check.
const exit_not_launched: u8 = 127

const enoexec = 8

// This is all of a launcher's input.
pub data Launch is Json { command: CommandLine, env: Variables, batch: Text }

pub type Failure = shortage(Shortage) | not_started(reason: Text)

pub Failure is Json

// A launcher reports on the check's own output, since another pipe would take a sixth descriptor.
// It prints this first. Each report is one short write, so it's read in one piece.
pub const ready_report = "\0launching\0"

const failure_prefix = "\0can't launch\0"

// This follows if the launcher can't turn into the check.
pub fn failure_report(failure: Failure) -> Text { failure_prefix + json.encode(failure) }

pub fn parse_failure(report: [u8]) -> Failure? {
  json.try_decode<Failure>(try (try report.strip_prefix(failure_prefix)).utf8())
}

pub fn is_this_process() -> Bool { Process.program_name() is :ok(name) and name == process_name }

// This is the whole of a launcher's run.
pub fn run() -> u8 {
  // Its own exit can't be taken for a pass or a rejection.
  claim result > 1

  {
    launch = json.decode_strict<Launch>(io.read_stdin())
    io.write_stdout(failure_report(turn_into_check(launch)))
  } catch _ {
    // The runner counts a launcher that reports nothing as a shortage.
  }

  exit_not_launched
}

// Whether it's none of Linux's errors for a lack of processes, memory or descriptors (EAGAIN,
// ENOMEM, ENFILE and EMFILE), or for a tracker that died as it started (EPIPE and ECONNRESET).
spec fn is_about_program(error_number: Int) -> Bool {
  error_number is not 11 | 12 | 23 | 24 | 32 | 104
}

// Only returns if that can't be done.
fn turn_into_check(launch: Launch) -> Failure {
  // The check is given each of these variables as it is, and no others are added.
  claim before exec.replace(_, options) {
    entries = launch.env.entry_list()
    options.env.size == 0
      and options.settings.size == entries.size
      and every index, entry in entries {
        added = options.settings[index]
        added.name == entry.key and added.value == entry.value and not added.unsets_
      }
  }

  // A start that failed is only left to count as a crash if nothing had run out. Where the reason
  // could mean either, the system has said that it's the program.
  claim if succeeds and result is :not_started(_) {
    any exec.replace(_, _) returned reason {
      reason is not :too_many
        and if reason is :busy | :other {
          any FileInfo.take_cause(_) returned cause {
            cause is some(error) and is_about_program(error.number)
          }
        }
    }
  }

  command = commands.with_arguments(launch.command, [launch.batch])
  options = exec.Start {
    input: :discard,
    inherits: false,
    overrides: exec.any_environment(),

    // These win over the operator's, and a PATH among them is where the program is looked up.
    settings: launch.env.map((name, value) => exec.any_env(system.any_setting(name), value)),
  }

  io.write_stdout(ready_report)
  FileInfo.forget_causes()
  reason = exec.replace(command, options)
  number = FileInfo.take_cause(reason)?.number
  if shortages.behind_failed_start(reason, number) is some(shortage) { return :shortage(shortage) }

  is_no_program = reason is :invalid and (number is none or number == enoexec)
  error: StartError = if is_no_program { :not_a_program } else { :refused(reason) }
  :not_started("{error}")
}
