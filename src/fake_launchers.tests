// A fake child can't turn into another program, so one script plays both a launcher and its check.
import exec { FakeExec, Script, ScriptStep, Scripts }
import json
import ./launcher { Launch }

// This only says which fake the helpers mean. They act on the calling test's own.
with Exec, Scripts = FakeExec.new()

pub const launcher_path: Text = "/proc/self/exe"

pub const passes = Script { steps: [:sleep(10s), :stdout("fine\n")] }
pub const rejects = Script { code: 1, steps: [:sleep(10s), :stderr("a column is missing\n")] }
pub const crashes = Script { code: 139 }
pub const hangs = Script { steps: [:stdout("reading\n"), :sleep(24h)], ignores_signals: true }

// What a launcher does if its check would play `check`.
fn launching(check: Script) -> Script {
  if not check.runnable { return failing(:not_started("it isn't a program")) }

  preamble: List<ScriptStep> = [:read_to_end, :stdout(launcher.ready_report)]
  Script { ..check, steps: preamble + check.steps }
}

pub fn failing(failure: launcher.Failure) -> Script {
  launching(Script { code: 127, steps: [:stdout(launcher.failure_report(failure))] })
}

fn launch_in(input: Str) -> Launch {
  json.try_decode<Launch>(input) else panic("a launcher is sent one message")
}

// Sets what a team's check does.
pub fn install(name: Str, check: Script) { Exec.register(launcher_path, launching(check), [name]) }

pub fn install_once(name: Str, check: Script) {
  Exec.register_once(launcher_path, launching(check), [name])
}

// Sets what the check does for every team that has none of its own.
pub fn install_for_all(check: Script) { Exec.register(launcher_path, launching(check)) }

// What each of a team's launchers was asked to run.
pub fn launches_of(name: Str) -> List<Launch> {
  var found = List<Launch>()
  for index, words in Exec.calls {
    if words == [launcher_path, name] { found.push(launch_in(Exec.stdin_of(index))) }
  }

  found
}

// Counts a team's attempts, or the runs of a notify command.
pub fn starts(name: Str) -> Int {
  Exec.calls.count(words => words == [launcher_path, name] or words[0] == name)
}
