// A fake child can't turn into another program, so one script plays both a launcher and its check.
import exec { Script, ScriptStep }
import json
import ./launcher { Launch }

pub const launcher_path: Text = "/proc/self/exe"

// What a launcher does if its check would play `check`.
pub fn launching(check: Script) -> Script {
  if not check.runnable { return failing(:not_started("it isn't a program")) }

  preamble: List<ScriptStep> = [:read_to_end, :stdout(launcher.ready_report)]
  Script { ..check, steps: preamble + check.steps }
}

pub fn failing(failure: launcher.Failure) -> Script {
  launching(Script { code: 127, steps: [:stdout(launcher.failure_report(failure))] })
}

pub fn launch_in(input: Str) -> Launch {
  json.try_decode<Launch>(input) else panic("a launcher is sent one message")
}
