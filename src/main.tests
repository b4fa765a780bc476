// What the tests in src/end_to_end share. They run the real main on a simulated machine, where each
// check plays a script. Only this file can name main, so it's the one that starts each scene.
import json
import server/scenarios { CommandResult, main_host, read_file, run_command, write_file }
import ./registry { Registry, Team }
import ./report { Report }

with scenarios  // This lets helpers reach the scene's fakes too.

pub const arguments = "--registry teams.json --out out s3://lake/batch-7"

// Plays a scene on a machine whose only file is this registry, as teams.json.
pub fn with_registry(registered: Registry, scene: fn()) {
  scenarios.run(main, autostart: false, files: [("teams.json", json.encode(registered))], scene)
}

pub fn with_teams(teams: [Team], scene: fn()) {
  with_registry(Registry { reruns: 0, teams }, scene)
}

pub fn register(registered: Registry) { write_file("teams.json", json.encode(registered)) }

// Runs on the file or the folder called `batch`.
pub fn run_into(out: Str, options: Str = "") -> CommandResult {
  run_command("--registry teams.json --out {out} {options} batch")
}

pub fn text_of(path: Str) -> Text { read_file(path) else panic("there's no {path}") }

pub fn replace_in(path: Str, from: Str, to: Str) {
  expect text_of(path).contains(from)
  write_file(path, text_of(path).replace(from, to))
}

// The verdict of a run with `--out out`.
pub fn saved_report() -> Report { json.decode_strict<Report>(text_of("out/verdict.json")) }

// A folder that's missing has none.
pub fn files_in(folder: Path) -> List<(Text, List<u8>)> {
  main_host().run_function(() => {
    names = io.list_names(folder) catch io.Error { reason: :missing, .. } { [] }
    names.map(name => (name, io.read("{folder}/{name}")))
  })
}

// Runs on teams.json with these words. That has to be refused, start nothing and change nothing,
// though it may leave its `--out` as an empty folder.
pub fn expect_refusal(words: Str, reason: Str) {
  calls = Exec.calls.size
  before = all_but_top_folders()
  run = run_command("--registry teams.json {words}")
  expect run.exit_code == 2 and run.stdout == "" and run.stderr.contains(reason)
  expect Exec.calls.size == calls and all_but_top_folders() == before
}

// Every name below the working folder, with its bytes if it's a file.
fn all_but_top_folders() -> List<(Text, List<u8>)> {
  main_host().run_function(() => {
    entries = io.walk(".", _ => true)
    entries
      .filter(entry => entry.stat.kind is not :folder or entry.name.has('/'))
      .map(entry => (entry.name, if entry.stat.kind is :file { io.read(entry.path) } else { [] }))
  })
}
