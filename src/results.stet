// The folder that holds one run's results.
import io
import ./registry { TeamName }

pub type Results {
  pub readonly path: Path,
  pub readonly stat: io.Stat,
  folder: io.Folder,
  lock: io.Lock,
}

// The folder has to be new or empty, so that nothing from another run is taken for this one's.
pub fn Results.create(path: Path) -> Results {
  folder = io.Folder.open_or_create(path)
  lock = folder.lock(wait: 0s)
  if not folder.list_names().is_empty() { fail io.error(path, :not_empty) }
  stat = folder.stat() else fail io.error(path, :missing)
  Results { path, stat, folder, lock }
}

// Attempts are numbered from 1.
pub fn output_name(team: TeamName, attempt_number: Int) -> Text { "{team}.{attempt_number}.log" }

pub fn Results.create_output(self, team: TeamName, attempt_number: Int) -> io.File {
  @folder.create_new(output_name(team, attempt_number), replacing: none)
}

// Those that are missing are skipped.
pub fn Results.remove_outputs(self, names: [Text]) {
  for name in names { @folder.remove(name, durable: false) }
}

// Checks can reach the folder too, and one that tidies up may remove or rewrite an output.
pub fn Results.verify_output(self, name: Str, size: Int) {
  found = @folder.stat(name) else fail @folder.error(name, :missing)
  if found.size != size { fail @folder.error(name, :changed) }
}

pub fn Results.save_verdict(self, json_text: Str) {
  claim never uses files except [io.Folder.sync_tree, io.Folder.save]

  // The whole folder is synced first, so that a verdict never names an output that a power cut has
  // lost.
  claim before io.Folder.save(_, _, _, _, _) { io.Folder.sync_tree(path: "") returned _ }

  claim if succeeds {
    any io.Folder.save(_, name, contents, _, durable) returned _ {
      name == "verdict.json" and contents == json_text.bytes and durable
    }
  }

  @folder.sync_tree()
  @folder.save("verdict.json", json_text)
}
