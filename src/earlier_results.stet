// The folder of the run that's being resumed. It's only ever read.
import cli
import io
import logging
import tasks
import ./batches { Batch, Identity }
import ./gate { TeamRun }
import ./plans
import ./registry { Team }
import ./results { Results }
import ./saved_runs { SavedRun }

const piece_bytes = 1 << 16

pub type EarlierResults { name: Text, folder: io.Folder, pub readonly saved: SavedRun }

pub data LostOutput { cause: io.Error }

pub LostOutput is Shown {
  fn text(self) -> LogLine { "an output can't be carried: {@cause}" }
}

pub data OutIsInside {}

pub OutIsInside is Shown {
  fn text(self) -> LogLine { "--out is inside the earlier folder" }
}

// Fails for every reason to refuse the resume that can be found without reading the batch, which
// may take long, and before anything is made at `out`.
pub fn EarlierResults.open(
  given: cli.File,
  teams: [Team],
  batch: Batch,
  out: Path,
) -> EarlierResults {
  folder = io.Folder.open_to_read(given.path())
  if io.is_within(out, given.path()) { fail OutIsInside {} }

  saved = saved_runs.parse(folder.read("verdict.json"))
  planned = plans.preview(teams, batch, saved, given.text())
  earlier = EarlierResults { name: given.text(), folder, saved }
  for run in planned {
    for (name, size) in run.outputs() { _ = earlier.open_output(name, size) }
  }

  earlier
}

// Returns the plan for today's teams, once the carried ones' outputs are in `results`.
pub fn EarlierResults.carry_over(
  self,
  teams: [Team],
  batch: Identity,
  results: Results,
) -> List<TeamRun> {
  planned = plans.plan(teams, batch, @saved, @name)
  carried = planned.filter(run => run.is_carried())
  for run in carried {
    @copy_outputs(run, results) catch LostOutput(lost) {
      // This is a refusal too, so it leaves nothing behind.
      results.remove_outputs(carried.flat_map(each => each.outputs()).map(((name, _)) => name))
      fail lost
    }
  }

  for run in carried {
    logging.info("a team was carried", [
      ("team", "{run.team.name}"),
      ("verdict", "{run.verdict()}"),
      ("from", "{@name}"),
    ])
  }

  planned
}

fn EarlierResults.open_output(self, name: Str, size: Int) -> io.File {
  {
    file = @folder.open(name)
    found = file.stat()
    if found.kind is not :file or found.size != size { fail file.error(:changed) }
    file
  } catch e {
    fail LostOutput { cause: e }
  }
}

fn EarlierResults.copy_outputs(self, run: TeamRun, results: Results) {
  for index, (name, size) in run.outputs() {
    copy_bytes(@open_output(name, size), size, results.create_output(run.team.name, index + 1))
  }
}

fn copy_bytes(source: io.File, size: Int, target: io.File) {
  for at in 0..size by piece_bytes {
    if not tasks.yield_now() { fail target.error(:canceled) }
    piece = source.read_exact(at, min(size - at, piece_bytes)) catch e {
      fail LostOutput { cause: e }
    }

    target.add(piece else fail LostOutput { cause: source.error(:changed) })
  }
}
