// The folder of the run that's being resumed. It's only ever read.
import cli
import io
import logging
import tasks
import ./batches { Batch, Identity }
import ./plans { TeamPlan }
import ./registry { Team }
import ./results { Results }
import ./saved_runs { SavedRun }
import ./verdicts { verdict_of }

const piece_bytes = 1 << 16

pub type EarlierResults { name: Text, folder: io.Folder, pub readonly saved: SavedRun }

pub data LostOutput { cause: io.Error }

pub LostOutput is Shown {
  fn text(self) -> LogLine { "an output can't be carried: {@cause}" }
}

pub data OutIsInside {}

pub OutIsInside is Shown {
  fn text(self) -> LogLine { "--out is inside the earlier folder" }
}

// Fails for every reason to refuse the resume that can be found without reading the batch, which
// may take long, and before anything is made at `out`.
pub fn EarlierResults.open(
  given: cli.File,
  teams: [Team],
  batch: Batch,
  out: Path,
) -> EarlierResults {
  folder = io.Folder.open_to_read(given.path())
  if io.is_within(out, given.path()) { fail OutIsInside {} }

  saved = saved_runs.parse(folder.read("verdict.json"))
  planned = plans.preview(teams, batch, saved, given.text())
  earlier = EarlierResults { name: given.text(), folder, saved }
  for plan in planned {
    for (name, size) in plan.carried_outputs() { _ = earlier.open_output(name, size) }
  }

  earlier
}

// Returns the plan for today's teams, once the carried ones' outputs are in `results`.
pub fn EarlierResults.carry_over(
  self,
  teams: [Team],
  batch: Identity,
  results: Results,
) -> List<TeamPlan> {
  planned = plans.plan(teams, batch, @saved, @name)
  for plan in planned {
    @copy_outputs(plan, results) catch LostOutput(lost) {
      // This is a refusal too, so it leaves nothing behind.
      outputs = planned.flat_map(each => each.carried_outputs())
      results.remove_outputs(outputs.map(((name, _)) => name))
      fail lost
    }
  }

  for plan in planned {
    carried = plan.carried else continue
    logging.info("a team was carried", [
      ("team", "{plan.team.name}"),
      ("verdict", "{verdict_of(carried.attempts)}"),
      ("from", "{@name}"),
    ])
  }

  planned
}

fn EarlierResults.open_output(self, name: Str, size: Int) -> io.File {
  {
    file = @folder.open(name)
    found = file.stat()
    if found.kind is not :file or found.size != size { fail file.error(:changed) }
    file
  } catch e {
    fail LostOutput { cause: e }
  }
}

fn EarlierResults.copy_outputs(self, plan: TeamPlan, results: Results) {
  for index, (name, size) in plan.carried_outputs() {
    copy_bytes(@open_output(name, size), size, results.create_output(plan.team.name, index + 1))
  }
}

fn copy_bytes(source: io.File, size: Int, target: io.File) {
  for at in 0..size by piece_bytes {
    if not tasks.yield_now() { fail target.error(:canceled) }
    piece = source.read_exact(at, min(size - at, piece_bytes)) catch e {
      fail LostOutput { cause: e }
    }

    target.add(piece else fail LostOutput { cause: source.error(:changed) })
  }
}
