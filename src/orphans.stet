// Finds processes that have slipped out of their attempt.
//
// Each attempt's processes are tracked by a parent of its own. That one gives up on a process that
// SIGKILL doesn't end soon, and may get SIGKILL itself, from the check or from the kernel. Either
// way the attempt seems to have been killed, though some of it still runs.
import children { Children }
import exec

// A tracker survives every other signal.
const sigkill = 9

// A tracker that has been killed passes on orphans before it has ended. That usually lasts well
// under a millisecond, and this allows for a busy machine.
const time_to_die = 500ms

// Nothing says whose an orphan is, except that its tracker had ended or was dying by the time it
// was first seen.
pub type Orphans {
  // At first these are the children that the runner began with, such as a shell's `> >(tee log)`.
  seen: Set<Int>,

  // The teams whose tracker had ended at such a time, and whose attempt isn't recorded yet.
  suspects: Set<Int> = Set(),

  // The latest such time.
  last_found: MonotonicTime? = none,
}

// From now on, a process that loses its tracker becomes the runner's own child.
pub fn Orphans.adopt() -> Orphans {
  _ = Exec.adopt_orphans()  // If this fails, so does every `Exec.adopted`.
  var seen = Set<Int>()
  if Exec.adopted() is :ok(running) { seen.extend(running) }
  if Exec.unreaped() is :ok(exited) { seen.extend(exited) }
  Orphans { seen }
}

// Whether a team's run that has just ended may have left a process behind. A failure to list them
// counts too. `others` has the teams whose attempts in `checks` aren't recorded yet.
pub fn Orphans.may_be_from(
  edit self,
  team: Int,
  run: exec.RunResult,
  checks: Children<Int>,
  others: [Int],
) -> Bool {
  // The library's word is only taken for a run that ended with nothing left and its tracker alive.
  // For any other, the runner has looked for itself.
  claim if not result {
    (run.complete and run.stop_result is none and run.status != :killed(9))
      or Exec.adopted returned :ok(_)
  }

  was_suspect = @suspects.swap_remove(team)
  if not involved_kill(run) { return false }

  has_new = @look_for_new() else return true
  if not has_new {
    return was_suspect or (@last_found is some(time) and Clock.monotonic() - time < time_to_die)
  }

  @last_found = Clock.monotonic()
  for other in others {
    is_tracked = checks.child(other) is some(tracker) and not Exec.has_ended(tracker)
    if not is_tracked { @suspects.add(other) }
  }

  true
}

// Whether an orphan is running that hadn't been seen. Returns none if they can't be listed.
fn Orphans.look_for_new(edit self) -> Bool? {
  claim if result is not none { Exec.adopted returned :ok(_) }

  loop {
    :ok(running) = Exec.adopted() else return none
    if @note_new(running) { return true }

    // One that exited while that list was made may have left children that it doesn't have.
    :ok(exited) = Exec.unreaped() else return none
    if not @note_new(exited) { return false }
  }
}

fn Orphans.note_new(edit self, ids: [Int]) -> Bool {
  has_new = ids.any(id => not @seen.has(id))
  @seen.extend(ids)
  has_new
}

fn involved_kill(run: exec.RunResult) -> Bool {
  not run.complete or run.stop_result is not none or run.status == :killed(sigkill)
}
