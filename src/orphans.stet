// Finds processes that have slipped out of their attempt.
//
// Each attempt's processes are tracked by a parent of its own. If that one gets SIGKILL, from the
// check or from the kernel, the attempt seems to have been killed, though some of it may still run.
import exec

// A tracker survives every other signal.
const sigkill = 9

// `inherited` has the children that the runner began with, such as a shell's `> >(tee log)`.
pub type Orphans { inherited: List<Int> }

// From now on, a process that loses its tracker becomes the runner's own child.
pub fn Orphans.adopt() -> Orphans {
  _ = Exec.adopt_orphans()  // If this fails, so does every `Exec.adopted`.
  Orphans { inherited: if Exec.adopted() is :ok(ids) { ids } else { [] } }
}

// Whether a run that was stopped may have left a process behind. Nothing says whose an orphan was,
// so any of them counts, and so does a failure to list them.
pub fn Orphans.may_be_from(self, run: exec.RunResult) -> Bool {
  if run.stop_result != :killed(sigkill) { return false }
  :ok(ids) = Exec.adopted() else return true
  ids.any(id => not @inherited.has(id))
}
