# Notes

## Open questions about the spec
None.

## Rules that must always hold
1. A batch is released only when every team that's required today ends as passed or flaky, whether
   it was run or carried. A timeout or a crash never counts as a pass.
2. A batch that the runner finds missing or changed is never released.
3. A team is flaky only if its attempts include at least one pass and at least one rejection.
4. Every check that isn't carried starts at once, and a hung one is killed at its own team's time
   limit. One that leaves nothing behind isn't waited for.
5. A rerun starts only after every process of the earlier attempt is gone, even one that left its
   group.
6. No team's verdict depends on how fast the log is read, whether its output was cut, or how long
   another team's program takes to start. None is called crashed because of the runner's own
   shortage.
7. The verdict lists each of today's teams exactly once, with the output of every attempt, even
   after a resume's earlier folder is deleted.
8. A saved verdict is whole, even after a power cut. So is every output that it names, unless that
   was cut at `max_output_bytes` and says exactly how much is missing. A whole output has all that
   the attempt's processes printed, if they finish within 2 seconds of the check's exit and within
   its time limit.
9. A verdict is only carried over to the same batch and the same check, which includes its `env`.
10. A resume never changes the earlier results. One that's refused runs no check, and leaves nothing
    in `--out`.
11. A team's variables reach every attempt of its own check, and no other command. The runner itself
    never saves or prints a value, though it may save a salted hash of a team's whole `env`.
12. Nothing on the command line is silently dropped.

## Other rules

### Arguments and the registry
- `--help` among other arguments, even another `--help`, prints the help and exits with 2.
- A registry with no teams or with an unknown field is refused, and so is an empty batch location.
- `max_output_bytes` has to fit in 63 bits.
- An `env` of `null` is refused. The message about a bad variable gives its place and not its name,
  since a malformed name may have a value in it.

### The batch
- A path is looked up before `--out` is made, so the batch can't be a folder that the run creates.
- A URL that happens to name something on this machine is looked at and read like a path.
- Hidden files count toward a folder's contents, and it doesn't matter whether a file is reached by
  a link. A file is never the same as a folder.
- Results that are kept inside the batch's folder are part of its contents for the next run.
- A batch can't be read in full if it holds a link that leads nowhere or back to a folder above it.
  The run says nothing of that, and only a resume does.
- A file has changed during a reading if it's added, removed or replaced, or gets another size or
  date, between that reading's start and its end. So a `touch` then counts. After a change during
  the first reading the checks still run. A hold is then saved with no digest, and can't be resumed.

### Starting a check
- A check gets the runner's working folder, its variables apart from those named `STET_…`, and no
  input. It can't gain privileges, as with sudo, since the runner might then be unable to kill it.
- A team's own `env` may have any well-formed name, even `STET_…`.
- In a team's `PATH`, a relative folder starts from the working folder. An empty `PATH` has none.
- A check whose variables are too large for the system to pass has crashed.
- A start also counts as a shortage if the process that tracks the check can't be loaded, or dies
  before the launcher is ready, since that says nothing against the team. An attempt whose launcher
  ran short is logged as `interrupted`.

### How an attempt ends
- A check that reaches its time limit has timed out, whatever it then exits with. So has one whose
  exit the runner only sees after the limit, as when the runner was suspended. If that one had died
  by a signal, it has crashed.
- The wait for what a check leaves behind covers processes that left its group, and follows a check
  that dies by a signal too. Those left after it get SIGKILL, with no SIGTERM first.
- If the time limit comes during that wait, the group is stopped like any hung one. So a leftover
  that ignores SIGTERM may run until 2 seconds after the limit.
- If a process outside the attempt has its output open, that's read for 0.2 seconds after the group
  has ended, within the time limit. If it's still open then, the group is reported as `killed`,
  since the runner can't tell this from a leftover that was cut off. The outsider isn't touched.
- A group is reported as `still_running` if it has a process which SIGKILL didn't end, in a wait of
  between 1 and 10 seconds, or which lost its tracker. The report changes no outcome, and the
  process may run on after the runner exits.
- A check's parent is the process that tracks its group. If that gets SIGKILL, the attempt has
  crashed or timed out, and its other processes are reported and left running, even those still in
  its group.
- Nothing says whose a surviving process is. So when one is first seen, every attempt that has just
  ended by a kill, or does in the next half second, is reported as `still_running`. The same goes
  for one that's left by a child which the runner inherited, and for an attempt after which the
  runner can't look.

### Outputs
- A check's standard output and error go to one file, and count together against its limit.
- An output is only cut once its attempt has ended, which includes a run that's being stopped. Until
  then its file has the first bytes, up to the limit, and it stays so if the runner gets SIGKILL.
- An output that has been rewritten during the run isn't noticed if it kept its size.

### A run that's stopped
- At a shortage, if a check's output can't be written, or at SIGINT, SIGTERM or SIGHUP, the running
  checks are killed and no verdict is saved, nor what they print while they're stopped. After a
  signal, the runner ends by that signal.
- A verdict that's already saved stays, even one to release, if a signal then comes or the summary
  can't be printed. The exit code isn't 0.

### The log
- Once the checks have been stopped at a signal, the log's reader gets 5 seconds, and lines that it
  hasn't taken by then are lost. Without a signal the runner waits for it, even to exit with 3.
- A line that can't be written, because the reader has left or its disk is full, is lost. That
  changes neither the verdict nor the exit code.
- Stet's runtime adds a line of its own when a process survives SIGKILL. If the log is full it drops
  that one, and says so later. The runner's line about the same group is kept.

### A resume
- Locations are compared as the checks get them, so `batch`, `./batch` and `batch/` all differ.
- If only one of two runs has a `--batch-id`, their ids differ.
- An earlier verdict.json is also damaged if it has an unknown field, no team, a team twice or one
  with no attempts, or if any part disagrees with the rest, such as the decision or an output's
  name. That goes for teams that are no longer registered too.
- A team in results from before `env` existed had no variables. One whose `env_hash` can't be read
  counts as having had other variables, so it runs again.
- An output that's to be carried counts as missing if it's a link or can't be read.
- Carried outputs are copied before any check starts. If one can't be written, the exit code is 3.
  From then on they're like any other output, so no verdict is saved if one is removed.
- A resume that's refused after the batch was read may leave `--out` as an empty folder.
