# Reviews

## 2027-01-07, at 51f69d4: no bug found

All of this was tried on the built program, with real checks.

- **Variables.** 36 bad registries, none of which printed a value. 16 odd `PATH`s, the loader's
  variables, control characters and 80,000 variables. 300 teams with reruns, each of which got only
  its own. Resumes after a value was changed, added, removed or reordered.
- **Processes.** Checks that stop or kill themselves, their group or their tracker, or ask for the
  terminal. The runner as its own check, under `nohup`, with closed streams, with signals blocked or
  ignored, and sent each usual signal. 1,500 teams, 500 hung ones beside quick ones, 20 that flood
  their output, 3,000 reruns and 200 notices at once.
- **Files and resumes.** Batches with links, hidden or renamed files, names that aren't UTF-8 and
  200,000 files. A registry from a pipe, a verdict cut short, results reached through a link or
  inside other results, and checks that write in `--out`. Tiny and huge time limits, and outputs at
  the edge of their limit.

### For the owner to decide

These aren't bugs, since README.md or NOTES.md allows each of them. But each was seen, and could
hurt a user. The worst come first.

1. **A resume can release a batch that its check would now reject.** After a pass, I changed the
   check's script to `exit 1`. In other runs I tightened a limit in the runner's own variables, and
   put a bad row in the batch under the same `--batch-id`. Each time the pass was carried, and the
   exit code was 0.
2. **A batch can be released unread.** `! grep -q BAD "$1"` passes a misspelled path. It also passes
   a bad batch that's given as a link to `/dev/stdin`, with `< batch.csv`. Should a local path that's
   missing be refused?
3. **A batch that changes during the run is released.** I added a bad row after one team's check had
   passed, while another was running. The exit code was 0, with no warning.
4. **A team's secrets aren't safe from other teams.** From `env_hash`, a few lines of Python
   confirmed a guess at the password `hunter2` (see the open question in NOTES.md). Another team's
   check read it from the registry. And a check run by `sh -x` saved it in its output.
5. **A flaky check's owners may never be told.** If `notify` fails, that's only logged, and a resume
   carries the team without trying again.
6. **One team's survivor can stop another team's resume.** An optional check killed its tracker, and
   a required one timed out 0.2 seconds later. That one was reported as `still_running` too, so a
   resume was refused. Yet the guilty team could be run beside its survivor, by renaming it.
7. **Suspending the runner can hold a good batch.** I stopped it with SIGTSTP, as Ctrl-Z does, until
   after a check's limit. The check's attempt counted as timed out, and its rerun's pass didn't help.
8. **A missing variable can look like a bad batch.** A Python check that lacks its `DB_URL` dies with
   1, so it's `rejected` and not `crashed`.
9. **Unlikely input can stop or delay everyone.** An optional team's 70 MB value ended the run with
   exit code 3, as a shortage. A batch of 17 folders and no files, in which each has two links to the
   next, took 27 seconds to read.
