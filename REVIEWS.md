# Reviews

## 2027-01-07, at 51f69d4: no bug found

All of this was tried on the built program, with real checks.

- **Variables.** 36 bad registries, none of which printed a value. 16 odd `PATH`s, the loader's
  variables, control characters and 80,000 variables. 300 teams with reruns, each of which got only
  its own. Resumes after a value was changed, added, removed or reordered.
- **Processes.** Checks that stop or kill themselves, their group or their tracker, or ask for the
  terminal. The runner as its own check, under `nohup`, with closed streams, with signals blocked or
  ignored, and sent each usual signal. 1,500 teams, 500 hung ones beside quick ones, 20 that flood
  their output, 3,000 reruns and 200 notices at once.
- **Files and resumes.** Batches with links, hidden or renamed files, names that aren't UTF-8 and
  200,000 files. A registry from a pipe, a verdict cut short, results reached through a link or
  inside other results, and checks that write in `--out`. Tiny and huge time limits, and outputs at
  the edge of their limit.

### For the owner to decide

These aren't bugs, since README.md or NOTES.md allows each of them. But each was seen, and could
hurt a user. The worst come first.

1. **A resume can release a batch that its check would now reject.** After a pass, I changed the
   check's script to `exit 1`. In other runs I tightened a limit in the runner's own variables, and
   put a bad row in the batch under the same `--batch-id`. Each time the pass was carried, and the
   exit code was 0.
2. **A batch can be released unread.** `! grep -q BAD "$1"` passes a misspelled path. It also passes
   a bad batch that's given as a link to `/dev/stdin`, with `< batch.csv`. Should a local path that's
   missing be refused?
3. **A batch that changes during the run is released.** I added a bad row after one team's check had
   passed, while another was running. The exit code was 0, with no warning.
4. **A team's secrets aren't safe from other teams.** From `env_hash`, a few lines of Python
   confirmed a guess at the password `hunter2` (see the open question in NOTES.md). Another team's
   check read it from the registry. And a check run by `sh -x` saved it in its output.
5. **A flaky check's owners may never be told.** If `notify` fails, that's only logged, and a resume
   carries the team without trying again.
6. **One team's survivor can stop another team's resume.** An optional check killed its tracker, and
   a required one timed out 0.2 seconds later. That one was reported as `still_running` too, so a
   resume was refused. Yet the guilty team could be run beside its survivor, by renaming it.
7. **Suspending the runner can hold a good batch.** I stopped it with SIGTSTP, as Ctrl-Z does, until
   after a check's limit. The check's attempt counted as timed out, and its rerun's pass didn't help.
8. **A missing variable can look like a bad batch.** A Python check that lacks its `DB_URL` dies with
   1, so it's `rejected` and not `crashed`.
9. **Unlikely input can stop or delay everyone.** An optional team's 70 MB value ended the run with
   exit code 3, as a shortage. A batch of 17 folders and no files, in which each has two links to the
   next, took 27 seconds to read.

## 2027-01-07, at f9bf65e: three bugs

This looked where the review above didn't. All of it was tried on the built program, as root.

- **Starts.** Programs that are slow to open, and 24 odd commands, most of which can't run. What a
  check inherits. Every Unicode character, in a variable and in an argument. The runner's own file
  replaced, and its working folder and `--out` renamed, during a run.
- **Ends.** The 2 seconds after SIGTERM, behind shells, pipes, `timeout` and `setsid`. Leftovers that
  keep forking, have lost their main thread or are 300 deep. SIGKILL to the runner and to its group.
  A `notify` that really hangs.
- **Files and resumes.** 57 odd names for the batch, its files and `--out`. 21 odd registry fields,
  and fractional time limits through a resume. 240 random outputs, cut and carried, against a model.
  Full 1 MB pipes, a limit on file size, and the log and the summary in one file.

### Bugs

1. **One team's slow program stalls every other team, and can hold a good batch.** Register these in
   order, with `"reruns": 0`:

   | Team | Required | Limit | Command |
   |-|-|-|-|
   | quick | yes | 5 | `["sh", "-c", "sleep 0.1"]` |
   | hung | no | 1 | a loop that writes the time to a file |
   | slow | no | 60 | `["./slow"]`, an executable file that has only `#!/bin/sh` |
   | late | yes | 5 | a command that writes the time to a file |

   Then make `slow` take 8 seconds to open, as it might on a network mount. I had no such mount, so I
   held a lease on the file, as a file server does, and started the runner 0.3 seconds later:

   ```sh
   python3 -c 'import fcntl, signal, time
   signal.signal(signal.SIGIO, signal.SIG_IGN)
   f = open("slow"); fcntl.fcntl(f, fcntl.F_SETLEASE, fcntl.F_WRLCK); time.sleep(8)' &
   ```

   - **Right:** `quick` passes, `hung` is killed after 1 second, `late` starts at once, and the batch
     is released. SPEC.md starts every check at once with its own limit, as does rule 6 in NOTES.md,
     which also says that only a required team can block the release. All of that does happen if
     the command is `["sh", "slow"]`, with the same lease.
   - **Seen, in 3 runs of 3:** `quick` was `timed_out`, the last line was `hold: blocked by quick`,
     and the exit code was 1. `hung` ran for 7.7 seconds, and `late` only started then. NOTES.md lets
     an exit that's seen late count as a timeout, but here it was only another team that held the
     runner up.
   - With a 40-second lease and a limit of 2 for `slow`, the run ended after 33 seconds with exit
     code 3 and no verdict, "for lack of memory or processes". NOTES.md allows that for a tracker that
     doesn't answer, but here it's an optional team's check that hung, and it wasn't killed at its
     limit.
2. **The log leaves out some of a flaky check's owners, if it has many.** Give a flaky team the 40
   owners `firstname.lastname1@example.com` to `firstname.lastname40@example.com`.
   - **Right:** all 40 are logged. NOTES.md says that they're named in the verdict and the log.
   - **Seen:** the line ends with `firstname.lastname30@ex..."`. verdict.json has all 40.
3. **128 private-use characters are changed in a variable's value.** Few users could meet this. Give
   a team `"env": {"V": "\udbff\ude80"}`, which is U+10FE80, and the command
   `["sh", "-c", "printf %s \"$V\" | od -An -tx1"]`.
   - **Right:** `f4 8f ba 80`. The ticket and README.md say that a value is passed exactly as written.
   - **Seen:** the one byte `80`. It's the same up to U+10FEFF, and in a command's arguments. Every
     other character arrived unchanged.

### For the owner to decide

Each of these was seen, and could hurt a user, but the documents allow it. The worst come first.

1. **Two more ways to release a bad batch unread.** In both, the check reads its own empty input and
   passes.
   - `["awk", "/BAD/ {exit 1}"]` takes the batch `dt=2027-01-07.csv` for an assignment. Given
     `./dt=2027-01-07.csv`, it rejects. Should such a name get `./`, as one with a leading `-` does?
   - `["sh", "-c", "! grep -q BAD \"$@\""]` gets the batch as `$0`. README.md doesn't warn of that.
2. **A repeated `--registry` drops the first one's teams.** With `--registry strict.json --registry
   lax.json`, the strict team never ran, and the exit code was 0, with no warning.
3. **A resume can hide a flaky check.** One that rejected three times, and then passed in a resume on
   the same batch, was `passed`. Its owners weren't told, and only `earlier_verdict` shows it.
4. **An `--out` inside the batch's folder changes what the checks read.** One team printed "no BAD
   rows", and another's `! grep -rq BAD "$1"` then rejected a good batch. Should that be refused?
5. **`still_running` refuses a resume for good.** It was still refused after the survivor had exited.
6. **A team's name may begin with `-`, and `notify` gets it as it is.** With a team named `--help`
   and `["logger"]`, the notice counted as sent.
