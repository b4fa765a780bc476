#!/usr/bin/env python3
# Runs the built program on checks that have a process which the runner can't end. Such an attempt
# has to be reported as still running, and mustn't be rerun.
import ctypes
import fcntl
import time

from harness import Run, new_folder, run_at_once, shell, team

PTRACE_SEIZE = 0x4206
PTRACE_O_TRACEEXIT = 0x40

# The survivor ignores SIGTERM, and holds a lock for as long as it lives. It ends by itself once its
# case is over, or after a minute.
CHECK = """
exec 9> lock
flock -n 9 || exit 7
{start} sh -c 'trap "" TERM; echo $$ > pid.new; mv pid.new pid
  exec flock -w 60 over true' {output} &
until [ -e ready ]; do sleep 0.05; done
{ending}
"""


# Until this thread ends, the process stops on its way out, even after SIGKILL, with its files still
# open. That's how one on a stuck disk behaves.
def make_unkillable(pid):
    libc = ctypes.CDLL(None, use_errno=True)
    if libc.ptrace(PTRACE_SEIZE, pid, None, ctypes.c_void_p(PTRACE_O_TRACEEXIT)) != 0:
        raise OSError(ctypes.get_errno(), "can't trace the check's process")


def is_locked(path):
    with open(path) as file:
        try:
            fcntl.flock(file, fcntl.LOCK_EX | fcntl.LOCK_NB)
        except BlockingIOError:
            return True
    return False


def try_case(number, is_stuck, ending, start, output):
    folder = new_folder(f"case-{number}")
    check = CHECK.format(start=start, output=output, ending=ending)

    with open(folder / "over", "w") as over, open(folder / "log", "w") as log:
        fcntl.flock(over, fcntl.LOCK_EX)
        run = Run(folder, [team("ads", shell(check), 6)], stdout=log, stderr=log, reruns=1)
        while run.process.poll() is None and not run.has("pid"):
            time.sleep(0.02)
        if is_stuck:
            make_unkillable(int((folder / "pid").read_text()))
        (folder / "ready").touch()
        run.finish(40)
        assert is_locked(folder / "lock"), f"nothing survived: {check}"

    groups = [attempt["group"] for attempt in run.attempts()["ads"]]
    logged = (folder / "log").read_text()
    assert groups == ["still_running"], groups
    assert "still running" in logged and "killed a" not in logged, logged


# Either the survivor is stuck, however its check ends, or its tracker is killed: while the check
# runs, in the wait for what it left behind, or at the time limit.
beside_stuck = ["exit 0", "exit 1", "exit 5", "kill -ALRM $$", "wait", "trap '' TERM; wait"]
without_tracker = [
    "kill -KILL $PPID; wait",
    "(sleep 0.5; kill -KILL $PPID) & exit 1",
    "trap 'kill -KILL $PPID' TERM; wait; wait",
]
cases = [
    (ending in beside_stuck, ending, start, output)
    for ending in beside_stuck + without_tracker
    for start in ["", "setsid"]
    for output in ["", "> /dev/null 2>&1"]
]

run_at_once([(try_case, number, *case) for number, case in enumerate(cases)])
