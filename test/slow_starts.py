#!/usr/bin/env python3
# Runs the built program while one team's program is slow to open. A lease on its file stands in for
# a slow network mount, and so does strace, which can also delay the search for it.
import contextlib
import fcntl
import itertools
import json
import os
import signal
import subprocess
import time
from concurrent.futures import ThreadPoolExecutor
from pathlib import Path

signal.signal(signal.SIGIO, signal.SIG_IGN)  # This asks a lease's holder to give it up.


def team(name, command, limit, required=False):
    return {"name": name, "owners": ["ann"], "command": command, "timeout_seconds": limit,
            "required": required}


class Case:
    def __init__(self, name):
        self.folder = Path(name).absolute()
        self.folder.mkdir()
        (self.folder / "batch").touch()
        self.add_program("slow", "#!/bin/sh\ntouch ran")

    # A shell writes it, so that no other case's child inherits it while it's open for writing.
    def add_program(self, name, text):
        script = 'echo "$1" > "$0"; chmod +x "$0"'
        subprocess.run(["sh", "-c", script, self.folder / name, text], check=True)

    # Nothing can open the program until the file that's returned is closed.
    def lease(self, program):
        file = open(self.folder / program)
        fcntl.fcntl(file, fcntl.F_SETLEASE, fcntl.F_WRLCK)
        return file

    def start(self, teams, reruns=0, wrapper=()):
        (self.folder / "teams.json").write_text(json.dumps({"reruns": reruns, "teams": teams}))
        command = [os.environ["PROGRAM"], "--registry", "teams.json", "--out", "out", "batch"]
        self.runner = subprocess.Popen([*wrapper, *command], cwd=self.folder, text=True,
                                       stdout=subprocess.DEVNULL, stderr=subprocess.PIPE)

    def has(self, name):
        return (self.folder / name).exists()

    # Returns each team's attempts.
    def expect_release(self):
        try:
            self.log = self.runner.communicate(timeout=50)[1]
        finally:
            self.runner.kill()
        assert self.runner.returncode == 0, self.log
        listed = json.loads((self.folder / "out/verdict.json").read_text())["teams"]
        return {each["name"]: each["attempts"] for each in listed}


def outcomes(attempts):
    return [attempt["outcome"] for attempt in attempts]


def test_a_slow_start_holds_up_nobody():
    case = Case("slow")
    with case.lease("slow"):
        case.start([
            team("quick", ["sh", "-c", "sleep 0.1"], 5, required=True),
            team("hung", ["sh", "-c", "sleep 60"], 1),
            team("slow", ["./slow"], 60),
            team("late", ["sh", "-c", "touch late"], 5, required=True),
        ])
        time.sleep(8)
        was_late_started = case.has("late")

    found = case.expect_release()
    assert was_late_started
    assert outcomes(found["hung"]) == ["timed_out"] and found["hung"][0]["seconds"] < 3
    assert outcomes(found["slow"]) == ["passed"] and found["slow"][0]["seconds"] > 4


def test_a_start_is_stopped_at_its_limit():
    case = Case("stuck")
    with case.lease("slow"):
        case.start([team("slow", ["./slow"], 2), team("quick", ["true"], 5, required=True)], 1)
        found = case.expect_release()

    assert [(each["outcome"], each["group"], each["output_bytes"]) for each in found["slow"]] \
        == [("timed_out", "killed", 0)] * 2
    assert all(2 <= attempt["seconds"] < 4 for attempt in found["slow"])
    assert case.log.count("killed a process group") == 2

    # No process was left waiting to run it.
    time.sleep(1)
    assert not case.has("ran")


# Stet gives up on a start after 30 seconds.
def test_a_start_may_take_its_whole_limit():
    case = Case("long")
    with case.lease("slow"):
        case.start([team("slow", ["./slow"], 60, required=True)])
        time.sleep(33)

    assert outcomes(case.expect_release()["slow"]) == ["passed"]


# Whichever step of whichever start is slow, and whether or not it ends in time, the other teams
# fare as they would alone.
def test_no_other_team_notices(step, is_rerun, is_in_time):
    case = Case(f"{step}-{is_rerun}-{is_in_time}")
    case.add_program("script", f"#!{case.folder}/slow")
    target = "script" if step == "interpreter" else "slow"

    # The first attempt makes the second one slow, or it's slow already.
    if is_rerun:
        case.add_program("first", f"#!/bin/sh\nln -sf {target} check; exit 1")
    os.symlink("first" if is_rerun else target, case.folder / "check")
    slow = team("slow", ["check" if step == "search" else "./check"], 30 if is_in_time else 1)
    slow["env"] = {"PATH": f"{case.folder}:{os.environ['PATH']}"}

    others = [
        team("quick", ["sh", "-c", "sleep 1.2"], 4, required=True),
        team("hung", ["sh", "-c", "sleep 60"], 1),
        team("flaky", ["sh", "-c", "if mkdir tried; then sleep 60 & exit 1; fi"], 30, True),
    ]
    teams = others + [slow, team("late", ["sh", "-c", "touch late"], 4, required=True)]

    with contextlib.nullcontext() if step == "lookup" else case.lease("slow"):
        delay = ["strace", "-f", "-o", "/dev/null", "-P", "./check", "-e",
                 "inject=%%stat,access,faccessat2,execve:delay_enter=6s:when=1"]
        case.start(teams, 1, delay if step == "lookup" else [])
        time.sleep(5)
        was_late_started = case.has("late")

    found = case.expect_release()
    assert was_late_started, case.folder
    assert {name: outcomes(attempts) for name, attempts in found.items()} == {
        "quick": ["passed"],
        "hung": ["timed_out", "timed_out"],
        "flaky": ["rejected", "passed"],
        "slow": ["rejected"] * is_rerun
        + (["passed"] if is_in_time else ["timed_out"] * (2 - is_rerun)),
        "late": ["passed"],
    }, (case.folder, case.log)
    assert all(attempt["seconds"] < 3 for attempt in found["hung"]), case.folder


tests = [
    [test_a_slow_start_holds_up_nobody],
    [test_a_start_is_stopped_at_its_limit],
    [test_a_start_may_take_its_whole_limit],
]
for kind in itertools.product(["program", "interpreter", "search"], [False, True], [False, True]):
    tests.append([test_no_other_team_notices, *kind])
if subprocess.run("strace -o /dev/null true", shell=True).returncode == 0:
    tests.append([test_no_other_team_notices, "lookup", False, True])

with ThreadPoolExecutor(len(tests)) as pool:
    failures = [done.exception() for done in [pool.submit(*test) for test in tests]]
failures = [failure for failure in failures if failure]
if failures:
    print(f"{len(failures)} of {len(tests)} cases went wrong")
    raise failures[0]
