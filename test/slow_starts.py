#!/usr/bin/env python3
# Runs the built program while one team's program is slow to open. A lease on its file stands in for
# a slow network mount, and so does strace, which can also delay the search for it.
import contextlib
import fcntl
import itertools
import os
import signal
import subprocess
import time

from harness import Run, new_folder, run_at_once, shell, team

signal.signal(signal.SIGIO, signal.SIG_IGN)  # This asks a lease's holder to give it up.


# A shell writes it, so that no other case's child inherits it while it's open for writing.
def add_program(path, text):
    subprocess.run([*shell('echo "$1" > "$0"; chmod +x "$0"'), path, text], check=True)


def folder_with_slow_program(name):
    folder = new_folder(name)
    add_program(folder / "slow", "#!/bin/sh\ntouch ran")
    return folder


# Nothing can open the program until the file that's returned is closed.
def lease(program):
    file = open(program)
    fcntl.fcntl(file, fcntl.F_SETLEASE, fcntl.F_WRLCK)
    return file


# Returns each team's attempts.
def expect_release(run):
    assert run.finish(50) == 0, run.log
    return run.attempts()


def outcomes(attempts):
    return [attempt["outcome"] for attempt in attempts]


def test_a_slow_start_holds_up_nobody():
    folder = folder_with_slow_program("slow")
    with lease(folder / "slow"):
        run = Run(folder, [
            team("quick", shell("sleep 0.1"), 5),
            team("hung", shell("sleep 60"), 1, required=False),
            team("slow", ["./slow"], 60, required=False),
            team("late", shell("touch late"), 5),
        ])
        time.sleep(8)
        was_late_started = run.has("late")

    found = expect_release(run)
    assert was_late_started
    assert outcomes(found["hung"]) == ["timed_out"] and found["hung"][0]["seconds"] < 3
    assert outcomes(found["slow"]) == ["passed"] and found["slow"][0]["seconds"] > 4


def test_a_start_is_stopped_at_its_limit():
    folder = folder_with_slow_program("stuck")
    with lease(folder / "slow"):
        teams = [team("slow", ["./slow"], 2, required=False), team("quick", ["true"], 5)]
        run = Run(folder, teams, reruns=1)
        found = expect_release(run)

    assert [(each["outcome"], each["group"], each["output_bytes"]) for each in found["slow"]] \
        == [("timed_out", "killed", 0)] * 2
    assert all(2 <= attempt["seconds"] < 4 for attempt in found["slow"])
    assert run.log.count("killed a process group") == 2

    # No process was left waiting to run it.
    time.sleep(1)
    assert not run.has("ran")


# Stet gives up on a start after 30 seconds.
def test_a_start_may_take_its_whole_limit():
    folder = folder_with_slow_program("long")
    with lease(folder / "slow"):
        run = Run(folder, [team("slow", ["./slow"], 60)])
        time.sleep(33)

    assert outcomes(expect_release(run)["slow"]) == ["passed"]


# Whichever step of whichever start is slow, and whether or not it ends in time, the other teams
# fare as they would alone.
def test_no_other_team_notices(step, is_rerun, is_in_time):
    folder = folder_with_slow_program(f"{step}-{is_rerun}-{is_in_time}")
    add_program(folder / "script", f"#!{folder}/slow")
    target = "script" if step == "interpreter" else "slow"

    # The first attempt makes the second one slow, or it's slow already.
    if is_rerun:
        add_program(folder / "first", f"#!/bin/sh\nln -sf {target} check; exit 1")
    os.symlink("first" if is_rerun else target, folder / "check")
    command = ["check" if step == "search" else "./check"]
    slow = team("slow", command, 30 if is_in_time else 1, required=False)
    slow["env"] = {"PATH": f"{folder}:{os.environ['PATH']}"}

    others = [
        team("quick", shell("sleep 1.2"), 4),
        team("hung", shell("sleep 60"), 1, required=False),
        team("flaky", shell("if mkdir tried; then sleep 60 & exit 1; fi"), 30),
    ]
    teams = others + [slow, team("late", shell("touch late"), 4)]

    with contextlib.nullcontext() if step == "lookup" else lease(folder / "slow"):
        delay = ["strace", "-f", "-o", "/dev/null", "-P", "./check", "-e",
                 "inject=%%stat,access,faccessat2,execve:delay_enter=6s:when=1"]
        run = Run(folder, teams, reruns=1, wrapper=delay if step == "lookup" else [])
        time.sleep(5)
        was_late_started = run.has("late")

    found = expect_release(run)
    assert was_late_started
    assert {name: outcomes(attempts) for name, attempts in found.items()} == {
        "quick": ["passed"],
        "hung": ["timed_out", "timed_out"],
        "flaky": ["rejected", "passed"],
        "slow": ["rejected"] * is_rerun
        + (["passed"] if is_in_time else ["timed_out"] * (2 - is_rerun)),
        "late": ["passed"],
    }, run.log
    assert all(attempt["seconds"] < 3 for attempt in found["hung"])


tests = [
    [test_a_slow_start_holds_up_nobody],
    [test_a_start_is_stopped_at_its_limit],
    [test_a_start_may_take_its_whole_limit],
]
for kind in itertools.product(["program", "interpreter", "search"], [False, True], [False, True]):
    tests.append([test_no_other_team_notices, *kind])
if subprocess.run("strace -o /dev/null true", shell=True).returncode == 0:
    tests.append([test_no_other_team_notices, "lookup", False, True])

run_at_once(tests)
