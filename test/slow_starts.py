#!/usr/bin/env python3
# Runs the built program while one team's program is slow to open. A lease on its file stands in for
# a slow network mount.
import fcntl
import json
import os
import signal
import subprocess
import time
from concurrent.futures import ThreadPoolExecutor
from pathlib import Path

signal.signal(signal.SIGIO, signal.SIG_IGN)  # This asks a lease's holder to give it up.


def team(name, command, limit, required=False):
    return {"name": name, "owners": ["ann"], "command": command, "timeout_seconds": limit,
            "required": required}


class Case:
    def __init__(self, name):
        self.folder = Path(name).absolute()
        self.folder.mkdir()
        (self.folder / "batch").touch()

    # Nothing can open the program until the file that's returned is closed.
    def lease(self, program):
        path = self.folder / program
        subprocess.run(["sh", "-c", 'printf "#!/bin/sh\ntouch ran\n" > "$0"; chmod +x "$0"', path])
        file = open(path)
        fcntl.fcntl(file, fcntl.F_SETLEASE, fcntl.F_WRLCK)
        return file

    def start(self, teams, reruns=0, wrapper=()):
        (self.folder / "teams.json").write_text(json.dumps({"reruns": reruns, "teams": teams}))
        command = [os.environ["PROGRAM"], "--registry", "teams.json", "--out", "out", "batch"]
        self.runner = subprocess.Popen([*wrapper, *command], cwd=self.folder, text=True,
                                       stdout=subprocess.DEVNULL, stderr=subprocess.PIPE)

    def has(self, name):
        return (self.folder / name).exists()

    # Returns each team's attempts.
    def expect_release(self):
        try:
            self.log = self.runner.communicate(timeout=50)[1]
        finally:
            self.runner.kill()
        assert self.runner.returncode == 0, self.log
        listed = json.loads((self.folder / "out/verdict.json").read_text())["teams"]
        return {each["name"]: each["attempts"] for each in listed}


def outcomes(attempts):
    return [attempt["outcome"] for attempt in attempts]


def test_a_slow_start_holds_up_nobody():
    case = Case("slow")
    with case.lease("slow"):
        case.start([
            team("quick", ["sh", "-c", "sleep 0.1"], 5, required=True),
            team("hung", ["sh", "-c", "sleep 60"], 1),
            team("slow", ["./slow"], 60),
            team("late", ["sh", "-c", "touch late"], 5, required=True),
        ])
        time.sleep(8)
        was_late_started = case.has("late")

    found = case.expect_release()
    assert was_late_started
    assert outcomes(found["hung"]) == ["timed_out"] and found["hung"][0]["seconds"] < 3
    assert outcomes(found["slow"]) == ["passed"] and found["slow"][0]["seconds"] > 4


def test_a_start_is_stopped_at_its_limit():
    case = Case("stuck")
    with case.lease("slow"):
        case.start([team("slow", ["./slow"], 2), team("quick", ["true"], 5, required=True)], 1)
        found = case.expect_release()

    assert [(each["outcome"], each["group"], each["output_bytes"]) for each in found["slow"]] \
        == [("timed_out", "killed", 0)] * 2
    assert all(2 <= attempt["seconds"] < 4 for attempt in found["slow"])
    assert case.log.count("killed a process group") == 2

    # No process was left waiting to run it.
    time.sleep(1)
    assert not case.has("ran")


tests = [test_a_slow_start_holds_up_nobody, test_a_start_is_stopped_at_its_limit]
with ThreadPoolExecutor(len(tests)) as pool:
    for done in [pool.submit(test) for test in tests]:
        done.result()
