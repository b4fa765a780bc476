#!/usr/bin/env python3
# Runs the built program with a standard error that has no room until the test reads it.
import json
import os
import subprocess
import time
from pathlib import Path


def fill(writer):
    os.set_blocking(writer, False)
    try:
        while True:
            os.write(writer, b"\n" * 4096)
    except BlockingIOError:
        os.set_blocking(writer, True)


def full_pipe():
    reader, writer = os.pipe()
    fill(writer)
    return reader, writer


def team(name, script, limit=30, required=True):
    return {"name": name, "owners": ["ann"], "command": ["sh", "-c", script],
            "timeout_seconds": limit, "required": required}


class Run:
    def __init__(self, folder, stream, teams, **registry):
        self.folder = Path(folder)
        self.folder.mkdir()
        (self.folder / "teams.json").write_text(json.dumps({"reruns": 0, "teams": teams, **registry}))
        self.reader, writer = stream()
        command = [os.environ["PROGRAM"], "--registry", "teams.json", "--out", "out", "batch"]
        self.process = subprocess.Popen(
            ["timeout", "--foreground", "-s", "KILL", "50", *command],
            cwd=folder, stdout=subprocess.DEVNULL, stderr=writer)
        os.close(writer)

    # Returns the log's lines, once the runner has closed it.
    def read_log(self):
        log = b""
        while chunk := os.read(self.reader, 65536):
            log += chunk
        return [line for line in log.decode().splitlines() if line]

    def teams(self):
        verdict = json.loads((self.folder / "out/verdict.json").read_text())
        return {listed["name"]: listed for listed in verdict["teams"]}


def time_limits_hold():
    teams = [team("quick", "exit 0"), team("ok", "sleep 1", 2), team("hung", "sleep 30", 2, False)]
    run = Run("limits", full_pipe, teams)
    time.sleep(5)
    run.read_log()
    exit_code = run.process.wait()
    verdicts = [listed["verdict"] for listed in run.teams().values()]
    assert (verdicts, exit_code) == (["passed", "passed", "timed_out"], 0), (verdicts, exit_code)
    assert 2 <= run.teams()["hung"]["attempts"][0]["seconds"] < 4


time_limits_hold()
