#!/usr/bin/env python3
# Runs the built program with a standard error that has no room until the test reads it.
import atexit
import errno
import json
import os
import pty
import signal
import socket
import subprocess
import termios
import time
from concurrent.futures import ThreadPoolExecutor
from pathlib import Path


def fill(writer):
    os.set_blocking(writer, False)
    try:
        while True:
            os.write(writer, b"\n" * 4096)
    except BlockingIOError:
        os.set_blocking(writer, True)


# Each of these returns a stream's two ends, and what to call before reading it.
def full_pipe():
    reader, writer = os.pipe()
    fill(writer)
    return reader, writer, lambda: None


def full_socket():
    reader, writer = (end.detach() for end in socket.socketpair())
    fill(writer)
    return reader, writer, lambda: None


def paused_terminal():
    reader, writer = pty.openpty()
    termios.tcflow(writer, termios.TCOOFF)
    name = os.ttyname(writer)

    def resume():
        with open(os.open(name, os.O_WRONLY | os.O_NOCTTY), "w") as terminal:
            termios.tcflow(terminal, termios.TCOON)

    return reader, writer, resume


def team(name, script, limit=30, required=True):
    return {"name": name, "owners": ["ann"], "command": ["sh", "-c", script],
            "timeout_seconds": limit, "required": required}


def ended(name, attempt, outcome, reason):
    return (f'info: an attempt ended team="{name}" attempt={attempt} outcome={outcome} '
            f'reason="{reason}"')


class Run:
    def __init__(self, case, stream, teams, has_stdout=True, **more):
        self.folder = Path(f"{case}-{stream.__name__}")
        self.folder.mkdir()
        (self.folder / "batch").touch()
        (self.folder / "teams.json").write_text(json.dumps({"reruns": 0, "teams": teams, **more}))
        self.reader, writer, self.resume = stream()
        command = [os.environ["PROGRAM"], "--registry", "teams.json", "--out", "out", "batch"]
        stdout = writer if has_stdout else subprocess.DEVNULL
        self.process = subprocess.Popen(command, cwd=self.folder, stdout=stdout, stderr=writer)
        atexit.register(self.process.kill)
        os.close(writer)

    def wait_for(self, name):
        deadline = time.monotonic() + 20
        while not (self.folder / name).exists():
            assert time.monotonic() < deadline, f"{name} waited for the log's reader"
            time.sleep(0.02)

    # Returns the lines of both streams, once the runner has closed them or printed `until`.
    def read(self, until=None):
        self.resume()
        printed = b""
        try:
            while not (until and until in printed) and (chunk := os.read(self.reader, 65536)):
                printed += chunk
        except OSError as error:
            assert error.errno == errno.EIO  # That's how a terminal ends.
        return [line for line in printed.decode().splitlines() if line]

    def teams(self):
        verdict = json.loads((self.folder / "out/verdict.json").read_text())
        return {listed["name"]: listed for listed in verdict["teams"]}


def time_limits_hold(stream):
    teams = [team("quick", "exit 0"), team("ok", "sleep 1", 2), team("hung", "sleep 30", 2, False)]
    run = Run("limits", stream, teams)
    time.sleep(5)
    run.read()
    exit_code = run.process.wait()
    verdicts = [listed["verdict"] for listed in run.teams().values()]
    assert (verdicts, exit_code) == (["passed", "passed", "timed_out"], 0), (verdicts, exit_code)
    assert 2 <= run.teams()["hung"]["attempts"][0]["seconds"] < 4


# The long name makes it more lines than a pipe holds.
def verdict_is_saved_and_every_line_follows_in_order(stream):
    name = "x" * 231
    teams = [team(name, "test -e tried || { touch tried; exit 1; }")]
    run = Run("reruns", stream, teams, reruns=250, notify=["sh", "-c", "echo sent >&2"])
    run.wait_for("out/verdict.json")
    time.sleep(6)
    *log, summary, decision = run.read()
    assert log == [
        ended(name, 1, "rejected", "exited with 1"),
        *(ended(name, attempt, "passed", "exited with 0") for attempt in range(2, 252)),
        f'warn: a check is flaky team="{name}" owners="ann"',
        "sent",
    ], log[-3:]
    assert summary.startswith(name) and decision == "release" and run.process.wait() == 0


def lines_appear_while_a_check_runs(stream):
    teams = [team("quick", "exit 1"), team("slow", "until [ -e seen ]; do sleep 0.05; done")]
    run = Run("prompt", stream, teams, reruns=1)
    run.wait_for("out/quick.2.log")
    run.read(until=b"attempt=2")
    (run.folder / "seen").touch()
    run.read()
    assert run.teams()["slow"]["attempts"][0]["outcome"] == "passed"


def signal_stops_the_checks(stream, is_read):
    hung = "trap 'touch stopped; exit' TERM; sleep 30 & touch ready; wait"
    run = Run(f"signal-{is_read}", stream, [team("quick", "exit 1"), team("hung", hung)], reruns=1)
    run.wait_for("ready")
    run.wait_for("out/quick.2.log")
    run.process.terminate()
    run.wait_for("stopped")
    if is_read:
        assert 'warn: killed a process group team="hung" attempt=1' in run.read()
    assert run.process.wait(10) == -signal.SIGTERM
    assert not (run.folder / "out/verdict.json").exists()


def signal_stops_the_checks_and_is_logged(stream):
    signal_stops_the_checks(stream, is_read=True)


def signal_ends_a_run_whose_log_is_never_read(stream):
    signal_stops_the_checks(stream, is_read=False)


def signal_ends_the_wait_after_the_verdict(stream):
    run = Run("late-signal", stream, [team("quick", "exit 0")])
    run.wait_for("out/verdict.json")
    run.process.terminate()
    assert run.process.wait(10) == -signal.SIGTERM


def reader_may_leave(stream):
    run = Run("gone", stream, [team("quick", "exit 0")], has_stdout=False)
    run.wait_for("out/verdict.json")
    os.close(run.reader)
    assert run.process.wait(10) == 0


cases = [
    (case, stream)
    for case in [
        time_limits_hold,
        verdict_is_saved_and_every_line_follows_in_order,
        lines_appear_while_a_check_runs,
        signal_stops_the_checks_and_is_logged,
        signal_ends_a_run_whose_log_is_never_read,
        signal_ends_the_wait_after_the_verdict,
        reader_may_leave,
    ]
    for stream in [full_pipe, full_socket, paused_terminal]
]

with ThreadPoolExecutor(len(cases)) as pool:
    tries = {
        f"{case.__name__}, {stream.__name__}": pool.submit(case, stream) for case, stream in cases
    }
wrong = [f"{name}: {each.exception()!r}" for name, each in tries.items() if each.exception()]
if wrong:
    raise SystemExit("\n".join([f"{len(wrong)} of {len(cases)} cases went wrong:", *wrong]))
