#!/usr/bin/env python3
# Runs the built program with a standard error that has no room until the test reads it.
import errno
import os
import pty
import signal
import socket
import subprocess
import termios
import time

from harness import Run, new_folder, run_at_once, shell, team


def fill(writer):
    os.set_blocking(writer, False)
    try:
        while True:
            os.write(writer, b"\n" * 4096)
    except BlockingIOError:
        os.set_blocking(writer, True)


# Each of these returns a stream's two ends, and what to call before reading it.
def full_pipe():
    reader, writer = os.pipe()
    fill(writer)
    return reader, writer, lambda: None


def full_socket():
    reader, writer = (end.detach() for end in socket.socketpair())
    fill(writer)
    return reader, writer, lambda: None


def paused_terminal():
    reader, writer = pty.openpty()
    termios.tcflow(writer, termios.TCOOFF)
    name = os.ttyname(writer)

    def resume():
        with open(os.open(name, os.O_WRONLY | os.O_NOCTTY), "w") as terminal:
            termios.tcflow(terminal, termios.TCOON)

    return reader, writer, resume


def ended(name, attempt, outcome, reason):
    return (f'info: an attempt ended team="{name}" attempt={attempt} outcome={outcome} '
            f'reason="{reason}"')


class StalledRun(Run):
    def __init__(self, case, stream, teams, has_stdout=True, **fields):
        self.reader, writer, self.resume = stream()
        folder = new_folder(f"{case}-{stream.__name__}")
        stdout = writer if has_stdout else subprocess.DEVNULL
        super().__init__(folder, teams, stdout=stdout, stderr=writer, **fields)
        os.close(writer)

    def wait_for(self, name):
        deadline = time.monotonic() + 20
        while not self.has(name):
            assert time.monotonic() < deadline, f"{name} waited for the log's reader"
            time.sleep(0.02)

    # Returns the lines of both streams, once the runner has closed them or printed `until`.
    def read(self, until=None):
        self.resume()
        printed = b""
        try:
            while not (until and until in printed) and (chunk := os.read(self.reader, 65536)):
                printed += chunk
        except OSError as error:
            assert error.errno == errno.EIO  # That's how a terminal ends.
        return [line for line in printed.decode().splitlines() if line]


def time_limits_hold(stream):
    teams = [
        team("quick", shell("exit 0")),
        team("ok", shell("sleep 1"), 2),
        team("hung", shell("sleep 30"), 2, required=False),
    ]
    run = StalledRun("limits", stream, teams)
    time.sleep(5)
    run.read()
    exit_code = run.finish()
    verdicts = [listed["verdict"] for listed in run.verdict()["teams"]]
    assert (verdicts, exit_code) == (["passed", "passed", "timed_out"], 0), (verdicts, exit_code)
    assert 2 <= run.attempts()["hung"][0]["seconds"] < 4


# The long name makes it more lines than a pipe holds.
def verdict_is_saved_and_every_line_follows_in_order(stream):
    name = "x" * 231
    teams = [team(name, shell("test -e tried || { touch tried; exit 1; }"))]
    run = StalledRun("reruns", stream, teams, reruns=250, notify=shell("echo sent >&2"))
    run.wait_for("results/verdict.json")
    time.sleep(6)
    *log, summary, decision = run.read()
    assert log == [
        ended(name, 1, "rejected", "exited with 1"),
        *(ended(name, attempt, "passed", "exited with 0") for attempt in range(2, 252)),
        f'warn: a check is flaky team="{name}" owners="ann"',
        "sent",
    ], log[-3:]
    assert summary.startswith(name) and decision == "release" and run.finish() == 0


def lines_appear_while_a_check_runs(stream):
    slow = "until [ -e seen ]; do sleep 0.05; done"
    teams = [team("quick", shell("exit 1")), team("slow", shell(slow))]
    run = StalledRun("prompt", stream, teams, reruns=1)
    run.wait_for("results/quick.2.log")
    run.read(until=b"attempt=2")
    (run.folder / "seen").touch()
    run.read()
    assert run.attempts()["slow"][0]["outcome"] == "passed"


def signal_stops_the_checks(stream, is_read):
    hung = "trap 'touch stopped; exit' TERM; sleep 30 & touch ready; wait"
    teams = [team("quick", shell("exit 1")), team("hung", shell(hung))]
    run = StalledRun(f"signal-{is_read}", stream, teams, reruns=1)
    run.wait_for("ready")
    run.wait_for("results/quick.2.log")
    run.process.terminate()
    run.wait_for("stopped")
    if is_read:
        assert 'warn: killed a process group team="hung" attempt=1' in run.read()
    assert run.finish(10) == -signal.SIGTERM
    assert not run.has("results/verdict.json")


def signal_stops_the_checks_and_is_logged(stream):
    signal_stops_the_checks(stream, is_read=True)


def signal_ends_a_run_whose_log_is_never_read(stream):
    signal_stops_the_checks(stream, is_read=False)


def signal_ends_the_wait_after_the_verdict(stream):
    run = StalledRun("late-signal", stream, [team("quick", shell("exit 0"))])
    run.wait_for("results/verdict.json")
    run.process.terminate()
    assert run.finish(10) == -signal.SIGTERM


def reader_may_leave(stream):
    run = StalledRun("gone", stream, [team("quick", shell("exit 0"))], has_stdout=False)
    run.wait_for("results/verdict.json")
    os.close(run.reader)
    assert run.finish(10) == 0


cases = [
    (case, stream)
    for case in [
        time_limits_hold,
        verdict_is_saved_and_every_line_follows_in_order,
        lines_appear_while_a_check_runs,
        signal_stops_the_checks_and_is_logged,
        signal_ends_a_run_whose_log_is_never_read,
        signal_ends_the_wait_after_the_verdict,
        reader_may_leave,
    ]
    for stream in [full_pipe, full_socket, paused_terminal]
]

run_at_once(cases)
