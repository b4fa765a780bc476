#!/usr/bin/env python3
# Runs the built program on real files and folders, and looks at what it records of their contents.
import hashlib
import json
import os
import resource
import shutil
import signal
import subprocess
import time
from pathlib import Path

Path("teams.json").write_text(json.dumps({"reruns": 0, "teams": [
    {"name": "ads", "owners": ["ann"], "command": ["true"], "timeout_seconds": 30},
]}))


def start(*arguments):
    shutil.rmtree("results", ignore_errors=True)
    command = [os.environ["PROGRAM"], "--registry", "teams.json", "--out", "results", *arguments]
    return subprocess.Popen(command, stdout=subprocess.DEVNULL)


def digest(*arguments):
    runner = start(*arguments)
    try:
        assert runner.wait(60) == 0, arguments
    finally:
        runner.kill()
    return json.loads(Path("results/verdict.json").read_text())["batch_digest"]


def make_sparse(path, size):
    with open(path, "wb") as file:
        file.truncate(size)


def is_reading(pid, path):
    try:
        return any(link.samefile(path) for link in Path(f"/proc/{pid}/fd").iterdir())
    except FileNotFoundError:
        return False


def test_large_file_takes_little_memory():
    make_sparse("large", 1 << 30)
    found = digest("large")
    assert resource.getrusage(resource.RUSAGE_CHILDREN).ru_maxrss < 100_000  # In kilobytes.

    expected = hashlib.sha256()
    for _ in range(1024):
        expected.update(bytes(1 << 20))
    assert found == "file:" + expected.hexdigest()


def test_links_lead_out_of_the_batch():
    os.makedirs("store/part")
    os.mkdir("linked")
    Path("store/part/orders").write_text("1")
    os.symlink(os.path.abspath("store/part"), "linked/part")
    before = digest("linked")
    assert before is not None and before == digest("store")

    os.utime("store/part/orders", (0, 0))
    assert digest("linked") == before

    Path("store/part/orders").write_text("2")
    os.utime("store/part/orders", (0, 0))
    assert digest("linked") not in (before, None)


def test_every_name_counts():
    digests = set()
    for name in [b"a", b"\xfe", b"\xff", b"a\nb", b"a\\..", b"-", b"...", b"d/" * 500 + b"a"]:
        os.makedirs(os.path.dirname(b"names/" + name))
        with open(b"names/" + name, "w"):
            pass
        found = digest("names")
        assert found is not None and found not in digests, name
        digests.add(found)
        shutil.rmtree("names")


def test_what_cannot_be_read_in_full_is_still_checked():
    os.mkdir("odd")
    make_sparse("odd/a", 1 << 40)  # The runner mustn't start on this.
    os.mkfifo("pipe")
    for target in ["../pipe", "/dev/zero", "nowhere", ".", "b"]:
        os.symlink(target, "odd/b")
        assert digest("odd") is None, target
        os.remove("odd/b")

    assert digest("--batch-id", "v1", "odd") is None
    os.rename("pipe", "odd/b")
    assert digest("odd") is None


def test_a_signal_stops_the_reading():
    make_sparse("endless", 1 << 40)
    for stop in [signal.SIGINT, signal.SIGTERM, signal.SIGHUP]:
        signal.signal(stop, signal.SIG_DFL)  # The runner would inherit it if this were ignored.
        runner = start("endless")
        try:
            while not is_reading(runner.pid, "endless"):
                assert runner.poll() is None
                time.sleep(0.01)
            runner.send_signal(stop)
            assert runner.wait(5) == -stop
        finally:
            runner.kill()
        assert os.listdir("results") == []


test_large_file_takes_little_memory()
test_links_lead_out_of_the_batch()
test_every_name_counts()
test_what_cannot_be_read_in_full_is_still_checked()
test_a_signal_stops_the_reading()
