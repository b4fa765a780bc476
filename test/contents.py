#!/usr/bin/env python3
# Runs the built program on real files and folders, and looks at what it records of their contents.
import hashlib
import os
import resource
import shutil
import signal
import subprocess
import time
from pathlib import Path

from harness import Run, shell, team


def start(*arguments, check="true"):
    return Run(".", [team("ads", shell(check))], arguments)


def digest(*arguments):
    run = start(*arguments)
    assert run.finish() == 0, arguments
    return run.verdict()["batch_digest"]


def make_sparse(path, size):
    with open(path, "wb") as file:
        file.truncate(size)


def is_reading(pid, path):
    try:
        return any(link.samefile(path) for link in Path(f"/proc/{pid}/fd").iterdir())
    except FileNotFoundError:
        return False


# The second reading is the one after the check has started.
def wait_for_reading(runner, path, number):
    output = Path("results/ads.1.log")
    while not ((number == 1 or output.exists()) and is_reading(runner.pid, path)):
        assert runner.poll() is None
        time.sleep(0.002)


def test_large_file_takes_little_memory():
    make_sparse("large", 1 << 30)
    found = digest("large")
    assert resource.getrusage(resource.RUSAGE_CHILDREN).ru_maxrss < 100_000  # In kilobytes.

    expected = hashlib.sha256()
    for _ in range(1024):
        expected.update(bytes(1 << 20))
    assert found == "file:" + expected.hexdigest()


def test_links_lead_out_of_the_batch():
    os.makedirs("store/part")
    os.mkdir("linked")
    Path("store/part/orders").write_text("1")
    os.symlink(os.path.abspath("store/part"), "linked/part")
    before = digest("linked")
    assert before is not None and before == digest("store")

    os.utime("store/part/orders", (0, 0))
    assert digest("linked") == before

    Path("store/part/orders").write_text("2")
    os.utime("store/part/orders", (0, 0))
    assert digest("linked") not in (before, None)


def test_every_name_counts():
    digests = set()
    for name in [b"a", b"\xfe", b"\xff", b"a\nb", b"a\\..", b"-", b"...", b"d/" * 500 + b"a"]:
        os.makedirs(os.path.dirname(b"names/" + name))
        with open(b"names/" + name, "w"):
            pass
        found = digest("names")
        assert found is not None and found not in digests, name
        digests.add(found)
        shutil.rmtree("names")


def test_what_cannot_be_read_in_full_is_still_checked():
    os.mkdir("odd")
    make_sparse("odd/a", 1 << 40)  # The runner mustn't start on this.
    os.mkfifo("pipe")
    for target in ["../pipe", "/dev/zero", "nowhere", ".", "b"]:
        os.symlink(target, "odd/b")
        assert digest("odd") is None, target
        os.remove("odd/b")

    assert digest("--batch-id", "v1", "odd") is None
    os.rename("pipe", "odd/b")
    assert digest("odd") is None


def test_a_signal_stops_either_reading():
    for stop in [signal.SIGINT, signal.SIGTERM, signal.SIGHUP]:
        signal.signal(stop, signal.SIG_DFL)  # The runner would inherit it if this were ignored.
        for number, size, outputs in [(1, 1 << 40, []), (2, 0, ["ads.1.log"])]:
            make_sparse("endless", size)
            run = start("endless", check="truncate -s 1T endless")
            wait_for_reading(run.process, "endless", number)
            run.process.send_signal(stop)
            assert run.finish(5) == -stop
            assert os.listdir("results") == outputs


# The check undoes a change from the first reading, so the second would find nothing wrong.
def test_a_change_during_either_reading():
    os.mkdir("busy")
    make_sparse("busy/m", 1 << 26)
    undo = "rm -f busy/new; echo 1 > busy/a; echo 1 > busy/z; truncate -s 64M busy/m"
    subprocess.run(undo, shell=True, check=True)
    changes = ["echo BAD >> busy/a", "echo BAD >> busy/m", "echo BAD > busy/new", "rm busy/z"]
    cases = [(number, change, 0, 3) for number in [1, 2] for change in changes]
    for number, change, answer, code in cases + [(1, changes[1], 1, 1)]:
        run = start("busy", check=f"{undo if number == 1 else 'true'}; exit {answer}")
        wait_for_reading(run.process, "busy/m", number)
        run.process.send_signal(signal.SIGSTOP)
        subprocess.run(change, shell=True, check=True)
        run.process.send_signal(signal.SIGCONT)
        assert run.finish() == code, (number, change)
        assert ("changed" in run.log) == (code == 3)
        assert run.has("results/verdict.json") == (code == 1)
        subprocess.run(undo, shell=True, check=True)


def test_dates_and_the_results_do_not_count():
    os.mkdir("lake")
    Path("lake/part.csv").write_text("id")
    os.symlink("../results", "lake/results")
    assert start("lake", check="echo checking; touch -d 2020-01-01 lake/part.csv").finish() == 0


test_large_file_takes_little_memory()
test_links_lead_out_of_the_batch()
test_every_name_counts()
test_what_cannot_be_read_in_full_is_still_checked()
test_a_signal_stops_either_reading()
test_a_change_during_either_reading()
test_dates_and_the_results_do_not_count()
