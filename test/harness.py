# What the Python scripts share. Each starts in an empty folder, with the built program in $PROGRAM.
import atexit
import json
import os
import shutil
import subprocess
import traceback
from concurrent.futures import ThreadPoolExecutor
from pathlib import Path


def team(name, command, limit=30, required=True):
    return {"name": name, "owners": ["ann"], "command": command, "timeout_seconds": limit,
            "required": required}


def shell(script):
    return ["sh", "-c", script]


# Makes a folder for one case to run in, with an empty file called batch.
def new_folder(name):
    folder = Path(name).absolute()
    folder.mkdir()
    (folder / "batch").touch()
    return folder


# Starts the program in `folder`, with a new folder called results as its --out. `fields` go in the
# registry.
class Run:
    def __init__(self, folder, teams, arguments=("batch",), wrapper=(), stdout=subprocess.DEVNULL,
                 stderr=subprocess.PIPE, **fields):
        self.folder = Path(folder)
        (self.folder / "teams.json").write_text(json.dumps({"reruns": 0, "teams": teams, **fields}))
        shutil.rmtree(self.folder / "results", ignore_errors=True)
        command = [os.environ["PROGRAM"], "--registry", "teams.json", "--out", "results"]
        self.process = subprocess.Popen([*wrapper, *command, *arguments], cwd=folder, text=True,
                                        stdout=stdout, stderr=stderr)
        atexit.register(self.process.kill)

    # Returns the exit code. `log` then has the standard error, unless that was sent elsewhere.
    def finish(self, seconds=60):
        try:
            self.log = self.process.communicate(timeout=seconds)[1]
        finally:
            self.process.kill()
        return self.process.returncode

    def has(self, name):
        return (self.folder / name).exists()

    def verdict(self):
        return json.loads((self.folder / "results/verdict.json").read_text())

    # Each team's attempts, by its name.
    def attempts(self):
        return {listed["name"]: listed["attempts"] for listed in self.verdict()["teams"]}


# Each case is a function and its arguments. If any goes wrong, this reports all that did and exits.
def run_at_once(cases):
    with ThreadPoolExecutor(len(cases)) as pool:
        tries = [pool.submit(*case) for case in cases]

    wrong = [(case, each.exception()) for case, each in zip(cases, tries) if each.exception()]
    for case, error in wrong:
        print([getattr(part, "__name__", part) for part in case], flush=True)
        traceback.print_exception(error)
    if wrong:
        raise SystemExit(f"{len(wrong)} of {len(cases)} cases went wrong")
