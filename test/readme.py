#!/usr/bin/env python3
# Runs each example in README.md that shows its output, in order and in one folder.
import os
import re
import subprocess
from pathlib import Path

readme = (Path(__file__).parent.parent / "README.md").read_text()
examples = re.findall(r"```sh\n([^`]*)```\n\n```text\n([^`]*)```", readme)

# The only other one builds the program.
assert len(examples) == readme.count("```sh") - 1 > 0

os.mkdir("bin")
os.symlink(os.environ["PROGRAM"], "bin/consumer-gate")
os.environ["PATH"] = f"{os.path.abspath('bin')}:{os.environ['PATH']}"
for commands, shown in examples:
    run = subprocess.run(["sh", "-ec", commands], capture_output=True, text=True, timeout=60)
    assert run.stdout == shown, (commands, run.stdout, run.stderr)
    assert run.returncode == (0 if shown.endswith("release\n") else 1), commands
