#!/usr/bin/env python3
# Runs README.md's example with the built tool, $PROGRAM. Each command that follows a `$` has to
# succeed, and print exactly the lines that are shown below it.
import os
import pathlib
import re
import shutil
import subprocess
import textwrap

project = pathlib.Path(__file__).resolve().parent.parent
shutil.copytree(project / "example", "example")
os.mkdir("out")
os.symlink(os.environ["PROGRAM"], "out/peak-puller")

readme = (project / "README.md").read_text(encoding="utf-8")
steps = re.findall(r"^    \$ (.*)\n((?:    (?!\$ ).*\n)*)", readme, re.MULTILINE)
assert any("quantify" in command for command, _ in steps), steps

for command, shown in steps:
    run = subprocess.run(command, shell=True, capture_output=True, text=True)
    assert (run.returncode, run.stdout, run.stderr) == (0, textwrap.dedent(shown), ""), run
