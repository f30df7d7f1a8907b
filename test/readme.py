#!/usr/bin/env python3
"""Runs the commands in README.md's example, and checks that each prints just what's shown."""
import os
import re
import shutil
import subprocess
from pathlib import Path

project = Path(__file__).resolve().parent.parent
shutil.copytree(project / "example", "example", ignore=shutil.ignore_patterns("warehouse.data"))
os.mkdir("out")
os.symlink(os.environ["PROGRAM"], "out/shelf-moves")
os.environ["PATH"] = os.path.abspath("out") + os.pathsep + os.environ["PATH"]

blocks = re.findall(r"^```console\n(.*?)^```", (project / "README.md").read_text("utf-8"), re.M | re.S)
steps = re.split(r"^\$ ", "".join(blocks), flags=re.M)[1:]
assert steps, "README.md shows no commands"
for step in steps:
    command, _, shown = step.partition("\n")
    done = subprocess.run(
        command, shell=True, cwd="example", stdout=subprocess.PIPE, stderr=subprocess.STDOUT, encoding="utf-8"
    )
    assert (done.returncode, done.stdout) == (0, shown), f"{command} gave {done.returncode}:\n{done.stdout}"
