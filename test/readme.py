#!/usr/bin/env python3
"""Runs each example in README.md, and checks that it prints what's shown. "..." is any lines."""
import os
import pathlib
import re
import subprocess

project = pathlib.Path(__file__).resolve().parent.parent
os.symlink(project / "demo", "demo")
os.mkdir("tmp")
os.symlink(os.environ["PROGRAM"], "tmp/main")

readme = (project / "README.md").read_text()
examples = re.findall(r"^    \$ (.*)\n((?:    (?!\$ ).*\n|\n)*)", readme, re.MULTILINE)
assert examples

for command, shown in examples:
    lines = [line.removeprefix("    ") for line in shown.rstrip("\n").splitlines()]
    pattern = "".join("(.*\n)+" if line == "..." else re.escape(line + "\n") for line in lines)
    result = subprocess.run(command, shell=True, capture_output=True, text=True, timeout=60)
    assert re.fullmatch(pattern, result.stdout) and not result.stderr, (command, result)
