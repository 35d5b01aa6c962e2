#!/usr/bin/env python3
"""Runs the example in README.md, and expects each command to print just what's shown below it."""
import os, pathlib, re, subprocess

readme = (pathlib.Path(__file__).parent.parent / "README.md").read_text(encoding="utf-8")
build, *steps = re.findall(r"```sh\n(.*?)```\n(?:```text\n(.*?)```)?", readme, re.DOTALL)

# The program has been built already.
assert build == ("stet build -o tmp/wrongside\ncd tmp\n", ""), build
os.symlink(os.environ["PROGRAM"], "wrongside")

assert sum(bool(shown) for _, shown in steps) == 3
for commands, shown in steps:
    ran = subprocess.run(commands, shell=True, capture_output=True, text=True)
    assert (ran.returncode, ran.stdout, ran.stderr) == (1 if shown else 0, shown, ""), ran
