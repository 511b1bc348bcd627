#!/usr/bin/env python3
"""Runs each command that README.md shows after a $, in order, and expects the lines below it."""
import re
import shutil
import subprocess
import textwrap
from pathlib import Path

PROJECT = Path(__file__).resolve().parent.parent

shutil.copytree(PROJECT / "demo", "demo")
program = Path("tmp/main")
program.parent.mkdir()
program.write_text('#!/bin/sh\nexec "$PROGRAM" "$@"\n')
program.chmod(0o755)

examples = re.findall(r"^    \$ (.*)\n((?:\n*    (?!\$ ).*\n)*)", (PROJECT / "README.md").read_text(), re.M)
exit_codes = []
for command, shown in examples:
    result = subprocess.run(command, shell=True, capture_output=True, text=True)
    assert (result.stdout, result.stderr) == (textwrap.dedent(shown), ""), result
    if command.startswith("tmp/main"):
        exit_codes.append(result.returncode)

# The demo fails the check, its problems are postponed, and then it passes.
assert exit_codes == [1, 0, 0], exit_codes
