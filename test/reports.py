"""Runs the built program, and reads its report. The other scripts share this."""
import os
import re
import subprocess
from pathlib import Path


def run(source, rules, *options, exit_codes=(0, 1, 2)):
    Path("rules").write_text("\n".join(rules))
    result = subprocess.run([os.environ["PROGRAM"], source, "rules", *options], capture_output=True, text=True)
    assert result.returncode in exit_codes and not result.stderr, result
    return result.stdout


def entries(report, heading):
    """Returns the indented lines of each section whose heading begins with this."""
    sections = re.findall(rf"^{heading}.*\n((?:  .*\n)+)", report, re.M)
    return [line.strip() for section in sections for line in section.splitlines()]


def steps(report, heading):
    """Returns the file, the line and the imported module of each step in those sections."""
    found = set()
    for entry in entries(report, heading):
        file, line, imported, rest = re.fullmatch(r"(\S+):(\d+): imports (\S+)(.*)", entry).groups()
        found.update((file, int(number), imported) for number in [line, *re.findall(r"\d+", rest)])
    return found
