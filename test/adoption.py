#!/usr/bin/env python3
"""Adopts the check in a large, tangled project, as README.md says to, and then changes the project."""
import graphlib
import random
import re
from pathlib import Path

from reports import entries, run

SIZE = 1500
LAYERS = ["ui", "core", "db"]
PACKAGES = [*LAYERS, "util"]

random.seed(1)
names = [f"{PACKAGES[number * len(PACKAGES) // SIZE]}.m{number}" for number in range(SIZE)]
imports = {
    name: {names[random.randrange(0 if random.random() < 0.25 else number, SIZE)] for _ in range(8)} - {name}
    for number, name in enumerate(names)
}


def write(name):
    file = Path(name.replace(".", "/") + ".py")
    file.parent.mkdir(exist_ok=True)
    file.write_text("".join(f"import {target}\n" for target in sorted(imports[name])))


def pair_of(rule):
    return re.search(r"postpone (\S+) -> (\S+)", rule).groups()


def expect_no_fault(postponed):
    left = {name: {target for target in imports[name] if (name, target) not in postponed} for name in names}
    highest = {}  # the highest layer that each module is in or leads to
    for name in graphlib.TopologicalSorter(left).static_order():
        own = PACKAGES.index(name.split(".")[0])
        highest[name] = min([own, *(highest[target] for target in left[name])])
        assert highest[name] == own or own == len(LAYERS), name


for name in names:
    write(name)

layers = [f"layer {layer}: {layer}" for layer in LAYERS]
blank, *added = run(".", layers, "--postpone-all").splitlines()
pairs = [pair_of(rule) for rule in added]
print(f"{len(added)} lines")
assert blank == "" and len(added) > 1000 and pairs == sorted(set(pairs))
expect_no_fault(set(pairs))

report = run(".", layers + added)
assert report.endswith(f": 0 problems, {len(added):,} postponed.\n"), report[-200:]
assert run(".", layers + added, "--postpone-all") == ""

# Some old imports are fixed. Their lines have to go, and so may others.
fixed = random.sample(pairs, 300)
for importer, imported in fixed:
    imports[importer].remove(imported)
    write(importer)

needless = {pair_of(entry) for entry in entries(run(".", layers + added), "Postponements that aren't needed")}
assert needless >= set(fixed)
expect_no_fault(set(pairs) - needless)
shorter = [rule for rule in added if pair_of(rule) not in needless]
assert run(".", layers + shorter).endswith(f": 0 problems, {len(shorter):,} postponed.\n")

# A new problem is the only one.
imports["db.new"] = {"ui.m0"}
write("db.new")
report = run(".", layers + shorter)
assert entries(report, "Forbidden") == ["db/new.py:1: imports ui.m0"] and ": 1 problem, " in report
