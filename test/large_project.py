#!/usr/bin/env python3
"""Generates a large, tangled project, and holds the printed report against the imports that it wrote.

It then removes the suggested lines, and checks that no cycle is left. An argument sets the size.
"""
import functools
import graphlib
import os
import random
import re
import subprocess
import sys
from pathlib import Path

SIZE = int(sys.argv[1]) if len(sys.argv) > 1 else 3000
LAYERS = ["ui", "core", "db"]
PACKAGES = [*LAYERS, "util"]
STEP = re.compile(r" +(\S+)\.py:(\d+): (?:imports|remove the import of) ([\w.]+)")

random.seed(1)
names = [f"app.{PACKAGES[number * len(PACKAGES) // SIZE]}.m{number}" for number in range(SIZE)]


def package(name):
    return name.split(".")[1]


def file_of(name):
    return Path(name.replace(".", "/") + ".py")


def write_project():
    """Returns the target of each import that runs, by its importer and line."""
    imports = {}
    for number, name in enumerate(names):
        lines = []
        for line in range(1, 9):
            # Most imports go down, as in a real project.
            target = names[random.randrange(0 if random.random() < 0.02 else number, SIZE)]
            _, folder, leaf = target.split(".")
            forms = [f"import {target}", f"from ..{folder} import {leaf}", f"from {target} import f, g"]
            is_hint = random.random() < 0.1
            lines.append("if TYPE_CHECKING: " * is_hint + random.choice(forms))
            if not is_hint and target != name:
                imports[name, line] = target
        file_of(name).parent.mkdir(parents=True, exist_ok=True)
        file_of(name).write_text("\n".join(lines))
    return imports


def graph_of(pairs):
    graph = {name: set() for name in names}
    for importer, imported in pairs:
        graph[importer].add(imported)
    return graph


def distances(graph, start, may_pass=lambda name: True):
    found, queue = {start: 0}, [start]
    for name in queue:
        for target in graph[name]:
            if target not in found:
                found[target] = found[name] + 1
                if may_pass(target):
                    queue.append(target)
    return found


def goes_up(start, end):
    return PACKAGES.index(package(end)) < PACKAGES.index(package(start)) < len(LAYERS)


def run():
    result = subprocess.run([os.environ["PROGRAM"], ".", "rules"], capture_output=True, text=True)
    assert (result.returncode, result.stderr) == (1, ""), result.stderr
    return result.stdout


def follow(text):
    """Checks that printed steps are real and joined up, and returns the modules along them."""
    route = []
    for path, line, target in STEP.findall(text):
        importer = path.replace("/", ".")
        route = route or [importer]
        assert route[-1] == importer and imports[importer, int(line)] == target, text
        route.append(target)
    return route


imports = write_project()
pairs = {(importer, target) for (importer, _), target in imports.items()}
excused = random.sample(sorted(pairs), SIZE // 10)
rules = [f"layer {layer}: app.{layer}" for layer in LAYERS] + [f"allow {a} -> {b}" for a, b in excused]
Path("rules").write_text("\n".join(rules))
report = run()
assert "match no" not in report

whole, unexcused = graph_of(pairs), graph_of(pairs - set(excused))
unexcused_distances = functools.lru_cache(1)(lambda start: distances(unexcused, start))
reported_ends = []
for steps in re.findall(r"^Forbidden.*\n((?:  .*\n)+)", report, re.M):
    route = follow(steps)
    assert len(route) - 1 == unexcused_distances(route[0])[route[-1]], steps
    reported_ends.append((route[0], route[-1]))

expected_ends = [
    (start, end)
    for start in names
    for end in distances(unexcused, start, lambda name: package(name) == "util")
    if goes_up(start, end)
]
folded_count = int(re.search(r"^Forbidden: ([\d,]+) more", report, re.M)[1].replace(",", ""))
assert sorted(reported_ends) == sorted(set(reported_ends) & set(expected_ends))
assert len(reported_ends) + folded_count == len(expected_ends)

cuts = re.findall(r"^  \S+ remove.*\n(?:    .*\n)+", report, re.M)
for steps in cuts:
    route = follow(steps)
    assert route[0] == route[-1] and len(route) - 2 == distances(whole, route[1])[route[0]], steps

# Removing the imports that were planted upward would do, so the suggestion has to be no worse.
numbers = {name: number for number, name in enumerate(names)}
planted = sum(numbers[target] < numbers[importer] for (importer, _), target in imports.items())
print(f"{len(reported_ends)} chains, and {len(cuts)} cuts for {planted} planted imports")
assert 0 < len(cuts) <= planted

for steps in cuts:
    path, line, _ = STEP.match(steps).groups()
    importer = path.replace("/", ".")
    lines = file_of(importer).read_text().split("\n")
    lines[int(line) - 1] = ""
    file_of(importer).write_text("\n".join(lines))
    del imports[importer, int(line)]

graphlib.TopologicalSorter(graph_of((importer, target) for (importer, _), target in imports.items())).prepare()
assert "Cycles among" not in run()
