#!/usr/bin/env python3
"""Generates a large, tangled project, and holds the printed report against the imports that it wrote.

It then removes the suggested lines, and checks that no cycle is left. An argument sets the size.
"""
import functools
import graphlib
import random
import re
import sys
from pathlib import Path

from reports import run

SIZE = int(sys.argv[1]) if len(sys.argv) > 1 else 3000
LAYERS = ["ui", "core", "db"]
PACKAGES = [*LAYERS, "util"]
STEP = re.compile(r" +(\S+)\.py:(\d+): (?:imports|remove the import of) ([\w.]+)( for type hints)?(, which loads app.util)?")
UTIL = "app.util"  # the only package with an __init__.py. No import names it, and it imports a screen

random.seed(1)
names = [f"app.{PACKAGES[number * len(PACKAGES) // SIZE]}.m{number}" for number in range(SIZE)]


def package(name):
    return name.split(".")[1]


def file_of(name):
    return Path(name.replace(".", "/") + ".py")


def write_project():
    """Returns the targets of the imports that run, and of the type hints, by importer and line."""
    imports, hints = {}, {}
    for number, name in enumerate(names):
        lines = []
        for line in range(1, 9):
            # Most imports go down, as in a real project.
            target = names[random.randrange(0 if random.random() < 0.02 else number, SIZE)]
            _, folder, leaf = target.split(".")
            forms = [f"import {target}", f"from ..{folder} import {leaf}", f"from {target} import f, g"]
            is_hint = random.random() < 0.1
            lines.append("if TYPE_CHECKING: " * is_hint + random.choice(forms))
            if target != name:
                (hints if is_hint else imports)[name, line] = target
        file_of(name).parent.mkdir(parents=True, exist_ok=True)
        file_of(name).write_text("\n".join(lines))
    file_of(f"{UTIL}.__init__").write_text(f"import {names[0]}")
    imports[UTIL, 1] = names[0]
    return imports, hints


def graph_of(pairs):
    graph = {name: set() for name in [UTIL, *names]}
    for importer, imported in pairs:
        graph[importer].add(imported)
    return graph


def loads_util(importer, imported):
    return package(imported) == "util" != package(importer)


def graph_with_loads(pairs):
    return graph_of(pairs | {(importer, UTIL) for importer, imported in pairs if loads_util(importer, imported)})


def distances(graph, start, may_pass=lambda name: True):
    found, queue = {start: 0}, [start]
    for name in queue:
        for target in graph[name]:
            if target not in found:
                found[target] = found[name] + 1
                if may_pass(target):
                    queue.append(target)
    return found


def goes_up(start, end):
    return PACKAGES.index(package(end)) < PACKAGES.index(package(start)) < len(LAYERS)


def follow(text, allowed_hints):
    """Checks that printed steps are real and joined up, and returns the modules along them."""
    route = []
    for path, line, target, is_hint, is_load in STEP.findall(text):
        importer = path.replace("/", ".").removesuffix(".__init__")
        route = route or [importer]
        written = allowed_hints if is_hint else imports
        assert route[-1] == importer and written[importer, int(line)] == target, text
        assert not is_load or (loads_util(importer, target) and (importer, target) not in excused), text
        route.append(UTIL if is_load else target)
    return route


def pairs_of(written):
    return {(importer, target) for (importer, _), target in written.items()}


def breaches(graph):
    """Returns the distance between each two modules that are joined upward with no layer between them."""
    return {
        (start, end): distance
        for start in names
        for end, distance in distances(graph, start, lambda name: package(name) == "util").items()
        if goes_up(start, end)
    }


def check_chains(title, graph, allowed_hints, expected_ends):
    """Checks that the chains under one title are real and shortest, and returns how many there are."""
    distances_from = functools.lru_cache(1)(lambda start: distances(graph, start))
    reported_ends = []
    for start, end, steps in re.findall(rf"^{title}: (\S+) .* depends on (\S+) .*\n((?:  .*\n)+)", report, re.M):
        route = follow(steps, allowed_hints)
        assert (route[0], route[-1]) == (start, end) and len(route) - 1 == distances_from(start)[end], steps
        assert all(imported in graph[importer] for importer, imported in zip(route, route[1:])), steps
        assert ("for type hints" in steps) == bool(allowed_hints), steps
        reported_ends.append((start, end))

    folded_count = int(re.search(rf"^{title}: ([\d,]+) more", report, re.M)[1].replace(",", ""))
    print(f"{title}: {len(reported_ends)} chains, and {folded_count} folded")
    assert sorted(reported_ends) == sorted(set(reported_ends) & set(expected_ends))
    return len(reported_ends) + folded_count


imports, hints = write_project()
pairs, all_pairs = pairs_of(imports), pairs_of(imports | hints)
excused = set(random.sample(sorted(all_pairs - {(UTIL, names[0])}), SIZE // 10))
rules = [f"layer {layer}: app.{layer}" for layer in LAYERS] + [f"allow {a} -> {b}" for a, b in sorted(excused)]
report = run(".", rules, exit_codes=[1])
assert "match no" not in report and "which loads" in report

whole, unexcused, with_hints = graph_of(pairs), graph_with_loads(pairs - excused), graph_with_loads(all_pairs - excused)
forbidden = breaches(unexcused)
assert check_chains("Forbidden", unexcused, {}, forbidden) == len(forbidden)

# A pair that's nearer by way of a layer is only listed if that way has a type hint too.
hinted = {ends: distance for ends, distance in breaches(with_hints).items() if ends not in forbidden}
hinted_distances = functools.lru_cache(1)(lambda start: distances(with_hints, start))
nearest_count = sum(distance == hinted_distances(start)[end] for (start, end), distance in hinted.items())
assert nearest_count <= check_chains("Through type hints, not counted", with_hints, hints, hinted) <= len(hinted)

cuts = re.findall(r"^  \S+ remove.*\n(?:    .*\n)+", report, re.M)
for steps in cuts:
    route = follow(steps, {})
    assert route[0] == route[-1] and len(route) - 2 == distances(whole, route[1])[route[0]], steps

# Removing the imports that were planted upward would do, so the suggestion has to be no worse.
numbers = {name: number for number, name in enumerate([UTIL, *names])}
planted = sum(numbers[target] < numbers[importer] for (importer, _), target in imports.items())
print(f"{len(cuts)} cuts for {planted} planted imports")
assert 0 < len(cuts) <= planted

for steps in cuts:
    path, line, *_ = STEP.match(steps).groups()
    importer = path.replace("/", ".")
    lines = file_of(importer).read_text().split("\n")
    lines[int(line) - 1] = ""
    file_of(importer).write_text("\n".join(lines))
    del imports[importer, int(line)]

remaining = graph_of(pairs_of(imports))
graphlib.TopologicalSorter(remaining).prepare()
assert "Cycles among" not in run(".", rules, exit_codes=[1])
