#!/usr/bin/env python3
"""Keeps more and more imports of a large, tangled project, and holds the printed cuts against them.

An argument sets the size.
"""
import collections
import graphlib
import random
import re
import sys
from pathlib import Path

from reports import entries, run

SIZE = int(sys.argv[1]) if len(sys.argv) > 1 else 1500

random.seed(1)
imports = set()
for module in range(SIZE):
    targets = [random.randrange(0 if random.random() < 0.1 else module, SIZE) for _ in range(8)]
    Path(f"m{module}.py").write_text("".join(f"import m{target}\n" for target in targets))
    imports |= {(module, target) for target in targets if target != module}


def graph_of(pairs):
    graph = collections.defaultdict(set)
    for importer, imported in pairs:
        graph[importer].add(imported)
    return graph


def leads_to(graph, start, goal):
    seen, queue = {start}, [start]
    for module in queue:
        if goal in graph[module]:
            return True
        queue += graph[module] - seen
        seen |= graph[module]
    return False


def pairs_in(pattern, text):
    return {(int(importer), int(imported)) for importer, imported in re.findall(pattern, text)}


def checked_cuts(kept):
    rules = [f"keep m{importer} -> m{imported}" for importer, imported in sorted(kept)]
    report = run(".", rules)
    cuts = pairs_in(r"m(\d+)\.py:\d+: remove the import of m(\d+)", report)
    print(f"{len(kept)} kept: {len(cuts)} cuts, of which {len(cuts & kept)} are kept")
    graphlib.TopologicalSorter(graph_of(imports - cuts)).prepare()

    staying = graph_of(kept - cuts)
    assert all(leads_to(staying, imported, importer) for importer, imported in cuts & kept)
    overruled = "\n".join(entries(report, "Kept imports that are cut anyway"))
    assert pairs_in(r"keep m(\d+) -> m(\d+)", overruled) == cuts & kept
    assert "don't exist" not in report
    assert pairs_in(r"postpone m(\d+) -> m(\d+)", run(".", rules, "--postpone-all")) == cuts
    return cuts


# The imports that were planted upward have no cycle of their own, and are most of the usual cuts.
upward = {(importer, imported) for importer, imported in imports if imported < importer}
assert checked_cuts(set()) & upward
assert not checked_cuts(upward) & upward

# These have cycles of their own.
for kept in [set(random.sample(sorted(imports), len(imports) // 2)), imports]:
    assert checked_cuts(kept) & kept
