#!/usr/bin/env python3
"""Has Python import each storage module of generated projects, and expects a chain to every screen that runs.

It expects no others. Packages that are in a layer, and those around storage, import nothing here, since
their loads aren't followed. An argument sets the number of projects.
"""
import importlib
import random
import re
import sys
from pathlib import Path

import reports

PROJECT_COUNT = int(sys.argv[1]) if len(sys.argv) > 1 else 25

# No two end in the same name. Python doesn't load a.b for `from a import b` if a already has a value
# named b, but the program counts it, as README.md says.
HELPERS = ["a", "a.m1", "a.b", "a.b.m2", "a.b.c", "a.b.c.m3", "ab", "ab.m4", "ab.d", "ab.d.m5"]

sys.dont_write_bytecode = True


def write(name, ending, targets=()):
    """Writes a module that imports each of the targets, in any form."""
    lines = []
    for target in targets:
        package, _, leaf = target.rpartition(".")
        lines.append(random.choice([f"import {target}", f"from {package} import {leaf}", f"from {target} import *"]))
    file = Path(name.replace(".", "/") + ending)
    file.parent.mkdir(parents=True, exist_ok=True)
    file.write_text("\n".join(lines))


def write_project(top):
    """Returns the storage modules. Each helper has a screen of its own, which shows whether it ran."""
    helpers = [f"{top}.{name}" for name in HELPERS]
    write(top, "/__init__.py")
    for number, name in enumerate(helpers):
        ending = ".py" if ".m" in name else random.choice(["/__init__.py", "/__init__.py", None])
        write(f"{top}.screens.s{number}", ".py")
        if ending:
            write(name, ending, [f"{top}.screens.s{number}", *random.sample(helpers, random.randrange(2))])

    storage = [f"{top}.storage.m{number}" for number in range(len(helpers))]
    for name, helper in zip(storage, helpers):
        write(name, ".py", [helper])
    return storage


def screens_run_by(name):
    known = set(sys.modules)
    importlib.import_module(name)
    loaded = set(sys.modules) - known
    for module in loaded:
        del sys.modules[module]
    return {module for module in loaded if ".screens." in module}


random.seed(1)
sys.path.insert(0, str(Path.cwd()))
pair_count = 0
for top in (f"shop{number}" for number in range(PROJECT_COUNT)):
    storage = write_project(top)
    importlib.invalidate_caches()
    for name in storage:
        # With one module in the lower layer, no chain is folded into a count.
        report = reports.run(top, [f"layer screens: {top}.screens", f"layer storage: {name}"])
        found, expected = set(re.findall(r"^Forbidden: .* depends on (\S+)", report, re.M)), screens_run_by(name)
        assert found == expected, f"{name} runs {sorted(expected)}, but the report has {sorted(found)}"
        pair_count += len(found)

print(f"{pair_count} forbidden pairs agree")
assert pair_count > 10 * PROJECT_COUNT
