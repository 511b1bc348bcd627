#!/usr/bin/env python3
"""Has Python run `from PACKAGE import *` on generated ways to write __all__, down every path.

The program has to lead it to just the modules that some path loads. An argument sets the number of packages.
"""
import itertools
import os
import random
import sys
import textwrap
from pathlib import Path

import reports

PACKAGE_COUNT = int(sys.argv[1]) if len(sys.argv) > 1 else 200
NAMES = [f"m{number}" for number in range(12)]
MAX_CONDITIONS = 3

sys.dont_write_bytecode = True


def name():
    return repr(random.choice(NAMES))


def conditional(first, second, switches):
    """Each condition has a switch of its own, so that each branch is on some path. The flag stays false."""
    if len(switches) == MAX_CONDITIONS or random.random() < 0.2:
        condition = random.choice(["TYPE_CHECKING", "not TYPE_CHECKING"])
    else:
        switches.append(f"SWITCH{len(switches)}")
        condition = f"os.environ[{switches[-1]!r}] in ['on', {name()}]"
    return f"({first} if {condition} else {second})"


def item(switches):
    return conditional(name(), name(), switches) if random.random() < 0.1 else name()


def value(depth, switches):
    """Returns an expression for a list."""
    match random.randrange(6) if depth else 0:
        case 1:
            return conditional(value(depth - 1, switches), value(depth - 1, switches), switches)
        case 2:
            return f"{value(depth - 1, switches)} + {value(depth - 1, switches)}"
        case 3:
            return f"sorted({value(depth - 1, switches)}, key={name()}.count)"
        case 4:
            return f"list(tuple({value(depth - 1, switches)}))"
        case 5:
            return f"list(({item(switches)},))"
    return f"[{', '.join(item(switches) for _ in range(random.randrange(3)))}]"


def statement(depth, switches):
    """Returns one that adds to __all__, or only looks as if it does. None takes a name out."""
    match random.randrange(8 if depth else 5):
        case 0:
            targets = random.choice(["__all__", "__all__ = API", "API = __all__", "API"])
            return f"{targets} = __all__ + {value(2, switches)}"
        case 1:
            return f"__all__ += {value(2, switches)}"
        case 2:
            return f"__all__.extend({value(2, switches)})"
        case 3:
            return f"__all__.append({item(switches)})"
        case 4:
            return f"__all__.insert(len({name()}), {item(switches)})"

    heading = random.choice(["class C:", "class C:\n  __all__ = []", "class C:\n  global __all__", "if True:"])
    return f"{heading}\n{textwrap.indent(block(depth - 1, switches), '  ')}"


def block(depth, switches):
    return "\n".join(statement(depth, switches) for _ in range(random.randint(1, 3)))


def write_package(package):
    """Returns the switches that it reads."""
    folder, switches = Path(package.replace(".", "/")), []
    folder.mkdir(parents=True)
    for module in NAMES:
        (folder / f"{module}.py").touch()
    start = "import os\nfrom typing import TYPE_CHECKING\n__all__ = []"
    (folder / "__init__.py").write_text(f"{start}\n{block(2, switches)}\n")
    return switches


def loaded_by_star(package, switches):
    loaded = set()
    for settings in itertools.product(["on", "off"], repeat=len(switches)):
        os.environ.update(zip(switches, settings))
        known = set(sys.modules)
        exec(f"from {package} import *", {})
        for module in set(sys.modules) - known:
            loaded.add(module)
            del sys.modules[module]
    return loaded - {"shop"}


random.seed(1)
packages = {f"shop.p{number}": write_package(f"shop.p{number}") for number in range(PACKAGE_COUNT)}
Path("shop/__init__.py").touch()
Path("shop/db.py").write_text("\n".join(f"from {package} import *" for package in packages))

sys.path.insert(0, str(Path.cwd()))
steps = reports.steps(reports.run("shop", ["layer rest: shop", "layer storage: shop.db"]), "Forbidden")
for line, (package, switches) in enumerate(packages.items(), 1):
    found, expected = {imported for _, at, imported in steps if at == line}, loaded_by_star(package, switches)
    source = Path(package.replace(".", "/"), "__init__.py").read_text()
    assert found == expected, f"missed {sorted(expected - found)}, and made up {sorted(found - expected)}, in\n{source}"

print(f"{len(steps)} imports agree")
assert len(steps) > 3 * PACKAGE_COUNT
