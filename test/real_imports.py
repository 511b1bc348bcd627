#!/usr/bin/env python3
"""Holds the resolving of names against what Python imports, in generated trees of folders.

Python runs each statement, and the program has to lead it to the modules that it got its values from.
An argument sets the number of trees.
"""
import importlib.machinery
import itertools
import random
import sys
from pathlib import Path

import reports

TREE_COUNT = int(sys.argv[1]) if len(sys.argv) > 1 else 12
NAMES = ["a", "ab"]
MAX_DEPTH = 3
BEYOND_TOP_LEVEL = "beyond the top level"

# Each is a way to list NAME for `import *`, or else only looks like one.
LISTINGS = [
    '__all__ += ["NAME"]',
    '__all__ = __all__ + ["NAME"]',
    '__all__: list = [*__all__, "NAME"]',
    '__all__.append("NAME")',
    'if True: __all__.extend(("NAME",))',
    '__all__ = [name for name in __all__ if name != "NAME"]',
    '_others = ["NAME"]',
]

sys.dont_write_bytecode = True

# A .pyx file stands in for a compiled module. Python can import it, but the program doesn't read it.
sys.path_hooks.insert(0, importlib.machinery.FileFinder.path_hook((importlib.machinery.SourceFileLoader, [".py", ".pyx"])))


def write_module(file, members):
    """Each member's value is the file that it's from."""
    file.write_text(" = ".join([*members, "__file__"]) + "\n")


def write_folder(folder, depth, is_package):
    """Each name may be a module, a folder with or without an __init__.py, both, or else compiled or unused."""
    folder.mkdir(parents=True)
    unused = []
    for name in NAMES:
        is_module, is_folder = random.random() < 0.5, depth < MAX_DEPTH and random.random() < 0.7
        if is_module:
            write_module(folder / f"{name}.py", ["f", *NAMES])
        if is_folder:
            write_folder(folder / name, depth + 1, random.random() < 0.6)
        if not is_module and not is_folder:
            if random.random() < 0.5:
                write_module(folder / f"{name}.pyx", ["f", *NAMES])
            else:
                unused.append(name)
    if is_package:
        write_module(folder / "__init__.py", ["f", *unused])
        if random.random() < 0.7:
            listings = [random.choice(LISTINGS).replace("NAME", name) for name in NAMES]
            with open(folder / "__init__.py", "a") as file:
                print('__all__ = ["f"]', *listings, sep="\n", file=file)


def load(file, top):
    """Returns the module that Python makes of a file, or None if its name leads somewhere else."""
    name = ".".join(file.relative_to(top).with_suffix("").parts).removesuffix(".__init__")
    try:
        module = importlib.import_module(name)
    except ImportError:
        return None
    return module if module.__file__ == str(file.absolute()) else None


def statements(roots):
    """Yields each form of import of each name that might exist. They all bind the name f."""
    paths = [path for size in range(MAX_DEPTH + 1) for path in itertools.product(NAMES, repeat=size)]
    absolute = [".".join([root, *path]) for root in roots for path in paths]
    relative = ["." * dots + ".".join(path) for dots in range(1, MAX_DEPTH + 3) for path in paths]
    for name in absolute:
        yield f"import {name} as f"
    for name, member in itertools.product(absolute + relative, ["f", "*", *(f"{name} as f" for name in NAMES)]):
        yield f"from {name} import {member}"
        yield f"from {name}{'' if name.endswith('.') else '.'}__init__ import {member}"


def outcome(statement, importer, modules):
    """Runs a statement in a module, and returns the names of the modules that it reaches."""
    scope = {key: value for key, value in vars(importer).items() if key.startswith("__")}
    try:
        exec(statement, scope)
    except ImportError as error:
        return {BEYOND_TOP_LEVEL} if "attempted relative import" in str(error) else set()
    except AttributeError:
        return set()  # The star in `from a.__init__ import *` can't load a module that's listed.

    # With no __all__, a star also copies whichever modules happen to have been loaded already.
    source = sys.modules.get(modules.get(scope.get("f")))
    values = [scope.get(name) for name in getattr(source, "__all__", ["f"])]
    return {modules.get(getattr(value, "__file__", None) or getattr(value, "__name__", value)) for value in values} - {None}


def folders_around(names):
    """A folder is a module too, if it holds one. But at the top it may be shared with other projects."""
    return {name.rsplit(".", count)[0] for name in names for count in range(1, name.count("."))}


def ask_python(top, source):
    """Returns each .py file's module if it has one, all the modules, and where each working statement leads."""
    sys.path.insert(0, str(top.absolute()))
    known = set(sys.modules)
    loaded = {file: load(file, top) for file in sorted(source.rglob("*.py"))}
    compiled = [load(file, top) for file in sorted(source.rglob("*.pyx"))]
    modules = {module.__file__: module.__name__ for module in [*loaded.values(), *compiled] if module}
    modules |= {name: name for name in folders_around(modules.values())}
    outcomes = [
        (file, statement, reached)
        for file, importer in loaded.items()
        if importer
        for statement in statements(NAMES if source == top else [source.name])
        if (reached := outcome(statement, importer, modules))
    ]

    sys.path.pop(0)
    for name in set(sys.modules) - known:
        del sys.modules[name]
    return {file: module and module.__name__ for file, module in loaded.items()}, set(modules.values()), outcomes


def check_tree(top, is_package):
    """Returns the number of imports that were compared."""
    source = top / "shop" if is_package else top
    write_folder(source, 1, is_package)
    names, modules, outcomes = ask_python(top, source)
    if not names:
        return 0

    lines = {file: file.read_text().splitlines() for file in names}
    imports, errors = set(), set()
    for file, statement, reached in outcomes:
        lines[file].append(statement)
        if reached == {BEYOND_TOP_LEVEL}:
            errors.add(f"{file}:{len(lines[file])}")
        else:
            imports.update((str(file), len(lines[file]), name) for name in reached - {names[file]})
    for file in names:
        file.write_text("\n".join(lines[file]))

    # With a layer for each module, each import is forbidden in one order of them or the other.
    layers = [f"layer {name}: {name}" for name in sorted(modules)]
    report = reports.run(source, layers)
    found = reports.steps(report, "Forbidden") | reports.steps(reports.run(source, layers[::-1]), "Forbidden")

    def places(heading):
        return {entry.split(": ")[0] for entry in reports.entries(report, heading)}

    assert places("Skipped") == {str(file) for file, name in names.items() if not name}, (top, places("Skipped"))
    assert places("Errors") == errors and not places("Layer members"), top
    for file, line, imported in sorted(found ^ imports):
        finder = "the program" if (file, line, imported) in found else "Python"
        sys.exit(f"{file}: only {finder} leads `{lines[Path(file)][line - 1]}` to {imported}")
    return len(imports)


random.seed(1)
import_count = sum(check_tree(Path(f"tree{number}"), number % 2 == 1) for number in range(TREE_COUNT))
print(f"{import_count} imports agree")
assert import_count > 100 * TREE_COUNT
