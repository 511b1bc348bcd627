#!/usr/bin/env python3
"""Holds the marking of type hints against what Python runs, in generated modules.

Each module is run down all of its paths, with TYPE_CHECKING false and then true. An import that
ever runs with it false has to count. One that only runs with it true has to be a type hint.
An argument sets the number of modules.
"""
import contextlib
import itertools
import random
import sys
import textwrap
import types
import warnings
from pathlib import Path

import reports

MODULE_COUNT = int(sys.argv[1]) if len(sys.argv) > 1 else 1500

# Each is a way to get the flag, and the expression that then reads it.
FLAGS = [
    ("from typing import TYPE_CHECKING", "TYPE_CHECKING"),
    ("from typing import TYPE_CHECKING as TC", "TC"),
    ("from typing import *", "TYPE_CHECKING"),
    ("import typing", "typing.TYPE_CHECKING"),
    ("import typing as t", "t.TYPE_CHECKING"),
    ("import typing\nTYPE_CHECKING: bool = typing.TYPE_CHECKING", "TYPE_CHECKING"),
    ("import typing\nMYPY = typing.TYPE_CHECKING", "MYPY"),
    ("try: import typing\nexcept ImportError: typing = None", "typing.TYPE_CHECKING"),
    ("", '__import__("typing").TYPE_CHECKING'),
    ("try: from typing import TYPE_CHECKING\nexcept ImportError: TYPE_CHECKING = False", "TYPE_CHECKING"),
]

READINGS = [
    *["FLAG"] * 6,
    *(f"(FLAG {operator} {value})" for operator in ["is", "is not", "==", "!="] for value in [True, False]),
    "(False or FLAG)",
    "(FLAG and 1)",
]

# Each leaves early if CONDITION holds, and otherwise runs BODY.
EXITS = [
    "def f():\n  if CONDITION: return\n  BODY\nf()",
    "for _ in [0]:\n  if CONDITION: continue\n  BODY",
    "for _ in [0]:\n  if CONDITION: pass\n  else: break\n  BODY",
    "try:\n  if CONDITION: raise KeyError\n  BODY\nexcept KeyError: pass",
    "def f():\n  if CONDITION:\n    if maybe(): return\n  BODY\nf()",
    "try:\n  if CONDITION: raise KeyError\nexcept KeyError: pass\nBODY",
]

# Each gives NAME a value that may be true, and then runs BODY. `maybe()` is true on some paths.
REBINDINGS = [
    "NAME = maybe()\nBODY",
    "NAME |= maybe()\nBODY",
    "_ = NAME = maybe()\nBODY",
    "_, [NAME] = 0, [maybe()]\nBODY",
    "for NAME in [maybe()]: pass\nBODY",
    "with holding(maybe()) as NAME: pass\nBODY",
]
NAME_REBINDINGS = [
    "_ = [(NAME := maybe())]\nBODY",
    "from typing import TRUE as NAME\nBODY",
    "import typing as NAME\nBODY",
    "def NAME(): pass\nBODY",
    "class NAME: pass\nBODY",
    "def set_it():\n  global NAME\n  NAME = maybe()\nset_it()\nBODY",
    "def use():\n  NAME = 0\n  def set_it():\n    nonlocal NAME\n    NAME = maybe()\n  set_it()\n  BODY\nuse()",
    "def unused(_=(NAME := maybe())): pass\nBODY",
    "ALIAS = maybe()\nNAME = ALIAS\nBODY",
    "def use(NAME):\n  BODY\nuse(maybe())",
    "def use(*, NAME=True):\n  BODY\nuse()",
    "match maybe():\n  case NAME: pass\nBODY",
    "match {0: 0}:\n  case {**NAME}: pass\nBODY",
    "try: raise KeyError\nexcept KeyError as NAME:\n  BODY",
]
OWNER_REBINDINGS = [
    "class OWNER: TYPE_CHECKING = maybe()\nBODY",
    "OWNER = Settings(TYPE_CHECKING=maybe())\nBODY",
    "def use(OWNER):\n  BODY\nuse(Settings(TYPE_CHECKING=maybe()))",
]

# Each uses NAME in a scope of its own, which leaves the flag as it was.
NAMESAKES = [
    "def unused(NAME): pass\nBODY",
    "def unused():\n  for NAME in [1]: pass\nBODY",
    "class Other: NAME = 1\nBODY",
    "_ = [NAME for NAME in [1]], lambda NAME: 1\nBODY",
]

# Blocks that run BODY, and have no say in whether it's a type hint.
BLOCKS = [
    "def f():\n  BODY\nf()",
    "class C:\n  BODY",
    "try:\n  BODY\nfinally: pass",
    "try: raise KeyError\nexcept KeyError:\n  BODY",
    "for _ in [0]:\n  BODY",
    "with holding(0):\n  BODY",
    "match 0:\n  case 0:\n    BODY",
]


def fill(template, body):
    head, _, tail = template.partition("BODY")
    before, newline, margin = head.rpartition("\n")
    return before + newline + textwrap.indent(body, margin) + tail


def condition(flag, depth):
    kind = random.choice(["flag", "flag", "maybe", "not", "and", "or"][: 6 if depth else 3])
    if kind == "not":
        return f"(not {condition(flag, depth - 1)})"
    if kind in ("and", "or"):
        return f"({condition(flag, depth - 1)} {kind} {condition(flag, depth - 1)})"
    return random.choice(READINGS).replace("FLAG", flag) if kind == "flag" else "maybe()"


def block(flag, depth):
    kind = random.choice(["import", "if", "if", "elif", "exit", "other"][: 6 if depth else 1])
    if kind == "import":
        return random.choice(["import target", "from target import f"])
    if kind == "exit":
        return fill(random.choice(EXITS).replace("CONDITION", condition(flag, 1)), block(flag, depth - 1))
    if kind == "other":
        return fill(random.choice(BLOCKS), block(flag, depth - 1))

    heads = [f"if {condition(flag, 2)}", *[f"elif {condition(flag, 1)}"] * (kind == "elif"), "else"]
    branches = [fill(f"{head}:\n  BODY", block(flag, depth - 1)) for head in heads]
    return "\n".join([*branches, block(flag, 0)])


def module_source():
    header, flag = random.choice(FLAGS)
    body = block(flag, 2)
    owner = flag.rpartition(".")[0]
    if header and random.random() < 0.4:
        rebinding = random.choice(REBINDINGS + (OWNER_REBINDINGS if owner else NAME_REBINDINGS))
        body = fill(rebinding.replace("NAME", flag).replace("OWNER", owner), body)
    elif header and random.random() < 0.3:
        body = fill(random.choice(NAMESAKES).replace("NAME", owner or flag), body)
    return f"{header}\n{body}\n"


def comparison_sources():
    """Yields a module for each comparison of a flag that's false, but on some paths isn't False."""
    constants = ["True", "False", "None", "0", "''"]
    for value, operator, constant in itertools.product(constants[1:], ["is", "is not", "==", "!="], constants):
        yield (
            f"from typing import TYPE_CHECKING as TC\nif not TC and maybe(): TC = {value}\n"
            f"if TC {operator} {constant}: import target\nelse: import target\n"
        )


def lines_run(source, is_type_checking):
    """Returns the lines that import `target`, on any path through a module."""
    code, lines, paths = compile(source, "module", "exec"), set(), [[]]
    while paths:
        answers, given = paths.pop(), []
        typing = types.SimpleNamespace(TYPE_CHECKING=is_type_checking, TRUE=True, f=None)

        def maybe():
            if len(given) == len(answers):
                paths.append([*answers, True])
                answers.append(False)
            given.append(answers[len(given)])
            return given[-1]

        def record_import(name, *_):
            if name == "target":
                lines.add(sys._getframe(1).f_lineno)
            return typing

        exec(code, {
            "__builtins__": {**vars(__builtins__), "__import__": record_import},
            "maybe": maybe,
            "holding": contextlib.nullcontext,
            "Settings": types.SimpleNamespace,
        })
    return lines


random.seed(1)
warnings.simplefilter("ignore", SyntaxWarning)  # Python frowns on `is 0`.
texts = [*(module_source() for _ in range(MODULE_COUNT)), *comparison_sources()]
sources = {f"src/low/m{number}.py": text for number, text in enumerate(texts)}
Path("src/low").mkdir(parents=True)
Path("src/target.py").touch()
for file, source in sources.items():
    Path(file).write_text(source)

rules = ["layer high: target", "layer low: low"]
counted = reports.steps(reports.run("src", rules), "Forbidden")
hinted = reports.steps(reports.run("src", rules, "--count-type-hints"), "Forbidden") - counted

running_count = hint_count = 0
for file, source in sources.items():
    running = lines_run(source, False)
    hints = lines_run(source, True) - running
    for lines, found, complaint in [(running, counted, "runs"), (hints, hinted, "is only a type hint")]:
        for line in lines:
            assert (file, line, "target") in found, f"line {line} {complaint}:\n{source}"
    running_count += len(running)
    hint_count += len(hints)

print(f"{running_count} imports that run and {hint_count} type hints agree")
assert min(running_count, hint_count) > MODULE_COUNT // 2
