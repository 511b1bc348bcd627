#!/usr/bin/env python3
"""Has Python run `from PACKAGE import sql`, where sql is a folder of data, under many an __init__.py.

The program has to lead it to the folder if that's what Python gets, and otherwise to the package.
"""
import itertools
import sys
from pathlib import Path

import reports

# Each gives the name sql another meaning, or else only looks as if it does.
SOURCES = [
    "",
    "sql = 1",
    "a = sql = 1",
    "a, [*sql] = 1, [2]",
    "sql: int = 1",
    "sql: int",
    "sql2 = 'sql'",
    "if (sql := 1): pass",
    "for sql in [1]: pass",
    "with memoryview(b'') as sql: pass",
    "match 1:\n  case sql: pass",
    "match []:\n  case [*sql]: pass",
    "match {}:\n  case {**sql}: pass",
    "def sql(): pass",
    "async def sql(): pass",
    "class sql: pass",
    "def f(sql): return sql\nf.sql = f(sql=1)",
    "def f():\n  global sql\n  sql = 1\nf()",
    "import sql",
    "import sql.inner",
    "import os as sql",
    "import sql as other",
    "from lib import sql",
    "from lib import sql as other",
    "from lib import *",
    "from . import sql",
    "from . import sql as sql",
    "from . import sql as other",
    "from . import rows as sql",
    "from . import sql\nsql = 1",
    "from .rows import sql",
    "from .. import sql",
    "from ..NAME import sql",
    "from shop.NAME import sql",
    "import shop.NAME.sql",
    "import shop.NAME.sql as sql",
    "def __getattr__(name): return 1",
    "__getattr__, __dir__ = len, list",
    "from lib import __getattr__",
    "def f():\n  global __getattr__\n  __getattr__ = len\nf()",
    "class C:\n  def __getattr__(self, name): return 1",
    None,  # There's no __init__.py.
]

# With these Python gets the folder, but the name counts wherever it's given a value.
DOUBTFUL = [
    "def f(): sql = 1",
    "class C:\n  def sql(self): pass",
    "try: pass\nexcept OSError as sql: pass",
    "from typing import TYPE_CHECKING\nif TYPE_CHECKING: from lib import sql",
]

DATA_FILES = ["schema.sql", "old/schema.sql", ".keep"]

sys.dont_write_bytecode = True


def write(file, text=""):
    Path(file).parent.mkdir(parents=True, exist_ok=True)
    Path(file).write_text(text)


def gets_folder(package):
    scope = {}
    exec(f"from {package} import sql", scope)
    return getattr(scope["sql"], "__name__", None) == f"{package}.sql"


write("sql/inner.py")
write("lib.py", "__all__ = ['sql']\nsql = 1\n__getattr__ = len")
write("shop/__init__.py", "sql = 1")
packages = {}
for number, (source, data_file) in enumerate(itertools.product(SOURCES + DOUBTFUL, DATA_FILES)):
    name = f"p{number}"
    packages[f"shop.{name}"] = source
    write(f"shop/{name}/sql/{data_file}")
    write(f"shop/{name}/rows.py", "sql = 1")
    if source is not None:
        write(f"shop/{name}/__init__.py", source.replace("NAME", name))
write("shop/db.py", "\n".join(f"from {package} import sql" for package in packages))

sys.path.insert(0, str(Path.cwd()))
steps = reports.steps(reports.run("shop", ["layer rest: shop", "layer storage: shop.db"]), "Forbidden")
for line, (package, source) in enumerate(packages.items(), 1):
    expected = f"{package}.sql" if gets_folder(package) and source not in DOUBTFUL else package
    found = [imported for _, at, imported in steps if at == line]
    assert found == [expected], f"under {source!r}, the import leads to {found}, and not to {expected}"

print(f"{len(packages)} packages agree")
