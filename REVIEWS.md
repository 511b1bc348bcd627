# Reviews

## 2027-01-06, at 16e914b
Two bugs, both in how names are resolved, which isn't proved. Each passes a project whose storage imports a screen.

Unless a case says otherwise, the command is `tmp/main shop layers.txt`, each package has an empty `__init__.py`, and layers.txt is:

    layer screens: shop.screens
    layer storage: shop.storage

### Bug 1: a stray `__init__.py` in a project folder that has its package's name hides every problem
This is Django's usual layout, with one file too many:

    shop/__init__.py              (the stray one)
    shop/shop/__init__.py
    shop/shop/screens/theme.py    import shop.storage.db
    shop/shop/storage/db.py       import shop.screens.theme

- **Right:** the forbidden chain and the cycle, as are reported once the stray file is deleted, or else exit 2 with "SOURCE may be the wrong folder", as for a src/ with a stray `__init__.py`. Python, run in the outer folder, does load the screen from storage, so rule 3 of NOTES.md rules out a pass.
- **Seen:** exit 0, and `Checked 6 modules (6 in no layer) and 2 imports: 0 problems.` README.md does say that a SOURCE with an `__init__.py` is a package, but both guards against a wrong SOURCE fail here. The count of imports is the right one, and no layer's member is reported, though neither covers any file.

### Bug 2: `from package import module` misses a module that's yet to be generated
With `layer screens: shop.ui_main` as the first rule, and no shop/ui_main.py, as on a fresh checkout:

    shop/main.py          from shop.ui_main import Window
    shop/storage/db.py    from shop import ui_main

- **Right:** `Forbidden: shop.storage.db (storage) depends on shop.ui_main (screens)`, and exit 1. By NOTES.md, main.py's import makes shop.ui_main a module, and `from a import b` leads to the module `a.b` if there is one. The tool itself accepts it as the layer's member, and reports the chain if db.py says `import shop.ui_main`.
- **Seen:** exit 0, and `0 problems`. A line `keep shop.storage.db -> shop.ui_main` is listed under "Kept imports that don't exist".

It also makes up a cycle. With empty rules, and no shop/_version.py:

    shop/__init__.py    from ._version import v
                        from .cart import Cart
    shop/cart.py        from . import _version

- **Right:** no problem, as when _version.py is there.
- **Seen:** exit 1, and `shop/cart.py:1: remove the import of shop`.

### For the owner to decide
README.md or NOTES.md allows each of these, but each could hurt a user. All were run.

These exit with 0 in spite of a real problem:
1. **A cycle that needs a load.** shop/b.py has `import shop.a.x` and then defines `f`, and shop/a/\_\_init\_\_.py has `from shop.b import f`. In Python, `import shop.b` fails as a circular import.
2. **A stale import keeps a layer's member matched.** Rename screens/ to ui/, and leave one `import shop.screens.theme` in some function. The layer now has no code, nothing says so, and storage may import shop.ui.
3. **An export that has a module's name.** shop/\_\_init\_\_.py has `from .screens.theme import config`, and storage has `from shop import config`. If there's also a shop/config.py, or a folder of that name with a .py file in it, the import is taken to lead there. The same rule can show a chain that Python never makes: through shop/cli.py, when `cli` is a function in shop/\_\_init\_\_.py.
4. **A wrong SOURCE that isn't refused.** Absolute imports go unchecked from above lib/, from above a src/shop that has no `__init__.py`, from above src/shop with a shop/script.py beside src, and in a backend/ that has a stray `__init__.py`. If SOURCE is shop/ with no `__init__.py` and holds a shop.py, they all lead to that file. These pass if the rules are empty, or use the names that the tool gives the modules.
5. **Code that isn't read.** A screen is imported from a linked folder in storage, or from storage/0001.init.py, and both are only listed as skipped. A folder in storage that has a pyvenv.cfg isn't even listed.
6. **A load of a layered package.** With shop.screens.fmt put in the storage layer, storage may import it, though that runs shop/screens/\_\_init\_\_.py and the screens that it imports.
7. **A new chain through a postponed import,** as README.md warns.
8. **Imports that aren't seen to run:** `importlib.import_module`, a `*` whose `__all__` is computed or imported, and one under `if settings.TYPE_CHECKING:` where that's true.

These go against the ticket's "I'm not told to remove an import that I keep":

9. **A cycle that's all kept** still gets a cut, which is the open question in NOTES.md. The report says why, but `--postpone-all` postpones the kept import, and neither it nor the next report says that it was kept.
10. **`--postpone-all` can postpone a kept import that only a cycle needs.** Put ui above db, with the imports `db -> util`, `util -> db`, `util -> ui` and `ui -> util`, and keep both of util's. It prints `db -> util` and the kept `util -> ui`, as the last import of a chain. But the first line breaks that chain already, and postponing `db -> util` and `ui -> util` passes too. This came up in 7 of 2,000 drawn projects.

### What else was tried, with no bug found
- 2,000 drawn projects with nested packages, relative imports, type hints and all four kinds of rule, against a separate model of the chains' lengths, the cuts and the keeps. Each passed once the lines of `--postpone-all` were added and the needless ones deleted. Adopting the check in pip worked too.
- Odd encodings, line endings and file names, a null byte, a pipe named x.py, links, `.` and `..` as SOURCE, rules from a pipe and from the tool's own output, and a full output disk.
- Early exits under `TYPE_CHECKING` in loops and `try` blocks, 900 `elif`s, and a file of 500,000 lines (11 s).
- 6,000 modules where nearly all of storage reaches every screen: 6 s for 3.9 million chains. That took 1.3 GB, and twice the modules takes four times the memory.

## 2027-01-06, at b97ffc5
A second review of the same code, so the two bugs above still stand. It found five more, all in reading the project, which isn't proved. Bugs 3 and 4 are the likely ones, and the others need unusual input. The command and layers.txt are as above, unless a case says otherwise.

### Bug 3: one more name in a `from` statement gets a wrong SOURCE past the check
Run `tmp/main src layers.txt`, with `layer screens: ui` above `layer storage: db`. There's no `__init__.py`, and local_settings.py isn't checked in.

    src/ui.py      from src import db
    src/db.py      from src import ui
    src/main.py    from src.local_settings import HOST, PORT

- **Right:** exit 2 with "SOURCE may be the wrong folder", as when main.py imports only HOST. NOTES.md promises that when most of the imports fit modules here. Two of the three do, since the tool's own count takes `from a import f, g` for one import.
- **Seen:** exit 0, and `Checked 3 modules (1 in no layer) and 0 imports: 0 problems.`, in spite of a forbidden import and a cycle.

README.md's refusal from above src/ fails in the same way. Run `tmp/main . layers.txt`, with empty rules:

    src/shop/__init__.py    A = B = 1
    src/shop/a.py           import shop.b
    src/shop/b.py           import shop.a
    src/shop/c.py           from shop import A, B

- **Right:** exit 2, as with `from shop import A`. With src as SOURCE, the tool counts 3 imports and finds the cycle.
- **Seen:** exit 0. It also exits with 0 for a src that has a stray `__init__.py`.

### Bug 4: importing a folder of data makes up a forbidden chain and a cycle
This is a common way to name a folder for `importlib.resources`. shop/sql/ holds only schema.sql.

    shop/__init__.py      from .screens import theme
                          from .storage import db
    shop/storage/db.py    from shop import sql

- **Right:** no problem. Python imports the module shop.sql, and by NOTES.md `from a import b` leads to `a.b` if there is one. NOTES.md's list of modules with no .py file doesn't name such a folder, but the tool does pass `import shop.sql`, and passes this too once sql/ has an empty x.py in it.
- **Seen:** exit 1, with `Forbidden: shop.storage.db (storage) depends on shop.screens.theme (screens)` and `shop/storage/db.py:1: remove the import of shop`.

### Bug 5: a file beside a linked folder hides the error for importing from it

    shop/util             a link to ../common, which is a package
    shop/util.pyi         empty
    common/x.py           import shop.screens.theme
    shop/storage/db.py    import shop.util.x

- **Right:** exit 2 with `shop.util is a folder that isn't read`, as without the stub. NOTES.md makes an import into a linked folder an error, and Python does load the screen.
- **Seen:** exit 0, and `0 problems`. The link is only listed as skipped. A leftover shop/util.py in place of the stub does the same, though Python takes the package.

### Bug 6: `*` misses a module whose name is written out in `__all__`

    shop/__init__.py      import os
                          __all__ = ["screens"] if os.name == "posix" else []
    shop/storage/db.py    from shop import *

- **Right:** a forbidden import of shop.screens, as with `__all__ = ["screens"]`. Python loads it, and NOTES.md only leaves out names that are computed.
- **Seen:** exit 0. It's the same for `__all__ = API = ["screens"]`, `__all__.insert(0, "screens")` and `__all__ = sorted(["screens"])`.

It errs the other way too. If `__all__ = ["screens"]` is only in a class's body, or is followed by `__all__.remove("screens")`, the check fails on an import that Python never makes, against rule 1.

### Bug 7: a type hint counts if the constant comes first
shop/storage/db.py imports the flag from typing, and has `import shop.screens.theme` under `if True == TYPE_CHECKING:` or `if True is TYPE_CHECKING:`.

- **Right:** exit 0, with the chain listed as one through type hints, as for `if TYPE_CHECKING is True:`. NOTES.md allows a comparison "between the flag and a constant", and gives no order.
- **Seen:** exit 1, and a forbidden chain.

### For the owner to decide
All were run. These exit with 0 in spite of a real problem:

11. **A link at the top of SOURCE is another project, even if it leads inside SOURCE.** With `.` as SOURCE and a link common to libs/common, storage may import common.x, which imports a screen. That file is read, but as libs.common.x.
12. **A package that's checked out under another name,** such as shop-main/, has none of its `import shop.b` lines checked. With empty rules, a cycle passes.
13. **A relative import can be taken for another project's.** With `.` as SOURCE, no shop/\_\_init\_\_.py and `layer screens: shop`, storage's `from ..ui_main import W` is dropped if ui_main.py is yet to be generated.
14. **A .pyx file's imports aren't read,** and it isn't listed as skipped, so storage may reach a screen through one.
15. **A flag that's made true indirectly** still marks type hints: after `setattr(typing, "TYPE_CHECKING", True)`, or when a `*` import overwrites an alias of it.

These fail a sound project:

16. **No file can be left out of the check.** One test fixture with Python 2 syntax means exit 2, for `--postpone-all` too. Python's own library has nine files that are unparsable on purpose.
17. **A project's name can be confused with the standard library's.** A real package src that has src/email/utils.py is refused as a wrong SOURCE for `from email.utils import formataddr`. A top-level time.py, or an email/utils.py with no `__init__.py`, gives chains that Python never makes.
18. **An extension named plainly _fast.so** isn't a module, so `from . import _fast` can make up a cycle with its package.

And one exit code isn't in README.md:

19. **If the Python process is killed during a check,** the tool stops with 101, and not with 2.

### What else was tried, with no bug found
- 16 real packages, among them Flask, networkx, pydantic and sympy, with every second part of each as a layer. Each reported line holds an import, and the reports are the same from src and from the package. Each passed once the lines of `--postpone-all` were added, with and without `--count-type-hints`.
- A project with its own ast.py, stet.py and sitecustomize.py on PYTHONPATH, and a wrong PYTHONHOME. None of it was run.
- The flag with `:=`, `nonlocal`, `del` and `finally`, each against Python. Codecs such as gbk and rot13, a sum of 300,000 terms, rules in UTF-16, and an empty SOURCE operand.
- 20,000 modules with 240,000 imports, 3% of them drawn in any direction: under 20 s each for the check, `--postpone-all`, and a check with 2,967 postponements.
