# Reviews

## 2027-01-06, at 16e914b
Two bugs, both in how names are resolved, which isn't proved. Each passes a project whose storage imports a screen.

Unless a case says otherwise, the command is `tmp/main shop layers.txt`, each package has an empty `__init__.py`, and layers.txt is:

    layer screens: shop.screens
    layer storage: shop.storage

### Bug 1: a stray `__init__.py` in a project folder that has its package's name hides every problem
This is Django's usual layout, with one file too many:

    shop/__init__.py              (the stray one)
    shop/shop/__init__.py
    shop/shop/screens/theme.py    import shop.storage.db
    shop/shop/storage/db.py       import shop.screens.theme

- **Right:** the forbidden chain and the cycle, as are reported once the stray file is deleted, or else exit 2 with "SOURCE may be the wrong folder", as for a src/ with a stray `__init__.py`. Python, run in the outer folder, does load the screen from storage, so rule 3 of NOTES.md rules out a pass.
- **Seen:** exit 0, and `Checked 6 modules (6 in no layer) and 2 imports: 0 problems.` README.md does say that a SOURCE with an `__init__.py` is a package, but both guards against a wrong SOURCE fail here. The count of imports is the right one, and no layer's member is reported, though neither covers any file.

### Bug 2: `from package import module` misses a module that's yet to be generated
With `layer screens: shop.ui_main` as the first rule, and no shop/ui_main.py, as on a fresh checkout:

    shop/main.py          from shop.ui_main import Window
    shop/storage/db.py    from shop import ui_main

- **Right:** `Forbidden: shop.storage.db (storage) depends on shop.ui_main (screens)`, and exit 1. By NOTES.md, main.py's import makes shop.ui_main a module, and `from a import b` leads to the module `a.b` if there is one. The tool itself accepts it as the layer's member, and reports the chain if db.py says `import shop.ui_main`.
- **Seen:** exit 0, and `0 problems`. A line `keep shop.storage.db -> shop.ui_main` is listed under "Kept imports that don't exist".

It also makes up a cycle. With empty rules, and no shop/_version.py:

    shop/__init__.py    from ._version import v
                        from .cart import Cart
    shop/cart.py        from . import _version

- **Right:** no problem, as when _version.py is there.
- **Seen:** exit 1, and `shop/cart.py:1: remove the import of shop`.

### For the owner to decide
README.md or NOTES.md allows each of these, but each could hurt a user. All were run.

These exit with 0 in spite of a real problem:
1. **A cycle that needs a load.** shop/b.py has `import shop.a.x` and then defines `f`, and shop/a/\_\_init\_\_.py has `from shop.b import f`. In Python, `import shop.b` fails as a circular import.
2. **A stale import keeps a layer's member matched.** Rename screens/ to ui/, and leave one `import shop.screens.theme` in some function. The layer now has no code, nothing says so, and storage may import shop.ui.
3. **An export that has a module's name.** shop/\_\_init\_\_.py has `from .screens.theme import config`, and storage has `from shop import config`. If there's also a shop/config.py, or a folder of that name with a .py file in it, the import is taken to lead there. The same rule can show a chain that Python never makes: through shop/cli.py, when `cli` is a function in shop/\_\_init\_\_.py.
4. **A wrong SOURCE that isn't refused.** Absolute imports go unchecked from above lib/, from above a src/shop that has no `__init__.py`, from above src/shop with a shop/script.py beside src, and in a backend/ that has a stray `__init__.py`. If SOURCE is shop/ with no `__init__.py` and holds a shop.py, they all lead to that file. These pass if the rules are empty, or use the names that the tool gives the modules.
5. **Code that isn't read.** A screen is imported from a linked folder in storage, or from storage/0001.init.py, and both are only listed as skipped. A folder in storage that has a pyvenv.cfg isn't even listed.
6. **A load of a layered package.** With shop.screens.fmt put in the storage layer, storage may import it, though that runs shop/screens/\_\_init\_\_.py and the screens that it imports.
7. **A new chain through a postponed import,** as README.md warns.
8. **Imports that aren't seen to run:** `importlib.import_module`, a `*` whose `__all__` is computed or imported, and one under `if settings.TYPE_CHECKING:` where that's true.

These go against the ticket's "I'm not told to remove an import that I keep":

9. **A cycle that's all kept** still gets a cut, which is the open question in NOTES.md. The report says why, but `--postpone-all` postpones the kept import, and neither it nor the next report says that it was kept.
10. **`--postpone-all` can postpone a kept import that only a cycle needs.** Put ui above db, with the imports `db -> util`, `util -> db`, `util -> ui` and `ui -> util`, and keep both of util's. It prints `db -> util` and the kept `util -> ui`, as the last import of a chain. But the first line breaks that chain already, and postponing `db -> util` and `ui -> util` passes too. This came up in 7 of 2,000 drawn projects.

### What else was tried, with no bug found
- 2,000 drawn projects with nested packages, relative imports, type hints and all four kinds of rule, against a separate model of the chains' lengths, the cuts and the keeps. Each passed once the lines of `--postpone-all` were added and the needless ones deleted. Adopting the check in pip worked too.
- Odd encodings, line endings and file names, a null byte, a pipe named x.py, links, `.` and `..` as SOURCE, rules from a pipe and from the tool's own output, and a full output disk.
- Early exits under `TYPE_CHECKING` in loops and `try` blocks, 900 `elif`s, and a file of 500,000 lines (11 s).
- 6,000 modules where nearly all of storage reaches every screen: 6 s for 3.9 million chains. That took 1.3 GB, and twice the modules takes four times the memory.
