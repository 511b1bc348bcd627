# Notes

## Open questions
- **Does `import a.b.c` depend on `a` and `a.b`?** Python runs their `__init__.py` too, but here an import leads only to the module that it names. So if storage imports `util.text`, and util/__init__.py imports a screen, the check passes. The same goes for `from a import b` if `a` has both a module `b` and a value of that name. Counting the parents would catch those, and would fail more projects.
- **Should the top of the project be declared?** It's worked out from SOURCE. If that's the folder above src/, or src/ has a stray `__init__.py`, the modules are named `src.shop...` and `import shop.a` looks like another project's. Empty rules, or rules with those names, then pass. Guessing would confuse shop/email/utils.py with `email.utils`, so it would take an option or a rule.
- **Does an exception excuse a cycle too?** Here it doesn't. It only lifts the layer rule, so that removing the suggested imports really leaves no cycle. A project with a cycle can't pass until the cycle is gone.
- **Shortest among which imports?** Among those that count. If an excused import or a type hint gives a shorter way between the same ends, the longer chain is still reported. Otherwise an exception would excuse more than it names.
- **Which imports are "only for type hints"?** Those that can't run unless `TYPE_CHECKING` is true. An ordinary import whose name is only used in annotations still runs, so it counts.
- **What if the source doesn't show whether an import can run?** Then it counts, since passing over one that runs is the worse mistake. Each module is judged alone, so another module's `TYPE_CHECKING` is taken to be false. "Other rules" lists the forms that are recognized.
- **Is a linked folder part of the project?** It's never read, since it's as likely to hold assets as code, and is listed as skipped. An import that leads into one is an error, so such a project can't pass. That includes `from a import b` where the link `b` is really to a file, and `a` has a value of that name. A link at the top of a source folder that isn't a package is taken to be another project, so chains through it are missed, as are those that start in any linked folder.

## Rules that must always hold
1. Every chain that I'm shown is made of imports that are really in my code, each leading to the next.
2. There's no shorter chain between the same two ends.
3. If a lower layer depends on a higher one, however indirectly, the check fails, unless I've excused an import on every such chain.
4. If I remove the suggested imports, no cycle is left, and I'm never told to remove one that could have stayed.
5. An exception excuses the import that it names and no other, and I'm told of each that matches nothing.
6. An import that's only for type hints is never mistaken for one that runs, or the other way round.
7. The check never passes when a module couldn't be read.

## Other rules
- If several layers name a module or its packages, the closest name decides. The same name in two layers is refused.
- A layer's member that matches no module fails the check, as an unmatched exception does. An exception that matches a harmless import, or only a type hint, isn't reported.
- An empty rules file checks only for cycles. A folder with no modules is refused.
- A module that only reaches a higher layer through another layered module isn't reported, since the chain that's at fault is.
- An indirect chain whose imports have all been shown already is counted, but not written out.
- A step of a chain lists the other lines that import the same module. Type hints are among them if they count, or if the chain is one through type hints.
- A chain through type hints isn't listed if a forbidden chain has the same ends, or if the shortest way between them is one that runs. The check fails in both cases.
- An import is a type hint if it's in a branch of an `if` that's ruled out by the flag being false, or comes later in the block than one like `if not TYPE_CHECKING: return`, which may also use `raise`, `break` or `continue`. The condition may use `not`, `and`, `or`, constants, and `is`, `is not`, `==` or `!=` between the flag and a constant. If the flag may be given another false value, such as `None`, a comparison only rules a branch out if it does for each.
- The flag is `TYPE_CHECKING`, that attribute of something imported, or an alias made by an import or an assignment. A name isn't the flag if it may be given anything true in that scope or one around it. Nothing is, in a module that may set such an attribute to true.
- Imports in functions, classes and `try` blocks count. Dynamic ones, such as `importlib.import_module`, aren't seen. `from a import *` leads to `a`, and to each module whose name is written out in `a`'s `__all__`. Names that are computed there aren't seen.
- `from a import b` leads to the module `a.b` if there is one, and otherwise to `a`. `a.__init__` means `a`'s own file.
- A module with no .py file has its own name and layer, and imports nothing. The summary doesn't count it among those checked. It may be compiled (b.pyx, b.pyi, b.pyd or b.TAG.so), a folder of modules with no `__init__.py`, or just a name that's imported from inside one of the project's packages, as one that's yet to be generated is.
- A top-level folder with no `__init__.py` may share its name with another project, as alembic/ does. So there, a name that no file or folder shows is taken to be that project's.
- Imports of other projects, and a module's import of itself, are ignored. A relative import that leaves the top-level package is an error.
- Cuts are counted in statements, so an import that's written twice costs two. Cycles that need a type hint are only shown with `--count-type-hints`.
- A source folder that has an `__init__.py` is a package, so its own name begins every module's name. If SOURCE is a link, that's the link's name.
- It's an error if the code imports its own modules through another name for the source folder, as in `from src import ui`. That's taken to be so when most of the imports that begin with that name fit modules here.
- Only .py files are read, and folders needn't have an `__init__.py`. Hidden names and virtual environments are passed over silently, but importing from a virtual environment inside a package is an error.
- A file with an extra dot in its path, a module that a package of the same name shadows, a file in a folder that has no `__init__.py` and that a module of the same name shadows, and a link that may be a package are listed as skipped, which alone doesn't fail the check. A link to a .py file is read, but is an error if it leads out of the source folder.
