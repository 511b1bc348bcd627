# Notes

## Rules that must always hold
1. Every step that I'm shown is really made by the line that it names, and each leads to the next.
2. No chain of such steps between the same two ends is shorter, among the steps that count and aren't excused or postponed.
3. If a lower layer reaches a higher one by imports and their loads, however indirectly, the check fails, unless I've excused or postponed an import on every such chain.
4. If I remove the suggested imports and the postponed ones, no cycle is left, and I'm never told to remove one that could have stayed.
5. An exception excuses the import that it names and no other, and I'm told of each that matches nothing.
6. An import that's only for type hints is never mistaken for one that runs, or the other way round.
7. The check never passes when a module couldn't be read.
8. A forbidden chain or a cycle that uses no postponed import still fails the check.
9. Once I add the lines that `--postpone-all` prints, no forbidden chain or cycle is reported, and none of those lines is called needless.
10. Deleting every line that's called needless brings back no forbidden chain and no cycle.
11. I'm not told to remove an import that I keep, unless it closes a cycle with other kept imports that all stay.
12. A `keep` line covers only the import that it names, and I'm told of each that matches nothing.
13. The check never passes with a layer that has no code.
14. Where an import leads doesn't depend on the order of my files or of their imports.
15. An import that's written to go inside a linked folder in a package never passes.

## Other rules
- An import also loads each package around its module that has an `__init__.py` and is in no layer, apart from the importer itself and the packages around the importer. A step of a chain is an import or a load, however far out the package is. A type hint's load is a type hint.
- An exception excuses all that its import loads, and never matches a load alone. It doesn't excuse a cycle.
- Chains of both kinds, cycles and cuts are found as if every postponed import and its loads were removed, even if its line is needless. It's still in the count of imports, and an exception for it still matches. Postponing a pair twice is refused.
- `postpone` lines are judged from the top down. One is needed if its import, put back with those of the needless lines above it, would lie on a cycle or make a step of any chain from a lower layer to a higher one, even through another layered module. An allowed import makes no such step, and a type hint that doesn't count is never needed. Each other line is a problem.
- While the check is incomplete, no line is called needless, and each that matches an import that counts is listed as postponed.
- As with `allow`, a `keep` line may be repeated, never matches a load alone, and is reported if it matches nothing even while the check is incomplete.
- On a cycle that's all kept, one of the imports is still suggested, or postponed by `--postpone-all`. The report lists the `keep` line of one that's suggested, which adds no problem to the count.
- `--postpone-all` takes the last import, kept or not, of each chain that goes up directly or through modules in no layer, and then the cuts of the cycles that are left, which heed `keep`. It judges those lines in the order that it prints them, with all that RULES postpones still removed, and leaves out the needless ones.
- `--postpone-all` prints nothing and exits with 2 if the check is incomplete, or if a line that it would print has a name that RULES wouldn't read back. A name with a control character is refused too, since the report never prints one.
- Cycles, cuts and the count of imports use only the modules that imports name.
- If several layers name a module or its packages, the closest name decides. The same name in two layers is refused.
- A layer's member that matches no module fails the check, as an unmatched exception does. An exception that matches a harmless import, or only a type hint, isn't reported.
- An empty rules file checks only for cycles. A folder with no modules is refused.
- A module that only reaches a higher layer through another layered module isn't reported, since the chain that's at fault is.
- An indirect chain whose steps have all been shown already is counted, but not written out.
- A step shows the first line that makes it, by importing or by loading, and lists each other line that would keep it alive. A line that does both is shown as an import. Excused imports aren't among them, except in a cycle. Type hints are, if they count or if the chain is one through type hints.
- A chain through type hints isn't listed if a forbidden chain has the same ends, or if the shortest way between them is one that runs. The check fails in both cases.
- A type hint is an import that can't run unless `TYPE_CHECKING` is true, so an ordinary import whose name is only used in annotations counts. In doubt, an import counts, as under `if MYPY:`. Each module is judged alone, so another module's `TYPE_CHECKING` is taken to be false.
- An import is a type hint if it's in a branch of an `if` that's ruled out by the flag being false, or comes later in the block than one like `if not TYPE_CHECKING: return`, which may also use `raise`, `break` or `continue`. The condition may use `not`, `and`, `or`, constants, and `is`, `is not`, `==` or `!=` between the flag and a constant. A comparison only marks a type hint if the flag comes first, so an import under `if True == TYPE_CHECKING:` counts. If the flag may be given another false value, such as `None`, a comparison only rules a branch out if it does for each.
- The flag is `TYPE_CHECKING`, that attribute of something imported, or an alias made by an import or an assignment. A name isn't the flag if it may be given anything true in that scope or one around it. Nothing is, in a module that may set such an attribute to true.
- Imports in functions, classes and `try` blocks count. Dynamic ones, such as `importlib.import_module`, aren't seen.
- What a function gives to `__all__` counts for a `*`, even without `global`. So does what a class's body adds to the module's `__all__`, until the class assigns one of its own. A name in a branch that needs `TYPE_CHECKING` doesn't count.
- `from a import b` leads to the module `a.b` if there is one, and otherwise to `a`. There is one if any import in the project, even a type hint, makes a module of `a.b` or of something inside it. That goes for a folder of data too, whatever its package's `__init__.py` says. `a.__init__` means `a`'s own file.
- A module with no .py file has its own name and layer, and imports nothing. The summary doesn't count it among those checked. It may be compiled (b.pyx, b.pyi, b.pyd or b.TAG.so), a folder of modules with no `__init__.py`, or just a name that's imported from inside one of the project's packages, as one that's yet to be generated is. A compiled one is known by the name of its file or link alone.
- A folder of data is one with no module anywhere in it, and may be empty. Its package's `__init__.py` may give the name another meaning if it can't be parsed, or has `from . import other as NAME`. A parameter, an attribute or a bare annotation of that name doesn't, and nor does a class's `__getattr__`.
- A top-level folder with no `__init__.py` may share its name with another project, as alembic/ does. So there, a name that no module or folder of modules shows is taken to be that project's, even if a folder of data has it.
- Imports of other projects, and a module's import of itself, are ignored. A relative import that leaves the top-level package is an error.
- Cuts are counted in statements, so an import that's written twice costs two. Cycles that need a type hint are only shown with `--count-type-hints`.
- A source folder that has an `__init__.py` is a package, so its own name begins every module's name. If SOURCE is a link, that's the link's name.
- It's an error if the code imports its own modules through another name for the source folder, as in `from src import ui`. That's taken to be so when most of the imports that begin with that name fit modules here.
- It's also an error if most of the absolute imports that begin with the name of a package in src fit modules inside it. That's a package with an `__init__.py`, directly inside a folder named src that's SOURCE or is directly inside it. If SOURCE is a link, either of its names may be src. A package is left out if its name is already that of a top-level module, even a compiled one, or of a top-level folder with .py files in it, even one with no `__init__.py`. Each name gets one error, at the first import that fits.
- In both of those guesses at a wrong SOURCE, each name in a `from` statement counts as an import.
- Only .py files are read, and folders needn't have an `__init__.py`. Hidden names and virtual environments are passed over silently, but importing from a virtual environment inside a package is an error, just as from a linked folder.
- A linked folder is never read, so chains that start in one are missed. An import that leads into one is an error, unless it's at the top of a source folder that isn't a package, where it's taken to be another project. A link that leads out of the source folder, or to nothing, is taken for a folder. A link to a plain file inside it hides nothing, so with a link shop/VERSION, `from shop import VERSION` is an import of shop.
- A file with an extra dot in its path, a module that a package of the same name shadows, a file in a folder that has no `__init__.py` and that a module of the same name shadows, and a link with no dot in its path are listed as skipped, which alone doesn't fail the check. A link to a .py file is read, but is an error if it leads out of the source folder.
