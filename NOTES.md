# Notes

## Rules that must always hold
1. Every step that I'm shown is really made by the line that it names, and each leads to the next.
2. No chain of such steps between the same two ends is shorter, among the steps that count and aren't excused or postponed.
3. If a lower layer reaches a higher one by imports and their loads, however indirectly, the check fails, unless I've excused or postponed an import on every such chain. A cycle that uses no postponed import fails it too.
4. If I remove the suggested imports and the postponed ones, no cycle is left, and I'm never told to remove one that could have stayed.
5. An exception or a `keep` line covers the import that it names and no other, and I'm told of each that matches nothing.
6. An import that's only for type hints is never mistaken for one that runs, or the other way round.
7. The check never passes when a module couldn't be read, when a layer has no code, or when an import is written to go inside a linked folder in a package.
8. Once I add the lines that `--postpone-all` prints, no forbidden chain or cycle is reported, and none of those lines is called needless.
9. Deleting every line that's called needless brings back no forbidden chain and no cycle.
10. I'm not told to remove an import that I keep, unless it closes a cycle with other kept imports that all stay.
11. Where an import leads doesn't depend on the order of my files or of their imports.

## Other rules
These are the ones that neither SPEC.md nor README.md gives.

### The lines in RULES
- An empty rules file checks only for cycles.
- An `allow` or `keep` line may be repeated. It matches even a harmless import, a type hint or an import that's postponed, and is reported if it matches nothing even while the check is incomplete.
- A postponed import is left out of chains of both kinds, cycles and cuts, even if its line is needless. It's still in the count of imports.
- A `postpone` line is needed if its import, put back with those of the needless lines above it, would lie on a cycle or make a step of any chain from a lower layer to a higher one, even through another layered module. An allowed import makes no such step, and a type hint that doesn't count is never needed. While the check is incomplete, each line that matches an import that counts is listed as postponed.
- On a cycle that's all kept, `--postpone-all` still postpones one of the imports. In a report, listing a `keep` line as cut anyway adds no problem to the count.
- The chains that `--postpone-all` breaks at their last import are those that go up directly or through modules in no layer. It judges its lines in the order that it prints them, with all that RULES postpones still removed. A name can't be written if RULES wouldn't read it back, or if it has a control character, since the report never prints one.

### The report
- A module that only reaches a higher layer through another layered module isn't reported, since the chain that's at fault is.
- An indirect chain whose steps have all been shown already is counted, but not written out.
- A step shows the first line that makes it, by importing or by loading, and lists each other line that would keep it alive. A line that does both is shown as an import. Excused imports aren't among them, except in a cycle. Type hints are, if they count or if the chain is one through type hints.
- Cuts are counted in statements, so an import that's written twice costs two.

### Type hints
- A type hint is an import that can't run unless the flag, `TYPE_CHECKING`, is true. That's one in a branch of an `if` that's ruled out by the flag being false, or later in the block than one like `if not TYPE_CHECKING: return`, which may also use `raise`, `break` or `continue`. Every other import counts: one in a function, a class or a `try` block, one whose name is only used in annotations, and one that's in doubt, as under `if MYPY:`.
  - The condition may use `not`, `and`, `or`, constants, and `is`, `is not`, `==` or `!=` between the flag and a constant. The flag has to come first, so an import under `if True == TYPE_CHECKING:` counts. If the flag may be given another false value, such as `None`, a comparison only rules a branch out if it does for each.
  - The flag may also be that attribute of something imported, or an alias made by an import or an assignment. Each module is judged alone, so another module's flag is taken to be false. A name isn't the flag if it may be given anything true in that scope or one around it. Nothing is, in a module that may set such an attribute to true.
- Unless type hints count, a cycle that needs one isn't shown. A chain through them isn't listed if a forbidden chain has the same ends, or if the shortest way between them is one that runs. The check fails in both of those cases.

### Where an import leads
- Imports of other projects, and a module's import of itself, are ignored. A relative import that leaves the top-level package is an error. `a.__init__` means `a`'s own file.
- A module with no .py file has its own name and layer, and imports nothing. The summary doesn't count it among those checked. It may be compiled (b.pyx, b.pyi, b.pyd or b.TAG.so), a folder of modules with no `__init__.py`, or just a name that's imported from inside one of the project's packages, even by a type hint. A compiled one is known by the name of its file or link alone.
- A folder of data is one with no module anywhere in it, and may be empty. Its package's `__init__.py` may also give the name another meaning if it can't be parsed, or has `from . import other as NAME`. A parameter, an attribute or a bare annotation of that name doesn't, and nor does a class's `__getattr__`.
- A top-level folder with no `__init__.py` may share its name with another project, as alembic/ does. So there, a name that no module or folder of modules shows is taken to be that project's, even if a folder of data has it.
- What a function gives to `__all__` counts for a `*`, even without `global`. So does what a class's body adds to the module's `__all__`, until the class assigns one of its own.

### The source folder
- If SOURCE is a package, its own name begins every module's name. If it's a link, that's the link's name. A SOURCE with no modules is refused.
- SOURCE is taken to be wrong, which is an error, if most of the absolute imports that begin with one of the names below fit modules under it. Each name in a `from` statement counts as an import, and the error is given once for a name, at the first import that fits.
  - One is another name for the source folder, as in `from src import ui`.
  - The other is that of a package directly inside a folder named src, where that's SOURCE or is directly inside it. If SOURCE is a link, either of its names may be src. The top-level names that rule a package out include a compiled module's, and that of a folder with .py files in it but no `__init__.py`.
- Only .py files are read, and folders needn't have an `__init__.py`. Hidden names and virtual environments are passed over silently, but importing from a virtual environment inside a package is an error, just as from a linked folder.
- A link that leads out of the source folder, or to nothing, is taken for a folder. A linked folder at the top of a SOURCE that isn't a package is taken to be another project. A link to a plain file inside SOURCE hides nothing, so with a link shop/VERSION, `from shop import VERSION` is an import of shop. A link to a .py file is read, but is an error if it leads out of SOURCE.
- A file with an extra dot in its path, a module that a package of the same name shadows, a file in a folder that has no `__init__.py` and that a module of the same name shadows, and a link with no dot in its path are listed as skipped, which alone doesn't fail the check.
