# layers

Your team may have agreed that its storage code must never depend on its screens. This command checks that a Python project keeps to rules like that. It shows each chain of imports that leads from a lower layer to a higher one, and suggests a few imports to remove to break each cycle. It parses your code with Python's `ast` module, and never runs it.

## Checking a project
The program is written in Stet. To build it, run `stet build` in this folder, which needs Python 3.11 or later and a C compiler. That writes the program to tmp/main. If you move it, keep tmp/main.foreign beside it.

List your layers in a file, from the highest down, along with any imports that you want to allow anyway. The small project in demo/ has these rules:

    $ cat demo/layers.txt
    # The highest layer comes first.
    layer screens: shop.screens
    layer storage: shop.storage

    allow shop.storage.export -> shop.screens.theme
    allow shop.storage.backup -> shop.screens.theme

Then give the program your package's folder and that file:

    $ tmp/main demo/shop demo/layers.txt
    Forbidden: shop.storage.orders (storage) depends on shop.screens.theme (screens)
      demo/shop/storage/orders.py:3: imports shop.money
      demo/shop/money.py:1: imports shop.screens.theme

    Cycles among 2 modules: shop.storage.customers, shop.storage.orders
      demo/shop/storage/customers.py:5: remove the import of shop.storage.orders, which leads back here:
        demo/shop/storage/orders.py:4: imports shop.storage.customers

    Exceptions that match no import
      demo/layers.txt:6: allow shop.storage.backup -> shop.screens.theme

    Through type hints, not counted: shop.storage.orders (storage) depends on shop.screens.receipt (screens)
      demo/shop/storage/orders.py:7: imports shop.screens.receipt for type hints

    Checked 7 modules (2 in no layer) and 7 imports: 3 problems.

This report has three problems. The storage code reaches a screen by way of shop.money, two modules import each other, and one `allow` line names an import that doesn't exist. The last chain is made only for type hints, so it's shown but isn't a problem.

The program exits with 0 if all is well, with 1 if it found problems, and with 2 if it couldn't check everything.

## Adopting the check
A project that has problems can turn the check on today, and fail only on new ones.

First write your layers, with an `allow` for each import that's meant to stay. For the demo, copy its rules without the line that matches nothing:

    $ grep -v backup demo/layers.txt > tmp/layers.txt

Next have the program postpone the other problems, by adding a line for each import that has to go later:

    $ tmp/main demo/shop tmp/layers.txt --postpone-all >> tmp/layers.txt
    $ grep postpone tmp/layers.txt
    postpone shop.money -> shop.screens.theme
    postpone shop.storage.customers -> shop.storage.orders

The check now exits with 0, so you can commit the rules and run it in CI:

    $ tmp/main demo/shop tmp/layers.txt
    Postponed, not counted
      demo/shop/money.py:1: imports shop.screens.theme
      demo/shop/storage/customers.py:5: imports shop.storage.orders

    Through type hints, not counted: shop.storage.orders (storage) depends on shop.screens.receipt (screens)
      demo/shop/storage/orders.py:7: imports shop.screens.receipt for type hints

    Checked 7 modules (2 in no layer) and 7 imports: 0 problems, 2 postponed.

Fix those imports as you can. A line that's no longer needed would hide the problem's return, so it fails the check, under "Postponements that aren't needed". You can delete all of those lines at once.

## The rules in full

    tmp/main SOURCE RULES [--count-type-hints] [--postpone-all]

SOURCE is either a top-level package that has an `__init__.py`, or the folder that holds your top-level packages and modules, and has none.

### The lines in RULES
- `layer` lists modules or whole packages, with commas between them. A module may depend on its own layer and those below it, but not on one above it, even through modules that are in no layer.
  - If several layers name a module or its packages, the closest name decides. The same name can't be in two layers.
  - A member that matches no module is a problem, and is listed under "Layer members that match no module".
  - A layer has to have code: one of its members has to name a .py or compiled module, or a package around one. A stub will do. If it has none, each of its members is listed there, even if something imports it. In a layer that has code, a member that's imported but is yet to be generated still matches.
- `allow` excuses one module's direct import of another. Both names are exact. It doesn't excuse a cycle, and a line that matches no import is a problem.
- `postpone` is written and matched as `allow` is, and names an import that has to go later. Chains, cycles and cuts are found as if that import were gone. A pair can only be postponed once. The lines are judged from the top down, so where either of two would do, the lower one is kept, and adding a line can make an older one needless.
- `keep` is written and matched as `allow` is, and names an import that you can't give up, as in `keep shop -> shop.cart` for a package's export. Other imports are suggested as cuts instead, even if that takes more statements. It's otherwise an ordinary import: it excuses no forbidden chain, and may be allowed or postponed too. A line that matches no import is a problem.

### The options
- `--count-type-hints` treats the imports under `if TYPE_CHECKING:` like any others. Without it they don't count, and the chains that they make are listed apart.
- `--postpone-all` prints the lines to add to RULES, in place of the report. It breaks each forbidden chain at its last import, kept or not, and then breaks the cycles that are left as cuts do, heeding `keep`. It leaves out any line that the others make needless. Pass `--count-type-hints` too if your check will. If the check is incomplete, or a name can't be written in RULES, it prints nothing, says why on standard error, and exits with 2.

### Where an import leads
- An import also *loads* each package around its module that has an `__init__.py` and is in no layer, however far out it is. That's one step of a chain, such as `imports shop.util.text, which loads shop.util`. A load is a type hint, or is excused or postponed, if its import is. No line in RULES matches a load alone.
- `from a import b` leads to the module `a.b` if there is one, and otherwise to `a`. A module that's yet to be generated counts, if any import in the project makes a module of it or of something inside it, as `from a.b import c` does.
- A folder of data counts as such a module too, as in `from shop import sql`, unless the package's `__init__.py` may give the name another meaning. It may if it has a `*` import or defines `__getattr__`, or anywhere assigns, defines or imports the name, other than from the package itself. But if any import makes a module of the folder, the name leads there whatever the `__init__.py` says. Such a folder isn't code, and is only a module once it's imported.
- `from a import *` leads to `a`, and to each module whose name is written out in `a`'s `__all__`.
  - A name may be assigned, even as in `__all__ = API = [...]`, or added by `+=`, `append`, `extend` or `insert`. It may be in a list, a tuple, a sum, either branch of `x if c else y`, or a list that's given to `sorted`, `list` or `tuple`.
  - A string in the condition doesn't count. Nor does a branch that needs `TYPE_CHECKING`, or an `__all__` that's assigned in a class's body.

NOTES.md has the finer points, such as the conditions that mark a type hint.

## Limits
- **A wrong SOURCE isn't always noticed.**
  - From the folder above src/, or from a src/ that has a stray `__init__.py`, the check is refused if most of the absolute imports of a package in src/ fit modules inside it. That package has to have an `__init__.py`, and a name that no top-level module or package has.
  - Other folders, such as lib/, aren't guessed at. From above those, or from further out, your absolute imports look like another project's and aren't checked, so look at the count of imports in the last line.
  - If a project's folder shop/ holds the package shop/ and a stray `__init__.py`, its modules are named as in shop.shop.screens. The check then fails, since your layers have no code. With no layers, this SOURCE isn't noticed.
- **Some imports aren't seen.** Those are dynamic imports, as by `importlib.import_module`, and names that get into `__all__` in any other form than those above. Removing a name from `__all__` isn't seen either.
- **Some loads aren't followed.**
  - The importer's own packages aren't followed, so what `shop/__init__.py` imports isn't charged to the modules in shop.
  - A package that's in a layer is only followed if an import names it.
  - Cycles, cuts and the count of imports use only the modules that imports name, so a cycle that needs a load isn't found.
- **A linked folder isn't read,** so chains that start in one are missed, and importing from one that's in a package is an error. If shop/util is a link, `import shop.util.x` is always an error. But a module beside the link, such as util.py, is where `import shop.util` and `from shop.util import x` lead, unless it's only a stub. Python may take the linked package instead, and what that imports is missed.
- **A postponed import also hides new chains and cycles that pass through it.** While `shop.money -> shop.screens.theme` is postponed, any storage module can start to import shop.money, and the check still passes.
- **If every import on a cycle is kept, one of them is still suggested,** since nothing else would break it. Its line is listed under "Kept imports that are cut anyway, since a whole cycle is kept". The way back that's shown is a shortest one, so it may not be that cycle.
- **The cuts aren't always the fewest possible.**
- **The program only knows the syntax of the Python that it was built with.**

## What's proved
The proofs start from the modules, imports and rules that were read, and end at the findings and the exit code. **Reading them and printing the report are only tested,** so if an import is missed, or is taken to lead to the wrong module, the check can pass when it shouldn't. Below, a type hint only counts with `--count-type-hints`, and a cycle is made of written imports, never of loads.

Layers and rules:
- Each module is in the layer whose member names it most closely, and in none if no member names it or a package around it. Rules that put one name in two layers are never accepted.
- A layer's member is reported exactly when it matches no module or package, or its layer has no code. Either fails the check. Refusing a layer with no members, and telling which modules have a .py file or are compiled, are only tested.
- An `allow`, `postpone` or `keep` line covers exactly the imports from its first module to its second. An `allow` or `keep` line is reported as matching nothing exactly when there's no such import.

Chains:
- The steps that a chain may take are exactly the imports that aren't excused or postponed, and their loads as given above. A load has its import's line, and is a type hint if that import is.
- Each forbidden chain leads from a lower layer to a higher one, by steps that count. No chain of such steps between its ends is shorter.
- If there's any such chain, the check fails. One is found for each module and each higher one that it reaches directly, or through modules in no layer.
- Each chain through type hints leads from a lower layer to a higher one, has a type hint in it, and is a shortest one. These are found for such pairs of modules too, except that a pair may be left out if steps that count also join it.
- When chains are folded into a count, each of their steps is in a chain that's written out.

Cycles:
- Removing the suggested cuts and the postponed imports leaves no cycle. No cut could have stayed: with all the others made, it would still close a cycle.
- Each cut is an import that was read, and its way back is a shortest one. The groups of cycles hold all of the cuts and no others.
- A kept import is only suggested as a cut if it closes a cycle with other kept imports, none of which is cut. Part of this is checked on every call, so a slip there would stop the tool, and not give a wrong cut. The `keep` lines that are called "cut anyway" are exactly those that name a cut.

Postponing:
- A forbidden chain or a cycle that uses no postponed import, or load of one, still fails the check.
- Deleting every `postpone` line that's called needless brings back no forbidden chain and no cycle. Each import that's still postponed would then lie on one if it were put back.
- In an incomplete check, no line is called needless, and each that matches an import that counts is taken to be needed.
- Postponing the imports that `--postpone-all` chooses leaves no forbidden chain and no cycle. None of them was postponed already, and none would be called needless.

Errors and exit codes:
- Each module's .py file is parsed, or else an error is recorded. An import that's refused, as for leaving the top-level package, is an error too. A file that's skipped isn't a module, and needn't give an error.
- An import that's written to go inside a linked folder in a package, such as `import shop.util.x`, is refused when its name is resolved, whatever files are beside the link. Finding the links, and passing each import on to be resolved, are only tested.
- The exit code is 2 if there's an error or the check couldn't be run. After a recorded error, `--postpone-all` writes nothing to standard output.
- Otherwise, a check exits with 1 if there's a forbidden chain, a cut, an unmatched rule or a needless postponement, and with 0 if there's none. The report is made from the same findings. The codes for `--help` and a wrong command line are only tested.

## What's only tested
- Finding the files, and recording an error for a folder that can't be listed. A simulation makes the disk fail as they're read.
- Telling a link to a file from one that may be to a folder.
- Noticing an import of a linked folder itself, or one that knows SOURCE or a package in src/ by another name.
- Finding imports and resolving their names. test/real_imports.py has Python run each form of import in generated trees with compiled modules and `__all__` lists, and expects the same targets. Drawn tests try imports of modules that have no file at all, and that the order of the files and of their imports doesn't change where any of them leads.
- Finding the names in `__all__`. test/real_stars.py has Python run generated ones down every path, and expects a `*` to lead to just the modules that were loaded.
- Telling what a folder of data's name means. test/real_data_folders.py asks Python, under over 40 kinds of `__init__.py`.
- Telling which modules have an `__init__.py`, and that the loads are the ones that Python makes. test/real_loads.py has it import storage modules in generated projects, and expects a chain to just the screens that ran.
- Recognizing type hints. test/real_type_hints.py has Python run generated modules down every path, with `TYPE_CHECKING` false and then true. It covers the forms that NOTES.md lists.
- Reading the rules from their text.
- That postponements are judged from the top down, which decides between two lines that would each do. Drawn tests hold that against a slow model.
- Which imports `--postpone-all` prefers, their order, and that their lines are read back as the same imports. test/adoption.py adds over a thousand to the rules of a project of 1,500 modules, and then fixes some.
- That `--postpone-all` heeds `keep`, and that the order of the modules always passes its check. Drawn tests try both, and test/kept_imports.py keeps some, half and all of the imports of 1,500 modules.
- Which modules are named in each group of cycles, and that the cuts are few.
- The printed text. Drawn tests hold each step against a slow model: it has the first line that makes it, and lists every other that keeps it alive. test/large_project.py holds its chains of both kinds, and its cuts, against a generated project of 3,000 modules, and then makes the cuts.
- The examples on this page, which test/readme.py runs as they're shown.
