# layers

Checks a Python project's imports against its declared layers, and suggests a few imports to remove to break each cycle. It's written in Stet, and calls Python's `ast` module to find the imports. Your code is parsed, and never run.

Build it with `stet build`, which needs Python 3.11 or later and a C compiler. That writes tmp/main, and tmp/main.foreign, which has to stay beside it. It knows the syntax of the Python that it was built with.

    tmp/main SOURCE RULES [--count-type-hints]

SOURCE is a top-level package, or the folder that holds your top-level packages and modules. RULES is a file like demo/layers.txt:

    # The highest layer comes first.
    layer screens: shop.screens
    layer storage: shop.storage

    allow shop.storage.export -> shop.screens.theme
    allow shop.storage.backup -> shop.screens.theme

- `layer` lists modules or whole packages, with commas between them. A module may depend on its own layer and those below it, but not on one above it, even through modules that are in no layer.
- `allow` excuses one module's direct import of another. Both names are exact. It doesn't excuse a cycle.
- Imports under `if TYPE_CHECKING:` don't count, unless you pass `--count-type-hints`. The chains that they make are listed apart.

It exits with 0 if all is well, 1 if it found problems, and 2 if it couldn't check everything. `tmp/main demo/shop demo/layers.txt` prints:

    Forbidden: shop.storage.orders (storage) depends on shop.screens.theme (screens)
      demo/shop/storage/orders.py:3: imports shop.money
      demo/shop/money.py:1: imports shop.screens.theme

    Cycles among 2 modules: shop.storage.customers, shop.storage.orders
      demo/shop/storage/customers.py:5: remove the import of shop.storage.orders, which leads back here:
        demo/shop/storage/orders.py:4: imports shop.storage.customers

    Exceptions that match no import
      demo/layers.txt:6: allow shop.storage.backup -> shop.screens.theme

    Through type hints, not counted: shop.storage.orders (storage) depends on shop.screens.receipt (screens)
      demo/shop/storage/orders.py:7: imports shop.screens.receipt for type hints

    Checked 7 modules (2 in no layer) and 7 imports: 3 problems.

## What's proved
These hold for the findings, given the imports that were found and each module's layer.
- Each forbidden chain leads step by step from a lower layer to a higher one, by imports that count and aren't excused. No chain of such imports between its ends is shorter.
- If there's any such chain at all, at least one is found. One is found for each pair of modules that's joined upward directly, or through modules in no layer.
- Every cycle of imports that count includes a suggested cut, so removing those leaves none. Each cut is a real import, and its way back is a shortest one.
- An exception excuses exactly the imports from its first module to its second. It's found to match nothing exactly when there's no such import.
- The verdict is a pass exactly when there's no recorded error, forbidden chain, cut or unmatched rule.

That each cut lies on a cycle is checked on every run.

## What's only tested
- Finding files and imports, recording errors, resolving names, recognizing type hints, reading the rules and giving each module its layer.
- That no suggested cut could be left out. They aren't always the fewest possible.
- The separate list of chains through type hints, layer members that match nothing, the grouping of cycles, and the printed report. test/large_project.py holds the report against a generated project of 3,000 modules, and then makes the cuts.
