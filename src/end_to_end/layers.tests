// Forbidden chains, type hints, and layers or exceptions that match nothing.
import server/scenarios { run_command, write_file }
import /src/main { Files, empty_shop, printed, shop_layers, two_layers, ui_and_db, with_project }

test "chains and cuts are shown with their files and lines" with scenarios {
  with_project(two_layers, ui_and_db, () => {
    write_file("src/db/rows.py", "import util\nimport util")
    write_file("src/util.py", "def f():\n  import ui\nimport ui")
    write_file("src/ui.py", "from db import rows")
    expect run_command("./src/ layers.txt") == printed(1, """
      Forbidden: db.rows (storage) depends on ui (screens)
        src/db/rows.py:1: imports util (also line 2)
        src/util.py:2: imports ui (also line 3)

      Cycles among 3 modules: db.rows, ui, util
        src/ui.py:1: remove the import of db.rows, which leads back here:
          src/db/rows.py:1: imports util (also line 2)
          src/util.py:2: imports ui (also line 3)

      Checked 3 modules (1 in no layer) and 5 imports: 2 problems.
      """)
  })
}

test "a chain that has no new import is counted, but not written out" with scenarios {
  with_project("layer screens: cli, ui\nlayer storage: db", ui_and_db, () => {
    write_file("src/cli.py", "")
    write_file("src/util.py", "import cli, ui")
    write_file("src/db/keys.py", "import util")
    write_file("src/db/rows.py", "import util")
    expect run_command("src layers.txt") == printed(1, """
      Forbidden: db.keys (storage) depends on cli (screens)
        src/db/keys.py:1: imports util
        src/util.py:1: imports cli

      Forbidden: db.keys (storage) depends on ui (screens)
        src/db/keys.py:1: imports util
        src/util.py:1: imports ui

      Forbidden: db.rows (storage) depends on cli (screens)
        src/db/rows.py:1: imports util
        src/util.py:1: imports cli

      Forbidden: 1 more chain, made only of the imports above

      Checked 5 modules (1 in no layer) and 4 imports: 4 problems.
      """)
  })
}

test "chains are folded in a package too, where one statement imports two screens" with scenarios {
  files: Files = [
    ("shop/screens/cart.py", ""),
    ("shop/money.py", "from .screens import cart, theme\n"),
    ("shop/storage/db.py", "import shop.money\n"),
    ("shop/storage/rows.py", "import shop.money\n"),
  ]

  with_project(shop_layers, empty_shop + files, () => {
    expect run_command("shop layers.txt") == printed(1, """
      Forbidden: shop.storage.db (storage) depends on shop.screens.cart (screens)
        shop/storage/db.py:1: imports shop.money
        shop/money.py:1: imports shop.screens.cart

      Forbidden: shop.storage.db (storage) depends on shop.screens.theme (screens)
        shop/storage/db.py:1: imports shop.money
        shop/money.py:1: imports shop.screens.theme

      Forbidden: shop.storage.rows (storage) depends on shop.screens.cart (screens)
        shop/storage/rows.py:1: imports shop.money
        shop/money.py:1: imports shop.screens.cart

      Forbidden: 1 more chain, made only of the imports above

      Checked 8 modules (2 in no layer) and 4 imports: 4 problems.
      """)
  })
}

test "a closer member moves a module to its layer, and an early return marks a type hint"
    with scenarios {
  db = """
    import typing
    from shop.screens import sizes, _fast
    def hints():
        if not typing.TYPE_CHECKING:
            return
        from shop.screens import theme
    """

  files: Files = [
    ("shop/screens/sizes.py", ""),
    ("shop/screens/_fast.abi3.so", ""),
    ("shop/storage/db.py", db),
  ]

  with_project("{shop_layers}layer basics: shop.screens.sizes\n", empty_shop + files, () => {
    expect run_command("shop layers.txt") == printed(1, """
      Forbidden: shop.storage.db (storage) depends on shop.screens._fast (screens)
        shop/storage/db.py:2: imports shop.screens._fast

      Through type hints, not counted: shop.storage.db (storage) depends on shop.screens.theme (screens)
        shop/storage/db.py:6: imports shop.screens.theme for type hints

      Checked 6 modules (1 in no layer) and 3 imports: 1 problem.
      """)
  })
}

test "a type hint only fails the check on request" with scenarios {
  with_project(two_layers, ui_and_db, () => {
    write_file("src/db/rows.py", "if TYPE_CHECKING: import ui")
    expect run_command("src layers.txt --count-type-hints").exit_code == 1
    expect run_command("src layers.txt") == printed(0, """
      Through type hints, not counted: db.rows (storage) depends on ui (screens)
        src/db/rows.py:1: imports ui for type hints

      Checked 2 modules (0 in no layer) and 1 import: 0 problems.
      """)
  })
}

test "a type hint that repeats an import is shown if it counts" with scenarios {
  with_project(two_layers, ui_and_db, () => {
    write_file("src/db/rows.py", "if TYPE_CHECKING: import ui\nimport ui")
    expect run_command("src layers.txt").stdout.contains("rows.py:2: imports ui\n")
    expect run_command("src layers.txt --count-type-hints").stdout
      .contains("rows.py:1: imports ui for type hints (also line 2)\n")
  })
}

test "rules that match nothing fail the check" with scenarios {
  with_project("{two_layers}layer base: utill\nallow db.rows -> ui", ui_and_db, () => {
    expect run_command("src layers.txt") == printed(1, """
      Exceptions that match no import
        layers.txt:4: allow db.rows -> ui

      Layer members that match no module
        layers.txt:3: utill

      Checked 2 modules (0 in no layer) and 0 imports: 2 problems.
      """)
  })
}

test "layers that hold no code don't pass, as under a stray __init__.py" with scenarios {
  files: Files = [
    ("shop/__init__.py", ""),
    ("shop/shop/__init__.py", ""),
    ("shop/shop/screens/__init__.py", ""),
    ("shop/shop/screens/theme.py", "import shop.storage.db\n"),
    ("shop/shop/storage/__init__.py", ""),
    ("shop/shop/storage/db.py", "import shop.screens.theme\n"),
  ]

  with_project(shop_layers, files, () => {
    expect run_command("shop layers.txt") == printed(1, """
      Layer members that match no module
        layers.txt:1: shop.screens
        layers.txt:2: shop.storage

      Checked 6 modules (6 in no layer) and 2 imports: 2 problems.
      """)
  })
}

test "a member that's only imported matches in a layer that has code, and a stub is code"
    with scenarios {
  rules = """
    layer screens: shop.screens
    layer storage: shop.storage, shop.rows_pb2, shop.sql
    layer basics: shop._speed
    """

  files: Files = [
    ("shop/__init__.py", ""),
    ("shop/screens/notes.txt", ""),
    ("shop/old.py", "def show():\n    import shop.screens.theme\n"),
    ("shop/storage/__init__.py", ""),
    ("shop/storage/db.py", "import shop.rows_pb2\n"),
    ("shop/sql/schema.sql", ""),
    ("shop/_speed.pyi", ""),
  ]

  with_project(rules, files, () => {
    expect run_command("shop layers.txt") == printed(1, """
      Layer members that match no module
        layers.txt:1: shop.screens
        layers.txt:2: shop.sql

      Checked 4 modules (2 in no layer) and 2 imports: 2 problems.
      """)
  })
}

test "whatever imports it, a layer passes just if there's a module's file in it" with scenarios {
  code: List<Text> = [
    "ui.py", "ui.pyi", "ui.pyx", "ui.abi3.so", "ui/__init__.py", "ui/a/b.py", "ui/a/b.pyd",
  ]
  others: List<Text> = ["ui.txt", "ui/a.sql", "ui/a.old.py", "ui/.a.py", "ui.pyi/a.txt", "uix.py"]
  file = (code + others)[each(0..code.size + others.size)]
  files: Files = [
    ("shop/__init__.py", each("", "import shop.ui", "from .ui.a import b")),
    ("shop/{file}", ""),
  ]

  with_project("layer screens: shop.ui", files, () => {
    expect run_command("shop layers.txt").exit_code == if code.has(file) { 0 } else { 1 }
  })
}
