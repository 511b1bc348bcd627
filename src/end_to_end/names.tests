// Which module a name means: those with no .py file, folders of data, and stars.
import server/scenarios { run_command, write_file }
import /src/main { Files, empty_shop, printed, shop_layers, two_layers, ui_and_db, with_project }

test "a module with no .py file is in its layer like any other" with scenarios {
  with_project("layer screens: app.ui\nlayer storage: db", ui_and_db, () => {
    write_file("src/app/ui/theme.py", "")
    write_file("src/app/ui/_fast.pyx", "")
    write_file("src/db/rows.py", "from app.ui._fast import draw\nfrom app import ui")
    expect run_command("src layers.txt") == printed(1, """
      Forbidden: db.rows (storage) depends on app.ui._fast (screens)
        src/db/rows.py:1: imports app.ui._fast

      Forbidden: db.rows (storage) depends on app.ui (screens)
        src/db/rows.py:2: imports app.ui

      Checked 3 modules (1 in no layer) and 2 imports: 2 problems.
      """)
  })
}

test "an exception names a module with no .py file, and not its package" with scenarios {
  with_project(two_layers, ui_and_db, () => {
    write_file("src/ui/__init__.py", "")
    write_file("src/db/rows.py", "from ui.messages_pb2 import Row")
    write_file("layers.txt", "{two_layers}allow db.rows -> ui.messages_pb2")
    expect run_command("src layers.txt").exit_code == 0

    write_file("layers.txt", "{two_layers}allow db.rows -> ui")
    expect run_command("src layers.txt").exit_code == 1
  })
}

test "importing an extension from its own package makes no cycle" with scenarios {
  with_project(two_layers, ui_and_db, () => {
    write_file("src/db/__init__.py", "from . import rows")
    write_file("src/db/rows.py", "from . import _fast")
    write_file("src/db/_fast.cpython-311-x86_64-linux-gnu.so", "")
    expect run_command("src layers.txt")
      == printed(0, "Checked 3 modules (0 in no layer) and 2 imports: 0 problems.")
  })
}

test "a module that's yet to be generated can be imported from its package" with scenarios {
  rules = """
    layer screens: shop.screens, shop.ui_main, shop.forms
    layer storage: shop.storage
    allow shop.storage.db -> shop.forms
    """

  files: Files = [
    ("shop/storage/db.py", "from shop import ui_main\nfrom shop import forms\n"),
    ("shop/window.py", "from shop.ui_main import Window\nimport shop.forms.login\n"),
  ]

  with_project(rules, empty_shop + files, () => {
    expect run_command("shop layers.txt") == printed(1, """
      Forbidden: shop.storage.db (storage) depends on shop.ui_main (screens)
        shop/storage/db.py:1: imports shop.ui_main

      Checked 6 modules (2 in no layer) and 4 imports: 1 problem.
      """)
  })
}

test "importing a module that's yet to be generated makes no cycle with its package"
    with scenarios {
  files: Files = [
    ("shop/__init__.py", "from ._version import v\nfrom .cart import Cart\n"),
    ("shop/cart.py", "from . import _version\n"),
  ]

  with_project("keep shop.cart -> shop._version\n", files, () => {
    expect run_command("shop layers.txt")
      == printed(0, "Checked 2 modules (2 in no layer) and 3 imports: 0 problems.")
  })
}

test "importing a folder of data makes no chain or cycle through its package" with scenarios {
  files: Files = [
    (
      "shop/__init__.py",
      "from .screens import theme\nfrom .storage import db\nfrom . import sql\n",
    ),
    ("shop/storage/db.py", "from shop import sql\n"),
    ("shop/sql/schema.sql", ""),
  ]

  with_project(shop_layers, empty_shop + files, () => {
    expect run_command("shop layers.txt")
      == printed(0, "Checked 5 modules (1 in no layer) and 4 imports: 0 problems.")
  })
}

test "a package may give the name of a folder of data another meaning" with scenarios {
  files: Files = [
    ("shop/__init__.py", "from .screens import theme\ntemplates = theme.load()\n"),
    ("shop/storage/db.py", "from shop import sql\nfrom shop import templates\n"),
    ("shop/sql/schema.sql", ""),
    ("shop/templates/home.html", ""),
  ]

  with_project(shop_layers, empty_shop + files, () => {
    expect run_command("shop layers.txt") == printed(1, """
      Forbidden: shop.storage.db (storage) depends on shop.screens.theme (screens)
        shop/storage/db.py:2: imports shop
        shop/__init__.py:1: imports shop.screens.theme

      Checked 5 modules (1 in no layer) and 3 imports: 1 problem.
      """)
  })
}

test "a star imports the modules that the package's __all__ lists" with scenarios {
  with_project(two_layers, ui_and_db, () => {
    write_file("src/db/rows.py", "from util import *")
    write_file("src/util/__init__.py", "__all__ = ['tables']")
    write_file("src/util/tables.py", "import ui")
    expect run_command("src layers.txt") == printed(1, """
      Forbidden: db.rows (storage) depends on ui (screens)
        src/db/rows.py:1: imports util.tables
        src/util/tables.py:1: imports ui

      Checked 4 modules (2 in no layer) and 3 imports: 1 problem.
      """)
  })
}

test "a star imports names in a conditional, chained, sorted or inserted __all__" with scenarios {
  package = """
    import os
    __all__ = API = sorted(["money"])
    __all__ += ["screens"] if os.name == "posix" else ["plain"]
    __all__.insert(0, "tax")
    """

  files: Files = [
    ("shop/__init__.py", package),
    ("shop/storage/db.py", "from shop import *\n"),
    ("shop/money.py", ""),
    ("shop/plain.py", ""),
    ("shop/tax.py", ""),
  ]

  with_project(shop_layers, empty_shop + files, () => {
    expect run_command("shop layers.txt") == printed(1, """
      Forbidden: shop.storage.db (storage) depends on shop.screens (screens)
        shop/storage/db.py:1: imports shop.screens

      Checked 8 modules (4 in no layer) and 5 imports: 1 problem.
      """)
  })
}

test "a star doesn't import a name in a condition, or in a class's __all__" with scenarios {
  package = """
    import os
    class Menu:
        __all__ = ["screens"]
    __all__ = [] if os.environ.get("MODE") == "screens" else ["Menu"]
    """

  files: Files = [("shop/__init__.py", package), ("shop/storage/db.py", "from shop import *\n")]
  with_project(shop_layers, empty_shop + files, () => {
    expect run_command("shop layers.txt")
      == printed(0, "Checked 5 modules (1 in no layer) and 1 import: 0 problems.")
  })
}

test "a folder of data that any import makes a module of is one, whatever its package says"
    with scenarios {
  files: Files = [
    ("shop/__init__.py", "from .screens import theme\nsql = theme.load()\n"),
    ("shop/storage/db.py", "from shop import sql\n"),
    ("shop/migrate.py", "import shop.sql\n"),
    ("shop/sql/schema.sql", ""),
  ]

  with_project(shop_layers, empty_shop + files, () => {
    expect run_command("shop layers.txt")
      == printed(0, "Checked 6 modules (2 in no layer) and 3 imports: 0 problems.")
  })
}

test "a star doesn't import a name in a branch that needs TYPE_CHECKING" with scenarios {
  package = """
    from typing import TYPE_CHECKING
    __all__ = ["screens"] if TYPE_CHECKING else ["money"]
    """

  files: Files = [
    ("shop/__init__.py", package),
    ("shop/storage/db.py", "from shop import *\n"),
    ("shop/money.py", ""),
  ]

  with_project(shop_layers, empty_shop + files, () => {
    expect run_command("shop layers.txt")
      == printed(0, "Checked 6 modules (2 in no layer) and 2 imports: 0 problems.")
  })
}

test "a parameter hides only TYPE_CHECKING, and a comprehension's variable only a folder of data"
    with scenarios {
  package = """
    from .screens import theme
    def load(sql): pass
    pages = [templates for templates in theme.PAGES]
    """

  rows = """
    from typing import TYPE_CHECKING as TC
    flags = [TC for TC in (0, 1)]
    if TC:
        import shop.screens
    def show(TC):
        if TC:
            import shop.screens.theme
    """

  files: Files = [
    ("shop/__init__.py", package),
    ("shop/sql/schema.sql", ""),
    ("shop/templates/home.html", ""),
    ("shop/storage/db.py", "from shop import sql\nfrom shop import templates\n"),
    ("shop/storage/rows.py", rows),
  ]

  with_project(shop_layers, empty_shop + files, () => {
    expect run_command("shop layers.txt") == printed(1, """
      Forbidden: shop.storage.db (storage) depends on shop.screens.theme (screens)
        shop/storage/db.py:2: imports shop
        shop/__init__.py:1: imports shop.screens.theme

      Forbidden: shop.storage.rows (storage) depends on shop.screens.theme (screens)
        shop/storage/rows.py:7: imports shop.screens.theme

      Through type hints, not counted: shop.storage.rows (storage) depends on shop.screens (screens)
        shop/storage/rows.py:4: imports shop.screens for type hints

      Checked 6 modules (1 in no layer) and 5 imports: 2 problems.
      """)
  })
}

test "a module beside a virtual environment is followed, but a name inside it is an error"
    with scenarios {
  files: Files = [
    ("shop/util/pyvenv.cfg", ""),
    ("shop/util/x.py", ""),
    ("shop/util.py", "import shop.screens.theme\n"),
    ("shop/storage/db.py", "import shop.util\nimport shop.util.x\n"),
    ("shop/storage/db.old.py", "import shop.screens\n"),
  ]

  with_project(shop_layers, empty_shop + files, () => {
    expect run_command("shop layers.txt") == printed(2, """
      Forbidden: shop.storage.db (storage) depends on shop.screens.theme (screens)
        shop/storage/db.py:1: imports shop.util
        shop/util.py:1: imports shop.screens.theme

      Skipped
        shop/storage/db.old.py: a dot in its path keeps it from being imported

      Errors
        shop/storage/db.py:2: shop.util is a folder that isn't read

      Checked 6 modules (2 in no layer) and 2 imports: 1 problem.
      The check is incomplete, because of 1 error.
      """)
  })
}
