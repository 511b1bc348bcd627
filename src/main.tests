// These tests run the real main, and the real Python, on a simulated machine.
import server/scenarios { CommandResult, read_file, run_command, write_file }

const two_layers = "layer screens: ui\nlayer storage: db\n"
const shop_layers = "layer screens: shop.screens\nlayer storage: shop.storage\n"

// Each file's path and text.
type Files = List<(Text, Text)>

const ui_and_db: Files = [("src/ui.py", ""), ("src/db/rows.py", "")]

const empty_shop: Files = [
  ("shop/__init__.py", ""),
  ("shop/screens/__init__.py", ""),
  ("shop/screens/theme.py", ""),
  ("shop/storage/__init__.py", ""),
]

// The rules go in layers.txt. If two files have the same path, the later one is kept.
fn with_project(rules: Str, files: Files, scene: fn()) {
  scenarios.run(main, autostart: false, () => {
    write_file("layers.txt", rules)
    for (file, text) in files { write_file(file, text) }
    scene()
  })
}

fn printed(exit_code: u8, report: Str) -> CommandResult {
  CommandResult { exit_code, stdout: "{report}\n" }
}

fn refused(message: Str) -> CommandResult {
  CommandResult { exit_code: 2, stderr: "layers: {message}\n" }
}

test "a project that keeps its rules passes" with scenarios {
  with_project(two_layers, ui_and_db, () => {
    write_file("src/ui.py", "import os, db.rows")
    expect run_command("src layers.txt")
      == printed(0, "Checked 2 modules (0 in no layer) and 1 import: 0 problems.")
  })
}

test "chains and cuts are shown with their files and lines" with scenarios {
  with_project(two_layers, ui_and_db, () => {
    write_file("src/db/rows.py", "import util\nimport util")
    write_file("src/util.py", "def f():\n  import ui\nimport ui")
    write_file("src/ui.py", "from db import rows")
    expect run_command("./src/ layers.txt") == printed(1, """
      Forbidden: db.rows (storage) depends on ui (screens)
        src/db/rows.py:1: imports util (also line 2)
        src/util.py:2: imports ui (also line 3)

      Cycles among 3 modules: db.rows, ui, util
        src/ui.py:1: remove the import of db.rows, which leads back here:
          src/db/rows.py:1: imports util (also line 2)
          src/util.py:2: imports ui (also line 3)

      Checked 3 modules (1 in no layer) and 5 imports: 2 problems.
      """)
  })
}

test "a chain that has no new import is counted, but not written out" with scenarios {
  with_project("layer screens: cli, ui\nlayer storage: db", ui_and_db, () => {
    write_file("src/cli.py", "")
    write_file("src/util.py", "import cli, ui")
    write_file("src/db/keys.py", "import util")
    write_file("src/db/rows.py", "import util")
    expect run_command("src layers.txt") == printed(1, """
      Forbidden: db.keys (storage) depends on cli (screens)
        src/db/keys.py:1: imports util
        src/util.py:1: imports cli

      Forbidden: db.keys (storage) depends on ui (screens)
        src/db/keys.py:1: imports util
        src/util.py:1: imports ui

      Forbidden: db.rows (storage) depends on cli (screens)
        src/db/rows.py:1: imports util
        src/util.py:1: imports cli

      Forbidden: 1 more chain, made only of the imports above

      Checked 5 modules (1 in no layer) and 4 imports: 4 problems.
      """)
  })
}

test "a type hint only fails the check on request" with scenarios {
  with_project(two_layers, ui_and_db, () => {
    write_file("src/db/rows.py", "if TYPE_CHECKING: import ui")
    expect run_command("src layers.txt --count-type-hints").exit_code == 1
    expect run_command("src layers.txt") == printed(0, """
      Through type hints, not counted: db.rows (storage) depends on ui (screens)
        src/db/rows.py:1: imports ui for type hints

      Checked 2 modules (0 in no layer) and 1 import: 0 problems.
      """)
  })
}

test "a type hint that repeats an import is shown if it counts" with scenarios {
  with_project(two_layers, ui_and_db, () => {
    write_file("src/db/rows.py", "if TYPE_CHECKING: import ui\nimport ui")
    expect run_command("src layers.txt").stdout.contains("rows.py:2: imports ui\n")
    expect run_command("src layers.txt --count-type-hints").stdout
      .contains("rows.py:1: imports ui for type hints (also line 2)\n")
  })
}

test "rules that match nothing fail the check" with scenarios {
  with_project("{two_layers}layer base: utill\nallow db.rows -> ui", ui_and_db, () => {
    expect run_command("src layers.txt") == printed(1, """
      Exceptions that match no import
        layers.txt:4: allow db.rows -> ui

      Layer members that match no module
        layers.txt:3: utill

      Checked 2 modules (0 in no layer) and 0 imports: 2 problems.
      """)
  })
}

test "a file that can't be parsed makes the check incomplete, and its name can't forge a line"
    with scenarios {
  with_project(two_layers, ui_and_db, () => {
    write_file("src/a\nb.py", "import")
    write_file("src/ui.old.py", "")
    expect run_command("src layers.txt") == printed(2, """
      Skipped
        src/ui.old.py: a dot in its path keeps it from being imported

      Errors
        src/a\u{fffd}b.py:1: invalid syntax

      Checked 3 modules (1 in no layer) and 0 imports: 0 problems.
      The check is incomplete, because of 1 error.
      """)
  })
}

test "an error outranks the problems that were found, which are still shown" with scenarios {
  with_project(two_layers, ui_and_db, () => {
    write_file("src/db/rows.py", "import ui")
    expect run_command("src layers.txt").exit_code == 1

    write_file("src/ui.py", each("import", "from . import db"))
    result = run_command("src layers.txt")
    expect result.exit_code == 2 and result.stdout.starts_with("Forbidden: db.rows")
  })
}

test "operands that can't be used are refused" with scenarios {
  with_project(two_layers, ui_and_db, () => {
    write_file("docs/bad", "\nscreens: ui")
    expect run_command("src nope") == refused("nope: no such file or folder")
    expect run_command("nope layers.txt") == refused("nope: no such file or folder")
    expect run_command("docs layers.txt") == refused("docs: there are no Python modules here")
    expect run_command("src docs/bad")
      == refused("docs/bad:2: a rule begins with 'layer', 'allow', 'postpone' or 'keep'")
    expect run_command("src").exit_code == 2
  })
}

test "a module with no .py file is in its layer like any other" with scenarios {
  with_project("layer screens: app.ui\nlayer storage: db", ui_and_db, () => {
    write_file("src/app/ui/theme.py", "")
    write_file("src/app/ui/_fast.pyx", "")
    write_file("src/db/rows.py", "from app.ui._fast import draw\nfrom app import ui")
    expect run_command("src layers.txt") == printed(1, """
      Forbidden: db.rows (storage) depends on app.ui._fast (screens)
        src/db/rows.py:1: imports app.ui._fast

      Forbidden: db.rows (storage) depends on app.ui (screens)
        src/db/rows.py:2: imports app.ui

      Checked 3 modules (1 in no layer) and 2 imports: 2 problems.
      """)
  })
}

test "an exception names a module with no .py file, and not its package" with scenarios {
  with_project(two_layers, ui_and_db, () => {
    write_file("src/ui/__init__.py", "")
    write_file("src/db/rows.py", "from ui.messages_pb2 import Row")
    write_file("layers.txt", "{two_layers}allow db.rows -> ui.messages_pb2")
    expect run_command("src layers.txt").exit_code == 0

    write_file("layers.txt", "{two_layers}allow db.rows -> ui")
    expect run_command("src layers.txt").exit_code == 1
  })
}

test "importing an extension from its own package makes no cycle" with scenarios {
  with_project(two_layers, ui_and_db, () => {
    write_file("src/db/__init__.py", "from . import rows")
    write_file("src/db/rows.py", "from . import _fast")
    write_file("src/db/_fast.cpython-311-x86_64-linux-gnu.so", "")
    expect run_command("src layers.txt")
      == printed(0, "Checked 3 modules (0 in no layer) and 2 imports: 0 problems.")
  })
}

test "a star imports the modules that the package's __all__ lists" with scenarios {
  with_project(two_layers, ui_and_db, () => {
    write_file("src/db/rows.py", "from util import *")
    write_file("src/util/__init__.py", "__all__ = ['tables']")
    write_file("src/util/tables.py", "import ui")
    expect run_command("src layers.txt") == printed(1, """
      Forbidden: db.rows (storage) depends on ui (screens)
        src/db/rows.py:1: imports util.tables
        src/util/tables.py:1: imports ui

      Checked 4 modules (2 in no layer) and 3 imports: 1 problem.
      """)
  })
}

test "a project that imports itself through the source folder's name doesn't pass" with scenarios {
  with_project(two_layers, ui_and_db, () => {
    write_file("src/db/rows.py", "import os\nfrom src import ui")
    expect run_command("src layers.txt") == printed(2, """
      Errors
        src/db/rows.py:2: src is imported as a package, so SOURCE may be the wrong folder

      Checked 2 modules (0 in no layer) and 0 imports: 0 problems.
      The check is incomplete, because of 1 error.
      """)
  })
}

test "a doubled slash doesn't make a relative path absolute" with scenarios {
  with_project(two_layers, ui_and_db, () => {
    write_file("src/db/rows.py", "import ui")
    expect run_command(".//src layers.txt").stdout.contains("\n  src/db/rows.py:1: imports ui\n")
  })
}

// The package shop.util is in no layer, and imports a screen.
const shop_with_util: Files = empty_shop
  + [("shop/util/__init__.py", "from shop.screens import theme\n"), ("shop/util/text.py", "")]

test "a chain is followed through a package that an import loads" with scenarios {
  with_project(shop_layers, shop_with_util, () => {
    write_file("shop/storage/orders.py", "from shop.util.text import slug\n")
    expect run_command("shop layers.txt") == printed(1, """
      Forbidden: shop.storage.orders (storage) depends on shop.screens.theme (screens)
        shop/storage/orders.py:1: imports shop.util.text, which loads shop.util
        shop/util/__init__.py:1: imports shop.screens.theme

      Checked 7 modules (3 in no layer) and 2 imports: 1 problem.
      """)
  })
}

test "a load is one step however far out it is, and the first line that makes it is shown"
    with scenarios {
  with_project(shop_layers, shop_with_util, () => {
    write_file("shop/util/deep/__init__.py", "")
    write_file("shop/util/deep/dates.py", "")
    write_file("shop/money.py", "import shop.tax\n")
    write_file("shop/tax.py", "import shop.screens.theme\n")
    write_file(
      "shop/storage/orders.py",
      "import shop.money\nfrom ..util.deep import dates\nimport shop.util\n",
    )
    expect run_command("shop layers.txt") == printed(1, """
      Forbidden: shop.storage.orders (storage) depends on shop.screens.theme (screens)
        shop/storage/orders.py:2: imports shop.util.deep.dates, which loads shop.util (also line 3)
        shop/util/__init__.py:1: imports shop.screens.theme

      Checked 11 modules (7 in no layer) and 6 imports: 1 problem.
      """)
  })
}

test "a line that makes a step twice is listed once, and as an import if it is one" with scenarios {
  with_project(shop_layers, shop_with_util, () => {
    write_file("shop/storage/orders.py", "from shop.util import text, slug\n".repeat(2))
    expect run_command("shop layers.txt").stdout
      .contains("orders.py:1: imports shop.util (also line 2)\n")
  })
}

test "an exception excuses what its import loads, and never matches a load alone" with scenarios {
  more_rules = """
    allow shop.storage.orders -> shop.util.text
    allow shop.storage.users -> shop.util.text
    allow shop.storage.orders -> shop.util
    """

  with_project(shop_layers + more_rules, shop_with_util, () => {
    write_file("shop/util/dates.py", "")
    write_file("shop/storage/orders.py", "import shop.util.text\nimport shop.util.dates\n")
    write_file("shop/storage/users.py", "import shop.util.text\n")
    expect run_command("shop layers.txt") == printed(1, """
      Forbidden: shop.storage.orders (storage) depends on shop.screens.theme (screens)
        shop/storage/orders.py:2: imports shop.util.dates, which loads shop.util
        shop/util/__init__.py:1: imports shop.screens.theme

      Exceptions that match no import
        layers.txt:5: allow shop.storage.orders -> shop.util

      Checked 9 modules (4 in no layer) and 4 imports: 2 problems.
      """)
  })
}

test "a type hint's load is a type hint" with scenarios {
  with_project(shop_layers, shop_with_util, () => {
    write_file(
      "shop/storage/orders.py",
      """
        from typing import TYPE_CHECKING
        if TYPE_CHECKING:
            from shop.util.text import Slug
        """,
    )

    expect run_command("shop layers.txt --count-type-hints").exit_code == 1
    expect run_command("shop layers.txt") == printed(0, """
      Through type hints, not counted: shop.storage.orders (storage) depends on shop.screens.theme (screens)
        shop/storage/orders.py:3: imports shop.util.text for type hints, which loads shop.util
        shop/util/__init__.py:1: imports shop.screens.theme

      Checked 7 modules (3 in no layer) and 2 imports: 0 problems.
      """)
  })
}

test "the importer's own packages and those in a layer aren't loaded, and a load makes no cycle"
    with scenarios {
  with_project("{shop_layers}layer basics: shop.screens.sizes\n", shop_with_util, () => {
    write_file("shop/__init__.py", "from .screens import theme\n")
    write_file("shop/screens/__init__.py", "from . import theme\n")
    write_file("shop/screens/sizes.py", "")
    write_file("shop/util/__init__.py", "import shop.storage.orders\n")
    write_file("shop/storage/orders.py", "import shop.util.text\nimport shop.screens.sizes\n")
    expect run_command("shop layers.txt")
      == printed(0, "Checked 8 modules (3 in no layer) and 5 imports: 0 problems.")
  })
}

test "a cycle's way back lists an excused line, but not one that only loads" with scenarios {
  with_project("allow shop.money -> shop.util", shop_with_util, () => {
    write_file("shop/util/__init__.py", "import shop.money")
    write_file("shop/money.py", "import shop.util.text\nimport shop.util\nimport shop.util")
    expect run_command("shop layers.txt").stdout
      .contains("money.py:2: imports shop.util (also line 3)\n")
  })
}

test "a project doesn't pass unchecked from above src, or if src has a stray __init__.py"
    with scenarios {
  files: Files = [
    ("src/shop/__init__.py", ""),
    ("src/shop/a.py", "import shop.b\n"),
    ("src/shop/b.py", "from . import a\n"),
  ]

  with_project("", files, () => {
    expect run_command(". layers.txt") == printed(2, """
      Errors
        src/shop/a.py:1: shop is imported as a package, so SOURCE may be the wrong folder

      Checked 3 modules (3 in no layer) and 1 import: 0 problems.
      The check is incomplete, because of 1 error.
      """)

    write_file("src/__init__.py", "")
    expect run_command("src layers.txt") == printed(2, """
      Errors
        src/shop/a.py:1: shop is imported as a package, so SOURCE may be the wrong folder

      Checked 4 modules (4 in no layer) and 1 import: 0 problems.
      The check is incomplete, because of 1 error.
      """)
  })
}

test "a package in src may share its name with a library that it uses" with scenarios {
  files: Files = [
    ("src/__init__.py", ""),
    ("src/email/__init__.py", ""),
    ("src/email/utils.py", ""),
  ]

  with_project("", files, () => {
    write_file(
      "src/email/send.py",
      """
        from email.message import Message
        from email.mime.text import MIMEText
        from email.utils import formataddr
        from src.email import utils
        """,
    )

    expect run_command(". layers.txt")
      == printed(0, "Checked 4 modules (4 in no layer) and 1 import: 0 problems.")
  })
}

test "postponed imports are listed, and don't fail the check" with scenarios {
  more_rules = """
    postpone shop.storage.orders -> shop.storage.customers
    postpone shop.money -> shop.screens.theme
    """

  files: Files = [
    ("shop/money.py", "from shop.screens import theme\n"),
    (
      "shop/storage/orders.py",
      "import shop.money\nfrom . import customers\ndef total():\n    from .customers import discount\n",
    ),
    ("shop/storage/customers.py", "from . import orders\n"),
  ]

  with_project(shop_layers + more_rules, empty_shop + files, () => {
    expect run_command("shop layers.txt") == printed(0, """
      Postponed, not counted
        shop/storage/orders.py:2: imports shop.storage.customers (also line 4)
        shop/money.py:1: imports shop.screens.theme

      Checked 7 modules (2 in no layer) and 5 imports: 0 problems, 2 postponed.
      """)
  })
}

test "a chain or a cycle that uses no postponed import still fails" with scenarios {
  more_rules = """
    postpone shop.storage.orders -> shop.screens.theme
    postpone shop.storage.orders -> shop.storage.customers
    """

  files: Files = [
    ("shop/money.py", "import shop.screens.theme\n"),
    (
      "shop/storage/orders.py",
      "import shop.screens.theme\nimport shop.money\nimport shop.storage.customers\nfrom .stock import count\nfrom .stock import reserve\n",
    ),
    ("shop/storage/stock.py", "import shop.storage.orders\n"),
    ("shop/storage/customers.py", "import shop.storage.orders\n"),
  ]

  with_project(shop_layers + more_rules, empty_shop + files, () => {
    expect run_command("shop layers.txt") == printed(1, """
      Postponed, not counted
        shop/storage/orders.py:1: imports shop.screens.theme
        shop/storage/orders.py:3: imports shop.storage.customers

      Forbidden: shop.storage.orders (storage) depends on shop.screens.theme (screens)
        shop/storage/orders.py:2: imports shop.money
        shop/money.py:1: imports shop.screens.theme

      Cycles among 2 modules: shop.storage.orders, shop.storage.stock
        shop/storage/stock.py:1: remove the import of shop.storage.orders, which leads back here:
          shop/storage/orders.py:4: imports shop.storage.stock (also line 5)

      Checked 8 modules (2 in no layer) and 8 imports: 2 problems, 2 postponed.
      """)
  })
}

test "postponements are judged from the top down, and a needless one is a problem" with scenarios {
  more_rules = """
    postpone shop.storage.orders -> shop.storage.customers
    postpone shop.storage.customers -> shop.storage.orders
    postpone shop.storage.backup -> shop.screens.theme
    postpone shop.storage.export -> shop.screens.theme
    postpone shop.screens.cart -> shop.storage.orders
    allow shop.storage.backup -> shop.screens.cart
    """

  files: Files = [
    ("shop/screens/cart.py", "import shop.storage.orders\n"),
    (
      "shop/storage/export.py",
      "from typing import TYPE_CHECKING\nif TYPE_CHECKING:\n    import shop.screens.theme\n",
    ),
    ("shop/storage/orders.py", "import shop.storage.customers\n"),
    ("shop/storage/customers.py", "import shop.storage.orders\n"),
  ]

  with_project(shop_layers + more_rules, empty_shop + files, () => {
    expect run_command("shop layers.txt") == printed(1, """
      Postponed, not counted
        shop/storage/customers.py:1: imports shop.storage.orders

      Exceptions that match no import
        layers.txt:8: allow shop.storage.backup -> shop.screens.cart

      Postponements that aren't needed
        layers.txt:3: postpone shop.storage.orders -> shop.storage.customers
        layers.txt:5: postpone shop.storage.backup -> shop.screens.theme
        layers.txt:6: postpone shop.storage.export -> shop.screens.theme
        layers.txt:7: postpone shop.screens.cart -> shop.storage.orders

      Checked 8 modules (1 in no layer) and 4 imports: 5 problems, 1 postponed.
      """)
  })
}

test "a postponement may be needed for a load, but for an allowed import only by a cycle"
    with scenarios {
  more_rules = """
    allow shop.storage.export -> shop.screens.cart
    allow shop.storage.export -> shop.screens.theme
    postpone shop.storage.export -> shop.screens.cart
    postpone shop.storage.export -> shop.screens.theme
    postpone shop.storage.orders -> shop.util.text
    """

  files: Files = [
    ("shop/screens/cart.py", "import shop.storage.export\n"),
    ("shop/storage/export.py", "import shop.screens.cart\nimport shop.screens.theme\n"),
    ("shop/storage/orders.py", "from shop.util.text import slug\n"),
    ("shop/util/__init__.py", "import shop.screens.theme\n"),
    ("shop/util/text.py", ""),
  ]

  with_project(shop_layers + more_rules, empty_shop + files, () => {
    expect run_command("shop layers.txt") == printed(1, """
      Postponed, not counted
        shop/storage/export.py:1: imports shop.screens.cart
        shop/storage/orders.py:1: imports shop.util.text

      Postponements that aren't needed
        layers.txt:6: postpone shop.storage.export -> shop.screens.theme

      Checked 9 modules (3 in no layer) and 5 imports: 1 problem, 2 postponed.
      """)
  })
}

test "no postponement is called needless while the check is incomplete" with scenarios {
  more_rules = """
    postpone shop.storage.export -> shop.screens.theme
    postpone shop.storage.orders -> shop.money
    postpone shop.storage.orders -> shop.screens.theme
    """

  files: Files = [
    ("shop/storage/orders.py", "import shop.screens.theme\nimport shop.money\n"),
    ("shop/money.py", ""),
    ("shop/storage/export.py", "from .... import theme\n"),
  ]

  with_project(shop_layers + more_rules, empty_shop + files, () => {
    expect run_command("shop layers.txt") == printed(2, """
      Postponed, not counted
        shop/storage/orders.py:2: imports shop.money
        shop/storage/orders.py:1: imports shop.screens.theme

      Errors
        shop/storage/export.py:1: relative import beyond the top-level package

      Checked 7 modules (2 in no layer) and 2 imports: 0 problems, 2 postponed.
      The check is incomplete, because of 1 error.
      """)
  })
}

test "a postponed type hint is only needed, and only listed, if those count" with scenarios {
  files: Files = [
    ("shop/storage/a.py", "if TYPE_CHECKING: import shop.screens\nimport shop.screens"),
    ("shop/storage/b.py", "if TYPE_CHECKING: import shop.screens"),
  ]

  more_rules = "postpone shop.storage.a -> shop.screens\npostpone shop.storage.b -> shop.screens"
  with_project(shop_layers + more_rules, empty_shop + files, () => {
    expect run_command("shop layers.txt --count-type-hints") == printed(0, """
      Postponed, not counted
        shop/storage/a.py:1: imports shop.screens for type hints (also line 2)
        shop/storage/b.py:1: imports shop.screens for type hints

      Checked 6 modules (1 in no layer) and 3 imports: 0 problems, 2 postponed.
      """)

    write_file("shop/broken.py", "import")
    expect run_command("shop layers.txt").stdout.starts_with(
      "Postponed, not counted\n  shop/storage/a.py:2: imports shop.screens\n\nErrors\n"
    )
  })
}

test "--postpone-all prints the lines to add, and then there's no more to add" with scenarios {
  more_rules = """
    allow shop.storage.export -> shop.screens.theme
    postpone shop.storage.backup -> shop.screens.theme
    """

  files: Files = [
    ("shop/money.py", "import shop.screens.theme\n"),
    ("shop/screens/cart.py", "import shop.storage.stock\n"),
    ("shop/storage/stock.py", "import shop.screens.cart\nfrom shop.screens.cart import refresh\n"),
    ("shop/storage/backup.py", "import shop.screens.theme\n"),
    ("shop/storage/export.py", "import shop.screens.theme\n"),
    (
      "shop/storage/hints.py",
      "from typing import TYPE_CHECKING\nif TYPE_CHECKING:\n    import shop.screens.theme\n",
    ),
    (
      "shop/storage/orders.py",
      "import shop.money\nfrom .customers import find\nfrom .customers import discount\n",
    ),
    ("shop/storage/customers.py", "import shop.money\nimport shop.storage.orders\n"),
  ]

  with_project(shop_layers + more_rules, empty_shop + files, () => {
    expect run_command("shop layers.txt --postpone-all") == printed(0, """

      postpone shop.money -> shop.screens.theme
      postpone shop.storage.customers -> shop.storage.orders
      postpone shop.storage.stock -> shop.screens.cart
      """)

    rules = read_file("layers.txt") else panic("it was written")
    write_file("layers.txt", rules + run_command("shop layers.txt --postpone-all").stdout)
    expect run_command("shop layers.txt").stdout.ends_with(": 0 problems, 4 postponed.\n")
    expect run_command("shop layers.txt --postpone-all") == CommandResult { exit_code: 0 }
  })
}

test "--postpone-all leaves out a chain's last import if a cut breaks the chain too"
    with scenarios {
  files: Files = [
    (
      "shop/money.py",
      "import shop.screens.theme\nfrom shop.storage.orders import find\nfrom shop.storage.orders import save\n",
    ),
    ("shop/storage/orders.py", "import shop.money\n"),
    (
      "shop/storage/export.py",
      "from typing import TYPE_CHECKING\nif TYPE_CHECKING:\n    import shop.screens.theme\n",
    ),
  ]

  with_project(shop_layers, empty_shop + files, () => {
    expect run_command("shop layers.txt --postpone-all --count-type-hints") == printed(0, """

      postpone shop.storage.export -> shop.screens.theme
      postpone shop.storage.orders -> shop.money
      """)
  })
}

test "--postpone-all prints nothing while the check is incomplete" with scenarios {
  more_rules = """
    postpone shop.storage.export -> shop.screens.theme
    postpone shop.storage.orders -> shop.money
    """

  files: Files = [
    ("shop/storage/orders.py", "import shop.screens.theme\nimport shop.money\n"),
    ("shop/money.py", ""),
    ("shop/storage/export.py", "from .... import theme\n"),
  ]

  with_project(shop_layers + more_rules, empty_shop + files, () => {
    why = """
      Errors
        shop/storage/export.py:1: relative import beyond the top-level package

      The check is incomplete, because of 1 error.
      """

    expect run_command("shop layers.txt --postpone-all")
      == CommandResult { exit_code: 2, stderr: "{why}\n" }
  })
}

test "--postpone-all prints nothing if it needs a name that can't be written" with scenarios {
  with_project(shop_layers, empty_shop + [("shop/storage/a.py", "import shop.screens")], () => {
    file = "shop/storage/{each("b copy", "b#2", "b,c", "b\nc", "b\u{1b}c", "b ")}.py"
    write_file(file, "")
    expect run_command("shop layers.txt --postpone-all")
      == printed(0, "\npostpone shop.storage.a -> shop.screens")

    write_file(file, "import shop.screens")
    result = run_command("shop layers.txt --postpone-all")
    expect result.exit_code == 2 and result.stdout == ""
    expect result.stderr.starts_with("layers: the name 'shop.storage.b")
    expect result.stderr.ends_with("' can't be written in layers.txt\n")
  })
}

test "--postpone-all sorts by the bytes of one name and then of the other" with scenarios {
  files: Files = [
    ("shop/storage/é.py", "import shop.screens"),
    ("shop/storage/a-.py", "import shop.screens"),
    ("shop/storage/a.py", "import shop.screens.theme, shop.screens"),
    ("shop/storage/Z.py", "import shop.screens.theme"),
  ]

  with_project(shop_layers, empty_shop + files, () => {
    expect run_command("shop layers.txt --postpone-all") == printed(0, """

      postpone shop.storage.Z -> shop.screens.theme
      postpone shop.storage.a -> shop.screens
      postpone shop.storage.a -> shop.screens.theme
      postpone shop.storage.a- -> shop.screens
      postpone shop.storage.é -> shop.screens
      """)
  })
}

// Left to itself, the tool would cut the package's export, since that's one statement and not two.
const exported_cart: Files = [
  ("shop/__init__.py", "VERSION = 1\nfrom .cart import Cart\n"),
  ("shop/cart.py", "import shop\nfrom shop import VERSION\n"),
]

test "a keep line is only a problem if it matches no import" with scenarios {
  rules = """
    layer screens: shop.screens, shop.cli
    layer storage: shop.storage
    keep shop.storage.orders -> shop.money
    keep shop.screens.cart -> shop.storage.orders
    keep shop.screens -> shop.storage
    keep shop.screens.cart -> shop.money
    postpone shop.screens.cart -> shop.storage.orders
    allow shop.storage.backup -> shop.screens.cart
    """

  files: Files = [
    ("shop/__init__.py", ""),
    ("shop/screens/__init__.py", ""),
    ("shop/storage/__init__.py", ""),
    ("shop/money.py", ""),
    ("shop/storage/orders.py", ""),
    (
      "shop/screens/cart.py",
      "from typing import TYPE_CHECKING\nif TYPE_CHECKING:\n    import shop.money\nimport shop.storage.orders\n",
    ),
  ]

  with_project(rules, files, () => {
    expect run_command("shop layers.txt") == printed(1, """
      Exceptions that match no import
        layers.txt:8: allow shop.storage.backup -> shop.screens.cart

      Postponements that aren't needed
        layers.txt:7: postpone shop.screens.cart -> shop.storage.orders

      Kept imports that don't exist
        layers.txt:3: keep shop.storage.orders -> shop.money
        layers.txt:5: keep shop.screens -> shop.storage

      Layer members that match no module
        layers.txt:1: shop.cli

      Checked 6 modules (2 in no layer) and 2 imports: 5 problems.
      """)
  })
}

test "a keep line never matches a load alone, and is reported in an incomplete check too"
    with scenarios {
  with_project("keep shop.money -> shop.util", shop_with_util, () => {
    write_file("shop/money.py", "import shop.util.text")
    listed = "Kept imports that don't exist\n  layers.txt:1: keep shop.money -> shop.util\n\n"
    expect run_command("shop layers.txt")
      == printed(1, "{listed}Checked 7 modules (7 in no layer) and 2 imports: 1 problem.")

    write_file("shop/broken.py", "import")
    expect run_command("shop layers.txt").stdout.starts_with("{listed}Errors\n")
  })
}

test "a kept import may be postponed" with scenarios {
  with_project("keep shop -> shop.cart\npostpone shop -> shop.cart\n", exported_cart, () => {
    expect run_command("shop layers.txt") == printed(0, """
      Postponed, not counted
        shop/__init__.py:2: imports shop.cart

      Checked 2 modules (2 in no layer) and 3 imports: 0 problems, 1 postponed.
      """)
  })
}

test "a keep line can't have a wildcard" with scenarios {
  with_project("keep shop -> shop.cart\nkeep shop -> shop.*\n", exported_cart, () => {
    expect run_command("shop layers.txt")
      == refused("layers.txt:2: expected a module's full name, but found 'shop.*'")
  })
}

test "two statements are cut in place of one that's kept" with scenarios {
  with_project("keep shop -> shop.cart\n", exported_cart, () => {
    expect run_command("shop layers.txt") == printed(1, """
      Cycles among 2 modules: shop, shop.cart
        shop/cart.py:1: remove the import of shop, which leads back here:
          shop/__init__.py:2: imports shop.cart
        shop/cart.py:2: remove the import of shop, which leads back here:
          shop/__init__.py:2: imports shop.cart

      Checked 2 modules (2 in no layer) and 3 imports: 2 problems.
      """)
  })
}

test "a keep line covers each statement, and kept imports may be the whole way back"
    with scenarios {
  rules = """
    keep shop -> shop.storage
    keep shop.storage->shop.storage.orders  # public
    keep shop.storage -> shop.storage.stock
    """

  files: Files = [
    ("shop/__init__.py", "from . import storage\n"),
    (
      "shop/storage/__init__.py",
      "from .orders import find\nfrom .orders import save\nfrom .stock import count\n",
    ),
    ("shop/storage/orders.py", "import shop\n"),
    ("shop/storage/stock.py", "import shop\n"),
  ]

  with_project(rules, files, () => {
    expect run_command("shop layers.txt") == printed(1, """
      Cycles among 4 modules: shop, shop.storage, shop.storage.orders, shop.storage.stock
        shop/storage/orders.py:1: remove the import of shop, which leads back here:
          shop/__init__.py:1: imports shop.storage
          shop/storage/__init__.py:1: imports shop.storage.orders (also line 2)
        shop/storage/stock.py:1: remove the import of shop, which leads back here:
          shop/__init__.py:1: imports shop.storage
          shop/storage/__init__.py:3: imports shop.storage.stock

      Checked 4 modules (4 in no layer) and 6 imports: 2 problems.
      """)
  })
}

test "keeping an import excuses no forbidden chain" with scenarios {
  files: Files = [
    ("shop/__init__.py", ""),
    ("shop/screens/__init__.py", ""),
    ("shop/storage/__init__.py", ""),
    ("shop/storage/orders.py", "import shop.screens.cart\n"),
    (
      "shop/screens/cart.py",
      "from shop.storage.orders import find\nfrom shop.storage.orders import save\n",
    ),
  ]

  with_project("{shop_layers}keep shop.storage.orders -> shop.screens.cart\n", files, () => {
    expect run_command("shop layers.txt") == printed(1, """
      Forbidden: shop.storage.orders (storage) depends on shop.screens.cart (screens)
        shop/storage/orders.py:1: imports shop.screens.cart

      Cycles among 2 modules: shop.screens.cart, shop.storage.orders
        shop/screens/cart.py:1: remove the import of shop.storage.orders, which leads back here:
          shop/storage/orders.py:1: imports shop.screens.cart
        shop/screens/cart.py:2: remove the import of shop.storage.orders, which leads back here:
          shop/storage/orders.py:1: imports shop.screens.cart

      Checked 5 modules (1 in no layer) and 3 imports: 3 problems.
      """)
  })
}

test "a type hint that counts can be kept" with scenarios {
  files: Files = [
    ("shop/__init__.py", ""),
    (
      "shop/orders.py",
      "from typing import TYPE_CHECKING\nif TYPE_CHECKING:\n    from .cart import Cart\n",
    ),
    ("shop/cart.py", "from .orders import find\nfrom .orders import save\n"),
  ]

  with_project("keep shop.orders -> shop.cart\n", files, () => {
    expect run_command("shop layers.txt --count-type-hints") == printed(1, """
      Cycles among 2 modules: shop.cart, shop.orders
        shop/cart.py:1: remove the import of shop.orders, which leads back here:
          shop/orders.py:3: imports shop.cart for type hints
        shop/cart.py:2: remove the import of shop.orders, which leads back here:
          shop/orders.py:3: imports shop.cart for type hints

      Checked 3 modules (3 in no layer) and 3 imports: 2 problems.
      """)
  })
}

test "--postpone-all heeds keep in a cycle, but not in a forbidden chain" with scenarios {
  files: Files = [
    ("shop/__init__.py", "VERSION = 1\nfrom .cart import Cart\n"),
    ("shop/cart.py", "import shop\nfrom shop import VERSION\n"),
    ("shop/money.py", "import shop.screens.theme\n"),
    ("shop/storage/orders.py", "import shop.money\n"),
  ]

  more_rules = "keep shop -> shop.cart\nkeep shop.money -> shop.screens.theme\n"
  with_project(shop_layers + more_rules, empty_shop + files, () => {
    expect run_command("shop layers.txt --postpone-all") == printed(0, """

      postpone shop.cart -> shop
      postpone shop.money -> shop.screens.theme
      """)
  })
}

test "a cycle of kept imports fails the check, until --postpone-all's line is added"
    with scenarios {
  rules = "keep shop.cart -> shop\nkeep shop -> shop.cart"
  with_project(rules, exported_cart, () => {
    expect run_command("shop layers.txt") == printed(1, """
      Cycles among 2 modules: shop, shop.cart
        shop/__init__.py:2: remove the import of shop.cart, which leads back here:
          shop/cart.py:1: imports shop (also line 2)

      Kept imports that are cut anyway, since a whole cycle is kept
        layers.txt:2: keep shop -> shop.cart

      Checked 2 modules (2 in no layer) and 3 imports: 1 problem.
      """)

    added = run_command("shop layers.txt --postpone-all")
    expect added == printed(0, "\npostpone shop -> shop.cart")
    write_file("layers.txt", rules + added.stdout)
    expect run_command("shop layers.txt").exit_code == 0
  })
}

test "layers that hold no code don't pass, as under a stray __init__.py" with scenarios {
  files: Files = [
    ("shop/__init__.py", ""),
    ("shop/shop/__init__.py", ""),
    ("shop/shop/screens/__init__.py", ""),
    ("shop/shop/screens/theme.py", "import shop.storage.db\n"),
    ("shop/shop/storage/__init__.py", ""),
    ("shop/shop/storage/db.py", "import shop.screens.theme\n"),
  ]

  with_project(shop_layers, files, () => {
    expect run_command("shop layers.txt") == printed(1, """
      Layer members that match no module
        layers.txt:1: shop.screens
        layers.txt:2: shop.storage

      Checked 6 modules (6 in no layer) and 2 imports: 2 problems.
      """)
  })
}

test "a member that's only imported matches in a layer that has code, and a stub is code"
    with scenarios {
  rules = """
    layer screens: shop.screens
    layer storage: shop.storage, shop.rows_pb2, shop.sql
    layer basics: shop._speed
    """

  files: Files = [
    ("shop/__init__.py", ""),
    ("shop/screens/notes.txt", ""),
    ("shop/old.py", "def show():\n    import shop.screens.theme\n"),
    ("shop/storage/__init__.py", ""),
    ("shop/storage/db.py", "import shop.rows_pb2\n"),
    ("shop/sql/schema.sql", ""),
    ("shop/_speed.pyi", ""),
  ]

  with_project(rules, files, () => {
    expect run_command("shop layers.txt") == printed(1, """
      Layer members that match no module
        layers.txt:1: shop.screens
        layers.txt:2: shop.sql

      Checked 4 modules (2 in no layer) and 2 imports: 2 problems.
      """)
  })
}

test "whatever imports it, a layer passes just if there's a module's file in it" with scenarios {
  code: List<Text> = [
    "ui.py", "ui.pyi", "ui.pyx", "ui.abi3.so", "ui/__init__.py", "ui/a/b.py", "ui/a/b.pyd",
  ]
  others: List<Text> = ["ui.txt", "ui/a.sql", "ui/a.old.py", "ui/.a.py", "ui.pyi/a.txt", "uix.py"]
  file = (code + others)[each(0..code.size + others.size)]
  files: Files = [
    ("shop/__init__.py", each("", "import shop.ui", "from .ui.a import b")),
    ("shop/{file}", ""),
  ]

  with_project("layer screens: shop.ui", files, () => {
    expect run_command("shop layers.txt").exit_code == if code.has(file) { 0 } else { 1 }
  })
}

test "a module that's yet to be generated can be imported from its package" with scenarios {
  rules = """
    layer screens: shop.screens, shop.ui_main, shop.forms
    layer storage: shop.storage
    allow shop.storage.db -> shop.forms
    """

  files: Files = [
    ("shop/storage/db.py", "from shop import ui_main\nfrom shop import forms\n"),
    ("shop/window.py", "from shop.ui_main import Window\nimport shop.forms.login\n"),
  ]

  with_project(rules, empty_shop + files, () => {
    expect run_command("shop layers.txt") == printed(1, """
      Forbidden: shop.storage.db (storage) depends on shop.ui_main (screens)
        shop/storage/db.py:1: imports shop.ui_main

      Checked 6 modules (2 in no layer) and 4 imports: 1 problem.
      """)
  })
}

test "importing such a module makes no cycle with its package" with scenarios {
  files: Files = [
    ("shop/__init__.py", "from ._version import v\nfrom .cart import Cart\n"),
    ("shop/cart.py", "from . import _version\n"),
  ]

  with_project("keep shop.cart -> shop._version\n", files, () => {
    expect run_command("shop layers.txt")
      == printed(0, "Checked 2 modules (2 in no layer) and 3 imports: 0 problems.")
  })
}

test "importing a folder of data makes no chain or cycle through its package" with scenarios {
  files: Files = [
    (
      "shop/__init__.py",
      "from .screens import theme\nfrom .storage import db\nfrom . import sql\n",
    ),
    ("shop/storage/db.py", "from shop import sql\n"),
    ("shop/sql/schema.sql", ""),
  ]

  with_project(shop_layers, empty_shop + files, () => {
    expect run_command("shop layers.txt")
      == printed(0, "Checked 5 modules (1 in no layer) and 4 imports: 0 problems.")
  })
}

test "a package may give the name of a folder of data another meaning" with scenarios {
  files: Files = [
    ("shop/__init__.py", "from .screens import theme\ntemplates = theme.load()\n"),
    ("shop/storage/db.py", "from shop import sql\nfrom shop import templates\n"),
    ("shop/sql/schema.sql", ""),
    ("shop/templates/home.html", ""),
  ]

  with_project(shop_layers, empty_shop + files, () => {
    expect run_command("shop layers.txt") == printed(1, """
      Forbidden: shop.storage.db (storage) depends on shop.screens.theme (screens)
        shop/storage/db.py:2: imports shop
        shop/__init__.py:1: imports shop.screens.theme

      Checked 5 modules (1 in no layer) and 3 imports: 1 problem.
      """)
  })
}

test "a star imports names in a conditional, chained, sorted or inserted __all__" with scenarios {
  package = """
    import os
    __all__ = API = sorted(["money"])
    __all__ += ["screens"] if os.name == "posix" else ["plain"]
    __all__.insert(0, "tax")
    """

  files: Files = [
    ("shop/__init__.py", package),
    ("shop/storage/db.py", "from shop import *\n"),
    ("shop/money.py", ""),
    ("shop/plain.py", ""),
    ("shop/tax.py", ""),
  ]

  with_project(shop_layers, empty_shop + files, () => {
    expect run_command("shop layers.txt") == printed(1, """
      Forbidden: shop.storage.db (storage) depends on shop.screens (screens)
        shop/storage/db.py:1: imports shop.screens

      Checked 8 modules (4 in no layer) and 5 imports: 1 problem.
      """)
  })
}

test "a star doesn't import a name in a condition, or in a class's __all__" with scenarios {
  package = """
    import os
    class Menu:
        __all__ = ["screens"]
    __all__ = [] if os.environ.get("MODE") == "screens" else ["Menu"]
    """

  files: Files = [("shop/__init__.py", package), ("shop/storage/db.py", "from shop import *\n")]
  with_project(shop_layers, empty_shop + files, () => {
    expect run_command("shop layers.txt")
      == printed(0, "Checked 5 modules (1 in no layer) and 1 import: 0 problems.")
  })
}
