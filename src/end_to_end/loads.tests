// Chains through the packages that an import loads on its way.
import server/scenarios { run_command, write_file }
import /src/main { printed, shop_layers, shop_with_util, with_project }

test "a chain is followed through a package that an import loads" with scenarios {
  with_project(shop_layers, shop_with_util, () => {
    write_file("shop/storage/orders.py", "from shop.util.text import slug\n")
    expect run_command("shop layers.txt") == printed(1, """
      Forbidden: shop.storage.orders (storage) depends on shop.screens.theme (screens)
        shop/storage/orders.py:1: imports shop.util.text, which loads shop.util
        shop/util/__init__.py:1: imports shop.screens.theme

      Checked 7 modules (3 in no layer) and 2 imports: 1 problem.
      """)
  })
}

test "a load is one step however far out it is, and the first line that makes it is shown"
    with scenarios {
  with_project(shop_layers, shop_with_util, () => {
    write_file("shop/util/deep/__init__.py", "")
    write_file("shop/util/deep/dates.py", "")
    write_file("shop/money.py", "import shop.tax\n")
    write_file("shop/tax.py", "import shop.screens.theme\n")
    write_file(
      "shop/storage/orders.py",
      "import shop.money\nfrom ..util.deep import dates\nimport shop.util\n",
    )
    expect run_command("shop layers.txt") == printed(1, """
      Forbidden: shop.storage.orders (storage) depends on shop.screens.theme (screens)
        shop/storage/orders.py:2: imports shop.util.deep.dates, which loads shop.util (also line 3)
        shop/util/__init__.py:1: imports shop.screens.theme

      Checked 11 modules (7 in no layer) and 6 imports: 1 problem.
      """)
  })
}

test "a line that makes a step twice is listed once, and as an import if it is one" with scenarios {
  with_project(shop_layers, shop_with_util, () => {
    write_file("shop/storage/orders.py", "from shop.util import text, slug\n".repeat(2))
    expect run_command("shop layers.txt").stdout
      .contains("orders.py:1: imports shop.util (also line 2)\n")
  })
}

test "an exception excuses what its import loads, and never matches a load alone" with scenarios {
  more_rules = """
    allow shop.storage.orders -> shop.util.text
    allow shop.storage.users -> shop.util.text
    allow shop.storage.orders -> shop.util
    """

  with_project(shop_layers + more_rules, shop_with_util, () => {
    write_file("shop/util/dates.py", "")
    write_file("shop/storage/orders.py", "import shop.util.text\nimport shop.util.dates\n")
    write_file("shop/storage/users.py", "import shop.util.text\n")
    expect run_command("shop layers.txt") == printed(1, """
      Forbidden: shop.storage.orders (storage) depends on shop.screens.theme (screens)
        shop/storage/orders.py:2: imports shop.util.dates, which loads shop.util
        shop/util/__init__.py:1: imports shop.screens.theme

      Exceptions that match no import
        layers.txt:5: allow shop.storage.orders -> shop.util

      Checked 9 modules (4 in no layer) and 4 imports: 2 problems.
      """)
  })
}

test "a type hint's load is a type hint" with scenarios {
  with_project(shop_layers, shop_with_util, () => {
    write_file(
      "shop/storage/orders.py",
      """
        from typing import TYPE_CHECKING
        if TYPE_CHECKING:
            from shop.util.text import Slug
        """,
    )

    expect run_command("shop layers.txt --count-type-hints").exit_code == 1
    expect run_command("shop layers.txt") == printed(0, """
      Through type hints, not counted: shop.storage.orders (storage) depends on shop.screens.theme (screens)
        shop/storage/orders.py:3: imports shop.util.text for type hints, which loads shop.util
        shop/util/__init__.py:1: imports shop.screens.theme

      Checked 7 modules (3 in no layer) and 2 imports: 0 problems.
      """)
  })
}

test "the importer's own packages and those in a layer aren't loaded, and a load makes no cycle"
    with scenarios {
  with_project("{shop_layers}layer basics: shop.screens.sizes\n", shop_with_util, () => {
    write_file("shop/__init__.py", "from .screens import theme\n")
    write_file("shop/screens/__init__.py", "from . import theme\n")
    write_file("shop/screens/sizes.py", "")
    write_file("shop/util/__init__.py", "import shop.storage.orders\n")
    write_file("shop/storage/orders.py", "import shop.util.text\nimport shop.screens.sizes\n")
    expect run_command("shop layers.txt")
      == printed(0, "Checked 8 modules (3 in no layer) and 5 imports: 0 problems.")
  })
}

test "a cycle's way back lists an excused line, but not one that only loads" with scenarios {
  with_project("allow shop.money -> shop.util", shop_with_util, () => {
    write_file("shop/util/__init__.py", "import shop.money")
    write_file("shop/money.py", "import shop.util.text\nimport shop.util\nimport shop.util")
    expect run_command("shop layers.txt").stdout
      .contains("money.py:2: imports shop.util (also line 3)\n")
  })
}
