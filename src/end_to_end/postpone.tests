// `postpone` lines.
import server/scenarios { run_command, write_file }
import /src/main { Files, empty_shop, printed, shop_layers, with_project }

test "postponed imports are listed, and don't fail the check" with scenarios {
  more_rules = """
    postpone shop.storage.orders -> shop.storage.customers
    postpone shop.money -> shop.screens.theme
    """

  files: Files = [
    ("shop/money.py", "from shop.screens import theme\n"),
    (
      "shop/storage/orders.py",
      "import shop.money\nfrom . import customers\ndef total():\n    from .customers import discount\n",
    ),
    ("shop/storage/customers.py", "from . import orders\n"),
  ]

  with_project(shop_layers + more_rules, empty_shop + files, () => {
    expect run_command("shop layers.txt") == printed(0, """
      Postponed, not counted
        shop/storage/orders.py:2: imports shop.storage.customers (also line 4)
        shop/money.py:1: imports shop.screens.theme

      Checked 7 modules (2 in no layer) and 5 imports: 0 problems, 2 postponed.
      """)
  })
}

test "a chain or a cycle that uses no postponed import still fails" with scenarios {
  more_rules = """
    postpone shop.storage.orders -> shop.screens.theme
    postpone shop.storage.orders -> shop.storage.customers
    """

  files: Files = [
    ("shop/money.py", "import shop.screens.theme\n"),
    (
      "shop/storage/orders.py",
      "import shop.screens.theme\nimport shop.money\nimport shop.storage.customers\nfrom .stock import count\nfrom .stock import reserve\n",
    ),
    ("shop/storage/stock.py", "import shop.storage.orders\n"),
    ("shop/storage/customers.py", "import shop.storage.orders\n"),
  ]

  with_project(shop_layers + more_rules, empty_shop + files, () => {
    expect run_command("shop layers.txt") == printed(1, """
      Postponed, not counted
        shop/storage/orders.py:1: imports shop.screens.theme
        shop/storage/orders.py:3: imports shop.storage.customers

      Forbidden: shop.storage.orders (storage) depends on shop.screens.theme (screens)
        shop/storage/orders.py:2: imports shop.money
        shop/money.py:1: imports shop.screens.theme

      Cycles among 2 modules: shop.storage.orders, shop.storage.stock
        shop/storage/stock.py:1: remove the import of shop.storage.orders, which leads back here:
          shop/storage/orders.py:4: imports shop.storage.stock (also line 5)

      Checked 8 modules (2 in no layer) and 8 imports: 2 problems, 2 postponed.
      """)
  })
}

test "postponements are judged from the top down, and a needless one is a problem" with scenarios {
  more_rules = """
    postpone shop.storage.orders -> shop.storage.customers
    postpone shop.storage.customers -> shop.storage.orders
    postpone shop.storage.backup -> shop.screens.theme
    postpone shop.storage.export -> shop.screens.theme
    postpone shop.screens.cart -> shop.storage.orders
    allow shop.storage.backup -> shop.screens.cart
    """

  files: Files = [
    ("shop/screens/cart.py", "import shop.storage.orders\n"),
    (
      "shop/storage/export.py",
      "from typing import TYPE_CHECKING\nif TYPE_CHECKING:\n    import shop.screens.theme\n",
    ),
    ("shop/storage/orders.py", "import shop.storage.customers\n"),
    ("shop/storage/customers.py", "import shop.storage.orders\n"),
  ]

  with_project(shop_layers + more_rules, empty_shop + files, () => {
    expect run_command("shop layers.txt") == printed(1, """
      Postponed, not counted
        shop/storage/customers.py:1: imports shop.storage.orders

      Exceptions that match no import
        layers.txt:8: allow shop.storage.backup -> shop.screens.cart

      Postponements that aren't needed
        layers.txt:3: postpone shop.storage.orders -> shop.storage.customers
        layers.txt:5: postpone shop.storage.backup -> shop.screens.theme
        layers.txt:6: postpone shop.storage.export -> shop.screens.theme
        layers.txt:7: postpone shop.screens.cart -> shop.storage.orders

      Checked 8 modules (1 in no layer) and 4 imports: 5 problems, 1 postponed.
      """)
  })
}

test "a postponement may be needed for a load, but for an allowed import only by a cycle"
    with scenarios {
  more_rules = """
    allow shop.storage.export -> shop.screens.cart
    allow shop.storage.export -> shop.screens.theme
    postpone shop.storage.export -> shop.screens.cart
    postpone shop.storage.export -> shop.screens.theme
    postpone shop.storage.orders -> shop.util.text
    """

  files: Files = [
    ("shop/screens/cart.py", "import shop.storage.export\n"),
    ("shop/storage/export.py", "import shop.screens.cart\nimport shop.screens.theme\n"),
    ("shop/storage/orders.py", "from shop.util.text import slug\n"),
    ("shop/util/__init__.py", "import shop.screens.theme\n"),
    ("shop/util/text.py", ""),
  ]

  with_project(shop_layers + more_rules, empty_shop + files, () => {
    expect run_command("shop layers.txt") == printed(1, """
      Postponed, not counted
        shop/storage/export.py:1: imports shop.screens.cart
        shop/storage/orders.py:1: imports shop.util.text

      Postponements that aren't needed
        layers.txt:6: postpone shop.storage.export -> shop.screens.theme

      Checked 9 modules (3 in no layer) and 5 imports: 1 problem, 2 postponed.
      """)
  })
}

test "no postponement is called needless while the check is incomplete" with scenarios {
  more_rules = """
    postpone shop.storage.export -> shop.screens.theme
    postpone shop.storage.orders -> shop.money
    postpone shop.storage.orders -> shop.screens.theme
    """

  files: Files = [
    ("shop/storage/orders.py", "import shop.screens.theme\nimport shop.money\n"),
    ("shop/money.py", ""),
    ("shop/storage/export.py", "from .... import theme\n"),
  ]

  with_project(shop_layers + more_rules, empty_shop + files, () => {
    expect run_command("shop layers.txt") == printed(2, """
      Postponed, not counted
        shop/storage/orders.py:2: imports shop.money
        shop/storage/orders.py:1: imports shop.screens.theme

      Errors
        shop/storage/export.py:1: relative import beyond the top-level package

      Checked 7 modules (2 in no layer) and 2 imports: 0 problems, 2 postponed.
      The check is incomplete, because of 1 error.
      """)
  })
}

test "a postponed type hint is only needed, and only listed, if those count" with scenarios {
  files: Files = [
    ("shop/storage/a.py", "if TYPE_CHECKING: import shop.screens\nimport shop.screens"),
    ("shop/storage/b.py", "if TYPE_CHECKING: import shop.screens"),
  ]

  more_rules = "postpone shop.storage.a -> shop.screens\npostpone shop.storage.b -> shop.screens"
  with_project(shop_layers + more_rules, empty_shop + files, () => {
    expect run_command("shop layers.txt --count-type-hints") == printed(0, """
      Postponed, not counted
        shop/storage/a.py:1: imports shop.screens for type hints (also line 2)
        shop/storage/b.py:1: imports shop.screens for type hints

      Checked 6 modules (1 in no layer) and 3 imports: 0 problems, 2 postponed.
      """)

    write_file("shop/broken.py", "import")
    expect run_command("shop layers.txt").stdout.starts_with(
      "Postponed, not counted\n  shop/storage/a.py:2: imports shop.screens\n\nErrors\n"
    )
  })
}
