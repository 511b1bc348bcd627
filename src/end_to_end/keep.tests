// `keep` lines.
import server/scenarios { run_command, write_file }
import /src/main { Files, empty_shop, printed, refused, shop_layers, shop_with_util, with_project }

// Left to itself, the tool would cut the package's export, since that's one statement and not two.
const exported_cart: Files = [
  ("shop/__init__.py", "VERSION = 1\nfrom .cart import Cart\n"),
  ("shop/cart.py", "import shop\nfrom shop import VERSION\n"),
]

test "two statements are cut in place of one that's kept" with scenarios {
  with_project("keep shop -> shop.cart\n", exported_cart, () => {
    expect run_command("shop layers.txt") == printed(1, """
      Cycles among 2 modules: shop, shop.cart
        shop/cart.py:1: remove the import of shop, which leads back here:
          shop/__init__.py:2: imports shop.cart
        shop/cart.py:2: remove the import of shop, which leads back here:
          shop/__init__.py:2: imports shop.cart

      Checked 2 modules (2 in no layer) and 3 imports: 2 problems.
      """)
  })
}

test "a keep line covers each statement, and kept imports may be the whole way back"
    with scenarios {
  rules = """
    keep shop -> shop.storage
    keep shop.storage->shop.storage.orders  # public
    keep shop.storage -> shop.storage.stock
    """

  files: Files = [
    ("shop/__init__.py", "from . import storage\n"),
    (
      "shop/storage/__init__.py",
      "from .orders import find\nfrom .orders import save\nfrom .stock import count\n",
    ),
    ("shop/storage/orders.py", "import shop\n"),
    ("shop/storage/stock.py", "import shop\n"),
  ]

  with_project(rules, files, () => {
    expect run_command("shop layers.txt") == printed(1, """
      Cycles among 4 modules: shop, shop.storage, shop.storage.orders, shop.storage.stock
        shop/storage/orders.py:1: remove the import of shop, which leads back here:
          shop/__init__.py:1: imports shop.storage
          shop/storage/__init__.py:1: imports shop.storage.orders (also line 2)
        shop/storage/stock.py:1: remove the import of shop, which leads back here:
          shop/__init__.py:1: imports shop.storage
          shop/storage/__init__.py:3: imports shop.storage.stock

      Checked 4 modules (4 in no layer) and 6 imports: 2 problems.
      """)
  })
}

test "a type hint that counts can be kept" with scenarios {
  files: Files = [
    ("shop/__init__.py", ""),
    (
      "shop/orders.py",
      "from typing import TYPE_CHECKING\nif TYPE_CHECKING:\n    from .cart import Cart\n",
    ),
    ("shop/cart.py", "from .orders import find\nfrom .orders import save\n"),
  ]

  with_project("keep shop.orders -> shop.cart\n", files, () => {
    expect run_command("shop layers.txt --count-type-hints") == printed(1, """
      Cycles among 2 modules: shop.cart, shop.orders
        shop/cart.py:1: remove the import of shop.orders, which leads back here:
          shop/orders.py:3: imports shop.cart for type hints
        shop/cart.py:2: remove the import of shop.orders, which leads back here:
          shop/orders.py:3: imports shop.cart for type hints

      Checked 3 modules (3 in no layer) and 3 imports: 2 problems.
      """)
  })
}

test "keeping an import excuses no forbidden chain" with scenarios {
  files: Files = [
    ("shop/__init__.py", ""),
    ("shop/screens/__init__.py", ""),
    ("shop/storage/__init__.py", ""),
    ("shop/storage/orders.py", "import shop.screens.cart\n"),
    (
      "shop/screens/cart.py",
      "from shop.storage.orders import find\nfrom shop.storage.orders import save\n",
    ),
  ]

  with_project("{shop_layers}keep shop.storage.orders -> shop.screens.cart\n", files, () => {
    expect run_command("shop layers.txt") == printed(1, """
      Forbidden: shop.storage.orders (storage) depends on shop.screens.cart (screens)
        shop/storage/orders.py:1: imports shop.screens.cart

      Cycles among 2 modules: shop.screens.cart, shop.storage.orders
        shop/screens/cart.py:1: remove the import of shop.storage.orders, which leads back here:
          shop/storage/orders.py:1: imports shop.screens.cart
        shop/screens/cart.py:2: remove the import of shop.storage.orders, which leads back here:
          shop/storage/orders.py:1: imports shop.screens.cart

      Checked 5 modules (1 in no layer) and 3 imports: 3 problems.
      """)
  })
}

test "a kept import may be postponed" with scenarios {
  with_project("keep shop -> shop.cart\npostpone shop -> shop.cart\n", exported_cart, () => {
    expect run_command("shop layers.txt") == printed(0, """
      Postponed, not counted
        shop/__init__.py:2: imports shop.cart

      Checked 2 modules (2 in no layer) and 3 imports: 0 problems, 1 postponed.
      """)
  })
}

test "a keep line is only a problem if it matches no import" with scenarios {
  rules = """
    layer screens: shop.screens, shop.cli
    layer storage: shop.storage
    keep shop.storage.orders -> shop.money
    keep shop.screens.cart -> shop.storage.orders
    keep shop.screens -> shop.storage
    keep shop.screens.cart -> shop.money
    postpone shop.screens.cart -> shop.storage.orders
    allow shop.storage.backup -> shop.screens.cart
    """

  files: Files = [
    ("shop/__init__.py", ""),
    ("shop/screens/__init__.py", ""),
    ("shop/storage/__init__.py", ""),
    ("shop/money.py", ""),
    ("shop/storage/orders.py", ""),
    (
      "shop/screens/cart.py",
      "from typing import TYPE_CHECKING\nif TYPE_CHECKING:\n    import shop.money\nimport shop.storage.orders\n",
    ),
  ]

  with_project(rules, files, () => {
    expect run_command("shop layers.txt") == printed(1, """
      Exceptions that match no import
        layers.txt:8: allow shop.storage.backup -> shop.screens.cart

      Postponements that aren't needed
        layers.txt:7: postpone shop.screens.cart -> shop.storage.orders

      Kept imports that don't exist
        layers.txt:3: keep shop.storage.orders -> shop.money
        layers.txt:5: keep shop.screens -> shop.storage

      Layer members that match no module
        layers.txt:1: shop.cli

      Checked 6 modules (2 in no layer) and 2 imports: 5 problems.
      """)
  })
}

test "a keep line never matches a load alone, and is reported in an incomplete check too"
    with scenarios {
  with_project("keep shop.money -> shop.util", shop_with_util, () => {
    write_file("shop/money.py", "import shop.util.text")
    listed = "Kept imports that don't exist\n  layers.txt:1: keep shop.money -> shop.util\n\n"
    expect run_command("shop layers.txt")
      == printed(1, "{listed}Checked 7 modules (7 in no layer) and 2 imports: 1 problem.")

    write_file("shop/broken.py", "import")
    expect run_command("shop layers.txt").stdout.starts_with("{listed}Errors\n")
  })
}

test "a keep line can't have a wildcard" with scenarios {
  with_project("keep shop -> shop.cart\nkeep shop -> shop.*\n", exported_cart, () => {
    expect run_command("shop layers.txt")
      == refused("layers.txt:2: expected a module's full name, but found 'shop.*'")
  })
}

test "--postpone-all heeds keep in a cycle, but not in a forbidden chain" with scenarios {
  files: Files = [
    ("shop/__init__.py", "VERSION = 1\nfrom .cart import Cart\n"),
    ("shop/cart.py", "import shop\nfrom shop import VERSION\n"),
    ("shop/money.py", "import shop.screens.theme\n"),
    ("shop/storage/orders.py", "import shop.money\n"),
  ]

  more_rules = "keep shop -> shop.cart\nkeep shop.money -> shop.screens.theme\n"
  with_project(shop_layers + more_rules, empty_shop + files, () => {
    expect run_command("shop layers.txt --postpone-all") == printed(0, """

      postpone shop.cart -> shop
      postpone shop.money -> shop.screens.theme
      """)
  })
}

test "a cycle of kept imports fails the check, until --postpone-all's line is added"
    with scenarios {
  rules = "keep shop.cart -> shop\nkeep shop -> shop.cart"
  with_project(rules, exported_cart, () => {
    expect run_command("shop layers.txt") == printed(1, """
      Cycles among 2 modules: shop, shop.cart
        shop/__init__.py:2: remove the import of shop.cart, which leads back here:
          shop/cart.py:1: imports shop (also line 2)

      Kept imports that are cut anyway, since a whole cycle is kept
        layers.txt:2: keep shop -> shop.cart

      Checked 2 modules (2 in no layer) and 3 imports: 1 problem.
      """)

    added = run_command("shop layers.txt --postpone-all")
    expect added == printed(0, "\npostpone shop -> shop.cart")
    write_file("layers.txt", rules + added.stdout)
    expect run_command("shop layers.txt").exit_code == 0
  })
}

test "of two kept imports on a cycle, the one with fewer statements is cut" with scenarios {
  files: Files = [
    ("shop/__init__.py", ""),
    ("shop/cart.py", "from .tax import rate\nfrom .tax import total\n"),
    ("shop/tax.py", "from . import cart\n"),
  ]

  with_project("keep shop.cart -> shop.tax\nkeep shop.tax -> shop.cart\n", files, () => {
    expect run_command("shop layers.txt") == printed(1, """
      Cycles among 2 modules: shop.cart, shop.tax
        shop/tax.py:1: remove the import of shop.cart, which leads back here:
          shop/cart.py:1: imports shop.tax (also line 2)

      Kept imports that are cut anyway, since a whole cycle is kept
        layers.txt:2: keep shop.tax -> shop.cart

      Checked 3 modules (3 in no layer) and 3 imports: 1 problem.
      """)
  })
}
