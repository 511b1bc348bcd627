// The lines that --postpone-all prints.
import server/scenarios { CommandResult, read_file, run_command, write_file }
import /src/main { Files, empty_shop, printed, refused, shop_layers, with_project }

test "--postpone-all prints the lines to add, and then there's no more to add" with scenarios {
  more_rules = """
    allow shop.storage.export -> shop.screens.theme
    postpone shop.storage.backup -> shop.screens.theme
    """

  files: Files = [
    ("shop/money.py", "import shop.screens.theme\n"),
    ("shop/screens/cart.py", "import shop.storage.stock\n"),
    ("shop/storage/stock.py", "import shop.screens.cart\nfrom shop.screens.cart import refresh\n"),
    ("shop/storage/backup.py", "import shop.screens.theme\n"),
    ("shop/storage/export.py", "import shop.screens.theme\n"),
    (
      "shop/storage/hints.py",
      "from typing import TYPE_CHECKING\nif TYPE_CHECKING:\n    import shop.screens.theme\n",
    ),
    (
      "shop/storage/orders.py",
      "import shop.money\nfrom .customers import find\nfrom .customers import discount\n",
    ),
    ("shop/storage/customers.py", "import shop.money\nimport shop.storage.orders\n"),
  ]

  with_project(shop_layers + more_rules, empty_shop + files, () => {
    expect run_command("shop layers.txt --postpone-all") == printed(0, """

      postpone shop.money -> shop.screens.theme
      postpone shop.storage.customers -> shop.storage.orders
      postpone shop.storage.stock -> shop.screens.cart
      """)

    rules = read_file("layers.txt") else panic("it was written")
    write_file("layers.txt", rules + run_command("shop layers.txt --postpone-all").stdout)
    expect run_command("shop layers.txt").stdout.ends_with(": 0 problems, 4 postponed.\n")
    expect run_command("shop layers.txt --postpone-all") == CommandResult { exit_code: 0 }
  })
}

test "--postpone-all leaves out a chain's last import if a cut breaks the chain too"
    with scenarios {
  files: Files = [
    (
      "shop/money.py",
      "import shop.screens.theme\nfrom shop.storage.orders import find\nfrom shop.storage.orders import save\n",
    ),
    ("shop/storage/orders.py", "import shop.money\n"),
    (
      "shop/storage/export.py",
      "from typing import TYPE_CHECKING\nif TYPE_CHECKING:\n    import shop.screens.theme\n",
    ),
  ]

  with_project(shop_layers, empty_shop + files, () => {
    expect run_command("shop layers.txt --postpone-all --count-type-hints") == printed(0, """

      postpone shop.storage.export -> shop.screens.theme
      postpone shop.storage.orders -> shop.money
      """)
  })
}

test "--postpone-all sorts by the bytes of one name and then of the other" with scenarios {
  files: Files = [
    ("shop/storage/é.py", "import shop.screens"),
    ("shop/storage/a-.py", "import shop.screens"),
    ("shop/storage/a.py", "import shop.screens.theme, shop.screens"),
    ("shop/storage/Z.py", "import shop.screens.theme"),
  ]

  with_project(shop_layers, empty_shop + files, () => {
    expect run_command("shop layers.txt --postpone-all") == printed(0, """

      postpone shop.storage.Z -> shop.screens.theme
      postpone shop.storage.a -> shop.screens
      postpone shop.storage.a -> shop.screens.theme
      postpone shop.storage.a- -> shop.screens
      postpone shop.storage.é -> shop.screens
      """)
  })
}

test "--postpone-all prints nothing while the check is incomplete" with scenarios {
  more_rules = """
    postpone shop.storage.export -> shop.screens.theme
    postpone shop.storage.orders -> shop.money
    """

  files: Files = [
    ("shop/storage/orders.py", "import shop.screens.theme\nimport shop.money\n"),
    ("shop/money.py", ""),
    ("shop/storage/export.py", "from .... import theme\n"),
  ]

  with_project(shop_layers + more_rules, empty_shop + files, () => {
    why = """
      Errors
        shop/storage/export.py:1: relative import beyond the top-level package

      The check is incomplete, because of 1 error.
      """

    expect run_command("shop layers.txt --postpone-all")
      == CommandResult { exit_code: 2, stderr: "{why}\n" }
  })
}

test "--postpone-all prints nothing if it needs a name that can't be written" with scenarios {
  with_project(shop_layers, empty_shop + [("shop/storage/a.py", "import shop.screens")], () => {
    file = "shop/storage/{each("b copy", "b#2", "b,c", "b\nc", "b\u{1b}c", "b ")}.py"
    write_file(file, "")
    expect run_command("shop layers.txt --postpone-all")
      == printed(0, "\npostpone shop.storage.a -> shop.screens")

    write_file(file, "import shop.screens")
    result = run_command("shop layers.txt --postpone-all")
    expect result.exit_code == 2 and result.stdout == ""
    expect result.stderr.starts_with("layers: the name 'shop.storage.b")
    expect result.stderr.ends_with("' can't be written in layers.txt\n")
  })
}

test "--postpone-all says which name can't be written" with scenarios {
  files: Files = [
    ("shop/storage/db.py", "import shop.screens.theme\n"),
    ("shop/storage/db copy.py", "import shop.screens.theme\n"),
  ]

  with_project(shop_layers, empty_shop + files, () => {
    expect run_command("shop layers.txt --postpone-all")
      == refused("the name 'shop.storage.db copy' can't be written in layers.txt")
  })
}
