// These tests run the real main, and the real Python, on a simulated machine. This file has the
// helpers, and tries the operands and the exit codes. Each other topic has a file in end_to_end/.
import server/scenarios { CommandResult, read_file, run_command, write_file }

pub const two_layers = "layer screens: ui\nlayer storage: db\n"
pub const shop_layers = "layer screens: shop.screens\nlayer storage: shop.storage\n"

// Each file's path and text.
pub type Files = List<(Text, Text)>

pub const ui_and_db: Files = [("src/ui.py", ""), ("src/db/rows.py", "")]

pub const empty_shop: Files = [
  ("shop/__init__.py", ""),
  ("shop/screens/__init__.py", ""),
  ("shop/screens/theme.py", ""),
  ("shop/storage/__init__.py", ""),
]

// The package shop.util is in no layer, and imports a screen.
pub const shop_with_util: Files = empty_shop
  + [("shop/util/__init__.py", "from shop.screens import theme\n"), ("shop/util/text.py", "")]

// The rules go in layers.txt. If two files have the same path, the later one is kept.
pub fn with_project(rules: Str, files: Files, scene: fn()) {
  scenarios.run(main, autostart: false, () => {
    write_file("layers.txt", rules)
    for (file, text) in files { write_file(file, text) }
    scene()
  })
}

pub fn printed(exit_code: u8, report: Str) -> CommandResult {
  CommandResult { exit_code, stdout: "{report}\n" }
}

pub fn refused(message: Str) -> CommandResult {
  CommandResult { exit_code: 2, stderr: "layers: {message}\n" }
}

test "a project that keeps its rules passes" with scenarios {
  with_project(two_layers, ui_and_db, () => {
    write_file("src/ui.py", "import os, db.rows")
    expect run_command("src layers.txt")
      == printed(0, "Checked 2 modules (0 in no layer) and 1 import: 0 problems.")
  })
}

test "operands that can't be used are refused" with scenarios {
  with_project(two_layers, ui_and_db, () => {
    write_file("docs/bad", "\nscreens: ui")
    expect run_command("src nope") == refused("nope: no such file or folder")
    expect run_command("nope layers.txt") == refused("nope: no such file or folder")
    expect run_command("docs layers.txt") == refused("docs: there are no Python modules here")
    expect run_command("src docs/bad")
      == refused("docs/bad:2: a rule begins with 'layer', 'allow', 'postpone' or 'keep'")
    expect run_command("src").exit_code == 2
  })
}

test "a doubled slash doesn't make a relative path absolute" with scenarios {
  with_project(two_layers, ui_and_db, () => {
    write_file("src/db/rows.py", "import ui")
    expect run_command(".//src layers.txt").stdout.contains("\n  src/db/rows.py:1: imports ui\n")
  })
}

test "a file that can't be parsed makes the check incomplete, and its name can't forge a line"
    with scenarios {
  with_project(two_layers, ui_and_db, () => {
    write_file("src/a\nb.py", "import")
    write_file("src/ui.old.py", "")
    expect run_command("src layers.txt") == printed(2, """
      Skipped
        src/ui.old.py: a dot in its path keeps it from being imported

      Errors
        src/a\u{fffd}b.py:1: invalid syntax

      Checked 3 modules (1 in no layer) and 0 imports: 0 problems.
      The check is incomplete, because of 1 error.
      """)
  })
}

test "an error outranks the problems that were found, which are still shown" with scenarios {
  with_project(two_layers, ui_and_db, () => {
    write_file("src/db/rows.py", "import ui")
    expect run_command("src layers.txt").exit_code == 1

    write_file("src/ui.py", each("import", "from . import db"))
    result = run_command("src layers.txt")
    expect result.exit_code == 2 and result.stdout.starts_with("Forbidden: db.rows")
  })
}
