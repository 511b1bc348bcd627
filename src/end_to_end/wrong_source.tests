// Noticing that SOURCE is the wrong folder.
import server/scenarios { run_command, write_file }
import /src/main { Files, printed, two_layers, ui_and_db, with_project }

test "a project that imports itself through the source folder's name doesn't pass" with scenarios {
  with_project(two_layers, ui_and_db, () => {
    write_file("src/db/rows.py", "import os\nfrom src import ui")
    expect run_command("src layers.txt") == printed(2, """
      Errors
        src/db/rows.py:2: src is imported as a package, so SOURCE may be the wrong folder

      Checked 2 modules (0 in no layer) and 0 imports: 0 problems.
      The check is incomplete, because of 1 error.
      """)
  })
}

test "a project doesn't pass unchecked from above src, or if src has a stray __init__.py"
    with scenarios {
  files: Files = [
    ("src/shop/__init__.py", ""),
    ("src/shop/a.py", "import shop.b\n"),
    ("src/shop/b.py", "from . import a\n"),
  ]

  with_project("", files, () => {
    expect run_command(". layers.txt") == printed(2, """
      Errors
        src/shop/a.py:1: shop is imported as a package, so SOURCE may be the wrong folder

      Checked 3 modules (3 in no layer) and 1 import: 0 problems.
      The check is incomplete, because of 1 error.
      """)

    write_file("src/__init__.py", "")
    expect run_command("src layers.txt") == printed(2, """
      Errors
        src/shop/a.py:1: shop is imported as a package, so SOURCE may be the wrong folder

      Checked 4 modules (4 in no layer) and 1 import: 0 problems.
      The check is incomplete, because of 1 error.
      """)
  })
}

test "a package in src may share its name with a library that it uses" with scenarios {
  files: Files = [
    ("src/__init__.py", ""),
    ("src/email/__init__.py", ""),
    ("src/email/utils.py", ""),
  ]

  with_project("", files, () => {
    write_file(
      "src/email/send.py",
      """
        from email.message import Message
        from email.mime.text import MIMEText
        from email.utils import formataddr
        from src.email import utils
        """,
    )

    expect run_command(". layers.txt")
      == printed(0, "Checked 4 modules (4 in no layer) and 1 import: 0 problems.")
  })
}
