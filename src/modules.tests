expect Module.in_file("a/b.py", "")?.name == "a.b"
expect Module.in_file("a/__init__.py", "")?.name == "a"
expect Module.in_file("a/0001_first.py", "shop")?.name == "shop.a.0001_first"
expect Module.in_file("__init__.py", "shop")?.name == "shop"
expect Module.in_file("a.b.py", "") is none
expect Module.in_file("a.old/b.py", "") is none

expect Compiled.in_file("a/b.{each("pyx", "pyi", "pyd", "cp311-win32.pyd", "abi3.so")}", "")?.name
  == "a.b"

expect Compiled.in_file(each("a/b.py", "a/libb.so", "a/libb.so.1", "a.old/b.pyx"), "") is none
