fn scan(source: [u8]) -> Contents { Scanner.scan(source, is_package: false) }

// The modules that the source imports only for type hints.
fn hinted(source: Str) -> List<Text> {
  scan(source).statements.filter(found => found.is_type_hint).map(found => found.module)
}

test "each form of import is found, with the line where it begins" {
  source = """
    import a, b.c as d
    from e import (
        f,
        g as h)
    from .. import i
    from .j import *
    """

  expect scan(source).statements == [
    Statement { line: 1, module: "a" },
    Statement { line: 1, module: "b.c" },
    Statement { line: 2, module: "e", member: "f" },
    Statement { line: 2, module: "e", member: "g" },
    Statement { line: 5, dots: 2, module: "", member: "i" },
    Statement { line: 6, dots: 1, module: "j", member: "*" },
  ]
}

test "imports are found in every kind of block, but not in strings or comments" {
  source = """
    'import no'  # import no
    class C:
        async def f():
            import a
    try: import b
    except ImportError: import c
    finally: import d
    match x:
        case 1: import e
    with x:
        while x: import f
        else: import g
    """

  expect scan(source).statements.map(found => found.module).join("") == "abcdefg"
}

test "only the names that are written out in __all__ are found" {
  source = """
    __all__ = ["a", name, 1] + other.__all__ + [n for n in dir() if n != "no"]
    __all__ += ("b", "\\ud800")
    __all__.remove("no")
    if TYPE_CHECKING: __all__.append("no")
    """

  expect scan(source).star_names == ["a", "b"]
}

test "a computed name in __all__ isn't seen, and nor is a removal" {
  value = each("list('no')", "sorted(set(['no']))", "f(['no'])", "x.list(['no'])", "x or ['no']")
  expect scan("__all__ = ['a'] + ({value})\n__all__.remove('a')").star_names == ["a"]
}

test "a method doesn't see its class's __all__" {
  source = "class C:\n  __all__: list = ['no']\n  def f(self): __all__.append('a')"
  expect scan(source).star_names == ["a"]
}

test "a condition that needs TYPE_CHECKING marks its body" {
  condition = each("TYPE_CHECKING", "t.TYPE_CHECKING", "TC", "x and TC", "not not TC", "TC or TC")
  source = "from typing import TYPE_CHECKING as TC\nif {condition}: import a\nelse: import b"
  expect hinted(source) == ["a"]
}

test "a condition that always holds at run time marks its else" {
  condition = each("not TYPE_CHECKING", "x or not TYPE_CHECKING", "not (x and TYPE_CHECKING)")
  expect hinted("if {condition}: import a\nelse: import b") == ["b"]
}

test "a condition that TYPE_CHECKING doesn't settle marks nothing" {
  condition = each("x", "TC", "False", "x or TYPE_CHECKING", "x and not TYPE_CHECKING")
  expect hinted("if {condition}: import a\nelse: import b") == []
}

test "the flag may be compared with a constant, or joined to one" {
  condition = each("TYPE_CHECKING is True", "TYPE_CHECKING != False", "False or TYPE_CHECKING")
  expect hinted("if {condition}: import a\nelse: import b") == ["a"]
}

test "a comparison marks nothing unless the flag comes first" {
  expect hinted("if True {each("==", "is")} TYPE_CHECKING: import a\nelse: import b") == []
}

test "a flag that may be None or 0 isn't compared as if it were False" {
  expect hinted("TYPE_CHECKING = None\nif TYPE_CHECKING is None: import a") == []
  expect hinted("TYPE_CHECKING = 0\nif TYPE_CHECKING is not False: import a") == []
}

test "leaving a block unless TYPE_CHECKING marks the rest of that block" {
  source = "def f():\n  import a\n  if not TYPE_CHECKING: {each("return", "raise E")}\n  import b\nimport c"
  expect hinted(source) == ["b"]
}

test "the mark covers nested blocks, and ends with its own" {
  expect hinted("if x: import a\nelif TYPE_CHECKING:\n  if y: import b\nimport c") == ["b"]
}

test "a module's own TYPE_CHECKING only marks imports if it stays false" {
  guarded = "if TYPE_CHECKING: import a"
  expect hinted("TYPE_CHECKING = {each("False", "typing.TYPE_CHECKING")}\n{guarded}") == ["a"]
  expect hinted("TYPE_CHECKING = {each("True", "f()")}\n{guarded}") == []
}

test "a name isn't the flag where anything else may have been given to it" {
  start = each(
    "def f(TC):",
    "for TC in x:",
    "if (TC := x):",
    "from x import y as TC\nif x:",
    "def f():\n  global TC\n  TC = x\nif x:",
    "typing.TYPE_CHECKING = True\nif x:",
  )

  expect hinted("from typing import TYPE_CHECKING as TC\n{start}\n  if TC: import a") == []
}

test "an attribute is only the flag if its owner is imported" {
  expect hinted("def f(self):\n  if self.TYPE_CHECKING: import a") == []
  expect hinted("import typing as t\ndef f(t): pass\nif t.TYPE_CHECKING: import a") == ["a"]
}

test "an alias can be made by assignment, but not out of nothing" {
  expect hinted("a = TYPE_CHECKING\nb = a\na = b\nif b: import c") == ["c"]
  expect hinted("TYPE_CHECKING\na = False\nb = b\nif {each("a", "b")}: import c") == []
}

test "a file's own encoding is used" {
  latin1 = concat(["# coding: latin-1\r\nimport caf", [0xe9]])
  expect scan(latin1).statements == [Statement { line: 2, module: "café" }]
  expect scan(concat([[0xef, 0xbb, 0xbf], "import a"])).statements.size == 1
}

test "source that Python rejects is a failure" {
  expect scan("import a\nimport") fails InvalidSource { line: some(2), .. }
  expect scan("# coding: nonsense") fails InvalidSource { line: none, .. }
  expect scan([0]) fails InvalidSource { .. }
  expect scan([0xff]) fails InvalidSource { .. }
}

test "deep nesting doesn't crash the scanner" {
  expect hinted("if x: pass\n{"elif x: pass\n".repeat(1200)}elif TYPE_CHECKING: import a") == ["a"]
  expect hinted("if {"not ".repeat(1200)}TYPE_CHECKING: import a") == ["a"]
  expect hinted("{each("(", "-", "1+", "a.").repeat(100_000)}x") fails InvalidSource { .. }
}
