import file_details
import system { FakeDisk }

with Fs, Disk, FileInfo, FileControl = FakeDisk.new()

fn write(file: Str, source: Str = "") { Fs.files["shop/{file}"] = source.bytes }

fn imports_found() -> List<Text> {
  project = Project.read("shop")
  project.imports.map(found => {
    "{project.modules[found.importer].name}:{found.line} {project.modules[found.imported].name}"
  })
}

test "modules are named from the source folder" {
  write("a.py", "import os\nimport p.b")
  write("p/b.py")
  write("notes.txt", "import a")
  expect imports_found() == ["a:2 p.b"]
}

test "a source folder that's a package is part of each name" {
  write("__init__.py", "from . import a")
  write("a.py", "import shop")
  expect imports_found() == ["shop:1 shop.a", "shop.a:1 shop"]
}

test "a statement imports each module once, and never its own" {
  write("a.py", "from b import f, g\nimport a, b")
  write("b.py")
  expect imports_found() == ["a:1 b", "a:2 b"]
}

test "type hints stay apart from imports that run" {
  write("a.py", "if TYPE_CHECKING: import b\nimport b")
  write("b.py")
  expect Project.read("shop").imports.map(found => found.is_type_hint) == [true, false]
}

test "hidden files and virtual environments are left out" {
  for file in [".git/a.py", ".#a.py", "env/pyvenv.cfg", "env/a.py"] { write(file) }
  expect Project.read("shop") == Project {}
}

test "files that can't be imported, and linked folders, are listed as skipped" {
  for file in ["a.py", "a/__init__.py", "b.old.py"] { write(file) }
  file_details.make_symlink("a", "shop/c")
  project = Project.read("shop")
  expect project.sources() == [Module { name: "a", file: "a/__init__.py" }]
  expect project.skipped.map(remark => remark.file).sorted() == ["a.py", "b.old.py", "c"]
}

test "a module hides a folder of the same name that has no __init__.py" {
  for file in ["a.py", "a/b.py", "a/c/__init__.py", "ab/b.py"] { write(file) }
  write("main.py", "from a import b\nfrom ab import b")
  expect imports_found() == ["main:1 a", "main:2 ab.b"]
  expect Project.read("shop").skipped.map(remark => remark.file) == ["a/b.py", "a/c/__init__.py"]
}

test "each error is kept, and the rest is still read" {
  write("a.py", "\nimport")
  write("b.py", "from . import c\nimport a")
  file_details.make_symlink("gone.py", "shop/c.py")
  write("d/e.py")
  Fs.denied = ["shop/d/e.py"]  // A folder can't be listed if one of its entries can't be looked up.
  expect imports_found() == ["b:2 a"]
  expect Project.read("shop").errors == [
    Remark { file: "d", message: "access is denied" },
    Remark { file: "a.py", line: 2, message: "invalid syntax" },
    Remark { file: "c.py", message: "no such file or folder" },
    Remark { file: "b.py", line: 1, message: "relative import beyond the top-level package" },
  ]
}

test "a missing source folder is a failure" {
  expect Project.read("shop") fails io.Error { reason: :missing, .. }
}

test "whichever reads fail, an import is only lost along with an error" {
  for file in ["a.py", "p/__init__.py", "p/q/b.py"] { write(file, "import c") }
  write("c.py")
  write("env/pyvenv.cfg")
  simulate(() => {
    project = Project.read("shop") catch _ { return }
    expect not project.errors.is_empty()
      or (project.sources().size == 4 and project.imports.size == 3)
  })
}

test "an import from a linked folder makes the check incomplete" {
  write("db/rows.py", "from db.util import tables")
  write("common/tables.py", "import ui")
  write("ui.py")
  file_details.make_symlink("../common", "shop/db/util")
  expect Project.read("shop").errors
    == [Remark { file: "db/rows.py", line: 1, message: "db.util is a folder that isn't read" }]
}

test "a link is no error unless it's imported from inside a package" {
  write("p/rows.py", "import datasets, p.keys")
  write("p/keys.py")
  file_details.make_symlink("/data", "shop/datasets")
  for name in ["assets", "keys"] { file_details.make_symlink("/data", "shop/p/{name}") }
  expect imports_found() == ["p.rows:1 p.keys"] and Project.read("shop").errors == []
}

test "however a folder of a package goes unread, what it imports is only lost along with an error" {
  write("ui.py")
  write("p/__init__.py", "__all__ = ['util']")
  write(
    "p/rows.py",
    each(
      "import p.util",
      "import p.util.text",
      "from . import util",
      "from . import *",
      "from .util.text import f",
      "if TYPE_CHECKING: from p.util import text",
    ),
  )

  hindrance = each("link", "virtual environment", "denied", "none")
  for file in ["__init__.py", "text.py"] {
    write("{if hindrance == "link" { ".common" } else { "p/util" }}/{file}", "import ui")
  }

  match hindrance {
    "link" => file_details.make_symlink("../.common", "shop/p/util")
    "virtual environment" => write("p/util/pyvenv.cfg")
    "denied" => Fs.denied = ["shop/p/util/text.py"]
    else => {}
  }

  is_seen = imports_found().has("p.util.text:1 ui")
  expect Project.read("shop").errors.is_empty() == is_seen
}

test "a package that's reached through a link has the link's name, as it does in Python" {
  Fs.files["v2/__init__.py"] = copy "import shop.a".bytes
  Fs.files["v2/a.py"] = []
  file_details.make_symlink("v2", "shop")
  expect imports_found() == ["shop:1 shop.a"]
}

test "a source folder may share its name with a library, or with a package inside it" {
  write("urls.py")
  write("a.py", "from shop.urls import path\nfrom shop.db import models")
  expect Project.read("shop").errors == []

  write("a.py", "from shop import urls")
  write("shop/__init__.py")
  expect Project.read("shop").errors == []
}

test "whichever folder is named, from the top of the project down, no import is lost in silence" {
  for package in ["top/acme", "top/acme/shop"] {
    if each(false, true) { Fs.files["{package}/__init__.py"] = [] }
  }

  statement = each("import acme.shop.b", "from acme.shop import b", "from acme.shop.b import f")
  Fs.files["top/acme/shop/a.py"] = copy statement.bytes
  Fs.files["top/acme/shop/b.py"] = []
  file_details.make_symlink("top/acme", "current")

  folders: List<Path> = ["top", "top/acme", "top/acme/", "top/acme/.", "top/acme/shop", "current"]
  project = Project.read(folders[each(0..folders.size)])
  expect project.imports.size + project.errors.size == 1
}

test "no import in a src layout is lost in silence, whichever folder is named and is a package" {
  for folder in ["repo", "repo/src"] {
    if each(false, true) { Fs.files["{folder}/__init__.py"] = [] }
  }

  statement = each("import shop.b", "from shop import b", "from shop.b import f")
  importer = each("shop/a.py", "tool.py")
  for file in ["shop/__init__.py", "shop/b.py"] { Fs.files["repo/src/{file}"] = [] }
  Fs.files["repo/src/{importer}"] = copy statement.bytes
  file_details.make_symlink("repo/src", "current")

  folders: List<Path> = ["repo", "repo/.", "repo/src", "repo/src/", "repo/src/.", "current"]
  project = Project.read(folders[each(0..folders.size)])
  expect project.imports.size + project.errors.size == 1
}

fn places_of_errors() -> List<Text> {
  Project.read("shop").errors.map(error => "{error.file}:{error.line else 0}")
}

test "each package in src is refused once, at the first import that fits" {
  for package in ["shop", "till"] { write("src/{package}/__init__.py") }
  write("src/shop/a.py", "import till.absent\nimport till.b\nimport shop.a\nimport till.b")
  write("src/till/b.py")
  expect places_of_errors() == ["src/shop/a.py:3", "src/shop/a.py:2"]

  write("a.py")  // Now shop.a fits the source folder too.
  expect places_of_errors() == ["src/shop/a.py:3", "src/shop/a.py:2"]
}

test "a package in src is only refused if more than half of its absolute imports fit" {
  for file in ["src/till/__init__.py", "src/till/b.py"] { write(file) }
  write("src/till/a.py", "import till.b\nimport till.absent\nimport tiller.b\nfrom .till import b")
  expect places_of_errors() == []

  write("tests/c.py", "from till import b")
  expect places_of_errors() == ["src/till/a.py:1"]
}

test "in guessing at a wrong SOURCE, each name in a from statement counts" {
  write("src/till/__init__.py", "import till.b\nimport till.b")
  write("src/till/b.py", "from till import A")
  expect places_of_errors() == ["src/till/__init__.py:1"]

  write("src/till/b.py", "from till import A, B")
  expect places_of_errors() == []
}

test "a package in src isn't refused if a top-level module or package has its name" {
  write("src/till/__init__.py", "import till.b")
  write("src/till/b.py")
  write(each("till.py", "till.pyx", "till/__init__.py", "till/c.py"))
  expect places_of_errors() == []
}

test "a package that isn't directly in src is no sign of a wrong SOURCE" {
  folder = each("till", "lib/till", "app/src/till", "src/app/till")
  write("{folder}/__init__.py", "import till.b")
  write("{folder}/b.py")
  write("__init__.py")
  expect places_of_errors() == []
}

test "a folder in src that has no __init__.py is no sign of a wrong SOURCE" {
  write("src/till/b.py", "import till.b")
  expect places_of_errors() == []
}

test "a value may have the name of a link to a file" {
  write("__init__.py", "VERSION = 1")
  write("version.txt")
  file_details.make_symlink("version.txt", "shop/VERSION")
  write("a.py", "from shop import VERSION")
  expect Project.read("shop").errors == []
  expect imports_found() == ["shop.a:1 shop"]
}

test "a link hides nothing just if it leads to a plain file inside the source folder" {
  for file in ["p/__init__.py", "p/v.txt", "data/v.txt", "data/deep/w.txt", ".meta/v"] {
    write(file)
  }

  Fs.files["outside/v.txt"] = []
  file_details.make_symlink("v.txt", "shop/p/second")
  file_details.make_symlink("../data/deep", "shop/p/deep")
  file_details.make_symlink("../../outside", "shop/p/away")
  write("p/__init__.py", "__all__ = ['name']")
  write(
    "p/a.py",
    each("from p import name", "from . import *", "import p.name", "from .name import f"),
  )

  write("p/name")
  with_plain_file = imports_found()
  io.remove("shop/p/name")

  top = io.real_path("shop")
  to_files: List<Text> = [
    "v.txt",
    "./v.txt",
    "../data/v.txt",
    "../.meta/v",
    "second",
    "deep/w.txt",
    "deep/../v.txt",
    "{top}/p/v.txt",
  ]
  to_others: List<Text> = [
    ".", "..", "../data", "deep", "deep/../second", "gone", "name", "away/v.txt",
    "../../outside/v.txt", "/",
  ]

  target = (to_files + to_others)[each(0..to_files.size + to_others.size)]
  file_details.make_symlink(system.any_path(target), "shop/p/name")
  if to_files.has(target) {
    expect Project.read("shop").errors == [] and imports_found() == with_plain_file
  } else {
    expect Project.read("shop").errors
      == [Remark { file: "p/a.py", line: 1, message: "p.name is a folder that isn't read" }]
  }
}

type Part = p | q | r
type Parts = List<Part> where 1 <= it.size <= 3
type Form = whole | from_package | star

// An import of the module at `path` below shop, in one of two files.
data DrawnStatement { path: Parts, form: Form, is_type_hint: Bool, is_in_first_file: Bool }

fn name_of(path: [Part]) -> Text { "shop" + path.map(part => ".{part.name}").join("") }

fn DrawnStatement.written_module(self) -> Text {
  name_of(if @form is :from_package { @path[..@path.size - 1] } else { @path[..] })
}

fn DrawnStatement.source(self) -> Text {
  statement = match @form {
    :whole => "import {@written_module()}"
    :from_package => "from {@written_module()} import {@path[@path.size - 1].name}"
    :star => "from {@written_module()} import *"
  }

  if @is_type_hint { "if TYPE_CHECKING: {statement}" } else { statement }
}

// Writes each import on a line whose number no other has, and returns where each one leads.
fn targets_of(drawn: [DrawnStatement], first_file: Str, second_file: Str) -> List<List<Text>> {
  for (file, is_first) in [(first_file, true), (second_file, false)] {
    lines = drawn.map(one => if one.is_in_first_file == is_first { one.source() } else { "" })
    write(file, lines.join("\n"))
  }

  project = Project.read("shop")
  List.filled_by(drawn.size, at => {
    on_line = project.imports.filter(link => link.line == at + 1)
    on_line.map(link => project.modules[link.imported].name)
  })
}

test "a name with no file is a module just if some import makes one of it" (
  drawn: [DrawnStatement],
) {
  for file in ["__init__.py", "p/__init__.py"] { write(file) }
  written = drawn.map(one => one.written_module()) + ["shop.p"]
  for at, targets in targets_of(drawn, "a.py", "z.py") {
    name = name_of(drawn[at].path)
    is_module = written.any(module => "{module}.".starts_with("{name}."))
    expect targets == [if is_module { name } else { drawn[at].written_module() }]
  }
}

table Shape | ending: Str {
  plain     | ".py"
  package   | "/__init__.py"
  folder    | "/m.py"
  compiled  | ".pyx"
  stub      | ".pyi"
  resources | "/notes.txt"
  unread    | "/pyvenv.cfg"
}

test "where an import leads doesn't depend on the order of the files or of their imports" (
  tree: [(Parts, Shape)],
  drawn: [DrawnStatement],
) {
  write("__init__.py", "__all__ = ['p', 'q']")
  for (path, shape) in tree {
    write(path.map(part => part.name).join("/") + shape.ending, "__all__ = ['p', 'q']\nq = 1")
  }

  forward = targets_of(drawn, "a.py", "z.py")
  expect targets_of(drawn.reversed(), "z.py", "a.py").reversed() == forward
}

test "a folder of data is only a module once it's imported, in any form" {
  write("__init__.py", "__all__ = ['sql']")
  write("sql/old/schema.sql")
  expect Project.read("shop").modules.map(module => module.name) == ["shop"]

  write("a.py", each("from . import sql", "import shop.sql", "from .sql import f"))
  expect imports_found() == ["shop.a:1 shop.sql"]

  write("a.py", "from . import *")
  expect imports_found() == ["shop.a:1 shop", "shop.a:1 shop.sql"]

  write("a.py", "from .sql import old")
  expect imports_found() == ["shop.a:1 shop.sql.old"]
}

test "once an import makes a module of a folder of data, that's what its name means" {
  write("__init__.py", "sql = 1")
  write("sql/schema.sql")
  write("a.py", "from shop import sql")
  expect imports_found() == ["shop.a:1 shop"]

  write("b.py", "import shop.sql")
  expect imports_found() == ["shop.a:1 shop.sql", "shop.b:1 shop.sql"]
}

test "a folder of data that's in no package is taken for another project's name" {
  for file in ["json/a.txt", "alembic/env.py", "alembic/config/a.txt"] { write(file) }
  write("a.py", "import json, alembic.config\nfrom alembic import config")
  expect imports_found() == []
}

test "a file beside a linked folder doesn't hide the error for importing from it" {
  write("__init__.py")
  write(each("util.pyi", "util.py"))
  write("storage/db.py", "import shop.util.x")
  file_details.make_symlink("../common", "shop/util")
  expect Project.read("shop").errors
    == [Remark { file: "storage/db.py", line: 1, message: "shop.util is a folder that isn't read" }]
}

test "only a module beside an unread folder can be imported, and nothing that's inside it" {
  real: List<Text> = ["util.py", "util.pyx", "util.pyd", "util.abi3.so"]
  beside = (real + ["util.txt"])[each(0..=real.size)]
  write("p/{beside}")
  for file in ["p/util.pyi", "p/__init__.py"] {
    if each(false, true) { write(file) }
  }

  match each("link", "virtual environment") {
    "link" => file_details.make_symlink("../../common", "shop/p/util")
    else => write("p/util/pyvenv.cfg")
  }

  refusal = Remark { file: "p/a.py", line: 1, message: "p.util is a folder that isn't read" }
  inside: List<Text> = [
    "import p.util.x",
    "import p.util.x.y as z",
    "from p.util.x import f",
    "from .util.x import *",
    "from .util.__init__ import f",
    "if TYPE_CHECKING: import p.util.x",
  ]
  for source in inside {
    write("p/a.py", source)
    expect Project.read("shop").errors == [refusal]
  }

  for source in ["import p.util", "from . import util", "from p.util import x"] {
    write("p/a.py", source)
    if real.has(beside) {
      expect Project.read("shop").errors == [] and imports_found() == ["p.a:1 p.util"]
    } else {
      expect Project.read("shop").errors == [refusal]
    }
  }
}

test "a module doesn't hide a linked folder that's further down in a folder of its name" {
  for file in ["__init__.py", "p.py", "p/notes.txt"] { write(file) }
  file_details.make_symlink("../../common", "shop/p/util")
  write("a.py", "from .p import util\n{each("import shop.p.util.x", "from .p.util import x")}")
  expect imports_found() == ["shop.a:1 shop.p"] and places_of_errors() == ["a.py:2"]
}
