import ./layout { BeyondTopLevel }
import ./modules { Compiled }
import ./roots { Root }
import ./scanner { Scanner }

const files: List<Text> = [
  "top.py",
  "a/__init__.py",
  "a/x.py",
  "a/b/__init__.py",
  "a/b/y.py",
  "a/b/z.py",
  "a/b/_fast.abi3.so",
  "a/folder/w.py",
  "namespace/n.py",
]

// The file that a statement in `file` leads to, or the module's name if it has no .py file.
fn target(file: Str, source: Str) -> Text? {
  sources = files.filter_map(known => Module.in_file(known, ""))
  compiled = files.filter_map(known => Compiled.in_file(known, ""))
  root = Root { package: "", other_names: [] }
  catalog = Catalog.of(Listing { root, sources, compiled }, scans: Map())
  statement = Scanner.scan(source, is_package: false).statements[0]
  name = try catalog.resolve(statement, try Module.in_file(file, ""))
  sources.first_where(module => module.name == name)?.file else name
}

test "an absolute import leads to the module that it names" {
  expect target("top.py", "import a.b.y") == "a/b/y.py"
  expect target("top.py", "import a.b") == "a/b/__init__.py"
  expect target("top.py", "from a.b import y") == "a/b/y.py"
  expect target("top.py", "from namespace import n") == "namespace/n.py"
}

test "a member that isn't a module leads to the module that has it" {
  expect target("top.py", "from a.b.y import f") == "a/b/y.py"
  expect target("top.py", "from a.b import *") == "a/b/__init__.py"
  expect target("a/b/y.py", "from . import f") == "a/b/__init__.py"
}

test "dots count from the importer's package" {
  expect target("a/b/y.py", "from . import z") == "a/b/z.py"
  expect target("a/b/y.py", "from ..x import f") == "a/x.py"
  expect target("a/b/__init__.py", "from . import z") == "a/b/z.py"
  expect target("a/b/__init__.py", "from .. import x") == "a/x.py"
}

test "naming __init__ leads to the package's own file, even from inside it" {
  source = each("from .__init__ import f", "from .__init__ import z", "import a.b.__init__")
  expect target("a/b/y.py", source) == "a/b/__init__.py"
}

test "dots can't leave the top-level package" {
  expect target("top.py", "from . import a") fails BeyondTopLevel {}
  expect target("a/x.py", "from .. import top") fails BeyondTopLevel {}
  expect target("a/__init__.py", "from .. import top") fails BeyondTopLevel {}
}

test "other projects' modules lead nowhere, even if a neighbor has the same name" {
  expect target("a/b/y.py", each("import os.path", "import z", "import namespace")) is none
}

test "a module with no .py file is imported by its own name, from inside its package or outside" {
  importer = each("a/x.py", "a/b/y.py")
  expect target(importer, each("from a.b import _fast", "from a.b._fast import f")) == "a.b._fast"
  expect target(importer, each("import a.b.absent", "from a.b.absent import f")) == "a.b.absent"
  expect target(importer, each("from a import folder", "from a.folder import *")) == "a.folder"
}

test "a folder with no __init__.py has nothing but modules to import" {
  expect target("top.py", "from a.folder import absent") == "a.folder.absent"
}

test "a name inside a plain module, such as six.moves, leads to that module" {
  expect target("top.py", each("import a.x.moves", "from a.x.moves import f")) == "a/x.py"
}
