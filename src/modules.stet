// Names a project's modules, and works out which of them an import statement means.
import ./scanner { Statement }

pub data Module {
  name: Text,  // such as shop.storage.orders
  file: Text,  // its path below the source folder
}

// Returns the module in a .py file, or none if a dot in its path keeps Python from importing it.
// `root_package` is the source folder's name if that's a package itself, and otherwise empty.
pub fn Module.in_file(file: Str, root_package: Str) -> Module? {
  stem = try file.strip_suffix(".py")
  if stem.has('.') { return none }
  Module { name: joined(root_package, stem.replace("/", ".")).trim_suffix(".__init__"), file }
}

pub fn Module.is_package(self) -> Bool { @file == "__init__.py" or @file.ends_with("/__init__.py") }

// The package that one dot means in this module. A top-level module has none.
fn Module.own_package(self) -> Str? {
  if @is_package() { @name } else { parent(@name) }
}

pub fn parent(name: Str) -> Str? { name[..try name.find_last('.')] }

// Whether a module is `outer` itself, or anywhere inside a package of that name.
pub spec fn is_within(name: [u8], outer: [u8]) -> Bool {
  outer.is_prefix_of(name) and (outer.size == name.size or name[outer.size] == '.')
}

// A name, followed by each package around it, from the innermost out.
pub fn with_parents(name: Str) -> List<Str> {
  claim every outer in result { is_within(name, outer) }
  claim every outer: Str {
    if is_within(name, outer) { result.has(outer) }
  }

  claim every at, inner in result {
    every outer in result[at..] { outer.size <= inner.size }
  }

  var names: List<Str> = [name], current = name
  while parent(current) is some(outer) {
    invariant is_within(name, current)
    invariant every done in names { is_within(name, done) and done.size >= current.size }
    invariant every other: Str {
      if is_within(name, other) and other.size >= current.size { names.has(other) }
    }

    names.push(outer)
    current = outer
  }

  names
}

fn joined(outer: Str, inner: Str) -> Text {
  if outer.is_empty() or inner.is_empty() { outer + inner } else { "{outer}.{inner}" }
}

// A relative import has more dots than there are packages around it.
pub data BeyondTopLevel {}

// The full dotted name of what a statement imports, which may be a module or something in one.
fn absolute_name(statement: Statement, importer: Module) -> Text {
  module = absolute_module(statement, importer)

  // `from .__init__ import b` runs the package's own file again, and never reaches a module in it.
  module.strip_suffix(".__init__") else joined(module, statement.member else "")
}

fn absolute_module(statement: Statement, importer: Module) -> Text {
  if statement.dots == 0 { return statement.module }

  packages = with_parents(importer.own_package() else fail BeyondTopLevel {})
  joined(packages.get(statement.dots - 1) else fail BeyondTopLevel {}, statement.module)
}

// Returns the number of the module that a statement imports, or none if it's outside the project.
pub fn resolve(statement: Statement, importer: Module, numbers: Map<Text, Size>) -> Size? {
  name = absolute_name(statement, importer)
  candidates = with_parents(name)
  depth = try candidates.find_where(candidate => numbers.has(candidate))

  // `from a import b` means the module a.b if there is one, and otherwise a. A module that has no
  // source, such as a C extension, stands for the package that it's in. But if the importer is in
  // that package too, the statement doesn't load it, and counting it would make up a cycle.
  is_named = depth == 0 or (depth == 1 and statement.member is not none)
  if not is_named and with_parents(importer.name).has(candidates[depth]) { return none }

  numbers.get(candidates[depth])
}
