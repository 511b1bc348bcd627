// Names a project's modules after their files.
import ./dotted_names { joined, parent, with_parents }

pub data Module {
  name: Text,                 // such as shop.storage.orders
  file: Text? = none,         // its .py file below the source folder. Without one, it's never read
  is_compiled: Bool = false,  // whether it has an extension or a stub in place of a .py file
}

// Returns the module in a .py file, or none if a dot in its path keeps Python from importing it.
// `root_package` is the source folder's name if that's a package itself, and otherwise empty.
pub fn Module.in_file(file: Str, root_package: Str) -> Module? {
  Module { name: try name_at(try file.strip_suffix(".py"), root_package), file }
}

// A stub only describes a module, so Python never loads it.
pub data Compiled { name: Text, is_stub: Bool }

// Returns the module that a file such as a.pyx or a.abi3.so shows there to be. A plain a.so is more
// often a C library.
pub fn Compiled.in_file(file: Str, root_package: Str) -> Compiled? {
  (stem, some(ending)) = file.cut('.') else return none
  is_compiled = ending.ends_with(".so") or [".pyd", ".pyi", ".pyx"].any(end => file.ends_with(end))
  if not is_compiled or ending.has('/') { return none }
  Compiled { name: try name_at(stem, root_package), is_stub: file.ends_with(".pyi") }
}

// The name of the module at a path that has no ending, unless a dot keeps it from being imported.
fn name_at(path: Str, root_package: Str) -> Text? {
  folder_name(path, root_package).map(name => Text(name.trim_suffix(".__init__")))
}

pub fn folder_name(path: Str, root_package: Str) -> Text? {
  if path.has('.') { none } else { joined(root_package, path.replace("/", ".")) }
}

pub fn Module.source_file(self) -> Str { @file else panic("only a module with a .py file is read") }

pub fn Module.is_package(self) -> Bool {
  @file is some(file) and (file == "__init__.py" or file.ends_with("/__init__.py"))
}

// The package that one dot means in this module. A top-level module has none.
fn Module.own_package(self) -> Str? {
  if @is_package() { @name } else { parent(@name) }
}

// What a name after so many dots means in this module, unless there are too many.
pub fn Module.full_name(self, dots: Size, name: Str) -> Text? {
  if dots == 0 { return name }
  joined(try with_parents(try @own_package()).get(dots - 1), name)
}
