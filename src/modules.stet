// Names a project's modules, and works out which of them an import statement means.
import ./dotted_names { is_within, joined, parent, with_parents }
import ./scanner { Contents, Statement }

pub data Module {
  name: Text,                 // such as shop.storage.orders
  file: Text? = none,         // its .py file below the source folder. Without one, it's never read
  is_compiled: Bool = false,  // whether it has an extension or a stub in place of a .py file
}

// Returns the module in a .py file, or none if a dot in its path keeps Python from importing it.
// `root_package` is the source folder's name if that's a package itself, and otherwise empty.
pub fn Module.in_file(file: Str, root_package: Str) -> Module? {
  Module { name: try name_at(try file.strip_suffix(".py"), root_package), file }
}

// A stub only describes a module, so Python never loads it.
pub data Compiled { name: Text, is_stub: Bool }

// Returns the module that a file such as a.pyx or a.abi3.so shows there to be. A plain a.so is more
// often a C library.
pub fn Compiled.in_file(file: Str, root_package: Str) -> Compiled? {
  (stem, some(ending)) = file.cut('.') else return none
  is_compiled = ending.ends_with(".so") or [".pyd", ".pyi", ".pyx"].any(end => file.ends_with(end))
  if not is_compiled or ending.has('/') { return none }
  Compiled { name: try name_at(stem, root_package), is_stub: file.ends_with(".pyi") }
}

// The name of the module at a path that has no ending, unless a dot keeps it from being imported.
fn name_at(path: Str, root_package: Str) -> Text? {
  folder_name(path, root_package).map(name => Text(name.trim_suffix(".__init__")))
}

pub fn folder_name(path: Str, root_package: Str) -> Text? {
  if path.has('.') { none } else { joined(root_package, path.replace("/", ".")) }
}

pub fn Module.source_file(self) -> Str { @file else panic("only a module with a .py file is read") }

pub fn Module.is_package(self) -> Bool {
  @file is some(file) and (file == "__init__.py" or file.ends_with("/__init__.py"))
}

// The package that one dot means in this module. A top-level module has none.
fn Module.own_package(self) -> Str? {
  if @is_package() { @name } else { parent(@name) }
}

// A relative import has more dots than there are packages around it.
pub data BeyondTopLevel {}

// An import leads into a folder that wasn't entered, so there's no telling where it leads on to.
pub data UnreadFolder { name: Text }

fn absolute_module(statement: Statement, importer: Module) -> Text {
  importer.full_name(statement.dots, statement.module) else fail BeyondTopLevel {}
}

// What a name after so many dots means in this module, unless there are too many.
fn Module.full_name(self, dots: Size, name: Str) -> Text? {
  if dots == 0 { return name }
  joined(try with_parents(try @own_package()).get(dots - 1), name)
}

// Whether a package's __init__.py may make `member` mean anything but the module of that name.
fn Module.may_redefine(self, member: Str, contents: Map<Text, Contents>) -> Bool {
  source = contents.get(@name) else return true
  source.bindings.any(binding => {
    if binding.name != member { return binding.name is "*" | "__getattr__" }
    origin = binding.origin else return true
    @full_name(origin.dots, origin.module) != @name
  })
}

type Kind =
  | plain     // a .py file, which has no modules inside it
  | package   // a folder with an __init__.py
  | folder    // one without, which has nothing but modules inside it
  | compiled  // an extension, which may have modules inside it
  | stub      // the same, but with only a .pyi file to show for it

// The names that a project shows there to be.
pub type Catalog {
  kinds: Map<Text, Kind>,       // those that its code shows
  unread: Set<Text>,            // the folders that weren't entered, whatever else has their names
  codeless: Set<Text> = Set(),  // `from a import b` leads to these too, even with no code there
}

pub fn Catalog.of(sources: [Module], compiled: [Compiled], unread: [Text] = []) -> Catalog {
  claim every name in unread {
    if name.has('.') { result.unread.has(name) }
  }

  var catalog = Catalog {
    kinds: Map.of(sources, module => {
      (module.name, if module.is_package() { Kind.package } else { Kind.plain })
    }),
    // One at the top is as much another project as anything that's installed.
    unread: Set.of(unread.filter(name => name.has('.'))),
  }

  extensions = Set.of(compiled.filter(module => not module.is_stub).map(module => module.name))
  for module in compiled {
    catalog.add(module.name, if extensions.has(module.name) { :compiled } else { :stub })
  }

  for name in catalog.names() {
    for outer in with_parents(name) {
      // At the top, such a folder gives way to an installed package, as alembic/ does.
      if outer.has('.') { catalog.add(outer, :folder) }
    }
  }

  catalog
}

// Adds a name, unless it's taken or a .py file hides the folder that it's in.
fn Catalog.add(edit self, name: Str, kind: Kind) {
  is_hidden = with_parents(name).any(outer => @kinds.get(outer) is some(:plain))
  if not is_hidden and not @kinds.has(name) { @kinds[name] = kind }
}

// Adds the folders that hold no code, apart from those whose package may mean something else by the
// name. They aren't among `names`, since such a folder is only a module once it's imported.
pub fn Catalog.add_data_folders(
  edit self,
  folders: [Text],
  sources: [Module],
  contents: Map<Text, Contents>,
) {
  packages = Map.of(sources.filter(module => module.is_package()), module => (module.name, module))
  for name in folders {
    if @kinds.has(name) { continue }
    (outer, some(member)) = name.cut_last('.') else continue
    if packages.get(outer) is some(package) and package.may_redefine(member, contents) { continue }
    @codeless.add(name)
  }
}

// Adds the modules that only an import shows there to be, and the packages around them. No name is
// added until all are found, so the order of the imports doesn't matter.
pub fn Catalog.add_imported(edit self, sources: [Module], contents: Map<Text, Contents>) {
  var imported = Set<Text>()
  for importer in sources {
    source = contents.get(importer.name) else continue
    for statement in source.statements {
      // A statement that's refused makes no module, and is reported when its targets are asked for.
      target = @resolve(statement, importer) catch _ { continue }
      if target is some(name) and not @kinds.has(name) { imported.add(name) }
    }
  }

  for name in imported {
    for outer in with_parents(name) { @codeless.add(outer) }
  }
}

// The modules that the code shows there to be.
pub fn Catalog.names(self) -> List<Text> { @kinds.keys() }

pub fn Catalog.is_compiled(self, name: Str) -> Bool { @kinds.get(name) is some(:compiled | :stub) }

// Whether Python could load a module of this name from a file that's beside the folder.
fn Catalog.has_module_beside(self, folder: Str) -> Bool {
  @kinds.get(folder) is some(:plain | :compiled)
}

// Whether an import of `written` has to go into an unread folder.
spec fn Catalog.goes_unread(self, written: Str) -> Bool {
  any folder: Text {
    @unread.has(folder)
      and is_within(written, folder)
      and (written != folder or not @has_module_beside(folder))
  }
}

// Returns the names of the project's modules that a statement imports. `contents` is by module.
pub fn Catalog.targets(
  self,
  statement: Statement,
  importer: Module,
  contents: Map<Text, Contents>,
) -> List<Text> {
  // Whatever else there is, an import that's written to go inside an unread folder is refused.
  claim if importer.full_name(statement.dots, statement.module) is some(written) {
    if @goes_unread(written) { fails }
  }

  var statements: List<Statement> = [statement]

  // `from a import *` also imports each name in the __all__ of a.
  if statement.member == "*"
      and contents.get(absolute_module(statement, importer)) is some(source) {
    statements += source.star_names.map(name => Statement { ..statement, member: name })
  }

  statements.filter_map(single => @resolve(single, importer))
}

// Returns the name of the module that a statement imports, or none if it's outside the project.
// That may have no file here at all, as when it's yet to be generated.
fn Catalog.resolve(self, statement: Statement, importer: Module) -> Text? {
  claim if importer.full_name(statement.dots, statement.module) is some(full_name) {
    if @goes_unread(full_name) { fails }
  }

  written = absolute_module(statement, importer)
  for outer in with_parents(written) {
    if @unread.has(outer) and not (outer == written and @has_module_beside(outer)) {
      fail UnreadFolder { name: outer }
    }
  }

  // `from .__init__ import b` runs the package's own file again, and never reaches a module in it.
  module = written.trim_suffix(".__init__")
  may_hold_modules = module == written and @kinds.get(module) is not some(:plain)
  name: Text = match statement.member {
    some(member) if member != "*" and may_hold_modules => joined(module, member)
    else => module
  }

  // `from a import b` means the module a.b if there is one, and otherwise a.
  nearest = try with_parents(name).first_where(outer => @kinds.has(outer) or @unread.has(outer))
  if @unread.has(nearest) and not @has_module_beside(nearest) {
    fail UnreadFolder { name: nearest }
  }

  match @kinds[nearest] {
    :plain => nearest
    :folder if nearest == module => name
    else => if nearest == name or @codeless.has(name) { name } else { module }
  }
}
