// The names that a project's code shows there to be, and where an import leads among them.
import ./dotted_names { is_within, joined, with_parents }
import ./listing { Listing }
import ./modules { Module }
import ./scanner { Statement }

type Kind =
  | plain     // a .py file, which has no modules inside it
  | package   // a folder with an __init__.py
  | folder    // one without, which has nothing but modules inside it
  | compiled  // an extension, which may have modules inside it
  | stub      // the same, but with only a .pyi file to show for it

pub type Layout {
  kinds: Map<Text, Kind>,
  // the folders that weren't entered, whatever else has their names
  pub readonly unread: Set<Text>,
}

pub fn Layout.of(listed: Listing) -> Layout {
  claim every name in listed.unread {
    if name.has('.') { result.unread.has(name) }
  }

  var layout = Layout {
    kinds: Map.of(listed.sources, module => {
      (module.name, if module.is_package() { Kind.package } else { Kind.plain })
    }),
    // One at the top is as much another project as anything that's installed.
    unread: Set.of(listed.unread.filter(name => name.has('.'))),
  }

  extensions =
    Set.of(listed.compiled.filter(module => not module.is_stub).map(module => module.name))
  for module in listed.compiled {
    layout.add(module.name, if extensions.has(module.name) { :compiled } else { :stub })
  }

  for name in layout.names() {
    for outer in with_parents(name) {
      // At the top, such a folder gives way to an installed package, as alembic/ does.
      if outer.has('.') { layout.add(outer, :folder) }
    }
  }

  layout
}

// Adds a name, unless it's taken or a .py file hides the folder that it's in.
fn Layout.add(edit self, name: Str, kind: Kind) {
  is_hidden = with_parents(name).any(outer => @kinds.get(outer) is some(:plain))
  if not is_hidden and not @kinds.has(name) { @kinds[name] = kind }
}

pub fn Layout.names(self) -> List<Text> { @kinds.keys() }

pub fn Layout.has(self, name: Str) -> Bool { @kinds.has(name) }

pub fn Layout.is_compiled(self, name: Str) -> Bool { @kinds.get(name) is some(:compiled | :stub) }

// The module that a statement imports, which may have no file at all, as when it's yet to be
// generated. If the code can't tell whether `from a import b` means a or a.b, `member` is a.b.
pub data Destination { module: Text, member: Text? = none }

// A relative import has more dots than there are packages around it.
pub data BeyondTopLevel {}

// An import leads into a folder that wasn't entered, so there's no telling where it leads on to.
pub data UnreadFolder { name: Text }

// Returns none if the statement imports something that's outside the project.
pub fn Layout.follow(self, statement: Statement, importer: Module) -> Destination? {
  claim if importer.full_name(statement.dots, statement.module) is some(full_name) {
    if @goes_unread(full_name) { fails }
  }

  written = importer.full_name(statement.dots, statement.module) else fail BeyondTopLevel {}

  // `from .__init__ import b` runs the package's own file again, and never reaches a module in it.
  module = written.trim_suffix(".__init__")
  may_hold_modules = module == written and @kinds.get(module) is not some(:plain)
  name: Text = match statement.member {
    some(member) if member != "*" and may_hold_modules => joined(module, member)
    else => module
  }

  if @unread_folder_in_way(written, name) is some(folder) { fail UnreadFolder { name: folder } }

  // `from a import b` means the module a.b if there is one, and otherwise a.
  nearest = try with_parents(name).first_where(outer => @kinds.has(outer))
  match @kinds[nearest] {
    :plain => Destination { module: nearest }
    :folder if nearest == module => Destination { module: name }
    _ if nearest == name or module == name => Destination { module: name }
    else => Destination { module, member: name }
  }
}

// An import may pass through an unread folder, or end at one, and `from a import b` may end at
// either `written`, which is a, or `name`, which is a.b. A module that's beside the folder can
// stand in for it at an end, but not for anything inside it.
fn Layout.unread_folder_in_way(self, written: Str, name: Str) -> Str? {
  with_parents(written).first_where(outer => outer != written and @unread.has(outer))
    else [written, name].first_where(end => @unread.has(end) and not @has_module_beside(end))
}

// Whether Python could load a module of this name from a file that's beside the folder.
fn Layout.has_module_beside(self, folder: Str) -> Bool {
  @kinds.get(folder) is some(:plain | :compiled)
}

// Whether an import of `written` has to go into an unread folder.
pub spec fn Layout.goes_unread(self, written: Str) -> Bool {
  any folder: Text {
    @unread.has(folder)
      and is_within(written, folder)
      and (written != folder or not @has_module_beside(folder))
  }
}
