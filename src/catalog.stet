// Works out which of a project's modules an import statement means.
import ./dotted_names { with_parents }
import ./layout { Layout }
import ./listing { Listing }
import ./modules { Module }
import ./scanner { Contents, Statement }

// What's in each .py file that could be parsed, by its module's name.
pub type Scans = Map<Text, Contents>

// `from a import b` leads to the modules in both sets too, though no code shows them to be there.
pub type Catalog { pub readonly layout: Layout, data_folders: Set<Text>, only_imported: Set<Text> }

pub fn Catalog.of(listed: Listing, scans: Scans) -> Catalog {
  claim every name in listed.unread {
    if name.has('.') { result.layout.unread.has(name) }
  }

  shown = Layout.of(listed)
  Catalog {
    data_folders: data_folders(listed, shown, scans),
    only_imported: only_imported(listed, shown, scans),
    layout: shown,
  }
}

// The folders that hold no code, apart from those whose package may mean something else by the
// name.
fn data_folders(listed: Listing, shown: Layout, scans: Scans) -> Set<Text> {
  packages =
    Map.of(listed.sources.filter(module => module.is_package()), module => (module.name, module))
  Set.of(listed.folders.filter(name => {
    (outer, some(member)) = name.cut_last('.') else return false
    if shown.has(name) { return false }
    not (packages.get(outer) is some(package) and may_redefine(package, member, scans))
  }))
}

// Whether a package's __init__.py may make `member` mean anything but the module of that name.
fn may_redefine(package: Module, member: Str, scans: Scans) -> Bool {
  source = scans.get(package.name) else return true
  source.bindings.any(binding => {
    if binding.name != member { return binding.name is "*" | "__getattr__" }
    origin = binding.origin else return true
    package.full_name(origin.dots, origin.module) != package.name
  })
}

// The modules, and the packages around them, that only an import shows there to be. Each statement
// is judged by the layout alone, so the order of the imports doesn't matter.
fn only_imported(listed: Listing, shown: Layout, scans: Scans) -> Set<Text> {
  var names = Set<Text>()
  for importer in listed.sources {
    source = scans.get(importer.name) else continue
    for statement in source.statements {
      // A statement that's refused makes no module, and is reported when its targets are asked for.
      destination = shown.follow(statement, importer) catch _ { continue }
      if destination is some(found) and not shown.has(found.module) {
        for name in with_parents(found.module) {
          if not shown.has(name) { names.add(name) }
        }
      }
    }
  }

  names
}

// Returns the names of the project's modules that a statement imports.
pub fn Catalog.targets(self, statement: Statement, importer: Module, scans: Scans) -> List<Text> {
  // Whatever else there is, an import that's written to go inside an unread folder is refused.
  claim if importer.full_name(statement.dots, statement.module) is some(written) {
    if @layout.goes_unread(written) { fails }
  }

  var statements: List<Statement> = [statement]

  // `from a import *` also imports each name in the __all__ of a.
  if statement.member == "*"
      and importer.full_name(statement.dots, statement.module) is some(module)
      and scans.get(module) is some(source) {
    statements += source.star_names.map(name => Statement { ..statement, member: name })
  }

  statements.filter_map(single => @resolve(single, importer))
}

// Returns the name of the module that a statement imports, or none if it's outside the project.
fn Catalog.resolve(self, statement: Statement, importer: Module) -> Text? {
  destination = try @layout.follow(statement, importer)
  match take destination.member {
    some(name) if @data_folders.has(name) or @only_imported.has(name) => name
    else => destination.module
  }
}
