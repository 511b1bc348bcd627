// Reads a source folder into its modules and the imports between them.
import io
import ./dotted_names { with_parents }
import ./imports { Import }
import ./symlinks
import ./modules { Catalog, Compiled, Module }
import ./roots { Root }
import ./scanner { Contents, Line, Scanner }

// Something to tell the user about a file or a folder below the source folder.
pub data Remark { file: Text, line: Line? = none, message: Text }

pub data Project {
  modules: List<Module> = [],  // a module's number is its position here
  imports: List<Import> = [],
  errors: List<Remark> = [],  // each of these may hide an import
  skipped: List<Remark> = [],
}

// The modules that have a .py file.
pub fn Project.sources(self) -> List<Module> { @modules.filter(module => module.file is not none) }

pub fn Project.read(folder: Path) -> Project {
  // Each .py file is scanned, unless there's an error to show for it.
  claim if succeeds and result.errors.is_empty() {
    io.read never failed
      and Scanner.scan never failed
      and Catalog.targets never failed
      and Scanner.scan.calls.size == result.sources().size
  }

  var project = Project {}, unread = List<Text>()
  entries = io.walk(
    folder,
    enter: below => {
      is_entered = not is_hidden(below) and not is_virtual_environment(folder, below)
      if not is_entered { unread.push(below) }
      is_entered
    },
    on_failure: (below, e) => project.errors.push(unreadable(below, e)),
  )

  root = Root.of(folder, is_package: entries.any(entry => entry.name == "__init__.py"))
  visible = entries.filter(entry => not is_hidden(entry.name))
  files = visible.filter(entry => entry.stat.kind is not :folder)
  for entry in files { project.add_entry(entry, root.package) }
  project.skip_shadowed_modules()

  compiled = files.filter_map(entry => Compiled.in_file(entry.name, root.package))
  unread += visible.filter(entry => may_be_linked_folder(folder, entry)).map(entry => entry.name)
  unread_names = unread.filter_map(path => modules.folder_name(path, root.package))
  folders = visible.filter(entry => entry.stat.kind is :folder)
  folder_names = folders.filter_map(entry => modules.folder_name(entry.name, root.package))
  contents = project.scan(folder)
  project.check_root(root, compiled.map(module => module.name), contents)

  var catalog = Catalog.of(project.modules, compiled, unread_names)
  catalog.add_data_folders(folder_names, project.modules, contents)
  catalog.add_imported(project.modules, contents)
  project.add_imports(contents, catalog)
  project
}

fn Project.add_entry(edit self, entry: io.WalkEntry, root_package: Str) {
  file = entry.name
  if not file.ends_with(".py") {
    if entry.stat.kind is :link and not file.has('.') {
      @skipped.push(Remark { file, message: "only links to .py files are followed" })
    }
  } else if Module.in_file(file, root_package) is some(module) {
    @modules.push(module)
  } else {
    @skipped.push(Remark { file, message: "a dot in its path keeps it from being imported" })
  }
}

// Given both a.py and a/__init__.py, Python only ever loads the package. If the folder a has no
// __init__.py, it only ever loads a.py.
fn Project.skip_shadowed_modules(edit self) {
  packages = Set.of(@modules.filter(module => module.is_package()).map(module => module.name))
  plain = Set.of(@modules.map(module => module.name).filter(name => not packages.has(name)))
  for module in replace(edit @modules, []) {
    file = module.source_file()
    if with_parents(module.name)[1..].any(outer => plain.has(outer)) {
      @skipped.push(Remark { file, message: "a module has the same name as a folder that it's in" })
    } else if not module.is_package() and packages.has(module.name) {
      @skipped.push(Remark { file, message: "a package has the same name" })
    } else {
      @modules.push(module)
    }
  }
}

// Returns what's in each .py file, by its module's name, and adds an error for any that's left out.
fn Project.scan(edit self, folder: Path) -> Map<Text, Contents> {
  claim @modules == old @modules
  claim if @errors.is_empty() {
    io.read never failed
      and Scanner.scan never failed
      and Scanner.scan.calls.size == @sources().size
  }

  var contents = Map<Text, Contents>()
  sources = @sources()
  for at, module in sources {
    invariant if @errors.is_empty() {
      io.read never failed and Scanner.scan never failed and Scanner.scan.calls.size == at
    }

    file = module.source_file()
    path = path_below(folder, file)
    contents[module.name] = Scanner.scan(io.read(path), module.is_package()) catch e {
      @errors.push(match e {
        io.Error(error) => unreadable(file, error)
        scanner.InvalidSource(error) => Remark { file, line: error.line, message: error.message }
      })

      continue
    }
  }

  contents
}

fn Project.check_root(edit self, root: Root, compiled: [Text], contents: Map<Text, Contents>) {
  @errors += root.strays(@modules, compiled, contents).map(stray => Remark {
    file: stray.importer.source_file(),
    line: stray.line,
    message: "{stray.root_name} is imported as a package, so SOURCE may be the wrong folder",
  })
}

// Adds the imports that the statements make, and the modules that have no .py file.
fn Project.add_imports(edit self, contents: Map<Text, Contents>, catalog: Catalog) {
  claim @sources().size == (old self).sources().size
  claim if @errors.is_empty() { (old @errors).is_empty() and Catalog.targets never failed }

  var numbers = Map<Text, Size>()
  for number, module in @modules { numbers[module.name] = number }
  for name in catalog.names() { _ = @number_of(name, catalog, edit numbers) }

  // `from a import f, g` is one import of a.
  var found = Set<Import>()
  for name, source in contents {
    invariant @sources().size == (old self).sources().size

    importer = numbers[name]
    module = @modules[importer]
    for statement in source.statements {
      line = statement.line
      targets = catalog.targets(statement, module, contents) catch failure {
        message: Text = match failure {
          modules.BeyondTopLevel(_) => "relative import beyond the top-level package"
          modules.UnreadFolder(unread) => "{unread.name} is a folder that isn't read"
        }

        @errors.push(Remark { file: module.source_file(), line, message })
        continue
      }

      for target in targets {
        imported = @number_of(target, catalog, edit numbers)
        if imported != importer {
          found.add(Import { importer, imported, line, is_type_hint: statement.is_type_hint })
        }
      }
    }
  }

  @imports = found.keys()
}

// Adds the module if it's new. An import may be all that shows there to be one.
fn Project.number_of(
  edit self,
  name: Str,
  catalog: Catalog,
  edit numbers: Map<Text, Size>,
) -> Size {
  claim @sources().size == (old self).sources().size

  if not numbers.has(name) {
    numbers[name] = @modules.size
    @modules.push(Module { name, is_compiled: catalog.is_compiled(name) })
  }

  numbers[name]
}

fn unreadable(file: Str, error: io.Error) -> Remark { Remark { file, message: "{error.reason}" } }

fn is_hidden(below: Str) -> Bool { last_name(below).starts_with(".") }

// A folder that can't be looked into is entered, so that the walk reports it.
fn is_virtual_environment(folder: Path, below: Str) -> Bool {
  io.exists(path_below(folder, "{below}/pyvenv.cfg")) catch io.Error { reason: :denied, .. } {
    false
  }
}

// A symlink that can't be followed is taken for one, so that importing from it is an error.
fn may_be_linked_folder(folder: Path, entry: io.WalkEntry) -> Bool {
  entry.stat.kind is :link and not (symlinks.leads_to_file(folder, entry.name) catch _ { false })
}

fn last_name(path: Str) -> Str { path.cut_last('/').1 else path }

fn path_below(folder: Path, below: Str) -> Path {
  folder.inside(below) else panic("a walk only gives names inside its folder")
}
