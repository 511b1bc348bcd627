// Reads a source folder into its modules and the imports between them.
import io
import ./catalog { Catalog, Scans }
import ./imports { Import }
import ./layout { BeyondTopLevel, Layout, UnreadFolder }
import ./listing { Listing, path_below }
import ./modules { Module }
import ./remarks { Remark }
import ./scanner { Scanner }

pub data Project {
  modules: List<Module> = [],  // a module's number is its position here
  imports: List<Import> = [],
  errors: List<Remark> = [],  // each of these may hide an import
  skipped: List<Remark> = [],
}

// The modules that have a .py file.
pub fn Project.sources(self) -> List<Module> { @modules.filter(module => module.file is not none) }

pub fn Project.read(folder: Path) -> Project {
  // Each .py file is scanned, unless there's an error to show for it.
  claim if succeeds and result.errors.is_empty() {
    io.read never failed
      and Scanner.scan never failed
      and Catalog.targets never failed
      and Scanner.scan.calls.size == result.sources().size
  }

  listed = Listing.read(folder)
  var project = Project { modules: listed.sources, errors: listed.errors, skipped: listed.skipped }
  scans = project.scan(folder)
  project.errors += wrong_source_errors(listed, scans)
  project.add_imports(scans, Catalog.of(listed, scans))
  project
}

// Adds an error for each .py file that's left out of the result.
fn Project.scan(edit self, folder: Path) -> Scans {
  claim @modules == old @modules
  claim if @errors.is_empty() {
    io.read never failed
      and Scanner.scan never failed
      and Scanner.scan.calls.size == @sources().size
  }

  var scans: Scans = Map()
  sources = @sources()
  for at, module in sources {
    invariant if @errors.is_empty() {
      io.read never failed and Scanner.scan never failed and Scanner.scan.calls.size == at
    }

    file = module.source_file()
    path = path_below(folder, file)
    scans[module.name] = Scanner.scan(io.read(path), module.is_package()) catch e {
      @errors.push(match e {
        io.Error(error) => Remark.unreadable(file, error)
        scanner.InvalidSource(error) => Remark { file, line: error.line, message: error.message }
      })

      continue
    }
  }

  scans
}

fn wrong_source_errors(listed: Listing, scans: Scans) -> List<Remark> {
  compiled = listed.compiled.map(module => module.name)
  listed.root.strays(listed.sources, compiled, scans).map(stray => Remark {
    file: stray.importer.source_file(),
    line: stray.line,
    message: "{stray.root_name} is imported as a package, so SOURCE may be the wrong folder",
  })
}

// Adds the imports that the statements make, and the modules that have no .py file.
fn Project.add_imports(edit self, scans: Scans, catalog: Catalog) {
  claim @sources().size == (old self).sources().size
  claim if @errors.is_empty() { (old @errors).is_empty() and Catalog.targets never failed }

  var numbers = Map<Text, Size>()
  for number, module in @modules { numbers[module.name] = number }
  for name in catalog.layout.names() { _ = @number_of(name, catalog.layout, edit numbers) }

  // `from a import f, g` is one import of a.
  var found = Set<Import>()
  for name, source in scans {
    invariant @sources().size == (old self).sources().size

    importer = numbers[name]
    module = @modules[importer]
    for statement in source.statements {
      line = statement.line
      targets = catalog.targets(statement, module, scans) catch failure {
        message: Text = match failure {
          BeyondTopLevel(_) => "relative import beyond the top-level package"
          UnreadFolder(unread) => "{unread.name} is a folder that isn't read"
        }

        @errors.push(Remark { file: module.source_file(), line, message })
        continue
      }

      for target in targets {
        imported = @number_of(target, catalog.layout, edit numbers)
        if imported != importer {
          found.add(Import { importer, imported, line, is_type_hint: statement.is_type_hint })
        }
      }
    }
  }

  @imports = found.keys()
}

// Adds the module if it's new. An import may be all that shows there to be one.
fn Project.number_of(edit self, name: Str, shown: Layout, edit numbers: Map<Text, Size>) -> Size {
  claim @sources().size == (old self).sources().size

  if not numbers.has(name) {
    numbers[name] = @modules.size
    @modules.push(Module { name, is_compiled: shown.is_compiled(name) })
  }

  numbers[name]
}
