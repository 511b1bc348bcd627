// Walks a source folder, and sorts what's in it by what Python would make of each entry.
import io
import ./dotted_names { with_parents }
import ./modules { Compiled, Module, folder_name }
import ./remarks { Remark }
import ./roots { Root }
import ./symlinks

pub data Listing {
  root: Root,
  sources: List<Module> = [],  // the modules that have a .py file
  compiled: List<Compiled> = [],
  folders: List<Text> = [],  // each by the name that would import it
  unread: List<Text> = [],   // the same, for those that aren't entered, such as a linked one
  errors: List<Remark> = [],
  skipped: List<Remark> = [],
}

pub fn Listing.read(folder: Path) -> Listing {
  var unentered = List<Text>(), errors = List<Remark>()
  entries = io.walk(
    folder,
    enter: below => {
      is_entered = not is_hidden(below) and not is_virtual_environment(folder, below)
      if not is_entered { unentered.push(below) }
      is_entered
    },
    on_failure: (below, e) => errors.push(Remark.unreadable(below, e)),
  )

  root = Root.of(folder, is_package: entries.any(entry => entry.name == "__init__.py"))
  unread = unentered.filter_map(path => folder_name(path, root.package))
  var listing = Listing { root, unread, errors }
  for entry in entries {
    if is_hidden(entry.name) { continue }
    match entry.stat.kind {
      :folder => listing.add_folder(entry.name)
      :link => listing.add_symlink(folder, entry.name)
      else => listing.add_file(entry.name)
    }
  }

  listing.skip_shadowed_modules()
  listing
}

fn Listing.add_folder(edit self, path: Str) {
  if folder_name(path, @root.package) is some(name) { @folders.push(name) }
}

// A symlink whose name has an ending is judged by that name, as any file is.
fn Listing.add_symlink(edit self, folder: Path, path: Str) {
  name = folder_name(path, @root.package) else return @add_file(path)
  @skip(path, "only links to .py files are followed")

  // One that can't be followed is taken for a folder, so that importing from it is an error.
  if not (symlinks.leads_to_file(folder, path) catch _ { false }) { @unread.push(name) }
}

fn Listing.add_file(edit self, file: Str) {
  if Module.in_file(file, @root.package) is some(module) {
    @sources.push(module)
  } else if Compiled.in_file(file, @root.package) is some(module) {
    @compiled.push(module)
  } else if file.ends_with(".py") {
    @skip(file, "a dot in its path keeps it from being imported")
  }
}

// Given both a.py and a/__init__.py, Python only ever loads the package. If the folder a has no
// __init__.py, it only ever loads a.py.
fn Listing.skip_shadowed_modules(edit self) {
  packages = Set.of(@sources.filter(module => module.is_package()).map(module => module.name))
  plain = Set.of(@sources.map(module => module.name).filter(name => not packages.has(name)))
  for module in replace(edit @sources, []) {
    if with_parents(module.name)[1..].any(outer => plain.has(outer)) {
      @skip(module.source_file(), "a module has the same name as a folder that it's in")
    } else if not module.is_package() and packages.has(module.name) {
      @skip(module.source_file(), "a package has the same name")
    } else {
      @sources.push(module)
    }
  }
}

fn Listing.skip(edit self, file: Str, message: Str) { @skipped.push(Remark { file, message }) }

fn is_hidden(below: Str) -> Bool { last_name(below).starts_with(".") }

// A folder that can't be looked into is entered, so that the walk reports it.
fn is_virtual_environment(folder: Path, below: Str) -> Bool {
  io.exists(path_below(folder, "{below}/pyvenv.cfg")) catch io.Error { reason: :denied, .. } {
    false
  }
}

fn last_name(path: Str) -> Str { path.cut_last('/').1 else path }

pub fn path_below(folder: Path, below: Str) -> Path {
  folder.inside(below) else panic("a walk only gives names inside its folder")
}
