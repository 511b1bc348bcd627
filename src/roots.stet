// Names the source folder, and notices when the code knows it or a package in src by another name.
import io
import ./dotted_names { joined, top_name, with_parents }
import ./modules { Module }
import ./scanner { Contents, Line, Statement }

pub data Root {
  package: Text,            // what begins every module's name, if the folder has an __init__.py
  other_names: List<Text>,  // what would, if the top of the project were further out
}

pub fn Root.of(folder: Path, is_package: Bool) -> Root {
  parts =
    io.real_path(folder).split('/').filter(part => not part.is_empty()).map(part => Text(part))

  // Python knows a linked package by the link's name.
  name = folder.name()?.bytes.utf8_lossy() else parts.last() else ""
  var other_names = List.filled_by(parts.size, at => parts[at..].join("."))
  other_names.push(name)
  Root { package: if is_package { name } else { "" }, other_names }
}

// A name that the code may know a folder by, and what begins its modules' names here.
data Alias { name: Text, package: Text }

// An import of one of the project's modules, by way of an alias.
pub data StrayImport { importer: Module, line: Line, root_name: Text }

// Such imports would all be taken for another project's. This returns the first that's by another
// name for the source folder, and the first for each package in src.
pub fn Root.strays(
  self,
  sources: [Module],
  compiled: [Text],
  contents: Map<Text, Contents>,
) -> List<StrayImport> {
  code = Code.of(sources, contents)
  own_aliases = @other_names.map(name => Alias { name, package: @package })
  var strays = own_aliases.filter_map(alias => code.first_stray(alias))
  strays.truncate(1)

  for alias in sources.filter_map(module => @alias_in_src(module)) {
    if compiled.has(alias.name) or strays.any(stray => stray.root_name == alias.name) { continue }
    if code.first_stray(alias) is some(stray) { strays.push(stray) }
  }

  strays
}

// For a package that's directly in src, where that's the source folder or is directly inside it.
fn Root.alias_in_src(self, module: Module) -> Alias? {
  match module.source_file().split('/').list() {
    ["src", name, "__init__.py"] => Alias { name, package: module.name }
    [name, "__init__.py"] if @other_names.has("src") => Alias { name, package: module.name }
    else => none
  }
}

// What an alias is judged against.
type Code {
  names: Set<Text>,
  top_names: Set<Text>,
  statements: Map<Text, List<Site>>,  // by the top-level name that they begin with
}

data Site { importer: read Module, statement: read Statement }

fn Code.of(sources: [Module], contents: Map<Text, Contents>) -> Code {
  var statements = Map<Text, List<Site>>()
  for importer in sources {
    source = contents.get(importer.name) else continue
    for statement in source.statements {
      statements.get_or_insert(top_name(statement.module), []).push(Site { importer, statement })
    }
  }

  Code {
    names: Set.of(sources.map(module => module.name)),
    top_names: Set.of(sources.map(module => Text(top_name(module.name)))),
    statements,
  }
}

// A folder may well be named after a library that it uses, as django/ often is, so most of the
// imports of that name have to fit what's here.
fn Code.first_stray(self, alias: Alias) -> StrayImport? {
  if @top_names.has(top_name(alias.name)) { return none }

  var strays = List<StrayImport>(), other_count = 0
  for Site { importer, statement } in try @statements.get(top_name(alias.name)) {
    inner_names = names_below(alias.name, statement) else continue
    if inner_names.any(inner => @names.has(joined(alias.package, inner))) {
      strays.push(StrayImport { importer, line: statement.line, root_name: alias.name })
    } else {
      other_count += 1
    }
  }

  if strays.size > other_count { strays[0] } else { none }
}

// For `from outer.a import b`, that's a and a.b. It's none if the statement isn't about `outer`.
fn names_below(outer: Str, statement: Statement) -> List<Text>? {
  if statement.dots > 0 or not with_parents(statement.module).has(outer) { return none }

  full_names = [statement.module, joined(statement.module, statement.member else "")]
  full_names.filter_map(name => name.strip_prefix("{outer}.").map(inner => Text(inner)))
}
