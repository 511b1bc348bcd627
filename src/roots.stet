// Names the source folder, and notices when the code in it knows it by another name.
import io
import ./modules { Module, joined }
import ./scanner { Contents, Line, Statement }

pub data Root {
  package: Text,            // what begins every module's name, if the folder has an __init__.py
  other_names: List<Text>,  // what would, if the top of the project were further out
}

pub fn Root.of(folder: Path, is_package: Bool) -> Root {
  parts =
    io.real_path(folder).split('/').filter(part => not part.is_empty()).map(part => Text(part))

  // Python knows a linked package by the link's name.
  name = folder.name()?.bytes.utf8_lossy() else parts.last() else ""
  var other_names = List.filled_by(parts.size, at => parts[at..].join("."))
  other_names.push(name)
  Root { package: if is_package { name } else { "" }, other_names }
}

// An import of one of the project's modules, by way of another name for the source folder.
pub data StrayImport { importer: Module, line: Line, root_name: Text }

// Such imports would all be taken for another project's. A folder may well be named after a library
// that it uses, as django/ often is, so most of the imports of that name have to fit what's here.
pub fn Root.first_stray(self, sources: [Module], contents: Map<Text, Contents>) -> StrayImport? {
  names = Set.of(sources.map(module => module.name))
  top_names = Set.of(sources.map(module => module.name.cut('.').0))
  for root_name in @other_names {
    if top_names.has(root_name.cut('.').0) { continue }

    var strays = List<StrayImport>(), other_count = 0
    for importer in sources {
      source = contents.get(importer.name) else continue
      for statement in source.statements {
        inner_names = names_below(root_name, statement) else continue
        if inner_names.any(inner => names.has(joined(@package, inner))) {
          strays.push(StrayImport { importer, line: statement.line, root_name })
        } else {
          other_count += 1
        }
      }
    }

    if strays.size > other_count { return strays[0] }
  }

  none
}

// For `from outer.a import b`, that's a and a.b. It's none if the statement isn't about `outer`.
fn names_below(outer: Str, statement: Statement) -> List<Text>? {
  if statement.dots > 0 or not modules.with_parents(statement.module).has(outer) { return none }

  full_names = [statement.module, joined(statement.module, statement.member else "")]
  full_names.filter_map(name => name.strip_prefix("{outer}.").map(inner => Text(inner)))
}
