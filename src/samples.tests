// Small generated graphs, and a slow model of distance, for the other modules' tests.
import ./imports { Import }

pub const module_count = 7

pub type Number = Int where 0 <= it < module_count

// Each import gets a line of its own. As in a project, no module imports itself.
pub fn imports_of(pairs: [(Number, Number)]) -> List<Import> {
  var imports = List<Import>()
  for index, (importer, imported) in pairs {
    if importer != imported { imports.push(Import { importer, imported, line: index + 1 }) }
  }

  imports
}

// The fewest imports that lead from one module to another, if any do.
pub fn distance(imports: [Import], from: Int, to: Int) -> Int? {
  var ends: List<Int> = [from]
  for steps in 0..=imports.size {
    if ends.has(to) { return steps }
    ends = imports.filter(link => ends.has(link.importer)).map(link => Int(link.imported))
  }

  none
}
