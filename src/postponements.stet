// Judges the `postpone` lines of a project's rules, and chooses the ones to add.
import ./exceptions { named_ends, unexcused, unmatched }
import ./faults { Links }
import ./findings { depths_of }
import ./imports { Ends }
import ./loads { with_loads }
import ./project { Project }
import ./rules { Exception, Rules }

// Both lists are in the order of the rules.
pub data Postponements { needed: List<Ends> = [], needless: List<Exception> = [] }

pub fn Postponements.of(project: Project, rules: Rules, count_type_hints: Bool) -> Postponements {
  if rules.postponements.is_empty() { return Postponements {} }

  links = links_of(project, rules, count_type_hints)

  // What wasn't read may be what a line is needed for.
  if not project.errors.is_empty() {
    return Postponements { needed: named_ends(links.imports, rules.postponements, project.modules) }
  }

  needed = links.needed(named_ends(project.imports, rules.postponements, project.modules))
  is_needed = Set.of(needed)
  at_fault = project.imports.filter(link => is_needed.has(link.ends()))
  Postponements { needed, needless: unmatched(at_fault, rules.postponements, project.modules) }
}

// The imports to postpone as well, so that no fault is left, in the order of their names.
pub fn to_add(project: Project, rules: Rules, count_type_hints: Bool) -> List<Ends> {
  postponed = named_ends(project.imports, rules.postponements, project.modules)
  left = links_of(project, rules, count_type_hints).without(postponed)
  left.needed(left.enough_to_remove().sorted_by(((importer, imported)) => {
    (project.modules[importer].name[..], project.modules[imported].name[..])
  }))
}

// What would count if nothing were postponed.
fn links_of(project: Project, rules: Rules, count_type_hints: Bool) -> Links {
  depths = depths_of(project, rules)
  steps = with_loads(
    unexcused(project.imports, rules.exceptions, project.modules),
    project.modules,
    depths,
  )
  Links {
    depths,
    imports: project.imports.filter(link => count_type_hints or not link.is_type_hint),
    steps: steps.filter(link => count_type_hints or not link.is_type_hint),
  }
}
