// Judges the `postpone` lines of a project's rules, and chooses the ones to add.
import ./import_rules { named_ends, unexcused, unmatched }
import ./faults { Dependencies, hides }
import ./findings { depths_of }
import ./imports { Ends, Import }
import ./loads { with_loads }
import ./project { Project }
import ./rules { ImportRule, Rules }

// Both are in the order of the rules.
pub data Postponements { needed: Set<Ends> = Set(), needless: List<ImportRule> = [] }

pub fn Postponements.of(project: Project, rules: Rules, count_type_hints: Bool) -> Postponements {
  spec all = dependencies_of(project, rules, count_type_hints)
  spec postponed = named_ends(project.imports, rules.postponements, project.modules)

  // Deleting the needless lines brings back no fault, and deleting any other as well would.
  claim if project.errors.is_empty() {
    (every chain: [Import], from: Int, to: Int {
      if all.is_fault(chain, from, to) and hides(postponed, chain) { hides(result.needed, chain) }
    })
      and every ends in result.needed {
        postponed.has(ends) and all.is_at_fault(ends, result.needed)
      }
  }

  claim if project.errors.is_empty() {
    every ends in postponed {
      if all.is_at_fault(ends, postponed) { result.needed.has(ends) }
    }
  }

  claim every rule: ImportRule {
    result.needless.has(rule)
      == (project.errors.is_empty()
        and rules.postponements.has(rule)
        and every link in project.imports {
          not (import_rules.names(rule, link, project.modules) and result.needed.has(link.ends()))
        })
  }

  claim if not project.errors.is_empty() {
    every ends: Ends {
      result.needed.has(ends)
        == named_ends(all.imports, rules.postponements, project.modules).has(ends)
    }
  }

  if rules.postponements.is_empty() { return Postponements {} }

  dependencies = dependencies_of(project, rules, count_type_hints)

  // What wasn't read may be what a line is needed for.
  if not project.errors.is_empty() {
    return Postponements {
      needed: named_ends(dependencies.imports, rules.postponements, project.modules),
    }
  }

  needed = dependencies.needed(named_ends(project.imports, rules.postponements, project.modules))
  at_fault = project.imports.filter(link => needed.has(link.ends()))
  Postponements { needed, needless: unmatched(at_fault, rules.postponements, project.modules) }
}

// The imports to postpone as well, so that no fault is left, in the order of their names.
pub fn to_add(project: Project, rules: Rules, count_type_hints: Bool) -> Set<Ends> {
  spec all = dependencies_of(project, rules, count_type_hints)
  spec already = named_ends(project.imports, rules.postponements, project.modules)
  claim every chain: [Import], from: Int, to: Int {
    if all.is_fault(chain, from, to) { hides(already, chain) or hides(result, chain) }
  }

  // So with all of their lines added, in any place, `Postponements.of` calls each one needed.
  claim every both: Set<Ends> {
    if every ends in both { already.has(ends) or result.has(ends) } {
      every ends in result { not already.has(ends) and all.is_at_fault(ends, both) }
    }
  } by {
    faults.at_fault_in_whole(all.without(already), all, already, result, both)
  }

  postponed = named_ends(project.imports, rules.postponements, project.modules)
  left = dependencies_of(project, rules, count_type_hints).without(postponed)
  kept = named_ends(project.imports, rules.keeps, project.modules)
  by_name = left.enough_to_remove(kept).keys().sorted_by(((importer, imported)) => {
    (project.modules[importer].name[..], project.modules[imported].name[..])
  })

  prove every chain: [Import], from: Int, to: Int {
    left.is_fault(chain, from, to) == (all.is_fault(chain, from, to) and not hides(already, chain))
  }

  left.needed(Set.of(by_name))
}

// What would count if nothing were postponed.
fn dependencies_of(project: Project, rules: Rules, count_type_hints: Bool) -> Dependencies {
  spec layers = depths_of(project, rules)
  spec bound = with_loads(
    unexcused(project.imports, rules.exceptions, project.modules),
    project.modules,
    layers,
  )
  claim result.depths == layers
  claim every link: Import {
    result.imports.has(link)
      == (project.imports.has(link) and (count_type_hints or not link.is_type_hint))
  }

  claim every step: Import {
    result.steps.has(step) == (bound.has(step) and (count_type_hints or not step.is_type_hint))
  }

  depths = depths_of(project, rules)
  steps = with_loads(
    unexcused(project.imports, rules.exceptions, project.modules),
    project.modules,
    depths,
  )
  Dependencies {
    depths,
    imports: project.imports.filter(link => count_type_hints or not link.is_type_hint),
    steps: steps.filter(link => count_type_hints or not link.is_type_hint),
  }
}
