// Judges the `postpone` lines of a project's rules, and chooses the ones to add.
import ./dependencies { Dependencies }
import ./faults { hides, is_at_fault, is_fault }
import ./import_rules { named_ends, unmatched }
import ./imports { Ends, Import }
import ./project { Project }
import ./rules { ImportRule, Rules }

// Both are in the order of the rules.
pub data Postponements { needed: Set<Ends> = Set(), needless: List<ImportRule> = [] }

// `all` is what would count if nothing were postponed.
pub fn Postponements.of(project: Project, rules: Rules, all: Dependencies) -> Postponements {
  spec postponed = named_ends(project.imports, rules.postponements, project.modules)

  // Deleting the needless lines brings back no fault, and deleting any other as well would.
  claim if project.errors.is_empty() {
    (every chain: [Import], from: Int, to: Int {
      if is_fault(all, chain, from, to) and hides(postponed, chain) { hides(result.needed, chain) }
    })
      and every ends in result.needed {
        postponed.has(ends) and is_at_fault(all, ends, result.needed)
      }
  }

  claim if project.errors.is_empty() {
    every ends in postponed {
      if is_at_fault(all, ends, postponed) { result.needed.has(ends) }
    }
  }

  claim every rule: ImportRule {
    result.needless.has(rule)
      == (project.errors.is_empty()
        and rules.postponements.has(rule)
        and every link in project.imports {
          not (import_rules.names(rule, link, project.modules) and result.needed.has(link.ends()))
        })
  }

  claim if not project.errors.is_empty() {
    every ends: Ends {
      result.needed.has(ends)
        == named_ends(all.imports, rules.postponements, project.modules).has(ends)
    }
  }

  if rules.postponements.is_empty() { return Postponements {} }

  // What wasn't read may be what a line is needed for.
  if not project.errors.is_empty() {
    return Postponements { needed: named_ends(all.imports, rules.postponements, project.modules) }
  }

  needed = faults.needed(all, named_ends(project.imports, rules.postponements, project.modules))
  at_fault = project.imports.filter(link => needed.has(link.ends()))
  Postponements { needed, needless: unmatched(at_fault, rules.postponements, project.modules) }
}

// The imports to postpone as well, so that no fault is left, in the order of their names.
pub fn to_add(project: Project, rules: Rules, count_type_hints: Bool) -> Set<Ends> {
  spec all = Dependencies.of(project, rules).counted(count_type_hints)
  spec already = named_ends(project.imports, rules.postponements, project.modules)
  claim every chain: [Import], from: Int, to: Int {
    if is_fault(all, chain, from, to) { hides(already, chain) or hides(result, chain) }
  }

  // So with all of their lines added, in any place, `Postponements.of` calls each one needed.
  claim every both: Set<Ends> {
    if every ends in both { already.has(ends) or result.has(ends) } {
      every ends in result { not already.has(ends) and is_at_fault(all, ends, both) }
    }
  } by {
    faults.at_fault_in_whole(all.without(already), all, already, result, both)
  }

  postponed = named_ends(project.imports, rules.postponements, project.modules)
  left = Dependencies.of(project, rules).counted(count_type_hints).without(postponed)
  kept = named_ends(project.imports, rules.keeps, project.modules)
  by_name = faults.enough_to_remove(left, kept).keys().sorted_by(((importer, imported)) => {
    (project.modules[importer].name[..], project.modules[imported].name[..])
  })

  proof faults.faults_that_are_left(left, all, already)
  faults.needed(left, Set.of(by_name))
}
