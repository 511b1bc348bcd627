// Matches `allow`, `postpone` and `keep` lines with the imports that they name.
import ./imports { Ends, Import }
import ./modules { Module }
import ./rules { ImportRule }

// Both names have to be exact. A package's name means its __init__.py, and nothing below it.
pub spec fn names(rule: ImportRule, link: Import, modules: [Module]) -> Bool {
  modules.get(link.importer) is some(importer)
    and modules.get(link.imported) is some(imported)
    and importer.name == rule.importer
    and imported.name == rule.imported
}

pub fn unexcused(imports: [Import], exceptions: [ImportRule], modules: [Module]) -> List<Import> {
  claim every link: Import {
    result.has(link)
      == (imports.has(link)
        and every exception in exceptions { not names(exception, link, modules) })
  }

  excused = Set.of(exceptions.map(exception => (exception.importer, exception.imported)))
  imports.filter(link => not excused.has(names_of(link, modules)))
}

pub fn unmatched(imports: [Import], rules: [ImportRule], modules: [Module]) -> List<ImportRule> {
  claim every rule: ImportRule {
    result.has(rule)
      == (rules.has(rule) and every link in imports { not names(rule, link, modules) })
  }

  present = Set.of(imports.map(link => names_of(link, modules)))
  rules.filter(rule => not present.has((rule.importer, rule.imported)))
}

pub fn matched(imports: [Import], rules: [ImportRule], modules: [Module]) -> List<ImportRule> {
  claim every rule: ImportRule {
    result.has(rule) == (rules.has(rule) and any link in imports { names(rule, link, modules) })
  }

  idle = Set.of(unmatched(imports, rules, modules))
  rules.filter(rule => not idle.has(rule))
}

// The ends of the imports that some rules name, in the order of those rules.
pub fn named_ends(imports: [Import], rules: [ImportRule], modules: [Module]) -> Set<Ends> {
  claim every ends: Ends {
    result.has(ends) == any link in imports {
      link.ends() == ends and any rule in rules { names(rule, link, modules) }
    }
  }

  if rules.is_empty() { return Set() }

  by_names = imports.group_by(link => names_of(link, modules))
  prove every key, alike in by_names {
    every link in alike { imports.has(link) and names_of(link, modules) == key }
  }

  named = rules.flat_map(rule => by_names.get((rule.importer, rule.imported)) else [])
  prove every link: Import {
    named.has(link) == (imports.has(link) and any rule in rules { names(rule, link, modules) })
  }

  Set.of(named.map(link => link.ends()))
}

fn names_of(link: Import, modules: [Module]) -> (Text, Text) {
  (modules[link.importer].name, modules[link.imported].name)
}
