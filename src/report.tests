import ./samples { module_count }
import ./worlds { Drawn, apps, common, db, hint_line, iso, ui }

// With two modules in each layer, chains can share all of their steps.
const two_layers = "layer screens: ui, apps\nlayer storage: app.db, app.common.dates.iso"

// Each import gets a line of its own, and loads no package.
fn project_of(drawn: [Drawn]) -> Project {
  imports = List.filled_by(drawn.size, at => Import { ..drawn[at].to_import(), line: at + 1 })
  worlds.project_of(imports, has_init: [false; module_count])
}

// What a reader can learn from the chains under one title.
data Listing { lines: Set<Int> = Set(), written_count: Int = 0, folded_count: Int = 0 }

// No two imports have the same line, so a line's number is enough to tell which it is.
fn listing(report: Str, title: Str) -> Listing {
  var found = Listing {}
  for section in report.split_text("\n\n") {
    (heading, steps) = (section.strip_prefix("{title}: ") else continue).cut('\n')
    if steps is some(text) {
      found.written_count += 1
      found.lines.extend(numbers_in(text))
    } else {
      found.folded_count += numbers_in(heading)[0]
    }
  }

  found
}

fn numbers_in(text: Str) -> List<Int> {
  text.split_in(ascii_set(" :,)\n")).filter_map(word => word.to_int())
}

// Checks that no line that keeps one of the chains alive is left out, and that none goes uncounted.
fn expect_listed(found: Listing, chains: [Chain], imports: [Import]) {
  steps = chains.flat_map(chain => chain.links.map(link => link.ends()))
  at_fault = imports.filter(link => steps.has(link.ends()))
  expect found.lines.keys().sorted() == at_fault.map(link => Int(link.line))
  expect found.written_count + found.folded_count == chains.size
}

fn check_folding(drawn: [Drawn], count_type_hints: Bool) -> Listing {
  project = project_of(drawn)
  rules = Rules.parse(two_layers)
  findings = Findings.of(project, rules, count_type_hints)
  report = render(findings, project, rules, Places { source: ".", rules: "rules" })

  counted = project.imports.filter(link => count_type_hints or not link.is_type_hint)
  forbidden = listing(report, "Forbidden")
  expect_listed(forbidden, findings.chains, counted)
  expect_listed(
    listing(report, "Through type hints, not counted"),
    findings.hinted_chains,
    project.imports,
  )

  // This doesn't rely on the findings: an import straight from storage to a screen is at fault.
  for link in counted {
    if [db, iso].has(link.importer) and [ui, apps].has(link.imported) {
      expect forbidden.lines.has(link.line)
    }
  }

  forbidden
}

test "folding chains into a count never hides an import" (drawn: [Drawn], count_type_hints: Bool) {
  _ = check_folding(drawn, count_type_hints)
}

// Drawn imports alone seldom give a chain to fold, so these are added to some that do.
test "folding chains that share a helper never hides an import" (
  drawn: [Drawn],
  hints: [Bool; 4],
  count_type_hints: Bool,
) {
  lines: List<worlds.FewLines> = hints.map(is_hint => if is_hint { hint_line } else { 1 })
  shared_helper = [
    Drawn { importer: db, imported: common, line: lines[0] },
    Drawn { importer: iso, imported: common, line: lines[1] },
    Drawn { importer: common, imported: ui, line: lines[2] },
    Drawn { importer: common, imported: apps, line: lines[3] },
  ]

  forbidden = check_folding(drawn + shared_helper, count_type_hints)
  if drawn.is_empty() and count_type_hints { expect forbidden.folded_count == 1 }
}
