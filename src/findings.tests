const ui = 0
const db = 1
const util = 2

fn runs(importer: Size, imported: Size) -> Import { Import { importer, imported, line: 2 } }

fn hints(importer: Size, imported: Size) -> Import {
  Import { importer, imported, line: 1, is_type_hint: true }
}

fn findings(imports: [Import], more_rules: Str = "", count_type_hints: Bool = false) -> Findings {
  sources: List<Text> = ["ui", "db", "util"]
  project = Project { modules: sources.map(name => Module { name, file: "" }), imports }
  rules = Rules.parse("layer screens: ui\nlayer storage: db\n{more_rules}")
  Findings.of(project, rules, count_type_hints)
}

test "a chain that relies on a type hint is kept apart, unless those count" {
  imports = [runs(db, util), hints(util, ui), runs(ui, db)]
  apart = findings(imports)
  expect apart.problem_count() == 0
  expect apart.hinted_chains == [Chain { from: db, to: ui, links: imports[..2] }]

  counted = findings(imports, count_type_hints: true)
  expect counted.chains == apart.hinted_chains and counted.hinted_chains == []
  expect counted.cuts.size == 1
}

test "a shorter type hint doesn't hide a chain that runs" {
  imports = [hints(db, ui), runs(db, util), runs(util, ui)]
  expect findings(imports).chains == [Chain { from: db, to: ui, links: imports[1..] }]
  expect findings(imports).hinted_chains == []
}

test "an exception doesn't hide another chain between the same ends" {
  imports = [runs(db, ui), runs(db, util), runs(util, ui)]
  expect findings(imports, "allow db -> ui").chains
    == [Chain { from: db, to: ui, links: imports[1..] }]
  expect findings(imports, "allow db -> ui\nallow util -> ui").problem_count() == 0
}

test "an exception doesn't hide a cycle" {
  found = findings([runs(db, ui), runs(ui, db)], "allow db -> ui")
  expect found.cuts.size == 1 and found.problem_count() == 1
}

test "an exception for a type hint matches in both modes" {
  found = findings([hints(db, ui)], "allow db -> ui", each(false, true))
  expect found.problem_count() == 0 and found.hinted_chains == []
}

test "a rule that matches nothing is a problem" {
  expect findings([], each("allow db -> ui", "keep db -> ui", "layer base: util, uti"))
      .problem_count()
    == 1
}

test "a type hint isn't listed while a shorter chain that runs joins the same ends" {
  sources: List<Text> = ["ui", "db", "util", "db.rows", "text"]
  named = sources.map(name => Module { name, file: "" })
  rules = Rules.parse("layer screens: ui\nlayer storage: db")
  hinted = [runs(db, util), runs(util, 4), hints(4, ui), runs(db, 3)]
  expect Findings.of(Project { modules: named, imports: hinted }, rules).hinted_chains
    == [Chain { from: db, to: ui, links: hinted[..3] }]

  found = Findings.of(Project { modules: named, imports: hinted + [runs(3, ui)] }, rules)
  expect found.hinted_chains == [] and found.chains.map(chain => chain.from) == [3]
}

test "a postponed import is in no chain of either kind, and in no cycle" {
  imports = [hints(db, ui), runs(db, ui), runs(ui, db)]
  found = findings(imports, "postpone db -> ui", each(false, true))
  expect found.chains == [] and found.hinted_chains == [] and found.cuts == []
}

test "a postponement hides no longer chain or cycle between the same ends" {
  imports = [runs(db, ui), runs(db, util), runs(util, ui), runs(ui, db)]
  found = findings(imports, "postpone db -> ui")
  expect found.chains == [Chain { from: db, to: ui, links: imports[1..3] }]
  expect found.cuts.map(cut => cut.way_back.size) == [2]
}

test "an exception still matches an import that's postponed" {
  found = findings([runs(db, ui), runs(ui, db)], "allow db -> ui\npostpone db -> ui")
  expect found.problem_count() == 0
}
