// Holds the printed chains against a slow model, in generated projects of nested packages.
import ./findings { Findings }
import ./report
import ./samples { distance, module_count }
import ./worlds { Drawn, FewLines, Step, World, common, dates, db, iso, names, ui }

// Checks that a printed step is the first of its kind and lists the rest, and returns where it
// leads.
fn follow(world: World, from: Int, printed: Str, steps: [Step]) -> Int {
  file = world.project().modules[from].source_file()
  made = steps.filter(step => step.link.importer == from).filter(step => {
    alike = steps.filter(other => other.link.ends() == step.link.ends())
    lines = Set.of(alike.map(other => other.link.line)).keys().sorted()
    others = lines[1..].map(line => "line {line}").join(", ")
    ending: Text = if others.is_empty() { "" } else { " (also {others})" }
    step.link.line == lines[0] and printed == "  {file}:{lines[0]}: {step.wording}{ending}"
  })

  expect made.size == 1
  made[0].link.imported
}

fn check_chains(world: World, text: Str, title: Str, steps: [Step]) {
  for section in text.split_text("\n\n") {
    (heading, some(printed)) =
      (section.strip_prefix("{title}: ") else continue).cut('\n') else continue
    [from, to] = heading.words().filter_map(word => names.find(word)) else panic("it has two ends")
    var reached = from
    for step in printed.lines() { reached = follow(world, reached, step, steps) }
    expect reached == to
      and printed.lines().size == distance(steps.map(step => step.link), from, to)
  }
}

fn check_report(world: World, count_type_hints: Bool) {
  project = world.project()
  rules = world.rules()
  findings = Findings.of(project, rules, count_type_hints)
  text = report.render(findings, project, rules, report.Places { source: ".", rules: "rules" })
  counted = world.steps(count_type_hints)
  check_chains(world, text, "Forbidden", counted)
  check_chains(world, text, "Through type hints, not counted", world.steps(with_hints: true))

  var reaches_up = false
  for from, lower in names {
    for to, higher in names {
      if rules.depth_of(higher) is some(above)
          and rules.depth_of(lower) is some(below)
          and above < below
          and distance(counted.map(step => step.link), from, to) is not none {
        reaches_up = true
      }
    }
  }

  expect text.lines().any(line => line.starts_with("Forbidden: ")) == reaches_up
}

test "each printed step is the model's, and no chain is missed or too long" (
  world: World,
  count_type_hints: Bool,
) {
  check_report(world, count_type_hints)
}

// Drawn imports alone seldom need a load, so these are added to some that do.
test "no chain is missed when storage imports from deep in a package that imports a screen" (
  drawn: [Drawn],
  excused: Drawn,
  lines: [FewLines; 3],
  count_type_hints: Bool,
) {
  through_load: List<Drawn> = [
    Drawn { importer: db, imported: iso, line: lines[0] },
    Drawn { importer: db, imported: dates, line: lines[1] },
    Drawn { importer: common, imported: ui, line: lines[2] },
  ]

  world = World {
    drawn: through_load + drawn,
    excused: [excused] + through_load[..each(0, 1)],
    postponed: through_load[1..each(1, 2)],
    has_init: [true; module_count],
    in_lowest_layer: none,
  }

  check_report(world, count_type_hints)
}
