// Holds the printed chains against a slow model, in generated projects of nested packages.
import ./findings { Findings }
import ./project { Project }
import ./report
import ./rules { Rules }
import ./samples { Number, distance, module_count }

const names: List<Text> = ["ui", "a", "a.db", "a.b", "a.b.c", "a.b.c.d", "ab"]

// With so few lines, two imports often share one. Those on line 2 are type hints.
type FewLines = Int where 1 <= it <= 4

data Drawn { importer: Number, imported: Number, line: FewLines }

data World {
  drawn: List<Drawn>,
  excused: List<Drawn>,  // as in exceptions, only their ends matter
  postponed: List<Drawn>,
  has_init: [Bool; module_count],
  in_lowest_layer: Number?,
}

// A step, and what the report should say of it.
data Step { link: Import, wording: Text }

fn World.project(self) -> Project {
  modules = List.filled_by(module_count, at => Module {
    name: names[at],
    file: if @has_init[at] { "{at}/__init__.py" } else { "{at}/m.py" },
  })

  imports = @drawn.filter(link => link.importer != link.imported).map(link => Import {
    importer: link.importer,
    imported: link.imported,
    line: link.line,
    is_type_hint: link.line == 2,
  })

  Project { modules, imports: Set.of(imports).keys().sorted_by(link => link.line) }
}

fn World.rules(self) -> Rules {
  var text = "layer screens: ui\nlayer storage: a.db\n"
  if @in_lowest_layer is some(at) and at is not 0 | 2 { text.add("layer base: {names[at]}\n") }
  for link in @excused {
    text.add("allow {names[link.importer]} -> {names[link.imported]}\n")
  }

  for (importer, imported) in Set.of(@postponed.map(link => (link.importer, link.imported))) {
    text.add("postpone {names[importer]} -> {names[imported]}\n")
  }

  Rules.parse(text)
}

fn World.steps(self, with_hints: Bool) -> List<Step> {
  var steps = List<Step>()
  for link in @project().imports {
    if link.is_type_hint and not with_hints { continue }
    if (@excused + @postponed).any(rule => (rule.importer, rule.imported) == link.ends()) {
      continue
    }

    wording =
      "imports {names[link.imported]}{if link.is_type_hint { " for type hints" } else { "" }}"
    steps.push(Step { link, wording })
    for at, name in names {
      if names[link.imported].starts_with("{name}.")
          and @has_init[at]
          and @rules().depth_of(name) is none
          and not "{names[link.importer]}.".starts_with("{name}.") {
        steps.push(Step {
          link: Import { ..link, imported: at },
          wording: "{wording}, which loads {name}",
        })
      }
    }
  }

  steps
}

// Checks that a printed step is the first of its kind and lists the rest, and returns where it
// leads.
fn World.follow(self, from: Int, printed: Str, steps: [Step]) -> Int {
  file = @project().modules[from].source_file()
  made = steps.filter(step => step.link.importer == from).filter(step => {
    alike = steps.filter(other => other.link.ends() == step.link.ends())
    lines = Set.of(alike.map(other => other.link.line)).keys().sorted()
    others = lines[1..].map(line => "line {line}").join(", ")
    ending: Text = if others.is_empty() { "" } else { " (also {others})" }
    step.link.line == lines[0] and printed == "  {file}:{lines[0]}: {step.wording}{ending}"
  })

  expect made.size == 1
  made[0].link.imported
}

fn World.check_chains(self, text: Str, title: Str, steps: [Step]) {
  for section in text.split_text("\n\n") {
    (heading, some(printed)) =
      (section.strip_prefix("{title}: ") else continue).cut('\n') else continue
    [from, to] = heading.words().filter_map(word => names.find(word)) else panic("it has two ends")
    var reached = from
    for step in printed.lines() { reached = @follow(reached, step, steps) }
    expect reached == to
      and printed.lines().size == distance(steps.map(step => step.link), from, to)
  }
}

fn World.check(self, count_type_hints: Bool) {
  project = @project()
  rules = @rules()
  findings = Findings.of(project, rules, count_type_hints)
  text = report.render(findings, project, rules, report.Places { source: ".", rules: "rules" })
  counted = @steps(count_type_hints)
  @check_chains(text, "Forbidden", counted)
  @check_chains(text, "Through type hints, not counted", @steps(with_hints: true))

  var reaches_up = false
  for from, lower in names {
    for to, higher in names {
      if rules.depth_of(higher) is some(above)
          and rules.depth_of(lower) is some(below)
          and above < below
          and distance(counted.map(step => step.link), from, to) is not none {
        reaches_up = true
      }
    }
  }

  expect text.lines().any(line => line.starts_with("Forbidden: ")) == reaches_up
}

test "each printed step is the model's, and no chain is missed or too long" (
  world: World,
  count_type_hints: Bool,
) {
  world.check(count_type_hints)
}

// Drawn imports alone seldom need a load, so these are added to some that do.
test "nor is one when storage imports from deep in a package that imports a screen" (
  drawn: [Drawn],
  excused: Drawn,
  lines: [FewLines; 3],
  count_type_hints: Bool,
) {
  through_load: List<Drawn> = [
    Drawn { importer: 2, imported: 5, line: lines[0] },
    Drawn { importer: 2, imported: 4, line: lines[1] },
    Drawn { importer: 3, imported: 0, line: lines[2] },
  ]

  World {
    drawn: through_load + drawn,
    excused: [excused] + through_load[..each(0, 1)],
    postponed: through_load[1..each(1, 2)],
    has_init: [true; module_count],
    in_lowest_layer: none,
  }.check(count_type_hints)
}
