// Generated projects of nested packages, and a slow model of their steps, for other modules' tests.
import ./imports { Import }
import ./modules { Module }
import ./project { Project }
import ./rules { Rules }
import ./samples { Number, module_count }

pub const names: List<Text> = ["ui", "a", "a.db", "a.b", "a.b.c", "a.b.c.d", "ab"]

// With so few lines, two imports often share one. Those on line 2 are type hints.
pub type FewLines = Int where 1 <= it <= 4

pub data Drawn { importer: Number, imported: Number, line: FewLines }

pub data World {
  drawn: List<Drawn>,
  excused: List<Drawn>,  // as in exceptions, only their ends matter
  postponed: List<Drawn>,
  kept: List<Drawn> = [],
  has_init: [Bool; module_count],
  in_lowest_layer: Number?,
}

// A step, and what the report should say of it.
pub data Step { link: Import, wording: Text }

pub fn World.project(self) -> Project {
  modules = List.filled_by(module_count, at => Module {
    name: names[at],
    file: if @has_init[at] { "{at}/__init__.py" } else { "{at}/m.py" },
  })

  imports = @drawn.filter(link => link.importer != link.imported).map(link => Import {
    importer: link.importer,
    imported: link.imported,
    line: link.line,
    is_type_hint: link.line == 2,
  })

  Project { modules, imports: Set.of(imports).keys().sorted_by(link => link.line) }
}

pub fn World.rules(self) -> Rules {
  var text = "layer screens: ui\nlayer storage: a.db\n"
  if @in_lowest_layer is some(at) and at is not 0 | 2 { text.add("layer base: {names[at]}\n") }
  for link in @excused {
    text.add("allow {names[link.importer]} -> {names[link.imported]}\n")
  }

  for (importer, imported) in Set.of(@postponed.map(link => (link.importer, link.imported))) {
    text.add("postpone {names[importer]} -> {names[imported]}\n")
  }

  for link in @kept {
    text.add("keep {names[link.importer]} -> {names[link.imported]}\n")
  }

  Rules.parse(text)
}

pub fn World.steps(self, with_hints: Bool) -> List<Step> {
  var steps = List<Step>()
  for link in @project().imports {
    if link.is_type_hint and not with_hints { continue }
    if (@excused + @postponed).any(rule => (rule.importer, rule.imported) == link.ends()) {
      continue
    }

    wording =
      "imports {names[link.imported]}{if link.is_type_hint { " for type hints" } else { "" }}"
    steps.push(Step { link, wording })
    for at, name in names {
      if names[link.imported].starts_with("{name}.")
          and @has_init[at]
          and @rules().depth_of(name) is none
          and not "{names[link.importer]}.".starts_with("{name}.") {
        steps.push(Step {
          link: Import { ..link, imported: at },
          wording: "{wording}, which loads {name}",
        })
      }
    }
  }

  steps
}
