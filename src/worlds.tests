// Generated projects of nested packages, and a slow model of their steps, for other modules' tests.
import ./imports { Ends, Import }
import ./modules { Module }
import ./project { Project }
import ./rules { Rules }
import ./samples { Number, module_count }

pub const names: List<Text> = [
  "ui", "app", "app.db", "app.common", "app.common.dates", "app.common.dates.iso", "apps",
]

// The numbers of the modules that tests pick out. Each is the last part of its module's name.
pub const ui = 0
pub const db = 2
pub const common = 3
pub const dates = 4
pub const iso = 5
pub const apps = 6  // Its name only begins like that of the package app.

// With so few lines, two imports often share one.
pub type FewLines = Int where 1 <= it <= 4

// An import that's drawn on this line is a type hint.
pub const hint_line = 2

pub data Drawn { importer: Number, imported: Number, line: FewLines = 1 }

pub fn Drawn.ends(self) -> Ends { (@importer, @imported) }

pub fn Drawn.to_import(self) -> Import {
  Import { importer: @importer, imported: @imported, line: @line, is_type_hint: @line == hint_line }
}

// As in a real project, an import is only listed once, and none is of its own module.
pub fn project_of(imports: [Import], has_init: [Bool; module_count]) -> Project {
  modules = List.filled_by(module_count, at => Module {
    name: names[at],
    file: if has_init[at] { "{at}/__init__.py" } else { "{at}/m.py" },
  })

  distinct = Set.of(imports.filter(link => link.importer != link.imported)).keys()
  Project { modules, imports: distinct.sorted_by(link => link.line) }
}

pub data World {
  drawn: List<Drawn>,
  excused: List<Drawn>,  // as in exceptions, only their ends matter
  postponed: List<Drawn>,
  kept: List<Drawn> = [],
  has_init: [Bool; module_count],
  in_lowest_layer: Number?,
}

// A step, and what the report should say of it.
pub data Step { link: Import, wording: Text }

pub fn World.project(self) -> Project {
  project_of(@drawn.map(link => link.to_import()), @has_init)
}

pub fn World.rules(self) -> Rules {
  var text = "layer screens: ui\nlayer storage: app.db\n"
  if @in_lowest_layer is some(at) and at != ui and at != db {
    text.add("layer base: {names[at]}\n")
  }

  for link in @excused {
    text.add("allow {names[link.importer]} -> {names[link.imported]}\n")
  }

  for (importer, imported) in Set.of(@postponed.map(link => link.ends())) {
    text.add("postpone {names[importer]} -> {names[imported]}\n")
  }

  for link in @kept {
    text.add("keep {names[link.importer]} -> {names[link.imported]}\n")
  }

  Rules.parse(text)
}

pub fn World.steps(self, with_hints: Bool) -> List<Step> {
  var steps = List<Step>()
  for link in @project().imports {
    if link.is_type_hint and not with_hints { continue }
    if (@excused + @postponed).any(rule => rule.ends() == link.ends()) { continue }

    wording =
      "imports {names[link.imported]}{if link.is_type_hint { " for type hints" } else { "" }}"
    steps.push(Step { link, wording })
    for at, name in names {
      if names[link.imported].starts_with("{name}.")
          and @has_init[at]
          and @rules().depth_of(name) is none
          and not "{names[link.importer]}.".starts_with("{name}.") {
        steps.push(Step {
          link: Import { ..link, imported: at },
          wording: "{wording}, which loads {name}",
        })
      }
    }
  }

  steps
}
