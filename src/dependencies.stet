// Works out what the checks look at in a project, under its rules.
import ./import_rules { unexcused }
import ./imports { Ends, Import, without }
import ./loads { with_loads }
import ./project { Project }
import ./rules { Rules }

pub data Dependencies {
  depths: List<Size?>,    // each module's layer, if it's in one
  imports: List<Import>,  // cycles are made of these
  steps: List<Import>,    // and chains of these: the imports that aren't excused, and their loads
}

// All of them, even those that are postponed or are type hints.
pub fn Dependencies.of(project: Project, rules: Rules) -> Dependencies {
  spec layers = depths_of(project, rules)
  spec bound = with_loads(
    unexcused(project.imports, rules.exceptions, project.modules),
    project.modules,
    layers,
  )
  claim result.depths == layers and result.imports == project.imports and result.steps == bound

  depths = depths_of(project, rules)
  binding = unexcused(project.imports, rules.exceptions, project.modules)
  steps = with_loads(binding, project.modules, depths)
  Dependencies { depths, imports: project.imports, steps }
}

pub fn depths_of(project: Project, rules: Rules) -> List<Size?> {
  project.modules.map(module => rules.depth_of(module.name))
}

// Leaves out the type hints, unless those count.
pub fn Dependencies.counted(self, count_type_hints: Bool) -> Dependencies {
  claim result.depths == @depths
  claim every link: Import {
    result.imports.has(link) == (@imports.has(link) and (count_type_hints or not link.is_type_hint))
  }

  claim every step: Import {
    result.steps.has(step) == (@steps.has(step) and (count_type_hints or not step.is_type_hint))
  }

  Dependencies {
    depths: @depths,
    imports: counted(@imports, count_type_hints),
    steps: counted(@steps, count_type_hints),
  }
}

fn counted(links: [Import], count_type_hints: Bool) -> List<Import> {
  links.filter(link => count_type_hints or not link.is_type_hint)
}

// What's left if the imports with these ends are removed, as postponed ones are.
pub fn Dependencies.without(self, removed: Set<Ends>) -> Dependencies {
  claim result.is_left_of(self, removed)

  Dependencies {
    depths: @depths,
    imports: without(@imports, removed),
    steps: without(@steps, removed),
  }
}

pub spec fn Dependencies.is_left_of(self, all: Dependencies, removed: Set<Ends>) -> Bool {
  @depths == all.depths
    and is_left(@imports, all.imports, removed)
    and is_left(@steps, all.steps, removed)
}

// Whether `left` is just what's in `all` and isn't removed.
pub spec fn is_left(left: [Import], all: [Import], removed: Set<Ends>) -> Bool {
  every link: Import {
    left.has(link) == (all.has(link) and not removed.has(link.written_ends()))
  }
}
