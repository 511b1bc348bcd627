// Checks a project against its rules.
import ./chains { Chain, forbidden_chains, goes_up, joins }
import ./cycles { Cut, Tangle }
import ./dependencies { Dependencies, depths_of }
import ./dotted_names { is_within, with_parents }
import ./import_rules { matched, named_ends, unexcused, unmatched }
import ./imports { Import, ImportGraph, is_chain, leads_to, without }
import ./loads { with_loads }
import ./modules { Module }
import ./postponements { Postponements }
import ./project { Project }
import ./rules { ImportRule, Layer, Rules }

pub data Findings {
  imports: List<Import>,           // those that count, even if they're excused or postponed
  steps: List<Import>,             // what `chains` were looked for in
  steps_with_hints: List<Import>,  // and `hinted_chains`
  chains: List<Chain>,
  hinted_chains: List<Chain>,  // these rely on a type hint, and aren't problems
  cuts: List<Cut>,
  tangles: List<Tangle>,              // the same cuts, in groups
  overruled_keeps: List<ImportRule>,  // these name a cut, and aren't further problems
  unmatched_exceptions: List<ImportRule>,
  unmatched_keeps: List<ImportRule>,
  unmatched_members: List<(Layer, Text)>,
  postponements: Postponements,
}

pub fn Findings.of(project: Project, rules: Rules, count_type_hints: Bool = false) -> Findings {
  spec waived = named_ends(project.imports, rules.postponements, project.modules)
  spec wanted = named_ends(project.imports, rules.keeps, project.modules)
  spec live =
    without(project.imports, waived).filter(link => count_type_hints or not link.is_type_hint)
  spec layers = depths_of(project, rules)
  spec bound_with_hints = without(
    with_loads(
      unexcused(project.imports, rules.exceptions, project.modules),
      project.modules,
      layers,
    ),
    waived,
  )
  spec bound = bound_with_hints.filter(link => count_type_hints or not link.is_type_hint)

  claim layers.size == project.modules.size
  claim every number, module in project.modules { rules.assigns(module.name, layers[number]) }

  claim result.steps == bound and result.steps_with_hints == bound_with_hints
  claim every link: Import {
    result.imports.has(link)
      == (project.imports.has(link) and (count_type_hints or not link.is_type_hint))
  }

  claim every chain in result.chains { chain.is_sound(bound, layers) }

  claim every links: [Import], from: Int, to: Int {
    if chains.is_breach(bound, layers, links, from, to) { joins(result.chains, from, to) }
  }

  // Whatever way a lower layer depends on a higher one, something is reported.
  claim every links: [Import], from: Int, to: Int {
    if is_chain(bound, links, from, to) and goes_up(layers, from, to) { result.chains.size > 0 }
  } by {
    chains.upward_chain_has_breach(bound, layers, links, from, to)
  }

  claim every chain in result.hinted_chains {
    chain.is_sound(bound_with_hints, layers) and any link in chain.links { link.is_type_hint }
  }

  // A breach is only left off that list if steps that count join its ends, which fails the check.
  claim every links: [Import], from: Int, to: Int {
    if chains.is_breach(bound_with_hints, layers, links, from, to) {
      joins(result.hinted_chains, from, to) or leads_to(bound, from, to)
    }
  }

  claim if count_type_hints { result.hinted_chains.is_empty() }

  // No exception hides a cycle, and no load makes one.
  claim cycles.breaks_every_cycle(live, result.cuts)
  claim every cut in result.cuts { cut.is_sound(live) }
  claim cycles.are_all_needed(live, result.cuts)
  claim cycles.spare_kept(live, result.cuts, wanted)

  claim every rule: ImportRule {
    result.overruled_keeps.has(rule)
      == (rules.keeps.has(rule)
        and any cut in result.cuts { import_rules.names(rule, cut.link, project.modules) })
  }

  // The report prints the tangles, so what's true of the cuts has to be true of those.
  claim cycles.holds_exactly(result.tangles, result.cuts)

  // A rule for a type hint matches whether or not those count, so one file suits both modes.
  claim result.unmatched_exceptions == unmatched(project.imports, rules.exceptions, project.modules)
  claim result.unmatched_keeps == unmatched(project.imports, rules.keeps, project.modules)

  // A layer with no code would check nothing, so all of its members are reported.
  claim every layer: Layer, member: Text {
    result.unmatched_members.has((layer, member))
      == (rules.layers.has(layer)
        and layer.members.has(member)
        and (matches_nothing(member, project) or not has_code(layer, project)))
  }

  claim result.postponements
    == Postponements.of(project, rules, Dependencies.of(project, rules).counted(count_type_hints))

  all = Dependencies.of(project, rules)
  with_hints = all.without(named_ends(project.imports, rules.postponements, project.modules))
  counted = with_hints.counted(count_type_hints)
  prove if count_type_hints { counted.steps.size == with_hints.steps.size }
  forbidden = forbidden_chains(ImportGraph.new(project.modules.size, counted.steps), all.depths)
  graph = ImportGraph.new(project.modules.size, counted.imports)
  cuts = cycles.suggest_cuts(graph, named_ends(project.imports, rules.keeps, project.modules))
  spec running = bound_with_hints.filter(link => not link.is_type_hint)
  prove every links: [Import], from: Int, to: Int {
    if is_chain(running, links, from, to) { is_chain(bound, links, from, to) }
  }

  prove every chain in forbidden { leads_to(bound, chain.from, chain.to) }

  with_postponed = all.counted(count_type_hints)
  has_other_steps = counted.steps.size < with_hints.steps.size
  Findings {
    imports: with_postponed.imports,
    steps: counted.steps,
    steps_with_hints: with_hints.steps,
    chains: forbidden,
    hinted_chains: if has_other_steps {
      hinted_chains(ImportGraph.new(project.modules.size, with_hints.steps), all.depths, forbidden)
    } else {
      []
    },
    cuts,
    tangles: cycles.group_cuts(graph, cuts),
    overruled_keeps: matched(cuts.map(cut => cut.link), rules.keeps, project.modules),
    unmatched_exceptions: unmatched(project.imports, rules.exceptions, project.modules),
    unmatched_keeps: unmatched(project.imports, rules.keeps, project.modules),
    unmatched_members: unmatched_members(project, rules),
    postponements: Postponements.of(project, rules, with_postponed),
  }
}

pub fn Findings.problem_count(self) -> Int {
  unmatched_rules = @unmatched_exceptions.size + @unmatched_keeps.size + @unmatched_members.size
  @chains.size + @cuts.size + unmatched_rules + @postponements.needless.size
}

// The chains that need a type hint, apart from any whose ends have been reported.
fn hinted_chains(graph: ImportGraph, depths: [Size?], reported: [Chain]) -> List<Chain> {
  require depths.size == graph.module_count
  claim every chain in result {
    chain.is_sound(graph.imports, depths) and any link in chain.links { link.is_type_hint }
  }

  claim every links: [Import], from: Int, to: Int {
    if chains.is_breach(graph.imports, depths, links, from, to) {
      joins(result, from, to)
        or joins(reported, from, to)
        or leads_to(graph.imports.filter(link => not link.is_type_hint), from, to)
    }
  }

  reported_ends = Set.of(reported.map(chain => (chain.from, chain.to)))
  upward = forbidden_chains(graph, depths)
  prove every chain in upward {
    (any link in chain.links { link.is_type_hint })
      or is_chain(
        graph.imports.filter(link => not link.is_type_hint),
        chain.links,
        chain.from,
        chain.to,
      )
  }

  upward.filter(chain => {
    chain.links.any(link => link.is_type_hint) and not reported_ends.has((chain.from, chain.to))
  })
}

// Whether one of a layer's members names a .py or compiled module, or a package around one.
spec fn has_code(layer: Layer, project: Project) -> Bool {
  any member in layer.members {
    any module in project.modules {
      (module.file is not none or module.is_compiled) and is_within(module.name, member)
    }
  }
}

spec fn matches_nothing(member: Str, project: Project) -> Bool {
  every module in project.modules { not is_within(module.name, member) }
}

// A misspelled member, or a wrong source folder, would otherwise leave code unchecked without a
// word.
fn unmatched_members(project: Project, rules: Rules) -> List<(Layer, Text)> {
  claim every layer: Layer, member: Text {
    result.has((layer, member))
      == (rules.layers.has(layer)
        and layer.members.has(member)
        and (matches_nothing(member, project) or not has_code(layer, project)))
  }

  known = names_with_parents(project.modules)
  code = project.modules.filter(module => module.file is not none or module.is_compiled)
  with_code = names_with_parents(code)
  rules.layers.flat_map(layer => {
    is_empty = not layer.members.any(member => with_code.has(member))
    layer.members.filter(member => is_empty or not known.has(member)).map(member => (layer, member))
  })
}

fn names_with_parents(all: [Module]) -> Set<Text> {
  claim every name: Text {
    result.has(name) == any module in all { is_within(module.name, name) }
  }

  var known = Set<Text>()
  for module in all {
    spec before = known
    names = with_parents(module.name)
    for index, name in names {
      invariant every other: Text {
        known.has(other) == (before.has(other) or names[..index].has(other))
      }

      known.add(name)
    }
  }

  known
}
