// Finds cycles of imports, and the imports to remove to break them.
import ./imports { Import, ImportGraph, is_chain, is_shortest_chain }
import ./ordering
import ./search { Search }

// An import to remove, and the rest of a cycle that it's on.
pub data Cut { link: Import, way_back: List<Import> }

pub spec fn Cut.is_sound(self, imports: [Import]) -> Bool {
  imports.has(@link) and is_shortest_chain(imports, @way_back, @link.imported, @link.importer)
}

pub spec fn breaks_every_cycle(imports: [Import], cuts: [Cut]) -> Bool {
  every cycle: [Import], module: Int {
    if cycle.size > 0 and is_chain(imports, cycle, module, module) {
      any cut in cuts { cycle.has(cut.link) }
    }
  }
}

// Cuts the imports that point backward in an order of the modules. The proof holds for any order,
// which only decides how few they are.
pub fn suggest_cuts(graph: ImportGraph) -> List<Cut> {
  claim every cut in result { cut.is_sound(graph.imports) }
  claim breaks_every_cycle(graph.imports, result)

  positions = ordering.positions(graph.module_count, graph.imports)
  var cuts = List<Cut>()
  for at, link in graph.imports {
    invariant every done in graph.imports[..at] {
      is_before(positions, done.importer, done.imported) or any cut in cuts { cut.link == done }
    }

    if positions[link.importer] < positions[link.imported] { continue }

    way_back = Search.new(graph, link.imported).chain_to(graph, link.importer)
      else panic("only imports on cycles point backward")
    cuts.push(Cut { link, way_back })
  }

  prove every cycle: [Import], module: Int {
    if cycle.size > 0 and is_chain(graph.imports, cycle, module, module) {
      any link in cycle { not is_before(positions, link.importer, link.imported) }
    }
  } by {
    forward_chain_advances(graph.imports, positions, cycle, module, module)
  }

  cuts
}

spec fn is_before(positions: [Int], earlier: Int, later: Int) -> Bool {
  positions.get(earlier) is some(first) and positions.get(later) is some(second) and first < second
}

// A chain of forward imports ends after its start, so it can't be a cycle.
proof fn forward_chain_advances(
  imports: [Import],
  positions: [Int],
  links: [Import],
  from: Int,
  to: Int,
) {
  claim if links.size > 0 and is_chain(imports, links, from, to) {
    is_before(positions, from, to)
      or any link in links { not is_before(positions, link.importer, link.imported) }
  }

  if links.last() is some(link) {
    forward_chain_advances(imports, positions, links[..links.size - 1], from, link.importer)
  }
}

// Modules that all depend on each other, and the cuts that break their cycles.
pub data Tangle { modules: List<Int>, cuts: List<Cut> }

// Whether `tangles` has all of `cuts` and no others, and repeats none.
pub spec fn holds_exactly(tangles: [Tangle], cuts: [Cut]) -> Bool {
  (every cut in cuts {
    any tangle in tangles { tangle.cuts.has(cut) }
  })
    and (every tangle in tangles {
      every cut in tangle.cuts { cuts.has(cut) }
    })
    and tangles.sum(tangle => tangle.cuts.size) == cuts.size
}

pub fn group_cuts(graph: ImportGraph, cuts: [Cut]) -> List<Tangle> {
  claim holds_exactly(result, cuts)

  groups = ordering.graph_of(graph.module_count, graph.imports).strongly_connected_components()
  by_label = cuts.group_by(cut => groups.labels[cut.link.importer])
  proof sum_by_groups(cuts, cut => groups.labels.get(cut.link.importer) else 0, by_label, _ => 1)
  tangles = by_label.map((label, own_cuts) => {
    Tangle { modules: groups.members(label).map(module => Int(module)).sorted(), cuts: own_cuts }
  })

  prove every at, entry in by_label.entry_list() { tangles[at].cuts == entry.value }
  prove every cut in cuts {
    any tangle in tangles { tangle.cuts.has(cut) }
  }

  prove every tangle in tangles {
    every cut in tangle.cuts { cuts.has(cut) }
  }

  prove by_label.entry_list().sum(entry => entry.value.size) == cuts.size
  prove tangles.sum(tangle => tangle.cuts.size)
    == by_label.entry_list().sum(entry => entry.value.size)
  tangles
}
