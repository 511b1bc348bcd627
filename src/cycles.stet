// Finds cycles of imports, and the imports to remove to break them.
import ./acyclic
import ./imports { Ends, Import, ImportGraph, is_chain, is_shortest_chain, leads_to }
import ./ordering
import ./search

// An import to remove, and the rest of a cycle that it's on.
pub data Cut { link: Import, way_back: List<Import> }

pub spec fn Cut.is_sound(self, imports: [Import]) -> Bool {
  imports.has(@link) and is_shortest_chain(imports, @way_back, @link.imported, @link.importer)
}

pub spec fn breaks_every_cycle(imports: [Import], cuts: [Cut]) -> Bool {
  every cycle: [Import], module: Int {
    if cycle.size > 0 and is_chain(imports, cycle, module, module) {
      any cut in cuts { cycle.has(cut.link) }
    }
  }
}

// If any one of the cuts weren't made, a cycle would be left, even with all the others made.
pub spec fn are_all_needed(imports: [Import], cuts: [Cut]) -> Bool {
  remaining = imports.filter(link => every cut in cuts { cut.link != link })
  every cut in cuts { leads_to(remaining, cut.link.imported, cut.link.importer) }
}

// A kept import is only cut if it closes a cycle with other kept imports, none of which is cut.
pub spec fn spare_kept(imports: [Import], cuts: [Cut], kept: Set<Ends>) -> Bool {
  spared = imports.filter(link => kept.has(link.ends()) and every cut in cuts { cut.link != link })
  every cut in cuts {
    if kept.has(cut.link.ends()) { leads_to(spared, cut.link.imported, cut.link.importer) }
  }
}

pub fn suggest_cuts(graph: ImportGraph, kept: Set<Ends>) -> List<Cut> {
  claim every cut in result { cut.is_sound(graph.imports) }
  claim breaks_every_cycle(graph.imports, result)
  claim are_all_needed(graph.imports, result)
  claim spare_kept(graph.imports, result, kept)

  // The kept imports are settled first, so that one only goes if other kept ones lead back to it.
  positions = ordering.positions(graph.module_count, graph.imports)
  wanted = graph.imports.filter(link => kept.has(link.ends()))
  pinned = acyclic.imports_that_stay(ImportGraph.new(graph.module_count, wanted), positions)
  staying = acyclic.imports_that_stay(graph, ordering.pin_forward(positions, graph.imports, pinned))
  stays = Set.of(staying)
  cuts = graph.imports.filter(link => not stays.has(link)).map(link => {
    way_back = search.way_back(graph, link)
      else panic("an import is only left out if the others lead back to it")
    Cut { link, way_back }
  })

  prove every cut in cuts { graph.imports.has(cut.link) and not staying.has(cut.link) }
  prove every link in graph.imports {
    staying.has(link) or any cut in cuts { cut.link == link }
  }

  prove every cycle: [Import], module: Int {
    if is_chain(graph.imports, cycle, module, module) {
      is_chain(staying, cycle, module, module) or any cut in cuts { cycle.has(cut.link) }
    }
  }

  spec remaining = graph.imports.filter(link => every cut in cuts { cut.link != link })
  prove every link in staying { remaining.has(link) }
  prove every links: [Import], from: Int, to: Int {
    if is_chain(staying, links, from, to) { is_chain(remaining, links, from, to) }
  }

  prove every link in pinned { staying.has(link) }
  proof pinning_spares_kept(graph.imports, cuts, kept, pinned)

  cuts
}

// It's enough to cut no pinned import, if those lead back to each other one that's kept.
proof fn pinning_spares_kept(imports: [Import], cuts: [Cut], kept: Set<Ends>, pinned: [Import]) {
  spec wanted = imports.filter(link => kept.has(link.ends()))

  require every link in pinned { wanted.has(link) }
  require every link in wanted {
    pinned.has(link) or leads_to(pinned, link.imported, link.importer)
  }

  require every cut in cuts { imports.has(cut.link) and not pinned.has(cut.link) }

  claim spare_kept(imports, cuts, kept)

  spared = imports.filter(link => kept.has(link.ends()) and every cut in cuts { cut.link != link })
  prove every link in pinned { spared.has(link) }
  prove every links: [Import], from: Int, to: Int {
    if is_chain(pinned, links, from, to) { is_chain(spared, links, from, to) }
  }
}

// Modules that all depend on each other, and the cuts that break their cycles.
pub data Tangle { modules: List<Int>, cuts: List<Cut> }

// Whether `tangles` has all of `cuts` and no others, and repeats none.
pub spec fn holds_exactly(tangles: [Tangle], cuts: [Cut]) -> Bool {
  (every cut in cuts {
    any tangle in tangles { tangle.cuts.has(cut) }
  })
    and (every tangle in tangles {
      every cut in tangle.cuts { cuts.has(cut) }
    })
    and tangles.sum(tangle => tangle.cuts.size) == cuts.size
}

pub fn group_cuts(graph: ImportGraph, cuts: [Cut]) -> List<Tangle> {
  claim holds_exactly(result, cuts)

  groups = ordering.graph_of(graph.module_count, graph.imports).strongly_connected_components()
  by_label = cuts.group_by(cut => groups.labels[cut.link.importer])
  proof sum_by_groups(cuts, cut => groups.labels.get(cut.link.importer) else 0, by_label, _ => 1)
  tangles = by_label.map((label, own_cuts) => {
    Tangle { modules: groups.members(label).map(module => Int(module)).sorted(), cuts: own_cuts }
  })

  prove every at, entry in by_label.entry_list() { tangles[at].cuts == entry.value }
  prove every cut in cuts {
    any tangle in tangles { tangle.cuts.has(cut) }
  }

  tangles
}
