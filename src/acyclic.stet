// Chooses which imports stay, so that they have no cycle and no other could join them.
import ./imports { Import, ImportGraph, is_chain, leads_to }
import ./search

pub spec fn is_acyclic(imports: [Import]) -> Bool {
  every cycle: [Import], module: Int {
    if is_chain(imports, cycle, module, module) { cycle.size == 0 }
  }
}

// Takes the imports that point forward in an order of the modules, and then puts back each other
// one that closes no cycle. The proof holds for any order, which only decides how few are left out.
pub fn imports_that_stay(graph: ImportGraph, positions: [Int]) -> List<Import> {
  require positions.size == graph.module_count
  claim every link in result { graph.imports.has(link) }
  claim is_acyclic(result)
  claim every link in graph.imports {
    if is_before(positions, link.importer, link.imported) { result.has(link) }
  }

  claim every link in graph.imports {
    result.has(link) or leads_to(result, link.imported, link.importer)
  }

  forward = graph.imports.filter(link => positions[link.importer] < positions[link.imported])
  backward = most_repeated_first(
    graph.imports.filter(link => positions[link.importer] >= positions[link.imported])
  )

  prove every cycle: [Import], module: Int {
    if is_chain(forward, cycle, module, module) { cycle.size == 0 }
  } by {
    forward_chain_advances(forward, positions, cycle, module, module)
  }

  var staying = ImportGraph.new(graph.module_count, forward)
  for at, link in backward {
    // Putting an import back never closes a cycle.
    invariant staying.module_count == graph.module_count and is_acyclic(staying.imports)
    invariant every other in staying.imports { graph.imports.has(other) }

    // No forward import is lost, which is how the pinned ones stay.
    invariant every other in forward { staying.imports.has(other) }
    invariant every done in backward[..at] {
      staying.imports.has(done) or leads_to(staying.imports, done.imported, done.importer)
    }

    put_back(edit staying, link)
  }

  staying.imports
}

// The pairs of modules with the most statements get the first chance to stay.
fn most_repeated_first(imports: [Import]) -> List<Import> {
  claim every link: Import { result.has(link) == imports.has(link) }

  by_ends = imports.group_by(link => link.ends())
  imports.sorted_by(link => -by_ends[link.ends()].size)
}

// Adds an import, unless it would close a cycle.
fn put_back(edit staying: ImportGraph, link: Import) {
  require link.importer < staying.module_count, link.imported < staying.module_count
  proved require is_acyclic(staying.imports)
  claim staying.module_count == old staying.module_count and is_acyclic(staying.imports)
  claim staying.imports == old staying.imports + [link]
    or (staying.imports == old staying.imports
      and leads_to(staying.imports, link.imported, link.importer))
  claim every from: Int, to: Int {
    if leads_to(old staying.imports, from, to) { leads_to(staying.imports, from, to) }
  }

  if search.way_back(staying, link) is not none { return }

  prove every cycle: [Import], module: Int {
    if is_chain(staying.imports + [link], cycle, module, module) { cycle.size == 0 }
  } by {
    new_cycle_has_way_back(staying.imports, link, cycle, module)
  }

  staying.add(link)
}

pub spec fn is_before(positions: [Int], earlier: Int, later: Int) -> Bool {
  positions.get(earlier) is some(first) and positions.get(later) is some(second) and first < second
}

// A chain of forward imports ends after its start, so it can't be a cycle.
proof fn forward_chain_advances(
  imports: [Import],
  positions: [Int],
  links: [Import],
  from: Int,
  to: Int,
) {
  require every link in imports { is_before(positions, link.importer, link.imported) }
  claim if links.size > 0 and is_chain(imports, links, from, to) { is_before(positions, from, to) }

  if links.last() is some(link) {
    forward_chain_advances(imports, positions, links[..links.size - 1], from, link.importer)
  }
}

// A cycle that needs an added import gives a way back from that import's end to its start.
proof fn new_cycle_has_way_back(imports: [Import], added: Import, cycle: [Import], module: Int) {
  require is_chain(imports + [added], cycle, module, module)
  claim is_chain(imports, cycle, module, module)
    or leads_to(imports, added.imported, added.importer)

  at = cycle.find(added) else return
  around = cycle[at + 1..] + cycle[..at]

  // What follows the added import leads on to where the cycle began.
  prove is_chain(imports + [added], cycle[at + 1..], added.imported, module)

  // What comes before it leads from there back to it.
  prove is_chain(imports + [added], cycle[..at], module, added.importer)

  // So together they're a way back, though one that may use the added import again.
  prove is_chain(imports + [added], around, added.imported, added.importer)

  // Stopping just before that still ends at its importer.
  way_back = around[..around.find(added) else around.size]
  prove is_chain(imports, way_back, added.imported, added.importer)
}
