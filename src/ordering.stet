// Orders modules so that few imports point backward. Finding the fewest is NP-hard (it's the
// minimum feedback arc set), so this is a local search.
import graph { Graph }
import ./imports { Import }

// Returns each module's position. An import only points backward if it would close a cycle with
// those that point forward.
pub fn positions(module_count: Size, imports: [Import]) -> List<Int> {
  groups = graph_of(module_count, imports).strongly_connected_components()
  on_cycles = imports.filter(link => groups.labels[link.importer] == groups.labels[link.imported])

  var order = Order.of(groups.order.reversed())
  order.improve(on_cycles)

  // That order only took account of the imports on cycles, and may cut more of them than it needs.
  backward =
    on_cycles.filter(link => order.positions[link.importer] >= order.positions[link.imported])
  kept = without_needed_cuts(module_count, imports, backward)
  sorted = kept.reverse_toposort() catch _ { panic("every cycle had a backward import") }
  Order.of(sorted.reversed()).positions
}

pub fn graph_of(module_count: Size, imports: [Import]) -> Graph {
  Graph.of_lists(successors_of(module_count, imports))
}

fn successors_of(module_count: Size, imports: [Import]) -> List<List<Int>> {
  var successors = List.filled(module_count, List<Int>())
  for link in imports { successors[link.importer].push(link.imported) }
  successors
}

// Removes the cuts, and then puts back each that closes no cycle. The pairs of modules with the
// most statements get the first chance.
fn without_needed_cuts(module_count: Size, imports: [Import], cuts: [Import]) -> Graph {
  by_ends = cuts.group_by(link => link.ends())
  var kept = successors_of(module_count, imports.filter(link => not by_ends.has(link.ends())))
  var remaining = Graph.of_lists(kept)
  for statements in by_ends.values().sorted_by(links => -links.size) {
    (importer, imported) = statements[0].ends()

    // allow(slow-guard): it only tests the one start.
    if not remaining.reached([imported])[importer] {
      kept[importer].grow_by(statements.size, imported)
      remaining = Graph.of_lists(kept)
    }
  }

  remaining
}

// Each list is the inverse of the other.
type Order { modules: List<Int>, positions: List<Int> }

// Moving a module from before this neighbor to after it adds `cost` backward imports.
data Neighbor { module: Int, cost: Int }

fn Order.of(modules: [u32]) -> Order {
  var order = Order {
    modules: modules.map(module => Int(module)),
    positions: List.filled(modules.size, 0),
  }

  for at, module in modules { order.positions[module] = at }
  order
}

// Moves one module at a time until no move helps. It ends because each move saves an import.
fn Order.improve(edit self, imports: [Import]) {
  var neighbors = List.filled(@modules.size, List<Neighbor>())
  for link in imports {
    neighbors[link.importer].push(Neighbor { module: link.imported, cost: 1 })
    neighbors[link.imported].push(Neighbor { module: link.importer, cost: -1 })
  }

  var has_moved = true
  while has_moved {
    has_moved = false
    for module, around in neighbors {
      gap = @better_gap(module, around) else continue
      @move_to(module, gap)
      has_moved = true
    }
  }
}

// The best place for a module, if it beats where it is. Gap n is just before position n.
fn Order.better_gap(self, module: Int, neighbors: [Neighbor]) -> Int? {
  sorted = neighbors.sorted_by(neighbor => @positions[neighbor.module])

  // Costs are relative to gap 0.
  var cost = 0, current_cost = 0, best_cost = 0, best_gap = 0
  for same in sorted.chunks_by(neighbor => neighbor.module) {
    position = @positions[same[0].module]
    cost += same.sum(neighbor => neighbor.cost)
    if position < @positions[module] { current_cost = cost }
    if cost < best_cost {
      best_cost = cost
      best_gap = position + 1
    }
  }

  if best_cost < current_cost { best_gap } else { none }
}

fn Order.move_to(edit self, module: Int, gap: Int) {
  from = @positions[module]
  to = if gap > from { gap - 1 } else { gap }
  _ = @modules.remove(from)
  @modules.insert(to, module)
  for at in min(from, to)..=max(from, to) { @positions[@modules[at]] = at }
}
