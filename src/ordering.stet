// Orders modules so that few imports point backward. Finding the fewest is NP-hard (it's the
// minimum feedback arc set), so this is a local search.
import graph { Graph }
import ./imports { Import }

// Returns each module's position. An import only points backward if it's on a cycle.
pub fn positions(module_count: Size, imports: [Import]) -> List<Int> {
  groups = graph_of(module_count, imports).strongly_connected_components()
  on_cycles = imports.filter(link => groups.labels[link.importer] == groups.labels[link.imported])

  var order = Order.of(groups.order.reversed().map(module => Int(module)))
  order.improve(on_cycles)

  // That only took account of the imports on cycles, and may have moved a module out of its group.
  Order.of(order.modules.sorted_by(module => -Int(groups.labels[module]))).positions
}

pub fn graph_of(module_count: Size, imports: [Import]) -> Graph {
  var successors = List.filled(module_count, List<Int>())
  for link in imports { successors[link.importer].push(link.imported) }
  Graph.of_lists(successors)
}

// Each list is the inverse of the other.
type Order { modules: List<Int>, positions: List<Int> }

// Moving a module from before this neighbor to after it adds `cost` backward imports.
data Neighbor { module: Int, cost: Int }

fn Order.of(modules: [Int]) -> Order {
  var order = Order { modules, positions: List.filled(modules.size, 0) }
  for at, module in modules { order.positions[module] = at }
  order
}

// Moves one module at a time until no move helps. It ends because each move saves an import.
fn Order.improve(edit self, imports: [Import]) {
  var neighbors = List.filled(@modules.size, List<Neighbor>())
  for link in imports {
    neighbors[link.importer].push(Neighbor { module: link.imported, cost: 1 })
    neighbors[link.imported].push(Neighbor { module: link.importer, cost: -1 })
  }

  var has_moved = true
  while has_moved {
    has_moved = false
    for module, around in neighbors {
      gap = @better_gap(module, around) else continue
      @move_to(module, gap)
      has_moved = true
    }
  }
}

// The best place for a module, if it beats where it is. Gap n is just before position n.
fn Order.better_gap(self, module: Int, neighbors: [Neighbor]) -> Int? {
  sorted = neighbors.sorted_by(neighbor => @positions[neighbor.module])

  // Costs are relative to gap 0.
  var cost = 0, current_cost = 0, best_cost = 0, best_gap = 0
  for same in sorted.chunks_by(neighbor => neighbor.module) {
    position = @positions[same[0].module]
    cost += same.sum(neighbor => neighbor.cost)
    if position < @positions[module] { current_cost = cost }
    if cost < best_cost {
      best_cost = cost
      best_gap = position + 1
    }
  }

  if best_cost < current_cost { best_gap } else { none }
}

fn Order.move_to(edit self, module: Int, gap: Int) {
  from = @positions[module]
  to = if gap > from { gap - 1 } else { gap }
  _ = @modules.remove(from)
  @modules.insert(to, module)
  for at in min(from, to)..=max(from, to) { @positions[@modules[at]] = at }
}
