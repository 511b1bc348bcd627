// Orders modules so that few imports point backward. Finding the fewest is NP-hard (it's the
// minimum feedback arc set), so this is a local search.
import graph { Components, Graph }
import ./acyclic { is_before }
import ./imports { Import }

// Returns each module's position. An import only points backward if it's on a cycle.
pub fn positions(module_count: Size, imports: [Import]) -> List<Int> {
  groups = graph_of(module_count, imports).strongly_connected_components()
  improved(groups.order.reversed(), groups, imports, pinned: [])
}

// Moves modules so that the pinned imports point forward, and then so that few others point
// backward. The pinned ones are among `imports`, and have no cycle of their own.
pub fn pin_forward(positions: [Int], imports: [Import], pinned: [Import]) -> List<Int> {
  claim every link in pinned { is_before(result, link.importer, link.imported) }

  if point_forward(pinned, positions) { return positions }

  // From the last module to the first, each is placed before all that it has a pinned import of.
  last_first =
    List.filled_by(positions.size, module => module).sorted_by(module => -positions[module])

  // allow(slow-guard): it looks at each module once, as the walk itself does
  start = graph_of(positions.size, pinned).postorder(last_first).reversed()
  groups = graph_of(positions.size, imports).strongly_connected_components()
  moved = improved(start, groups, imports, pinned)
  if not point_forward(pinned, moved) { panic("no move turns a pinned import backward") }

  moved
}

fn point_forward(imports: [Import], positions: [Int]) -> Bool {
  imports.all(link => positions[link.importer] < positions[link.imported])
}

fn improved(start: [u32], groups: Components, imports: [Import], pinned: [Import]) -> List<Int> {
  var order = Order.of(start.map(module => Int(module)))
  order.improve(on_cycles(imports, groups), on_cycles(pinned, groups))

  // That only took account of the imports on cycles, and may have moved a module out of its group.
  Order.of(order.modules.sorted_by(module => -Int(groups.labels[module]))).positions
}

fn on_cycles(imports: [Import], groups: Components) -> List<Import> {
  imports.filter(link => groups.labels[link.importer] == groups.labels[link.imported])
}

pub fn graph_of(module_count: Size, imports: [Import]) -> Graph {
  var successors = List.filled(module_count, List<Int>())
  for link in imports { successors[link.importer].push(link.imported) }
  Graph.of_lists(successors)
}

// Each list is the inverse of the other.
type Order { modules: List<Int>, positions: List<Int> }

// Moving a module from before this neighbor to after it adds `cost` backward imports.
data Neighbor { module: Int, cost: Int }

fn Order.of(modules: [Int]) -> Order {
  var order = Order { modules, positions: List.filled(modules.size, 0) }
  for at, module in modules { order.positions[module] = at }
  order
}

// Moves one module at a time until no move helps. It ends because each move saves an import.
fn Order.improve(edit self, imports: [Import], pinned: [Import]) {
  // A pinned import outweighs all the others together, so no move turns one backward.
  var neighbors = List.filled(@modules.size, List<Neighbor>())
  for (link, cost) in imports.map(link => (link, 1)) + pinned.map(link => (link, imports.size)) {
    neighbors[link.importer].push(Neighbor { module: link.imported, cost })
    neighbors[link.imported].push(Neighbor { module: link.importer, cost: -cost })
  }

  var has_moved = true
  while has_moved {
    has_moved = false
    for module, around in neighbors {
      gap = @better_gap(module, around) else continue
      @move_to(module, gap)
      has_moved = true
    }
  }
}

// The best place for a module, if it beats where it is. Gap n is just before position n.
fn Order.better_gap(self, module: Int, neighbors: [Neighbor]) -> Int? {
  sorted = neighbors.sorted_by(neighbor => @positions[neighbor.module])

  // Costs are relative to gap 0.
  var cost = 0, current_cost = 0, best_cost = 0, best_gap = 0
  for same in sorted.chunks_by(neighbor => neighbor.module) {
    position = @positions[same[0].module]
    cost += same.sum(neighbor => neighbor.cost)
    if position < @positions[module] { current_cost = cost }
    if cost < best_cost {
      best_cost = cost
      best_gap = position + 1
    }
  }

  if best_cost < current_cost { best_gap } else { none }
}

fn Order.move_to(edit self, module: Int, gap: Int) {
  from = @positions[module]
  to = if gap > from { gap - 1 } else { gap }
  _ = @modules.remove(from)
  @modules.insert(to, module)
  for at in min(from, to)..=max(from, to) { @positions[@modules[at]] = at }
}
