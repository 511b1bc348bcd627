// Breadth-first search for the shortest chains of imports from one module.
import ./imports { Import, ImportGraph, is_chain }

// How a search first came to a module. Only the start has no link.
data Arrival { distance: Size, link: Import? }

pub type Search { pub readonly start: Size, pub readonly stops: [Bool], arrivals: List<Arrival?> }

// Finds the chains from `start` that don't pass through a module that's flagged in `stops`. They
// may still begin or end at one. A missing flag counts as false. Given a `goal`, it goes no
// further than that module, and can only be asked about that one.
pub fn Search.new(
  graph: ImportGraph,
  start: Size,
  stops: [Bool] = [],
  goal: Size? = none,
) -> Search {
  require start < graph.module_count
  claim result.start == start and result.stops == stops
  claim if goal is some(module) {
    result.has_settled(graph, module)
  } else {
    result.is_finished(graph)
  }

  var search = Search { start, stops, arrivals: List.filled(graph.module_count, none) }
  search.arrivals[start] = Arrival { distance: 0, link: none }
  var frontier: List<Size> = [start], distance: Size = 0
  while not frontier.is_empty() {
    // Only the frontier still has imports to follow, so the search is finished once that's empty.
    invariant every module in 0..graph.module_count {
      if search.is_within(module, distance - 1) { search.has_followed(graph, module) }
    }

    if goal is some(module) and search.arrivals.get(module) is some(some(_)) { break }

    var next = List<Size>()
    for at, module in frontier {
      invariant search.has_frontier(next, distance + 1)
      invariant every other in frontier { search.is_at(other, distance) }
      invariant every other in 0..graph.module_count {
        if search.is_within(other, distance) {
          frontier[at..].has(other) or search.has_followed(graph, other)
        }
      }

      if module == start or stops.get(module) != true {
        search.follow_imports(graph, module, distance, edit next)
      }
    }

    frontier = next
    distance += 1
  }

  search
}

// Reaches all that one module imports, and adds the new ones to `next`.
fn Search.follow_imports(
  edit self,
  graph: ImportGraph,
  module: Size,
  distance: Size,
  edit next: List<Size>,
) {
  proved require @is_traceable(graph), @is_at(module, distance), @has_frontier(next, distance + 1)
  claim @is_traceable(graph), @has_frontier(next, distance + 1), @extends(old self, distance)
  claim every link in graph.by_importer[module] { @is_within(link.imported, distance + 1) }

  for link in graph.by_importer[module] {
    invariant @is_traceable(graph), @has_frontier(next, distance + 1), @extends(old self, distance)

    if @arrivals[link.imported] is none {
      @arrivals[link.imported] = Arrival { distance: distance + 1, link }
      next.push(link.imported)
    }
  }
}

// A chain to `goal` that's as short as any that avoids the stops, or none if none avoids them.
pub fn Search.chain_to(self, graph: ImportGraph, goal: Size) -> List<Import>? {
  require goal < graph.module_count
  proved require @has_settled(graph, goal)
  claim if result is some(links) { is_chain(graph.imports, links, @start, goal) }
  claim every other: [Import] {
    if is_chain(graph.imports, other, @start, goal) and avoids(other, @stops) {
      result is some(links) and links.size <= other.size
    }
  } by {
    no_chain_is_shorter(self, graph, goal, other, goal)
  }

  var arrival = try @arrivals[goal], links = List<Import>()
  spec var module = goal
  while arrival.link is some(link) {
    invariant 0 <= module < graph.module_count and @arrivals[module] == arrival
    invariant is_chain(graph.imports, links, module, goal)
    invariant @is_at(goal, arrival.distance + links.size)

    links.insert(0, link)
    arrival = @arrivals[link.importer] else panic("a link starts at a module that was reached")
    spec module = link.importer
  }

  links
}

// The start, and each module that the search came to.
pub fn Search.reached(self, graph: ImportGraph) -> List<Size> {
  proved require @is_finished(graph)
  claim every links: [Import], to: Size {
    if is_chain(graph.imports, links, @start, to) and avoids(links, @stops) { result.has(to) }
  } by {
    no_chain_is_shorter(self, graph, to, links, to)
  }

  var modules = List<Size>()
  for module, arrival in @arrivals {
    invariant every done: Size {
      if done < module and @arrivals[done] is not none { modules.has(done) }
    }

    if arrival is not none { modules.push(module) }
  }

  modules
}

spec fn Search.is_at(self, module: Int, distance: Int) -> Bool {
  0 <= module < @arrivals.size
    and @arrivals[module] is some(arrival)
    and arrival.distance == distance
}

spec fn Search.is_within(self, module: Int, distance: Int) -> Bool {
  0 <= module < @arrivals.size
    and @arrivals[module] is some(arrival)
    and arrival.distance <= distance
}

// Each module was reached by a real import, from one that's a step nearer to the start.
spec fn Search.is_traceable(self, graph: ImportGraph) -> Bool {
  @arrivals.size == graph.module_count and @is_at(@start, 0) and every module, entry in @arrivals {
    if entry is some(arrival) {
      if arrival.link is some(link) {
        graph.imports.has(link)
          and link.imported == module
          and @is_at(link.importer, arrival.distance - 1)
      } else {
        module == @start
      }
    }
  }
}

// Nothing that's been reached is beyond `distance`, and `frontier` is exactly what's that far.
spec fn Search.has_frontier(self, frontier: [Size], distance: Int) -> Bool {
  (every module in frontier { @is_at(module, distance) }) and every module, entry in @arrivals {
    entry is none or @is_within(module, distance - 1) or frontier.has(module)
  }
}

// The only change since `earlier` is that some modules were reached beyond `distance`.
spec fn Search.extends(self, earlier: Search, distance: Int) -> Bool {
  @start == earlier.start
    and @stops == earlier.stops
    and @arrivals.size == earlier.arrivals.size
    and every module, entry in earlier.arrivals {
      if entry is none { not @is_within(module, distance) } else { @arrivals[module] == entry }
    }
}

// All that a module imports is at most a step further than it is, unless it's a stop.
spec fn Search.has_followed(self, graph: ImportGraph, module: Int) -> Bool {
  if module != @start and @stops.get(module) == true { return true }
  some(some(arrival)) = @arrivals.get(module) else return true
  every link in graph.imports {
    if link.importer == module { @is_within(link.imported, arrival.distance + 1) }
  }
}

pub spec fn Search.is_finished(self, graph: ImportGraph) -> Bool {
  @is_traceable(graph) and every module in 0..graph.module_count { @has_followed(graph, module) }
}

// Any module that still has imports to follow is at least as far away as the goal.
pub spec fn Search.has_settled(self, graph: ImportGraph, goal: Int) -> Bool {
  @is_traceable(graph) and every module in 0..graph.module_count {
    @has_followed(graph, module)
      or (@arrivals[module] is some(arrival) and @is_within(goal, arrival.distance))
  }
}

// Whether no module between a chain's ends is a stop.
pub spec fn avoids(links: [Import], stops: [Bool]) -> Bool {
  every at in 1..links.size { stops.get(links[at].importer) != true }
}

// A search reached the end of any chain that avoids the stops, or else its goal, in no more steps.
proof fn no_chain_is_shorter(
  search: Search,
  graph: ImportGraph,
  goal: Int,
  links: [Import],
  end: Int,
) {
  require search.has_settled(graph, goal)
  claim if is_chain(graph.imports, links, search.start, end) and avoids(links, search.stops) {
    search.is_within(end, links.size) or search.is_within(goal, links.size)
  }

  if links.last() is some(link) {
    no_chain_is_shorter(search, graph, goal, links[..links.size - 1], link.importer)
  }
}

// A shortest chain that leads from an import's end back to its start, and so closes a cycle.
pub fn way_back(graph: ImportGraph, link: Import) -> List<Import>? {
  Search.new(graph, link.imported, goal: link.importer).chain_to(graph, link.importer)
}
