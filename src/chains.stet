// Finds the chains of imports by which a lower layer depends on a higher one.
//
// `depths` has each module's layer, if it's in one, counting from 0 for the highest.
import ./imports { Import, ImportGraph, is_chain, is_shortest_chain }
import ./search { Search }

pub data Chain { from: Size, to: Size, links: List<Import> }

pub spec fn is_layered(depths: [Size?], module: Int) -> Bool { depths.get(module) is some(some(_)) }

pub spec fn goes_up(depths: [Size?], from: Int, to: Int) -> Bool {
  depths.get(from) is some(some(lower)) and depths.get(to) is some(some(higher)) and higher < lower
}

// A chain that goes up, with no module of any layer between its ends.
pub spec fn is_breach(
  imports: [Import],
  depths: [Size?],
  links: [Import],
  from: Int,
  to: Int,
) -> Bool {
  is_chain(imports, links, from, to)
    and goes_up(depths, from, to)
    and every at in 1..links.size { not is_layered(depths, links[at].importer) }
}

pub spec fn Chain.is_sound(self, imports: [Import], depths: [Size?]) -> Bool {
  goes_up(depths, @from, @to) and is_shortest_chain(imports, @links, @from, @to)
}

pub spec fn joins(chains: [Chain], from: Int, to: Int) -> Bool {
  any chain in chains { chain.from == from and chain.to == to }
}

// Returns a shortest chain between the ends of each breach. Any other chain that goes up has a
// breach in it, so listing those too would repeat one mistake for every module that depends on it.
pub fn forbidden_chains(graph: ImportGraph, depths: [Size?]) -> List<Chain> {
  require depths.size == graph.module_count
  claim every chain in result { chain.is_sound(graph.imports, depths) }
  claim every links: [Import], from: Int, to: Int {
    if is_breach(graph.imports, depths, links, from, to) { joins(result, from, to) }
  }

  var chains = List<Chain>()
  scout_each_module(graph, depths, (module, scout) => {
    invariant every links: [Import], from: Int, to: Int {
      if from < module and is_breach(graph.imports, depths, links, from, to) {
        joins(chains, from, to)
      }
    }

    chains.append(shortened(graph, scout.search.start, scout.breaches(graph, depths)))
  })

  chains
}

// The shortest way between a breach's ends may pass through a layer. On a tie the breach is kept,
// since the other way's fault has a report of its own.
fn shortened(graph: ImportGraph, from: Size, breaches: [Chain]) -> List<Chain> {
  require from < graph.module_count
  proved require every chain in breaches { is_chain(graph.imports, chain.links, from, chain.to) }
  claim result.size == breaches.size
  claim every at, chain in result {
    chain.from == from
      and chain.to == breaches[at].to
      and is_shortest_chain(graph.imports, chain.links, from, chain.to)
  }

  if breaches.is_empty() { return [] }

  search = Search.new(graph, from)
  breaches.map(breach => {
    shortest = search.chain_to(graph, breach.to) else panic("the breach leads there")
    Chain {
      from,
      to: breach.to,
      links: if shortest.size < breach.links.size { shortest } else { breach.links },
    }
  })
}

// The last step of every breach, and not only of the shortest ones.
pub fn last_steps(graph: ImportGraph, depths: [Size?]) -> List<Import> {
  require depths.size == graph.module_count
  claim every links: [Import], from: Int, to: Int {
    if is_breach(graph.imports, depths, links, from, to) {
      links.last() is some(step) and result.has(step)
    }
  }

  var last = Set<Import>()
  scout_each_module(graph, depths, (module, scout) => {
    invariant every links: [Import], from: Int, to: Int {
      if from < module and is_breach(graph.imports, depths, links, from, to) {
        links.last() is some(step) and last.has(step)
      }
    }

    last.extend(scout.last_steps(graph, depths))
  })

  last.keys()
}

// A search from a module in the layer at `depth`, which stops at each other module that's in a
// layer. It takes every step of each breach that starts there.
data Scout { search: Search, depth: Size }

spec fn Scout.is_done(self, graph: ImportGraph, depths: [Size?]) -> Bool {
  depths.size == graph.module_count
    and depths.get(@search.start) == some(some(@depth))
    and @search.stops == depths.map(depth => depth is not none)
    and @search.is_finished(graph)
}

// Goes through the modules that have a layer above theirs, in order. No breach starts at any other.
fn scout_each_module(graph: ImportGraph, depths: [Size?], visit: fn(Int, Scout)) {
  stops = depths.map(depth => depth is not none)
  for module, layer in depths {
    if layer is some(depth) and depth > 0 {
      visit(module, Scout { search: Search.new(graph, module, stops), depth })
    }
  }
}

fn Scout.is_below(self, layer: Size?) -> Bool { layer is some(depth) and depth < @depth }

// One breach for each module that there's one to.
fn Scout.breaches(self, graph: ImportGraph, depths: [Size?]) -> List<Chain> {
  proved require @is_done(graph, depths)
  spec from = @search.start
  claim every chain in result {
    chain.from == from
      and goes_up(depths, from, chain.to)
      and is_chain(graph.imports, chain.links, from, chain.to)
  }

  claim every links: [Import], to: Int {
    if is_breach(graph.imports, depths, links, from, to) { joins(result, from, to) }
  }

  var chains = List<Chain>()
  for module, layer in depths {
    invariant every links: [Import], to: Int {
      if to < module and is_breach(graph.imports, depths, links, from, to) {
        joins(chains, from, to)
      }
    }

    if @is_below(layer) and @search.chain_to(graph, module) is some(links) {
      chains.push(Chain { from: @search.start, to: module, links })
    }
  }

  chains
}

fn Scout.last_steps(self, graph: ImportGraph, depths: [Size?]) -> List<Import> {
  proved require @is_done(graph, depths)
  spec from = @search.start
  claim every links: [Import], to: Int {
    if is_breach(graph.imports, depths, links, from, to) {
      links.last() is some(step) and result.has(step)
    }
  }

  reached = @search.reached(graph)
  prove every links: [Import], to: Int {
    if is_breach(graph.imports, depths, links, from, to) {
      links.last() is some(step) and reached.has(step.importer)
    }
  } by {
    prove is_chain(graph.imports, links[..links.size - 1], from, links[links.size - 1].importer)
  }

  reached
    .filter(module => module == @search.start or depths[module] is none)
    .flat_map(module => graph.by_importer[module])
    .filter(step => @is_below(depths[step.imported]))
}

// So a project with no breach has no layer that depends on a higher one, however indirectly.
pub proof fn upward_chain_has_breach(
  imports: [Import],
  depths: [Size?],
  links: [Import],
  from: Int,
  to: Int,
) {
  claim if is_chain(imports, links, from, to) and goes_up(depths, from, to) {
    any part: [Import], start: Int, end: Int { is_breach(imports, depths, part, start, end) }
  }

  decreases links.size

  if not is_chain(imports, links, from, to) or not goes_up(depths, from, to) { return }

  // Split it at a layered module. One of the two parts still goes up.
  if links[1..].find_where(link => is_layered(depths, link.importer)) is some(before) {
    middle = links[before + 1].importer
    upward_chain_has_breach(imports, depths, links[..before + 1], from, middle)
    upward_chain_has_breach(imports, depths, links[before + 1..], middle, to)
  } else {
    prove is_breach(imports, depths, links, from, to)
  }
}
