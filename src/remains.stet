// What's left of a project without its postponed imports, and what putting one back would do.
import ./chains { goes_up }
import ./imports { Import, ImportGraph, is_chain, leads_to }
import ./search { Search }

// `steps_back` has the steps turned around, for finding what leads to a module.
pub type Remains {
  pub readonly imports: ImportGraph,
  pub readonly steps: ImportGraph,
  pub readonly steps_back: ImportGraph,
}

pub fn Remains.new(module_count: Size, imports: [Import], steps: [Import]) -> Remains {
  claim result.imports.imports == imports and result.steps.imports == steps
  claim are_turned(result.steps.imports, result.steps_back.imports)

  Remains {
    imports: ImportGraph.new(module_count, imports),
    steps: ImportGraph.new(module_count, steps),
    steps_back: ImportGraph.new(module_count, steps.map(step => turned(step))),
  }
}

pub fn Remains.put_back(edit self, imports: [Import], steps: [Import]) {
  proved require are_turned(@steps.imports, @steps_back.imports)
  claim @imports.imports == old @imports.imports + imports
    and @steps.imports == old @steps.imports + steps
  claim are_turned(@steps.imports, @steps_back.imports)

  for link in imports { @imports.add(link) }

  for step in steps {
    @steps.add(step)
    @steps_back.add(turned(step))
  }
}

fn turned(step: Import) -> Import {
  Import { ..step, importer: step.imported, imported: step.importer }
}

pub fn Remains.would_close_cycle(self, imports: [Import]) -> Bool {
  claim result == any link in imports { leads_to(@imports.imports, link.imported, link.importer) }

  one_for_each_pair(imports).any(link => search.way_back(@imports, link) is not none)
}

pub fn Remains.would_go_up(self, steps: [Import], depths: [Size?]) -> Bool {
  proved require are_turned(@steps.imports, @steps_back.imports)
  claim result == any step in steps {
    joins_upward(step.importer, step.imported, @steps.imports, depths)
  }

  one_for_each_pair(steps).any(step => @would_join_upward(step.importer, step.imported, depths))
}

// Whether a layer that leads to an importer is lower than one that the imported module leads to.
pub spec fn joins_upward(importer: Int, imported: Int, steps: [Import], depths: [Size?]) -> Bool {
  any from: Int, to: Int {
    goes_up(depths, from, to) and leads_to(steps, from, importer) and leads_to(steps, imported, to)
  }
}

fn Remains.would_join_upward(self, importer: Size, imported: Size, depths: [Size?]) -> Bool {
  proved require are_turned(@steps.imports, @steps_back.imports)
  claim result == joins_upward(importer, imported, @steps.imports, depths)

  prove every from: Int {
    leads_to(@steps.imports, from, importer) == leads_to(@steps_back.imports, importer, from)
  } by {
    leads_back(@steps.imports, @steps_back.imports, from, importer)
  }

  lowest = outermost_depth(@steps_back, importer, depths, downward: true) else return false
  highest = outermost_depth(@steps, imported, depths, downward: false) else return false
  highest < lowest
}

// An import that's written many times only has to be searched from once.
fn one_for_each_pair(links: [Import]) -> List<Import> {
  claim every link in result { links.has(link) }
  claim every link in links {
    any first in result { first.ends() == link.ends() }
  }

  var firsts = List<Import>()
  for link in links {
    if not firsts.any(first => first.ends() == link.ends()) { firsts.push(link) }
  }

  firsts
}

// The lowest or the highest layer, among those of a module and of all that it leads to.
fn outermost_depth(graph: ImportGraph, from: Size, depths: [Size?], downward: Bool) -> Size? {
  claim if result is not none {
    any module in 0..depths.size {
      leads_to(graph.imports, from, module) and depths[module] == result
    }
  }

  claim every module, layer in depths {
    if layer is some(depth) and leads_to(graph.imports, from, module) {
      not is_beyond(depth, result, downward)
    }
  }

  search = Search.new(graph, from)
  var outermost: Size? = none
  for module, layer in depths {
    // No module so far that it leads to is further out.
    invariant every done in 0..module {
      if depths[done] is some(depth) and leads_to(graph.imports, from, done) {
        not is_beyond(depth, outermost, downward)
      }
    }

    if layer is some(depth)
        and is_beyond(depth, outermost, downward)
        and search.chain_to(graph, module) is not none {
      outermost = depth
    }
  }

  outermost
}

fn is_beyond(depth: Size, limit: Size?, downward: Bool) -> Bool {
  some(other) = limit else return true
  if downward { depth > other } else { depth < other }
}

pub spec fn are_turned(steps: [Import], back: [Import]) -> Bool {
  (every step in steps { back.has(turned(step)) })
    and every step in back { steps.has(turned(step)) }
}

proof fn leads_back(steps: [Import], back: [Import], from: Int, to: Int) {
  require are_turned(steps, back)
  claim if leads_to(steps, from, to) { leads_to(back, to, from) }

  prove every chain: [Import] {
    if is_chain(steps, chain, from, to) {
      is_chain(back, chain.reversed().map(step => turned(step)), to, from)
    }
  }
}
