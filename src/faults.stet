// Decides which imports have to be postponed. A fault is a cycle, or any chain that goes up.
import ./chains
import ./cycles
import ./imports { Ends, Import, ImportGraph, without }
import ./search { Search }

// All that counts in a project.
pub data Links {
  depths: List<Size?>,    // each module's layer, if it's in one
  imports: List<Import>,  // cycles are made of these
  steps: List<Import>,    // and chains of these: the imports that aren't excused, and their loads
}

pub fn Links.without(self, removed: [Ends]) -> Links {
  Links { depths: @depths, imports: without(@imports, removed), steps: without(@steps, removed) }
}

// The last import of each forbidden chain, and the cuts of the cycles that those leave. Removing
// them all leaves no fault, but some may not be needed.
pub fn Links.enough_to_remove(self) -> List<Ends> {
  last = chains.last_steps(ImportGraph.new(@depths.size, @steps), @depths)
    .map(step => step.written_ends())
  cuts = cycles.suggest_cuts(ImportGraph.new(@depths.size, without(@imports, last)))
  Set.of(last + cuts.map(cut => cut.link.written_ends())).keys()
}

// Goes through the postponed imports in order, and puts back each that would be part of no fault.
// Returns the others.
pub fn Links.needed(self, postponed: [Ends]) -> List<Ends> {
  imports = @imports.group_by(link => link.written_ends())
  steps = @steps.group_by(step => step.written_ends())
  var left = Graphs.of(@without(postponed)), needed = List<Ends>()
  for ends in postponed {
    own_imports = imports.get(ends) else []
    own_steps = steps.get(ends) else []
    if left.would_go_up(own_steps, @depths) or left.would_close_cycle(own_imports) {
      needed.push(ends)
    } else {
      left.put_back(own_imports, own_steps)
    }
  }

  needed
}

// `steps_back` has the steps turned around, for finding what leads to a module.
type Graphs { imports: ImportGraph, steps: ImportGraph, steps_back: ImportGraph }

fn Graphs.of(links: Links) -> Graphs {
  Graphs {
    imports: ImportGraph.new(links.depths.size, links.imports),
    steps: ImportGraph.new(links.depths.size, links.steps),
    steps_back: ImportGraph.new(links.depths.size, links.steps.map(step => turned(step))),
  }
}

fn Graphs.put_back(edit self, imports: [Import], steps: [Import]) {
  for link in imports { @imports.add(link) }
  for step in steps {
    @steps.add(step)
    @steps_back.add(turned(step))
  }
}

fn turned(step: Import) -> Import {
  Import { ..step, importer: step.imported, imported: step.importer }
}

fn Graphs.would_close_cycle(self, imports: [Import]) -> Bool {
  one_for_each_pair(imports).any(link => search.way_back(@imports, link) is not none)
}

// Whether a layer that leads to one of the steps is lower than a layer that the step leads to.
fn Graphs.would_go_up(self, steps: [Import], depths: [Size?]) -> Bool {
  one_for_each_pair(steps).any(step => {
    depths_reached(@steps_back, step.importer, depths).max() is some(lowest)
      and depths_reached(@steps, step.imported, depths).min() is some(highest)
      and highest < lowest
  })
}

// An import that's written many times only has to be searched from once.
fn one_for_each_pair(links: [Import]) -> List<Import> {
  links.group_by(link => link.ends()).map((_, alike) => alike[0])
}

// The layers of a module and of all that it leads to.
fn depths_reached(graph: ImportGraph, from: Size, depths: [Size?]) -> List<Size> {
  Search.new(graph, from).reached().filter_map(module => depths[module])
}
