// Decides which imports have to be postponed. A fault is a cycle, or any chain that goes up.
import ./chains { goes_up }
import ./cycles
import ./dependencies { Dependencies, is_left }
import ./imports { Ends, Import, ImportGraph, is_chain, leads_to, without }
import ./remains { Remains, are_turned, joins_upward }

pub spec fn is_fault(all: Dependencies, chain: [Import], from: Int, to: Int) -> Bool {
  (chain.size > 0 and from == to and is_chain(all.imports, chain, from, to))
    or (goes_up(all.depths, from, to) and is_chain(all.steps, chain, from, to))
}

pub spec fn hides(postponed: Set<Ends>, chain: [Import]) -> Bool {
  any link in chain { postponed.has(link.written_ends()) }
}

pub spec fn leads_around(links: [Import], postponed: Set<Ends>, from: Int, to: Int) -> Bool {
  any chain: [Import] {
    is_chain(links, chain, from, to) and not hides(postponed, chain)
  }
}

// Whether an import would lie on a cycle, or make a step of a chain that goes up, if it were the
// only postponed one to be put back.
pub spec fn is_at_fault(all: Dependencies, ends: Ends, postponed: Set<Ends>) -> Bool {
  (any link in all.imports {
    link.written_ends() == ends
      and leads_around(all.imports, postponed, link.imported, link.importer)
  })
    or any step: Import, from: Int, to: Int {
      all.steps.has(step)
        and step.written_ends() == ends
        and goes_up(all.depths, from, to)
        and leads_around(all.steps, postponed, from, step.importer)
        and leads_around(all.steps, postponed, step.imported, to)
    }
}

// The last import of each forbidden chain, and the cuts of the cycles that those leave. Some of
// them may not be needed. Only the cuts heed what's kept.
pub fn enough_to_remove(all: Dependencies, kept: Set<Ends>) -> Set<Ends> {
  claim every chain: [Import], from: Int, to: Int {
    if is_fault(all, chain, from, to) { hides(result, chain) }
  }

  last_steps = chains.last_steps(ImportGraph.new(all.depths.size, all.steps), all.depths)
  last = Set.of(last_steps.map(step => step.written_ends()))
  left = without(all.imports, last)
  cuts = cycles.suggest_cuts(ImportGraph.new(all.depths.size, left), kept)
  spec steps_left = without(all.steps, last)
  prove every chain: [Import], from: Int, to: Int {
    if chains.is_breach(steps_left, all.depths, chain, from, to) {
      chains.is_breach(all.steps, all.depths, chain, from, to)
    }
  }

  prove every chain: [Import], from: Int, to: Int {
    not chains.is_breach(steps_left, all.depths, chain, from, to)
  }

  prove every chain: [Import], from: Int, to: Int {
    if goes_up(all.depths, from, to) and is_chain(all.steps, chain, from, to) { hides(last, chain) }
  } by {
    chains.upward_chain_has_breach(steps_left, all.depths, chain, from, to)
  }

  prove every chain: [Import], module: Int {
    if is_chain(all.imports, chain, module, module) {
      hides(last, chain) or is_chain(left, chain, module, module)
    }
  }

  last.union(Set.of(cuts.map(cut => cut.link.written_ends())))
}

// Goes through the postponed imports in order, and puts back each that would be part of no fault.
// Returns the others.
pub fn needed(all: Dependencies, postponed: Set<Ends>) -> Set<Ends> {
  claim every ends in result { postponed.has(ends) and is_at_fault(all, ends, result) }
  claim every ends in postponed {
    if is_at_fault(all, ends, postponed) { result.has(ends) }
  }

  claim every chain: [Import], from: Int, to: Int {
    if is_fault(all, chain, from, to) and hides(postponed, chain) { hides(result, chain) }
  }

  imports = all.imports.group_by(link => link.written_ends())
  steps = all.steps.group_by(step => step.written_ends())
  var left =
    Remains.new(all.depths.size, without(all.imports, postponed), without(all.steps, postponed))
  var removed = copy postponed
  lines = postponed.keys()
  for at, ends in lines {
    invariant is_all_left(left, all, removed)
    invariant every other in removed { postponed.has(other) }
    invariant every done in lines[..at] {
      if removed.has(done) { is_at_fault(all, done, removed) }
    }

    invariant every other in postponed {
      if is_at_fault(all, other, postponed) { removed.has(other) }
    }

    invariant every chain: [Import], from: Int, to: Int {
      if is_fault(all, chain, from, to) and hides(postponed, chain) { hides(removed, chain) }
    }

    own_imports = imports.get(ends) else []
    own_steps = steps.get(ends) else []
    prove are_made_by(own_imports, ends, all.imports) and are_made_by(own_steps, ends, all.steps)
    proof fault_is_seen_in_what_is_left(all, left, removed, ends, own_imports, own_steps)
    if not left.would_go_up(own_steps, all.depths) and not left.would_close_cycle(own_imports) {
      spec before = removed
      left.put_back(own_imports, own_steps)
      removed.swap_remove(ends)
      proof stays_at_fault(all, postponed, before)
      proof stays_at_fault(all, before, removed)
      proof faults_stay_hidden(all, before, removed, ends)
    }
  }

  // Removing from a Set loses its order.
  in_order = postponed.filter(ends => removed.has(ends))
  proof stays_at_fault(all, removed, in_order)
  prove every chain: [Import] {
    if hides(removed, chain) { hides(in_order, chain) }
  }

  in_order
}

spec fn is_all_left(left: Remains, all: Dependencies, removed: Set<Ends>) -> Bool {
  is_left(left.imports.imports, all.imports, removed)
    and is_left(left.steps.imports, all.steps, removed)
    and are_turned(left.steps.imports, left.steps_back.imports)
}

spec fn are_made_by(own: [Import], ends: Ends, all: [Import]) -> Bool {
  every link: Import {
    own.has(link) == (all.has(link) and link.written_ends() == ends)
  }
}

// Postponing fewer imports never clears one.
pub proof fn stays_at_fault(all: Dependencies, more: Set<Ends>, fewer: Set<Ends>) {
  require every ends in fewer { more.has(ends) }
  claim every ends: Ends {
    if is_at_fault(all, ends, more) { is_at_fault(all, ends, fewer) }
  }
}

// Removing imports takes away just the faults that use one of them.
pub proof fn faults_that_are_left(left: Dependencies, all: Dependencies, removed: Set<Ends>) {
  require left.is_left_of(all, removed)
  claim every chain: [Import], from: Int, to: Int {
    is_fault(left, chain, from, to)
      == (is_fault(all, chain, from, to) and not hides(removed, chain))
  }
}

// Removing imports from a project is the same as postponing them too.
pub proof fn at_fault_in_whole(
  left: Dependencies,
  all: Dependencies,
  removed: Set<Ends>,
  more: Set<Ends>,
  both: Set<Ends>,
) {
  require left.is_left_of(all, removed)
  require every ends in both { removed.has(ends) or more.has(ends) }
  claim every ends: Ends {
    if is_at_fault(left, ends, more) { not removed.has(ends) and is_at_fault(all, ends, both) }
  }

  prove every chain: [Import], from: Int, to: Int {
    (if is_chain(left.imports, chain, from, to) and not hides(more, chain) {
      is_chain(all.imports, chain, from, to) and not hides(both, chain)
    })
      and if is_chain(left.steps, chain, from, to) and not hides(more, chain) {
        is_chain(all.steps, chain, from, to) and not hides(both, chain)
      }
  }
}

// So an import can be judged without putting it back first.
proof fn fault_is_seen_in_what_is_left(
  all: Dependencies,
  left: Remains,
  removed: Set<Ends>,
  ends: Ends,
  own_imports: [Import],
  own_steps: [Import],
) {
  require is_all_left(left, all, removed)
  require are_made_by(own_imports, ends, all.imports), are_made_by(own_steps, ends, all.steps)
  claim is_at_fault(all, ends, removed)
    == ((any link in own_imports { leads_to(left.imports.imports, link.imported, link.importer) })
      or any step in own_steps {
        joins_upward(step.importer, step.imported, left.steps.imports, all.depths)
      })

  leads_through_what_is_left(left.imports.imports, all.imports, removed)
  leads_through_what_is_left(left.steps.imports, all.steps, removed)
}

proof fn leads_through_what_is_left(left: [Import], all: [Import], removed: Set<Ends>) {
  require is_left(left, all, removed)
  claim every from: Int, to: Int {
    leads_to(left, from, to) == leads_around(all, removed, from, to)
  }
}

// An import that isn't at fault is never all that hides a fault.
proof fn faults_stay_hidden(all: Dependencies, before: Set<Ends>, after: Set<Ends>, ends: Ends) {
  require not is_at_fault(all, ends, before)
  require every other: Ends { after.has(other) == (before.has(other) and other != ends) }
  claim every chain: [Import], from: Int, to: Int {
    if is_fault(all, chain, from, to) and hides(before, chain) { hides(after, chain) }
  } by {
    only_cover_is_at_fault(all, before, ends, chain, from, to)
  }
}

// A fault avoids the postponed imports before it first uses this one, and after it last does.
proof fn only_cover_is_at_fault(
  all: Dependencies,
  postponed: Set<Ends>,
  ends: Ends,
  chain: [Import],
  from: Int,
  to: Int,
) {
  require chain.size <= Size.max_items(), is_fault(all, chain, from, to), hides(postponed, chain)
  claim is_at_fault(all, ends, postponed) or any link in chain {
    link.written_ends() != ends and postponed.has(link.written_ends())
  }

  if any link in chain {
    link.written_ends() != ends and postponed.has(link.written_ends())
  } {
    return
  }

  first = chain.find_where(link => link.written_ends() == ends) else return
  last = chain.find_last_where(link => link.written_ends() == ends) else return
  start = chain[..first]
  link = chain[last]
  rest = chain[last + 1..]
  prove not hides(postponed, start) and not hides(postponed, rest)
  if from == to and is_chain(all.imports, chain, from, to) {
    // In a cycle, those two parts join into a way back.
    prove is_chain(all.imports, rest + start, link.imported, link.importer)
  } else {
    prove is_chain(all.steps, start, from, link.importer)
    prove is_chain(all.steps, rest, link.imported, to)
  }
}
