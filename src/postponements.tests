// Holds the postponements against a slow model, in generated projects.
import ./findings { Findings }
import ./samples { Number, distance, module_count }
import ./worlds { Drawn, World, apps, common, db, iso, names, ui }

// Rules that are drawn apart from the imports seldom match one, so each import comes with its own.
type Mark = plain | excused | postponed | both

data Marked { link: Drawn, mark: Mark, is_kept: Bool = false }

type Sketch = List<Marked> where it.size <= 14

fn world_of(sketch: [Marked], in_lowest_layer: Number?) -> World {
  postponed = sketch.filter(marked => marked.mark is :postponed | :both).map(marked => marked.link)
  World {
    drawn: sketch.map(marked => marked.link),
    excused: sketch.filter(marked => marked.mark is :excused | :both).map(marked => marked.link),
    postponed: postponed.group_by(link => link.ends()).map((_, alike) => alike[0]),
    kept: sketch.filter(marked => marked.is_kept).map(marked => marked.link),
    has_init: [true; module_count],
    in_lowest_layer,
  }
}

fn findings_of(world: World, with_hints: Bool) -> Findings {
  Findings.of(world.project(), world.rules(), with_hints)
}

// Whether an import that isn't postponed lies on a cycle, or makes a step of a chain that goes up.
fn lies_on_fault(world: World, ends: Ends, with_hints: Bool) -> Bool {
  imports = world.project().imports.filter(link => {
    (with_hints or not link.is_type_hint) and not world.postponed.map(Drawn.ends).has(link.ends())
  })

  if imports.any(link => link.ends() == ends) and distance(imports, ends.1, ends.0) is not none {
    return true
  }

  alone = World { ..world, drawn: world.drawn.filter(link => link.ends() == ends) }
  own_steps = alone.steps(with_hints).map(step => step.link)
  steps = world.steps(with_hints).map(step => step.link)
  rules = world.rules()
  for from, lower in names {
    for to, higher in names {
      if rules.depth_of(higher) is some(above)
          and rules.depth_of(lower) is some(below)
          and above < below
          and own_steps.any(step => {
            distance(steps, from, step.importer) is not none
              and distance(steps, step.imported, to) is not none
          }) {
        return true
      }
    }
  }

  false
}

// The same world with its needless lines deleted, from the top down.
fn pruned(world: World, with_hints: Bool) -> World {
  var current = world
  for line in world.postponed {
    trial = World { ..current, postponed: current.postponed.filter(other => other != line) }
    if not lies_on_fault(trial, line.ends(), with_hints) { current = trial }
  }

  current
}

test "the needed lines are the model's, and deleting the others brings nothing back" (
  sketch: Sketch,
  in_lowest_layer: Number?,
  with_hints: Bool,
) {
  world = world_of(sketch, in_lowest_layer)
  found = findings_of(world, with_hints)
  shorter = pruned(world, with_hints)
  expect found.postponements.needed.keys() == shorter.postponed.map(Drawn.ends)
  expect found.postponements.needless.map(rule => (rule.importer, rule.imported))
    == world.postponed
      .filter(line => not shorter.postponed.has(line))
      .map(line => (names[line.importer], names[line.imported]))

  after = findings_of(shorter, with_hints)
  expect after.chains == found.chains
  expect after.tangles.map(tangle => tangle.modules).sorted()
    == found.tangles.map(tangle => tangle.modules).sorted()
  expect after.postponements == Postponements { needed: found.postponements.needed }
}

test "the added lines leave no chain or cycle, and none of them is needless" (
  sketch: Sketch,
  in_lowest_layer: Number?,
  with_hints: Bool,
) {
  world = world_of(sketch, in_lowest_layer)
  added = to_add(world.project(), world.rules(), with_hints).keys()
  lines = added.map(((importer, imported)) => Drawn { importer, imported })
  longer = World { ..world, postponed: world.postponed + lines }
  expect added.all(ends => not world.postponed.map(Drawn.ends).has(ends))
  expect added.map(((importer, imported)) => (names[importer], names[imported])).is_sorted()
  expect world.drawn.all(link => not lies_on_fault(longer, link.ends(), with_hints))

  found = findings_of(longer, with_hints)
  expect found.chains == [] and found.cuts == []
  expect added.all(ends => found.postponements.needed.has(ends))

  // None is only needed because it makes an older line needless.
  for line in lines {
    others = longer.postponed.filter(other => other != line)
    expect lies_on_fault(World { ..longer, postponed: others }, line.ends(), with_hints)
  }
}

test "keeping imports changes only the cuts" (
  sketch: Sketch,
  in_lowest_layer: Number?,
  with_hints: Bool,
) {
  world =
    world_of(sketch.filter(marked => marked.link.importer != marked.link.imported), in_lowest_layer)
  found = findings_of(world, with_hints)
  plain = findings_of(World { ..world, kept: [] }, with_hints)
  expect found.tangles.map(tangle => tangle.modules).sorted()
    == plain.tangles.map(tangle => tangle.modules).sorted()
  expect Findings { ..found, cuts: plain.cuts, tangles: plain.tangles, overruled_keeps: [] }
    == plain
}

test "a kept import is only added if it ends a forbidden chain, or is on a cycle of kept imports" (
  sketch: Sketch,
  with_hints: Bool,
) {
  world = world_of(sketch, in_lowest_layer: none)
  kept = world.project().imports.filter(link => {
    (with_hints or not link.is_type_hint)
      and world.kept.map(Drawn.ends).has(link.ends())
      and not world.postponed.map(Drawn.ends).has(link.ends())
  })

  // The only chains that go up here lead from db to ui.
  steps = world.steps(with_hints).map(step => step.link)
  added = to_add(world.project(), world.rules(), with_hints)
  for link in kept {
    if added.has(link.ends()) {
      expect (link.imported == ui and distance(steps, db, link.importer) is not none)
        or distance(kept, link.imported, link.importer) is not none
    }
  }
}

// Here ui is a screen, db is storage, and common is a package around iso.
fn needed_among(
  plain: [(Number, Number)],
  postponed: [(Number, Number)],
  in_lowest_layer: Number? = none,
) -> List<Ends> {
  sketch = (plain + postponed).map(pair => Marked {
    link: Drawn { importer: pair.0, imported: pair.1 },
    mark: if plain.has(pair) { :plain } else { :postponed },
  })

  findings_of(world_of(sketch, in_lowest_layer), with_hints: false).postponements.needed.keys()
}

test "of the lines on one chain, the last in the rules is needed" {
  expect needed_among([], [(db, apps), (apps, ui)]) == [(apps, ui)]
  expect needed_among([], [(apps, ui), (db, apps)]) == [(db, apps)]
}

test "a needless line's loads are put back with it" {
  expect needed_among([], [(db, iso), (common, ui)]) == [(common, ui)]
}

test "a line is needed for a chain that isn't the shortest, even one through a layer" {
  expect needed_among([(db, ui), (apps, ui)], [(db, apps)]) == [(db, apps)]
  expect needed_among([(db, ui)], [(apps, db)], in_lowest_layer: apps) == [(apps, db)]
  expect needed_among([(db, ui)], [(apps, db)]) == []
}

test "a line isn't needed for a cycle that only a load would close" {
  expect needed_among([(common, apps)], [(apps, iso)]) == []
}
