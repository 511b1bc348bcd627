import ./samples { Number, distance, imports_of, module_count }

fn backward(pairs: [(Number, Number)]) -> List<(Int, Int)> {
  places = positions(module_count, imports_of(pairs))
  imports_of(pairs).map(link => link.ends()).filter(((from, to)) => places[from] >= places[to])
}

test "without a cycle, every import points forward" {
  expect backward([(3, 1), (1, 0), (3, 2), (2, 0)]) == []
}

test "an import that several cycles share is the one that points backward" {
  expect backward([(0, 1), (1, 2), (1, 3), (1, 4), (2, 0), (3, 0), (4, 0)]) == [(0, 1)]
}

test "the direction with fewer statements points backward" {
  expect backward([(0, 1), (0, 1), (1, 0)]) == [(1, 0)]
  expect backward([(0, 1), (1, 0), (1, 0)]) == [(0, 1)]
}

test "an import only points backward if it's on a cycle" (pairs: [(Number, Number)]) {
  for (importer, imported) in backward(pairs) {
    expect distance(imports_of(pairs), imported, importer) is not none
  }
}

test "pinned imports point forward, and so does each that's on no cycle" (
  pairs: [(Number, Number)],
  ranks: [Number; module_count],
) {
  // Imports that all go up in rank have no cycle.
  imports = imports_of(pairs)
  pinned = imports.filter(link => ranks[link.importer] < ranks[link.imported])
  places = pin_forward(positions(module_count, imports), imports, pinned)
  for link in imports {
    if pinned.has(link) or distance(imports, link.imported, link.importer) is none {
      expect places[link.importer] < places[link.imported]
    }
  }
}
