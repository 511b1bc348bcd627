import ./samples { Number, distance, imports_of, module_count }

fn backward(pairs: [(Number, Number)]) -> List<(Int, Int)> {
  places = positions(module_count, imports_of(pairs))
  imports_of(pairs).map(link => link.ends()).filter(((from, to)) => places[from] >= places[to])
}

test "without a cycle, every import points forward" {
  expect backward([(3, 1), (1, 0), (3, 2), (2, 0)]) == []
}

test "an import that several cycles share is the one that points backward" {
  expect backward([(0, 1), (1, 2), (1, 3), (1, 4), (2, 0), (3, 0), (4, 0)]) == [(0, 1)]
}

test "the direction with fewer statements points backward" {
  expect backward([(0, 1), (0, 1), (1, 0)]) == [(1, 0)]
  expect backward([(0, 1), (1, 0), (1, 0)]) == [(0, 1)]
}

test "a cut that isn't needed is put back" {
  ring = imports_of([(0, 1), (1, 2), (2, 0), (2, 0)])
  expect without_needed_cuts(3, ring, ring[1..]).to_lists() == [[1], [], [0, 0]]
}

test "each backward import closes a cycle with the forward ones" (pairs: [(Number, Number)]) {
  cuts = backward(pairs)
  forward = imports_of(pairs).filter(link => not cuts.has(link.ends()))
  for (importer, imported) in cuts { expect distance(forward, imported, importer) is not none }
}
