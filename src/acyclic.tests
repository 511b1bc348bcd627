import ./samples { Number, distance, imports_of, module_count }

// The lines of the imports that stay, if the modules are in the order of their numbers.
fn staying_lines(pairs: [(Number, Number)]) -> List<Int> {
  graph = ImportGraph.new(module_count, imports_of(pairs))
  imports_that_stay(graph, List.filled_by(module_count, at => at))
    .map(link => Int(link.line))
    .sorted()
}

test "a backward import is put back if it closes no cycle" {
  expect staying_lines([(0, 1), (2, 0), (2, 0)]) == [1, 2, 3]
}

test "if only one pair of modules can be put back, it's the one with more statements" {
  expect staying_lines([(0, 2), (2, 1), (1, 0), (1, 0)]) == [1, 3, 4]
  expect staying_lines([(0, 2), (2, 1), (2, 1), (1, 0)]) == [1, 2, 3]
}

test "in any order, even with ties, an import is left out just when the rest lead back to it" (
  pairs: [(Number, Number)],
  positions: [Number; module_count],
) {
  imports = imports_of(pairs)
  staying = imports_that_stay(ImportGraph.new(module_count, imports), positions.map(at => Int(at)))
  for link in imports {
    expect staying.has(link) == (distance(staying, link.imported, link.importer) is none)
  }
}
