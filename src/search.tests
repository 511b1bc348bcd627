import ./samples { Number, imports_of, module_count }

test "a search goes around a stop, but may begin and end at one" {
  graph = ImportGraph.new(5, imports_of([(0, 1), (1, 4), (0, 2), (2, 3), (3, 4)]))
  expect Search.new(graph, 0).chain_to(graph, 4)?.map(link => link.line) == [1, 2]

  stops = [true, true, false, false, true]
  expect Search.new(graph, 0, stops).chain_to(graph, 4)?.map(link => link.line) == [3, 4, 5]
}

test "a chain is as long as the model says" (pairs: [(Number, Number)], from: Number, to: Number) {
  graph = ImportGraph.new(module_count, imports_of(pairs))
  expect Search.new(graph, from).chain_to(graph, to)?.size
    == samples.distance(graph.imports, from, to)
  expect Search.new(graph, from, goal: to).chain_to(graph, to)
    == Search.new(graph, from).chain_to(graph, to)
}
