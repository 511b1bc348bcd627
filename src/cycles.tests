import ./samples { Number, distance, imports_of, module_count }

fn tangles(imports: [Import]) -> List<Tangle> {
  graph = ImportGraph.new(module_count, imports)
  group_cuts(graph, suggest_cuts(graph))
}

test "separate cycles get a cut each" {
  found = tangles(imports_of([(0, 1), (1, 0), (1, 2), (2, 3), (3, 4), (4, 2), (4, 5)]))
  expect found.map(tangle => tangle.modules) == [[0, 1], [2, 3, 4]]
  expect found.map(tangle => tangle.cuts.map(cut => cut.way_back.size)) == [[1], [2]]
}

test "every statement that repeats a cut import is cut too" {
  found = tangles(imports_of([(0, 1), (0, 1), (0, 1), (1, 0), (1, 0)]))
  expect found[0].cuts.map(cut => cut.link.line) == [4, 5]
}

test "the groups hold just the modules on cycles, and their cuts leave none" (
  pairs: [(Number, Number)],
) {
  imports = imports_of(pairs)
  found = tangles(imports)
  on_cycles = imports.filter(link => distance(imports, link.imported, link.importer) is not none)
  expect found.flat_map(tangle => tangle.modules).sorted()
    == Set.of(on_cycles.map(link => Int(link.importer))).keys().sorted()

  staying =
    imports.filter(link => not found.any(tangle => tangle.cuts.any(cut => cut.link == link)))
  expect staying.all(link => distance(staying, link.imported, link.importer) is none)
}

test "each cut closes a cycle with the imports that stay" (pairs: [(Number, Number)]) {
  imports = imports_of(pairs)
  cuts = suggest_cuts(ImportGraph.new(module_count, imports)).map(cut => cut.link)
  staying = imports.filter(link => not cuts.has(link))
  for link in cuts {
    expect distance(staying, link.imported, link.importer) is not none
  }
}
