import ./samples { Number, distance, imports_of, module_count }

fn tangles(imports: [Import]) -> List<Tangle> {
  graph = ImportGraph.new(module_count, imports)
  group_cuts(graph, suggest_cuts(graph, kept: Set()))
}

test "separate cycles get a cut each" {
  found = tangles(imports_of([(0, 1), (1, 0), (1, 2), (2, 3), (3, 4), (4, 2), (4, 5)]))
  expect found.map(tangle => tangle.modules) == [[0, 1], [2, 3, 4]]
  expect found.map(tangle => tangle.cuts.map(cut => cut.way_back.size)) == [[1], [2]]
}

test "every statement that repeats a cut import is cut too" {
  found = tangles(imports_of([(0, 1), (0, 1), (0, 1), (1, 0), (1, 0)]))
  expect found[0].cuts.map(cut => cut.link.line) == [4, 5]
}

test "the groups hold just the modules on cycles, and their cuts leave none" (
  pairs: [(Number, Number)],
) {
  imports = imports_of(pairs)
  found = tangles(imports)
  on_cycles = imports.filter(link => distance(imports, link.imported, link.importer) is not none)
  expect found.flat_map(tangle => tangle.modules).sorted()
    == Set.of(on_cycles.map(link => Int(link.importer))).keys().sorted()

  staying =
    imports.filter(link => not found.any(tangle => tangle.cuts.any(cut => cut.link == link)))
  expect staying.all(link => distance(staying, link.imported, link.importer) is none)
}

test "each cut closes a cycle with the imports that stay" (pairs: [(Number, Number)]) {
  imports = imports_of(pairs)
  cuts = suggest_cuts(ImportGraph.new(module_count, imports), kept: Set()).map(cut => cut.link)
  staying = imports.filter(link => not cuts.has(link))
  for link in cuts {
    expect distance(staying, link.imported, link.importer) is not none
  }
}

fn cut_links(imports: [Import], kept: [Ends]) -> List<Import> {
  suggest_cuts(ImportGraph.new(module_count, imports), Set.of(kept)).map(cut => cut.link)
}

fn cut_ends(pairs: [(Number, Number)], kept: [Ends]) -> List<Ends> {
  cut_links(imports_of(pairs), kept).map(link => link.ends())
}

test "the next cheapest import is cut in place of a kept one" {
  pairs: List<(Number, Number)> = [(0, 1), (1, 2), (1, 2), (2, 0), (2, 0)]
  expect cut_ends(pairs + [(1, 2)], kept: [(0, 1)]) == [(2, 0), (2, 0)]
  expect cut_ends(pairs + [(2, 0)], kept: [(0, 1)]) == [(1, 2), (1, 2)]
}

test "a cycle of kept imports is still cut, where that breaks another too" {
  expect cut_ends([(0, 1), (1, 0), (0, 2), (2, 1)], kept: [(0, 1), (1, 0)]) == [(1, 0)]
  expect cut_ends([(0, 1), (1, 0), (1, 2), (2, 0)], kept: [(0, 1), (1, 0)]) == [(0, 1)]
}

test "a cycle of kept imports costs no other import in its group its keep" {
  pairs: List<(Number, Number)> = [(0, 1), (0, 1), (1, 0), (1, 2), (2, 1), (2, 1)]
  expect cut_ends(pairs, kept: [(0, 1), (1, 0), (1, 2)]) == [(1, 0), (2, 1), (2, 1)]
}

test "whatever is kept, the cuts are enough and all needed, and only kept imports force a kept one" (
  plain_pairs: [(Number, Number)],
  kept_pairs: [(Number, Number)],
) {
  imports = imports_of(plain_pairs + kept_pairs)
  kept = imports_of(kept_pairs).map(link => link.ends())
  cuts = cut_links(imports, kept)
  staying = imports.filter(link => not cuts.has(link))
  kept_and_staying = staying.filter(link => kept.has(link.ends()))
  for link in imports {
    expect cuts.has(link) == (distance(staying, link.imported, link.importer) is not none)
    if kept.has(link.ends()) and cuts.has(link) {
      expect distance(kept_and_staying, link.imported, link.importer) is not none
    }
  }
}
