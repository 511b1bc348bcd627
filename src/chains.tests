import ./samples { Number, distance, imports_of, module_count }

// 0 is a screen, 1 is a service, 2 and 3 are storage, and the rest are in no layer.
const shop: List<Size?> = [0, 1, 2, 2, none, none, none]

// The modules along each reported chain.
fn routes(pairs: [(Number, Number)]) -> List<Text> {
  forbidden_chains(ImportGraph.new(module_count, imports_of(pairs)), shop)
    .map(chain => "{chain.from}" + chain.links.map(link => " {link.imported}").join(""))
}

test "imports may go down, skip a layer, or stay in one" {
  expect routes([(0, 1), (0, 2), (2, 3), (3, 2), (1, 4), (4, 2), (5, 0)]) == []
}

test "a chain is followed through modules that are in no layer" {
  expect routes([(2, 4), (4, 5), (5, 4), (5, 0), (3, 1)]) == ["2 4 5 0", "3 1"]
}

test "a breach isn't repeated for the modules before and after it" {
  expect routes([(3, 2), (2, 0), (0, 1)]) == ["2 0"]
}

test "the shortest chain is shown even if it passes through a layer, but not on a tie" {
  expect routes([(3, 2), (2, 0), (3, 4), (4, 5), (5, 0)]) == ["2 0", "3 2 0"]
  expect routes([(3, 2), (2, 0), (3, 4), (4, 0)]) == ["2 0", "3 4 0"]
}

test "the last steps are those of every breach, however long" (pairs: [(Number, Number)]) {
  imports = imports_of(pairs)
  expected = imports.filter(link => {
    [(1, 0), (2, 0), (2, 1), (3, 0), (3, 1)].any(((from, to)) => {
      outside_layers = imports.filter(other => other.importer == from or other.importer >= 4)
      link.imported == to
        and outside_layers.has(link)
        and distance(outside_layers, from, link.importer) is not none
    })
  })

  found = last_steps(ImportGraph.new(module_count, imports), shop)
  expect found.sorted_by(link => link.line) == expected
}

test "the ends and lengths are exactly the model's" (pairs: [(Number, Number)]) {
  imports = imports_of(pairs)
  var expected = List<(Int, Int, Int)>()
  for (from, to) in [(1, 0), (2, 0), (2, 1), (3, 0), (3, 1)] {
    outside_layers = imports.filter(link => link.importer == from or link.importer >= 4)
    if distance(outside_layers, from, to) is not none
        and distance(imports, from, to) is some(size) {
      expected.push((from, to, size))
    }
  }

  chains = forbidden_chains(ImportGraph.new(module_count, imports), shop)
  expect chains.map(chain => (Int(chain.from), Int(chain.to), chain.links.size)) == expected
}
