import ./samples { imports_of }

fn shop() -> List<Module> {
  ["db", "db.rows", "ui", "ui.home"].map(name => Module { name, file: "" })
}

test "an exception covers each statement between its two modules, and nothing near them" {
  imports = imports_of([(0, 2), (0, 2), (1, 2), (0, 3), (2, 0)])
  exception = ImportRule { importer: "db", imported: "ui", line: 1 }
  expect unexcused(imports, [exception], shop()) == imports[2..]
  expect unmatched(imports, [exception], shop()) == []
  expect unmatched(imports[2..], [exception], shop()) == [exception]
}

test "an exception that names a chain's ends matches nothing" {
  imports = imports_of([(0, 1), (1, 2)])
  exception = ImportRule { importer: "db", imported: each("ui", "no.such.module"), line: 1 }
  expect unexcused(imports, [exception], shop()) == imports
  expect unmatched(imports, [exception], shop()) == [exception]
}
