test "layers and exceptions are read with their lines" {
  text = "\u{feff}# top first\r\nlayer web pages: a.ui , cli\n\n  layer\tdata:a.db\nallow a.db->cli # old"
  expect Rules.parse(text) == Rules {
    layers: [
      Layer { name: "web pages", members: ["a.ui", "cli"], line: 2 },
      Layer { name: "data", members: ["a.db"], line: 4 },
    ],
    exceptions: [ImportRule { importer: "a.db", imported: "cli", line: 5 }],
  }
}

expect Rules.parse("") == Rules {}

test "a malformed or ambiguous layer is refused" {
  rest = each("x", ": b", "x:", "x: b c", "x: b,", "x: .b", "x: b/c", "top: b", "x: a")
  expect Rules.parse("layer top: a\nlayer {rest}") fails InvalidRule { line: 2, .. }
}

test "an exception has to name exactly two modules" {
  rule = each("allow", "allow a", "allow a ->", "allow a.* -> b", "allow a->b->c", "a -> b")
  expect Rules.parse(rule) fails InvalidRule { line: 1, .. }
}

test "a postponement is written as an exception is" {
  expect Rules.parse("allow a -> b\npostpone a->b # old").postponements
    == [ImportRule { importer: "a", imported: "b", line: 2 }]

  rest = each("", "a", "a ->", "a.* -> b", "a->b->c")
  expect Rules.parse("postpone {rest}") fails InvalidRule { line: 1, .. }
}

test "a pair can't be postponed twice" {
  expect Rules.parse(
    "postpone a -> b\npostpone b -> a\npostpone a -> c\npostpone a->b"
  ) fails InvalidRule { line: 4, message: "a -> b is already postponed" }
}

test "a keep line is written as an exception is, and may be repeated" {
  expect Rules.parse("keep a -> b\nkeep a->b # public")
    == Rules { keeps: [1, 2].map(line => ImportRule { importer: "a", imported: "b", line }) }

  rest = each("", "a", "a ->", "a.* -> b", "a->b->c")
  expect Rules.parse("keep {rest}") fails InvalidRule { line: 1, .. }
}

test "the closest member decides a module's layer, by whole names" {
  rules = Rules.parse("layer top: a.db.admin\nlayer middle: a\nlayer bottom: a.db")
  expect rules.depth_of("a.db.admin.page") == 0
  expect rules.depth_of("a.dbx") == 1
  expect rules.depth_of("a.db") == 2 and rules.depth_of("a.db.rows") == 2
  expect rules.depth_of("ab") is none
}

test "damaged rules are read or refused, without a panic" (position: u8, inserted: Text) {
  var text = "layer top: a.b, c # note\nallow c -> a.b\npostpone a.b -> c"
  text.insert(Int(position) % text.size, inserted)
  _ = Rules.parse(text) catch e {
    expect e.line <= text.replace("\r\n", "\n").replace("\r", "\n").lines().size
  }
}

test "a comment ends at a carriage return" {
  expect Rules.parse("# top first\rlayer screens: ui\rlayer storage: db").layers.size == 2
}

type LineKind = comment | blank | layer | exception

test "every rule is read, on its own line, however the lines end" (kinds: [LineKind]) {
  lines = List.filled_by(kinds.size, at => match kinds[at] {
    :comment => "# note"
    :blank => ""
    :layer => "layer l{at}: m{at} # note"
    :exception => "allow a -> m{at}"
  })

  rules = Rules.parse(lines.join(each("\n", "\r\n", "\r")))
  expect rules.layers.size == kinds.count(kind => kind is :layer)
  expect rules.exceptions.size == kinds.count(kind => kind is :exception)
  for layer in rules.layers { expect layer.members == ["m{layer.line - 1}"] }
  for exception in rules.exceptions { expect exception.imported == "m{exception.line - 1}" }
}
