// The file of layers, exceptions, postponements and kept imports.
//
//     # The highest layer comes first.
//     layer screens: shop.screens, shop.cli
//     layer storage: shop.storage
//     allow shop.storage.export -> shop.screens.tables
//     postpone shop.storage.orders -> shop.screens.cart
//     keep shop -> shop.cart
import ./dotted_names { is_within, with_parents }
import ./scanner { Line }

// Each member is a module, or a package with all that's in it.
pub data Layer { name: Text, members: List<Text>, line: Line }

// An `allow`, a `postpone` or a `keep` line. Each names one module's direct import of another.
pub data ImportRule { importer: Text, imported: Text, line: Line }

pub data Rules {
  layers: List<Layer> = [],  // the highest comes first, and a layer's depth is its position
  exceptions: List<ImportRule> = [],  // the `allow` lines
  postponements: List<ImportRule> = [],
  keeps: List<ImportRule> = [],
}

pub data InvalidRule { line: Line, message: Text }

// No name is a member of two layers, so there's never a tie for the closest.
pub spec fn Rules.is_unambiguous(self) -> Bool {
  every at, layer in @layers {
    every higher in @layers[..at] {
      every member in layer.members { not higher.members.has(member) }
    }
  }
}

pub fn Rules.parse(text: Str) -> Rules {
  claim if succeeds { result.is_unambiguous() }

  var rules = Rules {}, postponed = Set<(Text, Text)>()
  lines = text.trim_prefix("\u{feff}").replace("\r\n", "\n")
  for index, whole_line in lines.split_in(ascii_set("\r\n")) {
    line = index + 1
    rule = whole_line.cut('#').0.trim()
    keyword = rule.words().first() else continue
    rest = rule.trim_prefix(keyword)
    match keyword {
      "layer" => rules.add_layer(rest, line)
      "allow" => rules.exceptions.push(parse_import_rule(keyword, rest, line))
      "postpone" => rules.add_postponement(parse_import_rule(keyword, rest, line), edit postponed)
      "keep" => rules.keeps.push(parse_import_rule(keyword, rest, line))
      else => fail InvalidRule {
        line,
        message: "a rule begins with 'layer', 'allow', 'postpone' or 'keep'",
      }
    }
  }

  rules
}

// Whether a rule that's written with this name is read back with it. A file's name may have a space
// or a # in it.
pub fn can_name(module: Str) -> Bool {
  written = Rules.parse("postpone {module} -> {module}") catch _ { return false }
  written.postponements == [ImportRule { importer: module, imported: module, line: 1 }]
}

pub spec fn Layer.covers(self, module: Str) -> Bool {
  any member in @members { is_within(module, member) }
}

// A module is in the layer whose member names it most closely, and in none if no member names it.
pub spec fn Rules.assigns(self, module: Str, depth: Size?) -> Bool {
  some(at) = depth else return every layer in @layers { not layer.covers(module) }
  at < @layers.size and any closest in @layers[at].members {
    is_within(module, closest) and every layer in @layers {
      every member in layer.members {
        if is_within(module, member) { member.size <= closest.size }
      }
    }
  }
}

// The depth of a module's layer, if it's in one.
pub fn Rules.depth_of(self, module: Str) -> Size? {
  claim @assigns(module, result)

  for name in with_parents(module) {
    if @layers.find_where(layer => layer.members.has(name)) is some(depth) { return depth }
  }

  none
}

fn Rules.add_layer(edit self, text: Str, line: Line) {
  claim if (old self).is_unambiguous() { @is_unambiguous() }

  malformed = InvalidRule { line, message: "expected 'layer NAME: MODULE, MODULE'" }
  (heading, some(list)) = text.cut(':') else fail malformed
  name = heading.trim()
  if name.is_empty() { fail malformed }
  if @layers.any(layer => layer.name == name) {
    fail InvalidRule { line, message: "there's already a layer named {name}" }
  }

  members = list.split(',').map(member => module_name(member, line))
  for member in members {
    if @layers.first_where(layer => layer.members.has(member)) is some(other) {
      fail InvalidRule { line, message: "{member} is already in the layer {other.name}" }
    }
  }

  @layers.push(Layer { name, members, line })
}

fn Rules.add_postponement(edit self, take rule: ImportRule, edit postponed: Set<(Text, Text)>) {
  if not postponed.add((rule.importer, rule.imported)) {
    message = "{rule.importer} -> {rule.imported} is already postponed"
    fail InvalidRule { line: rule.line, message }
  }

  @postponements.push(rule)
}

fn parse_import_rule(keyword: Str, text: Str, line: Line) -> ImportRule {
  (before, some(after)) = text.cut_text("->")
    else fail InvalidRule { line, message: "expected '{keyword} MODULE -> MODULE'" }

  ImportRule { importer: module_name(before, line), imported: module_name(after, line), line }
}

// These point to a slip, such as a missing comma or an attempt at a wildcard.
const not_in_names = ascii_set(" \t,:>*/")

fn module_name(text: Str, line: Line) -> Text {
  name = text.trim()
  if name.find_in(not_in_names) is not none or name.split('.').any(part => part.is_empty()) {
    fail InvalidRule { line, message: "expected a module's full name, but found '{name}'" }
  }

  name
}
