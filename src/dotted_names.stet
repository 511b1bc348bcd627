// Takes apart and joins the full names of modules, such as shop.storage.orders.

pub fn parent(name: Str) -> Str? { name[..try name.find_last('.')] }

// Whether a module is `outer` itself, or anywhere inside a package of that name.
pub spec fn is_within(name: [u8], outer: [u8]) -> Bool {
  outer.is_prefix_of(name) and (outer.size == name.size or name[outer.size] == '.')
}

// A name, followed by each package around it, from the innermost out.
pub fn with_parents(name: Str) -> List<Str> {
  claim every outer in result { is_within(name, outer) }
  claim every outer: Str {
    if is_within(name, outer) { result.has(outer) }
  }

  claim every at, inner in result {
    every outer in result[at..] { outer.size <= inner.size }
  }

  var names: List<Str> = [name], current = name
  while parent(current) is some(outer) {
    invariant is_within(name, current)
    invariant every done in names { is_within(name, done) and done.size >= current.size }
    invariant every other: Str {
      if is_within(name, other) and other.size >= current.size { names.has(other) }
    }

    names.push(outer)
    current = outer
  }

  names
}

pub fn joined(outer: Str, inner: Str) -> Text {
  if outer.is_empty() or inner.is_empty() { outer + inner } else { "{outer}.{inner}" }
}

pub fn top_name(name: Str) -> Str { name.cut('.').0 }
