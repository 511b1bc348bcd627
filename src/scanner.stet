// Finds the import statements in Python source. scanner.py answers the port with the ast module.

pub type Line = Int where it >= 1

// One imported name, as it's written. `from ..a import b, c` gives two of these.
pub data Statement {
  line: Line,                  // where the statement begins
  dots: Size = 0,              // the leading dots of a relative import
  module: Text,                // empty in `from . import b`
  member: Text? = none,        // what follows `import` in a `from` statement, which may be *
  is_type_hint: Bool = false,  // whether it only runs if TYPE_CHECKING is true
}

// A name that's assigned, defined or imported anywhere in a module. It's * for `from a import *`.
pub data Binding {
  name: Text,
  origin: Origin? = none,  // if a `from` statement imports it under its own name
}

// What follows `from`, as in a Statement.
pub data Origin { dots: Size, module: Text }

pub data Contents {
  statements: List<Statement> = [],
  star_names: List<Text> = [],   // those that are written out in __all__
  bindings: List<Binding> = [],  // these are only looked for in a package's __init__.py
}

pub data InvalidSource { line: Line?, message: Text }

pub port Scanner {
  // The source is passed as bytes, so that Python applies the file's own encoding declaration.
  scan(source: [u8], is_package: Bool) readonly -> Contents fails InvalidSource
}
