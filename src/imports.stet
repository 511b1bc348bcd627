// The imports between a project's modules, which are known here only by their numbers.
import ./scanner { Line }

pub data Import { importer: Size, imported: Size, line: Line, is_type_hint: Bool = false }
