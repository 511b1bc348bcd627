"""The Python side of scanner.stet. It parses the source, and never runs it."""
import ast
import warnings

from scanning import bindings, star_names, type_hints
from stet import Contents, InvalidSource, Statement

# The parser warns of things like invalid escapes, which have no bearing on imports.
warnings.simplefilter("ignore")


def scan(source: bytes, is_package: bool) -> Contents:
    tree = parse(source)
    condition_values = type_hints.values_of_conditions(tree, source)
    imports, running_statements = [], []
    for node, owner, is_type_hint in type_hints.walk(tree, condition_values):
        if isinstance(node, ast.Import):
            for alias in node.names:
                imports.append(Statement(node.lineno, 0, alias.name, None, is_type_hint))
        elif isinstance(node, ast.ImportFrom):
            for alias in node.names:
                imports.append(Statement(node.lineno, node.level, node.module or "", alias.name, is_type_hint))
        elif not is_type_hint:
            running_statements.append((node, owner))

    return Contents(
        imports,
        star_names.written_in(running_statements, condition_values),
        list(bindings.anywhere_in(tree)) if is_package else [],
    )


def parse(source):
    try:
        return ast.parse(source)
    except SyntaxError as error:
        # A bad encoding declaration is reported at line 0.
        raise InvalidSource(error.lineno or None, error.msg)
    except ValueError as error:
        raise InvalidSource(None, str(error))
    except (RecursionError, MemoryError):
        raise InvalidSource(None, "too complex for Python to parse")
