"""The Python side of scanner.stet. It parses the source, and never runs it."""
import ast
import warnings

from stet import InvalidSource, Statement

FLAG = "TYPE_CHECKING"

# The parser warns of things like invalid escapes, which have no bearing on imports.
warnings.simplefilter("ignore")


def find_imports(source: bytes) -> list[Statement]:
    tree = parse(source)
    statements = []
    for node, is_type_hint in walk(tree, flag_names(tree)):
        if isinstance(node, ast.Import):
            for alias in node.names:
                statements.append(Statement(node.lineno, 0, alias.name, None, is_type_hint))
        elif isinstance(node, ast.ImportFrom):
            for alias in node.names:
                statements.append(Statement(node.lineno, node.level, node.module or "", alias.name, is_type_hint))
    return statements


def parse(source):
    try:
        return ast.parse(source)
    except SyntaxError as error:
        # A bad encoding declaration is reported at line 0.
        raise InvalidSource(error.lineno or None, error.msg)
    except ValueError as error:
        raise InvalidSource(None, str(error))
    except (RecursionError, MemoryError):
        raise InvalidSource(None, "too complex for Python to parse")


def walk(tree, flags):
    """Yields each statement in source order, with whether it's only there for a type checker.

    It doesn't recurse, since each `elif` nests one level deeper.
    """
    pending = [(tree, False)]
    while pending:
        node, is_type_hint = pending.pop()
        yield node, is_type_hint

        if isinstance(node, ast.If):
            value = value_at_run_time(node.test, flags)
            children = [(child, is_type_hint or value is False) for child in node.body]
            children += [(child, is_type_hint or value is True) for child in node.orelse]
        else:
            children = [
                (child, is_type_hint) for child in ast.iter_child_nodes(node) if not isinstance(child, ast.expr)
            ]
        pending.extend(reversed(children))


def flag_names(tree):
    """Returns TYPE_CHECKING and its aliases, apart from any that the module may set to true."""
    names, reassigned = {FLAG}, set()
    for node, _ in walk(tree, set()):
        if isinstance(node, ast.ImportFrom):
            names.update(alias.asname for alias in node.names if alias.name == FLAG and alias.asname)
        elif isinstance(node, (ast.Assign, ast.AnnAssign, ast.AugAssign)) and node.value:
            if not stays_false(node.value):
                targets = node.targets if isinstance(node, ast.Assign) else [node.target]
                reassigned.update(target.id for target in targets if isinstance(target, ast.Name))
    return names - reassigned


def stays_false(value):
    return is_flag(value, {FLAG}) or (isinstance(value, ast.Constant) and not value.value)


def is_flag(node, flags):
    if isinstance(node, ast.Attribute):
        return node.attr == FLAG
    return isinstance(node, ast.Name) and node.id in flags


def value_at_run_time(test, flags):
    """Returns a condition's value if the flag being false settles it, and otherwise None."""
    is_negated = False
    while isinstance(test, ast.UnaryOp) and isinstance(test.op, ast.Not):
        test, is_negated = test.operand, not is_negated

    value = None
    if is_flag(test, flags):
        value = False
    elif isinstance(test, ast.BoolOp):
        deciding_value = isinstance(test.op, ast.Or)
        operands = [value_at_run_time(operand, flags) for operand in test.values]
        if deciding_value in operands:
            value = deciding_value
        elif None not in operands:
            value = not deciding_value
    return None if value is None else value != is_negated
