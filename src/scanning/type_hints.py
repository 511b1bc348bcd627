"""Tells which statements can't run unless TYPE_CHECKING, the flag, is true."""
import ast
import operator

from .bindings import DEFINITIONS, NAME_BOUND_BY

FLAG = "TYPE_CHECKING"
EXITS = (ast.Return, ast.Raise, ast.Break, ast.Continue)
COMPARISONS = {ast.Is: operator.is_, ast.IsNot: operator.is_not, ast.Eq: operator.eq, ast.NotEq: operator.ne}


def values_of_conditions(tree, source):
    """Returns the value at run time of each `if` that has the flag in it, or None if that may be either."""
    # Finding the scopes visits every expression, and most modules have no need of it.
    scopes = scopes_of_conditions(tree) if FLAG.encode() in source else {}
    return {node: value_at_run_time(node.test, scope) for node, scope in scopes.items() if has_flag(node.test, scope)}


def walk(tree, condition_values):
    """Yields each statement in source order, with its owner and whether it's only there for a type checker.

    The owner is the innermost class or function around it, or else the module.
    It doesn't recurse, since each `elif` nests one level deeper.
    """
    pending = [(tree, tree, False)]
    while pending:
        node, owner, is_type_hint = pending.pop()
        yield node, owner, is_type_hint

        inner_owner = node if isinstance(node, DEFINITIONS) else owner
        unused_branch = {True: "orelse", False: "body"}.get(condition_values.get(node))
        children = []
        for field, block in ast.iter_fields(node):
            is_unreached = is_type_hint or field == unused_branch
            for child in block if isinstance(block, list) else []:
                if isinstance(child, (ast.stmt, ast.ExceptHandler, ast.match_case)):
                    children.append((child, inner_owner, is_unreached))
                    is_unreached = is_unreached or always_exits(child, condition_values.get(child))
        pending.extend(reversed(children))


def always_exits(node, value):
    """Whether it's like `if not TYPE_CHECKING: return`, so that the rest of its block never runs."""
    return value is not None and any(isinstance(child, EXITS) for child in (node.body if value else node.orelse))


class Scope:
    """What each name is given in a module, a class or a function, wherever in it that happens.

    A value is an expression, the `ast.alias` of an import, or None if it could be anything.
    """

    def __init__(self, outer=None):
        self.outer, self.values = outer, {}

    def bind(self, name, value=None):
        self.values.setdefault(name, []).append((value, self))

    def look_up(self, name):
        """Returns each value with its scope. Shadowed ones are included, which errs toward counting."""
        return self.values.get(name, []) + (self.outer.look_up(name) if self.outer else [])


def scopes_of_conditions(tree):
    """Returns the scope of each `if`, or of none if the module may set another module's flag.

    This follows Python's scopes, unlike bindings.anywhere_in, since it asks what a name means at one
    place. So a parameter hides the flag in its function, and a comprehension's variable hides nothing.
    """
    module, scopes, assigned, shared = Scope(), {}, {}, []
    pending = [(tree, module)]
    while pending:
        node, scope = pending.pop()
        children = ast.iter_child_nodes(node)
        if type(node) in NAME_BOUND_BY:
            if name := NAME_BOUND_BY[type(node)](node):
                scope.bind(name, node if isinstance(node, ast.alias) else assigned.get(node))
            if isinstance(node, DEFINITIONS):
                inner = function_or_class_scope(node, scope)
                pending += [(child, inner) for child in node.body]
                children = [child for child in children if not isinstance(child, ast.stmt)]
        elif isinstance(node, ast.Attribute):
            if node.attr == FLAG and isinstance(node.ctx, ast.Store) and not is_false(assigned.get(node)):
                return {}
        elif isinstance(node, (ast.If, ast.IfExp)):
            scopes[node] = scope
        elif isinstance(node, ast.Assign):
            assigned.update(dict.fromkeys(node.targets, node.value))
        elif isinstance(node, ast.AnnAssign):
            assigned[node.target] = node.value or ast.Constant(False)
        elif isinstance(node, (ast.Global, ast.Nonlocal)):
            shared += [(name, scope) for name in node.names]
        elif isinstance(node, ast.comprehension):
            children = [node.iter, *node.ifs]  # Its variable isn't visible outside it.
        pending += [(child, scope) for child in children]

    for name, scope in set(shared):
        if scope is not module:
            module.values.setdefault(name, []).extend(scope.values.get(name, []))
    return scopes


def function_or_class_scope(definition, outer):
    scope = Scope(outer)
    if not isinstance(definition, ast.ClassDef):
        for node in ast.iter_child_nodes(definition.args):
            if isinstance(node, ast.arg):
                scope.bind(node.arg)
    return scope


def is_false(value):
    return isinstance(value, ast.Constant) and not value.value


def has_flag(test, scope):
    """A condition like `if False:` is settled too, but has nothing to do with type hints."""
    return any(flag_values(node, scope) for node in ast.walk(test) if isinstance(node, (ast.Name, ast.Attribute)))


def flag_values(node, scope):
    """Returns what an expression may be at run time, such as False or None, if it's the flag.

    That's TYPE_CHECKING or an alias of it, if it's given nothing that may be true.
    """
    is_found, constants, seen, pending = False, [False], set(), [(node, scope)]
    while pending:
        value, scope = pending.pop()
        if value in seen:
            continue
        seen.add(value)

        if is_false(value):
            constants.append(value.value)
        elif isinstance(value, ast.Name):
            values = scope.look_up(value.id)
            if not values and value.id != FLAG:
                return []
            pending += values
            is_found = is_found or value.id == FLAG
        elif is_flag_of_another_module(value, scope):
            is_found = True
        else:
            return []
    return constants if is_found else []


def is_flag_of_another_module(value, scope):
    """Whether it's imported by that name, or is that attribute of something that's imported."""
    if isinstance(value, ast.alias):
        return value.name == FLAG
    if not isinstance(value, ast.Attribute) or value.attr != FLAG:
        return False

    while isinstance(value, (ast.Attribute, ast.Call)):
        value = value.func if isinstance(value, ast.Call) else value.value
    return isinstance(value, ast.Name) and all(
        isinstance(owner, ast.alias) or is_false(owner) for owner, _ in scope.look_up(value.id)
    )


def value_at_run_time(test, scope):
    """Returns a condition's value if the flag being false settles it, and otherwise None."""
    is_negated = False
    while isinstance(test, ast.UnaryOp) and isinstance(test.op, ast.Not):
        test, is_negated = test.operand, not is_negated

    value = None
    if flag_values(test, scope):
        value = False
    elif isinstance(test, ast.Constant):
        value = bool(test.value)
    elif isinstance(test, ast.Compare):
        compare, right = COMPARISONS.get(type(test.ops[0])), test.comparators[0]
        if compare and len(test.ops) == 1 and isinstance(right, ast.Constant):
            answers = {compare(flag, right.value) for flag in flag_values(test.left, scope)}
            value = answers.pop() if len(answers) == 1 else None
    elif isinstance(test, ast.BoolOp):
        deciding_value = isinstance(test.op, ast.Or)
        operands = [value_at_run_time(operand, scope) for operand in test.values]
        if deciding_value in operands:
            value = deciding_value
        elif None not in operands:
            value = not deciding_value
    return None if value is None else value != is_negated
