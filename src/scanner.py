"""The Python side of scanner.stet. It parses the source, and never runs it."""
import ast
import operator
import warnings

from stet import Binding, Contents, InvalidSource, Origin, Statement

FLAG = "TYPE_CHECKING"
DEFINITIONS = (ast.FunctionDef, ast.AsyncFunctionDef, ast.ClassDef)
EXITS = (ast.Return, ast.Raise, ast.Break, ast.Continue)
COMPARISONS = {ast.Is: operator.is_, ast.IsNot: operator.is_not, ast.Eq: operator.eq, ast.NotEq: operator.ne}

# The parser warns of things like invalid escapes, which have no bearing on imports.
warnings.simplefilter("ignore")


def scan(source: bytes, is_package: bool) -> Contents:
    tree = parse(source)

    # Finding the scopes visits every expression, and most modules have no need of it.
    scopes = scopes_of_conditions(tree) if FLAG.encode() in source else {}
    settled = {
        node: value_at_run_time(node.test, scope) for node, scope in scopes.items() if has_flag(node.test, scope)
    }
    statements, others = [], []
    for node, owner, is_type_hint in walk(tree, settled):
        if isinstance(node, ast.Import):
            for alias in node.names:
                statements.append(Statement(node.lineno, 0, alias.name, None, is_type_hint))
        elif isinstance(node, ast.ImportFrom):
            for alias in node.names:
                statements.append(Statement(node.lineno, node.level, node.module or "", alias.name, is_type_hint))
        elif not is_type_hint:
            others.append((node, owner))
    star_names = list(strings_in(values_of_module_all(others), settled))
    return Contents(statements, star_names, list(bindings_in(tree)) if is_package else [])


def bindings_in(tree):
    """Yields each name that's assigned, defined or imported, apart from a class's own __getattr__."""
    pending = [(tree, tree)]
    while pending:
        node, owner = pending.pop()
        for binding in bindings_made_by(node):
            if binding.name != "__getattr__" or not isinstance(owner, ast.ClassDef):
                yield binding

        # `name: int` gives the name no value.
        if not isinstance(node, ast.AnnAssign) or node.value:
            inner_owner = node if isinstance(node, DEFINITIONS) else owner
            pending += [(child, inner_owner) for child in ast.iter_child_nodes(node)]


def bindings_made_by(node):
    match node:
        case ast.Name(id=name, ctx=ast.Store()) | ast.MatchMapping(rest=str(name)):
            yield Binding(name, None)
        case ast.ExceptHandler(name=str(name)) | ast.MatchAs(name=str(name)) | ast.MatchStar(name=str(name)):
            yield Binding(name, None)
        case ast.FunctionDef() | ast.AsyncFunctionDef() | ast.ClassDef():
            yield Binding(node.name, None)
        case ast.Import():
            for alias in node.names:
                yield Binding(alias.asname or alias.name.partition(".")[0], None)
        case ast.ImportFrom():
            for alias in node.names:
                name = alias.asname or alias.name
                yield Binding(name, Origin(node.level, node.module or "") if name == alias.name else None)


def values_of_module_all(statements):
    """Returns the expressions that go into the module's __all__. A class that assigns one has its own."""
    values, has_own = [], {}
    for node, owner in statements:
        given = values_given_to_all(node)
        if isinstance(owner, ast.ClassDef):
            if isinstance(node, ast.Global) and "__all__" in node.names:
                has_own[owner] = False
            elif given and isinstance(node, (ast.Assign, ast.AnnAssign)):
                has_own.setdefault(owner, True)
        if given and not has_own.get(owner):
            values += given
    return values


def values_given_to_all(statement):
    """Returns the expressions that a statement assigns or adds to __all__."""
    match statement:
        case ast.Assign(targets=targets):
            for target in targets:
                if isinstance(target, ast.Name) and target.id == "__all__":
                    return [statement.value]
        case ast.AnnAssign(target=ast.Name(id="__all__")) | ast.AugAssign(target=ast.Name(id="__all__"), op=ast.Add()):
            return [statement.value] if statement.value else []
        case ast.Expr(value=ast.Call(func=ast.Attribute(value=ast.Name(id="__all__"), attr=method), args=args)):
            return {"append": args, "extend": args, "insert": args[1:]}.get(method, [])
    return []


def strings_in(values, settled):
    """Yields the names that are written out in those expressions. Any others are computed.

    A string that's given straight to a call, as in `list("ab")`, is split, and so isn't a name.
    """
    pending = [(value, False) for value in reversed(values)]
    while pending:
        node, is_split = pending.pop()
        match node:
            case ast.Constant(value=str(name)) if name.isidentifier() and not is_split:
                yield name
            case ast.List(elts=items) | ast.Tuple(elts=items):
                pending += [(item, False) for item in reversed(items)]
            case ast.BinOp(left=left, op=ast.Add(), right=right):
                pending += [(right, is_split), (left, is_split)]
            case ast.IfExp(body=body, orelse=orelse):
                branches = {True: [body], False: [orelse]}.get(settled.get(node), [orelse, body])
                pending += [(branch, is_split) for branch in branches]
            case ast.Call(func=ast.Name(id="sorted" | "list" | "tuple"), args=[items]):
                pending.append((items, True))


def parse(source):
    try:
        return ast.parse(source)
    except SyntaxError as error:
        # A bad encoding declaration is reported at line 0.
        raise InvalidSource(error.lineno or None, error.msg)
    except ValueError as error:
        raise InvalidSource(None, str(error))
    except (RecursionError, MemoryError):
        raise InvalidSource(None, "too complex for Python to parse")


def walk(tree, settled):
    """Yields each statement in source order, with its owner and whether it's only there for a type checker.

    The owner is the innermost class or function around it, or else the module.
    `settled` has the value at run time of each `if` that the flag decides.
    It doesn't recurse, since each `elif` nests one level deeper.
    """
    pending = [(tree, tree, False)]
    while pending:
        node, owner, is_type_hint = pending.pop()
        yield node, owner, is_type_hint

        inner_owner = node if isinstance(node, DEFINITIONS) else owner
        unused_branch = {True: "orelse", False: "body"}.get(settled.get(node))
        children = []
        for field, block in ast.iter_fields(node):
            is_unreached = is_type_hint or field == unused_branch
            for child in block if isinstance(block, list) else []:
                if isinstance(child, (ast.stmt, ast.ExceptHandler, ast.match_case)):
                    children.append((child, inner_owner, is_unreached))
                    is_unreached = is_unreached or always_exits(child, settled.get(child))
        pending.extend(reversed(children))


def always_exits(node, value):
    """Whether it's like `if not TYPE_CHECKING: return`, so that the rest of its block never runs."""
    return value is not None and any(isinstance(child, EXITS) for child in (node.body if value else node.orelse))


class Scope:
    """What each name is given in a module, a class or a function, wherever in it that happens.

    A value is an expression, the `ast.alias` of an import, or None if it could be anything.
    """

    def __init__(self, outer=None):
        self.outer, self.values = outer, {}

    def bind(self, name, value=None):
        self.values.setdefault(name, []).append((value, self))

    def look_up(self, name):
        """Returns each value with its scope. Shadowed ones are included, which errs toward counting."""
        return self.values.get(name, []) + (self.outer.look_up(name) if self.outer else [])


def scopes_of_conditions(tree):
    """Returns the scope of each `if`, or of none if the module may set another module's flag."""
    module, scopes, assigned, shared = Scope(), {}, {}, []
    pending = [(tree, module)]
    while pending:
        node, scope = pending.pop()
        children = ast.iter_child_nodes(node)
        if isinstance(node, ast.Name):
            if isinstance(node.ctx, ast.Store):
                scope.bind(node.id, assigned.get(node))
        elif isinstance(node, ast.Attribute):
            if node.attr == FLAG and isinstance(node.ctx, ast.Store) and not is_false(assigned.get(node)):
                return {}
        elif isinstance(node, (ast.If, ast.IfExp)):
            scopes[node] = scope
        elif isinstance(node, ast.Assign):
            assigned.update(dict.fromkeys(node.targets, node.value))
        elif isinstance(node, ast.AnnAssign):
            assigned[node.target] = node.value or ast.Constant(False)
        elif isinstance(node, ast.alias):
            scope.bind(node.asname or node.name.partition(".")[0], node)
        elif isinstance(node, (ast.ExceptHandler, ast.MatchAs, ast.MatchStar)):
            scope.bind(node.name)
        elif isinstance(node, ast.MatchMapping):
            scope.bind(node.rest)
        elif isinstance(node, (ast.Global, ast.Nonlocal)):
            shared += [(name, scope) for name in node.names]
        elif isinstance(node, ast.comprehension):
            children = [node.iter, *node.ifs]  # Its variable isn't visible outside it.
        elif isinstance(node, DEFINITIONS):
            scope.bind(node.name)
            inner = function_or_class_scope(node, scope)
            pending += [(child, inner) for child in node.body]
            children = [child for child in children if not isinstance(child, ast.stmt)]
        pending += [(child, scope) for child in children]

    for name, scope in set(shared):
        if scope is not module:
            module.values.setdefault(name, []).extend(scope.values.get(name, []))
    return scopes


def function_or_class_scope(definition, outer):
    scope = Scope(outer)
    if not isinstance(definition, ast.ClassDef):
        for node in ast.iter_child_nodes(definition.args):
            if isinstance(node, ast.arg):
                scope.bind(node.arg)
    return scope


def is_false(value):
    return isinstance(value, ast.Constant) and not value.value


def has_flag(test, scope):
    """A condition like `if False:` is settled too, but has nothing to do with type hints."""
    return any(flag_values(node, scope) for node in ast.walk(test) if isinstance(node, (ast.Name, ast.Attribute)))


def flag_values(node, scope):
    """Returns what an expression may be at run time, such as False or None, if it's the flag.

    That's TYPE_CHECKING or an alias of it, if it's given nothing that may be true.
    """
    is_found, constants, seen, pending = False, [False], set(), [(node, scope)]
    while pending:
        value, scope = pending.pop()
        if value in seen:
            continue
        seen.add(value)

        if is_false(value):
            constants.append(value.value)
        elif isinstance(value, ast.Name):
            values = scope.look_up(value.id)
            if not values and value.id != FLAG:
                return []
            pending += values
            is_found = is_found or value.id == FLAG
        elif is_flag_of_another_module(value, scope):
            is_found = True
        else:
            return []
    return constants if is_found else []


def is_flag_of_another_module(value, scope):
    """Whether it's imported by that name, or is that attribute of something that's imported."""
    if isinstance(value, ast.alias):
        return value.name == FLAG
    if not isinstance(value, ast.Attribute) or value.attr != FLAG:
        return False

    while isinstance(value, (ast.Attribute, ast.Call)):
        value = value.func if isinstance(value, ast.Call) else value.value
    return isinstance(value, ast.Name) and all(
        isinstance(owner, ast.alias) or is_false(owner) for owner, _ in scope.look_up(value.id)
    )


def value_at_run_time(test, scope):
    """Returns a condition's value if the flag being false settles it, and otherwise None."""
    is_negated = False
    while isinstance(test, ast.UnaryOp) and isinstance(test.op, ast.Not):
        test, is_negated = test.operand, not is_negated

    value = None
    if flag_values(test, scope):
        value = False
    elif isinstance(test, ast.Constant):
        value = bool(test.value)
    elif isinstance(test, ast.Compare):
        compare, right = COMPARISONS.get(type(test.ops[0])), test.comparators[0]
        if compare and len(test.ops) == 1 and isinstance(right, ast.Constant):
            answers = {compare(flag, right.value) for flag in flag_values(test.left, scope)}
            value = answers.pop() if len(answers) == 1 else None
    elif isinstance(test, ast.BoolOp):
        deciding_value = isinstance(test.op, ast.Or)
        operands = [value_at_run_time(operand, scope) for operand in test.values]
        if deciding_value in operands:
            value = deciding_value
        elif None not in operands:
            value = not deciding_value
    return None if value is None else value != is_negated
