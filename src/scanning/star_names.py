"""Finds the names that are written out in a module's __all__."""
import ast


def written_in(statements, condition_values):
    """`statements` has those that may run, in order, each with the class, function or module that it's in."""
    return list(strings_in(values_of_module_all(statements), condition_values))


def values_of_module_all(statements):
    """Returns the expressions that go into the module's __all__.

    Once a class assigns one, it has its own, unless it says `global __all__`.
    """
    values, assigning_classes, sharing_classes = [], set(), set()
    for node, owner in statements:
        given = values_given_to_all(node)
        if isinstance(owner, ast.ClassDef):
            if isinstance(node, ast.Global) and "__all__" in node.names:
                sharing_classes.add(owner)
            elif given and isinstance(node, (ast.Assign, ast.AnnAssign)):
                assigning_classes.add(owner)
        if given and (owner not in assigning_classes or owner in sharing_classes):
            values += given
    return values


def values_given_to_all(statement):
    """Returns the expressions that a statement assigns or adds to __all__."""
    match statement:
        case ast.Assign(targets=targets):
            for target in targets:
                if isinstance(target, ast.Name) and target.id == "__all__":
                    return [statement.value]
        case ast.AnnAssign(target=ast.Name(id="__all__")) | ast.AugAssign(target=ast.Name(id="__all__"), op=ast.Add()):
            return [statement.value] if statement.value else []
        case ast.Expr(value=ast.Call(func=ast.Attribute(value=ast.Name(id="__all__"), attr=method), args=args)):
            return {"append": args, "extend": args, "insert": args[1:]}.get(method, [])
    return []


def strings_in(values, condition_values):
    """Yields the names that are written out in those expressions. Any others are computed.

    A string that's given straight to a call, as in `list("ab")`, is split, and so isn't a name.
    """
    pending = [(value, False) for value in reversed(values)]
    while pending:
        node, is_split = pending.pop()
        match node:
            case ast.Constant(value=str(name)) if name.isidentifier() and not is_split:
                yield name
            case ast.List(elts=items) | ast.Tuple(elts=items):
                pending += [(item, False) for item in reversed(items)]
            case ast.BinOp(left=left, op=ast.Add(), right=right):
                pending += [(right, is_split), (left, is_split)]
            case ast.IfExp(body=body, orelse=orelse):
                branches = {True: [body], False: [orelse]}.get(condition_values.get(node), [orelse, body])
                pending += [(branch, is_split) for branch in branches]
            case ast.Call(func=ast.Name(id="sorted" | "list" | "tuple"), args=[items]):
                pending.append((items, True))
