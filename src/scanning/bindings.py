"""Finds the names that a module assigns, defines or imports."""
import ast

from stet import Binding, Origin

DEFINITIONS = (ast.FunctionDef, ast.AsyncFunctionDef, ast.ClassDef)

# How to tell which name a node binds, if it binds one, by the node's type. A parameter isn't here,
# since it only ever belongs to its function.
NAME_BOUND_BY = {
    ast.Name: lambda node: node.id if isinstance(node.ctx, ast.Store) else None,
    ast.alias: lambda node: node.asname or node.name.partition(".")[0],
    ast.MatchMapping: lambda node: node.rest,
    **dict.fromkeys([*DEFINITIONS, ast.ExceptHandler, ast.MatchAs, ast.MatchStar], lambda node: node.name),
}


def anywhere_in(tree):
    """Yields each name that may be an attribute of the module, apart from a class's own __getattr__.

    It doesn't follow scopes, as type_hints.py does, so a function's variables count, and so do a
    comprehension's. That errs toward leading an import to the package, whose own imports are checked.
    """
    origins, pending = {}, [(tree, tree)]
    while pending:
        node, owner = pending.pop()
        if type(node) in NAME_BOUND_BY and (name := NAME_BOUND_BY[type(node)](node)):
            if name != "__getattr__" or not isinstance(owner, ast.ClassDef):
                yield Binding(name, origins.get(node))
        elif isinstance(node, ast.ImportFrom):
            unrenamed = [alias for alias in node.names if alias.asname in (None, alias.name)]
            origins.update(dict.fromkeys(unrenamed, Origin(node.level, node.module or "")))

        # `name: int` gives the name no value.
        if not isinstance(node, ast.AnnAssign) or node.value:
            inner_owner = node if isinstance(node, DEFINITIONS) else owner
            pending += [(child, inner_owner) for child in ast.iter_child_nodes(node)]
