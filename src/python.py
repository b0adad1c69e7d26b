"""Turns Python's syntax tree into the flat list of nodes that python.stet describes."""
import ast
import io
import itertools
import sys
import tokenize
import warnings

from stet import Access, Kind, NotPython, Parsed, ParsedNode, Role

# A doubtful escape in someone's script isn't ours to warn about.
warnings.simplefilter("ignore")


class Clause(ast.AST):
    """One `for` of a comprehension, with the later clauses or the element nested inside it."""

    _fields = ("iter", "target", "ifs", "elts")


KINDS = {
    node_class: Kind(kind)
    for kind, classes in {
        "module_file": [ast.Module],
        "function": [ast.FunctionDef, ast.AsyncFunctionDef],
        "lambda": [ast.Lambda],
        "class": [ast.ClassDef],
        "parameter": [ast.arg],
        "assign": [ast.Assign],
        "annotated_assign": [ast.AnnAssign],
        "augmented_assign": [ast.AugAssign],
        "delete": [ast.Delete],
        "expression_statement": [ast.Expr],
        "return_statement": [ast.Return],
        "raise_statement": [ast.Raise],
        "break_statement": [ast.Break],
        "continue_statement": [ast.Continue],
        "assert_statement": [ast.Assert],
        "if_statement": [ast.If],
        "for_loop": [ast.For, ast.AsyncFor],
        "while_loop": [ast.While],
        "try_statement": [ast.Try, ast.TryStar],
        "handler": [ast.ExceptHandler],
        "with_statement": [ast.With, ast.AsyncWith],
        "match_statement": [ast.Match],
        "match_case": [ast.match_case],
        "global_statement": [ast.Global],
        "nonlocal_statement": [ast.Nonlocal],
        "import_statement": [ast.Import],
        "from_import": [ast.ImportFrom],
        "imported": [ast.alias],
        "name": [ast.Name],
        "attribute": [ast.Attribute],
        "subscript": [ast.Subscript],
        "slice": [ast.Slice],
        "call": [ast.Call],
        "keyword": [ast.keyword],
        "starred": [ast.Starred],
        "compare": [ast.Compare],
        "bool_operation": [ast.BoolOp],
        "binary_operation": [ast.BinOp],
        "unary_operation": [ast.UnaryOp],
        "conditional": [ast.IfExp],
        "walrus": [ast.NamedExpr],
        "suspend": [ast.Yield, ast.YieldFrom, ast.Await],
        "formatted_value": [ast.FormattedValue],
        "list": [ast.List],
        "tuple": [ast.Tuple],
        "set": [ast.Set],
        "dict": [ast.Dict],
        "list_comprehension": [ast.ListComp],
        "set_comprehension": [ast.SetComp],
        "dict_comprehension": [ast.DictComp],
        "generator": [ast.GeneratorExp],
        "clause": [Clause],
    }.items()
    for node_class in classes
}

ROLES = {
    field: Role(role)
    for role, fields in {
        "body": ["body"],
        "else_body": ["orelse"],
        "final_body": ["finalbody"],
        "test": ["test", "ifs"],
        "target": ["target", "targets"],
        "value": ["value", "values", "operand"],
        "iterable": ["iter"],
        "element": ["elts"],
        "callee": ["func"],
        "argument": ["args"],
        "keyword": ["keywords"],
        "left": ["left"],
        "right": ["right", "comparators"],
        "index": ["slice"],
        "decorator": ["decorator_list"],
        "annotation": ["annotation", "returns"],
    }.items()
    for field in fields
}

ACCESSES = {ast.Store: Access.store, ast.Del: Access.delete, Access: Access.declare}
COMPREHENSIONS = (ast.ListComp, ast.SetComp, ast.DictComp, ast.GeneratorExp)
DEFINITIONS = (ast.FunctionDef, ast.AsyncFunctionDef, ast.ClassDef)
MARKERS = (ast.expr_context, ast.boolop, ast.operator, ast.unaryop, ast.cmpop)

# The statements and patterns that bind a name without an ast.Name, and the field that holds it.
BINDERS = {
    ast.FunctionDef: "name",
    ast.AsyncFunctionDef: "name",
    ast.ClassDef: "name",
    ast.ExceptHandler: "name",
    ast.MatchAs: "name",
    ast.MatchStar: "name",
    ast.MatchMapping: "rest",
}


def parameters(arguments):
    """Yields each parameter with its role, and gives it its own default."""
    positional = arguments.posonlyargs + arguments.args
    for parameter, default in itertools.chain(
        zip(reversed(positional), reversed(arguments.defaults)),
        zip(arguments.kwonlyargs, arguments.kw_defaults),
    ):
        parameter.default = default
    for role, group in [
        (Role.positional_only, arguments.posonlyargs),
        (Role.positional, arguments.args),
        (Role.keyword_only, arguments.kwonlyargs),
        (Role.other, filter(None, [arguments.vararg, arguments.kwarg])),
    ]:
        for parameter in group:
            yield role, parameter


def nested_clauses(comprehension):
    if isinstance(comprehension, ast.DictComp):
        inner = [comprehension.key, comprehension.value]
    else:
        inner = [comprehension.elt]
    for each in reversed(comprehension.generators):
        clause = Clause(each.iter, each.target, each.ifs, inner)
        clause.is_async = each.is_async
        inner = [clause]
    return inner[0]


def children(node, scope):
    if isinstance(node, COMPREHENSIONS):
        yield Role.body, nested_clauses(node)
        return
    if isinstance(node, (ast.Global, ast.Nonlocal)):
        for name in node.names:
            yield Role.target, ast.Name(name, Access.declare)
    elif isinstance(node, ast.alias) and node.name != "*":
        name = node.asname or node.name.partition(".")[0]
        yield Role.target, ast.Name(name, ast.Store())
        if scope is Kind("class"):
            yield Role.value_, ast.Name(name, ast.Load())
    elif name := getattr(node, BINDERS.get(type(node), ""), None):
        yield Role.target, ast.Name(name, ast.Store())
    elif default := getattr(node, "default", None):
        yield Role.default_value, default

    for field, value in ast.iter_fields(node):
        for child in value if isinstance(value, list) else [value]:
            if isinstance(child, ast.arguments):
                yield from parameters(child)
            elif isinstance(child, ast.AST) and not isinstance(child, MARKERS):
                yield ROLES.get(field, Role.other), child


def constant(value):
    if value is None:
        return Kind.none_constant, "None"
    if type(value) is str:
        return Kind.string, repr(value)
    if type(value) is int and value < 2**63:
        return Kind.integer, repr(value)
    return Kind.other_constant, ""


def text(node):
    match node:
        case ast.Name(id=name) | ast.Attribute(attr=name) | ast.alias(name=name):
            return name
        case ast.arg(arg=name) | ast.keyword(arg=name):
            return name or ""
        case ast.FunctionDef(name=name) | ast.AsyncFunctionDef(name=name) | ast.ClassDef(name=name):
            return name
        case ast.ImportFrom(module=module, level=level):
            return "." * level + (module or "")
        case ast.Compare(ops=operators):
            return " ".join(type(operator).__name__ for operator in operators)
        case ast.BoolOp(op=op) | ast.BinOp(op=op) | ast.UnaryOp(op=op) | ast.AugAssign(op=op):
            return type(op).__name__
    return ""


def span(node, line_starts):
    """Returns a node's offsets. A definition starts with the line of its first decorator."""
    start = line_starts[node.lineno - 1] + node.col_offset
    if decorators := getattr(node, "decorator_list", None):
        start = line_starts[decorators[0].lineno - 1]
    return start, line_starts[node.end_lineno - 1] + node.end_col_offset


def flatten(tree, source):
    line_starts = [0, *itertools.accumulate(map(len, source.splitlines(keepends=True)))]
    nodes = []
    pending = [(tree, Role.other, 0, (0, len(source)), False, None)]
    while pending:
        node, role, parent, offsets, is_in_string, scope = pending.pop()

        # Python 3.11 misplaces what's inside an f-string, so that gets the whole string's span.
        if hasattr(node, "lineno") and not is_in_string:
            offsets = span(node, line_starts)
        if isinstance(node, ast.Constant):
            kind, label = constant(node.value)
        else:
            kind, label = KINDS.get(type(node), Kind.other), text(node)
        access = ACCESSES.get(type(getattr(node, "ctx", None)), Access.load)
        if isinstance(node, ast.arg):
            access = Access.store
        is_async = isinstance(node, (ast.AsyncFunctionDef, ast.AsyncFor, ast.AsyncWith))
        is_async = is_async or bool(getattr(node, "is_async", False))

        is_in_string = is_in_string or isinstance(node, ast.JoinedStr)
        if isinstance(node, DEFINITIONS):
            scope = kind
        for child_role, child in reversed(list(children(node, scope))):
            pending.append((child, child_role, len(nodes), offsets, is_in_string, scope))
        nodes.append(ParsedNode(kind, role, access, parent, *offsets, is_async, label))
    return nodes


def parse(contents: bytes) -> Parsed:
    try:
        encoding, _ = tokenize.detect_encoding(io.BytesIO(contents).readline)
        source = contents.decode(encoding)
        encoded = source.encode()
        tree = ast.parse(source)
    except SyntaxError as error:
        raise NotPython(max(error.lineno or 1, 1), error.msg)
    except (ValueError, LookupError) as error:
        raise NotPython(1, str(error))
    except (RecursionError, MemoryError):
        raise NotPython(1, "it's nested too deeply for Python's parser")
    return Parsed(source, flatten(tree, encoded))


def is_standard_module(name: str) -> bool:
    return name in sys.stdlib_module_names
