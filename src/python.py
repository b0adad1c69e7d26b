"""Turns Python's syntax tree into the flat list of nodes that python.stet describes."""
import ast
import functools
import gc
import io
import itertools
import sys
import tokenize
import warnings

from stet import Access, Kind, NotPython, Parsed, ParsedNode, Role

# A doubtful escape in someone's script isn't ours to warn about.
warnings.simplefilter("ignore")

# A syntax tree has many objects and no cycles, so looking for those often only takes time.
gc.set_threshold(100_000)


class Clause(ast.AST):
    """One `for` of a comprehension, with the later clauses or the element nested inside it."""

    _fields = ("iter", "target", "ifs", "elts")


KINDS = {
    node_class: Kind(kind)
    for kind, classes in {
        "module_file": [ast.Module],
        "function": [ast.FunctionDef, ast.AsyncFunctionDef],
        "lambda": [ast.Lambda],
        "class": [ast.ClassDef],
        "parameter": [ast.arg],
        "assign": [ast.Assign],
        "annotated_assign": [ast.AnnAssign],
        "augmented_assign": [ast.AugAssign],
        "delete": [ast.Delete],
        "expression_statement": [ast.Expr],
        "return_statement": [ast.Return],
        "raise_statement": [ast.Raise],
        "break_statement": [ast.Break],
        "continue_statement": [ast.Continue],
        "assert_statement": [ast.Assert],
        "if_statement": [ast.If],
        "for_loop": [ast.For, ast.AsyncFor],
        "while_loop": [ast.While],
        "try_statement": [ast.Try, ast.TryStar],
        "handler": [ast.ExceptHandler],
        "with_statement": [ast.With, ast.AsyncWith],
        "match_statement": [ast.Match],
        "match_case": [ast.match_case],
        "global_statement": [ast.Global],
        "nonlocal_statement": [ast.Nonlocal],
        "import_statement": [ast.Import],
        "from_import": [ast.ImportFrom],
        "imported": [ast.alias],
        "name": [ast.Name],
        "attribute": [ast.Attribute],
        "subscript": [ast.Subscript],
        "slice": [ast.Slice],
        "call": [ast.Call],
        "keyword": [ast.keyword],
        "starred": [ast.Starred],
        "compare": [ast.Compare],
        "bool_operation": [ast.BoolOp],
        "binary_operation": [ast.BinOp],
        "unary_operation": [ast.UnaryOp],
        "conditional": [ast.IfExp],
        "walrus": [ast.NamedExpr],
        "suspend": [ast.Yield, ast.YieldFrom, ast.Await],
        "formatted_value": [ast.FormattedValue],
        "list": [ast.List],
        "tuple": [ast.Tuple],
        "set": [ast.Set],
        "dict": [ast.Dict],
        "list_comprehension": [ast.ListComp],
        "set_comprehension": [ast.SetComp],
        "dict_comprehension": [ast.DictComp],
        "generator": [ast.GeneratorExp],
        "clause": [Clause],
    }.items()
    for node_class in classes
}

ROLES = {
    field: Role(role)
    for role, fields in {
        "body": ["body"],
        "else_body": ["orelse"],
        "final_body": ["finalbody"],
        "test": ["test", "ifs"],
        "target": ["target", "targets"],
        "value": ["value", "values", "operand"],
        "iterable": ["iter"],
        "element": ["elts"],
        "callee": ["func"],
        "argument": ["args"],
        "keyword": ["keywords"],
        "left": ["left"],
        "right": ["right", "comparators"],
        "index": ["slice"],
        "decorator": ["decorator_list"],
        "annotation": ["annotation", "returns"],
    }.items()
    for field in fields
}

ACCESSES = {ast.Store: Access.store, ast.Del: Access.delete, Access: Access.declare}
COMPREHENSIONS = {ast.ListComp, ast.SetComp, ast.DictComp, ast.GeneratorExp}
DEFINITIONS = {ast.FunctionDef, ast.AsyncFunctionDef, ast.ClassDef}
ASYNC = {ast.AsyncFunctionDef, ast.AsyncFor, ast.AsyncWith}
LEAVES = {ast.Name, ast.Constant}
MARKER_FIELDS = {"ctx", "op", "ops"}

# The statements and patterns that bind a name without an ast.Name, and the field that holds it.
BINDERS = {
    ast.FunctionDef: "name",
    ast.AsyncFunctionDef: "name",
    ast.ClassDef: "name",
    ast.ExceptHandler: "name",
    ast.MatchAs: "name",
    ast.MatchStar: "name",
    ast.MatchMapping: "rest",
}
IMPLYING = {*BINDERS, ast.Global, ast.Nonlocal, ast.alias, ast.arg}


def parameters(arguments):
    """Yields each parameter with its role, and gives it its own default."""
    positional = arguments.posonlyargs + arguments.args
    for parameter, default in itertools.chain(
        zip(reversed(positional), reversed(arguments.defaults)),
        zip(arguments.kwonlyargs, arguments.kw_defaults),
    ):
        parameter.default = default
    for role, group in [
        (Role.positional_only, arguments.posonlyargs),
        (Role.positional, arguments.args),
        (Role.keyword_only, arguments.kwonlyargs),
        (Role.other, filter(None, [arguments.vararg, arguments.kwarg])),
    ]:
        for parameter in group:
            yield role, parameter


def nested_clauses(comprehension):
    if isinstance(comprehension, ast.DictComp):
        inner = [comprehension.key, comprehension.value]
    else:
        inner = [comprehension.elt]
    for each in reversed(comprehension.generators):
        clause = Clause(each.iter, each.target, each.ifs, inner)
        clause.is_async = each.is_async
        inner = [clause]
    return inner[0]


@functools.cache
def fields_of(node_class):
    """Returns the fields that may hold a node's children, each with its role."""
    fields = [field for field in node_class._fields if field not in MARKER_FIELDS]
    return [(field, ROLES.get(field, Role.other)) for field in fields]


def implied_children(node, scope):
    """Yields the names that a statement binds or declares, or a parameter's default."""
    if isinstance(node, (ast.Global, ast.Nonlocal)):
        for name in node.names:
            yield Role.target, ast.Name(name, Access.declare)
    elif isinstance(node, ast.alias) and node.name != "*":
        name = node.asname or node.name.partition(".")[0]
        yield Role.target, ast.Name(name, ast.Store())
        if scope is ast.ClassDef:
            yield Role.value_, ast.Name(name, ast.Load())
    elif name := getattr(node, BINDERS.get(type(node), ""), None):
        yield Role.target, ast.Name(name, ast.Store())
    elif default := getattr(node, "default", None):
        yield Role.default_value, default


def children(node, scope):
    node_class = type(node)
    if node_class in COMPREHENSIONS:
        return [(Role.body, nested_clauses(node))]

    found = list(implied_children(node, scope)) if node_class in IMPLYING else []
    for field, role in fields_of(node_class):
        value = getattr(node, field)
        for child in value if type(value) is list else [value]:
            if type(child) is ast.arguments:
                found += parameters(child)
            elif isinstance(child, ast.AST):
                found.append((role, child))
    return found


def constant(value):
    if value is None:
        return Kind.none_constant, "None"
    if type(value) is str:
        return Kind.string, repr(value)
    if type(value) is int and value < 2**63:
        return Kind.integer, repr(value)
    return Kind.other_constant, ""


TEXTS = {
    node_class: text
    for text, classes in [
        (lambda node: node.id, [ast.Name]),
        (lambda node: node.attr, [ast.Attribute]),
        (lambda node: node.arg or "", [ast.arg, ast.keyword]),
        (lambda node: node.name, [ast.alias, *DEFINITIONS]),
        (lambda node: "." * node.level + (node.module or ""), [ast.ImportFrom]),
        (lambda node: " ".join(type(each).__name__ for each in node.ops), [ast.Compare]),
        (lambda node: type(node.op).__name__, [ast.BoolOp, ast.BinOp, ast.UnaryOp, ast.AugAssign]),
    ]
    for node_class in classes
}


def flatten(tree, source):
    """This runs for millions of nodes, so it looks their classes up and calls little."""
    line_starts = [0, *itertools.accumulate(map(len, source.splitlines(keepends=True)))]
    other, load, store = Kind.other, Access.load, Access.store
    nodes = []
    pending = [(tree, Role.other, 0, 0, len(source), False, None)]
    while pending:
        node, role, parent, start, end, is_in_string, scope = pending.pop()
        node_class, fields = type(node), node.__dict__

        # Python 3.11 misplaces what's inside an f-string, so that gets the whole string's span.
        if "lineno" in fields and not is_in_string:
            start = line_starts[node.lineno - 1] + node.col_offset
            end = line_starts[node.end_lineno - 1] + node.end_col_offset
        if node_class is ast.Constant:
            kind, label = constant(node.value)
        else:
            kind = KINDS.get(node_class, other)
            label = TEXTS[node_class](node) if node_class in TEXTS else ""
        access = store if node_class is ast.arg else ACCESSES.get(type(fields.get("ctx")), load)
        is_async = node_class in ASYNC or bool(fields.get("is_async"))

        if node_class in DEFINITIONS:
            scope = node_class
            if node.decorator_list:  # A definition starts with the line of its first decorator.
                start = line_starts[node.decorator_list[0].lineno - 1]
        if node_class not in LEAVES:
            inherited = (len(nodes), start, end, is_in_string or node_class is ast.JoinedStr, scope)
            for child_role, child in reversed(children(node, scope)):
                pending.append((child, child_role) + inherited)
        nodes.append(ParsedNode(kind, role, access, parent, start, end, is_async, label))
    return nodes


def parse(contents: bytes) -> Parsed:
    try:
        encoding, _ = tokenize.detect_encoding(io.BytesIO(contents).readline)
        source = contents.decode(encoding)
        encoded = source.encode()
        tree = ast.parse(source)
    except SyntaxError as error:
        raise NotPython(max(error.lineno or 1, 1), error.msg)
    except (ValueError, LookupError) as error:
        raise NotPython(1, str(error))
    except (RecursionError, MemoryError):
        raise NotPython(1, "it's nested too deeply for Python's parser")
    return Parsed(source, flatten(tree, encoded))


def is_standard_module(name: str) -> bool:
    return name in sys.stdlib_module_names
