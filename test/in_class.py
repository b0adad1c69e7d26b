"""Rewrites a script so that some of its globals are an object's attributes, and its helpers methods."""
import ast


class Rewriter(ast.NodeTransformer):
    def __init__(self, names, receiver):
        self.names, self.receiver = names, receiver

    def visit_Name(self, node):
        if node.id not in self.names:
            return node
        return ast.Attribute(ast.Name(self.receiver), node.id, node.ctx)

    def visit_Global(self, node):
        return ast.Pass()


def in_class(script, variables, has_twin):
    """With `has_twin`, the class has a second object, so the attributes aren't just like globals."""
    statements = ast.parse(script).body
    helpers = [each for each in statements if isinstance(each, ast.FunctionDef)]
    names = {*variables, *(helper.name for helper in helpers)}
    for helper in helpers:
        Rewriter(names - {each.arg for each in helper.args.args}, "self").visit(helper)
        helper.args.args.insert(0, ast.arg("self"))

    rest = [Rewriter(names, "state").visit(each) for each in statements if each not in helpers]
    made = ast.parse("state = State()" + "\ntwin = State()" * has_twin).body
    body = [ast.ClassDef("State", [], [], helpers or [ast.Pass()], []), *made, *rest]
    return ast.unparse(ast.fix_missing_locations(ast.Module(body, []))) + "\n"
