#!/usr/bin/env python3
"""Makes random scripts with one scan each, and has Python watch the list from scan to scan.

If it's sorted, reversed or remade from its own items between two scans in the innermost loop,
$PROGRAM mustn't offer an index, even once the script is rewritten as a class. To search further, pass
the first seed and the number of scripts.
"""
import ast
import collections
import contextlib
import random
import re
import sys
import textwrap

from advising import entries_for
from in_class import in_class
from making import Maker
from running import OutOfSteps
from steps import indent

RUNS = 12  # of each script, in which its conditions come out differently

# making.py says what the words in capitals stand for.
VARIABLES = ["xs", "xs", "xs", "ys"]
LOAD = "list(unseen.load())"
VALUES = [LOAD] * 6 + [
    "XS", "XS", "CALL", "CALL", "CALL", "VALUE if IF else XS", "VALUE + [0]", "VALUE[1:]",
    "sorted(VALUE)", "[*XS, 0]", "XS.copy()", "[a for a in XS if a]", "list(set(XS))",
    "list(filter(None, XS))", "[xs[at] for at in range(len(xs))]", "list(unseen.same(XS[:]))",
]
SCANS = [
    "0 in XS", "0 in XS", "XS.count(0)", "if 0 not in xs: xs.append(unseen.item())",
    "for _ in (a for a in unseen.items() if a not in XS):\nTURN",
    "for _ in filter(lambda a: a not in XS, unseen.items()):\nTURN",
]
SIMPLE = [
    "XS = VALUE", "XS = VALUE", "if IF: XS = VALUE", "if IF: XS = VALUE", "XS, XS = XS, VALUE",
    "XS.sort()", "if IF: XS.reverse()", "XS.append(unseen.item())", "XS += [unseen.item()]",
    "CALL", "CALL", "CALL", "if IF: raise ValueError", "unseen.call_back()",
    "kept = []\nfor a in XS:\n    if a: kept.append(a)\nif IF: XS = kept",
    "kept = XS[1:]\nxs.clear()\nxs.extend(kept)",
]
COMPOUND = [
    "if IF:\nBLOCK",
    "if IF:\nBLOCK\nelse:\nBLOCK",
    "for _ in unseen.items():\nTURN",
    "for _ in unseen.items():\nTURN",
    "while IF:\nTURN\nelse:\nBLOCK",
    "try:\nBLOCK\nexcept ValueError:\nBLOCK",
    "try:\nBLOCK\nfinally:\nBLOCK",
]
PARAMETERS = ["xs", "xs", "xs=[1]", "ys", "_=None"]
BODIES = [
    "BLOCK\n    return VALUE",
    "BLOCK\n    return VALUE",
    "BLOCK\n    if IF: NAME(XS)\nBLOCK\n    return VALUE",
]


class RebuildMaker(Maker):
    variables, values, simple, compound = VARIABLES, VALUES, SIMPLE, COMPOUND
    block_sizes = [0, 1, 1, 2]

    def __init__(self, seed):
        super().__init__(seed)
        self.helpers = []

    def value(self):
        return f"({super().value()})"

    def call(self):
        return self.fill(f"{self.rng.choice(self.helpers)}(XS)") if self.helpers else LOAD

    def define(self, name, body):
        parameter = self.rng.choice(PARAMETERS)
        outer = ", ".join(each for each in ["xs", "ys"] if each != parameter[:2])
        return f"def {name}({parameter}):\n    global {outer}\n{body}"

    def script(self):
        parts = ["import unseen", f"xs = {LOAD}", self.rng.choice(["ys = xs", f"ys = {LOAD}"])]
        for name in ["f", "g"][: self.rng.randrange(3)]:
            body = self.fill(self.rng.choice(BODIES), 1, ["return xs"]).replace("NAME", name)
            parts.append(self.define(name, body))
            self.helpers.append(name)

        items, extra = "unseen.items()", self.rng.randrange(6)
        if extra == 0:
            parts += ["def hook():\n    global xs, ys", self.fill("BLOCK", 1), "unseen.hook = hook"]
        elif extra == 1:
            turns = self.fill("for _ in unseen.items():\nTURN\n    yield", 1)
            parts.append(self.define("turns", indent(turns)))
            items = "turns(XS)"
        parts.append(self.fill(f"for _ in {items}:\nTURN\nTURN"))
        parts += [self.fill(f"{name}(XS)") for name in self.helpers] + ["print(xs, ys)\n"]

        script = "\n".join(parts)
        place = self.rng.choice(list(re.finditer("^( *)pass", script, re.M)))
        scan = textwrap.indent(self.fill(self.rng.choice(SCANS), 2), place[1])
        return script[: place.start()] + scan + script[place.end() :]


class Unseen:
    """A module that the adviser isn't given. It decides which way a script goes."""

    hook = None

    def __init__(self, seed):
        self.rng, self.steps, self.habits = random.Random(seed), 0, {}

    def item(self):
        self.steps += 1
        if self.steps > 200:
            raise OutOfSteps
        return self.steps

    def flip(self, condition):
        self.item()
        return self.rng.random() < self.habits.setdefault(condition, self.rng.choice([0, 0.5, 0.9]))

    def items(self):
        return [self.item() for _ in range(4)]

    load = items

    def same(self, items):
        return items

    def call_back(self):
        if hook := self.hook:
            self.hook = None
            hook()
            self.hook = hook


class Instrument(ast.NodeTransformer):
    """Has a script tell a Watcher about its loops, its scans and its changes in place."""

    def tell(self, event, *arguments):
        return ast.Call(ast.parse(f"watcher.{event}", mode="eval").body, [*arguments], [])

    def visit_For(self, node):
        loop = self.generic_visit(node)
        if loop.orelse:
            loop.orelse.insert(0, ast.Expr(self.tell("leave_loop")))
        return ast.With([ast.withitem(self.tell("loop"))], [loop])

    visit_While = visit_For

    def visit_Compare(self, node):
        node.comparators = [self.tell("scan", node.comparators[0])]
        return node

    def visit_Attribute(self, node):
        if node.attr in ("count", "sort", "reverse", "clear"):
            node.value = self.tell("scan" if node.attr == "count" else "change", node.value)
        return node


class Watcher:
    """Adds a mark to a list at each scan. A mark that turns up in another list has been copied."""

    def __init__(self, recursive):
        self.recursive, self.loops = recursive, collections.defaultdict(list)
        self.marks, self.changes, self.is_rebuilt = {}, collections.Counter(), False

    @contextlib.contextmanager
    def loop(self):
        loops = self.loops[sys._getframe(2)]
        outer = loops[:]
        loops.append(object())
        try:
            yield
        finally:
            loops[:] = outer

    def leave_loop(self):
        self.loops[sys._getframe(1)].pop()

    def innermost_loop(self, frame):
        """Returns one run of a loop. A recursion is known by its first call."""
        while frame and not self.loops[frame]:
            if frame.f_code.co_name in self.recursive:
                while frame.f_back.f_code is frame.f_code:
                    frame = frame.f_back
                return frame
            frame = frame.f_back
        return self.loops[frame][-1] if frame else object()

    def change(self, items):
        self.changes[id(items)] += 1
        return items

    def scan(self, items):
        loop, changes = self.innermost_loop(sys._getframe(1)), self.changes[id(items)]
        for earlier_loop, scanned, earlier_changes in filter(None, map(self.marks.get, items)):
            if earlier_loop is loop and (scanned is not items or earlier_changes != changes):
                self.is_rebuilt = True
        items.append(-1 - len(self.marks))
        self.marks[items[-1]] = loop, items, changes
        return items


def is_rebuilt(script):
    tree = ast.parse(script)
    recursive = {
        each.name
        for each in tree.body
        if isinstance(each, ast.FunctionDef) and ast.unparse(each).count(f" {each.name}(") > 1
    }
    code = compile(ast.fix_missing_locations(Instrument().visit(tree)), "script", "exec")
    for seed in range(RUNS):
        watcher, sys.modules["unseen"] = Watcher(recursive), Unseen(seed)
        with contextlib.suppress(OutOfSteps, ValueError):
            exec(code, {"watcher": watcher, "print": lambda *_: None})
        if watcher.is_rebuilt:
            return True
    return False


def find_indexed(scripts):
    """Returns the seeds of the scripts in which the adviser offers an index or a count."""
    entries = entries_for({f"{seed}.py": script for seed, script in scripts.items()})
    indexed = [entry for entry in entries if re.search("index|count", entry.verdict)]
    return {int(entry.file.removesuffix(".py")) for entry in indexed}


def main():
    first, count = map(int, sys.argv[1:] or [0, 3000])
    scripts = {seed: RebuildMaker(seed).script() for seed in range(first, first + count)}
    rebuilt = {seed for seed, script in scripts.items() if is_rebuilt(script)}
    check(scripts, rebuilt)
    in_classes = {seed: in_class(each, ["xs", "ys"], seed % 2) for seed, each in scripts.items()}
    check(in_classes, rebuilt)


def check(scripts, rebuilt):
    count, indexed = len(scripts), find_indexed(scripts)
    print(f"Of {count} lists, {len(rebuilt)} were rebuilt, and {len(indexed)} got an index.")
    if slower := rebuilt & indexed:
        seed = min(slower, key=lambda seed: len(scripts[seed]))
        sys.exit(f"{len(slower)} rebuilt lists got an index, as in seed {seed}.\n\n{scripts[seed]}")
    assert len(rebuilt) >= count // 10, "too few lists were rebuilt"
    assert len(indexed) >= count // 10, "too few lists got an index"


main()
