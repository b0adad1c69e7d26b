#!/usr/bin/env python3
"""Empties a list in each way and place, and has Python watch each turn of the loop that scans it.

If it's emptied at every turn, $PROGRAM mustn't offer an index or a count. Otherwise it has to.
"""
import itertools
import re
import sys
import textwrap
import types

from advising import KEPT, take_advice
from in_class import in_class

HEADING = """from unseen import TURN, flip, load
xs = []
other = list(load())
alias = xs
def reset(ys): ys.clear()
def reset_xs(): reset(xs)
def reset_some(ys):
    if flip(): ys.clear()
def has(ys, a): return a in ys
"""

# Each of these may empty xs. In the last few it's another list, or the code doesn't run.
CLEARS = [
    "xs.clear()",
    "alias.clear()",
    "reset(xs); reset(other)",
    "reset(ys=xs)",
    "reset_xs()",
    "reset_some(xs)",
    "while xs:\n    xs.pop()",
    "while xs:\n    if flip(): break\n    xs.pop()",
    "reset(other); other.append(has(other, 0))",
    "later = lambda: xs.clear()",
]
PLACES = [
    "CLEAR",
    "if flip():\n    CLEAR",
    "if flip():\n    CLEAR\nelse:\n    CLEAR",
    "if flip():\n    CLEAR\nelif flip():\n    CLEAR",
    "if flip(): NEXT\nCLEAR",
    "if flip():\n    CLEAR\n    xs.append(0)\n    NEXT\nCLEAR",
    "if a < 0: raise ValueError\nCLEAR",
    "for _ in range(flip()):\n    CLEAR",
    "try:\n    1 / flip()\n    CLEAR\nexcept ZeroDivisionError: pass",
    "try:\n    1 / flip()\nexcept ZeroDivisionError:\n    CLEAR",
    "try:\n    if flip(): NEXT\nfinally:\n    CLEAR",
    "match flip():\n    case 0:\n        CLEAR\n    case _:\n        CLEAR",
]
SCANS = ["a in xs", "has(xs, a)", "xs.count(a)"]
ORDERS = ["PLACE\nxs.extend(load())\nSCAN", "xs.extend(load())\nSCAN\nPLACE\nxs.append(a)"]

# Each runs STEPS at each turn, and has a statement that skips the rest of one.
LOOPS = [
    ("for a in load():\n    STEPS", "continue"),
    ("a = 0\nwhile True:\n    if (a := a + 1) > 30: break\n    STEPS", "continue"),
    ("def step(a):\n    STEPS\nfor a in load(): step(a)", "return"),
    ("def step(a):\n    STEPS\n[step(a) for a in load()]", "return"),
    ("def step(a):\n    STEPS\nlist(map(step, load()))", "return"),
    ("def step(a):\n    STEPS\nlist(map(lambda a: step(a), load()))", "return"),
    ("def step(a):\n    if not a: return\n    STEPS\n    step(a - 1)\nstep(30)", "return step(a - 1)"),
]


def fill(template, word, code):
    """Puts code in place of a word that's on a line of its own."""
    return re.sub(f"^( *){word}$", lambda line: textwrap.indent(code, line[1]), template, flags=re.M)


def make_script(clear, place, scan, order, loop):
    steps = fill(fill(order, "PLACE", fill(place, "CLEAR", clear)), "SCAN", scan)
    steps = f"TURN()\n{steps}".replace("NEXT", loop[1])
    return HEADING + fill(loop[0], "STEPS", steps) + "\nprint(xs)\n"


def is_always_emptied(script):
    """Runs a script, and looks at its list before each line."""
    turns, variables = [], {"print": len}
    flips = itertools.cycle([0, 0, 0, 1, 0, 1, 1, 0, 0, 1, 1, 1, 0])

    def trace(frame, event, _):
        if turns and not variables["xs"]:
            turns[-1] = True
        return trace

    sys.modules["unseen"] = types.SimpleNamespace(
        TURN=lambda: turns.append(False), flip=lambda: next(flips), load=lambda: range(30)
    )
    sys.settrace(trace)
    exec(script, variables)
    sys.settrace(None)
    return all(turns[1:])


def main():
    all_parts = itertools.product(CLEARS, PLACES, SCANS, ORDERS, LOOPS)
    scripts = {f"script_{at}.py": make_script(*parts) for at, parts in enumerate(all_parts)}
    emptied = {name for name, script in scripts.items() if is_always_emptied(script)}
    check(scripts, emptied)

    # Some go through again, with the list in an attribute and the helpers as methods.
    in_classes = {}
    for at, (name, script) in enumerate(list(scripts.items())[::5]):
        # In a callback or a recursion, `self` may be either of two objects, so `alias` isn't known
        # to be its list.
        is_unsure = "alias.clear" in script and ("map(step" in script or "step(a - 1)" in script)
        in_classes[name] = in_class(script, ["xs"], has_twin=at % 2 and not is_unsure)
    check(in_classes, emptied)


def check(scripts, emptied):
    entries, _ = take_advice(scripts)
    is_indexed = {entry.file: entry.verdict != KEPT for entry in entries if entry.name == "xs"}
    if wrong := [name for name in scripts if is_indexed[name] == (name in emptied)]:
        fault = "got an index" if wrong[0] in emptied else "got no index"
        sys.exit(f"{len(wrong)} of {len(scripts)} scripts are wrong. This {fault}.\n\n{scripts[wrong[0]]}")
    print(f"Of {len(scripts)} lists, {len(emptied & scripts.keys())} were emptied at every turn.")


main()
