#!/usr/bin/env python3
"""Changes an item's key after it has been added, in ways that the adviser can see.

The methods that can change a key are found by trying all that Python has. The program has to give
the same results once it's patched.
"""
import contextlib
import itertools
from collections import deque

from programs import check

# A row, and its key. ROW stands for the row.
ROWS = [(row, "ROW[0]") for row in ["['a', 'b']", "['b', 'a']", "[]", "deque('ab')", "deque()"]]
ROWS += [(row, "ROW.get('doi')") for row in ["{'doi': 'a'}", "{}"]]
ARGUMENTS = ["", "0", "'b'", "'a'", "'doi'", "0, 'b'", "'doi', 'b'", "{'doi': 'b'}"]
OPERATORS = ["ROW += ['b']", "ROW |= {'doi': 'b'}", "ROW[:1] = 'b'", "del ROW[0]"]

# These classes work a key out from a field of another name, or set it up again.
CLASS = "class Row:\n    def __init__(self, raw='a'): self.raw = raw\n    "
COMPUTED = [
    (CLASS + "doi = property(lambda self: self.raw)", "ROW.doi", "ROW.raw = 'b'"),
    (CLASS + "@property\n    def doi(self): return self.raw", "ROW.doi", "ROW.raw = 'b'"),
    (CLASS + "def __getattr__(self, _): return self.raw", "ROW.doi", "ROW.raw = 'b'"),
    (CLASS + "def __getitem__(self, _): return self.raw", "ROW['doi']", "ROW.raw = 'b'"),
    (
        "class Field:\n    def __get__(self, row, _): return row.raw\n" + CLASS + "doi = Field()",
        "ROW.doi",
        "ROW.raw = 'b'",
    ),
    (CLASS + "def reset(self): self.__init__('b')", "ROW.raw", "ROW.reset()"),
]

# How the CHANGE reaches the row, and its name there.
ROUTES = [
    ("CHANGE", "row"),
    ("CHANGE", "xs[-1]"),
    ("for each in xs: CHANGE", "each"),
    ("def change(given): CHANGE\nchange(row)", "given"),
]


def changes_key(row, key, change):
    variables = {"deque": deque}
    exec(f"ROW = {row}", variables)
    before = eval(key, variables) if variables["ROW"] else None
    with contextlib.suppress(Exception):
        exec(change, variables)
        return eval(key, variables) != before


def find_changes():
    """Yields a row, its key and a statement that changes that, once for each method that can."""
    for row, key in ROWS:
        calls = [[f"ROW.{name}({each})" for each in ARGUMENTS] for name in dir(eval(row))]
        for tries in calls + [[operator] for operator in OPERATORS]:
            if change := next((each for each in tries if changes_key(row, key, each)), None):
                yield row, key, change


def lookup(row, key, change, route, heading="from collections import deque"):
    shape, name = route
    source = f"""{heading}
row = {row}
xs = []
xs.append(row)
{shape.replace("CHANGE", change.replace("ROW", name))}
for k in 'a', 'b', 0, None:
    print(any({key.replace("ROW", "r")} == k for r in xs))
"""
    return {"main.py": source}


def main():
    check(lookup(*each, route) for each, route in itertools.product(find_changes(), ROUTES))
    check(lookup("Row()", key, change, ROUTES[0], heading) for heading, key, change in COMPUTED)

    # A row still gets advice if it's only another list that grows, even one that the row holds.
    grown = "cites = []\ncites.append(1)"
    rows = ["['a', 'b']", "('a', cites)", "['a', cites]"]
    check((lookup(row, "ROW[0]", "pass", ROUTES[0], grown) for row in rows), must_be_edited=True)


main()
