#!/usr/bin/env python3
"""Lays a script for each container out in the odd ways that Python allows.

The script has to get advice, and to give the same results once it's patched.
"""
import itertools
import re

from programs import check

USES = [
    "print(a in xs)",
    "print(a in xs, *xs)",
    "print([b for b in xs if b.lower() == a])",
    "print(xs.pop(0))",
    "print(xs.pop(0) in xs)",
    "print(xs.pop() in xs)",
    "print(xs.count(a))",
    "xs.append(a); print(xs.index(a))",
]
CREATIONS = ["['a', 'b']", "[] or ['a', 'b']", "None or [] if 0 else 'a b'.split()"]
SCRIPT = """'Cleans up.'
from collections import deque
def load():
    return CREATION
xs = load()
for a in 'ab':
    USE
print(__doc__)
"""

# Each is a pattern, and what replaces it.
LAYOUTS = [
    (r"(?<=\w) (?=[\['])", ""),
    (r"(?<!:)\n", ";\n"),
    (r"(?<!:)\n", " ;  # a comment\n"),
    (r"(?<!:)\n", " \\\\\n\n"),
    (r"deque\n", "deque; n = 1\n"),
    (r"deque\n", "deque; \\\\\n  n = 1\n"),
    (r"\nfrom.*", "; n = 1"),
    (r"\nfrom", "; from"),
    (r" = ", " = \\\\\n"),
    (r"\((?=[a0)])", "(  # a comment\n"),
    (r"    ", "\t"),
    (r"\n\Z", ""),
]


def programs():
    for use, creation, layout in itertools.product(USES, CREATIONS, LAYOUTS):
        yield {"main.py": re.sub(*layout, SCRIPT.replace("CREATION", creation).replace("USE", use))}


check(programs(), must_be_edited=True)
