#!/usr/bin/env python3
"""Has a class's body import each kind of thing, and a twin of it assign the same value there.

Both have to get the same advice, and give the same results once they're patched.
"""
import itertools
import sys

import advising
from programs import check

OTHER = """
ids = [3, 1, 3]
for a in 1, 2: print(a in ids)
limit = 2
def show(self): print(len(self.own))
def __len__(self): return len(self.own)
def __contains__(self, a): return self.own.count(a) > 1
@property
def size(self): return len(self.own)
class Inner:
    def __init__(self): self.inner = [3, 1, 3]
inner = Inner()
for a in 1, 2: print(a in inner.inner)
"""
MAIN = """TOP
class Index:
    BODY
    def __init__(self): self.own = [3, 1, 3]
class Sub(Index): pass
index = Sub()
for a in 1, 2: print(a in index.own)
USE
"""

# What's imported, and the uses of it under the name NAME.
USES = {
    "ids": [
        "print(len(Index.NAME))", "print(index.NAME)", "for a in 1, 2: print(a in Sub.NAME)",
        "index.NAME.append(5)", "Index.NAME = [4, 4]; print(len(index.NAME))", "print(vars(Index)['NAME'])",
    ],
    "limit": ["print(index.NAME)"],
    "show": ["index.NAME()", "Index.NAME(index)", "later = index.NAME; later()"],
    "__len__": ["print(index.NAME())"],
    "__contains__": ["print(index.NAME(3))"],
    "size": ["print(index.NAME)"],
    "Inner": ["print(len(index.NAME().inner))"],
    "inner": ["print(len(Index.NAME.inner))"],
}
PLACES = ["STATEMENT", "if True: STATEMENT", "try: STATEMENT\n    except ImportError: NAME = None"]


def twins():
    """Yields the import, what the twin has at its top and in its place, the name, and a use."""
    for thing, uses in USES.items():
        for use, name in itertools.product(uses, [thing, "renamed"]):
            imported = f"from other import {thing} as {name}".replace(f"{name} as ", "")
            yield imported, f"from other import {thing} as value", f"{name} = value", name, use
    for use in ["print(len(Index.NAME.ids))", "print(index.NAME.inner.inner)"]:
        yield "import other", "import other as value", "other = value", "other", use


def program(place, top, statement, name, use):
    source = MAIN.replace("TOP", top).replace("BODY", place).replace("USE", use)
    return {"main.py": source.replace("STATEMENT", statement).replace("NAME", name), "other.py": OTHER}


def verdicts(files):
    entries, _ = advising.take_advice(files)
    return sorted((each.file, each.verdict, each.details.count(": scanned")) for each in entries)


pairs = [
    (program(place, "", imported, name, use), program(place, top, assigned, name, use))
    for place, (imported, top, assigned, name, use) in itertools.product(PLACES, twins())
]
check(importing for importing, _ in pairs)
for importing, assigning in pairs:
    found, expected = verdicts(importing), verdicts(assigning)
    if found != expected:
        sys.exit(f"{importing['main.py']}\nThis got {found}, and its twin got {expected}.")
