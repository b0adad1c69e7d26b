#!/usr/bin/env python3
"""Makes large programs in which everything leads to everything else, as in a big library.

Each has to get a report in time, and give the same results once it's patched. A list that has
nothing to do with the tangle has to keep its advice.
"""
import itertools
import os
import subprocess
import sys

from programs import STORE, check, folder_of

SIZE = 2000


def reloaded(use):
    """Each of many loops loads one list anew, by way of many helpers."""
    yield f"def reload(text):\n    global found\n    found = list(step_0([text], {SIZE}))\n    {use}"
    for n in range(SIZE):
        yield f"def step_{n}(items, left):"
        yield "    more = [item for item in items if item]"
        yield f"    if left > {SIZE - 9}: more = step_{(n + 1) % SIZE}(more, left - 1) + more[:1]"
        yield f"    for item in items[:0]: more = step_{n * 7 % SIZE}(sorted(more), 0)"
        yield "    return tuple(more) + tuple(items[:0]) and list(more)"
    yield "has = lambda text: found.count(text)"
    yield from ["for text in 'ab': reload(text); print(has('a'))"] * SIZE


def subclassed(use):
    """Each of many classes shares the methods of a base, which hand its objects around."""
    yield "class Base:\n    def __eq__(self, other): return self is other"
    yield "    def has(self, a): return a in self.found"
    for n in range(SIZE // 5):
        yield f"    def step_{n}(self, other): return other.same() if self == other else self.same()"
    for n in range(SIZE):
        yield f"class Kind{n}(Base):\n    def __init__(self): self.found = [1, 1]"
        yield "    def same(self): return self"
        yield f"    def __neg__(self): {use.replace('found', 'self.found')}"
    for n in range(SIZE):
        yield f"kind = Kind{n}().step_{n // 5}(Kind{n}())\nfor a in 1, 2: print(kind.has(a), -kind)"


for shape, use in itertools.product([reloaded, subclassed], ["print(len(found))", "str([found])"]):
    files = {"tangle.py": "\n".join(shape(use)), "store.py": STORE}
    with folder_of(files) as folder:
        try:
            report = subprocess.check_output([os.environ["PROGRAM"], "."], cwd=folder, timeout=40)
        except subprocess.TimeoutExpired:
            sys.exit(f"There was no report in 40 seconds on `{shape.__name__}`, with `{use}`.")
    assert b". ids (store.py:1): replace it with a set\n" in report, "a list lost its advice"
    assert b"   found (" not in report, "a repeated scan was missed"
    check([files])
