#!/usr/bin/env python3
"""Compares each container and index that $PROGRAM writes with a plain list, on every short history.

The items tie with each other, so a lookup that found a later match, or a stale one, would show.
"""
import itertools
import sys

import advising

LENGTH = 4  # the most steps in a history

# Each step is a branch of one script, which takes them in the order that it's told to.
GROW = ["xs.append(A)", "xs.append(B)", "xs.append(C)"]
REFILL = ["xs.extend([C, A])", "xs += [B]", "xs.clear()"]
SHRINK = ["print(xs.pop())", "xs.remove(A)"]
FRONT = ["print(xs.pop(0))", "xs.insert(0, C)"]
MEMBERS = ["print(A in xs, C in xs)"]
COUNTS = ["print(xs.count(A), xs.count(C))"]
POSITIONS = ["print(xs.index(A), xs.index(C))"]
LOOKUPS = ["print(next((b for b in xs if b[0] == 1), None), [b for b in xs if b[0] == 2])"]
READS = ["print(*xs, xs[0], xs[-1])"]
GUARDED = [f"if {item} not in xs: xs.append({item})" for item in "ABC"] + [
    "if A in xs: xs.remove(A)"
]

# The verdict, the steps, and a line that comes before them and between their two rounds.
CASES = [
    (advising.SET, GROW + REFILL + MEMBERS, "pass"),
    (advising.SET, GUARDED + ["print(len(xs))", "xs.clear()"], "pass"),
    (advising.ORDERED_TABLE, GUARDED + ["print(*xs)", "xs.clear()"], "pass"),
    (advising.KEYED_TABLE, GROW + REFILL + LOOKUPS + ["print(not xs)"], "pass"),
    (advising.KEYED_TABLE, GROW + LOOKUPS, "xs = [B, C, A, B]"),
    (advising.QUEUE, GROW[:2] + REFILL + SHRINK[:1] + FRONT + READS, "pass"),
    (advising.COUNTED_QUEUE, GROW[:1] + REFILL + SHRINK + FRONT + COUNTS + MEMBERS, "pass"),
    (advising.COUNTED_LIST, GROW[:1] + REFILL + SHRINK + COUNTS + MEMBERS, "xs = xs + [A]"),
    (advising.INDEXED_LIST, GROW[:1] + REFILL + COUNTS + POSITIONS + LOOKUPS, "xs.reverse()"),
    (advising.INDEXED_LIST, GROW + MEMBERS + POSITIONS + LOOKUPS, "xs.sort(reverse=True)"),
    (advising.COMPANION, GROW + MEMBERS + POSITIONS + LOOKUPS, "xs = [B, C] + xs"),
    (advising.COMPANION, GROW + MEMBERS + POSITIONS + LOOKUPS, "for b in B, C: xs = [b] + xs"),
]


def make_script(steps, between):
    branches = "".join(
        f"                if step == {number}:\n                    {step}\n"
        for number, step in enumerate(steps)
    )
    return f"""A, B, C = (1, 'a'), (1, 'b'), (2, 'c')
def play(history, print):
    xs = []
    for _ in 'ab':
        {between}
        for step in history:
            try:
{branches}            except (IndexError, ValueError) as error:
                print(type(error))
"""


def answers(script, histories):
    variables = {}
    exec(script, variables)
    for history in histories:
        printed = []
        variables["play"](history, lambda *values: printed.append(values))
        yield printed


def main():
    for verdict, steps, between in CASES:
        before = make_script(steps, between)
        [entry], edited = advising.take_advice({"script.py": before})
        after = edited["script.py"]
        if entry.verdict != verdict:
            sys.exit(f"This script was told to {entry.verdict}.\n\n{before}")

        assert ("LazyIndex" in after) == between.startswith("for"), "only a load makes it lazy"

        histories = list(itertools.product(range(len(steps)), repeat=LENGTH))
        runs = zip(histories, answers(before, histories), answers(after, histories))
        for history, old, new in runs:
            if old != new:
                sys.exit(f"After the steps {history}, {old} became {new}.\n\n{after}")


main()
