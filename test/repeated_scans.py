#!/usr/bin/env python3
"""Makes random scripts with one scan each, and has Python count how often it runs on each list.

If it runs many times on one list, $PROGRAM has to report it as slow. To search further, pass the
first seed and the number of scripts.
"""
import collections
import contextlib
import random
import re
import sys
import types

from advising import entries_for
from making import Maker
from running import OutOfSteps

TURNS = 40  # of a long loop or recursion
MANY = 30  # more scans than a script's few calls and variables can make without one of those
MAX_CALLS = 4
RUNS = 12  # of each script, in which its conditions come out differently

# making.py says what the words in capitals stand for.
VARIABLES = ["xs", "xs", "xs", "ys", "ys", "box.zs"]
VALUES = [
    "[1]", "[1]", "[1]", "None", "XS", "XS", "XS or [1]", "XS or [1]", "[1] if IF else XS",
    "list(XS or [1])", "CALL", "CALL", "unseen.kept()",
]
SCANS = [
    "if xs is not None and 0 not in <xs>: xs.append(1)",
    "0 in <(XS or [1])>",
    "0 in <(XS or [1])>",
    "0 in <(CALL or XS or [1])>",
    "XS, _ = VALUE, 0 in <(XS or [1])>",
    "unseen.each(lambda: 0 in <(XS or [1])>)",
    "[0 in <(XS or [1])> for _ in unseen.items()]",
]
SIMPLE = [
    "XS = VALUE", "XS = VALUE", "XS = VALUE", "XS = XS = VALUE", "XS, XS = XS, VALUE",
    "if XS is None: XS = VALUE", "if XS is None: XS = VALUE", "IF and (xs := VALUE)",
    "CALL", "CALL", "if IF: raise ValueError", "unseen.keep(XS)", "box = unseen.box()",
]
COMPOUND = [
    "if IF:\nBLOCK",
    "if IF:\nBLOCK\nelse:\nBLOCK",
    "if IF and (xs := VALUE):\nBLOCK\nelse:\nBLOCK",
    "if not (IF or (xs := VALUE)):\nBLOCK",
    "for _ in unseen.items():\nTURN",
    "for _ in unseen.items():\nTURN\nelse:\nBLOCK",
    "while IF:\nTURN",
    "while True:\n    unseen.step()\nTURN\n    if IF: break",
    "try:\nBLOCK\nexcept ValueError:\nBLOCK",
    "try:\nBLOCK\nexcept ValueError:\nBLOCK\nelse:\nBLOCK",
    "try:\nBLOCK\nfinally:\nBLOCK",
    "with unseen.suppress(ValueError):\nBLOCK",
    "match IF:\n  case True:\nBLOCK\n  case _ if IF:\nBLOCK",
    "match IF:\n  case True:\nBLOCK\n  case _:\nBLOCK",
]
CALLS = ["NAME(XS)"] * 5 + ["NAME([1])", "NAME()", "NAME()", "unseen.each(NAME)"]
HELPERS = [
    "def NAME(xs=None):\n    ys = None",
    "def NAME(xs=None):\n    global ys",
    "def NAME(ys=None):\n    global xs",
    "def NAME(_=None):\n    global xs, ys",
    "def NAME(xs=[1]):\n    ys = None",
]


class ScanMaker(Maker):
    variables, values, simple, compound = VARIABLES, VALUES, SIMPLE, COMPOUND
    block_sizes = [1, 1, 2]

    def __init__(self, seed):
        super().__init__(seed)
        self.helpers, self.calls = ["f", "g"][: self.rng.randrange(3)], 0

    def call(self):
        self.calls += 1
        if not self.helpers or self.calls > MAX_CALLS:
            return "[1]"
        call = self.rng.choice(CALLS)
        return self.fill(call).replace("NAME", self.rng.choice(self.helpers))

    def script(self):
        """Returns a script in which the list that's scanned is marked with < and >."""
        scan = self.fill(self.rng.choice(SCANS))
        main = self.fill("for _ in unseen.items():\nTURN\nTURN" if self.rng.random() < 0.8 else "")
        parts = ["import unseen", "xs = ys = None", "box = unseen.box()"]
        for name in self.helpers:
            heading = self.rng.choice(HELPERS).replace("NAME", name)
            body = "    global box\n    if unseen.is_deep(): return [1]\nBLOCK\n    return VALUE"
            parts += [heading, self.fill(body, 0, ["return VALUE"])]
        parts.append(self.fill("XS = CALL\n") + main + "\npass")
        pieces = "\n".join(parts).split("pass")
        at = self.rng.randrange(1, len(pieces))
        return "pass".join(pieces[:at]) + scan + "pass".join(pieces[at:]) + "\n"


class Unseen:
    """A module that the adviser isn't given. It decides which way a script goes."""

    suppress = contextlib.suppress

    def __init__(self, seed):
        self.rng, self.steps, self.held = random.Random(seed), 0, [1]
        self.habits, self.flips = {}, collections.Counter()
        self.boxes = [types.SimpleNamespace(zs=None) for _ in range(2)]

    def step(self):
        self.steps += 1
        if self.steps > 1500:
            raise OutOfSteps

    def flip(self, condition):
        """Each condition holds always, never, only at first, only later or half of the time."""
        self.step()
        self.flips[condition] += 1
        is_first = self.flips[condition] == 1
        habit = self.habits.setdefault(condition, self.rng.randrange(5))
        return [True, False, is_first, not is_first, self.rng.random() < 0.5][habit]

    def items(self):
        for item in range(self.rng.choice([0, 1, TURNS, TURNS, TURNS])):
            self.step()
            yield item

    def each(self, function):
        for _ in self.items():
            function()

    def is_deep(self):
        self.step()
        frame, depth = sys._getframe(), 0
        while frame := frame.f_back:
            depth += 1
        return depth > 2 * TURNS

    def keep(self, value):
        self.held = value

    def kept(self):
        return self.held

    def box(self):
        return self.rng.choice(self.boxes)


def is_scanned_often(script):
    code = compile(script.replace("<", "scanned(").replace(">", ")"), "script", "exec")
    for seed in range(RUNS):
        lists = []  # Keeping them all alive keeps their ids apart.
        sys.modules["unseen"] = Unseen(seed)
        with contextlib.suppress(OutOfSteps, ValueError):
            exec(code, {"scanned": lambda items: lists.append(items) or items})
        if max(collections.Counter(map(id, lists)).values(), default=0) >= MANY:
            return True
    return False


def find_slow(scripts):
    """Returns the seeds of the scripts in which the adviser reports the scan."""
    files = {f"{seed}.py": each.replace("<", "").replace(">", "") for seed, each in scripts.items()}

    # A scan of `box.zs` also shows in other scripts' entries, so this goes by the scan's own line.
    details = "".join(entry.details for entry in entries_for(files))
    return {int(seed) for seed in re.findall(r"^   (\d+)\.py:\d+: scanned", details, re.M)}


def main():
    first, count = map(int, sys.argv[1:] or [0, 2000])
    scripts = {seed: ScanMaker(seed).script() for seed in range(first, first + count)}
    often = {seed for seed, script in scripts.items() if is_scanned_often(script)}
    slow = find_slow(scripts)
    print(f"Of {count} scans, {len(often)} repeated, and {len(slow)} were reported.")
    if missed := often - slow:
        seed = min(missed, key=lambda seed: len(scripts[seed]))
        sys.exit(f"{len(missed)} repeated scans were missed, as in seed {seed}.\n\n{scripts[seed]}")
    assert len(often) >= count // 10, "too few scans repeated"
    assert count - len(slow) >= count // 10, "too few scans were left alone"


main()
