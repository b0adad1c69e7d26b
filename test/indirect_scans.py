#!/usr/bin/env python3
"""Scans lists through objects that are out of sight, and through sums and copies.

Python notes which lists' items each program keeps comparing, and on which line. Just those lists
have to have an entry that shows the line.
"""
import collections
import itertools
import sys

import advising
from faults import check_all

TURNS = 20

# NEW makes a list whose item knows the line that made it. Each of these has the expression that gets
# at that list, and a class whose list isn't scanned.
OTHERS = """
class Note:
    def __init__(self): self.tags = NEW
class Index:
    def __init__(self): self.refs = NEW
notes, index = [Note()], Index()
"""
PAPER = "class Paper:\n    def __init__(self): self.refs = NEW\n"
HOLDERS = [
    ("old = NEW", "old"),
    ("class Store:\n    def __init__(self): self.old = NEW\nstore = Store()", "store.old"),
    (PAPER + "[paper] = [Paper()]", "paper.refs"),
    (PAPER + "papers = {1: Paper()}", "papers[1].refs"),
    (PAPER + "papers = [Paper()]\ndef first(): return papers[0]", "first().refs"),
    (PAPER + "refs = [Paper()][0].refs", "refs"),
    (PAPER + "class Ref:\n    refs = ()\npaper = [Paper()][0] or Ref()", "paper.refs"),
    (PAPER + "class Shelf:\n    def __init__(self): self.paper = Paper()\nshelves = [Shelf()]", "shelves[0].paper.refs"),
    ("class Paper:\n    refs = NEW\npapers = [Paper()]", "papers[0].refs"),
    ("import dataclasses\n@dataclasses.dataclass\nclass Paper:\n    refs: list\npapers = [Paper(NEW)]", "papers[0].refs"),
    (PAPER + "    @property\n    def cited(self): return self.refs\npapers = [Paper()]", "papers[0].cited"),
    (PAPER + "    def cited(self): return self.refs\npapers = [Paper()]", "papers[0].cited()"),
    ("class Paper: pass\npapers = [Paper()]\nfor each in papers: each.refs = NEW", "papers[0].refs"),
]
COPIES = [
    "LIST", "(LIST + [])", "([] + (LIST or []) + [0])", "(LIST + [] if doi else LIST[:])", "LIST.copy()",
    "list(LIST)", "sorted(LIST + [])", "[*LIST, 0]", "(*LIST,)",
]
SCANS = ["doi in COPY", "COPY.count(doi)", "any(each == doi for each in COPY)"]


class Item:
    def __init__(self, compared):
        self.home, self.compared = sys._getframe(1).f_lineno, compared

    def __eq__(self, _):
        self.compared[self.home, sys._getframe(1).f_lineno] += 1
        return False


def find_fault(source):
    compared = collections.Counter()
    exec(source, {"Item": Item, "compared": compared, "__name__": "__main__"})
    expected = {place for place, count in compared.items() if count >= TURNS}
    assert expected, f"nothing was scanned in:\n{source}"

    entries, _ = advising.take_advice({"main.py": source})
    scan = source.count("\n")
    found = {(int(each.line), scan) for each in entries if f"main.py:{scan}: scanned" in each.details}
    found.discard((scan, scan))  # That's the empty list of `LIST or []`, which is scanned too.
    if found != expected:
        return f"had the lists and scans on these lines reported: {found}, and not {expected}."


sources = []
for (start, holder), copy, scan in itertools.product(HOLDERS, COPIES, SCANS):
    scan = scan.replace("COPY", copy.replace("LIST", holder))
    source = f"{OTHERS}{start}\nfor doi in range({TURNS}):\n    {scan}\n"
    sources.append(source.replace("NEW", "[Item(compared)]"))

check_all(sources, find_fault, "programs")
