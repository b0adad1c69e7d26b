#!/usr/bin/env python3
"""Makes random programs in which objects are made, mixed up, handed around and saved.

Once it's patched, each has to give the same results, and show unseen code the same attributes. A
scan that Python sees run many times on one list has to be reported. To search further, pass the
first seed and the number of programs.
"""
import collections
import random
import re
import sys

import advising
from running import OutOfSteps, output_of
from steps import indent

TURNS = 40
MANY = 30  # more scans than a program's few statements can make without a loop

HEADING = "import unseen\nfrom dataclasses import dataclass, field\nkept = [1]\n"
BAGS = [
    "class Bag:\n    def __init__(self):\n        self.xs = NEW",
    "class Bag:\n    def __init__(self):\n        self.reset()",
    "class Bag:\n    def __init__(self, given=None):\n        self.xs = given or NEW",
    "class Bag:\n    __slots__ = ['xs']\n    def __init__(self):\n        self.xs = NEW",
    "class Bag:\n    xs = NEW",
    "@dataclass\nclass Bag:\n    xs: list = field(default_factory=list)",
]

# A program only has the methods, classes and helpers that it uses. OBJ stands for an object.
METHODS = {
    "add": ["def add(self, a):\n    if a not in self.xs: self.xs.append(a)", "def add(self, a): self.xs.append(a)"],
    "has": ["def has(self, a): return a in self.xs"],
    "reset": ["def reset(self): self.xs = NEW"],
    "save": ["def save(self): unseen.hold(self.xs)", "def save(self): print(*self.xs)"],
    "same": ["def same(self): return self"],
    "share": ["def share(self, other): self.xs = other.xs", "def share(self, other): self.xs.extend(other.xs[:2])"],
    "make": ["@classmethod\ndef make(cls): return cls()"],
    "items": ["@property\ndef items(self): return self.xs"],
    "__or__": ["def __or__(self, other): other.xs.append(0); return other"],
    "__getitem__": ["def __getitem__(self, a): self.xs.append(a)"],
}
OTHERS = {
    "Sub": "class Sub(Bag):\n    def add(self, a):\n        super().add(a + 1)\n        print(len(self.xs))",
    "Twin": "class Twin:\n    def __init__(self):\n        self.xs = NEW\nMETHODS",
    "Box": "class Box:\n    def __init__(self, bag=None):\n        self.bag = bag or Bag()",
    "Crate": "class Crate:\n    def __init__(self):\n        self.bag = Bag()",
    "either": "def either(a, b): return a if unseen.flip() else b",
    "fill": "def fill(bag):\n    for a in unseen.items(): bag.add(a)",
}
NEWS = ["[]", "[]", "[]", "[]", "[1, 1]", "kept"]
MADE = ["Bag()"] * 8 + ["Sub()", "Twin()", "Bag.make()"]
OBJECTS = ["p"] * 14 + ["q", "q", "box.bag", "MADE", "OBJ.same()", "either(OBJ, OBJ)", "(OBJ | OBJ)"]
COMMON = [
    "OBJ.add(a)", "OBJ.add(a)", "fill(OBJ)", "print(OBJ.has(a))", "print(a in OBJ.xs)", "p = MADE", "OBJ.save()",
]
RARE = [
    "p = OBJ", "q = OBJ", "p, q = q, p", "box.bag = OBJ", "box = Box(OBJ)", "OBJ.reset()",
    "OBJ.share(OBJ)", "OBJ.xs = NEW", "OBJ.xs += [a]", "print(a in OBJ.items)", "OBJ.items.append(a)",
    "print(OBJ.xs[:3])", "OBJ.xs.reverse()", "OBJ.xs.clear()", "unseen.hold(OBJ.xs)",
    "unseen.inspect(OBJ)", "unseen.inspect(box)", "unseen.inspect([OBJ][0])", "unseen.inspect(OBJ.add.__self__)",
    "p = either(p, unseen.copy(OBJ))", "print(OBJ == OBJ)", "raise ValueError",
    "if a not in p.xs:\n    STEP\n    p.xs.append(a)\nprint(len(p.xs))",
    "for b in p.xs:\n    if len(p.xs) < 9 and b not in q.xs: OBJ[b]",
]
COMPOUND = [
    "for a in unseen.items():\nBLOCK",
    "for a in unseen.items():\nBLOCK",
    "if unseen.flip():\nBLOCK\nelse:\nBLOCK",
    "try:\nBLOCK\nexcept ValueError:\nBLOCK",
]


def fill(rng, template, depth=0):
    def draw(word):
        if word[0] == "BLOCK":
            return indent("\n".join(statement(rng, depth + 1) for _ in range(rng.choice([1, 2, 3]))))
        choices = {"OBJ": OBJECTS, "MADE": MADE, "NEW": NEWS, "STEP": COMMON + RARE[:11]}[word[0]]
        return fill(rng, rng.choice(choices))

    return re.sub("OBJ|MADE|NEW|STEP|BLOCK", draw, template)


def statement(rng, depth):
    return fill(rng, rng.choice(rng.choices([COMMON, RARE, COMPOUND], [6, 2, 2 * (depth < 2)])[0]), depth)


def make_program(rng):
    main = fill(rng, f"{COMPOUND[0]}\n") + "\n".join(statement(rng, 0) for _ in range(rng.randrange(3)))
    starts = {"p": "MADE", "q": "MADE", "box": rng.choice(["Box()", "Crate()"])}
    made = [f"{name} = {value}" for name, value in starts.items() if re.search(rf"\b{name}\b", main)]
    main = fill(rng, "\n".join(["a = 0", *made, main]))
    if rng.random() < 0.4:
        main = f"def main():\n{indent(main)}\n" + rng.choice(["main()", "for _ in 'ab': main()"])

    others = "\n".join(code for name, code in OTHERS.items() if f"{name}(" in main)
    bag = rng.choice(BAGS)
    uses = (main + others + bag).replace(" | ", ".__or__").replace("[b]", ".__getitem__")
    methods = [indent(rng.choice(each)) for name, each in METHODS.items() if re.search(rf"(?<!unseen)\.{name}", uses)]
    classes = f"{bag}\nMETHODS\n{others}".replace("METHODS", "\n".join(methods))
    return f"{HEADING}{fill(rng, classes)}\n{main}\n"


class Unseen:
    """A module that the adviser isn't given. It keeps changing the lists that it can reach."""

    def __init__(self, seed):
        self.rng, self.held, self.steps = random.Random(seed), [], 0

    def flip(self):
        return self.rng.random() < 0.7

    def items(self):
        for _ in range(TURNS):
            self.steps += 1
            if self.steps > 200:
                raise OutOfSteps
            for items in self.held[-2:]:
                del items[:1]
            yield self.rng.randrange(6)

    def hold(self, items):
        print(type(items), items[:9])
        self.held.append(items)

    def inspect(self, value):
        print([name for name in dir(value) if not name.startswith("__")])
        self.inspect(value.bag) if hasattr(value, "bag") else self.hold(value.xs)

    def copy(self, value):
        twin = type(value)()
        twin.xs = list(value.xs)
        return twin


def run(source, seed, **variables):
    return output_of(source, Unseen(seed), shown_errors=(Exception, OutOfSteps), **variables)


def lines_scanned_often(source):
    scans = []  # Keeping the lists alive keeps their ids apart.

    def scanned(items):
        scans.append((sys._getframe(1).f_lineno, items))
        return items

    run(re.sub(r"(\ba (?:not )?in )([\w.]+\.(?:xs|items))(?=[:)\n])", r"\1scanned(\2)", source), 0, scanned=scanned)
    counts = collections.Counter((line, id(items)) for line, items in scans)
    return {line for (line, _), count in counts.items() if count >= MANY}


def main():
    first, count = map(int, sys.argv[1:] or [0, 2500])
    files = {f"seed_{seed}.py": make_program(random.Random(seed)) for seed in range(first, first + count)}
    entries, edited = advising.take_advice(files)
    reported = {place for each in entries for place in re.findall(r"(\S+:\d+): scanned", each.details)}
    for name, source in files.items():
        if source != edited[name] and any(run(source, seed) != run(edited[name], seed) for seed in (0, 1)):
            sys.exit(f"{name} changed its results.\n\n{source}\n{edited[name]}")

        # What unseen code gives back isn't known to be a list.
        for line in [] if "unseen.copy" in source else lines_scanned_often(source):
            if f"{name}:{line}" not in reported:
                sys.exit(f"{name} has a repeated scan on line {line} that wasn't reported.\n\n{source}")

    counts = collections.Counter(entry.verdict for entry in entries)
    print(counts)
    for verdict in [advising.KEPT, advising.SET, advising.COMPANION, advising.INDEXED_LIST]:
        assert counts[verdict] >= count // 50, f"too few lists were told to {verdict}"
    saved = [each for each in entries if each.verdict == advising.COMPANION and "passed or" in each.details]
    assert len(saved) >= count // 200, "too few saved lists got an index"


main()
