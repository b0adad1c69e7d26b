#!/usr/bin/env python3
"""Makes random scripts twice: with a global and helpers, and with an attribute and methods.

The two have to get the same verdict, and each has to give the same results once it's patched. To
search further, pass the first seed and the number of scripts.
"""
import collections
import random
import sys

import advising
from steps import THEMES, TRAPS, indent, run

# These assign the list, or name it where a class's would be another thing.
ONLY_FOR_VARIABLES = ["XS = ", "eval", "a.key = "]
ENDINGS = ["pass", "print(XS)", "unseen.show(XS)", "unseen.hold(XS)"]

# The classes around the METHODS, how to make the object, and how a method names the list.
INIT = "class Index:\n    def __init__(self):\n        self.xs = []\n"
FIELD = "@dataclass\nclass Index:\n    xs: list = field(default_factory=list)\n"
LAYOUTS = [
    (INIT + "METHODS", "index = Index()", "self.xs"),
    (INIT + "METHODS", "index, spare = Index(), Index()", "self.xs"),
    (INIT + "class Sub(Index):\nMETHODS", "index = Sub()", "self.xs"),
    (INIT.replace("xs", "__xs") + "METHODS", "index = Index()", "self.__xs"),
    ("class Index:\n    xs = []\nMETHODS", "index = Index()", "self.xs"),
    ("class Index:\n    xs = []\nMETHODS", "index = Index()", "Index.xs"),
    ("class Index:\nMETHODS", "index = Index()\nindex.xs = []", "self.xs"),
    (FIELD + "METHODS", "index = Index()", "self.xs"),
    (
        INIT + "class Job:\n    def __init__(self, held):\n        self.held = held\nMETHODS",
        "index = Job(Index())",
        "self.held.xs",
    ),
    (
        FIELD + "@dataclass\nclass Job:\n    held: Index = field(default_factory=Index)\nMETHODS",
        "index = Job()",
        "self.held.xs",
    ),
]


def make_twins(rng):
    steps = [rng.choice(group) for group in rng.choice(THEMES)]
    if rng.random() < 0.5:
        traps = [trap for trap in TRAPS if not any(word in trap for word in ONLY_FOR_VARIABLES)]
        steps.append(rng.choice(traps))
    rng.shuffle(steps)

    # The ending comes after the loop or, now and then, in it.
    bodies = ["for _ in [0]:\n" + indent(step) for step in steps] + [rng.choice(ENDINGS)]
    calls = [f"OWNERstep_{at}(DATA[at], k)" for at in range(len(bodies))]
    in_loop = len(calls) - (rng.random() < 0.8)
    picks = [(rng.randrange(8), rng.randrange(5)) for _ in range(20)]
    turn = indent("\n".join(calls[:in_loop] + ["unseen.tick()"]))
    main = "\n".join([f"for at, k in {picks}:", turn, *calls[in_loop:]])
    defs = "\n".join(f"def step_{at}(SELFa, k):\n{indent(body)}" for at, body in enumerate(bodies))
    heading = "import unseen\nfrom dataclasses import dataclass, field\n"
    heading += f"DATA = list(unseen.records({[rng.randrange(4) for _ in range(8)]}))"

    classes, making, name = rng.choice(LAYOUTS)
    methods = indent(defs.replace("SELF", "self, ").replace("XS", name))
    helpers = defs.replace("SELF", "").replace("XS", "xs")
    return (
        "\n".join([heading, "xs = []", helpers, main.replace("OWNER", ""), ""]),
        "\n".join([heading, classes.replace("METHODS", methods), making, main.replace("OWNER", "index."), ""]),
    )


def main():
    first, count = map(int, sys.argv[1:] or [0, 1500])
    twins = {seed: make_twins(random.Random(seed)) for seed in range(first, first + count)}
    files = {f"s{seed}_{at}.py": twins[seed][at] for seed in twins for at in (0, 1)}
    entries, edited = advising.take_advice(files)
    verdicts = {entry.file: entry.verdict for entry in entries if entry.name.endswith("xs")}
    for name, source in files.items():
        if run(source) != run(edited[name]):
            sys.exit(f"{name} changed its results.\n\n{source}\n{edited[name]}")

    for seed, (plain, with_class) in twins.items():
        wanted, found = verdicts.get(f"s{seed}_0.py"), verdicts.get(f"s{seed}_1.py")
        if wanted != found:
            sys.exit(f"In seed {seed}, {wanted!r} became {found!r}.\n\n{plain}\n{with_class}")

    counts = collections.Counter(verdicts.values())
    print(counts)
    for verdict in advising.VERDICTS:
        assert counts[verdict] >= 6, f"too few scripts were told to {verdict}"


main()
