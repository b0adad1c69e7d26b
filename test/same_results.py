#!/usr/bin/env python3
"""Makes random scripts, takes the advice of $PROGRAM, and has Python run each before and after.

They have to print the same and end with the same type of exception. A script with no trap also has
to get advice, if there's any to give. To search further, pass the first seed and the number of
scripts.
"""
import collections
import random
import sys

import advising
from steps import AT_FRONT, NOT_SCANS, THEMES, TRAPS, indent, run

FAMILIES = ["plain", "made late", "rebuilt", "loaded"]
CREATIONS = ["[]", "[]", "[]", "list()", "[DATA[1], DATA[1]]", "[b for b in DATA[2:6]]", "DATA[:2]"]
ENDINGS = ["pass", "pass", "pass", "unseen.show(XS)", "print(XS)"]

# These make the list on first need, in the loop or the helper that runs the STEPS for each of the
# PICKS.
FIRST_NEEDS = ["if xs is None: xs = NEW", "xs = xs or NEW", "xs = NEW if xs is None else xs"]
LATE_SHAPES = [
    "xs = None\nfor at, k in PICKS:\n    NEED\nSTEPS",
    "for turn, (at, k) in enumerate(PICKS):\n    if turn % 8 == 0: xs = NEW\nSTEPS",
    "xs = None\ndef check(at, k):\n    global xs\n    NEED\nSTEPS\nfor at, k in PICKS: check(at, k)",
    "def note(at, k, xs):\n    NEED\nSTEPS\n    return xs\n"
    "xs = None\nfor at, k in PICKS: xs = note(at, k, xs)",
    "def walk(picks, xs=None):\n    NEED\n    if not picks: return xs\n    at, k = picks[0]\nSTEPS\n"
    "    return walk(picks[1:], xs)\nxs = walk(PICKS)",
]

# One of these comes between batches of the PICKS, so the list can still have an index.
REBUILDS = [
    "xs.sort(key=lambda b: -b.serial)",
    "xs.reverse()",
    "xs = xs[1:]",
    "xs = [DATA[0]] + xs",
    "xs = [b for b in xs if b.serial % 3]",
]


# One of these loads the list before the PICKS, or between batches of them, and doesn't scan it.
LOADS = [
    "for b in DATA[:5]: xs = xs + [b]",
    "for b in DATA[3:]: xs = [b, *xs[:6]]",
    "for b in DATA[:3]:\n    xs.append(b)\n    if b.key: xs = xs + [b]",
]

Script = collections.namedtuple("Script", "source must_be_reported must_be_advised")


def make_script(rng, family):
    steps = [rng.choice(group) for group in rng.choice(THEMES)]
    if has_trap := rng.random() < 0.5:
        steps.append(rng.choice(TRAPS))
    rng.shuffle(steps)

    # A step reaches the list by its name, by another name or through a helper.
    helpers, body, is_shared = [], [], rng.random() < 0.5
    for number, step in enumerate(steps):
        route = rng.choice(["name", "alias", "helper"]) if is_shared else "name"
        if route == "helper":
            loop = "for _ in [0]:\n" + indent(step.replace("XS", "ys"))
            helpers.append(f"def step_{number}(a, k, ys):\n{indent(loop)}")
            body.append(f"step_{number}(a, k, {rng.choice(['xs', 'ys=xs'])})")
        elif route == "alias":
            body.append("zs = xs\n" + step.replace("XS", "zs"))
        else:
            body.append(step.replace("XS", "xs"))

    creation = rng.choice(CREATIONS)
    if is_shared and rng.random() < 0.3:
        helpers.append(f"def load():\n    made = {creation}\n    return made")
        creation = "load()"
    picks = [(rng.randrange(8), rng.randrange(5)) for _ in range(20)]
    turn = indent("\n".join(["a = DATA[at]", *body, "unseen.tick()"]))
    shape, rebuild = "xs = NEW\nfor at, k in PICKS:\nSTEPS", ""
    if family == "rebuilt":
        rebuild = rng.choice(REBUILDS)
        shape = f"xs = NEW\nfor _ in 'abc':\n    for at, k in PICKS:\nSTEPS\n    {rebuild}"
        turn = indent(turn)
    elif family == "loaded":
        rebuild = rng.choice(LOADS)
        shape = f"xs = NEW\nfor _ in 'ab':\n{indent(rebuild)}\n    for at, k in PICKS:\nSTEPS"
        turn = indent(turn)
    elif family == "made late":
        shape = rng.choice(LATE_SHAPES).replace("NEED", rng.choice(FIRST_NEEDS))
        if "def" in shape and "continue" in turn:
            turn = indent(f"for _ in [0]:\n{turn}")
    main = shape.replace("NEW", creation).replace("PICKS", str(picks)).replace("STEPS", turn)
    ending = rng.choice(ENDINGS)
    main += "\n" + ending.replace("XS", "xs")
    if rng.random() < 0.3:
        main = f"for _ in 'ab':\n{indent(main)}"
    if rng.random() < 0.5:
        main = f"def main():\n{indent(main)}\nmain()".replace("global", "nonlocal")
    data = f"DATA = list(unseen.records({[rng.randrange(4) for _ in range(8)]}))"
    source = "\n".join(["import unseen", data, *helpers, main, ""])
    is_sure = not has_trap and any(step not in NOT_SCANS for step in steps)
    return Script(source, is_sure, is_sure and must_be_advised(steps, ending, rebuild))


def must_be_advised(steps, ending, rebuild):
    """Whether some container is sure to suit a scanned list, if there's no trap."""
    if "unseen" in ending:
        return False
    if all(step in AT_FRONT or step in NOT_SCANS for step in steps):
        return ending == "pass" and not rebuild  # Only a deque would help.
    can_shrink = any(word in step for step in steps for word in [".pop(", ".remove(", ".insert("])
    return not (can_shrink and rebuild.startswith(("xs.sort", "xs.reverse")))


def take_advice(scripts):
    """Returns the verdict on each script's list, and each script once it's patched."""
    verdicts, edited = {}, {}

    # One script that assigns a key would cost all that are given with it their lookups.
    for assigns_key in [False, True]:
        sources = {name: each.source for name, each in scripts.items()}
        batch = {name: text for name, text in sources.items() if (".key = " in text) == assigns_key}
        if batch:
            entries, patched = advising.take_advice(batch)
            verdicts |= {entry.file: entry.verdict for entry in entries}
            edited |= patched
    return verdicts, edited


def find_fault(script, after, verdict):
    if run(script.source) != run(after):
        return "changed its results"
    if script.must_be_reported and not verdict:
        return "has a slow scan that wasn't reported"
    if script.must_be_advised and verdict == advising.KEPT:
        return "got no advice"


def main():
    first, count = map(int, sys.argv[1:] or [0, 3200])
    scripts = {
        f"seed_{seed}.py": make_script(random.Random(seed), FAMILIES[seed // 400 % len(FAMILIES)])
        for seed in range(first, first + count)
    }
    verdicts, edited = take_advice(scripts)
    for name, script in scripts.items():
        if fault := find_fault(script, edited[name], verdicts.get(name)):
            sys.exit(f"{name} {fault}.\n\n{script.source}\n{edited[name]}")

    counts = collections.Counter(verdicts.values())
    print(counts)
    for verdict in advising.VERDICTS:
        assert counts[verdict] >= 3, f"too few scripts were told to {verdict}"
    assert sum("LazyIndex" in after for after in edited.values()) >= 3, "too few indexes were lazy"
    assert sum(each.must_be_advised for each in scripts.values()) >= count // 5, "too few were sure"


main()
