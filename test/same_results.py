#!/usr/bin/env python3
"""Makes random scripts, takes the advice of $PROGRAM, and has Python run each before and after.

They have to print the same and end with the same type of exception. To search further, pass the
first seed and the number of scripts.
"""
import collections
import concurrent.futures
import contextlib
import io
import os
import pathlib
import random
import subprocess
import sys
import textwrap
import types

# In a step, XS stands for the list, `a` for an item, and `k` for a key.
FILLS = ["XS.append(a)", "XS.extend([a, a])", "XS.extend(b for b in DATA[:3] if b not in XS)"]
NEW_ONLY = [
    "if a not in XS: XS.append(a)",
    "if a in XS:\n    print('again')\nelse:\n    XS.append(a)",
    "if k == 2 or a in XS: continue\nprint(k)\nXS.append(a)",
    "if k and not a in XS:\n    XS.append(a)",
]
SEARCHES = [
    "print([b for b in XS if b.key == k])",
    "print(next((b for b in XS if k == b.key and b.serial > 2), None))",
    "print(any(b.key == a.key for b in XS), k in [b.key for b in XS])",
    "for b in XS:\n    if b.key == k:\n        print(b)\n        break\nelse:\n    print('none')",
    "for b in XS:\n    if b.key != k: continue\n    print(b)",
]
MEMBERS = ["print(a in XS)", "if a not in XS: print(a)", "print(not XS, len(XS) > 0)"]
REMOVALS = ["if a in XS: XS.remove(a)", "if k == 3: XS.clear()"]
QUEUEING = [
    "if XS: print(XS.pop(0))",
    "XS.insert(0, a)",
    "if len(XS) > 2: print(XS[0], XS[-1], XS.pop())",
]
READS = ["print(len(XS))", "for b in XS: print(b)", "print(*reversed(XS), list(enumerate(XS)))"]
POSITIONS = ["if a in XS: print(XS.index(a))", "print(XS.count(a))", "print(XS[1:], XS)"]

# Each script draws its steps from one theme, so that every container gets chosen.
THEMES = [
    [FILLS, MEMBERS],
    [NEW_ONLY, MEMBERS, REMOVALS],
    [NEW_ONLY, READS, REMOVALS],
    [FILLS, QUEUEING, READS],
    [FILLS, QUEUEING, MEMBERS],
    [FILLS, REMOVALS, POSITIONS],
    [FILLS, MEMBERS, POSITIONS],
    [FILLS[:2], SEARCHES],
    [FILLS[:1], SEARCHES, READS, MEMBERS],
]

# Each of these would make some advice wrong, if it were overlooked.
TRAPS = [
    "unseen.show(XS)",
    "unseen.hold(XS)",
    "unseen.hold([XS][0])",
    "print(type(XS).__name__)",
    "print(XS == [], f'{XS} {a in XS}', '%s' % XS)",
    "print(f'{XS.append(a)}{XS.pop(0)}')",
    "XS.append(a)",
    "XS.remove(a)",
    "print(XS.index(a))",
    "XS.sort(key=lambda b: -b.serial)",
    "XS.sort(key=lambda b: XS.count(b))",
    "XS.reverse()",
    "if XS: del XS[0]",
    "if XS: XS[0] = a",
    "if len(XS) < 9: XS.extend(XS)",
    "other = XS\nother += [a]",
    "if k == 1: XS = []",
    "if k == 1: XS = XS[1:]",
    "if k == 1: XS = unseen.make()",
    "for b in XS:\n    if b.key == k: XS.remove(b)",
    "for b in XS:\n    if len(XS) < 6 and a not in XS: XS.append(a)",
    "for b in XS:\n    if b.key == k:\n        print(b)\n        k += 1",
    "for c in XS:\n    if c.key == k: print(c)\nif XS: print(c)",
    "later = (b for b in XS if b.key == k)\nk = 1\nprint(list(later))",
    "later = iter(XS)\nif a not in XS: XS.append(a)\nprint(list(later))",
    "if a not in XS:\n    XS.append(a)\n    XS.append(a)",
    "if a not in XS:\n    for _ in 'ab': XS.append(a)",
    "if a not in XS:\n    a = DATA[0]\n    XS.append(a)",
    "if a not in XS or k == 1: XS.append(a)",
    "if a in XS: print(a)\nXS.append(a)",
    "def add(): XS.append(a)\nif a not in XS:\n    add()\n    XS.append(a)",
    "if a not in XS:\n    unseen.call(lambda: XS.append(a))\n    XS.append(a)",
    "a.key = 3",
    "print(eval('XS'))",
]

FAMILIES = ["plain", "made late", "rebuilt", "loaded"]
CREATIONS = ["[]", "[]", "[]", "list()", "[DATA[1], DATA[1]]", "[b for b in DATA[2:6]]", "DATA[:2]"]
ENDINGS = ["pass", "pass", "pass", "unseen.show(XS)", "print(XS)"]

# These make the list on first need, in the loop or the helper that runs the STEPS for each of the
# PICKS.
FIRST_NEEDS = ["if xs is None: xs = NEW", "xs = xs or NEW", "xs = NEW if xs is None else xs"]
LATE_SHAPES = [
    "xs = None\nfor at, k in PICKS:\n    NEED\nSTEPS",
    "for turn, (at, k) in enumerate(PICKS):\n    if turn % 8 == 0: xs = NEW\nSTEPS",
    "xs = None\ndef check(at, k):\n    global xs\n    NEED\nSTEPS\nfor at, k in PICKS: check(at, k)",
    "def note(at, k, xs):\n    NEED\nSTEPS\n    return xs\n"
    "xs = None\nfor at, k in PICKS: xs = note(at, k, xs)",
    "def walk(picks, xs=None):\n    NEED\n    if not picks: return xs\n    at, k = picks[0]\nSTEPS\n"
    "    return walk(picks[1:], xs)\nxs = walk(PICKS)",
]

# One of these comes between batches of the PICKS, so the list can still have an index.
REBUILDS = [
    "xs.sort(key=lambda b: -b.serial)",
    "xs.reverse()",
    "xs = xs[1:]",
    "xs = [DATA[0]] + xs",
    "xs = [b for b in xs if b.serial % 3]",
]


# One of these loads the list before the PICKS, or between batches of them, and doesn't scan it.
LOADS = [
    "for b in DATA[:5]: xs = xs + [b]",
    "for b in DATA[3:]: xs = [b, *xs[:6]]",
    "for b in DATA[:3]:\n    xs.append(b)\n    if b.key: xs = xs + [b]",
]


class Record:
    def __init__(self, serial, key):
        self.serial, self.key = serial, key

    def __repr__(self):
        return f"{self.serial}:{self.key}"


def new_unseen():
    """Returns a module that the adviser isn't given. It changes a list that it has been handed."""
    held = []

    def tick():
        if held and held[-1]:
            held[-1].pop()

    module = types.ModuleType("unseen")
    module.records = lambda keys: [Record(*each) for each in enumerate(keys)]
    module.show = lambda value: print(type(value), value)
    module.hold, module.tick, module.make, module.call = held.append, tick, list, lambda f: f()
    return module


def indent(code):
    return textwrap.indent(code, "    ")


def make_script(rng, family):
    steps = [rng.choice(group) for group in rng.choice(THEMES)]
    if rng.random() < 0.5:
        steps.append(rng.choice(TRAPS))
    rng.shuffle(steps)

    # A step reaches the list by its name, by another name or through a helper.
    helpers, body, is_shared = [], [], rng.random() < 0.5
    for number, step in enumerate(steps):
        route = rng.choice(["name", "alias", "helper"]) if is_shared else "name"
        if route == "helper":
            loop = "for _ in [0]:\n" + indent(step.replace("XS", "ys"))
            helpers.append(f"def step_{number}(a, k, ys):\n{indent(loop)}")
            body.append(f"step_{number}(a, k, {rng.choice(['xs', 'ys=xs'])})")
        elif route == "alias":
            body.append("zs = xs\n" + step.replace("XS", "zs"))
        else:
            body.append(step.replace("XS", "xs"))

    creation = rng.choice(CREATIONS)
    if is_shared and rng.random() < 0.3:
        helpers.append(f"def load():\n    made = {creation}\n    return made")
        creation = "load()"
    picks = [(rng.randrange(8), rng.randrange(5)) for _ in range(20)]
    turn = indent("\n".join(["a = DATA[at]", *body, "unseen.tick()"]))
    shape = "xs = NEW\nfor at, k in PICKS:\nSTEPS"
    if family == "rebuilt":
        shape = f"xs = NEW\nfor _ in 'abc':\n    for at, k in PICKS:\nSTEPS\n    {rng.choice(REBUILDS)}"
        turn = indent(turn)
    elif family == "loaded":
        load = indent(rng.choice(LOADS))
        shape = f"xs = NEW\nfor _ in 'ab':\n{load}\n    for at, k in PICKS:\nSTEPS"
        turn = indent(turn)
    elif family == "made late":
        shape = rng.choice(LATE_SHAPES).replace("NEED", rng.choice(FIRST_NEEDS))
        if "def" in shape and "continue" in turn:
            turn = indent(f"for _ in [0]:\n{turn}")
    main = shape.replace("NEW", creation).replace("PICKS", str(picks)).replace("STEPS", turn)
    main += "\n" + rng.choice(ENDINGS).replace("XS", "xs")
    if rng.random() < 0.3:
        main = f"for _ in 'ab':\n{indent(main)}"
    if rng.random() < 0.5:
        main = f"def main():\n{indent(main)}\nmain()".replace("global", "nonlocal")
    data = f"DATA = list(unseen.records({[rng.randrange(4) for _ in range(8)]}))"
    return "\n".join(["import unseen", data, *helpers, main, ""])


def advise(seed):
    """Returns a script before and after its patch, and the verdicts in its report."""
    path = pathlib.Path(f"script_{seed}.py")
    before = make_script(random.Random(seed), FAMILIES[seed // 400 % len(FAMILIES)])
    path.write_text(before)
    patch = subprocess.check_output([os.environ["PROGRAM"], "--diff", path])
    verdicts = []
    if patch:
        report = subprocess.check_output([os.environ["PROGRAM"], path], text=True)
        verdicts = [line.partition("): ")[2] for line in report.splitlines() if line[:1].isdigit()]
        subprocess.run(["patch", "-p0", "--silent"], input=patch, check=True)
    after = path.read_text()
    path.unlink()
    return before, after, verdicts


def run(script):
    code = compile(script, "script", "exec")
    sys.modules["unseen"] = new_unseen()
    with contextlib.redirect_stdout(io.StringIO()) as output:
        try:
            exec(code, {})
        except Exception as error:
            print(type(error))
    return output.getvalue()


EXPECTED_VERDICTS = [
    "replace it with a set",
    "replace it with a keyed table (a dict of its items, in order)",
    "replace it with a keyed table (a dict of the items with each key, in order)",
    "replace it with a queue (a deque)",
    "keep it, and add a companion index",
    "replace it with a queue (a deque) that counts its items",
    "make it a list that carries a companion index",
    "make it a list that carries a companion count of its items",
]


def main():
    first, count = map(int, sys.argv[1:] or [0, 1600])
    counts = collections.Counter()
    with concurrent.futures.ThreadPoolExecutor(4) as pool:
        results = list(pool.map(advise, range(first, first + count)))
    for seed, (before, after, verdicts) in enumerate(results, first):
        counts.update(filter(None, verdicts))
        if run(before) != run(after):
            sys.exit(f"Seed {seed} changed its results.\n\n{before}\n{after}")
    print(counts)
    assert sum("LazyIndex" in after for _, after, _ in results) >= 3, "too few indexes were lazy"
    for verdict in EXPECTED_VERDICTS:
        assert counts[verdict] >= 3, f"too few scripts were told to {verdict}"


main()
