"""The steps that random scripts are made of, and the unseen code that they call."""
import textwrap
import types

from running import output_of

# In a step, XS stands for the list, `a` for an item, and `k` for a key.
FILLS = ["XS.append(a)", "XS.extend([a, a])", "XS.extend(b for b in DATA[:3] if b not in XS)"]
NEW_ONLY = [
    "if a not in XS: XS.append(a)",
    "if a in XS:\n    print('again')\nelse:\n    XS.append(a)",
    "if k == 2 or a in XS: continue\nprint(k)\nXS.append(a)",
    "if k and not a in XS:\n    XS.append(a)",
]
SEARCHES = [
    "print([b for b in XS if b.key == k])",
    "print(next((b for b in XS if k == b.key and b.serial > 2), None))",
    "print(any(b.key == a.key for b in XS), k in [b.key for b in XS])",
    "for b in XS:\n    if b.key == k:\n        print(b)\n        break\nelse:\n    print('none')",
    "for b in XS:\n    if b.key != k: continue\n    print(b)",
]
MEMBERS = ["print(a in XS)", "if a not in XS: print(a)", "print(not XS, len(XS) > 0)"]
REMOVALS = ["if a in XS: XS.remove(a)", "if k == 3: XS.clear()"]
QUEUEING = [
    "if XS: print(XS.pop(0))",
    "XS.insert(0, a)",
    "if len(XS) > 2: print(XS[0], XS[-1], XS.pop())",
]
READS = ["print(len(XS))", "for b in XS: print(b)", "print(*reversed(XS), list(enumerate(XS)))"]
POSITIONS = ["if a in XS: print(XS.index(a))", "print(XS.count(a))", "print(XS[1:], XS)"]

AT_FRONT = QUEUEING[:2]
NOT_SCANS = [*FILLS[:2], MEMBERS[2], REMOVALS[1], QUEUEING[2], *READS, POSITIONS[2]]

# Each script draws its steps from one theme, so that every container gets chosen.
THEMES = [
    [FILLS, MEMBERS],
    [NEW_ONLY, MEMBERS, REMOVALS],
    [NEW_ONLY, READS, REMOVALS],
    [FILLS, QUEUEING, READS],
    [FILLS, QUEUEING, MEMBERS],
    [FILLS, REMOVALS, POSITIONS],
    [FILLS, MEMBERS, POSITIONS],
    [FILLS[:2], SEARCHES],
    [FILLS[:1], SEARCHES, READS, MEMBERS],
]

# Each of these would make some advice wrong, if it were overlooked.
TRAPS = [
    "unseen.show(XS)",
    "unseen.hold(XS)",
    "unseen.hold([XS][0])",
    "print(type(XS).__name__)",
    "print(XS == [], f'{XS} {a in XS}', '%s' % XS)",
    "print(f'{XS.append(a)}{XS.pop(0)}')",
    "if a in XS: print(f'{XS.index(a)}')",
    "if a in XS: print((XS.index)(a))",
    "XS.append(a)",
    "XS.remove(a)",
    "print(XS.index(a))",
    "XS.sort(key=lambda b: -b.serial)",
    "XS.sort(key=lambda b: XS.count(b))",
    "XS.reverse()",
    "if XS: del XS[0]",
    "if XS: XS[0] = a",
    "if len(XS) < 9: XS.extend(XS)",
    "other = XS\nother += [a]",
    "if k == 1: XS = []",
    "if k == 1: XS = XS[1:]",
    "if k == 1: XS = unseen.make()",
    "for b in XS:\n    if b.key == k: XS.remove(b)",
    "for b in XS:\n    if len(XS) < 6 and a not in XS: XS.append(a)",
    "for b in XS:\n    if b.key == k:\n        print(b)\n        k += 1",
    "for c in XS:\n    if c.key == k: print(c)\nif XS: print(c)",
    "later = (b for b in XS if b.key == k)\nk = 1\nprint(list(later))",
    "later = iter(XS)\nif a not in XS: XS.append(a)\nprint(list(later))",
    "if a not in XS:\n    XS.append(a)\n    XS.append(a)",
    "if a not in XS:\n    for _ in 'ab': XS.append(a)",
    "if a not in XS:\n    a = DATA[0]\n    XS.append(a)",
    "if a not in XS or k == 1: XS.append(a)",
    "if a in XS: print(a)\nXS.append(a)",
    "def add(): XS.append(a)\nif a not in XS:\n    add()\n    XS.append(a)",
    "if a not in XS:\n    unseen.call(lambda: XS.append(a))\n    XS.append(a)",
    "a.key = 3",
    "print(eval('XS'))",
]


class Record:
    def __init__(self, serial, key):
        self.serial, self.key = serial, key

    def __repr__(self):
        return f"{self.serial}:{self.key}"


def new_unseen():
    """Returns a module that the adviser isn't given. It changes a list that it has been handed."""
    held = []

    def tick():
        if held and held[-1]:
            held[-1].pop()

    module = types.ModuleType("unseen")
    module.records = lambda keys: [Record(*each) for each in enumerate(keys)]
    module.show = lambda value: print(type(value), value)
    module.hold, module.tick, module.make, module.call = held.append, tick, list, lambda f: f()
    return module


def run(script):
    return output_of(script, new_unseen(), shown_errors=Exception)


def indent(code):
    return textwrap.indent(code, "    ")
