#!/usr/bin/env python3
"""Has Python count the work that scripts do, before and after the edits of $PROGRAM.

There's a script for each way to load a list, scan it, reach it and be done with it. Work is counted
and not timed, so it's the same on any machine. Comparing or hashing an item, reading its key,
running a line, and shifting an item to make room at a list's front each count as one. Copying a
whole list isn't counted, so one script of a real size is also timed.
"""
import contextlib
import io
import itertools
import re
import sys
import textwrap
import time
import timeit
import types

from advising import KEPT, take_advice

SIZE = 200
GAIN = 4  # An edited script does this many times less work, unless a scan is said to be still slow.

LOADS = [
    "xs = list(DATA)",
    "xs = []\nfor a in DATA: xs.append(a)",
    "xs = []\nfor a in DATA: xs += [a]",
    "xs = []\nfor a in DATA: xs = xs + [a]",
    "xs = []\nfor a in DATA: xs = [*xs, a]",
    "def grown(zs, a): return zs + [a]\nxs = []\nfor a in DATA: xs = grown(xs, a)",
]
CHECKED_LOAD = """xs = []
for a in DATA:
    xs = xs + [a]
    if a is DATA[99]: print([b in xs for b in DATA])"""
BESIDE = [  # An index beside the list can answer these.
    "print(a in XS)",
    "print(XS.index(a))",
    "print(next(b for b in XS if b.key == a.key))",
    "print(a in XS, [b for b in XS if b.key == a.key])",
]
INSIDE = ["print(XS.count(a))", "if a in XS: print(XS.pop())", "if a in XS: print(XS.pop(0))"]
AT_FRONT = ["print(XS.pop(0))", "XS.insert(0, a)"]
BY_NAME = "for a in reversed(DATA):\n    SCAN"
BY_HELPER = "def scan(ys, a):\n    SCAN\nfor a in reversed(DATA): scan(xs, a)"
DROPPED, SAVED = "pass", "unseen.save(xs)"
ENDINGS = [DROPPED, "print(xs)", SAVED]


def can_be_faster(load, scan, route, ending):
    if ending == SAVED:  # Only an index beside it will do, and `+=` doesn't keep one up.
        return scan in BESIDE and route == BY_NAME and "+=" not in load
    is_summed = " + " in load  # A deque can't be added to a list.
    return scan not in AT_FRONT or (ending == DROPPED and not is_summed)


def make_script(load, scan, route, ending):
    scanning = route.replace("SCAN", scan).replace("XS", "xs" if route == BY_NAME else "ys")
    main = textwrap.indent("\n".join([load, scanning, ending]), "    ")
    return f"import unseen\ndef main(DATA):\n{main}\nmain(unseen.records())\n"


def run(script):
    """Returns what a script prints, and how much work it does."""
    work = 0

    def counted(value, amount=1):
        nonlocal work
        work += amount
        return value

    class Record(int):
        key = property(lambda self: counted(int(self)))

        def __eq__(self, other):
            return counted(self is other)

        def __hash__(self):
            return counted(int(self))

    def shifted(items):
        return counted(items, len(items) if isinstance(items, list) else 0)

    def trace(frame, event, _):
        return counted(trace, event == "line") if frame.f_code.co_filename == "script" else None

    sys.modules["unseen"] = types.SimpleNamespace(
        records=lambda: [Record(number) for number in range(SIZE)], save=print
    )
    script = re.sub(r"(\w+)(\.pop\(0|\.insert\(0)", r"shifted(\1)\2", script)
    with contextlib.redirect_stdout(io.StringIO()) as output:
        sys.settrace(trace)
        exec(compile(script, "script", "exec"), {"shifted": shifted})
        sys.settrace(None)
    return output.getvalue(), work


def find_fault(parts, before, after, entry):
    if (entry.verdict != KEPT) != can_be_faster(*parts):
        return f"was told to {entry.verdict}"
    if entry.verdict == KEPT:
        return None if before == after else "was kept, but edited"

    (output, work), (new_output, new_work) = run(before), run(after)
    if output != new_output:
        return "changed its results"
    if new_work * (1 if "still slow" in entry.details else GAIN) >= work:
        return f"went from {work:,} steps to {new_work:,}"


def check_real_size():
    before = """dois = [f"10.1/{number}" for number in range(8000)]
ids = []
for doi in dois:
    ids = ids + [doi]
for doi in dois[::4]:
    ids.index(doi)
"""
    [entry], edited = take_advice({"script.py": before})
    old, new = (
        min(timeit.repeat(script, timer=time.process_time, number=1, repeat=5))
        for script in [before, edited["script.py"]]
    )
    assert entry.verdict != KEPT

    # The edits save a third of the time, which a busy machine could hide.
    assert new < 2 * old, f"8,000 identifiers took {old:.2f} s, and {new:.2f} s after the edits"


def main():
    check_real_size()
    all_parts = [
        *itertools.product(LOADS, BESIDE + INSIDE + AT_FRONT, [BY_NAME, BY_HELPER], ENDINGS),
        *itertools.product([CHECKED_LOAD], BESIDE, [BY_NAME], ENDINGS),
    ]
    cases = {f"script_{number}.py": parts for number, parts in enumerate(all_parts)}
    scripts = {name: make_script(*parts) for name, parts in cases.items()}
    entries, edited = take_advice(scripts)
    by_file = {entry.file: entry for entry in entries}
    faults = [
        f"This script {fault}.\n\n{scripts[name]}\n{edited[name]}"
        for name, parts in cases.items()
        if (fault := find_fault(parts, scripts[name], edited[name], by_file[name]))
    ]
    if faults:
        sys.exit(f"{len(faults)} of {len(cases)} scripts are wrong. {faults[0]}")
    print(f"Of {len(cases)} scripts, {sum(e.verdict != KEPT for e in entries)} do less work.")


main()
