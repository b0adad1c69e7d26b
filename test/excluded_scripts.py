#!/usr/bin/env python3
"""Makes random programs that share a list with an excluded script, and takes $PROGRAM's advice.

The patch has to leave that script alone, and the program has to give the same results. A list that
it doesn't edit anyway has to keep its usual advice. To search further, pass the first seed and the
number of programs.
"""
import collections
import random
import re
import sys
import types

import advising
from steps import THEMES, TRAPS, indent, run

CREATIONS = ["[]", "[]", "list()", "[DATA[1], DATA[1]]"]
ENDINGS = ["pass", "pass", "pass", "unseen.show(xs)", "print(xs)"]

Program = collections.namedtuple("Program", "seed own theirs makers")


def make_program(seed):
    rng = random.Random(seed)
    steps = [rng.choice(group) for group in rng.choice(THEMES)]
    if rng.random() < 0.3:
        steps.append(rng.choice(TRAPS))
    rng.shuffle(steps)

    helpers, body = {}, []
    for number, step in enumerate(steps):
        if rng.random() < 0.6:
            body.append(step.replace("XS", "xs"))
            continue
        annotation = rng.choice(["", "", ": list"])
        loop = "for _ in [0]:\n" + indent(step.replace("XS", "ys"))
        helpers[f"step_{number}"] = f"(a, k, DATA, ys{annotation}):\n{indent(loop)}"
        body.append(f"step_{number}(a, k, DATA, xs)")

    makers = rng.choice(["own", "own", "own", "theirs", "both"])
    creation = rng.choice(CREATIONS)
    if makers != "own":
        helpers["load"] = f"(DATA):\n    return {creation}"
        creation = "load(DATA)" if makers == "theirs" else f"load(DATA) or {creation}"

    picks = [(rng.randrange(8), rng.randrange(5)) for _ in range(20)]
    own = [
        "import unseen",
        *(f"from lib.theirs_{seed} import {name}" for name in helpers),
        f"DATA = tuple(unseen.records({[rng.randrange(4) for _ in range(8)]}))",
        f"xs = {creation}",
        f"for at, k in {picks}:",
        *map(indent, ["a = DATA[at]", *body, "unseen.tick()"]),
        rng.choice(ENDINGS),
    ]
    theirs = ["import unseen", *(f"def {name}{rest}" for name, rest in helpers.items())]
    return Program(seed, "\n".join([*own, ""]), "\n".join([*theirs, ""]), makers)


def names_of(program):
    return f"own_{program.seed}.py", f"lib/theirs_{program.seed}.py"


def results(program, own):
    name = f"lib.theirs_{program.seed}"
    sys.modules[name] = types.ModuleType(name)
    return run(f"import sys\nexec({program.theirs!r}, vars(sys.modules[{name!r}]))\n{own}")


def take_advice(programs, options):
    """Returns the entries for each program's list, by its seed, and the files once they're patched."""
    files = {}
    for each in programs:
        files |= zip(names_of(each), [each.own, each.theirs])
    entries, edited = advising.take_advice(files, options)
    by_seed = collections.defaultdict(list)
    for entry in entries:
        by_seed[int(re.search(r"\d+", entry.file)[0])].append(entry)
    return by_seed, edited


def find_fault(program, usual, usual_files, entries, files):
    own, theirs = names_of(program)
    if files[theirs] != program.theirs:
        return "had its excluded script edited"
    if results(program, files[own]) != results(program, program.own):
        return "changed its results"
    if any(each.file != own for each in entries):
        return "had an excluded script's list reported"
    if files[own] != program.own and all(each.verdict == advising.KEPT for each in entries):
        return "got edits that weren't reported"

    is_traced = len(usual) == 1 and program.makers != "theirs"
    if is_traced and [each.name for each in entries] != ["xs"]:
        return "had its list left out"
    if is_traced and usual_files[theirs] == program.theirs:
        if (entries[0].details, files[own]) != (usual[0].details, usual_files[own]):
            return "lost its usual advice"


def check(programs):
    """Returns how often each verdict took the place of one that would edit an excluded script."""
    usual, usual_files = take_advice(programs, [])
    entries, files = take_advice(programs, ["--exclude", "lib"])
    counts = collections.Counter()
    for each in programs:
        own, theirs = names_of(each)
        if fault := find_fault(each, usual[each.seed], usual_files, entries[each.seed], files):
            sys.exit(f"Program {each.seed} {fault}.\n\n{each.theirs}\n{each.own}\n{files[own]}")
        if usual_files[theirs] != each.theirs:
            counts.update(entry.verdict for entry in entries[each.seed])
    return counts


def main():
    first, count = map(int, sys.argv[1:] or [0, 2000])

    # One script that assigns a key would cost all that are given with it their lookups.
    batches = collections.defaultdict(list)
    for each in map(make_program, range(first, first + count)):
        batches[".key = " in each.own + each.theirs].append(each)

    counts = sum(map(check, batches.values()), collections.Counter())
    print(counts)
    for verdict in [advising.KEPT, advising.INDEXED_LIST, advising.COUNTED_LIST]:
        assert counts[verdict] >= count // 200, f"too few lists were told to {verdict} instead"


main()
