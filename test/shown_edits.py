#!/usr/bin/env python3
"""Makes the edits of one list at a time just as the report shows them, as a user would by hand.

No line may be shown twice for a list, and the script has to give the same results. If it has only
one list, it has to come out as the patch makes it.
"""
import ast
import itertools
import re
import sys

from advising import take_advice
from running import output_of

# Any two of these go on one line, or on lines that overlap. XS stands for a list.
USES = [
    "print(a in XS)",
    "print(a.upper() in XS, [b for b in XS if b.lower() == a])",
    "print([b for b in XS if b.lower() == a])",
    "print(XS.index('a'))",
    "print(XS.count(a))",
    "XS.append(a)",
    "XS.append(a + str(a in XS))",
    "XS += ['a',\n        a]",
    "XS.extend(\n        ['c', 'a'])",
    "XS.insert(0, a); print(XS.pop(0))",
]
LOOPS = [
    "for a in 'abcb':\n    FIRST; SECOND",
    "for a in 'abcb':\n    if a not in xs: FIRST; SECOND",
    "for a in 'abcb':\n    FIRST\n    SECOND",
]
CREATIONS = [
    "['a']",
    "[] or ['a']",
    "['a',\n  'b'] or ['c',\n  'd']",
    "'''a,c, \nb'''.replace(' \\n', '').split(',')",
]
ENDINGS = ["", "print(xs)\n"]

# Some old lines, or the line that new ones follow, and then the new lines.
CHANGE = re.compile(r"((?:^     [- ](?: .*)?\n)+)((?:^     \+.*\n)+)", re.M)


def scripts():
    for first, second, loop, creation, ending in itertools.product(USES, USES, LOOPS, CREATIONS, ENDINGS):
        for other in ["xs", "ys"] if creation == CREATIONS[0] else ["xs"]:
            body = loop.replace("FIRST", first.replace("XS", "xs"))
            body = body.replace("SECOND", second.replace("XS", other))
            made = f"xs = {creation}" + ("; ys = ['a']" if other == "ys" else "")
            yield f"import sys\n{made}\n{body}\n{ending}"


def unmarked(lines):
    return re.sub(r"^     . ?", "", lines, flags=re.M)


def edit_as_shown(script, details, definitions):
    """Returns the script with one list's edits, or None if they don't fit it."""
    # A line that has been edited is in two parts, so that it can't be found again.
    lines = [[line] for line in script.splitlines(keepends=True)]
    for old, new in CHANGE.findall(details):
        wanted = [[line] for line in unmarked(old).splitlines(keepends=True)]
        at = next((at for at in range(len(lines)) if lines[at : at + len(wanted)] == wanted), None)
        if at is None:
            return None
        kept = unmarked(old) if old.startswith("      ") else ""
        lines[at : at + len(wanted)] = [[kept, unmarked(new)]]
    return "".join(itertools.chain(*lines)).replace("import sys\n", f"import sys\n{definitions}")


def find_fault(script, entry, definitions, patched):
    edited = edit_as_shown(script, entry.details, definitions)
    if edited is None:
        return "don't fit"
    if "ys = " not in script and ast.dump(ast.parse(edited)) != ast.dump(ast.parse(patched)):
        return "aren't those of the patch"
    if output_of(edited) != output_of(script):
        return "change its results"


def main():
    files = {f"script_{at}.py": script for at, script in enumerate(scripts())}
    entries, patched = take_advice(files)
    faults = [
        f"The edits to this script {fault}.\n\n{files[entry.file]}\n{entry.details}"
        for entry in entries
        if (fault := find_fault(files[entry.file], entry, unmarked(entry.definitions), patched[entry.file]))
    ]
    if faults:
        sys.exit(f"{len(faults)} of {len(entries)} lists are wrong. {faults[0]}")
    merged = sum("(edit shown above)" in entry.details for entry in entries)
    assert merged >= len(entries) // 10, "too few lines had several edits"
    print(f"The edits of {len(entries)} lists worked as shown, and {merged} had several on a line.")


main()
