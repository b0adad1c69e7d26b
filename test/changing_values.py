#!/usr/bin/env python3
"""Has unseen code change a value between a test and an append of it, or during a search for it.

The program has to give the same results once it's patched.
"""
import itertools

from programs import UNSEEN, check
from steps import indent

# How a box is made, a value in it, and what holds that value.
VALUES = [
    ("{'doi': 'a'}", "box['doi']", "box"),
    ("['a']", "box[0]", "box"),
    ("unseen.Row(doi='a')", "box.get('doi').lower()", "box"),
    ("unseen.Row(doi='a')", "box.doi", "box"),
    ("unseen.Row(row=unseen.Row(doi='a'))", "box.row.doi", "box.row"),
    ("unseen.Row(row=unseen.Row(doi='a'))", "box['row']['doi']", "box['row']"),
]

# Each has unseen code change the value in the HOLDER from 'a' to 'b'.
CHANGES = [
    "unseen.mend(HOLDER)",
    "unseen.mend(row=HOLDER)",
    "other = HOLDER; unseen.mend(other)",
    "helper(HOLDER)",
    "closure()",
]
ROW_CHANGES = ["HOLDER.mend()", "next(HOLDER)"]
HARMLESS = ["print(HOLDER, len(HOLDER))", "kept.append(HOLDER)", "unseen.show(VALUE)"]
LIBRARY = """def mend(row): row[0 if type(row) is list else 'doi'] = 'b'
class Row(dict):
    __getattr__, mend, __next__ = dict.get, mend, mend
show = print
"""

# The list's items, and a use of it.
USES = [
    ("['b']", "if VALUE not in xs:\n    CHANGE\n    xs.append(VALUE)\nprint(len(xs))"),
    ("['b']", "if VALUE in xs: continue\nCHANGE\nxs.append(VALUE)\nprint(*xs)"),
    ("['a']", "if VALUE in xs:\n    CHANGE\n    try: xs.remove(VALUE)\n    except ValueError: pass"),
    ("['a', 'b']", "for a in xs:\n    if a == VALUE:\n        print(a)\n        CHANGE"),
    (
        "['a', 'b']",
        "for a in xs:\n    if a != VALUE: continue\n    print(a)\n    CHANGE\n"
        "    if a == 'a': continue\n    break",
    ),
]

# These are done with the value before it changes.
FIRST_MATCHES = [
    ("['a', 'b']", "for a in xs:\n    if a == VALUE:\n        CHANGE\n        break"),
    ("['a', 'b']", "for a in xs:\n    if a != VALUE: continue\n    CHANGE\n    break"),
]


def programs(uses, changes):
    for (items, use), (box, value, holder), change in itertools.product(uses, VALUES, changes):
        if change in ROW_CHANGES and "Row" not in box:
            continue
        helpers = {
            "helper(HOLDER)": "def helper(given): unseen.mend(given)",
            "closure()": "def closure(): unseen.mend(HOLDER)",
        }
        source = f"""import unseen
{helpers.get(change, "")}
box, kept = {box}, []
xs = {items}
for _ in 'ab':
{indent(use.replace("CHANGE", change))}
"""
        main = source.replace("HOLDER", holder).replace("VALUE", value)
        yield {"main.py": main, f"{UNSEEN}/unseen.py": LIBRARY}


check(programs(USES, CHANGES + ROW_CHANGES))
check(programs(USES, HARMLESS), must_be_edited=True)
check(programs(FIRST_MATCHES, CHANGES + ROW_CHANGES), must_be_edited=True)
