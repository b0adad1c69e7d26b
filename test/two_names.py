#!/usr/bin/env python3
"""Gives the adviser one script by two names, through a link or by two paths.

The patch has to fit, and the program has to give the same results once it's patched.
"""
import itertools

from programs import STORE, Link, check

MAIN = "from store import ids\nprint(ids)\n"


def linked():
    # The link comes before or after its script, in the same folder or in another.
    for real in ["jobs/a.py", "jobs/z.py", "a/store.py", "z/store.py"]:
        yield {"jobs/main.py": MAIN, "jobs/store.py": Link(f"../{real}"), real: STORE}
    for real in ["a.py", "z.py"]:
        yield {"main.py": Link(real), real: MAIN, "store.py": STORE}


def shared():
    """Two projects share a script, which imports each one's own store."""
    for first, (real, other) in itertools.product("az", ["az", "za"]):
        files = {f"{first}/main.py": "import show", "a/store.py": STORE, "z/store.py": STORE}
        yield files | {f"{real}/show.py": MAIN, f"{other}/show.py": Link(f"../{real}/show.py")}


check(linked(), must_be_edited=True)
for files in linked():
    check([files], paths=list(files), must_be_edited=True)
check(shared())
project = {"jobs/main.py": MAIN, "jobs/store.py": STORE, "current": Link("jobs")}
for again in ["jobs/../jobs/store.py", "jobs/../jobs", "current/store.py", "current"]:
    check([project], paths=["jobs", again], must_be_edited=True)
