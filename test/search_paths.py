#!/usr/bin/env python3
"""Puts modules of one name in several folders, and lets Python decide which a script imports.

Whichever that is, the script has to give the same results once it's patched.
"""
import itertools

from programs import STORE, check

FOLDERS = [".", "jobs", "shared"]
SETUPS = [
    "import sys\nsys.path.insert(0, 'FOLDER')",
    "import sys as system\nsystem.path.append('FOLDER')",
    "from sys import path\npath[:0] = ['FOLDER']",
    "import settings",
]


def program(setup, on_path, homes):
    files = {"jobs/main.py": f"{setup}\nfrom store import ids\nprint(ids)\n"}
    if "settings" in setup:
        files["jobs/settings.py"] = SETUPS[0]
    files = {name: source.replace("FOLDER", on_path) for name, source in files.items()}
    return files | {f"{home}/store.py": STORE for home in homes}


def with_rivals():
    for homes in [*itertools.combinations(FOLDERS, 2), FOLDERS]:
        for setup, on_path in itertools.product(SETUPS, homes):
            yield program(setup, on_path, homes)

    # The rival is in the standard library.
    for home in FOLDERS:
        main = f"from json import dumps\n{STORE}print(dumps(ids))"
        yield {"jobs/main.py": main, f"{home}/json.py": "def dumps(ids): return len(ids)"}


check(with_rivals())
check((program(setup, home, [home]) for setup in SETUPS for home in FOLDERS[:2]), must_be_edited=True)
