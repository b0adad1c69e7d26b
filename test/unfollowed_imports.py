#!/usr/bin/env python3
"""Imports a helper that scans a list in each way that Python can, and gives the scripts by each
kind of path.

Either the scan is found, or the import is named on standard error, and never both.
"""
import itertools
import os
import re
import subprocess
import sys

from faults import check_all
from programs import folder_of, listing_of

HELPER = "def is_bad(a, ids):\n    return a in ids\n"
MAIN = "'Cleans up.'\nIMPORT\nids = list(range(3))\nfor a in range(5): print(CALL(a, ids))\n"

# A file for the helper, and the modules by which proj/jobs/main.py can import it.
HOMES = {
    "proj/jobs/util.py": ["util", ".util", "jobs.util", "..jobs.util", "proj.jobs.util"],
    "proj/util.py": ["util", "..util", "proj.util"],
    "proj/lib/util.py": ["lib.util", "..lib.util", "proj.lib.util"],
    "proj/lib/__init__.py": ["lib", "..lib", "proj.lib"],
    "proj/jobs/__init__.py": [".", "jobs", "proj.jobs"],
}
RIVALS = [{}, {"proj/old/util.py": "", "proj/old/lib.py": ""}]

# The current folder, and the paths that are given from there.
COMMANDS = [
    (".", ["proj"]),
    (".", ["TOP/proj/jobs/main.py", "proj"]),
    ("proj", ["."]),
    ("proj/jobs", [".", ".."]),
]

# These name no given script, though each has a script's name in it.
STRANGERS = [
    "from store import util",
    "from store.util import is_bad",
    "import store.util",
    "from .missing import util",
    "from ..util import is_bad",
    "import jobs",
    "import utility",
    "__import__('store.util')",
]


def imports_of(module):
    """Yields the code that imports the helper, and the code that then names it."""
    yield f"from {module} import is_bad", "is_bad"
    yield f"from {module} import (\n    is_bad as f,\n    is_bad as g,\n); f = g = f", "f"
    yield f"from {module} import *", "is_bad"
    yield f"from importlib import import_module; m = import_module('{module}', __package__)", "m.is_bad"
    if not module.startswith("."):
        yield f"import os, {module}", f"{module}.is_bad"
        yield f"import {module} as m", "m.is_bad"
    if module != "." and (parts := re.fullmatch(r"(\.+|.*(?=\.))\.?(\w+)", module)):
        yield f"from {parts[1]} import {parts[2]} as m", "m.is_bad"


def advise(top, folder, paths):
    command = [os.environ["PROGRAM"], *(each.replace("TOP", top) for each in paths)]
    return subprocess.run(command, cwd=f"{top}/{folder}", capture_output=True, text=True, check=True)


def find_fault(files):
    is_stranger = files["proj/jobs/main.py"] in STRANGERS
    with folder_of(files) as top:
        if not is_stranger:
            env = os.environ | {"PYTHONPATH": "proj/jobs:proj"}
            python = [sys.executable, "-B", "-S", "-m", "proj.jobs.main"]
            subprocess.run(python, cwd=top, env=env, capture_output=True, check=True)
        for command in COMMANDS:
            result = advise(top, *command)
            is_missed = not is_stranger and "scanned for an item" not in result.stdout
            warning = r"adviser: \S*main\.py:2: the import of \S+ wasn't followed\n"
            if not re.fullmatch(warning if is_missed else "", result.stderr):
                return f"was given as {command}, and got:\n{result.stdout}{result.stderr}"


def programs():
    for (home, modules), rivals in itertools.product(HOMES.items(), RIVALS):
        for code, call in itertools.chain(*map(imports_of, modules)):
            main = MAIN.replace("IMPORT", code).replace("CALL", call)
            yield {"proj/jobs/main.py": main, home: HELPER} | rivals
    for code in STRANGERS:
        yield {"proj/jobs/main.py": code, "proj/jobs/util.py": HELPER}


count = check_all(programs(), find_fault, "programs", listing_of)
print(f"In {count} programs, each import was followed or named.")
