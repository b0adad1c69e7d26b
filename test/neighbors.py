#!/usr/bin/env python3
"""Has a script import the helper beside it, while other code takes their folder for a package.

The script has to keep its advice, unless it may be run so that Python takes another helper. Either
way it has to give the same results once it's patched.
"""
import itertools

from programs import UNSEEN, check

HELPER = "def is_bad(a, ids):\n    return a in ids\n"
RIVAL = "def is_bad(a, ids):\n    return a == ids[0]\n"
CLEAN = "ids = [3, 1]\nfor a in range(5): print(util.is_bad(a, ids))\n"
IMPORTS = [
    "import util\n" + CLEAN,
    "from util import is_bad\n" + CLEAN.replace("util.", ""),
    "def main():\n    from util import is_bad as f\n    ids = [3, 1]\n"
    "    for a in range(5): print(f(a, ids))\nmain()\n",
]

# None of these imports scripts/clean.py as part of a package.
BYSTANDERS = [
    {"tests/test_util.py": "from scripts.util import is_bad"},
    {"tests/test_util.py": "from scripts import util", "scripts/__init__.py": ""},
    {"tests/test_util.py": "import scripts.util as util"},
    {"scripts/other.py": "from .util import is_bad"},
    {"scripts/other.py": "from . import util", "scripts/__init__.py": ""},
    {"tests/test.py": "from scripts import other\nfrom store.clean import a", "scripts/other.py": ""},
    {"tests/test.py": "from old.scripts import clean", "old/scripts/clean.py": ""},
]

# Each of these does, so that `util` is the module that's installed.
IMPORTERS = [
    {"main.py": "import scripts.clean"},
    {"main.py": "import scripts.clean as clean"},
    {"main.py": "from scripts import clean"},
    {"main.py": "from scripts.clean import __name__"},
    {"main.py": "from scripts import *", "scripts/__init__.py": "__all__ = ['cl' + 'ean']"},
    {"main.py": "import scripts", "scripts/__init__.py": "from . import clean"},
    {"main.py": "import scripts.other", "scripts/other.py": "from .clean import __name__"},
    {"main.py": "import scripts.sub.other", "scripts/sub/other.py": "from .. import clean"},
    {"main.py": "from importlib import import_module\nimport_module('scripts.clean')"},
]
PATH_CHANGES = [
    "import sys\nsys.path.insert(0, 'UNSEEN')",
    "from sys import path\npath.insert(0, 'UNSEEN')",
    "from sys import *\npath.insert(0, 'UNSEEN')",
]


def with_rival():
    shared = {"scripts/util.py": HELPER, f"{UNSEEN}/util.py": RIVAL} | BYSTANDERS[0]
    for clean in IMPORTS:
        for importer in IMPORTERS:
            yield importer | {"scripts/clean.py": clean} | shared
        yield {"main.py": "import scripts.util", "scripts/__init__.py": clean} | shared
        for change in PATH_CHANGES:
            settings = {"scripts/settings.py": change.replace("UNSEEN", UNSEEN)}
            yield {"scripts/clean.py": f"import settings\n{clean}"} | settings | shared


check(
    (
        {"scripts/clean.py": clean, "scripts/util.py": HELPER} | bystander
        for clean, bystander in itertools.product(IMPORTS, BYSTANDERS)
    ),
    must_be_edited=True,
)
check(with_rival())
