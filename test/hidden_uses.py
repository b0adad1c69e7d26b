#!/usr/bin/env python3
"""Reaches a module's list in ways that don't name its variable, and uses it as only a list can be.

However it's reached, the program has to give the same results once it's patched.
"""
from programs import STORE, check

# Each has USE run on the list in store.py, from another script or from store.py itself.
FROM_OUTSIDE = [
    "exec(open('store.py').read())\nUSE(ids)",
    "found = {}\nexec(compile(open('store.py').read(), 'store', 'exec'), found)\nUSE(found['ids'])",
    "exec('import store; USE(store.ids)')",
    "import runpy\nUSE(runpy.run_path('store.py')['ids'])",
    "from runpy import run_module as load\nUSE(load('store')['ids'])",
    "import importlib.util as util\nspec = util.spec_from_file_location('m', 'store.py')\n"
    "m = util.module_from_spec(spec)\nspec.loader.exec_module(m)\nUSE(m.ids)",
    "from importlib.machinery import SourceFileLoader\n"
    "USE(SourceFileLoader('m', 'store.py').load_module().ids)",
    "import importlib\nUSE(importlib.import_module('store').ids)",
    "USE(__import__('store').ids)",
    "import pkgutil\nUSE(pkgutil.resolve_name('store:ids'))",
    "from pydoc import locate\nUSE(locate('store.ids'))",
    "import timeit\ntimeit.timeit('USE(ids)', 'from store import ids', number=1)",
]
FROM_INSIDE = [
    "USE(globals()['ids'])",
    "import __main__\nUSE(__main__.ids)",
    "import sys as system\nUSE(system.modules[__name__].ids)",
    "from sys import modules as loaded\nUSE(loaded[__name__].ids)",
    "import inspect\nUSE(inspect.getmodule(lambda: 0).ids)",
    "import inspect\nUSE(inspect.currentframe().f_globals['ids'])",
    "import builtins\nbuiltins.eval('USE(ids)')",
    "import cProfile\ncProfile.run('USE(ids)', 'times')",
    "from profile import run\nrun('USE(ids)', 'times')",
    "from timeit import Timer\nTimer('USE(ids)', 'from __main__ import ids').timeit(1)",
    "import doctest\ndef example():\n    '>>> USE(ids)'\ndoctest.testmod()",
]
USES = ["print", "(lambda found: print(found[0]))"]


def programs():
    for use in USES:
        for route in FROM_OUTSIDE:
            yield {"main.py": route.replace("USE", use), "store.py": STORE}
        for route in FROM_INSIDE:
            yield {"store.py": STORE + route.replace("USE", use)}

        # A class reads the global before it has a variable of its own.
        for statement in ["ids = ids", "ids += [5]", "ids *= 2"]:
            yield {"store.py": f"{STORE}class C:\n    {statement}\n{use}(C.ids)"}

        # Importing from a submodule gives its package a variable of that name.
        for statement in ["from .store import a", "from pkg.store import a"]:
            package = f"{statement}\n{use}(store.ids)"
            yield {"main.py": "from pkg import a", "pkg/__init__.py": package, "pkg/store.py": STORE}


check(programs())

# These only look like those routes.
HARMLESS = [
    "from timeit import default_timer\ndefault_timer()",
    "import cProfile\nwith cProfile.Profile(): pass",
    "from itertools import repeat\nfrom subprocess import run",
]
check(({"store.py": STORE + code} for code in HARMLESS), must_be_edited=True)
