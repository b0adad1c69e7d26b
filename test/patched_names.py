#!/usr/bin/env python3
"""Has unseen code replace or read a list, a helper or a method, by text that spells its name.

However the text gets there, the program has to give the same results once it's patched.
"""
import itertools

from programs import UNSEEN, check

UNSEEN_CODE = """
import pkgutil
from unittest import mock
def setattr(target, value): mock.patch(target, value).start()
def show(settings): print(pkgutil.resolve_name(settings["source"]))
"""

# The first would become a set, and the second would get an index beside it.
ENDINGS = ["", "print(IDS)"]
ADD = "if a not in IDS: IDS.append(a); print(a)"
SCRIPT = f"""
def load(): return [1]
def note(found): pass
class Store:
    shared = [1]
    limit = 0
    def __init__(self): self.own = [1]
    def load(self): return [1]
    def note(self, found): pass
store = Store()
ids = [1]
def run():
    START
    for a in 1, 2, 3, 4, 2:
        STEP
        {ADD}
    ENDING
"""

# The name that's patched, its new value, the list that's scanned, and the rest of `run`.
GROW = "lambda *found: found[-1].append(4)"
TARGETS = [
    ("ids", "[2]", "ids", "pass", "pass"),
    ("Store.shared", "[2]", "store.shared", "pass", "pass"),
    ("store.own", "[2]", "store.own", "pass", "pass"),
    ("load", "lambda: fake", "xs", "xs = load(); ys = load()", "ys.append(4)"),
    ("Store.load", "lambda _: fake", "xs", "xs = store.load(); ys = store.load()", "ys.append(4)"),
    ("note", GROW, "xs", "xs = [1]", "note(xs)"),
    ("Store.note", GROW, "xs", "xs = [1]", "store.note(xs)"),
    ("store.note", GROW, "xs", "xs = [1]", "store.note(xs)"),
]
ROUTES = [
    "mock.patch('cleanup.NAME', VALUE).start()",
    "mock.patch(target='cleanup.NAME', new=VALUE).start()",
    "unseen.setattr('cleanup.' 'NAME', VALUE)",
    "TARGET = 'cleanup.NAME'\nunseen.setattr(TARGET, VALUE)",
    "def swap(value, name): unseen.setattr(name, value)\nswap(VALUE, 'cleanup.NAME')",
    "for name in ['cleanup.NAME']: unseen.setattr(name, VALUE)",
    "unseen.setattr('__main__.cleanup.NAME', VALUE)",
    "run = mock.patch('cleanup.NAME', VALUE)(run)",
]
TEST = """from unittest import mock
import cleanup, unseen
from cleanup import run
fake = [2]
ROUTE
run()
"""


def program(target, route, ending, folder=""):
    name, value, scanned, start, step = target
    script = SCRIPT.replace("START", start).replace("STEP", step).replace("ENDING", ending or "pass")
    test = TEST.replace("ROUTE", route).replace("NAME", name).replace("VALUE", value)
    if folder:
        test = test.replace("import cleanup,", f"from {folder} import cleanup; import")
        test = test.replace("from cleanup", f"from {folder}.cleanup")
        test = test.replace("'cleanup.", f"'{folder}.cleanup.")
    return {
        "test.py": test,
        f"./{folder}/cleanup.py": script.replace("IDS", scanned),
        f"{UNSEEN}/unseen.py": UNSEEN_CODE,
    }


check(itertools.starmap(program, itertools.product(TARGETS, ROUTES, ENDINGS)))
check(program(target, ROUTES[0], ending, "jobs") for target in TARGETS for ending in ENDINGS)

OTHER_ROUTES = [
    "unseen.show({'source': 'cleanup:NAME'})",
    "mock.patch.multiple('cleanup', NAME=VALUE).start()",
    "from cleanup import ids\nimport logging.config as config\n"
    "print(config.BaseConfigurator({}).convert('ext://__main__.NAME'))",
    "from cleanup import ids\nimport doctest\ndef example():\n    '>>> ids\\n[1]'\n"
    "for case in doctest.DocTestSuite(__name__): case.debug()",
]
BY_OBJECT = [
    (TARGETS[3], "mock.patch.object(cleanup, 'load', VALUE).start()"),
    (TARGETS[6], "mock.patch.object(cleanup.Store, 'note', VALUE).start()"),
]
check(program(TARGETS[0], route, "") for route in OTHER_ROUTES)
check(program(target, route, ending) for target, route in BY_OBJECT for ending in ENDINGS)

# This text names something else, or only goes to code that's seen.
HARMLESS = [
    "mock.patch('cleanup.load', VALUE).start()",
    "mock.patch('unseen.NAME', VALUE, create=True).start()",
    "str(mock.Mock(name='old_cleanup.NAME', spec=['cleanup', 'NAME', 'see cleanup.NAME']))",
    "'cleanup.NAME'",
    "def first(found: list['cleanup.NAME']): raise KeyError('cleanup.NAME')",
    "print('cleanup.NAME', __name__ == 'cleanup.NAME')",
    "label = 'cleanup.NAME'\nprint(label, f'{label}!')",
    "def log(label, other): print(label); unseen.mock.Mock(other)\nlog('cleanup.NAME', [])",
]
check((program(TARGETS[0], route, "") for route in HARMLESS), must_be_edited=True)
check([program(TARGETS[1], "mock.patch('cleanup.Store.limit', 1).start()", "")], must_be_edited=True)
