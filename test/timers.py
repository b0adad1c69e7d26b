#!/usr/bin/env python3
"""Gives each of timeit's entry points a function or text to run, in each place and by each route.

With only functions, a script has to keep its advice. Text prints another script's list, and either
way the program has to give the same results once it's patched.
"""
import itertools

from programs import STORE, check

HELPERS = "def job(): pass\ndef other(): pass\n"
TEXT = "'from store import ids; print(ids)'"

# Each gives ARGUMENTS to timeit.
TIMERS = [
    "import timeit\ntimeit.timeit(ARGUMENTS, number=1)",
    "import timeit as t\nt.repeat(ARGUMENTS, number=1)",
    "from timeit import timeit\ntimeit(job, number=1)\ntimeit(ARGUMENTS, number=1)",
    "from timeit import Timer as T\nT(ARGUMENTS).timeit(1)",
    "from bench import timeit\ntimeit(ARGUMENTS, number=1)",
]
PLACES = ["CODE", "stmt=CODE", "job, CODE", "job, setup=CODE", "setup=CODE, stmt=job"]

# Each is some code to run first, and what's then given.
FUNCTIONS = [
    ("", "job"),
    ("", "lambda: job()"),
    ("f = lambda: 0", "f"),
    ("f = job\nf = other", "f"),
    ("for f in job, other: pass", "f"),
    ("", "job if other else other"),
    ("import bench", "bench.step"),
    ("from bench import step", "step"),
]
TEXTS = [
    ("", TEXT),
    ("", f"f{TEXT}"),
    (f"f = {TEXT}", "f"),
    (f"def f(): pass\nf = {TEXT}", "f"),
    (f"for f in job, {TEXT}: pass", "f"),
    (f"for f, g in [({TEXT}, job)]: pass", "f"),
    ("", f"job if not other else {TEXT}"),
    (f"def f(): return {TEXT}", "f()"),
    (f"def text(f): return {TEXT}\n@text\ndef f(): pass", "f"),
    (f"def f(): pass\nglobals()['f'] = {TEXT}", "f"),
    ("def text(): pass\nfrom texts import *", "text"),
    (f"import bench\nbench.step = {TEXT}", "bench.step"),
    (f"class C:\n    def f(): pass\n    f = {TEXT}", "C.f"),
]

# These get text to timeit, though no call of it shows that.
HIDDEN = [
    f"import timeit\ntimeit.timeit(*[{TEXT}], number=1)",
    f"import timeit\ntimeit.timeit(job, *[{TEXT}], number=1)",
    f"import timeit\ntimeit.timeit(job, **dict(setup={TEXT}, number=1))",
    f"import timeit\nrun = timeit.timeit\nrun({TEXT}, number=1)",
    f"from timeit import Timer\nclass T(Timer): pass\nT({TEXT}).timeit(1)",
    f"from timeit import timeit\ndef time(job): timeit(job, number=1)\ntime({TEXT})",
    f"from timeit import timeit\nglobals()['timeit']({TEXT}, number=1)",
    f"from bench import *\ntimeit({TEXT}, number=1)",
    f"import bench\ngetattr(bench, 'timeit')({TEXT}, number=1)",
]


def program(code):
    bench = "from timeit import timeit\ndef step(): pass\n"
    files = {"main.py": f"{HELPERS}{code}\n", "store.py": STORE, "texts.py": f"text = {TEXT}\n"}
    return files | ({"bench.py": bench} if "bench" in code else {})


def programs(values):
    for timer, place, (before, value) in itertools.product(TIMERS, PLACES, values):
        yield program(f"{before}\n{timer}".replace("ARGUMENTS", place.replace("CODE", value)))


check(programs(FUNCTIONS), must_be_edited=True)
check([*programs(TEXTS), *map(program, HIDDEN)])
