#!/usr/bin/env python3
"""Changes a list, or what's sought in it, while a loop over it or a test of it is relied on.

The change is made by code that runs meanwhile, in each way that Python lets it. The program has to
give the same results once it's patched.
"""
import itertools

from programs import UNSEEN, check
from steps import indent

# A use of the list xs, and the change that's made once at MEANWHILE.
ADD = "if 'z' not in xs: xs.append('z')"
USES = [
    ("for a in xs:\n    print(a, a in xs)\n    MEANWHILE", ADD),
    ("xs.pop(0)\nfor a in xs:\n    print(a)\n    MEANWHILE", ADD),
    ("for a in xs:\n    if a == 'a':\n        print(a)\n        MEANWHILE", "xs.append('a')"),
    ("for a in xs:\n    if a == k:\n        print(a)\n        MEANWHILE", "k = 'b'"),
    ("if 'z' not in xs:\n    MEANWHILE\n    xs.append('z')\nprint(len(xs))", ADD),
]

# A script that makes the list and has the USE and the CHANGE, and what it does MEANWHILE.
HELPER = "MAKE\ndef change():\n    global k\n    CHANGE\n"
COROUTINE = "MAKE\nasync def use():\nUSE\nfor _ in use().__await__():\n    CHANGE"
SHAPES = [
    (HELPER + "def use():\nUSE\nuse()", "change()"),
    (HELPER + "def use():\nUSE\nuse()", "unseen.call(change)"),
    (HELPER + "def use():\nUSE\nuse()", "import plugin"),
    (HELPER + "def use():\nUSE\nuse()", "from plugin import done"),
    ("MAKE\ndef use():\nUSE\nfor _ in use():\n    CHANGE", "yield"),
    (COROUTINE, "await unseen.pause()"),
    (COROUTINE, "async with unseen.Pauses(): pass"),
    (COROUTINE, "async for _ in unseen.pauses(): pass"),
    (COROUTINE, "[0 async for _ in unseen.pauses()]"),
    (
        "def use(is_inner):\n    global xs, k\n    if is_inner:\n      CHANGE\n      return\n"
        "    MAKE\nUSE\nuse(False)",
        "use(True)",
    ),
]
OTHER_FILES = {
    f"{UNSEEN}/unseen.py": """import types
calls = []
def is_first(): return calls.append(0) or len(calls) == 1
def call(function): function()
@types.coroutine
def pause(*_): yield
async def pauses(): yield await pause()
class Pauses: __aenter__ = __aexit__ = pause
""",
    "plugin.py": "from store import change\ndone = change()",
}


def program(use, change, shape, meanwhile):
    use = indent("for _ in 'ab':\n" + indent(use.replace("MEANWHILE", meanwhile)))
    source = shape.replace("USE", use).replace("MAKE", "xs = ['a', 'b', 'c', 'd']; k = 'a'")
    source = source.replace("CHANGE", f"if unseen.is_first():\n        {change}")
    return {"main.py": "import store", "store.py": f"import unseen\n{source}\n"} | OTHER_FILES


check(program(*use, *shape) for use, shape in itertools.product(USES, SHAPES))
check((program(use, "pass", *SHAPES[0]) for use, _ in USES), must_be_edited=True)
