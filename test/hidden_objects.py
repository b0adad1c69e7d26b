#!/usr/bin/env python3
"""Lets unseen code or reflection reach an object in each way, and has it print the attributes.

They have to be the same, with the same types, once the program is patched.
"""
import itertools

from programs import UNSEEN, check

UNSEEN_CODE = """
def look(value):
    print({name: type(getattr(value, name)) for name in dir(value) if name.startswith("ids")})
    return value
def wrap(method): return lambda self: look(self)
def method(self): look(self)
def hook(cls): cls.show = method; return cls
def make(cls): look(cls())
def call(bound): look(bound.__self__)
class Base:
    def show(self): look(self)
class Meta(type):
    def __call__(cls): return look(super().__call__())
class Box: pass
"""

# The first would become a set, and the second would get an index beside it.
ENDINGS = ["", "print(index.ids)"]
SCRIPT = """import copy, functools, operator, pickle, unseen
from unseen import look
HEADING:
    def __init__(self): self.ids = []
    def add(self, a):
        if a not in self.ids: self.ids.append(a)
    MEMBER
index = Index()
for a in 3, 1, 3: index.add(a)
USE
"""
USES = [
    "look(index)",
    "look(value=index)",
    "look(*[index])",
    "look({1: index}[1])",
    "look(next(iter({index})))",
    "look(next(each for each in [0] for each in (index,)))",
    "look((lambda: index)())",
    "box = unseen.Box(); box.held = index; look(box.held)",
    "class Holder: pass\nholder = Holder(); holder.held = index; look(vars(holder)['held'])",
    "class Holder: held = index\nlook(getattr(Holder(), 'held'))",
    "def each(): yield index\nlook(*each())",
    "def pair(): return index, 1\nlook(pair()[0])",
    "def first(*values): look(values[0])\nfirst(index)",
    "@functools.cache\ndef same(value): return value\nlook(same(index))",
    "try: raise ValueError(index)\nexcept ValueError as error: look(error.args[0])",
    "match index:\n    case found: look(found)",
    "match index:\n    case Index(ids=found): print(found)",
    "unseen.make(Index)",
    "unseen.make(type(index))",
    "unseen.make(index.__class__)",
    "unseen.call(index.add)",
    "add = index.add\nunseen.call(add)",
    "class Sub(Index, unseen.Base): pass\nSub().show()",
    "class Sub(Index): pass\nlook(Sub())",
    "Index.show = unseen.method\nindex.show()",
    "print(vars(index), index.__dict__)",
    "print(getattr(index, 'ids'), hasattr(index, 'ids_index'))",
    "print(operator.attrgetter('ids')(index))",
    "print('{0.ids}'.format(index))",
    "print(pickle.dumps(index), index.__reduce_ex__(2)[2])",
    "look(copy.copy(index))",
    "look(globals()['index'])",
    "look(eval('index'))",
]

# A class's heading and another member, and the use that goes with them.
PLAIN = "class Index"
CLASSES = [
    ("class Index(unseen.Base)", "pass", "index.show()"),
    ("class Index(metaclass=unseen.Meta)", "pass", ""),
    ("@unseen.hook\nclass Index", "pass", "index.show()"),
    (PLAIN, "def __setattr__(self, name, value): print(name, value); super().__setattr__(name, value)", ""),
    (PLAIN, "def __getattr__(self, name): print(self.__dict__)", "index.show"),
    (PLAIN, "@unseen.wrap\n    def show(self): pass", "index.show()"),
    (PLAIN, "show = unseen.method", "index.show()"),
    (PLAIN, "show = lambda self: look(self)", "show = index.show; show()"),
    (PLAIN, "shown = property(look)", "index.shown"),
    (PLAIN, "__neg__ = unseen.method", "-index"),
    (PLAIN, "def show(*values): look(*values)", "index.show()"),
    (PLAIN, "def show(self): look(locals()['self'])", "index.show()"),
    (PLAIN, "def show(self): look(super().__self__)", "index.show()"),
    (PLAIN, "@classmethod\n    def show(cls): unseen.make(cls)", "index.show()"),
    (PLAIN, "@property\n    def same(self): return self", "look(index.same)"),
    (PLAIN, "def __getitem__(self, _): return self", "look(index[0])"),
    (PLAIN, "def __iter__(self): yield self", "look(*index)"),
    (PLAIN, "def __add__(self, other): look(other)", "Index() + index"),
    (PLAIN, "def __call__(self): return self", "look(index())"),
    (PLAIN, "def __enter__(self): return self\n    def __exit__(self, *_): pass", "with index as it: look(it)"),
]

# These leave the object in sight.
HARMLESS = [
    (PLAIN, "def __repr__(self): return 'index'", "print(index, f'{index}', '%s' % index)"),
    (PLAIN, "def __len__(self): return len(self.ids)", "print(len(index), not index)"),
    (PLAIN, "def __contains__(self, a): return a in self.ids", "print(3 in index)"),
    (PLAIN, "def __eq__(self, other): return 3 in other.ids", "print(index == Index())"),
    (PLAIN, "def __ior__(self, a): self.add(a); return self", "index |= 5"),
    (PLAIN, "def __enter__(self): return self\n    def __exit__(self, *_): pass", "with index as it: it.add(2)"),
    (PLAIN, "pass", "print(isinstance(index, Index), type(index).__name__, list(map(index.add, [4])))"),
]


def programs(parts):
    for (heading, member, use), ending in itertools.product(parts, ENDINGS):
        source = SCRIPT.replace("HEADING", heading).replace("MEMBER", member).replace("USE", use)
        yield {"main.py": source + ending, f"{UNSEEN}/unseen.py": UNSEEN_CODE}


check(programs([(PLAIN, "pass", use) for use in USES] + CLASSES))
check(programs(HARMLESS), must_be_edited=True)
