import ./calls { Calls }
import ./names { Names }
import ./samples { parse_files }

// Whether the `in` of the first script may scan the same list many times.
fn repeats_in(files: [(Str, Str)]) -> Bool {
  tree = parse_files(files)
  names = Names(tree)
  calls = Calls(names)
  test_node = tree.nodes.first_where(node => node.kind == :compare and node.text == "In")
    else panic("the sample has a scan")
  not find_repeated(Flow(calls), Set.of([test_node.children[1]])).is_empty()
}

fn repeats(source: Str) -> Bool { repeats_in([("a.py", source)]) }

test "a list that a loop keeps from turn to turn is scanned again" {
  source = each(
    "for a in b:\n  if c: xs = []\n  a in xs",
    "xs = None\nfor a in b:\n  xs = xs or []\n  a in xs",
    "for a in b:\n  a in xs\n  if c: continue\n  xs = []",
    "for a in b:\n  try: xs = a.split()\n  except E: pass\n  a in xs",
    "for a in b:\n  if c: kept = []\n  xs = kept\n  a in xs",
    "xs, ys = [], []\nfor a in b:\n  xs, ys = ys, xs\n  a in xs",
    "xs = []\nfor a in b: xs, c = xs, a in xs",
    "for a in b:\n  xs = a.split()\n  any(c in xs for c in d)",
    "for a in b:\n  xs = a.split()\n  run(lambda c: c in xs)",
    "def has(ys): a in ys\nfor a in b: xs = a.split()\nfor a in b: has(xs)",
  )
  expect repeats(source)
}

test "a list that a helper keeps from call to call is scanned again" {
  source = each(
    "def f(xs=[]): a in xs\nfor a in b: f()",
    "def f(xs):\n  xs = xs or []\n  a in xs\n  return 1, xs\nfor a in b: c, ys = f(xs=ys)",
    "def get():\n  global xs\n  if c: xs = []\n  return xs\nfor a in b: a in get()",
    "def f():\n  def g():\n    nonlocal xs\n    if c: xs = []\n    a in xs\n  xs = None\n  while c: g()",
    "def f(xs=None):\n  xs = xs or []\n  a in xs\n  g(xs)\ndef g(ys): f(ys)\nf()",
    "def f():\n  xs = f() if c else []\n  a in xs\n  return xs\nf()",
    "def f():\n  global xs\n  if c: f()\n  else: xs = []\n  a in xs\nf()",
    "def f():\n  global xs\n  a in xs\n  xs = []\nfor a in b:\n  try: f()\n  except E: pass",
    "def f(): yield a in xs\nfor a in b:\n  xs = []\n  keep(f())",
  )
  expect repeats(source)
}

test "a list counts as scanned again if the source can't settle how long it lasts" {
  source = each(
    "for a in b:\n  xs = cache.get(a)\n  a in xs",
    "for xs in b: a in xs",
    "for a in b: a in a.xs",
    "for a in b:\n  a.xs = []\n  a = c\n  a in a.xs",
    "for a in b:\n  a.xs = []\n  f(a)\n  a in a.xs",
    "for a in b:\n  xs = []\n  exec(c)\n  a in xs",
    "def f():\n  global xs\n  xs = ys\nfor a in b:\n  xs = []\n  run(f)\n  a in xs",
    "def f(xs=None):\n  xs = xs or []\n  a in xs\n  return xs",
    "def has(ys): a in ys\nclass C:\n  def f(self): has(self.xs)",
    "def f(xs=None): return xs or []\nfor a in b: a in f(*c)",
  )
  expect repeats(source)
}

test "an imported name keeps its list when the module makes a new one" {
  lib = ("lib.py", "def reset():\n  global xs\n  xs = []\nreset()")
  expect repeats_in([("a.py", "from lib import xs, reset\nwhile a:\n  reset()\n  a in xs"), lib])
  expect not repeats_in([("a.py", "import lib\nwhile a:\n  lib.reset()\n  a in lib.xs"), lib])
}

test "a list that's made afresh for each turn isn't scanned again" {
  source = each(
    "for a in b:\n  if c: xs = []\n  else: xs = a.split()\n  a in xs",
    "for a in b:\n  try: xs = a.split()\n  except E: continue\n  finally: log(a)\n  a in xs",
    "for a in b:\n  with open(a) as f: xs = f.readlines()\n  a in xs",
    "for a in b:\n  if a and (xs := a.split()): a in xs",
    "for a in b:\n  xs = None\n  if c: xs = []\n  ys = xs or []\n  save(ys)\n  a in ys",
    "for a in b:\n  xs = None\n  while c: xs = xs or []\n  a in xs",
    "for a in b:\n  a in last\n  xs = a.split()\n  last = xs",
    "xs = []\nfor c in d:\n  for a in c:\n    a in xs\n    xs = xs + [a]",
    "for a in b:\n  a.xs = a.text.split()\n  c in a.xs",
    "from lib import *\nfor a in b:\n  xs = a.split()\n  log(a)\n  a in xs",
    "for a in b:\n  c, *xs = a\n  a in xs",
  )
  expect not repeats(source)
}

test "a list that's made afresh for each call isn't scanned again" {
  source = each(
    "def f(xs=None):\n  if xs is None: xs = []\n  a in xs\nfor a in b: f()",
    "def f(xs=None):\n  xs = xs or []\n  a in xs\n  return xs\nfor a in b: ys = f()",
    "def f(xs):\n  xs = xs or []\n  a in xs\n  return xs\nys = None\nfor a in b: f(ys)",
    "def f(xs=None):\n  ys = xs or []\n  a in ys\n  f(xs)\nf()",
    "def has(xs): a in xs\nfor a in b: has(a.split())\nhas(load())",
    "def make(): return 1, []\nfor a in b:\n  c, xs = make()\n  a in xs",
    "def same(ys): return ys\nkept = []\nfor a in b:\n  same(kept)\n  a in same([])",
    "def f(xs):\n  a in xs\n  for c in d: f(xs + [c])\nf([])",
    "def f():\n  xs = f() if c else []\n  a in xs\n  return xs + [a]\nf()",
    "def make(): return make() if c else []\nfor a in b: a in make()",
    "def f():\n  global xs\n  xs = []\ndef g(): a in xs\nfor a in b: f(); g()",
    "def f():\n  def g(): a in xs\n  xs = []\n  g()\nwhile c: f()",
    "class C:\n  def f(self):\n    xs = []\n    a in xs",
  )
  expect not repeats(source)
}

const classes = """
  class C:
    def __init__(self, xs=None): self.xs = xs or []
    def has(self, a): return a in self.xs
    def reset(self): self.xs = []
    def __or__(self, other): return self
    def share(self, other): self.xs = other.xs
  class D(C):
    def __init__(self): super().__init__()
  class Outer:
    def __init__(self, c): self.c = c
    def has(self, a): return self.c.has(a)
    def reset(self): self.c.reset()
  def make(): return C(a.split())
  kept = make(); o = Outer(D()); o.has(a); o.reset(); kept.share(C())

  """

test "an object that's made afresh, or given a new list, at each turn has fresh lists" {
  turn = each(
    "C(a.split()).has(a)",
    "c = C(); log(a); c.has(a); c.has(b)",
    "c = make(); c.has(a)",
    "D().has(a)",
    "Outer(C()).has(a)",
    "c = C(); Outer(c).has(a)",
    "kept.xs = []; kept.has(a)",
    "kept.reset(); kept.has(a)",
    "o.has(a); o.reset()",
    "o.c = C(); o.has(a)",
    "c = C(); kept.share(c); kept.has(a)",
  )
  expect not repeats("{classes}for a in b: {turn}")
}

test "an object that lasts, or that's handed a list that does, is scanned again" {
  turn = each(
    "kept.has(a)",
    "C(); kept.has(a)",
    "C().reset(); kept.has(a)",
    "C(kept.xs).has(a)",
    "Outer(kept).has(a)",
    "(kept | C()).has(a)",
    "c = C(); c.share(kept); c.has(a)",
    "c = C(); d = c; d.share(kept); c.has(a)",
    "c = C(); c.xs = kept.xs; c.has(a)",
    "c = C(); [c.has(d) for d in a]",
    "a and o.reset(); o.has(a)",
    "c = C() if a else load(); c.has(a)",
  )
  expect repeats("{classes}for a in b: {turn}")
}

test "a new object shares its class's list until it's given its own" {
  for (body, is_shared) in [
    ("xs = []", true),
    ("xs = []\n  def __init__(self): self.xs = []", false),
    ("xs = []\n  def __init__(self):\n    if a: self.xs = []", true),
    ("xs = None\n  def __init__(self):\n    if a: self.xs = []", false),
  ] {
    expect repeats("class C:\n  {body}\nfor a in b: a in C().xs") == is_shared
  }
}

test "a chain of objects counts as lasting once it's too long to follow" {
  expect repeats("""
    class C:
      def __init__(self, rest): self.rest, self.xs = rest, []
    c = C(C(None))
    while c: a in c.xs; c = c.rest
    """)
}

test "a new dataclass has a fresh list, unless it's passed one that lasts" {
  for (made, is_slow) in [
    ("C()", false),
    ("C(a.split())", false),
    ("Outer().c", false),
    ("C(kept)", true),
    ("C(*a)", true),
    ("Outer(C(xs=kept)).c", true),
  ] {
    expect repeats("""
      from dataclasses import dataclass, field
      @dataclass
      class C:
        xs: list = field(default_factory=list)
        def __post_init__(self): log()
      @dataclass
      class Outer:
        c: C = field(default_factory=C)
      kept = []; Outer()
      for a in b:
        c = {made}
        a in c.xs
      """)
      == is_slow
  }
}
