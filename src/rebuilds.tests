import ./calls { Calls }
import ./names { Names }
import ./samples { parse, parse_files }

// Checks where an index of `xs`, which starts empty, is spoiled by a sort, a remake or an emptying.
// That's on the line that ends with "#!", or nowhere if there's no such line.
fn check_spoiler(sample: Str) {
  source = "xs = []\n{sample}"
  tree = parse(source)
  names = Names(tree)
  calls = Calls(names)
  flow = Flow(calls)
  lists = find_lists(flow)
  list = lists.first_where(each => each.name == "xs") else panic("the sample has a list named xs")
  expect list.uses.any(use => use.is_slow)

  // That isn't asked of a list that could have no index anyway.
  survey = Survey(flow)
  var lineage = Lineage { survey }
  spoiler = if may_have_index(list.uses) {
    list.index_spoiler
  } else {
    lineage.find_index_spoiler(list.first, list.uses)
  }

  expect spoiler.map(node => tree.line(node) - 1)
    == source.lines().find_where(line => line.ends_with("#!"))
}

test "each way to sort, reverse or remake a list is found" {
  change = each(
    "xs.sort(key=f)",
    "xs.reverse()",
    "xs = [a] + xs",
    "xs = xs[::-1]",
    "xs = xs.copy()",
    "xs = [*xs, a]",
    "xs = [x.strip() for x in xs if x]",
    "xs = [xs[at] for at in range(len(xs)) if at % 2]",
    "xs = list(filter(f, xs))",
    "xs = sorted(set(xs) | \{a})",
    "xs = list(dict.fromkeys(xs))",
    "xs = list(best(xs[:]))",
    "ys = set(xs); xs = list(ys)",
    "ys = xs + [a]; xs = ys",
    "ys = xs; ys.sort()",
    "a, *ys = xs; xs = list(ys)",
    "xs, c = sorted(xs) if a else xs, 1",
  )
  check_spoiler("for a in b:\n  a in xs\n  if c: {change} #!")
}

test "a list that only grows, or is made from other items, isn't rebuilt" {
  change = each(
    "xs += [a]",
    "xs.clear()",
    "xs = []",
    "xs = sorted(b)",
    "xs = [0] * len(xs)",
    "xs = [c for c in a if c not in xs]",
    "xs = list(cites(xs.pop()))",
    "xs = list(fetch(after=max(xs)))",
    "print(sorted(xs), xs[1:])",
    "ys = xs[:]; ys.sort()",
    "ys = xs; xs = []; ys.sort()",
  )
  check_spoiler("for a in b:\n  a in xs\n  if c: {change}")
}

test "a new or emptied list that's filled with the old one's items is remade" {
  scan = "for a in b:\n  if a not in xs: continue"
  check_spoiler(
    each(
      "{scan}\n  ys = []\n  for x in xs:\n    if x: ys.append(x.strip()) #!\n  xs = ys",
      "{scan}\n  ys, xs = xs, []\n  while ys: xs += [ys.pop()] #!",
      "{scan}\n  ys = xs[1:]\n  xs.clear()\n  xs.extend(ys) #!",
      "{scan}\n  ys = \{}\n  for x in xs: ys[x] = 1\n  xs = list(ys) #!",
      "def add(zs, x): zs.append(x) #!\n{scan}\n  ys = []\n  for x in xs: add(ys, x)\n  xs = ys",
      "def add(x): xs.append(x) #!\n{scan}\n  ys, xs = xs, []\n  for y in ys: add(y)",
      "{scan}\n  xs.extend(x.cites for x in xs[:2])\n  if c: print(sorted(xs))",
      "{scan}\n  for c in cites(xs.pop()): xs.append(c)\n  if c: xs = []",
    )
  )
}

test "only a scan that an index can answer counts" {
  scan = each("xs.count(a)", "xs.index(a)", "[r for r in xs if r.doi == a]")
  check_spoiler("for a in b:\n  {scan}\n  xs.sort() #!")
  check_spoiler("while xs:\n  xs.pop(0)\n  for a in b: a in xs\n  if c: xs = sorted(xs)")
  check_spoiler("for a in b: a in xs\nfor a in b:\n  xs.remove(a)\n  if c: xs = sorted(xs)")
}

test "a rebuild has to come between two scans in their innermost loop" {
  check_spoiler(
    each(
      "for a in b:\n  if c: xs.sort() #!\n  else: a in xs",
      "while a in xs:\n  for c in d: xs.sort() #!",
      "for a in b: a in xs\nfor a in b:\n  a in xs\n  xs = xs + [a] #!",
      "for c in d:\n  c in xs\n  for a in b: a in xs\n  xs.sort() #!",
      "for a in b:\n  xs.sort() #!\n  xs, c = xs, a in xs",
      "xs.sort()\nfor a in b: a in xs\nxs.sort()",
      "for a in b: xs = xs + [a]\nfor a in b: a in xs",
      "for a in b:\n  if a in xs:\n    xs.sort()\n    break",
      "for a in b: a in xs\nelse: xs.sort()",
      "for b in d:\n  xs = xs + [a for a in b if a not in xs]",
      "for b in d:\n  xs.extend(filter(lambda a: a not in xs, b))\n  xs.sort()",
    )
  )
}

test "a list that has just been loaded isn't rebuilt" {
  load = each(
    "xs = list(load()); xs.sort()",
    "ys = list(load()); ys.reverse(); xs = ys or xs",
    "xs = list(load()); xs = xs[1:] + [a]",
    "xs = tidy(list(load()))",
  )
  tidy = "def tidy(ys):\n  ys.sort()\n  return ys[1:]\ntidy(list(first))"
  check_spoiler("{tidy}\nfor a in b:\n  if c: {load}\n  a in xs")
}

test "helpers count" {
  has = "def has(ys, a): return a in ys"
  check_spoiler(
    each(
      "def add(ys): return ys + [1] #!\nfor a in b:\n  if a in xs: xs = add(xs)",
      "def add(ys): return 1, ys[1:] #!\nfor a in b:\n  if a in xs: c, xs = add(ys=xs)",
      "def cut():\n  global xs\n  xs = xs[1:] #!\ndef f(): cut()\nfor a in b:\n  if a in xs: f()",
      "def cut():\n  global xs\n  xs = xs[1:] #!\n  raise E\nwhile a in xs:\n  try: cut()\n  except E: pass",
      "def odd():\n  for x in xs: yield x\nwhile a in xs:\n  if c: xs = list(odd()) #!",
      "def tidy(ys): ys.sort() #!\nwhile a in xs: xs, c = xs, tidy(xs)",
      "def note(a, ys=xs):\n  a in ys\n  ys.sort() #!\nfor a in b: note(a)",
      "{has}\nfor a in b: has(xs, a)\nfor a in b:\n  has(xs, a)\n  xs.sort() #!",
      "{has}\nfor b in d:\n  for a in b: has(xs, a)\n  xs.sort()",
      "def note(ys):\n  for a in b: a in ys\n  ys.sort()\nfor b in d: note(xs)",
      "def show(ys):\n  ys = list(ys)\n  ys.sort()\nwhile a in xs: show(xs)",
    )
  )
}

test "recursion counts as a loop" {
  check_spoiler(
    each(
      "def f(ys):\n  a in ys\n  ys.sort() #!\n  if c: g(ys)\ndef g(zs): f(zs)\nf(xs)",
      "def f(ys):\n  a in ys\n  for c in d: f(ys + [c] if c else ys) #!\nf(xs)",
      "def f():\n  xs.sort() #!\n  for a in b:\n    if a in xs: f()\nf()",
      "def f():\n  if a in xs: f()\nfor a in b:\n  f()\n  xs.sort()",
    )
  )
}

test "the first line that's in the way is named" {
  check_spoiler(
    each(
      "xs.sort()\nfor a in b:\n  xs.reverse() #!\n  if a in xs: xs = xs[1:]",
      "def tidy(ys): ys.sort() #!\nfor a in b:\n  if a in xs:\n    xs = xs + [a]\n    tidy(xs)",
      "for a in b:\n  if c:\n    xs = list(load())\n    xs.sort()\n  if a in xs: xs.sort() #!",
    )
  )
}

test "a loop that scans lazily takes turns with the loop that reads from it" {
  new = "def new(ys):\n  for a in b:\n    if a not in ys: yield a"
  check_spoiler(
    each(
      "for c in (a for a in b if a not in xs): xs.sort() #!",
      "ys = enumerate(filter(lambda a: a not in xs, b))\nwhile next(ys): xs = xs + [c] #!",
      "{new}\nfor c in (f(a) for a in new(xs)): xs.sort() #!",
      "{new}\nfor b in d:\n  for c in new(xs): xs.append(c)\n  xs.sort()",
      "{new}\nfor c in list(new(xs)): xs.sort()",
      "def f():\n  for b in d:\n    for a in b: a in xs\n    yield\nfor c in f(): xs.sort()",
    )
  )
}

test "a scan that unseen code calls may come between the turns of any loop" {
  scan = "class C:\n  def has(self, a): return a in xs"
  check_spoiler(
    each(
      "def note(a):\n  a in xs\n  xs.sort() #!\nregister(note)",
      "{scan}\nfor a in b:\n  if c.has(a): xs = xs + [a] #!",
      "has = lambda a: a in xs\nfor a in b:\n  if has(a): xs.sort() #!",
      "{scan}\ndef f():\n  if c: f()\n  c.has(a)\n  xs.sort() #!\nf()",
      "{scan}\nwhile c.has(a):\n  for a in b:\n    xs.sort() #!\n    break",
      "{scan}\nxs.sort()",
      "def f(a):\n  global xs\n  if c: xs = list(load()); xs.sort()\n  return a in xs",
    )
  )
}

test "a callback or a generator may sort a list between any two scans but its own" {
  check_spoiler(
    each(
      "class C:\n  def tidy(self): xs.sort() #!\nwhile a in xs: c.tidy()",
      "def f():\n  while True:\n    xs.sort() #!\n    yield\nfor a in f(): a in xs",
      "def f():\n  xs.clear()\n  xs.extend(ys) #!\nys = []\nwhile a in xs: ys = xs[1:]; run(f)",
      "def f(): ys.extend(xs)\nys = []\nwhile a in xs:\n  if run(f): xs = ys[1:] #!",
      "def f(): ys.extend(xs)\nys = [] if c else load()\nwhile a in xs:\n  if run(f): xs = list(ys) #!",
      "def f():\n  while a in xs: run(g)\ndef g():\n  xs.sort() #!\n  f()\nf()",
      "def f(b):\n  for a in b: a in xs\n  xs.sort()\nregister(f)",
      "async def f():\n  for b in d:\n    for a in b: await g(a in xs)\n    xs.sort()\nrun(f())",
    )
  )
}

test "a list that's emptied at every turn is rebuilt, at the line that does it" {
  check_spoiler(
    each(
      "for a in b:\n  a in xs\n  xs.clear() #!\n  xs += a\n  xs.clear()",
      "for a in b:\n  if c: xs.clear()\n  xs.clear() #!\n  a in xs",
      "for a in b:\n  if c: xs.clear() #!\n  else: xs.clear()\n  a in xs",
      "for a in b:\n  xs.clear() #!\n  xs.extend(a); xs.sort()\n  a in xs",
      "for a in b:\n  if c: break\n  xs.clear() #!\n  for r in xs:\n    if r.doi == a: break",
      "for a in b:\n  try:\n    xs.clear() #!\n    xs += f(a)\n  except E: continue\n  a in xs",
      "for a in b:\n  with lock:\n    xs.clear() #!\n  a in xs",
      "for a in b:\n  a in xs\n  while xs: #!\n    xs.pop()",
      "def load(ys):\n  ys.clear() #!\n  return f()\nwhile load(xs): a in xs",
      "async def load(): xs.clear() #!\nasync def f():\n  for a in b: await load(); a in xs",
      "def f(a, ys=xs):\n  ys.clear() #!\n  a in ys\nfor a in b: f(a)",
    )
  )
}

test "a list has to be emptied for each of its slow scans" {
  has = "def has(zs, a): return a in zs\nys = list(load())"
  check_spoiler(
    each(
      "for a in b: xs.clear(); a in xs #!\nfor a in b: xs.clear(); a in xs\nc in xs",
      "for a in b: xs.clear(); a in xs\nfor a in b: a in xs",
      "for a in b:\n  xs.clear(); a in xs\n  for c in a: c in xs",
      "for a in b:\n  xs.clear(); a in xs\n  while xs: xs.pop(0)",
      "{has}\nfor a in b: xs.clear(); has(xs, a); has(ys, a)",
      "{has}\nfor a in b: xs.clear(); ys.clear(); has(xs, a); has(ys, a) #!",
      "{has}\nfor c in d:\n  ws = c.split()\n  has(ws, c)\nfor a in b: xs.clear(); has(xs, a) #!",
      "{has}\nfor c in d:\n  if c: ws = c.split()\n  has(ws, c)\nfor a in b: xs.clear(); has(xs, a)",
      "{has}\ndef test(): has([c], c)\nfor a in b: xs.clear(); has(xs, a) #!",
    )
  )
}

test "a list that may get through a turn without being emptied isn't rebuilt" {
  check_spoiler(
    each(
      "for a in b:\n  if c: xs.clear(); a in xs",
      "for a in b:\n  c and xs.clear(); a in xs",
      "for a in b:\n  a in xs\n  if c: xs.clear()\n  break",
      "while xs: xs.pop() in xs",
      "def f(ys):\n  ys = list(ys)\n  ys.clear()\nfor a in b: f(xs); a in xs\nf([] or xs)",
      "def f():\n  xs.clear()\n  yield\nfor a in b: f(); a in xs",
      "def f(a):\n  if a in xs: return\n  xs.clear()\n  for c in a: f(c)\nf(b)",
    )
  )
}

// This has the list in one object, or in one of several.
fn check_spoiler_in_class(methods: Str, use: Str) {
  others = each("", "; d = C([])")
  check_spoiler("""
    class C:
      def __init__(self, ys): self.ys = ys
      def has(self, a): return a in self.ys
      {methods}
    c = C(xs){others}
    {use}
    """)
}

test "a method's sorts and remakes happen where it's called" {
  change = each(
    "self.ys.sort()",
    "self.ys = self.ys + [a]",
    "zs = self.ys[1:]; self.ys = zs",
    "self.ys = list(self.all)",
    "self.ys = sorted(self)",
  )
  readers =
    "def __iter__(self): return iter(self.ys[:])\n  @property\n  def all(self): return self.ys[:]"
  check_spoiler_in_class(
    "{readers}\n  def f(self): {change} #!",
    "for a in b:\n  if c.has(a): c.f()",
  )
  check_spoiler_in_class(
    "{readers}\n  def f(self): {change}",
    "for e in b:\n  for a in e: c.has(a)\n  c.f()",
  )
}

test "a list is remade if a new object is made from its items" {
  check_spoiler_in_class("", "for a in b:\n  if c.has(a): c = C(c.ys + [a]) #!")
}

test "a method's clears happen where it's called" {
  for (clear, turn) in [
    ("self.ys.clear() #!", "c.f(); c.has(a)"),
    ("zs = self.ys; zs.clear() #!", "e = c; e.f(); c.has(a)"),
    ("while self.ys: self.ys.pop() #!", "c.has(a); C.f(c)"),
    ("self.ys.clear() #!", "c.f(); c.has(a); C([a]).has(a)"),
    ("self.ys.clear()", "a and c.f(); c.has(a)"),
    ("self.ys.clear()", "C([]).f(); c.has(a)"),
  ] {
    check_spoiler_in_class("def f(self):\n    {clear}", "for a in b: {turn}")
  }
}

test "each method that a call may reach has to empty the list" {
  classes = "class C:\n  def f(self): xs.clear()MARK\nclass D:\n  def f(self): BODY"
  for (body, mark) in [("xs.clear()", " #!"), ("pass", "")] {
    both = classes.replace("BODY", body).replace("MARK", mark)
    check_spoiler("{both}\nc = C() if a else D()\nfor a in b: c.f(); a in xs")
  }
}

test "a list that's emptied under its imported name is rebuilt" {
  tree = parse_files([
    ("lib.py", "xs = []"),
    ("a.py", "from lib import xs\nfor a in b: xs.clear(); a in xs"),
  ])
  names = Names(tree)
  calls = Calls(names)
  expect find_lists(Flow(calls))[0].index_spoiler is not none
}

test "a list is remade if a dataclass is made from its items" {
  class = "from dataclasses import dataclass\n@dataclass\nclass C:\n  ys: list"
  check_spoiler("{class}\nc = C(xs)\nfor a in b:\n  if a in c.ys: c = C(c.ys + [a]) #!")
}
