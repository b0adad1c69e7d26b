import ./calls { Calls }
import ./names { Names }
import ./samples { parse }

fn survey_of(source: Str) -> Surveyed {
  tree = parse(source)
  names = Names(tree)
  calls = Calls(names)
  lists = find_lists(Flow(calls))
  lists.first_where(list => list.name == "xs") else panic("the sample has a list named xs")
}

// Returns what's done to `xs` once it has been created. A slow scan is marked with "!".
fn operations(source: Str) -> Text {
  uses = survey_of("xs = []\n{source}").uses[1..]
  uses.map(use => "{use.operation.name}{if use.is_slow { "!" } else { "" }}").join(" ")
}

test "each operation is recognized" {
  for (source, expected) in [
    ("a in xs; a not in xs; xs.count(a); xs.index(a)", "contains contains count index_of"),
    ("not xs; xs is None; len(xs) > 0; len(xs) > 1", "glance glance glance size"),
    ("xs.append(a); xs.extend(a); xs += a; xs.clear()", "append extend extend clear"),
    ("xs.pop(); xs.pop(0); xs.pop(1); xs.remove(a)", "pop_last pop_first rewrite remove"),
    ("xs.insert(0, a); xs.insert(1, a); del xs[0]", "push_first rewrite delete_first"),
    ("xs[0]; xs[-1]; xs[i]; xs[1:]; xs[0] = a", "peek peek item_at as_list rewrite"),
    ("xs.sort(key=a); xs.reverse(); xs *= 2", "reorder reorder rewrite"),
    ("print(xs); f'\{xs}'; xs == a; xs + a", "as_list as_list as_list as_list"),
    ("sorted(xs); ','.join(xs); f(*xs); a, b = xs", "iterate iterate iterate iterate"),
    ("ys: list = xs; ys.append(a)", "annotate pass_on append"),
    ("xs = load()", "foreign"),
  ] {
    expect operations(source) == expected
  }
}

test "what's spelled so that it can't be edited is taken as an operation that needs a list" {
  for (source, expected) in [
    ("(xs.append)(a); xs.\u{ff41}ppend(a); f'\{xs.append(a)}'", "rewrite rewrite rewrite"),
    ("xs += a, b\ndef f():\n  global xs\n  xs += yield", "rewrite rewrite"),
    ("xs.index(a, 1); f'\{xs.index(a)}'", "item_at index_of"),
    ("f'\{xs if a else []}'", "as_list pass_on foreign"),
  ] {
    expect operations(source) == expected
  }
}

test "whatever isn't understood is an escape" {
  source = each(
    "save(xs)",
    "a.b(xs)",
    "a.extend(xs)",
    "a[0] = xs",
    "a = [xs]",
    "a = xs.append",
    "xs.append(*a)",
    "max(xs, a)",
    "sum(a, xs)",
    "type(xs)",
    "xs in a",
    "a < b in xs",
    "a = lambda: xs",
    "a = load()\na += xs",
    "def f(): return xs",
    "def f(): yield xs",
    "def f(*a): pass\nf(xs)",
    "def len(a, /): pass\nlen(a=xs)",
    "@cache\ndef f(a): pass\nf(xs)",
    "match xs:\n  case []: pass",
    "a % xs",
    "a.join(xs)",
    "ys = a[0] = xs",
    "def f(ys): pass\nf = g\nf(xs)",
    "async def f():\n  async for a in xs: pass",
  )
  expect operations(source) == "escape"
}

test "a loop over a list that may change is told apart" {
  for (source, is_live) in [
    ("for a in xs: print(a)\nelse: xs.append(1)", false),
    ("def add(): xs.append(1)\nadd()\nfor a in enumerate(xs): print(a)", false),
    ("xs.append(sum(a for a in xs))", false),
    ("for a in zip(b, xs): xs.pop()", true),
    ("def add(ys): ys.append(1)\ndef f(zs): add(zs)\nfor a in xs: f(xs)", true),
    ("def add(): xs.append(1)\nregister(add)\nfor a in xs: fire()", true),
    ("def each(ys):\n  for a in ys: yield a\nfor b in each(xs): xs.pop()", true),
    ("later = (a for a in xs)\nxs.append(1)", true),
    ("later = iter(xs)\nxs.append(1)", true),
    ("xs.extend(xs)", true),
  ] {
    expect operations(source).contains("iterate_live") == is_live
  }
}

test "the helper that builds a list doesn't change it once it has returned" {
  built = survey_of("def make():\n  xs = []\n  xs.append(1)\n  return xs\nfor a in make(): pass")
  expect built.uses.last()?.operation == :iterate
}

test "a scan is slow if it can repeat on the same list" {
  for (source, is_slow) in [
    ("a in xs", false),
    ("for a in b: a in xs", true),
    ("for a in b:\n  xs = a.split()\n  a in xs", false),
    ("for a in b:\n  if a not in xs: xs = xs + [a]", true),
    ("for a in b:\n  a in xs\n  xs = xs + [a]", false),
    ("for a in b:\n  if a in xs: xs = []", true),
    ("def has(ys, a): return a in ys\nhas(xs, 1)", false),
    ("def has(ys, a): return a in ys\nfor a in b: has(xs, a)", true),
    ("class C:\n  def has(self, a): return a in xs", true),
  ] {
    expect operations(source).contains("contains!") == is_slow
  }
}

test "an append is known to add a new item only while its test still holds" {
  for (source, is_new) in [
    ("if a not in xs: xs.append(a)", true),
    ("if b and not a['k'].lower() in xs:\n  log(a)\n  xs.append(a[\"k\"].lower())", true),
    ("for a in b:\n  if c or (a.x, 1) in xs: continue\n  if d: xs.append((a.x, 1))", true),
    ("if a in xs: pass\nelse: xs.append(a)", true),
    ("if a.x not in xs: xs.append(a.x)\na.x = 1", true),
    ("a = b\nif a['k'] not in xs:\n  log(a)\n  xs.append(a['k'])", false),
    ("if a not in xs: xs.append(b)", false),
    ("if a in xs: xs.append(a)", false),
    ("if a in xs: pass\nxs.append(a)", false),
    ("if b or a not in xs: xs.append(a)", false),
    ("for a in b:\n  if c and a in xs: continue\n  xs.append(a)", false),
    ("for a in b:\n  if c:\n    if a in xs: continue\n  else: xs.append(a)", false),
    ("if f() not in xs: xs.append(f())", false),
    ("if a not in xs:\n  a = b\n  xs.append(a)", false),
    ("if a not in xs:\n  for b in c: xs.append(a)", false),
    ("if a not in xs:\n  def f(): xs.append(a)", false),
    ("if a not in xs:\n  def f(): xs.append(a)\nf(), f()", false),
    ("if a not in xs: print(xs.append(a))", false),
    ("if a not in xs:\n  xs.extend(b)\n  xs.append(a)", false),
    ("if a not in xs:\n  xs = [b]\n  xs.append(a)", false),
    ("ys = xs or [a]\nif a not in xs: ys.append(a)", false),
    ("if a.x not in xs:\n  a.x = 1\n  xs.append(a.x)", false),
    ("a = \{}\nif a['k'] not in xs:\n  a[b] = 1\n  xs.append(a['k'])", false),
    ("def f():\n  global a\n  a = 1\nif a not in xs:\n  f()\n  xs.append(a)", false),
    ("class C:\n  @property\n  def x(self): pass\nif a.x not in xs: xs.append(a.x)", false),
  ] {
    expect operations(source).contains("append_new") == is_new
  }
}

test "a list is known to start without duplicates" {
  expect operations("xs = ['a', 'b']; xs = [a]; xs = sorted(set(a)); xs = list(dict.fromkeys(a))")
    == "create_distinct create_distinct create_distinct create_distinct"
  expect operations("xs = ['a', \"a\"]; xs = [a, b]; xs = [*a]; xs = list(a)")
    == "create create create create"
}

test "signs that items can't be hashed are found" {
  for (source, is_unhashable) in [
    ("xs.append(row['doi']); xs.append((a, 'b'))", false),
    ("class C: pass\nxs.append(C())", false),
    ("@dataclass(frozen=True)\nclass C: pass\nxs.append(C())", false),
    ("for line in open(a): xs.append(line.split()[0])", false),
    ("xs.append(\{'doi': a})", true),
    ("xs.insert(0, (a, [b]))", true),
    ("xs += [line.split() for line in a]", true),
    ("b = []\nb in xs", true),
    ("def f(row): return row['doi']\nf(b)\nxs.append(load())\nfor b in rows: xs.append(b)", true),
    ("for at, row in enumerate(csv.reader(a)): xs.append(row)", true),
    ("rows = [[1]]\nxs.extend(sorted(rows))", true),
    ("xs.append(json.loads(a))", true),
    ("@dataclass\nclass C: pass\nxs.append(C())", true),
    ("class C:\n  def __eq__(a, b): pass\nclass D(C): pass\nxs.append(D())", true),
    ("@attr.s(frozen=True)\nclass C: pass\nxs.append(C())", false),
    ("@dataclass(frozen = True)\nclass C: pass\nxs.append(C())", true),
    ("class C:\n  __hash__: ClassVar[None]\nxs.append(C())", true),
    ("class C:\n  if a:\n    def __eq__(a, b): pass\nxs.append(C())", true),
    ("class C(TypedDict): pass\nif a: C = other\nxs.append(C())", true),
  ] {
    found = survey_of("xs = []\nwhile a in xs: pass\n{source}").hash_obstacle
    expect (found is not none) == is_unhashable
  }
}

test "a search by key is recognized" {
  source = each(
    "for r in xs:\n  if r.doi == k: break\nelse: xs.append(k)",
    "for r in xs:\n  if r['doi'] != k: continue\n  print(r)\nfor r in other: print(r)",
    "next((r for r in xs if k.lower() == r.get('doi').lower() and r.year), None)",
    "[r for k in keys for r in xs if (r[0], r[1]) == (k, 1)]",
    "any(r.doi == k.doi for r in xs)",
    "k not in [r.doi for r in xs]",
    "class R:\n  def __init__(self, doi): self.doi = doi\n[r for r in xs if r.doi == k]",
    "counts = \{}\ncounts[k] = 1\nrow['year'] = 1\n[r for r in xs if r['doi'] == k]",
  )
  expect operations(source).starts_with("look_up")
}

test "a loop that does something with the other items isn't a search" {
  source = each(
    "for r in xs:\n  if r.doi == k: break\n  print(r)",
    "for r in xs:\n  if r.doi == k: break\n  else: print(r)",
    "for r in xs:\n  if r.doi == k: continue",
    "[r for r in xs if r.doi == k or a]",
    "[r for r in xs if check(r) and r.doi == k]",
    "all(r.doi == k for r in xs)",
    "class C:\n  def f(self): [r for r in xs if r.__doi == k]",
    "class C:\n  def lower(self): pass\n[r for r in xs if r.lower() == k]",
    "k in [r.doi for r in xs if check(r)]",
    "k in \{r.doi: check(r) for r in xs}",
  )
  expect operations(source) == "iterate"
}

test "a search isn't indexed if that could change what it finds" {
  source = each(
    "for r in xs:\n  if r.doi == k: break\nprint(r)",
    "for r in a:\n  for r in xs:\n    if r.doi == k: break\n  print(r)",
    "for r in xs:\n  if r.doi == k: break\nr += a",
    "for r in xs:\n  if r.doi == k: break\n__all__ = ['r']",
    "f'\{[r for r in xs if r.doi == k]}'",
    "[lambda: r for r in xs if r.doi == k]",
    "for r in xs:\n  if r.doi == k: k = r.next",
    "for r in xs:\n  if r.doi == k: xs.remove(r)",
    "[r for r in xs if r.doi == next(keys)]",
    "[r for r in xs if r.doi == r.other]",
    "import a\nk = 1\n[r for r in xs if r.doi == a.k]",
    "k = 1\n__all__ = ['k']\n[r for r in xs if r.doi == k]",
    "def f():\n  for r in xs:\n    if r.doi == k: yield\nfor k in f(): pass",
    "later = (r for r in xs if r.doi == k)",
    "class C:\n  k = 1\n  [r for r in xs if r.doi == k]",
    "k = [1]\n[r for r in xs if r.authors == k]",
    "[r for r in xs if r.doi == k]\na.doi = 1",
    "[r for r in xs if r.doi == k]\nsetattr(a, b, c)",
    "[r for r in xs if r.doi == k]\nclass R:\n  def __init__(self): keep(self); self.doi = 1",
    "[r for r in xs if r['doi'] == k]\na['doi'] = 1",
    "[r for r in xs if r['doi'] == k]\na.update(b)",
    "[r for r in xs if r['doi'] == k]\na = load()\na |= b",
    "[r for r in xs if r['doi'] == k]\na.pop('doi')",
    "[r for r in xs if r['doi'] == k]\na = \{}\na['doi'] = 1\n__all__ = ['a']",
    "[r for r in xs if r.doi == k]\nclass R:\n  def __init__(self):\n    while a: self.doi = a; keep(self)",
    "[r for r in xs if r['doi'] == k]\na = \{}\nxs.append(a)\na[b] = 1",
    "[r for r in xs if r[0] == k]\na.reverse()",
  )
  expect operations(source).starts_with("search")
}

test "a search isn't indexed unless it names its list" {
  expect operations("[r for r in (xs if a else None) if r.doi == k]").starts_with("search")
}

test "a search isn't indexed if an item gets its key after it's added" {
  change = each(
    "row = []\nxs.append(row)\nrow.append(a)",
    "row = deque(a)\nxs.append(row)\nrow.popleft()",
    "class R:\n  def __getitem__(self, at): return self.doi\nxs.append(R())\na.doi = 1",
  )
  expect operations("[r for r in xs if r[0] == k]\n{change}").starts_with("search")
}

test "a scan is slow however it's spelled" {
  scan = each(
    "a in xs",
    "xs.count(a)",
    "xs.index(a)",
    "xs.remove(a)",
    "xs.pop(0)",
    "xs.insert(0, a)",
    "[r for r in xs if r.doi == a]",
  )
  in_parentheses = if scan.contains("(") { "({scan.replace("(", ")(")}" } else { "({scan})" }
  spelling =
    each(in_parentheses, "f'\{{scan}}'", "f'\{b:\{{scan}}}'", scan.replace(".i", ".\u{ff49}"))
  expect operations("for a in b: {spelling}").ends_with("!")
}

test "an append to an attribute only adds a new item if that's still the list that was tested" {
  class = "class C:\n  def reset(self): self.ys = [a]\n  def log(self): pass"
  for (source, is_new) in [
    ("if a not in c.ys:\n  c.log()\n  c.ys.append(a)", true),
    ("if a not in c.ys: d.ys.append(a)", false),
    ("if a not in c.ys:\n  d.reset()\n  c.ys.append(a)", false),
    ("if a not in c.ys:\n  c = d\n  c.ys.append(a)", false),
    ("c.row = \{}\nif c.row['k'] not in c.ys:\n  d.row[b] = 1\n  c.ys.append(c.row['k'])", false),
  ] {
    made = "{class}\nc = C(); d = c or C(); c.reset(); c.ys = xs"
    expect operations("{made}\n{source}").contains("append_new") == is_new
  }
}
