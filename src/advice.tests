import ./samples { parse, parse_files }

// Returns a script with all of the advice taken.
fn rewritten(source: Str) -> Text {
  tree = parse(source)
  edited_source(tree, 0, advise(tree).edits())
}

// Returns what `xs` should be.
fn container_for(source: Str) -> Container {
  advice = advise(parse(source)).advice
  advice.first_where(each => each.list.name == "xs")?.container else panic("the sample has an xs")
}

test "a list that's only filled and scanned becomes a set, in its helpers too" {
  expect rewritten("""
    def load(path) -> List[str]:
        return [line.strip() for line in open(path)]
    def remember(ids: Optional[list[str]], doi):
        ids.append(doi)
    known = load(path) if path else ["a", *more]
    also = known
    also += (extra)  # a comment
    known.extend(doi for doi in others)
    for doi in dois:
        if doi not in also: remember(known, doi)
    known = list(start) or text.split() or []
    """)
    == """
      def load(path) -> set[str]:
          return \{line.strip() for line in open(path)}
      def remember(ids: Optional[set[str]], doi):
          ids.add(doi)
      known = load(path) if path else \{"a", *more}
      also = known
      also.update((extra))  # a comment
      known.update(doi for doi in others)
      for doi in dois:
          if doi not in also: remember(known, doi)
      known = set(start) or set(text.split()) or set()
      """
}

test "a list whose order or duplicates show doesn't become a set" {
  use = each(
    "print(xs)",
    "for x in xs: print(x)",
    "len(xs)",
    "xs.count(a)",
    "xs.remove(a)",
    "xs.pop()",
    "xs[0]",
    "sorted(xs)",
    "xs == []",
    "sum(xs)",
    "a, b = xs",
    "ys = xs\nys.index(a)",
    "def first(ys): return next(iter(ys))\nfirst(xs)",
  )
  expect container_for("xs = []\nfor a in b:\n  a in xs\n  xs.append(a)\n{use}") != :set
}

test "a list that's used at its front becomes a deque" {
  expect rewritten("""
    'Walks the citations.'
    import sys  # for argv
    todo = [start]
    while todo:
        doi = todo.pop( 0 )
        todo.insert((0  # first, not last
                    ), doi)
    """)
    == """
      'Walks the citations.'
      import sys  # for argv
      from collections import deque
      todo = deque([start])
      while todo:
          doi = todo.popleft()
          todo.appendleft(doi)
      """
}

test "the edits don't clash with a script's own names" {
  drain = "while xs: xs.pop(0)"
  expect rewritten("from collections import deque\nxs = []\n{drain}")
    == "from collections import deque\nxs = deque()\nwhile xs: xs.popleft()"
  expect rewritten("#!python\r\ndeque = 1; xs = []\r\n{drain}").starts_with(
    "#!python\r\nfrom collections import deque as deque_2\r\ndeque = 1; xs = deque_2()"
  )
  expect container_for("def f(set):\n  xs = []\n  for a in set: a in xs") != :set
}

test "the edits don't clash with another script's names, or with each other's" {
  tree = parse_files([
    ("lib.py", "def f():\n  xs = []\n  while xs: xs.pop(0)\nf()"),
    ("a.py", "def deque(): pass\nfrom lib import *\ndeque()"),
  ])
  expect edited_source(tree, 0, advise(tree).edits()).contains("xs = deque_2()")

  scan = "while a in xs: print(xs)"
  inner = "def g():\n    global xs\n    xs.append(a)"
  edited = rewritten("xs = []\n{scan}\ndef f():\n  xs = []\n  {inner}\n  {scan}")
  expect edited.contains("\n  xs_index_2 = set()\n") and edited.contains("\n    xs_index.add(a)\n")
}

test "nothing is added above `from __future__`" {
  expect rewritten("from __future__ import annotations; xs = []\nwhile xs: xs.pop(0)").starts_with(
    "from __future__ import annotations\nfrom collections import deque\nxs = deque()\n"
  )
}

test "a list is followed into another script" {
  tree = parse_files([
    ("clean.py", "import helpers\nxs = []\nfor a in b: helpers.note(xs, a)"),
    ("helpers.py", "def note(ys, a):\n  if a not in ys: ys.append(a + 1)"),
  ])
  all_edits = advise(tree).edits()
  expect edited_source(tree, 0, all_edits).contains("xs = set()")
  expect edited_source(tree, 1, all_edits).contains("ys.add(a + 1)")
}

test "the most deeply nested scans come first" {
  plan = advise(parse("""
    unscanned, one, three, two, tied = [], [], [], [], []
    def check(ids):
        return [a for a in b if a in ids]
    for a in b:
        a in one, a in three
        for c in d:
            c in tied, c in two, check(three)
    """))
  expect plan.advice.map(each => each.depth()) == [3, 2, 2, 1, none]
  expect plan.advice.map(each => each.list.name).join(" ") == "three two tied one unscanned"
}

test "a tie goes to the list that appears first, under any name" {
  plan = advise(parse("def has(ids): a in ids\nxs, ys = [], []\nfor a in b: a in xs, has(ys)"))
  expect plan.advice.map(each => each.list.name).join(" ") == "ys xs"
}

test "a list of distinct items that's read in order becomes a dict" {
  expect rewritten("""
    xs: list[str] = []
    for row in rows:
        if row.doi not in xs: xs.append(row.doi)
        if row.old in xs: xs.remove(row.old)
    print(len(xs), ", ".join(xs))
    """)
    == """
      xs: dict[str, None] = \{}
      for row in rows:
          if row.doi not in xs: xs[row.doi] = None
          if row.old in xs: del xs[row.old]
      print(len(xs), ", ".join(xs))
      """
}

test "the length of a list that has no duplicates doesn't stop it from being a set" {
  expect container_for("xs = []\nfor a in b:\n  if a not in xs: xs.append(a)\nlen(xs)") == :set
}

test "items that look unhashable aren't put in a set" {
  expect container_for("xs = []\nfor a in b:\n  if [a] not in xs: xs.append([a])") == :list
}

test "a list that's only searched by one key becomes a table, in which the first match is first" {
  expect rewritten("""
    def find(papers, doi):
        for paper in papers:
            if paper["doi"] == doi:
                return paper
    xs = [parse(line) for line in lines]
    xs.extend(parse(line) for line in more)
    xs += others
    for row in rows:
        xs.append(row)
        xs.append(parse(row),)
        print(find(xs, row["cites"]), [p for p in xs if p["doi"] == row["old"]])
    """)
    == """

      def add_by_doi(table, items):
          for item in items:
              table.setdefault(item['doi'], []).append(item)


      def group_by_doi(items):
          table = \{}
          add_by_doi(table, items)
          return table

      def find(papers, doi):
          for paper in papers.get(doi, ()):
              if paper["doi"] == doi:
                  return paper
      xs = group_by_doi([parse(line) for line in lines])
      add_by_doi(xs, (parse(line) for line in more))
      add_by_doi(xs, others)
      for row in rows:
          xs.setdefault(row['doi'], []).append(row)
          add_by_doi(xs, [parse(row),])
          print(find(xs, row["cites"]), [p for p in xs and xs.get(row['old'], ()) if p["doi"] == row["old"]])
      """
}

test "a list that has to stay gets an index beside it" {
  expect rewritten("""
    def unique(rows):
        xs = []  # in order
        for row in rows:
            if row.doi not in xs:
                xs.append(row.doi)
            if row.old in xs: xs.append(old)
        return xs
    """)
    == """
      def unique(rows):
          xs = []  # in order
          xs_index = set()
          for row in rows:
              if row.doi not in xs_index:
                  xs.append(row.doi)
                  xs_index.add(xs[-1])
              if row.old in xs_index: xs.append(old); xs_index.add(old)
          return xs
      """
}

test "a companion index keeps the first position of a repeated item" {
  expect rewritten("xs = list(a)\nfor b in c:\n\txs.append(b)\n\tprint(xs.index(b))").ends_with("""
    xs = list(a)
    xs_index = \{item: at for at, item in reversed(list(enumerate(xs)))}
    for b in c:
    \txs.append(b)
    \txs_index.setdefault(b, len(xs) - 1)
    \tprint(first_position(xs, xs_index, b))
    """)
}

test "an index of a list that's loaded by sums isn't filled until it's used" {
  edited = rewritten("""
    ids = []
    for doi in dois:
        ids = ids + [doi]
    for doi in wanted:
        if doi in ids: ids.append(ids.index(doi))
        print([each for each in ids if each.lower() == doi])
    """)
  expect edited.starts_with("\nclass LazyIndex:\n")
  expect edited.ends_with("""
    ids = []
    ids_index = LazyIndex(ids)
    for doi in dois:
        ids = ids + [doi]
        ids_index = LazyIndex(ids)
    for doi in wanted:
        if doi in ids_index: ids.append(ids_index.index(doi))
        print([each for each in ids_index.matching(doi, lambda item: item.lower()) if each.lower() == doi])
    """)
}

test "an index is only lazy if a loop can replace the list without scanning it" {
  scan = "for a in b: xs.index(a)"
  for (source, is_lazy) in [
    ("for c in d: xs = xs + [c]\n{scan}", true),
    ("for c in d: xs = [*xs, c]\n{scan}", true),
    ("def grown(ys): return ys + [1]\nwhile c: xs = grown(xs)\n{scan}", true),
    ("for c in d:\n  xs = xs + [c]\n  if c:\n    {scan}", true),
    ("for c in d:\n  xs = list(c)\n  if c: continue\n  {scan}", true),
    ("for c in d:\n  for e in c: xs = xs + [e]\n  {scan}", true),
    ("xs = list(c)\nxs = sorted(xs)\n{scan}", false),
    ("for c in d:\n  xs = xs + [c]\n  {scan}", false),
    ("for c in d:\n  xs = xs + [c]\n  [xs.index(a) for e in c for a in e]", false),
    ("for c in d:\n  if c: xs = list(c)\n  xs.index(c)", false),
    ("def f():\n  {scan}\nfor c in d:\n  xs = xs + [c]\n  f()", false),
    ("for c in d:\n  xs = [c]\n  if c:\n    {scan}", false),
  ] {
    expect container_for("xs = []\n{source}") == if is_lazy { :lazy_companion } else { :companion }
  }
}

test "a field's factory can't make a lazy index, so the list gets none beside it" {
  class = "@dataclass\nclass C:\n  xs: list = field(default_factory=list)\nc = C()"
  start = "from dataclasses import dataclass, field\n{class}"
  scan = "for a in b: c.xs.index(a)"
  expect container_for("{start}\nc.xs = list(d)\n{scan}") == :companion
  expect container_for("{start}\nfor e in d: c.xs = list(e)\n{scan}") == :indexed_list
}

test "a list that goes to unseen code only gets an index if nothing can make that stale" {
  scan = "for a in b: a in xs"
  load = "def load():\n  made = []\n  made.append(1)"
  for (source, expected) in [
    ("xs = []\n{scan}\nsave(xs)", Container.companion),
    ("for f in files:\n  xs = []\n  {scan}\n  save(xs)", :companion),
    ("{load}\n  return made\nxs = load()\n{scan}\nsave(xs)", :companion),
    ("{load}\n  save(made)\n  return made\nxs = load()\n{scan}", :list),
    ("xs = []\nsave(xs)\n{scan}", :list),
    ("xs = []\nfor f in files:\n  {scan}\n  save(xs)", :list),
    ("for f in files:\n  if f: xs = []\n  {scan}\n  save(xs)", :list),
    ("xs = []\ndef scan():\n  {scan}\nsave(xs)\nscan()", :list),
    ("xs = []\nlater = (a in xs for a in b)\nsave(xs)", :list),
    ("xs = ys = []\nsave(ys)\n{scan}", :list),
    ("xs = []\nif a: xs = fetch()\n{scan}", :list),
    ("xs = []\n{scan}\neval(a)", :list),
    ("xs = []\nfor c in d:\n  if c: f()\n  {scan}\n  def f(): save(xs)", :list),
    ("xs = []\n{scan}\nys = xs\nsave(ys)", :companion),
    ("xs = []\nys = xs\n{scan}\nsave(ys)", :list),
    ("xs = []\nys = xs\n{scan}\nfor a in b: a in ys\nsave(xs)", :list),
    ("xs = []\nfor a in b: print(f'\{a in xs}')\nsave(xs)", :list),
    ("xs = []\nfor a in b: a in xs or xs.append(a)\nsave(xs)", :list),
    ("xs = []\nfor f in files:\n  {scan}\n  xs = []\n  save(xs)", :list),
    ("xs = []\ndef reset():\n  global xs\n  xs = []\nreset()\n{scan}\nsave(xs)", :list),
    ("kept = []\ndef load(): return kept\nsave(kept)\nxs = load()\n{scan}", :list),
  ] {
    found = advise(parse(source)).advice[0]
    expect found.depth() is not none and found.container == expected
  }
}

test "no index goes beside a list that a helper may still change, or may not return" {
  scan = "xs = load()\nfor a in b: xs.index(a)"
  hook = "def add(): made.append(1)\n  register(add)"
  for source in [
    "def load():\n  made = []\n  {hook}\n  return made\n{scan}",
    "def load():\n  if c: return []\n{scan}",
  ] {
    expect advise(parse(source)).advice[0].container == :indexed_list
  }
}

test "no index goes beside a list that's appended to through an import" {
  lib = "xs = []\ndef scan():\n  for a in b: xs.index(a)\nscan()"
  for (own, other) in [
    ("", "from lib import xs\nxs.append(a)"),
    ("import lib\nlib.xs.append(a)", ""),
  ] {
    source = "{lib}\n{own}"
    tree = parse_files([("lib.py", source[..]), ("a.py", other)])
    expect advise(tree).advice[0].container == :indexed_list
  }
}

test "a key that may be missing still isn't worked out for an empty list" {
  search = "for a in b: [r for r in xs if r.doi == k]"
  expect rewritten("xs = []\ndef f(k):\n  {search}").contains(" in xs.get(k, ()) ")
  expect rewritten("xs = []\ndef f(k):\n  del k\n  {search}").contains(" in xs and xs.get(k, ()) ")
}

test "a list that helpers both change and scan carries its index with it" {
  edited = rewritten("""
    def register(ids, doi):
        if doi not in ids: ids.append(doi)
        return ids.index(doi)
    def find(ids, prefix):
        return next(each for each in ids if each[0] == prefix)
    xs = []
    for doi in dois: print(register(xs, doi), find(xs, doi[0]))
    """)
  expect edited.starts_with("\nclass IndexedList(list):\n")
  expect edited.ends_with("""
    def register(ids, doi):
        if doi not in ids: ids.append(doi)
        return ids.index(doi)
    def find(ids, prefix):
        return next(each for each in ids.matching(prefix, lambda item: item[0]) if each[0] == prefix)
    xs = IndexedList()
    for doi in dois: print(register(xs, doi), find(xs, doi[0]))
    """)
}

test "a list that's scanned and shrinks counts its items" {
  expect container_for("xs = list(a)\nwhile xs:\n  if xs.pop() in xs: pass") == :counted_list
  expect container_for("xs = list(a)\nwhile xs:\n  if xs.pop(0) in xs: pass") == :counted_queue
}

test "a list whose index would keep being rebuilt gets the best other container" {
  for (step, expected) in [
    ("xs.pop(0) in xs\n  if a: xs = sorted(xs)", Container.queue),
    ("xs.pop() in xs\n  if a: xs = sorted(xs)", :list),
    ("if a not in xs: xs.append(a)\n  if a: xs = sorted(set(xs))", :ordered_table),
  ] {
    expect container_for("xs = []\nfor a in b:\n  {step}") == expected
  }
}

test "a list in an object that no script makes is kept, but its scans are still found" {
  found = advise(parse("""
    class Cleaner:
        def __init__(self): self.seen = []
        def is_seen(self, doi): return doi in self.seen
    """)).advice[0]
  expect found.list.name == "seen" and found.container == :list and found.depth() == 0
}

test "a value from unseen code is reported if it's used as a list and scanned, but isn't replaced" {
  expect container_for("xs = json.load(f)\nfor a in b:\n  if a not in xs: xs.append(a)") == :list
  expect advise(parse("xs = json.load(f)\nxs.append(a)")).advice.is_empty()
}

test "a list in a package is kept if the package's own module is imported" {
  lib = ("pkg/__init__.py", "xs = []\nfor a in b: a in xs")
  for (source, expected) in [("from pkg import xs", Container.set), ("import pkg", :list)] {
    expect advise(parse_files([lib, ("a.py", source)])).advice[0].container == expected
  }
}

test "helpers that only call each other return their list to unseen code" {
  expect container_for("""
    def walk(doi, xs=None):
        if xs is None: xs = []
        if doi not in xs: follow(doi, xs)
        return xs
    def follow(doi, seen):
        seen.append(doi)
        for other in cites(doi): walk(other, seen)
    """)
    == :list
}

test "a module's function isn't taken for the list method of the same name" {
  tree = parse_files([
    ("a.py", "import lib\nxs = []\nfor a in b:\n  if a not in xs: xs.append(a)\n  lib.extend(xs)"),
    ("lib.py", "from database import extend"),
  ])
  expect advise(tree).advice[0].container == :list
}

test "a list that an import adds to during a loop over it doesn't become a dict" {
  tree = parse_files([
    ("store.py", "xs = []\ndef add(a):\n  if a not in xs: xs.append(a)\nfor a in b: add(a)"),
    ("plugin.py", "from store import add\nadd(5)"),
    ("a.py", "from store import xs\nfor a in xs:\n  import plugin"),
  ])
  expect advise(tree).advice[0].container == :indexed_list
}

test "a global that recursion adds to during a loop over it doesn't become a deque" {
  expect container_for("""
    def visit(depth):
        global xs
        if depth == 0: xs = []
        xs.insert(0, depth)
        for a in xs:
            if more(): visit(depth + 1)
    visit(0)
    """)
    == :list
}

test "a list may hold duplicates if unseen code gets the row between the test and the append" {
  expect container_for("""
    from library import normalize
    xs = []
    for row in rows:
        if row['doi'] not in xs:
            normalize(row)
            xs.append(row['doi'])
    print(len(xs))
    """)
    == :companion
}

test "a search isn't indexed if unseen code can change what it seeks as it goes" {
  expect container_for("""
    import heapq
    xs, wanted = list(a), list(b)
    while wanted:
        for paper in xs:
            if paper.doi == wanted[0]: print(heapq.heappop(wanted))
    """)
    == :list
}

test "a scan inside an f-string is reported" {
  for (scan, expected) in [("xs.index(a)", Container.indexed_list), ("xs.pop(0)", :list)] {
    found = advise(parse("xs = list(b)\nfor a in b: print(f'\{{scan}}')")).advice[0]
    expect found.depth() == 1 and found.container == expected
  }
}

test "an edit doesn't run into the keyword before it" {
  expect rewritten("xs = None\nxs = xs or[]\nwhile a in xs: pass").contains("xs or set()")
}

test "a class isn't added above the import that it needs" {
  expect rewritten("from collections import deque;\nxs = []\nwhile xs.pop(0) in xs: pass")
    .starts_with("from collections import deque")
}

test "a list that's emptied at every turn gets the best container with no index" {
  for (scan, container) in [
    ("a in xs", Container.set),
    ("[r for r in xs if r.doi == a]", :keyed_table),
    ("a in xs and xs.pop(0)", :queue),
    ("a in xs and xs.pop()", :list),
  ] {
    expect container_for("xs = []\nfor a in b:\n  xs.clear()\n  xs.extend(a)\n  {scan}")
      == container
  }
}

test "a list is followed into and out of each kind of method" {
  (method, call) = each(
    ("def note(self, ys, a):", "c.note(xs, a)"),
    ("def note(self, a, ys):", "C.note(c, a, xs)"),
    ("def note(self, a, *, ys):", "D().note(a, ys=xs)"),
    ("@staticmethod\n  def note(ys, a):", "c.note(xs, a)"),
    ("@classmethod\n  def note(cls, ys, a):", "D.note(xs, a)"),
    ("def __init__(self, ys, a):", "D(xs, a)"),
  )
  edited = rewritten("""
    class C:
      def load(self): return list(b)
      {method}
        if a not in ys: ys.append(a)
    class D(C): pass
    c, d = C(None, a), D(None, a)
    xs = c.load()
    for a in b: {call}
    """)
  expect edited.contains("return set(b)") and edited.contains("ys.add(a)")
}

test "every method that a call may reach counts" {
  both = """
    class C:
      def use(self, ys): a in ys
    class D:
      def use(self, ys): ys.count(a)
    xs = list(b)
    """
  for (receiver, expected) in [
    ("C()", Container.set),
    ("(C() if a else D())", :indexed_list),
    ("(C() if a else load())", :list),
  ] {
    expect container_for("{both}\nfor a in b: {receiver}.use(xs)") == expected
  }
}

test "a list that's handed to a special method, or to an object that's out of sight, keeps its type" {
  use = each("c + xs", "xs == c", "c(xs)", "c.look(xs); save(c)")
  expect container_for("""
    class C:
      def __add__(self, ys): save(ys)
      def __eq__(self, ys): save(ys)
      def __call__(self, ys): save(ys)
      def look(self, ys): a in ys
    c, xs = C(), []
    for a in b:
      {use}
      xs.count(a)
    """)
    == :list
}

test "a method that's named like a list's doesn't make its object one, or change any key" {
  plan = advise(parse("""
    class C:
      def append(self, a): pass
      def clear(self): pass
      def __contains__(self, a): pass
    c, xs = C(), list(b)
    for a in b:
      if a not in c: c.append(any(r['doi'] == a for r in xs)); c.clear()
    """))
  expect plan.advice.map(each => each.container) == [:keyed_table]
}

test "an attribute is edited as a variable is, however it's reached" {
  edited = rewritten("""
    class Index:
      shared: ClassVar[list[str]] = []
      def __init__(self, rows): self.__seen, self.rows = [], rows
      def add(self, a):
        if a not in self.__seen: self.__seen.append(a)
        Index.shared += [a in self.shared]
    class Job: pass
    job = Job()
    job.index = Index([])
    for a in b:
      job.index.add(a)
      job.index.rows += a
      print([r for r in (job).index.rows if r.doi == a.doi], *job.index._Index__seen)
    """)
  expect edited.ends_with("""
    class Index:
      shared: ClassVar[set[str]] = set()
      def __init__(self, rows): self.__seen, self.rows = \{}, rows
      def add(self, a):
        if a not in self.__seen: self.__seen[a] = None
        Index.shared.update([a in self.shared])
    class Job: pass
    job = Job()
    job.index = Index(\{})
    for a in b:
      job.index.add(a)
      add_by_doi(job.index.rows, a)
      print([r for r in job.index.rows and job.index.rows.get(a.doi, ()) if r.doi == a.doi], *job.index._Index__seen)
    """)
}

test "the uses in properties and special methods count" {
  for (method, use, expected) in [
    ("def __contains__(self, a): return a in self.xs", "a in c", Container.set),
    ("@property\n  def all(self): return self.xs", "a in c.all", :set),
    ("@property\n  def all(self): return self.xs", "a in c.xs; save(c.all)", :list),
    ("def __eq__(self, other): save(other.xs)", "a in c.xs; c == C()", :list),
    ("def __getitem__(self, a): return self.xs", "a in c.xs", :list),
  ] {
    class = "class C:\n  def __init__(self): self.xs = []\n  {method}"
    expect container_for("{class}\nc = C()\nfor a in b: {use}") == expected
  }
}

test "an index beside an attribute is a new attribute, under a name that's free" {
  expect rewritten("""
    class C:
      shared = []
      def __init__(self): self.shared_index = 0
      def load(self, rows):
        self.rows = list(rows)
        self.__all = []
      def add(self, a):
        if a not in self.shared: C.shared.append(a)
        self.__all.append(f(a))
        self.rows.append(a)
    c = C(); c.load(b)
    for a in b: c.add([r.doi == a for r in c.rows if r.doi == a][0] in c._C__all)
    print(c.shared, c.rows, c._C__all)
    """)
    .ends_with("""
      class C:
        shared = []
        shared_index_2 = set()
        def __init__(self): self.shared_index = 0
        def load(self, rows):
          self.rows = list(rows)
          self.rows_by_doi = group_by_doi(self.rows)
          self.__all = []
          self.__all_index = set()
        def add(self, a):
          if a not in self.shared_index_2: C.shared.append(a); C.shared_index_2.add(a)
          self.__all.append(f(a))
          self.__all_index.add(self.__all[-1])
          self.rows.append(a)
          self.rows_by_doi.setdefault(a.doi, []).append(a)
      c = C(); c.load(b)
      for a in b: c.add([r.doi == a for r in c.rows_by_doi.get(a, ()) if r.doi == a][0] in c._C__all_index)
      print(c.shared, c.rows, c._C__all)
      """)
}

test "an attribute gets the best other advice if an index can't be kept beside it" {
  for (body, use, expected) in [
    ("pass", "c.xs.append(a)", Container.companion),
    ("__slots__ = ['xs']", "c.xs.append(a)", :indexed_list),
    ("def same(self): return self", "c.same().xs.append(a)", :indexed_list),
    ("def reset(self): self.xs = []", "c.xs.append(a or c.reset())", :indexed_list),
    ("pass", "C().xs = c.xs", :indexed_list),
    ("pass", "ys = c.xs; ys.append(a)", :indexed_list),
  ] {
    class = "class C:\n  def __init__(self): self.xs = []\n  {body}"
    expect container_for(
      "{class}\nc = C()\nfor a in b: c.xs.index(a)\nwhile a: {use}; c.xs.index(a)"
    ) == expected
  }
}

// Checks that a list gets an index beside it or is kept, as a global and as an attribute.
fn check_saving(use: Str, expected: Container) {
  helpers = """
    def add(SELF a):
      if a not in XS: XS.append(a)
    def fill(SELF):
      for a in b: OWNadd(a)
    def save(SELF): dump(XS)
    def run(SELF): OWNfill(); OWNsave()
    """
  as_global = "xs = []\n" + helpers.replace("SELF", "").replace("XS", "xs").replace("OWN", "")
  methods = helpers.replace("SELF", "self,").replace("XS", "self.xs").replace("OWN", "self.")
  as_class =
    "class C:\n  def __init__(self): self.xs = []\n  {methods.replace("\n", "\n  ")}\nc = C()"
  (heading, receiver) = each((as_global, ""), (as_class, "c."))

  // What nothing calls may run at any time, so `run` is left out unless it's used.
  lines = heading.lines().filter(line => use.contains("run") or not line.contains("run"))
  expect container_for("{lines.join("\n")}\n{use.replace("c.", receiver)}") == expected
}

test "a list that helpers or methods save after its last scan gets an index beside it" {
  use = each(
    "c.fill(); c.add(a)\nc.save(); c.save()",
    "c.run()",
    "def main():\n  c.fill()\n  for a in b: c.save()\nif a: main()",
    "try: c.fill()\nfinally: c.save()",
    "def main():\n  for a in b:\n    c.fill()\n    if a: return c.save()\nmain()",
  )
  check_saving(use, :companion)
}

test "a list that may be saved before a scan is kept" {
  use = each(
    "c.save()\nc.fill()",
    "for a in b:\n  c.fill()\n  c.save()",
    "c.run()\nc.run()",
    "c.run()\nc.add(a)",
    "c.fill()\nc.add(c.save())",
    "c.fill()\ntry: c.save()\nexcept E: c.add(a)",
    "c.fill()",
    "def main(): c.run()",
    "register(lambda: c.add(a))\nc.run()",
    "later = (c.add(a) for a in b)\nc.run()",
    "def f(n):\n  c.fill()\n  if n: f(n - 1)\n  c.fill()\n  c.save()\nf(2)",
  )
  check_saving(use, :list)
}

test "an object that's made afresh can be saved at each turn" {
  classes = """
    class C:
      def __init__(self): self.xs = []
      def fill(self):
        for a in b: a in self.xs
        return self
      def save(self): dump(self.xs)
    class Job:
      def __init__(self): self.c = C()
    """
  for (use, expected) in [
    ("for f in d:\n  c = C()\n  c.fill()\n  c.save()", Container.companion),
    ("def main():\n  j = Job()\n  j.c.fill()\n  j.c.save()", :companion),
    ("def run(c):\n  c.fill()\n  c.save()\nfor f in d: run(C())", :companion),
    ("c = C()\nfor f in d:\n  c.fill()\n  c = C()\n  c.save()", :list),
    ("for f in d:\n  if f: c = C()\n  c.fill()\n  c.save()", :list),
    ("old = C()\nfor f in d:\n  c = C()\n  old.fill()\n  c.save()\n  old = c", :list),
    ("old = C()\nfor f in d:\n  j = Job()\n  j.c = old\n  j.c.fill()\n  j.c.save()", :list),
    ("class D(C):\n  def __init__(self): self.xs = []; self.save()\nc = D()\nc.fill()", :list),
  ] {
    expect container_for("{classes}\nJob()\n{use}") == expected
  }
}

test "a save in one script doesn't come after the scans in another" {
  lib = "xs = []\ndef has(a): return a in xs\ndef save(): dump(xs)"
  scan = "for a in b: lib.has(a)"
  for (first, second, expected) in [
    ("{scan}\nlib.save()", "", Container.companion),
    ("lib.save()\nimport b", scan, Container.list),
  ] {
    (a, b) = ("import lib\n{first}", "import lib\n{second}")
    expect advise(parse_files([
      ("lib.py", lib),
      ("a.py", a[..]),
      ("b.py", b[..]),
    ])).advice[0].container == expected
  }
}

const dataclasses =
  "import dataclasses as dc\nfrom dataclasses import dataclass, field, InitVar, KW_ONLY"

test "a list is passed to the field that Python gives it to" {
  (fields, call) = each(
    ("ys: list\n  zs: list", "C(xs, load())"),
    ("zs: list\n  ys: list = None", "C(ys=xs, zs=load())"),
    ("n: ClassVar[int] = 0\n  zs: list = field(init=False)\n  ys: list", "C(xs)"),
    ("zs: list = dc.field(kw_only=True)\n  ys: list", "C(xs, zs=load())"),
    (
      "ys: list\n  _: KW_ONLY\n  zs: list\n@dc.dataclass()\nclass D(C):\n  n: int",
      "D(xs, 1, zs=load())",
    ),
    ("zs: InitVar[list]\n  ys: list\n  def __post_init__(self, zs): save(zs)", "C(load(), xs)"),
    ("ys: list\nclass D(C):\n  def __init__(self, ws): super().__init__(ws)", "D(xs)"),
  )
  expect container_for(
    "{dataclasses}\n@dataclass\nclass C:\n  {fields}\nxs = []\nc = {call}\nfor a in b: a in c.ys"
  ) == :set
}

test "a field keeps its type if its value may come from unseen code" {
  (value, call) = each(
    ("field(default_factory=list)", "C(**a)"),
    ("field(default_factory=list)", "C(load())"),
    ("field(default_factory=load)", "C([])"),
    ("field(default_factory=list, init=a)", "C([])"),
  )
  class = "@dataclass\nclass C:\n  xs: list = {value}"
  expect container_for("{dataclasses}\n{class}\nc = {call}\nfor a in b: a in c.xs") == :list
}

test "showing or comparing a dataclass does the same to its fields" {
  for (options, method, use, is_seen) in [
    ("", "", "print(c)", true),
    ("", "", "f'\{c}'", true),
    ("", "", "'%s' % c", true),
    ("", "", "c != C()", true),
    ("", "", "c in a", true),
    ("", "", "repr(outer)", true),
    ("", "", "outer == Outer()", true),
    ("", "def __str__(self): return ''", "repr(c)", true),
    ("", "def __str__(self): return ''", "print(c)", false),
    ("", "def __repr__(self): return ''", "print(c)", false),
    (", repr=False", "", "print(c)", false),
    (", repr=False", "", "c == C()", true),
    (", compare=False", "", "c == C()", false),
    ("", "", "c is None; len(c)", false),
  ] {
    found = container_for("""
      {dataclasses}
      @dataclass
      class C:
        xs: list = field(default_factory=list{options})
        {method}
      @dataclass
      class Outer:
        c: C = field(default_factory=C)
      outer = Outer()
      c = outer.c
      for a in b: a in c.xs
      {use}
      """)
    expect found == if is_seen { :companion } else { :set }
  }
}

test "a field's factory makes its new container" {
  for (use, factory) in [
    ("c.xs.pop(0)", "deque"),
    ("if a not in c.xs: c.xs.append(a); print(*c.xs)", "dict"),
    ("[r for r in c.xs if r.doi == a]", "dict"),
    ("c.xs.count(a)", "IndexedList"),
  ] {
    class = "@dataclass\nclass C:\n  xs: Any = field(default_factory=list)"
    expect rewritten("{dataclasses}\n{class}\nc = C()\nfor a in b:\n  {use}")
      .contains("(default_factory={factory})")
  }
}

test "an index beside a field is a field that isn't passed, shown or compared" {
  script = """
    {dataclasses}
    @dataclass(OPTIONS)
    class C:
      xs: list = dc.field(default_factory=list)
    c = C(GIVEN)
    for a in b:
      if a not in c.xs: c.xs.append(a)
    print(c)
    """
  plain = script.replace("OPTIONS", "").replace("GIVEN", "")
  expect rewritten(plain).contains(
    "\n  xs_index: set = dc.field(default_factory=set, init=False, repr=False, compare=False)\n"
  )

  (options, given) = each(("frozen=True", ""), ("slots=True", ""), ("", "[]"))
  expect container_for(script.replace("OPTIONS", options).replace("GIVEN", given)) == :indexed_list
  expect container_for("{plain}\nfor a in b: c.xs = c.xs + [a]\nfor a in b: a in c.xs")
    == :indexed_list
}

test "a dict of an object's own isn't taken for one of its records" {
  class = each(
    "class C:\n  def __init__(self): self.xs, self.counts = [], \{}",
    "@dataclass\nclass C:\n  xs: list = field(default_factory=list)\n  counts: dict = field(default_factory=dict)",
  )
  use = "for a in b: c.counts[a] = [r for r in c.xs if r['doi'] == a]"
  expect container_for("{dataclasses}\n{class}\nc = C()\n{use}") == :keyed_table
}

test "a scan is still found if its object comes back from a container under the same name" {
  found = advise(parse("""
    class Paper: pass
    def load():
      paper = Paper(); paper.xs = []; papers.append(paper)
    def scan():
      for paper in papers: a in paper.xs
    """)).advice[0]
  expect found.container == :list and found.depth() == 1
}

test "a module that's used like a list gets no advice" {
  tree = parse_files([("a.py", "import lib\nfor a in b: lib.append(a in lib)"), ("lib.py", "")])
  expect advise(tree).edits().is_empty()
}

// The list `xs` is made and scanned in a.py, and passed to an excluded helper.
fn plan_with_helper(scan: Str, helper: Str) -> Plan {
  advise(parse_files([
    ("a.py", "from vendor.lib import use\nxs = list(b)\nfor a in b:\n  {scan}\n  use(xs, a)"),
    ("vendor/lib.py", helper),
  ]))
}

fn container_with_helper(scan: Str, helper: Str) -> Container {
  plan = plan_with_helper(scan, helper)
  expect plan.edits().all(each => each.file == 0)
  plan.advice[0].container
}

// An excluded script's uses still count, and a list gets the best advice that doesn't edit them.
test container_with_helper {
  "pass", "def use(ys, y): y in ys"                     => :set
  "a in xs", "def use(ys, y): print(ys)"                => :companion
  "a in xs", "def use(ys, y): ys.append(y)"             => :indexed_list
  "pass", "def use(ys: list[str], y): y in ys"          => :indexed_list
  "xs.pop(0)", "def use(ys, y): ys.append(y)"           => :queue
  "a in xs", "def use(ys, y): ys.pop(0)"                => :counted_list
  "pass", "def use(ys, y): ys.pop(0)"                   => :list
  "pass", "def use(ys, y): [r for r in ys if r.k == y]" => :list
  "xs.count(a)", "def use(ys, y): y in ys\nuse([], 1)"  => :list
}

test "advice that's passed over leaves no import or helper behind" {
  helper = each("def use(ys, y): ys.pop(0)", "def use(ys, y): [r for r in ys if r.k == y]")
  expect plan_with_helper("pass", helper).edits().is_empty()
}

// Returns where each reported list is said to be made. The excluded script comes first.
fn homes(excluded: Str, own: Str) -> Text {
  tree = parse_files([
    ("vendor/lib.py", "def has(ids, a): return a in ids\n{excluded}"),
    ("a.py", "import vendor.lib as lib\n{own}"),
  ])
  advise(tree).advice.map(each => tree.place(each.list.home)).join(" ")
}

test homes {
  "xs = []\nwhile a in xs: pass", ""                              => ""
  "xs = []", "print(lib.xs)"                                      => ""
  "xs = []", "while a in lib.xs: lib.xs.append(a)"                => ""
  "def load(): return []", "xs = lib.load()\nwhile a in xs: pass" => ""
  "xs = json.load(f)", "while a in lib.xs: lib.xs.append(a)"      => ""
  "while a in row.ids: row.ids.append(a)", ""                     => ""
  "xs = []", "def f(ys): a in ys\nf(lib.xs)\nrun(f)"              => ""
  "", "xs = []\nwhile lib.has(xs, a): pass"                       => "a.py:2"
  "has([], a)", "xs = []\nwhile lib.has(xs, a): pass"             => "a.py:2"
  "has([], a)", "xs = json.load(f)\nwhile lib.has(xs, a): pass"   => "a.py:2"
  "", "while a in row.ids: row.ids.append(a)"                     => "a.py:2"
  "", "def f(ys): ys.pop(0)"                                      => "a.py:2"
}

test "a list that's only made in an excluded script gets no edit in mine either" {
  scan = each("while a not in xs: xs.append(a)", "while xs: xs.pop(0)", "while a: xs.index(a)")
  expect advise(parse_files([
    ("a.py", "from vendor.lib import load\nxs = load()\n{scan}"),
    ("vendor/lib.py", "def load(): return []"),
  ]))
    .edits()
    .is_empty()
}

test "only a helper that text names is taken to be replaced" {
  source = "def load(): return []\ndef run():\n  xs = load()\n  while a in xs: pass\n"
  expect container_for(source + "import_module(name)") == :companion
  expect container_for(source + "patch('a.load')") == :list
}

const doi_class = """
  class Doi(str):
    def __eq__(self, other): return self.lower() == other.lower()
    def __hash__(self): return hash(self.lower())
    @classmethod
    def parse(cls, text): return cls(text)
  @dataclass
  class Row:
    @classmethod
    def parse(cls, text): return cls()
  doi = Doi.parse(text)

  """

test "what unseen code returns only counts as having its own equality if the call gave it such a thing" {
  for (sought, expected) in [
    ("clean(doi)", Container.list),
    ("load(text, Doi)", :list),
    ("clean(\{'doi': [doi]})['year']", :list),
    ("Record(doi).year", :list),
    ("download(doi).year", :set),
    ("[doi][0].parse(a).parse(b).parse(c).parse(d)", :list),
    ("load(text)", :set),
    ("load(text).doi", :set),
    ("doi.lower()", :set),
    ("str(doi) + f'\{doi}' + '%s' % doi + ', '.join([doi])", :set),
    ("Row.parse(text)", :set),
  ] {
    expect container_for("{doi_class}xs = []\nwhile {sought} in xs: pass") == expected
  }
}

test "an object that's nested too deeply to follow still isn't hashed" {
  source =
    "{doi_class}a = doi\nfor _ in b: a = [a]\nwhile c: a = a[0]\nxs = []\nwhile a[0] in xs: pass"
  expect container_for(source) == :list
}

test "a class that unseen code is given isn't taken to be called with its own objects" {
  source = "{doi_class}run(Doi.parse, texts)\nxs = []\nwhile a in xs: Doi.parse(a)"
  expect container_for(source) == :set
}
