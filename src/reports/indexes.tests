// The reports on which index a list gets, if it's sorted, remade or emptied between scans.
import ./reporting { report_on }

test "a list that's sorted after each new item is kept" {
  expect report_on(
    "keep_sorted.py",
    """
      from store import read_dois

      seen = []
      for doi in read_dois():
          if doi not in seen:
              seen.append(doi)
              seen.sort()
      print(seen)
      """,
  ) == """
    1. seen (keep_sorted.py:3): keep it as it is
       Order matters (keep_sorted.py:7). It never holds duplicates. Positions matter (keep_sorted.py:8).
       An index could be rebuilt as often as it's used (keep_sorted.py:7).
       keep_sorted.py:5: scanned for an item, inside 1 loop

    0 of 1 list in 1 file can be faster.

    """
}

test "a list that grows by a sum is kept" {
  expect report_on(
    "grow.py",
    """
      import json
      from store import read_dois

      seen = []
      for doi in read_dois():
          if doi not in seen:
              seen = seen + [doi]
      print(json.dumps(seen))
      """,
  ) == """
    1. seen (grow.py:4): keep it as it is
       Order, duplicates and positions may all matter.
       An index could be rebuilt as often as it's used (grow.py:7).
       grow.py:6: scanned for an item, inside 1 loop

    0 of 1 list in 1 file can be faster.

    """
}

test "a list that may be cut back to a slice is kept" {
  expect report_on(
    "recent.py",
    """
      from store import read_dois

      recent = []
      for doi in read_dois():
          if doi in recent:
              print("again", doi)
          recent.append(doi)
          if len(recent) > 1000:
              recent = recent[-1000:]
      """,
  ) == """
    1. recent (recent.py:3): keep it as it is
       Order matters (recent.py:9). Duplicates matter (recent.py:8). Positions matter (recent.py:9).
       An index could be rebuilt as often as it's used (recent.py:9).
       recent.py:5: scanned for an item, inside 1 loop

    0 of 1 list in 1 file can be faster.

    """
}

test "a list that one helper searches and another sorts is kept" {
  expect report_on(
    "papers.py",
    """
      from store import read_papers


      def find(papers, doi):
          for paper in papers:
              if paper["doi"] == doi:
                  return paper


      def add(papers, paper):
          papers.append(paper)
          papers.sort(key=lambda each: each["year"])


      known = []
      for new in read_papers():
          print(find(known, new["doi"]))
          add(known, new)
      """,
  ) == """
    1. known (papers.py:15): keep it as it is
       Order matters (papers.py:5). Duplicates matter (papers.py:5). Positions don't matter.
       An index could be rebuilt as often as it's used (papers.py:12).
       papers.py:5: scanned for a key, inside 1 loop

    0 of 1 list in 1 file can be faster.

    """
}

test "a list that's filtered as it's scanned is kept, with its usual rank" {
  expect report_on(
    "wanted.py",
    """
      from store import cites, read_dois, read_retracted, read_wanted

      retracted = list(read_retracted())
      wanted = list(read_wanted())
      for doi in read_dois():
          if doi in retracted:
              continue
          for cited in cites(doi):
              if cited in wanted:
                  wanted = [each for each in wanted if each != cited]
      print(wanted)
      """,
  ) == """
    1. wanted (wanted.py:4): keep it as it is
       Order matters (wanted.py:10). Duplicates matter (wanted.py:10). Positions matter (wanted.py:11).
       An index could be rebuilt as often as it's used (wanted.py:10).
       wanted.py:9: scanned for an item, inside 2 loops

    2. retracted (wanted.py:3): replace it with a set
       Order doesn't matter. Duplicates don't matter. Positions don't matter.
       This assumes that its items can be hashed.
       wanted.py:6: scanned for an item, inside 1 loop (no edit)
       wanted.py:3: created
         - retracted = list(read_retracted())
         + retracted = set(read_retracted())

    1 of 2 lists in 1 file can be faster.

    """
}

test "a list that's only sorted in an outer loop gets an index" {
  expect report_on(
    "batches.py",
    """
      from store import read_batches

      seen = []
      for batch in read_batches():
          for doi in batch:
              if doi not in seen:
                  seen.append(doi)
          seen = sorted(seen)
      print(seen)
      """,
  ) == """
    1. seen (batches.py:3): keep it, and add a companion index
       Order matters (batches.py:8). Duplicates matter (batches.py:8). Positions matter (batches.py:9).
       This assumes that its items can be hashed.
       batches.py:6: scanned for an item, inside 2 loops
         -         if doi not in seen:
         +         if doi not in seen_index:
       batches.py:3: created
           seen = []
         + seen_index = set()
       batches.py:7: appended to, if the item is new
                       seen.append(doi)
         +             seen_index.add(doi)
       batches.py:8: created
               seen = sorted(seen)
         +     seen_index = set(seen)
       batches.py:8: read in order (no edit)
       batches.py:9: shown, compared, sliced or copied as a list (no edit)

    1 of 1 list in 1 file can be faster.

    """
}

test "a list that's only sorted as it's loaded gets an index" {
  expect report_on(
    "journals.py",
    """
      from store import read_cited, read_rows

      last = None
      for journal, doi in read_rows():
          if journal != last:
              last = journal
              cited = list(read_cited(journal))
              cited = sorted(cited)
          print(doi in cited, cited[0])
      """,
  ) == """
    1. cited (journals.py:7): keep it, and add a companion index
       Order matters (journals.py:8). Duplicates matter (journals.py:8). Positions don't matter.
       This assumes that its items can be hashed.
       journals.py:9: scanned for an item, inside 1 loop
         -     print(doi in cited, cited[0])
         +     print(doi in cited_index, cited[0])
       journals.py:7: created
                   cited = list(read_cited(journal))
         +         cited_index = set(cited)
       journals.py:8: created
                   cited = sorted(cited)
         +         cited_index = set(cited)
       journals.py:8: read in order (no edit)
       journals.py:9: read at one end (no edit)

    1 of 1 list in 1 file can be faster.

    """
}

test "a list that would get no index anyway is kept for its own reason" {
  for (step, reason) in [
    ("save(xs)", "It keeps its type, since it's passed or stored where it can't be followed"),
    ("xs.append([a])", "Its items look as if they can't be hashed"),
    ("xs.pop()", "Nothing faster supports all that's done to it."),
  ] {
    expect report_on("a.py", "xs = []\nwhile a in xs:\n  xs.sort()\n  {step}").contains(reason)
  }
}

test "a list that's emptied at every turn gets no index" {
  expect report_on(
    "refs.py",
    """
      from store import cites, read_dois

      refs = []
      for doi in read_dois():
          refs.clear()
          refs.extend(cites(doi))
          if doi in refs:
              print(doi, refs[0], refs[-1])
      """,
  ) == """
    1. refs (refs.py:3): keep it as it is
       Order matters (refs.py:8). Duplicates matter (refs.py:8). Positions don't matter.
       An index could be rebuilt as often as it's used (refs.py:5).
       refs.py:7: scanned for an item, inside 1 loop

    0 of 1 list in 1 file can be faster.

    """
}

test "a list that's emptied in an outer loop keeps its index" {
  expect report_on(
    "refs.py",
    """
      from store import cites, read_dois, read_wanted

      refs = []
      for doi in read_dois():
          refs.clear()
          refs.extend(cites(doi))
          for wanted in read_wanted():
              if wanted in refs:
                  print(doi, refs[0], refs[-1])
      """,
  )
    .starts_with("""
      1. refs (refs.py:3): make it a list that carries a companion index
         Order matters (refs.py:9). Duplicates matter (refs.py:9). Positions don't matter.
         This assumes that its items can be hashed.
         refs.py:8: scanned for an item, inside 2 loops (no edit)
         refs.py:3: created
           - refs = []
           + refs = IndexedList()
         refs.py:5: cleared (no edit)
         refs.py:6: extended (no edit)
         refs.py:9: read at one end (no edit)
         refs.py:9: read at one end (no edit)

      Add to refs.py, above line 2:
      """)
}

test "a list that's loaded by a sum at each turn gets a lazy index" {
  source = """
    dois = ("10.1/a", "10.1/b", "10.1/a")
    ids = []
    for doi in dois:
        ids = ids + [doi]
    for doi in dois:
        print(ids.index(doi))
    """
  expect report_on("main.py", source) == """
    1. ids (main.py:2): keep it, and add a companion index
       Order matters (main.py:4). Duplicates matter (main.py:4). Positions matter (main.py:4).
       This assumes that its items can be hashed.
       main.py:6: scanned for an item's position, inside 1 loop
         -     print(ids.index(doi))
         +     print(ids_index.index(doi))
       main.py:2: created
           ids = []
         + ids_index = LazyIndex(ids)
       main.py:4: created
               ids = ids + [doi]
         +     ids_index = LazyIndex(ids)
       main.py:4: shown, compared, sliced or copied as a list (no edit)

    Add to main.py, above line 1:
         +
         + class LazyIndex:
         +     \"""A companion index, which costs nothing until a lookup takes in its list's new items.
         +
         +     Until the last lookup, the list may be appended to, but not changed in other ways.
         +     \"""
         +
         +     def __init__(self, items):
         +         self.items, self.indexes = items, \{}
         +
         +     def positions(self, wanted, key=lambda item: item):
         +         done, index = self.indexes.get(key.__code__, (0, \{}))
         +         for at in range(done, len(self.items)):
         +             index.setdefault(key(self.items[at]), []).append(at)
         +         self.indexes[key.__code__] = len(self.items), index
         +         return index.get(wanted, ())
         +
         +     def matching(self, wanted, key):
         +         return (self.items[at] for at in self.positions(wanted, key))
         +
         +     def __contains__(self, item):
         +         return len(self.positions(item)) > 0
         +
         +     def index(self, item):
         +         found = self.positions(item)
         +         return found[0] if found else self.items.index(item)
         +

    1 of 1 list in 1 file can be faster.

    """
}

test "a list that's removed from and shown counts its items" {
  source = """
    pending = ["10.1/a", "10.1/b", "10.1/a"]
    for doi in ("10.1/a", "10.1/c"):
        if doi in pending:
            pending.remove(doi)
    print(pending)
    """
  expect report_on("main.py", source) == """
    1. pending (main.py:1): make it a list that carries a companion count of its items
       Order matters (main.py:5). Duplicates matter (main.py:4). Positions matter (main.py:5).
       This assumes that its items can be hashed.
       main.py:3: scanned for an item, inside 1 loop (no edit)
       main.py:4: scanned to remove an item that's there, inside 1 loop, and still slow (no edit)
       main.py:1: created
         - pending = ["10.1/a", "10.1/b", "10.1/a"]
         + pending = CountedList(["10.1/a", "10.1/b", "10.1/a"])
       main.py:5: shown, compared, sliced or copied as a list (no edit)

    Add to main.py, above line 1:
         +
         + class CountedList(list):
         +     \"""Counts each item, from the first scan on. Only the methods below may change it.\"""
         +
         +     counts = None
         +
         +     def tally(self, item, change):
         +         if self.counts is not None and (count := self.counts.pop(item, 0) + change):
         +             self.counts[item] = count
         +         return item
         +
         +     def start_counting(self):
         +         self.counts = \{}
         +         for item in self:
         +             self.counts[item] = self.counts.get(item, 0) + 1
         +         return self.counts
         +
         +     def __contains__(self, item):
         +         return item in (self.counts or self.start_counting())
         +
         +     def count(self, item):
         +         return (self.counts or self.start_counting()).get(item, 0)
         +
         +     def append(self, item):
         +         super().append(self.tally(item, 1))
         +
         +     def extend(self, items):
         +         for item in list(items) if items is self else items:
         +             self.append(item)
         +
         +     def __iadd__(self, items):
         +         self.extend(items)
         +         return self
         +
         +     def insert(self, at, item):
         +         super().insert(at, self.tally(item, 1))
         +
         +     def pop(self, *at):
         +         return self.tally(super().pop(*at), -1)
         +
         +     def remove(self, item):
         +         super().remove(item)
         +         self.tally(item, -1)
         +
         +     def clear(self):
         +         super().clear()
         +         self.counts = None
         +

    1 of 1 list in 1 file can be faster.

    """
}

test "a list that's both sorted and emptied is kept for whichever comes first" {
  source = """
    batch = ["10.1/b"]
    for doi in ("10.1/a", "10.1/b"):
        batch.append(doi)
        print(batch.count(doi))
        if doi > "10.1/a":
            batch.sort()
        batch.clear()
    """
  expect report_on("main.py", source) == """
    1. batch (main.py:1): keep it as it is
       Order matters (main.py:6). Duplicates matter (main.py:4). Positions don't matter.
       An index could be rebuilt as often as it's used (main.py:6).
       main.py:4: scanned to count an item, inside 1 loop

    0 of 1 list in 1 file can be faster.

    """
}
