// The reports on lists that are made in the helper or the loop that scans them.
import ./reporting { report_on }

test "a list that a recursive helper starts and hands on is scanned again" {
  expect report_on(
    "walk.py",
    """
      from store import cites


      def walk(doi, seen=None):
          if seen is None:
              seen = []
          if doi in seen:
              return
          seen.append(doi)
          print(doi)
          for other in cites(doi):
              walk(other, seen)


      walk("10.1/0")
      """,
  ) == """
    1. seen (walk.py:6): replace it with a set
       Order doesn't matter. It never holds duplicates. Positions don't matter.
       This assumes that its items can be hashed.
       walk.py:7: scanned for an item, inside 1 loop (no edit)
       walk.py:5: tested for being empty or None (no edit)
       walk.py:6: created
         -         seen = []
         +         seen = set()
       walk.py:9: appended to, if the item is new
         -     seen.append(doi)
         +     seen.add(doi)
       walk.py:12: passed on (no edit)

    1 of 1 list in 1 file can be faster.

    """
}

test "a list that's loaded at the first check is scanned again" {
  expect report_on(
    "check.py",
    """
      from store import read_dois, read_retracted

      retracted = None


      def is_retracted(doi):
          global retracted
          if retracted is None:
              retracted = list(read_retracted())
          return doi in retracted


      for doi in read_dois():
          print(doi, is_retracted(doi))
      """,
  ) == """
    1. retracted (check.py:9): replace it with a set
       Order doesn't matter. Duplicates don't matter. Positions don't matter.
       This assumes that its items can be hashed.
       check.py:10: scanned for an item, inside 1 loop (no edit)
       check.py:8: tested for being empty or None (no edit)
       check.py:9: created
         -         retracted = list(read_retracted())
         +         retracted = set(read_retracted())

    1 of 1 list in 1 file can be faster.

    """
}

test "a list that's started by `or` and handed on is scanned again" {
  expect report_on(
    "walk.py",
    """
      from store import cites


      def walk(doi, seen=None):
          seen = seen or []
          if doi in seen:
              return
          seen.append(doi)
          print(doi)
          for other in cites(doi):
              walk(other, seen)


      walk("10.1/0")
      """,
  ) == """
    1. seen (walk.py:5): replace it with a set
       Order doesn't matter. It never holds duplicates. Positions don't matter.
       This assumes that its items can be hashed.
       walk.py:6: scanned for an item, inside 1 loop (no edit)
       walk.py:5: passed on (no edit)
       walk.py:5: created
         -     seen = seen or []
         +     seen = seen or set()
       walk.py:8: appended to, if the item is new
         -     seen.append(doi)
         +     seen.add(doi)
       walk.py:11: passed on (no edit)

    1 of 1 list in 1 file can be faster.

    """
}

test "a list that a helper returns and gets back is scanned again" {
  expect report_on(
    "count.py",
    """
      from store import read_dois


      def note(doi, seen=None):
          if seen is None:
              seen = []
          if doi not in seen:
              seen.append(doi)
          return seen


      found = None
      for doi in read_dois():
          found = note(doi, found)
      print(len(found))
      """,
  ) == """
    1. seen (count.py:6): replace it with a set
       Order doesn't matter. It never holds duplicates. Positions don't matter.
       This assumes that its items can be hashed.
       count.py:7: scanned for an item, inside 1 loop (no edit)
       count.py:5: tested for being empty or None (no edit)
       count.py:6: created
         -         seen = []
         +         seen = set()
       count.py:8: appended to, if the item is new
         -         seen.append(doi)
         +         seen.add(doi)
       count.py:9: passed on (no edit)
       count.py:14: passed on (no edit)
       count.py:14: passed on (no edit)
       count.py:15: measured (no edit)

    1 of 1 list in 1 file can be faster.

    """
}

test "a list that's loaded at the first lookup becomes a table" {
  expect report_on(
    "find.py",
    """
      from store import read_dois, read_papers

      papers = None


      def find(doi):
          global papers
          if papers is None:
              papers = list(read_papers())
          for paper in papers:
              if paper.doi == doi:
                  return paper


      for doi in read_dois():
          print(find(doi))
      """,
  ) == """
    1. papers (find.py:9): replace it with a keyed table (a dict of the items with each key, in order)
       Order matters (find.py:10). Duplicates matter (find.py:10). Positions don't matter.
       This assumes that every item has item.doi, which can be hashed, and which unseen code leaves alone.
       find.py:10: scanned for a key, inside 1 loop
         -     for paper in papers:
         +     for paper in papers.get(doi, ()):
       find.py:8: tested for being empty or None (no edit)
       find.py:9: created
         -         papers = list(read_papers())
         +         papers = group_by_doi(list(read_papers()))

    Add to find.py, above line 2:
         +
         + def add_by_doi(table, items):
         +     for item in items:
         +         table.setdefault(item.doi, []).append(item)
         +
         +
         + def group_by_doi(items):
         +     table = \{}
         +     add_by_doi(table, items)
         +     return table
         +

    1 of 1 list in 1 file can be faster.

    """
}

test "a list that's made on first need is ranked by its depth" {
  expect report_on(
    "rank.py",
    """
      from store import read_papers, read_retracted

      banned = ["spam", "test"]
      retracted = None


      def is_retracted(doi):
          global retracted
          if retracted is None:
              retracted = list(read_retracted())
          return doi in retracted


      for paper in read_papers():
          if paper.source not in banned:
              for doi in paper.cites:
                  print(doi, is_retracted(doi))
      """,
  ) == """
    1. retracted (rank.py:10): replace it with a set
       Order doesn't matter. Duplicates don't matter. Positions don't matter.
       This assumes that its items can be hashed.
       rank.py:11: scanned for an item, inside 2 loops (no edit)
       rank.py:9: tested for being empty or None (no edit)
       rank.py:10: created
         -         retracted = list(read_retracted())
         +         retracted = set(read_retracted())

    2. banned (rank.py:3): replace it with a set
       Order doesn't matter. It never holds duplicates. Positions don't matter.
       This assumes that its items can be hashed.
       rank.py:15: scanned for an item, inside 1 loop (no edit)
       rank.py:3: created
         - banned = ["spam", "test"]
         + banned = \{"spam", "test"}

    2 of 2 lists in 1 file can be faster.

    """
}

test "a list that's made in a loop's first turn is kept for the real reason" {
  expect report_on(
    "saved.py",
    """
      from store import read_dois, read_retracted, save

      retracted = None
      for doi in read_dois():
          if retracted is None:
              retracted = list(read_retracted())
              save(retracted)
          print(doi, doi in retracted)
      """,
  ) == """
    1. retracted (saved.py:6): keep it as it is
       Order, duplicates and positions may all matter.
       It keeps its type, since it's passed or stored where it can't be followed (saved.py:7).
       saved.py:8: scanned for an item, inside 1 loop

    0 of 1 list in 1 file can be faster.

    """
}

test "a list that's made afresh and scanned once is left alone" {
  expect report_on(
    "fresh.py",
    """
      from store import cites, read_lines


      def walk(doi):
          parts = doi.split("/")
          if "draft" in parts:
              return
          for other in cites(doi):
              walk(other)


      for line in read_lines():
          if line:
              words = line.split()
              if "retracted" not in words:
                  walk(line)
      """,
  ) == """
    These stay as they are, since no scan was found to repeat on them:
       parts (fresh.py:5)
       words (fresh.py:14)

    0 of 2 lists in 1 file can be faster.

    """
}
