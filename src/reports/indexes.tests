// The reports on which index a list gets, if it's sorted, remade or emptied between scans.
import ./reporting { report_on }

test "a list that's sorted after each new item is kept" {
  expect report_on(
    "keep_sorted.py",
    """
      from store import read_dois

      seen = []
      for doi in read_dois():
          if doi not in seen:
              seen.append(doi)
              seen.sort()
      print(seen)
      """,
  ) == """
    1. seen (keep_sorted.py:3): keep it as it is
       Order matters (keep_sorted.py:7). It never holds duplicates. Positions matter (keep_sorted.py:8).
       An index could be rebuilt as often as it's used (keep_sorted.py:7).
       keep_sorted.py:5: scanned for an item, inside 1 loop

    0 of 1 list in 1 file can be faster.

    """
}

test "a list that grows by a sum is kept" {
  expect report_on(
    "grow.py",
    """
      import json
      from store import read_dois

      seen = []
      for doi in read_dois():
          if doi not in seen:
              seen = seen + [doi]
      print(json.dumps(seen))
      """,
  ) == """
    1. seen (grow.py:4): keep it as it is
       Order, duplicates and positions may all matter.
       An index could be rebuilt as often as it's used (grow.py:7).
       grow.py:6: scanned for an item, inside 1 loop

    0 of 1 list in 1 file can be faster.

    """
}

test "a list that may be cut back to a slice is kept" {
  expect report_on(
    "recent.py",
    """
      from store import read_dois

      recent = []
      for doi in read_dois():
          if doi in recent:
              print("again", doi)
          recent.append(doi)
          if len(recent) > 1000:
              recent = recent[-1000:]
      """,
  ) == """
    1. recent (recent.py:3): keep it as it is
       Order matters (recent.py:9). Duplicates matter (recent.py:8). Positions matter (recent.py:9).
       An index could be rebuilt as often as it's used (recent.py:9).
       recent.py:5: scanned for an item, inside 1 loop

    0 of 1 list in 1 file can be faster.

    """
}

test "a list that one helper searches and another sorts is kept" {
  expect report_on(
    "papers.py",
    """
      from store import read_papers


      def find(papers, doi):
          for paper in papers:
              if paper["doi"] == doi:
                  return paper


      def add(papers, paper):
          papers.append(paper)
          papers.sort(key=lambda each: each["year"])


      known = []
      for new in read_papers():
          print(find(known, new["doi"]))
          add(known, new)
      """,
  ) == """
    1. known (papers.py:15): keep it as it is
       Order matters (papers.py:5). Duplicates matter (papers.py:5). Positions don't matter.
       An index could be rebuilt as often as it's used (papers.py:12).
       papers.py:5: scanned for a key, inside 1 loop

    0 of 1 list in 1 file can be faster.

    """
}

test "a list that's filtered as it's scanned is kept, with its usual rank" {
  expect report_on(
    "wanted.py",
    """
      from store import cites, read_dois, read_retracted, read_wanted

      retracted = list(read_retracted())
      wanted = list(read_wanted())
      for doi in read_dois():
          if doi in retracted:
              continue
          for cited in cites(doi):
              if cited in wanted:
                  wanted = [each for each in wanted if each != cited]
      print(wanted)
      """,
  ) == """
    1. wanted (wanted.py:4): keep it as it is
       Order matters (wanted.py:10). Duplicates matter (wanted.py:10). Positions matter (wanted.py:11).
       An index could be rebuilt as often as it's used (wanted.py:10).
       wanted.py:9: scanned for an item, inside 2 loops

    2. retracted (wanted.py:3): replace it with a set
       Order doesn't matter. Duplicates don't matter. Positions don't matter.
       This assumes that its items can be hashed.
       wanted.py:6: scanned for an item, inside 1 loop (no edit)
       wanted.py:3: created
         - retracted = list(read_retracted())
         + retracted = set(read_retracted())

    1 of 2 lists in 1 file can be faster.

    """
}

test "a list that's only sorted in an outer loop gets an index" {
  expect report_on(
    "batches.py",
    """
      from store import read_batches

      seen = []
      for batch in read_batches():
          for doi in batch:
              if doi not in seen:
                  seen.append(doi)
          seen = sorted(seen)
      print(seen)
      """,
  ) == """
    1. seen (batches.py:3): keep it, and add a companion index
       Order matters (batches.py:8). Duplicates matter (batches.py:8). Positions matter (batches.py:9).
       This assumes that its items can be hashed.
       batches.py:6: scanned for an item, inside 2 loops
         -         if doi not in seen:
         +         if doi not in seen_index:
       batches.py:3: created
           seen = []
         + seen_index = set()
       batches.py:7: appended to, if the item is new
                       seen.append(doi)
         +             seen_index.add(doi)
       batches.py:8: created
               seen = sorted(seen)
         +     seen_index = set(seen)
       batches.py:8: read in order (no edit)
       batches.py:9: shown, compared, sliced or copied as a list (no edit)

    1 of 1 list in 1 file can be faster.

    """
}

test "a list that's only sorted as it's loaded gets an index" {
  expect report_on(
    "journals.py",
    """
      from store import read_cited, read_rows

      last = None
      for journal, doi in read_rows():
          if journal != last:
              last = journal
              cited = list(read_cited(journal))
              cited = sorted(cited)
          print(doi in cited, cited[0])
      """,
  ) == """
    1. cited (journals.py:7): keep it, and add a companion index
       Order matters (journals.py:8). Duplicates matter (journals.py:8). Positions don't matter.
       This assumes that its items can be hashed.
       journals.py:9: scanned for an item, inside 1 loop
         -     print(doi in cited, cited[0])
         +     print(doi in cited_index, cited[0])
       journals.py:7: created
                   cited = list(read_cited(journal))
         +         cited_index = set(cited)
       journals.py:8: created
                   cited = sorted(cited)
         +         cited_index = set(cited)
       journals.py:8: read in order (no edit)
       journals.py:9: read at one end (no edit)

    1 of 1 list in 1 file can be faster.

    """
}

test "a list that would get no index anyway is kept for its own reason" {
  for (step, reason) in [
    ("save(xs)", "It keeps its type, since it's passed or stored where it can't be followed"),
    ("xs.append([a])", "Its items look as if they can't be hashed"),
    ("xs.pop()", "Nothing faster supports all that's done to it."),
  ] {
    expect report_on("a.py", "xs = []\nwhile a in xs:\n  xs.sort()\n  {step}").contains(reason)
  }
}

test "a list that's emptied at every turn gets no index" {
  expect report_on(
    "refs.py",
    """
      from store import cites, read_dois

      refs = []
      for doi in read_dois():
          refs.clear()
          refs.extend(cites(doi))
          if doi in refs:
              print(doi, refs[0], refs[-1])
      """,
  ) == """
    1. refs (refs.py:3): keep it as it is
       Order matters (refs.py:8). Duplicates matter (refs.py:8). Positions don't matter.
       An index could be rebuilt as often as it's used (refs.py:5).
       refs.py:7: scanned for an item, inside 1 loop

    0 of 1 list in 1 file can be faster.

    """
}

test "a list that's emptied in an outer loop keeps its index" {
  expect report_on(
    "refs.py",
    """
      from store import cites, read_dois, read_wanted

      refs = []
      for doi in read_dois():
          refs.clear()
          refs.extend(cites(doi))
          for wanted in read_wanted():
              if wanted in refs:
                  print(doi, refs[0], refs[-1])
      """,
  )
    .starts_with("""
      1. refs (refs.py:3): make it a list that carries a companion index
         Order matters (refs.py:9). Duplicates matter (refs.py:9). Positions don't matter.
         This assumes that its items can be hashed.
         refs.py:8: scanned for an item, inside 2 loops (no edit)
         refs.py:3: created
           - refs = []
           + refs = IndexedList()
         refs.py:5: cleared (no edit)
         refs.py:6: extended (no edit)
         refs.py:9: read at one end (no edit)
         refs.py:9: read at one end (no edit)

      Add to refs.py, above line 2:
      """)
}
