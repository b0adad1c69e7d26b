// The reports on lists that are scanned through a sum, or through an object that's out of sight.
import ./reporting { report_on, report_on_files }

test "a record's list that's scanned in a loop has an entry" {
  files = [
    (
      "main.py",
      """
        from store import read_papers, read_retracted

        class Paper:
            def __init__(self, refs):
                self.refs = list(refs)

        papers = [Paper(refs) for refs in read_papers()]
        for paper in papers:
            for doi in read_retracted():
                print(doi in paper.refs)
        """,
    ),
  ]
  expect report_on_files(files) == """
    1. refs (main.py:5): keep it as it is
       Order, duplicates and positions may all matter.
       It keeps its type, since it's within reach of code that can't be seen (main.py:7).
       main.py:10: scanned for an item, inside 2 loops

    These stay as they are, since no scan was found to repeat on them:
       papers (main.py:7)

    0 of 2 lists in 1 file can be faster.

    """
}

test "a scan of a record that's looked up is ranked as usual" {
  files = [
    (
      "main.py",
      """
        from store import read_papers, read_retracted

        skipped = list(read_retracted())

        class Paper:
            def __init__(self, refs):
                self.refs = list(refs)

        papers = \{doi: Paper(refs) for doi, refs in read_papers()}
        for citing in papers:
            if citing not in skipped:
                for cited in read_retracted():
                    print(papers[citing].refs.count(cited))
        """,
    ),
  ]
  expect report_on_files(files) == """
    1. refs (main.py:7): keep it as it is
       Order, duplicates and positions may all matter.
       It keeps its type, since it's within reach of code that can't be seen (main.py:9).
       main.py:13: scanned to count an item, inside 2 loops

    2. skipped (main.py:3): replace it with a set
       Order doesn't matter. Duplicates don't matter. Positions don't matter.
       This assumes that its items can be hashed.
       main.py:11: scanned for an item, inside 1 loop (no edit)
       main.py:3: created
         - skipped = list(read_retracted())
         + skipped = set(read_retracted())

    1 of 2 lists in 1 file can be faster.

    """
}

test "each list in a sum that's scanned has an entry, and keeps its edits" {
  expect report_on(
    "main.py",
    """
      old = list(read_old())
      new = []
      for doi in read_dois():
          if doi not in old + new:
              new.append(doi)
      for doi in read_dois():
          print(doi in new)
      """,
  ) == """
    1. old (main.py:1): keep it as it is
       Order matters (main.py:4). Duplicates matter (main.py:4). Positions matter (main.py:4).
       Nothing faster supports all that's done to it.
       main.py:4: scanned for an item, inside 1 loop

    2. new (main.py:2): keep it, and add a companion index
       Order matters (main.py:4). Duplicates matter (main.py:4). Positions matter (main.py:4).
       This assumes that its items can be hashed.
       main.py:4: scanned for an item, inside 1 loop, and still slow (no edit)
       main.py:7: scanned for an item, inside 1 loop
         -     print(doi in new)
         +     print(doi in new_index)
       main.py:2: created
           new = []
         + new_index = set()
       main.py:4: shown, compared, sliced or copied as a list (no edit)
       main.py:5: appended to
                   new.append(doi)
         +         new_index.add(doi)

    1 of 2 lists in 1 file can be faster.

    """
}
