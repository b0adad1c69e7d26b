// Tests of how a report is worded. Those of what it says about each subject are in reports/.
import ./reports/reporting { patch_for, report_on, report_on_files }

test "a line is shown the same however it ends" {
  source = "xs = [a,\n  b]\nwhile a in xs: xs.append(a)\n"
  expect report_on("a.py", source.replace("\n", each("\r\n", "\r"))) == report_on("a.py", source)
}

test "a list that's kept for an excluded script's sake says so" {
  expect report_on_files([
    ("crawl.py", "from vendor.jobs import drain\n\ntodo = list(read_dois())\ndrain(todo)\n"),
    ("vendor/jobs.py", "def drain(jobs):\n    while jobs:\n        print(jobs.pop(0))\n"),
  ]) == """
    1. todo (crawl.py:3): keep it as it is
       Order matters (vendor/jobs.py:3). Duplicates matter (vendor/jobs.py:3). Positions don't matter.
       Its edits would change an excluded script (vendor/jobs.py:3).
       vendor/jobs.py:3: popped at the front, inside 1 loop

    0 of 1 list in 1 file can be faster.

    """
}

test "an object with its own equality isn't hashed, however it's made" {
  files = [
    (
      "dois.py",
      """
        class Doi(str):
            def __eq__(self, other):
                return self.lower() == other.lower()

            def __hash__(self):
                return hash(self.lower())

            @classmethod
            def parse(cls, text):
                return cls(text.strip())
        """,
    ),
    (
      "main.py",
      """
        from dois import Doi
        from store import read_dois

        retracted = ["10.1/ABC"]
        for doi in map(Doi, read_dois()):
            print(doi in retracted)

        withdrawn = ["10.1/DEF"]
        for text in read_dois():
            print(Doi.parse(text) in withdrawn)

        rows = [\{"doi": Doi("10.1/abc")}]
        for wanted in read_dois():
            print(any(row["doi"] == wanted for row in rows))
        """,
    ),
  ]
  expect patch_for(files) == ""
}

test "a list that meets no such object keeps its advice" {
  files = [
    (
      "dois.py",
      """
        class Doi(str):
            def __eq__(self, other):
                return self.lower() == other.lower()

            def __hash__(self):
                return hash(self.lower())

            @classmethod
            def parse(cls, text):
                return cls(text.strip())
        """,
    ),
    (
      "main.py",
      """
        from dois import Doi
        from store import read_dois, read_years

        for doi in map(Doi, read_dois()):
            print(doi)

        skipped = list(read_years())
        for year in read_years():
            print(year in skipped)
        """,
    ),
  ]
  expect report_on_files(files) == """
    1. skipped (main.py:7): replace it with a set
       Order doesn't matter. Duplicates don't matter. Positions don't matter.
       This assumes that its items can be hashed.
       main.py:9: scanned for an item, inside 1 loop (no edit)
       main.py:7: created
         - skipped = list(read_years())
         + skipped = set(read_years())

    1 of 1 list in 2 files can be faster.

    """
}

test "a record's list that's scanned in a loop has an entry" {
  files = [
    (
      "main.py",
      """
        from store import read_papers, read_retracted

        class Paper:
            def __init__(self, refs):
                self.refs = list(refs)

        papers = [Paper(refs) for refs in read_papers()]
        for paper in papers:
            for doi in read_retracted():
                print(doi in paper.refs)
        """,
    ),
  ]
  expect report_on_files(files) == """
    1. refs (main.py:5): keep it as it is
       Order, duplicates and positions may all matter.
       It keeps its type, since it's within reach of code that can't be seen (main.py:7).
       main.py:10: scanned for an item, inside 2 loops

    These stay as they are, since no scan was found to repeat on them:
       papers (main.py:7)

    0 of 2 lists in 1 file can be faster.

    """
}

test "a scan of a record that's looked up is ranked as usual" {
  files = [
    (
      "main.py",
      """
        from store import read_papers, read_retracted

        skipped = list(read_retracted())

        class Paper:
            def __init__(self, refs):
                self.refs = list(refs)

        papers = \{doi: Paper(refs) for doi, refs in read_papers()}
        for citing in papers:
            if citing not in skipped:
                for cited in read_retracted():
                    print(papers[citing].refs.count(cited))
        """,
    ),
  ]
  expect report_on_files(files) == """
    1. refs (main.py:7): keep it as it is
       Order, duplicates and positions may all matter.
       It keeps its type, since it's within reach of code that can't be seen (main.py:9).
       main.py:13: scanned to count an item, inside 2 loops

    2. skipped (main.py:3): replace it with a set
       Order doesn't matter. Duplicates don't matter. Positions don't matter.
       This assumes that its items can be hashed.
       main.py:11: scanned for an item, inside 1 loop (no edit)
       main.py:3: created
         - skipped = list(read_retracted())
         + skipped = set(read_retracted())

    1 of 2 lists in 1 file can be faster.

    """
}

test "each list in a sum that's scanned has an entry, and keeps its edits" {
  expect report_on(
    "main.py",
    """
      old = list(read_old())
      new = []
      for doi in read_dois():
          if doi not in old + new:
              new.append(doi)
      for doi in read_dois():
          print(doi in new)
      """,
  ) == """
    1. old (main.py:1): keep it as it is
       Order matters (main.py:4). Duplicates matter (main.py:4). Positions matter (main.py:4).
       Nothing faster supports all that's done to it.
       main.py:4: scanned for an item, inside 1 loop

    2. new (main.py:2): keep it, and add a companion index
       Order matters (main.py:4). Duplicates matter (main.py:4). Positions matter (main.py:4).
       This assumes that its items can be hashed.
       main.py:4: scanned for an item, inside 1 loop, and still slow (no edit)
       main.py:7: scanned for an item, inside 1 loop
         -     print(doi in new)
         +     print(doi in new_index)
       main.py:2: created
           new = []
         + new_index = set()
       main.py:4: shown, compared, sliced or copied as a list (no edit)
       main.py:5: appended to
                   new.append(doi)
         +         new_index.add(doi)

    1 of 2 lists in 1 file can be faster.

    """
}
