// Tests of how a report is worded. Those of what it says about each subject are in reports/.
import ./reports/reporting { patch_for, report_on, report_on_files }

test "a test that imports a helper by its folder doesn't cost a script its advice" {
  clean = """
    from store import read_dois, read_retracted
    from util import is_bad

    retracted = list(read_retracted())
    for doi in read_dois():
        print(doi, is_bad(doi, retracted))
    """
  files = [
    ("scripts/clean.py", clean),
    ("scripts/util.py", "def is_bad(doi, ids):\n    return doi in ids\n"),
    (
      "tests/test_util.py",
      "from scripts.util import is_bad\n\nassert is_bad(\"10.1/a\", [\"10.1/a\"])\n",
    ),
  ]
  expect report_on_files(files) == """
    1. retracted (scripts/clean.py:4): replace it with a set
       Order doesn't matter. Duplicates don't matter. Positions don't matter.
       This assumes that its items can be hashed.
       scripts/util.py:2: scanned for an item, inside 1 loop (no edit)
       scripts/clean.py:4: created
         - retracted = list(read_retracted())
         + retracted = set(read_retracted())
       scripts/clean.py:6: passed on (no edit)
       tests/test_util.py:3: created
         - assert is_bad("10.1/a", ["10.1/a"])
         + assert is_bad("10.1/a", \{"10.1/a"})

    1 of 1 list in 3 files can be faster.

    """
}

// Returns the report on a script that times its scan, with these arguments.
fn report_on_timed(arguments: Str) -> Text {
  report_on(
    "timed.py",
    """
      import timeit
      from store import read_dois, read_retracted

      retracted = list(read_retracted())


      def clean():
          for doi in read_dois():
              print(doi, doi in retracted)


      print(timeit.timeit({arguments}, number=1))
      """,
  )
}

test "timing a function doesn't cost a script its advice" {
  expect report_on_timed("clean") == """
    1. retracted (timed.py:4): replace it with a set
       Order doesn't matter. Duplicates don't matter. Positions don't matter.
       This assumes that its items can be hashed.
       timed.py:9: scanned for an item, inside 1 loop (no edit)
       timed.py:4: created
         - retracted = list(read_retracted())
         + retracted = set(read_retracted())

    1 of 1 list in 1 file can be faster.

    """
}

test "a setup that's text can reach the globals" {
  expect report_on_timed(`clean, setup="import __main__; print(__main__.retracted[0])"`) == """
    1. retracted (timed.py:4): keep it as it is
       Order, duplicates and positions may all matter.
       It keeps its type, since it's within reach of code that can't be seen (timed.py:12).
       timed.py:9: scanned for an item, inside 1 loop

    0 of 1 list in 1 file can be faster.

    """
}

test "a line is shown the same however it ends" {
  source = "xs = [a,\n  b]\nwhile a in xs: xs.append(a)\n"
  expect report_on("a.py", source.replace("\n", each("\r\n", "\r"))) == report_on("a.py", source)
}

test "a list that's kept for an excluded script's sake says so" {
  expect report_on_files([
    ("crawl.py", "from vendor.jobs import drain\n\ntodo = list(read_dois())\ndrain(todo)\n"),
    ("vendor/jobs.py", "def drain(jobs):\n    while jobs:\n        print(jobs.pop(0))\n"),
  ]) == """
    1. todo (crawl.py:3): keep it as it is
       Order matters (vendor/jobs.py:3). Duplicates matter (vendor/jobs.py:3). Positions don't matter.
       Its edits would change an excluded script (vendor/jobs.py:3).
       vendor/jobs.py:3: popped at the front, inside 1 loop

    0 of 1 list in 1 file can be faster.

    """
}

test "a list that a test patches by name is kept, with no index" {
  files = [
    (
      "cleanup.py",
      """
        from store import download, read_retracted

        retracted = list(read_retracted())

        def fetch(doi):
            return download(doi)

        def keep(dois):
            return [fetch(doi) for doi in dois if doi not in retracted]

        def show():
            print(retracted)
        """,
    ),
    (
      "test_cleanup.py",
      """
        from unittest import mock
        import cleanup

        with mock.patch("cleanup.retracted", ["b"]):
            print(cleanup.keep(("a", "b")))
        """,
    ),
  ]
  expect report_on_files(files) == """
    1. retracted (cleanup.py:3): keep it as it is
       Order, duplicates and positions may all matter.
       It keeps its type, since it's within reach of code that can't be seen (test_cleanup.py:4).
       cleanup.py:9: scanned for an item, inside 1 loop

    0 of 1 list in 2 files can be faster.

    """
}

test "a list that a test replaces by name doesn't become a set" {
  files = [
    (
      "cleanup.py",
      """
        seen = []

        def show_fresh(dois):
            for doi in dois:
                if doi not in seen:
                    seen.append(doi)
                    print(doi)
        """,
    ),
    (
      "test_cleanup.py",
      """
        import cleanup

        def test_fresh(monkeypatch):
            monkeypatch.setattr("cleanup.seen", [])
            cleanup.show_fresh(("a", "b", "a"))
        """,
    ),
  ]
  expect patch_for(files) == ""
}

test "patching something else by name doesn't cost a list its advice" {
  files = [
    (
      "cleanup.py",
      """
        from store import download, read_retracted

        retracted = list(read_retracted())

        def fetch(doi):
            return download(doi)

        def keep(dois):
            return [fetch(doi) for doi in dois if doi not in retracted]
        """,
    ),
    (
      "test_cleanup.py",
      """
        from unittest import mock
        import cleanup

        with mock.patch("cleanup.fetch"), mock.patch("store.retracted"):
            cleanup.keep(("a", "b"))
        """,
    ),
  ]
  expect report_on_files(files) == """
    1. retracted (cleanup.py:3): replace it with a set
       Order doesn't matter. Duplicates don't matter. Positions don't matter.
       This assumes that its items can be hashed.
       cleanup.py:9: scanned for an item, inside 1 loop (no edit)
       cleanup.py:3: created
         - retracted = list(read_retracted())
         + retracted = set(read_retracted())

    1 of 1 list in 2 files can be faster.

    """
}

test "a list that's named by text is kept for that text's line, whatever else reaches it" {
  (source, name) = each(
    ("xs = []\nwhile a in xs: pass\nsave(xs)", "xs"),
    ("__all__ = ['xs']\nxs = []\nwhile a in xs: pass", "xs"),
    ("def load():\n  ys = []\n  while a in ys: pass\n  return ys\nxs = load()", "xs"),
    ("class C:\n  xs = []\nwhile a in C().xs: pass\nsave(C)", "C.xs"),
  )
  text = report_on_files([("a.py", source), ("b.py", "\npatch('a.{name}')")])
  expect text.contains(": keep it as it is\n")
  expect text.contains("within reach of code that can't be seen (b.py:2).")
}

test "a method that a class's body imports is given the object" {
  files = [
    (
      "main.py",
      """
        from store import read_dois

        class Index:
            from saving import save

            def __init__(self):
                self.ids = list(read_dois())

        index = Index()
        for doi in read_dois():
            print(doi in index.ids)
        index.save()
        """,
    ),
    (
      "saving.py",
      """
        def save(self):
            print(len(self.ids))
        """,
    ),
  ]
  expect report_on_files(files) == """
    1. ids (main.py:7): keep it as it is
       Order, duplicates and positions may all matter.
       It keeps its type, since it's within reach of code that can't be seen (main.py:4).
       main.py:11: scanned for an item, inside 1 loop

    0 of 1 list in 2 files can be faster.

    """
}

test "a list that a class's body imports can be measured through the class" {
  files = [
    ("settings.py", "SKIP = ['a', 'b', 'a']\nwhile doi in SKIP: pass"),
    ("main.py", "class Config:\n  from settings import SKIP\nprint(len(Config().SKIP))"),
  ]
  expect report_on_files(files).starts_with("1. SKIP (settings.py:1): make it a list that carries")
}

test "an object with its own equality isn't hashed, however it's made" {
  files = [
    (
      "dois.py",
      """
        class Doi(str):
            def __eq__(self, other):
                return self.lower() == other.lower()

            def __hash__(self):
                return hash(self.lower())

            @classmethod
            def parse(cls, text):
                return cls(text.strip())
        """,
    ),
    (
      "main.py",
      """
        from dois import Doi
        from store import read_dois

        retracted = ["10.1/ABC"]
        for doi in map(Doi, read_dois()):
            print(doi in retracted)

        withdrawn = ["10.1/DEF"]
        for text in read_dois():
            print(Doi.parse(text) in withdrawn)

        rows = [\{"doi": Doi("10.1/abc")}]
        for wanted in read_dois():
            print(any(row["doi"] == wanted for row in rows))
        """,
    ),
  ]
  expect patch_for(files) == ""
}

test "a list that meets no such object keeps its advice" {
  files = [
    (
      "dois.py",
      """
        class Doi(str):
            def __eq__(self, other):
                return self.lower() == other.lower()

            def __hash__(self):
                return hash(self.lower())

            @classmethod
            def parse(cls, text):
                return cls(text.strip())
        """,
    ),
    (
      "main.py",
      """
        from dois import Doi
        from store import read_dois, read_years

        for doi in map(Doi, read_dois()):
            print(doi)

        skipped = list(read_years())
        for year in read_years():
            print(year in skipped)
        """,
    ),
  ]
  expect report_on_files(files) == """
    1. skipped (main.py:7): replace it with a set
       Order doesn't matter. Duplicates don't matter. Positions don't matter.
       This assumes that its items can be hashed.
       main.py:9: scanned for an item, inside 1 loop (no edit)
       main.py:7: created
         - skipped = list(read_years())
         + skipped = set(read_years())

    1 of 1 list in 2 files can be faster.

    """
}

test "a record's list that's scanned in a loop has an entry" {
  files = [
    (
      "main.py",
      """
        from store import read_papers, read_retracted

        class Paper:
            def __init__(self, refs):
                self.refs = list(refs)

        papers = [Paper(refs) for refs in read_papers()]
        for paper in papers:
            for doi in read_retracted():
                print(doi in paper.refs)
        """,
    ),
  ]
  expect report_on_files(files) == """
    1. refs (main.py:5): keep it as it is
       Order, duplicates and positions may all matter.
       It keeps its type, since it's within reach of code that can't be seen (main.py:7).
       main.py:10: scanned for an item, inside 2 loops

    These stay as they are, since no scan was found to repeat on them:
       papers (main.py:7)

    0 of 2 lists in 1 file can be faster.

    """
}

test "a scan of a record that's looked up is ranked as usual" {
  files = [
    (
      "main.py",
      """
        from store import read_papers, read_retracted

        skipped = list(read_retracted())

        class Paper:
            def __init__(self, refs):
                self.refs = list(refs)

        papers = \{doi: Paper(refs) for doi, refs in read_papers()}
        for citing in papers:
            if citing not in skipped:
                for cited in read_retracted():
                    print(papers[citing].refs.count(cited))
        """,
    ),
  ]
  expect report_on_files(files) == """
    1. refs (main.py:7): keep it as it is
       Order, duplicates and positions may all matter.
       It keeps its type, since it's within reach of code that can't be seen (main.py:9).
       main.py:13: scanned to count an item, inside 2 loops

    2. skipped (main.py:3): replace it with a set
       Order doesn't matter. Duplicates don't matter. Positions don't matter.
       This assumes that its items can be hashed.
       main.py:11: scanned for an item, inside 1 loop (no edit)
       main.py:3: created
         - skipped = list(read_retracted())
         + skipped = set(read_retracted())

    1 of 2 lists in 1 file can be faster.

    """
}

test "each list in a sum that's scanned has an entry, and keeps its edits" {
  expect report_on(
    "main.py",
    """
      old = list(read_old())
      new = []
      for doi in read_dois():
          if doi not in old + new:
              new.append(doi)
      for doi in read_dois():
          print(doi in new)
      """,
  ) == """
    1. old (main.py:1): keep it as it is
       Order matters (main.py:4). Duplicates matter (main.py:4). Positions matter (main.py:4).
       Nothing faster supports all that's done to it.
       main.py:4: scanned for an item, inside 1 loop

    2. new (main.py:2): keep it, and add a companion index
       Order matters (main.py:4). Duplicates matter (main.py:4). Positions matter (main.py:4).
       This assumes that its items can be hashed.
       main.py:4: scanned for an item, inside 1 loop, and still slow (no edit)
       main.py:7: scanned for an item, inside 1 loop
         -     print(doi in new)
         +     print(doi in new_index)
       main.py:2: created
           new = []
         + new_index = set()
       main.py:4: shown, compared, sliced or copied as a list (no edit)
       main.py:5: appended to
                   new.append(doi)
         +         new_index.add(doi)

    1 of 2 lists in 1 file can be faster.

    """
}
