// Tests of how a report is worded. Those of what it says about each subject are in reports/.
import ./reports/reporting { patch_for, report_on, report_on_files }

test "a test that imports a helper by its folder doesn't cost a script its advice" {
  clean = """
    from store import read_dois, read_retracted
    from util import is_bad

    retracted = list(read_retracted())
    for doi in read_dois():
        print(doi, is_bad(doi, retracted))
    """
  files = [
    ("scripts/clean.py", clean),
    ("scripts/util.py", "def is_bad(doi, ids):\n    return doi in ids\n"),
    (
      "tests/test_util.py",
      "from scripts.util import is_bad\n\nassert is_bad(\"10.1/a\", [\"10.1/a\"])\n",
    ),
  ]
  expect report_on_files(files) == """
    1. retracted (scripts/clean.py:4): replace it with a set
       Order doesn't matter. Duplicates don't matter. Positions don't matter.
       This assumes that its items can be hashed.
       scripts/util.py:2: scanned for an item, inside 1 loop (no edit)
       scripts/clean.py:4: created
         - retracted = list(read_retracted())
         + retracted = set(read_retracted())
       scripts/clean.py:6: passed on (no edit)
       tests/test_util.py:3: created
         - assert is_bad("10.1/a", ["10.1/a"])
         + assert is_bad("10.1/a", \{"10.1/a"})

    1 of 1 list in 3 files can be faster.

    """
}

// Returns the report on a script that times its scan, with these arguments.
fn report_on_timed(arguments: Str) -> Text {
  report_on(
    "timed.py",
    """
      import timeit
      from store import read_dois, read_retracted

      retracted = list(read_retracted())


      def clean():
          for doi in read_dois():
              print(doi, doi in retracted)


      print(timeit.timeit({arguments}, number=1))
      """,
  )
}

test "timing a function doesn't cost a script its advice" {
  expect report_on_timed("clean") == """
    1. retracted (timed.py:4): replace it with a set
       Order doesn't matter. Duplicates don't matter. Positions don't matter.
       This assumes that its items can be hashed.
       timed.py:9: scanned for an item, inside 1 loop (no edit)
       timed.py:4: created
         - retracted = list(read_retracted())
         + retracted = set(read_retracted())

    1 of 1 list in 1 file can be faster.

    """
}

test "a setup that's text can reach the globals" {
  expect report_on_timed(`clean, setup="import __main__; print(__main__.retracted[0])"`) == """
    1. retracted (timed.py:4): keep it as it is
       Order, duplicates and positions may all matter.
       It keeps its type, since it's within reach of code that can't be seen (timed.py:12).
       timed.py:9: scanned for an item, inside 1 loop

    0 of 1 list in 1 file can be faster.

    """
}

test "a line is shown the same however it ends" {
  source = "xs = [a,\n  b]\nwhile a in xs: xs.append(a)\n"
  expect report_on("a.py", source.replace("\n", each("\r\n", "\r"))) == report_on("a.py", source)
}

test "lists in attributes become a set and a keyed table" {
  expect report_on_files([
    (
      "index.py",
      """
        from store import read_cited, read_records


        class Index:
            def __init__(self):
                self.records = []
                self.retracted = []

            def add(self, record):
                self.records.append(record)
                if record["retracted"]:
                    self.retracted.append(record["doi"])

            def find(self, doi):
                for record in self.records:
                    if record["doi"] == doi:
                        return record

            def is_retracted(self, doi):
                return doi in self.retracted


        index = Index()
        for row in read_records():
            index.add(row)
        for doi in read_cited():
            for cited in index.find(doi)["cites"]:
                print(doi, cited, index.is_retracted(cited))
        """,
    ),
  ]) == """
    1. retracted (index.py:7): replace it with a set
       Order doesn't matter. Duplicates don't matter. Positions don't matter.
       This assumes that its items can be hashed.
       index.py:20: scanned for an item, inside 2 loops (no edit)
       index.py:7: created
         -         self.retracted = []
         +         self.retracted = set()
       index.py:12: appended to
         -             self.retracted.append(record["doi"])
         +             self.retracted.add(record["doi"])

    2. records (index.py:6): replace it with a keyed table (a dict of the items with each key, in order)
       Order matters (index.py:15). Duplicates matter (index.py:15). Positions don't matter.
       This assumes that every item has item['doi'], which can be hashed, and which unseen code leaves alone.
       index.py:15: scanned for a key, inside 1 loop
         -         for record in self.records:
         +         for record in self.records.get(doi, ()):
       index.py:6: created
         -         self.records = []
         +         self.records = \{}
       index.py:10: appended to
         -         self.records.append(record)
         +         self.records.setdefault(record['doi'], []).append(record)

    2 of 2 lists in 1 file can be faster.

    """
}

test "a local list is followed into a static method" {
  expect report_on_files([
    (
      "cleaner.py",
      """
        from store import read_dois


        class Cleaner:
            def run(self):
                seen = []
                for doi in read_dois():
                    if self.is_known(doi, seen):
                        print("again", doi)
                    seen.append(doi)

            @staticmethod
            def is_known(doi, known):
                return doi in known


        Cleaner().run()
        """,
    ),
  ]) == """
    1. seen (cleaner.py:6): replace it with a set
       Order doesn't matter. Duplicates don't matter. Positions don't matter.
       This assumes that its items can be hashed.
       cleaner.py:14: scanned for an item, inside 1 loop (no edit)
       cleaner.py:6: created
         -         seen = []
         +         seen = set()
       cleaner.py:8: passed on (no edit)
       cleaner.py:10: appended to
         -             seen.append(doi)
         +             seen.add(doi)

    1 of 1 list in 1 file can be faster.

    """
}

test "unrelated classes' attributes of one name are decided apart, and an unseen object's isn't edited" {
  expect report_on_files([
    (
      "two.py",
      """
        from store import options, read_dois


        class Blocklist:
            def __init__(self):
                self.dois = []

            def has(self, doi):
                return doi in self.dois


        class Backlog:
            def __init__(self):
                self.dois = []

            def take(self):
                return self.dois.pop(0)


        blocked = Blocklist()
        blocked.dois.extend(options().dois)
        backlog = Backlog()
        backlog.dois.extend(read_dois())
        while backlog.dois:
            doi = backlog.take()
            print(doi, blocked.has(doi))
        """,
    ),
  ]) == """
    1. dois (two.py:6): replace it with a set
       Order doesn't matter. Duplicates don't matter. Positions don't matter.
       This assumes that its items can be hashed.
       two.py:9: scanned for an item, inside 1 loop (no edit)
       two.py:6: created
         -         self.dois = []
         +         self.dois = set()
       two.py:21: extended
         - blocked.dois.extend(options().dois)
         + blocked.dois.update(options().dois)

    2. dois (two.py:14): replace it with a queue (a deque)
       Order matters (two.py:17). Duplicates matter (two.py:17). Positions don't matter.
       two.py:17: popped at the front, inside 1 loop
         -         return self.dois.pop(0)
         +         return self.dois.popleft()
       two.py:14: created
         -         self.dois = []
         +         self.dois = deque()
       two.py:23: extended (no edit)
       two.py:24: tested for being empty or None (no edit)

    Add to two.py, above line 2:
         + from collections import deque

    2 of 2 lists in 1 file can be faster.

    """
}

test "a subclass in another script counts" {
  expect report_on_files([
    (
      "base.py",
      """
        class Index:
            def __init__(self):
                self.dois = []

            def add(self, doi):
                if doi not in self.dois:
                    self.dois.append(doi)
        """,
    ),
    (
      "run.py",
      """
        from base import Index
        from store import read_dois


        class Listing(Index):
            def show(self):
                for doi in self.dois:
                    print(doi)


        listing = Listing()
        for doi in read_dois():
            listing.add(doi)
        listing.show()
        """,
    ),
  ]) == """
    1. dois (base.py:3): replace it with a keyed table (a dict of its items, in order)
       Order matters (run.py:7). It never holds duplicates. Positions don't matter.
       This assumes that its items can be hashed.
       base.py:6: scanned for an item, inside 1 loop (no edit)
       base.py:3: created
         -         self.dois = []
         +         self.dois = \{}
       base.py:7: appended to, if the item is new
         -             self.dois.append(doi)
         +             self.dois[doi] = None
       run.py:7: read in order (no edit)

    1 of 1 list in 2 files can be faster.

    """
}

test "an object that's pickled keeps its list" {
  expect report_on_files([
    (
      "whole.py",
      """
        import pickle
        from store import read_dois


        class Index:
            def __init__(self):
                self.dois = []

            def add(self, doi):
                if doi not in self.dois:
                    self.dois.append(doi)

            def save(self):
                return pickle.dumps(self)


        index = Index()
        for doi in read_dois():
            index.add(doi)
        print(index.save())
        """,
    ),
  ]) == """
    1. dois (whole.py:7): keep it as it is
       Order, duplicates and positions may all matter.
       It keeps its type, since it's within reach of code that can't be seen (whole.py:14).
       whole.py:10: scanned for an item, inside 1 loop

    0 of 1 list in 1 file can be faster.

    """
}

test "a fresh object has fresh lists, and a method's sort happens where it's called" {
  expect report_on_files([
    (
      "turns.py",
      """
        from store import read_dois, read_lines


        class Byline:
            def __init__(self, line):
                self.authors = line.split(";")

            def has(self, name):
                return name in self.authors


        class Ranking:
            def __init__(self):
                self.dois = []

            def add(self, doi):
                if doi not in self.dois:
                    self.dois.append(doi)
                    self.tidy()

            def tidy(self):
                self.dois.sort()


        for line in read_lines():
            print(Byline(line).has("Ng"))
        ranking = Ranking()
        for doi in read_dois():
            ranking.add(doi)
        print(ranking.dois[0])
        """,
    ),
  ]) == """
    1. dois (turns.py:14): keep it as it is
       Order matters (turns.py:22). It never holds duplicates. Positions don't matter.
       An index could be rebuilt as often as it's used (turns.py:22).
       turns.py:17: scanned for an item, inside 1 loop

    These stay as they are, since no scan was found to repeat on them:
       authors (turns.py:6)

    0 of 2 lists in 1 file can be faster.

    """
}

test "a list that a method saves after its last scan gets an index beside it" {
  expect report_on_files([
    (
      "save.py",
      """
        import json
        from store import read_dois


        class Index:
            def __init__(self):
                self.dois = []

            def add(self, doi):
                if doi not in self.dois:
                    self.dois.append(doi)

            def save(self):
                return json.dumps(self.dois)


        index = Index()
        for doi in read_dois():
            index.add(doi)
        print(index.save())
        """,
    ),
  ]) == """
    1. dois (save.py:7): keep it, and add a companion index
       Order, duplicates and positions may all matter.
       This assumes that its items can be hashed.
       save.py:10: scanned for an item, inside 1 loop
         -         if doi not in self.dois:
         +         if doi not in self.dois_index:
       save.py:7: created
                   self.dois = []
         +         self.dois_index = set()
       save.py:11: appended to, if the item is new
                       self.dois.append(doi)
         +             self.dois_index.add(doi)
       save.py:14: passed or stored where it can't be followed (no edit)

    1 of 1 list in 1 file can be faster.

    """
}

test "a dataclass's field is followed through the object that holds it" {
  expect report_on_files([
    (
      "crawl.py",
      """
        from dataclasses import dataclass, field
        from store import read_dois


        @dataclass
        class State:
            seen: list[str] = field(default_factory=list)


        class Crawler:
            def __init__(self):
                self.state = State()

            def visit(self, doi):
                if doi not in self.state.seen:
                    self.state.seen.append(doi)
                    print(doi)


        crawler = Crawler()
        for doi in read_dois():
            crawler.visit(doi)
        print(len(crawler.state.seen))
        """,
    ),
  ]) == """
    1. seen (crawl.py:7): replace it with a set
       Order doesn't matter. It never holds duplicates. Positions don't matter.
       This assumes that its items can be hashed.
       crawl.py:15: scanned for an item, inside 1 loop (no edit)
       crawl.py:7: annotated
         -     seen: list[str] = field(default_factory=list)
         +     seen: set[str] = field(default_factory=set)
       crawl.py:7: created (edit shown above)
       crawl.py:16: appended to, if the item is new
         -             self.state.seen.append(doi)
         +             self.state.seen.add(doi)
       crawl.py:23: measured (no edit)

    1 of 1 list in 1 file can be faster.

    """
}

test "a list that's kept for an excluded script's sake says so" {
  expect report_on_files([
    ("crawl.py", "from vendor.jobs import drain\n\ntodo = list(read_dois())\ndrain(todo)\n"),
    ("vendor/jobs.py", "def drain(jobs):\n    while jobs:\n        print(jobs.pop(0))\n"),
  ]) == """
    1. todo (crawl.py:3): keep it as it is
       Order matters (vendor/jobs.py:3). Duplicates matter (vendor/jobs.py:3). Positions don't matter.
       Its edits would change an excluded script (vendor/jobs.py:3).
       vendor/jobs.py:3: popped at the front, inside 1 loop

    0 of 1 list in 1 file can be faster.

    """
}

test "a list that a test patches by name is kept, with no index" {
  files = [
    (
      "cleanup.py",
      """
        from store import download, read_retracted

        retracted = list(read_retracted())

        def fetch(doi):
            return download(doi)

        def keep(dois):
            return [fetch(doi) for doi in dois if doi not in retracted]

        def show():
            print(retracted)
        """,
    ),
    (
      "test_cleanup.py",
      """
        from unittest import mock
        import cleanup

        with mock.patch("cleanup.retracted", ["b"]):
            print(cleanup.keep(("a", "b")))
        """,
    ),
  ]
  expect report_on_files(files) == """
    1. retracted (cleanup.py:3): keep it as it is
       Order, duplicates and positions may all matter.
       It keeps its type, since it's within reach of code that can't be seen (test_cleanup.py:4).
       cleanup.py:9: scanned for an item, inside 1 loop

    0 of 1 list in 2 files can be faster.

    """
}

test "a list that a test replaces by name doesn't become a set" {
  files = [
    (
      "cleanup.py",
      """
        seen = []

        def show_fresh(dois):
            for doi in dois:
                if doi not in seen:
                    seen.append(doi)
                    print(doi)
        """,
    ),
    (
      "test_cleanup.py",
      """
        import cleanup

        def test_fresh(monkeypatch):
            monkeypatch.setattr("cleanup.seen", [])
            cleanup.show_fresh(("a", "b", "a"))
        """,
    ),
  ]
  expect patch_for(files) == ""
}

test "patching something else by name doesn't cost a list its advice" {
  files = [
    (
      "cleanup.py",
      """
        from store import download, read_retracted

        retracted = list(read_retracted())

        def fetch(doi):
            return download(doi)

        def keep(dois):
            return [fetch(doi) for doi in dois if doi not in retracted]
        """,
    ),
    (
      "test_cleanup.py",
      """
        from unittest import mock
        import cleanup

        with mock.patch("cleanup.fetch"), mock.patch("store.retracted"):
            cleanup.keep(("a", "b"))
        """,
    ),
  ]
  expect report_on_files(files) == """
    1. retracted (cleanup.py:3): replace it with a set
       Order doesn't matter. Duplicates don't matter. Positions don't matter.
       This assumes that its items can be hashed.
       cleanup.py:9: scanned for an item, inside 1 loop (no edit)
       cleanup.py:3: created
         - retracted = list(read_retracted())
         + retracted = set(read_retracted())

    1 of 1 list in 2 files can be faster.

    """
}

test "a list that's named by text is kept for that text's line, whatever else reaches it" {
  (source, name) = each(
    ("xs = []\nwhile a in xs: pass\nsave(xs)", "xs"),
    ("__all__ = ['xs']\nxs = []\nwhile a in xs: pass", "xs"),
    ("def load():\n  ys = []\n  while a in ys: pass\n  return ys\nxs = load()", "xs"),
    ("class C:\n  xs = []\nwhile a in C().xs: pass\nsave(C)", "C.xs"),
  )
  text = report_on_files([("a.py", source), ("b.py", "\npatch('a.{name}')")])
  expect text.contains(": keep it as it is\n")
  expect text.contains("within reach of code that can't be seen (b.py:2).")
}

test "a method that a class's body imports is given the object" {
  files = [
    (
      "main.py",
      """
        from store import read_dois

        class Index:
            from saving import save

            def __init__(self):
                self.ids = list(read_dois())

        index = Index()
        for doi in read_dois():
            print(doi in index.ids)
        index.save()
        """,
    ),
    (
      "saving.py",
      """
        def save(self):
            print(len(self.ids))
        """,
    ),
  ]
  expect report_on_files(files) == """
    1. ids (main.py:7): keep it as it is
       Order, duplicates and positions may all matter.
       It keeps its type, since it's within reach of code that can't be seen (main.py:4).
       main.py:11: scanned for an item, inside 1 loop

    0 of 1 list in 2 files can be faster.

    """
}

test "a list that a class's body imports can be measured through the class" {
  files = [
    ("settings.py", "SKIP = ['a', 'b', 'a']\nwhile doi in SKIP: pass"),
    ("main.py", "class Config:\n  from settings import SKIP\nprint(len(Config().SKIP))"),
  ]
  expect report_on_files(files).starts_with("1. SKIP (settings.py:1): make it a list that carries")
}

test "an object with its own equality isn't hashed, however it's made" {
  files = [
    (
      "dois.py",
      """
        class Doi(str):
            def __eq__(self, other):
                return self.lower() == other.lower()

            def __hash__(self):
                return hash(self.lower())

            @classmethod
            def parse(cls, text):
                return cls(text.strip())
        """,
    ),
    (
      "main.py",
      """
        from dois import Doi
        from store import read_dois

        retracted = ["10.1/ABC"]
        for doi in map(Doi, read_dois()):
            print(doi in retracted)

        withdrawn = ["10.1/DEF"]
        for text in read_dois():
            print(Doi.parse(text) in withdrawn)

        rows = [\{"doi": Doi("10.1/abc")}]
        for wanted in read_dois():
            print(any(row["doi"] == wanted for row in rows))
        """,
    ),
  ]
  expect patch_for(files) == ""
}

test "a list that meets no such object keeps its advice" {
  files = [
    (
      "dois.py",
      """
        class Doi(str):
            def __eq__(self, other):
                return self.lower() == other.lower()

            def __hash__(self):
                return hash(self.lower())

            @classmethod
            def parse(cls, text):
                return cls(text.strip())
        """,
    ),
    (
      "main.py",
      """
        from dois import Doi
        from store import read_dois, read_years

        for doi in map(Doi, read_dois()):
            print(doi)

        skipped = list(read_years())
        for year in read_years():
            print(year in skipped)
        """,
    ),
  ]
  expect report_on_files(files) == """
    1. skipped (main.py:7): replace it with a set
       Order doesn't matter. Duplicates don't matter. Positions don't matter.
       This assumes that its items can be hashed.
       main.py:9: scanned for an item, inside 1 loop (no edit)
       main.py:7: created
         - skipped = list(read_years())
         + skipped = set(read_years())

    1 of 1 list in 2 files can be faster.

    """
}

test "a record's list that's scanned in a loop has an entry" {
  files = [
    (
      "main.py",
      """
        from store import read_papers, read_retracted

        class Paper:
            def __init__(self, refs):
                self.refs = list(refs)

        papers = [Paper(refs) for refs in read_papers()]
        for paper in papers:
            for doi in read_retracted():
                print(doi in paper.refs)
        """,
    ),
  ]
  expect report_on_files(files) == """
    1. refs (main.py:5): keep it as it is
       Order, duplicates and positions may all matter.
       It keeps its type, since it's within reach of code that can't be seen (main.py:7).
       main.py:10: scanned for an item, inside 2 loops

    These stay as they are, since no scan was found to repeat on them:
       papers (main.py:7)

    0 of 2 lists in 1 file can be faster.

    """
}

test "a scan of a record that's looked up is ranked as usual" {
  files = [
    (
      "main.py",
      """
        from store import read_papers, read_retracted

        skipped = list(read_retracted())

        class Paper:
            def __init__(self, refs):
                self.refs = list(refs)

        papers = \{doi: Paper(refs) for doi, refs in read_papers()}
        for citing in papers:
            if citing not in skipped:
                for cited in read_retracted():
                    print(papers[citing].refs.count(cited))
        """,
    ),
  ]
  expect report_on_files(files) == """
    1. refs (main.py:7): keep it as it is
       Order, duplicates and positions may all matter.
       It keeps its type, since it's within reach of code that can't be seen (main.py:9).
       main.py:13: scanned to count an item, inside 2 loops

    2. skipped (main.py:3): replace it with a set
       Order doesn't matter. Duplicates don't matter. Positions don't matter.
       This assumes that its items can be hashed.
       main.py:11: scanned for an item, inside 1 loop (no edit)
       main.py:3: created
         - skipped = list(read_retracted())
         + skipped = set(read_retracted())

    1 of 2 lists in 1 file can be faster.

    """
}

test "each list in a sum that's scanned has an entry, and keeps its edits" {
  expect report_on(
    "main.py",
    """
      old = list(read_old())
      new = []
      for doi in read_dois():
          if doi not in old + new:
              new.append(doi)
      for doi in read_dois():
          print(doi in new)
      """,
  ) == """
    1. old (main.py:1): keep it as it is
       Order matters (main.py:4). Duplicates matter (main.py:4). Positions matter (main.py:4).
       Nothing faster supports all that's done to it.
       main.py:4: scanned for an item, inside 1 loop

    2. new (main.py:2): keep it, and add a companion index
       Order matters (main.py:4). Duplicates matter (main.py:4). Positions matter (main.py:4).
       This assumes that its items can be hashed.
       main.py:4: scanned for an item, inside 1 loop, and still slow (no edit)
       main.py:7: scanned for an item, inside 1 loop
         -     print(doi in new)
         +     print(doi in new_index)
       main.py:2: created
           new = []
         + new_index = set()
       main.py:4: shown, compared, sliced or copied as a list (no edit)
       main.py:5: appended to
                   new.append(doi)
         +         new_index.add(doi)

    1 of 2 lists in 1 file can be faster.

    """
}
