// The reports on lists in attributes and fields, and on the methods that use them.
import ./reporting { patch_for, report_on_files }

test "lists in attributes become a set and a keyed table" {
  expect report_on_files([
    (
      "index.py",
      """
        from store import read_cited, read_records


        class Index:
            def __init__(self):
                self.records = []
                self.retracted = []

            def add(self, record):
                self.records.append(record)
                if record["retracted"]:
                    self.retracted.append(record["doi"])

            def find(self, doi):
                for record in self.records:
                    if record["doi"] == doi:
                        return record

            def is_retracted(self, doi):
                return doi in self.retracted


        index = Index()
        for row in read_records():
            index.add(row)
        for doi in read_cited():
            for cited in index.find(doi)["cites"]:
                print(doi, cited, index.is_retracted(cited))
        """,
    ),
  ]) == """
    1. retracted (index.py:7): replace it with a set
       Order doesn't matter. Duplicates don't matter. Positions don't matter.
       This assumes that its items can be hashed.
       index.py:20: scanned for an item, inside 2 loops (no edit)
       index.py:7: created
         -         self.retracted = []
         +         self.retracted = set()
       index.py:12: appended to
         -             self.retracted.append(record["doi"])
         +             self.retracted.add(record["doi"])

    2. records (index.py:6): replace it with a keyed table (a dict of the items with each key, in order)
       Order matters (index.py:15). Duplicates matter (index.py:15). Positions don't matter.
       This assumes that every item has item['doi'], which can be hashed, and which unseen code leaves alone.
       index.py:15: scanned for a key, inside 1 loop
         -         for record in self.records:
         +         for record in self.records.get(doi, ()):
       index.py:6: created
         -         self.records = []
         +         self.records = \{}
       index.py:10: appended to
         -         self.records.append(record)
         +         self.records.setdefault(record['doi'], []).append(record)

    2 of 2 lists in 1 file can be faster.

    """
}

test "a local list is followed into a static method" {
  expect report_on_files([
    (
      "cleaner.py",
      """
        from store import read_dois


        class Cleaner:
            def run(self):
                seen = []
                for doi in read_dois():
                    if self.is_known(doi, seen):
                        print("again", doi)
                    seen.append(doi)

            @staticmethod
            def is_known(doi, known):
                return doi in known


        Cleaner().run()
        """,
    ),
  ]) == """
    1. seen (cleaner.py:6): replace it with a set
       Order doesn't matter. Duplicates don't matter. Positions don't matter.
       This assumes that its items can be hashed.
       cleaner.py:14: scanned for an item, inside 1 loop (no edit)
       cleaner.py:6: created
         -         seen = []
         +         seen = set()
       cleaner.py:8: passed on (no edit)
       cleaner.py:10: appended to
         -             seen.append(doi)
         +             seen.add(doi)

    1 of 1 list in 1 file can be faster.

    """
}

test "unrelated classes' attributes of one name are decided apart, and an unseen object's isn't edited" {
  expect report_on_files([
    (
      "two.py",
      """
        from store import options, read_dois


        class Blocklist:
            def __init__(self):
                self.dois = []

            def has(self, doi):
                return doi in self.dois


        class Backlog:
            def __init__(self):
                self.dois = []

            def take(self):
                return self.dois.pop(0)


        blocked = Blocklist()
        blocked.dois.extend(options().dois)
        backlog = Backlog()
        backlog.dois.extend(read_dois())
        while backlog.dois:
            doi = backlog.take()
            print(doi, blocked.has(doi))
        """,
    ),
  ]) == """
    1. dois (two.py:6): replace it with a set
       Order doesn't matter. Duplicates don't matter. Positions don't matter.
       This assumes that its items can be hashed.
       two.py:9: scanned for an item, inside 1 loop (no edit)
       two.py:6: created
         -         self.dois = []
         +         self.dois = set()
       two.py:21: extended
         - blocked.dois.extend(options().dois)
         + blocked.dois.update(options().dois)

    2. dois (two.py:14): replace it with a queue (a deque)
       Order matters (two.py:17). Duplicates matter (two.py:17). Positions don't matter.
       two.py:17: popped at the front, inside 1 loop
         -         return self.dois.pop(0)
         +         return self.dois.popleft()
       two.py:14: created
         -         self.dois = []
         +         self.dois = deque()
       two.py:23: extended (no edit)
       two.py:24: tested for being empty or None (no edit)

    Add to two.py, above line 2:
         + from collections import deque

    2 of 2 lists in 1 file can be faster.

    """
}

test "a subclass in another script counts" {
  expect report_on_files([
    (
      "base.py",
      """
        class Index:
            def __init__(self):
                self.dois = []

            def add(self, doi):
                if doi not in self.dois:
                    self.dois.append(doi)
        """,
    ),
    (
      "run.py",
      """
        from base import Index
        from store import read_dois


        class Listing(Index):
            def show(self):
                for doi in self.dois:
                    print(doi)


        listing = Listing()
        for doi in read_dois():
            listing.add(doi)
        listing.show()
        """,
    ),
  ]) == """
    1. dois (base.py:3): replace it with a keyed table (a dict of its items, in order)
       Order matters (run.py:7). It never holds duplicates. Positions don't matter.
       This assumes that its items can be hashed.
       base.py:6: scanned for an item, inside 1 loop (no edit)
       base.py:3: created
         -         self.dois = []
         +         self.dois = \{}
       base.py:7: appended to, if the item is new
         -             self.dois.append(doi)
         +             self.dois[doi] = None
       run.py:7: read in order (no edit)

    1 of 1 list in 2 files can be faster.

    """
}

test "an object that's pickled keeps its list" {
  expect report_on_files([
    (
      "whole.py",
      """
        import pickle
        from store import read_dois


        class Index:
            def __init__(self):
                self.dois = []

            def add(self, doi):
                if doi not in self.dois:
                    self.dois.append(doi)

            def save(self):
                return pickle.dumps(self)


        index = Index()
        for doi in read_dois():
            index.add(doi)
        print(index.save())
        """,
    ),
  ]) == """
    1. dois (whole.py:7): keep it as it is
       Order, duplicates and positions may all matter.
       It keeps its type, since it's within reach of code that can't be seen (whole.py:14).
       whole.py:10: scanned for an item, inside 1 loop

    0 of 1 list in 1 file can be faster.

    """
}

test "a fresh object has fresh lists, and a method's sort happens where it's called" {
  expect report_on_files([
    (
      "turns.py",
      """
        from store import read_dois, read_lines


        class Byline:
            def __init__(self, line):
                self.authors = line.split(";")

            def has(self, name):
                return name in self.authors


        class Ranking:
            def __init__(self):
                self.dois = []

            def add(self, doi):
                if doi not in self.dois:
                    self.dois.append(doi)
                    self.tidy()

            def tidy(self):
                self.dois.sort()


        for line in read_lines():
            print(Byline(line).has("Ng"))
        ranking = Ranking()
        for doi in read_dois():
            ranking.add(doi)
        print(ranking.dois[0])
        """,
    ),
  ]) == """
    1. dois (turns.py:14): keep it as it is
       Order matters (turns.py:22). It never holds duplicates. Positions don't matter.
       An index could be rebuilt as often as it's used (turns.py:22).
       turns.py:17: scanned for an item, inside 1 loop

    These stay as they are, since no scan was found to repeat on them:
       authors (turns.py:6)

    0 of 2 lists in 1 file can be faster.

    """
}

test "a list that a method saves after its last scan gets an index beside it" {
  expect report_on_files([
    (
      "save.py",
      """
        import json
        from store import read_dois


        class Index:
            def __init__(self):
                self.dois = []

            def add(self, doi):
                if doi not in self.dois:
                    self.dois.append(doi)

            def save(self):
                return json.dumps(self.dois)


        index = Index()
        for doi in read_dois():
            index.add(doi)
        print(index.save())
        """,
    ),
  ]) == """
    1. dois (save.py:7): keep it, and add a companion index
       Order, duplicates and positions may all matter.
       This assumes that its items can be hashed.
       save.py:10: scanned for an item, inside 1 loop
         -         if doi not in self.dois:
         +         if doi not in self.dois_index:
       save.py:7: created
                   self.dois = []
         +         self.dois_index = set()
       save.py:11: appended to, if the item is new
                       self.dois.append(doi)
         +             self.dois_index.add(doi)
       save.py:14: passed or stored where it can't be followed (no edit)

    1 of 1 list in 1 file can be faster.

    """
}

test "a dataclass's field is followed through the object that holds it" {
  expect report_on_files([
    (
      "crawl.py",
      """
        from dataclasses import dataclass, field
        from store import read_dois


        @dataclass
        class State:
            seen: list[str] = field(default_factory=list)


        class Crawler:
            def __init__(self):
                self.state = State()

            def visit(self, doi):
                if doi not in self.state.seen:
                    self.state.seen.append(doi)
                    print(doi)


        crawler = Crawler()
        for doi in read_dois():
            crawler.visit(doi)
        print(len(crawler.state.seen))
        """,
    ),
  ]) == """
    1. seen (crawl.py:7): replace it with a set
       Order doesn't matter. It never holds duplicates. Positions don't matter.
       This assumes that its items can be hashed.
       crawl.py:15: scanned for an item, inside 1 loop (no edit)
       crawl.py:7: annotated
         -     seen: list[str] = field(default_factory=list)
         +     seen: set[str] = field(default_factory=set)
       crawl.py:7: created (edit shown above)
       crawl.py:16: appended to, if the item is new
         -             self.state.seen.append(doi)
         +             self.state.seen.add(doi)
       crawl.py:23: measured (no edit)

    1 of 1 list in 1 file can be faster.

    """
}

test "the index beside a dataclass's saved list is a field" {
  source = """
    import json
    from dataclasses import dataclass, field

    @dataclass
    class Index:
        dois: list = field(default_factory=list)

        def add(self, doi):
            if doi not in self.dois:
                self.dois.append(doi)

        def save(self):
            print(json.dumps(self.dois))

    index = Index()
    for doi in ("10.1/b", "10.1/a", "10.1/b"):
        index.add(doi)
    index.save()

    """
  expect patch_for([("main.py", source)]) == """
    --- main.py\t
    +++ main.py\t
    @@ -4,10 +4,12 @@
     @dataclass
     class Index:
         dois: list = field(default_factory=list)
    +    dois_index: set = field(default_factory=set, init=False, repr=False, compare=False)
    \u{20}
         def add(self, doi):
    -        if doi not in self.dois:
    +        if doi not in self.dois_index:
                 self.dois.append(doi)
    +            self.dois_index.add(doi)
    \u{20}
         def save(self):
             print(json.dumps(self.dois))

    """
}
