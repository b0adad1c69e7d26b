// The reports on lists whose items or keys may be unsafe to hash.
import ./reporting { patch_for, report_on, report_on_files }

test "an object with its own equality isn't hashed, however it's made" {
  files = [
    (
      "dois.py",
      """
        class Doi(str):
            def __eq__(self, other):
                return self.lower() == other.lower()

            def __hash__(self):
                return hash(self.lower())

            @classmethod
            def parse(cls, text):
                return cls(text.strip())
        """,
    ),
    (
      "main.py",
      """
        from dois import Doi
        from store import read_dois

        retracted = ["10.1/ABC"]
        for doi in map(Doi, read_dois()):
            print(doi in retracted)

        withdrawn = ["10.1/DEF"]
        for text in read_dois():
            print(Doi.parse(text) in withdrawn)

        rows = [\{"doi": Doi("10.1/abc")}]
        for wanted in read_dois():
            print(any(row["doi"] == wanted for row in rows))
        """,
    ),
  ]
  expect patch_for(files) == ""
}

test "a list that meets no such object keeps its advice" {
  files = [
    (
      "dois.py",
      """
        class Doi(str):
            def __eq__(self, other):
                return self.lower() == other.lower()

            def __hash__(self):
                return hash(self.lower())

            @classmethod
            def parse(cls, text):
                return cls(text.strip())
        """,
    ),
    (
      "main.py",
      """
        from dois import Doi
        from store import read_dois, read_years

        for doi in map(Doi, read_dois()):
            print(doi)

        skipped = list(read_years())
        for year in read_years():
            print(year in skipped)
        """,
    ),
  ]
  expect report_on_files(files) == """
    1. skipped (main.py:7): replace it with a set
       Order doesn't matter. Duplicates don't matter. Positions don't matter.
       This assumes that its items can be hashed.
       main.py:9: scanned for an item, inside 1 loop (no edit)
       main.py:7: created
         - skipped = list(read_years())
         + skipped = set(read_years())

    1 of 1 list in 2 files can be faster.

    """
}

test "a frozen dataclass is hashed, unlike a plain one or a class with an __eq__" {
  source = """
    from dataclasses import dataclass

    @dataclass
    class Paper:
        doi: str

    @dataclass(frozen=True)
    class Author:
        name: str

    class Journal:
        def __eq__(self, other):
            return True

    papers = [Paper("10.1/a")]
    authors = [Author("Doe")]
    journals = [Journal()]
    for text in ("10.1/a", "Doe"):
        print(Paper(text) in papers)
        print(Author(text) in authors)
        print(text in journals)
    """
  expect report_on("main.py", source) == """
    1. papers (main.py:15): keep it as it is
       Order doesn't matter. It never holds duplicates. Positions don't matter.
       Its items look as if they can't be hashed (main.py:19).
       main.py:19: scanned for an item, inside 1 loop

    2. authors (main.py:16): replace it with a set
       Order doesn't matter. It never holds duplicates. Positions don't matter.
       This assumes that its items can be hashed.
       main.py:20: scanned for an item, inside 1 loop (no edit)
       main.py:16: created
         - authors = [Author("Doe")]
         + authors = \{Author("Doe")}

    3. journals (main.py:17): keep it as it is
       Order doesn't matter. It never holds duplicates. Positions don't matter.
       Its items look as if they can't be hashed (main.py:17).
       main.py:21: scanned for an item, inside 1 loop

    1 of 3 lists in 1 file can be faster.

    """
}

test "a key that's assigned isn't indexed" {
  source = """
    class Row:
        def __init__(self, doi):
            self.doi = doi

    rows = [Row("10.1/A"), Row("10.1/b")]
    for row in rows:
        row.doi = row.doi.lower()
    for doi in ("10.1/a", "10.1/c"):
        print(any(each.doi == doi for each in rows))
    """
  expect report_on("main.py", source) == """
    1. rows (main.py:5): keep it as it is
       Order matters (main.py:6). Duplicates matter (main.py:6). Positions don't matter.
       Nothing faster supports all that's done to it.
       main.py:9: scanned for a key, in a way that an index can't replace, inside 1 loop (see main.py:7)

    0 of 1 list in 1 file can be faster.

    """
}
