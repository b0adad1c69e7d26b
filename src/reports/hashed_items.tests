// The reports on lists whose items or keys may be unsafe to hash.
import ./reporting { patch_for, report_on_files }

test "an object with its own equality isn't hashed, however it's made" {
  files = [
    (
      "dois.py",
      """
        class Doi(str):
            def __eq__(self, other):
                return self.lower() == other.lower()

            def __hash__(self):
                return hash(self.lower())

            @classmethod
            def parse(cls, text):
                return cls(text.strip())
        """,
    ),
    (
      "main.py",
      """
        from dois import Doi
        from store import read_dois

        retracted = ["10.1/ABC"]
        for doi in map(Doi, read_dois()):
            print(doi in retracted)

        withdrawn = ["10.1/DEF"]
        for text in read_dois():
            print(Doi.parse(text) in withdrawn)

        rows = [\{"doi": Doi("10.1/abc")}]
        for wanted in read_dois():
            print(any(row["doi"] == wanted for row in rows))
        """,
    ),
  ]
  expect patch_for(files) == ""
}

test "a list that meets no such object keeps its advice" {
  files = [
    (
      "dois.py",
      """
        class Doi(str):
            def __eq__(self, other):
                return self.lower() == other.lower()

            def __hash__(self):
                return hash(self.lower())

            @classmethod
            def parse(cls, text):
                return cls(text.strip())
        """,
    ),
    (
      "main.py",
      """
        from dois import Doi
        from store import read_dois, read_years

        for doi in map(Doi, read_dois()):
            print(doi)

        skipped = list(read_years())
        for year in read_years():
            print(year in skipped)
        """,
    ),
  ]
  expect report_on_files(files) == """
    1. skipped (main.py:7): replace it with a set
       Order doesn't matter. Duplicates don't matter. Positions don't matter.
       This assumes that its items can be hashed.
       main.py:9: scanned for an item, inside 1 loop (no edit)
       main.py:7: created
         - skipped = list(read_years())
         + skipped = set(read_years())

    1 of 1 list in 2 files can be faster.

    """
}
