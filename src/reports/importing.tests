// The reports on lists and helpers that are imported, in a script or in a class's body.
import ./reporting { report_on_files }

test "a test that imports a helper by its folder doesn't cost a script its advice" {
  clean = """
    from store import read_dois, read_retracted
    from util import is_bad

    retracted = list(read_retracted())
    for doi in read_dois():
        print(doi, is_bad(doi, retracted))
    """
  files = [
    ("scripts/clean.py", clean),
    ("scripts/util.py", "def is_bad(doi, ids):\n    return doi in ids\n"),
    (
      "tests/test_util.py",
      "from scripts.util import is_bad\n\nassert is_bad(\"10.1/a\", [\"10.1/a\"])\n",
    ),
  ]
  expect report_on_files(files) == """
    1. retracted (scripts/clean.py:4): replace it with a set
       Order doesn't matter. Duplicates don't matter. Positions don't matter.
       This assumes that its items can be hashed.
       scripts/util.py:2: scanned for an item, inside 1 loop (no edit)
       scripts/clean.py:4: created
         - retracted = list(read_retracted())
         + retracted = set(read_retracted())
       scripts/clean.py:6: passed on (no edit)
       tests/test_util.py:3: created
         - assert is_bad("10.1/a", ["10.1/a"])
         + assert is_bad("10.1/a", \{"10.1/a"})

    1 of 1 list in 3 files can be faster.

    """
}

test "a method that a class's body imports is given the object" {
  files = [
    (
      "main.py",
      """
        from store import read_dois

        class Index:
            from saving import save

            def __init__(self):
                self.ids = list(read_dois())

        index = Index()
        for doi in read_dois():
            print(doi in index.ids)
        index.save()
        """,
    ),
    (
      "saving.py",
      """
        def save(self):
            print(len(self.ids))
        """,
    ),
  ]
  expect report_on_files(files) == """
    1. ids (main.py:7): keep it as it is
       Order, duplicates and positions may all matter.
       It keeps its type, since it's within reach of code that can't be seen (main.py:4).
       main.py:11: scanned for an item, inside 1 loop

    0 of 1 list in 2 files can be faster.

    """
}

test "a list that a class's body imports can be measured through the class" {
  files = [
    ("settings.py", "SKIP = ['a', 'b', 'a']\nwhile doi in SKIP: pass"),
    ("main.py", "class Config:\n  from settings import SKIP\nprint(len(Config().SKIP))"),
  ]
  expect report_on_files(files).starts_with("1. SKIP (settings.py:1): make it a list that carries")
}
