// The reports on lists that unseen code may reach by way of text, as `mock.patch` and `timeit` do.
import ./reporting { patch_for, report_on, report_on_files }

test "a list that a test patches by name is kept, with no index" {
  files = [
    (
      "cleanup.py",
      """
        from store import download, read_retracted

        retracted = list(read_retracted())

        def fetch(doi):
            return download(doi)

        def keep(dois):
            return [fetch(doi) for doi in dois if doi not in retracted]

        def show():
            print(retracted)
        """,
    ),
    (
      "test_cleanup.py",
      """
        from unittest import mock
        import cleanup

        with mock.patch("cleanup.retracted", ["b"]):
            print(cleanup.keep(("a", "b")))
        """,
    ),
  ]
  expect report_on_files(files) == """
    1. retracted (cleanup.py:3): keep it as it is
       Order, duplicates and positions may all matter.
       It keeps its type, since it's within reach of code that can't be seen (test_cleanup.py:4).
       cleanup.py:9: scanned for an item, inside 1 loop

    0 of 1 list in 2 files can be faster.

    """
}

test "a list that a test replaces by name doesn't become a set" {
  files = [
    (
      "cleanup.py",
      """
        seen = []

        def show_fresh(dois):
            for doi in dois:
                if doi not in seen:
                    seen.append(doi)
                    print(doi)
        """,
    ),
    (
      "test_cleanup.py",
      """
        import cleanup

        def test_fresh(monkeypatch):
            monkeypatch.setattr("cleanup.seen", [])
            cleanup.show_fresh(("a", "b", "a"))
        """,
    ),
  ]
  expect patch_for(files) == ""
}

test "patching something else by name doesn't cost a list its advice" {
  files = [
    (
      "cleanup.py",
      """
        from store import download, read_retracted

        retracted = list(read_retracted())

        def fetch(doi):
            return download(doi)

        def keep(dois):
            return [fetch(doi) for doi in dois if doi not in retracted]
        """,
    ),
    (
      "test_cleanup.py",
      """
        from unittest import mock
        import cleanup

        with mock.patch("cleanup.fetch"), mock.patch("store.retracted"):
            cleanup.keep(("a", "b"))
        """,
    ),
  ]
  expect report_on_files(files) == """
    1. retracted (cleanup.py:3): replace it with a set
       Order doesn't matter. Duplicates don't matter. Positions don't matter.
       This assumes that its items can be hashed.
       cleanup.py:9: scanned for an item, inside 1 loop (no edit)
       cleanup.py:3: created
         - retracted = list(read_retracted())
         + retracted = set(read_retracted())

    1 of 1 list in 2 files can be faster.

    """
}

test "a list that's named by text is kept for that text's line, whatever else reaches it" {
  (source, name) = each(
    ("xs = []\nwhile a in xs: pass\nsave(xs)", "xs"),
    ("__all__ = ['xs']\nxs = []\nwhile a in xs: pass", "xs"),
    ("def load():\n  ys = []\n  while a in ys: pass\n  return ys\nxs = load()", "xs"),
    ("class C:\n  xs = []\nwhile a in C().xs: pass\nsave(C)", "C.xs"),
  )
  text = report_on_files([("a.py", source), ("b.py", "\npatch('a.{name}')")])
  expect text.contains(": keep it as it is\n")
  expect text.contains("within reach of code that can't be seen (b.py:2).")
}

// Returns the report on a script that times its scan, with these arguments.
fn report_on_timed(arguments: Str) -> Text {
  report_on(
    "timed.py",
    """
      import timeit
      from store import read_dois, read_retracted

      retracted = list(read_retracted())


      def clean():
          for doi in read_dois():
              print(doi, doi in retracted)


      print(timeit.timeit({arguments}, number=1))
      """,
  )
}

test "timing a function doesn't cost a script its advice" {
  expect report_on_timed("clean") == """
    1. retracted (timed.py:4): replace it with a set
       Order doesn't matter. Duplicates don't matter. Positions don't matter.
       This assumes that its items can be hashed.
       timed.py:9: scanned for an item, inside 1 loop (no edit)
       timed.py:4: created
         - retracted = list(read_retracted())
         + retracted = set(read_retracted())

    1 of 1 list in 1 file can be faster.

    """
}

test "a setup that's text can reach the globals" {
  expect report_on_timed(`clean, setup="import __main__; print(__main__.retracted[0])"`) == """
    1. retracted (timed.py:4): keep it as it is
       Order, duplicates and positions may all matter.
       It keeps its type, since it's within reach of code that can't be seen (timed.py:12).
       timed.py:9: scanned for an item, inside 1 loop

    0 of 1 list in 1 file can be faster.

    """
}
