// Tests of how a report is worded. Those of what it says about each subject are in reports/.
import ./reports/reporting { report_on, report_on_files }

test "a line is shown the same however it ends" {
  source = "xs = [a,\n  b]\nwhile a in xs: xs.append(a)\n"
  expect report_on("a.py", source.replace("\n", each("\r\n", "\r"))) == report_on("a.py", source)
}

test "a list that's kept for an excluded script's sake says so" {
  expect report_on_files([
    ("crawl.py", "from vendor.jobs import drain\n\ntodo = list(read_dois())\ndrain(todo)\n"),
    ("vendor/jobs.py", "def drain(jobs):\n    while jobs:\n        print(jobs.pop(0))\n"),
  ]) == """
    1. todo (crawl.py:3): keep it as it is
       Order matters (vendor/jobs.py:3). Duplicates matter (vendor/jobs.py:3). Positions don't matter.
       Its edits would change an excluded script (vendor/jobs.py:3).
       vendor/jobs.py:3: popped at the front, inside 1 loop

    0 of 1 list in 1 file can be faster.

    """
}

test "a list that's passed by keyword is followed, and a hidden builtin is named" {
  source = """
    def note(doi, *, ids):
        if doi not in ids:
            ids.append(doi)
            print(doi)

    seen = []
    for doi in ("10.1/b", "10.1/a", "10.1/b"):
        note(doi, ids=seen)

    def count_known(list, set, dict):
        known = ["10.1/a"]
        return sum(doi in known for doi in list)

    print(count_known(("10.1/a", "10.1/b"), None, None))
    """
  expect report_on("main.py", source) == """
    1. seen (main.py:6): replace it with a set
       Order doesn't matter. It never holds duplicates. Positions don't matter.
       This assumes that its items can be hashed.
       main.py:2: scanned for an item, inside 1 loop (no edit)
       main.py:3: appended to, if the item is new
         -         ids.append(doi)
         +         ids.add(doi)
       main.py:6: created
         - seen = []
         + seen = set()
       main.py:8: passed on (no edit)

    2. known (main.py:11): keep it as it is
       Order doesn't matter. It never holds duplicates. Positions don't matter.
       The edits may need Python's `set`, and that name can mean something else here.
       main.py:12: scanned for an item, inside 1 loop

    1 of 2 lists in 1 file can be faster.

    """
}
