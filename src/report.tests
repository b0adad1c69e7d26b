// Tests of how a report is worded. Those of what it says about each subject are in reports/.
import ./reports/reporting { report_on, report_on_files }

test "a line is shown the same however it ends" {
  source = "xs = [a,\n  b]\nwhile a in xs: xs.append(a)\n"
  expect report_on("a.py", source.replace("\n", each("\r\n", "\r"))) == report_on("a.py", source)
}

test "a list that's kept for an excluded script's sake says so" {
  expect report_on_files([
    ("crawl.py", "from vendor.jobs import drain\n\ntodo = list(read_dois())\ndrain(todo)\n"),
    ("vendor/jobs.py", "def drain(jobs):\n    while jobs:\n        print(jobs.pop(0))\n"),
  ]) == """
    1. todo (crawl.py:3): keep it as it is
       Order matters (vendor/jobs.py:3). Duplicates matter (vendor/jobs.py:3). Positions don't matter.
       Its edits would change an excluded script (vendor/jobs.py:3).
       vendor/jobs.py:3: popped at the front, inside 1 loop

    0 of 1 list in 1 file can be faster.

    """
}
