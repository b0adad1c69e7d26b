// These tests run the real main on a simulated machine.
import file_details
import server/scenarios { CommandResult, run_command, write_file }

const cleanup = """
  def crawl(start, retracted):
      todo = [start]
      while todo:
          doi = todo.pop(0)
          todo.extend(ref for ref in references(doi) if ref not in retracted)

  sent = []
  rows = []
  bad = ["\u{1b}[2J"
         ]
  for doi in dois:
      crawl(doi, bad)
      if doi in sent: upload(sent)
  """

fn with_tool(scene: fn()) {
  files = [
    ("broken.py", "x = 1\ny = (\n"),
    ("scripts/clean.py", "seen = []\nfor doi in dois:\n    if doi not in seen: seen.append(doi)\n"),
    ("scripts/more/empty.py", ""),
    ("scripts/.venv/broken.py", "("),
    ("cleanup.py", cleanup),
    ("notes/README", "("),
  ]
  with_files(files, scene)
}

fn with_files(files: [(Str, Str)], scene: fn()) {
  scenarios.run(
    main,
    autostart: false,
    files: files.map(((name, source)) => (name, source.bytes)),
    scene,
  )
}

test "a folder's scripts are read once each, apart from hidden ones" with scenarios {
  with_tool(() => {
    expect run_command("scripts ./scripts/clean.py").stdout
      .ends_with(" in 2 files can be faster.\n")
  })
}

test "there's no advice unless every script can be read" with scenarios {
  with_tool(() => {
    expect run_command("scripts broken.py")
      == CommandResult { exit_code: 1, stderr: "adviser: broken.py:2: '(' was never closed\n" }
    expect run_command("scripts x")
      == CommandResult { exit_code: 2, stderr: "adviser: \"x\": no such file or folder\n" }
    expect run_command("notes")
      == CommandResult { exit_code: 2, stderr: "adviser: there are no .py files there\n" }
    expect run_command("").exit_code == 2
  })
}

test "a script in Python 2 stops the command" with scenarios {
  files = [
    (
      "main.py",
      "seen = []\nfor doi in \"aba\":\n    if doi not in seen:\n        seen.append(doi)\n",
    ),
    ("old.py", "import sys\nprint \"done\"\n"),
  ]
  with_files(files, () => {
    done = run_command(".")
    expect done.exit_code == 1 and done.stdout == ""
    expect done.stderr.starts_with("adviser: old.py:2: ")
  })
}

test "the report has every use of each list, with the deepest scans first" with scenarios {
  with_tool(() => {
    expect run_command("cleanup.py").stdout == """
      1. bad (cleanup.py:9): replace it with a set
         Order doesn't matter. It never holds duplicates. Positions don't matter.
         This assumes that its items can be hashed.
         cleanup.py:5: scanned for an item, inside 3 loops (no edit)
         cleanup.py:9: created
           - bad = ["\u{fffd}[2J"
           + bad = \{"\u{fffd}[2J"
           -        ]
           +        }
         cleanup.py:12: passed on (no edit)

      2. todo (cleanup.py:2): replace it with a queue (a deque)
         Order matters (cleanup.py:4). Duplicates matter (cleanup.py:4). Positions don't matter.
         cleanup.py:4: popped at the front, inside 2 loops
           -         doi = todo.pop(0)
           +         doi = todo.popleft()
         cleanup.py:2: created
           -     todo = [start]
           +     todo = deque([start])
         cleanup.py:3: tested for being empty or None (no edit)
         cleanup.py:5: extended (no edit)

      3. sent (cleanup.py:7): keep it as it is
         Order, duplicates and positions may all matter.
         It keeps its type, since it's passed or stored where it can't be followed (cleanup.py:13).
         cleanup.py:13: scanned for an item, inside 1 loop

      Add to cleanup.py, above line 1:
           + from collections import deque

      These stay as they are, since no scan was found to repeat on them:
         rows (cleanup.py:8)

      2 of 4 lists in 1 file can be faster.

      """
  })
}

test "--diff prints a patch, unless it wouldn't fit the file's bytes" with scenarios {
  with_tool(() => {
    write_file("a.py", "\u{feff}xs = []\nwhile a in xs: pass\n")
    expect run_command("--diff a.py").stdout
      == "--- a.py\t\n+++ a.py\t\n@@ -1,2 +1,2 @@\n-\u{feff}xs = []\n+\u{feff}xs = set()\n while a in xs: pass\n"

    write_file("a.py", concat(["# coding: latin-1\nxs = ['", [0xe9], "']\nwhile a in xs: pass\n"]))
    expect run_command("a.py").stdout.contains("+ xs = \{'é'}")
    expect run_command("--diff a.py") == CommandResult {
      exit_code: 1,
      stderr: "adviser: a.py isn't UTF-8, so take its edits from the report\n",
    }
  })
}

test "a line that's added is shown below the one that it follows" with scenarios {
  with_tool(() => {
    write_file("a.py", "xs = []\nwhile a in xs: pass\nsave(xs)\n")
    expect run_command("a.py").stdout.contains("created\n       xs = []\n     + xs_index = set()\n")
  })
}

test "--diff has no edits for a list whose index would keep being rebuilt" with scenarios {
  with_tool(() => {
    write_file(
      "keep_sorted.py",
      """
        from store import read_dois

        seen = []
        for doi in read_dois():
            if doi not in seen:
                seen.append(doi)
                seen.sort()
        print(seen)

        """,
    )
    expect run_command("--diff keep_sorted.py") == CommandResult { exit_code: 0 }
  })
}

test "the report says if an import has to go in the middle of a line" with scenarios {
  with_tool(() => {
    write_file("a.py", "'Cleans up.'; xs = []\nwhile xs: xs.pop(0)\n")
    expect run_command("a.py").stdout
      .contains("Add to a.py, in place of the `;` after `'Cleans up.'` on line 1:\n")
  })
}

test "a linked folder that's skipped is named, unless it's given too" with scenarios {
  with_tool(() => {
    write_file("proj/clean.py", "ids = []\nwhile a in ids: pass\n")
    write_file("shared/show.py", "from clean import ids\nprint(ids)\n")
    options = each("", "--diff ")
    unlinked = run_command("{options}proj")
    file_details.make_symlink("../shared", "proj/common")
    expect run_command("{options}proj") == CommandResult {
      ..unlinked,
      stderr: "adviser: proj/common wasn't read, since it's a link that may lead to a folder\n",
    }

    expect run_command("{options}proj proj/common").stderr == ""
  })
}

test "an import of a given script is named if it isn't followed" with scenarios {
  with_tool(() => {
    write_file(
      "scripts/clean.py",
      """
        import sys
        from store import read_dois, read_retracted

        sys.path.insert(0, sys.argv[1])
        from util import is_bad

        retracted = list(read_retracted())
        for doi in read_dois():
            print(doi, is_bad(doi, retracted))
        """,
    )
    write_file("scripts/util.py", "def is_bad(doi, ids):\n    return doi in ids\n")
    write_file("old/util.py", "def is_bad(doi, ids):\n    return doi == ids[0]\n")
    stderr = "adviser: scripts/clean.py:5: the import of util wasn't followed\n"
    stdout = """
      These stay as they are, since no scan was found to repeat on them:
         retracted (scripts/clean.py:7)

      0 of 1 list in 4 files can be faster.

      """
    expect run_command("scripts old") == CommandResult { exit_code: 0, stdout, stderr }
    expect run_command("--diff scripts old") == CommandResult { exit_code: 0, stderr }
  })
}

test "a line that two uses rewrite is shown once, with both edits" with scenarios {
  with_tool(() => {
    write_file(
      "dedupe.py",
      """
        from store import read_dois

        seen = []
        for doi in read_dois():
            if doi not in seen: seen.append(doi)
        print(seen)

        """,
    )
    expect run_command("dedupe.py").stdout == """
      1. seen (dedupe.py:3): keep it, and add a companion index
         Order matters (dedupe.py:6). It never holds duplicates. Positions matter (dedupe.py:6).
         This assumes that its items can be hashed.
         dedupe.py:5: scanned for an item, inside 1 loop
           -     if doi not in seen: seen.append(doi)
           +     if doi not in seen_index: seen.append(doi); seen_index.add(doi)
         dedupe.py:3: created
             seen = []
           + seen_index = set()
         dedupe.py:5: appended to, if the item is new (edit shown above)
         dedupe.py:6: shown, compared, sliced or copied as a list (no edit)

      1 of 1 list in 1 file can be faster.

      """
    expect run_command("--diff dedupe.py").stdout.lines() == [
      "--- dedupe.py\t",
      "+++ dedupe.py\t",
      "@@ -1,6 +1,7 @@",
      " from store import read_dois",
      " ",
      " seen = []",
      "+seen_index = set()",
      " for doi in read_dois():",
      "-    if doi not in seen: seen.append(doi)",
      "+    if doi not in seen_index: seen.append(doi); seen_index.add(doi)",
      " print(seen)",
    ]
  })
}

test "a line that ends inside a string is shown with its spaces" with scenarios {
  with_tool(() => {
    write_file("a.py", "xs = '''a, \nb'''.split(',')\nwhile a in xs: pass\n")
    expect run_command("a.py").stdout.contains("+ xs = set('''a, \n")
  })
}

const uses_vendor = """
  from store import read_dois, read_retracted
  from vendor.text import tidy

  retracted = list(read_retracted())
  for doi in read_dois():
      print(tidy(doi), doi in retracted)

  """

const vendor_text = """
  def tidy(title):
      small = ["a", "an", "the"]
      words = []
      for line in title.splitlines():
          for word in line.split():
              if word not in small:
                  words.append(word)
      return " ".join(words)

  """

const scans_retracted = """
  from store import read_dois, read_retracted

  retracted = list(read_retracted())
  for doi in read_dois():
      print(doi, doi in retracted)

  """

const scans_wanted = """
  from store import cites, read_dois, read_wanted

  wanted = list(read_wanted())
  for doi in read_dois():
      for cited in cites(doi):
          print(cited in wanted)

  """

const scans_seen = """
  from store import read_dois

  seen = []
  for doi in read_dois():
      if doi not in seen:
          seen.append(doi)
          print(doi)

  """

const scans_nothing = "from store import read_dois\n\ndois = sorted(read_dois())\nprint(dois[0])\n"

// The report's first entry, if `retracted` is made on this line.
fn retracted_entry(file: Str, line: Size) -> Text {
  """
    1. retracted ({file}:{line}): replace it with a set
       Order doesn't matter. Duplicates don't matter. Positions don't matter.
       This assumes that its items can be hashed.
       {file}:{line + 2}: scanned for an item, inside 1 loop (no edit)
       {file}:{line}: created
         - retracted = list(read_retracted())
         + retracted = set(read_retracted())

    """
}

fn printed(stdout: Str) -> CommandResult { CommandResult { exit_code: 0, stdout } }

fn refused(message: Str) -> CommandResult {
  CommandResult { exit_code: 2, stderr: "adviser: {message}\n" }
}

test "an excluded folder's lists are neither reported nor patched" with scenarios {
  with_files([("clean.py", uses_vendor), ("vendor/text.py", vendor_text)], () => {
    expect run_command("--exclude vendor .")
      == printed("{retracted_entry("clean.py", 4)}\n1 of 1 list in 1 file can be faster.\n")
    expect run_command("--diff . --exclude vendor") == printed("""
      --- clean.py\t
      +++ clean.py\t
      @@ -1,6 +1,6 @@
       from store import read_dois, read_retracted
       from vendor.text import tidy
      {" "}
      -retracted = list(read_retracted())
      +retracted = set(read_retracted())
       for doi in read_dois():
           print(tidy(doi), doi in retracted)

      """)
  })
}

test "--exclude takes several paths, which aren't patterns" with scenarios {
  files = [
    ("clean.py", scans_retracted),
    ("old/2019/cited.py", scans_wanted),
    ("old_dois.py", scans_seen),
    ("scratch.py", scans_wanted),
  ]
  with_files(files, () => {
    old_folder = each("./old/", "old", "old/2019/..")
    expect run_command(". --exclude {old_folder} --exclude scratch.py") == printed("""
      {retracted_entry("clean.py", 3)}
      2. seen (old_dois.py:3): replace it with a set
         Order doesn't matter. It never holds duplicates. Positions don't matter.
         This assumes that its items can be hashed.
         old_dois.py:5: scanned for an item, inside 1 loop (no edit)
         old_dois.py:3: created
           - seen = []
           + seen = set()
         old_dois.py:6: appended to, if the item is new
           -         seen.append(doi)
           +         seen.add(doi)

      2 of 2 lists in 2 files can be faster.

      """)
  })
}

test "a script is excluded even if it's given by name" with scenarios {
  files = [
    ("scripts/clean.py", scans_retracted),
    ("scripts/first.py", scans_nothing),
    ("cited.py", scans_wanted),
  ]
  with_files(files, () => {
    expect run_command("scripts cited.py --exclude cited.py") == printed("""
      {retracted_entry("scripts/clean.py", 3)}
      These stay as they are, since no scan was found to repeat on them:
         dois (scripts/first.py:3)

      1 of 2 lists in 2 files can be faster.

      """)
  })
}

test "an excluded list isn't among those with no repeated scan" with scenarios {
  with_files([("first.py", scans_nothing), ("vendor/text.py", vendor_text)], () => {
    expect run_command(". --exclude vendor") == printed("""
      These stay as they are, since no scan was found to repeat on them:
         dois (first.py:3)

      0 of 1 list in 1 file can be faster.

      """)
  })
}

test "each PATH has to exclude a script, and one script has to be left" with scenarios {
  with_files([("clean.py", scans_retracted), ("vendor/text.py", vendor_text)], () => {
    none_by = "none of the scripts found is excluded by"
    expect run_command("--diff . --exclude vendr") == refused("{none_by} vendr")
    expect run_command("clean.py --exclude vendor") == refused("{none_by} vendor")
    expect run_command(". --exclude ./ven/ --exclude vendor --exclude *.py")
      == refused("{none_by} ./ven/ or *.py")
    expect run_command("vendor --exclude vendor/text.py") == refused("every script is excluded")
    expect run_command("vendor --exclude .") == refused("every script is excluded")
    expect run_command(". --exclude vendor --exclude vendor/text.py").exit_code == 0
  })
}

test "an excluded script is still read, with the usual warnings and exit statuses" with scenarios {
  with_files([("clean.py", scans_retracted), ("old/a.py", "from clean import *\n")], () => {
    expect run_command("--diff . --exclude old") == CommandResult {
      exit_code: 0,
      stderr: "adviser: old/a.py:1: the import of clean wasn't followed\n",
    }

    write_file("old/a.py", concat(["# coding: latin-1\nxs = ['", [0xe9], "']\nwhile a in xs: 0\n"]))
    expect run_command("--diff . --exclude old") == run_command("--diff clean.py")

    write_file("old/a.py", "y = (\n")
    expect run_command(". --exclude old")
      == CommandResult { exit_code: 1, stderr: "adviser: old/a.py:1: '(' was never closed\n" }
  })
}

test "the help describes --exclude" with scenarios {
  with_tool(() => {
    expect run_command("--help").stdout.contains("--exclude PATH  read this script or folder")
  })
}
