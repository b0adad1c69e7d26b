// These tests run the real main on a simulated machine.
import file_details
import server/scenarios { CommandResult, run_command, write_file }

const cleanup = """
  def crawl(start, retracted):
      todo = [start]
      while todo:
          doi = todo.pop(0)
          todo.extend(ref for ref in references(doi) if ref not in retracted)

  sent = []
  rows = []
  bad = ["\u{1b}[2J"
         ]
  for doi in dois:
      crawl(doi, bad)
      if doi in sent: upload(sent)
  """

fn with_tool(scene: fn()) {
  files = [
    ("broken.py", "x = 1\ny = (\n"),
    ("scripts/clean.py", "seen = []\nfor doi in dois:\n    if doi not in seen: seen.append(doi)\n"),
    ("scripts/more/empty.py", ""),
    ("scripts/.venv/broken.py", "("),
    ("cleanup.py", cleanup),
    ("notes/README", "("),
  ]
  scenarios.run(
    main,
    autostart: false,
    files: files.map(((name, source)) => (name, source.bytes)),
    scene,
  )
}

test "a folder's scripts are read once each, apart from hidden ones" with scenarios {
  with_tool(() => {
    expect run_command("scripts ./scripts/clean.py").stdout
      .ends_with(" in 2 files can be faster.\n")
  })
}

test "there's no advice unless every script can be read" with scenarios {
  with_tool(() => {
    expect run_command("scripts broken.py")
      == CommandResult { exit_code: 1, stderr: "adviser: broken.py:2: '(' was never closed\n" }
    expect run_command("scripts x")
      == CommandResult { exit_code: 2, stderr: "adviser: \"x\": no such file or folder\n" }
    expect run_command("notes")
      == CommandResult { exit_code: 2, stderr: "adviser: there are no .py files there\n" }
    expect run_command("").exit_code == 2
  })
}

test "the report has every use of each list, with the deepest scans first" with scenarios {
  with_tool(() => {
    expect run_command("cleanup.py").stdout == """
      1. bad (cleanup.py:9): replace it with a set
         Order doesn't matter. It never holds duplicates. Positions don't matter.
         This assumes that its items can be hashed.
         cleanup.py:5: scanned for an item, inside 3 loops (no edit)
         cleanup.py:9: created
           - bad = ["\u{fffd}[2J"
           + bad = \{"\u{fffd}[2J"
           -        ]
           +        }
         cleanup.py:12: passed on (no edit)

      2. todo (cleanup.py:2): replace it with a queue (a deque)
         Order matters (cleanup.py:4). Duplicates matter (cleanup.py:4). Positions don't matter.
         cleanup.py:4: popped at the front, inside 2 loops
           -         doi = todo.pop(0)
           +         doi = todo.popleft()
         cleanup.py:2: created
           -     todo = [start]
           +     todo = deque([start])
         cleanup.py:3: tested for being empty or None (no edit)
         cleanup.py:5: extended (no edit)

      3. sent (cleanup.py:7): keep it as it is
         Order, duplicates and positions may all matter.
         It keeps its type, since it's passed or stored where it can't be followed (cleanup.py:13).
         cleanup.py:13: scanned for an item, inside 1 loop

      Add to cleanup.py, above line 1:
           + from collections import deque

      These stay as they are, since no scan was found to repeat on them:
         rows (cleanup.py:8)

      2 of 4 lists in 1 file can be faster.

      """
  })
}

test "--diff prints a patch, unless it wouldn't fit the file's bytes" with scenarios {
  with_tool(() => {
    write_file("a.py", "\u{feff}xs = []\nwhile a in xs: pass\n")
    expect run_command("--diff a.py").stdout
      == "--- a.py\t\n+++ a.py\t\n@@ -1,2 +1,2 @@\n-\u{feff}xs = []\n+\u{feff}xs = set()\n while a in xs: pass\n"

    write_file("a.py", concat(["# coding: latin-1\nxs = ['", [0xe9], "']\nwhile a in xs: pass\n"]))
    expect run_command("a.py").stdout.contains("+ xs = \{'é'}")
    expect run_command("--diff a.py") == CommandResult {
      exit_code: 1,
      stderr: "adviser: a.py isn't UTF-8, so take its edits from the report\n",
    }
  })
}

test "a line that's added is shown below the one that it follows" with scenarios {
  with_tool(() => {
    write_file("a.py", "xs = []\nwhile a in xs: pass\nsave(xs)\n")
    expect run_command("a.py").stdout.contains("created\n       xs = []\n     + xs_index = set()\n")
  })
}

test "--diff has no edits for a list whose index would keep being rebuilt" with scenarios {
  with_tool(() => {
    write_file(
      "keep_sorted.py",
      """
        from store import read_dois

        seen = []
        for doi in read_dois():
            if doi not in seen:
                seen.append(doi)
                seen.sort()
        print(seen)

        """,
    )
    expect run_command("--diff keep_sorted.py") == CommandResult { exit_code: 0 }
  })
}

test "the report says if an import has to go in the middle of a line" with scenarios {
  with_tool(() => {
    write_file("a.py", "'Cleans up.'; xs = []\nwhile xs: xs.pop(0)\n")
    expect run_command("a.py").stdout
      .contains("Add to a.py, in place of the `;` after `'Cleans up.'` on line 1:\n")
  })
}

test "a linked folder that's skipped is named, unless it's given too" with scenarios {
  with_tool(() => {
    write_file("proj/clean.py", "ids = []\nwhile a in ids: pass\n")
    write_file("shared/show.py", "from clean import ids\nprint(ids)\n")
    options = each("", "--diff ")
    unlinked = run_command("{options}proj")
    file_details.make_symlink("../shared", "proj/common")
    expect run_command("{options}proj") == CommandResult {
      ..unlinked,
      stderr: "adviser: proj/common wasn't read, since it's a link that may lead to a folder\n",
    }

    expect run_command("{options}proj proj/common").stderr == ""
  })
}

test "an import of a given script is named if it isn't followed" with scenarios {
  with_tool(() => {
    write_file(
      "scripts/clean.py",
      """
        import sys
        from store import read_dois, read_retracted

        sys.path.insert(0, sys.argv[1])
        from util import is_bad

        retracted = list(read_retracted())
        for doi in read_dois():
            print(doi, is_bad(doi, retracted))
        """,
    )
    write_file("scripts/util.py", "def is_bad(doi, ids):\n    return doi in ids\n")
    write_file("old/util.py", "def is_bad(doi, ids):\n    return doi == ids[0]\n")
    stderr = "adviser: scripts/clean.py:5: the import of util wasn't followed\n"
    stdout = """
      These stay as they are, since no scan was found to repeat on them:
         retracted (scripts/clean.py:7)

      0 of 1 list in 4 files can be faster.

      """
    expect run_command("scripts old") == CommandResult { exit_code: 0, stdout, stderr }
    expect run_command("--diff scripts old") == CommandResult { exit_code: 0, stderr }
  })
}

test "a line that two uses rewrite is shown once, with both edits" with scenarios {
  with_tool(() => {
    write_file(
      "dedupe.py",
      """
        from store import read_dois

        seen = []
        for doi in read_dois():
            if doi not in seen: seen.append(doi)
        print(seen)

        """,
    )
    expect run_command("dedupe.py").stdout == """
      1. seen (dedupe.py:3): keep it, and add a companion index
         Order matters (dedupe.py:6). It never holds duplicates. Positions matter (dedupe.py:6).
         This assumes that its items can be hashed.
         dedupe.py:5: scanned for an item, inside 1 loop
           -     if doi not in seen: seen.append(doi)
           +     if doi not in seen_index: seen.append(doi); seen_index.add(doi)
         dedupe.py:3: created
             seen = []
           + seen_index = set()
         dedupe.py:5: appended to, if the item is new (edit shown above)
         dedupe.py:6: shown, compared, sliced or copied as a list (no edit)

      1 of 1 list in 1 file can be faster.

      """
    expect run_command("--diff dedupe.py").stdout.lines() == [
      "--- dedupe.py\t",
      "+++ dedupe.py\t",
      "@@ -1,6 +1,7 @@",
      " from store import read_dois",
      " ",
      " seen = []",
      "+seen_index = set()",
      " for doi in read_dois():",
      "-    if doi not in seen: seen.append(doi)",
      "+    if doi not in seen_index: seen.append(doi); seen_index.add(doi)",
      " print(seen)",
    ]
  })
}

test "a line that ends inside a string is shown with its spaces" with scenarios {
  with_tool(() => {
    write_file("a.py", "xs = '''a, \nb'''.split(',')\nwhile a in xs: pass\n")
    expect run_command("a.py").stdout.contains("+ xs = set('''a, \n")
  })
}
