// These tests run the real main on a simulated machine.
import server/scenarios { CommandResult, run_command }

fn with_tool(scene: fn()) {
  files = [
    ("broken.py", "x = 1\ny = (\n"),
    ("scripts/clean.py", "seen = []\nfor doi in dois:\n    if doi not in seen: seen.append(doi)\n"),
    ("scripts/more/empty.py", ""),
    ("scripts/.venv/broken.py", "("),
    ("notes/README", "("),
  ]
  scenarios.run(main, autostart: false, files: files.map(x => (x.0, x.1.bytes)), scene)
}

test "a folder's scripts are read once each, apart from hidden ones" with scenarios {
  with_tool(() => {
    expect run_command("scripts ./scripts/clean.py").stdout.ends_with("Read 2 files.\n")
  })
}

test "there's no advice unless every script can be read" with scenarios {
  with_tool(() => {
    expect run_command("scripts broken.py")
      == CommandResult { exit_code: 1, stderr: "adviser: broken.py:2: '(' was never closed\n" }
    expect run_command("scripts x")
      == CommandResult { exit_code: 2, stderr: "adviser: \"x\": no such file or folder\n" }
    expect run_command("notes")
      == CommandResult { exit_code: 2, stderr: "adviser: there are no .py files there\n" }
    expect run_command("").exit_code == 2
  })
}
