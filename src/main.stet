// adviser [--diff] PATH...
//
// Reads Python scripts, and says which of their lists a faster container could replace.
import cli
import io
import system
import ./advice { advise }
import ./python { NotPython }
import ./report { NotUtf8 }
import ./syntax { Tree }

// Says which lists in Python scripts could be a faster container, and prints the edits.
data Options {
  paths: Paths,  // scripts, or folders of them, which together are the whole program
  diff: Bool,    // print all of the edits as a patch, for `patch -p0`
}

type Paths = List<cli.File> where it.size > 0, "name at least one script or folder"

Options is cli.Cli { paths as "PATH" }

type Failure { exit_code: u8, message: Text }

// Drops the parts of a path that say nothing, so that one file has one name.
fn tidy_name(path: Str) -> Text {
  parts = path.split('/').filter(part => part != "" and part != ".")
  (if path.starts_with("/") { "/" } else { "" }) + parts.join("/")
}

fn add_script(edit tree: Tree, name: Str, path: Path) {
  if tree.files.any(file => file.name == name) { return }

  contents = io.read(path)
  tree.add(name, contents) catch NotPython { line, message } {
    fail Failure { exit_code: 1, message: "{name}:{line}: {message}" }
  }
}

fn is_hidden(path: Str) -> Bool { path.starts_with(".") or path.contains("/.") }

fn add_path(edit tree: Tree, given: cli.File) {
  if io.stat(given.path())?.kind != :folder {
    return add_script(edit tree, tidy_name(given.text()), given.path())
  }

  for entry in io.walk(given.path(), enter: below => not is_hidden(below)) {
    if entry.name.ends_with(".py") and entry.stat.kind != :folder and not is_hidden(entry.name) {
      add_script(edit tree, tidy_name("{given.text()}/{entry.name}"), entry.path)
    }
  }
}

fn output_for(tree: Tree, options: Options) -> List<u8> {
  plan = advise(tree)
  if not options.diff { return report.report(tree, plan).into_bytes() }

  report.patch(tree, plan) catch NotUtf8 { name } {
    fail Failure { exit_code: 1, message: "{name} isn't UTF-8, so take its edits from the report" }
  }
}

fn run(options: Options) {
  var tree = Tree()
  for given in options.paths {
    add_path(edit tree, given) catch io.Error(e) { fail Failure { exit_code: 2, message: "{e}" } }
  }

  if tree.files.is_empty() {
    fail Failure { exit_code: 2, message: "there are no .py files there" }
  }

  output = output_for(tree, options)
  io.write_stdout(output) catch e {
    fail Failure { exit_code: 3, message: "the output is incomplete: {e}" }
  }
}

fn main() -> u8 {
  options = cli.read<Options>("adviser") catch e { return cli.report(e) }
  run(options) catch failure {
    return io.report(failure.exit_code, "adviser: {system.unquoted_line(failure.message)}")
  }

  0
}
