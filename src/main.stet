// adviser [--diff] PATH...
//
// Reads Python scripts, and says which of their lists a faster container could replace.
import cli
import file_details
import io
import system
import ./advice { advise }
import ./python { NotPython }
import ./report { NotUtf8 }
import ./syntax { Tree }

// Says which lists in Python scripts could be a faster container, and prints the edits.
data Options {
  paths: Paths,  // scripts, or folders of them, which together are the whole program
  diff: Bool,    // print all of the edits as a patch, for `patch -p0`
}

type Paths = List<cli.File> where it.size > 0, "name at least one script or folder"

Options is cli.Cli { paths as "PATH" }

type Failure { exit_code: u8, message: Text }

// Drops the parts of a path that say nothing, so that one file has one name.
fn tidy_name(path: Str) -> Text {
  parts = path.split('/').filter(part => part != "" and part != ".")
  (if path.starts_with("/") { "/" } else { "" }) + parts.join("/")
}

// A path that leads to a script.
data Found { name: Text, path: Path, is_link: Bool }

fn is_hidden(path: Str) -> Bool { path.starts_with(".") or path.contains("/.") }

fn find_scripts(given: cli.File) -> List<Found> {
  if io.stat(given.path())?.kind != :folder {
    is_link = file_details.metadata(given.path(), follow: false)?.kind == :link
    return [Found { name: tidy_name(given.text()), path: given.path(), is_link }]
  }

  io
    .walk(given.path(), enter: below => not is_hidden(below))
    .filter(
      entry => entry.name.ends_with(".py")
        and entry.stat.kind != :folder
        and not is_hidden(entry.name)
    )
    .map(entry => Found {
      name: tidy_name("{given.text()}/{entry.name}"),
      path: entry.path,
      is_link: entry.stat.kind == :link,
    })
}

// Groups the paths by the script that they lead to.
fn group_by_script(paths: [Found]) -> List<List<Found>> {
  var scripts = List<List<Found>>(), by_inode = Map<Int?, List<Size>>(), names = Set<Text>()
  for found in paths {
    if not names.add(found.name) { continue }

    // Hard links share an inode too, but are separate scripts once `patch` has replaced one.
    edit candidates = by_inode.get_or_insert(io.stat(found.path)?.inode, [])
    if candidates.first_where(at => io.is_within(found.path, scripts[at][0].path)) is some(at) {
      scripts[at].push(found)
    } else {
      candidates.push(scripts.size)
      scripts.push([found])
    }
  }

  scripts
}

fn read_scripts(given: Paths) -> Tree {
  var tree = Tree()
  for paths in group_by_script(given.flat_map(each => find_scripts(each))) {
    // A script goes by a name that isn't a link, if it has one, since `patch` won't follow a link.
    names = paths.sorted_by(each => each.is_link).map(each => each.name)
    tree.add(names[0], io.read(paths[0].path), names[1..]) catch NotPython { line, message } {
      fail Failure { exit_code: 1, message: "{names[0]}:{line}: {message}" }
    }
  }

  tree
}

fn output_for(tree: Tree, options: Options) -> List<u8> {
  plan = advise(tree)
  if not options.diff { return report.report(tree, plan).into_bytes() }

  report.patch(tree, plan) catch NotUtf8 { name } {
    fail Failure { exit_code: 1, message: "{name} isn't UTF-8, so take its edits from the report" }
  }
}

fn run(options: Options) {
  tree = read_scripts(options.paths) catch io.Error(e) {
    fail Failure { exit_code: 2, message: "{e}" }
  }

  if tree.files.is_empty() {
    fail Failure { exit_code: 2, message: "there are no .py files there" }
  }

  output = output_for(tree, options)
  io.write_stdout(output) catch e {
    fail Failure { exit_code: 3, message: "the output is incomplete: {e}" }
  }
}

fn main() -> u8 {
  options = cli.read<Options>("adviser") catch e { return cli.report(e) }
  run(options) catch failure {
    return io.report(failure.exit_code, "adviser: {system.unquoted_line(failure.message)}")
  }

  0
}
