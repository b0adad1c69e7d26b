// adviser [--diff] [--exclude PATH]... PATH...
//
// Reads Python scripts, and says which of their lists a faster container could replace.
part exclusions, listing

import cli
import file_details
import io
import system
import ./advice { advise }
import ./python { NotPython }
import ./report { NotUtf8 }
import ./syntax { Tree }

// Says which lists in Python scripts could be a faster container, and prints the edits.
data Options {
  paths: Paths,  // scripts, or folders of them, which together are the whole program
  diff: Bool,    // print all of the edits as a patch, for `patch -p0`
  // read this script or folder, but don't edit it or report its lists
  exclude: List<cli.File>,
}

type Paths = List<cli.File> where it.size > 0, "name at least one script or folder"

Options is cli.Cli { paths as "PATH", exclude as "--exclude PATH" }

type Failure { exit_code: u8, message: Text }

fn warn(message: Str) { Log.line("adviser: {system.unquoted_line(message)}") }

fn read_scripts(options: Options) -> Tree {
  listing = list_paths(options.paths)
  for link in listing.skipped_links {
    warn("{link} wasn't read, since it's a link that may lead to a folder")
  }

  scripts = group_by_script(listing.scripts)
  excluded = find_excluded(scripts, options)

  // An excluded script is read too, since it may use the others' lists.
  var tree = Tree()
  for at, paths in scripts {
    // A script goes by a name that isn't a link, if it has one, since `patch` won't follow a link.
    names = paths.sorted_by(each => each.is_link).map(each => each.name)
    contents = io.read(paths[0].path)
    real_path: Text? = io.real_path(paths[0].path) catch _ { none }  // A pipe has none.
    tree.add(
      names[0],
      contents,
      names[1..],
      real_path,
      excluded[at],
    ) catch NotPython { line, message } {
      fail Failure { exit_code: 1, message: "{names[0]}:{line}: {message}" }
    }
  }

  tree
}

fn output_for(tree: Tree, options: Options) -> List<u8> {
  plan = advise(tree)
  for each in plan.unfollowed {
    warn("{tree.place(each.node)}: the import of {each.module_name} wasn't followed")
  }

  if not options.diff { return report.report(tree, plan).into_bytes() }

  report.patch(tree, plan) catch NotUtf8 { name } {
    fail Failure { exit_code: 1, message: "{name} isn't UTF-8, so take its edits from the report" }
  }
}

fn run(options: Options) {
  tree = read_scripts(options) catch io.Error(e) { fail Failure { exit_code: 2, message: "{e}" } }

  if tree.files.is_empty() {
    fail Failure { exit_code: 2, message: "there are no .py files there" }
  }

  output = output_for(tree, options)
  io.write_stdout(output) catch e {
    fail Failure { exit_code: 3, message: "the output is incomplete: {e}" }
  }
}

fn main() -> u8 {
  options = cli.read<Options>("adviser") catch e { return cli.report(e) }
  run(options) catch failure {
    return io.report(failure.exit_code, "adviser: {system.unquoted_line(failure.message)}")
  }

  0
}
