// adviser [--diff] [--exclude PATH]... PATH...
//
// Reads Python scripts, and says which of their lists a faster container could replace.
part exclusions

import cli
import file_details
import io
import system
import ./advice { advise }
import ./python { NotPython }
import ./report { NotUtf8 }
import ./syntax { Tree }

// Says which lists in Python scripts could be a faster container, and prints the edits.
data Options {
  paths: Paths,  // scripts, or folders of them, which together are the whole program
  diff: Bool,    // print all of the edits as a patch, for `patch -p0`
  // read this script or folder, but don't edit it or report its lists
  exclude: List<cli.File>,
}

type Paths = List<cli.File> where it.size > 0, "name at least one script or folder"

Options is cli.Cli { paths as "PATH", exclude as "--exclude PATH" }

type Failure { exit_code: u8, message: Text }

fn names_in(path: Str) -> List<Text> {
  path.split('/').filter(part => part != "" and part != ".").map(part => copy part)
}

// Drops the parts of a path that say nothing, so that one file has one name.
fn tidy_name(path: Str) -> Text {
  (if path.starts_with("/") { "/" } else { "" }) + names_in(path).join("/")
}

// A path that leads to a script.
data Found { name: Text, path: Path, is_link: Bool }

fn is_hidden(path: Str) -> Bool { path.starts_with(".") or path.contains("/.") }

// What the given paths lead to.
data Listing {
  scripts: List<Found> = [],
  skipped_links: Set<Text> = Set(),  // those that are, or may be, folders
}

fn list_paths(paths: Paths) -> Listing {
  var listing = Listing {}
  for given in paths {
    if io.stat(given.path())?.kind != :folder {
      is_link = file_details.metadata(given.path(), follow: false)?.kind == :link
      listing.scripts.push(Found { name: tidy_name(given.text()), path: given.path(), is_link })
      continue
    }

    for entry in io.walk(given.path(), enter: below => not is_hidden(below)) {
      if entry.stat.kind == :folder or is_hidden(entry.name) { continue }

      name = tidy_name("{given.text()}/{entry.name}")
      is_link = entry.stat.kind == :link
      if name.ends_with(".py") {
        listing.scripts.push(Found { name, path: entry.path, is_link })
      } else if is_link and (may_be_folder(given.path(), entry.name) catch _ { true }) {
        if not is_among(paths, name, entry.stat) { listing.skipped_links.add(name) }
      }
    }
  }

  listing
}

const max_links = 40  // Linux takes a longer chain for a loop.

// The limits don't let us see outside the given folder, and the runtime prints a complaint of its
// own if `stat` tries to. So this follows a link one name at a time, and stops at the edge.
fn may_be_folder(given: Path, link: Str) -> Bool {
  var reached = List<Text>(), ahead = names_in(link).reversed(), links = 0
  while ahead.pop() is some(name) {
    if name == ".." {
      if reached.pop() is none { return true }
      continue
    }

    path = given.inside((copy reached + [name]).join("/")) else panic("these are plain names")
    match io.stat_no_follow(path)?.kind {
      some(:folder) => reached.push(name)
      some(:link) if links < max_links => {
        var target = system.decode_file_name(file_details.link_target(path))
        if target.starts_with("/") {
          target = copy (target.strip_prefix("{io.real_path(given)}/") else return true)
          reached.clear()
        }

        ahead += names_in(target).reversed()
        links += 1
      }
      else => return false
    }
  }

  true
}

// Whether a link was given, by this name or by another way to it.
fn is_among(paths: Paths, name: Str, link: io.Stat) -> Bool {
  paths.any(given => {
    tidy_name(given.text()) == name or io.stat_no_follow(given.path())?.is_same_file(link) == true
  })
}

fn warn(message: Str) { Log.line("adviser: {system.unquoted_line(message)}") }

// Groups the paths by the script that they lead to.
fn group_by_script(paths: [Found]) -> List<List<Found>> {
  var scripts = List<List<Found>>(), by_inode = Map<Int?, List<Size>>(), names = Set<Text>()
  for found in paths {
    if not names.add(found.name) { continue }

    // Hard links share an inode too, but are separate scripts once `patch` has replaced one.
    edit candidates = by_inode.get_or_insert(io.stat(found.path)?.inode, [])
    if candidates.first_where(at => io.is_within(found.path, scripts[at][0].path)) is some(at) {
      scripts[at].push(found)
    } else {
      candidates.push(scripts.size)
      scripts.push([found])
    }
  }

  scripts
}

fn read_scripts(options: Options) -> Tree {
  listing = list_paths(options.paths)
  for link in listing.skipped_links {
    warn("{link} wasn't read, since it's a link that may lead to a folder")
  }

  scripts = group_by_script(listing.scripts)
  excluded = find_excluded(scripts, options)

  // An excluded script is read too, since it may use the others' lists.
  var tree = Tree()
  for at, paths in scripts {
    // A script goes by a name that isn't a link, if it has one, since `patch` won't follow a link.
    names = paths.sorted_by(each => each.is_link).map(each => each.name)
    contents = io.read(paths[0].path)
    real_path: Text? = io.real_path(paths[0].path) catch _ { none }  // A pipe has none.
    tree.add(
      names[0],
      contents,
      names[1..],
      real_path,
      excluded[at],
    ) catch NotPython { line, message } {
      fail Failure { exit_code: 1, message: "{names[0]}:{line}: {message}" }
    }
  }

  tree
}

fn output_for(tree: Tree, options: Options) -> List<u8> {
  plan = advise(tree)
  for each in plan.unfollowed {
    warn("{tree.place(each.node)}: the import of {each.module_name} wasn't followed")
  }

  if not options.diff { return report.report(tree, plan).into_bytes() }

  report.patch(tree, plan) catch NotUtf8 { name } {
    fail Failure { exit_code: 1, message: "{name} isn't UTF-8, so take its edits from the report" }
  }
}

fn run(options: Options) {
  tree = read_scripts(options) catch io.Error(e) { fail Failure { exit_code: 2, message: "{e}" } }

  if tree.files.is_empty() {
    fail Failure { exit_code: 2, message: "there are no .py files there" }
  }

  output = output_for(tree, options)
  io.write_stdout(output) catch e {
    fail Failure { exit_code: 3, message: "the output is incomplete: {e}" }
  }
}

fn main() -> u8 {
  options = cli.read<Options>("adviser") catch e { return cli.report(e) }
  run(options) catch failure {
    return io.report(failure.exit_code, "adviser: {system.unquoted_line(failure.message)}")
  }

  0
}
