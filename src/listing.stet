// Finds the scripts that the given paths lead to, and the links that may hide others.
part of main

fn names_in(path: Str) -> List<Text> {
  path.split('/').filter(part => part != "" and part != ".").map(part => copy part)
}

// Drops the parts of a path that say nothing, so that one file has one name.
fn tidy_name(path: Str) -> Text {
  (if path.starts_with("/") { "/" } else { "" }) + names_in(path).join("/")
}

// A path that leads to a script.
data Found { name: Text, path: Path, is_link: Bool }

fn is_hidden(path: Str) -> Bool { path.starts_with(".") or path.contains("/.") }

// What the given paths lead to.
data Listing {
  scripts: List<Found> = [],
  skipped_links: Set<Text> = Set(),  // those that are, or may be, folders
}

fn list_paths(paths: Paths) -> Listing {
  var listing = Listing {}
  for given in paths {
    if io.stat(given.path())?.kind != :folder {
      is_link = file_details.metadata(given.path(), follow: false)?.kind == :link
      listing.scripts.push(Found { name: tidy_name(given.text()), path: given.path(), is_link })
      continue
    }

    for entry in io.walk(given.path(), enter: below => not is_hidden(below)) {
      if entry.stat.kind == :folder or is_hidden(entry.name) { continue }

      name = tidy_name("{given.text()}/{entry.name}")
      is_link = entry.stat.kind == :link
      if name.ends_with(".py") {
        listing.scripts.push(Found { name, path: entry.path, is_link })
      } else if is_link and (may_be_folder(given.path(), entry.name) catch _ { true }) {
        if not is_among(paths, name, entry.stat) { listing.skipped_links.add(name) }
      }
    }
  }

  listing
}

const max_links = 40  // Linux takes a longer chain for a loop.

// The limits don't let us see outside the given folder, and the runtime prints a complaint of its
// own if `stat` tries to. So this follows a link one name at a time, and stops at the edge.
fn may_be_folder(given: Path, link: Str) -> Bool {
  var reached = List<Text>(), ahead = names_in(link).reversed(), links = 0
  while ahead.pop() is some(name) {
    if name == ".." {
      if reached.pop() is none { return true }
      continue
    }

    path = given.inside((copy reached + [name]).join("/")) else panic("these are plain names")
    match io.stat_no_follow(path)?.kind {
      some(:folder) => reached.push(name)
      some(:link) if links < max_links => {
        var target = system.decode_file_name(file_details.link_target(path))
        if target.starts_with("/") {
          target = copy (target.strip_prefix("{io.real_path(given)}/") else return true)
          reached.clear()
        }

        ahead += names_in(target).reversed()
        links += 1
      }
      else => return false
    }
  }

  true
}

// Whether a link was given, by this name or by another way to it.
fn is_among(paths: Paths, name: Str, link: io.Stat) -> Bool {
  paths.any(given => {
    tidy_name(given.text()) == name or io.stat_no_follow(given.path())?.is_same_file(link) == true
  })
}

// Groups the paths by the script that they lead to.
fn group_by_script(paths: [Found]) -> List<List<Found>> {
  var scripts = List<List<Found>>(), by_inode = Map<Int?, List<Size>>(), names = Set<Text>()
  for found in paths {
    if not names.add(found.name) { continue }

    // Hard links share an inode too, but are separate scripts once `patch` has replaced one.
    edit candidates = by_inode.get_or_insert(io.stat(found.path)?.inode, [])
    if candidates.first_where(at => io.is_within(found.path, scripts[at][0].path)) is some(at) {
      scripts[at].push(found)
    } else {
      candidates.push(scripts.size)
      scripts.push([found])
    }
  }

  scripts
}
