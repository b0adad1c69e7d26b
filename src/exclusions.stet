// Works out which scripts `--exclude` covers.
part of main

// Returns a path and the folders that it's below as it's written. The current folder is "".
fn places_of(path: Str) -> List<Text> {
  root = if path.starts_with("/") { "/" } else { "" }
  names = names_in(path)
  first = names.find_last_where(name => name == "..").map(at => at + 1) else 0

  var places = List<Text>()
  for size in first..=names.size { places.push(root + names[..size].join("/")) }
  places
}

fn folder_of(path: Str) -> Text { places_of(path).reversed()[1] }

// What the paths on the command line, and their folders, are in full with no links, if that's
// known.
type RealPaths = Map<Text, Text>

fn find_real_paths(paths: [cli.File]) -> RealPaths {
  var real_paths: RealPaths = Map()
  for given in paths {
    real_path = io.real_path(given.path()) catch _ { continue }
    real_paths[tidy_name(given.text())] = real_path

    ends_in_name = given.text().split('/').last() is not some("" | "." | "..")
    if ends_in_name and io.stat_no_follow(given.path())?.kind is some(:file | :folder) {
      real_paths[folder_of(given.text())] = folder_of(real_path)
    }
  }

  real_paths
}

// Returns the places that hold a script's file, or the link by which it was found. The limits
// don't let us look up the folders on the way to a link, so those come from the command line.
fn places_holding(found: Found, real_paths: RealPaths) -> List<Text> {
  written = places_of(found.name)
  in_full = written.filter_map(place => "{try real_paths.get(place)}/{found.name[place.size..]}")
  real_path = io.real_path(found.path) catch _ { copy found.name }  // A pipe has none.
  written + places_of(real_path) + in_full.flat_map(path => places_of(path))
}

// Says of each script whether it's excluded.
fn find_excluded(scripts: [List<Found>], options: Options) -> List<Bool> {
  if options.exclude.is_empty() { return List.filled(scripts.size, false) }

  real_paths = find_real_paths(copy options.paths + copy options.exclude)
  wanted = options.exclude.map(given => {
    name = tidy_name(given.text())
    (given, copy (real_paths.get(name) else name))
  })

  places = scripts.map(paths => Set.of(paths.flat_map(found => places_holding(found, real_paths))))
  unused = wanted.filter(((_, place)) => not places.any(each => each.has(place)))
  if not unused.is_empty() {
    names = unused.map(((given, _)) => given.text()).join(" or ")
    fail Failure { exit_code: 2, message: "none of the scripts found is excluded by {names}" }
  }

  excluded = places.map(each => wanted.any(((_, place)) => each.has(place)))
  if not excluded.has(false) {
    fail Failure { exit_code: 2, message: "every script is excluded" }
  }

  excluded
}
