// Helpers that the tests share.
import ./syntax { Id, Tree }

// The files in vendor/ are excluded.
pub fn parse_files(files: [(Str, Str)]) -> Tree {
  var tree = Tree()
  for (name, source) in files {
    tree.add(name, source, is_excluded: name.starts_with("vendor/"))
  }

  tree
}

pub fn parse(source: Str) -> Tree { parse_files([("a.py", source)]) }

// Returns the innermost node on a line whose source is exactly this text.
pub fn find(tree: Tree, line: Int, source: Str) -> Id {
  var found: Id? = none
  for id: Id, _ in tree.nodes {
    if tree.line(id) == line and tree.source(id) == source { found = id }
  }

  found else panic("the sample has no such node")
}
