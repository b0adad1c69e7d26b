// The syntax of all the scripts, as one tree for each file in a single list of nodes.
part arguments, stretches

import ./python { Access, Kind, Python, Role }

// A parent comes before its children, so the nodes inside one are a range of ids.
pub type Id = index of Tree.nodes

pub data Node {
  kind: Kind,
  role: Role,
  access: Access,
  text: Text,
  is_async: Bool,
  parent: Id,
  children: List<Id>,
  last: Id,            // the last node inside this one, or else itself
  statement: Id,       // the innermost statement that holds it
  is_in_string: Bool,  // whether it's inside an f-string, where nothing can be edited
  file: Size,
  start: Size,
  end: Size,
}

// Returns the name that a node gives, whether or not it's in quotes. A string's text is Python's
// `repr` of it, which for a name or a dotted one only adds single quotes, however it was written.
// Any other string may keep its escapes or its double quotes.
pub fn Node.unquoted(self) -> Str { @text.trim_chars("'") }

pub data File {
  name: Text,
  other_names: List<Text>,  // the links and other paths by which it was given
  real_path: Text?,         // its absolute path, with no links
  source: Text,
  utf8_prefix: Text?,  // the byte-order mark or "" before that, or none in another encoding
  root: Id,
  line_starts: List<Size>,
}

pub type Tree {
  pub readonly nodes: List<Node> = [],
  pub readonly files: List<File> = [],
  pub readonly excluded: Set<Size> = Set(),  // the files that are read, but mustn't be edited
}

pub fn Tree.new() -> Tree { Tree {} }

// Parses a script and adds it. Its name is its path, which decides what imports it.
pub fn Tree.add(
  edit self,
  name: Str,
  contents: [u8],
  other_names: [Text] = [],
  real_path: Text? = none,
  is_excluded: Bool = false,
) {
  parsed = Python.parse(contents)
  first = @nodes.size
  for each in parsed.nodes {
    id = Id(@nodes.size)
    parent = Id(first + each.parent)
    @nodes.push(Node {
      kind: each.kind,
      role: each.role,
      access: each.access,
      text: each.text,
      is_async: each.is_async,
      parent,
      children: [],
      last: id,
      statement: id,
      is_in_string: false,
      file: @files.size,
      start: each.start,
      end: each.end,
    })

    if id == parent { continue }

    parent.children.push(id)
    id.is_in_string = parent.is_in_string or parent.kind == :formatted_value
    if not is_statement(id.role, parent.kind) { id.statement = parent.statement }
  }

  for at in reverse first..@nodes.size {
    node = Id(at)
    if node.children.last() is some(child) { node.last = child.last }
  }

  if is_excluded { @excluded.add(@files.size) }

  line_starts = find_line_starts(parsed.source)
  utf8_prefix = contents.strip_suffix(parsed.source)?.utf8()
  @files.push(File {
    name,
    other_names,
    real_path,
    source: parsed.source,
    utf8_prefix,
    root: Id(first),
    line_starts,
  })
}

fn is_statement(role: Role, parent: Kind) -> Bool {
  role is :body | :else_body | :final_body
    and parent is not :lambda | :conditional
    and not is_comprehension(parent)
}

pub fn is_comprehension(kind: Kind) -> Bool {
  kind is :list_comprehension | :set_comprehension | :dict_comprehension | :generator
}

// Python ends a line at LF, CR LF or CR.
fn find_line_starts(source: Str) -> List<Size> {
  var starts: List<Size> = [0]
  for at, byte in source.bytes {
    if byte == '\n' or (byte == '\r' and source.get(at + 1) != '\n') { starts.push(at + 1) }
  }

  starts
}

pub fn File.names(self) -> List<Text> { @other_names + [@name] }

pub fn File.paths(self) -> List<Text> {
  if @real_path is some(path) { @names() + [path] } else { @names() }
}

pub fn File.is_package(self) -> Bool { @names().any(name => name.ends_with("__init__.py")) }

// Returns the number of the line that holds an offset, counting from 1.
pub fn File.line_at(self, offset: Size) -> Size {
  @line_starts.partition_point(start => start <= offset)
}

pub fn Tree.find_child(self, node: Id, role: Role) -> Id? {
  try node.children.first_where(child => child.role == role)
}

// Returns a child that every node of this kind has.
pub fn Tree.child(self, node: Id, role: Role) -> Id {
  @find_child(node, role) else panic("Python's grammar requires this child")
}

pub fn Tree.children_as(self, node: Id, role: Role) -> List<Id> {
  node.children.filter(child => child.role == role)
}

// Whether `inner` is `outer` or is inside it.
pub fn Tree.holds(self, outer: Id, inner: Id) -> Bool { outer <= inner <= outer.last }

// Whether a node is a decorator such as `@ids.setter`, on another def of `ids`.
pub fn Tree.extends_property(self, node: Id) -> Bool {
  node.role == :decorator
    and node.kind == :attribute
    and node.text is "getter" | "setter" | "deleter"
    and node.children[0].kind == :name
    and node.children[0].text == node.parent.text
}

// Returns an import's value, which it only has in a class's body, where it counts as an assignment.
pub fn Tree.value_imported_in_class(self, node: Id) -> Id? {
  if node.kind == :imported { @find_child(node, :value) } else { none }
}

// Whether only the truth of a node's value is used.
pub fn Tree.is_condition(self, node: Id) -> Bool {
  var outer = node
  while outer.parent.kind == :bool_operation { outer = outer.parent }
  outer.role == :test or (outer.parent.kind == :unary_operation and outer.parent.text == "Not")
}

// Returns the whole of a type such as `Optional[A | B]`, if a node is part of one.
pub fn Tree.outermost_type(self, node: Id) -> Id {
  var outer = node
  while outer.parent.kind is :subscript | :tuple | :list | :binary_operation {
    outer = outer.parent
  }

  outer
}

// Whether a target is given an annotation, and no value.
pub fn Tree.is_only_annotated(self, target: Id) -> Bool {
  target.parent.kind == :annotated_assign and @find_child(target.parent, :value) is none
}

pub fn Tree.first_in_source(self, nodes: [Id]) -> Id? {
  try nodes.min_by(node => (node.file, node.start))
}

pub fn Tree.source(self, node: Id) -> Str { @files[node.file].source[node.start..node.end] }

// Spells out a name such as `self.ids`, without the spaces or brackets that its source may have.
pub fn Tree.dotted(self, node: Id) -> Text {
  if node.kind == :attribute { "{@dotted(node.children[0])}.{node.text}" } else { node.text }
}

pub fn Tree.line(self, node: Id) -> Size { @files[node.file].line_at(node.start) }

// Returns a node's place, as in "clean.py:12".
pub fn Tree.place(self, node: Id) -> Text { "{@files[node.file].name}:{@line(node)}" }
