// The names that the edits introduce, and the imports and helpers that they need.
part of rewrite

type Spellings { taken: Set<Text>, by_purpose: Map<Text, Text> = Map() }

// One purpose always gets the same name.
fn Spellings.name_for(edit self, wanted: Str, purpose: Str, also_taken: Set<Text>) -> Text {
  if @by_purpose.get(purpose) is some(name) { return name }

  var name = copy wanted, number = 1
  while @taken.has(name) or also_taken.has(name) {
    number += 1
    name = "{wanted}_{number}"
  }

  @taken.add(name)
  @by_purpose[purpose] = name
  name
}

// Returns a name like `wanted` that the file doesn't use.
fn Rewriter.new_name(edit self, file: Size, wanted: Str, purpose: Str) -> Text {
  if not @spellings.has(file) { @spellings[file] = Spellings { taken: @names_in(file) } }
  edit spellings = @spellings.get(file) else panic("it was just added")
  spellings.name_for(wanted, purpose, @names_beside_stars)
}

// Returns the name of a new attribute beside this one, which no script uses for any attribute.
fn Rewriter.new_attribute(edit self, beside: Id, suffix: Str, purpose: Str) -> Text {
  if @attribute_spellings is none {
    @attribute_spellings = Spellings { taken: @attribute_names() }
  }

  real_name = @flow.names().real_name(beside)
  edit spellings = @attribute_spellings else panic("it was just set")
  name = spellings.name_for(real_name + suffix, "{real_name} {purpose}", Set())

  // Python renames a private name and the new one alike.
  "{@tree().dotted(beside)}{name[real_name.size..]}"
}

// A name that a class's body reads counts too, since a new variable there would hide it.
fn Rewriter.attribute_names(self) -> Set<Text> {
  names = @flow.names()
  var taken = Set<Text>()
  for id: Id, node in @tree().nodes {
    if node.kind == :attribute or (node.kind == :name and names.is_in_class_body(id)) {
      taken.add(names.real_name(id))
    }
  }

  taken
}

// Returns the names that a file uses, apart from a `deque` that only ever means the usual one.
fn Rewriter.names_in(self, file: Size) -> Set<Text> {
  root = @tree().files[file].root
  var taken = Set<Text>()
  for at in Int(root)..=Int(root.last) {
    node = Id(at)
    is_usual_deque = node.text == "deque" and (node.access == :load or @imports_deque(node))
    if node.kind is :name | :parameter and not is_usual_deque { taken.add(node.text) }
  }

  taken
}

fn Rewriter.imports_deque(self, name: Id) -> Bool {
  name.text == "deque"
    and name.parent.text == "deque"
    and name.statement.text == "collections"
    and name.statement.parent.kind == :module_file
}

fn Rewriter.is_import_of_deque(self, statement: Id) -> Bool {
  statement.children.any(each => each.children.any(id => @imports_deque(id)))
}

fn Rewriter.define(edit self, file: Size, code: Str) {
  @definitions.push(Definition { file, code })
}

fn Rewriter.deque_name(edit self, file: Size) -> Text {
  name = @new_name(file, "deque", "deque")
  is_imported = @heading(file).any(statement => @is_import_of_deque(statement))
  if name != "deque" {
    @define(file, "from collections import deque as {name}\n")
  } else if not is_imported {
    @define(file, "from collections import deque\n")
  }

  name
}

// Returns the docstring and the imports that a file begins with.
fn Rewriter.heading(self, file: Size) -> [Id] {
  statements = @tree().files[file].root.children
  end = statements.find_where(statement => match statement.kind {
    :import_statement | :from_import => false
    :expression_statement => statement.children[0].kind != :string
    else => true
  })

  statements[..end else statements.size]
}

fn Rewriter.must_come_first(self, statement: Id) -> Bool {
  is_docstring = statement.kind == :expression_statement
  is_docstring or statement.text == "__future__" or @is_import_of_deque(statement)
}

// Returns where a statement's last line ends, unless another statement follows it there.
fn Rewriter.end_of_line(self, statement: Id) -> Size? {
  source = @tree().files[statement.file].source.bytes
  next = source.skip(statement.end, blanks)
  if source.get(next) is not none | some('#' | '\r' | '\n') { return none }

  source[next..].find_in(line_breaks).map(offset => next + offset) else source.size
}

// New lines end as the file's first line does.
fn Rewriter.newline(self, at: Size) -> Str {
  file = @tree().files[at]
  first_line = file.source[..file.line_starts.get(1) else file.source.size]
  if first_line.ends_with("\r\n") { "\r\n" } else { "\n" }
}

// Returns an edit for each file that needs definitions, which adds them below its imports.
pub fn Rewriter.definition_edits(self, needed: [Definition]) -> List<Edit> {
  claim result.all(made => needed.any(each => each.file == made.file))

  var by_file = Map<Size, List<Text>>()
  for each in needed {
    invariant every file, _ in by_file { needed.any(other => other.file == file) }

    by_file.get_or_insert(each.file, []).push_unique(each.code)
  }

  by_file.map((at, definitions) => {
    file = @tree().files[at]
    text = definitions.join("").replace("\n", @newline(at))

    heading = @heading(at)
    above = heading.last_where(statement => @end_of_line(statement) is not none)

    // A line is split at a semicolon, if what's before that has to stay above the definitions.
    if heading.last_where(statement => @must_come_first(statement)) is some(early)
        and early > (above else file.root) {
      end = file.source.skip(early.end, between_statements)
      return Edit { file: at, start: early.end, end, text: @newline(at) + text, order: 0 }
    }

    line = match above {
      some(statement) => file.line_at(statement.end) + 1
      none => @tree().line(file.root.children[0])
    }

    start = file.line_starts[line - 1]
    Edit { file: at, start, end: start, text, order: Int(file.root) }
  })
}
