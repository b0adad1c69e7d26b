// The edits for a list that stays a list, with indexes in variables or attributes beside it.
part of rewrite

// An index of the items, of where each item is first, or of the items with each key.
type Companion = members | first_positions | by_key(Key)

fn companions_for(list: Surveyed) -> List<Companion> {
  slow = list.uses.filter(use => use.is_slow)
  var companions = List<Companion>()
  if slow.any(use => use.operation == :index_of) {
    companions.push(:first_positions)
  } else if slow.any(use => use.operation == :contains) {
    companions.push(:members)
  }

  for use in slow {
    if use.lookup is some(lookup) { companions.push_unique(:by_key(lookup.key)) }
  }

  companions
}

fn Rewriter.index_name(edit self, list: Id, companion: Companion) -> Text {
  (suffix, purpose) = match companion {
    :members | :first_positions => (copy "_index", copy "items")
    :by_key(key) => ("_by_{describe(key)}", "by {key.template}")
  }

  if @flow.attribute(list) is not none { return @new_attribute(list, suffix, purpose) }

  // A `global` can reach past a function's list of the same name, and mustn't find its index.
  is_global = @flow.names().variable(list)?.scope.kind == :module_file
  owner = if is_global { "global {list.text}" } else { copy list.text }
  @new_name(list.file, "{list.text}{suffix}", "{owner} {purpose}")
}

fn Rewriter.rewrite_for_companions(edit self, use: Use, companions: [Companion]) {
  node = use.node
  if use.standing is :renewal | :mirrored {
    lines = companions.map(companion => {
      if use.standing == :mirrored {
        @index_update(node, companion)
      } else {
        @index_creation(node, companion)
      }
    })

    return @add_statements(node.statement, lines)
  }

  if not use.is_slow { return }

  if use.lookup is some(lookup) {
    @narrow_search(
      node,
      lookup,
      "{@index_name(node, :by_key(lookup.key))}.get({lookup.wanted}, ())",
    )
  } else if use.operation == :contains {
    @replace_node(node, @index_name(node, :members))
  } else if use.operation == :index_of {
    @call_helper(
      node,
      @position_finder_name(node.file),
      "{@index_name(node, :first_positions)}, ",
      "",
    )
  }
}

const lazy_index_code: Str = embed "snippets/lazy_index.py"

// One lazy index answers every kind of scan, and notices appends by itself.
fn Rewriter.rewrite_for_lazy_companion(edit self, use: Use) {
  node = use.node
  if use.standing == :renewal {
    list = node.parent.children[0]
    class = @class_name(node.file, "LazyIndex", "", lazy_index_code)
    @add_statements(node.statement, [
      "{@index_name(list, :members)} = {class}({@tree().dotted(list)})",
    ])
  } else if use.is_slow and use.lookup is some(lookup) {
    @narrow_search(node, lookup, matching_call(@index_name(node, :members), lookup))
  } else if use.is_slow and use.operation is :contains | :index_of {
    @replace_node(node, @index_name(node, :members))
  }
}

fn Rewriter.index_creation(edit self, value: Id, companion: Companion) -> Text {
  list = value.statement.children[0]
  if @flow.is_list_factory(value) {
    kind = if companion == :members { "set" } else { "dict" }
    field = @tree().dotted(value.parent.parent.children[0])
    options = "default_factory={kind}, init=False, repr=False, compare=False"
    return "{@index_name(list, companion)}: {kind} = {field}({options})"
  }

  name = @tree().dotted(list)
  index = match companion {
    :members => if @is_empty_list(value) { "set()" } else { "set({name})" }
    _ if @is_empty_list(value) => "\{}"
    :first_positions => "\{item: at for at, item in reversed(list(enumerate({name})))}"
    :by_key(key) => "{@grouper_name(list.file, key)}({name})"
  }

  "{@index_name(list, companion)} = {index}"
}

fn Rewriter.index_update(edit self, list: Id, companion: Companion) -> Text {
  argument = list.parent.parent.children[1]
  name = @tree().dotted(list)
  item = if argument.kind == :name { copy argument.text } else { "{name}[-1]" }
  index = @index_name(list, companion)
  match companion {
    :members => "{index}.add({item})"
    :first_positions => "{index}.setdefault({item}, len({name}) - 1)"
    :by_key(key) => "{index}.setdefault({key.of(item)}, []).append({item})"
  }
}

// Adds simple statements after another. They get their own lines only if it has one of its own.
fn Rewriter.add_statements(edit self, statement: Id, lines: [Text]) {
  file = @tree().files[statement.file]
  line_start = file.line_starts[file.line_at(statement.start) - 1]
  indent = copy file.source[line_start..statement.start]
  is_continued = file.source[..line_start].trim_end().ends_with("\\")
  if indent.is_blank() and not is_continued and @end_of_line(statement) is some(end) {
    separator = "{@newline(statement.file)}{indent}"
    @insert_after(statement, end, separator + lines.join(separator))
  } else {
    @insert_after(statement, statement.end, "; " + lines.join("; "))
  }
}

// The list is still asked for a missing item, so that the ValueError is the same.
fn Rewriter.position_finder_name(edit self, file: Size) -> Text {
  name = @new_name(file, "first_position", "first position")
  @define(file, """

    def {name}(items, index, item):
        return index[item] if item in index else items.index(item)


    """)
  name
}
