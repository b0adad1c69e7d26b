// The edits for a dict that holds, for each key, a list of the items with that key in their order.
part of rewrite

fn Rewriter.rewrite_for_keyed_table(edit self, use: Use, key: Key) {
  node = use.node
  match use.operation {
    :create | :create_distinct if @is_empty_list(node) => @make_empty_dict(node)
    :create | :create_distinct => @wrap(node, "{@grouper_name(node.file, key)}(", ")")
    :annotate => @rewrite_annotation(node, "dict", "object, list[", "]")
    :append | :append_new => match node.parent.parent.children[1] {
      item if item.kind == :name =>
        @rename_method(node, "setdefault({key.of(item.text)}, []).append")
      else => @call_helper(node, @adder_name(node.file, key), "[", "]")
    }
    :extend if node.role == :target => {
      @replace_operator(node, "{@adder_name(node.file, key)}({@tree().dotted(node)}, ", ")")
    }
    :extend => @call_helper(node, @adder_name(node.file, key), "", "")
    else => if use.lookup is some(lookup) {
      @narrow_search(node, lookup, "{@tree().dotted(node)}.get({lookup.wanted}, ())")
    }
  }
}

// Has a search loop over `matches`. If the list is empty, the key still isn't worked out.
fn Rewriter.narrow_search(edit self, list: Id, lookup: Lookup, matches: Str) {
  @replace_node(
    list,
    if lookup.can_fail { "{@tree().dotted(list)} and {matches}" } else { matches },
  )
}

// Turns `receiver.method(argument)` into `helper(receiver, argument)`, with text around the
// argument.
fn Rewriter.call_helper(edit self, receiver: Id, helper: Str, opening: Str, closing: Str) {
  method = receiver.parent
  call = method.parent
  parenthesis = @find_token(method, "(")

  // A generator that's the only argument has no parentheses but the call's.
  is_bare = call.children[1].start == parenthesis
  @replace(call, call.start, call.start, "{helper}(")
  @replace(
    call,
    @find_token(receiver, "."),
    if is_bare { parenthesis } else { parenthesis + 1 },
    ", {opening}",
  )
  @replace(call, call.end - 1, call.end, if is_bare { "){closing})" } else { "{closing})" })
}

// Returns a word for a key, to use in names, such as "doi" for `item.get('doi')`.
fn describe(key: Key) -> Text {
  words = key.of("")
    .split_in(not_in_words)
    .filter(word => word != "" and word != "get" and word.is_ascii())
  if words.is_empty() { "value" } else { words.join("_") }
}

const not_in_words = ascii_set_where(byte => not (byte.is_letter() or byte.is_digit()))

fn Rewriter.adder_name(edit self, file: Size, key: Key) -> Text {
  name = @new_name(file, "add_by_{describe(key)}", "add {key.template}")
  @define(file, """

    def {name}(table, items):
        for item in items:
            table.setdefault({key.of("item")}, []).append(item)


    """)
  name
}

fn Rewriter.grouper_name(edit self, file: Size, key: Key) -> Text {
  adder = @adder_name(file, key)
  name = @new_name(file, "group_by_{describe(key)}", "group {key.template}")
  @define(file, """

    def {name}(items):
        table = \{}
        {adder}(table, items)
        return table


    """)
  name
}
