// The edits for a container that carries its companion index inside it. The index then goes
// wherever the container does, through any number of names and helpers.
part of rewrite

const indexed_list_code: Str = embed "snippets/indexed_list.py"
const counted_list_code: Str = embed "snippets/counted_list.py"
const queue_methods = """

      def appendleft(self, item):
          super().appendleft(self.tally(item, 1))

      def popleft(self):
          return self.tally(super().popleft(), -1)

  """

// Defines a class from a snippet, with a heading of its own, and returns its name.
fn Rewriter.class_name(edit self, file: Size, wanted: Str, base: Str, snippet: Str) -> Text {
  name = @new_name(file, wanted, wanted)
  (_, some(body)) = snippet.cut('\n') else panic("a snippet has a heading and a body")
  bases = if base == "" { "" } else { "({base})" }
  @define(file, "\nclass {name}{bases}:\n{body}\n")
  name
}

fn Rewriter.rewrite_for_indexed_list(edit self, use: Use) {
  node = use.node
  if use.operation.is_creation() {
    @construct(node, @class_name(node.file, "IndexedList", "list", indexed_list_code))
  } else if use.is_slow and use.lookup is some(lookup) {
    @narrow_search(node, lookup, matching_call(@tree().dotted(node), lookup))
  }
}

fn matching_call(index: Str, lookup: Lookup) -> Text {
  "{index}.matching({lookup.wanted}, lambda item: {lookup.key.of("item")})"
}

fn Rewriter.rewrite_for_counted_list(edit self, use: Use) {
  if use.operation.is_creation() {
    @construct(use.node, @class_name(use.node.file, "CountedList", "list", counted_list_code))
  }
}

fn Rewriter.rewrite_for_counted_queue(edit self, use: Use) {
  if not use.operation.is_creation() { return @rewrite_for_queue(use) }

  file = use.node.file
  code = counted_list_code + queue_methods
  @construct(use.node, @class_name(file, "CountedQueue", @deque_name(file), code))
}
