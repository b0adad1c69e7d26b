// Works out the edits that each use of a list needs, once its container has been chosen.
part companions, definitions, subclasses, tables

import ./choice { Container }
import ./edits { Edit }
import ./flow { Flow }
import ./survey { Key, Lookup, Surveyed, Use }
import ./syntax { Id, Tree }

// An import or a helper that a file needs.
pub data Definition { file: Size, code: Text }

pub data Step { use: Use, edits: List<Edit>, definitions: List<Definition> }

pub fn Step.changes_any(self, files: Set<Size>) -> Bool {
  @edits.any(each => files.has(each.file)) or @definitions.any(each => files.has(each.file))
}

pub type Rewriter {
  flow: read Flow,
  spellings: Map<Size, Spellings> = Map(),
  attribute_spellings: Spellings? = none,
  names_beside_stars: Set<Text> = Set(),  // those that an `import *` of a new name could replace
  edits: List<Edit> = [],                 // those of the use that's being rewritten
  definitions: List<Definition> = [],     // what those need
}

pub fn Rewriter.new(flow: Flow) -> Rewriter {
  var rewriter = Rewriter { flow }
  for file in flow.names().files_with_star_import {
    rewriter.names_beside_stars.add_all(rewriter.names_in(file))
  }

  rewriter
}

fn Rewriter.tree(self) -> read Tree { @flow.tree() }

// Whether some edits do nothing but add code after the statement that a node is in.
spec fn only_add_after(tree: Tree, node: Id, edits: [Edit]) -> Bool {
  edits.all(each => {
    tree.nodes.get(Int(node)) is some(inner)
      and tree.nodes.get(Int(inner.statement)) is some(statement)
      and statement.end <= each.start == each.end
  })
}

// Returns a step for each use of the list.
pub fn Rewriter.rewrite(edit self, list: Surveyed, container: Container) -> List<Step> {
  claim result.map(step => step.use) == list.uses
  claim if container == :list { result.all(step => step.edits.is_empty()) }

  // A list with an index beside it is still made, changed and handed on by the same code.
  claim if container is :companion | :lazy_companion {
    result.all(step => step.use.is_slow or only_add_after(@tree(), step.use.node, step.edits))
  }

  keys = list.keys()
  companions = companions_for(list)
  list.uses.map(use => {
    @edits = []
    @definitions = []
    match container {
      :set => @rewrite_for_set(use)
      :ordered_table => @rewrite_for_ordered_table(use)
      :keyed_table => @rewrite_for_keyed_table(use, keys[0])
      :queue => @rewrite_for_queue(use)
      :companion => @rewrite_for_companions(use, companions)
      :lazy_companion => @rewrite_for_lazy_companion(use)
      :counted_queue => @rewrite_for_counted_queue(use)
      :indexed_list => @rewrite_for_indexed_list(use)
      :counted_list => @rewrite_for_counted_list(use)
      :list => {}
    }

    Step { use, edits: @edits, definitions: @definitions }
  })
}

fn Rewriter.rewrite_for_set(edit self, use: Use) {
  node = use.node
  match use.operation {
    :create | :create_distinct => if node.kind is :list | :list_comprehension
        and not @is_empty_list(node) {
      @replace(node, node.start, node.start + 1, "\{")
      @replace(node, node.end - 1, node.end, "}")
    } else {
      @construct(node, "set")
    }
    :annotate => @rewrite_annotation(node, "set")
    :append | :append_new => @rename_method(node, "add")
    :extend if node.role == :target =>
      @replace_operator(node, "{@tree().source(node)}.update(", ")")
    :extend => @rename_method(node, "update")
    else => {}
  }
}

// A guarded append or removal is a statement of its own, so another statement can replace it.
fn Rewriter.rewrite_for_ordered_table(edit self, use: Use) {
  node = use.node
  call = node.parent.parent
  match use.operation {
    :create_distinct if @is_empty_list(node) => @make_empty_dict(node)
    :create_distinct => @wrap(node, "dict.fromkeys(", ")")
    :annotate => @rewrite_annotation(node, "dict", after_item: ", None")
    :append_new => @replace_node(
      call.parent,
      "{@tree().dotted(node)}[{@tree().source(call.children[1])}] = None",
    )
    :remove_present =>
      @replace_node(call.parent, "del {@tree().dotted(node)}[{@tree().source(call.children[1])}]")
    else => {}
  }
}

fn Rewriter.rewrite_for_queue(edit self, use: Use) {
  node = use.node
  match use.operation {
    :create | :create_distinct => @construct(node, @deque_name(node.file))
    :annotate => if @list_type_in(node) is not none {
      @rewrite_annotation(node, @deque_name(node.file))
    }
    :pop_first => @replace_method(node, node.parent.parent.end, "popleft()")
    :push_first => {
      position = node.parent.parent.children[1]
      @replace_method(node, @after_token(position, ","), "appendleft(")
    }
    else => {}
  }
}

fn Rewriter.is_empty_list(self, node: Id) -> Bool {
  (node.kind == :list and node.children.is_empty()) or @flow.is_list_factory(node)
}

fn Rewriter.make_empty_dict(edit self, node: Id) {
  @replace_node(node, if @flow.is_list_factory(node) { "dict" } else { "\{}" })
}

// Has a constructor make the container, where `node` made a list.
fn Rewriter.construct(edit self, node: Id, constructor: Str) {
  if @flow.is_list_factory(node) { return @replace_node(node, constructor) }
  if @is_empty_list(node) { return @replace_node(node, "{constructor}()") }

  if @flow.names().called_builtin(node) == "list" {
    @replace_node(node.children[0], constructor)
  } else {
    @wrap(node, "{constructor}(", ")")
  }
}

// Finds the `list` or `List` in an annotation such as `Optional[list[str]]`.
fn Rewriter.list_type_in(self, node: Id) -> Id? {
  match node.kind {
    :name | :attribute if node.text is "list" | "List" => node
    :subscript if node.children[0].text is "Optional" | "ClassVar" =>
      @list_type_in(node.children[1])
    :subscript => @list_type_in(node.children[0])
    :binary_operation => @list_type_in(node.children[0]) else @list_type_in(node.children[1])
    else => none
  }
}

fn Rewriter.rewrite_annotation(
  edit self,
  annotation: Id,
  type_name: Str,
  before_item: Str = "",
  after_item: Str = "",
) {
  list_type = @list_type_in(annotation) else return
  @replace_node(list_type, type_name)
  if list_type.role == :value { @wrap(list_type.parent.children[1], before_item, after_item) }
}

fn Rewriter.replace(edit self, node: Id, start: Size, end: Size, text: Str) {
  // A keyword needs no space before a bracket or a quote, as in `return[]`, but does before a name.
  is_after_word = @tree().files[node.file].source.get(start - 1)?.is_letter() == true
  gap = if is_after_word and text.get(0)?.is_letter() == true { " " } else { "" }
  @edits.push(Edit { file: node.file, start, end, text: gap + text, order: Int(node) })
}

fn Rewriter.replace_node(edit self, node: Id, text: Str) {
  @replace(node, node.start, node.end, text)
}

// Adds text after a node. What's added after the nodes inside it comes first.
fn Rewriter.insert_after(edit self, node: Id, at: Size, text: Str) {
  @edits.push(Edit { file: node.file, start: at, end: at, text, order: -Int(node) })
}

fn Rewriter.wrap(edit self, node: Id, before: Str, after: Str) {
  if before != "" { @replace(node, node.start, node.start, before) }
  if after != "" { @insert_after(node, node.end, after) }
}

// Replaces the text from the name of the method that's called on `receiver` up to `end`.
fn Rewriter.replace_method(edit self, receiver: Id, end: Size, text: Str) {
  method = receiver.parent
  @replace(method, method.end - method.text.size, end, text)
}

fn Rewriter.rename_method(edit self, receiver: Id, name: Str) {
  @replace_method(receiver, receiver.parent.end, name)
}

// Turns `target += value` into a call, where `opening` takes the place of `target +=`.
fn Rewriter.replace_operator(edit self, target: Id, opening: Str, closing: Str) {
  statement = target.parent
  @replace(statement, statement.start, @after_token(target, "+="), opening)
  @insert_after(statement, statement.end, closing)
}

// Returns where a token is that follows a node. Only parentheses and comments can come between
// them.
fn Rewriter.find_token(self, node: Id, token: Str) -> Size {
  source = @tree().files[node.file].source.bytes
  var at = node.end
  while not source[at..].starts_with(token) {
    is_comment = source[at] == '#'
    at += if is_comment {
      source[at..].find_in(line_breaks) else panic("the token is below")
    } else {
      1
    }
  }

  at
}

// Returns the end of such a token, and of the spaces after it.
fn Rewriter.after_token(self, node: Id, token: Str) -> Size {
  @tree().files[node.file].source.skip(@find_token(node, token) + token.size, blanks)
}

const blanks = ascii_set(" \t\u{c}")
const between_statements = ascii_set("; \t\u{c}\\\r\n")
const line_breaks = ascii_set("\r\n")
