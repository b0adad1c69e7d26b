// Follows values through names, arguments and results. Nodes that can hold the same value form a
// group. Lists that meet in a group share their uses, so they have to be the same container.
part bindings, holders

import graph
import ./calls { Calls }
import ./classes { is_constructor }
import ./names { Names }
import ./objects { Attribute }
import ./syntax { Id, Tree }

pub type Flow {
  pub readonly calls: read Calls,
  groups: List<Id> = [],  // the first member of each node's group
  members: Map<Id, List<Id>> = Map(),
  givers: Map<Id, List<Id>> = Map(),  // the expressions that hand their value straight to a node
  is_passed_on: SideTable<Id, Bool>,  // whether a node's value only goes to others in its group
  is_assigned: SideTable<Id, Bool>,  // whether a target's value comes from its group
  pub readonly method_names: Set<Text> = Set(),  // of the methods that the scripts define
  singles: Set<Id> = Set(),  // the attributes that only one object or class has
  impure: Set<Id> = Set(),  // the groups that may hold something other than a list or None
}

pub fn Flow.new(calls: Calls) -> Flow {
  unmarked = SideTable<Id, Bool>.filled(calls.tree().nodes, false)
  var flow = Flow { calls, is_passed_on: unmarked, is_assigned: unmarked }
  flow.method_names = flow.find_method_names()
  flow.singles = flow.find_singles()
  flow.form_groups()
  flow.impure = flow.find_impure()
  flow
}

pub fn Flow.tree(self) -> read Tree { @calls.tree() }
pub fn Flow.names(self) -> read Names { @calls.names() }

pub fn Flow.group(self, node: Id) -> Id { @groups[Int(node)] }

// Returns the nodes in the same group as this one, in order.
pub fn Flow.members(self, node: Id) -> [Id] {
  @members.get(@group(node)) else @groups[Int(node)..Int(node) + 1]
}

// Returns what's assigned to a target, passed to a parameter, returned by a function or chosen by
// an expression such as `a or b`.
pub fn Flow.givers_of(self, node: Id) -> [Id] { @givers.get(node) else [] }

// Whether a value enters its group at this node.
pub fn Flow.is_source(self, node: Id) -> Bool {
  match node.kind {
    :name | :attribute if node.access == :store =>
      not @is_assigned[node] or @calls.objects.unpacked_fields.has(node)
    :name => node.access == :load and @names().variable_id(node) is none
    :parameter => node.role == :other
      or @calls.functions.get(node.parent)?.is_open != false
      or @calls.classes.first_parameter(node.parent) == node
    :call => not @calls.is_sure_to_run(node) or not @calls.made_by(node).is_empty()
    :attribute | :function | :conditional | :bool_operation | :walrus => false
    else => true
  }
}

// Whether something is done with this node's value, other than passing it on within its group.
pub fn Flow.is_consumed(self, node: Id) -> Bool {
  node.access == :load and node.kind != :function and not @is_passed_on[node]
}

// Returns what lets unseen code reach the variable or the attribute that a node names.
pub fn Flow.exposure(self, node: Id) -> Id? {
  if @attribute(node) is some(attribute) { return attribute.exposed_by }
  if @names().variable(node) is some(variable) { return variable.exposed_by }

  if node.kind == :attribute and not @calls.is_sure_to_run(node) { node } else { none }
}

// Whether a node's value is sure to be a list or None.
pub fn Flow.is_list(self, node: Id) -> Bool { not @impure.has(@group(node)) }

// Whether an expression makes a new list.
pub fn Flow.makes_list(self, node: Id) -> Bool {
  @list_ingredients(node) is some(ingredients) and ingredients.all(each => @is_list(each))
}

// Whether a node is the `list` of a dataclass's `default_factory=list`.
pub fn Flow.is_list_factory(self, node: Id) -> Bool {
  node.text == "list"
    and node.kind == :name
    and @calls.classes.is_factory(node)
    and @names().is_builtin_at(node, "list")
}

// Whether a source may give a list that was already there, as unseen code or a container may.
pub fn Flow.may_be_old(self, source: Id) -> Bool {
  source.kind is :name | :attribute | :parameter | :call | :subscript | :suspend
    and @list_ingredients(source) is none
    and not (source.access == :store and source.parent.kind == :starred)
}

// If an expression makes a new list provided that some of its operands are lists, returns those.
pub fn Flow.list_ingredients(self, node: Id) -> List<Id>? {
  if node.access != :load { return none }

  match node.kind {
    :list | :list_comprehension => []
    :name if @is_list_factory(node) => []
    :binary_operation if node.text == "Add" => node.children
    :binary_operation if node.text == "Mult" => [@tree().child(node, :left)]
    :subscript if @tree().child(node, :index).kind == :slice => [@tree().child(node, :value)]
    :call => {
      if @names().called_builtin(node) is some("list" | "sorted") { return [] }

      callee = @tree().child(node, :callee)
      if callee.kind != :attribute { return none }

      receiver = @tree().child(callee, :value)
      match callee.text {
        "copy" => [receiver]
        "split" | "rsplit" | "splitlines" | "readlines" => {
          if @is_imported(receiver) or @method_names.has(callee.text) { none } else { [] }
        }
        else => none
      }
    }
    else => none
  }
}

// Whether a node is something like `os.path`, whose split doesn't return a list.
pub fn Flow.is_imported(self, node: Id) -> Bool {
  var root = node
  while root.kind == :attribute { root = @tree().child(root, :value) }
  variable = @names().variable(root) else return false
  @names().is_module(root)
    or variable.bindings.any(name => name.parent.kind == :imported and name.parent.text != "re")
}

fn Flow.find_method_names(self) -> Set<Text> {
  Set.of(@names().variables.filter_map(variable => {
    is_method = variable.scope.kind == :class
      and variable.bindings.any(binding => binding.parent.kind == :function)
    if is_method { variable.name } else { none }
  }))
}

fn Flow.find_impure(self) -> Set<Id> {
  var starts = List<Id>(), made_from = Map<Id, List<Id>>()
  for id: Id, node in @tree().nodes {
    if @exposure(id) is not none { starts.push(@group(id)) }
    if not @is_source(id) or node.kind == :none_constant { continue }

    if @list_ingredients(id) is some(ingredients) {
      for each in ingredients { made_from.get_or_insert(@group(each), []).push(@group(id)) }
    } else {
      starts.push(@group(id))
    }
  }

  graph.reachable(starts, group => made_from.get(group) else [])
}

fn Flow.form_groups(edit self) {
  var sets = graph.UnionFind(), attributes = Map<(Size, Text, Text), Id>()
  for id: Id, node in @calls.tree().nodes {
    var linked = @destinations(id)
    for destination in linked { @givers.get_or_insert(destination, []).push(id) }
    linked += @calls.run_by(id).filter(definition => not is_constructor(definition.text))

    // A list in an unseen object is never changed. Grouping each `row.ids` just lets its scans be
    // shown.
    if @first_mention(id) is some(first) {
      linked.push(first)
    } else if @exposure(id) == id and node.children[0].kind == :name {
      linked.push(attributes.get_or_insert((node.file, node.children[0].text, node.text), id))
    }

    for other in linked { _ = sets.union(Int(id), Int(other)) }
  }

  // An object that's out of sight may come back from unseen code under the same name.
  for _, attribute in @calls.objects.attributes {
    if attribute.exposed_by is none { continue }

    for id in attribute.mentions {
      if id.kind == :attribute
          and attributes.get((id.file, id.children[0].text, id.text)) is some(other) {
        _ = sets.union(Int(id), Int(other))
      }
    }
  }

  @groups = sets.labels(@is_passed_on.items.size).map(label => Id(label))
  for at, group in @groups {
    if Id(at) != group { @members.get_or_insert(group, [group]).push(Id(at)) }
  }
}

// Returns the nodes that a node's value is handed to, and marks both ends.
fn Flow.destinations(edit self, node: Id) -> List<Id> {
  parent = node.parent
  if node.access == :store {
    // These keep the value that the name has, if any.
    is_imported_variable = @names().is_followed_import(node) and not @names().is_module(node)
    if parent.kind is :annotated_assign | :augmented_assign or is_imported_variable {
      @is_assigned[node] = true
    }

    return []
  }

  if @assigned_to(node) is some(targets) {
    named = targets.filter(target => target.kind is :name | :attribute)
    for target in named { @is_assigned[target] = true }
    @is_passed_on[node] = named.size == targets.size
    return if parent.kind == :walrus { named + [parent] } else { named }
  }

  if @tree().call_given(node) is not none {
    @is_passed_on[node] = @calls.is_received(node)
    return @calls.parameters_for(node)
  }

  destination = @handed_to(node) else return []
  @is_passed_on[node] = destination.kind != :function or not @calls.returns_unseen(destination)
  [destination]
}

// Returns the parameter, the function's result or the enclosing expression that takes a value.
fn Flow.handed_to(self, node: Id) -> Id? {
  parent = node.parent
  match parent.kind {
    :conditional if node.role != :test => parent
    :bool_operation if not @tree().is_condition(parent) => parent
    :parameter if node.role == :default_value => parent
    :return_statement => @returning_function(parent)
    else => none
  }
}

fn Flow.returning_function(self, statement: Id) -> Id? {
  frame = @calls.frame(statement)
  if (try @calls.functions.get(frame)).is_lazy { none } else { frame }
}

// Returns the targets that a value is assigned to, as in `a = b = value` or `a, b = x, value`.
fn Flow.assigned_to(self, node: Id) -> List<Id>? {
  parent = node.parent
  if @calls.classes.field_around(node) is some(field) and field.declaration is some(declaration) {
    // What any other factory makes is taken to come from the call of `field`.
    given = match field.factory {
      some(factory) => if @is_list_factory(factory) { factory } else { declaration }
      none => field.default_value
    }

    if node == given { return [field.name] }
    if node == declaration { return [] }
  }

  if node.role == :value and parent.kind is :assign | :annotated_assign | :walrus | :imported {
    return @tree().children_as(parent, :target)
  }

  if parent.kind != :tuple or parent.access != :load { return none }

  position = parent.children.partition_point(child => child < node)
  (try @patterns_for(parent)).map(pattern => pattern.children[position])
}

// Returns the patterns that take a tuple apart, if nothing else can get it.
fn Flow.patterns_for(self, tuple: Id) -> List<Id>? {
  if tuple.parent.kind == :assign { return [try @pattern_for(tuple, tuple)] }
  if tuple.parent.kind != :return_statement { return none }

  function = @calls.function(try @returning_function(tuple.parent))
  has_all_calls =
    function.callers.all(call => { @calls.is_followed(call) and @calls.callees(call).size == 1 })

  if function.is_open or not has_all_calls { return none }

  patterns = function.callers.filter_map(call => @pattern_for(call, tuple))
  if patterns.size < function.callers.size { return none }

  returns_only_such_tuples = function.returns.all(
    statement => statement.children is [other] and @has_same_shape(other, tuple)
  )
  if returns_only_such_tuples { patterns } else { none }
}

fn Flow.pattern_for(self, value: Id, tuple: Id) -> Id? {
  if value.parent.kind != :assign or value.role != :value { return none }

  [pattern, _] = value.parent.children else return none
  if @has_same_shape(pattern, tuple) and @has_same_shape(tuple, tuple) { pattern } else { none }
}

fn Flow.has_same_shape(self, node: Id, tuple: Id) -> Bool {
  node.kind == :tuple
    and node.children.size == tuple.children.size
    and not node.children.any(child => child.kind == :starred)
}
