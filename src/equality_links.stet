// Makes the links that carry an object with its own equality from each value to those that it's put
// in or taken from, other than by a call.
part of equality

fn Tracer.find_links(edit self) {
  flow = @flow
  for id: Id, node in flow.tree().nodes {
    is_dict = node.kind is :dict | :dict_comprehension
      or (node.kind == :call and node.children[0].text is "dict" | "defaultdict" | "OrderedDict")
    if is_dict { @dicts.add(flow.group(id)) }
  }

  @link_unfollowed_imports()
  @link_chains()
  for id: Id, _ in flow.tree().nodes { @link_node(id) }
}

// Returns what a loop takes from a container.
fn Tracer.turn_of(self, container: Id) -> Part {
  if @dicts.has(@flow.group(container)) { :key } else { :item }
}

// Returns what a subscript takes from one.
fn Tracer.entry_of(self, container: Id, index: Id) -> Part {
  if index.kind is :string | :integer { return :at(index.text) }

  if @dicts.has(@flow.group(container)) { :value } else { :item }
}

fn Tracer.share_items(edit self, from: Id, to: Id, put: [Part], way: Way = :on) {
  @share(from, [@turn_of(from)], to, put, way)
}

fn Tracer.link_node(edit self, node: Id) {
  if @flow.attribute(node) is some(attribute) and attribute.mentions[0] == node {
    for class in attribute.classes { @share(node, [], class, [:attribute(node.text)]) }
  }

  match node.kind {
    :assign | :annotated_assign | :walrus => if @tree().find_child(node, :value) is some(value) {
      for target in @tree().children_as(node, :target) { @link_target(value, target) }
    }
    :augmented_assign => @link_operand(node.text, node.children[1], node.children[0], :change)
    :binary_operation => for operand in node.children {
      @link_operand(node.text, operand, node, :on)
    }
    :for_loop | :clause =>
      @share_items(@tree().child(node, :iterable), @tree().child(node, :target), [])
    :list | :tuple | :set => @link_display(node)
    :dict => @link_dict(node)
    :subscript => @link_subscript(node)
    :attribute
      if @flow.exposure(node) is not none or not @flow.calls.callees(node.parent).is_empty() =>
        @link_part(node.children[0], :attribute(node.text), node)
    :compare if node.text is "In" | "NotIn" => @give(
      node.children[0],
      [],
      node.children[1],
      [:attribute("__contains__"), :argument("0")],
      :change,
    )
    :suspend => @link_suspend(node)
    :return_statement => for value in node.children {
      @share(value, [], @flow.calls.frame(node), [])
    }
    :match_statement => @link_captures(node)
    :other if node.parent.kind == :with_statement and node.children is [manager, target] =>
      @give(manager, [:anything], target, [:anything])
    :function | :lambda => @link_function(node)
    :class => @link_class(node)
    :call => @link_call(node)
    else => if is_comprehension(node.kind) { @link_comprehension(node) }
  }
}

fn Tracer.link_target(edit self, value: Id, target: Id) {
  if target.kind is :tuple | :list and @turn_of(value) == :key {
    @share_items(value, target, [:item])
  } else {
    @share(value, [], target, [])
  }
}

fn Tracer.link_operand(edit self, operator: Str, operand: Id, result: Id, way: Way) {
  if operator != "Mod" { @share(operand, [:item], result, [:item], way) }
}

// Takes a subscript or an attribute, which may be read or assigned.
fn Tracer.link_part(edit self, whole: Id, part: Part, node: Id) {
  @share(whole, [part], node, [])
  if node.access == :store { @give(node, [], whole, [part], :change) }
}

fn Tracer.link_subscript(edit self, node: Id) {
  (container, index) = (node.children[0], node.children[1])
  if index.kind == :slice { return @share(container, [:item], node, [:item]) }

  @link_part(container, @entry_of(container, index), node)
  if node.access == :store { @give(index, [], container, [:key], :change) }
}

// Takes a list, a tuple or a set, which may be a target that takes one apart.
fn Tracer.link_display(edit self, node: Id) {
  is_fixed = node.kind == :tuple and node.children.all(child => child.kind != :starred)
  for at, child in node.children {
    part: Part = if is_fixed { :at("{at}") } else { :item }
    if child.kind == :starred and node.access == :store {
      @share(node, [:item], child.children[0], [:item])
    } else if child.kind == :starred {
      @share_items(child.children[0], node, [:item])
    } else if node.access == :store {
      @share(node, [part], child, [])
    } else {
      @share(child, [], node, [part])
    }
  }
}

// The keys come before the values, and a `**` has none.
fn Tracer.link_dict(edit self, node: Id) {
  keys = @tree().children_as(node, :other)
  values = @tree().children_as(node, :value)
  var next = 0
  for value in values {
    if keys.get(next) is some(key) and (keys.size == values.size or key.start < value.start) {
      @link_entry(node, key, value)
      next += 1
    } else {
      @give(value, [], node, [])
    }
  }
}

fn Tracer.link_entry(edit self, dict: Id, key: Id, value: Id, way: Way = :on) {
  @give(key, [], dict, [:key], way)
  @share(value, [], dict, [@entry_of(dict, key)], way)
}

fn Tracer.link_comprehension(edit self, node: Id) {
  var clause = node.children[0]
  while clause.children.last() is some(inner) and inner.kind == :clause { clause = inner }
  match @tree().children_as(clause, :element) {
    [key, value] => @link_entry(node, key, value)
    else => @share(@tree().child(clause, :element), [], node, [:item])
  }
}

// A def stands for its result, which for a generator has the items that it yields.
fn Tracer.link_suspend(edit self, node: Id) {
  [value] = node.children else return
  function = @flow.calls.frame(node)
  match @tree().source(node).words().list() {
    [first, ..] if first.starts_with("await") => @share(value, [], node, [])
    ["yield", "from", ..] => @share_items(value, function, [:item])
    else => @share(value, [], function, [:item])
  }
}

fn Tracer.link_captures(edit self, statement: Id) {
  for case in statement.children[1..] {
    pattern = case.children[0]
    for at in Int(pattern)..=Int(pattern.last) {
      name = Id(at)
      if @tree().nodes[name].access == :store {
        @give(statement.children[0], [:anything], name, [:anything])
        @give(statement.children[0], [:attribute(none), :anything], name, [:anything])
      }
    }
  }
}

// A class stands for its objects, and its name for what makes them.
fn Tracer.link_class(edit self, class: Id) {
  classes = @flow.calls.classes
  name = @tree().child(class, :target)
  @share(class, [], name, [:result])
  for method in classes.look_up(class, "__init__").methods { @link_parameters(name, method) }
  for base in @tree().children_as(class, :other) {
    @share(base, [:result], class, [])
    @give(base, [], name, [])
  }

  for member, bindings in classes.all[class].members {
    for binding in bindings {
      @share(binding, [], name, [:attribute(member)])
      @link_member(class, member, binding)
    }
  }

  for field in classes.fields_of(class) {
    @give(name, [:argument(none)], field.name, [])
    @share(field.name, [], class, [:attribute(field.name.text)])
    if field.is_compared { @give(field.name, [], class, [:item]) }
  }
}

fn Tracer.link_member(edit self, class: Id, name: Str, binding: Id) {
  classes = @flow.calls.classes
  method = binding.parent
  @share(binding, [], class, [:attribute(name)])
  kind = classes.methods.get(method) else return
  if classes.first_parameter(method) is some(first) {
    @give(class, [], first, if kind == :of_class { [:result] } else { [] })
  }

  if kind is :getter | :wrapped { @share(method, [], class, [:attribute(name)]) }
  match name {
    "__iter__" | "__aiter__" => @share(method, [:item], class, [:item])
    "__getitem__" | "__next__" | "__anext__" => @share(method, [], class, [:item])
    "__call__" => @share(binding, [], class, [])
    else => {}
  }
}

// A chain such as `doi.parent().parent()` would take a path that's too long, so such an object's
// method that returns another is known by its name.
fn Tracer.link_chains(edit self) {
  flow = @flow
  classes = flow.calls.classes
  makers = Set.of(
    classes.all.keys()
      .filter(class => classes.has_own_equality(class))
      .flat_map(class => classes.methods_in(class))
      .filter(method => @signs[flow.group(method)] is not none)
      .map(method => copy flow.tree().nodes[method].text)
  )

  for id: Id, node in flow.tree().nodes {
    if node.kind == :attribute and makers.has(node.text) {
      @give(node.children[0], [:anything], id, if node.role == :callee { [:result] } else { [] })
    }
  }
}

// A name from such an import may mean any global of that name that unseen code can reach.
fn Tracer.link_unfollowed_imports(edit self) {
  names = @flow.names()
  statements = Set.of(names.unfollowed_imports().map(each => each.node))
  var globals = Map<Text, List<Id>>()
  for variable in names.variables {
    if variable.scope.kind == :module_file and variable.exposed_by is not none {
      globals.get_or_insert(variable.name, []).extend(variable.bindings.first_items(1))
    }
  }

  for id: Id, node in names.tree.nodes {
    var root = id
    while root.kind == :attribute { root = root.children[0] }
    is_imported = if names.variable(root) is some(variable) {
      root != id and variable.bindings.any(binding => statements.has(binding.statement))
    } else {
      root.kind == :name and names.files_with_star_import.has(node.file)
    }

    is_bound = node.kind == :imported and node.text != "*" and statements.has(node.parent)
    if not is_imported and not is_bound { continue }

    name = if is_bound { node.children[0] } else { id }
    for original in globals.get(node.text) else continue {
      @give(original, [], name, [])
      @unfollowed.add(@flow.group(name))
    }
  }
}
