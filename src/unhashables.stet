// Looks for signs that values can't be hashed. Finding none doesn't prove that they can.
part of survey

// What's being asked about: the values of a group, or the items that are put or sought in them.
type Subject = values(Id) | items(Id)

fn Survey.values_of(self, node: Id) -> Subject { :values(@flow.group(node)) }
fn Survey.items_of(self, node: Id) -> Subject { :items(@flow.group(node)) }

fn Survey.find_unhashables(self) -> Map<Subject, Id> {
  var signs = Map<Subject, Id>()
  for id: Id, _ in @tree().nodes {
    if @looks_unhashable(id) { _ = signs.get_or_insert(@values_of(id), id) }
    if @reads_rows(id) { _ = signs.get_or_insert(@items_of(id), id) }
  }

  @spread(signs, _ => true)
}

// Spreads each sign to everything that the value is put in or taken from, by the nodes that carry
// it.
fn Survey.spread(self, take signs: Map<Subject, Id>, carries: fn(Id) -> Bool) -> Map<Subject, Id> {
  var dependents = Map<Subject, List<Subject>>()
  for id: Id, _ in @tree().nodes {
    if not carries(id) { continue }

    for origin in @origins_of_value(id) {
      dependents.get_or_insert(origin, []).push(@values_of(id))
    }

    for origin in @origins_of_items(id) { dependents.get_or_insert(origin, []).push(@items_of(id)) }
  }

  var pending = signs.map((subject, sign) => (subject, sign))
  while pending.pop() is some((subject, sign)) {
    for dependent in dependents.get(subject) else continue {
      if signs.has(dependent) { continue }

      signs[dependent] = sign
      pending.push((dependent, sign))
    }
  }

  signs
}

fn Survey.origins_of_value(self, node: Id) -> List<Subject> {
  parent = node.parent
  if node.role == :target and parent.kind is :for_loop | :clause {
    return [@items_of(@tree().child(parent, :iterable))]
  }

  // This is the `row` of `for at, row in enumerate(rows)`.
  if parent.kind == :tuple and parent.role == :target and parent.children.last() == node {
    iterable = @tree().find_child(parent.parent, :iterable) else return []
    is_numbered = @flow.names().called_builtin(iterable) == "enumerate"
    return if is_numbered and iterable.children is [_, rows, ..] { [@items_of(rows)] } else { [] }
  }

  match node.kind {
    :tuple => node.children.map(child => @values_of(child))
    :subscript => [@items_of(node.children[0])]
    :call if node.children[0].kind == :attribute and node.children[0].text == "pop" => {
      [@items_of(node.children[0].children[0])]
    }
    else => []
  }
}

fn Survey.origins_of_items(self, node: Id) -> List<Subject> {
  var origins: List<Subject> = match node.kind {
    :list | :tuple => node.children.map(child => if child.kind == :starred {
      @items_of(child.children[0])
    } else {
      @values_of(child)
    })
    :list_comprehension | :generator => [@values_of(@element_of(node))]
    :binary_operation | :subscript | :call if @flow.makes_list(node) => {
      node.children.map(operand => @items_of(operand))
    }
    else => []
  }

  // In each of these, the item is the last operand, apart from `item in list`.
  parent = node.parent
  outer = if parent.kind == :attribute { parent.parent } else { parent }
  operand = outer.children.last() else return origins
  match @classify(node) else :pass_on {
    :contains => origins.push(@values_of(parent.children[0]))
    :append | :push_first | :count | :index_of | :remove => origins.push(@values_of(operand))
    :extend => origins.push(@items_of(operand))
    else => {}
  }

  origins
}

fn Survey.element_of(self, comprehension: Id) -> Id {
  var node = comprehension.children[0]
  while node.kind == :clause { node = node.children[node.children.size - 1] }
  node
}

fn Survey.reads_rows(self, node: Id) -> Bool {
  node.kind == :call and node.children[0].text is "reader" | "DictReader"
}

fn Survey.looks_unhashable(self, node: Id) -> Bool {
  parent = node.parent
  if @makes_container(node) { return true }
  if node.kind == :call and @flow.calls.classes.may_make_unhashable(node.children[0]) {
    return true
  }

  match parent.kind {
    :subscript if node.role == :value =>
      parent.access != :load or parent.children[1].kind == :string
    :attribute if parent.role == :callee => {
      parent.text is "get" | "items" | "keys" | "values" | "update" | "append" | "extend" | "add"
    }
    else => false
  }
}
