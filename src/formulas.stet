// Formulas are simple expressions, such as `row["doi"].lower()`, that do nothing but read. This
// works out whether one keeps its value, so that it can be worked out earlier or less often.
part of survey

type Field = attribute(Text) | key(Text) | position | any_attribute | any_key

data Formula {
  code: Text,
  roots: List<Id> = [],  // the names that it reads
  fields: List<Field> = [],
  attributes: List<Id> = [],  // the nodes that read one
}

// What the whole program does to the fields of its objects, which aren't told apart.
type FieldChanges {
  causes: Map<Field, Id> = Map(),
  scratch: Set<Id> = Set(),  // the groups of containers that change, but are never inside another
}

// With `item_as`, that text is written in place of each name.
fn Survey.formula(self, node: Id, item_as: Str? = none) -> Formula? {
  match node.kind {
    :string | :integer | :none_constant => Formula { code: node.text }
    :name => Formula { code: item_as else node.text, roots: [node] }
    :attribute => {
      // Python renames a private name in a class, and a method may be a property.
      is_plain = not node.text.starts_with("__") and not @flow.method_names.has(node.text)
      if not is_plain or @flow.names().variable_id(node) is not none { return none }

      var formula = try @formula(node.children[0], item_as)
      formula.attributes.push(node)
      formula.extended(".{node.text}", :attribute(node.text))
    }
    :subscript => {
      index = node.children[1]
      (try @formula(node.children[0], item_as)).extended("[{index.text}]", try @field_at(index))
    }
    :call => @method_formula(node, item_as)
    :tuple if node.children.size > 1 => {
      parts = node.children.filter_map(child => @formula(child, item_as))
      if parts.size < node.children.size { return none }

      Formula {
        code: "({parts.map(part => part.code).join(", ")})",
        roots: parts.flat_map(part => part.roots),
        fields: parts.flat_map(part => part.fields),
        attributes: parts.flat_map(part => part.attributes),
      }
    }
    else => none
  }
}

fn Survey.method_formula(self, call: Id, item_as: Str?) -> Formula? {
  method = call.children[0]
  if method.kind != :attribute or @flow.method_names.has(method.text) { return none }

  match call.children[1..] {
    [] if method.text is "lower" | "upper" | "casefold" | "strip" => {
      (try @formula(method.children[0], item_as)).extended(".{method.text}()", none)
    }
    [key] if method.text == "get" => {
      (try @formula(method.children[0], item_as)).extended(".get({key.text})", try @field_at(key))
    }
    else => none
  }
}

fn Formula.extended(take self, suffix: Str, field: Field?) -> Formula? {
  if @roots.is_empty() { return none }

  @code.add(suffix)
  if field is some(added) { @fields.push(added) }
  self
}

fn Survey.field_at(self, index: Id) -> Field? {
  match index.kind {
    :string => :key(index.text)
    :integer => :position
    else => none
  }
}

// Returns something, anywhere in the program, that may change a field which the formula reads.
fn Survey.field_change(self, formula: Formula) -> Id? {
  causes = formula.fields.filter_map(field => {
    wildcard: Field = if field is :attribute(_) { :any_attribute } else { :any_key }
    try (@field_changes.causes.get(field) else @field_changes.causes.get(wildcard))
  })

  try causes.first()
}

// Whether a formula has the same value all through a stretch of code.
fn Survey.is_steady(self, formula: Formula, stretch: Stretch) -> Bool {
  if not stretch.any(id => @may_run_other_code(id)) { return true }

  reads_scratch = not formula.fields.is_empty()
    and (formula.roots + formula.attributes).any(id => @field_changes.scratch.has(@flow.group(id)))
  not reads_scratch
    and @field_change(formula) is none
    and formula.roots.all(root => @is_name_steady(root, stretch))
}

fn Survey.is_name_steady(self, name: Id, stretch: Stretch) -> Bool {
  if name.kind == :attribute and @flow.attribute(name) is some(attribute) {
    return attribute.exposed_by is none
      and (not stretch.any(id => @may_run_other_code(id))
        or (@is_name_steady(name.children[0], stretch)
          and not @may_occur_in(stretch, @find_occasions([name], attribute.bindings))))
  }

  variable = @flow.names().variable(name) else return true
  if variable.exposed_by is not none or stretch.holds_any(variable.bindings) { return false }

  variable.bindings.all(binding => {
    frame = @flow.calls.frame(binding)
    is_global_or_nonlocal = not @tree().holds(frame, variable.scope)
    not is_global_or_nonlocal
      and (frame == @flow.calls.frame(name) or not stretch.any(id => @gives_way(id)))
  })
}

fn Survey.find_field_changes(self) -> FieldChanges {
  var found = FieldChanges {}, scratch_groups = Map<Id, Bool>()
  for id: Id, _ in @tree().nodes {
    if (@changed_attribute(id) else @computed_field(id)) is some(field) {
      _ = found.causes.get_or_insert(field, id)
    }

    (container, field) = @changed_item(id) else continue
    group = @flow.group(container)
    if scratch_groups.get_or_insert_by(group, () => @is_scratch(container)) {
      found.scratch.add(group)
    } else {
      _ = found.causes.get_or_insert(if @flow.is_list(container) { :position } else { field }, id)
    }
  }

  found
}

fn Survey.changed_attribute(self, node: Id) -> Field? {
  if node.kind is not :name | :attribute { return none }
  if node.text is "setattr" | "delattr" | "vars" | "__dict__" | "__setattr__"
      or @sets_up_again(node) {
    return :any_attribute
  }

  if node.kind == :name or node.access == :load or @initializes(node) { return none }

  :attribute(node.text)
}

// If a node has a class work out fields from something else, returns which.
fn Survey.computed_field(self, node: Id) -> Field? {
  if node.access != :store or @flow.names().variable(node)?.scope.kind != :class { return none }
  if node.text is "__getattr__" | "__getattribute__" | "__get__" { return :any_attribute }
  if node.text is "__getitem__" | "__missing__" { return :any_key }

  value = try @tree().find_child(node.parent, :value)
  if value.kind == :call and value.children[0].text.ends_with("property") {
    :attribute(node.text)
  } else {
    none
  }
}

fn Survey.sets_up_again(self, node: Id) -> Bool {
  node.kind == :attribute and node.text == "__init__" and @flow.calls.frame(node).text != "__init__"
}

// Whether this is `self.name = …` in an `__init__` that hasn't yet let anything else see `self`.
fn Survey.initializes(self, attribute: Id) -> Bool {
  function = @flow.calls.frame(attribute)
  owner = @flow.names().variable(attribute.children[0]) else return false
  first_parameter = function.children.first_where(child => child.kind == :parameter)
  if function.text != "__init__" or owner.bindings != [first_parameter else return false] {
    return false
  }

  owner.mentions[1..].all(mention => {
    is_field = mention.parent.kind == :attribute and mention.parent.role != :callee
    is_field or (mention > attribute.statement.last and @flow.calls.loop_around(mention) is none)
  })
}

// If a node changes the items that a container already has, returns that and which of them.
fn Survey.changed_item(self, node: Id) -> (Id, Field)? {
  match node.kind {
    :subscript if node.access != :load =>
      (node.children[0], @field_at(node.children[1]) else :any_key)
    :augmented_assign if node.text == "BitOr" => (node.children[0], :any_key)
    :attribute if node.role == :callee and @flow.calls.is_followed(node.parent) => none
    :attribute => {
      key = if node.role == :callee { node.parent.children.get(1) } else { none }
      field: Field = match node.text {
        "insert" | "remove" | "reverse" | "sort" => :position
        "appendleft" | "extendleft" | "popleft" | "rotate" => :position
        "pop" if node.role == :callee and key is none => :position
        "pop" | "setdefault" =>
          (if key is some(index) { @field_at(index) } else { none }) else :any_key
        "clear" | "popitem" | "update" | "__setitem__" | "__delitem__" | "__ior__" => :any_key
        "__init__" if @sets_up_again(node) => :any_key
        else => return none
      }

      (node.children[0], field)
    }
    else => none
  }
}

// Whether a container is made here and never stored or handed on, so that it can't be a record.
fn Survey.is_scratch(self, container: Id) -> Bool {
  @flow.members(container).all(member => {
    @flow.exposure(member) is none
      and (not @flow.is_source(member) or @makes_container(member))
      and (not @flow.is_consumed(member)
        or member.parent.kind is :attribute | :compare
        or @classify_consumer(member) != :escape)
  })
}

fn Survey.makes_container(self, node: Id) -> Bool {
  classes = @flow.calls.classes
  maker = if classes.declares_field(node) {
    classes.field_around(node)?.factory
  } else {
    node.children.first()
  }

  @flow.makes_list(node)
    or node.kind is :dict | :dict_comprehension | :set | :set_comprehension
    or (node.kind == :call
      and (maker?.text else "") is "dict" | "set" | "defaultdict" | "Counter" | "deque")
}
