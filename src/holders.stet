// Says which variable or attribute a node names.
part of flow

// Returns the attribute of the scripts' own classes that a node names.
pub fn Flow.attribute(self, node: Id) -> read Attribute? { @calls.objects.attribute(node) }

// A variable or an attribute is known by its first mention.
pub fn Flow.first_mention(self, node: Id) -> Id? {
  @attribute(node)?.mentions[0] else @names().variable(node)?.mentions[0]
}

// Returns the nodes that assign or delete it.
pub fn Flow.bindings_of(self, node: Id) -> [Id] {
  @attribute(node)?.bindings else @names().variable(node)?.bindings else []
}

// Whether all of an attribute's mentions mean one place, as a global's do, since only one object or
// class has it.
pub fn Flow.is_single(self, node: Id) -> Bool {
  @attribute(node)?.only_maker is some(maker) and @calls.runs_once(maker)
}

// Whether a node is a name, or one such as `self.state.ids`. Reading that again has no effect.
pub fn Flow.is_plain_name(self, node: Id) -> Bool {
  if node.kind == :name { return true }
  if @attribute(node) is none or not @calls.callees(node).is_empty() { return false }

  @names().variable_id(node.children[0]) is not none or @is_plain_name(node.children[0])
}

// Whether two nodes are spelled alike, and start from the same variable.
pub fn Flow.is_same_name(self, a: Id, b: Id) -> Bool {
  a.kind == b.kind and a.text == b.text and match a.kind {
    :name => @names().variable_id(a) == @names().variable_id(b)
    :attribute => @is_same_name(a.children[0], b.children[0])
    else => false
  }
}

// After `from m import xs`, that name keeps the old list even if m assigns its own.
pub fn Flow.is_imported_name(self, node: Id) -> Bool {
  node.kind == :name
    and @names().variable(node) is some(variable)
    and variable.scope.file != node.file
}
