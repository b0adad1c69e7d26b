// Says which variable or attribute a node names.
part of flow

// Attributes that are read one after another, as in `.state.ids`.
pub type Trail = List<Id>

// Where a list is kept: in a variable, or at the end of a trail from one. An attribute that only
// one object has can be the root too.
pub data Holder { root: Id, trail: Trail = [] }

// A loop such as `node = node.next` would make trails without end.
const max_trail_size = 4

pub fn Holder.then(self, rest: [Id]) -> Holder? {
  if @trail.size + rest.size > max_trail_size { return none }

  Holder { root: @root, trail: @trail + rest }
}

// If this is `outer`, or is reached from it, returns the rest of the way.
pub fn Holder.beyond(self, outer: Holder) -> Trail? {
  if @root != outer.root or @trail.first_items(outer.trail.size) != outer.trail { return none }

  copy @trail[outer.trail.size..]
}

// An imported name only counts as its original if `through_imports` is set.
pub fn Flow.holder_of(self, node: Id, through_imports: Bool = false) -> Holder? {
  first = try @first_mention(node)
  if @is_imported_name(node) and not through_imports { return none }
  if @attribute(node) is none or @is_single(node) { return Holder { root: first } }
  if node.kind != :attribute { return none }

  (try @holder_of(@calls.object_in(node.children[0]), through_imports)).then([first])
}

// Returns the attribute of the scripts' own classes that a node names.
pub fn Flow.attribute(self, node: Id) -> read Attribute? { @calls.objects.attribute(node) }

// A variable or an attribute is known by its first mention.
pub fn Flow.first_mention(self, node: Id) -> Id? {
  @attribute(node)?.mentions[0] else @names().variable(node)?.mentions[0]
}

// Returns the nodes that assign or delete it.
pub fn Flow.bindings_of(self, node: Id) -> [Id] {
  @attribute(node)?.bindings else @names().variable(node)?.bindings else []
}

// Whether all of an attribute's mentions mean one place, as a global's do, since only one object or
// class has it.
pub fn Flow.is_single(self, node: Id) -> Bool {
  @attribute(node) is some(attribute) and @singles.has(attribute.mentions[0])
}

fn Flow.find_singles(self) -> Set<Id> {
  Set.of(@calls.objects.attributes.filter_map((first, attribute) => {
    if @calls.runs_once(try attribute.only_maker) { first } else { none }
  }))
}

// Whether a node is a name, or one such as `self.state.ids`. Reading that again has no effect.
pub fn Flow.is_plain_name(self, node: Id) -> Bool {
  if node.kind == :name { return true }
  if @attribute(node) is none or not @calls.callees(node).is_empty() { return false }

  @names().variable_id(node.children[0]) is not none or @is_plain_name(node.children[0])
}

// Whether two nodes are spelled alike, and start from the same variable.
pub fn Flow.is_same_name(self, a: Id, b: Id) -> Bool {
  a.kind == b.kind and a.text == b.text and match a.kind {
    :name => @names().variable_id(a) == @names().variable_id(b)
    :attribute => @is_same_name(a.children[0], b.children[0])
    else => false
  }
}

// After `from m import xs`, that name keeps the old list even if m assigns its own.
pub fn Flow.is_imported_name(self, node: Id) -> Bool {
  node.kind == :name
    and @names().variable(node) is some(variable)
    and variable.scope.file != node.file
}
