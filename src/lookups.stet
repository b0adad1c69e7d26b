// Recognizes loops that search a list by a key, such as `for row in rows: if row.doi == doi:`.
//
// Such a loop is sped up by giving it only the items that have the key, in their old order, and
// leaving its test in place. So it finds the same first match, or the same matches.
part of survey

// How to get an item's key, as code in which a NUL stands for the item.
pub data Key { template: Text }

pub fn Key.of(self, item: Str) -> Text { @template.replace("\u{0}", item) }

pub data Lookup {
  key: Key,
  wanted: Text,    // the code for the key that's sought
  can_fail: Bool,  // whether that code might raise an error, which it didn't for an empty list
}

data Search { key: Id, wanted: Id }

// Returns the comparison that an item has to pass before a loop over `list` does anything with it.
fn Survey.find_search(self, list: Id) -> Search? {
  around = list.parent
  if list.role != :iterable or @tree().child(around, :target).kind != :name { return none }

  item = try @flow.names().variable_id(@tree().child(around, :target))
  (left, right) = try @filter_of(around)
  if @is_key_of(left, item) { return Search { key: left, wanted: right } }

  if @is_key_of(right, item) { Search { key: right, wanted: left } } else { none }
}

fn Survey.is_key_of(self, node: Id, item: VariableId) -> Bool {
  formula = @formula(node) else return false
  not formula.roots.is_empty()
    and formula.roots.all(root => @flow.names().variable_id(root) == item)
}

// Returns the two things that have to be equal for one turn of a loop to have any effect.
fn Survey.filter_of(self, around: Id) -> (Id, Id)? {
  if around.kind == :for_loop {
    body = @tree().children_as(around, :body)
    first = body[0]
    if first.kind != :if_statement or @tree().find_child(first, :else_body) is not none {
      return none
    }

    if first.children is [test, action] and action.kind == :continue_statement {
      return @operands(test, "NotEq")
    }

    return if body.size == 1 { @leading_equality(first.children[0]) } else { none }
  }

  if @tree().find_child(around, :test) is some(test) { return @leading_equality(test) }

  comprehension = around.parent
  element = around.children[2]
  if comprehension.kind is :clause | :dict_comprehension { return none }
  if @flow.names().called_builtin(comprehension.parent) == "any" {
    return @leading_equality(element)
  }

  is_scanned = comprehension.role == :right and comprehension.parent.text is "In" | "NotIn"
  if is_scanned { (element, comprehension.parent.children[0]) } else { none }
}

fn Survey.leading_equality(self, test: Id) -> (Id, Id)? {
  is_conjunction = test.kind == :bool_operation and test.text == "And"
  if is_conjunction { @leading_equality(test.children[0]) } else { @operands(test, "Eq") }
}

fn Survey.operands(self, test: Id, operator: Str) -> (Id, Id)? {
  if test.kind == :compare and test.text == operator {
    (test.children[0], test.children[1])
  } else {
    none
  }
}

// What stops a search from using an index.
data Obstacle { node: Id }

fn Survey.lookup_for(self, list: Id, search: Search, changes: Occasions) -> Lookup {
  key = @formula(search.key, item_as: "\u{0}") else panic("find_search checked that")
  wanted = @formula(search.wanted) else fail Obstacle { node: search.wanted }
  reading = @while_read(list) else fail Obstacle { node: list }
  if not @flow.is_plain_name(list) or list.is_in_string or @may_occur_in(reading, changes) {
    fail Obstacle { node: list }
  }

  if (@field_change(key) else @field_change(wanted)) is some(node) { fail Obstacle { node } }

  // A row may be added while it's still too short to have the key.
  if key.fields.has(:position) and @growths.get(@items_of(list)) is some(node) {
    fail Obstacle { node }
  }

  turns = Stretch { first: list.parent, last: reading.last }
  if not @is_steady(wanted, turns) or @is_handed_out_in(search.wanted, @between_tests(turns)) {
    fail Obstacle { node: search.wanted }
  }

  // A comprehension's list can see a class's names, and its test can't.
  if not wanted.roots.all(root => @flow.names().means_the_same_at(root, list)) {
    fail Obstacle { node: search.wanted }
  }

  if @later_read_of_item(list.parent) is some(node) { fail Obstacle { node } }
  if @hash_obstacle_for_keys(search) is some(node) { fail Obstacle { node } }

  can_fail = not @is_sure_to_have_value(search.wanted)
  Lookup { key: Key { template: key.code }, wanted: wanted.code, can_fail }
}

// Returns what a search can run between two of its tests, which is less if a match always ends it.
fn Survey.between_tests(self, turns: Stretch) -> Stretch {
  around = turns.first
  if around.kind != :for_loop { return turns }

  body = @tree().children_as(around, :body)
  on_match = if body.size > 1 { body[1..] } else { body[0].children[1..] }
  ends_search = @leaves_block(on_match[on_match.size - 1])
    and not Stretch { ..turns, first: on_match[0] }.any(id => id.kind == :continue_statement)
  if ends_search { Stretch { ..turns, last: Id(Int(on_match[0]) - 1) } } else { turns }
}

// Finds the values that are added to at their end, and the lists that have those as items.
fn Survey.find_growths(self) -> Map<Subject, Id> {
  var signs = Map<Subject, Id>()
  for id: Id, node in @tree().nodes {
    is_growth = match node.kind {
      :attribute => node.text is "append" | "extend" | "__iadd__"
      :augmented_assign => node.text == "Add" and node.children.any(side => @flow.is_list(side))
      else => false
    }

    if is_growth { _ = signs.get_or_insert(@values_of(node.children[0]), id) }
  }

  for id: Id, _ in @tree().nodes {
    sign = signs.get(@values_of(id)) else continue
    for origin in @origins_of_value(id) { _ = signs.get_or_insert(origin, sign) }
  }

  @spread(signs, id => id.kind != :tuple)
}

// A loop leaves its last item in its variable, and that's a different item once others are skipped.
fn Survey.later_read_of_item(self, around: Id) -> Id? {
  target = @tree().child(around, :target)
  item = @flow.names().variable(target) else panic("a loop binds its target")
  if item.exposed_by is some(cause) { return cause }
  if item.scope.kind == :class { return target }

  try item.mentions.first_where(mention => {
    is_write = mention.access == :store and mention.parent.kind != :augmented_assign
    @flow.calls.frame(mention) != @flow.calls.frame(target)
      or not (is_write or @is_bound_by_own_loop(mention, around))
  })
}

// Whether a name is inside `around`, or inside a separate loop that has the same variable.
fn Survey.is_bound_by_own_loop(self, name: Id, around: Id) -> Bool {
  binder = @binding_loop(name) else return false
  binder == around or not @tree().holds(binder, around)
}

// Returns the innermost loop around a name that has it as its variable.
fn Survey.binding_loop(self, name: Id) -> Id? {
  variable = try @flow.names().variable_id(name)
  var around = try @flow.calls.loop_around(name)
  while not around.children.any(
    child => child.role == :target and @flow.names().variable_id(child) == variable
  ) {
    around = try @flow.calls.loop_around(around)
  }

  around
}

fn Survey.is_sure_to_have_value(self, node: Id) -> Bool {
  if node.kind != :name { return node.children.is_empty() }

  variable = @flow.names().variable(node) else return false
  variable.bindings.all(binding => binding.access == :store)
    and (variable.bindings.any(binding => binding.kind == :parameter)
      or @binding_loop(node) is not none)
}
