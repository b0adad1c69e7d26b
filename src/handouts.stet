// Finds where unseen code is handed an object whose field is being tested or sought. That code may
// change the field, as `normalize(row)` may change `row["doi"]`.
part of survey

// How an object is reached from a group's value, such as by "['meta']", or by "" if it's that
// value.
data Route { root: Id, code: Text }

fn Survey.route_to(self, node: Id) -> Route? {
  formula = try @formula(node, item_as: "")
  [root] = formula.roots else return none
  Route { root: @flow.group(root), code: formula.code }
}

// Returns the objects whose fields a formula reads.
fn Survey.objects_read_by(self, formula: Id) -> List<Route> {
  parent = formula.parent
  is_read_from = formula.role == :value
    and parent.kind is :attribute | :subscript
    and (parent.role != :callee or parent.text == "get")
  inner = formula.children.flat_map(child => @objects_read_by(child))
  if is_read_from and @route_to(formula) is some(route) { inner + [route] } else { inner }
}

// Whether unseen code may be handed one of those objects in a stretch of code.
fn Survey.is_handed_out_in(self, formula: Id, stretch: Stretch) -> Bool {
  @objects_read_by(formula)
    .any(route => @handouts.get(route) is some(handouts) and @may_occur_in(stretch, handouts))
}

// Finds where that happens, for each object that has a field in a comparison.
fn Survey.find_handouts(self) -> Map<Route, Occasions> {
  var groups_by_route = Map<Route, Set<Id>>()
  for id: Id, node in @tree().nodes {
    if node.parent.kind != :compare or @formula(id) is none { continue }

    for route in @objects_read_by(id) { groups_by_route[route] = Set() }
  }

  for id: Id, _ in @tree().nodes {
    edit groups = groups_by_route.get(@route_to(id) else continue) else continue
    groups.add(@flow.group(id))
  }

  // Many routes may lead to one large group.
  var handouts = Map<Route, Occasions>(), handed_by_group = Map<Id, List<Id>>()
  for route, groups in groups_by_route {
    handed = groups.keys().flat_map(group => copy handed_by_group.get_or_insert_by(group, () => {
      @flow.members(group).filter(member => @is_handed_out(member))
    }))

    if handed.is_empty() { continue }

    members = groups.keys().flat_map(group => copy @flow.members(group))
    handouts[route] = @find_occasions(members + @flow.members(route.root), handed)
  }

  handouts
}

// Whether a value is an argument, the receiver or the callee of a call that isn't understood.
fn Survey.is_handed_out(self, node: Id) -> Bool {
  parent = node.parent
  is_receiver = parent.kind == :attribute and parent.role == :callee
  call = @tree().call_given(node) else if is_receiver { parent.parent } else { parent }
  if call.kind != :call or not @flow.is_consumed(node) { return false }

  callee = call.children[0]
  if callee.kind == :attribute and plain_methods.has(callee.text) {
    return @flow.method_names.has(callee.text)
  }

  @classify_consumer(node) == :escape or @flow.names().called_builtin(call) == "next"
}

// These methods of Python's own types leave their arguments alone, and `changed_item` knows what
// they do to their receivers.
const plain_methods: [Str] = [
  "add", "append", "casefold", "copy", "count", "endswith", "extend", "format", "get", "index",
  "insert", "items", "join", "keys", "lower", "pop", "remove", "setdefault", "split", "startswith",
  "strip", "update", "upper", "values",
]
