// Finds the scans that may read a list without being among its uses: those of a sum or a copy of
// it, and those of an attribute of its name, where it can't be told whose that is.
//
// They give a list an entry and a rank. No edit could speed them up, so they don't affect the
// advice.
part of survey

// `subject` is the list that's scanned at `node`, or else a list in the sum or the copy that is.
data Scan { node: Id, operation: Operation, subject: Id }

// For each name, the groups whose lists an expression such as `paper.refs` may give.
data Namesakes {
  all: Map<Text, Set<Id>> = Map(),
  of_unknown_objects: Map<Text, Set<Id>> = Map(),  // those that are stored by such an expression
}

// Returns such scans for each of these groups, whether or not they repeat.
fn Survey.find_indirect_scans(self, lists: Set<Id>) -> Map<Id, List<Scan>> {
  namesakes = @find_namesakes(lists)
  var found = Map<Id, List<Scan>>(), aliases = Map<Id, List<Id>>()
  for id: Id, _ in @tree().nodes {
    operation = @scan_of(id) else continue
    for subject in graph.reachable([id], node => @copied_by(node)) {
      group = @flow.group(subject)
      others = aliases.get_or_insert_by(group, () => @groups_meant_by(group, namesakes))
      for list in others + [group] {
        if list == @flow.group(id) or not lists.has(list) { continue }

        found.get_or_insert(list, []).push(Scan { node: id, operation, subject })
      }
    }
  }

  found
}

fn Survey.scan_of(self, node: Id) -> Operation? {
  if node.role == :iterable {
    return if @find_search(node) is none { none } else { :look_up }
  }

  if node.parent.kind is not :compare | :attribute | :subscript { return none }

  operation = try @classify(node)
  if operation.is_scan { operation } else { none }
}

// Returns the values whose items an expression puts in a new list or tuple, or that it chooses
// from.
fn Survey.copied_by(self, node: Id) -> List<Id> {
  if node.kind is :conditional | :bool_operation { return @flow.givers_of(node) }
  if node.kind is :list | :tuple {
    return node.children.filter(child => child.kind == :starred).map(child => child.children[0])
  }

  if @flow.names().called_builtin(node) is some("list" | "sorted" | "tuple") {
    return @tree().children_as(node, :argument)
  }

  @flow.list_ingredients(node) else []
}

fn Survey.find_namesakes(self, lists: Set<Id>) -> Namesakes {
  calls = @flow.calls
  var namesakes = Namesakes {}
  for group in lists {
    for member in @flow.members(group) {
      is_stored = member.access == :store and @has_unknown_owner(member)
      is_returned = calls.classes.methods.has(member) and calls.returns_unseen(member)
      if not is_stored and not is_returned and not @is_exposed_attribute(member) { continue }

      name = @flow.names().real_name(member)
      namesakes.all.get_or_insert(name, Set()).add(group)
      if is_stored {
        namesakes.of_unknown_objects.get_or_insert(name, Set()).add(group)
      }
    }
  }

  namesakes
}

// Returns the other groups whose lists may come into one, by an attribute or a method's result.
fn Survey.groups_meant_by(self, group: Id, namesakes: Namesakes) -> List<Id> {
  var meant = Set<Id>()
  for member in @flow.members(group) {
    is_unseen_call = member.kind == :call and not @flow.calls.is_followed(member)
    node = if is_unseen_call { member.children[0] } else { member }
    if node.kind != :attribute { continue }

    name = @flow.names().real_name(node)
    if @has_unknown_owner(node) {
      meant.add_all(namesakes.all.get(name) else continue)
    } else if @is_exposed_attribute(node) {
      meant.add_all(namesakes.of_unknown_objects.get(name) else continue)
    }
  }

  meant.keys().filter(other => other != group)
}

fn Survey.is_exposed_attribute(self, node: Id) -> Bool {
  @flow.attribute(node)?.exposed_by is not none
}

// Whether a node is an attribute of an object that may have come from unseen code or a container.
fn Survey.has_unknown_owner(self, node: Id) -> Bool {
  if @flow.attribute(node) is not none { return @flow.calls.objects.strays.has(node) }

  @flow.exposure(node) == node and not @flow.names().is_attribute_of_unknown_module(node)
}

// Returns the uses that these scans stand for, if they may run many times on one list.
fn Survey.slow_among(self, scans: [Scan], repeated: Set<Id>) -> List<Use> {
  var slow = scans.filter(scan => repeated.has(scan.subject))
  slow.dedup_by(scan => scan.node)
  slow.map(scan => Use { ..@use(scan.node, scan.operation), is_slow: true })
}
