// Works out whether some uses of a value, such as its changes or its scans, can occur while a
// stretch of code runs.
part of survey

// When those uses can occur.
type Occasions {
  sites: List<Id>,   // the uses, and the calls that lead to them, in order
  is_shared: Bool,   // whether code can reach the value without being handed it
  is_anytime: Bool,  // whether such code has one of the uses, and can run without a visible call
}

// Adds the calls that lead to these uses of a group.
fn Survey.find_occasions(self, members: [Id], uses: [Id]) -> Occasions {
  calls = @flow.calls
  is_shared = members.any(member => @is_shared(member))
  handovers = @find_handovers(if is_shared { [] } else { members })

  // A function can only use a value that isn't shared if it's handed that value.
  var sites = copy uses
  users = graph.reachable(sites.map(site => calls.frame(site)), frame => {
    callers = copy (if is_shared {
      calls.functions.get(frame)?.callers else []
    } else {
      handovers.get(frame) else []
    })

    sites.extend(callers)
    callers.map(call => calls.frame(call))
  })

  is_anytime = is_shared and users.any(frame => calls.runs_unseen(frame))
  Occasions { sites: sites.sorted(), is_shared, is_anytime }
}

// Returns the calls that hand the value to each function.
fn Survey.find_handovers(self, members: [Id]) -> Map<Id, List<Id>> {
  var handovers = Map<Id, List<Id>>()
  for member in members {
    call = @tree().call_given(member) else continue
    for parameter in @flow.calls.parameters_for(member) {
      handovers.get_or_insert(parameter.parent, []).push(call)
    }
  }

  handovers
}

fn Survey.is_shared(self, node: Id) -> Bool {
  if node.role == :default_value or @flow.exposure(node) is not none { return true }
  if @flow.attribute(node) is not none { return true }

  variable = @flow.names().variable(node) else return false
  frame = @flow.calls.frame(node)
  is_held_by_generator =
    node.kind == :parameter and @flow.calls.functions.get(frame)?.is_lazy == true
  is_held_by_generator or not @tree().holds(frame, variable.scope)
}

fn Survey.may_occur_in(self, stretch: Stretch, occasions: Occasions) -> Bool {
  if stretch.holds_any(occasions.sites) { return true }
  if not occasions.is_shared or occasions.sites.is_empty() { return false }

  stretch.any(id => @gives_way(id) or (occasions.is_anytime and @may_run_other_code(id)))
}

// Whether a node lets the scripts' other code run, without calling it.
fn Survey.gives_way(self, node: Id) -> Bool {
  node.kind is :suspend | :import_statement | :from_import or node.is_async
}

fn Survey.may_run_other_code(self, node: Id) -> Bool {
  if @flow.calls.objects.hooks.has(node) { return true }

  match node.kind {
    :name | :attribute | :subscript | :string | :integer | :none_constant | :other_constant => false
    :compare | :bool_operation | :unary_operation | :binary_operation => false
    :if_statement | :continue_statement | :break_statement | :return_statement => false
    else => true
  }
}

// Returns the code that runs while a node's items are being read, or none if that has no end.
fn Survey.while_read(self, node: Id) -> Stretch? {
  var outer = node
  while @is_wrapped_in_iterator(outer) { outer = outer.parent }
  var reader = try @reader_of(outer)
  if reader.kind == :for_loop {
    last_statement = @tree().children_as(reader, :body).last() else panic("a loop has a body")
    return Stretch { first: reader, last: last_statement.last }
  }

  while reader.kind == :clause { reader = reader.parent }
  if reader.kind != :generator { return @tree().whole(reader) }

  if @flow.calls.is_read_at_once(reader) { @tree().whole(reader.parent) } else { none }
}

fn Survey.may_change_while_read(self, node: Id, changes: Occasions) -> Bool {
  stretch = @while_read(node) else return not changes.sites.is_empty()
  @may_occur_in(stretch, changes)
}
