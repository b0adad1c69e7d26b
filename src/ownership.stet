// Works out whether an index can be kept in a variable beside a list's own. That needs the list's
// variable to be the only way to change it, until the last scan that would use the index.
part of survey

// Returns the uses that would keep such an index up to date: the assignments and the appends.
fn Survey.find_upkeep(self, uses: [Use]) -> Set<Id>? {
  scans = uses.filter(use => use.is_slow and use.operation is :contains | :index_of | :look_up)
  id = try @flow.names().variable_id((try scans.first()).node)
  variable = @flow.names().variables[id]
  if scans.any(scan => @flow.names().variable_id(scan.node) != id or scan.node.is_in_string) {
    return none
  }

  var upkeep = Set.of(try @fresh_values(variable, []))
  others_only_read =
    uses.all(use => @flow.names().variable_id(use.node) == id or not use.operation.changes())
  for use in uses {
    if @flow.names().variable_id(use.node) != id { continue }

    is_statement = use.node.parent.parent.parent.kind == :expression_statement
    if use.operation is :append | :append_new and is_statement {
      upkeep.add(use.node)
    } else if use.operation.changes() or (use.operation == :pass_on and not others_only_read) {
      if not @comes_after(use.node, scans.map(scan => scan.node), variable) { return none }
    }
  }

  upkeep
}

// Returns what's assigned to a variable, if each is a new list that nothing else holds.
fn Survey.fresh_values(self, variable: Variable, within_functions: [Id]) -> List<Id>? {
  is_private = variable.exposed_by is none
    and variable.mentions.all(name => name.kind == :name and name.file == variable.scope.file)
  values = variable.bindings.filter_map(binding => {
    statement = binding.parent
    if statement.kind is not :assign | :annotated_assign { return none }

    value = try @tree().find_child(statement, :value)
    is_own = @tree().children_as(statement, :target).size == 1
      and @tree().holds(@flow.calls.frame(binding), variable.scope)
    if is_own and @is_fresh(value, within_functions) { value } else { none }
  })

  if is_private and values.size == variable.bindings.size { values } else { none }
}

fn Survey.is_fresh(self, value: Id, within_functions: [Id]) -> Bool {
  if @flow.makes_list(value) { return true }

  definition = @flow.calls.callee(value) else return false
  function = @flow.calls.function(definition)
  last_statement = @tree().children_as(definition, :body).last() else panic("a def has a body")
  if function.is_lazy or within_functions.has(definition) { return false }

  last_statement.kind == :return_statement and function.returns.all(statement => {
    [returned] = statement.children else return false
    @is_fresh(returned, within_functions + [definition])
      or @is_let_go(returned, within_functions + [definition])
  })
}

// Whether a returned name is a local variable whose list has gone nowhere else.
fn Survey.is_let_go(self, name: Id, within_functions: [Id]) -> Bool {
  variable = @flow.names().variable(name) else return false
  frame = @flow.calls.frame(name)
  variable.scope == frame
    and @fresh_values(variable, within_functions) is not none
    and variable.mentions.all(mention => {
      is_handed_on = @classify(mention) is some(:pass_on | :escape)
      @flow.calls.frame(mention) == frame
        and (not is_handed_on or mention.parent.kind == :return_statement)
    })
}

// Whether none of the scans can run after this use, until the variable has been given a new list.
fn Survey.comes_after(self, node: Id, scans: [Id], variable: Variable) -> Bool {
  frame = @flow.calls.frame(variable.bindings[0])
  if @flow.calls.frame(node) != frame or scans.any(scan => @flow.calls.frame(scan) != frame) {
    return false
  }

  holder = if node.parent.kind == :tuple { node.parent.parent } else { node.parent }
  if holder.kind == :return_statement { return true }
  if scans.any(scan => scan > node.statement) { return false }

  var inner = node
  while @flow.calls.loop_around(inner) is some(around) {
    if scans.first_where(scan => @tree().holds(around, scan)) is some(first_scan) {
      starts_afresh = variable.bindings.any(binding => {
        statement = binding.statement
        statement.parent == around and statement.role == :body and statement.last < first_scan
      })

      if not starts_afresh { return false }
    }

    inner = around
  }

  true
}
