// Finds the appends that only add a new item, and the removals of an item that's sure to be there.
part of survey

// A test such as `if doi not in seen:`, and the statements that only run if it has passed.
data Guard { check: Id, is_present: Bool, covers: Stretch }

// Returns the guards that a membership test makes.
fn Survey.guards_of(self, list: Id) -> List<Guard> {
  check = list.parent
  [true, false].flat_map(outcome => {
    is_present = outcome == (check.text == "In")
    @only_run_when(check, outcome).map(covers => Guard { check, is_present, covers })
  })
}

// Returns statements that are only reached if a condition had this outcome.
fn Survey.only_run_when(self, condition: Id, outcome: Bool) -> List<Stretch> {
  parent = condition.parent
  if parent.kind == :unary_operation and parent.text == "Not" {
    return @only_run_when(parent, not outcome)
  }

  if parent.kind == :bool_operation and outcome == (parent.text == "And") {
    return @only_run_when(parent, outcome)
  }

  if parent.kind != :if_statement or condition.role != :test { return [] }

  taken = @tree().children_as(parent, if outcome { :body } else { :else_body })
  skipped = @tree().children_as(parent, if outcome { :else_body } else { :body })
  var stretches = List<Stretch>()
  if taken is [first, ..] {
    stretches.push(Stretch { first, last: taken[taken.size - 1].last })
  }

  if skipped.last() is some(last) and @leaves_block(last) { stretches.push(@rest_of_block(parent)) }
  stretches
}

fn Survey.leaves_block(self, statement: Id) -> Bool {
  statement.kind is :continue_statement | :break_statement | :return_statement | :raise_statement
}

fn Survey.rest_of_block(self, statement: Id) -> Stretch {
  siblings = statement.parent.children
  end = siblings.partition_point(other => other <= statement or other.role == statement.role)
  Stretch { first: Id(Int(statement.last) + 1), last: siblings[end - 1].last }
}

// Whether a call such as `seen.append(doi)` is sure to find its argument present, or else absent.
fn Survey.is_guarded(
  self,
  list: Id,
  is_present: Bool,
  guards: [Guard],
  changes: Occasions,
) -> Bool {
  call = list.parent.parent
  if not @flow.is_plain_name(list) or call.parent.kind != :expression_statement { return false }

  item = @formula(call.children[1]) else return false
  guards.any(guard => {
    guard.is_present == is_present
      and guard.covers.first <= call <= guard.covers.last
      and @is_same_formula(guard.check.children[0], call.children[1])
      and @flow.is_same_name(guard.check.children[1], list)
      and @flow.calls.frame(guard.check) == @flow.calls.frame(call)
      and @flow.calls.loop_around(guard.check) == @flow.calls.loop_around(call)
      and @still_holds(guard, list, item, changes)
  })
}

fn Survey.still_holds(self, guard: Guard, list: Id, item: Formula, changes: Occasions) -> Bool {
  between = Stretch { first: Id(Int(guard.check.last) + 1), last: Id(Int(list.statement) - 1) }
  not @may_occur_in(between, changes)
    and @is_steady(item, between)
    and not @is_handed_out_in(guard.check.children[0], between)
    and @is_name_steady(list, between)
}

fn Survey.is_same_formula(self, a: Id, b: Id) -> Bool {
  first = @formula(a) else return false
  second = @formula(b) else return false
  first.code == second.code
    and first.roots.map(root => @flow.names().variable_id(root))
      == second.roots.map(root => @flow.names().variable_id(root))
}

// Whether an expression that makes a list never puts an item in it twice.
fn Survey.is_distinct(self, maker: Id) -> Bool {
  if @flow.is_list_factory(maker) { return true }
  if maker.kind == :list {
    items = maker.children
    if items.size <= 1 { return items.all(item => item.kind != :starred) }

    return items.all(item => item.kind == :string)
      and Set.of(items.map(item => item.text)).size == items.size
  }

  if @flow.names().called_builtin(maker) is none { return false }

  source = maker.children.get(1) else return true
  source.kind is :set | :set_comprehension
    or @flow.names().called_builtin(source) == "set"
    or (source.kind == :call and @is_dict_fromkeys(source.children[0]))
}
