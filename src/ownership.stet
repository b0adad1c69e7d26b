// Works out whether an index can be kept in a variable or an attribute beside a list's own. That
// has to be the only way to change the list, until the last scan that would use the index.
part of survey

// How a use stands to the list's owner, which would have the index beside it.
pub type Standing =
  | outside   // It doesn't go through the owner.
  | renewal   // It gives the owner a list that nothing else holds.
  | mirrored  // It's an append by the owner, which a statement after it can repeat on the index.
  | early     // It's any other use by the owner that may come before a scan.
  | late      // No scan can come after this use by the owner, until a renewal.

// Whether an index beside the list would answer this use. That leaves out `count`, which only a
// list or a deque that carries its own index can speed up (see `Container.speeds_up`).
pub fn Use.needs_index(self) -> Bool { @is_slow and @operation is :contains | :index_of | :look_up }

// Whether only the owner's appends change the list, until its last scan.
pub fn has_one_owner(uses: [Use]) -> Bool {
  // The owner doesn't give the list to unseen code before the last scan.
  claim if result {
    uses.all(use => use.operation != :escape or use.standing is :late | :outside)
  }

  // Nor does it give it another name, if unseen code can get at a list by one.
  claim if result and uses.any(use => use.standing == :outside and use.operation.is_unseen()) {
    uses.all(use => use.operation != :pass_on or use.standing != :early)
  }

  others_only_read = uses.all(use => use.standing != :outside or not use.operation.changes())
  uses.any(use => use.standing == :renewal) and uses.all(use => match use.standing {
    :outside => not use.needs_index()
    :renewal => use.operation.is_creation() or use.operation == :pass_on
    :mirrored => use.operation is :append | :append_new
    :early => use.operation.effect == :nothing
      and not use.operation.is_source()
      and (use.operation != :pass_on or others_only_read)
    :late => not use.needs_index()
  })
}

data Ownership {
  uses: List<Use>,  // each with its standing
  is_replaced_unscanned: Bool = false,
}

// Returns none if there's nowhere to keep an index, so that every use stays `outside`.
fn Survey.find_ownership(self, members: [Id], uses: [Use]) -> Ownership? {
  if @find_spelling(members) is not none { return none }

  standings = try @find_standings(uses)
  placed = List.filled_by(uses.size, at => Use { ..uses[at], standing: standings[at] })
  is_replaced_unscanned = @is_replaced_unscanned(members, placed)

  // That takes a lazy index, which is made from its list, and a field's factory isn't given that.
  if is_replaced_unscanned and uses.any(use => @flow.is_list_factory(use.node)) { return none }

  Ownership { uses: placed, is_replaced_unscanned }
}

// Takes the variable or the attribute of the first scan as the owner, and says how each use stands
// to it.
fn Survey.find_standings(self, uses: [Use]) -> List<Standing>? {
  scans = uses.filter(use => use.needs_index()).map(use => use.node)
  owner = try @flow.first_mention(try scans.first())
  can_be_edited = scans.all(scan => {
    @flow.is_plain_name(scan)
      and if scan.parent.role == :callee {
        @can_be_edited(scan.parent)
      } else {
        not scan.is_in_string
      }
  })

  if not can_be_edited { return none }

  var known: Freshness = Map()
  renewals = Set.of(try @fresh_values(owner, edit known))
  var standings = uses.map(use => {
    if renewals.has(use.node) { return Standing.renewal }
    if @flow.first_mention(use.node) != owner { return :outside }

    if use.operation is :append | :append_new and @can_be_mirrored(use.node) {
      :mirrored
    } else {
      :early
    }
  })

  var risky = List<Id>()
  for at, use in uses {
    matters = use.operation.changes() or use.operation == :pass_on
    if standings[at] == :early and matters { risky.push(use.node) }
  }

  is_saved = uses.any(use => use.operation == :escape)
  late = @keep_late(risky, scans, owner, is_saved)
  for at, use in uses {
    if standings[at] != :early { continue }

    if late.has(use.node) {
      standings[at] = :late
    } else if @tree().call_given(use.node) is some(call) and @may_reach_mock(call) {
      return none
    }
  }

  standings
}

// What replaces a helper may change the list that it's handed, or return one that it keeps.
fn Survey.may_reach_mock(self, call: Id) -> Bool {
  @flow.calls.callees(call).any(definition => @flow.names().may_be_replaced(definition))
}

// Returns those of an owner's uses that come after the last scan. That's only traced from one
// function to another for a list that's saved, since any other can carry its index.
fn Survey.keep_late(self, nodes: [Id], scans: [Id], owner: Id, is_saved: Bool) -> Set<Id> {
  frame = @flow.calls.frame(scans[0])
  is_one_frame = scans.all(scan => @flow.calls.frame(scan) == frame)
  beside = Set.of(nodes.filter(node => is_one_frame and @flow.calls.frame(node) == frame))
  if @flow.attribute(owner) is not none {
    return @find_late(nodes.filter(node => is_saved or beside.has(node)), scans, owner)
  }

  variable = @flow.names().variable(owner) else panic("an owner is a variable or an attribute")
  is_at_home = variable.bindings.first().map(binding => @flow.calls.frame(binding)) == frame
  is_traced = is_saved and variable.scope.kind == :module_file
  apart = nodes.filter(node => is_traced and not (is_at_home and beside.has(node)))
  @find_late(apart, scans, owner)
    .union(beside.filter(node => is_at_home and @comes_after(node, scans, variable)))
}

// Whether a statement after an append can name the list again, and is sure to get the same one.
fn Survey.can_be_mirrored(self, list: Id) -> Bool {
  call = list.parent.parent
  call.parent.kind == :expression_statement
    and @flow.is_plain_name(list)
    and (list.kind == :name or @is_name_steady(list, @tree().whole(call.children[1])))
}

// For each function that has been examined, whether it only returns lists that nothing else holds.
type Freshness = Map<Id, Bool>

// Returns what's assigned to a variable or an attribute, if each is a new list that nothing else
// holds, and if an index could be set wherever it is.
fn Survey.fresh_values(self, owner: Id, edit known: Freshness) -> List<Id>? {
  bindings = @flow.bindings_of(owner)
  values = bindings.filter_map(binding => {
    value = try @only_given_to(binding)
    if @is_fresh(value, edit known) { value } else { none }
  })

  has_room = match @flow.attribute(owner) {
    some(attribute) => attribute.exposed_by is none
      and bindings.all(binding => @flow.is_plain_name(binding))
      and values.all(
        value => not @flow.is_list_factory(value) or @flow.names().is_builtin_at(value, "dict")
      )
      and attribute.classes.all(class => @flow.calls.classes.can_take_attribute(class))
    none => @is_private(owner)
  }

  if has_room and values.size == bindings.size { values } else { none }
}

// Returns the value of an assignment that has no other target, or the factory of a field that's
// never passed one.
fn Survey.only_given_to(self, target: Id) -> Id? {
  if @flow.calls.classes.field(target) is some(field) {
    is_passed = @flow.is_source(target) or not @flow.calls_setting(target).is_empty()
    return if is_passed { none } else { field.factory }
  }

  statement = target.parent
  is_only = statement.kind is :assign | :annotated_assign
    and @tree().children_as(statement, :target).size == 1
  if is_only { @tree().find_child(statement, :value) } else { none }
}

// Whether a variable is only named in its own script, and only assigned in its own scope.
fn Survey.is_private(self, name: Id) -> Bool {
  variable = @flow.names().variable(name) else return false
  variable.exposed_by is none
    and variable.mentions.all(each => each.kind == :name and each.file == variable.scope.file)
    and variable.bindings.all(binding => @tree().holds(@flow.calls.frame(binding), variable.scope))
}

fn Survey.is_fresh(self, value: Id, edit known: Freshness) -> Bool {
  if @flow.makes_list(value) { return true }
  if @may_reach_mock(value) { return false }

  @flow.calls.is_sure_to_run(value) and @flow.calls.callees(value).all(definition => {
    if not known.has(definition) {
      known[definition] = false  // That's the answer for a recursive call.
      returns_fresh = @returns_fresh(definition, edit known)
      known[definition] = returns_fresh
    }

    known[definition]
  })
}

fn Survey.returns_fresh(self, definition: Id, edit known: Freshness) -> Bool {
  function = @flow.calls.function(definition)
  last_statement = @tree().children_as(definition, :body).last() else panic("a def has a body")
  if last_statement.kind != :return_statement { return false }

  function.returns.all(statement => {
    [returned] = statement.children else return false
    @is_fresh(returned, edit known) or @is_let_go(returned, edit known)
  })
}

// Whether a returned name is a local variable whose list has gone nowhere else.
fn Survey.is_let_go(self, name: Id, edit known: Freshness) -> Bool {
  variable = @flow.names().variable(name) else return false
  frame = @flow.calls.frame(name)
  variable.scope == frame
    and @fresh_values(name, edit known) is not none
    and variable.mentions.all(mention => {
      is_handed_on = @classify(mention) is some(:pass_on | :escape)
      @flow.calls.frame(mention) == frame
        and (not is_handed_on or mention.parent.kind == :return_statement)
    })
}

// Whether none of the scans can run after this use, until the variable has been given a new list.
// They're all in the variable's own frame.
fn Survey.comes_after(self, node: Id, scans: [Id], variable: Variable) -> Bool {
  outer = if node.parent.kind == :tuple { node.parent.parent } else { node.parent }
  if outer.kind == :return_statement { return true }
  if scans.any(scan => scan > node.statement) { return false }

  var inner = node
  while @flow.calls.loop_around(inner) is some(around) {
    if scans.first_where(scan => @tree().holds(around, scan)) is some(first_scan) {
      starts_afresh = variable.bindings.any(binding => {
        statement = binding.statement
        statement.parent == around and statement.role == :body and statement.last < first_scan
      })

      if not starts_afresh { return false }
    }

    inner = around
  }

  true
}
