// Gathers everything that's done to each list.
part classify, changes, formulas, guards, hashing, lookups, ownership

import graph
import ./flow { Flow }
import ./names { Variable, VariableId }
import ./operations { Operation }
import ./syntax { Id, Tree }

pub data Use {
  node: Id,  // the expression whose value is the list, or else the annotation or the exposure
  operation: Operation,
  depth: Int,               // the loops around it
  is_slow: Bool = false,    // whether it's a scan that can run many times on the same list
  is_upkeep: Bool = false,  // whether an index beside the list would be made or updated here
  lookup: Lookup? = none,   // for :look_up
  obstacle: Id? = none,     // for :search, what stops it from using an index
}

pub data Surveyed {
  name: Text,
  home: Id,  // where it's first created
  uses: List<Use>,
  unhashable: Id?,  // a sign that its items can't be hashed
}

// Returns the keys that it's looked up by.
pub fn Surveyed.keys(self) -> List<Key> { Set.of(@uses.filter_map(use => use.lookup?.key)).keys() }

type Survey {
  flow: read Flow,
  field_changes: FieldChanges = FieldChanges {},
  unhashables: Map<Subject, Id> = Map(),
}

fn Survey.tree(self) -> read Tree { @flow.tree() }

// Returns the lists that have a name, in the order that they appear.
pub fn find_lists(flow: Flow) -> List<Surveyed> {
  var survey = Survey { flow }
  survey.field_changes = survey.find_field_changes()
  survey.unhashables = survey.find_unhashables()

  var lists = List<Surveyed>()
  for id: Id, _ in flow.tree().nodes {
    if flow.group(id) == id and survey.examine(flow.members(id)) is some(list) { lists.push(list) }
  }

  lists
}

fn Survey.examine(self, members: [Id]) -> Surveyed? {
  if members.size == 1 { return none }

  var uses = @gather(members)
  creation = uses.first_where(use => use.operation.is_creation())?.node
  is_list = creation is not none or uses.any(use => use.operation is :append | :pop_first)
  if not is_list { return none }

  changes = @find_changes(members, uses)
  guards = uses.filter(use => use.operation == :contains).flat_map(use => @guards_of(use.node))
  sources = uses.filter(use => use.operation.is_source())
  for edit use in uses {
    use.operation = @refine(use, changes, guards)
    if use.operation is :iterate | :iterate_live { @refine_search(edit use, changes) }
    use.is_slow = use.operation.is_scan and @is_repeated(use, sources)
  }

  // A value from elsewhere is only worth a mention if it's being scanned.
  if creation is none and not uses.any(use => use.is_slow) { return none }

  if @find_upkeep(uses) is some(upkeep) {
    for edit use in uses { use.is_upkeep = upkeep.has(use.node) }
  }

  home = creation else sources.first()?.node else members[0]
  named = members.filter(id => id.kind is :name | :attribute | :parameter)
  name = try (named.first_where(id => id.statement == home.statement) else named.first())
  unhashable = @find_unhashable(@items_of(members[0]))
  Surveyed { name: name.text, home, uses, unhashable }
}

fn Survey.use(self, node: Id, operation: Operation) -> Use {
  Use { node, operation, depth: @flow.calls.depth(node) }
}

fn Survey.gather(self, members: [Id]) -> List<Use> {
  var uses = List<Use>()
  for node in members {
    if @flow.is_source(node) and node.kind != :none_constant {
      uses.push(@use(node, @classify_source(node)))
    }

    if @annotation_of(node) is some(annotation) { uses.push(@use(annotation, :annotate)) }
    if @classify(node) is some(operation) { uses.push(@use(node, operation)) }
  }

  if members.filter_map(node => @flow.exposure(node)).first() is some(cause) {
    uses.push(@use(cause, :exposed))
  }

  uses
}

// Sharpens an operation by what's known once all of the list's changes have been found.
fn Survey.refine(self, use: Use, changes: Changes, guards: [Guard]) -> Operation {
  match use.operation {
    :iterate if @may_change_while_read(use.node, changes) => :iterate_live
    :append if @is_guarded(use.node, false, guards, changes) => :append_new
    :remove if @is_guarded(use.node, true, guards, changes) => :remove_present
    else => use.operation
  }
}

fn Survey.refine_search(self, edit use: Use, changes: Changes) {
  search = @find_search(use.node) else return
  use.lookup = @lookup_for(use.node, search, changes) catch Obstacle { node } {
    use.operation = if use.operation == :iterate { :search } else { :search_live }
    use.obstacle = node
    return
  }

  use.operation = :look_up
}

// A scan that runs once for each list costs no more than making the list did.
fn Survey.is_repeated(self, scan: Use, sources: [Use]) -> Bool {
  bindings = @flow.names().variable(scan.node)?.bindings else []
  if @flow.calls.loop_around(scan.node) is some(around) {
    if bindings.any(binding => @is_made_anew(binding, around)) { return false }
    if not bindings.is_empty() and not bindings.any(id => @tree().holds(around, id)) { return true }
  }

  // Unseen code may call a method or a callback any number of times.
  frame = @flow.calls.frame(scan.node)
  outlives_frame =
    scan.node.kind == :attribute or bindings.any(binding => @flow.calls.frame(binding) != frame)
  (outlives_frame and @flow.calls.runs_unseen(frame))
    or sources.any(source => source.depth < scan.depth)
}

// Whether a loop makes the list afresh each time around, or remakes it from its old items.
fn Survey.is_made_anew(self, binding: Id, around: Id) -> Bool {
  statement = binding.parent
  if statement.kind != :assign or @flow.calls.loop_around(binding) != around { return false }

  value = @tree().child(statement, :value)
  if not @flow.makes_list(value) { return false }

  statement.parent == around
    or @flow.members(binding).any(member => member != value and @tree().holds(value, member))
}
