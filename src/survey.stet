// Gathers everything that's done to each list.
part classify
part emptying
part formulas
part guards
part handouts
part hashing
part indirect
part ingredients
part interleaving
part lineage
part lookups
part occasions
part ownership
part rebuilds
part saving
part unhashables
part waste

import graph
import ./calls { Focus, Point }
import ./equality { trace_own_equality }
import ./flow { Flow, Holder }
import ./lifetimes { find_repeated }
import ./names { Variable, VariableId }
import ./operations { Operation }
import ./syntax { Id, Stretch, Tree, is_in_sorted }

pub data Use {
  node: Id,  // the expression whose value is the list, or else the annotation or the exposure
  operation: Operation,
  depth: Int,             // the loops around it
  is_slow: Bool = false,  // whether it's a scan that can run many times on the same list
  standing: Standing = :outside,
  lookup: Lookup? = none,  // for :look_up
  obstacle: Id? = none,    // for :search, what stops it from using an index
}

pub data Surveyed {
  name: Text,
  first: Id,  // where it first appears, under any name
  home: Id,   // where it's first created, in a script that isn't excluded
  uses: List<Use>,
  indirect_scans: List<Use>,  // the slow scans of its sums and copies, or of what may be it
  hash_obstacle: Id?,         // a sign that its items are unhashable, or have their own equality
  index_spoiler: Id?,         // where it's sorted, remade or emptied too often for an index to pay
  // whether a loop can give its variable one new list after another, and not scan them
  is_replaced_unscanned: Bool,
}

// Returns the keys that it's looked up by.
pub fn Surveyed.keys(self) -> List<Key> { Set.of(@uses.filter_map(use => use.lookup?.key)).keys() }

// A list that keeps its type can only have an index beside it, and that takes an owner.
fn may_have_index(uses: [Use]) -> Bool {
  has_one_owner(uses) or not uses.any(use => use.operation.is_unseen() or use.operation == :foreign)
}

type Survey {
  flow: read Flow,
  field_changes: FieldChanges = FieldChanges {},
  unhashables: Map<Subject, Id> = Map(),
  own_equality: SideTable<Id, Id?>,  // for each group
  growths: Map<Subject, Id> = Map(),
  handouts: Map<Route, Occasions> = Map(),
}

fn Survey.tree(self) -> read Tree { @flow.tree() }

fn Survey.new(flow: Flow) -> Survey {
  var survey = Survey { flow, own_equality: trace_own_equality(flow) }
  survey.field_changes = survey.find_field_changes()
  survey.unhashables = survey.find_unhashables()
  survey.growths = survey.find_growths()
  survey.handouts = survey.find_handouts()
  survey
}

// Returns the lists that have a name and a home, in the order that they appear.
pub fn find_lists(flow: Flow) -> List<Surveyed> {
  survey = Survey(flow)
  var uses_by_group = Map<Id, List<Use>>(), scans = Set<Id>()
  for id: Id, _ in flow.tree().nodes {
    if flow.group(id) == id and survey.examine(flow.members(id)) is some(uses) {
      scans.extend(uses.filter(use => use.operation.is_scan).map(use => use.node))
      uses_by_group[id] = uses
    }
  }

  indirect = survey.find_indirect_scans(Set.of(uses_by_group.keys()))
  for _, found in indirect { scans.extend(found.map(scan => scan.subject)) }

  // A scan that runs once for each list costs no more than making the list did.
  repeated = find_repeated(flow, scans)
  var lineage = Lineage { survey }
  uses_by_group.filter_map((group, uses) => {
    indirect_scans = survey.slow_among(indirect.get(group) else [], repeated)
    survey.sum_up(flow.members(group), mark_slow(uses, repeated), indirect_scans, edit lineage)
  })
}

// Returns the uses of a group, if it's a list.
fn Survey.examine(self, members: [Id]) -> List<Use>? {
  if members.size == 1 { return none }

  var uses = @gather(members)
  is_list = uses.any(use => use.operation.is_creation() or use.operation is :append | :pop_first)
  if not is_list { return none }

  changed = uses.filter(use => use.operation.changes()).map(use => use.node)
  changes = @find_occasions(members, changed)
  guards = uses.filter(use => use.operation == :contains).flat_map(use => @guards_of(use.node))
  for edit use in uses {
    use.operation = @refine(use, changes, guards)
    if use.operation is :iterate | :iterate_live { @refine_search(edit use, changes) }
  }

  uses
}

fn mark_slow(uses: [Use], repeated: Set<Id>) -> List<Use> {
  uses.map(use => Use { ..use, is_slow: use.operation.is_scan and repeated.has(use.node) })
}

fn Survey.sum_up(
  self,
  members: [Id],
  uses: [Use],
  take indirect_scans: List<Use>,
  edit lineage: Lineage,
) -> Surveyed? {
  home = try @find_home(members, uses + indirect_scans)
  name = try @find_name(members, home)
  ownership = @find_ownership(members, uses) else Ownership { uses: copy uses }
  index_spoiler: Id? = if may_have_index(ownership.uses) {
    lineage.find_index_spoiler(members[0], uses)
  } else {
    none
  }

  Surveyed {
    name,
    first: members[0],
    home,
    uses: ownership.uses,
    indirect_scans,
    hash_obstacle: @hash_obstacle_for_items(members[0], uses),
    index_spoiler,
    is_replaced_unscanned: ownership.is_replaced_unscanned,
  }
}

// A list goes by the name that it's given at its home, or else by an attribute's, or else by any.
fn Survey.find_name(self, members: [Id], home: Id) -> Text? {
  named = members.filter(id => id.kind is :name | :attribute | :parameter)
  name = try (named.first_where(id => id.statement == home.statement)
    else named.first_where(id => @flow.attribute(id) is not none)
    else named.first())
  name.text
}

// Returns where a list is first created, or else where it comes in. Excluded scripts don't count.
fn Survey.find_home(self, members: [Id], uses: [Use]) -> Id? {
  excluded = @tree().excluded
  sources = uses.filter(use => use.operation.is_source())
  own = sources.filter(use => not excluded.has(use.node.file))
  if own.first_where(use => use.operation.is_creation()) is some(use) { return use.node }

  // A value from elsewhere is only worth a mention if it's being scanned.
  if not uses.any(use => use.is_slow) { return none }
  if sources.is_empty() {
    return try members.first_where(id => not excluded.has(id.file))
  }

  // If an excluded script creates the list, a parameter only receives it.
  is_created = sources.any(use => use.operation.is_creation())
  own.first_where(use => not is_created or use.node.kind != :parameter)?.node
}

fn Survey.use(self, node: Id, operation: Operation) -> Use {
  Use { node, operation, depth: @flow.calls.depth(node) }
}

fn Survey.gather(self, members: [Id]) -> List<Use> {
  var uses = List<Use>()
  for node in members {
    if @flow.is_source(node) and node.kind != :none_constant {
      uses.push(@use(node, @classify_source(node)))
    }

    if @annotation_of(node) is some(annotation) { uses.push(@use(annotation, :annotate)) }
    if @classify(node) is some(operation) { uses.push(@use(node, operation)) }
  }

  observers = Set.of(
    members.flat_map(node => copy (@flow.calls.objects.attributes.get(node)?.observers else []))
  )
  if not observers.is_empty() {
    uses += observers.map(node => @use(node, :as_list))
    uses.sort_by(use => use.node)
  }

  // That an object is out of sight comes first, since that's why its methods' results escape.
  causes = members.filter_map(node => @flow.attribute(node)?.exposed_by)
  if (@find_spelling(members) else @tree().first_in_source(causes)) is some(cause) {
    uses.insert(0, @use(cause, :exposed))
  } else if members.filter_map(node => @flow.exposure(node)).first() is some(cause) {
    uses.push(@use(cause, :exposed))
  }

  uses
}

// Returns text that gives unseen code the name of one of a list's variables.
fn Survey.find_spelling(self, members: [Id]) -> Id? {
  @tree().first_in_source(members.filter_map(node => @flow.names().variable(node)?.spelled_at))
}

// Sharpens an operation by what's known once all of the list's changes have been found.
fn Survey.refine(self, use: Use, changes: Occasions, guards: [Guard]) -> Operation {
  match use.operation {
    :iterate if @may_change_while_read(use.node, changes) => :iterate_live
    :append if @is_guarded(use.node, false, guards, changes) => :append_new
    :remove if @is_guarded(use.node, true, guards, changes) => :remove_present
    else => use.operation
  }
}

fn Survey.refine_search(self, edit use: Use, changes: Occasions) {
  search = @find_search(use.node) else return
  use.lookup = @lookup_for(use.node, search, changes) catch Obstacle { node } {
    use.operation = if use.operation == :iterate { :search } else { :search_live }
    use.obstacle = node
    return
  }

  use.operation = :look_up
}
