// Works out whether a use of an attribute or a global, such as saving it, comes after its last
// scan, when methods or helpers do the work. The use and the scans are each followed up through the
// calls that lead to them, and their order is checked in every function on the way.
part of survey

// A use or a call that leads to it, and the variable or the construction that the list's object
// belongs to there.
data Visit { site: Id, root: Id? }

type Order {
  owner: Id,
  scans: Occasions,
  scans_by_frame: Map<Id, List<Id>>,
  marks: List<Id>,  // the uses that are asked about, and the calls that lead to them
  // whether each scan is of an object that a variable was given new, so that an older one is safe
  is_confined: Bool,
  before_scans: Map<(Id, Id?), Set<Id>> = Map(),  // the marks that are, for each frame and root
}

// Returns those of an owner's uses that no scan of the same list can follow.
fn Survey.find_late(self, nodes: [Id], scans: [Id], owner: Id) -> Set<Id> {
  if nodes.is_empty() { return Set() }

  members = @flow.members(owner)
  leading = @find_occasions(members, scans)
  is_confined = @are_confined(scans)
  var order = Order {
    owner,
    scans: leading,
    scans_by_frame: leading.sites.group_by(site => @flow.calls.frame(site)),
    marks: @find_occasions(members, nodes).sites,
    is_confined,
  }

  var safe = Set<Visit>()
  Set.of(nodes.filter(node => {
    var passed = List<Visit>()
    too_soon = graph.first_reachable(
      [@first_visit(node)],
      visit => {
        passed.push(visit)
        not safe.has(visit) and @is_too_soon(edit order, visit)
      },
      visit => if safe.has(visit) { [] } else { @later_visits(visit, is_confined) },
    )

    if too_soon is none { safe.extend(passed) }
    too_soon is none
  }))
}

fn Survey.later_visits(self, visit: Visit, is_confined: Bool) -> List<Visit> {
  if is_confined and @is_at_home(visit) { return [] }

  // An object that's saved as it's made may go on to be scanned, unless it's dropped at once.
  @visits_above(visit).map(each => {
    is_kept = each.root == each.site and each.site.parent.kind != :expression_statement
    if is_kept { Visit { ..each, root: none } } else { each }
  })
}

// Whether a scan may follow a visit, other than by way of its function's callers.
fn Survey.is_too_soon(self, edit order: Order, visit: Visit) -> Bool {
  site = visit.site
  if not order.is_confined or not @is_at_home(visit) {
    return not @sees_all_after(order, site) or @may_scan_next(edit order, site, none)
  }

  // No variable has an object that's only made to be passed. The first test just saves time.
  visit.root?.kind != :call
    and @may_scan_next(edit order, site, none)
    and @may_scan_next(edit order, site, visit.root)
}

// Whether all that can run after a node's frame ends is at that frame's calls.
fn Survey.sees_all_after(self, order: Order, node: Id) -> Bool {
  frame = @flow.calls.frame(node)
  if frame.kind != :module_file { return not @flow.calls.runs_unseen(frame) }

  not order.scans.is_anytime
    and order.scans_by_frame.all((other, _) => other.kind != :module_file or other == frame)
}

// Whether a frame can go on from a site to a scan, with no new list in between, and no new object
// in the root.
fn Survey.may_scan_next(self, edit order: Order, site: Id, root: Id?) -> Bool {
  calls = @flow.calls
  frame = calls.frame(site)
  scans = order.scans_by_frame.get(frame) else return false

  // The parts of one statement don't all act in the order that they're read.
  beside = @tree().whole(site.statement).among(scans)
  if beside.any(scan => scan.statement == site.statement and not @tree().holds(site, scan)) {
    return true
  }

  if not order.before_scans.has((frame, root)) {
    is_one_place = @flow.attribute(order.owner) is none or @flow.is_single(order.owner)
    var renewals = Set.of(if is_one_place { @flow.bindings_of(order.owner) } else { [] })
    if root is some(name) { renewals.extend(@flow.bindings_of(name)) }

    sites = (renewals.keys() + scans).sorted()
    focus = Focus { sites, more_sites: order.marks }
    points = graph.reachable(scans.map(scan => Point.ready(scan)), point => {
      if point is :end(node) and renewals.has(node) { [] } else { calls.before(point, focus) }
    })

    order.before_scans[(frame, root)] = Set.of(order.marks.filter(mark => points.has(:end(mark))))
  }

  order.before_scans[(frame, root)].has(site)
}

fn Survey.are_confined(self, scans: [Id]) -> Bool {
  visits = graph.reachable(scans.map(scan => @first_visit(scan)), visit => {
    if visit.root is none or @is_at_home(visit) { [] } else { @visits_above(visit) }
  })

  visits.all(visit => {
    frame = @flow.calls.frame(visit.site)
    @is_at_home(visit)
      or (visit.root is not none and frame.kind == :function and not @flow.calls.runs_unseen(frame))
  })
}

// Whether a visit's object is new, or is in a variable of this frame that's only given new ones.
fn Survey.is_at_home(self, visit: Visit) -> Bool {
  root = visit.root else return false
  root.kind == :call
    or (@flow.names().variable(root)?.scope == @flow.calls.frame(visit.site)
      and @is_private(root)
      and @is_only_given_new_objects(root))
}

fn Survey.is_only_given_new_objects(self, name: Id) -> Bool {
  @flow.bindings_of(name)
    .all(binding => @only_given_to(binding) is some(value) and @flow.calls.is_construction(value))
}

fn Survey.first_visit(self, list: Id) -> Visit {
  is_own = list.kind == :attribute and @flow.attribute(list)?.is_in_class == false
  Visit { site: list, root: if is_own { @root_of(list.children[0]) } else { none } }
}

// An object belongs to another if it's in an attribute that's only given new ones.
fn Survey.root_of(self, value: Id) -> Id? {
  node = @flow.calls.object_in(value)
  if @flow.calls.is_construction(node) { return node }

  attribute = @flow.attribute(node) else return @flow.first_mention(node)
  is_owned = node.kind == :attribute
    and attribute.exposed_by is none
    and not attribute.is_in_class
    and @is_only_given_new_objects(node)
  if is_owned { @root_of(node.children[0]) } else { none }
}

fn Survey.visits_above(self, visit: Visit) -> List<Visit> {
  frame = @flow.calls.frame(visit.site)
  function = @flow.calls.functions.get(frame) else return []
  function.callers.map(call => Visit { site: call, root: @root_at(call, frame, visit.root) })
}

fn Survey.root_at(self, call: Id, definition: Id, inner: Id?) -> Id? {
  calls = @flow.calls
  root = try inner
  if (try @flow.names().variable(root)).scope != definition { return root }
  if root.kind != :parameter or @flow.bindings_of(root).size > 1 { return none }

  if calls.makes_object_for(call, root) {
    call
  } else {
    @root_of(try calls.argument_for(call, root))
  }
}
