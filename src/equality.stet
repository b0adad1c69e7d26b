// Finds the values that may be, or hold, an object whose class defines its own equality or hash.
// Such an object may equal a value that hashes differently, so only a scan is sure to find it.
//
// Unlike objects.stet, this goes on through containers and unseen code. Each group of nodes gets
// the paths that lead from its value to such an object, and links carry those from group to group.
part equality_calls, equality_links

import ./flow { Flow }
import ./python { Kind }
import ./syntax { Id, Tree, is_comprehension }

// One step from a value to another that it holds or gives.
type Part =
  | item              // anything in a container
  | key               // of a dict
  | value             // of a dict
  | at(Text)          // what's under this key or position, as Python code
  | attribute(Text?)  // of this name, or of any
  | result            // of a call
  | argument(Text?)   // what it's called with, by this position or keyword
  | anything          // any number of items and results, in what unseen code has made

type Path = List<Part>

// The paths are numbered, since a large program has millions of links.
type PathId = u32

// A change to a value goes `back` to wherever that came from, and `on` from there to its other
// names.
type Way = on | change | back

// What's at `taken` in one group's value is at `put` in another's.
data Link { from: Id, to: Id, taken: PathId, put: PathId, way: Way }

// A path that a group has, and whether it comes of a change to the group's value.
data KnownPath { path: PathId, is_change: Bool }

// Objects hold and return each other without end. So a group only takes another path while it has
// fewer than this, halved for each of the path's parts.
const max_paths_in_group = 512

// A step tries one path on one link. These take a few seconds.
const max_steps = 10_000_000

type Tracer {
  flow: read Flow,
  paths: Set<Path> = Set(),
  links: List<Link> = [],
  dicts: Set<Id> = Set(),  // the groups in which a dict is made
  unfollowed: Set<Id> = Set(),  // the groups that an unfollowed import may give one of our globals
  known_paths: Map<Id, List<KnownPath>> = Map(),  // for each group
  pending: Deque<(Id, KnownPath, Id)> = Deque(),  // each group's new paths, with their signs
  signs: SideTable<Id, Id?>,
}

fn Tracer.tree(self) -> read Tree { @flow.tree() }

// For each group whose values may be or contain such an object, returns a node that gives one.
pub fn trace_own_equality(flow: Flow, steps: Int = max_steps) -> SideTable<Id, Id?> {
  var tracer = Tracer { flow, signs: SideTable.filled(flow.tree().nodes, none) }
  objects = flow.calls.objects
  for node in objects.with_own_equality { tracer.add(flow.group(node), [], false, node) }
  for node in objects.making_own_equality { tracer.add(flow.group(node), [:result], false, node) }
  if not tracer.pending.is_empty() {
    tracer.find_links()
    tracer.settle(steps)
    tracer.flood()
  }

  take tracer.signs
}

fn number(edit paths: Set<Path>, path: [Part]) -> PathId {
  if paths.position(path) is some(at) { return PathId(at) }

  paths.add(copy path)
  PathId(paths.size - 1)
}

fn Tracer.add(edit self, group: Id, path: [Part], is_change: Bool, sign: Id) {
  edit in_group = @known_paths.get_or_insert(group, [])
  if in_group.size >= max_paths_in_group >> path.size { return }

  known = KnownPath { path: number(edit @paths, path), is_change }
  if in_group.has(known) { return }

  in_group.push(known)
  if path.all(part => is_contained(part)) { @signs[group] = @signs[group] else sign }
  @pending.push_back((group, known, sign))
}

// Whether a value's equality may depend on this part of it.
fn is_contained(part: Part) -> Bool { part is not :attribute(_) | :result | :argument(_) }

fn Tracer.links_from(self, group: Id) -> [Link] {
  rest = @links[@links.partition_point(link => link.from < group)..]
  rest[..rest.partition_point(link => link.from == group)]
}

fn Tracer.settle(edit self, limit: Int) {
  @links.sort_by_int(link => Int(link.from))
  var steps = 0
  while steps < limit and @pending.pop_front() is some((group, known, sign)) {
    path = copy @paths.key_at(known.path)
    for link in copy @links_from(group) {
      steps += 1
      if link.way == :back and not known.is_change { continue }

      rest = rest_of(path, @paths.key_at(link.taken)) else continue

      // Putting something else in a container doesn't change what was there.
      if link.way == :back and rest is [] | [:anything] { continue }

      @add(link.to, @paths.key_at(link.put) + rest, link.way != :on, sign)
    }
  }
}

// If that was too tangled to settle, whatever the unfinished paths are linked to may be such an
// object.
fn Tracer.flood(edit self) {
  var is_flooded = SideTable<Id, Bool>.filled(@tree().nodes, false)
  var ahead = @pending.map(((group, _, sign)) => (group, sign))
  while ahead.pop() is some((group, sign)) {
    if replace(edit is_flooded[group], true) { continue }

    @signs[group] = @signs[group] else sign
    ahead += @links_from(group).map(link => (link.to, sign))
  }
}

// If a path may lead through these parts, returns the rest of it.
fn rest_of(path: [Part], taken: [Part]) -> Path? {
  match (path, taken) {
    (_, []) => copy path
    (_, [:anything]) => {
      if path.any(part => part is :argument(_)) { return none }

      copy path[path.find_where(part => part is :attribute(_)) else path.size..]
    }
    ([:anything, ..], [:attribute(_), ..]) => rest_of(path[1..], taken)
    ([:anything, ..], _) => rest_of(path, taken[1..])
    ([first, ..], [wanted, ..]) if may_be_same(first, wanted) => rest_of(path[1..], taken[1..])
    else => none
  }
}

fn may_be_same(a: Part, b: Part) -> Bool { a == b or covers(a, b) or covers(b, a) }

table covers(wide: Part, narrow: Part) -> Bool {
  :item            | :key or :value or :at(_) => true
  :value           | :at(_)                   => true
  :attribute(none) | :attribute(_)            => true
  :argument(none)  | :argument(_)             => true
  _                | _                        => false
}

// A value is taken from one node and put in the other, where it may later be changed.
fn Tracer.share(edit self, from: Id, taken: [Part], to: Id, put: [Part], way: Way = :on) {
  @give(from, taken, to, put, way)
  @give(to, put, from, taken, :back)
}

fn Tracer.give(edit self, from: Id, taken: [Part], to: Id, put: [Part], way: Way = :on) {
  if is_constant(from.kind) or is_constant(to.kind) { return }

  link = Link {
    from: @flow.group(from),
    to: @flow.group(to),
    taken: number(edit @paths, taken),
    put: number(edit @paths, put),
    way,
  }

  if link.from != link.to or link.taken != link.put { @links.push(link) }
}

fn is_constant(kind: Kind) -> Bool {
  kind is :string | :integer | :none_constant | :other_constant
}
