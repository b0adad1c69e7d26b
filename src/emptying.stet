// Works out whether a list is emptied at every turn of the innermost loop of each of its slow
// scans. An index of it would then be filled again for each turn.
//
// A rebuild counts if it may happen, but this has to be sure to. So the lists of one group are told
// apart by their holders.
part of survey

// Code that's sure to empty a list once it has started, and the line that does it.
data Emptying { site: Id, cause: Id }

// For each module, function or lambda, what empties each holder's list there.
type Emptyings = Map<Id, Map<Holder, List<Emptying>>>

// One turn of a loop, or one run of a function or a lambda. In a recursion, `scan` tells a turn
// from a base case, which returns without scanning.
data Turn { around: Id, scan: Id? = none }

// Returns the first place in the source at which the list is emptied like that.
fn Survey.find_emptying(self, uses: [Use]) -> Id? {
  clears = uses.filter(use => use.operation == :clear or @is_drained(use.node))
  scans = uses.filter(use => use.is_slow)
  if clears.is_empty() or scans.is_empty() { return none }

  emptyings = @find_emptyings(clears.map(use => use.node))
  var causes = List<Id>()
  for (turn, holder) in @turns_around(scans.map(use => use.node)) {
    is_frame = turn.around.kind is :function | :lambda
    frame = if is_frame { turn.around } else { @flow.calls.running_frame(turn.around) }
    in_frame = try emptyings.get(frame)
    causes.push(try @cause_in(turn, try in_frame.get(holder)))
  }

  @tree().first_in_source(causes)
}

// Whether a list is the test of a loop such as `while todo:`, which only ends once it's empty.
fn Survey.is_drained(self, node: Id) -> Bool {
  node.role == :test
    and node.parent.kind == :while_loop
    and not @tree().whole(node.parent).any(id => id.kind is :break_statement | :return_statement)
}

// Returns the innermost loops of these scans, and which holder's list each of them scans.
fn Survey.turns_around(self, scans: [Id]) -> Set<(Turn, Holder)> {
  leading = graph.reachable(scans.map(scan => (scan, @original_holder(scan))), ((node, holder)) => {
    runner = @runner_of(node)
    function = @flow.calls.functions.get(runner) else return []
    if @flow.calls.is_recursive_function(runner) { return [] }

    function.callers.map(call => (call, @holder_at(call, holder)))
  })

  Set.of(leading.filter_map(((node, holder)) => {
    [around] = @loops_among([@runner_of(node)]) else return none
    if @is_made_afresh(holder, around, node) { return none }

    (
      Turn { around, scan: if @flow.calls.is_recursive_function(around) { node } else { none } },
      holder,
    )
  }))
}

// A helper's scan isn't slow on a list that's made for one call of it, or earlier in the same turn.
fn Survey.is_made_afresh(self, holder: Holder, around: Id, call: Id) -> Bool {
  binding = @only_binding(holder.root) else return @is_new(holder.root)
  binding.statement.parent == around
    and binding.statement.last < call
    and @flow.givers_of(binding) is [value]
    and @is_new(value)
}

fn Survey.is_new(self, value: Id) -> Bool {
  @flow.makes_list(value) or @flow.calls.is_construction(value)
}

// Adds the calls that are sure to lead to these clears and drains.
fn Survey.find_emptyings(self, clears: [Id]) -> Emptyings {
  calls = @flow.calls
  var emptyings: Emptyings = Map()
  for node in clears {
    edit in_frame = emptyings.get_or_insert(calls.running_frame(node), Map())
    in_frame.get_or_insert(@original_holder(node), [])
      .push(Emptying { site: @site_of(node), cause: node })
  }

  // A helper comes before those that call it. A call counts once all that it may reach have.
  var emptiers = Map<(Id, Holder), Set<Id>>()
  sites = @find_occasions(@flow.members(clears[0]), clears).sites
  helpers = Set.of(sites.map(site => calls.running_frame(site))).filter(id => id.kind == :function)
  for helper in helpers.keys().sorted_by(id => -calls.function(id).component) {
    function = calls.function(helper)
    for holder, inside in copy (emptyings.get(helper) else continue) {
      cause = @cause_in(Turn { around: helper }, inside) else continue
      for call in function.callers {
        if calls.is_recursive_call(call) or (function.is_lazy and call.parent.kind != :suspend) {
          continue
        }

        outer = @holder_at(call, holder)
        edit done = emptiers.get_or_insert((call, outer), Set())
        done.add(helper)
        if done.size < calls.callees(call).size or not calls.is_followed(call) { continue }

        edit in_frame = emptyings.get_or_insert(calls.running_frame(call), Map())
        in_frame.get_or_insert(outer, []).push(Emptying { site: call, cause })
      }
    }
  }

  emptyings
}

// No exception can skip a `clear` that's the first statement in a `try` or a `with`.
fn Survey.site_of(self, clear: Id) -> Id {
  if clear.role == :test { return clear.parent }

  call = clear.parent.parent
  if call.parent.kind != :expression_statement { return call }

  var site = call.parent
  while site.parent.kind is :try_statement | :with_statement
      and @tree().find_child(site.parent, :body) == site {
    site = site.parent
  }

  site
}

// Returns what empties a list in a turn, if every way through the turn does.
fn Survey.cause_in(self, turn: Turn, in_frame: [Emptying]) -> Id? {
  inside = in_frame
    .filter(each => each.site != turn.around and @tree().holds(turn.around, each.site))
    .sorted_by(each => (each.cause.file, each.cause.start))
  if not @may_skip(turn, []) or @may_skip(turn, inside.map(each => each.site).sorted()) {
    return none
  }

  (inside.first_where(each => not @may_skip(turn, [each.site])) else inside[0]).cause
}

// Whether a turn can end with none of these sorted sites having run. One that leaves its loop
// doesn't count.
fn Survey.may_skip(self, turn: Turn, sites: [Id]) -> Bool {
  calls = @flow.calls
  around = turn.around
  focus = Focus { sites, extra: turn.scan }
  start = @start_of_turn(around)
  ends: List<Point> = match around.kind {
    :function => calls.exits(around, focus)
    :lambda => [:end(@tree().child(around, :body))]
    :clause => around.children
      .filter(child => child.role == :test or child.last == around.last)
      .map(child => Point.end(child))
    else => calls.turn_ends(around, focus)
  }

  before_end = @points_before(ends, start, focus)
  scan = turn.scan else return before_end.has(start)
  var next_turns = List<Point>()
  for at in Int(around)..=Int(around.last) {
    if calls.is_recursive_call(Id(at)) { next_turns.push(:ready(Id(at))) }
  }

  if before_end.has(:start(scan)) { next_turns.push(:start(scan)) }
  @points_before(next_turns, start, focus).has(start)
}

// Returns the points since `start` that can lead to one of `ends`, and start no site on the way.
fn Survey.points_before(self, ends: [Point], start: Point, focus: Focus) -> Set<Point> {
  graph.reachable(ends, point => {
    if point == start { return [] }

    @flow.calls.before(point, focus).filter(earlier => {
      not (earlier is :start(node) and is_in_sorted(node, focus.sites))
    })
  })
}

// After `ys = xs`, both names have one holder, provided that neither is assigned again. A value
// with no name is its own.
fn Survey.original_holder(self, node: Id) -> Holder {
  start = @flow.holder_of(node, through_imports: true) else Holder { root: node }
  holders = graph.reachable([start], holder => {
    [giver] = @flow.givers_of(@only_binding(holder.root) else return []) else return []
    is_alias = giver.parent.kind is :assign | :annotated_assign and @only_binding(giver) is not none
    if is_alias
        and @flow.holder_of(giver, through_imports: true)?.then(holder.trail) is some(original) {
      [original]
    } else {
      []
    }
  })

  holders.key_at(holders.size - 1)
}

// Returns the holder that a call hands to a helper's, if that starts at one of its parameters.
fn Survey.holder_at(self, call: Id, holder: Holder) -> Holder {
  calls = @flow.calls
  root = holder.root
  if not calls.sets_parameter(call, root) or @only_binding(root) is none { return holder }

  is_made = calls.makes_object_for(call, root)
  argument = if is_made { call } else { calls.argument_for(call, root) else return holder }
  @original_holder(argument).then(holder.trail) else holder
}

// `+=` doesn't count, since it leaves the same list in the variable.
fn Survey.only_binding(self, name: Id) -> Id? {
  bindings = @flow.bindings_of(name).filter(id => id.parent.kind != :augmented_assign)
  [binding] = bindings else return none
  binding
}
