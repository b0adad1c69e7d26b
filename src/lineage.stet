// Traces a scanned list back through one loop, to see what was done to it since an earlier scan.
//
// Unlike the trace in lifetimes.stet, this goes on from a new list to the ones whose items it was
// made from. Its steps form a graph, and a rebuild is a step on the way from one scan to another.
part of survey

// What's being traced: the very same list, the items in a value, or a value that may be one item.
type Want = same_list | items | one_item

// A variable or an attribute that may hold what's wanted at some point. Its `name` is its first
// mention. With none, the value is kept somewhere that the loop can't assign.
data Holding { group: Id, name: Id?, point: Point, want: Want }

type Step =
  | value(node: Id, want: Want)
  | held(Holding)
  | change(site: Id, group: Id)  // a change in place, or a call that may lead to one

data Walk {
  watch: Watch,
  is_confined: Bool,  // whether the walk ends at the start of the loop
  steps: Set<Step> = Set(),
  edges: List<(Int, Int)> = [],
  entered: Map<Id, Set<Id>> = Map(),  // the calls by which the walk has gone into each function
  // the holdings that have got back to each function's start
  entries: Map<Id, List<Holding>> = Map(),
}

type Lineage {
  survey: read Survey,
  bindings: Map<Id, List<Id>> = Map(),  // for each name, the sites that can assign it
  sites: Map<Id, List<Id>> = Map(),     // for each group, its changes in place and its scans
  steps_left: Int = 0,                  // for the list that's being traced
  spare_steps: Int = 3_000_000,         // for all those that need more than their own
}

// Most lists take a few hundred steps, and a million take about a second.
const own_steps = 10_000
const steps_per_member = 100

type TooTangled {}

fn Walk.number(edit self, step: Step) -> Int {
  @steps.add(step)
  @steps.position(step) else panic("it was just added")
}

fn Walk.link(edit self, from: Step, targets: [Step]) {
  at = @number(from)
  for target in targets { @edges.push((at, @number(target))) }
}

fn Step.is_of_same_list(self) -> Bool {
  self is :value(_, :same_list) | :held(Holding { want: :same_list, .. })
}

// Whether a step has got back to items that an earlier scan may have seen.
fn Lineage.is_at_scan(self, step: Step, watch: Watch) -> Bool {
  if step is :value(node, _) and @survey.flow.is_plain_name(node) {
    return @sites_after(node, watch.group).any(site => watch.scans.has(site))
  }

  :held(holding) = step else return false
  is_at_turn = holding.point == @survey.start_of_turn(watch.around)
  if holding.group != watch.group { return is_at_turn and @may_change_meanwhile(holding, watch) }

  if watch.is_interleaved {
    is_at_turn
  } else {
    holding.point is :end(node) and watch.scans.has(node)
  }
}

// Returns the places at which a list may be sorted, reversed or remade between two of a loop's
// scans.
fn Lineage.rebuilds_in(edit self, watch: Watch, scanned: Set<Id>) -> List<Id> {
  walk = @walk(watch, scanned)
  steps = walk.steps.keys()
  paths = graph.Graph.from_edges(steps.size, walk.edges) else panic("every step is numbered")
  is_between =
    paths.ancestors(steps.map(step => @is_at_scan(step, watch) and not step.is_of_same_list()))

  // Adding a list's own items to it only remakes it if it can have been emptied or made anew.
  is_renewed = steps.any(step => @renews(step, watch.group))
  var remakes = Set<Id>(), of_list = List<Int>()
  for at, step in steps {
    if not is_between[at] { continue }

    match step {
      :value(node, _) if @renews(step, watch.group) => remakes.add(node)
      :value(node, _) if @survey.flow.group(node) == watch.group => of_list.push(at)
      :change(site, group) if is_renewed and group == watch.group => {
        if not @survey.added_to(site).is_empty() { remakes.add(site) }
      }
      :held(holding) if holding.group == watch.group => of_list.push(at)
      else => {}
    }
  }

  // A sort counts if it's passed on the way, and sorts a list that has been scanned or remade.
  is_passed = paths.reached_along(of_list, (_, to) => steps[to] is :change(_, _))
  is_scanned = paths.ancestors(steps.map(step => {
    @is_at_scan(step, watch) or (step is :value(node, _) and remakes.has(node))
  }))

  var rebuilds = remakes.keys()
  for at, step in steps {
    :change(site, _) = step else continue
    if is_passed[at] and is_scanned[at] and @survey.classify(site) == :reorder {
      rebuilds.push(site)
    }
  }

  rebuilds
}

// Whether a step makes or empties one of a group's lists.
fn Lineage.renews(self, step: Step, group: Id) -> Bool {
  flow = @survey.flow
  match step {
    :value(node, _) => flow.group(node) == group and flow.makes_list(node)
    :change(site, _) => flow.group(site) == group and @survey.classify(site) == :clear
    :held(_) => false
  }
}

fn Lineage.walk(edit self, watch: Watch, scanned: Set<Id>) -> Walk {
  var walk = Walk { watch, is_confined: @survey.is_confined(watch.around) }
  for node in watch.scans {
    if scanned.has(node) { walk.steps.add(:value(node, :items)) }
    @enter(edit walk, node)
  }

  if watch.is_interleaved {
    point = @survey.start_of_turn(watch.around)
    for member in @survey.flow.members(watch.group) {
      name = @survey.flow.first_mention(member) else continue
      walk.steps.add(@held_in(watch.group, name, point, :items))
    }
  }

  var done = 0
  while done < walk.steps.size {
    if @steps_left == 0 { fail TooTangled {} }

    @steps_left -= 1
    step = copy walk.steps.key_at(done)
    next = match step {
      :value(node, :same_list) => @trace_value(edit walk, node, :same_list)
      :value(node, want) => @trace_value(edit walk, node, want)
        + @trace_special(node, watch.group)
        + @sites_after(node, watch.group).map(site => Step.change(site, watch.group))
      :held(holding) => @follow(edit walk, holding)
      :change(site, group) => @trace_change(edit walk, site, group)
    }

    walk.link(step, next)
    done += 1
  }

  walk
}

// Lets the walk come back out of a helper at this call, if it's a call of one.
fn Lineage.enter(self, edit walk: Walk, call: Id) {
  for definition in @survey.flow.calls.callees(call) {
    if not walk.entered.get_or_insert(definition, Set()).add(call) { continue }

    for holding in copy (walk.entries.get(definition) else []) {
      walk.link(:held(holding), @hand_back(holding, call))
    }
  }
}

fn Lineage.hand_back(self, holding: Holding, call: Id) -> List<Step> {
  calls = @survey.flow.calls
  at_call = Holding { ..holding, point: :ready(call) }
  name = holding.name else return @step_back(at_call)
  if not calls.sets_parameter(call, name) { return @step_back(at_call) }

  if calls.argument_for(call, name) is some(argument) { return [:value(argument, holding.want)] }

  // A default lasts from call to call.
  unpacked = if @survey.tree().unpacks_arguments(call) or name.role == :other {
    call.children
  } else {
    []
  }

  @step_back(Holding { ..at_call, name: none })
    + unpacked.map(each => Step.value(each, holding.want))
}

fn Lineage.trace_value(edit self, edit walk: Walk, node: Id, want: Want) -> List<Step> {
  flow = @survey.flow
  if node.access == :load and flow.first_mention(node) is some(first) {
    name: Id? = if flow.is_imported_name(node) { none } else { first }
    return [@held_in(flow.group(node), name, :start(node), want)]
  }

  @enter(edit walk, node)
  givers = (flow.calls.run_by(node) + [node]).flat_map(each => values(flow.givers_of(each), want))
  is_only_given = not givers.is_empty() and (node.kind != :call or not flow.is_source(node))
  if is_only_given or want == :same_list { return givers }

  givers + @survey.ingredients_of(node, want, walk.watch.group)
}

// An object's special methods may give the items of a list that it holds, as in `sorted(self)`.
fn Lineage.trace_special(edit self, node: Id, group: Id) -> List<Step> {
  flow = @survey.flow
  if not flow.calls.objects.hooks.has(node) or not flow.calls.callees(node).is_empty() { return [] }

  names = Set.of(flow.members(group).filter_map(member => flow.attribute(member)?.mentions[0]))
  names.keys().map(name => @held_in(group, name, :start(node), :items))
}

// A list that's passed or assigned can still be changed or scanned by the operands after it.
fn Lineage.sites_after(self, node: Id, group: Id) -> [Id] {
  outer = @survey.tree().call_given(node) else node.parent
  if @survey.flow.group(node) != group or outer.kind is not :tuple | :call { return [] }

  sites = @survey.tree().whole(outer).among(@sites[group])
  sites[sites.partition_point(site => site <= node.last)..]
}

fn Lineage.trace_change(self, edit walk: Walk, site: Id, group: Id) -> List<Step> {
  @enter(edit walk, site)
  var next = @survey.flow.calls.callees(site).flat_map(definition => {
    @survey.tree().whole(definition).among(@sites[group]).map(inner => Step.change(inner, group))
  })

  if @survey.classify(site) == :reorder { next.push(:value(site, :same_list)) }
  next + @survey.added_to(site)
}

fn Lineage.follow(self, edit walk: Walk, holding: Holding) -> List<Step> {
  match holding.point {
    :entry(frame) => @follow_out(edit walk, holding, frame)
    :start(node) if walk.is_confined and node == walk.watch.around => []
    :start(node) if walk.is_confined and @is_never_assigned(holding, node, walk.watch) => [
      :held(Holding { ..holding, name: none }),
    ]
    :start(_) => @step_back(holding)
    :end(node) => @follow_through(edit walk, holding, node)

    // Only an exception leads here from a helper that assigns the name, and it may be halfway.
    :ready(node) => {
      var next = @step_back(holding)
      for definition in @rebinding_helpers(holding, node) {
        @enter(edit walk, node)
        focus = @focus(holding)
        body = @survey.tree().whole(definition)
        for site in body.among(focus.sites) + body.among(focus.more_sites) {
          next += [
            :held(Holding { ..holding, point: :ready(site) }),
            :held(Holding { ..holding, point: :end(site) }),
          ]
        }
      }

      next
    }
  }
}

// Whether a loop is a real one, whose turns can't lead back to the function that it's in.
fn Survey.is_confined(self, around: Id) -> Bool {
  if around.kind is :function | :lambda { return false }

  not @flow.calls.is_recursive_function(@flow.calls.running_frame(around))
    or not @tree().whole(around).any(node => @flow.calls.is_recursive_call(node))
}

// The variables that a loop never assigns all have the same way back, so they share one holding.
fn Lineage.is_never_assigned(self, holding: Holding, node: Id, watch: Watch) -> Bool {
  name = holding.name else return false
  holding.group == watch.group
    and @survey.tree().holds(watch.around, node)
    and not @survey.tree().whole(watch.around).holds_any(@bindings[name])
}

// Follows a holding back from the start of a function or a lambda.
fn Lineage.follow_out(self, edit walk: Walk, holding: Holding, frame: Id) -> List<Step> {
  flow = @survey.flow
  is_own = holding.name is some(name) and flow.names().variable(name)?.scope == frame
  if is_own and holding.name?.kind != :parameter { return [] }

  walk.entries.get_or_insert(frame, []).push(holding)
  callers = walk.entered.get(frame)?.keys() else []
  var next = callers.flat_map(call => @hand_back(holding, call))

  // One run may follow another, with no call to be seen between them.
  is_rerun = flow.calls.runs_unseen(frame) or walk.watch.is_interleaved
  if frame == walk.watch.around and is_rerun and not is_own { next += @exits(holding, frame) }

  next
}

// Follows a holding back through what a node does once its children have run.
fn Lineage.follow_through(self, edit walk: Walk, holding: Holding, node: Id) -> List<Step> {
  flow = @survey.flow
  fields = values(@passed_to_field(node, holding.name), holding.want)
  helpers = @rebinding_helpers(holding, node)
  if not helpers.is_empty() {
    @enter(edit walk, node)
    exits = fields + helpers.flat_map(definition => @exits(holding, definition))
    return if flow.calls.is_sure_to_run(node) { exits } else { exits + @step_back(holding) }
  }

  is_assigned = node.access is :store | :delete
    and holding.name is some(name)
    and flow.first_mention(node) == name
  if is_assigned and (flow.is_source(node) or not flow.givers_of(node).is_empty()) {
    // In `a, b = f()`, the giver is inside f.
    if node.parent.kind == :tuple and flow.tree().find_child(node.statement, :value) is some(call) {
      @enter(edit walk, call)
    }

    // It may be another object's attribute that's assigned.
    is_sure = flow.attribute(node) is none or flow.is_single(node)
    return (if is_sure { [] } else { @step_back(holding) }) + [:value(node, holding.want)]
  }

  var next = @step_back(holding) + fields
  if holding.want != :same_list and is_in_sorted(node, @sites[holding.group]) {
    next.push(:change(node, holding.group))
  }

  next
}

// Returns the arguments that a call of a dataclass puts in the name.
fn Lineage.passed_to_field(self, call: Id, name: Id?) -> List<Id> {
  flow = @survey.flow
  if flow.attribute(name else return []) is none { return [] }

  @survey.tree().arguments_of(call).filter(argument => {
    flow.calls.parameters_for(argument).any(field => flow.first_mention(field) == name)
  })
}

// Returns the helpers that a call may reach, if it may assign the name before it returns.
fn Lineage.rebinding_helpers(self, holding: Holding, call: Id) -> List<Id> {
  helpers = @survey.flow.calls.run_by(call)
  if helpers.is_empty() { return [] }

  if is_in_sorted(call, @focus(holding).sites) { helpers } else { [] }
}

fn Lineage.exits(self, holding: Holding, frame: Id) -> List<Step> {
  survey = @survey
  points: List<Point> = if frame.kind == :lambda {
    [:end(survey.tree().child(frame, :body))]
  } else {
    survey.flow.calls.exits(frame, @focus(holding))
  }

  points.map(point => Step.held(Holding { ..holding, point }))
}

fn Lineage.step_back(self, holding: Holding) -> List<Step> {
  calls = @survey.flow.calls
  calls.before(holding.point, @focus(holding)).map(point => Step.held(Holding { ..holding, point }))
}

fn Lineage.focus(self, holding: Holding) -> Focus {
  name = holding.name else return Focus { sites: [], more_sites: @sites[holding.group] }
  Focus { sites: @bindings[name], more_sites: @sites[holding.group] }
}

// Starts to trace what a variable holds. With no `name`, it's one that keeps its value.
fn Lineage.held_in(edit self, group: Id, name: Id?, point: Point, want: Want) -> Step {
  if not @sites.has(group) { @learn_sites(group, []) }
  if name is some(first) and not @bindings.has(first) {
    @bindings[first] = @survey.flow.find_bindings(first).sites
  }

  :held(Holding { group, name, point, want })
}

fn Lineage.learn_sites(edit self, group: Id, scans: [Id]) {
  members = @survey.flow.members(group)
  changed = members.filter(member => {
    @survey.classify(member) is some(:reorder | :clear) or not @survey.added_to(member).is_empty()
  })

  @sites[group] = @survey.find_occasions(members, changed + scans).sites
}
