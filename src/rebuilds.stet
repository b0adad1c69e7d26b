// Works out whether an index of a list could be rebuilt as often as it's used. It could if the list
// can be sorted, reversed or remade from its own items between two scans in their innermost loop.
part of survey

// A loop, and the scans of one group of lists for which it's the innermost.
data Watch {
  group: Id,
  around: Id,  // the loop, or a lambda or a function that stands for one
  scans: Set<Id> = Set(),  // those scans, and the calls that lead to them through no other loop
  is_interleaved: Bool = false,  // whether it only takes turns with the scans
}

// Returns the first place in the source at which an index of the list could be rebuilt or emptied.
fn Lineage.find_index_spoiler(edit self, list: Id, uses: [Use]) -> Id? {
  spoilers = [@find_rebuild(list, uses), @survey.find_emptying(uses)].filter_map(node => node)
  @survey.tree().first_in_source(spoilers)
}

// Returns the first place in the source at which an index of the list could be rebuilt like that.
// If that's too tangled to trace, any place that makes, sorts or clears it many times will do.
fn Lineage.find_rebuild(edit self, list: Id, uses: [Use]) -> Id? {
  survey = @survey
  scans = uses.filter(use => use.operation.can_use_index())
  suspects = uses
    .filter(use => use.operation.is_creation() or use.operation is :reorder | :clear)
    .map(use => use.node)
    .filter(node => survey.flow.calls.may_repeat(node))

  slow_scans = scans.filter(use => use.is_slow).map(use => use.node)
  if suspects.is_empty() or slow_scans.is_empty() { return none }

  group = survey.flow.group(list)
  scanned = scans.map(use => use.node)
  @learn_sites(group, scanned)

  // A tangled list leaves half of the spare steps for the others.
  @steps_left = own_steps + steps_per_member * survey.flow.members(group).size + @spare_steps / 2
  kept_back = @spare_steps - @spare_steps / 2
  rebuilds = @find_rebuilds(group, scanned, slow_scans, suspects) catch TooTangled { suspects }
  @spare_steps = min(@spare_steps, kept_back + @steps_left)
  survey.tree().first_in_source(rebuilds)
}

fn Lineage.find_rebuilds(
  edit self,
  group: Id,
  scanned: [Id],
  slow_scans: [Id],
  suspects: [Id],
) -> List<Id> {
  survey = @survey
  by_runner = survey.climb_to_loops(scanned)
  is_scanned = Set.of(scanned)
  var rebuilds = List<Id>()
  for around in survey.loops_among(by_runner.keys()) {
    leading = graph.reachable(by_runner[around], node => {
      survey.flow.calls.callees(node).flat_map(callee => copy (by_runner.get(callee) else []))
    })

    rebuilds += @rebuilds_in(Watch { group, around, scans: leading }, is_scanned)
  }

  for around in Set.of(survey.interleaved_loops(slow_scans, suspects)) {
    rebuilds += @rebuilds_in(Watch { group, around, is_interleaved: true }, is_scanned)
  }

  rebuilds
}

fn Survey.start_of_turn(self, around: Id) -> Point {
  match around.kind {
    :function | :lambda => :entry(around)
    :while_loop => :start(@tree().child(around, :test))
    else => :start(@tree().child(around, :target))
  }
}

// Returns the innermost loop around a node, or else the module, function or lambda that it's in.
fn Survey.runner_of(self, node: Id) -> Id {
  frame = @flow.calls.running_frame(node)
  around = @flow.calls.loop_around(node) else return frame
  if @tree().holds(frame, around) { around } else { frame }
}

// Groups some uses of a list by their runners. If one is a function, its calls are added in turn.
fn Survey.climb_to_loops(self, nodes: [Id]) -> Map<Id, List<Id>> {
  calls = @flow.calls
  leading = Set.of(@find_occasions(@flow.members(nodes[0]), nodes).sites)
  var by_runner = Map<Id, List<Id>>(), pending = nodes.map(node => (@runner_of(node), node))
  while pending.pop() is some((runner, node)) {
    if not by_runner.has(runner) and calls.functions.get(runner) is some(function) {
      is_recursive = calls.is_recursive_function(runner)
      for call in function.callers {
        if calls.is_recursive_call(call) {
          pending.push((calls.running_frame(call), call))
        } else if not is_recursive and leading.has(call) {
          pending.push((@runner_of(call), call))
        }
      }
    }

    by_runner.get_or_insert(runner, []).push(node)
  }

  by_runner
}

// Recursion counts as a loop, and so does unseen code that may call a function or a lambda.
fn Survey.loops_among(self, runners: [Id]) -> List<Id> {
  runners.filter(runner => match runner.kind {
    :module_file => false
    :function => @flow.calls.is_recursive_function(runner) or @flow.calls.function(runner).is_open
    else => true
  })
}
