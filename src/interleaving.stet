// Finds the loops that can take turns with a scan without calling it, through a generator or a
// callback. The list is taken to be scanned at each of their turns.
part of survey

// `suspects` are the uses that might rebuild an index of the list.
fn Survey.interleaved_loops(self, slow_scans: [Id], suspects: [Id]) -> List<Id> {
  if not @flow.members(suspects[0]).any(member => @is_shared(member)) { return [] }

  innermost = @loops_among(@climb_to_loops(slow_scans).keys())
  scanning = graph.reachable(innermost, around => @loops_driving(around))
  changing = @all_loops_around(suspects)
  if scanning.any(around => @is_turned_unseen(around)) { return changing }

  // A callback or a generator may run at any time, but isn't taken to run inside itself.
  frames = scanning.map(around => @frame_of_turns(around))
  interrupting = changing.filter(around => {
    @frames_leading_to([@frame_of_turns(around)])
      .any(frame => @flow.calls.runs_unseen(frame) and @may_run_outside(frames, frame))
  })

  interrupting + scanning.keys().flat_map(around => @loops_driving(around))
}

fn Survey.all_loops_around(self, uses: [Id]) -> List<Id> {
  innermost = @find_occasions(@flow.members(uses[0]), uses).sites.map(site => @runner_of(site))
  runners = graph.reachable(innermost, runner => {
    if runner.kind == :function { [] } else { [@runner_of(runner)] }
  })

  @loops_among(runners.keys())
}

fn Survey.frame_of_turns(self, around: Id) -> Id {
  if around.kind is :function | :lambda { around } else { @flow.calls.frame(around) }
}

fn Survey.frames_leading_to(self, innermost: [Id], stop: Id? = none) -> Set<Id> {
  calls = @flow.calls
  graph.reachable(innermost, frame => {
    if frame == stop { return [] }

    function = calls.functions.get(frame) else return [calls.frame(frame)]
    function.callers.map(call => calls.frame(call))
  })
}

// Whether any of these frames can run other than as part of `outer`.
fn Survey.may_run_outside(self, frames: [Id], outer: Id) -> Bool {
  @frames_leading_to(frames, stop: outer).any(frame => {
    frame != outer
      and (frame.kind == :module_file or @flow.calls.functions.get(frame)?.is_open == true)
  })
}

// Whether there's no telling what runs between one turn of a loop and the next.
fn Survey.is_turned_unseen(self, around: Id) -> Bool {
  match around.kind {
    :function => @flow.calls.function(around).is_open
    :lambda => @flow.calls.loop_around(@tree().child(around, :body)) != around
    else =>
      @yielding_function(around) is some(definition) and @flow.calls.function(definition).is_open
  }
}

// Returns the generator function that a loop is in, if the loop yields.
fn Survey.yielding_function(self, around: Id) -> Id? {
  frame = @flow.calls.frame(around)
  suspends = (try @flow.calls.functions.get(frame)).suspends
  if not frame.is_async and @tree().whole(around).holds_any(suspends) { frame } else { none }
}

// If a loop is a generator's or a lambda, returns the loops that may make it take its turns.
fn Survey.loops_driving(self, around: Id) -> List<Id> {
  frame = @frame_of_turns(around)
  if frame.kind is :lambda | :generator { return @loops_reading(frame) }

  generator = @flow.calls.function(@yielding_function(around) else return [])
  generator.callers.flat_map(call => @loops_reading(call))
}

// Returns the loops that may read a lazy value bit by bit, even through `filter` and the like.
fn Survey.loops_reading(self, value: Id) -> List<Id> {
  calls = @flow.calls
  groups = graph.reachable(
    [@flow.group(value)],
    group => @flow.members(group).filter_map(member => {
      call = try @tree().call_given(member)
      if calls.is_read_at_once(call.children[1]) { none } else { @flow.group(call) }
    }),
  )

  groups.keys().flat_map(group => @flow.members(group).filter_map(member => {
    if member.role == :iterable { return member.parent }

    around = try calls.loop_around(member)
    if @tree().holds(around, value) { none } else { around }
  }))
}

// Whether code that takes turns with a loop may change the list in a holding.
fn Lineage.may_change_meanwhile(self, holding: Holding, watch: Watch) -> Bool {
  survey = @survey
  calls = survey.flow.calls
  focus = @focus(holding)
  is_changed = (focus.sites + focus.more_sites).any(site => {
    frame = calls.frame(site)
    is_unseen = calls.runs_unseen(frame) and frame != survey.frame_of_turns(watch.around)
    is_outside = calls.may_repeat(site) and not survey.tree().holds(watch.around, site)
    is_unseen or (watch.is_interleaved and is_outside)
  })

  is_changed and survey.flow.members(holding.group).any(member => survey.flow.makes_list(member))
}
