// Traces a list back along the paths of one function, and through the helpers that it calls.
part of lifetimes

data Trace {
  origins: Set<Origin> = Set(),
  askers: Set<(Question, Id)> = Set(),  // the traces that lead into this function, with their calls
}

// A variable or an attribute that may hold the list at some point.
data Lead { question: Question, holder: Id, point: Point }

// Helpers can be nested to any depth, so the work is queued.
type Task = begin(Question) | follow(Lead) | hand_back(asker: Question, call: Id, origin: Origin)

fn Lifetimes.find_origins(edit self, question: Question) -> List<Origin> {
  @ask(question)
  var followed = Set<Lead>()
  while @pending.pop() is some(task) {
    match task {
      :begin(asked) => @begin(asked)
      :follow(lead) => if followed.add(lead) { @follow(lead) }
      :hand_back(asker, call, origin) => @hand_back(asker, call, origin)
    }
  }

  @traces[question].origins.keys()
}

fn Lifetimes.ask(edit self, question: Question) {
  if @traces.has(question) { return }

  @traces[question] = Trace {}
  @pending.push(:begin(question))
}

fn Lifetimes.found(edit self, question: Question, origin: Origin) {
  if not @traces[question].origins.add(origin) { return }

  for (asker, call) in @traces[question].askers { @pending.push(:hand_back(asker, call, origin)) }
}

fn Lifetimes.begin(edit self, question: Question) {
  match question.place {
    :value_of(node) => @trace_value(question, node)
    :held_by(holder) if question.at.kind == :function => {
      @learn_bindings(holder)
      for point in @flow.calls.exits(question.at, @focus(question, holder)) {
        @pending.push(:follow(Lead { question, holder, point }))
      }
    }
    :held_by(holder) => @step_back(Lead { question, holder, point: :ready(question.at) })
  }
}

fn Lifetimes.trace_value(edit self, question: Question, node: Id) {
  // A default is made once, and then lasts for every call.
  is_default = node.role == :default_value
  if is_default and (node.kind is :list | :name or not node.children.is_empty()) {
    return @found(question, :unknown)
  }

  is_read = node.kind is :name | :attribute and node.access == :load
  if is_read and not @flow.calls.is_sure_to_run(node) { return @trace_read(question, node) }

  if node.kind == :parameter or @flow.is_source(node) {
    if @flow.may_be_old(node) { @found(question, :unknown) }
  } else {
    for definition in @flow.calls.callees(node) {
      @enter(question, node, Question { at: definition, place: :value_of(definition) })
    }

    for giver in @flow.givers_of(node) { @trace_value(question, giver) }
  }
}

fn Lifetimes.trace_read(edit self, question: Question, node: Id) {
  if not @may_be_list[Int(node)] { return }

  holder = @holder_of(node) else return @found(question, :unknown)
  @learn_bindings(holder)

  if question.at.kind != :function and @is_never_renewed(holder, node, question.at) {
    return @found(question, :unknown)
  }

  @pending.push(:follow(Lead { question, holder, point: :start(node) }))
}

// Most lists need no trace: the variable is read again and again, and isn't assigned meanwhile.
fn Lifetimes.is_never_renewed(self, holder: Id, node: Id, scan: Id) -> Bool {
  bindings = @bindings[holder]
  if not bindings.may_repeat { return @flow.calls.may_repeat(node) }

  around = @flow.calls.loop_around(scan) else return false
  next = bindings.sites.get(bindings.sites.partition_point(site => site < around))
  is_renewed = @is_attribute(holder) or (next is some(site) and site <= around.last)
  @tree().holds(around, node) and not is_renewed
}

fn Lifetimes.holder_of(self, node: Id) -> Id? {
  if @flow.attribute(node) is not none { return none }

  variable = @flow.names().variable(node) else {
    return if node.kind == :attribute and node.children[0].kind == :name { node } else { none }
  }

  if @flow.is_imported_name(node) { none } else { variable.mentions[0] }
}

// Traces a value that's stored or passed on. The scan or the call may have run in between.
fn Lifetimes.trace_given(edit self, question: Question, value: Id) {
  if question.at.kind != :function and value.statement == question.at.statement {
    @found(question, :earlier(:value_of(value)))
  } else {
    @trace_value(question, value)
  }
}

fn Lifetimes.follow(edit self, lead: Lead) {
  Lead { question, holder, point } = lead
  match point {
    :entry(frame) => {
      is_own = @flow.names().variable(holder)?.scope == frame and holder.kind != :parameter
      if frame.kind != :module_file and not is_own {
        @found(question, if @is_attribute(holder) { :unknown } else { :entry(holder) })
      }
    }
    :end(node) => @follow_through(lead, node)

    // Only an exception leads here, and the helper may have stopped halfway.
    :ready(call) if @is_rebinding(holder, call) => @found(question, :unknown)
    :ready(node) => @leave(question, holder, node)
    :start(_) => @step_back(lead)
  }
}

// Follows a lead back through what a node does once its children have run.
fn Lifetimes.follow_through(edit self, lead: Lead, node: Id) {
  Lead { question, holder, .. } = lead
  if node.access is :store | :delete and @is_same_holder(holder, node) {
    givers = @flow.givers_of(node)
    for giver in givers { @trace_assigned(question, node, giver) }
    if @flow.is_source(node) { return @trace_value(question, node) }
    if node.access == :delete or not givers.is_empty() { return }
  } else if @is_rebinding(holder, node) {
    for definition in @flow.calls.run_by(node) {
      @enter(question, node, Question { at: definition, place: :held_by(holder) })
    }

    if @flow.calls.is_sure_to_run(node) { return }
  } else if @may_swap_unseen(holder, node) {
    return @found(question, :unknown)
  }

  @step_back(lead)
}

fn Lifetimes.trace_assigned(edit self, question: Question, target: Id, giver: Id) {
  if giver.parent.kind != :tuple or giver.parent.parent.kind != :return_statement {
    return @trace_given(question, giver)
  }

  // This is `a, b = f()`.
  call = @tree().child(target.statement, :value)
  @enter(question, call, Question { at: @flow.calls.frame(giver), place: :value_of(giver) })
}

// Goes on from the moment at which a node is about to act.
fn Lifetimes.leave(edit self, question: Question, holder: Id, node: Id) {
  if node == question.at and node.kind != :function {
    @found(question, :earlier(:held_by(holder)))
  } else {
    @step_back(Lead { question, holder, point: :ready(node) })
  }
}

fn Lifetimes.step_back(edit self, lead: Lead) {
  @learn_bindings(lead.holder)
  for point in @flow.calls.before(lead.point, @focus(lead.question, lead.holder)) {
    @pending.push(:follow(Lead { ..lead, point }))
  }
}

// Has a trace go on inside the helper that a call reaches. Every call shares that work.
fn Lifetimes.enter(edit self, asker: Question, call: Id, inner: Question) {
  if asker.at.kind == :function and @flow.calls.is_recursive(call) { @found(asker, :recursion) }

  @ask(inner)
  if not @traces[inner].askers.add((asker, call)) { return }

  for origin in @traces[inner].origins { @pending.push(:hand_back(asker, call, origin)) }
}

fn Lifetimes.hand_back(edit self, asker: Question, call: Id, origin: Origin) {
  match origin {
    :entry(holder) => match @handed_over(call, holder) {
      :value_of(argument) => @trace_given(asker, argument)
      :held_by(outer) => @leave(asker, outer, call)
    }
    :recursion if not @flow.calls.is_recursive(call) => {}
    else => @found(asker, origin)
  }
}

fn Lifetimes.focus(self, question: Question, holder: Id) -> Focus {
  bindings = @bindings[holder]
  Focus { sites: bindings.sites, extra: question.at, is_everything: bindings.is_anytime }
}

fn Lifetimes.is_attribute(self, holder: Id) -> Bool { @flow.names().variable_id(holder) is none }

fn Lifetimes.is_same_holder(self, holder: Id, node: Id) -> Bool {
  if not @is_attribute(holder) {
    return @flow.names().variable_id(node) == @flow.names().variable_id(holder)
  }

  node.kind == :attribute and @tree().source(node) == @tree().source(holder)
}

// Whether a call reaches a helper that may assign the holder before it returns.
fn Lifetimes.is_rebinding(self, holder: Id, call: Id) -> Bool {
  sites = @bindings[holder].sites
  sites.get(sites.partition_point(site => site < call)) == call
    and not @flow.calls.run_by(call).is_empty()
}

fn Lifetimes.may_swap_unseen(self, holder: Id, node: Id) -> Bool {
  if node.kind is :call | :suspend | :for_loop | :clause { return @bindings[holder].is_anytime }

  // Objects aren't told apart, and the name before the dot may come to mean another.
  @is_attribute(holder)
    and node.access == :store
    and (node.text == holder.text or node.text == holder.children[0].text)
}

fn Lifetimes.learn_bindings(edit self, holder: Id) {
  if not @bindings.has(holder) { @bindings[holder] = @flow.find_bindings(holder) }
}
