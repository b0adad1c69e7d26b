// Traces a list back along the paths of one function, and through the helpers that it calls.
part of lifetimes

data Trace {
  origins: Set<Origin> = Set(),
  askers: Set<(Question, Id)> = Set(),  // the traces that lead into this function, with their calls
}

// A variable or an attribute that may hold the list at some point.
data Lead { question: Question, holder: Holder, point: Point }

// Helpers can be nested to any depth, so the work is queued.
type Task = begin(Question) | follow(Lead) | hand_back(asker: Question, call: Id, origin: Origin)

fn Lifetimes.find_origins(edit self, question: Question) -> List<Origin> {
  @ask(question)
  var followed = Set<Lead>()
  while @pending.pop() is some(task) {
    match task {
      :begin(asked) => @begin(asked)
      :follow(lead) => if followed.add(lead) { @follow(lead) }
      :hand_back(asker, call, origin) => @hand_back(asker, call, origin)
    }
  }

  @traces[question].origins.keys()
}

fn Lifetimes.ask(edit self, question: Question) {
  if @traces.has(question) { return }

  @traces[question] = Trace {}
  @pending.push(:begin(question))
}

fn Lifetimes.found(edit self, question: Question, origin: Origin) {
  if not @traces[question].origins.add(origin) { return }

  for (asker, call) in @traces[question].askers { @pending.push(:hand_back(asker, call, origin)) }
}

fn Lifetimes.begin(edit self, question: Question) {
  match question.place {
    :value_of(node, trail) => @trace_value(question, node, trail)
    :unset(call, trail) => @trace_unset(question, call, trail)
    :held_by(holder) if question.at.kind == :function => {
      @learn_bindings(holder)
      for point in @flow.calls.exits(question.at, @focus(question, holder)) {
        @pending.push(:follow(Lead { question, holder, point }))
      }
    }
    :held_by(holder) => @step_back(Lead { question, holder, point: :ready(question.at) })
  }
}

// Traces the list that's at the end of a trail from a node's value.
fn Lifetimes.trace_value(edit self, question: Question, node: Id, trail: Trail) {
  // A default is made once, and then lasts for every call.
  is_default = node.role == :default_value
  if is_default and (node.kind is :list | :name or not node.children.is_empty()) {
    return @found(question, :unknown)
  }

  is_read = node.kind is :name | :attribute and node.access == :load
  if is_read and not @flow.calls.is_sure_to_run(node) { return @trace_read(question, node, trail) }
  if not trail.is_empty() and @flow.calls.is_construction(node) {
    return @trace_new_object(question, node, trail)
  }

  if node.kind == :parameter or @flow.is_source(node) {
    // An operator may give an object that was already there.
    is_from_operator = not trail.is_empty() and node.kind is :binary_operation | :unary_operation
    if is_from_operator or @flow.may_be_old(node) { @found(question, :unknown) }
  } else {
    for definition in @flow.calls.callees(node) {
      @enter(question, node, Question { at: definition, place: :value_of(definition, copy trail) })
    }

    for giver in @flow.givers_of(node) { @trace_value(question, giver, trail) }
  }
}

fn Lifetimes.trace_new_object(edit self, question: Question, call: Id, trail: Trail) {
  methods = @flow.calls.run_by(call)
  if methods.size < @flow.calls.made_by(call).size { @trace_unset(question, call, trail) }
  for method in methods {
    root = @flow.calls.classes.first_parameter(method) else return @found(question, :unknown)
    @enter(question, call, Question {
      at: method,
      place: :held_by(Holder { root, trail: copy trail }),
    })
  }
}

// Until its methods run, a new object has its dataclass's fields, and shares its class's variables.
fn Lifetimes.trace_unset(edit self, question: Question, call: Id, trail: Trail) {
  calls = @flow.calls
  attribute = @flow.attribute(trail[0]) else panic("a trail is of attributes")
  dataclasses = calls.entries(call).map(entry => entry.definition).filter(id => id.kind == :class)
  fields = dataclasses
    .flat_map(class => calls.classes.fields_of(class))
    .filter(field => @flow.first_mention(field.name) == trail[0])
  is_set_elsewhere =
    fields.is_empty() and attribute.bindings.any(id => calls.classes.field(id) is not none)
  if attribute.is_in_class
      or is_set_elsewhere
      or (not fields.is_empty() and @tree().unpacks_arguments(call)) {
    return @found(question, :unknown)
  }

  rest: Trail = copy trail[1..]
  for field in fields {
    if calls.argument_for(call, field.name) is some(argument) {
      @trace_given(question, argument, rest)
    } else if field.factory is some(factory) and not @flow.is_list_factory(factory) {
      if rest.is_empty() or not calls.is_construction(factory) { return @found(question, :unknown) }

      @trace_new_object(question, factory, rest)
    }
  }
}

fn Lifetimes.trace_read(edit self, question: Question, node: Id, trail: Trail) {
  if not @may_be_list[Int(node)] { return }
  if node.kind == :attribute
      and @flow.attribute(node) is some(attribute)
      and not @flow.is_single(node) {
    longer = Holder { root: node, trail: [attribute.mentions[0]] }.then(trail)
      else return @found(question, :unknown)
    return @trace_value(question, node.children[0], longer.trail)
  }

  holder = @holder_to_trace(node)?.then(trail) else return @found(question, :unknown)
  @learn_bindings(holder)

  if question.at.kind != :function and @is_never_renewed(holder, node, question.at) {
    return @found(question, :unknown)
  }

  @pending.push(:follow(Lead { question, holder, point: :start(node) }))
}

// Most lists need no trace: the variable is read again and again, and isn't assigned meanwhile.
fn Lifetimes.is_never_renewed(self, holder: Holder, node: Id, scan: Id) -> Bool {
  bindings = @bindings[holder]
  if not bindings.may_repeat { return @flow.calls.may_repeat(node) }

  around = @flow.calls.loop_around(scan) else return false
  is_renewed = @is_of_unseen_object(holder) or @tree().whole(around).holds_any(bindings.sites)
  @tree().holds(around, node) and not is_renewed
}

// Unlike `Flow.holder_of`, this also takes an unseen object's attribute, such as `row.ids`.
fn Lifetimes.holder_to_trace(self, node: Id) -> Holder? {
  if @flow.first_mention(node) is not none { return @flow.holder_of(node) }

  if node.kind == :attribute and node.children[0].kind == :name {
    Holder { root: node }
  } else {
    none
  }
}

// Traces a value that's stored or passed on. The scan or the call may have run in between.
fn Lifetimes.trace_given(edit self, question: Question, value: Id, trail: Trail) {
  if question.at.kind != :function and value.statement == question.at.statement {
    @found(question, :earlier(:value_of(value, trail)))
  } else {
    @trace_value(question, value, trail)
  }
}

fn Lifetimes.follow(edit self, lead: Lead) {
  Lead { question, holder, point } = lead
  match point {
    :entry(frame) => {
      is_own =
        @flow.names().variable(holder.root)?.scope == frame and holder.root.kind != :parameter
      if frame.kind != :module_file and not is_own {
        @found(question, if @is_of_unseen_object(holder) { :unknown } else { :entry(holder) })
      }
    }
    :end(node) => @follow_through(lead, node)

    // Only an exception leads here, and the helper may have stopped halfway.
    :ready(call) if @is_rebinding(holder, call) => @found(question, :unknown)
    :ready(node) => @leave(question, holder, node)
    :start(_) => @step_back(lead)
  }
}

// Follows a lead back through what a node does once its children have run.
fn Lifetimes.follow_through(edit self, lead: Lead, node: Id) {
  Lead { question, holder, .. } = lead
  is_target = node.access is :store | :delete
  if is_target and @trail_from(node, holder) is some(trail) {
    @trace_target(question, node, trail)
    if node.access == :delete or @flow.is_source(node) or not @flow.givers_of(node).is_empty() {
      return
    }
  } else if is_target and not holder.trail.is_empty() and @flow.attribute(node) is some(attribute) {
    // The object that's assigned to may be one on the trail, by another name.
    for at, each in holder.trail {
      if each == attribute.mentions[0] {
        @trace_target(question, node, copy holder.trail[at + 1..])
      }
    }
  } else if @is_rebinding(holder, node) {
    // A recursive call's variables would be taken for those of this one.
    if not holder.trail.is_empty() and @flow.calls.is_recursive_call(node) {
      return @found(question, :unknown)
    }

    for definition in @flow.calls.run_by(node) {
      inner = @holder_inside(node, definition, holder)
      @enter(question, node, Question { at: definition, place: :held_by(inner) })
    }

    if @flow.calls.is_sure_to_run(node) { return }
  } else if @may_swap_unseen(holder, node) {
    return @found(question, :unknown)
  }

  @step_back(lead)
}

// If a call is handed an object on a holder's trail, its function knows that by a parameter.
fn Lifetimes.holder_inside(edit self, call: Id, definition: Id, holder: Holder) -> Holder {
  for root in definition.children {
    if root.kind != :parameter or @flow.bindings_of(root).size > 1 { continue }

    outer = @flow.holder_of(@flow.calls.argument_for(call, root) else continue) else continue
    trail = holder.beyond(outer) else continue
    @learn_bindings(outer)
    if not trail.is_empty() and not @is_rebinding(outer, call) { return Holder { root, trail } }
  }

  holder
}

fn Lifetimes.trace_target(edit self, question: Question, target: Id, trail: Trail) {
  for giver in @flow.givers_of(target) { @trace_assigned(question, target, giver, trail) }
  if @flow.is_source(target) { @trace_value(question, target, trail) }
}

fn Lifetimes.trace_assigned(edit self, question: Question, target: Id, giver: Id, trail: Trail) {
  if giver.parent.kind != :tuple or giver.parent.parent.kind != :return_statement {
    return @trace_given(question, giver, trail)
  }

  // This is `a, b = f()`.
  call = @tree().child(target.statement, :value)
  @enter(question, call, Question { at: @flow.calls.frame(giver), place: :value_of(giver, trail) })
}

// Goes on from the moment at which a node is about to act.
fn Lifetimes.leave(edit self, question: Question, holder: Holder, node: Id) {
  if node == question.at and node.kind != :function {
    @found(question, :earlier(:held_by(holder)))
  } else {
    @step_back(Lead { question, holder, point: :ready(node) })
  }
}

fn Lifetimes.step_back(edit self, lead: Lead) {
  @learn_bindings(lead.holder)
  for point in @flow.calls.before(lead.point, @focus(lead.question, lead.holder)) {
    @pending.push(:follow(Lead { ..lead, point }))
  }
}

// Has a trace go on inside the helper that a call reaches. Every call shares that work.
fn Lifetimes.enter(edit self, asker: Question, call: Id, inner: Question) {
  if asker.at.kind == :function and @flow.calls.is_recursive_call(call) {
    @found(asker, :recursion)
  }

  @ask(inner)
  if not @traces[inner].askers.add((asker, call)) { return }

  for origin in @traces[inner].origins { @pending.push(:hand_back(asker, call, origin)) }
}

fn Lifetimes.hand_back(edit self, asker: Question, call: Id, origin: Origin) {
  match origin {
    :entry(holder) => match @handed_over(call, holder) {
      :value_of(argument, trail) => @trace_given(asker, argument, trail)
      :unset(_, trail) => @trace_unset(asker, call, trail)
      :held_by(_) if @flow.calls.classes.is_factory(call) => @found(asker, :unknown)
      :held_by(outer) => @leave(asker, outer, call)
    }
    :recursion if not @flow.calls.is_recursive_call(call) => {}
    else => @found(asker, origin)
  }
}

fn Lifetimes.focus(self, question: Question, holder: Holder) -> Focus {
  bindings = @bindings[holder]
  Focus { sites: bindings.sites, extra: question.at, is_everything: bindings.is_anytime }
}

fn Lifetimes.is_of_unseen_object(self, holder: Holder) -> Bool {
  @flow.first_mention(holder.root) is none
}

// If a target is sure to be a holder, or on the way to it, returns the rest of the way.
fn Lifetimes.trail_from(self, target: Id, holder: Holder) -> Trail? {
  if not @is_of_unseen_object(holder) { return holder.beyond(try @flow.holder_of(target)) }

  is_same = target.kind == :attribute and @tree().source(target) == @tree().source(holder.root)
  if is_same { holder.trail } else { none }
}

// Whether a call reaches a helper that may assign the holder before it returns.
fn Lifetimes.is_rebinding(self, holder: Holder, call: Id) -> Bool {
  is_in_sorted(call, @bindings[holder].sites) and not @flow.calls.run_by(call).is_empty()
}

fn Lifetimes.may_swap_unseen(self, holder: Holder, node: Id) -> Bool {
  if node.kind is :call | :suspend | :for_loop | :clause or @flow.calls.objects.hooks.has(node) {
    return @bindings[holder].is_anytime
  }

  // Objects aren't told apart, and the name before the dot may come to mean another.
  @is_of_unseen_object(holder)
    and node.access == :store
    and (node.text == holder.root.text or node.text == holder.root.children[0].text)
}

fn Lifetimes.learn_bindings(edit self, holder: Holder) {
  if not @bindings.has(holder) { @bindings[holder] = @flow.find_all_bindings(holder) }
}
