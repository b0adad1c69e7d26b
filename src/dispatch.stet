// Follows values into and out of calls and attributes.
part of objects

fn Tracker.start_call(edit self, call: Id) {
  for entry in @calls.entries(call) { @link(call, entry) }
  if @calls.super_class(call) is not none {
    @connect(:node(@calls.object_in(call)), :node(call))
  } else if @names().called_builtin(call) == "super" {
    @lose_class_around(call)
  }
}

fn Tracker.dispatch(edit self, call: Id) -> edit Dispatch {
  @found.dispatches.get_or_insert(call, Dispatch {})
}

// Has a call's arguments and result go to and from one function that it may reach.
fn Tracker.link(edit self, call: Id, entry: Entry) {
  for argument in @tree().arguments_of(call) {
    parameter = @calls.parameter_in(entry, argument)
    @connect(:node(argument), parameter.map(id => Cell.node(id)) else :lost(argument))
  }

  is_unpacked = @tree().unpacks_arguments(call)
  if entry.definition.kind == :class {
    return if is_unpacked { @unpack_into(entry.definition) }
  }

  if is_unpacked { @open(entry.definition) }
  if entry.style == :constructor { return }

  if @calls.function(entry.definition).is_lazy {
    @put(:node(call), :unseen)
  } else {
    @connect(:node(entry.definition), :node(call))
  }
}

fn Tracker.enter(edit self, call: Id, entry: Entry) {
  if @dispatch(call).entries.add(entry) { @link(call, entry) }
}

fn Tracker.call(edit self, call: Id, callee: Value) {
  if @calls.is_followed(call) or @calls.super_class(call) is not none { return }

  match callee {
    :class(class) => @construct(call, class, :node(call))
    :object(class) => @call_object(call, class)
    else => @call_unseen(call)
  }
}

fn Tracker.call_unseen(edit self, call: Id) {
  @dispatch(call).may_be_unseen = true
  for argument in @tree().arguments_of(call) { @connect(:node(argument), :handed(argument)) }
  if not @asks_for_type(call) and not @classes().declares_field(call) { @put(:node(call), :unseen) }
}

fn Tracker.asks_for_type(self, call: Id) -> Bool {
  @names().called_builtin(call) == "type" and call.children is [_, only] and only.kind != :starred
}

fn Tracker.construct(edit self, call: Id, class: Id, result: Cell) {
  @dispatch(call).made.add(class)
  @make(class)
  @put(result, :object(class))
  meaning = @classes().look_up(class, "__init__")
  for definition in meaning.methods { @enter(call, Entry { definition, style: :constructor }) }
  if meaning.generated_by is some(dataclass) { @fill_fields(call, class, dataclass, :constructor) }
  if meaning.may_be_inherited_unseen or meaning.has_variable {
    @dispatch(call).may_be_unseen = true
    for argument in @tree().arguments_of(call) { @connect(:node(argument), :lost(argument)) }
  }
}

// Once a class has objects, any method that it has or inherits may be given one.
fn Tracker.make(edit self, class: Id) {
  if not @made.add(class) { return }

  for ancestor in @classes().seen_ancestors(class) {
    for method in @classes().methods_in(ancestor) {
      first = @classes().first_parameter(method) else continue
      if @classes().methods[method] != :of_class { @put(:node(first), :object(class)) }
    }
  }
}

fn Tracker.slot(edit self, owner: Owner, node: Id) -> Cell {
  cell = Cell.slot(Slot { owner, name: @names().real_name(node) })
  @connect(cell, :held_by(owner))
  cell
}

// Reads, assigns or deletes an attribute of one value.
fn Tracker.access(edit self, node: Id, receiver: Value) {
  if @names().variable_id(node) is not none { return }  // It's a module's variable.

  match receiver {
    :object(class) | :class(class) => {
      after = @calls.super_class(node.children[0])
      meaning = @classes().look_up(class, @names().real_name(node), after)
      owner: Owner = if receiver is :object(_) { :objects(class) } else { :body(class) }
      if owner is :objects(_) and @classes().is_property(meaning) {
        @accesses.strays.add(node)
        return @use_property(node, meaning)
      }

      @dispatch(node).may_be_unseen = true
      if node.access != :load { @write(node, owner, meaning) }
      if @is_read(node) { @read(node, owner, meaning) }
    }
    else => {
      @dispatch(node).may_be_unseen = true
      @accesses.strays.add(node)
      @lose(receiver, node)
      if node.access == :store { @connect(:node(node), :lost(node)) }
      if @is_read(node) { @put(:node(node), :unseen) }
    }
  }
}

fn Owner.class(self) -> Id {
  match self {
    :objects(class) | :body(class) => class
  }
}

fn Owner.value(self) -> Value {
  match self {
    :objects(class) => :object(class)
    :body(class) => :class(class)
  }
}

fn Tracker.write(edit self, target: Id, owner: Owner, meaning: Meaning) {
  slot = @slot(owner, target)
  @connect(:node(target), slot)
  @touch(target, owner)
  @declare(target, owner)
  for body in meaning.bodies { @touch(target, :body(body)) }
  adds_method = owner is :body(_)
    and @tree().find_child(target.statement, :value) is some(value)
    and @classes().may_be_method(value)
  if adds_method or is_special(target.text) or not meaning.methods.is_empty() {
    @lose(owner.value(), target)
  }
}

fn Tracker.store_in_class(edit self, name: Id, class: Id, value: Value) {
  slot = @slot(:body(class), name)
  @put(slot, value)
  if value is :object(inner) and @classes().is_descriptor(inner) { @lose(:class(class), name) }
}

fn Tracker.read(edit self, node: Id, owner: Owner, meaning: Meaning) {
  for method in meaning.methods { @bind(node, owner, method) }
  if meaning.may_be_inherited_unseen { @put(:node(node), :unseen) }
  if is_special(node.text) and meaning.methods.is_empty() {
    return @read_special(node, owner, meaning)
  }

  class = owner.class()
  if not meaning.methods.is_empty() { @accesses.strays.add(node) }
  if meaning.methods.is_empty() or meaning.has_variable {
    @touch(node, owner)
    for body in meaning.bodies { @touch(node, :body(body)) }
  }

  if owner is :objects(_) { @connect(@slot(owner, node), :node(node)) }
  if meaning.methods.is_empty() { @connect(:written_to(:objects(class)), :node(node)) }
  name = @names().real_name(node)
  for body in meaning.bodies {
    slot = @slot(:body(body), node)
    @connect(slot, :node(node))
    if meaning.has_variable and @classes().all[body].members.has(name) {
      @connect(:written_to(:body(body)), slot)
    }

    // A function in a class's variable is a method too.
    if node.role == :callee and not @classes().has_field(body, name) {
      @connect(slot, :called_on(node, class))
    }
  }
}

// Any other attribute that Python itself provides, such as `__dict__`, is reflection.
fn Tracker.read_special(edit self, node: Id, owner: Owner, meaning: Meaning) {
  if node.text == "__class__" { return @put(:node(node), :class(owner.class())) }

  is_super_init = node.text == "__init__"
    and node.role == :callee
    and @calls.super_class(node.children[0]) is not none
  if is_super_init and meaning.generated_by is some(dataclass) {
    return @fill_fields(node.parent, owner.class(), dataclass, :bound)
  }

  @put(:node(node), :builtin)
  is_harmless = is_super_init or node.text is "__name__" | "__qualname__" | "__module__" | "__doc__"
  if not is_harmless { @lose(owner.value(), node) }
}

fn Tracker.bind(edit self, node: Id, owner: Owner, method: Id) {
  kind = @classes().methods[method]
  if kind is :getter | :setter { return @lose(owner.value(), node) }
  if kind is :wrapped | :wrapped_static { return @put(:node(node), :unseen) }

  first = @classes().first_parameter(method)
  if kind == :of_class and first is some(cls) { @put(:node(cls), :class(owner.class())) }

  is_bound = kind == :of_class or (kind == :plain and owner is :objects(_))
  if node.role == :callee {
    style: Style = if is_bound { :bound } else { :direct }
    return @enter(node.parent, Entry { definition: method, style })
  }

  @open(method)
  @put(:node(node), if is_bound { :method_of(owner.class()) } else { :unseen })
  if not is_bound and first is some(parameter) { @put(:node(parameter), :unseen) }
}
