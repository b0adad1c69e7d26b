// Finds the objects that unseen code can reach, and the first line that lets it.
part of objects

type Sight {
  causes: Map<Owner, Id> = Map(),
  mixed_at: Map<Id, Id> = Map(),   // the first node that may be a class's object, or an unseen one
  losses: List<(Owner, Id)> = [],  // those whose effects haven't been followed yet
}

fn Tracker.lose(edit self, value: Value, cause: Id) {
  match value {
    :object(class) | :method_of(class) => @sight.losses.push((:objects(class), cause))
    :class(class) => for descendant in @calls.classes.all[class].descendants {
      @sight.losses.push((:objects(descendant), cause))
    }
    :tuple(_) | :builtin | :unseen | :tangled => {}
  }
}

// Text that names a class's variable only reaches that. What replaces a method is given the object.
fn Tracker.expose_member(edit self, name: Id, class: Id, cause: Id) {
  if @names().variable(name)?.spelled_at != cause or @classes().may_be_function(name) {
    return @lose(:class(class), cause)
  }

  slot = @slot(:body(class), name)
  @connect(slot, :lost(cause))
  @put(slot, :unseen)
}

fn Tracker.lose_class_around(edit self, node: Id) {
  if @names().class_around(node) is some(class) { @lose(:class(class), node) }
}

// A line that only loses an object because it's already out of sight comes in a later batch, so it
// isn't taken for the cause.
fn Tracker.apply_losses(edit self) {
  batch = replace(edit @sight.losses, []).sorted_by(((_, cause)) => (cause.file, cause.start))
  for loss in batch {
    @sight.losses.push(loss)
    while @sight.losses.pop() is some((owner, cause)) {
      if not @sight.causes.has(owner) { @apply_loss(owner, cause) }
    }
  }
}

fn Tracker.apply_loss(edit self, owner: Owner, cause: Id) {
  @sight.causes[owner] = cause
  for value in @values_in(:held_by(owner)) { @lose(value, cause) }
  @connect(:held_by(owner), :lost(cause))
  @put(:written_to(owner), :unseen)
  match owner {
    :objects(class) => {
      @make(class)
      for ancestor in @classes().seen_ancestors(class) {
        @sight.losses.push((:body(ancestor), cause))
        for method in @classes().methods_in(ancestor) { @give_class(method, class) }
      }
    }
    :body(class) => for method in @classes().methods_in(class) { @open(method) }
  }
}

fn Tracker.give_class(edit self, method: Id, class: Id) {
  if @classes().methods[method] == :of_class and @classes().first_parameter(method) is some(cls) {
    @put(:node(cls), :class(class))
  }
}

// An unseen object may be of the same class, as one from `pickle.load` is, with anything in it.
fn Tracker.note_mixing(edit self, node: Id, value: Value) {
  if value is not :object(_) | :unseen or not @plain[node].unseen { return }

  for each in if value == :unseen { @values_in(:node(node)) } else { [value] } {
    :object(class) = each else continue
    @sight.mixed_at[class] = min(node, @sight.mixed_at.get(class) else node)
    @put(:written_to(:objects(class)), :unseen)
  }
}

// Lets unseen code call a function. A method's first parameter still only gets its own objects.
fn Tracker.open(edit self, definition: Id) {
  if not @found.open.add(definition) { return }

  first = @classes().first_parameter(definition)
  for child in definition.children {
    if child.kind == :parameter and child != first { @put(:node(child), :unseen) }
  }

  for statement in @calls.function(definition).returns {
    for result in statement.children { @connect(:node(result), :lost(result)) }
  }
}

// A class that nothing here makes is there for someone else to make.
fn Tracker.lose_unmade(edit self) {
  for id, class in @calls.classes.all {
    if not class.descendants.any(each => @made.has(each)) { @lose(:object(id), id) }
  }

  @settle()
}

fn Tracker.open_uncalled(edit self) {
  var callers = @calls.callers()
  for call, dispatch in @found.dispatches {
    for entry in dispatch.entries {
      if entry.definition.kind == :function { callers[entry.definition].push(call) }
    }
  }

  uncalled = @calls.find_uncalled(callers, each => {
    @found.open.has(each)
      or @classes().is_special_method(each)
      or @classes().methods.get(each) == :setter
  })

  for definition in uncalled {
    @open(definition)
    class = @classes().body_of(@tree().child(definition, :target)) else continue
    for descendant in @calls.classes.all[class].descendants {
      if @made.has(descendant) { @give_class(definition, descendant) }
    }
  }

  @settle()
}

// Whether the code around a node only looks at its value.
fn Tracker.leaves_in_sight(self, node: Id, value: Value) -> Bool {
  parent = node.parent
  node.role is :test | :iterable
    or parent.kind is :expression_statement | :starred
    or (parent.kind == :subscript and node.role == :value and value is :object(_))
    or (parent.kind == :compare and parent.text is "Is" | "IsNot")
    or (value is :class(_) and @only_names_class(node))
}

// Whether a class is just named as a type, and not handed to anything that could use it.
fn Tracker.only_names_class(self, node: Id) -> Bool {
  if node.parent.kind == :class and node.role == :other {
    return @classes().class_named(node) is not none
  }

  outer = @tree().outermost_type(node)
  outer.role == :annotation
    or (outer.role == :argument
      and @names().called_builtin(outer.parent) is some("isinstance" | "issubclass"))
    or node.parent.kind == :compare
}

// Python's builtins are seen, and some of them leave an object in sight.
fn Tracker.hand_over(edit self, node: Id, value: Value) {
  call = @tree().call_given(node)
  if call is some(asker) and @asks_for_type(asker) {
    return @put(:node(asker), if value is :object(class) { :class(class) } else { :builtin })
  }

  if @classes().field_around(node) is some(field)
      and (node == field.default_value or node == field.factory) {
    return @give_default(field, node, value)
  }

  if value is :builtin | :unseen { return }

  builtin = if node.role == :argument {
    @calls.classes.names.called_builtin(node.parent) else ""
  } else {
    ""
  }

  if builtin == "iter" and node.parent.children.size == 2 and value is :object(class) {
    _ = @run_special(class, "__iter__", none, :lost(node))
    return
  }

  if value is :object(class) and @shows_repr(node, builtin, class) { @look_at(node, class, :show) }

  is_kept = @calls.is_read_at_once(node)
    or looking_builtins.has(builtin)
    or (builtin is "map" | "filter" and node.parent.children[1] != node)
    or @is_formatted(node)
    or (value is :class(_) and @only_names_class(node))
    or (value is :method_of(_) and @is_callback(node))
  if not is_kept { @lose(value, node) }
}

const looking_builtins: [Str] = [
  "ascii", "bool", "callable", "enumerate", "float", "format", "id", "int",
  "isinstance", "len", "print", "repr", "reversed", "str", "zip",
]

fn Tracker.shows_repr(self, node: Id, builtin: Str, class: Id) -> Bool {
  if builtin is "print" | "str" {
    return @classes().look_up(class, "__str__").methods.is_empty()
  }

  builtin is "repr" | "ascii" | "format" or @is_formatted(node)
}

// Whether a value goes into a string, as by `"%s %s" % (a, b)` or `"{} {}".format(a, b)`.
fn Tracker.is_formatted(self, node: Id) -> Bool {
  operand = if node.parent.kind == :tuple { node.parent } else { node }
  if operand.role == :right and operand.parent.text == "Mod" {
    return operand.parent.children[0].kind == :string
  }

  method = (@tree().call_given(node) else return false).children[0]
  if method.text != "format" or method.kind != :attribute { return false }

  // A field such as `{0.ids}` reads an attribute.
  template = method.children[0]
  template.kind == :string and template.text.split('{')
    .list()[1..]
    .all(field => { not field.cut('}').0.cut(':').0.has('.') })
}

// Whether a builtin only calls this argument.
fn Tracker.is_callback(self, argument: Id) -> Bool {
  call = @tree().call_given(argument) else return false
  builtin = @names().called_builtin(call) else ""
  if argument.role == :argument { return builtin is "map" | "filter" }

  argument.parent.text == "key"
    and (builtin is "sorted" | "min" | "max" or call.children[0].text == "sort")
}
