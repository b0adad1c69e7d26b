// Works out which functions each call may reach, and how many loops are around each node.
part paths

import graph
import ./classes { Classes }
import ./names { Names }
import ./objects { Objects, find_objects }
import ./python { Kind, Role }
import ./syntax { Id, Tree }

pub data Function {
  callers: List<Id> = [],
  returns: List<Id> = [],    // its return statements
  suspends: List<Id> = [],   // its yields and awaits
  is_open: Bool = false,     // whether unseen code, or Python itself, may call it
  is_lazy: Bool = false,     // whether its body runs later than the call, as a generator's does
  depth: Int = 0,            // the most loops around any chain of calls to it
  may_repeat: Bool = false,  // whether it may be called many times
  component: Int = 0,        // the same number for functions that lead to each other
}

// A `bound` call passes its receiver as the first argument, and a constructor passes a new object.
// `setup` is for a `__post_init__`, which only gets the object.
pub type Style = direct | bound | constructor | setup

// A function that a call may reach, and how. A dataclass stands for its generated constructor.
pub data Entry { definition: Id, style: Style = :direct }

pub type Calls {
  pub readonly classes: Classes,
  pub readonly objects: Objects = Objects {},
  pub readonly functions: Map<Id, Function> = Map(),
  callees: Map<Id, List<Id>> = Map(),
  frames: SideTable<Id, Id> = SideTable.new(),
  loops: SideTable<Id, Id?> = SideTable.new(),
  jumps: Map<Id, List<Id>> = Map(),  // the breaks and continues of each loop
}

pub fn Calls.new(names: Names) -> Calls {
  var calls = Calls.of_functions(names)
  if not calls.classes.all.is_empty() {
    calls.objects = find_objects(calls)
    calls.add_methods()
  }

  calls.open_uncalled()
  calls.measure_depths()
  calls
}

// Only finds the calls of plain functions.
pub fn Calls.of_functions(names: Names) -> Calls {
  var calls = Calls { classes: Classes(names) }
  calls.place_nodes()
  calls.find_functions()
  calls
}

pub fn Calls.names(self) -> read Names { @classes.names }
pub fn Calls.tree(self) -> read Tree { @classes.names.tree }

pub fn Calls.entries(self, call: Id) -> List<Entry> {
  if @objects.dispatches.get(call) is some(dispatch) { return dispatch.entries.keys() }

  @callees(call).map(definition => Entry { definition })
}

// Returns the functions that a call may reach.
pub fn Calls.callees(self, call: Id) -> [Id] { @callees.get(call) else [] }

// Whether a call is sure to reach the scripts' own code.
pub fn Calls.is_followed(self, call: Id) -> Bool {
  @objects.dispatches.get(call).map(dispatch => not dispatch.may_be_unseen) else @callees.has(call)
}

// Returns the classes whose objects a call may make.
pub fn Calls.made_by(self, call: Id) -> List<Id> {
  @objects.dispatches.get(call)?.made.keys() else []
}

// Whether a call is sure to make a new object of one of the scripts' classes.
pub fn Calls.is_construction(self, call: Id) -> Bool {
  @is_followed(call)
    and not @made_by(call).is_empty()
    and @entries(call).all(entry => entry.style is :constructor | :setup)
}

// Whether a parameter is the `self` that a call gives its new object to.
pub fn Calls.makes_object_for(self, call: Id, parameter: Id) -> Bool {
  @is_construction(call) and @classes.first_parameter(parameter.parent) == parameter
}

// Whether a function's result may go anywhere but to its callers. A getter may run at any time, but
// only where it's read.
pub fn Calls.returns_unseen(self, definition: Id) -> Bool {
  is_getter = @classes.methods.get(definition) == :getter
  if is_getter { @objects.open.has(definition) } else { @function(definition).is_open }
}

// Returns the functions that may run before a call returns.
pub fn Calls.run_by(self, call: Id) -> List<Id> {
  @callees(call).filter(definition => not @function(definition).is_lazy)
}

// Whether one of those is sure to.
pub fn Calls.is_sure_to_run(self, call: Id) -> Bool {
  @is_followed(call) and @callees(call).all(definition => not @function(definition).is_lazy)
}

pub fn Calls.function(self, definition: Id) -> read Function {
  @functions.get(definition) else panic("every def has an entry")
}

// Returns the module, function, lambda or lazy generator as part of which a node runs.
pub fn Calls.frame(self, node: Id) -> Id { @frames[node] }

// Returns the module, function or lambda whose paths a node is on.
pub fn Calls.running_frame(self, node: Id) -> Id {
  var frame = @frames[node]
  while frame.kind == :generator { frame = @frames[frame] }
  frame
}

// Returns the innermost loop that repeats a node, within its def.
pub fn Calls.loop_around(self, node: Id) -> Id? { @loops[node] }

// Whether a frame may run at any time, and not just at the calls that `callers` lists.
pub fn Calls.runs_unseen(self, frame: Id) -> Bool {
  match frame.kind {
    :module_file => false
    :function => @function(frame).is_open or @function(frame).is_lazy
    else => true
  }
}

// Counts the loops around a node, including those around the calls that lead to it.
pub fn Calls.depth(self, node: Id) -> Int {
  var depth = @functions.get(@definition_around(node))?.depth else 0
  var inner = node
  while @loops[inner] is some(around) {
    depth += 1
    inner = around
  }

  depth
}

// Whether a node may run many times. Unseen code may call a function or a lambda any number of
// times.
pub fn Calls.may_repeat(self, node: Id) -> Bool {
  frame = @frames[node]
  @loops[node] is not none or match frame.kind {
    :function => @function(frame).may_repeat
    :generator => @may_repeat(frame)
    else => frame.kind == :lambda
  }
}

// Whether a node is sure to run at most once.
pub fn Calls.runs_once(self, node: Id) -> Bool {
  var site = node
  while not @may_repeat(site) and not @classes.is_factory(site) {
    if @frames[site].kind == :module_file { return true }

    [only] = (@functions.get(@frames[site]) else return false).callers else return false
    site = only
  }

  false
}

// Whether a call can lead back to the function that makes it.
pub fn Calls.is_recursive_call(self, call: Id) -> Bool {
  @callees(call).any(callee => {
    @functions.get(@definition_around(call))?.component == @function(callee).component
  })
}

// Whether a frame is a function that such a call may reach.
pub fn Calls.is_recursive_function(self, frame: Id) -> Bool {
  function = @functions.get(frame) else return false
  function.callers.any(call => @is_recursive_call(call))
}

fn Calls.definition_around(self, node: Id) -> Id {
  var frame = @frames[node]
  while frame.kind is :lambda | :generator { frame = @frames[frame] }
  frame
}

// Whether a node's parent just loops over its value, there and then, and doesn't keep it.
pub fn Calls.is_read_at_once(self, node: Id) -> Bool {
  call = node.parent
  if call.kind == :starred { return true }
  if node.role != :argument or call.children[1] != node { return false }

  callee = @tree().child(call, :callee)
  if callee.kind == :attribute {
    return callee.text == "join" and @tree().child(callee, :value).kind == :string
  }

  match @names().called_builtin(call) else "" {
    "all" | "any" | "frozenset" | "list" | "next" | "set" | "sorted" | "sum" | "tuple" => true
    "min" | "max" => @tree().children_as(call, :argument).size == 1
    else => false
  }
}

// Returns the parameters that an argument may be passed to.
pub fn Calls.parameters_for(self, argument: Id) -> List<Id> {
  call = @tree().call_given(argument) else return []
  @entries(call).filter_map(entry => @parameter_in(entry, argument))
}

// Whether an argument is sure to go to one of those.
pub fn Calls.is_received(self, argument: Id) -> Bool {
  call = @tree().call_given(argument) else return false
  count = @parameters_for(argument).size
  @is_followed(call) and count > 0 and count == @entries(call).count(entry => entry.style != :setup)
}

pub fn Calls.parameter_in(self, entry: Entry, argument: Id) -> Id? {
  function = entry.definition
  if entry.style == :setup { return none }
  if function.kind == :class { return @field_in(function, argument) }

  @tree().parameter_for(function, argument, is_bound: entry.style != :direct)
}

// A dataclass's fields are the parameters of its constructor.
fn Calls.field_in(self, dataclass: Id, argument: Id) -> Id? {
  fields = @classes.fields_of(dataclass).filter(field => field.is_passed)
  positional = fields.filter(field => not field.is_keyword_only)
  field = try (if argument.parent.kind == :keyword {
    fields.first_where(each => @names().real_name(each.name) == argument.parent.text)
  } else {
    positional.get(try @tree().position_of(argument))
  })

  if field.is_stored { field.name } else { none }
}

// Whether a node is a parameter of a function that a call may reach.
pub fn Calls.sets_parameter(self, call: Id, node: Id) -> Bool {
  node.kind == :parameter and @callees(call).has(node.parent)
}

// Returns the argument that a call passes to a parameter.
pub fn Calls.argument_for(self, call: Id, parameter: Id) -> Id? {
  method = parameter.parent
  if @classes.first_parameter(method) == parameter
      and @entries(call).any(entry => entry.definition == method and @has_receiver(call, entry)) {
    attribute = if call.kind == :attribute { call } else { call.children[0] }
    return @object_in(attribute.children[0])
  }

  try @tree().arguments_of(call).first_where(each => @parameters_for(each).has(parameter))
}

fn Calls.has_receiver(self, call: Id, entry: Entry) -> Bool {
  entry.style == :bound or (entry.style == :setup and @made_by(call).is_empty())
}

// If a node is a call of `super` that's understood, returns the class whose bases it looks in.
pub fn Calls.super_class(self, node: Id) -> Id? {
  if @names().called_builtin(node) != "super" { return none }
  if node.children is [_, class, _] { return @classes.class_named(class) }

  method = @frames[node]
  is_in_method = node.children.size == 1 and @classes.first_parameter(method) is not none
  if is_in_method { @names().class_around(node) } else { none }
}

// Returns the node that gives a receiver's object, which for `super()` is the method's `self`.
pub fn Calls.object_in(self, receiver: Id) -> Id {
  if @super_class(receiver) is none { return receiver }

  receiver.children.get(2)
    else @classes.first_parameter(@frames[receiver])
    else panic("it's in a method")
}

fn Calls.is_repeated_by_parent(self, node: Id) -> Bool {
  match node.parent.kind {
    :for_loop => node.role is :body | :target
    :while_loop => node.role is :body | :test
    :clause => node.role != :iterable

    // A lambda that's passed on, as to filter or sort, is usually called for each item.
    :lambda =>
      node.role == :body and (node.parent.role == :argument or node.parent.parent.kind == :keyword)
    else => false
  }
}

fn Calls.place_nodes(edit self) {
  for id: Id, node in @classes.names.tree.nodes {
    parent = node.parent
    is_inside = node.role == :body or node.kind == :parameter
    if parent.kind == :module_file or (parent.kind == :function and is_inside) {
      @frames.push(parent)
      @loops.push(none)
    } else if parent.kind == :parameter {
      // A default is worked out where the function is defined.
      @frames.push(@frames[parent.parent])
      @loops.push(@loops[parent.parent])
    } else {
      is_deferred =
        parent.kind == :lambda or (parent.kind == :generator and not @is_read_at_once(parent))
      @frames.push(if is_deferred { parent } else { @frames[parent] })
      @loops.push(if @is_repeated_by_parent(id) { parent } else { @loops[parent] })
    }

    if node.kind is :break_statement | :continue_statement and @loops[id] is some(around) {
      @jumps.get_or_insert(around, []).push(id)
    }
  }
}

fn Calls.find_functions(edit self) {
  for id: Id, node in @classes.names.tree.nodes {
    if node.kind == :function { @add_function(id) }
    if node.kind is not :return_statement | :suspend { continue }

    edit function = @functions.get(@frames[id]) else continue
    if node.kind == :suspend {
      function.is_lazy = true
      function.suspends.push(id)
    } else {
      function.returns.push(id)
    }
  }
}

fn Calls.add_function(edit self, definition: Id) {
  method = @classes.methods.get(definition)
  is_open = method is none | some(:wrapped | :wrapped_static)
  var function = Function { is_lazy: definition.is_async, is_open }
  name = @tree().child(definition, :target)
  is_plain = method is none and @tree().find_child(definition, :decorator) is none
  if is_plain and @classes.names.variable(name) is some(variable) and variable.bindings.size == 1 {
    function.is_open = variable.exposed_by is not none
    for mention in variable.mentions {
      if mention == name or @names().is_followed_import(mention) { continue }

      if mention.role == :callee {
        function.callers.push(mention.parent)
        @callees[mention.parent] = [definition]
      }

      if mention.role != :callee or @tree().unpacks_arguments(mention.parent) {
        function.is_open = true
      }
    }
  }

  @functions[definition] = function
}

fn Calls.add_methods(edit self) {
  for call in @objects.dispatches.keys().sorted() {
    for definition in Set.of(@entries(call).map(entry => entry.definition)) {
      edit function = @functions.get(definition) else continue
      function.callers.push(call)

      // A field's factory isn't called where it's named.
      if @classes.is_factory(call) { function.is_open = true }
      @callees.get_or_insert(call, []).push(definition)
    }
  }

  for method, kind in @classes.methods {
    if @objects.open.has(method)
        or kind is :getter | :setter
        or @classes.is_special_method(method) {
      @functions[method].is_open = true
    }
  }
}

// Returns the calls of each function.
pub fn Calls.callers(self) -> Map<Id, List<Id>> {
  Map.of_pairs(@functions.map((definition, function) => (definition, copy function.callers)))
}

// Groups the functions that lead to each other. Callers come before the functions that they call.
fn Calls.components(self, callers: Map<Id, List<Id>>) -> List<Set<Id>> {
  definitions = callers.keys()
  var numbers = Map<Id, Int>()
  for number, definition in definitions { numbers[definition] = number }
  calling = graph.Graph.of(definitions, (edges, definition) => {
    for call in callers[definition] {
      if numbers.get(@definition_around(call)) is some(caller) { edges.add(caller) }
    }
  })

  calling.strongly_connected_components()
    .to_lists()
    .map(component => Set.of(component.map(number => definitions[number])))
}

// A function that nothing here calls is there for someone else to call, and so are functions that
// only call each other.
pub fn Calls.find_uncalled(self, callers: Map<Id, List<Id>>, is_open: fn(Id) -> Bool) -> List<Id> {
  @components(callers).flat_map(members => {
    is_entered = members.any(member => {
      is_open(member) or callers[member].any(call => not members.has(@definition_around(call)))
    })

    if is_entered { [] } else { members.keys() }
  })
}

fn Calls.open_uncalled(edit self) {
  for definition in @find_uncalled(@callers(), each => @function(each).is_open) {
    @functions[definition].is_open = true
  }
}

// Recursion counts as one more loop. A property may run at any time, so its reads add none.
fn Calls.measure_depths(edit self) {
  for position, members in @components(@callers()) {
    var depth = 0, is_recursive = false
    for member in members {
      for call in @function(member).callers {
        if members.has(@definition_around(call)) {
          is_recursive = true
        } else if call.kind == :call {
          depth = max(depth, @depth(call))
        }
      }
    }

    may_repeat = is_recursive or members.any(member => {
      @function(member).is_open or @function(member).callers.any(call => @may_repeat(call))
    })

    for member in members {
      edit function = @functions.get(member) else panic("every def has an entry")
      function.depth = if is_recursive { depth + 1 } else { depth }
      function.may_repeat = may_repeat
      function.component = position
    }
  }
}
