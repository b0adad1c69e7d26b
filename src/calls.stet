// Works out which functions each call may reach, and how many loops are around each node.
part paths

import graph
import ./names { Names }
import ./python { Kind, Role }
import ./syntax { Id, Tree }

pub data Function {
  callers: List<Id> = [],
  returns: List<Id> = [],    // its return statements
  suspends: List<Id> = [],   // its yields and awaits
  is_open: Bool = false,     // whether unseen code may call it
  is_lazy: Bool = false,     // whether its body runs later than the call, as a generator's does
  depth: Int = 0,            // the most loops around any chain of calls to it
  may_repeat: Bool = false,  // whether it may be called many times
  component: Int = 0,        // the same number for functions that lead to each other
}

pub type Calls {
  pub readonly names: read Names,
  pub readonly functions: Map<Id, Function> = Map(),
  callees: Map<Id, List<Id>> = Map(),
  frames: SideTable<Id, Id> = SideTable.new(),
  loops: SideTable<Id, Id?> = SideTable.new(),
  jumps: Map<Id, List<Id>> = Map(),  // the breaks and continues of each loop
}

pub fn Calls.new(names: Names) -> Calls {
  var calls = Calls { names }
  calls.place_nodes()
  calls.find_functions()
  calls.measure_depths()
  calls
}

// Returns the functions that a call may reach.
pub fn Calls.callees(self, call: Id) -> [Id] { @callees.get(call) else [] }

// Whether a call is sure to reach the scripts' own code.
pub fn Calls.is_followed(self, call: Id) -> Bool { @callees.has(call) }

// Returns the functions that may run before a call returns.
pub fn Calls.run_by(self, call: Id) -> List<Id> {
  @callees(call).filter(definition => not @function(definition).is_lazy)
}

// Whether one of those is sure to.
pub fn Calls.is_sure_to_run(self, call: Id) -> Bool {
  @is_followed(call) and @callees(call).all(definition => not @function(definition).is_lazy)
}

pub fn Calls.function(self, definition: Id) -> read Function {
  @functions.get(definition) else panic("every def has an entry")
}

// Returns the module, function, lambda or lazy generator as part of which a node runs.
pub fn Calls.frame(self, node: Id) -> Id { @frames[node] }

// Returns the module, function or lambda whose paths a node is on.
pub fn Calls.running_frame(self, node: Id) -> Id {
  var frame = @frames[node]
  while frame.kind == :generator { frame = @frames[frame] }
  frame
}

// Returns the innermost loop that repeats a node, within its def.
pub fn Calls.loop_around(self, node: Id) -> Id? { @loops[node] }

// Whether a frame may run at any time, and not just at the calls that `callers` lists.
pub fn Calls.runs_unseen(self, frame: Id) -> Bool {
  match frame.kind {
    :module_file => false
    :function => @function(frame).is_open or @function(frame).is_lazy
    else => true
  }
}

// Counts the loops around a node, including those around the calls that lead to it.
pub fn Calls.depth(self, node: Id) -> Int {
  var depth = @functions.get(@definition_around(node))?.depth else 0
  var inner = node
  while @loops[inner] is some(around) {
    depth += 1
    inner = around
  }

  depth
}

// Whether a node may run many times. Unseen code may call a function or a lambda any number of
// times.
pub fn Calls.may_repeat(self, node: Id) -> Bool {
  frame = @frames[node]
  @loops[node] is not none or match frame.kind {
    :function => @function(frame).may_repeat
    :generator => @may_repeat(frame)
    else => frame.kind == :lambda
  }
}

// Whether a call can lead back to the function that makes it.
pub fn Calls.is_recursive(self, call: Id) -> Bool {
  @callees(call).any(callee => {
    @functions.get(@definition_around(call))?.component == @function(callee).component
  })
}

fn Calls.definition_around(self, node: Id) -> Id {
  var frame = @frames[node]
  while frame.kind is :lambda | :generator { frame = @frames[frame] }
  frame
}

// Whether a node's parent just loops over its value, there and then, and doesn't keep it.
pub fn Calls.is_read_at_once(self, node: Id) -> Bool {
  call = node.parent
  if call.kind == :starred { return true }
  if node.role != :argument or call.children[1] != node { return false }

  callee = @names.tree.child(call, :callee)
  if callee.kind == :attribute {
    return callee.text == "join" and @names.tree.child(callee, :value).kind == :string
  }

  match @names.called_builtin(call) else "" {
    "all" | "any" | "frozenset" | "list" | "next" | "set" | "sorted" | "sum" | "tuple" => true
    "min" | "max" => @names.tree.children_as(call, :argument).size == 1
    else => false
  }
}

// Returns the call that a node is an argument of, by position or by keyword.
pub fn Calls.call_given(self, argument: Id) -> Id? {
  if argument.parent.kind == :keyword { return argument.parent.parent }

  if argument.role == :argument { argument.parent } else { none }
}

pub fn Calls.arguments_of(self, call: Id) -> List<Id> {
  call.children[1..].map(child => if child.kind == :keyword { child.children[0] } else { child })
}

// Returns the parameters that an argument may be passed to.
pub fn Calls.parameters_for(self, argument: Id) -> List<Id> {
  call = @call_given(argument) else return []
  @callees(call).filter_map(function => @parameter_in(function, argument))
}

// Whether an argument is sure to go to one of those.
pub fn Calls.is_received(self, argument: Id) -> Bool {
  call = @call_given(argument) else return false
  @is_followed(call) and @parameters_for(argument).size == @callees(call).size
}

fn Calls.parameter_in(self, function: Id, argument: Id) -> Id? {
  if argument.parent.kind == :keyword {
    return try function.children.first_where(
      child => child.role is :positional | :keyword_only and child.text == argument.parent.text
    )
  }

  earlier = @names.tree.children_as(argument.parent, :argument).filter(other => other <= argument)
  if earlier.any(other => other.kind == :starred) { return none }

  parameters = function.children.filter(child => child.role is :positional_only | :positional)
  try parameters.get(earlier.size - 1)
}

// Whether a node is a parameter of a function that a call may reach.
pub fn Calls.sets_parameter(self, call: Id, node: Id) -> Bool {
  node.kind == :parameter and @callees(call).has(node.parent)
}

// Returns the argument that a call passes to a parameter.
pub fn Calls.argument_for(self, call: Id, parameter: Id) -> Id? {
  try @arguments_of(call).first_where(each => @parameters_for(each).has(parameter))
}

fn Calls.is_repeated_by_parent(self, node: Id) -> Bool {
  match node.parent.kind {
    :for_loop => node.role is :body | :target
    :while_loop => node.role is :body | :test
    :clause => node.role != :iterable

    // A lambda that's passed on, as to filter or sort, is usually called for each item.
    :lambda =>
      node.role == :body and (node.parent.role == :argument or node.parent.parent.kind == :keyword)
    else => false
  }
}

fn Calls.place_nodes(edit self) {
  for id: Id, node in @names.tree.nodes {
    parent = node.parent
    is_inside = node.role == :body or node.kind == :parameter
    if parent.kind == :module_file or (parent.kind == :function and is_inside) {
      @frames.push(parent)
      @loops.push(none)
    } else if parent.kind == :parameter {
      // A default is worked out where the function is defined.
      @frames.push(@frames[parent.parent])
      @loops.push(@loops[parent.parent])
    } else {
      is_deferred =
        parent.kind == :lambda or (parent.kind == :generator and not @is_read_at_once(parent))
      @frames.push(if is_deferred { parent } else { @frames[parent] })
      @loops.push(if @is_repeated_by_parent(id) { parent } else { @loops[parent] })
    }

    if node.kind is :break_statement | :continue_statement and @loops[id] is some(around) {
      @jumps.get_or_insert(around, []).push(id)
    }
  }
}

fn Calls.find_functions(edit self) {
  for id: Id, node in @names.tree.nodes {
    if node.kind == :function { @add_function(id) }
    if node.kind is not :return_statement | :suspend { continue }

    edit function = @functions.get(@frames[id]) else continue
    if node.kind == :suspend {
      function.is_lazy = true
      function.suspends.push(id)
    } else {
      function.returns.push(id)
    }
  }
}

fn Calls.add_function(edit self, definition: Id) {
  var function = Function { is_lazy: definition.is_async, is_open: true }
  name = @names.tree.child(definition, :target)
  is_plain = @names.tree.find_child(definition, :decorator) is none
  if is_plain and @names.variable(name) is some(variable) and variable.bindings.size == 1 {
    function.is_open = variable.exposed_by is not none
    for mention in variable.mentions {
      if mention == name or @names.is_followed_import(mention) { continue }

      if mention.role == :callee {
        function.callers.push(mention.parent)
        @callees[mention.parent] = [definition]
      }

      if mention.role != :callee or @unpacks_arguments(mention.parent) { function.is_open = true }
    }
  }

  // What nothing here calls is there for someone else to call.
  if function.callers.all(call => @names.tree.holds(definition, call)) { function.is_open = true }
  @functions[definition] = function
}

pub fn Calls.unpacks_arguments(self, call: Id) -> Bool {
  call.children.any(
    child => child.kind == :starred or (child.kind == :keyword and child.text == "")
  )
}

// Visits callers before the functions that they call. Recursion counts as one more loop.
fn Calls.measure_depths(edit self) {
  definitions = @functions.keys()
  var numbers = Map<Id, Int>()
  for number, definition in definitions { numbers[definition] = number }
  callers = graph.Graph.of(definitions, (edges, definition) => {
    for call in @function(definition).callers {
      if numbers.get(@definition_around(call)) is some(caller) { edges.add(caller) }
    }
  })

  for position, component in callers.strongly_connected_components().to_lists() {
    members = Set.of(component.map(number => definitions[number]))
    var depth = 0, is_recursive = false
    for member in members {
      for call in @function(member).callers {
        if members.has(@definition_around(call)) {
          is_recursive = true
        } else {
          depth = max(depth, @depth(call))
        }
      }
    }

    // Functions that only call each other are there for someone else to call.
    is_entered = members.any(member => {
      function = @function(member)
      function.is_open or function.callers.any(call => not members.has(@definition_around(call)))
    })

    may_repeat = is_recursive or members.any(member => {
      @function(member).is_open or @function(member).callers.any(call => @may_repeat(call))
    })

    for member in members {
      edit function = @functions.get(member) else panic("every def has an entry")
      function.depth = if is_recursive { depth + 1 } else { depth }
      if not is_entered { function.is_open = true }
      function.may_repeat = may_repeat
      function.component = position
    }
  }
}
