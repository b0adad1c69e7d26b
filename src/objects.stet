// Works out which classes' objects each expression may be, and so which methods a call may reach,
// and which objects are out of sight.
//
// The objects of one class aren't told apart. Values spread from cell to cell until nothing
// changes.
part attributes, dispatch, generated, operators, sight

import graph
import ./calls { Calls, Entry, Style }
import ./classes { Classes, Field, Meaning, is_special }
import ./names { Names, VariableId }
import ./syntax { Id, Tree }

// What a call may reach. Reading a property counts as a call of its getter.
pub data Dispatch {
  entries: Set<Entry> = Set(),
  made: Set<Id> = Set(),        // the classes whose objects it makes
  may_be_unseen: Bool = false,  // whether it may do anything else
}

pub data Objects {
  attributes: Map<Id, Attribute> = Map(),
  first_mentions: Map<Id, Id> = Map(),  // for each mention of an attribute
  dispatches: Map<Id, Dispatch> = Map(),
  open: Set<Id> = Set(),  // the functions that unseen code may call
  unpacked_fields: Set<Id> = Set(),  // those that a `*` or a `**` may be passed to
  hooks: Set<Id> = Set(),  // the nodes at which a property or a special method may run
  strays: Set<Id> = Set(),  // the mentions of an attribute that may mean something else too
  // the nodes that may be an object whose class defines its own equality or hash, or such a class
  with_own_equality: List<Id> = [],
  making_own_equality: List<Id> = [],
}

// None isn't a value here, since nothing can be done with it.
type Value =
  | object(Id)
  | class(Id)
  | method_of(Id)  // a method that's bound to this class, or to one of its objects
  | tuple(Id)      // one that's on its way to be taken apart
  | builtin        // a string, a container or the like
  | unseen
  | tangled  // any of too many objects to follow, which always comes along with `unseen`

// Most nodes only ever hold these, so they take no set.
data Plain { builtin: Bool = false, unseen: Bool = false }

// Objects are followed exactly until nodes have been given this many beyond the size of a crowd.
// That takes hundreds of classes with a base in common.
const max_crowded = 500_000
const crowd_size = 16

// What has attributes: all of a class's objects, or the class itself.
type Owner = objects(Id) | body(Id)

data Slot { owner: Owner, name: Text }

type Cell =
  | node(Id)  // For a def, that's its result.
  | variable(VariableId)
  | anything  // It only holds `unseen`.
  | slot(Slot)
  | held_by(Owner)      // all that's in its slots
  | written_to(Owner)   // what unseen code may put in any of them
  | called_on(Id, Id)   // a class's variable that this node calls, on an object of this class
  | in_field(Id, Look)  // what this node shows or compares, inside a dataclass
  | handed(Id)          // this argument of an unseen call, or item of a container
  | lost(Id)            // what goes out of sight at this node

type Tracker {
  calls: read Calls,
  found: Objects = Objects {},
  plain: SideTable<Id, Plain>,
  values: Map<Cell, Set<Value>> = Map(),
  room: Int,  // for how many more values in crowded nodes
  crowded_out: Set<Value> = Set(),
  edges: Map<Cell, Set<Cell>> = Map(),
  pending: List<(Cell, Value)> = [],
  made: Set<Id> = Set(),
  sight: Sight = Sight {},
  accesses: Accesses = Accesses {},
}

fn Tracker.tree(self) -> read Tree { @calls.tree() }
fn Tracker.names(self) -> read Names { @calls.names() }
fn Tracker.classes(self) -> read Classes { @calls.classes }

// `calls` only has to know the calls of plain functions.
pub fn find_objects(calls: Calls) -> Objects { track(calls).found }

fn track(calls: Calls, room: Int = max_crowded) -> Tracker {
  var tracker = Tracker { calls, room, plain: SideTable.filled(calls.tree().nodes, Plain {}) }
  tracker.put(:anything, :unseen)
  for id: Id, _ in calls.tree().nodes { tracker.start(id) }
  tracker.settle()
  tracker.lose_unmade()
  tracker.open_uncalled()
  tracker.gather_attributes()
  tracker.list_own_equality_sources()
  tracker
}

// equality.stet follows these on from here, through containers and unseen code.
fn Tracker.list_own_equality_sources(edit self) {
  classes = Set.of(@classes().all.keys().filter(class => @classes().has_own_equality(class)))
  if classes.is_empty() { return }

  for id: Id, _ in @calls.tree().nodes {
    values = @values.get(:node(id)) else continue
    if values.any(value => value == :tangled or (value is :object(class) and classes.has(class))) {
      @found.with_own_equality.push(id)
    }

    if values.any(value => value == :tangled or (value is :class(class) and classes.has(class))) {
      @found.making_own_equality.push(id)
    }
  }
}

fn Tracker.settle(edit self) {
  loop {
    while @pending.pop() is some((cell, value)) { @spread(cell, value) }
    if @sight.losses.is_empty() { return }

    @apply_losses()
  }
}

fn Tracker.put(edit self, cell: Cell, value: Value) {
  if value is :tuple(tuple) and not @passes_on(cell, tuple) {
    for item in tuple.children { @connect(:node(item), :handed(item)) }
    return @put(cell, :builtin)
  }

  is_new = match (cell, value) {
    (:node(node), :builtin) => not replace(edit @plain[node].builtin, true)
    (:node(node), :unseen) => not replace(edit @plain[node].unseen, true)
    (:node(node), :object(_) | :class(_) | :method_of(_)) => @admit(node, value)
    (:handed(_), _) => true  // Only its own node gives it values, and gives each once.
    (:lost(_), :builtin | :unseen) => false
    else => @values.get_or_insert(cell, Set()).add(value)
  }

  if is_new { @pending.push((cell, value)) }
}

// What there's no room for goes out of sight, as if it had passed through unseen code.
fn Tracker.admit(edit self, node: Id, value: Value) -> Bool {
  edit held = @values.get_or_insert(:node(node), Set())
  if held.size < crowd_size or held.has(value) { return held.add(value) }
  if @room > 0 {
    @room -= 1
    return held.add(value)
  }

  if @crowded_out.add(value) { @lose(value, node) }
  @put(:node(node), :unseen)
  @put(:node(node), :tangled)
  false
}

fn Tracker.values_in(self, cell: Cell) -> List<Value> {
  var found = @values.get(cell)?.keys() else []
  if cell is :node(node) {
    if @plain[node].builtin { found.push(:builtin) }
    if @plain[node].unseen { found.push(:unseen) }
  }

  found
}

fn Tracker.connect(edit self, from: Cell, to: Cell) {
  if not @edges.get_or_insert(from, Set()).add(to) { return }

  for value in @values_in(from) { @put(to, value) }
}

// A tuple is only followed as far as `a, b = x, y` or `a, b = f()`.
fn Tracker.passes_on(self, cell: Cell, tuple: Id) -> Bool {
  :node(node) = cell else return false
  if node.access == :store {
    return node.kind == :tuple
      and node.children.size == tuple.children.size
      and (copy node.children + tuple.children).all(item => item.kind != :starred)
  }

  node.kind == :function or node.parent.kind is :assign | :return_statement
}

// Gives a node the value that it has by itself, if any.
fn Tracker.start(edit self, node: Id) {
  if @classes().body_of(node) is some(class) and not @classes().may_be_function(node) {
    @touch(node, :body(class))
    @declare(node, :body(class))
  }

  if node.access == :store { return @start_target(node) }

  match node.kind {
    :name if node.access == :load and @names().variable_id(node) is none => {
      @put(:node(node), if node.text == "NotImplemented" { :builtin } else { :unseen })
      if node.text == "__class__" { @lose_class_around(node) }
    }
    :function => {
      is_run_unseen = @classes().is_special_method(node) and not is_followed_special(node.text)
      if is_run_unseen or @calls.function(node).is_open { @open(node) }
    }
    :class => if @classes().all[node].hidden_by is some(cause) { @lose(:class(node), cause) }
    :call => @start_call(node)
    :tuple => @put(:node(node), :tuple(node))
    :string | :integer | :other_constant | :compare | :other => @put(:node(node), :builtin)
    :list | :set | :dict | :generator => @put(:node(node), :builtin)
    :list_comprehension | :set_comprehension | :dict_comprehension => @put(:node(node), :builtin)
    :unary_operation if node.text == "Not" => @put(:node(node), :builtin)
    :subscript | :suspend | :lambda => @put(:node(node), :unseen)
    else => {}
  }
}

fn Tracker.start_target(edit self, target: Id) {
  if @names().variable_id(target) is some(id) and @names().variables[id].exposed_by is some(cause) {
    @connect(:variable(id), :lost(cause))
    @put(:variable(id), :unseen)
    if @classes().body_of(target) is some(class) { @expose_member(target, class, cause) }
  }

  parent = target.parent
  if parent.kind == :class { return @put(:node(target), :class(parent)) }

  is_given = match parent.kind {
    :assign | :annotated_assign | :walrus | :tuple | :list | :starred => true
    :augmented_assign => true
    :imported if @tree().value_imported_in_class(parent) is not none => true
    :other => parent.parent.kind == :with_statement
    :function => (target.kind == :parameter and target.role != :other)
      or (target.role == :target and @classes().methods.has(parent))
    else => @names().is_followed_import(target) and not @names().is_module(target)
  }

  if not is_given { @put(:node(target), :unseen) }
}

fn Tracker.spread(edit self, cell: Cell, value: Value) {
  for next in @edges.get(cell)?.keys() else [] { @put(next, value) }
  match cell {
    :node(node) => {
      @note_mixing(node, value)
      if node.access == :store { @store(node, value) }
      if @is_read(node) and node.kind != :function { @consume(node, value) }
    }
    :variable(id) => for mention in @calls.classes.names.variables[id].mentions {
      if @is_read(mention) { @put(:node(mention), value) }
    }
    :called_on(node, class) => if value == :unseen { @lose(:object(class), node) }
    :in_field(node, look) => if value is :object(class) { @look_at_field(node, class, look) }
    :handed(node) => @hand_over(node, value)
    :lost(cause) => @lose(value, cause)
    :anything | :slot(_) | :held_by(_) | :written_to(_) => {}
  }
}

fn Tracker.is_read(self, node: Id) -> Bool {
  node.access == :load or node.parent.kind == :augmented_assign
}

// An attribute's value goes to its slots by the edges that its receiver has made.
fn Tracker.store(edit self, target: Id, value: Value) {
  if @names().variable_id(target) is some(id) {
    @put(:variable(id), value)
    if @classes().body_of(target) is some(class) { @store_in_class(target, class, value) }
  } else if target.kind == :subscript {
    @lose(value, target)
  } else if value is :tuple(tuple) {
    for at, item in tuple.children { @connect(:node(item), :node(target.children[at])) }
  } else if target.kind != :attribute {
    for item in target.children { @put(:node(item), :unseen) }
  } else if value is :object(class) and @classes().is_descriptor(class) {
    @connect(:node(target.children[0]), :lost(target))
  }
}

// Any property or special method may run on a tangled value, and may give another such value.
fn Tracker.tangle_around(edit self, node: Id) {
  parent = node.parent
  @found.hooks.add(if parent.kind == :attribute { parent } else { node })
  is_operand = parent.kind is :attribute | :binary_operation | :unary_operation
  if is_operand or node.role == :callee {
    @put(:node(parent), :unseen)
    @put(:node(parent), :tangled)
  }
}

// Does with a value what the code around its node does.
fn Tracker.consume(edit self, node: Id, value: Value) {
  parent = node.parent
  if value == :tangled { @tangle_around(node) }
  if parent.kind == :attribute { return @access(parent, value) }
  if value is :object(class) and @classes().all[class].has_special_methods {
    @found.hooks.add(node)
  }

  if @calls.super_class(node) is not none { return @lose(value, node) }
  if node.role == :callee { return @call(parent, value) }
  if @tree().call_given(node) is not none or parent.kind == :tuple { return }

  match parent.kind {
    :assign | :annotated_assign | :walrus | :imported if node.role == :value => {
      for target in @tree().children_as(parent, :target) { @put(:node(target), value) }
      if parent.kind == :walrus { @put(:node(parent), value) }
    }
    :bool_operation if @tree().is_condition(parent) => {}
    :conditional | :bool_operation | :parameter if node.role is not :test | :annotation =>
      @put(:node(parent), value)
    :return_statement if not @calls.function(@calls.frame(node)).is_lazy =>
      @put(:node(@calls.frame(node)), value)
    :binary_operation | :unary_operation | :augmented_assign => @operate(node, value)
    :compare if value is :object(class) => @compare(node, class)
    :formatted_value => if value is :object(class) { @look_at(node, class, :show) }
    :other if parent.parent.kind == :with_statement => @enter_with(node, value)
    else => if value is not :builtin | :unseen and not @leaves_in_sight(node, value) {
      @lose(value, node)
    }
  }
}
