// Follows objects through the special methods that an operator, a `with` or a builtin runs.
part of objects

// Each is the name of an operator in Python's ast, and the stem of its special method.
const operator_stems: Map<Text, Text> = Map.of_pairs([
  ("Add", "add"),
  ("Sub", "sub"),
  ("Mult", "mul"),
  ("MatMult", "matmul"),
  ("Div", "truediv"),
  ("FloorDiv", "floordiv"),
  ("Mod", "mod"),
  ("Pow", "pow"),
  ("LShift", "lshift"),
  ("RShift", "rshift"),
  ("BitOr", "or"),
  ("BitXor", "xor"),
  ("BitAnd", "and"),
  ("USub", "neg"),
  ("UAdd", "pos"),
  ("Invert", "invert"),
])

const comparisons: [Str] = ["__eq__", "__ne__", "__lt__", "__le__", "__gt__", "__ge__"]

// Any other special method counts as called by unseen code.
fn is_followed_special(name: Str) -> Bool {
  comparisons.has(name)
    or name is "__contains__" | "__enter__" | "__iter__" | "__call__"
    or operator_stems.any((_, stem) => ["", "r", "i"].any(side => name == "__{side}{stem}__"))
}

// Runs an object's special method on an operand, and returns whether it's sure to have one.
fn Tracker.run_special(edit self, class: Id, name: Str, operand: Cell?, result: Cell) -> Bool {
  meaning = @classes().look_up(class, name)
  for method in meaning.methods { @run(method, operand, result) }
  not meaning.methods.is_empty() and not meaning.may_be_inherited_unseen
}

fn Tracker.run(edit self, method: Id, operand: Cell?, result: Cell?) {
  if operand is some(from) {
    @connect(from, @tree().parameter_at(method, 1).map(id => Cell.node(id)) else :lost(method))
  }

  to = result else return
  if @calls.function(method).is_lazy { @put(to, :unseen) } else { @connect(:node(method), to) }
}

// Takes one operand of `a + b`, `-a` or `a += b`.
fn Tracker.operate(edit self, operand: Id, value: Value) {
  operation = operand.parent
  stem = operator_stems.get(operation.text) else return
  is_left = operand == operation.children[0]
  is_in_place = operation.kind == :augmented_assign
  result = Cell.node(if is_in_place { operation.children[0] } else { operation })
  :object(class) = value else {
    if not @leaves_in_sight(operand, value) { @lose(value, operand) }
    return if is_left {
      @put(result, if value == :builtin { :builtin } else { :unseen })
    }
  }

  other = operation.children.first_where(child => child != operand).map(id => Cell.node(id))
  if not is_left {
    if stem == "mod" { @look_at(operand, class, :show) }
    _ = @run_special(class, "__r{stem}__", other, result)
    return
  }

  has_own = is_in_place and @run_special(class, "__i{stem}__", other, result)
  if not @run_special(class, "__{stem}__", other, result) and not has_own { @put(result, :unseen) }
}

// Takes one operand of a comparison, which may be a chain such as `a < b in c`.
fn Tracker.compare(edit self, operand: Id, class: Id) {
  comparison = operand.parent
  for at, operator in comparison.text.split(' ').list() {
    (left, right) = (comparison.children[at], comparison.children[at + 1])
    if operator is "Is" | "IsNot" or (operand != left and operand != right) { continue }

    if operator is not "In" | "NotIn" {
      @compare_with(operand, class, :node(if operand == left { right } else { left }))
    } else if operand == left {
      @compare_with(operand, class, :anything)
    } else {
      _ = @run_special(class, "__contains__", :node(left), :node(comparison))
    }
  }
}

fn Tracker.compare_with(edit self, operand: Id, class: Id, other: Cell) {
  @look_at(operand, class, :compare)
  for name in comparisons { _ = @run_special(class, name, other, :node(operand.parent)) }
}

// Takes the `a` of `with a as b`.
fn Tracker.enter_with(edit self, manager: Id, value: Value) {
  target = manager.parent.children.get(1) else return
  is_followed = value is :object(class)
    and not manager.parent.parent.is_async
    and @run_special(class, "__enter__", none, :node(target))
  if not is_followed { @put(:node(target), :unseen) }
}

// The call counts as unseen for lists, since a special method's parameters aren't followed for
// them.
fn Tracker.call_object(edit self, call: Id, class: Id) {
  @dispatch(call).may_be_unseen = true
  meaning = @classes().look_up(class, "__call__")
  for definition in meaning.methods { @link(call, Entry { definition, style: :bound }) }
  if meaning.may_be_inherited_unseen or meaning.has_variable { @call_unseen(call) }
}

// Reads, assigns or deletes a property. Only a read is followed for lists.
fn Tracker.use_property(edit self, node: Id, meaning: Meaning) {
  @found.hooks.add(node)
  for definition in meaning.methods {
    if @classes().methods[definition] == :getter {
      @dispatch(node).entries.add(Entry { definition, style: :bound })
      if node.access != :load { @dispatch(node).may_be_unseen = true }
      if @is_read(node) { @run(definition, none, :node(node)) }
    } else if node.access == :store {
      @run(definition, :node(node), none)
    }
  }
}
