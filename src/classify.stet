// Says which operation each use of a list is. Whatever isn't recognized is an escape.
part of survey

fn Survey.classify_source(self, node: Id) -> Operation {
  if not @flow.makes_list(node) or node.is_in_string { return :foreign }

  if @is_distinct(node) { :create_distinct } else { :create }
}

fn Survey.annotation_of(self, node: Id) -> Id? {
  if node.kind is :parameter | :function { return @tree().find_child(node, :annotation) }

  if node.role == :target { @tree().find_child(node.parent, :annotation) } else { none }
}

fn Survey.classify(self, node: Id) -> Operation? {
  if node.role == :target and node.parent.kind == :augmented_assign {
    is_tuple = @tree().child(node.parent, :value).kind is :tuple | :suspend
    is_extension = node.parent.text == "Add" and not is_tuple and @can_drop_assignment(node)
    return if is_extension { :extend } else { :rewrite }
  }

  if @flow.is_consumed(node) { return @classify_consumer(node) }

  is_named =
    node.access == :load and node.kind is :name | :attribute and not @flow.is_list_factory(node)
  if is_named or (node.kind == :call and not @flow.is_source(node)) { :pass_on } else { none }
}

// Whether a call could replace `+=` on this target. On a class's list, `self.ids += more` also
// gives the object that list for its own, and it keeps that if the class's is replaced.
fn Survey.can_drop_assignment(self, target: Id) -> Bool {
  attribute = @flow.attribute(target) else return true
  @flow.is_plain_name(target)
    and (not attribute.is_in_class
      or attribute.bindings.count(id => id.parent.kind != :augmented_assign) == 1)
}

fn Survey.classify_consumer(self, node: Id) -> Operation {
  if @tree().is_condition(node) { return :glance }
  if @is_iterated(node) { return :iterate }

  parent = node.parent
  match parent.kind {
    :binary_operation | :compare if @meets_special_method(node) => :escape
    :expression_statement => :glance
    :formatted_value => :as_list
    :binary_operation if parent.text is "Add" | "Mult" => :as_list
    :binary_operation if parent.text == "Mod" and parent.children[0].kind == :string => :as_list
    :compare => match parent.text {
      "In" | "NotIn" if node.role == :right => :contains
      "Is" | "IsNot" => :glance
      "Eq" | "NotEq" | "Lt" | "LtE" | "Gt" | "GtE" => :as_list
      else => :escape
    }
    :attribute if parent.role == :callee => @classify_method(parent)
    :subscript if node.role == :value => @classify_subscript(parent)
    :call if node.role == :argument => match @flow.names().called_builtin(parent) else "" {
      "bool" => :glance
      "len" => if @is_compared_with_zero(parent) { :glance } else { :size }
      "ascii" | "dict" | "format" | "isinstance" | "print" | "repr" | "str" => :as_list
      else => :escape
    }
    else => :escape
  }
}

// Whether another operand may be an object whose special method is handed this one.
fn Survey.meets_special_method(self, operand: Id) -> Bool {
  operation = operand.parent
  operation.text is not "In" | "NotIn" | "Is" | "IsNot"
    and operation.children.any(other => other != operand and @flow.calls.objects.hooks.has(other))
}

fn Survey.is_compared_with_zero(self, size: Id) -> Bool {
  @tree().is_condition(size)
    or (size.parent.kind == :compare and size.parent.children is [_, other] and other.text == "0")
}

fn Survey.classify_method(self, method: Id) -> Operation {
  call = method.parent
  arguments = call.children[1..]
  is_at_front = arguments is [first, ..] and first.kind == :integer and first.text == "0"
  if @flow.calls.is_followed(call) { return :escape }  // It's an object's own, and not a list's.
  if method.text == "sort" { return :reorder }
  if arguments.any(argument => argument.kind is :starred | :keyword) { return :escape }

  operation: Operation = match (method.text[..], arguments.size) {
    ("append", 1) => :append
    ("extend", 1) => :extend
    ("clear", 0) => :clear
    ("count", 1) => :count
    ("index", 1) => :index_of
    ("index", 2 | 3) => :item_at
    ("remove", 1) => :remove
    ("pop", 0) => :pop_last
    ("pop", 1) => if is_at_front { :pop_first } else { :rewrite }
    ("insert", 2) => if is_at_front { :push_first } else { :rewrite }
    ("reverse", 0) => :reorder
    ("copy", 0) => :as_list
    else => :escape
  }

  if not operation.changes() or operation.is_unseen() or @can_be_edited(method) { return operation }

  if operation.is_scan { :rewrite_scan } else { :rewrite }
}

// Python also accepts other spellings of a method's name, such as in full-width letters.
fn Survey.can_be_edited(self, method: Id) -> Bool {
  not method.is_in_string
    and method.parent.start == method.start
    and @tree().source(method).ends_with(method.text)
}

fn Survey.classify_subscript(self, subscript: Id) -> Operation {
  index = @tree().child(subscript, :index)
  is_first = index.kind == :integer and index.text == "0"
  is_last = index.kind == :unary_operation and @tree().source(index) == "-1"
  match subscript.access {
    :load if index.kind == :slice => :as_list
    :load => if is_first or is_last { :peek } else { :item_at }
    :delete if is_first => :delete_first
    else => :rewrite
  }
}

// Whether the only thing done with a node's value is to loop over it.
fn Survey.is_iterated(self, node: Id) -> Bool {
  @is_wrapped_in_iterator(node) or @reader_of(node) is not none
}

fn Survey.is_wrapped_in_iterator(self, node: Id) -> Bool {
  if node.role != :argument { return false }

  is_first = node.parent.children[1] == node
  match @flow.names().called_builtin(node.parent) else "" {
    "zip" => true
    "enumerate" | "iter" | "reversed" => is_first
    "filter" | "map" => not is_first
    else => false
  }
}

// Returns the loop, call or statement that reads a node's items and then lets go of it.
fn Survey.reader_of(self, node: Id) -> Id? {
  parent = node.parent
  is_read = match parent.kind {
    :for_loop | :clause => node.role == :iterable and not parent.is_async
    :assign =>
      parent.children is [pattern, _] and pattern.kind is :tuple | :list and pattern != node
    :augmented_assign => parent.text == "Add" and @flow.is_list(parent.children[0])
    :call if node.role == :argument and @copies_items_of_argument(parent) => true
    else => @flow.calls.is_read_at_once(node)
  }

  if is_read { parent } else { none }
}

fn Survey.copies_items_of_argument(self, call: Id) -> Bool {
  [callee, _] = call.children else return false
  if callee.kind != :attribute { return false }

  receiver = @tree().child(callee, :value)
  (callee.text == "extend" and @flow.is_list(receiver)) or @is_dict_fromkeys(callee)
}

fn Survey.is_dict_fromkeys(self, callee: Id) -> Bool {
  @tree().source(callee) == "dict.fromkeys" and @flow.names().is_builtin_at(callee, "dict")
}
