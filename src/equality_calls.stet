// Makes the links that carry an object with its own equality into and out of calls. What unseen
// code returns may be anything that the call gave it.
part of equality

fn Tracer.link_function(edit self, function: Id) {
  is_lambda = function.kind == :lambda
  name = if is_lambda { function } else { @tree().child(function, :target) }
  @give(if is_lambda { @tree().child(function, :body) } else { function }, [], name, [:result])
  @link_parameters(name, function)
  for decorator in @tree().children_as(function, :decorator) {
    for binding in @flow.bindings_of(decorator) {
      given = @tree().find_child(binding.parent, :positional) else continue
      @give(binding.parent, [:result], name, [:result])
      @give(given, [:argument(none)], name, [:argument(none)])
    }
  }
}

fn Tracer.link_parameters(edit self, name: Id, function: Id) {
  var parameters = function.children.filter(child => child.kind == :parameter)
  if @flow.calls.classes.first_parameter(function) is not none { _ = parameters.remove(0) }
  for at, parameter in parameters {
    if parameter.role == :other {
      @give(name, [:argument(none)], parameter, [:item])
    } else {
      @give(name, [:argument("{at}")], parameter, [])
      @give(name, [:argument(parameter.text)], parameter, [])
    }
  }
}

fn Tracer.link_call(edit self, call: Id) {
  calls = @flow.calls
  callee = call.children[0]
  arguments = @tree().arguments_of(call)
  for class in calls.made_by(call) { @share(class, [], call, []) }
  for definition in calls.callees(call) { @share(definition, [], call, []) }
  if not calls.is_followed(call) { @give(callee, [:result], call, []) }

  for at, argument in arguments {
    if calls.is_received(argument) { continue }

    if argument.kind == :starred {
      @give(argument.children[0], [:item], callee, [:argument(none)], :change)
    } else if argument.parent.kind != :keyword {
      @give(argument, [], callee, [:argument("{at}")], :change)
    } else if argument.parent.text == "" {
      @give(argument, [:item], callee, [:argument(none)], :change)
    } else {
      @give(argument, [], callee, [:argument(argument.parent.text)], :change)
    }
  }

  is_known = calls.is_followed(call)
    or (arguments.all(argument => argument.kind != :starred)
      and (@link_builtin(call) or @link_method(call)))
  if not is_known and not @reaches_own_code(call) { @link_unseen(call, arguments) }
}

// Whether a call looks like one of the scripts' own functions, which the other links lead through.
fn Tracer.reaches_own_code(self, call: Id) -> Bool {
  callee = call.children[0]
  @flow.calls.classes.may_be_function(callee)
    or not @flow.calls.callees(call).is_empty()
    or @unfollowed.has(@flow.group(callee))
    or (callee.kind == :attribute
      and @flow.method_names.has(callee.text)
      and not @flow.is_imported(callee))
}

fn Tracer.link_unseen(edit self, call: Id, arguments: [Id]) {
  callee = call.children[0]
  if callee.kind == :attribute {
    @give(callee.children[0], [:item, :anything], call, [:anything])
  }

  if callee.text.starts_with("heappush") or callee.text.starts_with("insort") {
    if arguments is [list, item, ..] { @share(item, [], list, [:item], :change) }
  }

  all_given = arguments.map(each => if each.kind == :starred { each.children[0] } else { each })
  for given in all_given {
    @give(given, [:anything], call, [:anything])
    if looks_like_class(callee.text) {
      @give(given, [:anything], call, [:attribute(none), :anything])
    }

    if not @may_be_called(given) { continue }

    for other in all_given.filter(each => each != given) {
      @give(other, [:anything], given, [:argument(none), :anything], :change)
    }
  }
}

// A record, such as a named tuple, keeps what it's given in its attributes.
fn looks_like_class(name: Str) -> Bool { name.get(0) is not some('a'..='z') }

fn Tracer.may_be_called(self, node: Id) -> Bool {
  classes = @flow.calls.classes
  classes.may_be_function(node)
    or classes.class_named(node) is not none
    or (node.kind == :attribute and @flow.method_names.has(node.text))
}

// These two return false for a call that they don't know.
fn Tracer.link_builtin(edit self, call: Id) -> Bool {
  arguments = @tree().children_as(call, :argument)
  match (@flow.names().called_builtin(call) else "", arguments[..]) {
    ("list" | "tuple" | "set" | "frozenset" | "reversed" | "iter", [items]) =>
      @share_items(items, call, [:item])
    ("sorted", [items]) => {
      @share_items(items, call, [:item])
      @link_keywords(call, items)
    }
    ("min" | "max" | "next", [items]) => {
      @share_items(items, call, [])
      @link_keywords(call, items)
    }
    ("enumerate", [items, ..]) => @share_items(items, call, [:item, :at("1")])
    ("zip", _) => for at, items in arguments { @share_items(items, call, [:item, :at("{at}")]) }
    ("filter", [function, items]) => {
      @share_items(items, call, [:item])
      @give(items, [@turn_of(items)], function, [:argument("0")], :change)
    }
    ("map", [function, items]) => {
      @link_mapped(function, items, call)
      @give(items, [@turn_of(items)], function, [:argument("0")], :change)
    }
    ("getattr", [owner, name, ..]) if name.kind == :string => {
      @share(owner, [:attribute(name.unquoted())], call, [])
      for default in arguments[2..] { @share(default, [], call, []) }
    }
    ("dict", []) if not @tree().unpacks_arguments(call) => for keyword in call.children[1..] {
      @share(keyword.children[0], [], call, [:at("'{keyword.text}'")])
    }
    (name, _) => return plain_builtins.has(name)
  }

  true
}

fn Tracer.link_mapped(edit self, function: Id, items: Id, call: Id) {
  @give(function, [:result], call, [:item])
  if function.children is [getter, name] and getter.text == "attrgetter" {
    @share(items, [:item, :attribute(name.unquoted())], call, [:item])
  } else if not @may_be_called(function) and not plain_builtins.has(function.text) {
    @give(items, [:anything], call, [:item, :anything])
    if looks_like_class(function.text) {
      @give(items, [:anything], call, [:item, :attribute(none), :anything])
    }
  }
}

// What these return is sure to be Python's own.
const plain_builtins: [Str] = [
  "all", "any", "ascii", "bool", "bytes", "callable", "float", "format", "hasattr", "hash", "id",
  "int", "isinstance", "len", "open", "ord", "print", "range", "repr", "str",
]

fn Tracer.link_keywords(edit self, call: Id, items: Id) {
  for keyword in @tree().children_as(call, :keyword) {
    value = keyword.children[0]
    if keyword.text == "key" {
      @give(items, [@turn_of(items)], value, [:argument("0")], :change)
    }

    if keyword.text == "default" { @share(value, [], call, []) }
  }
}

// Takes a call that may be of a container's method.
fn Tracer.link_method(edit self, call: Id) -> Bool {
  method = call.children[0]
  if method.kind != :attribute { return false }

  container = method.children[0]
  arguments = @tree().children_as(call, :argument)
  match (method.text[..], arguments[..]) {
    ("append" | "appendleft" | "add" | "put" | "put_nowait", [item]) | ("insert", [_, item]) =>
      @share(item, [], container, [:item], :change)
    ("extend" | "extendleft", [items]) => @share_items(items, container, [:item], :change)
    ("update", _) => for given in @tree().arguments_of(call) {
      @give(given, [:anything], container, [:item, :anything], :change)
    }
    ("setdefault", [key, value]) => {
      @link_entry(container, key, value, :change)
      @share(container, [@entry_of(container, key)], call, [])
    }
    ("get" | "pop", [key, ..]) => {
      @share(container, [@entry_of(container, key)], call, [])
      for default in arguments[1..] { @share(default, [], call, []) }
    }
    ("get" | "pop" | "popleft", []) => @share(container, [:item], call, [])
    ("copy", []) => @share(container, [], call, [])
    ("keys", []) => @give(container, [:key], call, [:item])
    ("values", []) => @share(container, [:value], call, [:item])
    ("items", []) => {
      @give(container, [:key], call, [:item, :at("0")])
      @share(container, [:value], call, [:item, :at("1")])
    }
    ("sort", []) => @link_keywords(call, container)
    (name, _) => return name is "count" | "index" | "join" | "format" | "startswith" | "endswith"
  }

  true
}
