// Works out whether timeit may be given text to run, which can reach every script's globals.
part of names

// Whether an attribute or an import gets at one of timeit's timers, and that may be given text.
fn Names.may_time_text(self, node: Id) -> Bool {
  if node.text is not "timeit" | "repeat" | "Timer" or @module_of(node) != "timeit" { return false }
  if node.kind == :attribute { return not @times_only_functions(node) }

  timer = @variable(node.children[0]) else return true
  timer.exposed_by is not none
    or timer.scope.kind == :class
    or timer.mentions.any(each => each.access == :load and not @times_only_functions(each))
}

// A timer's first two parameters are the statement and its setup.
fn Names.times_only_functions(self, timer: Id) -> Bool {
  if timer.role != :callee { return false }

  call = timer.parent
  keywords = @tree.children_as(call, :keyword).filter(each => each.text is "stmt" | "setup" | "")
  code = copy @tree.children_as(call, :argument).first_items(2) + keywords
  code.all(each => {
    @is_sure_to_be_function(
      if each.kind == :keyword and each.text != "" { each.children[0] } else { each }
    )
  })
}

// Whether an expression is sure to give a function or a lambda.
fn Names.is_sure_to_be_function(self, expression: Id) -> Bool {
  graph.reachable([expression], node => @choices_for(node) else []).all(node => {
    is_plain_def = node.kind == :function and @tree.find_child(node, :decorator) is none
    is_plain_def or node.kind == :lambda or @choices_for(node) is not none
  })
}

// Returns the expressions and defs that a node takes its value from, if they're all known.
fn Names.choices_for(self, node: Id) -> List<Id>? {
  if node.kind == :conditional { return node.children.filter(child => child.role != :test) }
  if node.access == :load {
    variable = try @variable(node)
    is_starred =
      @files_with_star_import.has(node.file) or @files_with_star_import.has(variable.scope.file)
    return if is_starred or @may_be_assigned_unseen(variable) { none } else { variable.bindings }
  }

  binder = node.parent
  match binder.kind {
    :function if node.role == :target => [binder]
    :assign | :annotated_assign => @tree.children_as(binder, :value)
    :for_loop | :clause => {
      items = @tree.child(binder, :iterable)
      if items.kind is :tuple | :list { items.children } else { none }
    }
    else => none
  }
}

// Unseen code that can reach a timer, or assign its function, may give it text after all.
fn Names.expose_timed(edit self) {
  for id: Id, _ in @tree.nodes {
    if not @may_time_text(id) { continue }

    for file in 0..@tree.files.size { @expose_module(file, id) }
    return
  }
}
