// Finds the text, such as the "cleanup.ids" of `mock.patch("cleanup.ids")`, by which unseen code
// can reach something in the given scripts.
part of names

const name_bytes = ascii_set_where(byte => byte.is_letter() or byte.is_digit() or byte is '_' | '.')

fn Names.expose_spelled(edit self) {
  layout = @find_full_layout()
  for id: Id, node in @tree.nodes {
    if node.kind != :string { continue }

    text = node.unquoted().trim_prefix("ext://").replace(":", ".")
    if text.bytes.any(byte => byte < 128 and not name_bytes.has(byte)) { continue }

    callee = if node.role == :argument { node.parent.children[0].text[..] } else { "" }
    if callee is "object" | "setattr" { @spelled_attributes.add(text) }

    // `mock.patch.multiple("cleanup", ids=[])` has the last part of each name as a keyword.
    keywords = if callee == "multiple" { @tree.children_as(node.parent, :keyword) } else { [] }
    for name in keywords.map(keyword => "{text}.{keyword.text}") + [text] {
      @expose_dotted(layout, name.split('.').list(), id)
    }
  }
}

fn Names.expose_dotted(edit self, layout: Layout, parts: [Str], text: Id) {
  for at in 1..parts.size {
    module_name = parts[..at].join(".")
    files = if module_name == "__main__" {
      List.filled_by(@tree.files.size, file => Size(file))
    } else {
      layout.files_named(@tree.files[text.file], module_name)
    }

    reached =
      files.filter_map(file => @reach_along(try @top_level(file, parts[at]), parts[at + 1..]))
    if reached.is_empty() or not @may_go_unseen(text) { continue }

    for part in parts[at + 1..] { @spelled_attributes.add(part) }
    for id in reached {
      @expose(id, text)
      @variables[id].spelled_at = @variables[id].spelled_at else text
    }
  }
}

// Goes from a variable through the modules and classes that these names lead to, as far as it can.
fn Names.reach_along(self, start: VariableId, parts: [Str]) -> VariableId? {
  var id = @imports.original(start)
  for part in parts {
    if @imports.modules.get(id) is some(file) {
      id = @imports.original(try @top_level(file, part))
    } else {
      class = @definition_of(id, :class) else break
      id = @by_name.get((class, copy part)) else break
    }
  }

  id
}

// Returns the def or the class that's the only thing to assign a variable.
fn Names.definition_of(self, variable: VariableId, kind: Kind) -> Id? {
  [binding] = @variables[variable].bindings else return none
  if binding.parent.kind == kind and binding.role == :target { binding.parent } else { none }
}

// Text is followed through variables and helpers. It stays in sight if it's only shown or compared.
fn Names.may_go_unseen(self, text: Id) -> Bool {
  graph
    .reachable([text], node => @receivers_of(node) else [])
    .any(node => @receivers_of(node) is none)
}

// Returns the nodes that get a node's value, or none if it may go elsewhere too.
fn Names.receivers_of(self, node: Id) -> List<Id>? {
  if node.access == :store {
    variable = try @variable(node)
    if variable.exposed_by is not none or variable.scope.kind == :class { return none }

    return variable.mentions.filter(mention => mention.access == :load)
  }

  if @tree.outermost_type(node).role == :annotation { return [] }

  parent = node.parent
  builtin = @called_builtin(parent) else ""
  match parent.kind {
    :expression_statement | :assert_statement | :compare | :formatted_value => []
    :assign | :annotated_assign => @tree.children_as(parent, :target)
    :call if builtin is "print" | "len" | "open" or builtin.ends_with("Error") => []
    :call if node.role == :argument => [try @parameter_taking(node)]
    else => none
  }
}

// `Calls` isn't known yet, so this only follows a call that names an undecorated def.
fn Names.parameter_taking(self, argument: Id) -> Id? {
  helper = try @definition_of(try @meanings[argument.parent.children[0]], :function)
  if @tree.find_child(helper, :decorator) is not none { return none }

  @tree.parameter_for(helper, argument)
}

// Whether unseen code may be told to put something else in the place of a def, such as a mock.
pub fn Names.may_be_replaced(self, definition: Id) -> Bool {
  variable = @variable(@tree.child(definition, :target)) else return true
  is_attribute = variable.scope.kind == :class or variable.exposed_by is not none
  variable.spelled_at is not none or (is_attribute and @spelled_attributes.has(definition.text))
}
