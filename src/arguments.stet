// What the syntax alone says of a call's arguments and a function's parameters.
part of syntax

// Returns the call that a node is an argument of, by position or by keyword.
pub fn Tree.call_given(self, argument: Id) -> Id? {
  is_keyword = argument.parent.kind == :keyword and argument.parent.parent.kind == :call
  if is_keyword { return argument.parent.parent }

  if argument.role == :argument { argument.parent } else { none }
}

pub fn Tree.arguments_of(self, call: Id) -> List<Id> {
  if call.kind != :call { return [] }

  call.children[1..].map(child => if child.kind == :keyword { child.children[0] } else { child })
}

pub fn Tree.unpacks_arguments(self, call: Id) -> Bool {
  call.children.any(
    child => child.kind == :starred or (child.kind == :keyword and child.text == "")
  )
}

// Returns an argument's position, unless it or an earlier one has a `*`.
pub fn Tree.position_of(self, argument: Id) -> Int? {
  earlier = @children_as(argument.parent, :argument).filter(other => other <= argument)
  if earlier.any(other => other.kind == :starred) { none } else { earlier.size - 1 }
}

// Returns the parameter of a def or a lambda that's passed by this position.
pub fn Tree.parameter_at(self, function: Id, position: Int) -> Id? {
  first = try function.children.find_where(child => is_positional(child.role))
  parameter = try function.children.get(first + position)
  if is_positional(parameter.role) { parameter } else { none }
}

fn is_positional(role: Role) -> Bool { role is :positional_only | :positional }

// Returns the parameter that takes an argument, if its call reaches this def. A call that
// `is_bound` has already given the first one an object.
pub fn Tree.parameter_for(self, function: Id, argument: Id, is_bound: Bool = false) -> Id? {
  if argument.parent.kind == :keyword {
    return try function.children.first_where(
      child => child.role is :positional | :keyword_only and child.text == argument.parent.text
    )
  }

  position = try @position_of(argument)
  @parameter_at(function, if is_bound { position + 1 } else { position })
}
