// Says where the items in a value may have come from.
part of survey

// Returns what an expression is made from, or what a loop or an unpacking takes a target from.
// `scanned` is the group of the list that's being watched.
fn Survey.ingredients_of(self, node: Id, want: Want, scanned: Id) -> List<Step> {
  if node.access == :store { return @unpacked_from(node, want, scanned) }

  parts = node.children.filter(child => child.access == :load and child.role != :test)
  match node.kind {
    :compare | :lambda => []
    :list | :tuple | :set | :dict => values(parts, :one_item)
    :starred => values(parts, :items)
    :clause => values(parts[..1], :items) + values(parts[1..], :one_item)
    :subscript if parts[1].kind == :slice => values(parts[..1], :items)
    :subscript => @taken_from(parts[..1], want, scanned)
    :call => match parts[0].text {
      "len" | "count" | "index" => []
      "pop" => @taken_from(parts[0].children, want, scanned)
      "max" | "min" | "next" => @taken_from(parts[1..], want, scanned)
      else => values(parts, want) + values(@yielded_by(node), :one_item)
    }
    else => values(parts, want)
  }
}

fn values(nodes: [Id], want: Want) -> List<Step> { nodes.map(node => Step.value(node, want)) }

// What's loaded with the help of one of a list's items, as by `cites(todo.pop())`, isn't its own.
fn Survey.taken_from(self, containers: [Id], want: Want, scanned: Id) -> List<Step> {
  values(containers.filter(each => want == :one_item or @flow.group(each) != scanned), :items)
}

fn Survey.unpacked_from(self, target: Id, want: Want, scanned: Id) -> List<Step> {
  var binder = target.parent
  while binder.kind is :tuple | :list | :starred { binder = binder.parent }
  sources = binder.children.filter(child => child.role is :value | :iterable)
  @taken_from(sources, if target.parent.kind == :starred { :one_item } else { want }, scanned)
}

// Returns the yields, awaits and results of the generator or coroutine that a call starts.
fn Survey.yielded_by(self, call: Id) -> List<Id> {
  @flow.calls.callees(call).flat_map(definition => {
    function = @flow.calls.function(definition)
    function.suspends + function.returns
  })
}

// If a node is a container that's being added to, returns what's put in it.
fn Survey.added_to(self, node: Id) -> List<Step> {
  parent = node.parent
  if parent.kind == :augmented_assign and node.role == :target {
    return values(parent.children[1..], :items)
  }

  if parent.kind is not :attribute | :subscript or node.role != :value { return [] }
  if parent.access == :store {
    return values(parent.children[1..] + @tree().children_as(parent.statement, :value), :one_item)
  }

  if parent.role != :callee { return [] }

  arguments = parent.parent.children[1..]
  match parent.text {
    "append" | "appendleft" | "insert" | "add" | "setdefault" => values(arguments, :one_item)
    "extend" | "update" => values(arguments, :items)
    else => []
  }
}
