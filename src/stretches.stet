// Ranges of nodes, and searches of lists of nodes that are in order.
part of syntax

// The nodes from `first` to `last`, inclusive.
pub data Stretch { first: Id, last: Id }

pub fn Stretch.any(self, is_wanted: fn(Id) -> Bool) -> Bool {
  for at in Int(@first)..Int(@last) + 1 {
    if is_wanted(Id(at)) { return true }
  }

  false
}

pub fn Stretch.holds_any(self, sorted: [Id]) -> Bool {
  sorted.get(sorted.partition_point(id => id < @first)) is some(id) and id <= @last
}

pub fn Stretch.among(self, sorted: [Id]) -> [Id] {
  sorted[sorted.partition_point(id => id < @first)..sorted.partition_point(id => id <= @last)]
}

// Returns a node and all that's inside it.
pub fn Tree.whole(self, node: Id) -> Stretch { Stretch { first: node, last: node.last } }

pub fn is_in_sorted(node: Id, sorted: [Id]) -> Bool {
  sorted.get(sorted.partition_point(id => id < node)) == node
}
