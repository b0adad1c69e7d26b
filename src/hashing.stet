// Says whether a list's items or keys are safe to hash. Two checks can say no, each for its own
// rule:
//
// - What looks unhashable isn't hashed, since that would raise an error. unhashables.stet guesses
//   that from how a value is made and used.
// - An object with its own equality isn't hashed, since a lookup could miss an item that's equal to
//   it. equality.stet follows those objects wherever they go.
//
// A class with an `__eq__` usually fails both. The first check's sign is then the one that's given.
part of survey

// Returns a sign that what a list holds, or is scanned for, isn't safe to hash.
fn Survey.hash_obstacle_for_items(self, list: Id, uses: [Use]) -> Id? {
  @sign_of_unhashable([@items_of(list)]) else @sign_of_own_equality([list] + @sought_by(uses))
}

// The same, for the two sides of a search's comparison.
fn Survey.hash_obstacle_for_keys(self, search: Search) -> Id? {
  sides = [search.key, search.wanted]
  @sign_of_unhashable(sides.map(side => @values_of(side))) else @sign_of_own_equality(sides)
}

fn Survey.sign_of_unhashable(self, subjects: [Subject]) -> Id? {
  try subjects.filter_map(subject => try @unhashables.get(subject)).first()
}

// Returns a node that gives an object with its own equality, if one of these may be or hold that.
fn Survey.sign_of_own_equality(self, values: [Id]) -> Id? {
  try values.filter_map(node => @own_equality[@flow.group(node)]).first()
}

fn Survey.sought_by(self, uses: [Use]) -> List<Id> {
  uses.filter_map(use => match use.operation {
    :contains => use.node.parent.children[0]
    :count | :index_of | :remove | :remove_present => use.node.parent.parent.children[1]
    else => none
  })
}
