// The things that a script can do to a list, and what each of them reveals or costs.

// How much of a list an operation's result can depend on. Each level includes those before it.
pub type Sight = members | duplicates | order | positions

// `duplicate` is a change that may leave an item in the list twice.
pub type Effect = nothing | change | duplicate

pub table Operation | sees: Sight | effect: Effect | is_scan: Bool | label: Str {
  create_distinct   | :members    | :nothing       | false         | "created"
  create            | :members    | :duplicate     | false         | "created"
  foreign           | :members    | :duplicate     | false         | "given a value that may not be a list"
  annotate          | :members    | :nothing       | false         | "annotated"
  pass_on           | :members    | :nothing       | false         | "passed on"
  glance            | :members    | :nothing       | false         | "tested for being empty or None"
  contains          | :members    | :nothing       | true          | "scanned for an item"
  clear             | :members    | :change        | false         | "cleared"
  append_new        | :members    | :change        | false         | "appended to, if the item is new"
  append            | :members    | :duplicate     | false         | "appended to"
  extend            | :members    | :duplicate     | false         | "extended"
  size              | :duplicates | :nothing       | false         | "measured"
  count             | :duplicates | :nothing       | true          | "scanned to count an item"
  remove_present    | :duplicates | :change        | true          | "scanned to remove an item that's there"
  remove            | :duplicates | :change        | true          | "scanned to remove an item"
  iterate           | :order      | :nothing       | false         | "read in order"
  iterate_live      | :positions  | :nothing       | false         | "looped over while it may change"
  look_up           | :order      | :nothing       | true          | "scanned for a key"
  search            | :order      | :nothing       | true          | "scanned for a key, in a way that an index can't replace"
  search_live       | :positions  | :nothing       | true          | "scanned for a key while it may change"
  peek              | :order      | :nothing       | false         | "read at one end"
  pop_last          | :order      | :change        | false         | "popped at the back"
  pop_first         | :order      | :change        | true          | "popped at the front"
  delete_first      | :order      | :change        | true          | "deleted from at the front"
  push_first        | :order      | :duplicate     | true          | "inserted into at the front"
  reorder           | :order      | :change        | false         | "sorted or reversed"
  index_of          | :positions  | :nothing       | true          | "scanned for an item's position"
  item_at           | :positions  | :nothing       | false         | "read by position"
  as_list           | :positions  | :nothing       | false         | "shown, compared, sliced or copied as a list"
  rewrite           | :positions  | :duplicate     | false         | "changed by position"
  rewrite_scan      | :positions  | :duplicate     | true          | "scanned and changed, by code that can't be edited"
  escape            | :positions  | :duplicate     | false         | "passed or stored where it can't be followed"
  exposed           | :positions  | :duplicate     | false         | "within reach of code that can't be seen"
}

pub fn Operation.is_creation(self) -> Bool { self is :create | :create_distinct }

pub fn Operation.is_source(self) -> Bool { @is_creation() or self == :foreign }

pub fn Operation.is_unseen(self) -> Bool { self is :escape | :exposed }

// Whether it's a scan that an index, or a count of the items, can answer. `Use.needs_index` is
// narrower, since it's only about an index that's kept beside the list.
pub fn Operation.can_use_index(self) -> Bool { self is :contains | :count | :index_of | :look_up }

// Whether it can change a list that already exists.
pub fn Operation.changes(self) -> Bool { @effect != :nothing and not @is_source() }
